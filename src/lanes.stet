// Circulates powder until it settles, for a batch of settings at once, one in each SIMD lane.
//
// Each lane ends exactly as circuit.stet says that its setting does alone.
import masks { bitmask_x16 }
import cpu/simd512
import ./calm { is_calm, least_tph, most_tph }
import ./circuit { Circuit, still_tolerance }
import ./lane_mill
import ./lane_verdicts { LaneVerdicts, RowVerdicts, judge_row }
import ./mill { sections }
import ./rows {
  Block, Row, RowIndex, WideRow, row_count, row_of, row_size, wide_row_of, zero_block,
}
import ./targets { Target }

// The share of each class that each lane's separator sends to the product.
pub type Separators {
  shares: List<Block>,
  are_ordinary: Bool,  // Every share is from 0 to 1.
}

// The speeds are in rpm, and repeat across the lanes.
pub simd fn Separators.new(circuit: Circuit, speeds: [F64]) -> Separators {
  require speeds.size >= 1

  separator = circuit.plant.separator
  factors = speeds.map(rpm => separator.speed_factor(rpm))
  var shares = List.filled(circuit.size_factors.size, zero_block)
  for r in 0..row_count {
    speed_factors = wide_row_of(k => factors[(r * row_size + k) % factors.size])
    for i, size_factor in circuit.size_factors {
      shares[i][r] = row_of(k => F32(separator.product_share(size_factor, speed_factors[k])))
    }
  }

  Separators { shares, are_ordinary: shares.all(block => is_within(block, 0.0, 1.0)) }
}

inline fn is_within(block: Block, least: F32, most: F32) -> Bool {
  block.all(
    row => bitmask_x16(k => least <= row[k]) & bitmask_x16(k => row[k] <= most) == rows.every_lane
  )
}

// The lanes' feed rates and flows, which are used for one batch after another.
pub type Lanes {
  circuit: read Circuit,
  targets: List<Target>,  // from coarse to fine
  exact_feed: [WideRow; row_count],
  feed: Block,
  is_ordinary: Bool,  // The plant and the feed rates are such that `is_calm` can be trusted.
  first_discharge: List<Block>,
  returned: List<Block>,  // the rejects of the pass before
  rejects: List<Block>,
  product: List<Block>,
}

pub fn Lanes.new(circuit: Circuit, targets: [Target]) -> Lanes {
  empty = List.filled(circuit.classes.size, zero_block)
  Lanes {
    circuit,
    targets: targets.sorted_by(target => target.sieve),
    exact_feed: [rows.zero_wide_row; row_count],
    feed: zero_block,
    is_ordinary: false,
    first_discharge: empty,
    returned: empty,
    rejects: empty,
    product: empty,
  }
}

// Nothing has come back from the separator when the mill first grinds the feed. So that's done
// here, once for all of the speeds.
pub fn Lanes.set_feeds(edit self, tph_of_lane: fn(Int) -> F64) {
  for r in 0..row_count {
    @exact_feed[r] = wide_row_of(k => tph_of_lane(r * row_size + k))
    @feed[r] = row_of(k => F32(@exact_feed[r][k]))
  }

  @is_ordinary = @circuit.is_ordinary
    and F32(@circuit.plant.capacity_tph) <= F32(most_tph)
    and is_within(@feed, F32(least_tph), F32(most_tph))

  classes = @circuit.classes
  @returned.fill(zero_block)
  lane_mill.first_section(classes, @feed, @feed, @returned, edit @product, edit @first_discharge)
  for _ in 1..sections {
    lane_mill.middle_section(classes, @product, edit @first_discharge)
  }
}

// Returns how each lane's setting ends.
pub simd fn Lanes.circulate(edit self, separators: Separators, max_passes: Int) -> LaneVerdicts {
  // With `simd512.enable()` here, the sections would be inlined, and have fewer registers.
  capacity_tph = F32(@circuit.plant.capacity_tph)
  classes = @circuit.classes.size
  unsure = if @is_ordinary and separators.are_ordinary { 0 } else { rows.every_lane }

  // A lane is judged on the pass that ends it. It goes on circulating until the others have ended,
  // but nothing looks at it again, so its neighbors can't affect its verdict.
  var verdicts = LaneVerdicts {}, running = [rows.every_lane; row_count], load = @feed
  for pass in 0..max_passes {
    next_load = if pass == 0 {
      lane_mill.separate(@first_discharge, @feed, separators.shares, edit @product, edit @rejects)
    } else {
      @make_pass(load, separators.shares)
    }

    var any_running = u16(0)
    for r in 0..row_count {
      overloaded = running[r] & bitmask_x16(k => next_load[r][k] > capacity_tph)
      calm = running[r]
        & (unsure | bitmask_x16(k => is_calm(load[r][k], next_load[r][k], @feed[r][k], classes)))
      if (overloaded | calm) != 0 {
        verdicts.rows[r].overloaded |= overloaded
        running[r] &= ~overloaded
        if calm != 0 {
          running[r] &= ~@judge_still_lanes(r, running[r], pass, edit verdicts.rows[r])
        }
      }

      any_running |= running[r]
    }

    if any_running == 0 { break }
    load = next_load
  }

  verdicts
}

// Returns the load for the next pass.
inline fn Lanes.make_pass(edit self, load: Block, shares: [Block]) -> Block {
  classes = @circuit.classes
  swap(edit @returned, edit @rejects)
  lane_mill.first_section(classes, @feed, load, @returned, edit @product, edit @rejects)
  for _ in 1..sections - 1 { lane_mill.middle_section(classes, @product, edit @rejects) }
  lane_mill.last_section(classes, @feed, shares, edit @product, edit @rejects)
}

// Gives a verdict to each of a row's running lanes whose flows are still, and returns those lanes.
simd fn Lanes.judge_still_lanes(
  edit self,
  r: RowIndex,
  running: u16,
  pass: Int,
  edit verdicts: RowVerdicts,
) -> u16 {
  simd512.enable()

  // The circuit starts empty, but only here does that have to be written down.
  if pass == 0 {
    for edit returned in @returned { returned[r] = rows.zero_row }
  }

  var drift = rows.zero_row
  for i, rejects in @rejects {
    for k in 0..row_size { drift[k] += (rejects[r][k] - @returned[i][r][k]).abs() }
  }

  still = running & bitmask_x16(k => drift[k] <= @feed[r][k] * F32(still_tolerance))
  if still != 0 {
    capacity_tph = @circuit.plant.capacity_tph
    verdicts.add(judge_row(@product, @rejects, r, @exact_feed[r], capacity_tph, @targets), still)
  }

  still
}
