// Circulates powder until it settles, for a batch of settings at once, one in each SIMD lane.
//
// Each lane ends exactly as model.stet says that its setting does alone.
part proofs/lanes

import masks { bitmask_x16 }
import cpu/simd512
import ./calm { is_calm, still_is_calm }
import ./circuit { Circuit, still_tolerance }
import ./conservation { are_within, least_tph, most_tph }
import ./lane_mill
import ./lane_verdicts { LaneVerdicts, RowVerdicts, judge_row }
import ./mill { sections }
import ./model
import ./rows {
  Block, LaneIndex, RowIndex, WideRow, every_lane_has, lane_of, row_count, row_of, row_size,
  wide_row_of, zero_block,
}
import ./targets { Target, Verdict, are_same }

// The share of each class that each lane's separator sends to the product.
pub type Separators { pub readonly shares: List<Block>, are_ordinary: Bool }
  claim if @are_ordinary {
    every_lane_has((r, k) => are_within(lane_of(@shares, r, k), 1.0))
  }

// The speeds are in rpm, and repeat across the lanes.
pub simd fn Separators.new(circuit: Circuit, speeds: [F64]) -> Separators {
  require speeds.size >= 1
  claim result.shares.size == circuit.classes.size
  claim every_lane_has((r, k) => {
    speed_rpm = speeds[(r * row_size + k) % speeds.size]
    identical(lane_of(result.shares, r, k), model.shares_at(circuit, speed_rpm))
  })

  separator = circuit.plant.separator
  factors = speeds.map(rpm => separator.speed_factor(rpm))
  var shares = List.filled(circuit.size_factors.size, zero_block)
  spec size = circuit.classes.size
  for r in 0..row_count {
    speed_factors = wide_row_of(k => factors[(r * row_size + k) % factors.size])
    for i, size_factor in circuit.size_factors {
      invariant every j in 0..size {
        every q in 0..(if j < i { r + 1 } else { r }) {
          has_shares(shares[j][q], circuit, speeds, j, q)
        }
      }

      shares[i][r] = row_of(k => F32(separator.product_share(size_factor, speed_factors[k])))
    }
  }

  Separators { shares, are_ordinary: shares.all(block => is_within(block, 0.0, 1.0)) }
}

inline fn is_within(block: Block, least: F32, most: F32) -> Bool {
  claim if result { every_lane_has((r, k) => least <= block[r][k] <= most) }

  block.all(
    row => bitmask_x16(k => least <= row[k]) & bitmask_x16(k => row[k] <= most) == rows.every_lane
  )
}

// The lanes' feed rates and flows, which are used for one batch after another.
pub type Lanes {
  pub readonly circuit: read Circuit,
  pub readonly targets: List<Target>,  // from coarse to fine
  pub readonly exact_feed: [WideRow; row_count],
  feed: Block,
  is_ordinary: Bool,  // The plant and the feed rates are such that `is_calm` can be trusted.
  first_discharge: List<Block>,
  returned: List<Block>,  // the rejects of the pass before
  rejects: List<Block>,
  product: List<Block>,
}
  claim @first_discharge.size == @circuit.classes.size and @returned.size == @circuit.classes.size
  claim @rejects.size == @circuit.classes.size and @product.size == @circuit.classes.size

pub spec fn Lanes.has_setup_of(self, other: Lanes) -> Bool {
  identical(@circuit, other.circuit) and identical(@targets, other.targets)
}

pub fn Lanes.new(circuit: Circuit, targets: [Target]) -> Lanes {
  claim identical(result.circuit, circuit)
  claim are_same(result.targets, targets)

  empty = List.filled(circuit.classes.size, zero_block)
  Lanes {
    circuit,
    targets: targets.sorted_by(target => target.sieve),
    exact_feed: [rows.zero_wide_row; row_count],
    feed: zero_block,
    is_ordinary: false,
    first_discharge: empty,
    returned: empty,
    rejects: empty,
    product: empty,
  }
}

// Nothing has come back from the separator when the mill first grinds the feed. So that's done
// here, once for all of the speeds.
pub fn Lanes.set_feeds(edit self, tph_of_lane: fn(Int) -> F64) {
  claim every_lane_has((r, k) => identical(@exact_feed[r][k], tph_of_lane(r * row_size + k)))
  claim @is_fed() and @has_setup_of(old self)

  for r in 0..row_count {
    invariant every q in 0..r {
      every k in 0..row_size {
        identical(@exact_feed[q][k], tph_of_lane(q * row_size + k))
          and identical(@feed[q][k], F32(@exact_feed[q][k]))
      }
    }

    @exact_feed[r] = wide_row_of(k => tph_of_lane(r * row_size + k))
    @feed[r] = row_of(k => F32(@exact_feed[r][k]))
  }

  @is_ordinary = @circuit.is_ordinary
    and F32(@circuit.plant.capacity_tph) <= F32(most_tph)
    and is_within(@feed, F32(least_tph), F32(most_tph))

  classes = @circuit.classes
  @returned.fill(zero_block)
  lane_mill.first_section(classes, @feed, @feed, @returned, edit @product, edit @first_discharge)
  prove every_lane_has((r, k) => identical(lane_of(@returned, r, k), model.empty(classes.size)))
  for done in 1..sections {
    invariant has_ground(classes, @feed, @feed, @returned, @product, @first_discharge, done)

    lane_mill.middle_section(classes, @product, edit @first_discharge)
  }
}

// Returns how each lane's setting ends. With `simd512.enable()` here, the sections would be
// inlined, and have fewer registers.
pub simd fn Lanes.circulate(edit self, separators: Separators, max_passes: Int) -> LaneVerdicts {
  proved require @is_fed() and separators.shares.size == @circuit.classes.size

  spec batch = (old self).batch(separators)
  claim every_lane_has((r, k) => result.rows[r].gives(k, batch.verdict(r, k, max_passes)))
  claim @is_fed() and @has_setup_of(old self) and identical(@exact_feed, old @exact_feed)

  // A lane is judged on the pass that ends it. It goes on circulating until the others have ended,
  // but nothing looks at it again, so its neighbors can't affect its verdict.
  var verdicts = LaneVerdicts {}, running = [rows.every_lane; row_count], load = @feed
  for pass in 0..max_passes {
    invariant @is_fed() and batch.is_ready(pass, load, @rejects)
    invariant every r in 0..row_count {
      batch.has_judged(r, pass, max_passes, running[r], verdicts.rows[r])
    }

    next_load = @make_pass(separators, pass, load)
    var any_running = u16(0)
    for r in 0..row_count {
      invariant every q in 0..row_count {
        batch.has_judged(
          q,
          if q < r { pass + 1 } else { pass },
          max_passes,
          running[q],
          verdicts.rows[q],
        )
      }

      invariant if any_running == 0 {
        every q in 0..r { running[q] == 0 }
      }

      spec was_running = running[r]
      spec before = verdicts.rows[r]
      @end_lanes(separators, pass, r, load, next_load, edit running[r], edit verdicts.rows[r])
      proof judges_pass(
        batch,
        r,
        pass,
        max_passes,
        was_running,
        before,
        running[r],
        verdicts.rows[r],
      )
      any_running |= running[r]
    }

    if any_running == 0 { break }
    load = next_load
  }

  verdicts
}

// Returns the load for the next pass.
inline fn Lanes.make_pass(edit self, separators: Separators, pass: Int, load: Block) -> Block {
  proved require @is_fed() and separators.shares.size == @circuit.classes.size
  proved require pass >= 0 and @batch(separators).is_ready(pass, load, @rejects)

  spec batch = (old self).batch(separators)
  claim @has_made(batch, pass) and batch.is_ready(pass + 1, result, @rejects)
  claim @is_fed() and @has_setup_of(old self) and identical(@exact_feed, old @exact_feed)

  shares = separators.shares
  if pass == 0 {
    return lane_mill.separate(@first_discharge, @feed, shares, edit @product, edit @rejects)
  }

  classes = @circuit.classes
  swap(edit @returned, edit @rejects)
  lane_mill.first_section(classes, @feed, load, @returned, edit @product, edit @rejects)
  for done in 1..sections - 1 {
    invariant has_ground(classes, @feed, load, @returned, @product, @rejects, done)

    lane_mill.middle_section(classes, @product, edit @rejects)
  }

  prove every_lane_has((r, k) => {
    identical(
      lane_mill.outlet(classes, @product, @rejects, r, k),
      model.discharge(classes, @feed[r][k], batch.trial(r, k).before(pass)),
    )
  })

  lane_mill.last_section(classes, @feed, shares, edit @product, edit @rejects)
}

// Gives a verdict to each of a row's running lanes that this pass has ended.
inline fn Lanes.end_lanes(
  self,
  separators: Separators,
  pass: Int,
  r: RowIndex,
  load: Block,
  next_load: Block,
  edit running: u16,
  edit verdicts: RowVerdicts,
) {
  proved require @is_fed() and separators.shares.size == @circuit.classes.size and pass >= 0

  spec batch = @batch(separators)
  proved require @has_made(batch, pass)
    and batch.has_load(pass, load)
    and batch.has_load(pass + 1, next_load)
  proved require batch.are_running(r, pass, running, verdicts)
  claim batch.ends_lanes(r, pass, old running, old verdicts, running, verdicts)

  capacity_tph = F32(@circuit.plant.capacity_tph)
  classes = @circuit.classes.size

  // With absurd numbers the shortcut can't be trusted, so every lane counts as calm.
  unsure = if @is_ordinary and separators.are_ordinary { 0 } else { rows.every_lane }
  overloaded = running & bitmask_x16(k => next_load[r][k] > capacity_tph)
  calm = running
    & (unsure | bitmask_x16(k => is_calm(load[r][k], next_load[r][k], @feed[r][k], classes)))
  prove every k in 0..row_size {
    has_bit(overloaded, k) == (has_bit(running, k) and batch.trial(r, k).overloads(pass))
  }

  prove every k in 0..row_size {
    if has_bit(running, k) and not has_bit(overloaded, k) and batch.trial(r, k).is_still(pass) {
      has_bit(calm, k)
    }
  } by {
    if unsure == 0 { still_is_calm(batch.trial(r, k), pass) }
  }

  if (overloaded | calm) == 0 { return }

  verdicts.overloaded |= overloaded
  running &= ~overloaded
  if calm == 0 { return }

  still = running & @still_lanes(r, pass)
  prove every k in 0..row_size {
    has_bit(still, k) == (has_bit(running, k) and batch.trial(r, k).is_still(pass))
  }

  if still == 0 { return }

  found = judge_row(@product, @rejects, r, @exact_feed[r], @circuit.plant.capacity_tph, @targets)
  prove every k in 0..row_size { found.gives(k, batch.verdict_if_still(r, k, pass)) }
  verdicts.add(found, still)
  running &= ~still
}

// Returns the lanes of a row whose flows are still.
simd fn Lanes.still_lanes(self, r: RowIndex, pass: Int) -> u16 {
  claim every k in 0..row_size {
    has_bit(result, k)
      == (@rejects_change(r, k, pass, @rejects.size) <= @feed[r][k] * F32(still_tolerance))
  }

  simd512.enable()
  var change = rows.zero_row
  for i, rejects in @rejects {
    invariant every k in 0..row_size { identical(change[k], @rejects_change(r, k, pass, i)) }

    // The circuit starts empty, but only here does that have to be written down.
    returned = if pass == 0 { rows.zero_row } else { @returned[i][r] }
    for k in 0..row_size { change[k] += (rejects[r][k] - returned[k]).abs() }
  }

  bitmask_x16(k => change[k] <= @feed[r][k] * F32(still_tolerance))
}
