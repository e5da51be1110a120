// Circulates powder until it settles, for a batch of settings at once, one in each SIMD lane.
//
// Each lane ends exactly as circuit.stet says that its setting does alone.
import masks { bitmask_x16 }
import ./circuit { Circuit, Class, still_tolerance }
import ./lane_mill
import ./lane_verdicts { LaneVerdicts, judge_row }
import ./mill { sections }
import ./rows {
  Block, Row, RowIndex, WideRow, row_count, row_of, row_size, wide_row_of, zero_block,
}
import ./targets { Target }

// Each lane's feed rate.
pub type Feeds { exact: [WideRow; row_count], rounded: Block }

pub fn Feeds.new(tph_of_lane: fn(Int) -> F64) -> Feeds {
  var exact = [[0.0; row_size]; row_count], rounded = zero_block
  for r in 0..row_count {
    exact[r] = wide_row_of(k => tph_of_lane(r * row_size + k))
    rounded[r] = row_of(k => F32(exact[r][k]))
  }

  Feeds { exact, rounded }
}

// The share of each class that each lane's separator sends to the product.
pub type Separators { shares: List<Block> }

// The speeds are in rpm, and repeat across the lanes.
pub simd fn Separators.new(circuit: Circuit, speeds: [F64]) -> Separators {
  require speeds.size >= 1

  separator = circuit.plant.separator
  factors = speeds.map(rpm => separator.speed_factor(rpm))
  var shares = List.filled(circuit.size_factors.size, zero_block)
  for r in 0..row_count {
    speed_factors = wide_row_of(k => factors[(r * row_size + k) % factors.size])
    for i, size_factor in circuit.size_factors {
      shares[i][r] = row_of(k => F32(separator.product_share(size_factor, speed_factors[k])))
    }
  }

  Separators { shares }
}

// The flows in each class, which can be used for one batch after another.
pub type Lanes {
  load: Block,
  returned: List<Block>,  // the rejects of the pass before
  rejects: List<Block>,
  product: List<Block>,
}

pub fn Lanes.new(circuit: Circuit) -> Lanes {
  empty = List.filled(circuit.classes.size, zero_block)
  Lanes { load: zero_block, returned: empty, rejects: empty, product: empty }
}

// Returns how each lane's setting ends.
pub simd fn Lanes.circulate(
  edit self,
  circuit: Circuit,
  feeds: Feeds,
  separators: Separators,
  targets: [Target],
  max_passes: Int,
) -> LaneVerdicts {
  capacity_tph = circuit.plant.capacity_tph
  @load = feeds.rounded
  @rejects.fill(zero_block)

  // A lane is judged on the pass that ends it. It goes on circulating until the others have ended,
  // but nothing looks at it again, so its neighbors can't affect its verdict.
  var verdicts = LaneVerdicts {}, running = [rows.every_lane; row_count]
  for _ in 0..max_passes {
    last_load = copy @load
    @make_pass(circuit.classes, feeds.rounded, separators.shares)
    for r in 0..row_count {
      overloaded = bitmask_x16(k => @load[r][k] > F32(capacity_tph))
      calm = calm_lanes(last_load[r], @load[r], feeds.rounded[r], circuit.classes.size)
      if (running[r] & (overloaded | calm)) == 0 { continue }

      verdicts.rows[r].overloaded |= running[r] & overloaded
      running[r] &= ~overloaded
      if (running[r] & calm) == 0 { continue }

      still = running[r] & @still_lanes(r, feeds.rounded[r])
      if still != 0 {
        found = judge_row(@product, @rejects, r, feeds.exact[r], capacity_tph, targets)
        verdicts.rows[r].add(found, still)
        running[r] &= ~still
      }
    }

    if running == [0; row_count] { break }
  }

  verdicts
}

inline fn Lanes.make_pass(edit self, classes: [Class], feed: Block, shares: [Block]) {
  swap(edit @returned, edit @rejects)
  lane_mill.first_section(classes, feed, @load, @returned, edit @product, edit @rejects)
  for _ in 1..sections - 1 { lane_mill.middle_section(classes, @product, edit @rejects) }
  @load = lane_mill.last_section(classes, feed, shares, edit @product, edit @rejects)
}

// Returns the lanes whose load has changed so little that they may be still, which spares the rest
// a look at every class. The load can't change by more than the classes do together, apart from
// rounding. Each load is a sum with an addition for each class, and no flow is negative, so each
// addition is off by at most half an epsilon of the whole. One more epsilon covers this test's own
// rounding, and the drift's.
inline fn calm_lanes(before: Row, after: Row, feed: Row, class_count: Int) -> u16 {
  rounding = F32(class_count + 1) * F32.epsilon()
  bitmask_x16(k => {
    larger = if before[k] > after[k] { before[k] } else { after[k] }
    (after[k] - before[k]).abs() <= larger.mul_add(rounding, feed[k] * F32(still_tolerance))
  })
}

inline fn Lanes.still_lanes(self, r: RowIndex, feed: Row) -> u16 {
  var drift = rows.zero_row
  for i, rejects in @rejects {
    for k in 0..row_size { drift[k] += (rejects[r][k] - @returned[i][r][k]).abs() }
  }

  bitmask_x16(k => drift[k] <= feed[k] * F32(still_tolerance))
}
