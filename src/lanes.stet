// Circulates powder until it settles, for a batch of settings at once, one in each SIMD lane.
//
// Each lane rounds every step just as circuit.stet does, so it ends exactly as its setting would
// alone. Only the order of the work differs. A pass takes every class through one section of the
// mill before it starts on the next, which leaves enough registers for the falling fragments of a
// whole block of lanes.
import masks { bitmask_x16 }
import cpu/simd512
import ./circuit { Circuit, Class, still_tolerance }
import ./lane_verdicts { LaneVerdicts, judge_row }
import ./mill { sections }
import ./rows {
  Block, Row, RowIndex, WideRow, row_count, row_of, row_size, wide_row_of, zero_block,
}
import ./targets { Target }

// Each lane's feed rate.
pub type Feeds { exact: [WideRow; row_count], rounded: Block }

pub fn Feeds.new(tph_of_lane: fn(Int) -> F64) -> Feeds {
  var exact = [[0.0; row_size]; row_count], rounded = zero_block
  for r in 0..row_count {
    exact[r] = wide_row_of(k => tph_of_lane(r * row_size + k))
    rounded[r] = row_of(k => F32(exact[r][k]))
  }

  Feeds { exact, rounded }
}

// The share of each class that each lane's separator sends to the product.
pub type Separators { shares: List<Block> }

// The speeds are in rpm, and repeat across the lanes.
pub simd fn Separators.new(circuit: Circuit, speeds: [F64]) -> Separators {
  require speeds.size >= 1

  separator = circuit.plant.separator
  factors = speeds.map(rpm => separator.speed_factor(rpm))
  var shares = List.filled(circuit.size_factors.size, zero_block)
  for r in 0..row_count {
    speed_factors = wide_row_of(k => factors[(r * row_size + k) % factors.size])
    for i, size_factor in circuit.size_factors {
      shares[i][r] = row_of(k => F32(separator.product_share(size_factor, speed_factors[k])))
    }
  }

  Separators { shares }
}

// The flows in each class, which can be used for one batch after another. While the mill grinds,
// `rejects` holds what's between its sections, and `product` the share that survives a section.
// That keeps a pass within the processor's fastest cache.
pub type Lanes {
  load: Block,
  returned: List<Block>,  // the rejects of the pass before
  rejects: List<Block>,
  product: List<Block>,
}

pub fn Lanes.new(circuit: Circuit) -> Lanes {
  empty = List.filled(circuit.classes.size, zero_block)
  Lanes { load: zero_block, returned: empty, rejects: empty, product: empty }
}

// Returns how each lane's setting ends.
pub simd fn Lanes.circulate(
  edit self,
  circuit: Circuit,
  feeds: Feeds,
  separators: Separators,
  targets: [Target],
  max_passes: Int,
) -> LaneVerdicts {
  capacity_tph = circuit.plant.capacity_tph
  @load = feeds.rounded
  @rejects.fill(zero_block)

  // A lane is judged on the pass that ends it. It goes on circulating until the others have ended,
  // but nothing looks at it again, so its neighbors can't affect its verdict.
  var verdicts = LaneVerdicts {}, running = [rows.every_lane; row_count]
  for _ in 0..max_passes {
    @make_pass(circuit.classes, feeds.rounded, separators.shares)

    var any_running = u16(0)
    for r in 0..row_count {
      overloaded = running[r] & bitmask_x16(k => @load[r][k] > F32(capacity_tph))
      verdicts.rows[r].overloaded |= overloaded
      running[r] &= ~overloaded

      still = running[r] & @still_lanes(r, feeds.rounded[r])
      if still != 0 {
        found = judge_row(@product, @rejects, r, feeds.exact[r], capacity_tph, targets)
        verdicts.rows[r].add(found, still)
        running[r] &= ~still
      }

      any_running |= running[r]
    }

    if any_running == 0 { break }
  }

  verdicts
}

inline fn Lanes.still_lanes(self, r: RowIndex, feed: Row) -> u16 {
  var drift = rows.zero_row
  for i, rejects in @rejects {
    for k in 0..row_size { drift[k] += (rejects[r][k] - @returned[i][r][k]).abs() }
  }

  bitmask_x16(k => drift[k] <= feed[k] * F32(still_tolerance))
}

simd fn Lanes.make_pass(edit self, classes: [Class], feed: Block, shares: [Block]) {
  require shares.size == classes.size, @returned.size == classes.size
  require @rejects.size == classes.size, @product.size == classes.size

  simd512.enable()
  swap(edit @returned, edit @rejects)
  load = copy @load
  var falling = Falling {}
  for i, class in classes {
    for r in 0..row_count {
      inlet = row_of(k => feed[r][k].mul_add(class.clinker, @returned[i][r][k]))
      survives = row_of(k => load[r][k] / (load[r][k] + class.halving_tph))
      @product[i][r] = survives
      @rejects[i][r] = falling.grind(class, r, inlet, survives)
    }
  }

  for _ in 1..sections - 1 {
    falling = Falling {}
    for i, class in classes {
      for r in 0..row_count {
        @rejects[i][r] = falling.grind(class, r, @rejects[i][r], @product[i][r])
      }
    }
  }

  var next_load = feed
  falling = Falling {}
  for i, class in classes {
    for r in 0..row_count {
      discharge = falling.grind(class, r, @rejects[i][r], @product[i][r])
      product = row_of(k => discharge[k] * shares[i][r][k])
      rejects = row_of(k => discharge[k] - product[k])
      for k in 0..row_size { next_load[r][k] += rejects[k] }
      @product[i][r] = product
      @rejects[i][r] = rejects
    }
  }

  @load = next_load
}

// What has broken in one section of the mill, on its way down through the classes.
data Falling { dust: Block = zero_block, chips: Block = zero_block }

// Returns what leaves the section in the next class down.
inline fn Falling.grind(edit self, class: Class, r: RowIndex, inlet: Row, survives: Row) -> Row {
  var outlet = rows.zero_row
  for k in 0..row_size {
    with_dust = @dust[r][k].mul_add(class.dust_caught, inlet[k])
    arriving = @chips[r][k].mul_add(class.chips_caught, with_dust)
    outlet[k] = arriving * survives[k]
    broken = arriving * (1.0 - survives[k])
    @dust[r][k] = @dust[r][k].mul_add(class.dust_falls, broken)
    @chips[r][k] = @chips[r][k].mul_add(class.chips_falls, broken)
  }

  outlet
}
