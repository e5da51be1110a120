// Judges a row of lanes whose flows are still.
//
// This does for each lane what `outcome.of_still_flows` and `targets.judge` do for one setting. It
// adds up in the same order and precision, so that even a product right at a limit fares the same.
part proofs/lane_verdicts

import masks { bitmask_x16 }
import cpu/simd512
import ./model { ending_if_still }
import ./outcome { mass_tolerance, percent_finer, total }
import ./rows {
  Block, LaneIndex, RowIndex, WideRow, every_lane, lane_count, row_count, row_size, splits_of,
  wide_row_of, zero_wide_row,
}
import ./targets { Target, Verdict, meets_every_target }

// Each has a bit for each lane of a row. A lane that's in none of them is unresolved.
pub data RowVerdicts { on_target: u16 = 0, off_target: u16 = 0, overloaded: u16 = 0 }

// A lane has this verdict, and no other.
pub spec fn RowVerdicts.gives(self, k: LaneIndex, verdict: Verdict) -> Bool {
  has_bit(@on_target, k) == (verdict is :on_target)
    and has_bit(@off_target, k) == (verdict is :off_target)
    and has_bit(@overloaded, k) == (verdict is :overloaded)
}

pub data LaneVerdicts { rows: [RowVerdicts; row_count] = [RowVerdicts {}; row_count] }

pub spec fn LaneVerdicts.gives(self, lane: Int, verdict: Verdict) -> Bool {
  0 <= lane < lane_count and @rows[lane / row_size].gives(lane % row_size, verdict)
}

pub fn LaneVerdicts.at(self, lane: Int) -> Verdict {
  require 0 <= lane < lane_count
  claim every verdict: Verdict {
    if @gives(lane, verdict) { result == verdict }
  }

  row = @rows[lane / row_size]
  bit = u16(1) << (lane % row_size)
  if (row.on_target & bit) != 0 { return :on_target }
  if (row.off_target & bit) != 0 { return :off_target }
  if (row.overloaded & bit) != 0 { :overloaded } else { :unresolved }
}

pub fn LaneVerdicts.all_are(self, verdict: Verdict) -> Bool {
  claim if result {
    every lane in 0..lane_count { @gives(lane, verdict) }
  }

  alike = match verdict {
    :on_target => RowVerdicts { on_target: every_lane }
    :off_target => RowVerdicts { off_target: every_lane }
    :overloaded => RowVerdicts { overloaded: every_lane }
    :unresolved => RowVerdicts {}
  }

  @rows.all(row => row == alike)
}

// Gives the chosen lanes the verdicts that were found.
pub inline fn RowVerdicts.add(edit self, found: RowVerdicts, chosen: u16) {
  @on_target |= found.on_target & chosen
  @off_target |= found.off_target & chosen
  @overloaded |= found.overloaded & chosen
}

// The targets run from coarse to fine, so that one running total of the product serves them all.
pub simd fn judge_row(
  product: [Block],
  rejects: [Block],
  r: RowIndex,
  feed_tph: WideRow,
  capacity_tph: F64,
  targets: [Target],
) -> RowVerdicts {
  require rejects.size == product.size
  claim every k in 0..row_size {
    ending = ending_if_still(splits_of(product, rejects, r, k), feed_tph[k], capacity_tph)
    result.gives(k, ending.verdict(targets))
  }

  simd512.enable()
  var meet_targets = every_lane, coarser = zero_wide_row, sieve = 0
  for n, target in targets {
    invariant every k in 0..row_size {
      identical(coarser[k], total(splits_of(product, rejects, r, k), :product, 0, sieve))
    }

    invariant every k in 0..row_size {
      has_bit(meet_targets, k)
        == meets_every_target(splits_of(product, rejects, r, k), targets[..n])
    }

    proof adds_to_total(product, rejects, r, 0, sieve, target.sieve)
    proof adds_to_total(product, rejects, r, target.sieve, target.sieve, product.size)
    coarser = plus(coarser, product[sieve..target.sieve], r)
    sieve = target.sieve
    finer = plus(zero_wide_row, product[sieve..], r)
    passing = wide_row_of(k => 100.0 * (finer[k] / (finer[k] + coarser[k])))
    prove every k in 0..row_size {
      identical(passing[k], percent_finer(splits_of(product, rejects, r, k), :product, sieve))
    }

    meet_targets &= bitmask_x16(k => target.min_passing <= passing[k])
    meet_targets &= bitmask_x16(k => passing[k] <= target.max_passing)
  }

  proof adds_to_total(product, rejects, r, 0, sieve, product.size)
  proof adds_to_total(product, rejects, r, 0, 0, product.size)
  all_product = plus(coarser, product[sieve..], r)
  all_rejects = plus(zero_wide_row, rejects, r)
  load = wide_row_of(k => feed_tph[k] + all_rejects[k])
  prove every k in 0..row_size {
    splits = splits_of(product, rejects, r, k)
    identical(all_product[k], total(splits, :product, 0, splits.size))
      and identical(all_rejects[k], total(splits, :rejects, 0, splits.size))
  }

  settled = bitmask_x16(k => load[k] <= capacity_tph)
    & bitmask_x16(k => (all_product[k] - feed_tph[k]).abs() <= mass_tolerance * feed_tph[k])

  RowVerdicts {
    on_target: settled & meet_targets,
    off_target: settled & ~meet_targets,
    overloaded: bitmask_x16(k => load[k] > capacity_tph),
  }
}

inline fn plus(start: WideRow, flows: [Block], r: RowIndex) -> WideRow {
  claim every k in 0..row_size { identical(result[k], added(start[k], flows, r, k)) }

  var sum = start
  for flow in flows {
    for k in 0..row_size { sum[k] += F64(flow[r][k]) }
  }

  sum
}
