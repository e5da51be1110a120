// Judges a row of lanes whose flows are still.
//
// This does for each lane what `outcome.of_still_flows` and `targets.judge` do for one setting. It
// adds up in the same order and precision, so that even a product right at a limit fares the same.
import masks { bitmask_x16 }
import cpu/simd512
import ./outcome { mass_tolerance }
import ./rows {
  Block, RowIndex, WideRow, every_lane, lane_count, row_count, row_size, wide_row_of, zero_wide_row,
}
import ./targets { Target, Verdict }

// Each has a bit for each lane of a row. A lane that's in none of them is unresolved.
pub data RowVerdicts { on_target: u16 = 0, off_target: u16 = 0, overloaded: u16 = 0 }

pub data LaneVerdicts { rows: [RowVerdicts; row_count] = [RowVerdicts {}; row_count] }

pub fn LaneVerdicts.at(self, lane: Int) -> Verdict {
  require 0 <= lane < lane_count

  row = @rows[lane / row_size]
  bit = u16(1) << (lane % row_size)
  if (row.on_target & bit) != 0 { return :on_target }
  if (row.off_target & bit) != 0 { return :off_target }
  if (row.overloaded & bit) != 0 { :overloaded } else { :unresolved }
}

pub fn LaneVerdicts.all_are(self, verdict: Verdict) -> Bool {
  alike = match verdict {
    :on_target => RowVerdicts { on_target: every_lane }
    :off_target => RowVerdicts { off_target: every_lane }
    :overloaded => RowVerdicts { overloaded: every_lane }
    :unresolved => RowVerdicts {}
  }

  @rows.all(row => row == alike)
}

// Gives the chosen lanes the verdicts that were found.
pub inline fn RowVerdicts.add(edit self, found: RowVerdicts, chosen: u16) {
  @on_target |= found.on_target & chosen
  @off_target |= found.off_target & chosen
  @overloaded |= found.overloaded & chosen
}

// The targets run from coarse to fine, so that one running total of the product serves them all.
pub simd fn judge_row(
  product: [Block],
  rejects: [Block],
  r: RowIndex,
  feed_tph: WideRow,
  capacity_tph: F64,
  targets: [Target],
) -> RowVerdicts {
  simd512.enable()
  var meet_targets = every_lane, coarser = zero_wide_row, sieve = 0
  for target in targets {
    coarser = plus(coarser, product[sieve..target.sieve], r)
    sieve = target.sieve
    finer = plus(zero_wide_row, product[sieve..], r)
    passing = wide_row_of(k => 100.0 * (finer[k] / (finer[k] + coarser[k])))
    meet_targets &= bitmask_x16(k => target.min_passing <= passing[k])
    meet_targets &= bitmask_x16(k => passing[k] <= target.max_passing)
  }

  all_product = plus(coarser, product[sieve..], r)
  all_rejects = plus(zero_wide_row, rejects, r)
  load = wide_row_of(k => feed_tph[k] + all_rejects[k])
  settled = bitmask_x16(k => load[k] <= capacity_tph)
    & bitmask_x16(k => (all_product[k] - feed_tph[k]).abs() <= mass_tolerance * feed_tph[k])

  RowVerdicts {
    on_target: settled & meet_targets,
    off_target: settled & ~meet_targets,
    overloaded: bitmask_x16(k => load[k] > capacity_tph),
  }
}

inline fn plus(start: WideRow, flows: [Block], r: RowIndex) -> WideRow {
  var sum = start
  for flow in flows {
    for k in 0..row_size { sum[k] += F64(flow[r][k]) }
  }

  sum
}
