// All that the report needs to know of how a setting fares, as fitted and under drift.
import ./targets { Verdict }

pub data Standing {
  as_fitted: Verdict,
  may_hold: Bool,  // It's on target as fitted, and on target or unresolved in every condition.
  always_settles: Bool,  // It settles as fitted and in every condition.
}
  where not may_hold or as_fitted is :on_target,
    not always_settles or as_fitted is :on_target | :off_target

// The standing of a setting that hasn't been tried in any condition.
pub fn Standing.new(as_fitted: Verdict) -> Standing {
  Standing {
    as_fitted,
    may_hold: as_fitted is :on_target,
    always_settles: as_fitted is :on_target | :off_target,
  }
}

pub fn Standing.is_on_target(self) -> Bool { @as_fitted is :on_target }
