// All that the report needs to know of how a setting fares, as fitted and under drift.
import ./targets { Verdict }

pub data Standing {
  as_fitted: Verdict,
  never_loses_target: Bool,  // On target as fitted, and on target or unresolved in each condition.
  always_settles: Bool,      // Settled as fitted and in each condition.
}
  where not never_loses_target or as_fitted is :on_target,
    not always_settles or as_fitted is :on_target | :off_target

// The standing of a setting that hasn't been tried in any condition.
pub fn Standing.new(as_fitted: Verdict) -> Standing {
  Standing {
    as_fitted,
    never_loses_target: as_fitted is :on_target,
    always_settles: as_fitted is :on_target | :off_target,
  }
}

// Returns the standing once the setting has had this verdict in one more condition.
pub fn Standing.after(self, verdict: Verdict) -> Standing {
  Standing {
    as_fitted: @as_fitted,
    never_loses_target: @never_loses_target and verdict is :on_target | :unresolved,
    always_settles: @always_settles and verdict is :on_target | :off_target,
  }
}

// No further condition can change it.
pub fn Standing.is_final(self) -> Bool { not @never_loses_target and not @always_settles }

pub fn Standing.is_on_target(self) -> Bool { @as_fitted is :on_target }
pub fn Standing.holds(self) -> Bool { @never_loses_target and @always_settles }
pub fn Standing.is_fragile(self) -> Bool { @is_on_target() and not @holds() }

// With more passes, it might turn out to hold.
pub fn Standing.needs_passes(self) -> Bool {
  @as_fitted is :unresolved or (@never_loses_target and not @always_settles)
}
