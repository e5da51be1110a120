// The lab's fineness targets, and the verdict that they give on a setting.
import ./outcome { Outcome, Split, Steady, percent_finer }

// The percentage of the product that passes one sieve has to be within these limits.
pub data Target { sieve: Size, min_passing: F64 = 0.0, max_passing: F64 = 100.0 }

// The first two have settled.
pub type Verdict = on_target | off_target | overloaded | unresolved

pub spec fn meets_every_target(splits: [Split], targets: [Target]) -> Bool {
  every target in targets {
    target.min_passing <= percent_finer(splits, :product, target.sieve) <= target.max_passing
  }
}

// Their order doesn't matter.
pub spec fn are_same(these: [Target], those: [Target]) -> Bool {
  (every this in these {
    any that in those { identical(this, that) }
  })
    and (every that in those {
      any this in these { identical(this, that) }
    })
}

pub fn Target.is_met_by(self, steady: Steady) -> Bool {
  @min_passing <= steady.passing(:product, @sieve) <= @max_passing
}

pub fn judge(ended: Outcome, targets: [Target]) -> Verdict {
  claim (result is :on_target)
    == (ended is :settled(steady) and meets_every_target(steady.splits, targets))
  claim (result is :overloaded) == (ended is :overloaded)
  claim (result is :unresolved) == (ended is :unresolved)

  match ended {
    :settled(steady) => {
      if targets.all(target => target.is_met_by(steady)) { :on_target } else { :off_target }
    }
    :overloaded => :overloaded
    :unresolved => :unresolved
  }
}
