import ./samples { steady_passing }

test "a row is off target by under 0.01 only if all of its misses are" {
  ended = Outcome.settled(steady_passing(75.0))
  met = Target { sieve: 1, min_passing: 60.0 }
  just_below = Target { sieve: 1, min_passing: 75.009 }
  just_above = Target { sieve: 2, max_passing: 74.991 }
  missed = each(Target { sieve: 1, min_passing: 75.011 }, Target { sieve: 2, max_passing: 74.989 })

  expect verdict_on(ended, [met]) == "on target"
  expect verdict_on(ended, [just_below, met, just_above]) == "off target by under 0.01"
  expect verdict_on(ended, [just_below, missed]) == "off target"
  expect verdict_on(ended, [missed, just_above]) == "off target"
}

expect row("hard", :unresolved, [1, 2], []) == ["hard", "-", "-", "-", "unresolved"]
