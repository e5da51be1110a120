// The product is 75% finer than sieve 1 and 25% finer than sieve 2. The rejects are much coarser.
fn verdict_for(targets: [Target]) -> Verdict {
  flows: List<Split> = [
    Split { product: 25.0, rejects: 90.0 },
    Split { product: 50.0, rejects: 9.0 },
    Split { product: 25.0, rejects: 1.0 },
  ]

  judge(outcome.of_still_flows(100.0, 400.0, flows), targets)
}

test "a product that's exactly at a limit meets it" {
  expect verdict_for([Target { sieve: 1, min_passing: 75.0, max_passing: 75.0 }]) == :on_target
  expect verdict_for([Target { sieve: 1, min_passing: 75.001 }]) == :off_target
  expect verdict_for([Target { sieve: 1, max_passing: 74.999 }]) == :off_target
}

test "one missed target is enough, wherever it's listed" {
  met = Target { sieve: 1, min_passing: 70.0 }
  missed = Target { sieve: 2, max_passing: 20.0 }
  expect verdict_for([met, met]) == :on_target
  expect verdict_for([met, missed]) == :off_target and verdict_for([missed, met]) == :off_target
}

test "a setting that hasn't settled is never on target, even with no targets" {
  expect judge(:overloaded, []) == :overloaded and judge(:unresolved, []) == :unresolved
}
