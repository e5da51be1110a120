const flows: List<Split> = [
  Split { product: 25.0, rejects: 175.0 },
  Split { product: 75.0, rejects: 25.0 },
]

test "a settled circuit knows its streams" {
  :settled(steady) = of_still_flows(100.0, 400.0, flows) else panic("it should settle")
  expect steady.product_tph() == 100.0 and steady.rejects_tph() == 200.0
  expect steady.load_tph() == 300.0
  expect steady.passing(each(Stream.all), 0) == 100.0
  expect steady.passing(:product, 1) == 75.0
  expect steady.passing(:rejects, 1) == 12.5
  expect steady.passing(:discharge, 1).is_near(33.333, 0.001)
}

test "mass has to balance to 0.01% of the feed" {
  expect of_still_flows(each(99.991, 100.009), 400.0, flows) is :settled(_)
  expect of_still_flows(each(99.989, 100.011), 400.0, flows) is :unresolved
}

test "a mill may run at its capacity, but not above it" {
  expect of_still_flows(100.0, 300.0, flows) is :settled(_)
  expect of_still_flows(100.0, 299.999, flows) is :overloaded
}

test "flows that aren't numbers never settle" {
  expect of_still_flows(100.0, 400.0, [Split { product: F32.nan(), rejects: 1.0 }]) is :unresolved
  expect of_still_flows(100.0, 400.0, [Split { product: 100.0, rejects: F32.nan() }]) is :unresolved
}
