expect grain_sizes([400.0, 100.0, 25.0]) == [200.0, 50.0, 12.5]
expect percent_passing([4.0, 0.0, 3.0, 1.0]) == [100.0, 50.0, 50.0, 12.5]
expect class_flows([100.0, 50.0, 50.0, 12.5], 8.0) == [4.0, 0.0, 3.0, 1.0]

test "sieves have to run from coarse to fine" {
  expect Sieves.of([90.0, 45.0]) is not none
  expect Sieves.of([45.0, 90.0]) is none
  expect Sieves.of([90.0, 90.0]) is none
  expect Sieves.of([90.0]) is none
}
