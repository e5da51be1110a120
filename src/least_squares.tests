import ./plain

test "it solves a damped system" {
  x = solve([[3.0, 2.0], [2.0, 2.0]], 1.0, [8.0, 8.0]) else panic("it's positive definite")
  expect plain.are_near(x, [1.0, 2.0], 1e-12)
  expect solve([[each(-2.0, F64.nan())]], 1.0, [1.0]) is none
}

test "it follows Rosenbrock's valley to its end" {
  found = minimize([-1.2, 1.0], p => [10.0 * (p[1] - p[0] * p[0]), 1.0 - p[0]])
  expect plain.are_near(found, [1.0, 1.0], 1e-6)
}

test "it finds the mean of readings that disagree" (readings: [i8; 5]) {
  found = minimize([0.0], p => readings.map(reading => p[0] - F64(reading) / 8.0))
  expect found[0].is_near(readings.sum(reading => F64(reading)) / 40.0, 1e-3)
}

test "a parameter that changes nothing stays where it started" {
  expect plain.are_near(minimize([0.0, 7.0], p => [p[0] - 3.0]), [3.0, 7.0], 1e-6)
}

test "residuals that aren't numbers end the search" {
  expect minimize([2.0], _ => [each(F64.nan(), F64.infinity())]) == [2.0]
}
