test "a multiple or a percentage is exact, where a float's is a little off" {
  expect of_float(2.1).compare(of_float(0.7).times(3)) == 0
  expect of_thousandths(810_180).compare(of_float(900.2).percent(90)) == 0
}

test "decimals of any size are in the order of their floats" (a: F64, b: F64) {
  if a.is_finite() and b.is_finite() {
    expect of_float(a).compare(of_float(b)) == Int(a > b) - Int(a < b)
  }
}

// Lined up, these have more digits than an Int holds.
expect of_float(1.7e308).compare(of_float(5e-324).times(3)) == 1
