import ./samples

test "energy per ton counts both the mill and the separator" {
  expect samples.works().kwh_per_ton(Setting { feed_tph: 100.0, speed_rpm: 1000.0 }) == 38.0
  expect samples.works().kwh_per_ton(Setting { feed_tph: 125.0, speed_rpm: 500.0 }) == 29.0
}
