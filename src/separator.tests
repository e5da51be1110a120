const sample = Separator {
  reference_rpm: 1000.0,
  cut_um: 30.0,
  sharpness: 2.0,
  bypass: 0.2,
  power_kw: 100.0,
}

fn share(size_um: F64, rpm: F64) -> F64 {
  sample.product_share(sample.size_factor(size_um), sample.speed_factor(rpm))
}

test "half of what isn't bypassed leaves at the cut size, which falls with speed" {
  expect share(30.0, 1000.0).is_near(0.4, 1e-12)
  expect share(15.0, 2000.0).is_near(0.4, 1e-12)
  expect share(60.0, 1000.0).is_near(0.16, 1e-12)
}

test "a coarser grain or a faster rotor never lets more out" (size: u16, rpm: u16) {
  here = share(F64(size), F64(rpm))
  expect 0.0 <= here <= 0.8
  expect share(F64(size) + 1.0, F64(rpm)) <= here
  expect share(F64(size), F64(rpm) + 1.0) <= here
}

expect sample.power_at(2000.0) == 800.0
