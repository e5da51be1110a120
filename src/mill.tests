import ./plain

data Class { gap: u8, rate: u8, flow: u8 }
data Trip { sieves: Sieves, rates: List<F64>, inlet: List<F64>, kwh_per_ton: F64 }

// Makes a trip through the mill with unevenly spaced sieves, and rates that follow no curve.
fn trip_of(classes: [Class], energy: u8) -> Trip {
  var openings: List<sieves.Positive> = [20_000.0, 10_000.0], rates: List<F64> = [0.5]
  var inlet: List<F64> = [10.0, 0.0]
  for class in classes {
    openings.push(openings[openings.size - 1] / (1.05 + F64(class.gap) / 64.0))
    rates.push(F64(class.rate) / 32.0)
    inlet.push(F64(class.flow))
  }

  Trip { sieves: openings, rates, inlet, kwh_per_ton: F64(energy) / 4.0 }
}

fn Trip.outlet(self) -> List<F64> { grind(falls(@sieves), @rates, @inlet, @kwh_per_ton) }

test "each section halves a class whose rate matches its energy" {
  outlet = grind(falls([90.0, 45.0]), [0.5], [80.0, 20.0], 6.0)
  expect plain.are_near(outlet, [10.0, 90.0], 1e-12)
}

test "it agrees with a full breakage matrix" (classes: List<Class>, energy: u8) {
  trip = trip_of(classes, energy)
  matrix = plain.breakage_matrix(trip.sieves)
  expected = plain.grind(matrix, trip.rates, trip.inlet, trip.kwh_per_ton)
  expect plain.are_near(trip.outlet(), expected, 1e-9)
}

test "mass is conserved" (classes: List<Class>, energy: u8) {
  trip = trip_of(classes, energy)
  expect (plain.total(trip.outlet()) - plain.total(trip.inlet)).abs() <= 1e-9
  expect trip.outlet().all(flow => flow >= 0.0)
}

test "no sieve holds back more after grinding than before" (classes: List<Class>, energy: u8) {
  trip = trip_of(classes, energy)
  outlet = trip.outlet()
  for sieve in 0..outlet.size {
    expect plain.total(outlet[..sieve]) <= plain.total(trip.inlet[..sieve]) + 1e-9
  }
}

test "grains never reach a coarser class" (classes: List<Class>, energy: u8, start: u8) {
  var trip = trip_of(classes, energy)
  coarsest = Int(start) % trip.inlet.size
  trip.inlet[..coarsest].fill(0.0)
  expect trip.outlet()[..coarsest].all(flow => flow == 0.0)
}
