// Plants for the tests to run.
import ./plant { Plant }
import ./separator { Separator }

// A plant that makes ordinary cement at about 100 t/h and 1,000 rpm.
pub fn works() -> Plant {
  Plant {
    sieves: [4000.0, 1000.0, 250.0, 90.0, 45.0, 20.0, 8.0],
    clinker: [0.7, 0.2, 0.05, 0.03, 0.01, 0.01, 0.0],
    rates: [1.6, 0.6, 0.24, 0.09, 0.055, 0.03],
    mill_kw: 3600.0,
    capacity_tph: 400.0,
    separator: Separator {
      reference_rpm: 1000.0,
      cut_um: 40.0,
      sharpness: 2.5,
      bypass: 0.15,
      power_kw: 200.0,
    },
  }
}
