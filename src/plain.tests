// A slow and obvious model of the circuit, written from the textbook's formulas. It calls none of
// the program's code, so that one slip can't change both.
import ./plant { Plant, Setting }

pub fn total(flows: [F64]) -> F64 {
  var sum = 0.0
  for flow in flows { sum += flow }
  sum
}

pub fn are_near(a: [F64], b: [F64], tolerance: F64) -> Bool {
  a.size == b.size and every i in 0..a.size { (a[i] - b[i]).abs() <= tolerance }
}

// The share of what breaks out of the parent class that passes a finer sieve.
fn share_passing(openings: [F64], parent: Int, sieve: Int) -> F64 {
  if sieve == openings.size { return 0.0 }
  ratio = openings[sieve] / openings[parent + 1]
  0.35 * ratio.pow(0.75) + 0.65 * ratio.pow(4.0)
}

// Row i has the share of each coarser class's fragments that lands in class i.
pub fn breakage_matrix(openings: [F64]) -> List<List<F64>> {
  List.filled_by(openings.size, i => {
    List.filled_by(i, j => share_passing(openings, j, i) - share_passing(openings, j, i + 1))
  })
}

pub fn grind(matrix: [List<F64>], rates: [F64], inlet: [F64], kwh_per_ton: F64) -> List<F64> {
  energy = kwh_per_ton / 3.0
  var flows = copy inlet
  for _ in 0..3 {
    for i, row in matrix {
      for j, share in row { flows[i] += share * rates[j] * energy * flows[j] }
      if i < rates.size { flows[i] /= 1.0 + rates[i] * energy }
    }
  }

  flows
}

// The flows after some passes, in t/h, and the highest load that the mill has had.
pub data Flows { product: List<F64>, rejects: List<F64>, peak_load: F64, is_still: Bool }

// Circulates until the flows stop changing, or the load is far beyond the mill's capacity.
pub fn circulate(plant: Plant, setting: Setting, max_passes: Int = 5000) -> Flows {
  openings = plant.sieves
  classes = openings.size
  matrix = breakage_matrix(openings)
  curve = plant.separator
  cut = curve.cut_um * curve.reference_rpm / setting.speed_rpm
  to_product = List.filled_by(classes, i => {
    size = if i + 1 < classes { (openings[i] * openings[i + 1]).sqrt() } else { openings[i] / 2.0 }
    (1.0 - curve.bypass) / (1.0 + (size / cut).pow(curve.sharpness))
  })

  empty = List.filled(classes, 0.0)
  var flows = Flows { product: empty, rejects: empty, peak_load: 0.0, is_still: false }
  for _ in 0..max_passes {
    inlet = List.filled_by(classes, i => setting.feed_tph * plant.clinker[i] + flows.rejects[i])
    discharge = grind(matrix, plant.rates, inlet, plant.mill_kw / total(inlet))
    rejects = List.filled_by(classes, i => discharge[i] * (1.0 - to_product[i]))
    flows = Flows {
      product: List.filled_by(classes, i => discharge[i] * to_product[i]),
      rejects,
      peak_load: max(flows.peak_load, setting.feed_tph + total(rejects)),
      is_still: are_near(rejects, flows.rejects, 1e-8 * setting.feed_tph),
    }

    if flows.is_still or flows.peak_load > 1.01 * plant.capacity_tph { break }
  }

  flows
}
