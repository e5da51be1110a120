// A slow and obvious model of the circuit, written from the textbook's formulas. It calls none of
// the program's code, so that one slip can't change both.

pub fn total(flows: [F64]) -> F64 {
  var sum = 0.0
  for flow in flows { sum += flow }
  sum
}

pub fn are_near(a: [F64], b: [F64], tolerance: F64) -> Bool {
  a.size == b.size and every i in 0..a.size { (a[i] - b[i]).abs() <= tolerance }
}

// The share of what breaks out of the parent class that passes a finer sieve.
fn share_passing(openings: [F64], parent: Int, sieve: Int) -> F64 {
  if sieve == openings.size { return 0.0 }
  ratio = openings[sieve] / openings[parent + 1]
  0.35 * ratio.pow(0.75) + 0.65 * ratio.pow(4.0)
}

// Row i has the share of each coarser class's fragments that lands in class i.
pub fn breakage_matrix(openings: [F64]) -> List<List<F64>> {
  List.filled_by(openings.size, i => {
    List.filled_by(i, j => share_passing(openings, j, i) - share_passing(openings, j, i + 1))
  })
}

pub fn grind(matrix: [List<F64>], rates: [F64], inlet: [F64], kwh_per_ton: F64) -> List<F64> {
  energy = kwh_per_ton / 3.0
  var flows = copy inlet
  for _ in 0..3 {
    for i, row in matrix {
      for j, share in row { flows[i] += share * rates[j] * energy * flows[j] }
      if i < rates.size { flows[i] /= 1.0 + rates[i] * energy }
    }
  }

  flows
}
