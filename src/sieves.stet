// The lab's stack of sieves, which divides powder into size classes.
//
// Class i is what passes sieve i and stays on sieve i + 1, so a higher class is a finer one. Every
// grain passes the first sieve, and the last class is the pan.

pub type Positive = F64 where it > 0.0 and it.is_finite(), "must be above zero"

// The openings, in microns.
pub type Sieves = List<Positive>
  where it.size >= 2, "must list at least two sieves",
    every i in 1..it.size { it[i] < it[i - 1] }, "must run from coarse to fine"

// Returns the typical size of a grain in each class, in microns.
pub fn grain_sizes(sieves: Sieves) -> List<F64> {
  List.filled_by(sieves.size, i => {
    if sieves.get(i + 1) is some(below) { sieves[i].sqrt() * below.sqrt() } else { sieves[i] / 2.0 }
  })
}

// Returns the percentage of a stream that passes each sieve, from its flow in each class.
pub fn percent_passing(flows: [F64]) -> List<F64> {
  claim result.size == flows.size

  var passing = List.filled(flows.size, 0.0), total = 0.0
  for i, flow in reverse flows {
    total += flow
    passing[i] = total
  }

  passing.map(finer => 100.0 * (finer / total))
}

// Returns the flow in each class of a stream, from its total and the percentage passing each sieve.
pub fn class_flows(passing: [F64], total: F64) -> List<F64> {
  List.filled_by(passing.size, i => {
    finer = if i + 1 < passing.size { passing[i + 1] } else { 0.0 }
    total * (passing[i] - finer) / 100.0
  })
}
