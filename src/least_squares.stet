// Nonlinear least squares, by the Levenberg-Marquardt method.
//
// It's tuned for parameters that are logarithms, where a change of 1 is always a large one.
import math

const max_rounds = 500
const probe = 1e-6  // for slopes by finite differences
const longest_step = 1.0
const least_gain = 1e-10
const least_damping = 1e-9
const most_damping = 1e12

type Matrix = List<List<F64>>

// Returns parameters near which the residuals' sum of squares is least. They're never worse than
// the start, but may only be the best nearby, so the caller has to judge the fit.
pub fn minimize(start: [F64], residuals_of: fn([F64]) -> List<F64>) -> List<F64> {
  var best = copy start, damping = 1.0
  for _ in 0..max_rounds {
    residuals = residuals_of(best)
    cost = math.dot(residuals, residuals)
    slopes = List.filled_by(best.size, i => {
      var nudged = copy best
      nudged[i] += probe
      moved = residuals_of(nudged)
      List.filled_by(moved.size, r => (moved[r] - residuals[r]) / probe)
    })

    normal = slopes.map(row => slopes.map(column => math.dot(row, column)))
    downhill = slopes.map(row => -math.dot(row, residuals))

    // More damping gives a shorter step, so raise it until one helps.
    var gain = 0.0
    while gain == 0.0 and damping <= most_damping {
      if solve(normal, damping, downhill) is some(step)
          and step.all(change => change.abs() <= longest_step) {
        candidate = List.filled_by(best.size, i => best[i] + step[i])
        tried = residuals_of(candidate)
        new_cost = math.dot(tried, tried)
        if new_cost < cost { (best, gain) = (candidate, cost - new_cost) }
      }

      damping = if gain > 0.0 { max(damping / 3.0, least_damping) } else { damping * 4.0 }
    }

    if gain <= least_gain * cost or damping > most_damping { break }
  }

  best
}

// Solves (normal + damping * I) x = right, by Cholesky's method. Returns none if rounding or a NaN
// has left the matrix without a positive pivot.
fn solve(normal: Matrix, damping: F64, right: [F64]) -> List<F64>? {
  size = right.size
  var lower = List.filled(size, List.filled(size, 0.0))
  for i in 0..size {
    for j in 0..i {
      lower[i][j] = (normal[i][j] - math.dot(lower[i][..j], lower[j][..j])) / lower[j][j]
    }

    pivot = normal[i][i] + damping - math.dot(lower[i][..i], lower[i][..i])
    if pivot.is_nan() or pivot <= 0.0 { return none }
    lower[i][i] = pivot.sqrt()
  }

  var x = copy right
  for i in 0..size {
    x[i] = (x[i] - math.dot(lower[i][..i], x[..i])) / lower[i][i]
  }

  for i in reverse 0..size {
    for j in i + 1..size { x[i] -= lower[j][i] * x[j] }
    x[i] /= lower[i][i]
  }

  x
}
