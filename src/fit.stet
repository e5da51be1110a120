// Fits a plant to the lab's surveys.
//
// The mill and the separator are fitted apart, each from what went into it and what came out. All
// residuals are in percentage points, and the parameters are logarithms, which keeps them positive.
import math
import ./lab { Lab, Survey }
import ./least_squares { minimize }
import ./mill
import ./plant { Plant }
import ./separator { Separator, max_sharpness }
import ./sieves { class_flows, percent_passing }

// What it costs to change the slope of the rates against size by 1, on log scales. Sieves say
// little about a class that's almost empty, and this makes its rate continue its neighbors' trend.
const bend_cost = 0.1

// What it costs to move a parameter from its first guess by a factor of e. This only matters to one
// that the surveys don't pin down, which could otherwise run off to infinity.
const stray_cost = 0.003

// A survey's streams in t/h for each class. The discharge is taken as the sum of what the separator
// split it into, so that a sieving error doesn't look like mass made or lost around the loop.
data Balance { survey: Survey, inlet: List<F64>, discharge: List<F64>, load_tph: F64 }

fn balance(survey: Survey) -> Balance {
  clinker = class_flows(survey.clinker, survey.feed_tph)
  product = class_flows(survey.product, survey.feed_tph)
  rejects = class_flows(survey.rejects, survey.rejects_tph())
  Balance {
    survey,
    inlet: List.filled_by(rejects.size, i => clinker[i] + rejects[i]),
    discharge: List.filled_by(rejects.size, i => product[i] + rejects[i]),
    load_tph: survey.load_tph(),
  }
}

pub fn fit_plant(lab: Lab) -> Plant {
  claim identical(result.capacity_tph, lab.capacity_tph) and identical(result.sieves, lab.sieves)
  claim result.separator.sharpness <= max_sharpness

  balances = lab.surveys.map(balance)
  clinker = List.filled_by(lab.sieves.size, i => mean(lab.surveys, survey => survey.clinker[i]))
  Plant {
    sieves: lab.sieves,
    clinker: class_flows(clinker, 1.0),
    rates: fit_rates(lab, balances),
    mill_kw: mean(lab.surveys, survey => survey.mill_kw),
    capacity_tph: lab.capacity_tph,
    separator: fit_separator(lab, balances),
  }
}

fn fit_rates(lab: Lab, balances: [Balance]) -> List<F64> {
  falls = mill.falls(lab.sieves)
  log_sizes = sieves.grain_sizes(lab.sieves).map(size => size.ln())

  // The first guess is that a trip through the mill breaks about half of each class.
  first = balances[0]
  guess = List.filled(falls.size - 1, first.load_tph.ln() - first.survey.mill_kw.ln())
  log_rates = minimize(guess, tried => {
    rates = tried.map(log_rate => log_rate.exp())
    var residuals = strays(tried, guess)
    for i in 1..tried.size - 1 {
      bend = slope(log_sizes, tried, i) - slope(log_sizes, tried, i - 1)
      residuals.push(bend_cost * bend)
    }

    // An error here ends up in the product or the rejects, so it's measured against the smaller.
    for flows in balances {
      ground = mill.grind(falls, rates, flows.inlet, flows.survey.mill_kw / flows.load_tph)
      misses = differences(percent_passing(ground), percent_passing(flows.discharge))
      weight = flows.load_tph / min(flows.survey.feed_tph, flows.survey.rejects_tph())
      for miss in misses { residuals.push(weight * miss) }
    }

    residuals
  })

  log_rates.map(log_rate => log_rate.exp())
}

// With few sieves, a knife edge between two surveys' speeds can explain away any sieving error. So
// a curve that comes out sharper than a separator can be is fitted again, at the limit.
fn fit_separator(lab: Lab, balances: [Balance]) -> Separator {
  claim result.sharpness <= max_sharpness

  free = fit_curve(lab, balances, held_sharpness: none)
  if free.sharpness <= max_sharpness { free } else { fit_curve(lab, balances, max_sharpness) }
}

fn fit_curve(lab: Lab, balances: [Balance], held_sharpness: F64?) -> Separator {
  claim if held_sharpness is some(held) { identical(result.sharpness, held) }

  sizes = sieves.grain_sizes(lab.sieves)

  // The first guess cuts at the sieve that passes 80% of the product, with a bypass of 12%.
  cut_sieve = lab.surveys[0].product.count(passing => passing >= 80.0) - 1
  guess: List<F64> = [lab.sieves[cut_sieve].ln(), 0.7, -2.0]
  found = minimize(guess, tried => {
    curve = separator_of(lab, tried, held_sharpness)
    var residuals = strays(tried, guess)
    for flows in balances { residuals.append(split_misses(curve, sizes, flows)) }
    residuals
  })

  separator_of(lab, found, held_sharpness)
}

// The parameters are the logarithms of the cut size, the sharpness and the odds of a bypass.
fn separator_of(lab: Lab, parameters: [F64], held_sharpness: F64?) -> Separator {
  claim if held_sharpness is some(held) { identical(result.sharpness, held) }

  reference_rpm = lab.surveys[0].speed_rpm
  Separator {
    reference_rpm,
    cut_um: parameters[0].exp(),
    sharpness: held_sharpness else parameters[1].exp(),
    bypass: 1.0 / (1.0 + (-parameters[2]).exp()),
    power_kw: mean(lab.surveys, survey => survey.separator_kw)
      / mean(lab.surveys, survey => (survey.speed_rpm / reference_rpm).powi(3)),
  }
}

// Returns how far a curve's split of a survey's discharge is from the split that was measured.
fn split_misses(curve: Separator, sizes: [F64], flows: Balance) -> List<F64> {
  speed_factor = curve.speed_factor(flows.survey.speed_rpm)
  product = List.filled_by(sizes.size, i => {
    flows.discharge[i] * curve.product_share(curve.size_factor(sizes[i]), speed_factor)
  })

  rejects = differences(flows.discharge, product)
  var misses = differences(percent_passing(product), flows.survey.product)
  misses.append(differences(percent_passing(rejects), flows.survey.rejects))
  misses.push(100.0 * (math.sum(rejects) / flows.load_tph - flows.survey.reject_share()))
  misses
}

fn strays(tried: [F64], guess: [F64]) -> List<F64> {
  differences(tried, guess).map(distance => stray_cost * distance)
}

fn slope(xs: [F64], ys: [F64], i: Int) -> F64 { (ys[i + 1] - ys[i]) / (xs[i + 1] - xs[i]) }
fn differences(a: [F64], b: [F64]) -> List<F64> { List.filled_by(a.size, i => a[i] - b[i]) }

fn mean(surveys: [Survey], value: fn(Survey) -> F64) -> F64 {
  math.sum_of(surveys, value) / F64(surveys.size)
}
