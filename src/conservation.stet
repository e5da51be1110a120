// The spec's first two rules, for every trip through the mill: grains never get coarser, and mass
// is conserved. They're proved of the model, so they hold in the lanes and in the plain circuit.
part proofs/conservation

import ./circuit { Class, are_ordinary }
import ./mill { sections }
import ./model { Return, Trial, ground, section, separated, step, survivals }

// No real feed or capacity is outside these, in t/h.
pub const least_tph = 1e-4
pub const most_tph = 1e20

// Rounding can only be bounded in such a trial.
pub spec fn is_ordinary(trial: Trial) -> Bool {
  are_ordinary(trial.classes)
    and are_within(trial.shares, 1.0)
    and F32(least_tph) <= F32(trial.feed_tph) <= F32(most_tph)
    and F32(trial.capacity_tph) <= F32(most_tph)
}

pub spec fn is_running(trial: Trial, pass: Int) -> Bool {
  every earlier in 0..pass { not trial.overloads(earlier) }
}

// The flow in the first few classes, which is what a sieve holds back.
pub spec fn mass(flows: [F32], count: Int) -> F64 {
  require count <= flows.size
  decreases count

  if count <= 0 { 0.0 } else { mass(flows, count - 1) + F64(flows[count - 1]) }
}

pub spec fn none_is_negative(flows: [F32]) -> Bool {
  every flow in flows { flow >= 0.0 }
}

pub spec fn are_within(flows: [F32], most: F32) -> Bool {
  every flow in flows { 0.0 <= flow <= most }
}

// What leaves the mill in a class owes nothing to what went in finer, whatever the numbers are.
pub proof fn finer_grains_never_rise(classes: [Class], load: F32, a: [F32], b: [F32], last: Int) {
  require 0 <= last < classes.size, a.size == classes.size, b.size == classes.size
  require every i in 0..=last { identical(a[i], b[i]) }
  claim every i in 0..=last {
    identical(ground(classes, load, a, sections)[i], ground(classes, load, b, sections)[i])
  }

  sections_ignore_finer(classes, load, a, b, last, sections)
}

// A trip makes no flow negative, and no sieve holds back more after it than before. All that went
// in comes out, but for rounding, which is at most two millionths of it for each class.
pub proof fn trip_conserves_mass(classes: [Class], load: F32, inlet: [F32], sieve: Int) {
  require are_ordinary(classes), inlet.size == classes.size, 1 <= sieve <= classes.size
  require 1e-4 <= load <= 1e30, none_is_negative(inlet), mass(inlet, inlet.size) <= 1e30

  spec outlet = ground(classes, load, inlet, sections)
  spec rounding = 2e-6 * F64(sieve) * mass(inlet, sieve) + 1e-33
  claim are_within(outlet, 1e32)
  claim mass(outlet, sieve) <= mass(inlet, sieve) + rounding
  claim if sieve == classes.size { mass(inlet, sieve) <= mass(outlet, sieve) + rounding }

  spec first = ground(classes, load, inlet, 1)
  spec second = ground(classes, load, inlet, 2)
  prove identical(ground(classes, load, inlet, 0), inlet)
  next_section(classes, load, inlet, 0, sieve)
  next_section(classes, load, inlet, 1, sieve)
  next_section(classes, load, inlet, 2, sieve)
  mass_grows(outlet, outlet.size)
  roundings_add_up(
    mass(inlet, sieve),
    mass(first, sieve),
    mass(second, sieve),
    mass(outlet, sieve),
    F64(sieve),
    sieve == classes.size,
  )
}

// The flows of a real trial meet those conditions in every pass, up to the one that overloads it.
pub proof fn every_trip_conserves_mass(trial: Trial, pass: Int, sieve: Int) {
  require pass >= 0, is_ordinary(trial), is_running(trial, pass), 1 <= sieve <= trial.classes.size

  spec feed = F32(trial.feed_tph)
  spec inlet = model.inlet(trial.classes, feed, trial.before(pass).flows)
  spec discharge = model.discharge(trial.classes, feed, trial.before(pass))
  spec rounding = 2e-6 * F64(sieve) * mass(inlet, sieve) + 1e-33
  claim are_within(discharge, 1e32)
  claim mass(discharge, sieve) <= mass(inlet, sieve) + rounding
  claim if sieve == inlet.size { mass(inlet, sieve) <= mass(discharge, sieve) + rounding }

  stays_in_range(trial, pass)
  inlet_is_in_range(trial.classes, feed, trial.before(pass))
  trip_conserves_mass(trial.classes, trial.before(pass).load, inlet, sieve)
}

// The separator only divides a class between its two streams.
pub proof fn separator_conserves_mass(discharge: [F32], shares: [F32], i: Int) {
  require 0 <= i < discharge.size == shares.size
  require are_within(discharge, 1e32), are_within(shares, 1.0)

  spec split = separated(discharge, shares)[i]
  spec flow = F64(discharge[i])
  claim split.product >= 0.0 and 0.0 <= split.rejects <= discharge[i]
  claim (F64(split.product) + F64(split.rejects) - flow).abs() <= 1e-7 * flow + 1e-40
}
