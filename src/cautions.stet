// The report's cautions: their limits, their order and their words.
//
// Each function whose name starts with `on_` returns a line for each caution that it finds.
import ./caution_specs { gap_excess, is_over_ten_percent_outside, is_under_wide_gap, speed_excess }
import ./digits
import ./grid { Amount }
import ./lab { Lab, Survey }
import ./plant { Plant }
import ./replay { Checked, Replay }
import ./separator { max_sharpness }
import ./sieves { Sieves, percent_passing }
import ./sweep { Pick, Sweep }
import ./targets { Target }

// A figure gets its caution once it's over its limit. The first two are also in a caution's words.
const max_outside_percent = 10  // of the slowest or the fastest survey's speed
const max_gap_ratio = 3         // of a sieve's opening to the next finer one's
const max_sieve_miss_points = 2.0
const max_load_miss_percent = 5.0       // of the survey's own load
const max_separator_miss_percent = 2.0  // of the survey's mill power
const max_power_spread_percent = 2.0    // of the surveys' average mill power
const max_clinker_spread_points = 2.0

// The first pick, if there is one, is the recommendation.
pub fn all(lab: Lab, swept: Sweep, picks: [Pick], checks: [Checked]) -> Text {
  on_settings = if picks.first() is some(best) {
    on_recommendation(swept, best, lab.surveys)
  } else {
    on_no_recommendation(swept)
  }

  on_settings
    + on_gaps(lab.sieves, lab.targets)
    + on_fit(swept.job.circuit.plant, checks, lab.targets)
}

// The best setting might be bettered, or might not work.
fn on_recommendation(swept: Sweep, best: Pick, surveys: [Survey]) -> Text {
  claim if is_over_ten_percent_outside(best.point.speed_rpm, surveys) {
    result.contains(far_from_surveys)
  }

  grid = swept.job.grid
  var lines = ""
  if grid.feeds.size() > 1 and best.point.feed_tph == grid.highest_feed() {
    lines += "Caution: that's the highest feed rate tried, so a higher one may work too.\n"
  }

  if swept.needs_passes_above(best) {
    lines += "Caution: a higher feed rate is unresolved, and may work with more --max-passes.\n"
  }

  if grid.speeds.size() > 1 and swept.settles_at_fastest_above(best) {
    lines += "Caution: a faster separator than any tried may give more output.\n"
  }

  if grid.speeds.size() > 1 and best.point.speed_rpm == grid.slowest_speed() {
    lines += "Caution: that's the slowest speed tried, so a slower one may do better.\n"
  }

  if is_far(best.point.speed_rpm, surveys) { lines += far_from_surveys }

  lines
}

pub const far_from_surveys =
  "Caution: that's over 10% outside the surveyed speeds, so survey nearer to it first.\n"

fn is_far(speed: Amount, surveys: [Survey]) -> Bool {
  claim result == is_over_ten_percent_outside(speed, surveys)

  surveys.all(survey => compare_speed(speed, 100 - max_outside_percent, survey.speed_rpm) < 0)
    or surveys.all(survey => compare_speed(speed, 100 + max_outside_percent, survey.speed_rpm) > 0)
}

// Returns -1, 0 or 1, as a speed is below, at or above a percentage of a surveyed one.
fn compare_speed(speed: Amount, percent: Int, surveyed_rpm: F64) -> Int {
  claim result == speed_excess(speed, percent, surveyed_rpm).sign()

  digits.of_thousandths(speed.units).compare(digits.of_float(surveyed_rpm).percent(percent))
}

pub const too_few_passes =
  "Caution: a setting is unresolved, and may work with more --max-passes.\n"

fn on_no_recommendation(swept: Sweep) -> Text {
  if swept.needs_passes() { too_few_passes } else { "" }
}

pub fn under_wide_gap(opening_um: F64) -> Text {
  "Caution: the next sieve above {opening_um} um is over 3 times as wide, "
    + "so don't rely on that target.\n"
}

// The model gives each class one grain size. In a wide class, that's far above the grains that just
// stay on the sieve below, so the model leaves too little residue on that sieve.
fn on_gaps(sieves: Sieves, targets: [Target]) -> Text {
  claim every target in targets {
    if is_under_wide_gap(sieves, target.sieve) {
      result.contains(under_wide_gap(sieves[target.sieve]))
    }
  }

  var lines = ""
  for sieve in 1..sieves.size {
    if targets.any(target => target.sieve == sieve) and is_wide(sieves[sieve - 1], sieves[sieve]) {
      lines += under_wide_gap(sieves[sieve])
    }
  }

  lines
}

fn is_wide(coarse_um: F64, fine_um: F64) -> Bool {
  claim result == (gap_excess(coarse_um, fine_um) > 0)

  digits.of_float(coarse_um).compare(digits.of_float(fine_um).times(max_gap_ratio)) > 0
}

// Each survey has all of its cautions in turn.
fn on_fit(plant: Plant, checks: [Checked], targets: [Target]) -> Text {
  var lines = ""
  for index, check in checks {
    number = index + 1
    lines += on_replay(number, check.replay)
    lines += on_load(number, check.survey, plant)
    lines += on_separator_power(number, check.survey, plant)
    lines += on_mill_power(number, check.survey, plant)
    lines += on_clinker(number, check.survey, plant, targets)
  }

  lines + on_sharpness(plant)
}

fn on_replay(number: Int, replayed: Replay?) -> Text {
  if replayed is some(found) and fits_well(found) { return "" }
  "Caution: the model fits survey {number} poorly, so don't rely on these results.\n"
}

// A miss that's NaN is a poor fit.
pub fn fits_well(found: Replay) -> Bool {
  found.worst_miss <= max_sieve_miss_points and found.load_miss <= max_load_miss_percent / 100.0
}

fn on_load(number: Int, survey: Survey, plant: Plant) -> Text {
  if survey.load_tph() <= plant.capacity_tph { return "" }
  "Caution: survey {number} put {survey.load_tph().to_fixed(1)} t/h through the mill, "
    + "which is above its capacity.\n"
}

// A miss that's NaN gets the caution too.
fn on_separator_power(number: Int, survey: Survey, plant: Plant) -> Text {
  model_kw = plant.separator.power_at(survey.speed_rpm)
  miss = (model_kw - survey.separator_kw).abs() / survey.mill_kw
  if miss <= max_separator_miss_percent / 100.0 { return "" }
  "Caution: survey {number}'s separator drew {survey.separator_kw.to_fixed(0)} kW, "
    + "but the model gives {model_kw.to_fixed(0)} kW.\n"
}

// The plant has the surveys' average mill power, and their average clinker.
fn on_mill_power(number: Int, survey: Survey, plant: Plant) -> Text {
  spread = 100.0 * (survey.mill_kw - plant.mill_kw) / plant.mill_kw
  if not is_beyond(spread, max_power_spread_percent) { return "" }
  "Caution: survey {number}'s mill drew {survey.mill_kw.to_fixed(0)} kW, "
    + "but the settings were tried at {plant.mill_kw.to_fixed(0)} kW.\n"
}

fn on_clinker(number: Int, survey: Survey, plant: Plant, targets: [Target]) -> Text {
  average = percent_passing(plant.clinker)
  spreads = targets.map(target => survey.clinker[target.sieve] - average[target.sieve])
  if not spreads.any(spread => is_beyond(spread, max_clinker_spread_points)) { return "" }
  "Caution: survey {number}'s clinker differs from the average that the settings were tried with.\n"
}

// A lab's round numbers are often exactly at a limit, where floats can put them a hair past it.
fn is_beyond(spread: F64, limit: F64) -> Bool { spread.abs().round_to(10) > limit }

fn on_sharpness(plant: Plant) -> Text {
  if plant.separator.sharpness != max_sharpness { return "" }
  "Caution: the surveys don't show how sharp the separator is, "
    + "so don't rely on speeds far from theirs.\n"
}
