// The report's cautions, with their limits and their words.
import ./lab { Survey }
import ./plant { Plant }
import ./replay { Checked, Replay }
import ./separator { max_sharpness }
import ./sieves
import ./targets { Target }

// A figure that's exactly at its limit gets no caution.
const max_sieve_miss_points = 2.0
const max_load_miss_percent = 5.0       // of the survey's own load
const max_separator_miss_percent = 2.0  // of the survey's mill power
const max_power_spread_percent = 2.0    // of the surveys' average mill power
const max_clinker_spread_points = 2.0

// Each survey has all of its cautions in turn.
pub fn on_fit(plant: Plant, checks: [Checked], targets: [Target]) -> Text {
  var lines = ""
  for index, check in checks {
    number = index + 1
    lines += on_replay(number, check.replay)
    lines += on_load(number, check.survey, plant)
    lines += on_separator_power(number, check.survey, plant)
    lines += on_mill_power(number, check.survey, plant)
    lines += on_clinker(number, check.survey, plant, targets)
  }

  lines + on_sharpness(plant)
}

fn on_replay(number: Int, replayed: Replay?) -> Text {
  if replayed is some(found) and fits_well(found) { return "" }
  "Caution: the model fits survey {number} poorly, so don't rely on these results.\n"
}

// A miss that's NaN is a poor fit.
pub fn fits_well(found: Replay) -> Bool {
  found.worst_miss <= max_sieve_miss_points and found.load_miss <= max_load_miss_percent / 100.0
}

fn on_load(number: Int, survey: Survey, plant: Plant) -> Text {
  if survey.load_tph() <= plant.capacity_tph { return "" }
  "Caution: survey {number} put {survey.load_tph().to_fixed(1)} t/h through the mill, "
    + "which is above its capacity.\n"
}

// A miss that's NaN gets the caution too.
fn on_separator_power(number: Int, survey: Survey, plant: Plant) -> Text {
  model_kw = plant.separator.power_at(survey.speed_rpm)
  miss = (model_kw - survey.separator_kw).abs() / survey.mill_kw
  if miss <= max_separator_miss_percent / 100.0 { return "" }
  "Caution: survey {number}'s separator drew {survey.separator_kw.to_fixed(0)} kW, "
    + "but the model gives {model_kw.to_fixed(0)} kW.\n"
}

// The plant has the surveys' average mill power, and their average clinker.
fn on_mill_power(number: Int, survey: Survey, plant: Plant) -> Text {
  spread = 100.0 * (survey.mill_kw - plant.mill_kw) / plant.mill_kw
  if not is_beyond(spread, max_power_spread_percent) { return "" }
  "Caution: survey {number}'s mill drew {survey.mill_kw.to_fixed(0)} kW, "
    + "but the settings were tried at {plant.mill_kw.to_fixed(0)} kW.\n"
}

fn on_clinker(number: Int, survey: Survey, plant: Plant, targets: [Target]) -> Text {
  average = sieves.percent_passing(plant.clinker)
  spreads = targets.map(target => survey.clinker[target.sieve] - average[target.sieve])
  if not spreads.any(spread => is_beyond(spread, max_clinker_spread_points)) { return "" }
  "Caution: survey {number}'s clinker differs from the average that the settings were tried with.\n"
}

// A lab's round numbers are often exactly at a limit, where floats can put them a hair past it.
fn is_beyond(spread: F64, limit: F64) -> Bool { spread.abs().round_to(10) > limit }

fn on_sharpness(plant: Plant) -> Text {
  if plant.separator.sharpness != max_sharpness { return "" }
  "Caution: the surveys don't show how sharp the separator is, "
    + "so don't rely on speeds far from theirs.\n"
}
