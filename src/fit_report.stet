// The report's sections on the fit: what was found, and how far to trust it.
import ./lab { Survey }
import ./plant { Plant }
import ./replay { Replay }
import ./report { number_table, percent }
import ./separator { max_sharpness }
import ./sieves
import ./targets { Target }

// How far a survey's separator power may be from the model's, as a share of its mill's power.
const acceptable_power_miss = 0.02

// How far a survey may be from the averages that the settings are tried with: its mill's power in
// percent of that average, and its clinker in percentage points.
const acceptable_power_spread = 2.0
const acceptable_clinker_spread = 2.0

pub data Checked { survey: Survey, replay: Replay? }

pub fn rates(plant: Plant) -> Text {
  var rows: List<List<Text>> = [["from um", "to um", "t/kWh"]]
  for class, rate in plant.rates {
    rows.push(["{plant.sieves[class]}", "{plant.sieves[class + 1]}", rate.to_fixed(4)])
  }

  "Fitted breakage rates\n" + number_table(rows)
}

pub fn separator(plant: Plant) -> Text {
  curve = plant.separator
  "Fitted separator: cut size {curve.cut_um.to_fixed(1)} um at {curve.reference_rpm} rpm, "
    + "sharpness {curve.sharpness.to_fixed(2)}, bypass {percent(curve.bypass, 1.0)}\n"
}

pub fn surveys(checks: [Checked]) -> Text {
  var rows: List<List<Text>> = [
    ["survey", "feed t/h", "rpm", "circulating load", "in the model", "worst sieve miss"],
  ]

  for index, check in checks {
    survey = check.survey
    var row: List<Text> = ["{index + 1}", "{survey.feed_tph}", "{survey.speed_rpm}"]
    row.push(percent(survey.rejects_tph(), survey.feed_tph))
    if check.replay is some(found) {
      row.push(percent(found.rejects_tph, survey.feed_tph))
      row.push("{found.worst_miss.to_fixed(2)} points")
    } else {
      row.push("doesn't settle")
    }

    rows.push(row)
  }

  "The surveys, replayed in the fitted model\n" + number_table(rows)
}

// Returns a line for each reason to doubt the lab's file or the fit.
pub fn cautions(plant: Plant, checks: [Checked], targets: [Target]) -> Text {
  clinker = sieves.percent_passing(plant.clinker)
  var lines = ""
  for index, check in checks {
    if not (check.replay is some(found) and found.is_good()) {
      lines.add(
        "Caution: the model fits survey {index + 1} poorly, so don't rely on these results.\n"
      )
    }

    load = check.survey.load_tph()
    if load > plant.capacity_tph {
      lines.add("Caution: survey {index + 1} put {load.to_fixed(1)} t/h through the mill, ")
      lines.add("which is above its capacity.\n")
    }

    // A miss that's NaN gets the caution too.
    drawn_kw = check.survey.separator_kw
    model_kw = plant.separator.power_at(check.survey.speed_rpm)
    if not ((model_kw - drawn_kw).abs() / check.survey.mill_kw <= acceptable_power_miss) {
      lines.add("Caution: survey {index + 1}'s separator drew {drawn_kw.to_fixed(0)} kW, ")
      lines.add("but the model gives {model_kw.to_fixed(0)} kW.\n")
    }

    mill_kw = check.survey.mill_kw
    if is_beyond(100.0 * (mill_kw - plant.mill_kw) / plant.mill_kw, acceptable_power_spread) {
      lines.add("Caution: survey {index + 1}'s mill drew {mill_kw.to_fixed(0)} kW, ")
      lines.add("but the settings were tried at {plant.mill_kw.to_fixed(0)} kW.\n")
    }

    spreads = targets.map(target => check.survey.clinker[target.sieve] - clinker[target.sieve])
    if spreads.any(spread => is_beyond(spread, acceptable_clinker_spread)) {
      lines.add("Caution: survey {index + 1}'s clinker differs from the average ")
      lines.add("that the settings were tried with.\n")
    }
  }

  if plant.separator.sharpness == max_sharpness {
    lines.add("Caution: the surveys don't show how sharp the separator is, ")
    lines.add("so don't rely on speeds far from theirs.\n")
  }

  lines
}

// A lab's round numbers are often exactly at a limit, where floats can put them a hair past it.
fn is_beyond(spread: F64, limit: F64) -> Bool { spread.abs().round_to(10) > limit }
