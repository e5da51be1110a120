// The report's sections on the fit: what was found, and how far to trust it.
import ./lab { Survey }
import ./plant { Plant }
import ./replay { Replay }
import ./report { number_table, percent }
import ./separator { max_sharpness }

// How far a survey's separator power may be from the model's, as a share of its mill's power.
const acceptable_power_miss = 0.02

pub data Checked { survey: Survey, replay: Replay? }

pub fn rates(plant: Plant) -> Text {
  var rows: List<List<Text>> = [["from um", "to um", "t/kWh"]]
  for class, rate in plant.rates {
    rows.push(["{plant.sieves[class]}", "{plant.sieves[class + 1]}", rate.to_fixed(4)])
  }

  "Fitted breakage rates\n" + number_table(rows)
}

pub fn separator(plant: Plant) -> Text {
  curve = plant.separator
  "Fitted separator: cut size {curve.cut_um.to_fixed(1)} um at {curve.reference_rpm} rpm, "
    + "sharpness {curve.sharpness.to_fixed(2)}, bypass {percent(curve.bypass, 1.0)}\n"
}

pub fn surveys(checks: [Checked]) -> Text {
  var rows: List<List<Text>> = [
    ["survey", "feed t/h", "rpm", "circulating load", "in the model", "worst sieve miss"],
  ]

  for index, check in checks {
    survey = check.survey
    var row: List<Text> = ["{index + 1}", "{survey.feed_tph}", "{survey.speed_rpm}"]
    row.push(percent(survey.rejects_tph(), survey.feed_tph))
    if check.replay is some(found) {
      row.push(percent(found.rejects_tph, survey.feed_tph))
      row.push("{found.worst_miss.to_fixed(2)} points")
    } else {
      row.push("doesn't settle")
    }

    rows.push(row)
  }

  "The surveys, replayed in the fitted model\n" + number_table(rows)
}

// Returns a line for each reason to doubt the lab's file or the fit.
pub fn cautions(plant: Plant, checks: [Checked]) -> Text {
  var lines = ""
  for index, check in checks {
    if not (check.replay is some(found) and found.is_good()) {
      lines.add(
        "Caution: the model fits survey {index + 1} poorly, so don't rely on these results.\n"
      )
    }

    load = check.survey.load_tph()
    if load > plant.capacity_tph {
      lines.add("Caution: survey {index + 1} put {load.to_fixed(1)} t/h through the mill, ")
      lines.add("which is above its capacity.\n")
    }

    // A miss that's NaN gets the caution too.
    drawn_kw = check.survey.separator_kw
    model_kw = plant.separator.power_at(check.survey.speed_rpm)
    if not ((model_kw - drawn_kw).abs() / check.survey.mill_kw <= acceptable_power_miss) {
      lines.add("Caution: survey {index + 1}'s separator drew {drawn_kw.to_fixed(0)} kW, ")
      lines.add("but the model gives {model_kw.to_fixed(0)} kW.\n")
    }
  }

  if plant.separator.sharpness == max_sharpness {
    lines.add("Caution: the surveys don't show how sharp the separator is, ")
    lines.add("so don't rely on speeds far from theirs.\n")
  }

  lines
}
