// The report's sections on the fit: what was found, and how well it replays the surveys.
import ./plant { Plant }
import ./replay { Checked }
import ./report { number_table, percent }

pub fn rates(plant: Plant) -> Text {
  var rows: List<List<Text>> = [["from um", "to um", "t/kWh"]]
  for class, rate in plant.rates {
    rows.push(["{plant.sieves[class]}", "{plant.sieves[class + 1]}", rate.to_fixed(4)])
  }

  "Fitted breakage rates\n" + number_table(rows)
}

pub fn separator(plant: Plant) -> Text {
  curve = plant.separator
  "Fitted separator: cut size {curve.cut_um.to_fixed(1)} um at {curve.reference_rpm} rpm, "
    + "sharpness {curve.sharpness.to_fixed(2)}, bypass {percent(curve.bypass, 1.0)}\n"
}

pub fn surveys(checks: [Checked]) -> Text {
  var rows: List<List<Text>> = [
    ["survey", "feed t/h", "rpm", "circulating load", "in the model", "worst sieve miss"],
  ]

  for index, check in checks {
    survey = check.survey
    var row: List<Text> = ["{index + 1}", "{survey.feed_tph}", "{survey.speed_rpm}"]
    row.push(percent(survey.rejects_tph(), survey.feed_tph))
    if check.replay is some(found) {
      row.push(percent(found.rejects_tph, survey.feed_tph))
      row.push("{found.worst_miss.to_fixed(2)} points")
    } else {
      row.push("doesn't settle")
    }

    rows.push(row)
  }

  "The surveys, replayed in the fitted model\n" + number_table(rows)
}
