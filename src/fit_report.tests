import ./lab { Percent }
import ./plant { Setting }
import ./replay
import ./samples { Variation, lab_of }

const poor_fit = "Caution: the model fits survey 1 poorly, so don't rely on these results.\n"

// The plant has room for any load, so only the fit is in question.
fn roomy(plant: Plant) -> Plant { Plant { ..plant, capacity_tph: 9000.0 } }

fn exact_survey(plant: Plant, speed_rpm: F64 = 1000.0) -> Survey {
  lab_of(plant, [Setting { feed_tph: 130.0, speed_rpm }], places: 9).surveys[0]
}

fn cautions_on(plant: Plant, surveys: [Survey]) -> Text {
  checks = surveys.map(survey => Checked { survey, replay: replay.replay(plant, survey, 2000) })
  cautions(plant, checks)
}

// Blends the discharge again, so that the true load is off by a percentage of the survey's own.
fn with_load_off_by(percent_off: F64, survey: Survey) -> Survey {
  load = (survey.feed_tph + survey.rejects_tph()) / (1.0 + percent_off / 100.0)
  share = 1.0 - survey.feed_tph / load
  discharge = List.filled_by(survey.product.size, i => {
    Percent(survey.product[i] - share * (survey.product[i] - survey.rejects[i]))
  })

  Survey { ..survey, discharge }
}

test "a replay that's over 5% from a survey's own load is poor, and is called so once" (
  variation: Variation,
) {
  // A fast separator sends back so much that the load can move with little change in any sieve.
  plant = roomy(variation.plant())
  exact = exact_survey(plant, speed_rpm: 2000.0)
  for off in [0.0, 4.98, -4.98] {
    expect cautions_on(plant, [with_load_off_by(off, exact)]) == ""
  }

  for off in [5.02, -5.02, 40.0, -40.0] {
    expect cautions_on(plant, [with_load_off_by(off, exact)]) == poor_fit
  }
}

test "a replay that's over 2 points from a sieve result is poor" {
  plant = roomy(samples.works())
  var survey = exact_survey(plant)
  survey.discharge[6] -= 1.99
  expect cautions_on(plant, [survey]) == ""
  survey.discharge[6] -= 0.02
  expect cautions_on(plant, [survey]) == poor_fit
}
