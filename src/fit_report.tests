import ./lab { Percent }
import ./plant { Setting }
import ./replay
import ./samples { Variation, lab_of }

const poor_fit = "Caution: the model fits survey 1 poorly, so don't rely on these results.\n"

// The plant has room for any load, so only the fit is in question.
fn roomy(plant: Plant) -> Plant { Plant { ..plant, capacity_tph: 1e9 } }

fn exact_survey(plant: Plant, speed_rpm: F64 = 1000.0) -> Survey {
  lab_of(plant, [Setting { feed_tph: 130.0, speed_rpm }], places: 9).surveys[0]
}

fn cautions_on(plant: Plant, surveys: [Survey]) -> Text {
  checks = surveys.map(survey => Checked { survey, replay: replay.replay(plant, survey, 2000) })
  cautions(plant, checks)
}

// Blends the discharge again, so that the true load is off by a percentage of the survey's own.
// Returns none if that would leave no rejects, since the lab's file is refused then.
fn with_load_off_by(percent_off: F64, survey: Survey) -> Survey? {
  load = (survey.feed_tph + survey.rejects_tph()) / (1.0 + percent_off / 100.0)
  share = 1.0 - survey.feed_tph / load
  if share <= 0.0 { return none }
  discharge = List.filled_by(survey.product.size, i => {
    Percent(survey.product[i] - share * (survey.product[i] - survey.rejects[i]))
  })

  Survey { ..survey, discharge }
}

test "a replay that's over 5% from a survey's own load is poor, and is called so once" (
  variation: Variation,
) {
  plant = roomy(variation.plant())
  exact = exact_survey(plant, speed_rpm: 2000.0)
  for off in [0.0, 4.98, -4.98, 5.02, -5.02, 40.0, -40.0] {
    survey = with_load_off_by(off, exact) else continue
    if off.abs() > 5.0 { expect cautions_on(plant, [survey]) == poor_fit }

    // Only a load that's many times the feed runs out of passes, and that's a poor fit too.
    replayed = replay.replay(plant, survey, 2000)
    expect replayed is not none or exact.load_tph() > 10.0 * exact.feed_tph
    is_poor = off.abs() > 5.0 or replayed is none

    // The new blend can move a sieve result by over 2 points, so judge the load alone.
    check = Checked { survey, replay: replayed.map(found => Replay { ..found, worst_miss: 0.0 }) }
    expect cautions(plant, [check]) == if is_poor { poor_fit } else { "" }
  }
}

test "a replay that's over 2 points from a sieve result is poor" {
  plant = roomy(samples.works())
  var survey = exact_survey(plant)
  survey.discharge[6] -= 1.99
  expect cautions_on(plant, [survey]) == ""
  survey.discharge[6] -= 0.02
  expect cautions_on(plant, [survey]) == poor_fit
}
