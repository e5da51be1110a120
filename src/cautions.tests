import ./lab { Percent }
import ./plant { Setting }
import ./replay
import ./samples { Variation, cement, lab_of }
import ./separator { Separator }

const poor_fit = "Caution: the model fits survey 1 poorly, so don't rely on these results.\n"

// The plant has room for any load, so only the fit is in question.
fn roomy(plant: Plant) -> Plant { Plant { ..plant, capacity_tph: 1e9 } }

fn exact_survey(plant: Plant, speed_rpm: F64 = 1000.0) -> Survey {
  lab_of(plant, [Setting { feed_tph: 130.0, speed_rpm }], places: 9).surveys[0]
}

fn cautions_on(plant: Plant, surveys: [Survey]) -> Text {
  checks = surveys.map(survey => Checked { survey, replay: replay.replay(plant, survey, 2000) })
  on_fit(plant, checks, cement)
}

// Blends the discharge again, so that the true load is off by a percentage of the survey's own.
// Returns none if that would leave no rejects, since the lab's file is refused then.
fn with_load_off_by(percent_off: F64, survey: Survey) -> Survey? {
  load = (survey.feed_tph + survey.rejects_tph()) / (1.0 + percent_off / 100.0)
  share = 1.0 - survey.feed_tph / load
  if share <= 0.0 { return none }
  discharge = List.filled_by(survey.product.size, i => {
    Percent(survey.product[i] - share * (survey.product[i] - survey.rejects[i]))
  })

  Survey { ..survey, discharge }
}

test "a replay that's over 5% from a survey's own load is poor, and is called so once" (
  variation: Variation,
) {
  plant = roomy(variation.plant())
  exact = exact_survey(plant, speed_rpm: 2000.0)
  for off in [0.0, 4.98, -4.98, 5.02, -5.02, 40.0, -40.0] {
    survey = with_load_off_by(off, exact) else continue
    if off.abs() > 5.0 { expect cautions_on(plant, [survey]) == poor_fit }

    // Only a load that's many times the feed runs out of passes, and that's a poor fit too.
    replayed = replay.replay(plant, survey, 2000)
    expect replayed is not none or exact.load_tph() > 10.0 * exact.feed_tph
    is_poor = off.abs() > 5.0 or replayed is none

    // The new blend can move a sieve result by over 2 points, so judge the load alone.
    check = Checked { survey, replay: replayed.map(found => Replay { ..found, worst_miss: 0.0 }) }
    expect on_fit(plant, [check], cement) == if is_poor { poor_fit } else { "" }
  }
}

test "a replay that's over 2 points from a sieve result is poor" {
  plant = roomy(samples.works())
  var survey = exact_survey(plant)
  survey.discharge[6] -= 1.99
  expect cautions_on(plant, [survey]) == ""
  survey.discharge[6] -= 0.02
  expect cautions_on(plant, [survey]) == poor_fit
}

test "a replay that's exactly at both limits is good, and one that's past either isn't" {
  at_limits = Replay { rejects_tph: 100.0, worst_miss: 2.0, load_miss: 0.05 }
  expect fits_well(at_limits)
  expect not fits_well(Replay { ..at_limits, worst_miss: each(2.000_001, F64.nan()) })
  expect not fits_well(Replay { ..at_limits, load_miss: each(0.050_001, F64.nan()) })
}

// A survey of the works, whose separator draws 200 kW at 1000 rpm.
data Metered { hundreds_of_rpm: Int where 10 <= it <= 20, mill_kw: Int where 2000 <= it <= 6000 }

test "a separator's power is questioned if it's off by over 2% of that survey's mill power" (
  runs: [Metered; 2],
) {
  plant = roomy(samples.works())
  for percent_off in [0.0, 1.999, -1.999, 2.001, -2.001, 3.0] {
    var surveys = List<Survey>(), expected = ""
    for index, run in runs {
      model_kw = F64(run.hundreds_of_rpm.pow(3)) / 5.0
      drawn_kw = model_kw + percent_off / 100.0 * F64(run.mill_kw)
      as_run = Plant { ..plant, mill_kw: F64(run.mill_kw) }
      exact = exact_survey(as_run, speed_rpm: F64(100 * run.hundreds_of_rpm))
      surveys.push(Survey { ..exact, separator_kw: drawn_kw })
      if percent_off.abs() > 2.0 {
        expected.add("Caution: survey {index + 1}'s separator drew {drawn_kw.round()} kW, ")
        expected.add("but the model gives {model_kw.round()} kW.\n")
      }

      if (run.mill_kw - 3600).abs() > 72 {
        expected.add("Caution: survey {index + 1}'s mill drew {run.mill_kw} kW, ")
        expected.add("but the settings were tried at 3600 kW.\n")
      }
    }

    expect cautions_on(plant, surveys) == expected
  }
}

test "a survey that's exactly at the capacity, or exactly 2% off in power, gets no caution" {
  survey = Survey { ..exact_survey(samples.works()), separator_kw: each(128.0, 272.0) }
  full = Plant { ..samples.works(), capacity_tph: survey.load_tph() }
  expect cautions_on(full, [survey]) == ""
  expect cautions_on(Plant { ..full, capacity_tph: full.capacity_tph - 0.001 }, [survey])
    .ends_with("which is above its capacity.\n")
}

test "each survey has all of its cautions in turn, and the sharpness comes last" {
  works = samples.works()
  sharp = Separator { ..works.separator, sharpness: max_sharpness }
  other_day = Plant { ..works, mill_kw: 3000.0, clinker: [0.6, 0.2, 0.05, 0.03, 0.01, 0.01, 0.1] }
  survey = Survey { ..exact_survey(other_day), separator_kw: 0.0 }
  unsettled = Checked { survey, replay: none }
  load = survey.load_tph().to_fixed(1)
  fitted = Plant { ..works, capacity_tph: 100.0, separator: sharp }
  expect on_fit(fitted, [unsettled, unsettled], cement) == """
    Caution: the model fits survey 1 poorly, so don't rely on these results.
    Caution: survey 1 put {load} t/h through the mill, which is above its capacity.
    Caution: survey 1's separator drew 0 kW, but the model gives 200 kW.
    Caution: survey 1's mill drew 3000 kW, but the settings were tried at 3600 kW.
    Caution: survey 1's clinker differs from the average that the settings were tried with.
    Caution: the model fits survey 2 poorly, so don't rely on these results.
    Caution: survey 2 put {load} t/h through the mill, which is above its capacity.
    Caution: survey 2's separator drew 0 kW, but the model gives 200 kW.
    Caution: survey 2's mill drew 3000 kW, but the settings were tried at 3600 kW.
    Caution: survey 2's clinker differs from the average that the settings were tried with.
    Caution: the surveys don't show how sharp the separator is, so don't rely on speeds far from theirs.

    """
}
