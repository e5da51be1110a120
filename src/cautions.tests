// These tests work each caution out for themselves. The tests of whole runs are in scenes/.
import ./drift { Drift }
import ./job { Job }
import ./lab { Percent }
import ./plant { Setting }
import ./replay
import ./samples { Variation, cement, grid_of, job_of, lab_of, verdicts_alone }
import ./separator { Separator }
import ./targets { Verdict }

// ---- The cautions on a recommendation

// A small grid on the works, which was surveyed at 1000 rpm.
data Search {
  first_feed: Int where 90 <= it <= 160,
  feeds: Int where 1 <= it <= 5,
  first_speed: Int where 600 <= it <= 1400,
  speeds: Int where 1 <= it <= 5,
  past_last_speed: Int where 0 <= it < 100,
  max_passes: Int where 10 <= it <= 60,
}

fn verdicts_at(job: Job, feed: Int, speed: Int) -> List<Verdict> {
  verdicts_alone(job, Setting { feed_tph: F64(feed), speed_rpm: F64(speed) })
}

// The first verdict is as fitted.
fn needs_passes(verdicts: [Verdict]) -> Bool {
  verdicts[0] is :unresolved
    or (verdicts.has(:unresolved) and verdicts.all(verdict => verdict is :on_target | :unresolved))
}

fn all_settled(verdicts: [Verdict]) -> Bool {
  not verdicts.has(:overloaded) and not verdicts.has(:unresolved)
}

// Compares the cautions with those that follow from each setting's own verdict, and counts them.
fn Search.check_cautions(self, drift: Drift = Drift {}) -> Int {
  feeds = List.filled_by(@feeds, i => @first_feed + 10 * i)
  speeds = List.filled_by(@speeds, i => @first_speed + 100 * i)
  (highest, fastest) = (feeds[@feeds - 1], speeds[@speeds - 1])
  grid = grid_of("{feeds[0]}:{highest}:10", "{speeds[0]}:{fastest + @past_last_speed}:100")
  swept = sweep.run(job_of(samples.works(), grid, @max_passes, drift))
  expect swept.needs_passes()
    == feeds.any(tph => speeds.any(rpm => needs_passes(verdicts_at(swept.job, tph, rpm))))

  [best] = swept.best(1) else return 0
  (feed, speed) = (best.point.feed_tph.to_int(:down), best.point.speed_rpm.to_int(:down))
  above = feeds.filter(other => other > feed)

  var expected = List<Text>()
  if @feeds > 1 and feed == highest {
    expected.push("that's the highest feed rate tried, so a higher one may work too.")
  }

  if above.any(tph => speeds.any(rpm => needs_passes(verdicts_at(swept.job, tph, rpm)))) {
    expected.push("a higher feed rate is unresolved, and may work with more --max-passes.")
  }

  if @speeds > 1 and above.any(tph => all_settled(verdicts_at(swept.job, tph, fastest))) {
    expected.push("a faster separator than any tried may give more output.")
  }

  if @speeds > 1 and speed == speeds[0] {
    expected.push("that's the slowest speed tried, so a slower one may do better.")
  }

  if not (900 <= speed <= 1100) {
    expected.push("that's over 10% outside the surveyed speeds, so survey nearer to it first.")
  }

  lab = lab_of(samples.works(), [Setting { feed_tph: 90.0, speed_rpm: 1000.0 }], places: 1)
  expect on_recommendation(swept, best, lab.surveys)
    == expected.map(line => "Caution: {line}\n").join("")
  expected.size
}

test "a recommendation has just the cautions that its grid calls for, in order" (search: Search) {
  _ = search.check_cautions()
}

test "under drift too, it has just the cautions that its grid calls for" (search: Search) {
  _ = search.check_cautions(each(Drift { hardness: 4 }, Drift { hardness: 2, cut: 6 }))
}

test "the cautions on the range of speeds need several speeds" {
  search = Search {
    first_feed: 110,
    feeds: 5,
    first_speed: 700,
    speeds: 2,
    past_last_speed: 50,
    max_passes: 60,
  }

  expect search.check_cautions() == 2
  expect Search { ..search, speeds: 1 }.check_cautions() == 1
}

test "a cement that's too fine at the fastest speed doesn't suggest a faster one" {
  search = Search {
    first_feed: 110,
    feeds: 1,
    first_speed: 900,
    speeds: 4,
    past_last_speed: 0,
    max_passes: 60,
  }

  // It's only that 900 rpm is the slowest.
  expect search.check_cautions() == 1
}

// ---- The cautions on the fit

const poor_fit = "Caution: the model fits survey 1 poorly, so don't rely on these results.\n"

// The plant has room for any load, so only the fit is in question.
fn roomy(plant: Plant) -> Plant { Plant { ..plant, capacity_tph: 1e9 } }

fn exact_survey(plant: Plant, speed_rpm: F64 = 1000.0) -> Survey {
  lab_of(plant, [Setting { feed_tph: 130.0, speed_rpm }], places: 9).surveys[0]
}

fn cautions_on(plant: Plant, surveys: [Survey]) -> Text {
  on_fit(plant, replay.check_surveys(plant, surveys, 2000), cement)
}

// Blends the discharge again, so that the true load is off by a percentage of the survey's own.
// Returns none if that would leave no rejects, since the lab's file is refused then.
fn with_load_off_by(percent_off: F64, survey: Survey) -> Survey? {
  load = (survey.feed_tph + survey.rejects_tph()) / (1.0 + percent_off / 100.0)
  share = 1.0 - survey.feed_tph / load
  if share <= 0.0 { return none }
  discharge = List.filled_by(survey.product.size, i => {
    Percent(survey.product[i] - share * (survey.product[i] - survey.rejects[i]))
  })

  Survey { ..survey, discharge }
}

test "a replay that's over 5% from a survey's own load is poor, and is called so once" (
  variation: Variation,
) {
  plant = roomy(variation.plant())
  exact = exact_survey(plant, speed_rpm: 2000.0)
  for off in [0.0, 4.98, -4.98, 5.02, -5.02, 40.0, -40.0] {
    survey = with_load_off_by(off, exact) else continue
    if off.abs() > 5.0 { expect cautions_on(plant, [survey]) == poor_fit }

    // Only a load that's many times the feed runs out of passes, and that's a poor fit too.
    replayed = replay.replay(plant, survey, 2000)
    expect replayed is not none or exact.load_tph() > 10.0 * exact.feed_tph
    is_poor = off.abs() > 5.0 or replayed is none

    // The new blend can move a sieve result by over 2 points, so judge the load alone.
    check = Checked { survey, replay: replayed.map(found => Replay { ..found, worst_miss: 0.0 }) }
    expect on_fit(plant, [check], cement) == if is_poor { poor_fit } else { "" }
  }
}

test "a replay that's over 2 points from a sieve result is poor" {
  plant = roomy(samples.works())
  var survey = exact_survey(plant)
  survey.discharge[6] -= 1.99
  expect cautions_on(plant, [survey]) == ""
  survey.discharge[6] -= 0.02
  expect cautions_on(plant, [survey]) == poor_fit
}

test "a replay that's exactly at both limits is good, and one that's past either isn't" {
  at_limits = Replay { rejects_tph: 100.0, worst_miss: 2.0, load_miss: 0.05 }
  expect fits_well(at_limits)
  expect not fits_well(Replay { ..at_limits, worst_miss: each(2.000_001, F64.nan()) })
  expect not fits_well(Replay { ..at_limits, load_miss: each(0.050_001, F64.nan()) })
}

// A survey of the works, whose separator draws 200 kW at 1000 rpm.
data Metered { hundreds_of_rpm: Int where 10 <= it <= 20, mill_kw: Int where 2000 <= it <= 6000 }

test "a separator's power is questioned if it's off by over 2% of that survey's mill power" (
  runs: [Metered; 2],
) {
  plant = roomy(samples.works())
  for percent_off in [0.0, 1.999, -1.999, 2.001, -2.001, 3.0] {
    var surveys = List<Survey>(), expected = ""
    for index, run in runs {
      model_kw = F64(run.hundreds_of_rpm.pow(3)) / 5.0
      drawn_kw = model_kw + percent_off / 100.0 * F64(run.mill_kw)
      as_run = Plant { ..plant, mill_kw: F64(run.mill_kw) }
      exact = exact_survey(as_run, speed_rpm: F64(100 * run.hundreds_of_rpm))
      surveys.push(Survey { ..exact, separator_kw: drawn_kw })
      if percent_off.abs() > 2.0 {
        expected.add("Caution: survey {index + 1}'s separator drew {drawn_kw.round()} kW, ")
        expected.add("but the model gives {model_kw.round()} kW.\n")
      }

      if (run.mill_kw - 3600).abs() > 72 {
        expected.add("Caution: survey {index + 1}'s mill drew {run.mill_kw} kW, ")
        expected.add("but the settings were tried at 3600 kW.\n")
      }
    }

    expect cautions_on(plant, surveys) == expected
  }
}

test "a survey that's exactly at the capacity, or exactly 2% off in power, gets no caution" {
  survey = Survey { ..exact_survey(samples.works()), separator_kw: each(128.0, 272.0) }
  full = Plant { ..samples.works(), capacity_tph: survey.load_tph() }
  expect cautions_on(full, [survey]) == ""
  expect cautions_on(Plant { ..full, capacity_tph: full.capacity_tph - 0.001 }, [survey])
    .ends_with("which is above its capacity.\n")
}

test "each survey has all of its cautions in turn, and the sharpness comes last" {
  works = samples.works()
  sharp = Separator { ..works.separator, sharpness: max_sharpness }
  other_day = Plant { ..works, mill_kw: 3000.0, clinker: [0.6, 0.2, 0.05, 0.03, 0.01, 0.01, 0.1] }
  survey = Survey { ..exact_survey(other_day), separator_kw: 0.0 }
  unsettled = Checked { survey, replay: none }
  load = survey.load_tph().to_fixed(1)
  fitted = Plant { ..works, capacity_tph: 100.0, separator: sharp }
  expect on_fit(fitted, [unsettled, unsettled], cement) == """
    Caution: the model fits survey 1 poorly, so don't rely on these results.
    Caution: survey 1 put {load} t/h through the mill, which is above its capacity.
    Caution: survey 1's separator drew 0 kW, but the model gives 200 kW.
    Caution: survey 1's mill drew 3000 kW, but the settings were tried at 3600 kW.
    Caution: survey 1's clinker differs from the average that the settings were tried with.
    Caution: the model fits survey 2 poorly, so don't rely on these results.
    Caution: survey 2 put {load} t/h through the mill, which is above its capacity.
    Caution: survey 2's separator drew 0 kW, but the model gives 200 kW.
    Caution: survey 2's mill drew 3000 kW, but the settings were tried at 3600 kW.
    Caution: survey 2's clinker differs from the average that the settings were tried with.
    Caution: the surveys don't show how sharp the separator is, so don't rely on speeds far from theirs.

    """
}
