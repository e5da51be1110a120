// The cautions on the lab's file and the fit, in the report's order.
import server/scenarios { CommandResult, run_command, write_file }
import /src/main { cautions_of, expect_report, run_changed, run_on, saved_report, with_tool }
import ./lab_files { SurveyDraft, lab_file_of }

with scenarios

// Returns the cautions on a lab's file, which are the same with a recommendation as without one.
fn cautions_either_way(lab_file: Str) -> List<Text> {
  recommended = run_on(lab_file, "--feed 50 --speed 1000")
  choked = run_on(lab_file, "--feed 9001 --speed 1000")
  expect recommended.exit_code == 0 and choked.exit_code == 1
  expect cautions_of(choked) == cautions_of(recommended)
  cautions_of(recommended)
}

// ---- A target under a wide gap in the sieves

const wide_gap: Str = embed "../../test/wide_gap.json"

// The lab measured 98.5% at this very setting, and the target is 99.5%.
test "a target under a wide gap in the sieves is met only with a caution" {
  expect_report("wide_gap", "--feed 105 --speed 900", wide_gap)
}

// How much wider a sieve is than the next finer one.
type Gap = twice | just_under_thrice | thrice | just_over_thrice | tenfold

// In hundredths of a micron, where floats would put some gaps of exactly 3 on the wrong side.
data GappedLab { finest: Int where 10 <= it <= 2000, gaps: [Gap; 3], targeted: List<u8> }

// From coarse to fine.
fn GappedLab.openings(self) -> List<Int> {
  var openings: List<Int> = [@finest]
  for gap in @gaps {
    below = openings[0]
    openings.insert(0, match gap {
      :twice => 2 * below
      :just_under_thrice => 3 * below - 1
      :thrice => 3 * below
      :just_over_thrice => 3 * below + 1
      :tenfold => 10 * below
    })
  }

  openings
}

// Compares the cautions on gaps with those that follow from whole numbers, and counts them.
fn GappedLab.check_cautions(self) -> Int {
  openings = @openings()
  sieves_um = openings.map(hundredths => F64(hundredths) / 100.0)
  targeted: List<Int> = if @targeted.is_empty() { [0] } else { @targeted.map(n => Int(n) % 4) }
  survey = SurveyDraft {
    clinker: [100.0, 18.0, 5.1, 3.2],
    discharge: [100.0, 99.4, 90.1, 72.2],
    rejects: [100.0, 99.0, 83.7, 55.7],
    product: [100.0, 100.0, 99.7, 96.2],
  }

  lab_file = lab_file_of([survey], targeted.map(sieve => sieves_um[sieve]), sieves_um)
  expected = [1, 2, 3][..]
    .filter(sieve => targeted.has(sieve) and openings[sieve - 1] > 3 * openings[sieve])
    .map(
      sieve => "the next sieve above {sieves_um[sieve]} um is over 3 times as wide, "
        + "so don't rely on that target."
    )

  expect cautions_either_way(lab_file).filter(line => line.contains("sieve")) == expected
  expected.size
}

test "each targeted sieve under a wide gap has one caution, from coarse to fine" (
  drawn: GappedLab,
) {
  with_tool(() => { _ = drawn.check_cautions() })
}

// As floats, 2.1 is over 3 times 0.7.
test "a gap is measured on the digits that were written" {
  exact = GappedLab { finest: 70, gaps: [:thrice; 3], targeted: [3, 0, 1, 2, 3] }
  with_tool(() => {
    expect exact.check_cautions() == 0
    expect GappedLab { ..exact, gaps: [:just_over_thrice; 3] }.check_cautions() == 3
  })
}

const exact_limits: Str = embed "../../test/exact_limits.json"

test "a speed and a gap that are exactly at their limits get no caution" {
  expect_report("exact_limits", "--feed 80 --speed 810.18", exact_limits)
}

// ---- A survey that the model fits poorly, or whose load or separator power looks wrong

test "it warns of surveys that contradict each other, or the capacity" {
  with_tool(() => {
    expect cautions_of(run_changed("1150", "700", "--feed 95 --speed 1050")) == [
      "the model fits survey 1 poorly, so don't rely on these results.",
      "survey 1's separator drew 140 kW, but the model gives 294 kW.",
      "the model fits survey 2 poorly, so don't rely on these results.",
      "survey 2's separator drew 292 kW, but the model gives 138 kW.",
    ]

    expect cautions_of(run_changed(": 240", ": 215", "--feed 95 --speed 1050"))
      == ["survey 1 put 219.9 t/h through the mill, which is above its capacity."]
  })
}

const wrong_loads: Str = embed "../../test/wrong_loads.json"

test "a fit that matches the sieves but not the mill's load is poor" {
  expect_report("wrong_loads", "--feed 140:180:10 --speed 700:1200:100 --best 1", wrong_loads)
}

const unsettled_replay: Str = embed "../../test/unsettled_replay.json"

test "a survey that doesn't settle when it's replayed is a poor fit" {
  expect_report("unsettled_replay", "--feed 92 --speed 1150", unsettled_replay, exit_code: 1)
}

test "a mistyped separator power gets a caution, with or without a recommendation" {
  with_tool(() => {
    ran = run_changed(": 140", ": 1400", "--feed 80:125:5 --speed 700:1500:50 --best 2")
    expect ran == saved_report("mistyped_power")

    choked = run_changed(": 140", ": 1400", "--feed 200 --speed 600:700:50")
    expect choked.exit_code == 1 and cautions_of(choked) == cautions_of(ran)
  })
}

// ---- A survey whose mill power or clinker is unlike the average

const unlike_powers: Str = embed "../../test/unlike_powers.json"

test "surveys at unlike mill powers are averaged with a caution" {
  expect_report("unlike_powers", "--feed 80:100:1 --speed 900:1300:50 --best 1", unlike_powers)
}

const unlike_clinkers: Str = embed "../../test/unlike_clinkers.json"

test "surveys of unlike clinkers are averaged with a caution" {
  expect_report("unlike_clinkers", "--feed 90:110:1 --speed 900:1300:50 --best 1", unlike_clinkers)
}

// How far one of a survey's figures is from the average, beside the limit for a caution.
type Distance = nothing | just_within | at_limit | just_past
data Deviation { size: Distance, is_below: Bool }

fn Deviation.units(self, limit: Int) -> Int {
  units = match @size {
    :nothing => 0
    :just_within => limit - 1
    :at_limit => limit
    :just_past => limit + 1
  }

  if @is_below { -units } else { units }
}

// Adds one more survey's, which brings the average back to where it was.
fn balanced(deviations: [Deviation], limit: Int) -> List<Int> {
  units = deviations.map(deviation => deviation.units(limit))
  units + [-units.sum()]
}

data UnlikeSurvey { power: Deviation, at_90: Deviation, at_45: Deviation }

// The averages are in kW and in tenths of a point.
data UnlikeLab {
  mill_kw: Int where 2000 <= it <= 6000,
  at_90: Int where 260 <= it <= 400,
  at_45: Int where 70 <= it <= 130,
  surveys: List<UnlikeSurvey> where it.size <= 3,
}

// Compares the cautions on the averages with those that follow from whole numbers, and counts them.
fn UnlikeLab.check_cautions(self, targeted: [Int]) -> Int {
  power_limit = 2 * @mill_kw  // in hundredths of a kW
  powers = balanced(@surveys.map(survey => survey.power), power_limit)
  at_90 = balanced(@surveys.map(survey => survey.at_90), 20)
  at_45 = balanced(@surveys.map(survey => survey.at_45), 20)

  var surveys = List<SurveyDraft>(), expected = List<Text>()
  for i, power in powers {
    drawn = 100 * @mill_kw + power
    surveys.push(SurveyDraft {
      mill_kw: F64(drawn) / 100.0,
      clinker: [100.0, F64(@at_90 + at_90[i]) / 10.0, F64(@at_45 + at_45[i]) / 10.0],
    })

    if power.abs() > power_limit {
      expected.push(
        "survey {i + 1}'s mill drew {(drawn + 50) / 100} kW, "
          + "but the settings were tried at {@mill_kw} kW."
      )
    }

    if (targeted.has(90) and at_90[i].abs() > 20) or (targeted.has(45) and at_45[i].abs() > 20) {
      expected.push(
        "survey {i + 1}'s clinker differs from the average " + "that the settings were tried with."
      )
    }
  }

  lab_file = lab_file_of(surveys, targeted.map(opening => F64(opening)))
  expect cautions_either_way(lab_file).filter(line => line.contains("were tried")) == expected
  expected.size
}

test "each survey that's unlike the average has its cautions, and no other does" (
  drawn: UnlikeLab,
) {
  with_tool(
    () => for targeted in [[25000, 25000], [90, 90], [25000, 45], [45, 90]] {
      _ = drawn.check_cautions(targeted)
    }
  )
}

// As floats, the power and both sieve results are a little over their limits.
test "surveys that are exactly 2% and 2 points from the average get no caution" {
  at_limit = Deviation { size: :at_limit, is_below: false }
  just_past = Deviation { size: :just_past, is_below: false }
  exact = UnlikeLab {
    mill_kw: 3613,
    at_90: 302,
    at_45: 73,
    surveys: [UnlikeSurvey { power: at_limit, at_90: at_limit, at_45: at_limit }],
  }

  past = UnlikeSurvey { power: just_past, at_90: just_past, at_45: just_past }
  with_tool(() => {
    expect exact.check_cautions([90, 45]) == 0
    expect UnlikeLab { ..exact, surveys: [past] }.check_cautions([90, 45]) == 4
  })
}

// ---- A separator whose sharpness is held at its limit

// Two runs at nearly one speed, on just three sieves. The separator that they were simulated with
// has a sharpness of 3.8, and the sieve results have ordinary errors of about 0.3 points.
const close_runs = """
  \{
    "sieves_um": [25000, 90, 45],
    "capacity_tph": 171,
    "surveys": [
      \{
        "feed_tph": 90, "speed_rpm": 1224, "mill_kw": 3600, "separator_kw": 100,
        "clinker": [100, 1.3, 0.4], "discharge": [100, 95.1, 82.4],
        "rejects": [100, 88.7, 58.2], "product": [100, 100, 99.6]
      },
      \{
        "feed_tph": 75, "speed_rpm": 1228, "mill_kw": 3600, "separator_kw": 100,
        "clinker": [100, 0.8, 0.4], "discharge": [100, 96.7, 87.9],
        "rejects": [100, 92.5, 67.2], "product": [100, 100, 100]
      }
    ],
    "targets": [\{ "sieve_um": 45, "min_passing": 99.1 }]
  }
  """

fn run_close_runs() -> CommandResult {
  write_file("close.json", close_runs)
  run_command("close.json --feed 60:140:10 --speed 600:1600:50")
}

test "surveys at nearly one speed leave no other speed unresolved" {
  with_tool(() => {
    tally = run_close_runs().stdout.lines()[1]
    expect tally.starts_with("Tried 189 settings: ") and tally.ends_with(" 0 unresolved.")
  })
}

test "it warns if the separator's sharpness had to be held at its limit" {
  with_tool(() => {
    ran = run_close_runs()
    expect ran.stdout.contains("sharpness 10.00, ")
    expect ran.stdout.starts_with("Recommended: 90 t/h at 1100 rpm")
    expect cautions_of(ran) == [
      "that's over 10% outside the surveyed speeds, so survey nearer to it first.",
      "the surveys don't show how sharp the separator is, so don't rely on speeds far from theirs.",
    ]
  })
}

const sharp_separator: Str = embed "../../test/sharp_separator.json"

test "a sharpness that's held at its limit can be the only caution" {
  options = "--feed 60:140:10 --speed 1100:1300:50 --best 1"
  expect_report("sharp_separator", options, sharp_separator)
}
