// The cautions on the recommendation, or on the lack of one, in the report's order.
import server/scenarios { run_command }
import /src/grid
import /src/main { cautions_of, expect_report, run_on, saved_report, with_tool }
import ./lab_files { SurveyDraft, lab_file_of }

with scenarios

fn cautions_with(options: Str) -> List<Text> {
  ran = run_command("works.json {options}")
  expect ran.exit_code == 0
  cautions_of(ran)
}

// ---- A higher feed rate: it wasn't tried, or it's unresolved

test "it says when a higher output may have been missed" {
  with_tool(() => {
    expect cautions_of(run_command("works.json --feed 80:90:5 --speed 900:1100:100"))
      == ["that's the highest feed rate tried, so a higher one may work too."]
    expect cautions_of(run_command("works.json --feed 75:95:20 --speed 1050 --max-passes 25"))
      == ["a higher feed rate is unresolved, and may work with more --max-passes."]
  })
}

test "a higher feed rate that's only unresolved under drift gets the caution" {
  options = "--hardness-drift 5 --best 1 --max-passes 24"
  expect_report("unresolved_drift", "--feed 75:85:5 --speed 900:950:50 {options}")
}

test "more passes aren't suggested for a setting that's off target in another condition" {
  options = "--feed 80:88:8 --speed 950 --hardness-drift 5 --max-passes 26"
  with_tool(() => {
    expect cautions_with(options)
      == ["a higher feed rate is unresolved, and may work with more --max-passes."]

    // Now 88 t/h is off target if it's hard and coarse, and unresolved if it's hard and fine.
    expect cautions_with("{options} --cut-drift 3").is_empty()
  })
}

// ---- A faster separator, or a slower one

test "it says when the speeds that were tried may all be too slow" {
  expect_report("slow_range", "--feed 82:90:2 --speed 600:900:10 --best 1")
}

test "it says when the speeds that were tried may all be too fast" {
  expect_report("fast_range", "--feed 91:95:1 --speed 1300:1600:50 --best 1")
}

test "a higher feed rate that always settles suggests a faster separator" {
  options = "--hardness-drift 4 --cut-drift 0 --best 1"
  expect_report("slow_range_drift", "--feed 83:95:2 --speed 900:1000:50 {options}")
}

test "under drift, a faster separator needs a setting that settles in every condition" {
  faster = "a faster separator than any tried may give more output."
  with_tool(() => {
    // In each pair, the first higher feed rate is fragile, and the second is off target.
    expect cautions_with("--feed 90:95:5 --speed 1050:1100:50 --hardness-drift 5").has(faster)
    expect cautions_with("--feed 90:102:12 --speed 1000:1050:50 --hardness-drift 1").has(faster)

    // These choke in one condition.
    expect not cautions_with("--feed 90:99:9 --speed 1100:1150:50 --cut-drift 4").has(faster)
    expect not cautions_with("--feed 80:104:24 --speed 900:1000:100 --hardness-drift 5").has(faster)
  })
}

test "the highest feed rate and the slowest speed are those of all the ranges" {
  options = "--feed 88:94:2 --feed 70:80:5 --speed 1200:1300:50 --speed 1100:1190:50 --best 4"
  expect_report("falling_ranges", options)
}

test "the fastest speed is the highest step of any range" {
  options = "--feed 90:96:3 --feed 80:84:2 --speed 950:1040:50 --speed 800:900:50 --best 1"
  expect_report("short_of_the_end", options)
}

// ---- A speed that's far from the surveyed ones

const one_survey: Str = embed "../../test/one_survey.json"

test "a speed that's over 10% from the surveys is recommended with a caution" {
  expect_report("at_ten_percent", "--feed 80 --speed 810")
  expect_report("one_survey", "--feed 100:150:10 --speed 700:1300:100 --best 1", one_survey)
}

// The lab got the same sieve results at each of its speeds.
fn is_called_far(surveyed_rpm: [F64], speed: Str) -> Bool {
  lab_file = lab_file_of(surveyed_rpm.map(speed_rpm => SurveyDraft { speed_rpm }))
  ran = run_on(lab_file, "--feed 50 --speed {speed}")
  expect ran.exit_code == 0 and ran.stdout.starts_with("Recommended: 50 t/h at {speed} rpm")
  cautions_of(ran).has("that's over 10% outside the surveyed speeds, so survey nearer to it first.")
}

type SurveySpeed = Int where 70_000 <= it <= 140_000  // in hundredths of an rpm

fn rpm_text(thousandths: Int) -> Text { grid.as_text(grid.Amount.units(thousandths)) }

test "the caution starts just past 10% outside any surveyed speeds, in any order" (
  drawn: [SurveySpeed; 3],
) {
  with_tool(
    () => for count in 1..=3 {
      speeds = drawn[..count].sorted()
      (low, high) = (9 * speeds[0], 11 * speeds[count - 1])
      surveyed = drawn[..count].map(hundredths => F64(hundredths) / 100.0)
      for tried in [low - 1, low, (low + high) / 2, high, high + 1] {
        expect is_called_far(surveyed, rpm_text(tried)) == (tried < low or tried > high)
      }
    }
  )
}

// Floats get each of these wrong, if they multiply the surveyed speed by 0.9 or 1.1.
test "10% is measured on the digits that were written" {
  with_tool(() => {
    expect not is_called_far([900.2], "810.18")
    expect is_called_far([909.090909090909], "1000")
  })
}

// ---- More passes, when nothing is recommended

test "if nothing holds for want of one more pass, it suggests more" {
  options = "works.json --feed 85 --feed 125 --speed 1050 --hardness-drift 5"
  with_tool(() => {
    expect run_command("{options} --max-passes 28") == saved_report("too_few_passes", exit_code: 1)
    expect run_command("{options} --max-passes 29").stdout.starts_with("Recommended: 85 t/h")
  })
}

test "more passes aren't suggested if every setting has failed for good" {
  options = "works.json --feed 88 --feed 125 --speed 950 --hardness-drift 5 --max-passes 26"
  with_tool(() => {
    expect cautions_of(run_command(options))
      == ["a setting is unresolved, and may work with more --max-passes."]

    // Now 88 t/h is off target in one condition, though it's still unresolved in another.
    ran = run_command("{options} --cut-drift 3")
    expect ran.exit_code == 1 and cautions_of(ran).is_empty()
  })
}

// A small grid on the example, with about as many passes as its settings need.
data ShortRun {
  first_feed: Int where 75 <= it <= 100,
  first_speed: Int where 900 <= it <= 1200,
  max_passes: Int where 15 <= it <= 40,
}

test "if more passes would give a recommendation, the report always suggests them" (run: ShortRun) {
  set_time_limit(120s)
  feeds = "--feed {run.first_feed}:{run.first_feed + 30}:15"
  speeds = "--speed {run.first_speed}:{run.first_speed + 100}:100"
  with_tool(
    () => for drift in ["", "--hardness-drift 5", "--hardness-drift 2 --cut-drift 6"] {
      short = run_command("works.json {feeds} {speeds} {drift} --max-passes {run.max_passes}")
      long = run_command("works.json {feeds} {speeds} {drift}")
      if short.exit_code == 1 and long.exit_code == 0 {
        expect cautions_of(short)
          == ["a setting is unresolved, and may work with more --max-passes."]
      }
    }
  )
}
