// The report when --feed or --speed is given several times, apart from its cautions.
import server/scenarios { run_command }
import /src/main { expect_report, with_tool }

with scenarios

test "a range of finer steps can lie within a coarse one" {
  expect_report("finer_feeds", "--feed 80:125:5 --feed 96:99:1 --speed 700:1500:50 --best 3")
}

test "a value that several ranges share is tried, counted and listed once" {
  expect_report("shared_values", "--feed 80:125:5 --feed 94:96:0.5 --speed 700:1500:50 --best 2")
}

test "the table joins speeds across a gap between ranges" {
  options = "--speed 1200:1400:50 --feed 90:100:2 --speed 800:1000:50 --best 2"
  expect_report("skipped_speeds", options)
}

test "single numbers can come in any order" {
  expect_report("single_numbers", "--feed 92 --feed 105 --feed 85 --speed 1150 --speed 900")
}

test "several ranges give one report under drift too" {
  ranges = "--feed 85:100:5 --feed 92:94:1 --speed 1000:1200:100 --speed 1125:1175:25"
  expect_report("ranges_under_drift", "{ranges} --hardness-drift 5 --cut-drift 3 --best 2")
}

test "several ranges can all miss" {
  expect_report(
    "ranges_miss",
    "--feed 110:130:10 --feed 105 --speed 900 --speed 1100",
    exit_code: 1,
  )
}

test "ranges that overlap give the report of one range with their values, in any order" {
  drift = each("", "--hardness-drift 5 --cut-drift 3")
  feeds = ["--feed 85:100:5", "--feed 90:110:10", "--feed 95:109:10"]
  speeds = ["--speed 900:1300:100", "--speed 1100", "--speed 950:1250:50"]
  with_tool(() => {
    whole = run_command("works.json --feed 85:110:5 --speed 900:1300:50 {drift}")
    expect whole.exit_code == 0
    for order in [[0, 1, 2], [0, 2, 1], [1, 0, 2], [1, 2, 0], [2, 0, 1], [2, 1, 0]] {
      options = order.map(i => "{feeds[i]} {speeds[i]}").join(" ")
      expect run_command("works.json {options} {drift}") == whole
    }
  })
}

test "one setting is still one setting when it's given twice" {
  with_tool(() => {
    for once in ["--feed 95 --speed 1050", "--feed 105 --speed 900"] {
      expect run_command("works.json {once} {once}") == run_command("works.json {once}")
    }
  })
}

test "the help says that the ranges can be repeated" {
  with_tool(() => {
    repeatable = run_command("--help").stdout
      .lines()
      .filter(line => line.ends_with("(required) (can be repeated)"))
      .map(line => "{line.trim().cut(' ').0}")
    expect repeatable == ["--feed", "--speed"]
  })
}
