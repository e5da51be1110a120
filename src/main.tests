// These tests run the real main on a simulated machine.
import server/scenarios { CommandResult, run_command, write_file }

pub const works: Str = embed "../examples/works.json"
const reports: [(Str, Str)] = embed "../test/reports/"

pub fn with_tool(scene: fn()) {
  scenarios.run(main, autostart: false, files: [("works.json", works)], scene)
}

pub fn run_on(lab_file: Str, options: Str) -> CommandResult {
  write_file("lab.json", lab_file)
  run_command("lab.json {options}")
}

// Runs the command on the example, once a part of it has been replaced.
pub fn run_changed(part: Str, replacement: Str, options: Str) -> CommandResult {
  expect works.contains(part)
  write_file("changed.json", works.replace(part, replacement))
  run_command("changed.json {options}")
}

// Returns the example with other targets in place of its own.
pub fn works_with_targets(targets: Str) -> Text {
  works.cut_text(`"targets"`).0 + `"targets": [` + targets + "] }"
}

pub fn refusal(message: Str) -> CommandResult {
  CommandResult { exit_code: 2, stderr: "cement-mill: {message}\n" }
}

pub fn cautions_of(ran: CommandResult) -> List<Text> {
  ran.stdout.lines().filter_map(line => line.strip_prefix("Caution: ").map(rest => "{rest}"))
}

// A run that prints test/reports/NAME.txt, and nothing else.
pub fn saved_report(name: Str, exit_code: u8 = 0) -> CommandResult {
  saved = reports.first_where(((file, _)) => file == "{name}.txt") else panic("it isn't saved")
  CommandResult { exit_code, stdout: saved.1 }
}

// A whole scene, in which one run has to print a saved report.
pub fn expect_report(name: Str, options: Str, lab_file: Str = works, exit_code: u8 = 0) {
  scenarios.run(main, autostart: false, files: [("lab.json", lab_file)], () => {
    expect run_command("lab.json {options}") == saved_report(name, exit_code)
  })
}

test "it recommends the highest feed that meets the targets, at the slowest speed" with scenarios {
  with_tool(() => {
    ran = run_command("works.json --feed 90:100:5 --speed 1000:1300:50 --best 2")
    expect ran.exit_code == 0 and ran.stderr == ""
    expect ran.stdout.lines()[..8] == [
      "Recommended: 95 t/h at 1050 rpm, using 40.23 kWh/t.",
      "Tried 21 settings: 16 settled (12 on target), 5 overloaded, 0 unresolved.",
      "",
      "Best settings",
      "feed t/h   rpm  kWh/t  mill load t/h  of capacity  circulating load",
      "      95  1050  40.23          205.6        85.7%            116.4%",
      "      95  1100  40.58          213.1        88.8%            124.3%",
      "",
    ]

    expect ran.stdout.contains("      45     3.20      62.48    37.89    91.10  at least 91: met\n")
    expect ran.stdout.contains("     t/h    95.00     205.60   110.60    95.00\n")
    expect ran.stdout.lines().last_items(3) == [
      "100       -          1000-1100   1150-1300   -",
      "95        1050-1250  1000        1300        -",
      "90        1000-1300  -           -           -",
    ]
  })
}

test "a single setting that misses is shown, but isn't recommended" with scenarios {
  with_tool(() => {
    ran = run_command("works.json --feed 105 --speed 900")
    expect ran.exit_code == 1 and ran.stdout.starts_with("Nothing is recommended")
    expect ran.stdout.contains("87.55  at least 91: MISSED\n")
    expect not ran.stdout.contains("Best settings")
  })
}

test "a cement that's too fine misses too" with scenarios {
  with_tool(() => {
    limits = `"min_passing": 10, "max_passing": 21`
    ran = run_changed(`"max_passing": 30`, limits, "--feed 95 --speed 1050")
    expect ran.exit_code == 1 and ran.stdout.contains("21.10  10 to 21: MISSED\n")
  })
}

test "a setting that hasn't settled has no size distribution" with scenarios {
  with_tool(() => {
    choked = run_command("works.json --feed 200 --speed 1050")
    expect choked.stdout.contains("0 settled (0 on target), 1 overloaded, 0 unresolved.")
    cut_short = run_command("works.json --feed 95 --speed 1050 --max-passes 3")
    expect cut_short.stdout.contains("0 settled (0 on target), 0 overloaded, 1 unresolved.")
    for ran in [choked, cut_short] {
      expect ran.exit_code == 1 and not ran.stdout.contains("Percent passing")
    }
  })
}

test "the surveys are replayed in full, however few passes the settings get" with scenarios {
  expect_report("choked_setting", "--feed 200 --speed 1050 --max-passes 3", exit_code: 1)
}

test "bad input is refused with a reason" with scenarios {
  with_tool(() => {
    expect run_command("x --feed 95 --speed 1050") == refusal(`"x": no such file or folder`)
    expect run_changed(`"capacity_tph": 240`, `"capacity_tph": 0`, "--feed 95 --speed 1050")
      == refusal(`"capacity_tph": must be above zero`)
    expect run_command("works.json --feed 1:9000000000:1 --speed 1:9000000000:1")
      == refusal("--feed and --speed give too many settings to count")
    for options in ["--feed 95", "--feed 0 --speed 900", "--feed 95 --speed 900 --best 0"] {
      ran = run_command("works.json {options}")
      expect ran.exit_code == 2 and ran.stdout == ""
    }
  })
}

test "a target on a sieve that the lab hasn't listed is refused" with scenarios {
  with_tool(() => {
    expect run_changed(`"sieve_um": 45`, `"sieve_um": 40`, "--feed 95 --speed 1050")
      == refusal(`"targets[1]": 40 isn't one of sieves_um`)
  })
}

test "it shows the fit, and how well that matches each survey" with scenarios {
  with_tool(() => {
    ran = run_command("works.json --feed 95 --speed 1050")
    expect cautions_of(ran).is_empty()
    expect ran.stdout.contains("     63     45  0.0767\n")
    expect ran.stdout.contains("cut size 41.9 um at 900 rpm, sharpness 2.60, bypass 15.9%")
    expect ran.stdout.contains("900            109.4%        109.0%       0.33 points\n")
  })
}

fn expect_whole_report(ran: CommandResult) {
  expect ran.stderr == "" and ran.stdout.contains("Tried 1 setting: ")
  expect ran.exit_code == if ran.stdout.starts_with("Recommended") { 0 } else { 1 }
  expect not ran.stdout.contains("NaN") and not ran.stdout.contains("Infinity")
}

test "an absurd capacity still gives a whole report" with scenarios {
  absurd = each(": 5e-324", ": 1.7e308")
  with_tool(() => expect_whole_report(run_changed(": 240", absurd, "--feed 95 --speed 1050")))
}

// Runs the command on the example, with one more target: that all of the cement passes a sieve.
fn run_with_no_residue(sieve_um: Int, options: Str) -> CommandResult {
  last = `"max_passing": 30 }`
  run_changed(last, last + `, { "min_passing": 100, "sieve_um": ` + "{sieve_um} }", options)
}

test "a target of 100% is met on a sieve where every survey read 100" with scenarios {
  with_tool(() => {
    expect run_with_no_residue(500, "--feed 80:125:5 --speed 700:1500:50 --best 2")
      == saved_report("no_residue")
  })
}

test "a miss that's too small to show in two places says so" with scenarios {
  with_tool(() => {
    expect run_with_no_residue(125, "--feed 95 --speed 1039.5")
      == saved_report("narrow_miss", exit_code: 1)
  })
}

test "a drift has to be from 0 to 50, with at most three decimals" with scenarios {
  option = each("--hardness-drift", "--cut-drift")
  with_tool(() => {
    for bad in ["50.001", "-0.001", "1.0001", "5%", "1:2:1", "nan", "99999999999999999999"] {
      ran = run_command("works.json --feed 95 --speed 1050 {option} {bad}")
      expect ran.exit_code == 2 and ran.stdout == "" and ran.stderr.contains(option)
    }

    expect run_command("works.json --feed 95 --speed 1050 {option} 0.001").exit_code == 0
    expect run_command("works.json --feed 95 --speed 1050 {option} 50").exit_code == 1
  })
}

test "any bad range is refused by its option's name, and so is a missing one" with scenarios {
  misfit = "must be a number or FROM:TO:STEP, rising, above 0 and to 3 decimals at most"
  with_tool(() => {
    expect run_command("works.json --feed 95 --speed 1200:1100:50 --speed 1050")
      == refusal("--speed {misfit} (see --help)")
    expect run_command("works.json --feed 95 --feed 0 --feed 90 --speed 1050")
      == refusal("--feed {misfit} (see --help)")
    expect run_command("works.json --feed 95 --feed 90")
      == refusal("--speed is needed (see --help)")
    expect run_command("works.json --speed 900 --speed 950")
      == refusal("--feed is needed (see --help)")
  })
}

test "ranges that could each be counted can be too many together" with scenarios {
  feeds = "--feed 1:200000000:1 --feed 1.5:200000000:1"
  with_tool(() => {
    expect run_command("works.json {feeds} --speed 1:200000000:1")
      == refusal("--feed and --speed give too many settings to count")
  })
}

test "an option that takes one value is refused if it's repeated, even with the same value"
    with scenarios {
  option = each("--hardness-drift", "--cut-drift", "--best", "--max-passes")
  with_tool(() => {
    for again in ["{option} 5", "{option} 40", "{option}=5"] {
      expect run_command("works.json {option} 5 --feed 95 --speed 1050 {again}")
        == refusal("{option} was given twice (see --help)")
    }
  })
}

test "a second drift of 0 doesn't switch off the first" with scenarios {
  with_tool(() => {
    drifts = "--hardness-drift 5 --hardness-drift 0"
    expect run_command("works.json --feed 80:125:5 --speed 700:1500:50 {drifts}")
      == refusal("--hardness-drift was given twice (see --help)")
  })
}

test "a survey at an absurd speed is refused, and doesn't give NaN kW" with scenarios {
  with_tool(() => {
    expect run_changed("1150", "1e+120", "--feed 95 --speed 1050")
      == refusal(`"surveys[1].speed_rpm": must be from 0.001 to 1,000,000`)
  })
}

// A survey's figures, with their values in each of the example's surveys.
table Figure   | first: Str | second: Str | least: F64 {
  feed_tph     | "105"      | "92"        | 0.001
  speed_rpm    | "900"      | "1150"      | 0.001
  mill_kw      | "3620"     | "3580"      | 0.001
  separator_kw | "140"      | "292"       | 0.0
}

fn Figure.set(self, lab_file: Str, survey: Int, value: F64) -> Text {
  part = `"` + @name + `": ` + (if survey == 0 { @first } else { @second }) + ","
  expect lab_file.contains(part)
  lab_file.replace(part, `"` + @name + `": ` + "{value},")
}

fn Figure.check(self, survey: Int, value: F64) {
  ran = run_on(@set(works, survey, value), "--feed 95 --speed 1050")
  if @least <= value <= 1e6 {
    expect_whole_report(ran)
  } else {
    field = `"surveys[` + "{survey}].{@name}" + `"`
    expect ran == refusal("{field}: must be from {@least} to 1,000,000")
  }
}

type Exponent = Int where -323 <= it <= 308

test "a survey's figure of any size is refused by its name, or gives a report without NaN" (
  exponent: Exponent,
) with scenarios {
  with_tool(
    () => for figure in Figure.all {
      for survey in 0..2 { figure.check(survey, 10.0.pow(F64(exponent))) }
    }
  )
}

test "a survey's figure can be at either of its limits, but not past it" with scenarios {
  figure = each(Figure.all)
  with_tool(() => {
    for value in [-1.0, -5e-324, 0.0, 5e-324, 0.000_999_999, 0.001, 1e6, 1_000_000.001, 1.7e308] {
      figure.check(0, value)
    }
  })
}

type Extreme = least | usual | most

test "no mix of figures at their limits gives NaN" (surveys: [[Extreme; 4]; 2]) with scenarios {
  var lab_file: Text = works
  for survey, extremes in surveys {
    for figure in Figure.all {
      match extremes[Int(figure)] {
        :least => lab_file = figure.set(lab_file, survey, figure.least)
        :usual => {}
        :most => lab_file = figure.set(lab_file, survey, 1e6)
      }
    }
  }

  with_tool(() => expect_whole_report(run_on(lab_file, "--feed 95 --speed 1050")))
}
