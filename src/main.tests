// Scenes, which run the real main on a simulated machine. This file has their helpers and the tests
// of the plain report. The cautions, drift, several ranges and bad input are in scenes/.
import server/scenarios { CommandResult, run_command, write_file }

with scenarios

pub const works: Str = embed "../examples/works.json"
const reports: [(Str, Str)] = embed "../test/reports/"

pub fn with_tool(scene: fn()) {
  scenarios.run(main, autostart: false, files: [("works.json", works)], scene)
}

pub fn run_on(lab_file: Str, options: Str) -> CommandResult {
  write_file("lab.json", lab_file)
  run_command("lab.json {options}")
}

// Runs the command on the example, once a part of it has been replaced.
pub fn run_changed(part: Str, replacement: Str, options: Str) -> CommandResult {
  expect works.contains(part)
  write_file("changed.json", works.replace(part, replacement))
  run_command("changed.json {options}")
}

// Returns the example with other targets in place of its own.
pub fn works_with_targets(targets: Str) -> Text {
  works.cut_text(`"targets"`).0 + `"targets": [` + targets + "] }"
}

pub fn cautions_of(ran: CommandResult) -> List<Text> {
  ran.stdout.lines().filter_map(line => line.strip_prefix("Caution: ").map(rest => "{rest}"))
}

// A run that prints test/reports/NAME.txt, and nothing else.
pub fn saved_report(name: Str, exit_code: u8 = 0) -> CommandResult {
  saved = reports.first_where(((file, _)) => file == "{name}.txt") else panic("it isn't saved")
  CommandResult { exit_code, stdout: saved.1 }
}

// A whole scene, in which one run has to print a saved report.
pub fn expect_report(name: Str, options: Str, lab_file: Str = works, exit_code: u8 = 0) {
  scenarios.run(main, autostart: false, files: [("lab.json", lab_file)], () => {
    expect run_command("lab.json {options}") == saved_report(name, exit_code)
  })
}

test "it recommends the highest feed that meets the targets, at the slowest speed" {
  with_tool(() => {
    ran = run_command("works.json --feed 90:100:5 --speed 1000:1300:50 --best 2")
    expect ran.exit_code == 0 and ran.stderr == ""
    expect ran.stdout.lines()[..8] == [
      "Recommended: 95 t/h at 1050 rpm, using 40.23 kWh/t.",
      "Tried 21 settings: 16 settled (12 on target), 5 overloaded, 0 unresolved.",
      "",
      "Best settings",
      "feed t/h   rpm  kWh/t  mill load t/h  of capacity  circulating load",
      "      95  1050  40.23          205.6        85.7%            116.4%",
      "      95  1100  40.58          213.1        88.8%            124.3%",
      "",
    ]

    expect ran.stdout.contains("      45     3.20      62.48    37.89    91.10  at least 91: met\n")
    expect ran.stdout.contains("     t/h    95.00     205.60   110.60    95.00\n")
    expect ran.stdout.lines().last_items(3) == [
      "100       -          1000-1100   1150-1300   -",
      "95        1050-1250  1000        1300        -",
      "90        1000-1300  -           -           -",
    ]
  })
}

test "a single setting that misses is shown, but isn't recommended" {
  with_tool(() => {
    ran = run_command("works.json --feed 105 --speed 900")
    expect ran.exit_code == 1 and ran.stdout.starts_with("Nothing is recommended")
    expect ran.stdout.contains("87.55  at least 91: MISSED\n")
    expect not ran.stdout.contains("Best settings")
  })
}

test "a cement that's too fine misses too" {
  with_tool(() => {
    limits = `"min_passing": 10, "max_passing": 21`
    ran = run_changed(`"max_passing": 30`, limits, "--feed 95 --speed 1050")
    expect ran.exit_code == 1 and ran.stdout.contains("21.10  10 to 21: MISSED\n")
  })
}

test "a setting that hasn't settled has no size distribution" {
  with_tool(() => {
    choked = run_command("works.json --feed 200 --speed 1050")
    expect choked.stdout.contains("0 settled (0 on target), 1 overloaded, 0 unresolved.")
    cut_short = run_command("works.json --feed 95 --speed 1050 --max-passes 3")
    expect cut_short.stdout.contains("0 settled (0 on target), 0 overloaded, 1 unresolved.")
    for ran in [choked, cut_short] {
      expect ran.exit_code == 1 and not ran.stdout.contains("Percent passing")
    }
  })
}

test "the surveys are replayed in full, however few passes the settings get" {
  expect_report("choked_setting", "--feed 200 --speed 1050 --max-passes 3", exit_code: 1)
}

test "it shows the fit, and how well that matches each survey" {
  with_tool(() => {
    ran = run_command("works.json --feed 95 --speed 1050")
    expect cautions_of(ran).is_empty()
    expect ran.stdout.contains("     63     45  0.0767\n")
    expect ran.stdout.contains("cut size 41.9 um at 900 rpm, sharpness 2.60, bypass 15.9%")
    expect ran.stdout.contains("900            109.4%        109.0%       0.33 points\n")
  })
}

// Runs the command on the example, with one more target: that all of the cement passes a sieve.
fn run_with_no_residue(sieve_um: Int, options: Str) -> CommandResult {
  last = `"max_passing": 30 }`
  run_changed(last, last + `, { "min_passing": 100, "sieve_um": ` + "{sieve_um} }", options)
}

test "a target of 100% is met on a sieve where every survey read 100" {
  with_tool(() => {
    expect run_with_no_residue(500, "--feed 80:125:5 --speed 700:1500:50 --best 2")
      == saved_report("no_residue")
  })
}

test "a miss that's too small to show in two places says so" {
  with_tool(() => {
    expect run_with_no_residue(125, "--feed 95 --speed 1039.5")
      == saved_report("narrow_miss", exit_code: 1)
  })
}
