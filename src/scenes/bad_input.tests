// Options and files that are refused, and absurd ones that are just inside the limits.
import server/scenarios { CommandResult, run_command }
import /src/main { run_changed, run_on, with_tool, works }

with scenarios

fn refusal(message: Str) -> CommandResult {
  CommandResult { exit_code: 2, stderr: "cement-mill: {message}\n" }
}

test "bad input is refused with a reason" {
  with_tool(() => {
    expect run_command("x --feed 95 --speed 1050") == refusal(`"x": no such file or folder`)
    expect run_changed(`"capacity_tph": 240`, `"capacity_tph": 0`, "--feed 95 --speed 1050")
      == refusal(`"capacity_tph": must be above zero`)
    expect run_command("works.json --feed 1:9000000000:1 --speed 1:9000000000:1")
      == refusal("--feed and --speed give too many settings to count")
    for options in ["--feed 95", "--feed 0 --speed 900", "--feed 95 --speed 900 --best 0"] {
      ran = run_command("works.json {options}")
      expect ran.exit_code == 2 and ran.stdout == ""
    }
  })
}

// ---- The options

test "any bad range is refused by its option's name, and so is a missing one" {
  misfit = "must be a number or FROM:TO:STEP, rising, above 0 and to 3 decimals at most"
  with_tool(() => {
    expect run_command("works.json --feed 95 --speed 1200:1100:50 --speed 1050")
      == refusal("--speed {misfit} (see --help)")
    expect run_command("works.json --feed 95 --feed 0 --feed 90 --speed 1050")
      == refusal("--feed {misfit} (see --help)")
    expect run_command("works.json --feed 95 --feed 90")
      == refusal("--speed is needed (see --help)")
    expect run_command("works.json --speed 900 --speed 950")
      == refusal("--feed is needed (see --help)")
  })
}

test "ranges that could each be counted can be too many together" {
  feeds = "--feed 1:200000000:1 --feed 1.5:200000000:1"
  with_tool(() => {
    expect run_command("works.json {feeds} --speed 1:200000000:1")
      == refusal("--feed and --speed give too many settings to count")
  })
}

test "a drift has to be from 0 to 50, with at most three decimals" {
  option = each("--hardness-drift", "--cut-drift")
  with_tool(() => {
    for bad in ["50.001", "-0.001", "1.0001", "5%", "1:2:1", "nan", "99999999999999999999"] {
      ran = run_command("works.json --feed 95 --speed 1050 {option} {bad}")
      expect ran.exit_code == 2 and ran.stdout == "" and ran.stderr.contains(option)
    }

    expect run_command("works.json --feed 95 --speed 1050 {option} 0.001").exit_code == 0
    expect run_command("works.json --feed 95 --speed 1050 {option} 50").exit_code == 1
  })
}

test "an option that takes one value is refused if it's repeated, even with the same value" {
  option = each("--hardness-drift", "--cut-drift", "--best", "--max-passes")
  with_tool(() => {
    for again in ["{option} 5", "{option} 40", "{option}=5"] {
      expect run_command("works.json {option} 5 --feed 95 --speed 1050 {again}")
        == refusal("{option} was given twice (see --help)")
    }
  })
}

test "a second drift of 0 doesn't switch off the first" {
  with_tool(() => {
    drifts = "--hardness-drift 5 --hardness-drift 0"
    expect run_command("works.json --feed 80:125:5 --speed 700:1500:50 {drifts}")
      == refusal("--hardness-drift was given twice (see --help)")
  })
}

// ---- The lab's file

test "a target on a sieve that the lab hasn't listed is refused" {
  with_tool(() => {
    expect run_changed(`"sieve_um": 45`, `"sieve_um": 40`, "--feed 95 --speed 1050")
      == refusal(`"targets[1]": 40 isn't one of sieves_um`)
  })
}

fn expect_whole_report(ran: CommandResult) {
  expect ran.stderr == "" and ran.stdout.contains("Tried 1 setting: ")
  expect ran.exit_code == if ran.stdout.starts_with("Recommended") { 0 } else { 1 }
  expect not ran.stdout.contains("NaN") and not ran.stdout.contains("Infinity")
}

test "an absurd capacity still gives a whole report" {
  absurd = each(": 5e-324", ": 1.7e308")
  with_tool(() => expect_whole_report(run_changed(": 240", absurd, "--feed 95 --speed 1050")))
}

test "a survey at an absurd speed is refused, and doesn't give NaN kW" {
  with_tool(() => {
    expect run_changed("1150", "1e+120", "--feed 95 --speed 1050")
      == refusal(`"surveys[1].speed_rpm": must be from 0.001 to 1,000,000`)
  })
}

// A survey's figures, with their values in each of the example's surveys.
table Figure   | first: Str | second: Str | least: F64 {
  feed_tph     | "105"      | "92"        | 0.001
  speed_rpm    | "900"      | "1150"      | 0.001
  mill_kw      | "3620"     | "3580"      | 0.001
  separator_kw | "140"      | "292"       | 0.0
}

fn Figure.set(self, lab_file: Str, survey: Int, value: F64) -> Text {
  part = `"` + @name + `": ` + (if survey == 0 { @first } else { @second }) + ","
  expect lab_file.contains(part)
  lab_file.replace(part, `"` + @name + `": ` + "{value},")
}

fn Figure.check(self, survey: Int, value: F64) {
  ran = run_on(@set(works, survey, value), "--feed 95 --speed 1050")
  if @least <= value <= 1e6 {
    expect_whole_report(ran)
  } else {
    field = `"surveys[` + "{survey}].{@name}" + `"`
    expect ran == refusal("{field}: must be from {@least} to 1,000,000")
  }
}

type Exponent = Int where -323 <= it <= 308

test "a survey's figure of any size is refused by its name, or gives a report without NaN" (
  exponent: Exponent,
) {
  with_tool(
    () => for figure in Figure.all {
      for survey in 0..2 { figure.check(survey, 10.0.pow(F64(exponent))) }
    }
  )
}

test "a survey's figure can be at either of its limits, but not past it" {
  figure = each(Figure.all)
  with_tool(() => {
    for value in [-1.0, -5e-324, 0.0, 5e-324, 0.000_999_999, 0.001, 1e6, 1_000_000.001, 1.7e308] {
      figure.check(0, value)
    }
  })
}

type Extreme = least | usual | most

test "no mix of figures at their limits gives NaN" (surveys: [[Extreme; 4]; 2]) {
  var lab_file: Text = works
  for survey, extremes in surveys {
    for figure in Figure.all {
      match extremes[Int(figure)] {
        :least => lab_file = figure.set(lab_file, survey, figure.least)
        :usual => {}
        :most => lab_file = figure.set(lab_file, survey, 1e6)
      }
    }
  }

  with_tool(() => expect_whole_report(run_on(lab_file, "--feed 95 --speed 1050")))
}
