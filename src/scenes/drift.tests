// The report under --hardness-drift and --cut-drift, apart from its cautions.
import server/scenarios { run_command }
import /src/main { expect_report, saved_report, with_tool, works_with_targets }

with scenarios

test "with both drifts at 0, the report is as it is without them" {
  with_tool(() => {
    for drift in ["", " --hardness-drift 0 --cut-drift 0"] {
      expect run_command("works.json --feed 80:110:5 --speed 800:1400:50 --best 3{drift}")
        == saved_report("zero_drift")
    }
  })
}

test "with both drifts, it recommends a setting that holds in all four conditions" {
  drift = "--hardness-drift 5 --cut-drift 3"
  expect_report("both_drifts", "--feed 80:110:5 --speed 800:1400:50 {drift} --best 3")
}

test "the best without drift is named only if it's fragile" {
  with_tool(() => {
    options = "works.json --feed 90 --hardness-drift 5 --cut-drift 3"
    expect run_command("{options} --speed 1050:1150:50").stdout.lines()[..5] == [
      "Recommended: 90 t/h at 1100 rpm, using 42.84 kWh/t.",
      "Tried 3 settings: 3 settled (3 on target), 0 overloaded, 0 unresolved.",
      "Of those on target, 2 held under drift and 1 didn't.",
      "Without drift, the best would be 90 t/h at 1050 rpm.",
      "",
    ]

    ran = run_command("{options} --speed 1100:1400:100")
    expect ran.stdout.contains("Of those on target, 3 held under drift and 1 didn't.\n")
    expect ran.exit_code == 0 and not ran.stdout.contains("Without drift")
  })
}

test "if nothing holds, the headline says whether anything was on target" {
  with_tool(() => {
    fragile = run_command("works.json --feed 95:100:5 --speed 1050 --hardness-drift 5")
    expect fragile.stdout.lines()[0]
      == "Nothing is recommended: no setting that's on target holds under drift."
    missed = run_command("works.json --feed 100:105:5 --speed 1050 --hardness-drift 5")
    expect missed.stdout.lines()[0]
      == "Nothing is recommended: no setting settled and met every target."
    for ran in [fragile, missed] {
      expect ran.exit_code == 1 and not ran.stdout.contains("Best settings")
      expect not ran.stdout.contains("Percent passing") and not ran.stdout.contains("Drift at")
    }
  })
}

test "the table of drift has each sieve with a target once, from coarse to fine" {
  lab_file = works_with_targets("""
    \{ "sieve_um": 45, "max_passing": 93 },
    \{ "sieve_um": 500, "min_passing": 100 },
    \{ "sieve_um": 45, "min_passing": 90 }
    """)

  options = "--feed 90:102:2 --speed 950:1150:50 --hardness-drift 6.5 --best 2"
  expect_report("shared_sieve", options, lab_file)
}

test "a single setting that doesn't hold is shown in each condition" {
  expect_report("fragile_setting", "--feed 99 --speed 1150 --cut-drift 4", exit_code: 1)
  expect_report("narrow_drift_miss", "--feed 98.5 --speed 1104.5 --cut-drift 4", exit_code: 1)
}

test "a cement that's too fine as fitted is shown with its unresolved condition" {
  lab_file = works_with_targets(`{ "sieve_um": 45, "min_passing": 88, "max_passing": 92 }`)
  options = "--feed 85 --speed 1050 --hardness-drift 5 --max-passes 28"
  expect_report("too_fine_under_drift", options, lab_file, exit_code: 1)
}

test "a single setting that chokes as fitted isn't shown, though it settles if soft" {
  with_tool(() => {
    ran = run_command("works.json --feed 100 --speed 1150 --hardness-drift 10")
    expect ran.exit_code == 1 and ran.stdout.contains("1 overloaded")
    expect not ran.stdout.contains("Drift at")
  })
}
