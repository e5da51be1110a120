// The order of the cautions, in reports that have several kinds.
import server/scenarios
import /src/main { cautions_of, expect_report, run_changed, with_tool }

with scenarios

test "a recommendation's cautions come in order, and before the surveys'" {
  with_tool(() => {
    ran = run_changed(": 240", ": 215", "--feed 70:110:10 --speed 800:810:10 --max-passes 22")
    expect ran.exit_code == 0 and ran.stdout.starts_with("Recommended: 80 t/h at 800 rpm")
    expect cautions_of(ran) == [
      "a higher feed rate is unresolved, and may work with more --max-passes.",
      "a faster separator than any tried may give more output.",
      "that's the slowest speed tried, so a slower one may do better.",
      "that's over 10% outside the surveyed speeds, so survey nearer to it first.",
      "survey 1 put 219.9 t/h through the mill, which is above its capacity.",
    ]
  })
}

const cautions_in_order: Str = embed "../../test/cautions_in_order.json"

test "a recommendation's cautions come before a gap's, and then come each survey's" {
  options = "--feed 70:110:10 --speed 790:800:10 --max-passes 22 --best 1"
  expect_report("cautions_in_order", options, cautions_in_order)
}

const several_cautions: Str = embed "../../test/several_cautions.json"

test "the caution on passes comes before those on gaps, and then come the surveys'" {
  expect_report(
    "several_cautions",
    "--feed 90:110:10 --speed 900:1100:100 --max-passes 25",
    several_cautions,
    exit_code: 1,
  )
}
