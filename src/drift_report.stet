// The report's sections on drift: what it cost, and how one setting fares in each condition.
import ./report { describe }
import ./sweep { Counts, Sweep }

pub fn summary(swept: Sweep, counts: Counts) -> Text {
  var lines = "Of those on target, {counts.holding.with_commas()} held under drift "
    + "and {counts.fragile.with_commas()} didn't.\n"
  if swept.fragile_best() is some(point) {
    lines.add("Without drift, the best would be {describe(point)}.\n")
  }

  lines
}
