// The report's sections on drift: what it cost, and how one setting fares in each condition.
import unicode { Align }
import ./grid { Point }
import ./job { Job }
import ./outcome { Outcome }
import ./report { describe, is_nearly_met, percent, two_places }
import ./sweep { Counts, Sweep }
import ./targets { Target, judge }

pub fn summary(swept: Sweep, counts: Counts) -> Text {
  var lines = "Of those on target, {counts.holding.with_commas()} held under drift "
    + "and {counts.fragile.with_commas()} didn't.\n"
  if swept.fragile_best() is some(point) {
    lines.add("Without drift, the best would be {describe(point)}.\n")
  }

  lines
}

pub fn conditions(job: Job, point: Point) -> Text {
  var sieves = job.targets.map(target => target.sieve).sorted()
  sieves.dedup()

  openings = sieves.map(sieve => "{job.circuit.plant.sieves[sieve]} um")
  var rows: List<List<Text>> = [["condition", "of capacity"] + openings + ["verdict"]]
  rows.push(row("as fitted", job.outcome_at(point), sieves, job.targets))
  for condition in job.conditions {
    rows.push(row(condition.name, job.under(condition).outcome_at(point), sieves, job.targets))
  }

  "Drift at {describe(point)}\n"
    + unicode.format_table(rows, [Align.left] + List.filled(1 + sieves.size, Align.right))
}

fn row(name: Text, ended: Outcome, sieves: [Size], targets: [Target]) -> List<Text> {
  figures: List<Text> = if ended is :settled(steady) {
    [percent(steady.load_tph(), steady.capacity_tph)]
      + sieves.map(sieve => two_places(steady.passing(:product, sieve)))
  } else {
    List.filled(1 + sieves.size, "-")
  }

  [name] + figures + [verdict_on(ended, targets)]
}

fn verdict_on(ended: Outcome, targets: [Target]) -> Text {
  is_close = ended is :settled(steady) and targets.all(target => is_nearly_met(target, steady))
  match judge(ended, targets) {
    :on_target => "on target"
    :off_target => if is_close { "off target by under 0.01" } else { "off target" }
    :overloaded => "overloaded"
    :unresolved => "unresolved"
  }
}
