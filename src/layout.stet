// Puts the report's sections in order, apart from the last table, which is too large to hold.
import ./drift_report
import ./fit_report
import ./grid { Point }
import ./job { Job }
import ./lab { Lab }
import ./outcome { Steady }
import ./replay { Checked }
import ./report
import ./sweep { Pick, Sweep }

pub fn text(lab: Lab, swept: Sweep, picks: [Pick], checks: [Checked], cautions: Str) -> Text {
  claim result.contains(cautions)

  plant = swept.job.circuit.plant
  sections = setting_sections(lab, swept.job, picks)
    + [fit_report.rates(plant), fit_report.separator(plant), fit_report.surveys(checks)]
  spaced(summary(swept, picks), cautions, sections)
}

// The cautions end the summary, and a blank line follows that and each section.
fn spaced(top: Str, cautions: Str, sections: [Text]) -> Text {
  claim result.contains(cautions)

  top + cautions + "\n" + sections.join("\n") + "\n"
}

fn summary(swept: Sweep, picks: [Pick]) -> Text {
  (job, counts) = (swept.job, swept.counts())
  as_fitted =
    report.headline(job.circuit.plant, picks, counts) + report.tally(counts, job.grid.size)
  if job.has_drift() { as_fitted + drift_report.summary(swept, counts) } else { as_fitted }
}

fn setting_sections(lab: Lab, job: Job, picks: [Pick]) -> List<Text> {
  if picks.first() is some(best) {
    [report.best_settings(job.circuit.plant, picks), details(lab, job, best.point, best.steady)]
  } else if job.grid.size == 1 and job.outcome_at(job.grid.point(0)) is :settled(steady) {
    // Someone who asks about one setting wants to see why it misses.
    [details(lab, job, job.grid.point(0), steady)]
  } else {
    []
  }
}

// Shows one setting's size distributions, and then how it fares under any drift.
fn details(lab: Lab, job: Job, point: Point, steady: Steady) -> Text {
  as_fitted = report.distributions(lab, job.circuit.plant, point, steady)
  if job.has_drift() { as_fitted + "\n" + drift_report.conditions(job, point) } else { as_fitted }
}
