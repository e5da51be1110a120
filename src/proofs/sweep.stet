// Lemmas for the sweep's claims, and for the rules in sweep_rules.stet.
part of sweep

import /src/model

proof fn needs_passes_as_alone(swept: Sweep, index: Int) {
  require 0 <= index < swept.job.grid.size
  claim swept.standings.list()[index].needs_passes()
    == swept.job.needs_passes_at(swept.job.grid.point(index))
}

proof fn on_target_is_safe(job: Job, point: Point) {
  claim is_safe(job, point) == (job.ending_at(point).verdict(job.targets) is :on_target)

  settles_soundly(model.trial(job.circuit, point.setting()), 0, job.max_passes)
}

proof fn settles_soundly(trial: model.Trial, pass: Int, max_passes: Int) {
  claim if trial.ending(pass, max_passes) is :settled(splits) {
    is_balanced(splits, trial.feed_tph) and load_of(splits, trial.feed_tph) <= trial.capacity_tph
  }

  decreases max_passes - pass

  if pass < max_passes { settles_soundly(trial, pass + 1, max_passes) }
}
