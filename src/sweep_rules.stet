// What a user can rely on in any sweep. The lemmas behind these rules are in proofs/sweep.stet.
part of sweep

import ./outcome { is_balanced, load_of }

// Each setting has the verdict that it would get alone, whatever else is in the grid.
pub proof fn verdict_is_as_alone(swept: Sweep, index: Int) {
  require 0 <= index < swept.job.grid.size

  spec job = swept.job
  claim swept.standings.list()[index].as_fitted
    == judge(job.outcome_at(job.grid.point(index)), job.targets)
}

// Nor does it depend on the grid whether a setting holds.
pub proof fn holds_as_alone(swept: Sweep, index: Int) {
  require 0 <= index < swept.job.grid.size
  claim swept.standings.list()[index].holds() == swept.job.holds_at(swept.job.grid.point(index))
}

// None is settled unless its flows balance its own feed, within the plant's capacity. One that has
// settled is on target exactly when it meets every target.
pub proof fn settled_is_sound(swept: Sweep, index: Int) {
  require 0 <= index < swept.job.grid.size

  spec job = swept.job
  spec point = job.grid.point(index)
  spec verdict = swept.standings.list()[index].as_fitted
  claim if verdict is :on_target | :off_target {
    job.outcome_at(point) is :settled(steady)
      and is_balanced(steady.splits, as_float(point.feed_tph))
      and load_of(steady.splits, as_float(point.feed_tph)) <= job.circuit.plant.capacity_tph
      and (verdict is :on_target) == meets_every_target(steady.splits, job.targets)
  }

  verdict_is_as_alone(swept, index)
}

// In one plant, the setting settles within the mill's capacity and its cement meets every target.
spec fn is_safe(job: Job, point: Point) -> Bool {
  job.ending_at(point) is :settled(splits)
    and is_balanced(splits, as_float(point.feed_tph))
    and load_of(splits, as_float(point.feed_tph)) <= job.circuit.plant.capacity_tph
    and meets_every_target(splits, job.targets)
}

// No output is lost: a setting that would hold alone is never better than the recommended.
pub proof fn nothing_better_is_missed(swept: Sweep, index: Int, limit: Int) {
  require 0 <= index < swept.job.grid.size, limit >= 1

  spec point = swept.job.grid.point(index)
  spec picks = swept.best(limit)
  spec job = swept.job
  claim if is_safe(job, point)
      and every condition in job.conditions { is_safe(job.under(condition), point) } {
    picks.size > 0 and not is_preferred(point, picks[0].point)
  }

  holds_as_alone(swept, index)
}

// No operator is misled: each of the best settings is safe, as fitted and in every condition.
pub proof fn best_are_safe(swept: Sweep, limit: Int, rank: Int) {
  require limit >= 1, 0 <= rank < swept.best(limit).size

  spec job = swept.job
  spec pick = swept.best(limit)[rank]
  claim is_safe(job, pick.point)
  claim every condition in job.conditions { is_safe(job.under(condition), pick.point) }

  holds_as_alone(swept, pick.index)
  prove every condition in job.conditions { is_safe(job.under(condition), pick.point) } by {
    on_target_is_safe(job.under(condition), pick.point)
  }
}
