// Tries every setting of a grid, on all cores, and picks the best.
//
// Only the standings are kept. The few settings whose flows are wanted are circulated again, which
// gives the same flows to the last bit.
import ./grid { Point, as_float, earlier_is_preferred, is_preferred }
import ./job { Job }
import ./model
import ./outcome { Steady, is_balanced, load_of }
import ./targets { judge, meets_every_target }
import ./tiles
import ./standings { Standings, start_of, unpacked, unpacks_in_order }

pub type Sweep { pub readonly job: Job, pub readonly standings: Standings }
  claim @standings.list().size == @job.grid.size
  claim @job.is_answered_by(@standings.list())

pub fn run(take job: Job) -> Sweep {
  claim identical(result.job, old job)

  standings = tiles.try_grid(job)
  Sweep { job, standings }
}

// Each setting has the verdict that it would get alone, whatever else is in the grid.
pub proof fn verdict_is_as_alone(swept: Sweep, index: Int) {
  require 0 <= index < swept.job.grid.size

  spec job = swept.job
  claim swept.standings.list()[index].as_fitted
    == judge(job.outcome_at(job.grid.point(index)), job.targets)
}

// Nor does it depend on the grid whether a setting holds.
pub proof fn holds_as_alone(swept: Sweep, index: Int) {
  require 0 <= index < swept.job.grid.size
  claim swept.standings.list()[index].holds() == swept.job.holds_at(swept.job.grid.point(index))
}

// None is settled unless its flows balance its own feed, within the plant's capacity. One that has
// settled is on target exactly when it meets every target.
pub proof fn settled_is_sound(swept: Sweep, index: Int) {
  require 0 <= index < swept.job.grid.size

  spec job = swept.job
  spec point = job.grid.point(index)
  spec verdict = swept.standings.list()[index].as_fitted
  claim if verdict is :on_target | :off_target {
    job.outcome_at(point) is :settled(steady)
      and is_balanced(steady.splits, as_float(point.feed_tph))
      and load_of(steady.splits, as_float(point.feed_tph)) <= job.circuit.plant.capacity_tph
      and (verdict is :on_target) == meets_every_target(steady.splits, job.targets)
  }

  verdict_is_as_alone(swept, index)
}

// The settled count includes those that are on target, each of which is holding or fragile.
pub data Counts {
  settled: Int = 0,
  overloaded: Int = 0,
  unresolved: Int = 0,
  on_target: Int = 0,
  holding: Int = 0,
  fragile: Int = 0,
}

pub fn Sweep.counts(self) -> Counts {
  claim result.settled + result.overloaded + result.unresolved == @job.grid.size
  claim result.settled
    == @standings.list().count(standing => standing.as_fitted is :on_target | :off_target)
  claim result.overloaded == @standings.list().count(standing => standing.as_fitted is :overloaded)
  claim result.unresolved == @standings.list().count(standing => standing.as_fitted is :unresolved)
  claim result.on_target == @standings.list().count(standing => standing.as_fitted is :on_target)
  claim result.holding + result.fragile == result.on_target
  claim result.holding == @standings.list().count(standing => standing.holds())

  var counts = Counts {}
  for i, run in @standings.runs {
    invariant counts.settled + counts.overloaded + counts.unresolved == start_of(@standings.runs, i)
    invariant counts.settled == unpacked(@standings.runs[..i])
      .count(standing => standing.as_fitted is :on_target | :off_target)
    invariant counts.overloaded
      == unpacked(@standings.runs[..i]).count(standing => standing.as_fitted is :overloaded)
    invariant counts.on_target
      == unpacked(@standings.runs[..i]).count(standing => standing.as_fitted is :on_target)
    invariant counts.holding + counts.fragile == counts.on_target
    invariant counts.holding == unpacked(@standings.runs[..i]).count(standing => standing.holds())

    proof unpacks_in_order(@standings, i + 1)
    count = run.end - start_of(@standings.runs, i)
    match run.standing.as_fitted {
      :on_target => {
        counts.settled += count
        counts.on_target += count
        if run.standing.holds() { counts.holding += count } else { counts.fragile += count }
      }
      :off_target => counts.settled += count
      :overloaded => counts.overloaded += count
      :unresolved => counts.unresolved += count
    }
  }

  counts
}

pub data Pick { index: Size, point: Point, steady: Steady }

// Returns the best settings, with the one to recommend first.
pub fn Sweep.best(self, limit: Int) -> List<Pick> {
  require limit >= 1

  // Each one holds. So it has settled, and meets every target.
  claim every pick in result {
    pick.index < @standings.size()
      and @standings.list()[pick.index].holds()
      and pick.point == @job.grid.point(pick.index)
      and meets_every_target(pick.steady.splits, @job.targets)
  }

  // Its flows are its own setting's, so they balance its feed, within the plant's capacity.
  claim every pick in result {
    pick.steady.is_for(as_float(pick.point.feed_tph), @job.circuit.plant.capacity_tph)
      and @job.ending_at(pick.point).matches(:settled(pick.steady))
  }

  // As many as possible are listed, in order.
  claim result.size == min(limit, @standings.list().count(standing => standing.holds()))
  claim every rank in 1..result.size { result[rank - 1].index < result[rank].index }

  // None that holds has more output than the first, or the same output at a lower speed.
  claim every index, standing in @standings.list() {
    if standing.holds() {
      result.size > 0 and not is_preferred(@job.grid.point(index), result[0].point)
    }
  }

  indexes = @standings.find_first(limit, standing => standing.holds())
  proof unpacks_in_order(@standings, @standings.runs.size)
  prove every index, standing in @standings.list() {
    if standing.holds() {
      not is_preferred(@job.grid.point(index), @job.grid.point(indexes[0]))
    }
  } by {
    if standing.holds() and indexes[0] < index {
      earlier_is_preferred(@job.grid, indexes[0], index)
    }
  }

  indexes.map(index => @pick(index))
}

// Returns the setting that would be recommended without drift, if it's fragile.
pub fn Sweep.fragile_best(self) -> Point? {
  [index] = @standings.find_first(1, standing => standing.is_on_target()) else return none
  if @standings.at(index).is_fragile() { @job.grid.point(index) } else { none }
}

// With more passes, some setting that doesn't hold might turn out to.
pub fn Sweep.needs_passes(self) -> Bool {
  claim result == @job.needs_passes()

  prove every index in 0..@job.grid.size {
    @standings.list()[index].needs_passes() == @job.needs_passes_at(@job.grid.point(index))
  } by {
    needs_passes_as_alone(self, index)
  }

  not @standings.find_first(1, standing => standing.needs_passes()).is_empty()
}

proof fn needs_passes_as_alone(swept: Sweep, index: Int) {
  require 0 <= index < swept.job.grid.size
  claim swept.standings.list()[index].needs_passes()
    == swept.job.needs_passes_at(swept.job.grid.point(index))
}

// No output is lost: a setting that would hold alone is never better than the recommended.
pub proof fn nothing_better_is_missed(swept: Sweep, index: Int, limit: Int) {
  require 0 <= index < swept.job.grid.size, limit >= 1

  spec point = swept.job.grid.point(index)
  spec picks = swept.best(limit)
  spec job = swept.job
  claim if is_safe(job, point)
      and every condition in job.conditions { is_safe(job.under(condition), point) } {
    picks.size > 0 and not is_preferred(point, picks[0].point)
  }

  holds_as_alone(swept, index)
}

// No operator is misled: each of the best settings is safe, as fitted and in every condition.
pub proof fn best_are_safe(swept: Sweep, limit: Int, rank: Int) {
  require limit >= 1, 0 <= rank < swept.best(limit).size

  spec job = swept.job
  spec pick = swept.best(limit)[rank]
  claim is_safe(job, pick.point)
  claim every condition in job.conditions { is_safe(job.under(condition), pick.point) }

  holds_as_alone(swept, pick.index)
  prove every condition in job.conditions { is_safe(job.under(condition), pick.point) } by {
    on_target_is_safe(job.under(condition), pick.point)
  }
}

proof fn on_target_is_safe(job: Job, point: Point) {
  claim is_safe(job, point) == (job.ending_at(point).verdict(job.targets) is :on_target)

  settles_soundly(model.trial(job.circuit, point.setting()), 0, job.max_passes)
}

proof fn settles_soundly(trial: model.Trial, pass: Int, max_passes: Int) {
  claim if trial.ending(pass, max_passes) is :settled(splits) {
    is_balanced(splits, trial.feed_tph) and load_of(splits, trial.feed_tph) <= trial.capacity_tph
  }

  decreases max_passes - pass

  if pass < max_passes { settles_soundly(trial, pass + 1, max_passes) }
}

// In one plant, the setting settles within the mill's capacity and its cement meets every target.
spec fn is_safe(job: Job, point: Point) -> Bool {
  job.ending_at(point) is :settled(splits)
    and is_balanced(splits, as_float(point.feed_tph))
    and load_of(splits, as_float(point.feed_tph)) <= job.circuit.plant.capacity_tph
    and meets_every_target(splits, job.targets)
}

fn Sweep.pick(self, index: Size) -> Pick {
  require index < @job.grid.size
  claim result.index == index and result.point == @job.grid.point(index)
  claim meets_every_target(result.steady.splits, @job.targets)
  claim result.steady.is_for(as_float(result.point.feed_tph), @job.circuit.plant.capacity_tph)
  claim @job.ending_at(result.point).matches(:settled(result.steady))

  point = @job.grid.point(index)
  ended = @job.outcome_at(point)
  if judge(ended, @job.targets) is :on_target and ended is :settled(steady) {
    return Pick { index, point, steady }
  }

  panic("a setting ends the same way each time it's circulated")
}
