// Tries every setting of a grid, on all cores, and picks the best.
//
// Only the standings are kept. The few settings whose flows are wanted are circulated again, which
// gives the same flows to the last bit.
part sweep_rules, proofs/sweep

import ./grid { Point, as_float, earlier_is_preferred, is_preferred }
import ./job { Job }
import ./outcome { Steady }
import ./standings { Standings, start_of, unpacked, unpacks_in_order }
import ./targets { judge, meets_every_target }
import ./tiles

pub type Sweep { pub readonly job: Job, pub readonly standings: Standings }
  claim @standings.list().size == @job.grid.size
  claim @job.is_answered_by(@standings.list())

pub fn run(take job: Job) -> Sweep {
  claim identical(result.job, old job)

  standings = tiles.try_grid(job)
  Sweep { job, standings }
}

// The settled count includes those that are on target, each of which is holding or fragile.
pub data Counts {
  settled: Int = 0,
  overloaded: Int = 0,
  unresolved: Int = 0,
  on_target: Int = 0,
  holding: Int = 0,
  fragile: Int = 0,
}

pub fn Sweep.counts(self) -> Counts {
  claim result.settled + result.overloaded + result.unresolved == @job.grid.size
  claim result.settled
    == @standings.list().count(standing => standing.as_fitted is :on_target | :off_target)
  claim result.overloaded == @standings.list().count(standing => standing.as_fitted is :overloaded)
  claim result.unresolved == @standings.list().count(standing => standing.as_fitted is :unresolved)
  claim result.on_target == @standings.list().count(standing => standing.as_fitted is :on_target)
  claim result.holding + result.fragile == result.on_target
  claim result.holding == @standings.list().count(standing => standing.holds())

  var counts = Counts {}
  for i, run in @standings.runs {
    invariant counts.settled + counts.overloaded + counts.unresolved == start_of(@standings.runs, i)
    invariant counts.settled == unpacked(@standings.runs[..i])
      .count(standing => standing.as_fitted is :on_target | :off_target)
    invariant counts.overloaded
      == unpacked(@standings.runs[..i]).count(standing => standing.as_fitted is :overloaded)
    invariant counts.on_target
      == unpacked(@standings.runs[..i]).count(standing => standing.as_fitted is :on_target)
    invariant counts.holding + counts.fragile == counts.on_target
    invariant counts.holding == unpacked(@standings.runs[..i]).count(standing => standing.holds())

    proof unpacks_in_order(@standings, i + 1)
    count = run.end - start_of(@standings.runs, i)
    match run.standing.as_fitted {
      :on_target => {
        counts.settled += count
        counts.on_target += count
        if run.standing.holds() { counts.holding += count } else { counts.fragile += count }
      }
      :off_target => counts.settled += count
      :overloaded => counts.overloaded += count
      :unresolved => counts.unresolved += count
    }
  }

  counts
}

pub data Pick { index: Size, point: Point, steady: Steady }

// Returns the best settings, with the one to recommend first.
pub fn Sweep.best(self, limit: Int) -> List<Pick> {
  require limit >= 1

  // Each one holds. So it has settled, and meets every target.
  claim every pick in result {
    pick.index < @standings.size()
      and @standings.list()[pick.index].holds()
      and pick.point == @job.grid.point(pick.index)
      and meets_every_target(pick.steady.splits, @job.targets)
  }

  // Its flows are its own setting's, so they balance its feed, within the plant's capacity.
  claim every pick in result {
    pick.steady.is_for(as_float(pick.point.feed_tph), @job.circuit.plant.capacity_tph)
      and @job.ending_at(pick.point).matches(:settled(pick.steady))
  }

  // As many as possible are listed, in order.
  claim result.size == min(limit, @standings.list().count(standing => standing.holds()))
  claim every rank in 1..result.size { result[rank - 1].index < result[rank].index }

  // None that holds has more output than the first, or the same output at a lower speed.
  claim every index, standing in @standings.list() {
    if standing.holds() {
      result.size > 0 and not is_preferred(@job.grid.point(index), result[0].point)
    }
  }

  indexes = @standings.find_first(limit, standing => standing.holds())
  proof unpacks_in_order(@standings, @standings.runs.size)
  prove every index, standing in @standings.list() {
    if standing.holds() {
      not is_preferred(@job.grid.point(index), @job.grid.point(indexes[0]))
    }
  } by {
    if standing.holds() and indexes[0] < index {
      earlier_is_preferred(@job.grid, indexes[0], index)
    }
  }

  indexes.map(index => @pick(index))
}

fn Sweep.pick(self, index: Size) -> Pick {
  require index < @job.grid.size
  claim result.index == index and result.point == @job.grid.point(index)
  claim meets_every_target(result.steady.splits, @job.targets)
  claim result.steady.is_for(as_float(result.point.feed_tph), @job.circuit.plant.capacity_tph)
  claim @job.ending_at(result.point).matches(:settled(result.steady))

  point = @job.grid.point(index)
  ended = @job.outcome_at(point)
  if judge(ended, @job.targets) is :on_target and ended is :settled(steady) {
    return Pick { index, point, steady }
  }

  panic("a setting ends the same way each time it's circulated")
}

// Returns the setting that would be recommended without drift, if it's fragile.
pub fn Sweep.fragile_best(self) -> Point? {
  [index] = @standings.find_first(1, standing => standing.is_on_target()) else return none
  if @standings.at(index).is_fragile() { @job.grid.point(index) } else { none }
}

// With more passes, some setting that doesn't hold might turn out to.
pub fn Sweep.needs_passes(self) -> Bool {
  claim result == @job.needs_passes()

  prove every index in 0..@job.grid.size {
    @standings.list()[index].needs_passes() == @job.needs_passes_at(@job.grid.point(index))
  } by {
    needs_passes_as_alone(self, index)
  }

  not @standings.find_first(1, standing => standing.needs_passes()).is_empty()
}

// With more passes, some setting at a higher feed rate than the pick's might turn out to hold.
pub fn Sweep.needs_passes_above(self, pick: Pick) -> Bool {
  [first] = @standings.find_first(1, standing => standing.needs_passes()) else return false
  @job.grid.point(first).feed_tph > pick.point.feed_tph
}

// At the fastest speed, a higher feed rate than the pick's settles as fitted and in each condition.
pub fn Sweep.settles_at_fastest_above(self, pick: Pick) -> Bool {
  columns = @job.grid.speeds.size()
  rows_above = @job.grid.row_of(pick.index)
  @standings.ends_a_row(columns, rows_above, standing => standing.always_settles)
}
