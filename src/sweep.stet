// Tries every setting of a grid, on all cores, and picks the best.
//
// Only the verdicts are kept. The few settings whose flows are wanted are circulated again, which
// gives the same flows to the last bit.
import ./grid { Point, as_float, is_preferred }
import ./job { Job }
import ./outcome { Steady }
import ./targets { judge, meets_every_target }
import ./tiles
import ./verdicts { Verdicts, start_of, unpacked, unpacks_in_order }

pub type Sweep { pub readonly job: Job, pub readonly verdicts: Verdicts }
  where verdicts.size() == job.grid.size

pub fn run(take job: Job) -> Sweep {
  verdicts = tiles.try_grid(job)
  Sweep { job, verdicts }
}

// The settled count includes those that are on target.
pub data Counts { settled: Int = 0, overloaded: Int = 0, unresolved: Int = 0, on_target: Int = 0 }

pub fn Sweep.counts(self) -> Counts {
  claim result.settled + result.overloaded + result.unresolved == @job.grid.size
  claim result.settled == @verdicts.list().count(verdict => verdict is :on_target | :off_target)
  claim result.overloaded == @verdicts.list().count(verdict => verdict is :overloaded)
  claim result.unresolved == @verdicts.list().count(verdict => verdict is :unresolved)
  claim result.on_target == @verdicts.list().count(verdict => verdict is :on_target)

  var counts = Counts {}
  for i, run in @verdicts.runs {
    invariant counts.settled + counts.overloaded + counts.unresolved == start_of(@verdicts.runs, i)
    invariant counts.settled
      == unpacked(@verdicts.runs[..i]).count(verdict => verdict is :on_target | :off_target)
    invariant counts.overloaded
      == unpacked(@verdicts.runs[..i]).count(verdict => verdict is :overloaded)
    invariant counts.unresolved
      == unpacked(@verdicts.runs[..i]).count(verdict => verdict is :unresolved)
    invariant counts.on_target
      == unpacked(@verdicts.runs[..i]).count(verdict => verdict is :on_target)

    proof unpacks_in_order(@verdicts, i + 1)
    count = run.end - start_of(@verdicts.runs, i)
    match run.verdict {
      :on_target => {
        counts.settled += count
        counts.on_target += count
      }
      :off_target => counts.settled += count
      :overloaded => counts.overloaded += count
      :unresolved => counts.unresolved += count
    }
  }

  counts
}

pub data Pick { index: Size, point: Point, steady: Steady }

// Returns the best settings, with the one to recommend first.
pub fn Sweep.best(self, limit: Int) -> List<Pick> {
  require limit >= 1

  // Each one has settled, and meets every target.
  claim every pick in result {
    pick.index < @verdicts.size()
      and @verdicts.list()[pick.index] is :on_target
      and pick.point == @job.grid.point(pick.index)
      and meets_every_target(pick.steady.splits, @job.targets)
  }

  // Its flows balance its own feed rate, and are within the plant's capacity.
  claim every pick in result {
    pick.steady.is_for(as_float(pick.point.feed_tph), @job.circuit.plant.capacity_tph)
  }

  // As many as possible are listed, in order.
  claim result.size == min(limit, @verdicts.list().count(verdict => verdict is :on_target))
  claim every rank in 1..result.size { result[rank - 1].index < result[rank].index }

  // None that's on target has more output than the first, or the same output at a lower speed.
  claim every index, verdict in @verdicts.list() {
    if verdict is :on_target {
      result.size > 0 and not is_preferred(@job.grid.point(index), result[0].point)
    }
  }

  indexes = @verdicts.find_first(:on_target, limit)
  proof unpacks_in_order(@verdicts, @verdicts.runs.size)
  indexes.map(index => @pick(index))
}

fn Sweep.pick(self, index: Size) -> Pick {
  require index < @job.grid.size
  claim result.index == index and result.point == @job.grid.point(index)
  claim meets_every_target(result.steady.splits, @job.targets)
  claim result.steady.is_for(as_float(result.point.feed_tph), @job.circuit.plant.capacity_tph)

  point = @job.grid.point(index)
  ended = @job.outcome_at(point)
  if judge(ended, @job.targets) is :on_target and ended is :settled(steady) {
    return Pick { index, point, steady }
  }

  panic("a setting ends the same way each time it's circulated")
}
