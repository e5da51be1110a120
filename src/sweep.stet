// Tries every setting of a grid, on all cores, and picks the best.
//
// Only a verdict of one byte is kept for each setting. The few whose flows are wanted are
// circulated again, which gives the same flows to the last bit.
import ./circuit { Circuit }
import ./grid { Grid, Point, is_preferred }
import ./lanes { lane_count }
import ./outcome { Outcome, Steady }
import ./targets { Target, Verdict, judge, meets_every_target }

pub data Job { circuit: Circuit, grid: Grid, targets: List<Target>, max_passes: Int }

pub type Sweep { pub readonly job: Job, pub readonly verdicts: List<Verdict> }
  claim @verdicts.size == @job.grid.size

pub fn run(take job: Job) -> Sweep {
  var verdicts = List.filled(job.grid.size, Verdict.unresolved)
  verdicts.parallel_chunks(lane_count, (first, edit batch) => {
    settings = List.filled_by(batch.size, lane => job.grid.point(first + lane).setting())
    for lane, ended in lanes.circulate(job.circuit, settings, job.max_passes) {
      batch[lane] = judge(ended, job.targets)
    }
  })

  Sweep { job, verdicts }
}

pub fn Job.outcome_at(self, point: Point) -> Outcome {
  @circuit.circulate(point.setting(), @max_passes)
}

// The settled count includes those that are on target.
pub data Counts { settled: Int = 0, overloaded: Int = 0, unresolved: Int = 0, on_target: Int = 0 }

pub fn Sweep.counts(self) -> Counts {
  claim result.settled + result.overloaded + result.unresolved == @job.grid.size
  claim result.settled == @verdicts.count(verdict => verdict is :on_target | :off_target)
  claim result.overloaded == @verdicts.count(verdict => verdict is :overloaded)
  claim result.unresolved == @verdicts.count(verdict => verdict is :unresolved)
  claim result.on_target == @verdicts.count(verdict => verdict is :on_target)

  var counts = Counts {}
  for verdict in @verdicts {
    match verdict {
      :on_target => {
        counts.settled += 1
        counts.on_target += 1
      }
      :off_target => counts.settled += 1
      :overloaded => counts.overloaded += 1
      :unresolved => counts.unresolved += 1
    }
  }

  counts
}

pub data Pick { index: Size, point: Point, steady: Steady }

// Returns the best settings, with the one to recommend first.
pub fn Sweep.best(self, limit: Int) -> List<Pick> {
  require limit >= 1

  // Each one has settled, and meets every target.
  claim every pick in result {
    pick.index < @verdicts.size
      and @verdicts[pick.index] is :on_target
      and pick.point == @job.grid.point(pick.index)
      and meets_every_target(pick.steady, @job.targets)
  }

  // As many as possible are listed, in order.
  claim result.size == min(limit, @verdicts.count(verdict => verdict is :on_target))
  claim every rank in 1..result.size { result[rank - 1].index < result[rank].index }

  // None that's on target has more output than the first, or the same output at a lower speed.
  claim every index, verdict in @verdicts {
    if verdict is :on_target {
      result.size > 0 and not is_preferred(@job.grid.point(index), result[0].point)
    }
  }

  var picks = List<Pick>()
  for index, verdict in @verdicts {
    if picks.size == limit { break }
    if verdict is :on_target { picks.push(@pick(index)) }
  }

  picks
}

fn Sweep.pick(self, index: Size) -> Pick {
  require index < @job.grid.size
  claim result.index == index and result.point == @job.grid.point(index)
  claim meets_every_target(result.steady, @job.targets)

  point = @job.grid.point(index)
  ended = @job.outcome_at(point)
  if judge(ended, @job.targets) is :on_target and ended is :settled(steady) {
    return Pick { index, point, steady }
  }

  panic("a setting ends the same way each time it's circulated")
}
