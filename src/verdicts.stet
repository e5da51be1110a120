// A list of verdicts that stores each run of equal ones just once. Neighboring settings nearly
// always end alike, so a grid takes a few runs for each row, however many speeds it has.
import ./targets { Verdict }

// A run starts where the one before it ends.
pub data Run { end: Size, verdict: Verdict }

// No run is empty or has its neighbor's verdict, so equal lists have equal runs.
pub type Verdicts { pub readonly runs: List<Run> = [] }
  tested claim every i, run in @runs { run.end > start_of(@runs, i) }
  tested claim every i in 1..@runs.size { @runs[i - 1].verdict != @runs[i].verdict }

pub fn start_of(runs: [Run], i: Int) -> Size {
  if i == 0 { 0 } else { runs[i - 1].end }
}

pub fn Verdicts.new() -> Verdicts { Verdicts {} }

pub fn Verdicts.size(self) -> Size { start_of(@runs, @runs.size) }

// Returns the verdicts one by one, which takes a byte for each.
pub fn Verdicts.list(self) -> List<Verdict> {
  var all = List<Verdict>()
  for run in @runs { all.grow_to(run.end, run.verdict) }
  all
}

// Returns which of the runs has the verdict at an index.
pub fn Verdicts.find_run(self, index: Int) -> Int { @runs.partition_point(run => run.end <= index) }

pub fn Verdicts.add(edit self, verdict: Verdict, count: Int) {
  require count >= 1

  end = @size() + count
  if @runs.last()?.verdict == verdict {
    @runs[@runs.size - 1].end = end
  } else {
    @runs.push(Run { end, verdict })
  }
}

// Adds another list's verdicts, from one index up to another.
pub fn Verdicts.add_part(edit self, other: Verdicts, from: Int, to: Int) {
  require 0 <= from <= to <= other.size()

  var at = from
  for run in other.runs[other.find_run(from)..] {
    if at == to { break }
    end = min(run.end, to)
    @add(run.verdict, end - at)
    at = end
  }
}

pub fn Verdicts.append(edit self, other: Verdicts) { @add_part(other, 0, other.size()) }

pub fn Verdicts.part(self, from: Int, to: Int) -> Verdicts {
  var part = Verdicts.new()
  part.add_part(self, from, to)
  part
}

pub fn Verdicts.has_before(self, verdict: Verdict, end: Int) -> Bool {
  i = @runs.find_where(run => run.verdict == verdict) else return false
  start_of(@runs, i) < end
}
