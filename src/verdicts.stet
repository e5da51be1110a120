// A list of verdicts that stores each run of equal ones just once. Neighboring settings nearly
// always end alike, so a grid takes a few runs for each row, however many speeds it has.
import ./targets { Verdict }

// A run starts where the one before it ends.
pub data Run { end: Size, verdict: Verdict }

// No run is empty or has its neighbor's verdict, so equal lists have equal runs.
pub type Verdicts { pub readonly runs: List<Run> = [] }
  claim every i, run in @runs { run.end > start_of(@runs, i) }
  claim every i in 1..@runs.size { @runs[i - 1].verdict != @runs[i].verdict }

pub fn start_of(runs: [Run], i: Int) -> Size {
  if i == 0 { 0 } else { runs[i - 1].end }
}

pub fn Verdicts.new() -> Verdicts {
  claim result.list().is_empty()

  Verdicts {}
}

pub fn Verdicts.size(self) -> Size {
  claim result == start_of(@runs, @runs.size) and result == @list().size

  proof unpacks_in_order(self, @runs.size)
  start_of(@runs, @runs.size)
}

pub spec fn repeated(count: Int, verdict: Verdict) -> [Verdict] {
  claim result.size == max(count, 0)
  claim every item in result { item == verdict }
  decreases count

  if count <= 0 { [] } else { repeated(count - 1, verdict) + [verdict] }
}

// The verdicts that some runs stand for, one by one.
pub spec fn unpacked(runs: [Run]) -> [Verdict] {
  decreases runs.size

  last = runs.last() else return []
  earlier = unpacked(runs[..runs.size - 1])
  earlier + repeated(last.end - earlier.size, last.verdict)
}

pub spec fn Verdicts.list(self) -> [Verdict] { unpacked(@runs) }

// The first few runs stand for the start of the list.
pub proof fn unpacks_in_order(all: Verdicts, i: Int) {
  require 0 <= i <= all.runs.size
  claim unpacked(all.runs[..i]).size == start_of(all.runs, i)
  claim if i > 0 {
    unpacked(all.runs[..i])
      == unpacked(all.runs[..i - 1])
        + repeated(all.runs[i - 1].end - start_of(all.runs, i - 1), all.runs[i - 1].verdict)
  }

  decreases i

  if i > 0 { unpacks_in_order(all, i - 1) }
}

pub proof fn starts_with_runs(runs: [Run], i: Int) {
  require 0 <= i <= runs.size
  claim unpacked(runs[..i]).size <= unpacked(runs).size
  claim unpacked(runs)[..unpacked(runs[..i]).size] == unpacked(runs[..i])
  decreases runs.size

  if i < runs.size { starts_with_runs(runs[..runs.size - 1], i) }
}

// Returns which of the runs has the verdict at an index.
pub fn Verdicts.find_run(self, index: Int) -> Int {
  claim 0 <= result <= @runs.size
  claim if index >= 0 { start_of(@runs, result) <= index }
  claim if result < @runs.size { index < @runs[result].end }

  @runs.partition_point(run => run.end <= index)
}

pub fn Verdicts.add(edit self, verdict: Verdict, count: Int) {
  require count >= 1
  claim @list() == old @list() + repeated(count, verdict)

  end = @size() + count
  if @runs.last()?.verdict == verdict {
    @runs[@runs.size - 1].end = end
  } else {
    @runs.push(Run { end, verdict })
  }
}

// Adds another list's verdicts, from one index up to another.
pub fn Verdicts.add_part(edit self, other: Verdicts, from: Int, to: Int) {
  require 0 <= from <= to <= other.size()
  claim @list() == old @list() + other.list()[from..to]

  var at = from
  first = other.find_run(from)
  for i, run in other.runs[first..] {
    invariant from <= at <= to and @list() == old @list() + other.list()[from..at]
    invariant at == to or start_of(other.runs, first + i) <= at

    if at == to { break }
    proof run_is_in_list(other, first + i)
    end = min(run.end, to)
    @add(run.verdict, end - at)
    at = end
  }
}

pub fn Verdicts.append(edit self, other: Verdicts) {
  claim @list() == old @list() + other.list()

  @add_part(other, 0, other.size())
}

pub fn Verdicts.part(self, from: Int, to: Int) -> Verdicts {
  require 0 <= from <= to <= @size()
  claim result.list() == @list()[from..to]

  var part = Verdicts.new()
  part.add_part(self, from, to)
  part
}

pub fn Verdicts.has_before(self, verdict: Verdict, end: Int) -> Bool {
  i = @runs.find_where(run => run.verdict == verdict) else return false
  start_of(@runs, i) < end
}

// With the list laid out in rows, says whether any of the first few rows ends in a verdict.
pub fn Verdicts.ends_a_row(self, verdict: Verdict, columns: Int, rows: Int) -> Bool {
  require columns >= 1
  claim result == any index, found in @list() {
    found == verdict and index / columns < rows and index % columns == columns - 1
  }

  proof unpacks_in_order(self, @runs.size)
  for i, run in @runs {
    invariant every index in 0..start_of(@runs, i) {
      not (@list()[index] == verdict and index / columns < rows and index % columns == columns - 1)
    }

    proof run_is_in_list(self, i)

    // A run has the end of a row just if it reaches the end of the one that it starts in.
    row = start_of(@runs, i) / columns
    if run.verdict == verdict and row < rows and row < run.end / columns {
      spec last = row * columns + columns - 1
      prove start_of(@runs, i) <= last < run.end and @list()[last] == verdict
      return true
    }
  }

  false
}

// Returns the first few indexes that have a verdict.
pub fn Verdicts.find_first(self, wanted: Verdict, limit: Int) -> List<Size> {
  require limit >= 1
  claim result.size == min(limit, @list().count(verdict => verdict == wanted))
  claim every index in result { index < @size() and @list()[index] == wanted }
  claim every rank in 1..result.size { result[rank - 1] < result[rank] }
  claim every index, verdict in @list() {
    if verdict == wanted { result.size > 0 and result[0] <= index }
  }

  spec all = @list()
  var found = List<Size>()
  proof unpacks_in_order(self, @runs.size)
  for i, run in @runs {
    invariant found.size
      == min(limit, all[..start_of(@runs, i)].count(verdict => verdict == wanted))
    invariant every index in found { index < start_of(@runs, i) and all[index] == wanted }
    invariant every index in 0..start_of(@runs, i) {
      if all[index] == wanted { found.size > 0 and found[0] <= index }
    }

    start = start_of(@runs, i)
    proof run_is_in_list(self, i)
    if run.verdict == wanted {
      found.append(List.filled_by(min(run.end - start, limit - found.size), k => Size(start + k)))
    }
  }

  found
}

proof fn run_is_in_list(all: Verdicts, i: Int) {
  require 0 <= i < all.runs.size

  spec start = start_of(all.runs, i)
  spec run = all.runs[i]
  claim start < run.end <= all.list().size
  claim all.list()[..run.end] == all.list()[..start] + repeated(run.end - start, run.verdict)
  claim every index in start..run.end { all.list()[index] == run.verdict }

  unpacks_in_order(all, i)
  starts_with_runs(all.runs, i + 1)
}
