// A list of standings that stores each run of equal ones just once. Neighboring settings nearly
// always end alike, so a grid takes a few runs for each row, however many speeds it has.
import ./standing { Standing }

// A run starts where the one before it ends.
pub data Run { end: Size, standing: Standing }

// No run is empty or has its neighbor's standing, so equal lists have equal runs.
pub type Standings { pub readonly runs: List<Run> = [] }
  claim every i, run in @runs { run.end > start_of(@runs, i) }
  claim every i in 1..@runs.size { @runs[i - 1].standing != @runs[i].standing }

pub fn start_of(runs: [Run], i: Int) -> Size {
  if i == 0 { 0 } else { runs[i - 1].end }
}

pub fn Standings.new() -> Standings {
  claim result.list().is_empty()

  Standings {}
}

pub fn Standings.size(self) -> Size {
  claim result == start_of(@runs, @runs.size) and result == @list().size

  proof unpacks_in_order(self, @runs.size)
  start_of(@runs, @runs.size)
}

pub spec fn repeated(count: Int, standing: Standing) -> [Standing] {
  claim result.size == max(count, 0)
  claim every item in result { item == standing }
  decreases count

  if count <= 0 { [] } else { repeated(count - 1, standing) + [standing] }
}

// The standings that some runs stand for, one by one.
pub spec fn unpacked(runs: [Run]) -> [Standing] {
  decreases runs.size

  last = runs.last() else return []
  earlier = unpacked(runs[..runs.size - 1])
  earlier + repeated(last.end - earlier.size, last.standing)
}

pub spec fn Standings.list(self) -> [Standing] { unpacked(@runs) }

// The first few runs stand for the start of the list.
pub proof fn unpacks_in_order(all: Standings, i: Int) {
  require 0 <= i <= all.runs.size
  claim unpacked(all.runs[..i]).size == start_of(all.runs, i)
  claim if i > 0 {
    unpacked(all.runs[..i])
      == unpacked(all.runs[..i - 1])
        + repeated(all.runs[i - 1].end - start_of(all.runs, i - 1), all.runs[i - 1].standing)
  }

  decreases i

  if i > 0 { unpacks_in_order(all, i - 1) }
}

pub proof fn starts_with_runs(runs: [Run], i: Int) {
  require 0 <= i <= runs.size
  claim unpacked(runs[..i]).size <= unpacked(runs).size
  claim unpacked(runs)[..unpacked(runs[..i]).size] == unpacked(runs[..i])
  decreases runs.size

  if i < runs.size { starts_with_runs(runs[..runs.size - 1], i) }
}

// Returns which of the runs has the standing at an index.
pub fn Standings.find_run(self, index: Int) -> Int {
  claim 0 <= result <= @runs.size
  claim if index >= 0 { start_of(@runs, result) <= index }
  claim if result < @runs.size { index < @runs[result].end }

  @runs.partition_point(run => run.end <= index)
}

pub fn Standings.at(self, index: Int) -> Standing {
  require 0 <= index < @size()
  claim result == @list()[index]

  i = @find_run(index)
  proof run_is_in_list(self, i)
  @runs[i].standing
}

pub fn Standings.add(edit self, standing: Standing, count: Int) {
  require count >= 1
  claim @list() == old @list() + repeated(count, standing)

  end = @size() + count
  if @runs.last()?.standing == standing {
    @runs[@runs.size - 1].end = end
  } else {
    @runs.push(Run { end, standing: standing })
  }
}

// Adds another list's standings, from one index up to another.
pub fn Standings.add_part(edit self, other: Standings, from: Int, to: Int) {
  require 0 <= from <= to <= other.size()
  claim @list() == old @list() + other.list()[from..to]

  var at = from
  first = other.find_run(from)
  for i, run in other.runs[first..] {
    invariant from <= at <= to and @list() == old @list() + other.list()[from..at]
    invariant at == to or start_of(other.runs, first + i) <= at

    if at == to { break }
    proof run_is_in_list(other, first + i)
    end = min(run.end, to)
    @add(run.standing, end - at)
    at = end
  }
}

pub fn Standings.append(edit self, other: Standings) {
  claim @list() == old @list() + other.list()

  @add_part(other, 0, other.size())
}

// Takes in one more condition. `tried` has the same settings, with that condition for their plant.
pub fn Standings.after(self, tried: Standings) -> Standings {
  require tried.size() == @size()
  claim result.list().size == @list().size
  claim every index, standing in result.list() {
    standing == @list()[index].after(tried.list()[index].as_fitted)
  }

  var found = Standings.new()
  while found.size() < @size() {
    at = found.size()
    (i, j) = (@find_run(at), tried.find_run(at))
    proof run_is_in_list(self, i)
    proof run_is_in_list(tried, j)
    end = min(@runs[i].end, tried.runs[j].end)
    found.add(@runs[i].standing.after(tried.runs[j].standing.as_fitted), end - at)
  }

  found
}

pub fn Standings.are_final(self) -> Bool {
  claim if result {
    every standing in @list() { standing.is_final() }
  }

  for run in @runs {
    if not run.standing.is_final() { return false }
  }

  true
}

// With the list laid out in rows, says whether any of the first few rows ends in a wanted one.
pub fn Standings.ends_a_row(
  self,
  columns: Int,
  rows: Int,
  is_wanted: fn(Standing) -> Bool,
) -> Bool {
  require columns >= 1
  claim result == any index, found in @list() {
    is_wanted(found) and index / columns < rows and index % columns == columns - 1
  }

  proof unpacks_in_order(self, @runs.size)
  for i, run in @runs {
    invariant every index in 0..start_of(@runs, i) {
      not (is_wanted(@list()[index]) and index / columns < rows and index % columns == columns - 1)
    }

    proof run_is_in_list(self, i)

    // A run has the end of a row just if it reaches the end of the one that it starts in.
    row = start_of(@runs, i) / columns
    if is_wanted(run.standing) and row < rows and row < run.end / columns {
      spec last = row * columns + columns - 1
      prove start_of(@runs, i) <= last < run.end and is_wanted(@list()[last])
      return true
    }
  }

  false
}

// Returns the first few indexes that have a wanted standing.
pub fn Standings.find_first(self, limit: Int, is_wanted: fn(Standing) -> Bool) -> List<Size> {
  require limit >= 1
  claim result.size == min(limit, @list().count(standing => is_wanted(standing)))
  claim every index in result { index < @size() and is_wanted(@list()[index]) }
  claim every rank in 1..result.size { result[rank - 1] < result[rank] }
  claim every index, standing in @list() {
    if is_wanted(standing) { result.size > 0 and result[0] <= index }
  }

  spec all = @list()
  var found = List<Size>()
  proof unpacks_in_order(self, @runs.size)
  for i, run in @runs {
    invariant found.size
      == min(limit, all[..start_of(@runs, i)].count(standing => is_wanted(standing)))
    invariant every index in found { index < start_of(@runs, i) and is_wanted(all[index]) }

    // No wanted index comes before the first that was found.
    invariant every index in 0..start_of(@runs, i) {
      if is_wanted(all[index]) { found.size > 0 and found[0] <= index }
    }

    start = start_of(@runs, i)
    proof run_is_in_list(self, i)
    if is_wanted(run.standing) {
      found.append(List.filled_by(min(run.end - start, limit - found.size), k => Size(start + k)))
    }
  }

  found
}

proof fn run_is_in_list(all: Standings, i: Int) {
  require 0 <= i < all.runs.size

  spec start = start_of(all.runs, i)
  spec run = all.runs[i]
  claim start < run.end <= all.list().size
  claim all.list()[..run.end] == all.list()[..start] + repeated(run.end - start, run.standing)
  claim every index in start..run.end { all.list()[index] == run.standing }

  unpacks_in_order(all, i)
  starts_with_runs(all.runs, i + 1)
}
