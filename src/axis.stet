// One side of the grid: the values of any number of ranges, rising, and each of them once.
//
// The ranges are cut wherever one starts or ends, which leaves a pattern between each two cuts. So
// a value can be found by its index without listing them all.
import ./grid { Amount, Range }
import ./pattern { Pattern }

// A pattern, and how many values come before it.
data Piece { first_index: Int, pattern: Pattern }

pub type Axis {
  pieces: Frozen<List<Piece>>,  // shared, since a job is copied for each tile and condition
  count: Int,
  only_range: Range?,  // if there's just one, its values need no search
}

pub fn Axis.new(ranges: [Range]) -> Axis {
  require ranges.size >= 1

  sorted = ranges.sorted_by(range => range.from.units)
  var pieces = List<Piece>(), count = 0

  // The values up to `done` have their pieces. The running ranges have started, and go past it.
  var done = 0, started = 0, running = List<Range>()
  while started < sorted.size or not running.is_empty() {
    var end = if started < sorted.size { sorted[started].from.units - 1 } else { Int.max_value() }
    if end == done {
      running.push(sorted[started])
      started += 1
      continue
    }

    for range in running { end = min(end, range.to.units) }
    pattern = Pattern.new(running, done + 1, end)
    if pattern.size > 0 {
      first_index = count
      count += pattern.size
      pieces.push(Piece { first_index, pattern })
    }

    running.retain(range => range.to.units > end)
    done = end
  }

  only_range = if ranges is [only] { some(only) } else { none }
  Axis { pieces: Frozen.of(pieces), count, only_range }
}

pub fn Axis.size(self) -> Int { @count }

pub fn Axis.at(self, index: Int) -> Amount {
  require 0 <= index < @size()

  if @only_range is some(range) { range.at(index) } else { @search(index) }
}

fn Axis.search(self, index: Int) -> Amount {
  require 0 <= index < @size()

  piece = @pieces[@pieces.partition_point(piece => piece.first_index <= index) - 1]
  Amount.units(piece.pattern.at(index - piece.first_index))
}
