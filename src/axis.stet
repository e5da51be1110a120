// One side of the grid: the values of any number of ranges, rising, and each of them once.
//
// The ranges are cut wherever one starts or ends, which leaves a pattern between each two cuts. So
// a value can be found by its index without listing them all.
part proofs/axis

import ./grid { Amount, Range, any_has, as_float }
import ./pattern { Pattern, has_own_values, numbers_every_value, values_rise }

// A pattern, and how many values come before it.
data Piece { first_index: Int, pattern: Pattern }

fn Piece.has_index(self, index: Int) -> Bool { 0 <= index - @first_index < @pattern.size }

inline fn Piece.at(self, index: Int) -> Amount { Amount.units(@pattern.at(index - @first_index)) }

pub type Axis {
  pieces: Frozen<List<Piece>>,  // shared, since a job is copied for each tile and condition
  count: Int,
}
  claim @count >= 1 and are_in_order(@pieces.value, @count)

// The value is in thousandths.
pub spec fn Axis.has(self, value: Int) -> Bool { in_pieces(@pieces.value, value) }

pub fn Axis.new(ranges: [Range]) -> Axis {
  require ranges.size >= 1
  claim every value: Int { result.has(value) == any_has(ranges, value) }

  sorted = ranges.sorted_by(range => range.from.units)
  var pieces = List<Piece>(), count = 0

  // The values up to `done` have their pieces. The running ranges have started, and go past it.
  var done = 0, started = 0, running = List<Range>()
  while started < sorted.size or not running.is_empty() {
    invariant done >= 0 and 0 <= started <= sorted.size
    invariant are_in_order(pieces, count) and every piece in pieces { piece.pattern.end <= done }
    invariant every range in sorted[started..] { done < range.from.units }
    invariant every value: Int {
      in_pieces(pieces, value) == (value <= done and any_has(sorted, value))
    }

    invariant every value: Int {
      if value > done { any_has(running, value) == any_has(sorted[..started], value) }
    }

    var end = if started < sorted.size { sorted[started].from.units - 1 } else { Int.max_value() }
    if end == done {
      running.push(sorted[started])
      started += 1
      continue
    }

    for range in running { end = min(end, range.to.units) }
    pattern = Pattern.new(running, done + 1, end)
    if pattern.size > 0 {
      first_index = count
      count += pattern.size
      pieces.push(Piece { first_index, pattern })
    }

    running.retain(range => range.to.units > end)
    done = end
  }

  prove any_has(sorted, sorted[0].from.units)
  Axis { pieces: Frozen.of(pieces), count }
}

pub fn Axis.size(self) -> Int { @count }

pub fn Axis.at(self, index: Int) -> Amount {
  require 0 <= index < @size()
  claim result.units == @value_at(index)

  @piece_with(index).at(index)
}

// Returns the values at some indexes, as floats. It's quickest if they're neighbors, since those
// are nearly always in one piece.
pub inline fn Axis.floats_at(self, count: Int, index_of: fn(Int) -> Int) -> List<F64> {
  require count >= 1
  claim result.size == count
  claim every k in 0..count { identical(result[k], as_float(@at(index_of(k)))) }

  piece = @piece_with(index_of(0))
  if piece.has_index(index_of(count - 1)) {
    List.filled_by(count, k => as_float(piece.at(index_of(k))))
  } else {
    List.filled_by(count, k => as_float(@at(index_of(k))))
  }
}

fn Axis.piece_with(self, index: Int) -> read Piece {
  require 0 <= index < @size()
  claim result.has_index(index)
  claim every other in 0..@size() {
    if result.has_index(other) {
      @value_at(other) == result.pattern.value_at(other - result.first_index)
    }
  }

  @pieces[@pieces.partition_point(piece => piece.first_index <= index) - 1]
}
