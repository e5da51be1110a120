// The values that some ranges have between two points, where none of them starts or ends.
//
// Their steps fall in a pattern that repeats, so only its first period is stored. That's one number
// for a single range, however long it is. Everything here is in thousandths.
import ./grid { Range }

// Its values are start + n * period + offset, up to and including its end. There may be none.
pub type Pattern {
  pub readonly start: Int,
  pub readonly end: Int,
  period: Int,
  offsets: List<Int>,
  pub readonly size: Int,
}

pub fn Pattern.new(ranges: [Range], start: Int, end: Int) -> Pattern {
  require 0 < start <= end
  require ranges.all(range => range.from.units <= start and end <= range.to.units)

  length = end - start + 1
  needed = without_covered(ranges)
  period = common_period(needed, length)
  offsets = offsets_of(needed, start, period)
  in_last_period = offsets.partition_point(offset => offset < length % period)
  size = length / period * offsets.size + in_last_period
  Pattern { start, end, period, offsets, size }
}

// A range whose steps all land on the finest one's adds no value, and would only lengthen the
// period.
fn without_covered(ranges: [Range]) -> List<Range> {
  finest = ranges.min_by(range => range.step.units) else return []
  [finest] + ranges.filter(range => {
    range.step.units % finest.step.units != 0 or distance_to_step(finest, range.from.units) != 0
  })
}

// Returns the least common multiple of the steps, or the length if that's less.
fn common_period(ranges: [Range], length: Int) -> Int {
  var period = 1
  for range in ranges {
    factor = range.step.units / period.gcd(range.step.units)
    if factor > length / period { return length }
    period *= factor
  }

  period
}

// Returns how far each value in the first period is from its start, in order and without repeats.
fn offsets_of(ranges: [Range], start: Int, period: Int) -> List<Int> {
  var offsets = List<Int>(), offset = 0
  while offset < period {
    var gap = period - offset
    for range in ranges { gap = min(gap, distance_to_step(range, start + offset)) }
    if gap == 0 { offsets.push(offset) }
    offset += max(gap, 1)
  }

  offsets
}

// Returns 0 if the value is on one of the range's steps, or else how far up the next one is.
fn distance_to_step(range: Range, value: Int) -> Int {
  (range.from.units - value).floor_mod(range.step.units)
}

pub inline fn Pattern.at(self, index: Int) -> Int {
  require 0 <= index < @size

  // Where a range is alone, this saves a division for each value.
  if @offsets.size == 1 { return @start + index * @period + @offsets[0] }
  @start + index / @offsets.size * @period + @offsets[index % @offsets.size]
}
