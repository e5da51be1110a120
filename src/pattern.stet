// The values that some ranges have between two points, where none of them starts or ends.
//
// Their steps fall in a pattern that repeats, so only its first period is stored. That's one number
// for a single range, however long it is. Everything here is in thousandths.
part proofs/pattern

import ./grid { Range, any_has }

// Its values are start + n * period + offset, up to and including its end. There may be none.
pub type Pattern {
  pub readonly start: Int,
  pub readonly end: Int,
  period: Int,
  offsets: List<Int>,
  pub readonly size: Int,
}
  claim 0 < @start <= @end and @period >= 1 and are_offsets(@offsets, @period)
  claim is_size(@size, @offsets, @period, @end - @start + 1)

pub spec fn Pattern.has(self, value: Int) -> Bool {
  @start <= value <= @end and @offsets.has((value - @start) % @period)
}

pub fn Pattern.new(ranges: [Range], start: Int, end: Int) -> Pattern {
  require 0 < start <= end
  proved require all_span(ranges, start, end)
  claim result.start == start and result.end == end
  claim every value in start..=end { result.has(value) == any_has(ranges, value) }

  length = end - start + 1
  needed = without_covered(ranges)
  period = common_period(needed, length)
  offsets = offsets_of(needed, start, period)
  in_last_period = offsets.partition_point(offset => offset < length % period)
  size = length / period * offsets.size + in_last_period
  prove every value in start..=end {
    offsets.has((value - start) % period) == any_has(ranges, value)
  } by {
    repeats(needed, start, period, value)
  }

  Pattern { start, end, period, offsets, size }
}

// A range whose steps all land on the finest one's adds no value, and would only lengthen the
// period.
fn without_covered(ranges: [Range]) -> List<Range> {
  claim every range in result { ranges.has(range) }
  claim every value: Int { any_on_step(result, value) == any_on_step(ranges, value) }

  finest = ranges.min_by(range => range.step.units) else return []
  [finest] + ranges.filter(range => not covers(finest, range))
}

fn covers(fine: Range, coarse: Range) -> Bool {
  coarse.step.units % fine.step.units == 0
    and (coarse.from.units - fine.from.units) % fine.step.units == 0
}

// Returns the least common multiple of the steps, or the length if that's less.
fn common_period(ranges: [Range], length: Int) -> Int {
  require length >= 1
  claim result >= 1
  claim result == length or every range in ranges { result % range.step.units == 0 }

  var period = 1
  for i, range in ranges {
    invariant period >= 1 and every j in 0..i { period % ranges[j].step.units == 0 }

    factor = range.step.units / period.gcd(range.step.units)
    if factor > length / period { return length }
    proof is_common_multiple(period, range.step.units, period.gcd(range.step.units))
    prove every j in 0..i { (period * factor) % ranges[j].step.units == 0 } by {
      multiple_is_divisible(period, factor, ranges[j].step.units)
    }

    period *= factor
  }

  period
}

// Returns how far each value in the first period is from its start, in order and without repeats.
fn offsets_of(ranges: [Range], start: Int, period: Int) -> List<Int> {
  claim are_offsets(result, period)
  claim every k in 0..period { result.has(k) == any_on_step(ranges, start + k) }

  var offsets = List<Int>(), offset = 0
  while offset < period {
    gap = distance_to_any(ranges, start + offset, period - offset)
    if gap == 0 { offsets.push(offset) }
    offset += max(gap, 1)
  }

  offsets
}

// Returns how far up the next step of any range is, or else the limit.
fn distance_to_any(ranges: [Range], value: Int, limit: Int) -> Int {
  require limit >= 1
  claim 0 <= result <= limit and (result == 0) == any_on_step(ranges, value)
  claim every skipped in value..value + result { not any_on_step(ranges, skipped) }

  var least = limit
  for range in ranges { least = min(least, distance_to_step(range, value)) }

  least
}

// Returns 0 if the value is on one of the range's steps, or else how far up the next one is.
fn distance_to_step(range: Range, value: Int) -> Int {
  claim result >= 0 and (result == 0) == is_on_step(range, value)
  claim every skipped in value..value + result { not is_on_step(range, skipped) }

  (range.from.units - value).floor_mod(range.step.units)
}

pub inline fn Pattern.at(self, index: Int) -> Int {
  require 0 <= index < @size
  claim result == @value_at(index)

  // Where a range is alone, this saves a division for each value.
  if @offsets.size == 1 { return @start + index * @period + @offsets[0] }
  @start + index / @offsets.size * @period + @offsets[index % @offsets.size]
}
