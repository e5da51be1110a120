// Why one period stands for them all, and why a pattern's indexes give each of its values in turn.
part of pattern

pub spec fn all_span(ranges: [Range], start: Int, end: Int) -> Bool {
  every range in ranges { range.from.units <= start and end <= range.to.units }
}

// The range would have the value if it went on both ways.
spec fn is_on_step(range: Range, value: Int) -> Bool {
  (value - range.from.units) % range.step.units == 0
}

spec fn any_on_step(ranges: [Range], value: Int) -> Bool {
  any range in ranges { is_on_step(range, value) }
}

proof fn multiple_is_divisible(n: Int, factor: Int, divisor: Int) {
  require divisor >= 1, n % divisor == 0
  claim (n * factor) % divisor == 0

  prove n * factor == (n / divisor * factor) * divisor
}

proof fn sum_is_divisible(a: Int, b: Int, divisor: Int) {
  require divisor >= 1, b % divisor == 0
  claim ((a + b) % divisor == 0) == (a % divisor == 0)
}

proof fn is_common_multiple(a: Int, b: Int, divisor: Int) {
  require a >= 1, b >= 1, divisor >= 1, a % divisor == 0, b % divisor == 0
  claim b / divisor >= 1 and (a * (b / divisor)) % b == 0

  prove a * (b / divisor) == a / divisor * b
}

proof fn covering_has_steps(fine: Range, coarse: Range, value: Int) {
  require covers(fine, coarse), is_on_step(coarse, value)
  claim is_on_step(fine, value)

  spec distance = value - coarse.from.units
  multiple_is_divisible(coarse.step.units, distance / coarse.step.units, fine.step.units)
  sum_is_divisible(coarse.from.units - fine.from.units, distance, fine.step.units)
}

proof fn repeats(ranges: [Range], start: Int, period: Int, value: Int) {
  require period >= 1, start <= value
  require value - start < period or every range in ranges { period % range.step.units == 0 }

  spec early = start + (value - start) % period
  claim any_on_step(ranges, value) == any_on_step(ranges, early)

  if value - start >= period {
    spec turns = (value - start) / period
    prove every range in ranges { is_on_step(range, value) == is_on_step(range, early) } by {
      multiple_is_divisible(period, turns, range.step.units)
      sum_is_divisible(early - range.from.units, period * turns, range.step.units)
    }
  }
}

spec fn are_offsets(offsets: [Int], period: Int) -> Bool {
  (every offset in offsets { 0 <= offset < period }) and every j in 0..offsets.size {
    every i in 0..j { offsets[i] < offsets[j] }
  }
}

// How far a value is from the start, if the pattern went on.
spec fn distance_at(offsets: [Int], period: Int, index: Int) -> Int {
  if offsets.is_empty() or index < 0 { return 0 }
  index / offsets.size * period + offsets[index % offsets.size]
}

// An index is below the size just if its value is within the length.
spec fn is_size(size: Int, offsets: [Int], period: Int, length: Int) -> Bool {
  if offsets.is_empty() { return size == 0 }
  size >= 0
    and distance_at(offsets, period, size) >= length
    and (size == 0 or distance_at(offsets, period, size - 1) < length)
}

proof fn size_is_right(offsets: [Int], period: Int, length: Int, rest: Int) {
  require period >= 1, length >= 1, are_offsets(offsets, period), 0 <= rest <= offsets.size
  require rest == 0 or offsets[rest - 1] < length % period
  require rest == offsets.size or offsets[rest] >= length % period

  spec turns = length / period
  claim is_size(turns * offsets.size + rest, offsets, period, length)

  if not offsets.is_empty() {
    if rest < offsets.size {
      index_splits(turns, rest, offsets.size)
    } else {
      index_splits(turns + 1, 0, offsets.size)
    }

    if rest > 0 {
      index_splits(turns, rest - 1, offsets.size)
    } else if turns > 0 {
      index_splits(turns - 1, offsets.size - 1, offsets.size)
    }
  }
}

proof fn distances_rise(offsets: [Int], period: Int, i: Int, j: Int) {
  require are_offsets(offsets, period), not offsets.is_empty(), 0 <= i < j
  claim distance_at(offsets, period, i) < distance_at(offsets, period, j)

  if i / offsets.size < j / offsets.size {
    mul_monotonic(i / offsets.size + 1, j / offsets.size, period)
  }
}

pub spec fn Pattern.value_at(self, index: Int) -> Int {
  @start + distance_at(@offsets, @period, index)
}

pub proof fn values_rise(pattern: Pattern, i: Int, j: Int) {
  require 0 <= i < j < pattern.size
  claim pattern.value_at(i) < pattern.value_at(j)

  distances_rise(pattern.offsets, pattern.period, i, j)
}

pub proof fn has_own_values(pattern: Pattern, index: Int) {
  require 0 <= index < pattern.size
  claim pattern.has(pattern.value_at(index))

  if index < pattern.size - 1 { values_rise(pattern, index, pattern.size - 1) }
  spec count = pattern.offsets.size
  index_splits(index / count, pattern.offsets[index % count], pattern.period)
}

pub spec fn Pattern.index_of(self, value: Int) -> Int {
  (value - @start) / @period * @offsets.size + (@offsets.find((value - @start) % @period) else 0)
}

pub proof fn numbers_every_value(pattern: Pattern, value: Int) {
  require pattern.has(value)

  spec index = pattern.index_of(value)
  claim 0 <= index < pattern.size and pattern.value_at(index) == value

  spec distance = value - pattern.start
  spec place = pattern.offsets.find(distance % pattern.period) else 0
  index_splits(distance / pattern.period, place, pattern.offsets.size)
  prove pattern.value_at(index) == value
  if index > pattern.size {
    distances_rise(pattern.offsets, pattern.period, pattern.size, index)
  }
}
