// Why one period stands for them all, and why a pattern's indexes give each of its values in turn.
part of pattern

pub spec fn all_span(ranges: [Range], start: Int, end: Int) -> Bool {
  every range in ranges { range.from.units <= start and end <= range.to.units }
}

// The range would have the value if it went on both ways.
spec fn is_on_step(range: Range, value: Int) -> Bool {
  (value - range.from.units) % range.step.units == 0
}

spec fn any_on_step(ranges: [Range], value: Int) -> Bool {
  any range in ranges { is_on_step(range, value) }
}

proof fn multiple_is_divisible(n: Int, factor: Int, divisor: Int) {
  require divisor >= 1, n % divisor == 0
  claim (n * factor) % divisor == 0
}

proof fn is_common_multiple(a: Int, b: Int, divisor: Int) {
  require a >= 1, b >= 1, divisor >= 1, a % divisor == 0, b % divisor == 0
  claim b / divisor >= 1 and (a * (b / divisor)) % b == 0
}

proof fn repeats(ranges: [Range], start: Int, period: Int, value: Int) {
  require period >= 1, start <= value
  require value - start < period or every range in ranges { period % range.step.units == 0 }

  spec early = start + (value - start) % period
  claim any_on_step(ranges, value) == any_on_step(ranges, early)
}

spec fn are_offsets(offsets: [Int], period: Int) -> Bool {
  (every offset in offsets { 0 <= offset < period }) and every j in 0..offsets.size {
    every i in 0..j { offsets[i] < offsets[j] }
  }
}

// How far a value is from the start, if the pattern went on.
spec fn distance_at(offsets: [Int], period: Int, index: Int) -> Int {
  if offsets.is_empty() or index < 0 { return 0 }
  index / offsets.size * period + offsets[index % offsets.size]
}

// An index is below the size just if its value is within the length.
spec fn is_size(size: Int, offsets: [Int], period: Int, length: Int) -> Bool {
  if offsets.is_empty() { return size == 0 }
  size >= 0
    and distance_at(offsets, period, size) >= length
    and (size == 0 or distance_at(offsets, period, size - 1) < length)
}

pub spec fn Pattern.value_at(self, index: Int) -> Int {
  @start + distance_at(@offsets, @period, index)
}

pub proof fn values_rise(pattern: Pattern, i: Int, j: Int) {
  require 0 <= i < j < pattern.size
  claim pattern.value_at(i) < pattern.value_at(j)
}

pub proof fn has_own_values(pattern: Pattern, index: Int) {
  require 0 <= index < pattern.size
  claim pattern.has(pattern.value_at(index))
}

pub spec fn Pattern.index_of(self, value: Int) -> Int {
  (value - @start) / @period * @offsets.size + (@offsets.find((value - @start) % @period) else 0)
}

pub proof fn numbers_every_value(pattern: Pattern, value: Int) {
  require pattern.has(value)

  spec index = pattern.index_of(value)
  claim 0 <= index < pattern.size and pattern.value_at(index) == value
}
