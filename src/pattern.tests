import ./grid { Amount }
import ./samples { ranges_of }

fn Pattern.values(self) -> List<Int> { List.filled_by(@size, index => @at(index)) }

test "ranges that interleave are merged, and a value that they share comes once" {
  pattern = Pattern.new(ranges_of("1:20:2 1:20:3"), 2000, 15_000)
  expect pattern.values() == [3000, 4000, 5000, 7000, 9000, 10_000, 11_000, 13_000, 15_000]
}

test "there may be no value between two points" {
  expect Pattern.new(ranges_of(each("", "1:20:10", "1:20:10 1.5:20:15")), 2000, 10_999).size == 0
}

test "only one period is stored, however long the ranges are" {
  pattern = Pattern.new(ranges_of("1:9000000000:0.002 1:9000000000:0.003"), 1000, 6_000_000_999)
  expect pattern.offsets == [0, 2, 3, 4] and pattern.size == 4_000_000_000
  expect pattern.at(pattern.size - 1) == 6_000_000_998
}

test "a coarse range that lies on a fine one doesn't lengthen the period" {
  pattern = Pattern.new(ranges_of("700:1500:50 600:1600:0.002 600.1:1600:7"), 700_000, 1_500_000)
  expect pattern.offsets == [0] and pattern.period == 2
}

test "steps can have a common multiple that's too large for a number" {
  ranges = ranges_of(
    "0.001:9223372036854775.807:4000000000000000 1:9223372036854775.807:9000000000000000.001"
  )
  expect Pattern.new(ranges, 1000, Int.max_value()).values()
    == [1000, 4_000_000_000_000_000_001, 8_000_000_000_000_000_001, 9_000_000_000_000_001_001]
}

type Small = Int where 1 <= it <= 12

test "it has just the values that are on some range's step" (
  drawn: List<(Small, Small)>,
  extra: u8,
) {
  ranges = drawn.first_items(4).map(((from, step)) => {
    Range { from: Amount.units(from), to: Amount.units(300), step: Amount.units(step) }
  })

  end = 12 + Int(extra)
  var expected = List<Int>()
  for value in 12..=end {
    if ranges.any(range => (value - range.from.units) % range.step.units == 0) {
      expected.push(value)
    }
  }

  expect Pattern.new(ranges, 12, end).values() == expected
}
