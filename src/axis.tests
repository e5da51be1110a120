import ./grid { as_text }
import ./samples { ranges_of }

fn Axis.values(self) -> List<Amount> { List.filled_by(@size(), index => @at(index)) }

// A thorough run changes the texts, which can make a range far too long to list.
fn values(ranges: Str) -> Text {
  axis = Axis.new(ranges_of(ranges))
  if axis.size() > 1000 { "{axis.size()} values" } else { axis.values().map(as_text).join(" ") }
}

expect values("92 105 85") == "85 92 105"
expect values("1200:1300:50 1100:1190:50") == "1100 1150 1200 1250 1300"
expect values("85:100:5 92:94:1") == "85 90 92 93 94 95 100"
expect values("1:10:4 2:10:4") == "1 2 5 6 9 10"

test "a value that several ranges have comes once" {
  expect values("95 95.000 95:96:7") == "95"
  expect values("80:90:5 90:100:5") == "80 85 90 95 100"
  expect values("80:100:10 88:92:2 80:100:10") == "80 88 90 92 100"
}

test "the lowest and the highest amounts can be on one axis" {
  highest = "9223372036854775.807"
  expect values("{highest} 0.001 {highest}") == "0.001 {highest}"

  all = Axis.new(ranges_of("0.001:{highest}:0.002 0.002:{highest}:0.002"))
  expect all.size() == Int.max_value() and as_text(all.at(all.size() - 1)) == highest
}

test "long ranges take a piece between each two of their ends" {
  axis = Axis.new(ranges_of("1:9000000000:1 5000.5:7000000000:1"))
  expect axis.pieces.size == 3 and axis.size() == 9_000_000_000 + 6_999_995_000
}

// Each range is stepped through alone, and then they're all sorted together.
fn listed(ranges: [Range]) -> List<Amount> {
  var all = ranges.flat_map(range => List.filled_by(range.size(), index => range.at(index)))
  all.sort_by(amount => amount.units)
  all.dedup()
  all
}

data Drawn { from: Int where 1 <= it <= 60, length: u8, step: Int where 1 <= it <= 20 }

fn Drawn.range(self) -> Range {
  from = Amount.units(@from)
  Range { from, to: from + Amount.units(@length), step: Amount.units(@step) }
}

test "it has the values that a plain list would, in whatever order the ranges come" (
  first: Drawn,
  others: List<Drawn>,
) {
  ranges = [first.range()] + others.map(other => other.range())
  for count in 1..=min(ranges.size, 8) {
    expect Axis.new(ranges[..count]).values() == listed(ranges[..count])
    expect Axis.new(ranges[..count].reversed()).values() == listed(ranges[..count])
  }
}

test "neighbors are the same in one piece as across several, rising or falling" {
  axis = Axis.new(ranges_of("1:12:2 6:9:1.5 20.5"))
  all = axis.values().map(as_float)
  (start, count) = (each(0..5), each(1..=5))
  expect axis.floats_at(count, k => start + k) == all[start..start + count]
  expect axis.floats_at(count, k => start + count - 1 - k) == all[start..start + count].reversed()
}
