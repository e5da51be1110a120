import ./samples { grid_of, ranges_of }

fn range(text: Str) -> Range { Range.read(text) else panic("that's a range") }

fn values(text: Str) -> Text {
  List.filled_by(range(text).size(), i => as_text(range(text).at(i))).join(" ")
}

expect values("120") == "120"
expect values("0.1:0.3:0.1") == "0.1 0.2 0.3"
expect values("100:125:10") == "100 110 120"
expect values("5:6:100") == "5"

test "a range that's empty, endless or not above zero is refused" {
  expect Range.read(each("", "0", "-5", "x", "1:2", "2:1:1", "1:2:0", "1:2:-1", "1:2:3:4")) is none
  expect Range.read(each("0:10:1", "1:2:0.0001", "nan", "1:inf:1", "99999999999999999999")) is none
}

test "a range reads back as it's printed" (any_range: Range) {
  expect Range.read("{any_range}") == any_range
}

test "points run from the highest feed and the lowest speed" {
  grid = grid_of(each("90:100.5:10.5", "100.5 90"), each("700:900:100", "800 700:900:200 900"))
  settings = List.filled_by(grid.size, i => grid.point(i).setting())
  expect settings.map(each_one => each_one.feed_tph) == [100.5, 100.5, 100.5, 90.0, 90.0, 90.0]
  expect settings.map(each_one => each_one.speed_rpm) == [700.0, 800.0, 900.0, 700.0, 800.0, 900.0]
}

test "a grid that can't be numbered is refused" {
  huge = range("0.001:9000000000000000:0.001")
  expect Grid.new([huge], [each(huge, range("1"))]) is none
}

test "it's the number of different settings that has to be countable" {
  // Each of these has 2^55 values.
  (odd, even) = ("0.001:72057594037927.936:0.002", "0.002:72057594037927.936:0.002")
  expect grid_of("{odd} {even} {odd} 95", "1000 1000").size == 1 << 56
  expect Grid.new(ranges_of("{odd} {even} 72057594037927.937"), ranges_of("1000")) is none
  expect Grid.new(ranges_of("95"), ranges_of("{odd} {even} 72057594037927.937")) is none
}

test "huge ranges are refused without being merged" {
  never_repeating = ranges_of("1:9000000000:0.997 1:9000000000:1.009 1:9000000000:1000.003")
  expect Grid.new(never_repeating, never_repeating) is none
}
