// The settings to try: every feed rate of some ranges with every separator speed of some others.
import ./axis { Axis, gives_every_value, gives_only_its_values, rises, same_values_same_places }
import ./plant { Setting }

// Exact decimals, so that steps of 0.1 land on the end of their range.
pub type Amount = Decimal(3)

pub fn as_float(amount: Amount) -> F64 { F64(amount.units) / 1000.0 }
pub fn as_text(amount: Amount) -> Text { amount.text().without_trailing_zeros() }

pub data Range { from: Amount, to: Amount, step: Amount } where 0 < from <= to, step > 0

pub Range is Shown {
  fn text(self) -> Text { "{as_text(@from)}:{as_text(@to)}:{as_text(@step)}" }
}

pub Range is FromText {
  misfit = "must be a number or FROM:TO:STEP, rising, above 0 and to 3 decimals at most"

  fn read(text: Str) -> Range? {
    (from, to, step) = match text.split(':').list() {
      [only] => (try Amount.read(only), try Amount.read(only), Amount.units(1000))
      [a, b, c] => (try Amount.read(a), try Amount.read(b), try Amount.read(c))
      else => return none
    }

    if 0 < from <= to and step > 0 { Range { from, to, step } } else { none }
  }
}

pub fn Range.size(self) -> Int {
  // The last step is the highest that doesn't go past the end.
  claim result >= 1
  claim @from.units + (result - 1) * @step.units <= @to.units < @from.units + result * @step.units

  (@to.units - @from.units) / @step.units + 1
}

pub fn Range.at(self, index: Int) -> Amount {
  require 0 <= index < @size()
  claim result.units == @from.units + index * @step.units

  @from + @step * index
}

// The value, in thousandths, is a whole number of steps from the start, and isn't past the end.
pub spec fn Range.has(self, value: Int) -> Bool {
  @from.units <= value <= @to.units and (value - @from.units) % @step.units == 0
}

pub spec fn any_has(ranges: [Range], value: Int) -> Bool {
  any range in ranges { range.has(value) }
}

pub data Point { feed_tph: Amount, speed_rpm: Amount }

pub fn Point.setting(self) -> Setting {
  Setting { feed_tph: as_float(@feed_tph), speed_rpm: as_float(@speed_rpm) }
}

// More output is better. At the same output, a slower rotor takes less energy.
pub spec fn is_preferred(a: Point, b: Point) -> Bool {
  a.feed_tph > b.feed_tph or (a.feed_tph == b.feed_tph and a.speed_rpm < b.speed_rpm)
}

// The points are numbered from the most preferred to the least. So each row has one feed rate, the
// highest comes first, and the speed rises along a row.
pub type Grid { pub readonly feeds: Axis, pub readonly speeds: Axis, pub readonly size: Size }
  claim @size == @feeds.size() * @speeds.size()

pub spec fn Grid.is_of(self, feed_ranges: [Range], speed_ranges: [Range]) -> Bool {
  (every value: Int { @feeds.has(value) == any_has(feed_ranges, value) })
    and every value: Int { @speeds.has(value) == any_has(speed_ranges, value) }
}

// Returns none if there are too many points to number.
pub fn Grid.new(feed_ranges: [Range], speed_ranges: [Range]) -> Grid? {
  require feed_ranges.size >= 1, speed_ranges.size >= 1
  claim if result is some(grid) { grid.is_of(feed_ranges, speed_ranges) }

  // Huge ranges can be slow to merge, so don't start if two of them are too many by themselves.
  _ = try count_pairs(largest_size(feed_ranges), largest_size(speed_ranges))

  (feeds, speeds) = (Axis.new(feed_ranges), Axis.new(speed_ranges))
  size = try count_pairs(feeds.size(), speeds.size())
  Grid { feeds, speeds, size }
}

fn count_pairs(feeds: Int, speeds: Int) -> Size? { Size.of(try feeds.checked_mul(speeds)) }

fn largest_size(ranges: [Range]) -> Int {
  ranges.map(range => range.size()).max() else panic("there's always a range")
}

pub fn Grid.highest_feed(self) -> Amount { @feed_of_row(0) }
pub fn Grid.slowest_speed(self) -> Amount { @speeds.at(0) }
pub fn Grid.row_of(self, index: Int) -> Int { index / @speeds.size() }
pub fn Grid.feed_of_row(self, row: Int) -> Amount { @feeds.at(@feeds.size() - 1 - row) }

pub fn Grid.point(self, index: Int) -> Point {
  require 0 <= index < @size

  columns = @speeds.size()
  Point { feed_tph: @feed_of_row(index / columns), speed_rpm: @speeds.at(index % columns) }
}

// This also shows that no point has two numbers.
pub proof fn earlier_is_preferred(grid: Grid, earlier: Int, later: Int) {
  require 0 <= earlier < later < grid.size
  claim is_preferred(grid.point(earlier), grid.point(later))

  spec columns = grid.speeds.size()
  spec top = grid.feeds.size() - 1
  if earlier / columns == later / columns {
    rises(grid.speeds, earlier % columns, later % columns)
  } else {
    rises(grid.feeds, top - later / columns, top - earlier / columns)
  }
}

// No pair of a feed rate and a speed is left out.
pub proof fn has_every_pair(grid: Grid, feed: Int, speed: Int) {
  require 0 <= feed < grid.feeds.size(), 0 <= speed < grid.speeds.size()

  spec index = (grid.feeds.size() - 1 - feed) * grid.speeds.size() + speed
  claim 0 <= index < grid.size
  claim grid.point(index).feed_tph == grid.feeds.at(feed)
  claim grid.point(index).speed_rpm == grid.speeds.at(speed)
}

// Every step of every range of feed rates is tried with every step of every range of speeds.
pub proof fn tries_every_step(
  grid: Grid,
  feeds: [Range],
  speeds: [Range],
  feed: Range,
  speed: Range,
  i: Int,
  j: Int,
) {
  require grid.is_of(feeds, speeds), feeds.has(feed), speeds.has(speed)
  require 0 <= i < feed.size(), 0 <= j < speed.size()

  spec wanted = Point { feed_tph: feed.at(i), speed_rpm: speed.at(j) }
  claim any index in 0..grid.size { grid.point(index) == wanted }

  gives_every_value(grid.feeds, wanted.feed_tph.units)
  gives_every_value(grid.speeds, wanted.speed_rpm.units)
  has_every_pair(
    grid,
    grid.feeds.index_of(wanted.feed_tph.units),
    grid.speeds.index_of(wanted.speed_rpm.units),
  )
}

// Nothing else is tried, so a speed that was left out, say for its vibration, is never recommended.
pub proof fn tries_nothing_else(grid: Grid, feeds: [Range], speeds: [Range], index: Int) {
  require grid.is_of(feeds, speeds), 0 <= index < grid.size
  claim any_has(feeds, grid.point(index).feed_tph.units)
  claim any_has(speeds, grid.point(index).speed_rpm.units)

  // The feed rate is its row's, and the speed is its column's.
  gives_only_its_values(grid.feeds, grid.feeds.size() - 1 - index / grid.speeds.size())
  gives_only_its_values(grid.speeds, index % grid.speeds.size())
}

// The same ranges in another order give the same feed rate to each row, and speed to each column.
pub proof fn order_is_ignored(
  a: Grid,
  b: Grid,
  feeds: [Range],
  speeds: [Range],
  other_feeds: [Range],
  other_speeds: [Range],
) {
  require a.is_of(feeds, speeds), b.is_of(other_feeds, other_speeds)
  require is_permutation(feeds, other_feeds), is_permutation(speeds, other_speeds)
  claim a.feeds.size() == b.feeds.size() and a.speeds.size() == b.speeds.size()
  claim every index in 0..a.size { a.point(index) == b.point(index) }

  same_values_same_places(a.feeds, b.feeds)
  same_values_same_places(a.speeds, b.speeds)
}
