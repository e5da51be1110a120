import unicode
import ./samples { grid_of, standings_of, without_drift }
import ./targets { Verdict }

// Returns the table without its heading.
fn format(grid: Grid, all: Standings, has_drift: Bool = false) -> Text {
  var whole = ""
  write(grid, all, has_drift, piece => whole.add(piece))
  expect whole.starts_with(heading)
  whole.trim_prefix(heading)
}

// The cells of each line below the titles.
fn rows_in(printed: Str) -> List<List<Text>> {
  printed.lines()[1..].map(line => line.words().map(cell => "{cell}"))
}

test "it joins runs of speeds, and feed rates that fare alike" {
  choked: List<Verdict> = [:off_target, :overloaded, :overloaded, :overloaded]
  mixed: List<Verdict> = [:off_target, :on_target, :unresolved, :off_target]
  all = without_drift(choked + choked + mixed)
  expect format(grid_of("99.5:100.5:0.5", "700:1000:100"), all).lines() == [
    "feed t/h   on target  off target  overloaded  unresolved",
    "100-100.5  -          700         800-1000    -",
    "99.5       800        700,1000    -           900",
  ]
}

test "a run that covers whole rows joins just those" {
  all = without_drift(List.filled(7, Verdict.overloaded) + List.filled(5, Verdict.on_target))
  expect format(grid_of("1:6:1", "1:2:1"), all).lines()[1..] == [
    "4-6       -          -           1-2         -",
    "3         2          -           1           -",
    "1-2       1-2        -           -           -",
  ]
}

test "a table of several pieces has every line, lined up as the report's other tables are" {
  all = without_drift(List.filled_by(3 * 1200, i => Verdict.all[i % 4]))
  whole = format(grid_of("1:1200:1", "1000.125:1000.375:0.125"), all)
  expect whole.size > 2 * piece_bytes and whole.lines().size == 1 + 1200

  titles: List<Text> = ["feed t/h", "on target", "off target", "overloaded", "unresolved"]
  expect whole == unicode.format_table([titles] + rows_in(whole), [])
}

// Returns the whole numbers that a cell such as "1-3,5" lists.
fn numbers_in(cell: Str) -> List<Int> {
  var numbers = List<Int>()
  if cell == "-" { return numbers }
  for part in cell.split(',') {
    ends = part.split('-').map(end => end.to_int() else panic("that's a number"))
    for number in ends[0]..=ends[ends.size - 1] { numbers.push(number) }
  }

  numbers
}

// Returns the column that lists each setting, in the grid's order, and expects just one to list it.
// The feed rates and the speeds count up from 1.
fn read_back(printed: Str, feeds: Int, speeds: Int) -> List<Int> {
  var listed = List.filled(feeds * speeds, List<Int>())
  for cells in rows_in(printed) {
    for feed in numbers_in(cells[0]) {
      for column, cell in cells[1..] {
        for speed in numbers_in(cell) { listed[(feeds - feed) * speeds + speed - 1].push(column) }
      }
    }
  }

  expect listed.all(columns => columns.size == 1)
  listed.map(columns => columns[0])
}

// Rows are drawn from just three patterns, so that neighbors are often alike.
test "read back, the table has each setting exactly once, under its own verdict" (
  patterns: [[Verdict; 5]; 3],
  choices: [u8; 6],
) {
  verdicts = choices.flat_map(choice => copy patterns[Int(choice % 3)][..])
  printed = format(grid_of("1:6:1", "1:5:1"), without_drift(verdicts))
  by_column = [Verdict.on_target, :off_target, :overloaded, :unresolved]
  expect read_back(printed, feeds: 6, speeds: 5).map(column => by_column[column]) == verdicts
}

test "under drift, speeds and feed rates are joined whatever makes them fragile or off target" {
  (holds, off) = (Standing(:on_target), Standing(:off_target))
  (misses, chokes) = (holds.after(:off_target), holds.after(:overloaded))
  all = standings_of(
    List.filled(7, off.after(:overloaded))
      + List.filled(8, off)
      + [misses, holds.after(:unresolved), chokes]
      + [chokes, chokes, chokes]
      + [misses, holds, chokes]
  )

  expect format(grid_of("1:8:1", "1:3:1"), all, has_drift: true).lines() == [
    "feed t/h  holds  fragile  off target  overloaded  unresolved",
    "4-8       -      -        1-3         -           -",
    "2-3       -      1-3      -           -           -",
    "1         2      1,3      -           -           -",
  ]
}

test "read back under drift, each setting is listed once, and no two neighboring lines are alike" (
  patterns: [[Standing; 3]; 3],
  choices: [u8; 6],
) {
  all = choices.flat_map(choice => copy patterns[Int(choice % 3)][..])
  printed = format(grid_of("1:6:1", "1:3:1"), standings_of(all), has_drift: true)
  rows = rows_in(printed)
  expect every i in 1..rows.size { rows[i][1..] != rows[i - 1][1..] }

  by_column = [Verdict.on_target, :on_target, :off_target, :overloaded, :unresolved]
  for index, column in read_back(printed, feeds: 6, speeds: 3) {
    expect all[index].as_fitted == by_column[column] and all[index].holds() == (column == 0)
  }
}
