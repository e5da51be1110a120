// Lists every setting under its verdict, in a table with a row for each feed rate.
import ./grid { Grid, Range, as_text }
import ./targets { Verdict }
import ./standings { Standings, start_of }

const column_gap = 2
const piece_bytes = 16 * 1024

table Column | verdict: Verdict | title: Str {
  on_target  | :on_target       | "on target"
  off_target | :off_target      | "off target"
  overloaded | :overloaded      | "overloaded"
  unresolved | :unresolved      | "unresolved"
}

// Writes the table in pieces. A fine grid's table is the largest thing in the program, so its lines
// are made twice, first to measure the columns, and aren't kept.
pub fn write<E>(grid: Grid, standings: Standings, add: fn(Str) fails E) {
  require standings.size() == grid.size

  var widths = List.filled(1 + Column.all.size, 0)
  each_line(
    grid,
    standings,
    cells => for i, cell in cells { widths[i] = max(widths[i], cell.size) },
  )

  var piece = ""
  each_line(grid, standings, cells => {
    if piece.size >= piece_bytes {
      add(piece)
      piece.clear()
    }

    last = cells.size - 1
    for i, cell in cells[..last] { piece.add(cell.pad_end(widths[i] + column_gap)) }
    piece.add("{cells[last]}\n")
  })

  add(piece)
}

// The cells have ranges of speeds, and neighboring feed rates that fare alike share a line.
fn each_line<E>(grid: Grid, standings: Standings, handle: fn([Text]) fails E) {
  handle(["feed t/h"] + Column.all.map(column => "{column.title}"))
  var first = 0
  while first < grid.feeds.size() {
    own = row_of(grid, standings, first)
    end = end_of_rows_like(own, grid, standings, first)
    feeds = span(grid.feed_of_row(end - 1), grid.feed_of_row(first))
    handle([feeds] + Column.all.map(column => speeds_with(column.verdict, grid.speeds, own)))
    first = end
  }
}

fn row_of(grid: Grid, standings: Standings, row: Int) -> Standings {
  columns = grid.speeds.size()
  standings.part(row * columns, (row + 1) * columns)
}

// Returns the first row after this one that differs from it, or else the number of rows.
fn end_of_rows_like(own: Standings, grid: Grid, standings: Standings, row: Int) -> Int {
  columns = grid.speeds.size()
  if own.runs.size == 1 {
    return standings.runs[standings.find_run(row * columns)].end / columns
  }

  var end = row + 1
  while end < grid.feeds.size() and row_of(grid, standings, end) == own { end += 1 }
  end
}

fn speeds_with(wanted: Verdict, speeds: Range, row: Standings) -> Text {
  var spans = List<Text>()
  for i, run in row.runs {
    if run.standing.as_fitted == wanted {
      spans.push(span(speeds.at(start_of(row.runs, i)), speeds.at(run.end - 1)))
    }
  }

  if spans.is_empty() { "-" } else { spans.join(",") }
}

fn span(low: grid.Amount, high: grid.Amount) -> Text {
  if low == high { as_text(low) } else { "{as_text(low)}-{as_text(high)}" }
}
