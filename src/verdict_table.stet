// Lists every setting under its verdict, in a table with a row for each feed rate.
import ./axis { Axis }
import ./grid { Grid, as_text }
import ./standing { Standing }
import ./standings { Standings }

const heading = "Separator speeds in rpm, by how they end. The overloaded ones choke the mill.\n"
const column_gap = 2
const piece_bytes = 16 * 1024

table Column | title: Str {
  holds      | "holds"
  fragile    | "fragile"
  off_target | "off target"
  overloaded | "overloaded"
  unresolved | "unresolved"
}

fn column_of(standing: Standing) -> Column {
  match standing.as_fitted {
    :on_target => if standing.holds() { :holds } else { :fragile }
    :off_target => :off_target
    :overloaded => :overloaded
    :unresolved => :unresolved
  }
}

// Writes the table in pieces. A fine grid's table is the largest thing in the program, so its lines
// are made twice, first to measure the columns, and aren't kept.
pub fn write<E>(grid: Grid, standings: Standings, has_drift: Bool, add: fn(Str) fails E) {
  require standings.size() == grid.size

  var widths = List.filled(1 + Column.all.size, 0)
  each_line(
    grid,
    standings,
    has_drift,
    cells => for i, cell in cells { widths[i] = max(widths[i], cell.size) },
  )

  var piece: Text = heading
  each_line(grid, standings, has_drift, cells => {
    if piece.size >= piece_bytes {
      add(piece)
      piece.clear()
    }

    last = cells.size - 1
    for i, cell in cells[..last] { piece.add(cell.pad_end(widths[i] + column_gap)) }
    piece.add("{cells[last]}\n")
  })

  add(piece)
}

// The cells have ranges of speeds, and neighboring feed rates that fare alike share a line.
fn each_line<E>(grid: Grid, standings: Standings, has_drift: Bool, handle: fn([Text]) fails E) {
  // Without drift, every setting that's on target holds.
  shown = Column.all.filter(column => has_drift or column is not :fragile)
  titles = shown.map(column => if column is :holds and not has_drift {
    "on target"
  } else {
    "{column.title}"
  })

  handle(["feed t/h"] + titles)

  var first = 0
  while first < grid.feeds.size() {
    own = row_of(grid, standings, first)
    end = end_of_rows_like(own, grid, standings, first)
    feeds = span(grid.feed_of_row(end - 1), grid.feed_of_row(first))
    handle([feeds] + shown.map(column => speeds_in(column, grid.speeds, own)))
    first = end
  }
}

// Neighboring speeds of one feed rate that go in the same column, even if their standings differ.
data Stretch { start: Int, end: Int, column: Column }

fn row_of(grid: Grid, standings: Standings, row: Int) -> List<Stretch> {
  width = grid.speeds.size()
  var stretches = List<Stretch>(), start = 0
  for run in standings.runs[standings.find_run(row * width)..] {
    (end, column) = (min(run.end - row * width, width), column_of(run.standing))
    if stretches.last()?.column == column {
      stretches[stretches.size - 1].end = end
    } else {
      stretches.push(Stretch { start, end, column })
    }

    if end == width { break }
    start = end
  }

  stretches
}

// Returns the first row after this one that differs from it, or else the number of rows.
fn end_of_rows_like(own: [Stretch], grid: Grid, standings: Standings, row: Int) -> Int {
  width = grid.speeds.size()
  var end = row + 1
  while end < grid.feeds.size() and row_of(grid, standings, end) == own {
    end += 1

    // The rows that one run covers are all alike.
    if own.size == 1 {
      end = max(end, standings.runs[standings.find_run((end - 1) * width)].end / width)
    }
  }

  end
}

fn speeds_in(wanted: Column, speeds: Axis, row: [Stretch]) -> Text {
  var spans = List<Text>()
  for stretch in row {
    if stretch.column == wanted {
      spans.push(span(speeds.at(stretch.start), speeds.at(stretch.end - 1)))
    }
  }

  if spans.is_empty() { "-" } else { spans.join(",") }
}

fn span(low: grid.Amount, high: grid.Amount) -> Text {
  if low == high { as_text(low) } else { "{as_text(low)}-{as_text(high)}" }
}
