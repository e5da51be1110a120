// Lists every setting under its verdict, in a table with a row for each feed rate.
import unicode
import ./grid { Grid, Range, as_text }
import ./targets { Verdict }
import ./verdicts { Verdicts, start_of }

table Column | verdict: Verdict | title: Str {
  on_target  | :on_target       | "on target"
  off_target | :off_target      | "off target"
  overloaded | :overloaded      | "overloaded"
  unresolved | :unresolved      | "unresolved"
}

// The cells have ranges of speeds, and neighboring feed rates that fare alike share a row.
pub fn format(grid: Grid, verdicts: Verdicts) -> Text {
  require verdicts.size() == grid.size

  var rows: List<List<Text>> = [["feed t/h"] + Column.all.map(column => "{column.title}")]
  var first = 0
  while first < grid.feeds.size() {
    own = row_of(grid, verdicts, first)
    end = end_of_rows_like(own, grid, verdicts, first)
    feeds = span(grid.feed_of_row(end - 1), grid.feed_of_row(first))
    rows.push([feeds] + Column.all.map(column => speeds_with(column.verdict, grid.speeds, own)))
    first = end
  }

  unicode.format_table(rows, [])
}

fn row_of(grid: Grid, verdicts: Verdicts, row: Int) -> Verdicts {
  columns = grid.speeds.size()
  verdicts.part(row * columns, (row + 1) * columns)
}

// Returns the first row after this one that differs from it, or else the number of rows.
fn end_of_rows_like(own: Verdicts, grid: Grid, verdicts: Verdicts, row: Int) -> Int {
  columns = grid.speeds.size()
  if own.runs.size == 1 {
    return verdicts.runs[verdicts.find_run(row * columns)].end / columns
  }

  var end = row + 1
  while end < grid.feeds.size() and row_of(grid, verdicts, end) == own { end += 1 }
  end
}

fn speeds_with(wanted: Verdict, speeds: Range, row: Verdicts) -> Text {
  var spans = List<Text>()
  for i, run in row.runs {
    if run.verdict == wanted {
      spans.push(span(speeds.at(start_of(row.runs, i)), speeds.at(run.end - 1)))
    }
  }

  if spans.is_empty() { "-" } else { spans.join(",") }
}

fn span(low: grid.Amount, high: grid.Amount) -> Text {
  if low == high { as_text(low) } else { "{as_text(low)}-{as_text(high)}" }
}
