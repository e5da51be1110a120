// Lists every setting under its verdict, in a table with a row for each feed rate.
import unicode
import ./grid { Grid, Range, as_text }
import ./targets { Verdict }

table Column | verdict: Verdict | title: Str {
  on_target  | :on_target       | "on target"
  off_target | :off_target      | "off target"
  overloaded | :overloaded      | "overloaded"
  unresolved | :unresolved      | "unresolved"
}

// The cells have ranges of speeds, and neighboring feed rates that fare alike share a row.
pub fn format(grid: Grid, verdicts: [Verdict]) -> Text {
  require verdicts.size == grid.size

  columns = grid.speeds.size()
  var rows: List<List<Text>> = [["feed t/h"] + Column.all.map(column => "{column.title}")]
  var first = 0
  for row in 0..grid.feeds.size() {
    end = (row + 1) * columns
    own = verdicts[end - columns..end]
    if end < verdicts.size and verdicts[end..end + columns] == own { continue }

    feeds = span(grid.feed_of_row(row), grid.feed_of_row(first))
    rows.push([feeds] + Column.all.map(column => speeds_with(column.verdict, grid.speeds, own)))
    first = row + 1
  }

  unicode.format_table(rows, [])
}

fn speeds_with(wanted: Verdict, speeds: Range, row: [Verdict]) -> Text {
  var spans = List<Text>(), first = 0
  for column, verdict in row {
    if row.get(column + 1) == verdict { continue }
    if verdict == wanted { spans.push(span(speeds.at(first), speeds.at(column))) }
    first = column + 1
  }

  if spans.is_empty() { "-" } else { spans.join(",") }
}

fn span(low: grid.Amount, high: grid.Amount) -> Text {
  if low == high { as_text(low) } else { "{as_text(low)}-{as_text(high)}" }
}
