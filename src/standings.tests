import ./samples { list_of, standings_of }

test "it holds the standings that were added, with a run for each change" (all: List<Standing>) {
  packed = standings_of(all)
  expect list_of(packed) == all and packed.size() == all.size
  expect every index, standing in all { packed.at(index) == standing }

  var changes = copy all
  changes.dedup()
  expect packed.runs.map(run => run.standing) == changes
}

fn Standings.part(self, from: Int, to: Int) -> Standings {
  var part = Standings.new()
  part.add_part(self, from, to)
  part
}

test "cut anywhere and joined again, it's the same" (all: List<Standing>, a: u8, b: u8) {
  to = Int(a) % (all.size + 1)
  from = Int(b) % (to + 1)
  packed = standings_of(all)
  expect packed.part(from, to) == standings_of(all[from..to])

  var joined = packed.part(0, from)
  joined.add_part(packed, from, to)
  joined.append(packed.part(to, all.size))
  expect joined == packed
}

test "each setting takes in its own verdict in a condition" (pairs: List<(Standing, Standing)>) {
  (before, tried) =
    (standings_of(pairs.map(pair => pair.0)), standings_of(pairs.map(pair => pair.1)))
  expect before.after(tried) == standings_of(pairs.map(pair => pair.0.after(pair.1.as_fitted)))
  expect not before.are_final() or before.after(tried) == before
}

test "it finds the first few indexes of a standing" (
  all: List<Standing>,
  wanted: Standing,
  few: u8,
) {
  limit = Int(few) % (all.size + 1) + 1
  indexes = List.filled_by(all.size, index => Size(index)).filter(index => all[index] == wanted)
  expect standings_of(all).find_first(limit, found => found == wanted) == indexes.first_items(limit)
}

test "it finds a standing only at the end of one of the first rows" (
  all: List<Standing>,
  wanted: Standing,
) {
  packed = standings_of(all)
  for columns in 1..=4 {
    ends = List.filled_by(all.size / columns, row => all[(row + 1) * columns - 1])
    for rows in 0..=ends.size {
      expect packed.ends_a_row(columns, rows, found => found == wanted) == ends[..rows].has(wanted)
    }
  }
}
