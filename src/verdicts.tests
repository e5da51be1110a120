import ./samples { list_of, verdicts_of }

test "it holds the verdicts that were added, with a run for each change" (all: List<Verdict>) {
  packed = verdicts_of(all)
  expect list_of(packed) == all and packed.size() == all.size

  var changes = copy all
  changes.dedup()
  expect packed.runs.map(run => run.verdict) == changes
}

test "cut anywhere and joined again, it's the same" (all: List<Verdict>, a: u8, b: u8) {
  to = Int(a) % (all.size + 1)
  from = Int(b) % (to + 1)
  packed = verdicts_of(all)
  expect packed.part(from, to) == verdicts_of(all[from..to])

  var joined = packed.part(0, from)
  joined.add_part(packed, from, to)
  joined.append(packed.part(to, all.size))
  expect joined == packed
}

test "it finds a verdict only before the end" (all: List<Verdict>, wanted: Verdict, at: u8) {
  end = Int(at) % (all.size + 1)
  expect verdicts_of(all).has_before(wanted, end) == all[..end].has(wanted)
}

test "it finds a verdict only at the end of one of the first rows" (
  all: List<Verdict>,
  wanted: Verdict,
) {
  packed = verdicts_of(all)
  for columns in 1..=4 {
    ends = List.filled_by(all.size / columns, row => all[(row + 1) * columns - 1])
    for rows in 0..=ends.size {
      expect packed.ends_a_row(wanted, columns, rows) == ends[..rows].has(wanted)
    }
  }
}
