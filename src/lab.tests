import ./samples { steady_passing }

const sample = """
  \{
    "sieves_um": [1000, 90, 45],
    "capacity_tph": 400,
    "surveys": [\{
      "feed_tph": 100, "speed_rpm": 900, "mill_kw": 3600, "separator_kw": 150,
      "clinker": [100, 5, 2],
      "discharge": [100, 69, 45],
      "rejects": [100, 60, 30],
      "product": [100, 96, 90]
    }],
    "targets": [\{ "sieve_um": 45, "min_passing": 88 }]
  }
  """

// Returns the complaint about the sample once a part of it has been replaced.
fn complaint(part: Str, replacement: Str) -> Text {
  expect sample.contains(part)
  _ = parse(sample.replace(part, replacement)) catch e { return e.message }
  "accepted"
}

test "a survey's rejects follow from its sieve results" {
  lab = parse(sample)
  expect lab.surveys[0].reject_share() == 0.75
  expect lab.surveys[0].rejects_tph() == 300.0
  expect lab.targets == [Target { sieve: 2, min_passing: 88.0, max_passing: 100.0 }]
}

test "numbers that make no sense are refused" {
  expect complaint("400", each("0", "-1")) == `"capacity_tph": must be above zero`
  expect complaint("400", each("1e999", `"NaN"`, `"Infinity"`)).starts_with(`"capacity_tph": `)
  expect complaint("150", "-1") == `"surveys[0].separator_kw": must be from 0 to 1,000,000`
  expect complaint("1000, 90", "90, 1000") == `"sieves_um": must run from coarse to fine`
  expect complaint("5, 2", "5, -2") == `"surveys[0].clinker[2]": must be from 0 to 100`
}

test "sieve results that can't be right are refused" {
  expect complaint("5, 2", "2, 5")
    == `"surveys[0].clinker": can't rise from one sieve to a finer one`
  expect complaint("[100, 5, 2]", each("[99, 5, 2]", "[]")).contains("must start at 100")
  expect complaint("60, 30", "60")
    == `"surveys[0]": each sample must have a result for each of the 3 sieves`
  expect complaint("60, 30", each("96, 90", "99, 95")).contains("finer than the rejects")
  expect complaint("69, 45", each("60, 30", "96, 90", "50, 20")).contains("the discharge must be")
  expect complaint("5, 2", "99, 95") == `"surveys[0]": the product must be finer than the clinker`
}

test "a target that would be ignored or could never be met is refused" {
  expect complaint(`"sieve_um": 45`, `"sieve_um": 32`) == `"targets[0]": 32 isn't one of sieves_um`
  expect complaint(`, "min_passing": 88`, "").contains("must have a min_passing or a max_passing")
  expect complaint("88", `88, "max_passing": 87`).contains("min_passing is above max_passing")
  expect complaint("88", `88, "max_pasing": 95`).contains("max_pasing")
  expect complaint(`{ "sieve_um": 45, "min_passing": 88 }`, "").contains("at least one target")
}

test "limits that cross are refused as they're written, even beside a minimum of 100" {
  expect complaint("88", `100, "max_passing": ` + each("99.9", "99.95", "99.99"))
    == `"targets[0]": min_passing is above max_passing`
  expect complaint("88", `100, "max_passing": 100`) == "accepted"
  expect complaint("88", "100.01") == `"targets[0].min_passing": must be from 0 to 100`
}

type Hundredths = Int where 0 <= it <= 10_000

test "a minimum of 100 is met by what a lab reads as 100.0, and any other as it's written" (
  drawn: Hundredths,
) {
  for hundredths in [drawn, 9_995, 9_996, 9_999, 10_000] {
    minimum = F64(hundredths) / 100.0
    target = parse(sample.replace("88", "{minimum}")).targets[0]

    // These are the products within a tenth of a point of it, and none is at a tie.
    for step in -100..100 {
      passing = minimum + (F64(step) + 0.5) / 1000.0
      if not (0.0 <= passing <= 100.0) { continue }
      is_enough = if minimum == 100.0 { passing.to_fixed(1) == "100.0" } else { passing >= minimum }
      expect target.is_met_by(steady_passing(passing)) == is_enough
    }
  }
}

test "a damaged file is read or refused, without a panic" (position: u16, new_byte: u8?) {
  var source = copy sample.bytes
  index = Int(position) % source.size
  if new_byte is some(byte) { source[index] = byte } else { source.truncate(index) }
  _ = parse(source) catch e {
    expect not e.message.is_empty()
    return
  }
}
