import ./samples { steady_passing }

type Hundredths = Int where 10 <= it <= 9_990

// Returns what the report says of a target, after its limits.
fn judgment(target: Target, passing: F64) -> Text {
  "{status(target, steady_passing(passing)).split_text(": ").list()[1]}"
}

test "a miss of either limit shows in the printed number, or is called under 0.01" (
  drawn: Hundredths,
) {
  limit = F64(drawn) / 100.0
  for (target, outward) in [
    (Target { sieve: 1, min_passing: limit }, -1.0),
    (Target { sieve: 1, max_passing: limit }, 1.0),
    (Target { sieve: 1, min_passing: limit, max_passing: limit + 0.05 }, -1.0),
    (Target { sieve: 1, min_passing: limit - 0.05, max_passing: limit }, 1.0),
  ] {
    // The product is this many ten-thousandths of a point past the limit, and half of one more.
    for past in -200..200 {
      passing = limit + outward * (F64(past) + 0.5) / 10_000.0
      said = judgment(target, passing)
      expect said != "MISSED" or two_places(passing) != two_places(limit)
      expect said
        == if past < 0 { "met" } else if past < 100 { "MISSED by under 0.01" } else { "MISSED" }
    }
  }
}

test "a product that's at a limit meets it, and one that's just 0.01 past it plainly misses" {
  expect judgment(Target { sieve: 1, min_passing: 75.0, max_passing: 75.0 }, 75.0) == "met"
  expect judgment(Target { sieve: 1, max_passing: 99.99 }, 100.0) == "MISSED"
  expect judgment(Target { sieve: 1, min_passing: 0.01 }, 0.0) == "MISSED"
}
