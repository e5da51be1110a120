import ./drift { Drift }
import ./job { Job }
import ./plant { Setting }
import ./samples { grid_of, job_of, lab_of, steady_passing, verdicts_alone }
import ./targets { Verdict }

type Hundredths = Int where 10 <= it <= 9_990

// Returns what the report says of a target, after its limits.
fn judgment(target: Target, passing: F64) -> Text {
  "{status(target, steady_passing(passing)).split_text(": ").list()[1]}"
}

test "a miss of either limit shows in the printed number, or is called under 0.01" (
  drawn: Hundredths,
) {
  limit = F64(drawn) / 100.0
  for (target, outward) in [
    (Target { sieve: 1, min_passing: limit }, -1.0),
    (Target { sieve: 1, max_passing: limit }, 1.0),
    (Target { sieve: 1, min_passing: limit, max_passing: limit + 0.05 }, -1.0),
    (Target { sieve: 1, min_passing: limit - 0.05, max_passing: limit }, 1.0),
  ] {
    // The product is this many ten-thousandths of a point past the limit, and half of one more.
    for past in -200..200 {
      passing = limit + outward * (F64(past) + 0.5) / 10_000.0
      said = judgment(target, passing)
      expect said != "MISSED" or two_places(passing) != two_places(limit)
      expect said
        == if past < 0 { "met" } else if past < 100 { "MISSED by under 0.01" } else { "MISSED" }
    }
  }
}

test "a product that's at a limit meets it, and one that's just 0.01 past it plainly misses" {
  expect judgment(Target { sieve: 1, min_passing: 75.0, max_passing: 75.0 }, 75.0) == "met"
  expect judgment(Target { sieve: 1, max_passing: 99.99 }, 100.0) == "MISSED"
  expect judgment(Target { sieve: 1, min_passing: 0.01 }, 0.0) == "MISSED"
}

// A small grid on the works, which was surveyed at 1000 rpm.
data Search {
  first_feed: Int where 90 <= it <= 160,
  feeds: Int where 1 <= it <= 5,
  first_speed: Int where 600 <= it <= 1400,
  speeds: Int where 1 <= it <= 5,
  past_last_speed: Int where 0 <= it < 100,
  max_passes: Int where 10 <= it <= 60,
}

fn verdicts_at(job: Job, feed: Int, speed: Int) -> List<Verdict> {
  verdicts_alone(job, Setting { feed_tph: F64(feed), speed_rpm: F64(speed) })
}

// The first verdict is as fitted.
fn needs_passes(verdicts: [Verdict]) -> Bool {
  verdicts[0] is :unresolved
    or (verdicts.has(:unresolved) and verdicts.all(verdict => verdict is :on_target | :unresolved))
}

fn all_settled(verdicts: [Verdict]) -> Bool {
  not verdicts.has(:overloaded) and not verdicts.has(:unresolved)
}

// Compares the cautions with those that follow from each setting's own verdict, and counts them.
fn Search.check_cautions(self, drift: Drift = Drift {}) -> Int {
  feeds = List.filled_by(@feeds, i => @first_feed + 10 * i)
  speeds = List.filled_by(@speeds, i => @first_speed + 100 * i)
  (highest, fastest) = (feeds[@feeds - 1], speeds[@speeds - 1])
  grid = grid_of("{feeds[0]}:{highest}:10", "{speeds[0]}:{fastest + @past_last_speed}:100")
  swept = sweep.run(job_of(samples.works(), grid, @max_passes, drift))
  expect swept.needs_passes()
    == feeds.any(tph => speeds.any(rpm => needs_passes(verdicts_at(swept.job, tph, rpm))))

  [best] = swept.best(1) else return 0
  (feed, speed) = (best.point.feed_tph.to_int(:down), best.point.speed_rpm.to_int(:down))
  above = feeds.filter(other => other > feed)

  var expected = List<Text>()
  if @feeds > 1 and feed == highest {
    expected.push("that's the highest feed rate tried, so a higher one may work too.")
  }

  if above.any(tph => speeds.any(rpm => needs_passes(verdicts_at(swept.job, tph, rpm)))) {
    expected.push("a higher feed rate is unresolved, and may work with more --max-passes.")
  }

  if @speeds > 1 and above.any(tph => all_settled(verdicts_at(swept.job, tph, fastest))) {
    expected.push("a faster separator than any tried may give more output.")
  }

  if @speeds > 1 and speed == speeds[0] {
    expected.push("that's the slowest speed tried, so a slower one may do better.")
  }

  if not (900 <= speed <= 1100) {
    expected.push("that's over 10% outside the surveyed speeds, so survey nearer to it first.")
  }

  lab = lab_of(samples.works(), [Setting { feed_tph: 90.0, speed_rpm: 1000.0 }], places: 1)
  expect cautions(swept, best, lab.surveys) == expected.map(line => "Caution: {line}\n").join("")
  expected.size
}

test "a recommendation has just the cautions that its grid calls for, in order" (search: Search) {
  _ = search.check_cautions()
}

test "under drift too, it has just the cautions that its grid calls for" (search: Search) {
  _ = search.check_cautions(each(Drift { hardness: 4 }, Drift { hardness: 2, cut: 6 }))
}

test "the cautions on the range of speeds need several speeds" {
  search = Search {
    first_feed: 110,
    feeds: 5,
    first_speed: 700,
    speeds: 2,
    past_last_speed: 50,
    max_passes: 60,
  }

  expect search.check_cautions() == 2
  expect Search { ..search, speeds: 1 }.check_cautions() == 1
}

test "a cement that's too fine at the fastest speed doesn't suggest a faster one" {
  search = Search {
    first_feed: 110,
    feeds: 1,
    first_speed: 900,
    speeds: 4,
    past_last_speed: 0,
    max_passes: 60,
  }

  // It's only that 900 rpm is the slowest.
  expect search.check_cautions() == 1
}
