// A quick test that a setting may be still, which spares the others a look at every class.
//
// The load can't change by more than the classes do together, apart from rounding. Each load is a
// sum with an addition for each class, and no flow is negative, so each addition is off by at most
// half an epsilon of the whole. One more epsilon covers this test's own rounding, and the change's.
part proofs/calm

import ./circuit { still_tolerance }
import ./conservation { is_ordinary, is_running, stays_in_range }
import ./model { Trial }

pub inline fn is_calm(before: F32, after: F32, feed: F32, class_count: Int) -> Bool {
  rounding = F32(class_count + 1) * F32.epsilon()
  larger = if before > after { before } else { after }
  (after - before).abs() <= larger.mul_add(rounding, feed * F32(still_tolerance))
}

// The test never passes over a setting that's still.
pub proof fn still_is_calm(trial: Trial, pass: Int) {
  require pass >= 0, is_ordinary(trial), is_running(trial, pass + 1), trial.is_still(pass)
  claim is_calm(
    trial.before(pass).load,
    trial.before(pass + 1).load,
    F32(trial.feed_tph),
    trial.classes.size,
  )

  // The bound needs the flows to be in range both before the pass and after it.
  stays_in_range(trial, pass)
  stays_in_range(trial, pass + 1)
  loads_are_calm(F32(trial.feed_tph), trial.before(pass), trial.before(pass + 1))
}
