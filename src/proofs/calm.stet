// Bounds the rounding of two loads, and of the test that compares them.
part of calm

import /src/conservation { are_within, is_in_range, least_tph, load_grows, most_tph }
import /src/model { Return, load, rejects_change }

proof fn change_grows(before: [F32], after: [F32], count: Int) {
  require 0 <= count <= before.size == after.size, are_within(before, 1e21), are_within(after, 1e21)
  claim every i in 0..=count {
    0.0 <= rejects_change(before, after, i) <= rejects_change(before, after, count)
  }

  decreases count

  if count > 0 { change_grows(before, after, count - 1) }
}

// A little over an epsilon of the larger load for each class.
spec fn slack(count: Int, larger: F32) -> F64 { F64(count) * (1.1925e-7 * F64(larger)) }

spec fn are_close(before: F32, after: F32, change: F32, allowed: F64) -> Bool {
  F64(before) <= F64(after) + F64(change) + allowed
    and F64(after) <= F64(before) + F64(change) + allowed
}

proof fn slack_grows(count: Int, larger: F32) {
  require 0 <= count <= 1000, F32(least_tph) <= larger <= F32(most_tph)
  claim 0.0 <= slack(count, larger) <= 1e-3 * F64(larger)
  claim slack(count, larger) + 1.1924e-7 * F64(larger) <= slack(count + 1, larger) <= 1e21
}

proof fn stay_close(
  before: F32,
  after: F32,
  change: F32,
  a: F32,
  b: F32,
  larger: F32,
  allowed: F64,
  more: F64,
) {
  require F32(least_tph) <= larger <= F32(most_tph), 0.0 <= a <= larger, 0.0 <= b <= larger
  require 0.0 <= before <= larger, 0.0 <= after <= larger, before + a <= larger, after + b <= larger
  require 0.0 <= change <= larger, F64(change + (b - a).abs()) <= 1.1e-5 * F64(larger)
  require 0.0 <= allowed <= 1e-3 * F64(larger), allowed + 1.1924e-7 * F64(larger) <= more <= 1e21
  require are_close(before, after, change, allowed)
  claim are_close(before + a, after + b, change + (b - a).abs(), more) by { cases b - a >= 0.0 }
}

proof fn loads_are_close(feed: F32, before: [F32], after: [F32], count: Int, larger: F32) {
  require 0 <= count <= before.size <= 1000, after.size == before.size
  require F32(least_tph) <= feed <= larger <= F32(most_tph),
    are_within(before, larger),
    are_within(after, larger)
  require every i in 0..=count {
    0.0 <= load(feed, before, i) <= larger and 0.0 <= load(feed, after, i) <= larger
  }

  require every i in 0..=count {
    0.0 <= F64(rejects_change(before, after, i)) <= 1.1e-5 * F64(larger)
  }

  claim are_close(
    load(feed, before, count),
    load(feed, after, count),
    rejects_change(before, after, count),
    slack(count, larger),
  )
  decreases count

  spec i = count - 1
  if count > 0 {
    loads_are_close(feed, before, after, i, larger)
    slack_grows(i, larger)
    prove identical(load(feed, before, count), load(feed, before, i) + before[i])
    prove identical(load(feed, after, count), load(feed, after, i) + after[i])
    prove identical(
      rejects_change(before, after, count),
      rejects_change(before, after, i) + (after[i] - before[i]).abs(),
    )
    stay_close(
      load(feed, before, i),
      load(feed, after, i),
      rejects_change(before, after, i),
      before[i],
      after[i],
      larger,
      slack(i, larger),
      slack(count, larger),
    )
  }
}

proof fn close_is_calm(before: F32, after: F32, change: F32, feed: F32, count: Int) {
  spec larger = if before > after { before } else { after }

  require F32(least_tph) <= feed <= before <= F32(most_tph),
    feed <= after <= F32(most_tph),
    0 <= count <= 1000
  require 0.0 <= change <= feed * F32(still_tolerance),
    are_close(before, after, change, slack(count, larger))

  claim is_calm(before, after, feed, count)

  spec rounding = F32(count + 1) * F32.epsilon()
  spec tolerance = feed * F32(still_tolerance)
  spec margin = F64(larger) * F64(rounding)
  slack_grows(count, larger)
  prove F64(count) * 1.1925e-7 + 5e-8 <= F64(rounding) <= 2e-4
  prove slack(count, larger) + 4e-8 * F64(larger) <= margin <= 3e-4 * F64(larger)
  prove F64(larger.mul_add(rounding, tolerance)) >= margin + F64(tolerance) - 1e-9 * F64(larger)
  prove F64((after - before).abs()) <= F64(change) + slack(count, larger) + 1e-9 * F64(larger) by {
    cases after - before >= 0.0
  }
}

proof fn loads_are_calm(feed: F32, before: Return, after: Return) {
  spec size = before.flows.size

  require size <= 1000, after.flows.size == size, F32(least_tph) <= feed

  spec change = rejects_change(before.flows, after.flows, size)

  require is_in_range(feed, before), is_in_range(feed, after), change <= feed * F32(still_tolerance)

  claim is_calm(before.load, after.load, feed, size)

  spec larger = if before.load > after.load { before.load } else { after.load }
  load_grows(feed, before.flows, size)
  load_grows(feed, after.flows, size)
  prove feed <= before.load and feed <= after.load
  prove are_within(before.flows, larger) and are_within(after.flows, larger)
  change_grows(before.flows, after.flows, size)
  prove F64(change) <= 1.1e-5 * F64(larger)
  loads_are_close(feed, before.flows, after.flows, size, larger)
  close_is_calm(before.load, after.load, change, feed, size)
}
