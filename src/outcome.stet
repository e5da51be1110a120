// How a setting ends.

// How far the product may be from the feed, as a share of the feed.
pub const mass_tolerance = 1e-4

pub type Outcome =
  | settled(Steady)
  | overloaded  // More came to the mill than it can take.
  | unresolved  // It had done neither when the passes ran out.

// Where one size class goes as it leaves the separator, in t/h.
pub data Split { product: F32, rejects: F32 }

// The flows in a circuit that has settled.
pub type Steady {
  pub readonly feed_tph: F64,
  pub readonly capacity_tph: F64,
  pub readonly splits: List<Split>,
}
  claim is_balanced(@splits, @feed_tph)
  claim load_of(@splits, @feed_tph) <= @capacity_tph

pub spec fn is_balanced(splits: [Split], feed_tph: F64) -> Bool {
  (total(splits, :product, 0, splits.size) - feed_tph).abs() <= 0.0001 * feed_tph
}

pub spec fn load_of(splits: [Split], feed_tph: F64) -> F64 {
  feed_tph + total(splits, :rejects, 0, splits.size)
}

// A stream's flow in the classes from one index up to another, added up from coarse to fine.
pub spec fn total(splits: [Split], stream: Stream, from: Int, to: Int) -> F64 {
  decreases to

  if to <= from or to <= 0 { return 0.0 }
  split = splits.get(to - 1) else return total(splits, stream, from, to - 1)
  total(splits, stream, from, to - 1) + match stream {
    :discharge => F64(split.product) + F64(split.rejects)
    :rejects => F64(split.rejects)
    :product => F64(split.product)
  }
}

// The classes from a sieve's own index down to the pan have passed it.
pub spec fn percent_finer(splits: [Split], stream: Stream, sieve: Int) -> F64 {
  finer = total(splits, stream, sieve, splits.size)
  100.0 * (finer / (finer + total(splits, stream, 0, sieve)))
}

// The two claims above only mean something for the right feed rate and capacity.
pub spec fn Steady.is_for(self, feed_tph: F64, capacity_tph: F64) -> Bool {
  identical(@feed_tph, feed_tph) and identical(@capacity_tph, capacity_tph)
}

// Says how a setting ends whose flows have stopped changing. A lane adds up in single precision, so
// its totals are checked again here, and no other code can call a setting settled.
pub fn of_still_flows(feed_tph: F64, capacity_tph: F64, take splits: List<Split>) -> Outcome {
  claim if result is :settled(steady) {
    steady.is_for(feed_tph, capacity_tph) and identical(steady.splits, old splits)
  }

  spec load_tph = load_of(old splits, feed_tph)
  claim (result is :settled(_)) == (is_balanced(old splits, feed_tph) and load_tph <= capacity_tph)
  claim (result is :overloaded) == (load_tph > capacity_tph)

  load = feed_tph + total_rejects(splits)
  balances = (total_product(splits) - feed_tph).abs() <= mass_tolerance * feed_tph
  if load > capacity_tph { return :overloaded }

  // Both tests fail for a NaN.
  if balances and load <= capacity_tph {
    :settled(Steady { feed_tph, capacity_tph, splits })
  } else {
    :unresolved
  }
}

pub fn Steady.product_tph(self) -> F64 { total_product(@splits) }
pub fn Steady.rejects_tph(self) -> F64 { total_rejects(@splits) }
pub fn Steady.load_tph(self) -> F64 { @feed_tph + @rejects_tph() }

// The discharge is what comes out of the mill, before the separator splits it.
pub type Stream = discharge | rejects | product

// Returns the percentage of a stream that passes a sieve, or NaN if nothing flows in that stream.
pub fn Steady.passing(self, stream: Stream, sieve: Int) -> F64 {
  claim identical(result, percent_finer(@splits, stream, sieve))

  var finer = 0.0, coarser = 0.0
  for class, split in @splits {
    invariant identical(finer, total(@splits, stream, sieve, class))
    invariant identical(coarser, total(@splits, stream, 0, min(class, sieve)))

    flow = match stream {
      :discharge => F64(split.product) + F64(split.rejects)
      :rejects => F64(split.rejects)
      :product => F64(split.product)
    }

    if class < sieve { coarser += flow } else { finer += flow }
  }

  100.0 * (finer / (finer + coarser))
}

fn total_product(splits: [Split]) -> F64 {
  claim identical(result, total(splits, :product, 0, splits.size))

  var sum = 0.0
  for split in splits { sum += F64(split.product) }

  sum
}

fn total_rejects(splits: [Split]) -> F64 {
  claim identical(result, total(splits, :rejects, 0, splits.size))

  var sum = 0.0
  for split in splits { sum += F64(split.rejects) }

  sum
}

// What a sieve would show, whatever the formula. It can't pass more than all of the stream or less
// than none, and what it passes is the percentage of the stream that's finer.
pub proof fn passing_is_a_percentage(steady: Steady, stream: Stream, sieve: Int) {
  spec finer = total(steady.splits, stream, sieve, steady.splits.size)
  spec coarser = total(steady.splits, stream, 0, sieve)

  require 0.0 <= finer <= 1e30, 0.0 <= coarser <= 1e30, finer + coarser >= 1e-9

  spec passing = steady.passing(stream, sieve)
  claim 0.0 <= passing <= 100.0
  claim (passing / 100.0 * (finer + coarser) - finer).abs() <= 1e-14 * (finer + coarser)

  prove 0.0 <= finer / (finer + coarser) <= 1.0
  prove identical(passing, 100.0 * (finer / (finer + coarser)))
}
