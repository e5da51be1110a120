// How a setting ends.

// How far the product may be from the feed, as a share of the feed.
pub const mass_tolerance = 1e-4

pub type Outcome =
  | settled(Steady)
  | overloaded  // More came to the mill than it can take.
  | unresolved  // It had done neither when the passes ran out.

// Where one size class goes as it leaves the separator, in t/h.
pub data Split { product: F32, rejects: F32 }

// The flows in a circuit that has settled.
pub type Steady {
  pub readonly feed_tph: F64,
  pub readonly capacity_tph: F64,
  pub readonly splits: List<Split>,
}
  claim (total_product(@splits) - @feed_tph).abs() <= 0.0001 * @feed_tph
  claim @feed_tph + total_rejects(@splits) <= @capacity_tph

// The two claims above only mean something for the right feed rate and capacity.
pub spec fn Steady.is_for(self, feed_tph: F64, capacity_tph: F64) -> Bool {
  identical(@feed_tph, feed_tph) and identical(@capacity_tph, capacity_tph)
}

// Says how a setting ends whose flows have stopped changing. A lane adds up in single precision, so
// its totals are checked again here, and no other code can call a setting settled.
pub fn of_still_flows(feed_tph: F64, capacity_tph: F64, take splits: List<Split>) -> Outcome {
  claim if result is :settled(steady) {
    steady.is_for(feed_tph, capacity_tph) and identical(steady.splits, old splits)
  }

  load = feed_tph + total_rejects(splits)
  is_balanced = (total_product(splits) - feed_tph).abs() <= mass_tolerance * feed_tph
  if load > capacity_tph { return :overloaded }

  // Both tests fail for a NaN.
  if is_balanced and load <= capacity_tph {
    :settled(Steady { feed_tph, capacity_tph, splits })
  } else {
    :unresolved
  }
}

pub fn Steady.product_tph(self) -> F64 { total_product(@splits) }
pub fn Steady.rejects_tph(self) -> F64 { total_rejects(@splits) }
pub fn Steady.load_tph(self) -> F64 { @feed_tph + @rejects_tph() }

// The discharge is what comes out of the mill, before the separator splits it.
pub type Stream = discharge | rejects | product

// Returns the percentage of a stream that passes a sieve, or NaN if nothing flows in that stream.
pub fn Steady.passing(self, stream: Stream, sieve: Int) -> F64 {
  var finer = 0.0, coarser = 0.0
  for class, split in @splits {
    flow = match stream {
      :discharge => F64(split.product) + F64(split.rejects)
      :rejects => F64(split.rejects)
      :product => F64(split.product)
    }

    if class < sieve { coarser += flow } else { finer += flow }
  }

  100.0 * (finer / (finer + coarser))
}

fn total_product(splits: [Split]) -> F64 {
  var total = 0.0
  for split in splits { total += F64(split.product) }
  total
}

fn total_rejects(splits: [Split]) -> F64 {
  var total = 0.0
  for split in splits { total += F64(split.rejects) }
  total
}
