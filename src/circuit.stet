// Circulates powder until it settles, for one setting.
//
// The circuit starts empty. In each pass the mill grinds the fresh feed and the last pass's
// rejects, and the separator splits what comes out. Mass only moves to finer classes, so a pass is
// a single walk from coarse to fine, which takes each class through all of the mill's sections and
// the separator.
//
// This is the plain version of lanes.stet, which has to round every step just as it's rounded here.
import ./mill { dust_share, sections }
import ./outcome { Outcome, Split }
import ./plant { Plant, Setting }
import ./sieves

// The flows are still once a pass changes the rejects, summed over the classes, by no more than
// this share of the feed.
pub const still_tolerance = 1e-5

// What all settings share about a size class. Dust and chips are both carried as the whole mass
// that broke, so their shares of it are folded into what's caught.
pub data Class {
  clinker: F32,
  halving_tph: F32,  // the load at which a section breaks half of the class
  dust_caught: F32,
  dust_falls: F32,
  chips_caught: F32,
  chips_falls: F32,
}

// A plant, in the form that a pass reads.
pub type Circuit {
  pub readonly plant: Plant,
  pub readonly classes: List<Class>,
  pub readonly size_factors: List<F64>,
}

pub fn Circuit.new(take plant: Plant) -> Circuit {
  falls = mill.falls(plant.sieves)
  classes = List.filled_by(falls.size, i => {
    rate = if i < plant.rates.size { plant.rates[i] } else { 0.0 }
    Class {
      clinker: F32(plant.clinker[i]),
      halving_tph: F32(rate * plant.mill_kw / F64(sections)),
      dust_caught: F32(dust_share * (1.0 - falls[i].dust)),
      dust_falls: F32(falls[i].dust),
      chips_caught: F32((1.0 - dust_share) * (1.0 - falls[i].chips)),
      chips_falls: F32(falls[i].chips),
    }
  })

  size_factors = sieves.grain_sizes(plant.sieves).map(size => plant.separator.size_factor(size))
  Circuit { plant, classes, size_factors }
}

// Returns how a setting ends. It's `simd` only so that `mul_add` becomes one instruction.
pub simd fn Circuit.circulate(self, setting: Setting, max_passes: Int) -> Outcome {
  claim if result is :settled(steady) { steady.is_for(setting.feed_tph, @plant.capacity_tph) }

  separator = @plant.separator
  speed_factor = separator.speed_factor(setting.speed_rpm)
  shares = @size_factors.map(size_factor => F32(separator.product_share(size_factor, speed_factor)))

  feed = F32(setting.feed_tph)
  var load = feed, splits = List.filled(@classes.size, Split { product: 0.0, rejects: 0.0 })
  for _ in 0..max_passes {
    (next_load, drift) = make_pass(@classes, shares, edit splits, feed, load)
    if next_load > F32(@plant.capacity_tph) { return :overloaded }
    if drift <= feed * F32(still_tolerance) {
      return outcome.of_still_flows(setting.feed_tph, @plant.capacity_tph, splits)
    }

    load = next_load
  }

  :unresolved
}

// Returns the load for the next pass, and how much the rejects changed.
inline fn make_pass(
  classes: [Class],
  shares: [F32],
  edit splits: [Split],
  feed: F32,
  load: F32,
) -> (F32, F32) {
  var dust = [F32(0); sections], chips = [F32(0); sections]
  var next_load = feed, drift = F32(0)
  for i, class in classes {
    returned = splits[i].rejects
    survives = load / (load + class.halving_tph)
    var flow = feed.mul_add(class.clinker, returned)
    for s in 0..sections {
      arriving = chips[s].mul_add(class.chips_caught, dust[s].mul_add(class.dust_caught, flow))
      flow = arriving * survives
      broken = arriving * (1.0 - survives)
      dust[s] = dust[s].mul_add(class.dust_falls, broken)
      chips[s] = chips[s].mul_add(class.chips_falls, broken)
    }

    product = flow * shares[i]
    rejects = flow - product
    drift += (rejects - returned).abs()
    next_load += rejects
    splits[i] = Split { product, rejects }
  }

  (next_load, drift)
}
