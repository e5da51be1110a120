// Circulates powder until it settles, for one setting.
//
// The circuit starts empty. In each pass the mill grinds the fresh feed and the last pass's
// rejects, and the separator splits what comes out. Mass only moves to finer classes, so a pass is
// a single walk from coarse to fine, which takes each class through all of the mill's sections and
// the separator.
//
// This is the plain version of lanes.stet. Both have to round every step just as model.stet does.
import ./mill { Fall, dust_share, sections }
import ./model
import ./outcome { Outcome, Split }
import ./plant { Plant, Setting }
import ./sieves

// The flows are still once a pass changes the rejects, summed over the classes, by no more than
// this share of the feed.
pub const still_tolerance = 1e-5

// What all settings share about a size class. Dust and chips are both carried as the whole mass
// that broke, so their shares of it are folded into what's caught.
pub data Class {
  clinker: F32,
  halving_tph: F32,  // the load at which a section breaks half of the class
  dust_caught: F32,
  dust_falls: F32,
  chips_caught: F32,
  chips_falls: F32,
}

fn Class.new(clinker: F64, halving_tph: F64, fall: Fall) -> Class {
  claim if 0.0 <= clinker <= 1.0 and halving_tph >= 0.0 { result.is_ordinary() }
  claim if fall.dust == 0.0 and fall.chips == 0.0 { result.catches_all() }

  Class {
    clinker: F32(clinker),
    halving_tph: F32(halving_tph),
    dust_caught: F32(dust_share * (1.0 - fall.dust)),
    dust_falls: F32(fall.dust),
    chips_caught: F32((1.0 - dust_share) * (1.0 - fall.chips)),
    chips_falls: F32(fall.chips),
  }
}

pub spec fn Class.catches_all(self) -> Bool { @dust_falls == 0.0 and @chips_falls == 0.0 }

// No number is absurd, and fragments that a class doesn't catch fall past it.
pub spec fn Class.is_ordinary(self) -> Bool {
  0.0 <= @clinker <= 1.0
    and @halving_tph >= 0.0
    and 0.0 <= @dust_falls <= 1.0
    and 0.0 <= @chips_falls <= 1.0
    and 0.0 <= @dust_caught <= 1.0
    and 0.0 <= @chips_caught <= 1.0
    and (F64(@dust_caught) + 0.35 * F64(@dust_falls) - 0.35).abs() <= 0.35 * 1e-7
    and (F64(@chips_caught) + 0.65 * F64(@chips_falls) - 0.65).abs() <= 0.65 * 1e-7
}

// Rounding can only be bounded for classes like these.
pub spec fn are_ordinary(classes: [Class]) -> Bool {
  2 <= classes.size <= 1000
    and classes[classes.size - 1].catches_all()
    and every class in classes { class.is_ordinary() }
}

// A plant, in the form that a pass reads.
pub type Circuit {
  pub readonly plant: Plant,
  pub readonly classes: List<Class>,
  pub readonly size_factors: List<F64>,
  pub readonly is_ordinary: Bool,
}
  claim if @is_ordinary { are_ordinary(@classes) }
  claim @classes.size >= 2 and @size_factors.size == @classes.size

pub fn Circuit.new(take plant: Plant) -> Circuit {
  claim identical(result.plant, old plant)
  claim result.is_ordinary == (old plant).is_ordinary()

  falls = mill.falls(plant.sieves)
  classes = List.filled_by(falls.size, i => {
    rate = if i < plant.rates.size { plant.rates[i] } else { 0.0 }

    // If the mill's power isn't finite, a NaN leaves every setting unresolved.
    clinker = if plant.mill_kw.is_finite() { plant.clinker[i] } else { F64.nan() }
    Class.new(clinker, rate * plant.mill_kw / F64(sections), falls[i])
  })

  size_factors = sieves.grain_sizes(plant.sieves).map(size => plant.separator.size_factor(size))
  is_ordinary = plant.is_ordinary()
  Circuit { plant, classes, size_factors, is_ordinary }
}

// Returns how a setting ends. It's `simd` only so that `mul_add` becomes one instruction.
pub simd fn Circuit.circulate(self, setting: Setting, max_passes: Int) -> Outcome {
  spec trial = model.trial(self, setting)
  claim trial.ending(0, max_passes).matches(result)
  claim if result is :settled(steady) { steady.is_for(setting.feed_tph, @plant.capacity_tph) }

  separator = @plant.separator
  speed_factor = separator.speed_factor(setting.speed_rpm)
  shares = @size_factors.map(size_factor => F32(separator.product_share(size_factor, speed_factor)))

  feed = F32(setting.feed_tph)
  var load = feed, splits = List.filled(@classes.size, Split { product: 0.0, rejects: 0.0 })
  prove identical(shares, trial.shares)
  for pass in 0..max_passes {
    invariant splits.size == @classes.size
    invariant identical(load, trial.before(pass).load)
    invariant identical(model.rejects_of(splits), trial.before(pass).flows)
    invariant identical(trial.ending(pass, max_passes), trial.ending(0, max_passes))

    (next_load, change) = make_pass(@classes, shares, edit splits, feed, load)
    if next_load > F32(@plant.capacity_tph) { return :overloaded }
    if change <= feed * F32(still_tolerance) {
      return outcome.of_still_flows(setting.feed_tph, @plant.capacity_tph, splits)
    }

    load = next_load
  }

  :unresolved
}

// Returns the load for the next pass, and how much the rejects changed.
inline fn make_pass(
  classes: [Class],
  shares: [F32],
  edit splits: [Split],
  feed: F32,
  load: F32,
) -> (F32, F32) {
  proved require classes.size >= 2, shares.size == classes.size, splits.size == classes.size

  spec back = model.Return { flows: model.rejects_of(old splits), load }
  spec ends = model.separated(model.discharge(classes, feed, back), shares)
  spec rejected = model.rejects_of(ends)
  claim identical(splits, ends)
  claim identical(result.0, model.load(feed, rejected, classes.size))
  claim identical(result.1, model.rejects_change(back.flows, rejected, classes.size))

  spec inlet = model.inlet(classes, feed, back.flows)
  var falling = [Falling {}; sections], next_load = feed, change = F32(0)
  for i, class in classes {
    invariant every s in 0..sections { falling[s].is_above(classes, load, inlet, s, i) }
    invariant splits.size == classes.size
    invariant every j in 0..splits.size {
      identical(splits[j], if j < i { ends[j] } else { (old splits)[j] })
    }

    invariant identical(next_load, model.load(feed, rejected, i))
    invariant identical(change, model.rejects_change(back.flows, rejected, i))

    returned = splits[i].rejects
    survives = load / (load + class.halving_tph)
    var flow = feed.mul_add(class.clinker, returned)
    for s in 0..sections {
      invariant identical(flow, model.ground(classes, load, inlet, s)[i])
      invariant every t in 0..sections {
        falling[t].is_above(classes, load, inlet, t, if t < s { i + 1 } else { i })
      }

      flow = falling[s].grind(class, i == 0, i == classes.size - 1, flow, survives)
    }

    product = flow * shares[i]
    rejects = flow - product
    change += (rejects - returned).abs()
    next_load += rejects
    splits[i] = Split { product, rejects }
  }

  (next_load, change)
}

// What has broken in one section of the mill, on its way down through the classes.
data Falling { dust: F32 = 0.0, chips: F32 = 0.0 }

// Returns what leaves the section in the next class down. Nothing falls into the top class, and
// nothing breaks in the pan.
inline fn Falling.grind(
  edit self,
  class: Class,
  is_top: Bool,
  is_pan: Bool,
  inlet: F32,
  survives: F32,
) -> F32 {
  var arriving = inlet
  if not is_top {
    arriving = @chips.mul_add(class.chips_caught, @dust.mul_add(class.dust_caught, inlet))
  }

  if is_pan { return arriving }

  broken = arriving * (1.0 - survives)
  @dust = if is_top { broken } else { @dust.mul_add(class.dust_falls, broken) }
  @chips = if is_top { broken } else { @chips.mul_add(class.chips_falls, broken) }
  arriving * survives
}

// These are the fragments that fall into class i, in section s.
spec fn Falling.is_above(self, classes: [Class], load: F32, inlet: [F32], s: Int, i: Int) -> Bool {
  require inlet.size == classes.size

  if i <= 0 or i >= classes.size { return true }
  before = model.ground(classes, load, inlet, s)
  above = model.step(classes, model.survivals(classes, load), before, i - 1)
  identical(@dust, above.dust) and identical(@chips, above.chips)
}
