// What circulating one setting means, down to the rounding of each step. Nothing here runs.
//
// circuit.stet and the lanes do this work in different orders, and each is proved to get just these
// numbers. So a rule that's proved of the model holds for both.
import ./circuit { Circuit, Class, still_tolerance }
import ./mill { sections }
import ./outcome { Outcome, Split, is_balanced, load_of }
import ./plant { Setting }
import ./targets { Target, Verdict, meets_every_target }

// The share of each class that survives a section. The pan has none, since it can't break.
pub spec fn survivals(classes: [Class], load: F32) -> [F32] {
  claim result.size == max(classes.size - 1, 0)

  range_list(0, max(classes.size - 1, 0)).map(i => load / (load + classes[i].halving_tph))
}

// What leaves a section in one class, and the fragments that fall past that class.
pub data Step { flow: F32, dust: F32, chips: F32 }

pub spec fn step(classes: [Class], surviving: [F32], inlet: [F32], i: Int) -> Step {
  require 0 <= i < classes.size, inlet.size == classes.size, surviving.size == classes.size - 1
  decreases i

  if i == 0 {
    if surviving.is_empty() { return Step { flow: inlet[0], dust: 0.0, chips: 0.0 } }
    broken = inlet[0] * (1.0 - surviving[0])
    return Step { flow: inlet[0] * surviving[0], dust: broken, chips: broken }
  }

  class = classes[i]
  above = step(classes, surviving, inlet, i - 1)
  with_dust = above.dust.mul_add(class.dust_caught, inlet[i])
  arriving = above.chips.mul_add(class.chips_caught, with_dust)
  if i == surviving.size { return Step { flow: arriving, dust: 0.0, chips: 0.0 } }

  broken = arriving * (1.0 - surviving[i])
  Step {
    flow: arriving * surviving[i],
    dust: above.dust.mul_add(class.dust_falls, broken),
    chips: above.chips.mul_add(class.chips_falls, broken),
  }
}

// The flow in each class as it leaves one section of the mill.
pub spec fn section(classes: [Class], surviving: [F32], inlet: [F32]) -> [F32] {
  require inlet.size == classes.size, surviving.size == classes.size - 1
  claim result.size == classes.size

  range_list(0, classes.size).map(i => step(classes, surviving, inlet, i).flow)
}

// The flow in each class after some sections in a row.
pub spec fn ground(classes: [Class], load: F32, inlet: [F32], count: Int) -> [F32] {
  require inlet.size == classes.size >= 1
  claim result.size == classes.size
  decreases count

  if count <= 0 { return inlet }
  section(classes, survivals(classes, load), ground(classes, load, inlet, count - 1))
}

// The fresh feed, mixed with what the separator returned.
pub spec fn inlet(classes: [Class], feed: F32, returned: [F32]) -> [F32] {
  require returned.size == classes.size
  claim result.size == classes.size

  range_list(0, classes.size).map(i => feed.mul_add(classes[i].clinker, returned[i]))
}

// The separator sends a share of each class to the product, and the rest back to the mill.
pub spec fn separated(discharge: [F32], shares: [F32]) -> [Split] {
  require shares.size == discharge.size
  claim result.size == discharge.size

  range_list(0, discharge.size).map(i => Split {
    product: discharge[i] * shares[i],
    rejects: discharge[i] - discharge[i] * shares[i],
  })
}

pub spec fn rejects_of(splits: [Split]) -> [F32] {
  claim result.size == splits.size

  splits.map(split => split.rejects)
}

// The feed, plus what's returned in the first few classes.
pub spec fn load(feed: F32, returned: [F32], count: Int) -> F32 {
  require count <= returned.size
  decreases count

  if count <= 0 { feed } else { load(feed, returned, count - 1) + returned[count - 1] }
}

// How much the rejects have changed in the first few classes.
pub spec fn rejects_change(before: [F32], after: [F32], count: Int) -> F32 {
  require count <= before.size == after.size
  decreases count

  if count <= 0 { return 0.0 }
  rejects_change(before, after, count - 1) + (after[count - 1] - before[count - 1]).abs()
}

// One setting of one plant.
pub spec data Trial { classes: List<Class>, shares: List<F32>, feed_tph: F64, capacity_tph: F64 }
  where classes.size >= 2, shares.size == classes.size

pub spec fn shares_at(circuit: Circuit, speed_rpm: F64) -> [F32] {
  claim result.size == circuit.classes.size

  separator = circuit.plant.separator
  speed_factor = separator.speed_factor(speed_rpm)
  circuit.size_factors.map(size_factor => F32(separator.product_share(size_factor, speed_factor)))
}

pub spec fn trial(circuit: Circuit, setting: Setting) -> Trial {
  Trial {
    classes: circuit.classes,
    shares: shares_at(circuit, setting.speed_rpm),
    feed_tph: setting.feed_tph,
    capacity_tph: circuit.plant.capacity_tph,
  }
}

// What comes back to the mill for a pass, and its load in that pass.
pub spec data Return { flows: List<F32>, load: F32 }

pub spec fn empty(size: Int) -> [F32] {
  claim result.size == max(size, 0)

  range_list(0, max(size, 0)).map(_ => F32(0))
}

pub spec fn discharge(classes: [Class], feed: F32, back: Return) -> [F32] {
  require back.flows.size == classes.size >= 1
  claim result.size == classes.size

  ground(classes, back.load, inlet(classes, feed, back.flows), sections)
}

// The passes are numbered from 0, and the circuit starts empty.
pub spec fn Trial.before(self, pass: Int) -> Return {
  claim result.flows.size == @classes.size
  decreases pass

  feed = F32(@feed_tph)
  if pass <= 0 { return Return { flows: empty(@classes.size), load: feed } }
  flows = rejects_of(separated(discharge(@classes, feed, @before(pass - 1)), @shares))
  Return { flows, load: load(feed, flows, flows.size) }
}

pub spec fn Trial.splits(self, pass: Int) -> [Split] {
  claim result.size == @classes.size

  separated(discharge(@classes, F32(@feed_tph), @before(pass)), @shares)
}

pub spec fn Trial.overloads(self, pass: Int) -> Bool { @before(pass + 1).load > F32(@capacity_tph) }

pub spec fn Trial.is_still(self, pass: Int) -> Bool {
  rejects_change(@before(pass).flows, @before(pass + 1).flows, @classes.size)
    <= F32(@feed_tph) * F32(still_tolerance)
}

pub spec type Ending = settled(List<Split>) | overloaded | unresolved

pub spec fn ending_if_still(splits: [Split], feed_tph: F64, capacity_tph: F64) -> Ending {
  load_tph = load_of(splits, feed_tph)
  if load_tph > capacity_tph { return :overloaded }
  if load_tph <= capacity_tph and is_balanced(splits, feed_tph) {
    :settled(splits)
  } else {
    :unresolved
  }
}

// How a trial ends, once it has got as far as a pass.
pub spec fn Trial.ending(self, pass: Int, max_passes: Int) -> Ending {
  decreases max_passes - pass

  if pass >= max_passes { return :unresolved }
  if @overloads(pass) { return :overloaded }
  if @is_still(pass) {
    return ending_if_still(@splits(pass), @feed_tph, @capacity_tph)
  }

  @ending(pass + 1, max_passes)
}

pub spec fn Ending.matches(self, outcome: Outcome) -> Bool {
  match self {
    :settled(splits) => outcome is :settled(steady) and identical(steady.splits, splits)
    :overloaded => outcome is :overloaded
    :unresolved => outcome is :unresolved
  }
}

pub spec fn Ending.verdict(self, targets: [Target]) -> Verdict {
  match self {
    :settled(splits) => if meets_every_target(splits, targets) { :on_target } else { :off_target }
    :overloaded => :overloaded
    :unresolved => :unresolved
  }
}
