// Follows the mass down through one section, a class at a time, and then from pass to pass.
part of conservation

proof fn steps_ignore_finer(classes: [Class], surviving: [F32], a: [F32], b: [F32], last: Int) {
  require 0 <= last < classes.size, a.size == classes.size, b.size == classes.size
  require surviving.size == classes.size - 1, every i in 0..=last { identical(a[i], b[i]) }
  claim every i in 0..=last {
    identical(step(classes, surviving, a, i), step(classes, surviving, b, i))
  }

  decreases last

  if last > 0 { steps_ignore_finer(classes, surviving, a, b, last - 1) }
}

proof fn sections_ignore_finer(
  classes: [Class],
  load: F32,
  a: [F32],
  b: [F32],
  last: Int,
  count: Int,
) {
  require 0 <= last < classes.size, a.size == classes.size, b.size == classes.size
  require every i in 0..=last { identical(a[i], b[i]) }
  claim every i in 0..=last {
    identical(ground(classes, load, a, count)[i], ground(classes, load, b, count)[i])
  }

  decreases count

  if count > 0 {
    sections_ignore_finer(classes, load, a, b, last, count - 1)
    steps_ignore_finer(
      classes,
      survivals(classes, load),
      ground(classes, load, a, count - 1),
      ground(classes, load, b, count - 1),
      last,
    )
  }
}

// This has no subtraction, whose rounding the prover could only bound by trying each sign.
spec fn is_near(a: F64, b: F64, allowed: F64) -> Bool {
  opaque

  a <= b + allowed and b <= a + allowed
}

// Dust and chips are both carried as the whole mass that broke.
spec fn falling_mass(dust: F32, chips: F32) -> F64 { 0.35 * F64(dust) + 0.65 * F64(chips) }

proof fn catching_conserves_mass(class: Class, dust: F32, chips: F32, inlet: F32) {
  require class.is_ordinary(), 0.0 <= dust <= 1e33, 0.0 <= chips <= 1e33, 0.0 <= inlet <= 1e33

  spec arriving = chips.mul_add(class.chips_caught, dust.mul_add(class.dust_caught, inlet))
  spec before = F64(inlet) + falling_mass(dust, chips)
  claim 0.0 <= arriving <= 1e34
  claim if class.catches_all() {
    is_near(F64(arriving) + falling_mass(0.0, 0.0), before, 6e-7 * before + 1e-40)
  }
}

proof fn breaking_conserves_mass(class: Class, dust: F32, chips: F32, inlet: F32, survives: F32) {
  require class.is_ordinary(), 0.0 <= dust <= 1e33, 0.0 <= chips <= 1e33, 0.0 <= inlet <= 1e33
  require 0.0 <= survives <= 1.0

  spec arriving = chips.mul_add(class.chips_caught, dust.mul_add(class.dust_caught, inlet))
  spec broken = arriving * (1.0 - survives)
  spec more_dust = dust.mul_add(class.dust_falls, broken)
  spec more_chips = chips.mul_add(class.chips_falls, broken)
  spec before = F64(inlet) + falling_mass(dust, chips)
  spec after = F64(arriving * survives) + falling_mass(more_dust, more_chips)
  claim 0.0 <= arriving * survives <= 1e35
    and 0.0 <= more_dust <= 1e35
    and 0.0 <= more_chips <= 1e35
  claim is_near(after, before, 6e-7 * before + 1e-40)

  // Each line is the rounding of one or two operations.
  spec dust_caught = F64(dust) * F64(class.dust_caught)
  spec dust_past = F64(dust) * F64(class.dust_falls)
  spec chips_caught = F64(chips) * F64(class.chips_caught)
  spec chips_past = F64(chips) * F64(class.chips_falls)
  prove 0.0 <= F64(arriving) <= 1.000001 * before + 1e-42
  prove (F64(arriving) - (F64(inlet) + dust_caught + chips_caught)).abs() <= 1.3e-7 * before + 1e-42
  prove (F64(arriving * survives) + F64(broken) - F64(arriving)).abs()
    <= 1.3e-7 * F64(arriving) + 1e-42
  prove (F64(more_dust) - dust_past - F64(broken)).abs()
    <= 6.1e-8 * (F64(dust) + F64(broken)) + 1e-42
  prove (F64(more_chips) - chips_past - F64(broken)).abs()
    <= 6.1e-8 * (F64(chips) + F64(broken)) + 1e-42
  caught_or_past(F64(dust), F64(class.dust_caught), F64(class.dust_falls), 0.35)
  caught_or_past(F64(chips), F64(class.chips_caught), F64(class.chips_falls), 0.65)
}

proof fn caught_or_past(broke: F64, caught: F64, falls: F64, share: F64) {
  require 0.0 <= broke <= 1e33,
    0.0 <= caught <= 1.0,
    0.0 <= falls <= 1.0,
    share == 0.35 or share == 0.65
  require (caught + share * falls - share).abs() <= share * 1e-7
  claim (broke * caught + share * (broke * falls) - share * broke).abs()
    <= 1.1e-7 * (share * broke) + 1e-42

  spec miss = caught + share * falls - share
  prove (broke * miss).abs() <= 1.01e-7 * (share * broke) + 1e-50
  prove (broke * caught + share * (broke * falls) - share * broke - broke * miss).abs()
    <= 1e-14 * broke + 1e-50
}

proof fn step_conserves_mass(classes: [Class], surviving: [F32], inlet: [F32], i: Int) {
  require are_ordinary(classes), inlet.size == classes.size, surviving.size == classes.size - 1
  require 0 <= i < classes.size, are_within(surviving, 1.0), 0.0 <= inlet[i] <= 1e33

  spec here = step(classes, surviving, inlet, i)
  spec above = if i > 0 {
    step(classes, surviving, inlet, i - 1)
  } else {
    model.Step { flow: 0.0, dust: 0.0, chips: 0.0 }
  }

  require 0.0 <= above.dust <= 1e33, 0.0 <= above.chips <= 1e33

  spec before = F64(inlet[i]) + falling_mass(above.dust, above.chips)
  claim 0.0 <= here.flow <= 1e35 and 0.0 <= here.dust <= 1e35 and 0.0 <= here.chips <= 1e35
  claim is_near(F64(here.flow) + falling_mass(here.dust, here.chips), before, 6e-7 * before + 1e-40)

  if i == surviving.size {
    catching_conserves_mass(classes[i], above.dust, above.chips, inlet[i])
  } else if i > 0 {
    breaking_conserves_mass(classes[i], above.dust, above.chips, inlet[i], surviving[i])
  } else {
    top_conserves_mass(inlet[0], surviving[0])
  }
}

proof fn top_conserves_mass(inlet: F32, survives: F32) {
  require 0.0 <= inlet <= 1e33, 0.0 <= survives <= 1.0

  spec broken = inlet * (1.0 - survives)
  spec before = F64(inlet) + falling_mass(0.0, 0.0)
  claim 0.0 <= inlet * survives <= 1e35 and 0.0 <= broken <= 1e35
  claim is_near(F64(inlet * survives) + falling_mass(broken, broken), before, 6e-7 * before + 1e-40)
}

proof fn mass_grows(flows: [F32], count: Int) {
  require 0 <= count <= flows.size, none_is_negative(flows)
  claim every i in 0..=count { 0.0 <= mass(flows, i) <= mass(flows, count) }
  claim every i in 0..count { F64(flows[i]) <= mass(flows, count) }
  decreases count

  if count > 0 { mass_grows(flows, count - 1) }
}

// The most that rounding can lose or gain in so many classes, if the whole is all that goes in.
spec fn slack(count: F64, whole: F64) -> F64 { count * (6.1e-7 * whole + 1e-39) }

proof fn slack_grows(count: F64, whole: F64) {
  require 0.0 <= count <= 1000.0, 0.0 <= whole <= 1e31
  claim 0.0 <= slack(count, whole) <= 6.2e-4 * whole + 1e-35
  claim slack(count, whole) + 6.09e-7 * whole + 9e-40 <= slack(count + 1.0, whole) <= 1e30

  spec unit = 6.1e-7 * whole + 1e-39
  prove count * unit + 0.9999 * unit <= (count + 1.0) * unit
}

// What has come out and what's still falling add up to what has gone in.
spec fn balances(out: F64, falling: F64, went_in: F64, allowed: F64) -> Bool {
  is_near(out + falling, went_in, allowed)
}

proof fn keeps_balance(
  out: F64,
  falling: F64,
  went_in: F64,
  whole: F64,
  inlet: F64,
  flow: F64,
  falls_on: F64,
  allowed: F64,
  more: F64,
) {
  require 0.0 <= out <= 1e40, 0.0 <= falling <= 1e40, 0.0 <= went_in <= 1e40
  require 0.0 <= inlet <= 1e40,
    0.0 <= flow <= 1e40,
    0.0 <= falls_on <= 1e40,
    went_in + inlet <= whole <= 1e31
  require 0.0 <= allowed <= 6.2e-4 * whole + 1e-35,
    allowed + 6.09e-7 * whole + 9e-40 <= more <= 1e30
  require balances(out, falling, went_in, allowed)
  require is_near(flow + falls_on, inlet + falling, 6e-7 * (inlet + falling) + 1e-40)
  claim balances(out + flow, falls_on, went_in + inlet, more)
  claim out + flow <= 1e32 and falls_on <= 1e32

  prove inlet + falling <= 1.001 * whole + 1e-34
}

proof fn classes_conserve_mass(
  classes: [Class],
  surviving: [F32],
  inlet: [F32],
  count: Int,
  whole: F64,
) {
  require are_ordinary(classes), inlet.size == classes.size, surviving.size == classes.size - 1
  require 1 <= count <= classes.size, are_within(surviving, 1.0), none_is_negative(inlet)
  require mass(inlet, count) <= whole <= 1e31

  spec outlet = section(classes, surviving, inlet)
  spec last = step(classes, surviving, inlet, count - 1)
  claim 0.0 <= last.dust <= 1e33 and 0.0 <= last.chips <= 1e33
  claim last.flow >= 0.0 and 0.0 <= mass(outlet, count) <= 1e32
  claim balances(
    mass(outlet, count),
    falling_mass(last.dust, last.chips),
    mass(inlet, count),
    slack(F64(count), whole),
  )

  decreases count

  spec i = count - 1
  spec above = if i > 0 {
    step(classes, surviving, inlet, i - 1)
  } else {
    model.Step { flow: 0.0, dust: 0.0, chips: 0.0 }
  }

  mass_grows(inlet, count)
  if i > 0 { classes_conserve_mass(classes, surviving, inlet, i, whole) }
  step_conserves_mass(classes, surviving, inlet, i)
  prove identical(F64(count), F64(i) + 1.0)
  prove identical(mass(outlet, count), mass(outlet, i) + F64(last.flow))
  prove identical(mass(inlet, count), mass(inlet, i) + F64(inlet[i]))
  slack_grows(F64(i), whole)
  keeps_balance(
    mass(outlet, i),
    falling_mass(above.dust, above.chips),
    mass(inlet, i),
    whole,
    F64(inlet[i]),
    F64(last.flow),
    falling_mass(last.dust, last.chips),
    slack(F64(i), whole),
    slack(F64(count), whole),
  )
}

// A sieve holds back no more than before, and the pan's lets nothing through.
spec fn is_conserved(before: F64, after: F64, count: F64, is_all: Bool) -> Bool {
  rounding = count * 6.2e-7 * before + 1e-35
  0.0 <= before <= 1e32
    and 0.0 <= after <= 1e32
    and after <= before + rounding
    and (not is_all or before <= after + rounding)
}

proof fn section_conserves_mass(classes: [Class], surviving: [F32], inlet: [F32], sieve: Int) {
  require are_ordinary(classes), inlet.size == classes.size, surviving.size == classes.size - 1
  require 1 <= sieve <= classes.size, are_within(surviving, 1.0), none_is_negative(inlet)
  require mass(inlet, inlet.size) <= 1e31

  spec outlet = section(classes, surviving, inlet)
  claim none_is_negative(outlet)
  claim is_conserved(mass(inlet, sieve), mass(outlet, sieve), F64(sieve), sieve == classes.size)

  mass_grows(inlet, inlet.size)
  prove every i in 0..classes.size { outlet[i] >= 0.0 } by {
    classes_conserve_mass(classes, surviving, inlet, i + 1, 1e31)
  }

  classes_conserve_mass(classes, surviving, inlet, sieve, mass(inlet, sieve))
  spec last = step(classes, surviving, inlet, sieve - 1)
  balance_conserves(
    mass(outlet, sieve),
    falling_mass(last.dust, last.chips),
    mass(inlet, sieve),
    F64(sieve),
    sieve == classes.size,
  )
}

proof fn balance_conserves(out: F64, falling: F64, went_in: F64, count: F64, is_all: Bool) {
  require 0.0 <= out <= 1e32, 0.0 <= falling <= 1e40, 0.0 <= went_in <= 1e31, 1.0 <= count <= 1000.0
  require balances(out, falling, went_in, slack(count, went_in)), not is_all or falling == 0.0
  claim is_conserved(went_in, out, count, is_all)
}

proof fn little_is_gained(before: F64, after: F64, count: F64, is_all: Bool) {
  require is_conserved(before, after, count, is_all), 1.0 <= count <= 1000.0
  claim after <= 1.001 * before + 1e-34
}

proof fn roundings_add_up(
  inlet: F64,
  first: F64,
  second: F64,
  outlet: F64,
  count: F64,
  is_all: Bool,
) {
  require 1.0 <= count <= 1000.0, is_conserved(inlet, first, count, is_all)
  require is_conserved(first, second, count, is_all), is_conserved(second, outlet, count, is_all)

  spec rounding = 2e-6 * count * inlet + 1e-33
  claim outlet <= inlet + rounding and (not is_all or inlet <= outlet + rounding)

  prove count * 6.2e-7 * first <= count * 6.3e-7 * inlet + 1e-35
  prove count * 6.2e-7 * second <= count * 6.3e-7 * inlet + 1e-35
}

proof fn next_section(classes: [Class], load: F32, inlet: [F32], done: Int, sieve: Int) {
  require are_ordinary(classes), inlet.size == classes.size, 1 <= sieve <= classes.size
  require 1e-4 <= load <= 1e30, done >= 0

  spec before = ground(classes, load, inlet, done)
  spec after = ground(classes, load, inlet, done + 1)
  spec size = classes.size

  require none_is_negative(before), mass(before, size) <= 1e31

  claim none_is_negative(after) and mass(after, size) <= 1.001 * mass(before, size) + 1e-34
  claim 0.0 <= mass(before, size) and 0.0 <= mass(after, size) <= 1e32
  claim is_conserved(mass(before, sieve), mass(after, sieve), F64(sieve), sieve == size)

  spec surviving = survivals(classes, load)
  prove are_within(surviving, 1.0)
  section_conserves_mass(classes, surviving, before, sieve)
  section_conserves_mass(classes, surviving, before, size)
  little_is_gained(mass(before, size), mass(after, size), F64(size), true)
}

// What comes back to the mill stays where the bounds above hold, from one pass to the next.
pub spec fn is_in_range(feed: F32, back: Return) -> Bool {
  none_is_negative(back.flows)
    and identical(back.load, model.load(feed, back.flows, back.flows.size))
    and back.load <= F32(most_tph)
}

pub proof fn load_grows(feed: F32, flows: [F32], count: Int) {
  require 0 <= count <= flows.size, feed >= 0.0, none_is_negative(flows)
  claim every i in 0..=count {
    feed <= model.load(feed, flows, i) <= model.load(feed, flows, count)
  }

  claim every i in 0..count { flows[i] <= model.load(feed, flows, count) }
  decreases count

  if count > 0 { load_grows(feed, flows, count - 1) }
}

proof fn nothing_adds_nothing(feed: F32, size: Int, count: Int) {
  require 0 <= count <= size, F32(least_tph) <= feed <= F32(most_tph)
  claim identical(model.load(feed, model.empty(size), count), feed)
  decreases count

  if count > 0 {
    nothing_adds_nothing(feed, size, count - 1)
    prove identical(model.empty(size)[count - 1], 0.0) and identical(feed + 0.0, feed)
  }
}

proof fn mass_is_bounded(flows: [F32], count: Int) {
  require 0 <= count <= flows.size <= 1000, are_within(flows, 1e21)
  claim 0.0 <= mass(flows, count) <= F64(count) * 2e21
  decreases count

  if count > 0 { mass_is_bounded(flows, count - 1) }
}

proof fn inlet_is_in_range(classes: [Class], feed: F32, back: Return) {
  require are_ordinary(classes), back.flows.size == classes.size
  require F32(least_tph) <= feed <= F32(most_tph), is_in_range(feed, back)

  spec inlet = model.inlet(classes, feed, back.flows)
  claim 1e-4 <= back.load <= 1e30 and none_is_negative(inlet) and mass(inlet, inlet.size) <= 1e30

  load_grows(feed, back.flows, classes.size)
  prove are_within(back.flows, F32(most_tph))
  prove are_within(inlet, 1e21)
  mass_is_bounded(inlet, inlet.size)
}

proof fn no_reject_is_negative(classes: [Class], shares: [F32], feed: F32, back: Return) {
  require are_ordinary(classes), shares.size == classes.size, back.flows.size == classes.size
  require are_within(shares, 1.0), F32(least_tph) <= feed <= F32(most_tph), is_in_range(feed, back)

  spec discharge = model.discharge(classes, feed, back)
  claim none_is_negative(model.rejects_of(model.separated(discharge, shares)))

  spec inlet = model.inlet(classes, feed, back.flows)
  inlet_is_in_range(classes, feed, back)
  trip_conserves_mass(classes, back.load, inlet, classes.size)
  prove every i in 0..classes.size { model.separated(discharge, shares)[i].rejects >= 0.0 } by {
    separator_conserves_mass(discharge, shares, i)
  }
}

pub proof fn stays_in_range(trial: Trial, pass: Int) {
  require pass >= 0, is_ordinary(trial), is_running(trial, pass)
  claim is_in_range(F32(trial.feed_tph), trial.before(pass))
  decreases pass

  spec feed = F32(trial.feed_tph)
  spec size = trial.classes.size
  if pass == 0 {
    nothing_adds_nothing(feed, size, size)
  } else {
    stays_in_range(trial, pass - 1)
    no_reject_is_negative(trial.classes, trial.shares, feed, trial.before(pass - 1))
    load_grows(feed, trial.before(pass).flows, size)
  }
}
