import ./plant { Plant, Setting }
import ./rows { lane_count }
import ./samples { Stack, Variation, cement, setting_of }
import ./targets { Verdict, judge }

// Expects each lane to end as its setting does alone, and returns the verdicts. The settings repeat
// across the lanes.
fn verdicts_of(
  plant: Plant,
  settings: [Setting],
  wanted: [Target] = cement,
  max_passes: Int = 2000,
) -> List<Verdict> {
  whole = Circuit.new(plant)
  separators = Separators.new(whole, settings.map(setting => setting.speed_rpm))
  var batch = Lanes.new(whole, wanted)
  batch.set_feeds(lane => settings[lane % settings.size].feed_tph)
  found = batch.circulate(separators, max_passes)

  alone = settings.map(setting => judge(whole.circulate(setting, max_passes), wanted))
  for lane in 0..lane_count { expect found.at(lane) == alone[lane % settings.size] }
  alone
}

test "lanes that settle and lanes that choke share a batch" {
  settings =
    List.filled_by(lane_count, k => Setting { feed_tph: 40.0 + 1.5 * F64(k), speed_rpm: 1200.0 })
  expect verdicts_of(samples.works(), settings)
    .has(each(Verdict.on_target, :off_target, :overloaded))
}

test "a lane's verdict doesn't depend on its neighbors" (
  variation: Variation,
  choices: [(u8, u8); 19],
  max_passes: u8,
) {
  _ = verdicts_of(variation.plant(), choices.map(setting_of), max_passes: max_passes)
}

test "a lane's verdict doesn't depend on its neighbors, with 15 to 30 sieves" (
  stack: Stack,
  choices: [(u8, u8); 19],
  max_passes: u8,
) {
  wanted: List<Target> = [Target { sieve: stack.sieves * 3 / 4, min_passing: 85.0 }]
  _ = verdicts_of(stack.plant(), choices.map(setting_of), wanted, max_passes)
}

test "a lane has the same product and load as its setting alone, to the last bit" (
  variation: Variation,
  choice: (u8, u8),
  at: u8,
) {
  expect_same_bits(variation.plant(), choice, at)
}

test "it has the same bits with 15 to 30 sieves" (stack: Stack, choice: (u8, u8), at: u8) {
  expect_same_bits(stack.plant(), choice, at)
}

// A limit that's exactly the plain version's result is missed if a lane is off by one bit.
fn expect_same_bits(plant: Plant, choice: (u8, u8), at: u8) {
  setting = Setting { ..setting_of(choice), feed_tph: 10.0 + 0.3 * F64(choice.0) }
  :settled(steady) = Circuit.new(plant).circulate(setting, 2000) else return

  sieve = Int(at) % plant.sieves.size
  passing = steady.passing(:product, sieve)
  exact: List<Target> = [Target { sieve, min_passing: passing, max_passing: passing }]
  expect verdicts_of(plant, [setting], exact) == [:on_target]

  load = steady.load_tph()
  _ = verdicts_of(Plant { ..plant, capacity_tph: load }, [setting])
  expect verdicts_of(Plant { ..plant, capacity_tph: load * (1.0 - 1e-15) }, [setting])
    == [:overloaded]
}

test "a lane runs out of passes just when its setting does alone" {
  settings = List.filled_by(32, k => Setting { feed_tph: 5.0 + 6.0 * F64(k), speed_rpm: 900.0 })
  _ = verdicts_of(samples.works(), settings, max_passes: each(0, 1, 2, 3, 10, 11, 20, 21))
}

test "flows that stop changing without balancing are unresolved" {
  var plant = samples.works()
  plant.separator.bypass = 0.9995
  plant.capacity_tph = 1e9
  settings = List.filled_by(4, k => Setting { feed_tph: 0.1 + 0.1 * F64(k), speed_rpm: 900.0 })
  expect verdicts_of(plant, settings, max_passes: 1_000_000).has(:unresolved)
}

test "a plant with absurd numbers ends in the lanes as it does alone" {
  var plant = samples.works()
  absurd = each(0.0, 5e-324, 1e-40, 1e38, 1e300, F64.infinity(), F64.nan())
  match each(0..5) {
    0 => plant.mill_kw = absurd
    1 => plant.capacity_tph = absurd
    2 => plant.rates[0] = absurd
    3 => plant.rates[5] = absurd
    else => plant.separator.cut_um = absurd
  }

  settings = [0.001, 90.0, 9e15].map(feed_tph => Setting { feed_tph, speed_rpm: 900.0 })
  _ = verdicts_of(plant, settings, max_passes: 50)
}

test "a lane settles on the very pass that its setting does alone" (
  variation: Variation,
  choice: (u8, u8),
) {
  expect_same_last_pass(variation.plant(), choice)
}

test "it settles on that very pass with 15 to 30 sieves" (stack: Stack, choice: (u8, u8)) {
  expect_same_last_pass(stack.plant(), choice)
}

test "it settles on that very pass without the shortcut" (stack: Stack, choice: (u8, u8)) {
  expect_same_last_pass(Plant { ..stack.plant(), capacity_tph: 1e30 }, choice)
}

// The proofs would hold, and the sweep would only be slower, if the shortcut were never taken.
test "the shortcut is taken for a real plant, and not for absurd numbers" (stack: Stack) {
  whole = Circuit.new(stack.plant())
  var batch = Lanes.new(whole, [])
  batch.set_feeds(lane => if lane == 77 { 0.001 } else { 9e15 })
  expect batch.is_ordinary and Separators.new(whole, [0.001, 900.0, 9e15]).are_ordinary
  expect not is_calm(200.0, 200.01, 100.0, stack.sieves)

  batch.set_feeds(lane => if lane == 77 { 1e30 } else { 90.0 })
  expect not batch.is_ordinary and not Separators.new(whole, [900.0, F64.nan()]).are_ordinary
}

// The lanes only look for still flows once the load is calm, so that mustn't come a pass late.
fn expect_same_last_pass(plant: Plant, choice: (u8, u8)) {
  setting = Setting { ..setting_of(choice), feed_tph: 10.0 + 0.3 * F64(choice.0) }
  whole = Circuit.new(plant)
  passes =
    List.filled_by(512, n => n).partition_point(n => whole.circulate(setting, n) is :unresolved)
  for max_passes in [passes - 1, passes] {
    _ = verdicts_of(plant, [setting], max_passes: max_passes)
  }
}

test "two sieves are enough, with no class between the top and the pan" {
  plant = Plant { ..samples.works(), sieves: [200.0, 45.0], clinker: [0.9, 0.1], rates: [0.06] }
  settings = List.filled_by(32, k => Setting { feed_tph: 10.0 + 8.0 * F64(k), speed_rpm: 700.0 })
  found = verdicts_of(plant, settings, [Target { sieve: 1, min_passing: 90.0 }])
  expect found.has(:on_target) and found.has(:overloaded)
}

test "a batch can settle on its first pass, whatever the last batch left behind" {
  var plant = samples.works()
  plant.separator.bypass = 0.0
  whole = Circuit.new(plant)
  var batch = Lanes.new(whole, [])
  batch.set_feeds(_ => 90.0)
  expect batch.circulate(Separators.new(whole, [1000.0]), 2000).all_are(:on_target)

  // A rotor this slow sends nothing back.
  expect whole.circulate(Setting { feed_tph: 90.0, speed_rpm: 0.001 }, 1) is :settled(_)
  expect batch.circulate(Separators.new(whole, [0.001]), 1).all_are(:on_target)
}

test "targets may come in any order, and share a sieve" (sieves: [u8; 4], missed: u8) {
  setting = Setting { feed_tph: 90.0, speed_rpm: 1000.0 }
  :settled(steady) = Circuit.new(samples.works()).circulate(setting, 2000) else panic("it settles")
  var wanted = sieves.map(at => {
    sieve = Int(at) % 7
    passing = steady.passing(:product, sieve)
    Target { sieve, min_passing: passing, max_passing: passing }
  })

  expect verdicts_of(samples.works(), [setting], wanted) == [:on_target]
  wanted[Int(missed) % 4].max_passing -= 1e-13
  expect verdicts_of(samples.works(), [setting], wanted) == [:off_target]
}
