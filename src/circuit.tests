import ./plain
import ./samples { Stack, Variation, setting_of }

const enough_passes = 2000

fn setting(feed_tph: F64, speed_rpm: F64) -> Setting { Setting { feed_tph, speed_rpm } }

fn run_alone(plant: Plant, chosen: Setting, max_passes: Int = enough_passes) -> Outcome {
  Circuit.new(plant).circulate(chosen, max_passes)
}

// The passes stop a little short of the true steady state, so a load within 0.1% of the capacity
// may go either way.
fn expect_plain_outcome(plant: Plant, chosen: Setting, ended: Outcome) {
  expected = plain.circulate(plant, chosen)
  match ended {
    :settled(steady) => {
      product = steady.splits.map(split => F64(split.product))
      rejects = steady.splits.map(split => F64(split.rejects))
      expect expected.is_still and expected.peak_load <= 1.001 * plant.capacity_tph
      expect plain.are_near(product, expected.product, 1e-4 * chosen.feed_tph)
      expect plain.are_near(rejects, expected.rejects, 1e-3 * plant.capacity_tph)
    }
    :overloaded => expect expected.peak_load >= 0.999 * plant.capacity_tph
    :unresolved => panic("there were enough passes")
  }
}

test "it agrees with the plain model" (variation: Variation, choices: [(u8, u8); 16]) {
  plant = variation.plant()
  for chosen in choices.map(setting_of) {
    expect_plain_outcome(plant, chosen, run_alone(plant, chosen))
  }
}

test "it agrees with the plain model with 15 to 30 sieves" (stack: Stack, choices: [(u8, u8); 4]) {
  plant = stack.plant()
  for chosen in choices.map(setting_of) {
    expect_plain_outcome(plant, chosen, run_alone(plant, chosen))
  }
}

test "more and more feed chokes the mill" {
  settings = List.filled_by(16, k => setting(40.0 + 10.0 * F64(k), 1200.0))
  outcomes = settings.map(chosen => run_alone(samples.works(), chosen))
  expect outcomes[0] is :settled(_) and outcomes[15] is :overloaded
  for k, ended in outcomes { expect_plain_outcome(samples.works(), settings[k], ended) }
}

test "no class coarser than the clinker ever holds anything" (variation: Variation, start: u8) {
  coarsest = Int(start) % 7
  clinker = List.filled_by(7, i => if i == coarsest { 1.0 } else { 0.0 })
  ended = run_alone(Plant { ..variation.plant(), clinker }, setting(20.0, 500.0))
  :settled(steady) = ended else panic("a light feed should settle")
  expect steady.splits[..coarsest].all(split => split == Split { product: 0.0, rejects: 0.0 })
  expect steady.splits[coarsest..].all(split => split.product >= 0.0 and split.rejects >= 0.0)
  expect steady.splits[coarsest].product <= 20.0
}

test "a setting that runs out of passes is unresolved" {
  expect run_alone(samples.works(), setting(100.0, 1000.0), each(0, 1, 5)) is :unresolved
}

test "a feed above the mill's capacity overloads it on the first pass" {
  expect run_alone(samples.works(), setting(401.0, 1.0), 1) is :overloaded
}

test "grains that never break and never leave choke the mill in the end" {
  var plant = samples.works()
  plant.rates[0] = 0.0
  expect run_alone(plant, setting(1.0, 1000.0), 100) is :unresolved
  expect run_alone(plant, setting(1.0, 1000.0)) is :overloaded
}
