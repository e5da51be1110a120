import ./lab { Passing, Percent }
import ./plain
import ./plant { Setting }
import ./samples { Variation, lab_of }

const surveyed: List<Setting> = [
  Setting { feed_tph: 80.0, speed_rpm: 1000.0 },
  Setting { feed_tph: 95.0, speed_rpm: 700.0 },
]

// Returns the percentage of the plain model's product that passes each sieve.
fn cement_of(plant: Plant, setting: Setting) -> List<F64> {
  product = plain.circulate(Plant { ..plant, capacity_tph: F64.infinity() }, setting).product
  List.filled_by(product.size, i => 100.0 * plain.total(product[i..]) / plain.total(product))
}

test "exact surveys give back the plant that they came from" {
  rates = sieves.grain_sizes(samples.works().sieves)[..6].map(size => 0.004 * size.pow(0.8))
  actual = Plant { ..samples.works(), rates }
  fitted = fit_plant(lab_of(actual, surveyed[..each(1, 2)], places: 9))
  for i, rate in fitted.rates { expect (rate / actual.rates[i]).is_near(1.0, 0.02) }
  expect fitted.separator.cut_um.is_near(40.0, 0.01)
  expect fitted.separator.sharpness.is_near(2.5, 0.01)
  expect fitted.separator.bypass.is_near(0.15, 0.001)
  expect fitted.separator.power_at(1000.0).is_near(200.0, 1e-9)
  expect plain.are_near(fitted.clinker, actual.clinker, 1e-9)
  expect fitted.mill_kw == 3600.0 and fitted.capacity_tph == 400.0
}

// Each of the three coarsest classes is at most 2% of the discharge, so those lean to the trend.
test "rates that follow no curve are found for the classes that the sieves show well" {
  actual = samples.works()
  fitted = fit_plant(lab_of(actual, surveyed[..each(1, 2)], places: 9))
  for i in 3..6 {
    expect (fitted.rates[i] / actual.rates[i]).is_near(1.0, 0.005)
  }
}

test "surveys read to a tenth of a point predict a new setting to half a point" (
  variation: Variation,
) {
  actual = variation.plant()
  fitted = fit_plant(lab_of(actual, surveyed, places: 1))
  untried = Setting { feed_tph: 90.0, speed_rpm: 1150.0 }
  expect plain.are_near(cement_of(fitted, untried), cement_of(actual, untried), 0.5)
}

test "a class that's always empty gets a rate from its neighbors' trend" {
  actual = Plant { ..samples.works(), clinker: [0.0, 0.9, 0.05, 0.03, 0.01, 0.01, 0.0] }
  rates = fit_plant(lab_of(actual, surveyed, places: 1)).rates
  expect rates[1] < rates[0] < 5.0 * rates[1]
}

test "the mill's power and the clinker are the surveys' averages" {
  var lab = lab_of(samples.works(), surveyed, places: 1)
  lab.surveys[1].mill_kw = 3400.0
  lab.surveys[1].clinker[1] = 40.0
  fitted = fit_plant(lab)
  expect fitted.mill_kw == 3500.0 and fitted.clinker[0].is_near(0.65, 1e-12)
}

test "two sieves are enough to fit" {
  actual = Plant { ..samples.works(), sieves: [200.0, 45.0], clinker: [1.0, 0.0], rates: [0.05] }
  expect fit_plant(lab_of(actual, surveyed, places: 9)).rates[0].is_near(0.05, 1e-4)
}

// Mass is only proved to be conserved, and the lanes only take their shortcut, in such a plant.
test "a fitted plant is an ordinary one" (variation: Variation) {
  expect fit_plant(lab_of(variation.plant(), surveyed, places: 1)).is_ordinary()
}

type Tenths = Int where -5 <= it <= 5

// A survey as a works' lab takes one: near the usual speed, and up to half a point out.
data RoughRun {
  extra_feed: Int where 0 <= it <= 30,
  extra_rpm: Int where 0 <= it <= 10,
  rejects_errors: [Tenths; 7],
  product_errors: [Tenths; 7],
}

// Returns the results on some of the sieves, with an error in each but the first.
fn misread(exact: Passing, stack: [Int], errors: [Tenths]) -> Passing {
  var results: List<F64> = [100.0]
  for i in 1..stack.size {
    results.push((exact[stack[i]] + F64(errors[i]) / 10.0).clamp(0.0, results[i - 1]))
  }

  results.map(result => Percent(result))
}

fn RoughRun.survey(self, plant: Plant, stack: [Int]) -> Survey {
  setting = Setting { feed_tph: 60.0 + F64(@extra_feed), speed_rpm: 1200.0 + F64(@extra_rpm) }
  exact = copy lab_of(plant, [setting], places: 1).surveys[0]
  Survey {
    ..exact,
    clinker: stack.map(sieve => exact.clinker[sieve]),
    discharge: stack.map(sieve => exact.discharge[sieve]),
    rejects: misread(exact.rejects, stack, @rejects_errors),
    product: misread(exact.product, stack, @product_errors),
  }
}

// Which of the works' sieves a lab has.
const stacks: List<List<Int>> = [[0, 4], [0, 3, 4], [0, 4, 5], [0, 2, 3, 4], [0, 1, 2, 3, 4, 5, 6]]

fn product_share(curve: Separator, size_um: F64, rpm: F64) -> F64 {
  curve.product_share(curve.size_factor(size_um), curve.speed_factor(rpm))
}

// Mass is only proved to be conserved, and a setting can only settle, with shares from 0 to 1.
test "rough surveys give a separator that works at every speed, with no sudden jump" (
  variation: Variation,
  runs: [RoughRun; 2],
) {
  actual = variation.plant()
  for stack in stacks {
    openings = stack.map(sieve => actual.sieves[sieve])
    surveys = runs[..].map(run => run.survey(actual, stack))

    // The lab's file is refused if a discharge isn't between its rejects and its product.
    if not surveys.all(survey => 0.0 < survey.reject_share() < 1.0) { continue }

    fitted = fit_plant(Lab { sieves: openings, capacity_tph: 400.0, surveys, targets: [] })
    expect fitted.is_ordinary()

    curve = fitted.separator
    for size_um in sieves.grain_sizes(openings) {
      // The first and the last are as far as --speed goes.
      for rpm in [0.001, 600.0, 1200.0, 2400.0, 9.3e15] {
        expect 0.0 <= product_share(curve, size_um, rpm) <= 1.0
      }

      expect product_share(curve, size_um, 1200.0) - product_share(curve, size_um, 1212.0) <= 0.03
    }
  }
}
