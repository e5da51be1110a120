import ./drift { Drift }
import ./grid { Grid }
import ./plain
import ./plant { Plant, Setting }
import ./separator { Separator }
import ./samples { Variation, cement, grid_of, job_of, verdicts_in }
import ./targets { Verdict }

fn sweep_of(plant: Plant, grid: Grid, max_passes: Int = 2000, drift: Drift = Drift {}) -> Sweep {
  run(job_of(plant, grid, max_passes, drift))
}

fn plain_verdict(plant: Plant, setting: Setting) -> Verdict {
  flows = plain.circulate(plant, setting)
  if flows.peak_load > plant.capacity_tph { return :overloaded }
  total = plain.total(flows.product)
  is_met = plain.total(flows.product[4..]) >= 0.9 * total and flows.product[6] <= 0.4 * total
  if is_met { :on_target } else { :off_target }
}

test "it finds what a search with the plain model finds" {
  swept = sweep_of(samples.works(), grid_of("60:160:10", "600:1800:150"))
  var expected = List<Verdict>(), on_target = List<Setting>()
  for feed in reverse 6..=16 {
    for speed in 600..=1800 by 150 {
      setting = Setting { feed_tph: F64(10 * feed), speed_rpm: F64(speed) }
      verdict = plain_verdict(samples.works(), setting)
      expected.push(verdict)
      if verdict is :on_target { on_target.push(setting) }
    }
  }

  expect expected.has(each(Verdict.on_target, :off_target, :overloaded))
  expect verdicts_in(swept.standings) == expected
  expect swept.best(1000).map(pick => pick.point.setting()) == on_target
  expect swept.best(3).map(pick => pick.point.setting()) == on_target[..3]
}

test "each setting gets its own verdict, and is counted once, whatever the grid's shape" (
  variation: Variation,
  rows: u8,
  columns: u8,
  max_passes: u8,
) {
  (feeds, speeds) = (Int(rows % 6) + 1, Int(columns % 9) + 1)
  grid = grid_of("40:{40 * feeds}:40", "300:{300 * speeds}:300")
  swept = sweep_of(variation.plant(), grid, max_passes)
  for index, verdict in verdicts_in(swept.standings) {
    expect verdict == judge(swept.job.outcome_at(grid.point(index)), cement)
  }

  counts = swept.counts()
  expect counts.settled + counts.overloaded + counts.unresolved == feeds * speeds
  expect swept.best(100).size == counts.on_target
}

test "nothing is recommended if nothing has settled" {
  swept = sweep_of(samples.works(), grid_of("60:100:10", "900:1200:100"), max_passes: 1)
  expect swept.counts() == Counts { unresolved: 20 }
  expect swept.best(5).is_empty()
}

test "a recommendation is for its own feed, within the mill's capacity" (variation: Variation) {
  for pick in sweep_of(variation.plant(), grid_of("40:200:20", "800:1600:400")).best(5) {
    feed_tph = pick.point.setting().feed_tph
    expect pick.steady.product_tph().is_near(feed_tph, 1e-4 * feed_tph)
    expect pick.steady.load_tph() <= 400.0
  }
}

// The works with clinker that's 6% harder or softer, and a cut that's 4% coarser or finer.
fn plain_corners() -> List<Plant> {
  works = samples.works()
  [0.94, 1.06][..].flat_map(hardness => [41.6, 38.4][..].map(cut_um => Plant {
    ..works,
    rates: works.rates.map(rate => rate * hardness),
    separator: Separator { ..works.separator, cut_um },
  }))
}

test "under drift, it finds what a search with the plain model finds" {
  drift = Drift { hardness: 6, cut: 4 }
  swept = sweep_of(samples.works(), grid_of("60:160:10", "600:1800:150"), drift: drift)
  var holding = List<Setting>(), fragile = 0
  for feed in reverse 6..=16 {
    for speed in 600..=1800 by 150 {
      setting = Setting { feed_tph: F64(10 * feed), speed_rpm: F64(speed) }
      if plain_verdict(samples.works(), setting) is not :on_target { continue }
      if plain_corners().all(plant => plain_verdict(plant, setting) is :on_target) {
        holding.push(setting)
      } else {
        fragile += 1
      }
    }
  }

  expect holding.size > 0 and fragile > 0
  expect swept.best(1000).map(pick => pick.point.setting()) == holding
  expect swept.counts().holding == holding.size and swept.counts().fragile == fragile
}

test "drift changes no verdict as fitted, and a setting holds in a grid just if it does alone" (
  variation: Variation,
  drift: Drift,
) {
  plant = variation.plant()
  swept = sweep_of(plant, grid_of("60:120:30", "900:1300:400"), drift: drift)
  expect verdicts_in(swept.standings) == verdicts_in(sweep_of(plant, swept.job.grid).standings)

  var holding = List<Point>()
  for index in 0..swept.job.grid.size {
    point = swept.job.grid.point(index)
    verdicts = samples.verdicts_alone(swept.job, point.setting())
    if verdicts.all(verdict => verdict is :on_target) { holding.push(point) }
  }

  expect swept.best(100).map(pick => pick.point) == holding
}
