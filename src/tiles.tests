import ./drift { Drift }
import ./samples { Variation, grid_of, job_of, list_of, verdicts_alone, verdicts_in, works }
import ./targets { Verdict, judge }

fn one_by_one(job: Job) -> List<Verdict> {
  List.filled_by(job.grid.size, i => judge(job.outcome_at(job.grid.point(i)), job.targets))
}

test "each setting gets its own verdict, whatever the patches' shape" {
  job = job_of(works(), grid_of("60:240:10", "600:1800:150"))
  patch = each(patch_shapes())
  tile = Shape { height: 2 * patch.height, width: 2 * patch.width }
  expect verdicts_in(try_in_tiles(job, patch, tile)) == one_by_one(job)
}

test "tiles that end alike throughout join up with those that don't" {
  job = job_of(works(), grid_of("40:400:10", "600:1800:20"))
  found = try_in_tiles(job, Shape { height: 8, width: 16 }, Shape { height: 16, width: 32 })
  expect verdicts_in(found) == one_by_one(job)
  expect verdicts_in(found).has(each(Verdict.on_target, :off_target, :overloaded))
}

test "a grid with more bands than parts gives each part several" {
  set_time_limit(120s)
  job = job_of(works(), grid_of("200:405:0.1", "300"), max_passes: 1)
  found = try_in_tiles(job, Shape { height: 1, width: 128 }, Shape { height: 1, width: 128 })
  expect job.grid.size > 2 * most_parts and found.runs.size == 2
  expect verdicts_in(found) == one_by_one(job)
}

test "a generated grid gets the verdicts of its settings alone" (
  variation: Variation,
  feeds: (u8, u8),
  speeds: (u8, u8),
  max_passes: u8,
) {
  grid = grid_of(
    "50:{50 + Int(feeds.0)}:{Int(feeds.1) + 12}",
    "400:{400 + 8 * Int(speeds.0)}:{Int(speeds.1) + 60}",
  )

  job = job_of(variation.plant(), grid, max_passes)
  expect verdicts_in(try_grid(job)) == one_by_one(job)
}

fn standings_one_by_one(job: Job) -> List<Standing> {
  List.filled_by(job.grid.size, i => {
    all = verdicts_alone(job, job.grid.point(i).setting())
    Standing {
      as_fitted: all[0],
      never_loses_target: all[0] is :on_target
        and not all.has(:off_target)
        and not all.has(:overloaded),
      always_settles: not all.has(:overloaded) and not all.has(:unresolved),
    }
  })
}

test "under drift, each setting gets its own standing, even where whole tiles choke" {
  drift = Drift { hardness: 8, cut: 5 }
  job = job_of(works(), grid_of("60:400:20", "600:1800:60"), max_passes: 35, drift: drift)
  tile = Shape { height: 8, width: 16 }
  found = list_of(try_in_tiles(job, tile, tile))
  expect found == standings_one_by_one(job)

  // The grid has all eight standings that there are.
  expect Set.of(found).size == 8
}

test "a generated drift gives the standings of the settings alone" (
  variation: Variation,
  drift: Drift,
  max_passes: u8,
) {
  job = job_of(variation.plant(), grid_of("40:160:40", "600:1800:400"), max_passes, drift)
  expect list_of(try_grid(job)) == standings_one_by_one(job)
}

test "a patch lies along the grid's longer or finer side" {
  expect patch_shape(grid_of("95", "600:1600:0.1")) == Shape { height: 1, width: 128 }
  expect patch_shape(grid_of("60:160:0.01", "1000")) == Shape { height: 128, width: 1 }
  expect patch_shape(grid_of("60:160:0.5", "600:1600:0.001")) == Shape { height: 1, width: 128 }
  expect patch_shape(grid_of("60:160:0.01", "600:1600:0.1")).height is 8 | 16
}

test "a gap or a few coarse steps don't change a fine grid's patches" {
  fine = patch_shape(grid_of("90:100:0.01", "1000:1100:0.001"))
  expect patch_shape(grid_of("90:100:0.01", "1000:1100:0.001 100:5000:100")) == fine
  expect patch_shape(grid_of("90:100:0.01", "600:650:0.001 1450:1500:0.001")) == fine
}

test "a patch can have settings from several ranges" {
  job = job_of(
    works(),
    grid_of("80:125:15 96:99:1.5 95", "1300:1500:100 700:1100:200 900:1200:150"),
  )
  expect job.grid.size == 7 * 8 and verdicts_in(try_grid(job)) == one_by_one(job)
}
