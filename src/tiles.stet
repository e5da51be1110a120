// Deals a grid's settings out to the lanes and the cores.
//
// A patch is a small rectangle of the grid, with a setting for each lane. A tile is a rectangle of
// patches, which one core takes, so that it prepares each of their feed rates and speeds just once.
// A band is a row of tiles, as wide as the grid.
import parallel
import ./grid { Grid, Range, as_float }
import ./job { Job }
import ./lane_verdicts { LaneVerdicts }
import ./lanes { Lanes, Separators }
import ./rows { lane_count }
import ./verdicts { Verdicts }

// Larger tiles would spend less on preparing, but share the work less evenly and take more cache.
const patches_across = 16
const most_patches_down = 64
const least_bands = 16

// A grid with more bands than this gives each core several at a time.
const most_parts = 1024

// In settings.
data Shape { height: Int, width: Int } where height >= 1, width >= 1

// Some neighboring rows or columns of the grid.
data Span { start: Int, end: Int }

fn Span.size(self) -> Int { @end - @start }

// A patch that hangs over the edge repeats the last row or column in its spare lanes.
fn Span.nearest(self, index: Int) -> Int { min(index, @end - 1) }

fn nth_span(n: Int, size: Int, total: Int) -> Span {
  Span { start: n * size, end: min((n + 1) * size, total) }
}

// Returns every setting's verdict, in the grid's order.
pub fn try_grid(job: Job) -> Verdicts {
  patch = patch_shape(job.grid)
  patches_down = (job.grid.feeds.size() / patch.height / least_bands).clamp(1, most_patches_down)
  tile = Shape { height: patches_down * patch.height, width: patches_across * patch.width }
  try_in_tiles(job, patch, tile)
}

fn patch_shapes() -> List<Shape> {
  List.filled_by(lane_count.trailing_zeros() + 1, n => {
    Shape { height: 1 << n, width: lane_count >> n }
  })
}

// Lanes are wasted where a patch hangs over the grid's edge. They're also wasted while they wait
// for their patch's slowest setting, which happens more if its settings are far apart.
fn patch_shape(grid: Grid) -> Shape {
  shapes = patch_shapes()
  best = shapes.min_by(shape => {
    patches = grid.feeds.size().ceil_div(shape.height) * grid.speeds.size().ceil_div(shape.width)
    F64(patches) * (1.0 + spread(grid.feeds, shape.height) + spread(grid.speeds, shape.width))
  })

  best else panic("there's always a shape")
}

// Returns how far apart some neighbors in a range are, as a share of the range's middle.
fn spread(range: Range, count: Int) -> F64 {
  middle = (as_float(range.from) + as_float(range.to)) / 2.0
  F64(min(count, range.size()) - 1) * as_float(range.step) / middle
}

fn try_in_tiles(job: Job, patch: Shape, tile: Shape) -> Verdicts {
  height = job.grid.feeds.size()
  parallel.fold(
    height.ceil_div(tile.height),
    most_parts,
    Verdicts.new(),
    (edit found, n) => add_band(
      edit found,
      job,
      patch,
      nth_span(n, tile.height, height),
      tile.width,
    ),
    (edit found, take later) => found.append(later),
  )
}

fn add_band(edit found: Verdicts, job: Job, patch: Shape, band: Span, tile_width: Int) {
  width = job.grid.speeds.size()
  tiles = parallel.filled_by(width.ceil_div(tile_width), n => {
    try_tile(job, patch, band, nth_span(n, tile_width, width))
  })

  for row in 0..band.size() {
    for n, tile in tiles {
      columns = nth_span(n, tile_width, width).size()
      found.add_part(tile, row * columns, (row + 1) * columns)
    }
  }
}

// Returns the tile's verdicts, row by row.
fn try_tile(job: Job, patch: Shape, band: Span, columns: Span) -> Verdicts {
  separators = List.filled_by(columns.size().ceil_div(patch.width), n => {
    left = columns.start + n * patch.width
    speeds = List.filled_by(patch.width, k => job.grid.speeds.at(columns.nearest(left + k)))
    Separators.new(job.circuit, speeds.map(as_float))
  })

  var found = Verdicts.new(), flows = Lanes.new(job.circuit, job.targets)
  for top in band.start..band.end by patch.height {
    rates = List.filled_by(patch.height, k => as_float(job.grid.feed_of_row(band.nearest(top + k))))
    flows.set_feeds(lane => rates[lane / patch.width])
    patches = separators.map(at_speeds => flows.circulate(at_speeds, job.max_passes))
    inside = Shape { height: min(patch.height, band.end - top), width: columns.size() }
    add_patches(edit found, patches, patch.width, inside)
  }

  found
}

// Adds the verdicts of patches that lie side by side, leaving out the spare lanes.
fn add_patches(edit found: Verdicts, patches: [LaneVerdicts], patch_width: Int, inside: Shape) {
  first = patches[0].at(0)
  if patches.all(patch => patch.all_are(first)) {
    found.add(first, inside.height * inside.width)
    return
  }

  for row in 0..inside.height {
    for n, patch in patches {
      for k in 0..nth_span(n, patch_width, inside.width).size() {
        found.add(patch.at(row * patch_width + k), 1)
      }
    }
  }
}
