// Deals a grid's settings out to the lanes and the cores.
//
// A patch is a small rectangle of the grid, with a setting for each lane. A tile is a rectangle of
// patches, which one core takes, so that it prepares each of their feed rates and speeds just once.
// A band is a row of tiles, as wide as the grid. A core tries its tile in every condition of drift
// before it moves on, so no condition's verdicts are ever held for the whole grid.
part proofs/tiles

import parallel
import ./axis { Axis }
import ./grid { Grid, as_float }
import ./job { Job }
import ./lane_verdicts { LaneVerdicts }
import ./lanes { Lanes, Separators }
import ./rows { lane_count }
import ./standing { Standing }
import ./standings { Standings }

// Larger tiles would spend less on preparing, but share the work less evenly and take more cache.
const patches_across = 16
const most_patches_down = 64
const least_bands = 16

// A grid with more bands than this gives each core several at a time.
const most_parts = 1024

const spread_samples = 7

// In settings.
data Shape { height: Int, width: Int } where height >= 1, width >= 1

// Some neighboring rows or columns of the grid.
data Span { start: Size, end: Size } where start < end

fn Span.size(self) -> Int { @end - @start }

// A patch that hangs over the edge repeats the last row or column in its spare lanes.
fn Span.nearest(self, offset: Int) -> Int { min(@start + offset, @end - 1) }

// A span is cut into pieces of one size, apart from the last, which may be smaller.
fn Span.pieces(self, size: Int) -> Int {
  require size >= 1
  claim result >= 1 and (result - 1) * size < @size() <= result * size

  @size().ceil_div(size)
}

fn Span.piece(self, n: Int, size: Int) -> Span {
  require size >= 1, 0 <= n < @pieces(size)
  claim result.start == @cut(n, size) and result.end == @cut(n + 1, size)
  claim result.start == @start + n * size and result.size() <= size

  start = @start + n * size
  Span { start, end: start + min(size, @end - start) }
}

spec fn Span.cut(self, n: Int, size: Int) -> Int { min(@start + n * size, @end) }

// Returns every setting's standing, in the grid's order.
pub fn try_grid(job: Job) -> Standings {
  claim job.is_answered_by(result.list())

  patch = patch_shape(job.grid)
  patches_down = (job.grid.feeds.size() / patch.height / least_bands).clamp(1, most_patches_down)
  tile = Shape { height: patches_down * patch.height, width: patches_across * patch.width }
  try_in_tiles(job, patch, tile)
}

fn patch_shapes() -> List<Shape> {
  List.filled_by(lane_count.trailing_zeros() + 1, n => {
    Shape { height: 1 << n, width: lane_count >> n }
  })
}

// Lanes are wasted where a patch hangs over the grid's edge. They're also wasted while they wait
// for their patch's slowest setting, which happens more if its settings are far apart.
fn patch_shape(grid: Grid) -> Shape {
  shapes = patch_shapes()
  best = shapes.min_by(shape => {
    patches = grid.feeds.size().ceil_div(shape.height) * grid.speeds.size().ceil_div(shape.width)
    F64(patches) * (1.0 + spread(grid.feeds, shape.height) + spread(grid.speeds, shape.width))
  })

  best else panic("there's always a shape")
}

// Returns how far apart some neighbors on an axis usually are, as a share of its middle value.
// That's the median of a few places, so that a gap or a few coarse steps don't hide the fine ones.
fn spread(axis: Axis, count: Int) -> F64 {
  size = axis.size()
  steps = min(count, size) - 1
  distances = List.filled_by(spread_samples, n => {
    first = (size - 1 - steps) * (2 * n + 1) / (2 * spread_samples)
    as_float(axis.at(first + steps) - axis.at(first))
  })

  middle = (as_float(axis.at((size - 1) / 2)) + as_float(axis.at(size / 2))) / 2.0
  distances.sorted_by(distance => distance)[spread_samples / 2] / middle
}

fn try_in_tiles(job: Job, patch: Shape, tile: Shape) -> Standings {
  require patch.height * patch.width == lane_count
  claim job.is_answered_by(result.list())

  rows = Span { start: 0, end: job.grid.feeds.size() }
  part_height = rows.pieces(tile.height).ceil_div(most_parts) * tile.height
  parts = parallel.filled_by(
    rows.pieces(part_height),
    n => try_rows(job, patch, tile, rows.piece(n, part_height)),
  )

  spec columns = all_columns(job)
  var found = Standings.new()
  for n, part in parts {
    invariant found.list() == area(job, 0, rows.cut(n, part_height), columns)

    proof areas_join(job, 0, rows.cut(n, part_height), rows.cut(n + 1, part_height), columns)
    found.append(part)
  }

  proof whole_area_answers(job)
  found
}

fn try_rows(job: Job, patch: Shape, tile: Shape, rows: Span) -> Standings {
  proved require patch.height * patch.width == lane_count and rows.end <= job.grid.feeds.size()
  claim result.list() == area(job, rows.start, rows.end, all_columns(job))

  var found = Standings.new()
  for n in 0..rows.pieces(tile.height) {
    invariant found.list() == area(job, rows.start, rows.cut(n, tile.height), all_columns(job))

    band = rows.piece(n, tile.height)
    proof areas_join(job, rows.start, band.start, band.end, all_columns(job))
    add_band(edit found, job, patch, band, tile.width)
  }

  found
}

fn add_band(edit found: Standings, job: Job, patch: Shape, band: Span, tile_width: Int) {
  proved require patch.height * patch.width == lane_count and band.end <= job.grid.feeds.size()
  proved require tile_width >= 1
  claim found.list() == old found.list() + area(job, band.start, band.end, all_columns(job))

  columns = all_columns(job)
  tiles = parallel.filled_by(columns.pieces(tile_width), n => {
    try_tile(job, patch, band, columns.piece(n, tile_width))
  })

  for row in 0..band.size() {
    invariant found.list() == old found.list() + area(job, band.start, band.start + row, columns)

    spec above = found.list()
    for n, tile in tiles {
      invariant found.list() == above + line(job, band.start + row, 0, columns.cut(n, tile_width))

      piece = columns.piece(n, tile_width)
      proof line_of_area(job, band.start, band.end, piece, row)
      found.add_part(tile, row * piece.size(), (row + 1) * piece.size())
    }
  }
}

fn all_columns(job: Job) -> Span { Span { start: 0, end: job.grid.speeds.size() } }

// Returns the tile's standings, row by row.
fn try_tile(job: Job, patch: Shape, band: Span, columns: Span) -> Standings {
  proved require patch.height * patch.width == lane_count
  proved require band.end <= job.grid.feeds.size() and columns.end <= job.grid.speeds.size()
  claim result.list() == area(job, band.start, band.end, columns)

  var found = try_one_circuit(job, patch, band, columns)
  for n, condition in job.conditions {
    invariant found.list() == area(up_to(job, n), band.start, band.end, columns)

    proof area_takes_condition(job, n, band, columns)
    if not found.are_final() {
      found = found.after(try_one_circuit(job.under(condition), patch, band, columns))
    }
  }

  found
}

// Tries the tile in just the job's own circuit, which is the fit's or one condition's.
fn try_one_circuit(job: Job, patch: Shape, band: Span, columns: Span) -> Standings {
  proved require patch.height * patch.width == lane_count
  proved require band.end <= job.grid.feeds.size() and columns.end <= job.grid.speeds.size()

  spec alone = up_to(job, 0)
  claim result.list() == area(alone, band.start, band.end, columns)

  separators = List.filled_by(columns.pieces(patch.width), n => {
    separators_for(job, columns.piece(n, patch.width), patch.width)
  })

  var found = Standings.new(), flows = Lanes.new(job.circuit, job.targets)
  for strip in 0..band.pieces(patch.height) {
    invariant found.list() == area(alone, band.start, band.cut(strip, patch.height), columns)

    rows = band.piece(strip, patch.height)
    feed(edit flows, job, rows, patch)

    var patches = List<LaneVerdicts>()
    for n, at_speeds in separators {
      // Each patch so far has the verdicts of its own rows and columns.
      invariant every m, tried in patches {
        is_patch(tried, alone, rows, columns.piece(m, patch.width), patch.width)
      }

      spec batch = flows.batch(at_speeds)
      tried = flows.circulate(at_speeds, job.max_passes)
      proof lanes_make_patch(tried, batch, alone, rows, columns.piece(n, patch.width), patch)
      patches.push(tried)
    }

    proof areas_join(alone, band.start, rows.start, rows.end, columns)
    add_patches(edit found, patches, patch.width, rows, columns, proof_only(alone))
  }

  found
}

// The speeds repeat in each row of the patch.
fn separators_for(job: Job, columns: Span, patch_width: Int) -> Separators {
  proved require patch_width >= 1 and columns.end <= job.grid.speeds.size()
  claim has_speeds(result.shares, job, columns, patch_width)

  speeds = job.grid.speeds.floats_at(patch_width, k => columns.nearest(k))
  Separators.new(job.circuit, speeds)
}

// Each row of the patch has one feed rate.
fn feed(edit flows: Lanes, job: Job, rows: Span, patch: Shape) {
  proved require patch.height * patch.width == lane_count and rows.end <= job.grid.feeds.size()
  claim flows.is_fed() and flows.has_setup_of(old flows)
  claim has_feeds(flows.exact_feed, job, rows, patch.width)

  last = job.grid.feeds.size() - 1
  rates = job.grid.feeds.floats_at(patch.height, k => last - rows.nearest(k))
  flows.set_feeds(lane => rates[lane / patch.width])
}

// Adds the verdicts of patches that lie side by side, leaving out the spare lanes.
fn add_patches(
  edit found: Standings,
  patches: [LaneVerdicts],
  patch_width: Int,
  rows: Span,
  columns: Span,
  job: ProofOnly<Job>,
) {
  proved require job.conditions.is_empty()
  proved require patch_width >= 1 and patches.size == columns.pieces(patch_width)
  proved require every n, patch in patches {
    is_patch(patch, job, rows, columns.piece(n, patch_width), patch_width)
  }

  claim found.list() == old found.list() + area(job, rows.start, rows.end, columns)

  first = patches[0].at(0)
  if patches.all(patch => patch.all_are(first)) {
    proof patches_are_alike(patches, patch_width, job, rows, columns, first)
    found.add(Standing(first), rows.size() * columns.size())
    return
  }

  for row in 0..rows.size() {
    spec above = found.list()
    for n, patch in patches {
      invariant found.list()
        == above + line(job, rows.start + row, columns.start, columns.cut(n, patch_width))

      piece = columns.piece(n, patch_width)
      for k in 0..piece.size() {
        invariant found.list()
          == above + line(job, rows.start + row, columns.start, piece.start + k)

        verdict = patch.at(row * patch_width + k)
        found.add(Standing(verdict), 1)
      }
    }
  }
}
