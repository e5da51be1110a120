// What the model says that each patch, tile and band holds.
part of tiles

import /src/lanes { Batch }
import /src/model
import /src/plant { Setting }
import /src/rows { Block, WideRow, every_lane_has, lane_of, row_count, row_size }
import /src/targets { Target, Verdict, are_same }
import /src/standings { repeated }

// The standings in part of one row.
spec fn line(job: Job, row: Int, from: Int, to: Int) -> [Standing] {
  claim result.size == max(to - from, 0)
  claim every k, standing in result { standing == job.standing_in(row, from + k) }
  decreases to - from

  if to <= from {
    []
  } else {
    line(job, row, from, to - 1) + [job.standing_in(row, to - 1)]
  }
}

// The standings in a rectangle, row by row.
spec fn area(job: Job, top: Int, bottom: Int, columns: Span) -> [Standing] {
  decreases bottom - top

  if bottom <= top { return [] }
  area(job, top, bottom - 1, columns) + line(job, bottom - 1, columns.start, columns.end)
}

proof fn areas_join(job: Job, top: Int, at: Int, bottom: Int, columns: Span) {
  require top <= at <= bottom
  claim area(job, top, at, columns) + area(job, at, bottom, columns)
    == area(job, top, bottom, columns)
  decreases bottom - at

  if at < bottom { areas_join(job, top, at, bottom - 1, columns) }
}

proof fn area_size(job: Job, top: Int, bottom: Int, columns: Span) {
  require top <= bottom
  claim area(job, top, bottom, columns).size == (bottom - top) * columns.size()
  decreases bottom - top

  if top < bottom { area_size(job, top, bottom - 1, columns) }
}

proof fn line_of_area(job: Job, top: Int, bottom: Int, columns: Span, row: Int) {
  require 0 <= row < bottom - top

  spec all = area(job, top, bottom, columns)
  spec width = columns.size()
  claim 0 <= row * width <= (row + 1) * width <= all.size
  claim all[row * width..(row + 1) * width] == line(job, top + row, columns.start, columns.end)

  area_size(job, top, top + row, columns)
}

proof fn whole_area_answers(job: Job) {
  spec height = job.grid.feeds.size()
  spec all = area(job, 0, height, all_columns(job))
  claim job.is_answered_by(all)

  spec width = job.grid.speeds.size()
  area_size(job, 0, height, all_columns(job))
  prove every index in 0..all.size {
    all[index] == job.standing_in(index / width, index % width)
  } by {
    line_of_area(job, 0, height, all_columns(job), index / width)
  }
}

// The job with just its first few conditions.
spec fn up_to(job: Job, count: Int) -> Job {
  require 0 <= count <= job.conditions.size

  Job { ..job, conditions: job.conditions[..count] }
}

proof fn area_takes_condition(job: Job, n: Int, rows: Span, columns: Span) {
  require 0 <= n < job.conditions.size

  spec before = area(up_to(job, n), rows.start, rows.end, columns)
  spec tried = area(up_to(job.under(job.conditions[n]), 0), rows.start, rows.end, columns)
  spec next = area(up_to(job, n + 1), rows.start, rows.end, columns)
  claim before.size == next.size and tried.size == next.size
  claim every index, standing in next { standing == before[index].after(tried[index].as_fitted) }

  area_size(up_to(job, n), rows.start, rows.end, columns)
  prove every index in 0..next.size {
    next[index] == before[index].after(tried[index].as_fitted)
  } by {
    item_of_area(up_to(job, n), rows, columns, index)
    item_of_area(up_to(job.under(job.conditions[n]), 0), rows, columns, index)
    item_of_area(up_to(job, n + 1), rows, columns, index)
  }
}

proof fn item_of_area(job: Job, rows: Span, columns: Span, index: Int) {
  spec all = area(job, rows.start, rows.end, columns)
  spec width = columns.size()

  require 0 <= index < all.size

  claim all[index] == job.standing_in(rows.start + index / width, columns.start + index % width)

  area_size(job, rows.start, rows.end, columns)
  line_of_area(job, rows.start, rows.end, columns, index / width)
}

spec fn has_feeds(feed_tph: [WideRow; row_count], job: Job, rows: Span, patch_width: Int) -> Bool {
  patch_width >= 1 and rows.end <= job.grid.feeds.size() and every lane in 0..lane_count {
    row = min(rows.start + lane / patch_width, rows.end - 1)
    identical(feed_tph[lane / row_size][lane % row_size], as_float(job.grid.feed_of_row(row)))
  }
}

spec fn has_speeds(shares: [Block], job: Job, columns: Span, patch_width: Int) -> Bool {
  patch_width >= 1
    and columns.end <= job.grid.speeds.size()
    and shares.size == job.circuit.classes.size
    and every lane in 0..lane_count {
      speed_rpm =
        as_float(job.grid.speeds.at(min(columns.start + lane % patch_width, columns.end - 1)))
      identical(
        lane_of(shares, lane / row_size, lane % row_size),
        model.shares_at(job.circuit, speed_rpm),
      )
    }
}

spec fn is_patch(
  tried: LaneVerdicts,
  job: Job,
  rows: Span,
  columns: Span,
  patch_width: Int,
) -> Bool {
  every row in 0..rows.size() {
    every k in 0..columns.size() {
      tried.gives(row * patch_width + k, job.verdict_in(rows.start + row, columns.start + k))
    }
  }
}

proof fn lane_has_setting(
  batch: Batch,
  job: Job,
  rows: Span,
  columns: Span,
  patch: Shape,
  row: Int,
  k: Int,
) {
  require patch.height * patch.width == lane_count,
    0 <= row < rows.size() <= patch.height,
    0 <= k < columns.size() <= patch.width
  require is_for(batch, job),
    has_feeds(batch.feed_tph, job, rows, patch.width),
    has_speeds(batch.shares, job, columns, patch.width)

  spec lane = row * patch.width + k
  claim 0 <= lane < lane_count
  claim batch.verdict(lane / row_size, lane % row_size, job.max_passes)
    == job.verdict_in(rows.start + row, columns.start + k)

  prove 0 <= lane < lane_count and lane / patch.width == row and lane % patch.width == k
  spec setting = Setting {
    feed_tph: as_float(job.grid.feed_of_row(rows.start + row)),
    speed_rpm: as_float(job.grid.speeds.at(columns.start + k)),
  }

  prove identical(batch.trial(lane / row_size, lane % row_size), model.trial(job.circuit, setting))
}

spec fn is_for(batch: Batch, job: Job) -> Bool {
  identical(batch.classes, job.circuit.classes)
    and identical(batch.capacity_tph, job.circuit.plant.capacity_tph)
    and are_same(batch.targets, job.targets)
}

proof fn lanes_make_patch(
  tried: LaneVerdicts,
  batch: Batch,
  job: Job,
  rows: Span,
  columns: Span,
  patch: Shape,
) {
  require patch.height * patch.width == lane_count,
    rows.size() <= patch.height,
    columns.size() <= patch.width
  require is_for(batch, job),
    has_feeds(batch.feed_tph, job, rows, patch.width),
    has_speeds(batch.shares, job, columns, patch.width)
  require every_lane_has((r, k) => tried.rows[r].gives(k, batch.verdict(r, k, job.max_passes)))
  claim is_patch(tried, job, rows, columns, patch.width)

  prove every row in 0..rows.size() {
    every k in 0..columns.size() {
      tried.gives(row * patch.width + k, job.verdict_in(rows.start + row, columns.start + k))
    }
  } by {
    lane_has_setting(batch, job, rows, columns, patch, row, k)
  }
}

proof fn patches_are_alike(
  patches: [LaneVerdicts],
  patch_width: Int,
  job: Job,
  rows: Span,
  columns: Span,
  verdict: Verdict,
) {
  require job.conditions.is_empty(), patch_width >= 1, patches.size == columns.pieces(patch_width)
  require every n, patch in patches {
    is_patch(patch, job, rows, columns.piece(n, patch_width), patch_width)
  }

  require every patch in patches {
    every lane in 0..lane_count { patch.gives(lane, verdict) }
  }

  claim area(job, rows.start, rows.end, columns)
    == repeated(rows.size() * columns.size(), Standing(verdict))

  prove every row in rows.start..rows.end {
    every column in columns.start..columns.end { job.verdict_in(row, column) == verdict }
  } by {
    spec n = (column - columns.start) / patch_width
    spec k = (column - columns.start) % patch_width
    prove k < columns.piece(n, patch_width).size()
      and columns.piece(n, patch_width).start + k == column
  }

  area_is_alike(job, rows.start, rows.end, columns, Standing(verdict))
  area_size(job, rows.start, rows.end, columns)
}

proof fn area_is_alike(job: Job, top: Int, bottom: Int, columns: Span, standing: Standing) {
  require every row in top..bottom {
    every column in columns.start..columns.end { job.standing_in(row, column) == standing }
  }

  claim every item in area(job, top, bottom, columns) { item == standing }
  decreases bottom - top

  if top < bottom { area_is_alike(job, top, bottom - 1, columns, standing) }
}
