// How far the loops of lane_mill.stet have got, in the model's terms.
part of lane_mill

import /src/outcome { Split }

// Where a section's flows come from.
spec type Source =
  | fresh(feed: Block, load: Block)  // The flows are rejects, to be mixed with the feed.
  | ground(survivals: List<Block>)

// One section's work, for every lane.
spec data Section { classes: List<Class>, flows: List<Block>, source: Source }
  where classes.size >= 2,
    flows.size == classes.size,
    if source is :ground(survivals) { survivals.size == classes.size }

spec fn Section.surviving(self, r: RowIndex, k: LaneIndex) -> [F32] {
  claim result.size == @classes.size - 1

  match @source {
    :fresh(_, load) => model.survivals(@classes, load[r][k])
    :ground(survivals) => lane_of(survivals[..@classes.size - 1], r, k)
  }
}

spec fn Section.inlet(self, r: RowIndex, k: LaneIndex) -> [F32] {
  claim result.size == @classes.size

  match @source {
    :fresh(feed, _) => model.inlet(@classes, feed[r][k], lane_of(@flows, r, k))
    :ground(_) => lane_of(@flows, r, k)
  }
}

spec fn Section.step(self, i: Int, r: RowIndex, k: LaneIndex) -> model.Step {
  require 0 <= i < @classes.size

  model.step(@classes, @surviving(r, k), @inlet(r, k), i)
}

// The fragments have fallen past class i in the first few rows, and down to it in the others.
spec fn Section.is_grinding(self, falling: Falling, i: Int, rows: Int) -> Bool {
  every_lane_has((r, k) => {
    above = if r < rows { i } else { i - 1 }
    if 0 <= above < @classes.size - 1 {
      identical(falling.dust[r][k], @step(above, r, k).dust)
        and identical(falling.chips[r][k], @step(above, r, k).chips)
    }
  })
}

// The first few rows have what leaves in class i.
spec fn Section.gives(self, flow: Block, i: Int, rows: Int) -> Bool {
  require 0 <= i < @classes.size

  every_lane_has((r, k) => r >= rows or identical(flow[r][k], @step(i, r, k).flow))
}

spec fn Section.keeps(self, survives: Block, i: Int, rows: Int) -> Bool {
  require 0 <= i < @classes.size - 1

  every_lane_has((r, k) => r >= rows or identical(survives[r][k], @surviving(r, k)[i]))
}

spec fn Section.has_ground(self, falling: Falling, flows: [Block], count: Int) -> Bool {
  count <= flows.size == @classes.size
    and @is_grinding(falling, count, 0)
    and every i in 0..count { @gives(flows[i], i, row_count) }
}

spec fn is_untouched(block: Block, before: Block, from: Int) -> Bool {
  every r in 0..row_count { r < from or identical(block[r], before[r]) }
}

// The separator's work, for every lane. With survivals, the flows have a section still to go.
spec data Parting {
  classes: List<Class>,
  survivals: List<Block>?,
  flows: List<Block>,
  shares: List<Block>,
  feed: Block,
}
  where shares.size == flows.size,
    if survivals is some(kept) {
      classes.size >= 2 and kept.size == classes.size == flows.size
    }

spec fn Parting.splits(self, r: RowIndex, k: LaneIndex) -> [Split] {
  claim result.size == @flows.size

  discharge = if @survivals is some(kept) {
    outlet(@classes, kept, @flows, r, k)
  } else {
    lane_of(@flows, r, k)
  }

  model.separated(discharge, lane_of(@shares, r, k))
}

// The first few rows have class i's two streams.
spec fn Parting.gives(self, product: Block, rejects: Block, i: Int, rows: Int) -> Bool {
  require 0 <= i < @flows.size

  every_lane_has((r, k) => {
    if r < rows {
      identical(product[r][k], @splits(r, k)[i].product)
        and identical(rejects[r][k], @splits(r, k)[i].rejects)
    }
  })
}

// The load has the classes above i, and in the first few rows it has that one too.
spec fn Parting.adds_up(self, load: Block, i: Int, rows: Int) -> Bool {
  every_lane_has((r, k) => {
    count = if r < rows { i + 1 } else { i }
    count <= @flows.size
      and identical(load[r][k], model.load(@feed[r][k], model.rejects_of(@splits(r, k)), count))
  })
}

spec fn Parting.is_splitting(
  self,
  product: Block,
  rejects: Block,
  load: Block,
  i: Int,
  rows: Int,
) -> Bool {
  0 <= i < @flows.size and @gives(product, rejects, i, rows) and @adds_up(load, i, rows)
}

spec fn Parting.has_split(
  self,
  product: [Block],
  rejects: [Block],
  load: Block,
  count: Int,
) -> Bool {
  count <= product.size == @flows.size
    and rejects.size == product.size
    and @adds_up(load, count, 0)
    and every i in 0..count { @gives(product[i], rejects[i], i, row_count) }
}
