// How far a batch of lanes has got, in the model's terms.
part of lanes

import /src/circuit { Class }
import /src/model { Return, Trial }
import /src/rows { Row, splits_of }

spec fn has_shares(row: Row, circuit: Circuit, speeds: [F64], i: Int, r: Int) -> Bool {
  require 0 <= i < circuit.classes.size, r >= 0, speeds.size >= 1

  every k in 0..row_size {
    identical(row[k], model.shares_at(circuit, speeds[(r * row_size + k) % speeds.size])[i])
  }
}

// The flows have been through some sections, and the survivals are those at this load.
spec fn has_ground(
  classes: [Class],
  feed: Block,
  load: Block,
  returned: [Block],
  survivals: [Block],
  flows: [Block],
  done: Int,
) -> Bool {
  classes.size >= 2
    and returned.size == classes.size
    and survivals.size == classes.size
    and flows.size == classes.size
    and every_lane_has((r, k) => {
      inlet = model.inlet(classes, feed[r][k], lane_of(returned, r, k))
      identical(lane_of(survivals[..classes.size - 1], r, k), model.survivals(classes, load[r][k]))
        and identical(lane_of(flows, r, k), model.ground(classes, load[r][k], inlet, done))
    })
}

// The feed rates have been set, and ground for the first time.
pub spec fn Lanes.is_fed(self) -> Bool {
  classes = @circuit.classes
  every_lane_has((r, k) => {
    feed = @feed[r][k]
    start = Return { flows: model.empty(classes.size), load: feed }
    identical(feed, F32(@exact_feed[r][k]))
      and identical(lane_of(@first_discharge, r, k), model.discharge(classes, feed, start))
      and (not @is_ordinary or F32(least_tph) <= feed <= F32(most_tph))
  })
    and (not @is_ordinary
      or @circuit.is_ordinary and F32(@circuit.plant.capacity_tph) <= F32(most_tph))
}

pub spec data Batch {
  classes: List<Class>,
  shares: List<Block>,
  feed_tph: [WideRow; row_count],
  capacity_tph: F64,
  targets: List<Target>,
} where classes.size >= 2, shares.size == classes.size

pub spec fn Lanes.batch(self, separators: Separators) -> Batch {
  require separators.shares.size == @circuit.classes.size

  Batch {
    classes: @circuit.classes,
    shares: separators.shares,
    feed_tph: @exact_feed,
    capacity_tph: @circuit.plant.capacity_tph,
    targets: @targets,
  }
}

pub spec fn Batch.trial(self, r: RowIndex, k: LaneIndex) -> Trial {
  Trial {
    classes: @classes,
    shares: lane_of(@shares, r, k),
    feed_tph: @feed_tph[r][k],
    capacity_tph: @capacity_tph,
  }
}

pub spec fn Batch.verdict(self, r: RowIndex, k: LaneIndex, max_passes: Int) -> Verdict {
  @trial(r, k).ending(0, max_passes).verdict(@targets)
}

spec fn Batch.verdict_if_still(self, r: RowIndex, k: LaneIndex, pass: Int) -> Verdict {
  model.ending_if_still(@trial(r, k).splits(pass), @feed_tph[r][k], @capacity_tph).verdict(@targets)
}

spec fn Batch.has_load(self, pass: Int, load: Block) -> Bool {
  every_lane_has((r, k) => identical(load[r][k], @trial(r, k).before(pass).load))
}

// Before the first pass, the list still has the last batch's rejects.
spec fn Batch.has_returned(self, pass: Int, returned: [Block]) -> Bool {
  pass == 0
    or every_lane_has((r, k) => identical(lane_of(returned, r, k), @trial(r, k).before(pass).flows))
}

spec fn Batch.is_ready(self, pass: Int, load: Block, rejects: [Block]) -> Bool {
  @has_load(pass, load) and @has_returned(pass, rejects)
}

spec fn Lanes.has_made(self, batch: Batch, pass: Int) -> Bool {
  batch.has_returned(pass, @returned)
    and batch.has_returned(pass + 1, @rejects)
    and every_lane_has(
      (r, k) => identical(splits_of(@product, @rejects, r, k), batch.trial(r, k).splits(pass))
    )
}

spec fn Lanes.rejects_change(self, r: RowIndex, k: LaneIndex, pass: Int, count: Int) -> F32 {
  require count <= @rejects.size

  returned = if pass == 0 { model.empty(@rejects.size) } else { lane_of(@returned, r, k) }
  model.rejects_change(returned, lane_of(@rejects, r, k), count)
}

// No running lane has a verdict yet, or has ever been overloaded.
spec fn Batch.are_running(
  self,
  r: RowIndex,
  pass: Int,
  running: u16,
  verdicts: RowVerdicts,
) -> Bool {
  every k in 0..row_size {
    if has_bit(running, k) {
      verdicts.gives(k, :unresolved) and conservation.is_running(@trial(r, k), pass)
    }
  }
}

// What a pass does to a row's lanes.
spec fn Batch.ends_lanes(
  self,
  r: RowIndex,
  pass: Int,
  was_running: u16,
  before: RowVerdicts,
  running: u16,
  verdicts: RowVerdicts,
) -> Bool {
  every k in 0..row_size {
    if has_bit(was_running, k) and @trial(r, k).overloads(pass) {
      not has_bit(running, k) and verdicts.gives(k, :overloaded)
    } else if has_bit(was_running, k) and @trial(r, k).is_still(pass) {
      not has_bit(running, k) and verdicts.gives(k, @verdict_if_still(r, k, pass))
    } else {
      has_bit(running, k) == has_bit(was_running, k)
        and has_bit(verdicts.on_target, k) == has_bit(before.on_target, k)
        and has_bit(verdicts.off_target, k) == has_bit(before.off_target, k)
        and has_bit(verdicts.overloaded, k) == has_bit(before.overloaded, k)
    }
  }
}

// Each lane of a row has its verdict, unless its trial goes on to this pass.
spec fn Batch.has_judged(
  self,
  r: RowIndex,
  pass: Int,
  max_passes: Int,
  running: u16,
  verdicts: RowVerdicts,
) -> Bool {
  @are_running(r, pass, running, verdicts) and every k in 0..row_size {
    if has_bit(running, k) {
      @trial(r, k).ending(pass, max_passes).verdict(@targets) == @verdict(r, k, max_passes)
    } else {
      verdicts.gives(k, @verdict(r, k, max_passes))
    }
  }
}

proof fn judges_pass(
  batch: Batch,
  r: RowIndex,
  pass: Int,
  max_passes: Int,
  was_running: u16,
  before: RowVerdicts,
  running: u16,
  verdicts: RowVerdicts,
) {
  require 0 <= pass < max_passes, batch.has_judged(r, pass, max_passes, was_running, before)
  require batch.ends_lanes(r, pass, was_running, before, running, verdicts)
  claim batch.has_judged(r, pass + 1, max_passes, running, verdicts)
}
