// Circulates powder until it settles, for a batch of settings at once, one in each SIMD lane.
//
// Each lane ends exactly as circuit.stet says that its setting does.
import masks
import ./circuit { Circuit, Class, still_tolerance }
import ./mill { sections }
import ./outcome { Outcome, Split }
import ./plant { Setting }

pub const lane_count = 16

type Row = [F32; lane_count]
const zeros: Row = [0.0; lane_count]

// One size class in every lane.
data Stream { product_share: Row, product: Row, rejects: Row }

type Batch { feed: Row, load: Row, streams: List<Stream>, passes: Int = 0 }

// Each has a bit for each lane.
data Ended { overloaded: u16 = 0, still: u16 = 0 }

// Returns how each setting ends.
pub fn circulate(circuit: Circuit, settings: [Setting], max_passes: Int) -> List<Outcome> {
  require 1 <= settings.size <= lane_count
  claim result.size == settings.size

  var batch = empty_batch(circuit, settings)
  var outcomes = List.filled(settings.size, Outcome.unresolved)
  var running = u16((1 << settings.size) - 1)
  while running != 0 and batch.passes < max_passes {
    ended = batch.run(circuit.classes, F32(circuit.plant.capacity_tph), running, max_passes)

    // A lane is read out on the pass that ends it. It goes on circulating until the others have
    // ended, but nothing looks at it again, so its neighbors can't affect its outcome.
    var unread = u64(ended.overloaded | ended.still)
    while unread != 0 {
      lane = masks.first_set_bit(unread)
      outcomes[lane] = if (ended.overloaded >> lane) & 1 == 1 {
        :overloaded
      } else {
        outcome.of_still_flows(
          settings[lane].feed_tph,
          circuit.plant.capacity_tph,
          batch.splits(lane),
        )
      }

      unread = masks.clear_first_set_bit(unread)
    }

    running &= ~(ended.overloaded | ended.still)
  }

  outcomes
}

// Spare lanes repeat the last setting.
simd fn empty_batch(circuit: Circuit, settings: [Setting]) -> Batch {
  require settings.size >= 1

  var feed = zeros, speed_factors = [0.0; lane_count]
  for k in 0..lane_count {
    setting = settings[min(k, settings.size - 1)]
    feed[k] = F32(setting.feed_tph)
    speed_factors[k] = circuit.plant.separator.speed_factor(setting.speed_rpm)
  }

  separator = circuit.plant.separator
  var streams = List<Stream>()
  streams.reserve(circuit.size_factors.size)
  for size_factor in circuit.size_factors {
    var product_share = zeros
    for k in 0..lane_count {
      product_share[k] = F32(separator.product_share(size_factor, speed_factors[k]))
    }

    streams.push(Stream { product_share, product: zeros, rejects: zeros })
  }

  Batch { feed, load: feed, streams }
}

// Makes passes until one of the running lanes ends, or the passes run out.
simd fn Batch.run(
  edit self,
  classes: [Class],
  capacity_tph: F32,
  running: u16,
  max_passes: Int,
) -> Ended {
  feed = @feed
  while @passes < max_passes {
    @passes += 1
    (load, drift) = make_pass(classes, edit @streams, feed, @load)
    @load = load
    overloaded = running & masks.bitmask_x16(k => load[k] > capacity_tph)
    still = running & masks.bitmask_x16(k => drift[k] <= feed[k] * F32(still_tolerance))
    if (overloaded | still) != 0 { return Ended { overloaded, still } }
  }

  Ended {}
}

// Returns the load for the next pass, and how much the rejects changed.
inline fn make_pass(classes: [Class], edit streams: [Stream], feed: Row, load: Row) -> (Row, Row) {
  require streams.size == classes.size

  var dust = [zeros; sections], chips = [zeros; sections]
  var next_load = feed, drift = zeros
  for i, class in classes {
    var returned = streams[i].rejects, product_share = streams[i].product_share
    var flow = zeros, survives = zeros, breaks = zeros
    for k in 0..lane_count {
      flow[k] = feed[k].mul_add(class.clinker, returned[k])
      survives[k] = load[k] / (load[k] + class.halving_tph)
      breaks[k] = 1.0 - survives[k]
    }

    for s in 0..sections {
      for k in 0..lane_count {
        with_dust = dust[s][k].mul_add(class.dust_caught, flow[k])
        arriving = chips[s][k].mul_add(class.chips_caught, with_dust)
        flow[k] = arriving * survives[k]
        broken = arriving * breaks[k]
        dust[s][k] = dust[s][k].mul_add(class.dust_falls, broken)
        chips[s][k] = chips[s][k].mul_add(class.chips_falls, broken)
      }
    }

    var product = zeros, rejects = zeros
    for k in 0..lane_count {
      product[k] = flow[k] * product_share[k]
      rejects[k] = flow[k] - product[k]
      drift[k] += (rejects[k] - returned[k]).abs()
      next_load[k] += rejects[k]
    }

    streams[i].product = product
    streams[i].rejects = rejects
  }

  (next_load, drift)
}

fn Batch.splits(self, lane: Int) -> List<Split> {
  require 0 <= lane < lane_count

  @streams.map(stream => Split { product: stream.product[lane], rejects: stream.rejects[lane] })
}
