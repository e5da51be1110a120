// Takes a block of lanes through the mill and the separator, one section at a time.
//
// Each lane rounds every step just as model.stet does, and only the order of the work differs.
// One section's falling fragments just fit in the registers, so each has a function of its own.
// The steps name a class's blocks before they loop over the rows, which keeps guards out of that.
part proofs/lane_mill

import cpu/simd512
import ./circuit { Class }
import ./model
import ./rows {
  Block, LaneIndex, Row, RowIndex, every_lane_has, lane_of, row_count, row_of, row_size, splits_of,
  zero_block,
}

// Grinds the fresh feed and what the separator returned. It also works out the share of each class
// that survives a section, which is the same in all of them.
pub simd fn first_section(
  classes: [Class],
  feed: Block,
  load: Block,
  returned: [Block],
  edit survivals: [Block],
  edit flows: [Block],
) {
  require classes.size >= 2, returned.size == classes.size
  require survivals.size == classes.size, flows.size == classes.size

  spec pan = classes.size - 1
  claim every_lane_has((r, k) => {
    identical(lane_of(survivals[..pan], r, k), model.survivals(classes, load[r][k]))
  })

  claim every_lane_has((r, k) => {
    inlet = model.inlet(classes, feed[r][k], lane_of(returned, r, k))
    identical(lane_of(flows, r, k), model.ground(classes, load[r][k], inlet, 1))
  })

  spec section = Section { classes, flows: returned, source: :fresh(feed, load) }
  simd512.enable()
  var falling = Falling {}
  each_class(classes, (place, i, class) => {
    invariant section.has_ground(falling, flows, i)
    invariant every j in 0..min(i, pan) { section.keeps(survivals[j], j, row_count) }

    rejects = returned[i]
    edit survives = survivals[i]
    edit flow = flows[i]
    for r in 0..row_count {
      invariant section.is_grinding(falling, i, r) and section.gives(flow, i, r)
      invariant i == pan or section.keeps(survives, i, r)

      inlet = row_of(k => feed[r][k].mul_add(class.clinker, rejects[r][k]))
      if place is not :pan {
        survives[r] = row_of(k => load[r][k] / (load[r][k] + class.halving_tph))
      }

      flow[r] = falling.grind(place, class, r, inlet, survives[r])
    }
  })
}

pub simd fn middle_section(classes: [Class], survivals: [Block], edit flows: [Block]) {
  require classes.size >= 2, survivals.size == classes.size, flows.size == classes.size
  claim every_lane_has((r, k) => {
    identical(lane_of(flows, r, k), outlet(classes, survivals, old flows, r, k))
  })

  spec section = Section { classes, flows, source: :ground(survivals) }
  simd512.enable()
  var falling = Falling {}
  each_class(classes, (place, i, class) => {
    invariant section.has_ground(falling, flows, i) and identical(flows[i..], (old flows)[i..])

    survives = survivals[i]
    edit flow = flows[i]
    for r in 0..row_count {
      invariant section.is_grinding(falling, i, r) and section.gives(flow, i, r)
      invariant is_untouched(flow, (old flows)[i], r)

      flow[r] = falling.grind(place, class, r, flow[r], survives[r])
    }
  })
}

// Grinds once more, splits the discharge and returns the load for the next pass. On entry `product`
// holds the survivals and `rejects` the flows, since two more lists would crowd the fastest cache.
pub simd fn last_section(
  classes: [Class],
  feed: Block,
  shares: [Block],
  edit product: [Block],
  edit rejects: [Block],
) -> Block {
  require classes.size >= 2, shares.size == classes.size
  require product.size == classes.size, rejects.size == classes.size
  claim every_lane_has((r, k) => {
    discharge = outlet(classes, old product, old rejects, r, k)
    splits = model.separated(discharge, lane_of(shares, r, k))
    identical(splits_of(product, rejects, r, k), splits)
      and identical(result[r][k], model.load(feed[r][k], model.rejects_of(splits), splits.size))
  })

  spec section = Section { classes, flows: rejects, source: :ground(product) }
  spec parting = Parting { classes, survivals: product, flows: rejects, shares, feed }
  simd512.enable()
  var falling = Falling {}, load = feed
  each_class(classes, (place, i, class) => {
    invariant section.is_grinding(falling, i, 0) and parting.has_split(product, rejects, load, i)
    invariant identical(product[i..], (old product)[i..])
      and identical(rejects[i..], (old rejects)[i..])

    share = shares[i]
    edit fine = product[i]
    edit coarse = rejects[i]
    for r in 0..row_count {
      invariant section.is_grinding(falling, i, r)
        and parting.is_splitting(fine, coarse, load, i, r)
      invariant is_untouched(fine, (old product)[i], r)
        and is_untouched(coarse, (old rejects)[i], r)

      discharge = falling.grind(place, class, r, coarse[r], fine[r])
      prove every k in 0..row_size { identical(discharge[k], section.step(i, r, k).flow) }
      prove every k in 0..row_size {
        identical(discharge[k], outlet(classes, old product, old rejects, r, k)[i])
      }

      split(discharge, share[r], edit fine[r], edit coarse[r], edit load[r])
    }
  })

  copy_of(load)
}

// Splits a discharge that's already been ground, and returns the load for the next pass.
pub simd fn separate(
  discharge: [Block],
  feed: Block,
  shares: [Block],
  edit product: [Block],
  edit rejects: [Block],
) -> Block {
  require shares.size == discharge.size
  require product.size == discharge.size, rejects.size == discharge.size
  claim every_lane_has((r, k) => {
    splits = model.separated(lane_of(discharge, r, k), lane_of(shares, r, k))
    identical(splits_of(product, rejects, r, k), splits)
      and identical(result[r][k], model.load(feed[r][k], model.rejects_of(splits), splits.size))
  })

  spec parting = Parting { classes: [], survivals: none, flows: discharge, shares, feed }
  simd512.enable()
  var load = feed
  for i, flow in discharge {
    invariant parting.has_split(product, rejects, load, i)

    edit fine = product[i]
    edit coarse = rejects[i]
    for r in 0..row_count {
      invariant parting.is_splitting(fine, coarse, load, i, r)

      split(flow[r], shares[i][r], edit fine[r], edit coarse[r], edit load[r])
    }
  }

  copy_of(load)
}

// What leaves a section in one lane. The pan's survivals are never read.
pub spec fn outlet(
  classes: [Class],
  survivals: [Block],
  inlet: [Block],
  r: RowIndex,
  k: LaneIndex,
) -> [F32] {
  require classes.size >= 2, survivals.size == classes.size, inlet.size == classes.size

  model.section(classes, lane_of(survivals[..classes.size - 1], r, k), lane_of(inlet, r, k))
}

inline fn split(discharge: Row, share: Row, edit product: Row, edit rejects: Row, edit load: Row) {
  claim every k in 0..row_size {
    identical(product[k], discharge[k] * share[k])
      and identical(rejects[k], discharge[k] - product[k])
      and identical(load[k], (old load)[k] + rejects[k])
  }

  fine = row_of(k => discharge[k] * share[k])
  coarse = row_of(k => discharge[k] - fine[k])
  for k in 0..row_size { load[k] += coarse[k] }
  product = fine
  rejects = coarse
}

// A running total that's returned as it is stays in memory, and not in registers.
inline fn copy_of(block: Block) -> Block {
  claim every_lane_has((r, k) => identical(result[r][k], block[r][k]))

  var copied = zero_block
  for r in 0..row_count { copied[r] = row_of(k => block[r][k]) }
  copied
}

// Nothing falls into the top class, and nothing breaks in the pan.
type Place = top | between | pan

// The place is a literal in each call, so each compiles to just the work that it needs.
inline fn each_class(classes: [Class], step: fn(Place, Int, Class)) {
  require classes.size >= 2

  pan = classes.size - 1
  step(:top, 0, classes[0])
  for i in 1..pan { step(:between, i, classes[i]) }
  step(:pan, pan, classes[pan])
}

// What has broken in one section of the mill, on its way down through the classes.
data Falling { dust: Block = zero_block, chips: Block = zero_block }

// Returns what leaves the section in the next class down.
inline fn Falling.grind(
  edit self,
  place: Place,
  class: Class,
  r: RowIndex,
  inlet: Row,
  survives: Row,
) -> Row {
  var arriving = inlet
  if place is not :top {
    arriving = row_of(k => @dust[r][k].mul_add(class.dust_caught, arriving[k]))
    arriving = row_of(k => @chips[r][k].mul_add(class.chips_caught, arriving[k]))
  }

  if place is :pan { return arriving }

  broken = row_of(k => arriving[k] * (1.0 - survives[k]))
  if place is :top {
    @dust[r] = broken
    @chips[r] = broken
  } else {
    @dust[r] = row_of(k => @dust[r][k].mul_add(class.dust_falls, broken[k]))
    @chips[r] = row_of(k => @chips[r][k].mul_add(class.chips_falls, broken[k]))
  }

  row_of(k => arriving[k] * survives[k])
}
