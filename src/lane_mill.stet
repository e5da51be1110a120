// Takes a block of lanes through the mill and the separator, one section at a time.
//
// Each lane rounds every step just as circuit.stet does, and only the order of the work differs.
// One section's falling fragments just fit in the registers, so each has a function of its own.
// The steps name a class's blocks before they loop over the rows, which keeps guards out of that.
import cpu/simd512
import ./circuit { Class }
import ./rows { Block, Row, RowIndex, row_count, row_of, row_size, zero_block }

// Grinds the fresh feed and what the separator returned. It also works out the share of each class
// that survives a section, which is the same in all of them.
pub simd fn first_section(
  classes: [Class],
  feed: Block,
  load: Block,
  returned: [Block],
  edit survivals: [Block],
  edit flows: [Block],
) {
  require classes.size >= 2, returned.size == classes.size
  require survivals.size == classes.size, flows.size == classes.size

  simd512.enable()
  var falling = Falling {}
  each_class(classes, (place, i, class) => {
    rejects = returned[i]
    edit survives = survivals[i]
    edit flow = flows[i]
    for r in 0..row_count {
      inlet = row_of(k => feed[r][k].mul_add(class.clinker, rejects[r][k]))
      if place is not :pan {
        survives[r] = row_of(k => load[r][k] / (load[r][k] + class.halving_tph))
      }

      flow[r] = falling.grind(place, class, r, inlet, survives[r])
    }
  })
}

pub simd fn middle_section(classes: [Class], survivals: [Block], edit flows: [Block]) {
  require classes.size >= 2, survivals.size == classes.size, flows.size == classes.size

  simd512.enable()
  var falling = Falling {}
  each_class(classes, (place, i, class) => {
    survives = survivals[i]
    edit flow = flows[i]
    for r in 0..row_count {
      flow[r] = falling.grind(place, class, r, flow[r], survives[r])
    }
  })
}

// Grinds once more, splits the discharge and returns the load for the next pass. On entry `product`
// holds the survivals and `rejects` the flows, since two more lists would crowd the fastest cache.
pub simd fn last_section(
  classes: [Class],
  feed: Block,
  shares: [Block],
  edit product: [Block],
  edit rejects: [Block],
) -> Block {
  require classes.size >= 2, shares.size == classes.size
  require product.size == classes.size, rejects.size == classes.size

  simd512.enable()
  var falling = Falling {}, load = feed
  each_class(classes, (place, i, class) => {
    share = shares[i]
    edit fine = product[i]
    edit coarse = rejects[i]
    for r in 0..row_count {
      discharge = falling.grind(place, class, r, coarse[r], fine[r])
      split(discharge, share[r], edit fine[r], edit coarse[r], edit load[r])
    }
  })

  copy_of(load)
}

// Splits a discharge that's already been ground, and returns the load for the next pass.
pub simd fn separate(
  discharge: [Block],
  feed: Block,
  shares: [Block],
  edit product: [Block],
  edit rejects: [Block],
) -> Block {
  require shares.size == discharge.size
  require product.size == discharge.size, rejects.size == discharge.size

  simd512.enable()
  var load = feed
  for i, flow in discharge {
    for r in 0..row_count {
      split(flow[r], shares[i][r], edit product[i][r], edit rejects[i][r], edit load[r])
    }
  }

  copy_of(load)
}

inline fn split(discharge: Row, share: Row, edit product: Row, edit rejects: Row, edit load: Row) {
  fine = row_of(k => discharge[k] * share[k])
  coarse = row_of(k => discharge[k] - fine[k])
  for k in 0..row_size { load[k] += coarse[k] }
  product = fine
  rejects = coarse
}

// A running total that's returned as it is stays in memory, and not in registers.
inline fn copy_of(block: Block) -> Block {
  var copied = zero_block
  for r in 0..row_count { copied[r] = row_of(k => block[r][k]) }
  copied
}

// Nothing falls into the top class, and nothing breaks in the pan.
type Place = top | between | pan

// The place is a literal in each call, so each compiles to just the work that it needs.
inline fn each_class(classes: [Class], step: fn(Place, Int, Class)) {
  require classes.size >= 2

  pan = classes.size - 1
  step(:top, 0, classes[0])
  for i in 1..pan { step(:between, i, classes[i]) }
  step(:pan, pan, classes[pan])
}

// What has broken in one section of the mill, on its way down through the classes.
data Falling { dust: Block = zero_block, chips: Block = zero_block }

// Returns what leaves the section in the next class down.
inline fn Falling.grind(
  edit self,
  place: Place,
  class: Class,
  r: RowIndex,
  inlet: Row,
  survives: Row,
) -> Row {
  var arriving = inlet
  if place is not :top {
    arriving = row_of(k => @dust[r][k].mul_add(class.dust_caught, arriving[k]))
    arriving = row_of(k => @chips[r][k].mul_add(class.chips_caught, arriving[k]))
  }

  if place is :pan { return arriving }

  broken = row_of(k => arriving[k] * (1.0 - survives[k]))
  if place is :top {
    @dust[r] = broken
    @chips[r] = broken
  } else {
    @dust[r] = row_of(k => @dust[r][k].mul_add(class.dust_falls, broken[k]))
    @chips[r] = row_of(k => @chips[r][k].mul_add(class.chips_falls, broken[k]))
  }

  row_of(k => arriving[k] * survives[k])
}
