// How the mill grinds: a population balance over a few well-mixed sections in a row.
//
// In each section a class loses mass in proportion to its breakage rate and the energy that's spent
// on each ton. What breaks falls through the finer classes, and each of them catches a share.
import ./sieves { Sieves }

pub const sections = 3

// Austin's breakage function, with values that are typical of clinker. Of what breaks out of a
// class whose lower sieve is y, the share that's finer than x is
//
//     dust_share * (x / y)^dust_slope + (1 - dust_share) * (x / y)^chip_slope
//
// Each term is a product of one factor for each class on the way down. So two running totals, the
// falling dust and the falling chips, do the work of a whole breakage matrix.
pub const dust_share = 0.35
const dust_slope = 0.75
const chip_slope = 4.0

// The shares of the falling dust and chips that are too fine to stay in a class.
pub data Fall { dust: F64, chips: F64 } where 0.0 <= dust <= 1.0, 0.0 <= chips <= 1.0

pub fn falls(sieves: Sieves) -> List<Fall> {
  claim result.size == sieves.size
  claim result[result.size - 1].dust == 0.0 and result[result.size - 1].chips == 0.0

  List.filled_by(sieves.size, i => {
    below = sieves.get(i + 1) else return Fall { dust: 0.0, chips: 0.0 }  // The pan catches it all.
    ratio = below / sieves[i]
    Fall { dust: ratio.pow(dust_slope), chips: ratio.pow(chip_slope) }
  })
}

// Returns the flow in each class after one trip through the mill. There's a rate, in t/kWh, for
// each class but the pan, which has nothing finer to break into.
pub fn grind(falls: [Fall], rates: [F64], inlet: [F64], kwh_per_ton: F64) -> List<F64> {
  require inlet.size == falls.size, rates.size == falls.size - 1

  var flows = copy inlet
  for _ in 0..sections {
    var dust = 0.0, chips = 0.0
    for i, fall in falls {
      arriving = flows[i] + dust * (1.0 - fall.dust) + chips * (1.0 - fall.chips)
      rate = if i < rates.size { rates[i] } else { 0.0 }
      flows[i] = arriving / (1.0 + rate * kwh_per_ton / F64(sections))
      broken = arriving - flows[i]
      dust = dust * fall.dust + broken * dust_share
      chips = chips * fall.chips + broken * (1.0 - dust_share)
    }
  }

  flows
}
