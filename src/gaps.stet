// Wide gaps in the lab's stack of sieves.
//
// The model gives each class one grain size. In a wide class, that's far above the grains that just
// stay on the sieve below, so the model leaves too little residue on that sieve.
import ./sieves { Sieves }

// The next coarser sieve is over 3 times as wide, by the digits that were written.
pub spec fn is_under_wide_gap(sieves: Sieves, sieve: Int) -> Bool {
  1 <= sieve < sieves.size and excess(sieves[sieve - 1], sieves[sieve]) > 0
}

// One opening less 3 times another, in a unit that makes both of them whole.
spec fn excess(coarse_um: F64, fine_um: F64) -> Int {
  (coarse, coarse_exponent) = coarse_um.decimal_digits() else return 0
  (fine, fine_exponent) = fine_um.decimal_digits() else return 0
  shift = coarse_exponent - fine_exponent
  coarse * 10.power(max(shift, 0)) - 3 * fine * 10.power(max(-shift, 0))
}

pub fn caution(opening_um: F64) -> Text {
  "Caution: the next sieve above {opening_um} um is over 3 times as wide, "
    + "so don't rely on that target.\n"
}
