// Wide gaps in the lab's stack of sieves.
//
// The model gives each class one grain size. In a wide class, that's far above the grains that just
// stay on the sieve below, so the model leaves too little residue on that sieve.
import ./digits
import ./sieves { Sieves }
import ./targets { Target }

// The next coarser sieve is over 3 times as wide, by the digits that were written.
pub spec fn is_under_wide_gap(sieves: Sieves, sieve: Int) -> Bool {
  1 <= sieve < sieves.size and excess(sieves[sieve - 1], sieves[sieve]) > 0
}

// One opening less 3 times another, in a unit that makes both of them whole.
spec fn excess(coarse_um: F64, fine_um: F64) -> Int {
  (coarse, coarse_exponent) = coarse_um.decimal_digits() else return 0
  (fine, fine_exponent) = fine_um.decimal_digits() else return 0
  shift = coarse_exponent - fine_exponent
  coarse * 10.power(max(shift, 0)) - 3 * fine * 10.power(max(-shift, 0))
}

fn is_wide(coarse_um: F64, fine_um: F64) -> Bool {
  claim result == (excess(coarse_um, fine_um) > 0)

  digits.of_float(coarse_um).compare(digits.of_float(fine_um).times(3)) > 0
}

// Returns a line for each sieve that has a target and is under a wide gap, from coarse to fine.
pub fn cautions(sieves: Sieves, targets: [Target]) -> Text {
  claim every target in targets {
    if is_under_wide_gap(sieves, target.sieve) { result.contains(caution(sieves[target.sieve])) }
  }

  var lines = ""
  for sieve in 1..sieves.size {
    if targets.any(target => target.sieve == sieve) and is_wide(sieves[sieve - 1], sieves[sieve]) {
      lines.add(caution(sieves[sieve]))
    }
  }

  lines
}

pub fn caution(opening_um: F64) -> Text {
  "Caution: the next sieve above {opening_um} um is over 3 times as wide, "
    + "so don't rely on that target.\n"
}
