// When the two cautions that are measured in exact decimals have to be given. Nothing here runs.
//
// cautions.stet is proved against this, so this has its own limits and its own arithmetic.
import ./grid { Amount }
import ./lab { Survey }
import ./sieves { Sieves }

// It's below 90% of the slowest survey's speed, or above 110% of the fastest one's.
pub spec fn is_over_ten_percent_outside(speed: Amount, surveys: [Survey]) -> Bool {
  (every survey in surveys { speed_excess(speed, 90, survey.speed_rpm) < 0 })
    or (every survey in surveys { speed_excess(speed, 110, survey.speed_rpm) > 0 })
}

// A speed less a percentage of a surveyed one, in a unit that makes both of them whole.
pub spec fn speed_excess(speed: Amount, percent: Int, surveyed_rpm: F64) -> Int {
  (digits, exponent) = surveyed_rpm.decimal_digits() else return 0
  speed.units * 10.power(max(-exponent - 1, 0)) - percent * digits * 10.power(max(exponent + 1, 0))
}

// The next coarser sieve is over 3 times as wide, by the digits that were written.
pub spec fn is_under_wide_gap(sieves: Sieves, sieve: Int) -> Bool {
  1 <= sieve < sieves.size and gap_excess(sieves[sieve - 1], sieves[sieve]) > 0
}

// One opening less 3 times another, in a unit that makes both of them whole.
pub spec fn gap_excess(coarse_um: F64, fine_um: F64) -> Int {
  (coarse, coarse_exponent) = coarse_um.decimal_digits() else return 0
  (fine, fine_exponent) = fine_um.decimal_digits() else return 0
  shift = coarse_exponent - fine_exponent
  coarse * 10.power(max(shift, 0)) - 3 * fine * 10.power(max(-shift, 0))
}
