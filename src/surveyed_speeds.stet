// How far a speed is from those that the lab surveyed.
//
// Floats would put some speeds that are exactly 10% away on the wrong side, so this works on the
// digits of each survey's speed, of which there can be any number before or after the point.
import ./digits
import ./grid { Amount }
import ./lab { Survey }

// It's below 90% of the slowest survey's speed, or above 110% of the fastest one's.
pub spec fn is_over_ten_percent_outside(speed: Amount, surveys: [Survey]) -> Bool {
  (every survey in surveys { excess(speed, 90, survey.speed_rpm) < 0 })
    or (every survey in surveys { excess(speed, 110, survey.speed_rpm) > 0 })
}

// A speed less a percentage of a surveyed one, in a unit that makes both of them whole.
spec fn excess(speed: Amount, percent: Int, surveyed_rpm: F64) -> Int {
  (digits, exponent) = surveyed_rpm.decimal_digits() else return 0
  speed.units * 10.power(max(-exponent - 1, 0)) - percent * digits * 10.power(max(exponent + 1, 0))
}

pub fn is_far(speed: Amount, surveys: [Survey]) -> Bool {
  claim result == is_over_ten_percent_outside(speed, surveys)

  surveys.all(survey => compare(speed, 90, survey.speed_rpm) < 0)
    or surveys.all(survey => compare(speed, 110, survey.speed_rpm) > 0)
}

// Returns -1, 0 or 1, as a speed is below, at or above a percentage of a surveyed one.
fn compare(speed: Amount, percent: Int, surveyed_rpm: F64) -> Int {
  claim result == excess(speed, percent, surveyed_rpm).sign()

  digits.of_thousandths(speed.units).compare(digits.of_float(surveyed_rpm).percent(percent))
}
