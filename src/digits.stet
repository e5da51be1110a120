// Compares decimals exactly, by their digits. Floats can't: to them, 2.1 is over 3 times 0.7.
import big { Integer }

// The number is its digits times ten to the power of its exponent.
pub data Digits { digits: Integer, exponent: Int }

// A float counts as the shortest decimal that gives it, which is as written for up to 15 digits.
pub fn of_float(number: F64) -> Digits {
  (digits, exponent) = number.decimal_digits() else panic("the lab's numbers are finite")
  Digits { digits: Integer.from_int(digits), exponent }
}

pub fn of_thousandths(units: Int) -> Digits {
  Digits { digits: Integer.from_int(units), exponent: -3 }
}

pub fn Digits.times(self, factor: Int) -> Digits {
  Digits { digits: @digits.mul_int(factor), exponent: @exponent }
}

pub fn Digits.percent(self, percentage: Int) -> Digits {
  Digits { digits: @digits.mul_int(percentage), exponent: @exponent - 2 }
}

// Returns -1, 0 or 1, as this is below, equal to or above the other.
pub fn Digits.compare(self, other: Digits) -> Int {
  shift = @exponent - other.exponent
  times_ten_to(@digits, max(shift, 0)).compare(times_ten_to(other.digits, max(-shift, 0)))
}

fn times_ten_to(number: Integer, power: Size) -> Integer {
  claim result.value() == number.value() * 10.power(power)

  var product = number
  for done in 0..power {
    invariant product.value() == number.value() * 10.power(done)

    product = product.mul_int(10)
  }

  product
}
