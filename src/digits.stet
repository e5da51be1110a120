// Lines up the digits of two decimals, so that they can be compared exactly.
import big { Integer }

pub fn times_ten_to(number: Int, power: Size) -> Integer {
  claim result.value() == number * 10.power(power)

  var product = Integer.from_int(number)
  for done in 0..power {
    invariant product.value() == number * 10.power(done)

    product = product.mul_int(10)
  }

  product
}
