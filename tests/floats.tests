// `to_float` relies on a function of `big` that has no claims, so these tests are its only check.

import piecewise { Fraction, Piecewise }
import ./long_numbers { day_by_day, power }

// The exact value of the positive float with these bits. Infinity's stand for 2^1024.
fn value_of_bits(bits: Int) -> Fraction {
  (exponent, mantissa) = (bits >> 52, bits % (1 << 52))
  if exponent == 0 { return Fraction(mantissa).mul(power(2, -1074)) }
  Fraction((1 << 52) + mantissa).mul(power(2, exponent - 1075))
}

const infinity_bits = 2047 << 52

// Neither neighbor of the float is nearer, and one that's as near has lost a tie to even bits.
fn expect_nearest(number: Fraction) {
  size = number.mul(Fraction(number.sign()))
  float = number.to_float()
  bits = if float is some(found) { Int(found.abs().bits()) } else { infinity_bits }
  if float is some(found) {
    expect found.is_finite() and (found == 0.0 or (found < 0.0) == (number.sign() < 0))
  }

  for step in [-1, 1] {
    if not 0 <= bits + step <= infinity_bits { continue }
    halfway = value_of_bits(bits).add(value_of_bits(bits + step)).mul(Fraction(1, 2))
    side = size.compare(halfway)
    expect side == -step or (side == 0 and bits % 2 == 0)
  }
}

// Powers of 3 this large go beyond both ends of the floats.
type Exponent = Int where -750 <= it <= 750

test "a fraction of any size gives the nearest float" (top: Int, bottom: Int, scale: Exponent) {
  number = Fraction(top).div(Fraction(bottom)) else return
  expect_nearest(number)
  expect_nearest(number.mul(power(3, scale)))
}

test "an ordinary number gives a float, however long its numerator and denominator are" {
  number = Fraction(each(-5, 5), 2).add(power(3, -each(40, 81, 700, 5000)))
  expect number.to_float() == 2.5 * F64(number.sign())
}

test "a tie goes to the even float, and the least bit more breaks it" {
  // These are 0, the least and the largest subnormal floats, 1 and the next, and the largest of
  // all.
  bits = each(0, 1, (1 << 52) - 1, 1023 << 52, (1023 << 52) + 1, infinity_bits - 1)
  halfway = value_of_bits(bits).add(value_of_bits(bits + 1)).mul(Fraction(1, 2))
  nudge = each(-1, 0, 1)
  number = halfway.add(power(3, -700).mul(Fraction(nudge)))
  nearest = if nudge > 0 or (nudge == 0 and bits % 2 == 1) { bits + 1 } else { bits }
  expected = if nearest == infinity_bits { none } else { some(F64.from_bits(u64(nearest))) }
  expect number.to_float() == expected and number.neg().to_float() == expected.map(x => -x)
}

// Dividing one float by another would give 3002399751580330.5.
expect Fraction((1 << 53) + 1, 3).to_float() == 3002399751580331.0

test "a chain of 200 compositions still gives the nearest float" {
  total = day_by_day(Piecewise.parse("[0, inf): 1.07 x"), 200)

  // Python gives this for 107**200 / 100**200.
  expect total.at(Fraction(1))?.to_float() == 752931.6216544755
}
