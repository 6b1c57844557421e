// Two ways for a test to get long numbers, which are those with many digits.

import big { Integer }
import piecewise { Fraction, Piecewise }

// The exponent may be negative.
pub fn power(base: Int, exponent: Int) -> Fraction {
  (one, size) = (Integer.from_int(1), Integer.from_int(base).pow(exponent.abs()))
  (if exponent < 0 { Fraction.of(one, size) } else { Fraction.of(size, one) }) else never
}

// Applies one day's function this many times, by feeding the total so far into one more day.
pub fn day_by_day(day: Piecewise, days: Size) -> Piecewise {
  var total = copy day
  for _ in 1..days { total = day.compose(total) }
  total
}
