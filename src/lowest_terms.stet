// The proof that sums and products of fractions are in lowest terms once the factors that they
// could share have been canceled. Nothing here is ever compiled.

import ./rational { Rational, bezout, gcd, gcd_divides, is_lowest, of, of_equal }

// A fraction is in lowest terms exactly when some multiples of its two parts add up to 1.
spec fn making_one(top: Int, bottom: Int) -> (Int, Int) {
  opaque

  require is_lowest(top, bottom)
  claim result.0 * top + result.1 * bottom == 1

  (u, v) = bezout(max(top, -top), bottom)
  (if top < 0 { -u } else { u }, v)
}

proof fn makes_one(top: Int, bottom: Int, u: Int, v: Int) {
  require bottom > 0, u * top + v * bottom == 1
  claim is_lowest(top, bottom)

  size = max(top, -top)
  common = gcd(size, bottom)
  gcd_divides(size, bottom)
  prove common * ((if top < 0 { -u } else { u }) * (size / common) + v * (bottom / common)) == 1
}

proof fn of_factors(top: Int, bottom: Int, top_factor: Int, bottom_factor: Int) {
  require bottom > 0, is_lowest(top * top_factor, bottom * bottom_factor)
  claim is_lowest(top, bottom)

  (u, v) = making_one(top * top_factor, bottom * bottom_factor)
  makes_one(top, bottom, u * top_factor, v * bottom_factor)
}

proof fn of_two_bottoms(top: Int, first: Int, second: Int) {
  require is_lowest(top, first), is_lowest(top, second)
  claim is_lowest(top, first * second)

  (u, v) = making_one(top, first)
  (s, t) = making_one(top, second)
  makes_one(top, first * second, u + v * first * s, v * t)
}

proof fn of_two_tops(first: Int, second: Int, bottom: Int) {
  require is_lowest(first, bottom), is_lowest(second, bottom)
  claim is_lowest(first * second, bottom)

  (u, v) = making_one(first, bottom)
  (s, t) = making_one(second, bottom)
  makes_one(first * second, bottom, u * s, v + u * first * t)
}

// The factor that reducing top / bottom takes out of both.
pub spec fn canceled(top: Int, bottom: Int) -> Int {
  opaque

  require bottom > 0
  claim result > 0
  claim of(top, bottom).top * result == top and of(top, bottom).bottom * result == bottom

  proof gcd_divides(max(top, -top), bottom)
  proof { unfold of(top, bottom) }

  gcd(max(top, -top), bottom)
}

// A fraction's two parts still share no factor once they're swapped.
pub proof fn reciprocal(x: Rational) {
  require x.top != 0
  claim if x.top < 0 { is_lowest(-x.bottom, -x.top) } else { is_lowest(x.bottom, x.top) }
}

pub proof fn product(x: Rational, y: Rational, first: Rational, second: Rational) {
  require first == of(x.top, y.bottom), second == of(y.top, x.bottom)
  claim x.times(y).top == first.top * second.top
  claim x.times(y).bottom == first.bottom * second.bottom

  (j, k) = (canceled(x.top, y.bottom), canceled(y.top, x.bottom))
  (top, bottom) = (first.top * second.top, first.bottom * second.bottom)

  // Neither top shares a factor with either bottom.
  of_factors(first.top, second.bottom, j, k)
  of_factors(second.top, first.bottom, k, j)
  of_two_bottoms(first.top, first.bottom, second.bottom)

  // So neither shares one with their product, and nor do the two together.
  of_two_bottoms(second.top, first.bottom, second.bottom)
  of_two_tops(first.top, second.top, bottom)

  of_equal(x.top * y.top, x.bottom * y.bottom, top, bottom)
}

// The top of a sum shares no factor with the part of a denominator that the other one lacks.
proof fn of_cross_sum(a: Int, b: Int, c: Int, d: Int) {
  require is_lowest(a, b), is_lowest(d, b)
  claim is_lowest(a * d + c * b, b)

  of_two_tops(a, d, b)
  (u, v) = making_one(a * d, b)
  makes_one(a * d + c * b, b, u, v - u * c)
}

// The denominators of x and y are b and d times `common`, their greatest common divisor.
pub proof fn sum(x: Rational, y: Rational, b: Int, d: Int, part: Rational) {
  spec common = gcd(x.bottom, y.bottom)

  require b == x.bottom / common, d == y.bottom / common
  require part == of(x.top * d + y.top * b, common)

  claim x.plus(y).top == part.top and x.plus(y).bottom == part.bottom * b * d

  gcd_divides(x.bottom, y.bottom)
  prove x.bottom == b * common and y.bottom == d * common and b > 0 and d > 0
  (u, v) = bezout(x.bottom, y.bottom)

  // Dividing by `common` shows that b and d share no factor.
  prove u * b + v * d == 1
  makes_one(b, d, u, v)

  // Nothing cancels with b.
  k = canceled(x.top * d + y.top * b, common)
  of_factors(x.top, b, 1, common)
  of_cross_sum(x.top, b, y.top, d)
  of_factors(part.top, b, k, 1)

  // Nor with d.
  of_factors(y.top, d, 1, common)
  of_cross_sum(y.top, d, x.top, b)
  of_factors(part.top, d, k, 1)

  // So nothing cancels with the whole denominator.
  of_two_bottoms(part.top, part.bottom, b)
  of_two_bottoms(part.top, part.bottom * b, d)
  of_equal(x.top * y.bottom + y.top * x.bottom, x.bottom * y.bottom, part.top, part.bottom * b * d)
  rational.of_lowest(part.top, part.bottom * b * d)
}
