// The rational numbers of mathematics, which this package's claims are written in. Nothing here is
// ever compiled.

// A number in lowest terms, so that two are `==` exactly when they're the same number.
pub spec type Rational { pub readonly top: Int, pub readonly bottom: Int }
  claim is_lowest(@top, @bottom)

pub spec fn is_lowest(top: Int, bottom: Int) -> Bool {
  bottom > 0 and gcd(max(top, -top), bottom) == 1
}

pub spec fn gcd(a: Int, b: Int) -> Int {
  require a >= 0, b >= 0
  decreases b
  claim result >= 0, if a > 0 or b > 0 { result > 0 }

  if b == 0 { a } else { gcd(b, a % b) }
}

// Whole numbers u and v such that u a + v b is the greatest common divisor (Bézout's identity).
pub spec fn bezout(a: Int, b: Int) -> (Int, Int) {
  opaque

  require a >= 0, b >= 0
  decreases b
  claim result.0 * a + result.1 * b == gcd(a, b)

  if b == 0 { return (1, 0) }
  (u, v) = bezout(b, a % b)
  (v, u - a / b * v)
}

// The number top / bottom.
pub spec fn of(top: Int, bottom: Int) -> Rational {
  opaque

  require bottom > 0
  claim result.top * bottom == top * result.bottom

  size = max(top, -top)
  common = gcd(size, bottom)
  proof gcd_divides(size, bottom)
  proof gcd_scales(size / common, bottom / common, common)
  Rational { top: if top < 0 { -(size / common) } else { size / common }, bottom: bottom / common }
}

pub spec fn whole(n: Int) -> Rational {
  proof gcd_with_one(max(n, -n))

  Rational { top: n, bottom: 1 }
}

pub spec fn Rational.plus(self, other: Rational) -> Rational {
  opaque
  of(@top * other.bottom + other.top * @bottom, @bottom * other.bottom)
}

pub spec fn Rational.times(self, other: Rational) -> Rational {
  opaque
  of(@top * other.top, @bottom * other.bottom)
}

pub spec fn Rational.negated(self) -> Rational { Rational { top: -@top, bottom: @bottom } }

pub spec fn Rational.minus(self, other: Rational) -> Rational { @plus(other.negated()) }

pub spec fn Rational.is_less(self, other: Rational) -> Bool {
  opaque
  @top * other.bottom < other.top * @bottom
}

proof fn gcd_with_one(a: Int) {
  require a >= 0
  claim gcd(a, 1) == 1
}

pub proof fn gcd_divides(a: Int, b: Int) {
  require a >= 0, b >= 0, a > 0 or b > 0
  decreases b
  claim a % gcd(a, b) == 0 and b % gcd(a, b) == 0

  if b > 0 { gcd_divides(b, a % b) }
}

proof fn gcd_scales(a: Int, b: Int, factor: Int) {
  require a >= 0, b >= 0, factor > 0
  decreases b
  claim gcd(a * factor, b * factor) == gcd(a, b) * factor

  if b > 0 { gcd_scales(b, a % b, factor) }
}

pub proof fn lowest_terms_are_unique(a: Rational, b: Rational) {
  require a.top * b.bottom == b.top * a.bottom
  claim a == b

  gcd_scales(max(a.top, -a.top), a.bottom, b.bottom)
  gcd_scales(max(b.top, -b.top), b.bottom, a.bottom)
}

// The lemmas below let a proof calculate with fractions that aren't in lowest terms.

pub proof fn of_equal(a: Int, b: Int, c: Int, d: Int) {
  require b > 0, d > 0, a * d == c * b
  claim of(a, b) == of(c, d)

  lowest_terms_are_unique(of(a, b), of(c, d))
}

pub proof fn of_parts(a: Rational) { claim of(a.top, a.bottom) == a }

pub proof fn of_plus(a: Int, b: Int, c: Int, d: Int) {
  require b > 0, d > 0
  claim of(a, b).plus(of(c, d)) == of(a * d + c * b, b * d)

  (x, y) = (of(a, b), of(c, d))
  of_equal(x.top * y.bottom + y.top * x.bottom, x.bottom * y.bottom, a * d + c * b, b * d)
}

pub proof fn of_times(a: Int, b: Int, c: Int, d: Int) {
  require b > 0, d > 0
  claim of(a, b).times(of(c, d)) == of(a * c, b * d)

  (x, y) = (of(a, b), of(c, d))
  of_equal(x.top * y.top, x.bottom * y.bottom, a * c, b * d)
}

pub proof fn of_lowest(top: Int, bottom: Int) {
  require is_lowest(top, bottom)
  claim of(top, bottom).top == top and of(top, bottom).bottom == bottom
}

proof fn order_is_total(a: Rational, b: Rational) {
  about a.is_less(b)
  claim a.is_less(b) == (a != b and not b.is_less(a))

  if a.top * b.bottom == b.top * a.bottom { lowest_terms_are_unique(a, b) }
}

proof fn order_is_transitive(a: Rational, b: Rational, c: Rational) {
  about a.is_less(b), b.is_less(c)
  claim if a.is_less(b) and b.is_less(c) { a.is_less(c) }
}
