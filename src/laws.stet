// The laws of arithmetic and order for rational numbers. Nothing here is ever compiled.

import ./rational {
  Rational, lowest_terms_are_unique, of, of_equal, of_parts, of_plus, of_times, whole,
}

pub proof fn plus_commutes(a: Rational, b: Rational) { claim a.plus(b) == b.plus(a) }

pub proof fn times_commutes(a: Rational, b: Rational) { claim a.times(b) == b.times(a) }

pub proof fn identities(a: Rational) {
  claim a.plus(whole(0)) == a and whole(0).plus(a) == a and a.minus(a) == whole(0)
  claim whole(1).times(a) == a and whole(0).times(a) == whole(0)
  claim whole(-1).times(a) == a.negated()

  of_parts(a)
  of_parts(a.negated())
  of_parts(whole(0))
  of_equal(0, a.bottom, 0, 1)
  of_equal(0, a.bottom * a.bottom, 0, 1)
}

pub proof fn plus_associates(a: Rational, b: Rational, c: Rational) {
  claim a.plus(b).plus(c) == a.plus(b.plus(c))

  of_parts(c)
  of_plus(a.top * b.bottom + b.top * a.bottom, a.bottom * b.bottom, c.top, c.bottom)
  of_plus(a.top, a.bottom, b.top * c.bottom + c.top * b.bottom, b.bottom * c.bottom)
}

pub proof fn times_associates(a: Rational, b: Rational, c: Rational) {
  claim a.times(b).times(c) == a.times(b.times(c))

  of_parts(a)
  of_times(a.top * b.top, a.bottom * b.bottom, c.top, c.bottom)
  of_times(a.top, a.bottom, b.top * c.top, b.bottom * c.bottom)
}

pub proof fn times_distributes(a: Rational, b: Rational, c: Rational) {
  claim a.times(b.plus(c)) == a.times(b).plus(a.times(c))

  (top, bottom) = (b.top * c.bottom + c.top * b.bottom, b.bottom * c.bottom)
  of_parts(a)
  of_times(a.top, a.bottom, top, bottom)
  of_plus(a.top * b.top, a.bottom * b.bottom, a.top * c.top, a.bottom * c.bottom)
  of_equal(a.top * top, a.bottom * bottom, a.top * top * a.bottom, a.bottom * bottom * a.bottom)
}

pub proof fn subtracting_undoes_adding(a: Rational, b: Rational) {
  claim a.plus(b).minus(b) == a and a.minus(b).plus(b) == a

  plus_associates(a, b.negated(), b)
  identities(a)
  identities(b)
}

// Adding a number to both sides keeps their order.
pub proof fn plus_keeps_order(a: Rational, b: Rational, c: Rational) {
  claim a.plus(c).is_less(b.plus(c)) == a.is_less(b)

  of_order(
    a.top * c.bottom + c.top * a.bottom,
    a.bottom * c.bottom,
    b.top * c.bottom + c.top * b.bottom,
    b.bottom * c.bottom,
  )
}

// The difference of two numbers leads from one to the other, and its sign says which is less.
pub proof fn difference(a: Rational, b: Rational) {
  claim b.plus(a.minus(b)) == a
  claim a.minus(b).is_less(whole(0)) == a.is_less(b)
    and whole(0).is_less(a.minus(b)) == b.is_less(a)

  subtracting_undoes_adding(a, b)
  identities(b)
  plus_keeps_order(a, b, b.negated())
}

pub proof fn negating_reverses_order(a: Rational, b: Rational) {
  claim a.negated().is_less(b.negated()) == b.is_less(a)
}

// Multiplying both sides by a positive number keeps their order, and a negative one reverses it.
pub proof fn times_and_order(factor: Rational, a: Rational, b: Rational) {
  claim if whole(0).is_less(factor) { factor.times(a).is_less(factor.times(b)) == a.is_less(b) }
  claim if factor.is_less(whole(0)) { factor.times(a).is_less(factor.times(b)) == b.is_less(a) }

  of_order(
    factor.top * a.top,
    factor.bottom * a.bottom,
    factor.top * b.top,
    factor.bottom * b.bottom,
  )
  scaling_keeps_order(
    a.top * b.bottom,
    b.top * a.bottom,
    max(factor.top, -factor.top) * factor.bottom,
  )
}

proof fn of_order(a: Int, b: Int, c: Int, d: Int) {
  require b > 0, d > 0
  claim of(a, b).is_less(of(c, d)) == (a * d < c * b)
}

pub proof fn plus_regroups(a: Rational, b: Rational, c: Rational, d: Rational) {
  claim a.plus(b).plus(c.plus(d)) == a.plus(c).plus(b.plus(d))

  plus_associates(b, c, d)
  plus_associates(c, b, d)
}

// A number between two others, or that same number if they're equal.
pub spec fn mediant(a: Rational, b: Rational) -> Rational {
  opaque

  claim if a.is_less(b) { a.is_less(result) and result.is_less(b) }
  claim if a == b { result == a }

  proof of_parts(a)
  proof of_parts(b)
  proof of_order(a.top, a.bottom, a.top + b.top, a.bottom + b.bottom)
  proof of_order(a.top + b.top, a.bottom + b.bottom, b.top, b.bottom)

  if a == b { a } else { of(a.top + b.top, a.bottom + b.bottom) }
}

pub spec fn one_above(a: Rational) -> Rational {
  opaque

  claim a.is_less(result)

  proof of_parts(a)
  proof of_order(a.top, a.bottom, a.top + a.bottom, a.bottom)

  of(a.top + a.bottom, a.bottom)
}

pub spec fn one_below(a: Rational) -> Rational {
  opaque

  claim result.is_less(a)

  proof of_parts(a)
  proof of_order(a.top - a.bottom, a.bottom, a.top, a.bottom)

  of(a.top - a.bottom, a.bottom)
}

pub spec fn reciprocal(a: Rational) -> Rational {
  opaque

  require a != whole(0)
  claim a.times(result) == whole(1)

  proof if a.top == 0 { lowest_terms_are_unique(a, whole(0)) }

  (top, bottom) = if a.top < 0 { (-a.bottom, -a.top) } else { (a.bottom, a.top) }
  proof of_parts(a)
  proof of_parts(whole(1))
  proof of_times(a.top, a.bottom, top, bottom)
  proof of_equal(a.top * top, a.bottom * bottom, 1, 1)

  of(top, bottom)
}

// If a * n + b equals c * n + d for two values of n, then a is c and b is d.
pub proof fn coefficients_match(
  a: Rational,
  b: Rational,
  c: Rational,
  d: Rational,
  x: Rational,
  y: Rational,
) {
  require x != y, a.times(x).plus(b) == c.times(x).plus(d), a.times(y).plus(b) == c.times(y).plus(d)
  claim a == c and b == d

  gap_between_lines(a, b, c, d, x)
  gap_between_lines(a, b, c, d, y)
  times_and_order(a.minus(c), x, y)
  times_and_order(a.minus(c), y, x)
  subtracting_undoes_adding(a, c)
  subtracting_undoes_adding(d, b)
  identities(b)
  identities(c)
  identities(x)
}

// Where two lines meet, the line of their differences gives 0.
pub proof fn gap_closes(a: Rational, b: Rational, c: Rational, d: Rational, x: Rational) {
  require a.times(x).plus(b) == c.times(x).plus(d)
  claim a.minus(c).times(x).plus(b.minus(d)) == whole(0)

  gap_between_lines(a, b, c, d, x)
  plus_associates(d.minus(b), b, d.negated())
  subtracting_undoes_adding(d, b)
  identities(d)
}

proof fn gap_between_lines(a: Rational, b: Rational, c: Rational, d: Rational, x: Rational) {
  require a.times(x).plus(b) == c.times(x).plus(d)
  claim a.minus(c).times(x) == d.minus(b)

  gap = a.minus(c)
  subtracting_undoes_adding(a, c)
  times_distributes(x, gap, c)
  times_commutes(x, a)
  times_commutes(x, c)
  times_commutes(x, gap)
  plus_commutes(gap.times(x), c.times(x))
  plus_associates(c.times(x), gap.times(x), b)
  plus_keeps_order(gap.times(x).plus(b), d, c.times(x))
  plus_keeps_order(d, gap.times(x).plus(b), c.times(x))
  plus_commutes(c.times(x), d)
}
