type Positive = u8 where it > 0

test "a fraction is kept in lowest terms" {
  expect Fraction(6, 4) == Fraction(3, 2) and Fraction(0, 7) == Fraction(0)
  expect Fraction(-6, 4).numerator() == Integer.from_int(-3)
  expect Fraction(-6, 4).denominator() == Integer.from_int(2)
  expect Fraction.of(Integer.from_int(6), Integer.from_int(-4)) == Fraction(-3, 2)
}

test "nothing can be divided by 0" {
  expect Fraction(1).div(Fraction(0)) is none
  expect Fraction.of(Integer.from_int(1), Integer.from_int(0)) is none
}

test "small fractions follow the rules from school" (a: i8, b: Positive, c: i8, d: Positive) {
  (x, y) = (Fraction(a, b), Fraction(c, d))
  (ad, cb, bd) = (Int(a) * d, Int(c) * b, Int(b) * d)
  expect x.add(y) == Fraction(ad + cb, bd) and x.sub(y) == Fraction(ad - cb, bd)
  expect x.mul(y) == Fraction(Int(a) * c, bd)
  expect x.compare(y) == (ad - cb).sign() and x.sign() == Int(a).sign()
  if c != 0 { expect x.div(y) == Fraction(ad, cb) }
}

test "arithmetic undoes itself beyond 64 bits" (a: Int, b: Int, c: Int, d: Int) {
  x = Fraction.of(Integer.from_int(a), Integer.from_int(b)) else return
  y = Fraction.of(Integer.from_int(c), Integer.from_int(d)) else return
  expect x.add(y).sub(y) == x and x.neg().neg() == x
  expect x.compare(y) == x.sub(y).sign()
  if c != 0 { expect x.mul(y).div(y) == x }
}

test "the most negative Int has an opposite" {
  expect Fraction(Int.min_value()).neg() == Fraction(Int.max_value()).add(Fraction(1))
}

expect Fraction(-3, 8).to_float() == -0.375

test "arithmetic is the same on both sides of the limit for small fractions" {
  (a, b) = (each(-1, 1) * ((1 << 31) + each(-1, 0)), (1 << 31) + each(-2, -1, 0))
  (x, y) = (Fraction(a, b), Fraction(b, a.abs()))
  (top, bottom) = (Integer.from_int(a), Integer.from_int(b))
  sum = top.mul(top.abs()).add(bottom.mul(bottom))
  expect x.add(y) == Fraction.of(sum, bottom.mul(top.abs()))
  expect x.mul(y) == Fraction(a.sign()) and x.compare(y.neg()) == sum.sign()
}
