// Exact fractions of any size.
//
// Euclid's algorithm takes the square of the digits for two long numbers, but is linear if one is
// short. So arithmetic looks for common factors between its operands, and never reduces a whole
// long answer.

must not panic

import big { Integer, Nat }
import ./divisors { common_divisor, short_divisor }
import ./laws
import ./lowest_terms
import ./notation
import ./printing
import ./rational { Rational }
import ./reading_back
import ./rounding

// A fraction in lowest terms, so `==` compares values. Its arithmetic never rounds or overflows.
pub type Fraction { top: Integer, bottom: Integer }
  claim rational.is_lowest(@top.value(), @bottom.value())

Fraction is Equal

// The number that this stands for, for use in claims.
pub spec fn Fraction.value(self) -> Rational {
  opaque

  claim result.top == @top.value() and result.bottom == @bottom.value()

  proof rational.of_lowest(@top.value(), @bottom.value())

  rational.of(@top.value(), @bottom.value())
}

// Two fractions are `==` exactly when they're the same number.
pub proof fn Fraction.equals_by_value(self, other: Fraction) {
  about @value(), other.value()
  claim (self == other) == (@value() == other.value())

  @top.equals_by_value(other.top)
  @bottom.equals_by_value(other.bottom)
}

// Makes a fraction such as `Fraction(-2, 3)`, or a whole number such as `Fraction(5)`.
pub fn Fraction.new(numerator: Int, denominator: Int = 1) -> Fraction {
  require denominator != 0
  claim result.value().top * denominator == numerator * result.value().bottom
  claim if denominator == 1 { result.value() == rational.whole(numerator) }

  Fraction.of(Integer.from_int(numerator), Integer.from_int(denominator)) else never
}

// Returns numerator / denominator, or none if the denominator is 0.
pub fn Fraction.of(numerator: Integer, denominator: Integer) -> Fraction? {
  claim (result is none) == (denominator.value() == 0)
  claim if result is some(made) {
    made.value().top * denominator.value() == numerator.value() * made.value().bottom
  }

  claim if result is some(made) and denominator.value() > 0 {
    made.value() == rational.of(numerator.value(), denominator.value())
  }

  if denominator.is_zero() { return none }
  if denominator.negative { return reduced(numerator.neg(), denominator.neg()) }
  reduced(numerator, denominator)
}

// The numerator in lowest terms, which has the fraction's sign.
pub fn Fraction.numerator(self) -> Integer {
  claim result.value() == @value().top

  @top
}

// The denominator in lowest terms, which is always positive.
pub fn Fraction.denominator(self) -> Integer {
  claim result.value() == @value().bottom

  @bottom
}

pub fn Fraction.add(self, other: Fraction) -> Fraction {
  claim result.value() == @value().plus(other.value())

  if @small() is some(a) and other.small() is some(b) {
    return reduced_ints(a.top * b.bottom + b.top * a.bottom, a.bottom * b.bottom)
  }

  // Only a factor that the two denominators share can cancel.
  common = common_divisor(@bottom.magnitude, other.bottom.magnitude)
  (own_rest, other_rest) = (divided(@bottom, common), divided(other.bottom, common))
  part = reduced(@top.mul(other_rest).add(other.top.mul(own_rest)), common.to_integer())
  proof lowest_terms.sum(
    @value(),
    other.value(),
    own_rest.value(),
    other_rest.value(),
    part.value(),
  )
  Fraction { top: part.top, bottom: part.bottom.mul(own_rest).mul(other_rest) }
}

pub fn Fraction.neg(self) -> Fraction {
  claim result.value() == @value().negated()

  Fraction { top: @top.neg(), bottom: @bottom }
}

pub fn Fraction.sub(self, other: Fraction) -> Fraction {
  claim result.value() == @value().minus(other.value())

  @add(other.neg())
}

pub fn Fraction.mul(self, other: Fraction) -> Fraction {
  claim result.value() == @value().times(other.value())

  if @small() is some(a) and other.small() is some(b) {
    return reduced_ints(a.top * b.top, a.bottom * b.bottom)
  }

  // Each numerator can only cancel with the other's denominator.
  (first, second) = (reduced(@top, other.bottom), reduced(other.top, @bottom))
  proof lowest_terms.product(@value(), other.value(), first.value(), second.value())
  Fraction { top: first.top.mul(second.top), bottom: first.bottom.mul(second.bottom) }
}

// Returns the quotient, or none if the divisor is 0.
pub fn Fraction.div(self, divisor: Fraction) -> Fraction? {
  claim (result is none) == (divisor.value() == rational.whole(0))
  claim if result is some(quotient) { quotient.value().times(divisor.value()) == @value() }

  flipped = try divisor.reciprocal()
  proof laws.times_associates(@value(), flipped.value(), divisor.value())
  proof laws.identities(@value())
  @mul(flipped)
}

fn Fraction.reciprocal(self) -> Fraction? {
  claim (result is none) == (@value() == rational.whole(0))
  claim if result is some(flipped) { flipped.value().times(@value()) == rational.whole(1) }

  if @top.is_zero() { return none }
  proof lowest_terms.reciprocal(@value())
  Fraction { top: if @top.negative { @bottom.neg() } else { @bottom }, bottom: @top.abs() }
}

// Returns -1, 0 or 1, as this is less than, equal to or greater than the other.
pub fn Fraction.compare(self, other: Fraction) -> Int {
  claim -1 <= result <= 1
  claim (result < 0) == @value().is_less(other.value())
  claim (result == 0) == (@value() == other.value())
  claim (result > 0) == other.value().is_less(@value())

  order = if @small() is some(a) and other.small() is some(b) {
    (a.top * b.bottom - b.top * a.bottom).sign()
  } else {
    @top.mul(other.bottom).compare(other.top.mul(@bottom))
  }

  proof if order == 0 { rational.lowest_terms_are_unique(@value(), other.value()) }
  order
}

// Returns -1 if this is negative, 0 if it's 0, and 1 if it's positive.
pub fn Fraction.sign(self) -> Int {
  claim -1 <= result <= 1
  claim (result < 0) == @value().is_less(rational.whole(0))
  claim (result == 0) == (@value() == rational.whole(0))
  claim (result > 0) == rational.whole(0).is_less(@value())

  @top.sign()
}

// How many bits the longer of its two parts takes.
internal fn Fraction.bit_length(self) -> Int {
  max(@top.magnitude.bit_length(), @bottom.magnitude.bit_length())
}

// This times a whole number, rounded down.
internal fn Fraction.floor_times(self, factor: Int) -> Integer {
  claim rounding.is_floor(@value(), result.value(), factor)

  (@top.mul_int(factor).div_rem_floor(@bottom) else never).quotient
}

// Returns the nearest F64, as for drawing a graph, or none if that would be infinite.
pub fn Fraction.to_float(self) -> F64? { @top.divide_to_float(@bottom) }

// It prints as 5 or -0.25. If its decimal would never end, it prints as -2/3, and isn't rounded.
pub Fraction is Shown {
  fn text(self) -> Text {
    claim result == reading_back.number_text(@value())

    if @bottom.to_int() == 1 { return "{@top}" }
    printing.decimal_text(@top, @bottom.magnitude) else "{@top}/{@bottom}"
  }
}

pub Fraction is FromText {
  fn read(text: Str) -> Fraction? {
    claim value_of(result) == notation.number(text)

    Fraction.parse(text)
  }
}

// Reads a number such as 5, -2/3 or 0.15, which is exactly 3/20. Returns none for anything else.
pub fn Fraction.parse(text: Str) -> Fraction? {
  claim value_of(result) == notation.number(text)

  if text.strip_prefix("-") is some(rest) { return (try parse_unsigned(rest)).neg() }
  parse_unsigned(text.trim_prefix("+"))
}

pub spec fn value_of(fraction: Fraction?) -> Rational? { (try fraction).value() }

fn parse_unsigned(text: Str) -> Fraction? {
  claim value_of(result) == notation.unsigned_number(text)

  if text.cut('/') is (top, some(bottom)) {
    return Fraction.of(try parse_digits(top), try parse_digits(bottom))
  }

  (whole, after_point) = text.cut('.')
  places = after_point else ""
  proof notation.without_point(whole, places)
  proof rational.of_plus(
    notation.digits_value(whole),
    1,
    notation.digits_value(places),
    big.power(10, places.size),
  )
  Fraction.of(try parse_digits(whole + places), Integer.from_int(10).pow(places.size))
}

// There's no limit on the digits, so that whatever was printed can be read back.
fn parse_digits(digits: Str) -> Integer? {
  claim (result is not none) == (digits.size > 0 and notation.are_digits(digits))
  claim if result is some(number) { number.value() == notation.digits_value(digits) }

  (try Nat.parse_decimal(digits, digits.size)).to_integer()
}

// Most fractions are small, and arithmetic on Ints is several times as fast as on Integers. Two
// products of these still add up within an Int.
type SmallInt = Int where -(1 << 31) < it < 1 << 31

data Small { top: SmallInt, bottom: SmallInt }

fn Fraction.small(self) -> Small? {
  claim if result is some(small) {
    small.top == @top.value() and small.bottom == @bottom.value()
  }

  Small { top: try SmallInt.of(try @top.to_int()), bottom: try SmallInt.of(try @bottom.to_int()) }
}

fn reduced_ints(top: Int, bottom: Int) -> Fraction {
  require top > Int.min_value(), bottom > 0
  claim result.value() == rational.of(top, bottom)

  common = Int(short_divisor(u64(top.abs()), u64(bottom)))
  size = top.abs() / common
  (low_top, low_bottom) = (if top < 0 { -size } else { size }, bottom / common)
  prove low_top == rational.of(top, bottom).top and low_bottom == rational.of(top, bottom).bottom

  Fraction { top: Integer.from_int(low_top), bottom: Integer.from_int(low_bottom) }
}

fn reduced(top: Integer, bottom: Integer) -> Fraction {
  proved require bottom.value() > 0
  claim result.value() == rational.of(top.value(), bottom.value())

  common = common_divisor(top.magnitude, bottom.magnitude)
  proof { unfold rational.of(top.value(), bottom.value()) }
  Fraction { top: divided(top, common), bottom: divided(bottom, common) }
}

fn divided(number: Integer, divisor: Nat) -> Integer {
  proved require divisor.value() > 0
  claim result.value()
    == if number.negative {
      -(number.magnitude.value() / divisor.value())
    } else {
      number.magnitude.value() / divisor.value()
    }

  if divisor.to_u64() == 1 { return number }
  division = number.magnitude.div_rem(divisor) else never
  Integer.from_sign_and_magnitude(number.negative, division.quotient)
}
