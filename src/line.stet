// Straight lines, which give each piece of a function its values.

must not panic

import ./fraction { Fraction }
import ./laws
import ./notation
import ./rational { Rational, whole }
import ./reading_back

// The line that takes x to slope * x + intercept.
pub data Line { slope: Fraction, intercept: Fraction }

// What the line gives for x, for use in claims.
pub spec fn Line.value_at(self, x: Rational) -> Rational {
  opaque

  @slope.value().times(x).plus(@intercept.value())
}

// The input for which a line that isn't flat gives y, for use in claims.
pub spec fn Line.input_for(self, y: Rational) -> Rational {
  opaque

  require not @is_flat()
  claim @value_at(result) == y

  (slope, rise) = (@slope.value(), y.minus(@intercept.value()))
  proof laws.times_associates(slope, laws.reciprocal(slope), rise)
  proof laws.identities(rise)
  proof laws.subtracting_undoes_adding(y, @intercept.value())

  laws.reciprocal(slope).times(rise)
}

pub spec fn Line.is_flat(self) -> Bool { @slope.value() == whole(0) }

pub spec fn Line.rises(self) -> Bool { whole(0).is_less(@slope.value()) }

// The line that gives the same value for every input.
pub fn Line.flat(value: Fraction) -> Line {
  claim result.is_flat() and result.intercept == value
  claim every x: Rational { result.value_at(x) == value.value() }

  line = Line { slope: Fraction(0), intercept: value }
  prove every x: Rational { line.value_at(x) == value.value() } by { line.flat_value(x) }
  line
}

// The line that multiplies its input by the slope.
pub fn Line.proportional(take slope: Fraction) -> Line {
  claim every x: Rational { result.value_at(x) == slope.value().times(x) }

  line = Line { slope, intercept: Fraction(0) }
  prove every x: Rational { line.value_at(x) == line.slope.value().times(x) } by {
    laws.identities(line.slope.value().times(x))
  }

  line
}

// The line with this slope that gives y for x.
pub fn Line.through(x: Fraction, y: Fraction, slope: Fraction) -> Line {
  claim result.slope == slope and result.value_at(x.value()) == y.value()

  rise = slope.mul(x)
  proof laws.subtracting_undoes_adding(y.value(), rise.value())
  proof laws.plus_commutes(rise.value(), y.value().minus(rise.value()))
  Line { slope, intercept: y.sub(rise) }
}

pub fn Line.at(self, x: Fraction) -> Fraction {
  claim result.value() == @value_at(x.value())

  @slope.mul(x).add(@intercept)
}

pub fn Line.add(self, other: Line) -> Line {
  claim every x: Rational { result.value_at(x) == @value_at(x).plus(other.value_at(x)) }

  sum = Line { slope: @slope.add(other.slope), intercept: @intercept.add(other.intercept) }
  prove every x: Rational { sum.value_at(x) == @value_at(x).plus(other.value_at(x)) } by {
    (a, b) = (@slope.value(), @intercept.value())
    (c, d) = (other.slope.value(), other.intercept.value())
    laws.times_commutes(x, a)
    laws.times_commutes(x, c)
    laws.times_commutes(x, a.plus(c))
    laws.times_distributes(x, a, c)
    laws.plus_regroups(a.times(x), b, c.times(x), d)
  }

  sum
}

// The line that applies `inner`, and then this one.
pub fn Line.compose(self, inner: Line) -> Line {
  claim every x: Rational { result.value_at(x) == @value_at(inner.value_at(x)) }

  both = Line { slope: @slope.mul(inner.slope), intercept: @at(inner.intercept) }
  prove every x: Rational { both.value_at(x) == @value_at(inner.value_at(x)) } by {
    (a, b) = (@slope.value(), @intercept.value())
    (c, d) = (inner.slope.value(), inner.intercept.value())
    laws.times_distributes(a, c.times(x), d)
    laws.times_associates(a, c, x)
    laws.plus_associates(a.times(c).times(x), a.times(d), b)
  }

  both
}

// The line that undoes this one, or none if this one is flat.
pub fn Line.inverse(self) -> Line? {
  claim (result is none) == @is_flat()
  claim if result is some(back) { not back.is_flat() and back.rises() == @rises() }
  claim if result is some(back) {
    every x: Rational { back.value_at(@value_at(x)) == x }
  }

  claim if result is some(back) {
    every y: Rational { @value_at(back.value_at(y)) == y }
  }

  slope = try Fraction(1).div(@slope)
  back = Line.through(@intercept, Fraction(0), slope)
  prove every x: Rational { back.value_at(@value_at(x)) == x } by {
    (a, b) = (@slope.value(), @intercept.value())
    (c, d) = (slope.value(), back.intercept.value())
    laws.times_distributes(c, a.times(x), b)
    laws.times_associates(c, a, x)
    laws.plus_associates(x, c.times(b), d)
    laws.identities(x)
  }

  proof laws.identities(@slope.value())

  back
}

// It prints as "2/3 x - 1", "-x" or "5".
pub Line is Shown {
  fn text(self) -> Text {
    claim result == reading_back.formula_text(@slope.value(), @intercept.value())

    if @slope.sign() == 0 { return "{@intercept}" }

    factor = if @slope == Fraction(1) {
      ""
    } else if @slope == Fraction(-1) {
      "-"
    } else {
      "{@slope} "
    }

    if @intercept.sign() == 0 { return "{factor}x" }
    if @intercept.sign() > 0 {
      "{factor}x + {@intercept}"
    } else {
      "{factor}x - {@intercept.neg()}"
    }
  }
}

// Reads a sum of numbers and multiples of x, such as "2/3 x - 1" or "4 + 0.15 * x". Returns none
// for anything else.
pub fn Line.parse(text: Str) -> Line? {
  claim every x: Rational { value_of(result, x) == notation.formula_at(text, x) }

  formula = text.trim()
  var sum = Line.flat(Fraction(0)), start = 0
  for at, byte in formula.bytes {
    invariant start == notation.last_term_start(formula.bytes[..at])
    invariant every x: Rational {
      some(sum.value_at(x)) == notation.sum_before(formula.bytes, start, x)
    }

    if at > 0 and byte is '+' | '-' {
      proof notation.last_term(formula.bytes[..at])
      proof notation.bad_start_spoils_all(formula.bytes, at)
      sum = sum.add(try parse_term(try formula.slice(start, at)))
      start = at
    }
  }

  proof notation.last_term(formula.bytes)
  sum.add(try parse_term(try formula.slice(start, formula.size)))
}

pub spec fn value_of(line: Line?, x: Rational) -> Rational? { (try line).value_at(x) }

// Reads a term with its sign, such as "- 2 x", "x" or "+ 1/2".
fn parse_term(term: Str) -> Line? {
  claim every x: Rational { value_of(result, x) == notation.term_at(term, x) }

  if term.strip_prefix("-") is some(rest) { return (try parse_unsigned_term(rest.trim())).neg() }
  parse_unsigned_term(term.trim_prefix("+").trim())
}

fn parse_unsigned_term(term: Str) -> Line? {
  claim every x: Rational { value_of(result, x) == notation.unsigned_term_at(term, x) }

  factor = term.strip_suffix("x") else return Line.flat(try Fraction.parse(term))
  if factor.is_empty() { return Line.proportional(Fraction(1)) }
  Line.proportional(try Fraction.parse(factor.trim().trim_suffix("*").trim()))
}

fn Line.neg(self) -> Line {
  claim every x: Rational { result.value_at(x) == @value_at(x).negated() }

  opposite = Line { slope: @slope.neg(), intercept: @intercept.neg() }
  prove every x: Rational { opposite.value_at(x) == @value_at(x).negated() } by {
    (a, b) = (@slope.value(), @intercept.value())
    laws.times_distributes(whole(-1), a.times(x), b)
    laws.times_associates(whole(-1), a, x)
    laws.identities(a)
    laws.identities(b)
    laws.identities(@value_at(x))
  }

  opposite
}

pub proof fn Line.flat_value(self, x: Rational) {
  claim if @is_flat() { @value_at(x) == @intercept.value() }

  laws.identities(x)
}

// A line that rises keeps the order of its inputs, and one that falls reverses it.
pub proof fn Line.order(self, a: Rational, b: Rational) {
  about @value_at(a), @value_at(b)
  claim if not @is_flat() {
    (@value_at(a) == @value_at(b)) == (a == b)
      and @value_at(a).is_less(@value_at(b)) == if @rises() { a.is_less(b) } else { b.is_less(a) }
  }

  slope = @slope.value()
  laws.times_and_order(slope, a, b)
  laws.times_and_order(slope, b, a)
  laws.plus_keeps_order(slope.times(a), slope.times(b), @intercept.value())
}

pub proof fn Line.is_fixed_by_two_points(self, other: Line, x: Rational, y: Rational) {
  require x != y, @value_at(x) == other.value_at(x), @value_at(y) == other.value_at(y)
  claim self == other

  (a, b) = (@slope.value(), @intercept.value())
  (c, d) = (other.slope.value(), other.intercept.value())
  laws.coefficients_match(a, b, c, d, x, y)
}
