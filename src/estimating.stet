// Puts short bounds on what a long line gives. A line is long if its numbers have many digits.
//
// The exact value has to be put in lowest terms, which takes the square of its digits. Bounds take
// one pass over them, and are nearly always enough to tell two values apart.

must not panic

import big { Integer }
import ./fraction { Fraction }
import ./laws
import ./line { Line }
import ./rational { Rational, whole }
import ./rounding { is_between, is_floor, is_near }
import ./stretch { Cut, Stretch }

// Each number is rounded down to a multiple of 1 / scale.
const scale = 1 << 62

// For a line whose numbers have no more bits than this, the exact value is as quick as the bounds.
const short_bits = 256

fn is_long(line: Line) -> Bool {
  max(line.slope.bit_length(), line.intercept.bit_length()) > short_bits
}

// A line's slope and intercept times the scale, each to within 1.
data RoughLine { slope: Integer, intercept: Integer }

fn rounded(line: Line) -> RoughLine {
  claim is_floor(line.slope.value(), result.slope.value(), scale)
  claim is_floor(line.intercept.value(), result.intercept.value(), scale)

  RoughLine { slope: line.slope.floor_times(scale), intercept: line.intercept.floor_times(scale) }
}

// Two numbers, each times scale².
data Bounds { low: Integer, high: Integer }

spec fn Bounds.hold(self, y: Rational) -> Bool {
  is_between(y, @low.value(), @high.value(), scale * scale)
}

// Bounds on what's given for x by any line that's this near.
fn RoughLine.at(self, x: Fraction) -> Bounds {
  claim every slope: Rational {
    every intercept: Rational {
      if is_near(slope, @slope.value(), scale) and is_near(intercept, @intercept.value(), scale) {
        result.hold(slope.times(x.value()).plus(intercept))
      }
    }
  }

  input = x.floor_times(scale)
  middle = @slope.mul(input).add(@intercept.mul_int(scale))

  // The slope, the input and the intercept are each off by at most 1. That puts the product off by
  // at most |slope| + |input| + 1, and the intercept's term off by at most the scale.
  error = @slope.abs().add(input.abs()).add_int(scale + 1)
  proof rounding.line(x.value(), @slope.value(), input.value(), @intercept.value(), scale)
  Bounds { low: middle.sub(error), high: middle.add(error) }
}

// Whether two lines give the same value for x.
pub fn meet_at(a: Line, b: Line, x: Fraction) -> Bool {
  claim result == (a.value_at(x.value()) == b.value_at(x.value()))

  if a == b { return true }
  if (is_long(a) or is_long(b)) and are_clearly_apart(a, b, x) { return false }
  a.at(x) == b.at(x)
}

fn are_clearly_apart(a: Line, b: Line, x: Fraction) -> Bool {
  claim if result { a.value_at(x.value()) != b.value_at(x.value()) }

  // Subtracting first keeps the bounds narrow, even if both lines are very steep.
  (first, second) = (rounded(a), rounded(b))
  (slope, intercept) = (first.slope.sub(second.slope), first.intercept.sub(second.intercept))
  gap = RoughLine { slope, intercept }.at(x)
  proof if a.value_at(x.value()) == b.value_at(x.value()) {
    (p, q, r, s) = (a.slope.value(), a.intercept.value(), b.slope.value(), b.intercept.value())

    // The two differences are near enough, so the bounds hold the true gap, which is 0.
    rounding.difference(p, r, first.slope.value(), second.slope.value(), scale)
    rounding.difference(q, s, first.intercept.value(), second.intercept.value(), scale)
    prove gap.hold(p.minus(r).times(x.value()).plus(q.minus(s)))
    laws.gap_closes(p, q, r, s, x.value())
    prove gap.low.value() <= 0 <= gap.high.value()
  }

  zero = Integer.from_int(0)
  gap.low.compare(zero) > 0 or gap.high.compare(zero) < 0
}

// A stretch with short ends that holds all the values that a long line gives on these inputs, and
// a little more. Returns none if the exact values are as quick to find.
pub fn rough_image(inputs: Stretch, line: Line) -> Stretch? {
  claim if result is some(outputs) {
    every x: Rational {
      if inputs.holds(x) { outputs.holds(line.value_at(x)) }
    }
  }

  if line.slope.sign() == 0 or not is_long(line) { return none }
  rough = rounded(line)
  (lowest, highest) = if line.slope.sign() > 0 {
    (inputs.from, inputs.to)
  } else {
    (inputs.to, inputs.from)
  }

  from = cut_beyond(line, rough, lowest, is_above: false)
  to = cut_beyond(line, rough, highest, is_above: true)

  // The line's values at the two ends are on either side of all the others.
  prove every x: Rational {
    if inputs.holds(x) {
      from.is_left_of(line.value_at(x)) and not to.is_left_of(line.value_at(x))
    }
  } by {
    if lowest is :just_below(end) | :just_above(end) { line.order(x, end.value()) }
    if highest is :just_below(end) | :just_above(end) { line.order(end.value(), x) }
  }

  Stretch.between(from, to)
}

// A cut with a short number, a little above or below the line's value at one end of a stretch. An
// infinite end has no such bound, so it gives an infinite cut.
fn cut_beyond(line: Line, rough: RoughLine, end: Cut, is_above: Bool) -> Cut {
  proved require is_near(line.slope.value(), rough.slope.value(), scale)
  proved require is_near(line.intercept.value(), rough.intercept.value(), scale)
  claim if end is :just_below(x) | :just_above(x) {
    result.is_left_of(line.value_at(x.value())) != is_above
  } else {
    result == if is_above { Cut.plus_infinity } else { Cut.minus_infinity }
  }

  x = end.number() else return if is_above { :plus_infinity } else { :minus_infinity }
  bounds = rough.at(x)
  spec y = line.value_at(x.value())
  proof rounding.in_order(y, bounds.low.value(), bounds.high.value(), scale * scale)
  if is_above { :just_above(unscaled(bounds.high)) } else { :just_below(unscaled(bounds.low)) }
}

fn unscaled(bound: Integer) -> Fraction {
  claim result.value() == rational.of(bound.value(), scale * scale)

  Fraction.of(bound, Integer.from_int(scale).mul_int(scale)) else never
}
