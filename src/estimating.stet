// Puts short bounds on what a long line gives.
//
// The exact value has to be put in lowest terms, which takes the square of its digits. Bounds take
// one pass over them, and are nearly always enough to tell two values apart.

must not panic

import big { Integer }
import ./fraction { Fraction }
import ./line { Line }
import ./rational { Rational }
import ./stretch { Cut, Stretch }

// Each number is rounded down to a multiple of 1 / scale.
const scale = 1 << 62

// For a line whose numbers have no more bits than this, the exact value is as quick as the bounds.
const short_bits = 256

fn is_long(line: Line) -> Bool {
  max(line.slope.bit_length(), line.intercept.bit_length()) > short_bits
}

// A line's slope and intercept times the scale, each to within 1.
data RoughLine { slope: Integer, intercept: Integer }

fn rounded(line: Line) -> RoughLine {
  RoughLine { slope: line.slope.floor_times(scale), intercept: line.intercept.floor_times(scale) }
}

// A value lies between low / scale² and high / scale².
data Bounds { low: Integer, high: Integer }

fn RoughLine.at(self, x: Fraction) -> Bounds {
  input = x.floor_times(scale)
  middle = @slope.mul(input).add(@intercept.mul_int(scale))
  error = @slope.abs().add(input.abs()).add_int(scale + 1)
  Bounds { low: middle.sub(error), high: middle.add(error) }
}

// Whether two lines give the same value for x.
pub fn meet_at(a: Line, b: Line, x: Fraction) -> Bool {
  claim result == (a.value_at(x.value()) == b.value_at(x.value()))

  if a == b { return true }
  if is_long(a) or is_long(b) {
    // Subtracting first keeps the bounds narrow, even if both lines are very steep.
    (first, second) = (rounded(a), rounded(b))
    gap = RoughLine {
      slope: first.slope.sub(second.slope),
      intercept: first.intercept.sub(second.intercept),
    }.at(x)

    if gap.low.sign() > 0 or gap.high.sign() < 0 { return false }
  }

  a.at(x) == b.at(x)
}

// A stretch with short ends that holds all the values that a long line gives on these inputs, and
// a little more. Returns none if the exact values are as quick to find.
pub fn rough_image(inputs: Stretch, line: Line) -> Stretch? {
  claim if result is some(outputs) {
    every x: Rational {
      if inputs.holds(x) { outputs.holds(line.value_at(x)) }
    }
  }

  if line.slope.sign() == 0 or not is_long(line) { return none }
  rough = rounded(line)
  (lowest, highest) = if line.slope.sign() > 0 {
    (inputs.from, inputs.to)
  } else {
    (inputs.to, inputs.from)
  }

  from: Cut = if lowest.number() is some(x) {
    :just_below(unscaled(rough.at(x).low))
  } else {
    :minus_infinity
  }

  to: Cut = if highest.number() is some(x) {
    :just_above(unscaled(rough.at(x).high))
  } else {
    :plus_infinity
  }

  Stretch.between(from, to)
}

fn unscaled(bound: Integer) -> Fraction {
  Fraction.of(bound, Integer.from_int(scale).mul_int(scale)) else never
}
