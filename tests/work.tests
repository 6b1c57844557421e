// Combining a long number with a short one should take work in proportion to its digits. Sums and
// chains do that once for each step, so any more would make them take the cube of their length.
// Each step of `big` allocates its answer, so bytes measure that work without a clock.

import big { Integer }
import piecewise { Fraction, Line, Piecewise, Stretch }
import sim

// A fraction whose numerator and denominator each have about this many bytes.
fn long_fraction(bytes: Size) -> Fraction {
  Fraction.of(Integer.from_int(251).pow(bytes), Integer.from_int(210).pow(bytes)) else never
}

// Ten times the digits should take ten times the work. Their square would take a hundred.
fn expect_linear(work: fn(Fraction)) {
  (long, longer) = (long_fraction(100), long_fraction(1000))
  expect sim.bytes_allocated(() => work(longer)) <= 15 * sim.bytes_allocated(() => work(long))
}

test "arithmetic on a long fraction and a short one takes linear work" (top: Int, bottom: Int) {
  short = Fraction(top).div(Fraction(bottom)) else return
  expect_linear(long => {
    for (a, b) in [(long, short), (short, long)] {
      _ = (a.add(b), a.sub(b), a.mul(b), a.div(b), a.compare(b))
    }
  })
}

test "so does combining functions, if only one of their numbers is long" (slope: i8, height: i8) {
  short = Piecewise.straight(Line { slope: Fraction(slope, 6), intercept: Fraction(height, 35) })
  is_slope_long = each(false, true)
  expect_linear(number => {
    long =
      Piecewise.straight(if is_slope_long { Line.proportional(number) } else { Line.flat(number) })
    for (f, g) in [(long, short), (short, long)] {
      _ = (f.add(g), f.sub(g), f.compose(g), f.scale(Fraction(3, 7)), f.at(Fraction(5, 2)))
    }
  })
}

// This is each step of a chain such as compound interest.
test "so does composing a long line that crosses no breakpoint" (slope: i8, height: i8) {
  short = Line { slope: Fraction(slope, 6), intercept: Fraction(height, 35) }
  outer = Piecewise.straight(short).within(Stretch.at_least(Fraction(0)))
  direction = each(-1, 0, 1)
  inputs = if direction < 0 { Stretch.at_most(Fraction(0)) } else { Stretch.at_least(Fraction(0)) }
  expect_linear(number => {
    long = Line { slope: number.mul(Fraction(direction)), intercept: number.add(Fraction(1)) }
    _ = outer.compose(Piecewise.straight(long).within(inputs))
  })
}
