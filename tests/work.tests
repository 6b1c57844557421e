// Combining a long number with a short one should take work in proportion to its digits. Sums and
// chains do that once for each step, so any more would make them take the cube of their length.
// Each step of `big` allocates its answer, so bytes measure that work without a clock.

import big { Nat }
import piecewise { Fraction, Line, Piecewise, Stretch, Tier }
import random
import sim
import ./long_numbers { power }
import ./sketches { Height, Slope }

// A fraction whose numerator and denominator each have about this many bytes.
fn long_fraction(bytes: Size) -> Fraction { power(251, bytes).mul(power(210, -bytes)) }

// Ten times the digits should take ten times the work. Their square would take a hundred.
fn expect_linear(work: fn(Fraction)) { expect_linear_on(number => number, work) }

// The same, for work on something that's made from the long number. Making it isn't counted.
fn expect_linear_on<T: Owned>(make: fn(Fraction) -> T, work: fn(T)) {
  (long, longer) = (make(long_fraction(100)), make(long_fraction(1000)))
  expect sim.bytes_allocated(() => work(longer)) <= 15 * sim.bytes_allocated(() => work(long))
}

test "arithmetic on a long fraction and a short one takes linear work" (top: Int, bottom: Int) {
  short = Fraction(top).div(Fraction(bottom)) else return
  expect_linear(long => {
    for (a, b) in [(long, short), (short, long)] {
      _ = (a.add(b), a.sub(b), a.mul(b), a.div(b), a.compare(b))
    }
  })
}

test "combining functions takes linear work, if only one of their numbers is long" (
  slope: i8,
  height: i8,
) {
  short = Piecewise.straight(Line { slope: Fraction(slope, 6), intercept: Fraction(height, 35) })
  is_slope_long = each(false, true)
  expect_linear(number => {
    long =
      Piecewise.straight(if is_slope_long { Line.proportional(number) } else { Line.flat(number) })
    for (f, g) in [(long, short), (short, long)] {
      _ = (f.add(g), f.sub(g), f.compose(g), f.scale(Fraction(3, 7)), f.at(Fraction(5, 2)))
    }
  })
}

// This is each step of a chain such as compound interest.
test "composing a line with long numbers takes linear work, if it crosses no breakpoint" (
  slope: i8,
  height: i8,
) {
  short = Line { slope: Fraction(slope, 6), intercept: Fraction(height, 35) }
  outer = Piecewise.straight(short).within(Stretch.at_least(Fraction(0)))
  direction = each(-1, 0, 1)
  inputs = if direction < 0 { Stretch.at_most(Fraction(0)) } else { Stretch.at_least(Fraction(0)) }
  expect_linear(number => {
    long = Line { slope: number.mul(Fraction(direction)), intercept: number.add(Fraction(1)) }
    _ = outer.compose(Piecewise.straight(long).within(inputs))
  })
}

// How a tier starts: which side owns its breakpoint, its slope, and how far it jumps, if at all.
type Step { is_owned_by_left: Bool, slope: Slope, jump: Height }

// Five tiers, which start at `start` and are 1 apart.
fn tiered(steps: [Step; 5], start: Fraction) -> Piecewise {
  var tiers = List<Tier>(), line = Line.flat(Fraction(0))
  for i, step in steps {
    x = start.add(Fraction(i))
    line = Line.through(x, line.at(x).add(Fraction(step.jump)), Fraction(step.slope, 2))
    tiers.push(Tier {
      from: if step.is_owned_by_left { :just_above(x) } else { :just_below(x) },
      line,
    })
  }

  Piecewise.of_tiers(tiers) catch _ { panic("the tiers are out of order") }
}

// Every slope and every intercept is long, as in a total of many functions. No breakpoint is shared
// with a function that starts at a whole number, so no answer has a lone input to work out.
fn long_tiered(steps: [Step; 5], number: Fraction) -> Piecewise {
  line = Line { slope: number.add(Fraction(9)), intercept: number.mul(Fraction(11, 13)) }
  tiered(steps, Fraction(1, 3)).add(Piecewise.straight(line))
}

test "adding functions takes linear work at corners and jumps, if only one has long numbers" (
  a: [Step; 5],
  b: [Step; 5],
) {
  short = tiered(a, Fraction(0))
  expect_linear_on(
    number => long_tiered(b, number),
    long => {
      _ = (long.add(short), short.add(long), long.within(Stretch.at_most(Fraction(4))))
      _ = (long.filled_from(short), short.filled_from(long))
    },
  )
}

// The function with long numbers is far above the other, so none of these answers has a new number
// in it.
test "comparing functions that don't cross takes linear work, if only one has long numbers" (
  a: [Step; 5],
  b: [Step; 5],
) {
  short = tiered(a, Fraction(0))
  expect_linear_on(
    number => long_tiered(b, number),
    long => {
      for (f, g) in [(long, short), (short, long)] {
        _ = (f.compare(g), f.min(g), f.max(g), f.sub(g))
      }

      _ = long.inputs_giving(Stretch.more_than(Fraction(7)))
    },
  )
}

// The inner function's breakpoints are long too, as they are after many days of a tiered rate.
test "feeding in a function with long numbers takes linear work, if it crosses no breakpoint" (
  a: [Step; 5],
  b: [Step; 5],
  falls: Bool,
) {
  short = tiered(a, Fraction(0))
  expect_linear_on(
    number => {
      shift = Line {
        slope: Fraction(if falls { -1 } else { 1 }),
        intercept: Fraction(1).div(number) else never,
      }

      long_tiered(b, number).compose(Piecewise.straight(shift))
    },
    long => { _ = (short.compose(long), long.scale(Fraction(-3, 7))) },
  )
}

// Some answers have new long numbers in them. Euclid's algorithm by itself would make a pass over
// the digits for every bit or two of those, and allocate them about once for each bit.
test "putting two long numbers in lowest terms takes far fewer passes than they have bits" (
  seed: u64,
) {
  var rng = random.new(seed)
  bytes = 2000
  [top, bottom] = List.filled_by(
    2,
    _ => Nat.from_bytes(List.filled_by(bytes, _ => u8(rng.below(256)))).to_integer(),
  ) else never
  passes = sim.bytes_allocated(() => { _ = Fraction.of(top, bottom) }) / bytes
  expect passes <= 8 * bytes / 4
}

// Bounds on a line this steep take in every step, though each inner piece only reaches two.
test "composing takes work in proportion to the pieces, however wide the bounds are" {
  slope = power(2, 300).mul(Fraction(1, 3))
  steep = Piecewise.straight(Line.proportional(slope))
  [few, many] = [30, 300].map(size => {
    stairs = Piecewise.of_tiers(List.filled_by(size, i => Tier {
      from: :just_below(Fraction(i)),
      line: Line { slope: Fraction(1), intercept: Fraction(2 * i + 1, 2) },
    }))

    inner = stairs.compose(steep)
    sim.bytes_allocated(() => { _ = stairs.compose(inner) })
  }) else never

  expect many <= 15 * few
}
