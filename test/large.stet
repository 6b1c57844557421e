// Runs each operation on functions of 100,000 pieces, checks some of its values, and prints its
// time.

import piecewise { Fraction, Line, Piecewise, Tier }

const size = 100_000

// A function that rises, with a jump at each of its breakpoints, which are `spacing` apart.
fn staircase(spacing: Fraction) -> Piecewise {
  Piecewise.of_tiers(List.filled_by(size, i => {
    x = spacing.mul(Fraction(i))
    slope = Fraction(1 + i % 5, 6)
    Tier {
      from: if i % 2 == 0 { :just_below(x) } else { :just_above(x) },
      line: Line.through(x, x, slope),
    }
  }))
}

fn timed<T: Owned, E>(name: Str, work: fn() -> T fails E) -> T fails E {
  start = Clock.monotonic()
  answer = work()
  Console.print("{name}: {(Clock.monotonic() - start).ms()} ms")
  answer
}

fn value(function: Piecewise, x: Fraction) -> Fraction {
  function.at(x) else panic("no value at {x}")
}

fn main() {
  f = timed("of_tiers", () => staircase(Fraction(7, 3)))
  g = staircase(Fraction(12, 5))
  sum = timed("add", () => f.add(g))
  lower = timed("min", () => f.min(g))
  comparison = timed("compare", () => f.compare(g))
  both = timed("compose", () => f.compose(g))
  back = timed("inverse", () => f.inverse())
  text = timed("print", () => "{f}")
  if timed("parse", () => Piecewise.parse(text)) != f { panic("the text didn't read back") }

  for step in 0..size by 997 {
    x = Fraction(7 * step, 3)
    (y, z) = (value(f, x), value(g, x))
    is_lower = y.compare(z) < 0
    if value(sum, x) != y.add(z) { panic("wrong sum at {x}") }
    if value(lower, x) != (if is_lower { y } else { z }) { panic("wrong minimum at {x}") }
    if comparison.lower.any(stretch => stretch.has(x)) != is_lower {
      panic("wrong comparison at {x}")
    }

    if value(both, x) != value(f, z) { panic("wrong composition at {x}") }
    if value(back, y) != x { panic("wrong inverse at {x}") }
  }
}
