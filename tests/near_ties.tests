// Long lines are compared by short bounds where that's enough. Sketches often tie, so these give
// them long numbers, and nudge them by less than the bounds can see, or by a little more.

import piecewise { Fraction, Line, Piecewise }
import ./long_numbers { power }
import ./sketches { Sketch, probes_for }

// The nudge is `direction` / 2^bits.
type Nudge { direction: Int, bits: u8 } where -1 <= direction <= 1

fn Nudge.size(self) -> Fraction { Fraction(@direction).mul(power(2, -Int(@bits))) }

// A line with numbers of about 400 bits, which gives a sketch long lines and long breakpoints.
fn warp(falls: Bool) -> Line {
  long = power(2, 404).mul(power(3, -255))
  Line { slope: if falls { long.neg() } else { long }, intercept: long.add(Fraction(1, 7)) }
}

test "long numbers give the pieces that short ones do" (a: Sketch, b: Sketch, falls: Bool) {
  (f, g, line) = (a.function(), b.function(), Piecewise.straight(warp(falls)))
  (long_f, long_g) = (f.compose(line), g.compose(line))
  expect f.compose(long_g) == f.compose(g).compose(line)
  expect long_f.add(long_g) == f.add(g).compose(line)
  expect long_f.min(long_g) == f.min(g).compose(line)
  expect long_f.filled_from(long_g) == f.filled_from(g).compose(line)
}

test "a function with long numbers that just misses a tie is seen to miss it" (
  a: Sketch,
  b: Sketch,
  nudge: Nudge,
  falls: Bool,
) {
  line = warp(falls)
  (f, first, second) = (a.function(), a.model(), b.model())
  g = b.function()
    .compose(Piecewise.straight(line))
    .add(Piecewise.straight(Line.flat(nudge.size())))
  (both, lower) = (f.compose(g), f.compose(Piecewise.straight(line)).min(g))
  for x in probes_for(both) + probes_for(lower) {
    (y, z) = (first.at(line.at(x)), second.at(line.at(x)).map(value => value.add(nudge.size())))
    expect both.at(x) == if z is some(between) { first.at(between) } else { none }
    expect lower.at(x)
      == if (y, z) is (some(p), some(q)) {
        some(if p.compare(q) < 0 { p } else { q })
      } else {
        none
      }
  }
}
