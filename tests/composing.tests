import piecewise { Fraction, Piecewise }
import ./long_numbers { day_by_day, power }
import ./sketches { Sketch, probes_for }

// What a step at 0, which the right side owns, makes of this function.
fn stepped(inner: Str) -> Text {
  step = Piecewise.parse("(-inf, 0): 10; [0, inf): 20")
  "{step.compose(Piecewise.parse(inner))}"
}

test stepped {
  "(-inf, inf): 3 x - 1"       => "(-inf, 1/3): 10; [1/3, inf): 20"
  // A line that falls hands the jump to the other side.
  "(-inf, inf): 1 - 3 x"       => "(-inf, 1/3]: 20; (1/3, inf): 10"
  // A peak touches the jump at one input, unless the peak itself is missing.
  "(-inf, 0]: x; (0, inf): -x" => "(-inf, 0): 10; [0, 0]: 20; (0, inf): 10"
  "(-inf, 0): x; (0, inf): -x" => "(-inf, 0): 10; (0, inf): 10"
  // A flat piece rests on the jump.
  "[0, 1): x - 1; [1, 2]: 0"   => "[0, 1): 10; [1, 2]: 20"
}

test "a composition has no value where the first step lands in a gap" {
  outer = Piecewise.parse("[0, 1): x; (1, 2]: 5")
  expect "{outer.compose(Piecewise.parse("(-inf, 7): 2 x; [7, 8]: 1"))}"
    == "[0, 0.5): 2 x; (0.5, 1]: 5"
}

test "a composition applies its functions in turn" (outer: Sketch, inner: Sketch) {
  (both, f, g) = (outer.function().compose(inner.function()), outer.model(), inner.model())
  for x in probes_for(both) {
    expect both.at(x) == if g.at(x) is some(y) { f.at(y) } else { none }
  }
}

test "how compositions are grouped doesn't change their pieces" (a: Sketch, b: Sketch, c: Sketch) {
  (f, g, h) = (a.function(), b.function(), c.function())
  expect f.compose(g).compose(h).pieces == f.compose(g.compose(h)).pieces
}

test "a chain of 60 compositions outgrows 64 bits and stays exact" {
  total = day_by_day(Piecewise.parse("(-inf, 1): x; [1, inf): 1.07 x"), 60)
  expected = power(107, 60).mul(power(100, -60))
  expect total.pieces.size == 2 and total.at(Fraction(1)) == expected
  expect expected.denominator().to_int() is none
}
