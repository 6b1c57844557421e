import piecewise { Fraction, Piecewise, Stretch }
import ./sketches { Sketch, probes_for }

test "a sum keeps each function's side of a jump" {
  sum = Piecewise.parse("[0, 1]: 1; (1, 2]: 2").add(Piecewise.parse("[0, 1): 10; [1, 3]: 20"))
  expect "{sum}" == "[0, 1): 11; [1, 1]: 21; (1, 2]: 22"
}

test "corners and jumps that cancel leave no trace" {
  a = Piecewise.parse("(-inf, 1/3): x; [1/3, inf): 5")
  b = Piecewise.parse("(-inf, 1/3): 5; [1/3, inf): x")
  expect "{a.add(b)}" == "(-inf, inf): x + 5"
}

test "a sum adds the values wherever there are two" (a: Sketch, b: Sketch) {
  (sum, f, g) = (a.function().add(b.function()), a.model(), b.model())
  for x in probes_for(sum) {
    expect sum.at(x) == if (f.at(x), g.at(x)) is (some(y), some(z)) { y.add(z) } else { none }
  }
}

test "the order of a sum doesn't change its pieces" (a: Sketch, b: Sketch, c: Sketch) {
  (f, g, h) = (a.function(), b.function(), c.function())
  expect f.add(g).add(h).pieces == h.add(f).add(g).pieces
}

test "a function within a stretch has no other values" (sketch: Sketch) {
  stretch = Stretch.parse(each("[-1, 0)", "(-3/2, inf)", "[1, 1]")) else panic("bad stretch")
  (part, model) = (sketch.function().within(stretch), sketch.model())
  for x in probes_for(part) {
    expect part.at(x) == if stretch.has(x) { model.at(x) } else { none }
  }
}
