import piecewise { Fraction, Piecewise, Stretch }
import ./sketches { Sketch, probes_for }

test "a sum keeps each function's side of a jump" {
  sum = Piecewise.parse("[0, 1]: 1; (1, 2]: 2").add(Piecewise.parse("[0, 1): 10; [1, 3]: 20"))
  expect "{sum}" == "[0, 1): 11; [1, 1]: 21; (1, 2]: 22"
}

test "corners and jumps that cancel leave no trace" {
  a = Piecewise.parse("(-inf, 1/3): x; [1/3, inf): 5")
  b = Piecewise.parse("(-inf, 1/3): 5; [1/3, inf): x")
  expect "{a.add(b)}" == "(-inf, inf): x + 5"
}

test "a sum adds the values wherever there are two" (a: Sketch, b: Sketch) {
  (sum, f, g) = (a.function().add(b.function()), a.model(), b.model())
  for x in probes_for(sum) {
    expect sum.at(x) == if (f.at(x), g.at(x)) is (some(y), some(z)) { y.add(z) } else { none }
  }
}

test "the order of a sum doesn't change its pieces" (a: Sketch, b: Sketch, c: Sketch) {
  (f, g, h) = (a.function(), b.function(), c.function())
  expect f.add(g).add(h).pieces == h.add(f).add(g).pieces
}

test "a function within a stretch has no other values" (sketch: Sketch) {
  stretch = Stretch.parse(each("[-1, 0)", "(-3/2, inf)", "[1, 1]")) else panic("bad stretch")
  (part, model) = (sketch.function().within(stretch), sketch.model())
  for x in probes_for(part) {
    expect part.at(x) == if stretch.has(x) { model.at(x) } else { none }
  }
}

test "a minimum and a maximum switch exactly where the lines cross" {
  (a, b) = (Piecewise.parse("[0, inf): 3 x"), Piecewise.parse("(-inf, 9): 1/2 x + 1"))
  expect "{a.min(b)}" == "[0, 0.4]: 3 x; (0.4, 9): 0.5 x + 1"
  expect "{a.max(b)}" == "[0, 0.4]: 0.5 x + 1; (0.4, 9): 3 x"
}

test "a minimum keeps a lone input where the other side owns the jump" {
  (a, b) = (Piecewise.parse("[0, 1]: 0; (1, 2]: 9"), Piecewise.parse("[0, 1): 9; [1, 2]: 0"))
  expect "{a.min(b)}" == "[0, 2]: 0"
  expect "{a.max(b)}" == "[0, 1): 9; [1, 1]: 0; (1, 2]: 9"
}

test "differences, minimums and maximums go input by input" (a: Sketch, b: Sketch) {
  (f, g, first, second) = (a.function(), b.function(), a.model(), b.model())
  (difference, lower, higher) = (f.sub(g), f.min(g), f.max(g))
  for x in probes_for(lower) + probes_for(higher) {
    if (first.at(x), second.at(x)) is (some(y), some(z)) {
      expect difference.at(x) == y.sub(z)
      expect (lower.at(x), higher.at(x))
        == if y.compare(z) < 0 { (some(y), some(z)) } else { (some(z), some(y)) }
    } else {
      expect difference.at(x) is none and lower.at(x) is none and higher.at(x) is none
    }
  }
}

test "different routes to one function give identical pieces" (a: Sketch, b: Sketch) {
  (f, g) = (a.function(), b.function())
  expect f.min(g).pieces == g.min(f).pieces
  expect f.min(g).add(f.max(g)).pieces == f.add(g).pieces
  expect f.add(f).pieces == f.scale(Fraction(2)).pieces
}

expect "{Piecewise.parse("[0, 1): x; [1, 2]: 5; (3, 4): 1").scale(Fraction(0))}"
  == "[0, 2]: 0; (3, 4): 0"

const discount = "[0, 10): 12 x; [10, inf): 8 x"

test "a difference keeps a jump, and ends where either function does" {
  expect "{Piecewise.parse(discount).sub(Piecewise.parse("[0, 40]: 7 x + 30"))}"
    == "[0, 10): 5 x - 30; [10, 40]: x - 30"
}

test "scaling by a negative number leaves each jump with its owner" {
  expect "{Piecewise.parse(discount).scale(Fraction(-1, 2))}" == "[0, 10): -6 x; [10, inf): -4 x"
}

test "a stretch can cut a function down to a lone input of a piece, or to nothing" {
  price = Piecewise.parse(discount)
  expect "{price.within(Stretch.at_most(Fraction(10)))}" == "[0, 10): 12 x; [10, 10]: 80"
  expect price.within(Stretch.less_than(Fraction(0))).pieces.is_empty()
}
