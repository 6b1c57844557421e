import piecewise { Piecewise }
import ./sketches { Sketch, probes_for }

test "a best price that's filled from both offers covers small orders" {
  (shop, bulk) = (Piecewise.parse("[0, inf): 12 x"), Piecewise.parse("[10, inf): 8 x"))
  expect "{shop.min(bulk)}" == "[10, inf): 8 x"
  expect "{shop.min(bulk).filled_from(shop).filled_from(bulk)}" == "[0, 10): 12 x; [10, inf): 8 x"
}

const three_offers: List<Text> = ["[0, inf): 12 x", "[5, inf): 10 x", "[10, inf): 8 x"]

test "the best of three offers is found by filling after each minimum" {
  [a, b, c] = three_offers.map(text => Piecewise.parse(text)) else never
  best_of_two = a.min(b).filled_from(a).filled_from(b)
  expect "{best_of_two.min(c).filled_from(best_of_two).filled_from(c)}"
    == "[0, 5): 12 x; [5, 10): 10 x; [10, inf): 8 x"
}

test "filling the minimum of three offers only at the end misses the second" {
  [a, b, c] = three_offers.map(text => Piecewise.parse(text)) else never
  expect "{a.min(b).min(c).filled_from(a).filled_from(b).filled_from(c)}"
    == "[0, 10): 12 x; [10, inf): 8 x"
}

test "a bonus that's filled with 0 leaves the pay below it" {
  bonus = Piecewise.parse("[100, inf): 25").filled_from(Piecewise.parse("[0, inf): 0"))
  expect "{bonus}" == "[0, 100): 0; [100, inf): 25"
  expect "{Piecewise.parse("[0, inf): 12 x").add(bonus)}" == "[0, 100): 12 x; [100, inf): 12 x + 25"
}

fn filled(first: Str, second: Str) -> Text {
  "{Piecewise.parse(first).filled_from(Piecewise.parse(second))}"
}

test filled {
  "(0, 1): x; (1, 2): x; [5, 6]: 9", "[1, 3]: 1" => "(0, 2): x; [2, 3]: 1; [5, 6]: 9"
  "[1, 3]: 1", "(0, 1): x; (1, 2): x; [5, 6]: 9" => "(0, 1]: x; (1, 3]: 1; [5, 6]: 9"
  "(0, 1): x; (1, 2): x; [5, 6]: 9", ""          => "(0, 1): x; (1, 2): x; [5, 6]: 9"
  "", "(0, 1): x; (1, 2): x; [5, 6]: 9"          => "(0, 1): x; (1, 2): x; [5, 6]: 9"
  "", ""                                         => ""
  // A corner goes to the left piece, whichever function that came from.
  "[2, 4]: 2 x", "[0, 6]: 4"                     => "[0, 2]: 4; (2, 4]: 2 x; (4, 6]: 4"
  "[0, 2): x; (2, 4]: x", "[0, 4]: 3 x"          => "[0, 2): x; [2, 2]: 6; (2, 4]: x"
}

test "a filled function has the first value that there is" (a: Sketch, b: Sketch) {
  (both, f, g) = (a.function().filled_from(b.function()), a.model(), b.model())
  for x in probes_for(both) { expect both.at(x) == (f.at(x) else g.at(x)) }
}

test "different routes to a filled function give identical pieces" (
  a: Sketch,
  b: Sketch,
  c: Sketch,
) {
  (f, g, h) = (a.function(), b.function(), c.function())
  expect f.filled_from(g).filled_from(h).pieces == f.filled_from(g.filled_from(h)).pieces
  expect f.min(g).filled_from(f).filled_from(g).pieces
    == g.min(f).filled_from(g).filled_from(f).pieces
  expect f.filled_from(f).pieces == f.pieces
}
