import piecewise { Fraction, Piecewise, Stretch }
import ./sketches { Sketch, probes }

// The stretches where the first is lower, equal and higher.
fn compared(first: Str, second: Str) -> Text {
  found = Piecewise.parse(first).compare(Piecewise.parse(second))
  [found.lower, found.equal, found.higher]
    .map(stretches => stretches.map(each => "{each}").join(" "))
    .join(" | ")
}

test compared {
  "[0, inf): 3 x", "(-inf, inf): x + 1"           => "[0, 0.5) | [0.5, 0.5] | (0.5, inf)"
  // A stretch carries on through corners and jumps that don't change who is lower.
  "[0, 1): x; [1, 2]: -5; (2, 3): 1", "[0, 3]: 1" => "[0, 2] | (2, 3) | "
  // Touching isn't crossing.
  "(-inf, 0): x; [0, inf): -x", "(-inf, inf): 0"  => "(-inf, 0) (0, inf) | [0, 0] | "
  // The lead changes at a jump, with no tie.
  "[0, 1]: 0; (1, 2]: 9", "[0, 2]: 5"             => "[0, 1] |  | (1, 2]"
  "[0, 1): 0", "[1, 2]: 5"                        => " |  | "
}

test "a comparison puts each input in the one list that fits its values" (a: Sketch, b: Sketch) {
  (found, f, g) = (a.function().compare(b.function()), a.model(), b.model())
  for x in probes(found.lower + found.equal + found.higher) {
    order = if (f.at(x), g.at(x)) is (some(y), some(z)) { some(y.compare(z)) } else { none }
    expect found.lower.count(stretch => stretch.has(x)) == Int(order == -1)
    expect found.equal.count(stretch => stretch.has(x)) == Int(order == 0)
    expect found.higher.count(stretch => stretch.has(x)) == Int(order == 1)
  }

  for stretches in [found.lower, found.equal, found.higher] {
    for i in 1..stretches.size { expect stretches[i - 1].to.is_before(stretches[i].from) }
  }
}

test "a bulk discount can bring a price back within a budget" {
  price = Piecewise.parse("[0, 10): 3 x; [10, inf): 2 x")
  expect "{price.inputs_giving(Stretch.at_most(Fraction(25)))}" == "[[0, 25/3], [10, 12.5]]"
  expect "{price.inputs_giving(Stretch.at_least(Fraction(20)))}" == "[[20/3, inf)]"
}

// The inputs for which a commission with a quota, a bonus and a cap pays one of these amounts.
fn inputs_paying(amounts: Str) -> Text {
  commission = Piecewise.parse("[0, 100): 0; [100, 500]: 0.1 x + 15; (500, inf): 65")
  "{commission.inputs_giving(Stretch.parse(amounts) else panic("bad stretch"))}"
}

test inputs_paying {
  "[65, 65]" => "[[500, inf)]"
  "[0, 25]"  => "[[0, 100]]"
  // The jump at 100 skips these.
  "(0, 25)"  => "[]"
}
