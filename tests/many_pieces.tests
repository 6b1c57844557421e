// Sketches have at most nine pieces, and small numbers. These functions have dozens of pieces, and
// numbers beyond 64 bits. The model is a search through the pieces that they were described with.

import piecewise { Cut, Fraction, Line, Piece, Piecewise, Stretch }
import random
import ./searching { Question }
import ./sketches { probes, probes_for }

// A whole number plus a sliver, which gives it a denominator of about 100 bits.
fn near(whole: Int, edit rng: random.Rng) -> Fraction {
  sliver = Fraction(1, (1 << 50) + 1).mul(Fraction(rng.below(3), (1 << 50) + 3))
  Fraction(whole).add(sliver)
}

// Pieces near 0 to 30, with gaps and lone inputs. If `rises`, each is above the one before.
fn described(edit rng: random.Rng, rises: Bool) -> List<Piece> {
  var cuts = List<Cut>()
  for whole in 0..=30 {
    x = near(whole, edit rng)
    side = rng.below(5)
    if side <= 2 { cuts.push(:just_below(x)) }
    if side >= 2 { cuts.push(:just_above(x)) }
  }

  var pieces = List<Piece>()
  for i in 1..cuts.size {
    if rng.below(10) == 0 { continue }
    stretch = Stretch.between(cuts[i - 1], cuts[i]) else never
    start = stretch.from.number() else never
    (height, slope) = if rises {
      (4 * i, 1 + rng.below(3))
    } else {
      (rng.below(30), rng.below(7) - 3)
    }

    pieces.push(Piece {
      stretch,
      line: Line.through(start, near(height, edit rng), Fraction(slope)),
    })
  }

  rng.shuffle(edit pieces)
  pieces
}

fn model_at(pieces: [Piece], x: Fraction) -> Fraction? {
  line = (try pieces.first_where(piece => piece.stretch.has(x))).line
  line.slope.mul(x).add(line.intercept)
}

test "functions of many pieces combine as their values do" (seed: u64) {
  var rng = random.new(seed)
  (first, second) = (described(edit rng, rises: false), described(edit rng, rises: false))
  (f, g) = (Piecewise(first), Piecewise(second))
  (sum, lowest, both, comparison) = (f.add(g), f.min(g), f.compose(g), f.compare(g))
  expect Piecewise.parse("{both}") == both

  for x in probes((lowest.pieces + both.pieces).map(piece => piece.stretch)) {
    (a, b) = (model_at(first, x), model_at(second, x))
    expect both.at(x) == if b is some(y) { model_at(first, y) } else { none }
    is_lower = comparison.lower.any(stretch => stretch.has(x))
    if (a, b) is (some(y), some(z)) {
      expect sum.at(x) == y.add(z) and is_lower == (y.compare(z) < 0)
      expect lowest.at(x) == if is_lower { y } else { z }
    } else {
      expect sum.at(x) is none and lowest.at(x) is none and not is_lower
    }
  }
}

test "a function of many pieces is inverted, until one more input repeats an output" (seed: u64) {
  var rng = random.new(seed)
  pieces = described(edit rng, rises: true)
  function = Piecewise(pieces)
  back = function.inverse()
  inputs = probes_for(function).filter(x => model_at(pieces, x) is not none)
  for x in inputs { expect back.at(model_at(pieces, x) else never) == x }

  x = rng.choice(inputs) else never
  (y, lone) = (model_at(pieces, x) else never, Stretch.point(Fraction(99)))
  spoiled = Piecewise(pieces + [Piece { stretch: lone, line: Line.flat(y) }])
  expect spoiled.inverse() fails refusal
    and refusal.outputs == Stretch.point(y)
    and refusal.inputs == [Stretch.point(x), lone]
}

test "a function of many pieces gets the answers that a search finds" (
  seed: u64,
  rises: Bool,
  question: Question,
) {
  var rng = random.new(seed)
  question.expect_as_searched(described(edit rng, rises), one_in: 11)
}

test "targets and budgets of a function that only rises follow its inverse" (seed: u64) {
  var rng = random.new(seed)
  function = Piecewise(described(edit rng, rises: true))
  (least, most) = (function.least_to_reach().reached, function.most_within().reached)
  for piece in function.inverse().pieces {
    expect least.within(piece.stretch) == Piecewise([piece])
    expect most.within(piece.stretch) == Piecewise([piece])
  }
}
