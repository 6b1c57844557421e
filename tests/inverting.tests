import piecewise { Fraction, Line, NotInvertible, Piece, Piecewise }
import ./sketches { Sketch, probes, probes_for }

fn inverse_or_refusal(text: Str) -> Text {
  function = Piecewise.parse(text)
  "{function.inverse() catch refusal { return "{refusal}" }}"
}

test inverse_or_refusal {
  "[0, 1]: 2 x; (1, inf): 1/2 x + 3/2"  => "[0, 2]: 0.5 x; (2, inf): 2 x - 3"
  // A jump leaves a gap, on the side that didn't own it.
  "[0, 1]: x; (1, 2]: x + 5"            => "[0, 1]: x; (6, 7]: x - 5"
  "[0, 1): x; [1, 1]: 3; (1, 2]: x + 5" => "[0, 1): x; [3, 3]: 1; (6, 7]: x - 5"
  // A gap can close.
  "[0, 1): x; [5, 6]: x - 4"            => "[0, 1): x; [1, 2]: x + 4"
  "[0, 1): -x; [1, 2]: x"               => "(-1, 0]: -x; [1, 2]: x"
  ""                                    => ""
  // The whole flat stretch is named, though its first input belongs to the piece before it.
  "[0, 1]: x; (1, 2]: 1; (2, 3]: x"     => "the inputs in [1, 2] share the output 1"
  "[0, 10): 3 x; [10, inf): 2 x"        => "the inputs in [20/3, 15) share the outputs in [20, 30)"
  "[0, 10): 12.5 x; [10, inf): 8 x"     => "the inputs in [6.4, 15.625) share the outputs in [80, 125)"
  "[0, 1]: x; (1, 2]: 2 - x"            => "the inputs in [0, 1) and (1, 2] share the outputs in [0, 1)"
  "[0, 1]: x; [5, 6]: x - 4"            => "the inputs in [1, 1] and [5, 5] share the output 1"
  // The pieces that clash needn't be neighbors.
  "[0, 1]: x; [2, 2]: 9; [3, 3]: 1/2"   => "the inputs in [0.5, 0.5] and [3, 3] share the output 0.5"
}

test "a refusal prints every input that shares the output" {
  expect inverse_or_refusal("[0, 0]: 7; [1, 1]: 7; [2, 2]: 7; [3, 3]: 7")
    == "the inputs in [0, 0] and [1, 1] and [2, 2] and [3, 3] share the output 7"
}

fn repeated_outputs(text: Str) -> Text {
  function = Piecewise.parse(text)
  _ = function.inverse() catch refusal { return "{refusal.outputs}" }
  "inverted"
}

// Outputs repeat in several places in each of these.
test repeated_outputs {
  // The leftmost flat piece is named, though it's neither the lowest nor the highest.
  "[0, 1]: 5; [2, 3]: 1; [4, 5]: 9"                         => "[5, 5]"
  // A flat piece comes before outputs that repeat lower down and further left.
  "[0, 1]: x; [2, 3]: x - 2; [4, 5]: 9"                     => "[9, 9]"
  // A lone input has a flat line, but doesn't count as a flat piece.
  "[-1, -1]: 9; [0, 1]: x; [2, 3]: x - 2; [4, 4]: 9"        => "[0, 1]"
  // The lowest outputs are named, though they repeat furthest to the right.
  "[0, 1]: x + 9; [2, 3]: x + 7; [4, 5]: -x; [6, 8]: 2 - x" => "[-5, -4]"
  // Only what two pieces share is named, though the outputs up to 3 repeat too.
  "[0, 1]: x; (1, 2]: 2 x - 1; (2, 5]: 5 - x"               => "[0, 1]"
  // 0 itself is lower than the outputs just above it.
  "[0, 9]: x; (10, 12): x - 10; [20, 21]: x - 20"           => "[0, 1]"
  "(-inf, 0): x; [0, 1): x - 5; [1, inf): -9 x"             => "(-inf, -9]"
}

test "an inverse undoes its function, and a refusal names real repeats" (sketch: Sketch) {
  (function, model) = (sketch.function(), sketch.model())
  back = function.inverse() catch refusal {
    for y in probes([refusal.outputs]) {
      if refusal.outputs.has(y) { expect has_two_inputs(sketch.pieces(), y) }
    }

    for x in probes(refusal.inputs) {
      expect refusal.inputs.any(stretch => stretch.has(x))
        == (model.at(x) is some(y) and refusal.outputs.has(y))
    }

    return
  }

  expect_undoes(back, function)
}

// Few sketches have an inverse, so this one is steepened until it only rises, or only falls.
test "a function that only rises, or only falls, has an inverse" (sketch: Sketch, falls: Bool) {
  var pieces = sketch.pieces()
  for index, edit piece in pieces {
    piece.line = piece.line.add(Line { slope: Fraction(2), intercept: Fraction(40 * index) })
  }

  function = Piecewise(pieces).scale(Fraction(if falls { -1 } else { 1 }))
  expect_undoes(function.inverse(), function)
}

fn expect_undoes(back: Piecewise, function: Piecewise) {
  for x in probes_for(function) {
    if function.at(x) is some(y) { expect back.at(y) == x }
  }

  for y in probes_for(back) {
    if back.at(y) is some(x) { expect function.at(x) == y }
  }

  expect back.inverse().pieces == function.pieces
}

// Solves each piece for y.
fn has_two_inputs(pieces: [Piece], y: Fraction) -> Bool {
  var found = 0
  for piece in pieces {
    if y.sub(piece.line.intercept).div(piece.line.slope) is some(x) {
      found += Int(piece.stretch.has(x))
    } else if piece.line.intercept == y {
      found += if piece.stretch.only_number() is none { 2 } else { 1 }
    }
  }

  found >= 2
}
