import piecewise { Fraction, Line, Piece, Piecewise }
import random
import ./sketches { Sketch, probes_for }

test "a function gives the values that were described" (sketch: Sketch) {
  (function, model) = (sketch.function(), sketch.model())
  for x in probes_for(function) { expect function.at(x) == model.at(x) }
}

test "the order of the pieces, and the slopes of lone inputs, don't matter" (
  sketch: Sketch,
  seed: u64,
) {
  var rng = random.new(seed), pieces = sketch.pieces()
  rng.shuffle(edit pieces)
  for edit piece in pieces {
    if piece.stretch.only_number() is some(x) {
      piece.line = Line.through(x, piece.line.at(x), Fraction(rng.below(3) - 1))
    }
  }

  expect Piecewise(pieces).pieces == sketch.function().pieces
}

test "a function's own pieces describe it" (sketch: Sketch) {
  function = sketch.function()
  expect Piecewise(function.pieces) == function
}
