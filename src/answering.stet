// Finds the best input or value for every number at once, in one pass from left to right.
//
// The best of some candidates is a cut, with all of them on one side of it. If they own the cut's
// number it's reached, and otherwise it's only approached.

must not panic

import ./fraction { Fraction }
import ./line { Line }
import ./pieces { Piece, push }
import ./stretch { Cut, Stretch }

// The answers so far. Only the stretches of `unbounded` matter, and not its lines.
pub data Parts {
  reached: List<Piece> = [],
  approached: List<Piece> = [],
  unbounded: List<Piece> = [],
}

// For each target, the least input whose value is that or more. The first piece to get as high as
// a target answers it, since the inputs of later ones are all greater.
pub fn least_to_reach(pieces: [Piece]) -> Parts {
  var parts = Parts {}, high: Cut = :minus_infinity
  for piece in pieces {
    outputs = piece.stretch.image(piece.line)
    targets = Stretch.between(high, outputs.to) else continue
    if piece.line.slope.sign() > 0 {
      parts.push_level(high, outputs.from, piece.stretch.from)
      stretch = targets.intersection(outputs) else never
      push(edit parts.reached, Piece { stretch, line: piece.line.inverse() else never })
    } else {
      parts.push_level(high, outputs.to, piece.stretch.from)
    }

    high = outputs.to
  }

  parts
}

// Gives one answer to all the numbers between two cuts, if there are any.
fn Parts.push_level(edit self, from: Cut, to: Cut, best: Cut) {
  stretch = Stretch.between(from, to) else return
  match best {
    :just_below(at) => push(edit @reached, Piece { stretch, line: Line.flat(at) })
    :just_above(at) => push(edit @approached, Piece { stretch, line: Line.flat(at) })
    :minus_infinity => push(edit @unbounded, Piece { stretch, line: Line.flat(Fraction(0)) })
    :plus_infinity => {}
  }
}
