// How each piece adds to what a function reaches. Nothing here is ever compiled.

import ./piece { Piece }
import ./pieces { are_in_order, value_in }
import ./questions { reaches_by }
import ./rational { Rational }
import ./stretch { Cut, Stretch }

// These are the values that the piece gives.
pub spec fn are_outputs(outputs: Stretch, piece: Piece) -> Bool {
  if piece.line.is_flat() {
    return every y: Rational { outputs.holds(y) == (y == piece.line.intercept.value()) }
  }

  every x: Rational {
    outputs.holds(piece.line.value_at(x)) == piece.stretch.holds(x)
      and outputs.from.is_left_of(piece.line.value_at(x))
        == if piece.line.rises() {
          piece.stretch.from.is_left_of(x)
        } else {
          not piece.stretch.to.is_left_of(x)
        }
  }
}

// From `since` on, the pieces have reached all the values below `high`, and no others.
pub spec fn is_high(pieces: [Piece], since: Cut, high: Cut) -> Bool {
  every x: Rational {
    every y: Rational {
      if since.is_left_of(x) { reaches_by(pieces, x, y) == (not high.is_left_of(y)) }
    }
  }
}

// A piece whose values end at `top` reaches y by x. Unless it rises, it's highest where it starts.
pub spec fn climbs_to(piece: Piece, top: Cut, x: Rational, y: Rational) -> Bool {
  piece.stretch.from.is_left_of(x)
    and not top.is_left_of(y)
    and not (piece.line.rises() and piece.line.value_at(x).is_less(y))
}

// Inside a piece that rises, the highest value so far is the piece's own.
pub proof fn tracks_its_line(piece: Piece, outputs: Stretch) {
  require piece.line.rises(), are_outputs(outputs, piece)
  claim every x: Rational {
    every y: Rational {
      if piece.stretch.holds(x) {
        climbs_to(piece, outputs.to, x, y) == (not piece.line.value_at(x).is_less(y))
      }
    }
  }
}

pub proof fn nothing_is_reached(pieces: [Piece]) {
  require pieces.size == 0
  claim every x: Rational {
    every y: Rational { not reaches_by(pieces, x, y) }
  }
}

pub proof fn one_more_piece(pieces: [Piece], index: Int, outputs: Stretch) {
  require are_in_order(pieces), 0 <= index < pieces.size, are_outputs(outputs, pieces[index])
  claim every x: Rational {
    every y: Rational {
      reaches_by(pieces[..index + 1], x, y)
        == (reaches_by(pieces[..index], x, y) or climbs_to(pieces[index], outputs.to, x, y))
    }
  } by {
    piece_reaches(pieces[index], outputs, x, y)
    reached_before_or_in(pieces, index, x, y)
  }
}

spec fn reaches_in(piece: Piece, x: Rational, y: Rational) -> Bool {
  any input: Rational {
    piece.stretch.holds(input)
      and not x.is_less(input)
      and not piece.line.value_at(input).is_less(y)
  }
}

proof fn reached_before_or_in(pieces: [Piece], index: Int, x: Rational, y: Rational) {
  require are_in_order(pieces), 0 <= index < pieces.size
  claim reaches_by(pieces[..index + 1], x, y)
    == (reaches_by(pieces[..index], x, y) or reaches_in(pieces[index], x, y))
}

proof fn piece_reaches(piece: Piece, outputs: Stretch, x: Rational, y: Rational) {
  require are_outputs(outputs, piece)
  claim reaches_in(piece, x, y) == climbs_to(piece, outputs.to, x, y)

  (line, member) = (piece.line, piece.stretch.member())
  prove every input: Rational {
    if piece.stretch.holds(input) { outputs.holds(line.value_at(input)) }
  }

  if climbs_to(piece, outputs.to, x, y) {
    // The piece has an input that's low enough, and one whose value is high enough.
    early = if piece.stretch.holds(x) { x } else { member }
    high = if not line.is_flat() and outputs.holds(y) { line.input_for(y) } else { member }
    line.flat_value(early)
    line.flat_value(high)
    prove piece.stretch.holds(early) and not x.is_less(early)

    // One of the two is both.
    input = if x.is_less(high) { early } else { high }
    prove piece.stretch.holds(input)
      and not x.is_less(input)
      and not line.value_at(input).is_less(y)
  }
}
