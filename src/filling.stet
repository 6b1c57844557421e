// Fills the gaps in one list of pieces from another.

must not panic

import ./piece { Piece }
import ./pieces { are_in_order, are_standard, clipped, push, value_in }
import ./rational { Rational }
import ./stretch { Cut, Stretch }

pub fn filled(pieces: [Piece], filler: [Piece]) -> List<Piece> {
  proved require are_in_order(pieces), are_in_order(filler)
  claim are_standard(result)
  claim every x: Rational {
    value_in(result, x) == (value_in(pieces, x) else value_in(filler, x))
  }

  var out = List<Piece>(), gap_start = Cut.minus_infinity
  for index, piece in pieces {
    invariant gap_start
      == if index == 0 { Cut.minus_infinity } else { pieces[index - 1].stretch.to }
    invariant every x: Rational {
      value_in(out, x)
        == if gap_start.is_left_of(x) { none } else { value_in(pieces, x) else value_in(filler, x) }
    }

    prove not piece.stretch.from.precedes(gap_start)
    prove every x: Rational {
      if gap_start.is_left_of(x) and not piece.stretch.from.is_left_of(x) {
        value_in(pieces, x) is none
      }
    }

    prove every x: Rational {
      if piece.stretch.holds(x) { value_in(pieces, x) == some(piece.line.value_at(x)) }
    }

    fill_gap(edit out, filler, gap_start, piece.stretch.from)
    push(edit out, piece)
    gap_start = piece.stretch.to
  }

  prove every x: Rational {
    if gap_start.is_left_of(x) { value_in(pieces, x) is none }
  }

  fill_gap(edit out, filler, gap_start, :plus_infinity)
  out
}

// Adds the parts of the filler that are between two cuts.
fn fill_gap(edit out: List<Piece>, filler: [Piece], from: Cut, to: Cut) {
  proved require are_standard(out), are_in_order(filler)
  proved require every x: Rational {
    if from.is_left_of(x) { value_in(out, x) is none }
  }

  claim are_standard(out)
  claim every x: Rational {
    value_in(out, x)
      == if from.is_left_of(x) and not to.is_left_of(x) {
        value_in(filler, x)
      } else {
        value_in(old out, x)
      }
  }

  gap = Stretch.between(from, to) else return
  parts = clipped(filler, gap)
  for done, part in parts {
    invariant every x: Rational {
      value_in(out, x) == (value_in(parts[..done], x) else value_in(old out, x))
    }

    push(edit out, part)
  }
}
