// Adds one list of pieces to another, or subtracts it, wherever both have a value.

must not panic

import ./composing { composed, negation }
import ./piece { Piece }
import ./pieces { are_in_order, are_standard, clipped, nothing_from_piece_on, push, value_in }
import ./rational { Rational }

// The sum of two values that may be missing.
pub spec fn added(a: Rational?, b: Rational?) -> Rational? { (try a).plus(try b) }

pub fn sum(first: [Piece], second: [Piece]) -> List<Piece> {
  proved require are_in_order(first), are_in_order(second)
  claim are_standard(result)
  claim every x: Rational {
    value_in(result, x) == added(value_in(first, x), value_in(second, x))
  }

  var out = List<Piece>()
  for index, piece in first {
    invariant every x: Rational {
      value_in(out, x) == added(value_in(first[..index], x), value_in(second, x))
    }

    parts = clipped(second, piece.stretch)
    spec earlier = out
    proof nothing_from_piece_on(first, index)
    for done, part in parts {
      invariant every x: Rational {
        value_in(out, x)
          == if value_in(parts[..done], x) is some(y) {
            some(piece.line.value_at(x).plus(y))
          } else {
            value_in(earlier, x)
          }
      }

      push(edit out, Piece { stretch: part.stretch, line: piece.line.add(part.line) })
    }
  }

  out
}

pub fn difference(first: [Piece], second: [Piece]) -> List<Piece> {
  proved require are_in_order(first), are_in_order(second)
  claim are_standard(result)
  claim every x: Rational {
    value_in(result, x) == added(value_in(first, x), value_in(second, x)?.negated())
  }

  sum(first, composed(negation(), second))
}
