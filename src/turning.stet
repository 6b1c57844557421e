// Gives a function's graph half a turn. That swaps least with greatest, for both inputs and values.

must not panic

import ./composing { composed, negation }
import ./laws
import ./piece { Piece }
import ./pieces { are_in_order, are_standard, value_in }
import ./questions { drops_from, reaches_by }
import ./rational { Rational }

// The function -f(-x).
pub fn turned(pieces: [Piece]) -> List<Piece> {
  proved require are_in_order(pieces)
  claim are_standard(result) and is_turned(result, pieces)

  negating = negation()
  composed(negating, composed(pieces, negating))
}

pub spec fn is_turned(opposite: [Piece], pieces: [Piece]) -> Bool {
  every x: Rational {
    value_in(opposite, x) == value_in(pieces, x.negated())?.negated()
  }
}

pub proof fn drops_become_reaches(opposite: [Piece], pieces: [Piece], x: Rational, y: Rational) {
  require is_turned(opposite, pieces)
  claim drops_from(pieces, x, y) == reaches_by(opposite, x.negated(), y.negated())

  // An input that serves for either function serves for the other, once it's negated.
  prove every input: Rational {
    if not input.is_less(x) and value_in(pieces, input) is some(value) and not y.is_less(value) {
      reaches_by(opposite, x.negated(), y.negated())
    }
  } by {
    prove value_in(opposite, input.negated()) == value_in(pieces, input)?.negated()
  }

  prove every input: Rational {
    if not x.negated().is_less(input)
        and value_in(opposite, input) is some(value)
        and not value.is_less(y.negated()) {
      drops_from(pieces, x, y)
    }
  } by {
    laws.negating_reverses_order(x, input.negated())
    if value_in(pieces, input.negated()) is some(value) { laws.negating_reverses_order(value, y) }
  }
}
