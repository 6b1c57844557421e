// Chooses the lower or the higher of two lists of pieces, wherever both have a value.

must not panic

import ./adding
import ./composing { composed }
import ./fraction { Fraction }
import ./laws
import ./line { Line }
import ./piece { Piece }
import ./pieces { are_in_order, are_standard, push, value_in }
import ./rational { Rational, whole }
import ./stretch { Stretch }

// The higher or the lower of two values that may be missing.
pub spec fn extreme_of(a: Rational?, b: Rational?, is_max: Bool) -> Rational? {
  if (try b).is_less(try a) == is_max { a } else { b }
}

// max(a, b) is b + max(a - b, 0), and likewise for min. Composing finds where a - b crosses 0.
pub fn extreme(first: [Piece], second: [Piece], is_max: Bool) -> List<Piece> {
  proved require are_in_order(first), are_in_order(second)
  claim are_standard(result)
  claim every x: Rational {
    value_in(result, x) == extreme_of(value_in(first, x), value_in(second, x), is_max)
  }

  (zero, identity) = (Line.flat(Fraction(0)), Line.proportional(Fraction(1)))
  clamp = if is_max { split_at_zero(zero, identity) } else { split_at_zero(identity, zero) }
  difference = adding.difference(first, second)
  clamped = composed(clamp, difference)
  chosen = adding.sum(second, clamped)
  prove every x: Rational {
    value_in(chosen, x) == extreme_of(value_in(first, x), value_in(second, x), is_max)
  } by {
    if value_in(first, x) is some(a) and value_in(second, x) is some(b) {
      laws.difference(a, b)
      laws.identities(b)
      laws.identities(a.minus(b))
      prove value_in(difference, x) == some(a.minus(b))
      prove value_in(clamped, x) == some(if b.is_less(a) == is_max { a.minus(b) } else { whole(0) })
    }
  }

  chosen
}

// The function that follows one line up to 0, and another above it.
fn split_at_zero(left: Line, right: Line) -> List<Piece> {
  claim are_standard(result)
  claim every x: Rational {
    value_in(result, x)
      == some(if whole(0).is_less(x) { right.value_at(x) } else { left.value_at(x) })
  }

  var pieces = List<Piece>()
  push(edit pieces, Piece { stretch: Stretch.at_most(Fraction(0)), line: left })
  push(edit pieces, Piece { stretch: Stretch.more_than(Fraction(0)), line: right })
  pieces
}
