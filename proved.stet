// What must never happen to a caller, in terms of the calls that a caller makes. This file is only
// here for its proofs, and the package's users can't import it.

must not panic

import ./piecewise { Fraction, Piecewise, Rational }
import ./src/inverting { is_repeated }
import ./src/reading_back

// A composition never differs from applying its two functions in turn.
pub fn composing_is_applying_in_turn(outer: Piecewise, inner: Piecewise, x: Fraction) -> Bool {
  claim result

  at_once = outer.compose(inner).at(x)
  between = inner.at(x) else return at_once is none
  at_once == outer.at(between)
}

// The best price is never above either price, and is never one that nobody offers.
pub fn minimum_is_a_real_offer(f: Piecewise, g: Piecewise, x: Fraction) -> Bool {
  claim result

  best = f.min(g).at(x) else return f.at(x) is none or g.at(x) is none
  (some(a), some(b)) = (f.at(x), g.at(x)) else return false
  best.compare(a) <= 0 and best.compare(b) <= 0 and (best == a or best == b)
}

// Nobody is told that a function is lower at an input where it isn't.
pub fn lower_means_lower(f: Piecewise, g: Piecewise, index: Size, x: Fraction) -> Bool {
  claim result

  lower = f.compare(g).lower
  if index >= lower.size or not lower[index].has(x) { return true }
  f.at(x) is some(a) and g.at(x) is some(b) and a.compare(b) < 0
}

// An inverse never names an input that gives some other output.
pub fn inverse_never_guesses(f: Piecewise, y: Fraction) -> Bool {
  claim result

  back = f.inverse() catch _ { return true }
  x = back.at(y) else return true
  f.at(x) == y
}

// A function that's saved as text is never refused, or changed, when it's read again.
pub fn printing_loses_nothing(f: Piecewise) -> Bool {
  claim result

  back = Piecewise.parse("{f}") catch _ { return false }
  proof back.equals_by_values(f)
  back == f
}

// Nor is a number.
pub fn printing_loses_no_digit(number: Fraction) -> Bool {
  claim result

  proof reading_back.number_reads_back(number.value())
  Fraction.parse("{number}") == number
}

// A function that only rises is never refused an inverse.
pub fn is_invertible(f: Piecewise) -> Bool {
  claim if only_rises(f) { result }

  _ = f.inverse() catch refusal {
    prove is_repeated(f.pieces, refusal.outputs.member())
    return false
  }

  true
}

pub spec fn only_rises(f: Piecewise) -> Bool {
  every a: Rational {
    every b: Rational {
      if a.is_less(b) and f.value_at(a) is some(low) and f.value_at(b) is some(high) {
        low.is_less(high)
      }
    }
  }
}
