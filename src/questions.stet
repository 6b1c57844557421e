// What the four questions mean, and what their answers say. Nothing here is ever compiled.

import ./piece { Piece }
import ./pieces { value_in }
import ./rational { Rational }

// Some input that's x or less has a value that's y or more.
pub spec fn reaches_by(pieces: [Piece], x: Rational, y: Rational) -> Bool {
  opaque

  any input: Rational {
    not x.is_less(input) and value_in(pieces, input) is some(value) and not value.is_less(y)
  }
}

// Some input that's x or more has a value that's y or less.
pub spec fn drops_from(pieces: [Piece], x: Rational, y: Rational) -> Bool {
  opaque

  any input: Rational {
    not input.is_less(x) and value_in(pieces, input) is some(value) and not y.is_less(value)
  }
}

// What a question gives for one number.
pub spec type Outcome = reached(Rational) | approached(Rational) | unbounded | nothing

// Whether this outcome, of a search for the least candidate, says that one is `bound` or less.
// Only the true outcome is right about that for every bound.
pub spec fn Outcome.has_at_most(self, bound: Rational) -> Bool {
  match self {
    :reached(least) => not bound.is_less(least)
    :approached(limit) => limit.is_less(bound)
    :unbounded => true
    :nothing => false
  }
}

// Whether this outcome, of a search for the greatest candidate, says that one is `bound` or more.
pub spec fn Outcome.has_at_least(self, bound: Rational) -> Bool {
  match self {
    :reached(greatest) => not greatest.is_less(bound)
    :approached(limit) => bound.is_less(limit)
    :unbounded => true
    :nothing => false
  }
}

// The outcome for a number, from what each part of the answers has for it. It's none if the number
// is in more than one part.
pub spec fn outcome_of(reached: Rational?, approached: Rational?, is_unbounded: Bool) -> Outcome? {
  match (reached, approached, is_unbounded) {
    (some(best), none, false) => some(:reached(best))
    (none, some(limit), false) => some(:approached(limit))
    (none, none, true) => some(:unbounded)
    (none, none, false) => some(:nothing)
    else => none
  }
}
