// Finds the best input or value for every number at once, in one pass from left to right.
//
// The best of some candidates is a cut, with all of them on one side of it. If they own the cut's
// number it's reached, and otherwise it's only approached.

must not panic

import ./climbing {
  are_outputs, climbs_to, is_high, nothing_is_reached, one_more_piece, tracks_its_line,
}
import ./fraction { Fraction }
import ./laws
import ./line { Line }
import ./piece { Piece }
import ./pieces { are_in_order, are_standard, push, value_in }
import ./questions { Outcome, drops_from, outcome_of, reaches_by }
import ./rational { Rational }
import ./stretch { Cut, Stretch }
import ./turning { turned }

// The answers so far. Only the stretches of `unbounded` matter, but it keeps them as pieces, so
// that `push`, `turned` and their proofs serve for all three parts. Every one has the flat line 0,
// so `push` joins those that touch.
pub data Parts {
  reached: List<Piece> = [],
  approached: List<Piece> = [],
  unbounded: List<Piece> = [],
}

pub spec fn Parts.are_standard(self) -> Bool {
  are_standard(@reached) and are_standard(@approached) and are_standard(@unbounded)
}

pub spec fn Parts.outcome(self, asked: Rational) -> Outcome? {
  opaque

  is_unbounded = value_in(@unbounded, asked) is not none
  outcome_of(value_in(@reached, asked), value_in(@approached, asked), is_unbounded)
}

// No number on the right of the cut has an answer yet.
spec fn Parts.end_by(self, cut: Cut) -> Bool {
  every asked: Rational {
    if cut.is_left_of(asked) { @outcome(asked) == some(:nothing) }
  }
}

// For each target, the least input whose value is that or more. The first piece to get as high as
// a target answers it, since the inputs of later ones are all greater.
pub fn least_to_reach(pieces: [Piece]) -> Parts {
  proved require are_in_order(pieces)
  claim result.are_standard()
  claim every y: Rational {
    every x: Rational {
      result.outcome(y)?.has_at_most(x) == some(reaches_by(pieces, x, y))
    }
  }

  var parts = Parts {}, high: Cut = :minus_infinity
  proof nothing_is_reached(pieces[..0])
  for index, piece in pieces {
    invariant parts.are_standard() and parts.end_by(high)
    invariant index == pieces.size or is_high(pieces[..index], pieces[index].stretch.from, high)
    invariant every y: Rational {
      every x: Rational {
        parts.outcome(y)?.has_at_most(x) == some(reaches_by(pieces[..index], x, y))
      }
    }

    outputs = outputs_of(piece)
    proof one_more_piece(pieces, index, outputs)
    if not high.is_before(outputs.to) { continue }
    parts.push_targets(piece, outputs, high)
    high = outputs.to
  }

  parts
}

// Answers the targets above `high` that this piece gets to.
fn Parts.push_targets(edit self, piece: Piece, outputs: Stretch, high: Cut) {
  proved require @are_standard(),
    @end_by(high),
    are_outputs(outputs, piece),
    high.precedes(outputs.to)
  claim @are_standard() and @end_by(outputs.to)
  claim every y: Rational {
    if not high.is_left_of(y) { @outcome(y) == (old self).outcome(y) }
  }

  claim every y: Rational {
    every x: Rational {
      if high.is_left_of(y) {
        @outcome(y)?.has_at_most(x) == some(climbs_to(piece, outputs.to, x, y))
      }
    }
  }

  if piece.line.slope.sign() > 0 {
    @push_level(high, outputs.from, piece.stretch.from, is_max: false)
    back = piece.line.inverse() else never
    @push_reached(Piece { stretch: part_above(outputs, high), line: back })
  } else {
    @push_level(high, outputs.to, piece.stretch.from, is_max: false)
  }
}

// For each input, the highest value up to there. It stays level from `since`, until a piece gets
// higher.
pub fn highest_so_far(pieces: [Piece]) -> Parts {
  proved require are_in_order(pieces)
  claim result.are_standard()
  claim every x: Rational {
    every y: Rational {
      result.outcome(x)?.has_at_least(y) == some(reaches_by(pieces, x, y))
    }
  }

  var parts = Parts {}, high: Cut = :minus_infinity, since: Cut = :minus_infinity
  proof nothing_is_reached(pieces[..0])
  for index, piece in pieces {
    invariant parts.are_standard() and parts.end_by(since) and is_high(pieces[..index], since, high)
    invariant index == pieces.size or not pieces[index].stretch.from.precedes(since)
    invariant every x: Rational {
      every y: Rational {
        if not since.is_left_of(x) {
          parts.outcome(x)?.has_at_least(y) == some(reaches_by(pieces[..index], x, y))
        }
      }
    }

    outputs = outputs_of(piece)
    proof one_more_piece(pieces, index, outputs)
    if not high.is_before(outputs.to) { continue }
    since = parts.push_highs(piece, outputs, high, since)
    high = outputs.to
  }

  parts.push_level(since, :plus_infinity, high, is_max: true)
  parts
}

// Answers the inputs from `since` to where this piece is at its highest, and returns that place.
fn Parts.push_highs(edit self, piece: Piece, outputs: Stretch, high: Cut, since: Cut) -> Cut {
  proved require @are_standard(), @end_by(since), are_outputs(outputs, piece)
  proved require high.precedes(outputs.to), not piece.stretch.from.precedes(since)
  claim result == if piece.line.rises() { piece.stretch.to } else { piece.stretch.from }
  claim @are_standard() and @end_by(result)
  claim every x: Rational {
    if not since.is_left_of(x) { @outcome(x) == (old self).outcome(x) }
  }

  claim every x: Rational {
    every y: Rational {
      if since.is_left_of(x) and not result.is_left_of(x) {
        @outcome(x)?.has_at_least(y)
          == some(not high.is_left_of(y) or climbs_to(piece, outputs.to, x, y))
      }
    }
  }

  if piece.line.slope.sign() > 0 {
    stretch = inputs_above(piece, outputs, high)
    proof tracks_its_line(piece, outputs)
    @push_level(since, stretch.from, high, is_max: true)
    @push_reached(Piece { stretch, line: piece.line })
    piece.stretch.to
  } else {
    @push_level(since, piece.stretch.from, high, is_max: true)
    piece.stretch.from
  }
}

// The inputs for which a piece that rises is above `high`.
fn inputs_above(piece: Piece, outputs: Stretch, high: Cut) -> Stretch {
  proved require piece.line.rises(), are_outputs(outputs, piece), high.precedes(outputs.to)
  claim every x: Rational {
    result.from.is_left_of(x)
      == (piece.stretch.from.is_left_of(x) and high.is_left_of(piece.line.value_at(x)))
  }

  claim every x: Rational { result.to.is_left_of(x) == piece.stretch.to.is_left_of(x) }

  higher = part_above(outputs, high)
  inputs = higher.image(piece.line.inverse() else never)
  prove every x: Rational {
    inputs.holds(x) == higher.holds(piece.line.value_at(x))
      and inputs.from.is_left_of(x) == higher.from.is_left_of(piece.line.value_at(x))
  }

  prove piece.stretch.holds(inputs.member())
  inputs
}

fn outputs_of(piece: Piece) -> Stretch {
  claim are_outputs(result, piece)

  piece.stretch.image(piece.line)
}

fn part_above(outputs: Stretch, high: Cut) -> Stretch {
  proved require high.precedes(outputs.to)
  claim result.to == outputs.to
  claim every y: Rational {
    result.from.is_left_of(y) == (outputs.from.is_left_of(y) and high.is_left_of(y))
  }

  from = if high.is_before(outputs.from) { outputs.from } else { high }
  Stretch.between(from, outputs.to) else never
}

// For each budget, the greatest input whose value is that or less.
pub fn most_within(pieces: [Piece]) -> Parts {
  proved require are_in_order(pieces)
  claim result.are_standard()
  claim every y: Rational {
    every x: Rational {
      result.outcome(y)?.has_at_least(x) == some(drops_from(pieces, x, y))
    }
  }

  opposite = turned(pieces)
  found = least_to_reach(opposite)
  parts = found.turned()
  prove every y: Rational {
    every x: Rational {
      parts.outcome(y)?.has_at_least(x) == some(drops_from(pieces, x, y))
    }
  } by {
    turning.drops_become_reaches(opposite, pieces, x, y)
  }

  parts
}

// For each input, the lowest value from there on.
pub fn lowest_from_here_on(pieces: [Piece]) -> Parts {
  proved require are_in_order(pieces)
  claim result.are_standard()
  claim every x: Rational {
    every y: Rational {
      result.outcome(x)?.has_at_most(y) == some(drops_from(pieces, x, y))
    }
  }

  opposite = turned(pieces)
  found = highest_so_far(opposite)
  parts = found.turned()
  prove every x: Rational {
    every y: Rational {
      parts.outcome(x)?.has_at_most(y) == some(drops_from(pieces, x, y))
    }
  } by {
    turning.drops_become_reaches(opposite, pieces, x, y)
  }

  parts
}

fn Parts.turned(self) -> Parts {
  proved require @are_standard()
  claim result.are_standard()
  claim every asked: Rational {
    every bound: Rational { result.mirrors(self, asked, bound) }
  }

  parts = Parts {
    reached: turned(@reached),
    approached: turned(@approached),
    unbounded: turned(@unbounded),
  }

  prove every asked: Rational {
    every bound: Rational { parts.mirrors(self, asked, bound) }
  } by {
    unfold parts.outcome(asked)
    if value_in(@reached, asked.negated()) is some(best) {
      laws.negating_reverses_order(best, bound.negated())
    }
  }

  parts
}

spec fn Parts.mirrors(self, other: Parts, asked: Rational, bound: Rational) -> Bool {
  (own, opposite) = (@outcome(asked), other.outcome(asked.negated()))
  own?.has_at_least(bound) == opposite?.has_at_most(bound.negated())
    and own?.has_at_most(bound) == opposite?.has_at_least(bound.negated())
}

// Gives one answer to all the numbers between two cuts, if there are any. The candidates are on the
// left of `best` if the greatest is wanted, and on its right if the least is.
fn Parts.push_level(edit self, from: Cut, to: Cut, best: Cut, is_max: Bool) {
  proved require @are_standard(), @end_by(from)
  claim @are_standard()
  claim every asked: Rational {
    if not from.is_left_of(asked) or to.is_left_of(asked) {
      @outcome(asked) == (old self).outcome(asked)
    }
  }

  claim every asked: Rational {
    every bound: Rational {
      if from.is_left_of(asked) and not to.is_left_of(asked) {
        if is_max {
          @outcome(asked)?.has_at_least(bound) == some(not best.is_left_of(bound))
        } else {
          @outcome(asked)?.has_at_most(bound) == some(best.is_left_of(bound))
        }
      }
    }
  }

  proof @has_nothing_after(from)
  stretch = Stretch.between(from, to) else return
  match (best, is_max) {
    (:just_above(at), true) | (:just_below(at), false) =>
      push(edit @reached, Piece { stretch, line: Line.flat(at) })
    (:just_below(at), true) | (:just_above(at), false) =>
      push(edit @approached, Piece { stretch, line: Line.flat(at) })
    (:plus_infinity, true) | (:minus_infinity, false) =>
      push(edit @unbounded, Piece { stretch, line: Line.flat(Fraction(0)) })
    (:minus_infinity, true) | (:plus_infinity, false) => {}
  }
}

fn Parts.push_reached(edit self, take piece: Piece) {
  proved require @are_standard(), @end_by(piece.stretch.from)
  claim @are_standard()
  claim every asked: Rational {
    @outcome(asked)
      == if piece.stretch.holds(asked) {
        some(:reached(piece.line.value_at(asked)))
      } else {
        (old self).outcome(asked)
      }
  }

  proof @has_nothing_after(piece.stretch.from)
  push(edit @reached, piece)
}

proof fn Parts.has_nothing_after(self, cut: Cut) {
  require @end_by(cut)
  claim every asked: Rational {
    if cut.is_left_of(asked) {
      value_in(@reached, asked) is none
        and value_in(@approached, asked) is none
        and value_in(@unbounded, asked) is none
    }
  } by {
    unfold @outcome(asked)
  }
}
