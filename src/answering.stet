// Finds the best input or value for every number at once, in one pass from left to right.
//
// The best of some candidates is a cut, with all of them on one side of it. If they own the cut's
// number it's reached, and otherwise it's only approached.

must not panic

import ./composing { composed }
import ./fraction { Fraction }
import ./line { Line }
import ./pieces { Piece, push }
import ./stretch { Cut, Stretch }

// The answers so far. Only the stretches of `unbounded` matter, and not its lines.
pub data Parts {
  reached: List<Piece> = [],
  approached: List<Piece> = [],
  unbounded: List<Piece> = [],
}

// For each target, the least input whose value is that or more. The first piece to get as high as
// a target answers it, since the inputs of later ones are all greater.
pub fn least_to_reach(pieces: [Piece]) -> Parts {
  var parts = Parts {}, high: Cut = :minus_infinity
  for piece in pieces {
    outputs = piece.stretch.image(piece.line)
    if not high.is_before(outputs.to) { continue }
    if piece.line.slope.sign() > 0 {
      parts.push_level(high, outputs.from, piece.stretch.from, is_max: false)
      stretch = part_above(outputs, high)
      push(edit parts.reached, Piece { stretch, line: piece.line.inverse() else never })
    } else {
      parts.push_level(high, outputs.to, piece.stretch.from, is_max: false)
    }

    high = outputs.to
  }

  parts
}

// For each input, the highest value up to there. It stays level from `since`, until a piece gets
// higher.
pub fn highest_so_far(pieces: [Piece]) -> Parts {
  var parts = Parts {}, high: Cut = :minus_infinity, since: Cut = :minus_infinity
  for piece in pieces {
    outputs = piece.stretch.image(piece.line)
    if not high.is_before(outputs.to) { continue }
    if piece.line.slope.sign() > 0 {
      stretch = part_above(outputs, high).image(piece.line.inverse() else never)
      parts.push_level(since, stretch.from, high, is_max: true)
      push(edit parts.reached, Piece { stretch, line: piece.line })
      since = piece.stretch.to
    } else {
      parts.push_level(since, piece.stretch.from, high, is_max: true)
      since = piece.stretch.from
    }

    high = outputs.to
  }

  parts.push_level(since, :plus_infinity, high, is_max: true)
  parts
}

fn part_above(outputs: Stretch, high: Cut) -> Stretch {
  from = if high.is_before(outputs.from) { outputs.from } else { high }
  Stretch.between(from, outputs.to) else never
}

// For each budget, the greatest input whose value is that or less.
pub fn most_within(pieces: [Piece]) -> Parts { least_to_reach(turned(pieces)).turned() }

// For each input, the lowest value from there on.
pub fn lowest_from_here_on(pieces: [Piece]) -> Parts { highest_so_far(turned(pieces)).turned() }

// The function -f(-x), whose graph is f's after half a turn. That swaps least with greatest, for
// both inputs and values.
fn turned(pieces: [Piece]) -> List<Piece> {
  negation = [Piece { stretch: Stretch.everywhere(), line: Line.proportional(Fraction(-1)) }]
  composed(negation, composed(pieces, negation))
}

fn Parts.turned(self) -> Parts {
  Parts {
    reached: turned(@reached),
    approached: turned(@approached),
    unbounded: turned(@unbounded),
  }
}

// Gives one answer to all the numbers between two cuts, if there are any. The candidates are on the
// left of `best` if the greatest is wanted, and on its right if the least is.
fn Parts.push_level(edit self, from: Cut, to: Cut, best: Cut, is_max: Bool) {
  stretch = Stretch.between(from, to) else return
  match (best, is_max) {
    (:just_above(at), true) | (:just_below(at), false) =>
      push(edit @reached, Piece { stretch, line: Line.flat(at) })
    (:just_below(at), true) | (:just_above(at), false) =>
      push(edit @approached, Piece { stretch, line: Line.flat(at) })
    (:plus_infinity, true) | (:minus_infinity, false) =>
      push(edit @unbounded, Piece { stretch, line: Line.flat(Fraction(0)) })
    (:minus_infinity, true) | (:plus_infinity, false) => {}
  }
}
