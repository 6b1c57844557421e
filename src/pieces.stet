// Lists of pieces in standard form, which is the one way that this package writes each function.

must not panic

import ./estimating { meet_at }
import ./line { Line }
import ./piece { Piece }
import ./rational { Rational }
import ./stretch { Cut, Stretch, number_between }

// What the piece that holds x gives for it, or none if no piece holds it.
pub spec fn value_in(pieces: [Piece], x: Rational) -> Rational? {
  claim (result is none) == every piece in pieces { not piece.stretch.holds(x) }
  claim if result is some(y) {
    any piece in pieces { piece.stretch.holds(x) and piece.line.value_at(x) == y }
  }

  last = pieces.last() else return none
  if last.stretch.holds(x) { last.line.value_at(x) } else { value_in(pieces[..pieces.size - 1], x) }
}

// The pieces go from left to right, and don't overlap.
pub spec fn are_in_order(pieces: [Piece]) -> Bool {
  every j in 0..pieces.size {
    every i in 0..j { not pieces[j].stretch.from.precedes(pieces[i].stretch.to) }
  }
}

// Standard form. The pieces are in order, a piece of one input is flat, and no break is needless.
pub spec fn are_standard(pieces: [Piece]) -> Bool {
  are_in_order(pieces)
    and (every piece in pieces {
      if piece.stretch.is_point() { piece.line.is_flat() }
    })
    and every i in 1..pieces.size { is_needed_break(pieces[i - 1], pieces[i]) }
}

// There's a gap or a jump between two neighbors, or else a corner that the left one owns.
pub spec fn is_needed_break(left: Piece, right: Piece) -> Bool {
  if left.stretch.to != right.stretch.from { return true }
  match left.stretch.to {
    :just_above(_) if not left.stretch.is_point() => left.line != right.line
    :just_below(x) | :just_above(x) =>
      left.line.value_at(x.value()) != right.line.value_at(x.value())
    :minus_infinity | :plus_infinity => true
  }
}

// Adds a piece on the right, and keeps the list in standard form.
pub fn push(edit pieces: List<Piece>, take piece: Piece) {
  proved require are_standard(pieces)
  proved require every x: Rational {
    if piece.stretch.from.is_left_of(x) { value_in(pieces, x) is none }
  }

  claim are_standard(pieces)
  claim every x: Rational {
    value_in(pieces, x)
      == if piece.stretch.holds(x) { some(piece.line.value_at(x)) } else { value_in(old pieces, x) }
  }

  proof ends_before(pieces, piece.stretch.from)

  if edit pieces.last() is some(last) {
    match joint_between(last, piece) {
      :kept_apart => {}
      :one_line => {
        last = Piece { stretch: spanning(last.stretch.from, piece.stretch.to), line: piece.line }
        return
      }
      :corner => {
        // The input at the corner goes to the left piece, and may be all that the new one had.
        end = Cut.just_above(piece.stretch.from.number() else never)
        last.stretch = spanning(last.stretch.from, end)
        rest = Stretch.between(end, piece.stretch.to) else return
        pieces.push(Piece { stretch: rest, line: piece.line })
        return
      }
    }
  }

  // A piece of one input is written with a flat line.
  if piece.stretch.only_number() is some(x) {
    pieces.push(Piece { stretch: piece.stretch, line: Line.flat(piece.line.at(x)) })
  } else {
    pieces.push(piece)
  }
}

// How a new piece joins the last one.
type Joint =
  // The break between them stays where it is.
  | kept_apart
  // The new piece's line gives the last one's values too, so they become one piece.
  | one_line
  // Their lines meet at the new piece's first input, which belongs with the last one.
  | corner

fn joint_between(last: Piece, next: Piece) -> Joint {
  claim (result is :kept_apart) == is_needed_break(last, next)
  claim if result is :one_line { last.line == next.line or last.stretch.is_point() }
  claim if result is :corner { last.stretch.to is :just_below(_) and last.line != next.line }

  // There's a gap.
  if last.stretch.to != next.stretch.from { return :kept_apart }
  if last.line == next.line { return :one_line }

  // A piece of many inputs that owns its end keeps it from any other line, whether or not they meet
  // there. Standard form writes every corner this way, so most corners need no arithmetic.
  is_lone_input = last.stretch.only_number() is not none
  if last.stretch.to is :just_above(_) and not is_lone_input { return :kept_apart }

  // There's a jump.
  x = next.stretch.from.number() else never
  if not meet_at(last.line, next.line, x) { return :kept_apart }
  if is_lone_input { :one_line } else { :corner }
}

fn spanning(take from: Cut, take to: Cut) -> Stretch {
  proved require from.precedes(to)
  claim result.from == from and result.to == to

  Stretch.between(from, to) else never
}

// Rewrites pieces that are in order in standard form.
pub fn standardized(pieces: [Piece]) -> List<Piece> {
  proved require are_in_order(pieces)
  claim are_standard(result)
  claim every x: Rational { value_in(result, x) == value_in(pieces, x) }

  var out = List<Piece>()
  for piece in pieces { push(edit out, piece) }

  out
}

// The position of the first piece that goes beyond a cut, or the size if none does.
pub fn first_reaching(pieces: [Piece], cut: Cut) -> Size {
  proved require are_in_order(pieces)
  claim result <= pieces.size
  claim result == 0 or not cut.precedes(pieces[result - 1].stretch.to)
  claim result == pieces.size or cut.precedes(pieces[result].stretch.to)

  pieces.partition_point(piece => not cut.is_before(piece.stretch.to))
}

// The parts of the pieces that are inside a stretch. It only visits those, after a binary search.
pub fn clipped(pieces: [Piece], stretch: Stretch) -> List<Piece> {
  proved require are_in_order(pieces)
  claim are_in_order(result)
  claim every part in result { not part.stretch.from.precedes(stretch.from) }
  claim every x: Rational {
    value_in(result, x) == if stretch.holds(x) { value_in(pieces, x) } else { none }
  }

  first = first_reaching(pieces, stretch.from)
  var parts = List<Piece>(), index = first
  while pieces.get(index) is some(piece) and piece.stretch.intersection(stretch) is some(inside) {
    invariant first <= index <= pieces.size and are_in_order(parts)
    invariant every part in parts {
      not part.stretch.from.precedes(stretch.from)
        and index > 0
        and not pieces[index - 1].stretch.to.precedes(part.stretch.to)
    }

    invariant every x: Rational {
      value_in(parts, x) == if stretch.holds(x) { value_in(pieces[..index], x) } else { none }
    }

    decreases pieces.size - index

    parts.push(Piece { stretch: inside, line: piece.line })
    index += 1
  }

  prove every later in index..pieces.size { not pieces[later].stretch.from.precedes(stretch.to) }
  parts
}

// The pieces before this one have no value from its start on.
pub proof fn nothing_from_piece_on(pieces: [Piece], index: Int) {
  require are_in_order(pieces), 0 <= index < pieces.size
  claim every x: Rational {
    if pieces[index].stretch.from.is_left_of(x) { value_in(pieces[..index], x) is none }
  }
}

// In a list that's in order, only one piece holds each input.
pub proof fn value_from_piece(pieces: [Piece], index: Int, x: Rational) {
  require are_in_order(pieces), 0 <= index < pieces.size
  claim if pieces[index].stretch.holds(x) {
    value_in(pieces, x) == some(pieces[index].line.value_at(x))
  }
}

proof fn ends_before(pieces: [Piece], cut: Cut) {
  require every x: Rational {
    if cut.is_left_of(x) { value_in(pieces, x) is none }
  }

  claim every piece in pieces { not cut.precedes(piece.stretch.to) }

  prove every piece in pieces { not cut.precedes(piece.stretch.to) } by {
    from = if cut.precedes(piece.stretch.from) { piece.stretch.from } else { cut }
    prove value_in(pieces, number_between(from, piece.stretch.to)) is not none
  }
}
