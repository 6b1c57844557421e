// The proof that a function has only one standard form. Nothing here is ever compiled.

import ./line { Line }
import ./piece { Piece }
import ./pieces { are_standard, is_needed_break, value_from_piece, value_in }
import ./rational { Rational, whole }
import ./stretch { Cut, another_number_between, number_between }

pub spec fn agree(a: [Piece], b: [Piece]) -> Bool {
  every x: Rational { value_in(a, x) == value_in(b, x) }
}

// The first pieces are the same, and the rest follow by induction.
pub proof fn standard_form_is_unique(a: [Piece], b: [Piece]) {
  require are_standard(a), are_standard(b), agree(a, b)
  decreases a.size
  claim a == b

  if a.size > 0 { starts_no_earlier(a, b) }
  if b.size > 0 {
    starts_no_earlier(b, a)

    // Neither first piece ends before the other, so they have the same stretch.
    ends_no_earlier(a, b)
    ends_no_earlier(b, a)
    same_line(a, b)

    standard_form_is_unique(a[1..], b[1..])
  }
}

// If all of a function's values are on one line, each break between its pieces is a gap.
pub proof fn one_line_never_touches_itself(pieces: [Piece], line: Line) {
  require are_standard(pieces)
  require every x: Rational {
    if value_in(pieces, x) is some(y) { y == line.value_at(x) }
  }

  claim every i in 1..pieces.size { pieces[i - 1].stretch.to.precedes(pieces[i].stretch.from) } by {
    (left, right) = (pieces[i - 1], pieces[i])
    if left.stretch.to == right.stretch.from {
      break_is_needless(left, right, line, right.stretch.to)
    }
  }
}

// If a started earlier, it would have a value where b has none.
proof fn starts_no_earlier(a: [Piece], b: [Piece]) {
  require are_standard(a), are_standard(b), agree(a, b), a.size > 0
  claim b.size > 0 and not a[0].stretch.from.precedes(b[0].stretch.from)

  to = if b.size > 0 { leftmost(a[0].stretch.to, b[0].stretch.from) } else { a[0].stretch.to }
  x = number_between(a[0].stretch.from, to)
  value_from_piece(a, 0, x)
}

// If a's first piece ended earlier, both it and the next would follow b's first line, so the break
// between them would be needless.
proof fn ends_no_earlier(a: [Piece], b: [Piece]) {
  require are_standard(a), are_standard(b), agree(a, b), a.size > 0, b.size > 0
  require a[0].stretch.from == b[0].stretch.from
  claim not a[0].stretch.to.precedes(b[0].stretch.to)

  if a[0].stretch.to.precedes(b[0].stretch.to) {
    next_piece_touches(a, b)
    end = leftmost(a[1].stretch.to, b[0].stretch.to)

    // a's first piece follows b's first line.
    shared_inputs_agree(a, b, 0, a[0].stretch.from, a[0].stretch.to)

    // So does its second.
    shared_inputs_agree(a, b, 1, a[1].stretch.from, end)
    break_is_needless(a[0], a[1], b[0].line, end)
  }
}

proof fn next_piece_touches(a: [Piece], b: [Piece]) {
  require are_standard(a), are_standard(b), agree(a, b), a.size > 0, b.size > 0
  require a[0].stretch.from == b[0].stretch.from, a[0].stretch.to.precedes(b[0].stretch.to)
  claim a.size > 1 and a[1].stretch.from == a[0].stretch.to

  to = if a.size > 1 { leftmost(b[0].stretch.to, a[1].stretch.from) } else { b[0].stretch.to }
  x = number_between(a[0].stretch.to, to)
  value_from_piece(b, 0, x)
}

proof fn break_is_needless(left: Piece, right: Piece, line: Line, end: Cut) {
  require left.stretch.to == right.stretch.from, right.stretch.from.precedes(end)
  require agree_between(left.line, line, left.stretch.from, left.stretch.to)
  require agree_between(right.line, line, right.stretch.from, end)
  claim not is_needed_break(left, right)

  lines_are_equal(left.line, line, left.stretch.from, left.stretch.to)
  lines_are_equal(right.line, line, right.stretch.from, end)
}

proof fn same_line(a: [Piece], b: [Piece]) {
  require are_standard(a), are_standard(b), agree(a, b), a.size > 0, b.size > 0
  require a[0].stretch == b[0].stretch
  claim a[0].line == b[0].line

  stretch = a[0].stretch
  lines_are_equal(a[0].line, b[0].line, stretch.from, stretch.to)
  a[0].line.flat_value(stretch.member())
  b[0].line.flat_value(stretch.member())
}

spec fn agree_between(a: Line, b: Line, from: Cut, to: Cut) -> Bool {
  every x: Rational {
    if from.is_left_of(x) and not to.is_left_of(x) { a.value_at(x) == b.value_at(x) }
  }
}

proof fn shared_inputs_agree(a: [Piece], b: [Piece], index: Int, from: Cut, to: Cut) {
  require are_standard(a), are_standard(b), agree(a, b), 0 <= index < a.size, b.size > 0
  require not from.precedes(a[index].stretch.from), not a[index].stretch.to.precedes(to)
  require not from.precedes(b[0].stretch.from), not b[0].stretch.to.precedes(to)
  claim agree_between(a[index].line, b[0].line, from, to)
}

// A stretch that isn't a point has a second number, and two points determine a line.
proof fn lines_are_equal(a: Line, b: Line, from: Cut, to: Cut) {
  require from.precedes(to), agree_between(a, b, from, to)
  claim (from is :just_below(x) and to == :just_above(x)) or a == b

  if not (from is :just_below(x) and to == :just_above(x)) {
    a.is_fixed_by_two_points(b, number_between(from, to), another_number_between(from, to))
  }
}

spec fn leftmost(a: Cut, b: Cut) -> Cut {
  if a.precedes(b) { a } else { b }
}
