// Feeds one list of pieces into another.

must not panic

import ./estimating { rough_image }
import ./fraction { Fraction }
import ./laws
import ./line { Line }
import ./piece { Piece }
import ./pieces { are_in_order, are_standard, clipped, first_reaching, push, value_in }
import ./rational { Rational }
import ./stretch { Stretch }

// What the pieces give for an input that may be missing.
spec fn applied(pieces: [Piece], input: Rational?) -> Rational? { value_in(pieces, try input) }

pub fn composed(outer: [Piece], inner: [Piece]) -> List<Piece> {
  proved require are_in_order(outer), are_in_order(inner)
  claim are_standard(result)
  claim every x: Rational {
    value_in(result, x) == if value_in(inner, x) is some(y) { value_in(outer, y) } else { none }
  }

  var out = List<Piece>()
  for index, piece in inner {
    invariant every x: Rational {
      value_in(out, x) == applied(outer, value_in(inner[..index], x))
    }

    push_composed(edit out, outer, piece)
  }

  out
}

// The function that takes x to -x. Composing with it negates another's values, or its inputs.
pub fn negation() -> [Piece; 1] {
  claim every x: Rational { value_in(result, x) == some(x.negated()) }

  pieces = [Piece { stretch: Stretch.everywhere(), line: Line.proportional(Fraction(-1)) }]
  prove every x: Rational { value_in(pieces, x) == some(x.negated()) } by { laws.identities(x) }
  pieces
}

// Adds the pieces that `outer` makes of one inner piece.
fn push_composed(edit out: List<Piece>, outer: [Piece], inner: Piece) {
  proved require are_standard(out), are_in_order(outer)
  proved require every x: Rational {
    if inner.stretch.from.is_left_of(x) { value_in(out, x) is none }
  }

  claim are_standard(out)
  claim every x: Rational {
    value_in(out, x)
      == if inner.stretch.holds(x) {
        value_in(outer, inner.line.value_at(x))
      } else {
        value_in(old out, x)
      }
  }

  match landing_of(inner, outer) {
    :in_gap => {}
    // The piece keeps its stretch. Working that out again from the inverse would take the square of
    // the line's digits, at each step of a chain.
    :in_piece(index) =>
      push(edit out, Piece { stretch: inner.stretch, line: outer[index].line.compose(inner.line) })
    :across(outputs) => push_crossing(edit out, clipped(outer, outputs), inner)
  }
}

// Where some outputs land among the outer pieces: all in a gap, all inside the piece at this
// position, or across the end of a piece.
type Landing = in_gap | in_piece(Size) | across(Stretch)

// Finds where an inner piece's values land.
fn landing_of(inner: Piece, outer: [Piece]) -> Landing {
  proved require are_in_order(outer)
  claim match result {
    :in_gap => every x: Rational {
      if inner.stretch.holds(x) { value_in(outer, inner.line.value_at(x)) is none }
    }
    :in_piece(index) => index < outer.size and every x: Rational {
      if inner.stretch.holds(x) {
        value_in(outer, inner.line.value_at(x))
          == some(outer[index].line.value_at(inner.line.value_at(x)))
      }
    }
    // A flat piece has one output, so it can't land across anything.
    :across(outputs) => not inner.line.is_flat() and every x: Rational {
      outputs.holds(inner.line.value_at(x)) == inner.stretch.holds(x)
    }
  }

  // A long line's exact outputs are slow to find, and bounds on them are usually enough.
  if rough_image(inner.stretch, inner.line) is some(around) {
    rough = locate(around, outer)
    if rough is not :across(_) { return rough }
  }

  outputs = inner.stretch.image(inner.line)
  prove every x: Rational {
    if inner.stretch.holds(x) { outputs.holds(inner.line.value_at(x)) }
  } by {
    inner.line.flat_value(x)
  }

  locate(outputs, outer)
}

// It looks at just one piece, after a binary search, however many the outputs take in.
fn locate(take outputs: Stretch, outer: [Piece]) -> Landing {
  proved require are_in_order(outer)
  claim match result {
    :in_gap => every y: Rational {
      if outputs.holds(y) { value_in(outer, y) is none }
    }
    :in_piece(index) => index < outer.size and every y: Rational {
      if outputs.holds(y) { value_in(outer, y) == some(outer[index].line.value_at(y)) }
    }
    :across(same) => same == outputs and any a: Rational {
      any b: Rational { a != b and outputs.holds(a) and outputs.holds(b) }
    }
  }

  index = first_reaching(outer, outputs.from)
  piece = outer.get(index) else return :in_gap
  inside = piece.stretch.intersection(outputs) else return :in_gap
  if inside == outputs { return :in_piece(index) }

  proof if every y: Rational {
    if outputs.holds(y) { y == inside.member() }
  } {
    inside.equals_by_members(outputs)
  }

  :across(outputs)
}

// Adds a piece for each of the parts that a sloping inner piece reaches.
fn push_crossing(edit out: List<Piece>, reached: [Piece], inner: Piece) {
  proved require are_standard(out), are_in_order(reached), not inner.line.is_flat()
  proved require every x: Rational {
    if inner.stretch.from.is_left_of(x) { value_in(out, x) is none }
  }

  proved require every x: Rational {
    if value_in(reached, inner.line.value_at(x)) is not none { inner.stretch.holds(x) }
  }

  claim are_standard(out)
  claim every x: Rational {
    value_in(out, x) == (value_in(reached, inner.line.value_at(x)) else value_in(old out, x))
  }

  back = inner.line.inverse() else never

  // A piece that falls meets the outer pieces from right to left.
  rises = inner.line.slope.sign() > 0
  spec earlier = out
  for step in 0..reached.size {
    spec done = if rises { reached[..step] } else { reached[reached.size - step..] }

    invariant every x: Rational {
      value_in(out, x) == (value_in(done, inner.line.value_at(x)) else value_in(earlier, x))
    }

    part = reached[if rises { step } else { reached.size - 1 - step }]
    inputs = part.stretch.image(back)
    prove every x: Rational {
      inputs.holds(x) == part.stretch.holds(inner.line.value_at(x))
    }

    proof inputs.starts_inside(inner.stretch)
    prove every x: Rational {
      if inputs.from.is_left_of(x) { value_in(done, inner.line.value_at(x)) is none }
    } by {
      y = inner.line.value_at(x)
      prove if rises { part.stretch.from.is_left_of(y) } else { not part.stretch.to.is_left_of(y) }
    }

    // The parts that are done grow by this one.
    spec next = if rises { reached[..step + 1] } else { reached[reached.size - 1 - step..] }
    proof if not rises { one_more_on_the_left(reached, reached.size - 1 - step) }
    prove every y: Rational {
      value_in(next, y)
        == if part.stretch.holds(y) { some(part.line.value_at(y)) } else { value_in(done, y) }
    }

    push(edit out, Piece { stretch: inputs, line: part.line.compose(inner.line) })
  }
}

proof fn one_more_on_the_left(pieces: [Piece], index: Int) {
  require are_in_order(pieces), 0 <= index < pieces.size
  claim every y: Rational {
    value_in(pieces[index..], y)
      == if pieces[index].stretch.holds(y) {
        some(pieces[index].line.value_at(y))
      } else {
        value_in(pieces[index + 1..], y)
      }
  }
}
