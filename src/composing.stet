// Feeds one list of pieces into another.

must not panic

import ./estimating { rough_image }
import ./line { Line }
import ./pieces {
  Piece, are_in_order, are_standard, clipped, nothing_from_piece_on, push, value_in,
}
import ./rational { Rational }
import ./stretch { Stretch }

// What the pieces give for an input that may be missing.
spec fn applied(pieces: [Piece], input: Rational?) -> Rational? { value_in(pieces, try input) }

pub fn composed(outer: [Piece], inner: [Piece]) -> List<Piece> {
  proved require are_in_order(outer), are_in_order(inner)
  claim are_standard(result)
  claim every x: Rational {
    value_in(result, x) == if value_in(inner, x) is some(y) { value_in(outer, y) } else { none }
  }

  var out = List<Piece>()
  for index, piece in inner {
    invariant every x: Rational {
      value_in(out, x) == applied(outer, value_in(inner[..index], x))
    }

    push_composed(edit out, outer, piece)
  }

  out
}

// Adds the pieces that `outer` makes of one inner piece.
fn push_composed(edit out: List<Piece>, outer: [Piece], inner: Piece) {
  proved require are_standard(out), are_in_order(outer)
  proved require every x: Rational {
    if inner.stretch.from.is_left_of(x) { value_in(out, x) is none }
  }

  claim are_standard(out)
  claim every x: Rational {
    value_in(out, x)
      == if inner.stretch.holds(x) {
        value_in(outer, inner.line.value_at(x))
      } else {
        value_in(old out, x)
      }
  }

  (outputs, reached) = landing(outer, inner)

  // A piece that lands inside one outer piece keeps its stretch. Working that out again from the
  // inverse would take the square of the line's digits, at each step of a chain.
  first = reached.first() else return
  if first.stretch == outputs {
    prove every y: Rational {
      if outputs.holds(y) { value_in(outer, y) == some(first.line.value_at(y)) }
    }

    push(edit out, Piece { stretch: inner.stretch, line: first.line.compose(inner.line) })
    return
  }

  // A flat piece has one output, so it was either inside an outer piece or in a gap.
  prove every y: Rational {
    if first.stretch.holds(y) { outputs.holds(y) }
  }

  proof if inner.line.is_flat() {
    prove outputs.holds(first.stretch.member())
    first.stretch.equals_by_members(outputs)
  }

  push_crossing(edit out, reached, inner)
}

// A stretch that holds an inner piece's outputs, and the parts of the outer pieces that are in it.
// It holds other numbers too only if it's all inside one outer piece, or all in a gap.
fn landing(outer: [Piece], inner: Piece) -> (Stretch, List<Piece>) {
  proved require are_in_order(outer)
  claim are_in_order(result.1)
  claim every y: Rational {
    value_in(result.1, y) == if result.0.holds(y) { value_in(outer, y) } else { none }
  }

  claim every x: Rational {
    if inner.stretch.holds(x) { result.0.holds(inner.line.value_at(x)) }
  }

  claim result.1.is_empty()
    or result.1[0].stretch == result.0
    or result.0 == inner.stretch.image(inner.line)

  if rough_image(inner.stretch, inner.line) is some(around) {
    near = clipped(outer, around)
    if near.is_empty() or near[0].stretch == around { return (around, near) }
  }

  outputs = inner.stretch.image(inner.line)
  prove every x: Rational {
    if inner.stretch.holds(x) { outputs.holds(inner.line.value_at(x)) }
  } by {
    inner.line.flat_value(x)
  }

  (outputs, clipped(outer, outputs))
}

// Adds a piece for each of the parts that a sloping inner piece reaches.
fn push_crossing(edit out: List<Piece>, reached: [Piece], inner: Piece) {
  proved require are_standard(out), are_in_order(reached), not inner.line.is_flat()
  proved require every x: Rational {
    if inner.stretch.from.is_left_of(x) { value_in(out, x) is none }
  }

  proved require every x: Rational {
    if value_in(reached, inner.line.value_at(x)) is not none { inner.stretch.holds(x) }
  }

  claim are_standard(out)
  claim every x: Rational {
    value_in(out, x) == (value_in(reached, inner.line.value_at(x)) else value_in(old out, x))
  }

  back = inner.line.inverse() else never

  // A piece that falls meets the outer pieces from right to left.
  rises = inner.line.slope.sign() > 0
  spec earlier = out
  for step in 0..reached.size {
    spec done = if rises { reached[..step] } else { reached[reached.size - step..] }

    invariant every x: Rational {
      value_in(out, x) == (value_in(done, inner.line.value_at(x)) else value_in(earlier, x))
    }

    part = reached[if rises { step } else { reached.size - 1 - step }]
    inputs = part.stretch.image(back)
    prove every x: Rational {
      inputs.holds(x) == part.stretch.holds(inner.line.value_at(x))
    }

    proof inputs.starts_inside(inner.stretch)
    prove every x: Rational {
      if inputs.from.is_left_of(x) { value_in(done, inner.line.value_at(x)) is none }
    } by {
      y = inner.line.value_at(x)
      prove if rises { part.stretch.from.is_left_of(y) } else { not part.stretch.to.is_left_of(y) }
    }

    // The parts that are done grow by this one.
    spec next = if rises { reached[..step + 1] } else { reached[reached.size - 1 - step..] }
    proof if not rises { one_more_on_the_left(reached, reached.size - 1 - step) }
    prove every y: Rational {
      value_in(next, y)
        == if part.stretch.holds(y) { some(part.line.value_at(y)) } else { value_in(done, y) }
    }

    push(edit out, Piece { stretch: inputs, line: part.line.compose(inner.line) })
  }
}

proof fn one_more_on_the_left(pieces: [Piece], index: Int) {
  require are_in_order(pieces), 0 <= index < pieces.size
  claim every y: Rational {
    value_in(pieces[index..], y)
      == if pieces[index].stretch.holds(y) {
        some(pieces[index].line.value_at(y))
      } else {
        value_in(pieces[index + 1..], y)
      }
  }
}
