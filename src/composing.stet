// Feeds one list of pieces into another.

must not panic

import ./estimating { rough_image }
import ./line { Line }
import ./pieces { Piece, are_in_order, are_standard, clipped, first_reaching, push, value_in }
import ./rational { Rational }
import ./stretch { Stretch }

// What the pieces give for an input that may be missing.
spec fn applied(pieces: [Piece], input: Rational?) -> Rational? { value_in(pieces, try input) }

pub fn composed(outer: [Piece], inner: [Piece]) -> List<Piece> {
  proved require are_in_order(outer), are_in_order(inner)
  claim are_standard(result)
  claim every x: Rational {
    value_in(result, x) == if value_in(inner, x) is some(y) { value_in(outer, y) } else { none }
  }

  var out = List<Piece>()
  for index, piece in inner {
    invariant every x: Rational {
      value_in(out, x) == applied(outer, value_in(inner[..index], x))
    }

    push_composed(edit out, outer, piece)
  }

  out
}

// Adds the pieces that `outer` makes of one inner piece.
fn push_composed(edit out: List<Piece>, outer: [Piece], inner: Piece) {
  proved require are_standard(out), are_in_order(outer)
  proved require every x: Rational {
    if inner.stretch.from.is_left_of(x) { value_in(out, x) is none }
  }

  claim are_standard(out)
  claim every x: Rational {
    value_in(out, x)
      == if inner.stretch.holds(x) {
        value_in(outer, inner.line.value_at(x))
      } else {
        value_in(old out, x)
      }
  }

  // A long line's exact outputs are slow to find, and bounds on them are usually enough.
  if rough_image(inner.stretch, inner.line) is some(around)
      and push_uncut(edit out, outer, inner, around) {
    return
  }

  outputs = inner.stretch.image(inner.line)
  prove every x: Rational {
    if inner.stretch.holds(x) { outputs.holds(inner.line.value_at(x)) }
  } by {
    inner.line.flat_value(x)
  }

  // A flat piece has one output, so it's never cut.
  if push_uncut(edit out, outer, inner, outputs) { return }
  push_crossing(edit out, clipped(outer, outputs), inner)
}

// Deals with an inner piece whose values are among `outputs`, if those are all inside one outer
// piece or all in a gap. Otherwise it adds nothing, and returns false.
//
// The piece keeps its stretch. Working that out again from the inverse would take the square of the
// line's digits, at each step of a chain.
fn push_uncut(edit out: List<Piece>, outer: [Piece], inner: Piece, outputs: Stretch) -> Bool {
  proved require are_standard(out), are_in_order(outer)
  proved require every x: Rational {
    if inner.stretch.from.is_left_of(x) { value_in(out, x) is none }
  }

  proved require every x: Rational {
    if inner.stretch.holds(x) { outputs.holds(inner.line.value_at(x)) }
  }

  claim are_standard(out)
  claim result or any a: Rational {
    any b: Rational { a != b and outputs.holds(a) and outputs.holds(b) }
  }

  claim every x: Rational {
    value_in(out, x)
      == if result and inner.stretch.holds(x) {
        value_in(outer, inner.line.value_at(x))
      } else {
        value_in(old out, x)
      }
  }

  index = first_reaching(outer, outputs.from)
  piece = outer.get(index) else return true
  inside = piece.stretch.intersection(outputs) else return true
  if inside != outputs {
    proof if every y: Rational {
      if outputs.holds(y) { y == inside.member() }
    } {
      inside.equals_by_members(outputs)
    }

    return false
  }

  prove every y: Rational {
    if outputs.holds(y) { value_in(outer, y) == some(piece.line.value_at(y)) }
  }

  push(edit out, Piece { stretch: inner.stretch, line: piece.line.compose(inner.line) })
  true
}

// Adds a piece for each of the parts that a sloping inner piece reaches.
fn push_crossing(edit out: List<Piece>, reached: [Piece], inner: Piece) {
  proved require are_standard(out), are_in_order(reached), not inner.line.is_flat()
  proved require every x: Rational {
    if inner.stretch.from.is_left_of(x) { value_in(out, x) is none }
  }

  proved require every x: Rational {
    if value_in(reached, inner.line.value_at(x)) is not none { inner.stretch.holds(x) }
  }

  claim are_standard(out)
  claim every x: Rational {
    value_in(out, x) == (value_in(reached, inner.line.value_at(x)) else value_in(old out, x))
  }

  back = inner.line.inverse() else never

  // A piece that falls meets the outer pieces from right to left.
  rises = inner.line.slope.sign() > 0
  spec earlier = out
  for step in 0..reached.size {
    spec done = if rises { reached[..step] } else { reached[reached.size - step..] }

    invariant every x: Rational {
      value_in(out, x) == (value_in(done, inner.line.value_at(x)) else value_in(earlier, x))
    }

    part = reached[if rises { step } else { reached.size - 1 - step }]
    inputs = part.stretch.image(back)
    prove every x: Rational {
      inputs.holds(x) == part.stretch.holds(inner.line.value_at(x))
    }

    proof inputs.starts_inside(inner.stretch)
    prove every x: Rational {
      if inputs.from.is_left_of(x) { value_in(done, inner.line.value_at(x)) is none }
    } by {
      y = inner.line.value_at(x)
      prove if rises { part.stretch.from.is_left_of(y) } else { not part.stretch.to.is_left_of(y) }
    }

    // The parts that are done grow by this one.
    spec next = if rises { reached[..step + 1] } else { reached[reached.size - 1 - step..] }
    proof if not rises { one_more_on_the_left(reached, reached.size - 1 - step) }
    prove every y: Rational {
      value_in(next, y)
        == if part.stretch.holds(y) { some(part.line.value_at(y)) } else { value_in(done, y) }
    }

    push(edit out, Piece { stretch: inputs, line: part.line.compose(inner.line) })
  }
}

proof fn one_more_on_the_left(pieces: [Piece], index: Int) {
  require are_in_order(pieces), 0 <= index < pieces.size
  claim every y: Rational {
    value_in(pieces[index..], y)
      == if pieces[index].stretch.holds(y) {
        some(pieces[index].line.value_at(y))
      } else {
        value_in(pieces[index + 1..], y)
      }
  }
}
