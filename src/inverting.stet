// Swaps the inputs and outputs of a list of pieces.

must not panic

import ./arranging
import ./line { Line }
import ./piece { Piece }
import ./pieces { are_in_order, value_from_piece, value_in }
import ./rational { Rational }
import ./stretch { Cut, Stretch, another_number_between }

// Each of these outputs comes from more than one input.
pub data Repeated { outputs: Stretch }

// Two different inputs give y.
pub spec fn is_repeated(pieces: [Piece], y: Rational) -> Bool {
  any a: Rational {
    any b: Rational {
      a != b and value_in(pieces, a) == some(y) and value_in(pieces, b) == some(y)
    }
  }
}

// The piece gives one output for many inputs.
pub spec fn is_plateau(piece: Piece) -> Bool {
  piece.line.is_flat() and not piece.stretch.is_point()
}

// Which outputs a refusal names. It's the one output of the leftmost plateau. If there's no
// plateau, it's all the outputs that some two pieces share, and no lower output is repeated.
pub spec fn is_first_repeat(pieces: [Piece], outputs: Stretch) -> Bool {
  if pieces.find_where(piece => is_plateau(piece)) is some(index) {
    return every y: Rational {
      outputs.holds(y) == (y == pieces[index].line.intercept.value())
    }
  }

  (any j in 0..pieces.size {
    any i in 0..j { share(pieces[i], pieces[j], outputs) }
  })
    and every y: Rational {
      if is_repeated(pieces, y) { outputs.from.is_left_of(y) }
    }
}

// These are exactly the outputs that both pieces give.
pub spec fn share(a: Piece, b: Piece, outputs: Stretch) -> Bool {
  every y: Rational { outputs.holds(y) == (gives(a, y) and gives(b, y)) }
}

pub spec fn gives(piece: Piece, y: Rational) -> Bool {
  any x: Rational { piece.stretch.holds(x) and piece.line.value_at(x) == y }
}

pub fn inverted(pieces: [Piece]) -> List<Piece> fails Repeated {
  proved require are_in_order(pieces)
  claim if fails Repeated { outputs } { is_first_repeat(pieces, outputs) }
  claim if succeeds { are_in_order(result) and undoes(result, pieces) }
  claim if fails Repeated { outputs } {
    every y: Rational {
      if outputs.holds(y) { is_repeated(pieces, y) }
    }
  }

  var mirrors = List<Piece>()
  for index, piece in pieces {
    invariant every done in 0..index { not is_plateau(pieces[done]) }

    mirror = mirrored(piece) else {
      proof flat_piece_repeats(pieces, index)
      fail Repeated { outputs: Stretch.point(piece.line.intercept) }
    }

    mirrors.push(mirror)
  }

  in_order = arranging.left_to_right(mirrors) catch overlap {
    proof overlap_repeats(pieces, mirrors, overlap.first, overlap.second)
    prove share(pieces[overlap.first], pieces[overlap.second], overlap.shared)
    proof nothing_repeats_below(pieces, mirrors, overlap.shared.from)
    fail Repeated { outputs: overlap.shared }
  }

  proof mirrors_undo(pieces, mirrors, in_order)
  in_order
}

// The piece that undoes this one, or none if it gives one output for many inputs.
fn mirrored(piece: Piece) -> Piece? {
  claim (result is none) == is_plateau(piece)
  claim if result is some(mirror) { is_mirror(mirror, piece) }

  if piece.stretch.only_number() is some(x) {
    return Piece { stretch: Stretch.point(piece.line.at(x)), line: Line.flat(x) }
  }

  back = try piece.line.inverse()
  Piece { stretch: piece.stretch.image(piece.line), line: back }
}

spec fn undoes(back: [Piece], pieces: [Piece]) -> Bool {
  every x: Rational {
    every y: Rational {
      (value_in(back, y) == some(x)) == (value_in(pieces, x) == some(y))
    }
  }
}

spec fn is_mirror(mirror: Piece, piece: Piece) -> Bool {
  leads_back(mirror, piece) and leads_back(piece, mirror)
}

// Whatever `forth` gives for one of its inputs, `back` takes it to that input.
spec fn leads_back(back: Piece, forth: Piece) -> Bool {
  every x: Rational {
    if forth.stretch.holds(x) {
      back.stretch.holds(forth.line.value_at(x)) and back.line.value_at(forth.line.value_at(x)) == x
    }
  }
}

proof fn flat_piece_repeats(pieces: [Piece], index: Int) {
  require are_in_order(pieces), 0 <= index < pieces.size
  require pieces[index].line.is_flat(), not pieces[index].stretch.is_point()
  claim is_repeated(pieces, pieces[index].line.intercept.value())

  piece = pieces[index]
  (a, b) = (piece.stretch.member(), another_number_between(piece.stretch.from, piece.stretch.to))

  // Two different inputs are in the piece, and both give its one output.
  value_from_piece(pieces, index, a)
  value_from_piece(pieces, index, b)
  piece.line.flat_value(a)
  piece.line.flat_value(b)
}

proof fn overlap_repeats(pieces: [Piece], mirrors: [Piece], i: Int, j: Int) {
  require are_in_order(pieces), mirrors.size == pieces.size, 0 <= i < j < pieces.size
  require is_mirror(mirrors[i], pieces[i]), is_mirror(mirrors[j], pieces[j])
  claim every y: Rational {
    if mirrors[i].stretch.holds(y) and mirrors[j].stretch.holds(y) { is_repeated(pieces, y) }
  } by {
    (a, b) = (mirrors[i].line.value_at(y), mirrors[j].line.value_at(y))
    value_from_piece(pieces, i, a)
    value_from_piece(pieces, j, b)
  }
}

// Two inputs that share an output are in different pieces, whose mirrors both hold that output.
proof fn nothing_repeats_below(pieces: [Piece], mirrors: [Piece], cut: Cut) {
  require mirrors.size == pieces.size, arranging.are_apart_below(mirrors, cut)
  require every i in 0..pieces.size { is_mirror(mirrors[i], pieces[i]) }
  claim every y: Rational {
    if is_repeated(pieces, y) { cut.is_left_of(y) }
  }
}

proof fn mirrors_undo(pieces: [Piece], mirrors: [Piece], in_order: [Piece]) {
  require are_in_order(pieces), are_in_order(in_order), mirrors.size == pieces.size
  require every i in 0..pieces.size { is_mirror(mirrors[i], pieces[i]) }
  require every mirror in mirrors { in_order.has(mirror) }
  require every mirror in in_order { mirrors.has(mirror) }
  claim undoes(in_order, pieces)

  all_lead_back(in_order, pieces)
  all_lead_back(pieces, in_order)
}

proof fn all_lead_back(backs: [Piece], forths: [Piece]) {
  require are_in_order(backs)
  require every forth in forths {
    any back in backs { leads_back(back, forth) }
  }

  claim every x: Rational {
    if value_in(forths, x) is some(y) { value_in(backs, y) == some(x) }
  }
}
