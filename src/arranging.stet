// Puts pieces in order, or finds two that overlap.

must not panic

import ./piece { Piece }
import ./pieces { are_in_order }
import ./rational { Rational }
import ./stretch { Cut, Stretch }

// The pieces at these two positions, counting from 0, both hold the inputs in `shared`.
pub data Overlap { first: Size, second: Size, shared: Stretch }

pub Overlap is Shown {
  fn text(self) -> Text {
    "pieces {@first} and {@second}, counting from 0, both hold {@shared}"
  }
}

// Whether this describes two of these pieces, for use in claims.
pub spec fn Overlap.is_in(self, pieces: [Piece]) -> Bool {
  @first < @second < pieces.size and every x: Rational {
    @shared.holds(x) == (pieces[@first].stretch.holds(x) and pieces[@second].stretch.holds(x))
  }
}

// No input to the left of the cut is in two of the pieces.
pub spec fn are_apart_below(pieces: [Piece], cut: Cut) -> Bool {
  every i in 0..pieces.size {
    every j in 0..pieces.size {
      every x: Rational {
        if pieces[i].stretch.holds(x) and pieces[j].stretch.holds(x) { i == j or cut.is_left_of(x) }
      }
    }
  }
}

// No input is in two of the pieces.
pub spec fn are_apart(pieces: [Piece]) -> Bool {
  every i in 0..pieces.size {
    every j in 0..pieces.size {
      every x: Rational {
        if pieces[i].stretch.holds(x) and pieces[j].stretch.holds(x) { i == j }
      }
    }
  }
}

pub fn left_to_right(pieces: [Piece]) -> List<Piece> fails Overlap {
  claim if fails overlap { overlap.is_in(pieces) } else { are_apart(pieces) }
  claim if fails overlap { are_apart_below(pieces, overlap.shared.from) }
  claim if succeeds { are_in_order(result) }
  claim if succeeds {
    (every piece in pieces { result.has(piece) }) and every piece in result { pieces.has(piece) }
  }

  order = sorted_positions(pieces)
  var out = List<Piece>()
  for rank, index in order {
    invariant out.size == rank and are_in_order(out)
    invariant every done in 0..rank { out[done] == pieces[order[done]] }

    piece = pieces[index]
    if out.last() is some(last) and piece.stretch.from.is_before(last.stretch.to) {
      shared = last.stretch.intersection(piece.stretch) else never
      previous = order[rank - 1]
      fail Overlap { first: min(previous, index), second: max(previous, index), shared }
    }

    out.push(piece)
  }

  out
}

// Each position in the list, sorted by where its piece starts.
fn sorted_positions(pieces: [Piece]) -> List<Size> {
  claim every index in result { index < pieces.size }
  claim every index in 0..pieces.size { result.has(index) }
  claim result.all_distinct(index => index)
  claim start_in_order(pieces, result)

  var order = List<Size>.filled_by(pieces.size, index => index)
  order.sort_with((a, b) => pieces[a].stretch.from.is_before(pieces[b].stretch.from))

  // That has sorted them, but std only claims so for a comparison that can't run out of memory, and
  // one of fractions can. This pass proves it, for one more comparison of each piece.
  insertion_sort(edit order, pieces)
  order
}

fn insertion_sort(edit order: [Size], pieces: [Piece]) {
  proved require every index in order { index < pieces.size }
  claim is_permutation(order, old order)
  claim start_in_order(pieces, order)

  for rank in 0..order.size {
    // The positions before this one are sorted, and it sinks to its place among them.
    invariant start_in_order(pieces, order[..rank])

    var at = rank
    while at > 0 and pieces[order[at]].stretch.from.is_before(pieces[order[at - 1]].stretch.from) {
      invariant 0 <= at <= rank and is_permutation(order, old order)
      invariant every j in 0..=rank {
        every i in 0..j {
          j == at or not pieces[order[j]].stretch.from.precedes(pieces[order[i]].stretch.from)
        }
      }

      decreases at

      order.swap(at - 1, at)
      at -= 1
    }
  }
}

// These are positions of pieces, and none of those starts before an earlier one.
spec fn start_in_order(pieces: [Piece], order: [Size]) -> Bool {
  (every index in order { index < pieces.size }) and every j in 0..order.size {
    every i in 0..j {
      not pieces[order[j]].stretch.from.precedes(pieces[order[i]].stretch.from)
    }
  }
}
