fn piece(from: Cut, to: Cut, slope: Int, intercept: Int) -> Piece {
  stretch = Stretch.between(from, to) else panic("the stretch is empty")
  Piece { stretch, line: Line { slope: Fraction(slope), intercept: Fraction(intercept) } }
}

fn below(x: Int) -> Cut { :just_below(Fraction(x)) }
fn above(x: Int) -> Cut { :just_above(Fraction(x)) }

test "a jump belongs to the side that was asked for" {
  left = Piecewise([piece(below(0), above(1), 0, 10), piece(above(1), :plus_infinity, 0, 20)])
  right = Piecewise([piece(below(0), below(1), 0, 10), piece(below(1), :plus_infinity, 0, 20)])
  expect left.at(Fraction(1)) == Fraction(10) and right.at(Fraction(1)) == Fraction(20)
  expect left != right and left.at(Fraction(-1, 1000)) is none
}

test "a corner goes to the left piece, however it was described" {
  standard = [piece(:minus_infinity, above(0), -1, 0), piece(above(0), :plus_infinity, 1, 0)]
  falling = piece(:minus_infinity, below(0), -1, 0)
  expect Piecewise([falling, piece(below(0), :plus_infinity, 1, 0)]).pieces == standard
  expect Piecewise([standard[1], piece(below(0), above(0), 7, 0), falling]).pieces == standard
}

test "pieces on one line are joined, but not across a gap" {
  (first, last) = (piece(:minus_infinity, below(1), 2, 0), piece(above(1), :plus_infinity, 2, 0))
  expect Piecewise([first, piece(below(1), above(1), 0, 2), last]) == Piecewise.straight(first.line)
  expect Piecewise([first, last]).pieces == [first, last]
}

test "a lone input joins the piece on its right if it can, and is flat otherwise" {
  rest = piece(above(1), below(5), 3, 0)
  expect Piecewise([piece(below(1), above(1), 0, 3), rest]).pieces
    == [piece(below(1), below(5), 3, 0)]
  expect Piecewise([piece(below(1), above(1), 4, 0), rest]).pieces
    == [piece(below(1), above(1), 0, 4), rest]
}

test "two pieces can't both own a breakpoint" {
  pieces = [
    piece(below(1), below(2), 1, 0),
    piece(below(7), below(8), 1, 0),
    piece(below(0), above(1), 1, 0),
  ]
  expect Piecewise(pieces) fails Overlap { first: 0, second: 2, shared }
    and shared == Stretch.point(Fraction(1))
}

expect Piecewise([]).at(Fraction(0)) is none

fn flat_tier(from: Cut, value: Int) -> Tier { Tier { from, line: Line.flat(Fraction(value)) } }

test "each tier lasts until the next one starts" {
  tiers = [
    flat_tier(below(0), 5),
    flat_tier(below(2), 7),
    flat_tier(above(2), 9),
    flat_tier(above(4), 9),
  ]
  expect "{Piecewise.of_tiers(tiers)}" == "[0, 2): 5; [2, 2]: 7; (2, inf): 9"
  expect Piecewise.of_tiers([]).pieces.is_empty()
}

test "tiers that are out of order are refused" {
  third = flat_tier(each(above(2), below(2), :minus_infinity), 9)
  expect Piecewise.of_tiers([
    flat_tier(below(0), 5),
    flat_tier(above(2), 7),
    third,
  ]) fails EmptyTier { index: 1 }
  expect Piecewise.of_tiers([flat_tier(:plus_infinity, 1)]) fails EmptyTier { index: 0 }
}

test "the first of several empty tiers is named" {
  tiers = [flat_tier(below(2), 5), flat_tier(below(1), 7), flat_tier(:plus_infinity, 9)]
  expect Piecewise.of_tiers(tiers) fails EmptyTier { index: 0 }
}

expect "{EmptyTier { index: 1 }}" == "tier 1, counting from 0, ends before it holds any input"
