import ./fraction { Fraction }
import ./line { Line }

// After std's sort it has nothing to move, so only this test sees it work.
test "an insertion sort orders pieces by their starts, and keeps ties as they were" (starts: [i8]) {
  pieces = starts.map(start => {
    Piece { stretch: Stretch.at_least(Fraction(start)), line: Line.flat(Fraction(0)) }
  })

  positions = List<Size>.filled_by(starts.size, index => index)
  var order = copy positions
  insertion_sort(edit order, pieces)
  expect order == positions.sorted_by(index => starts[index])
  expect order == sorted_positions(pieces)
}
