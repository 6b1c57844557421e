// Every cut next to 0, 1 and 2, and the two infinities, from left to right.
fn cuts() -> List<Cut> {
  var all: List<Cut> = [:minus_infinity]
  for n in 0..3 {
    all.extend([Cut.just_below(Fraction(n)), :just_above(Fraction(n))])
  }

  all + [:plus_infinity]
}

// Each of these lies between the cut with its index and the next cut.
fn numbers() -> List<Fraction> { List.filled_by(7, i => Fraction(i - 1, 2)) }

test "a stretch holds the numbers between its cuts, and is never empty" {
  (from, to) = (each(0..8), each(0..8))
  made = Stretch.between(cuts()[from], cuts()[to])
  expect (made is not none) == (from < to)

  stretch = made else return
  expect numbers().filter(x => stretch.has(x)) == numbers()[from..to]
  expect (stretch.only_number() is not none) == (to == from + 1 and from % 2 == 1)
}

test "each named stretch owns the end that its name says" {
  one = Fraction(1)
  named = [
    Stretch.less_than(one),
    Stretch.at_most(one),
    Stretch.point(one),
    Stretch.at_least(one),
    Stretch.more_than(one),
    Stretch.everywhere(),
  ]
  expect named.map(stretch => "{stretch}").join(" ")
    == "(-inf, 1) (-inf, 1] [1, 1] [1, inf) (1, inf) (-inf, inf)"
}

test "an intersection holds what both stretches do" {
  a = Stretch.between(cuts()[each(0..8)], cuts()[each(0..8)]) else return
  b = Stretch.between(cuts()[each(0..8)], cuts()[each(0..8)]) else return
  both = a.intersection(b)
  for x in numbers() {
    expect (both is some(found) and found.has(x)) == (a.has(x) and b.has(x))
  }
}

test "a line that falls swaps the ends of a stretch" {
  stretch = Stretch { from: :just_below(Fraction(1)), to: :just_below(Fraction(2)) }
  expect stretch.image(Line { slope: Fraction(-3), intercept: Fraction(1) })
    == Stretch { from: :just_above(Fraction(-5)), to: :just_above(Fraction(-2)) }
  expect stretch.image(Line.flat(Fraction(4))) == Stretch.point(Fraction(4))
}

test "an image holds the outputs of the stretch, and of no other input" {
  stretch = Stretch.between(cuts()[each(0..8)], cuts()[each(0..8)]) else return
  line = Line { slope: Fraction(each(-2, 2), 3), intercept: Fraction(5) }
  for x in numbers() { expect stretch.image(line).has(line.at(x)) == stretch.has(x) }
}
