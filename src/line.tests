// Every combination of these is a line that falls, is flat or rises.
fn some_line() -> Line {
  Line { slope: Fraction(each(-3, 0, 1), 2), intercept: Fraction(each(-1, 0, 5), 3) }
}

test "a line gives slope * x + intercept" {
  line = Line { slope: Fraction(2, 3), intercept: Fraction(-1) }
  expect line.at(Fraction(9, 4)) == Fraction(1, 2)
  expect Line.through(Fraction(9, 4), Fraction(1, 2), Fraction(2, 3)) == line
  expect Line.flat(Fraction(7)).at(Fraction(-5)) == Fraction(7)
}

test "lines add and compose as their values do" {
  (a, b, x) = (some_line(), some_line(), Fraction(each(-7, 4), 5))
  expect a.add(b).at(x) == a.at(x).add(b.at(x))
  expect a.compose(b).at(x) == a.at(b.at(x))
}

test "a line has an inverse unless it's flat" {
  line = some_line()
  identity = Line { slope: Fraction(1), intercept: Fraction(0) }
  match line.inverse() {
    some(back) => expect back.compose(line) == identity and line.compose(back) == identity
    none => expect line.slope == Fraction(0)
  }
}
