import /tests/long_numbers { power }

// A fraction of about 400 bits. It's near a whole number, times a power of 2.
type Long { whole: i8, exponent: i8 }

fn Long.fraction(self) -> Fraction {
  sliver = power(2, 400).mul(power(3, -255))
  Fraction(@whole).add(sliver).mul(power(2, @exponent))
}

test "long lines meet only if there's no gap at all" (
  first: Long,
  second: Long,
  at: Long,
  y: Long,
) {
  (x, gap) = (at.fraction(), Fraction(each(-1, 0, 1)).mul(power(2, each(0, -62, -500))))
  a = Line.through(x, y.fraction(), first.fraction())
  b = Line.through(x, y.fraction().add(gap), second.fraction())
  expect meet_at(a, b, x) == (gap == Fraction(0))
}

test "a rough image holds the exact one" (slope: Long, intercept: Long, a: Long, b: Long) {
  line = Line { slope: slope.fraction(), intercept: intercept.fraction() }
  from: Cut = if each(false, true) { :minus_infinity } else { :just_below(a.fraction()) }
  to: Cut = if each(false, true) { :plus_infinity } else { :just_above(b.fraction()) }
  inputs = Stretch.between(from, to) else return
  exact = inputs.image(line)
  expect rough_image(inputs, line) is some(around) and around.intersection(exact) == exact
}
