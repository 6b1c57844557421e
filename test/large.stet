// Runs the operations on functions of 100,000 pieces, checks some of their values, and prints their
// times. It fails if one is so slow that it can't be taking n log n steps. Then it does the same
// for numbers of thousands of digits, whose cost mustn't grow with the cube of their length.

import big { Integer }
import piecewise { Fraction, Line, NotInvertible, Piece, Piecewise, Stretch, Tier }

const size = 100_000

// Each takes a few seconds at most on a desktop, and would take minutes if it visited every pair of
// pieces, or reduced a long fraction from scratch at every step.
const time_limit = 30s

// A function that rises, with a jump at each of its breakpoints, which are `spacing` apart.
fn staircase(spacing: Fraction) -> Piecewise {
  Piecewise.of_tiers(List.filled_by(size, i => {
    x = spacing.mul(Fraction(i))
    slope = Fraction(1 + i % 5, 6)
    Tier {
      from: if i % 2 == 0 { :just_below(x) } else { :just_above(x) },
      line: Line.through(x, x, slope),
    }
  }))
}

fn timed<T: Owned, E>(name: Str, work: fn() -> T fails E) -> T fails E {
  start = Clock.monotonic()
  answer = work()
  elapsed = Clock.monotonic() - start
  Console.print("{name}: {elapsed.ms()} ms")
  if elapsed > time_limit { panic("{name} took {elapsed}") }
  answer
}

fn value(function: Piecewise, x: Fraction) -> Fraction {
  function.at(x) else panic("no value at {x}")
}

fn refusal_of(function: Piecewise) -> NotInvertible {
  _ = function.inverse() catch refusal { return refusal }
  panic("it wasn't refused")
}

fn try_many_pieces() {
  f = timed("of_tiers", () => staircase(Fraction(7, 3)))
  g = staircase(Fraction(12, 5))
  sum = timed("add", () => f.add(g))
  lower = timed("min", () => f.min(g))
  comparison = timed("compare", () => f.compare(g))
  both = timed("compose", () => f.compose(g))
  back = timed("inverse", () => f.inverse())
  text = timed("print", () => "{f}")
  if timed("parse", () => Piecewise.parse(text)) != f { panic("the text didn't read back") }

  values = timed("at", () => List.filled_by(size, step => value(f, Fraction(7 * step, 3))))

  // Its inverse has to reverse the pieces, which is the worst case for a sort.
  falling = timed("scale", () => f.scale(Fraction(-1)))
  falling_back = timed("inverse of a fall", () => falling.inverse())

  // One more input repeats an output near the far end.
  repeat = Piece { stretch: Stretch.point(Fraction(-1)), line: Line.flat(values[size - 1]) }
  spoiled = Piecewise(f.pieces + [repeat])
  refusal = timed("refused inverse", () => refusal_of(spoiled))
  if refusal.inputs != [repeat.stretch, Stretch.point(Fraction(7 * (size - 1), 3))] {
    panic("wrong refusal: {refusal}")
  }

  for step in 0..size by 997 {
    x = Fraction(7 * step, 3)
    (y, z) = (values[step], value(g, x))
    is_lower = y.compare(z) < 0
    if value(sum, x) != y.add(z) { panic("wrong sum at {x}") }
    if value(lower, x) != (if is_lower { y } else { z }) { panic("wrong minimum at {x}") }
    if comparison.lower.any(stretch => stretch.has(x)) != is_lower {
      panic("wrong comparison at {x}")
    }

    if value(both, x) != value(f, z) { panic("wrong composition at {x}") }
    if value(back, y) != x { panic("wrong inverse at {x}") }
    if value(falling_back, y.neg()) != x { panic("wrong inverse of a fall at {x}") }
  }
}

// Tooth i rises from i to i + 3 on [2i, 2i + 1), and then falls from i + 2 towards i. So each tooth
// sets a record, which is only approached, and the answers have about as many pieces as it does.
fn zigzag() -> Piecewise {
  Piecewise.of_tiers(List.filled_by(size, i => {
    (height, slope) = if i % 2 == 0 { (i / 2, 3) } else { (i / 2 + 2, -2) }
    Tier {
      from: :just_below(Fraction(i)),
      line: Line.through(Fraction(i), Fraction(height), Fraction(slope)),
    }
  })).within(Stretch.less_than(Fraction(size)))
}

fn try_questions() {
  f = zigzag()
  if f.pieces.size != size { panic("the zigzag has {f.pieces.size} pieces") }
  least = timed("least_to_reach", () => f.least_to_reach())
  most = timed("most_within", () => f.most_within())
  lowest = timed("lowest_from_here_on", () => f.lowest_from_here_on())
  highest = timed("highest_so_far", () => f.highest_so_far())
  for i in 1..size / 2 - 1 by 997 {
    (start, peak) = (Fraction(2 * i), Fraction(2 * i + 1))
    if value(least.reached, Fraction(i + 2)) != start.add(Fraction(2, 3)) {
      panic("wrong least to reach in tooth {i}")
    }

    if value(most.reached, Fraction(i)) != start { panic("wrong most within in tooth {i}") }
    if value(lowest.approached, peak) != Fraction(i) { panic("wrong lowest in tooth {i}") }
    if value(highest.approached, peak) != Fraction(i + 3) { panic("wrong highest in tooth {i}") }
  }
}

// Each piece of the first function is followed by a gap, which the staircase fills.
fn try_filling() {
  dashes = Piecewise(List.filled_by(size, i => Piece {
    stretch: Stretch.between(:just_below(Fraction(2 * i)), :just_above(Fraction(2 * i + 1)))
      else never,
    line: Line.flat(Fraction(-1 - i)),
  }))

  stairs = staircase(Fraction(7, 3))
  filled = timed("filled_from", () => dashes.filled_from(stairs))
  for step in 0..4 * size by 997 {
    x = Fraction(step, 2)
    if filled.at(x) != (dashes.at(x) else stairs.at(x)) { panic("wrong filling at {x}") }
  }
}

fn price(cents: Int) -> Text { "{cents / 100}.{(cents % 100).zero_pad(2)}" }

// Every number has two places, and ends in an odd digit.
fn try_prices() {
  text = List
    .filled_by(size, i => {
      (from, to) = (price(250 * i + 25), price(250 * i + 275))
      "[{from}, {to}): {price(1299 - 2 * (i % 400))} x + {price(1000 * i + 495)}"
    })
    .join("; ")
  prices = Piecewise.parse(text)
  if timed("print prices", () => "{prices}") != text { panic("the prices didn't print as typed") }
}

fn day_by_day(day: Piecewise, days: Size) -> Piecewise {
  var total = copy day
  for _ in 1..days { total = day.compose(total) }
  total
}

// A long number, with 6,000 short terms to add to it. This is 26 KB of text.
fn try_many_terms() {
  long = "0.{Integer.from_int(3).pow(30_000)}"
  text = "[0, 1]: {long}" + "+1".repeat(6000)
  sum = timed("parse a formula of many terms", () => Piecewise.parse(text))
  if sum != Piecewise.parse("[0, 1]: {long} + 6000") { panic("wrong sum of many terms") }
}

fn try_daily_interest() {
  // Each day adds interest and takes a fee, which cancel out for a balance of 10,000.
  day = Piecewise.parse("(-inf, inf): 1.0003 x - 3")
  decade = timed("compose ten years of days", () => day_by_day(day, 3650))

  if value(decade, Fraction(10_000)) != Fraction(10_000) { panic("wrong balance") }

  // Its numbers have 14,600 places.
  printed = timed("print ten years of days", () => "{decade}")
  if printed.has('/') or Piecewise.parse(printed) != decade { panic("wrong long decimals") }
}

// The value at x, to four places.
fn about(function: Piecewise, x: Int) -> Text {
  (value(function, Fraction(x)).to_float() else never).to_fixed(4)
}

// Each supplier's numbers are short, but the total's grow to 2,325 digits.
fn try_supply_curves() {
  total = timed("add 1,500 supply curves", () => {
    var sum = Piecewise.parse("[0, inf): 0")
    for i in 1..=1500 {
      price = Piecewise.parse("[0, inf): {Fraction(10_000 + i, 10_000)} x + {i}")
      sum = sum.add(price.inverse().filled_from(Piecewise.parse("[0, {i}): 0")))
    }

    sum
  })

  if total.pieces.size != 1501 or about(total, 2000) != "1770650.5007" { panic("wrong supply") }
}

// The balance is one piece, whose numbers have 14,600 places.
fn try_balance_and_tiers() {
  balance = day_by_day(Piecewise.parse("(-inf, inf): 1.0003 x - 2"), 3650)
  tiers =
    Piecewise.parse(List.filled_by(1000, i => "[{100 * i}, {100 * i + 100}): 3 x - {i}").join(";"))
  found = timed("compare a balance with tiers", () => balance.compare(tiers))
  if "{found.lower} {found.equal} {found.higher}" != "[[0, 100000)] [] []" {
    panic("wrong comparison of a balance")
  }

  lower = timed("min of a balance and tiers", () => balance.min(tiers))
  if lower.pieces.size != 1 or about(lower, 50_000) != "136176.6468" {
    panic("wrong minimum of a balance")
  }

  if timed("max of a balance and tiers", () => balance.max(tiers)) != tiers {
    panic("wrong maximum of a balance")
  }

  sum = timed("add a balance and tiers", () => balance.add(tiers))
  if sum.pieces.size != 1000 or about(sum, 50_000) != "285676.6468" {
    panic("wrong sum of a balance")
  }

  // Here each breakpoint of the answer is a new long number, which has to be put in lowest terms.
  quarter = tiers.within(Stretch.less_than(Fraction(25_000)))
  both = timed("feed a balance into 250 tiers", () => quarter.compose(balance))
  x = Fraction(10_000)
  if both.pieces.size != 250 or value(both, x) != value(tiers, value(balance, x)) {
    panic("wrong tier for a balance")
  }
}

// As README.md shows it.
fn by_doubling(day: Piecewise, days: Size) -> Piecewise {
  var total = Piecewise.straight(Line.proportional(Fraction(1))), span = copy day, left = days
  while left > 0 {
    if left % 2 == 1 { total = span.compose(total) }
    left /= 2
    if left > 0 { span = span.compose(span) }
  }

  total
}

// Each day adds a piece, and every piece's ends and line are long.
fn try_tiered_rate() {
  day = Piecewise.parse("[0, 10000]: 1.0001 x; (10000, inf): 1.0002 x - 1")
  total = timed("compose two years of a tiered rate", () => day_by_day(day, 730))
  if (total.pieces.size, about(total, 9500), about(total, 20_000))
      != (731, "10221.7984", "22357.6894") {
    panic("wrong tiered balance")
  }

  if timed("double up to two years", () => by_doubling(day, 730)) != total {
    panic("doubling gave another function")
  }
}

fn main() {
  try_many_pieces()
  try_questions()
  try_filling()
  try_prices()
  try_many_terms()
  try_daily_interest()
  try_supply_curves()
  try_tiered_rate()
  try_balance_and_tiers()
}
