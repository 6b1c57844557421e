// Stretches of the number line, and the cuts that they run between.

must not panic

import ./fraction { Fraction }
import ./laws
import ./line { Line }
import ./notation
import ./rational { Rational, whole }
import ./reading_back { has_no_separator, is_trimmed }

// A place where the number line can be cut in two. A cut is never on a number, so it always says
// which side owns one: `:just_below(x)` gives x to the right, and `:just_above(x)` to the left.
pub type Cut = minus_infinity | just_below(Fraction) | just_above(Fraction) | plus_infinity

// Whether x is on the right of this cut, for use in claims.
pub spec fn Cut.is_left_of(self, x: Rational) -> Bool {
  opaque

  match self {
    :minus_infinity => true
    :just_below(at) => not x.is_less(at.value())
    :just_above(at) => at.value().is_less(x)
    :plus_infinity => false
  }
}

// Whether this cut is further left than the other, for use in claims.
pub spec fn Cut.precedes(self, other: Cut) -> Bool {
  opaque

  match self {
    :minus_infinity => other is not :minus_infinity
    :just_below(at) => not other.is_left_of(at.value())
    :just_above(at) => match other {
      :minus_infinity => false
      :just_below(later) | :just_above(later) => at.value().is_less(later.value())
      :plus_infinity => true
    }
    :plus_infinity => false
  }
}

// The number that this cut is next to, or none for an infinity.
pub fn Cut.number(self) -> read Fraction? {
  match self {
    :just_below(at) | :just_above(at) => at
    :minus_infinity | :plus_infinity => none
  }
}

// Whether x is on the right of this cut.
pub fn Cut.is_below(self, x: Fraction) -> Bool {
  claim result == @is_left_of(x.value())

  match self {
    :minus_infinity => true
    :just_below(at) => at.compare(x) <= 0
    :just_above(at) => at.compare(x) < 0
    :plus_infinity => false
  }
}

// Whether this cut is further left than the other.
pub fn Cut.is_before(self, other: Cut) -> Bool {
  claim result == @precedes(other)

  match self {
    :minus_infinity => other is not :minus_infinity
    :just_below(at) => not other.is_below(at)
    :just_above(at) => match other {
      :minus_infinity => false
      :just_below(later) | :just_above(later) => at.compare(later) < 0
      :plus_infinity => true
    }
    :plus_infinity => false
  }
}

// Where a line that isn't flat takes this cut. One that falls swaps the cut's two sides.
fn Cut.image(self, line: Line) -> Cut {
  proved require not line.is_flat()
  claim every x: Rational {
    result.is_left_of(line.value_at(x)) == (@is_left_of(x) == line.rises())
  }

  rises = line.slope.sign() > 0
  match self {
    :minus_infinity => if rises { :minus_infinity } else { :plus_infinity }
    :just_below(at) => if rises { :just_below(line.at(at)) } else { :just_above(line.at(at)) }
    :just_above(at) => if rises { :just_above(line.at(at)) } else { :just_below(line.at(at)) }
    :plus_infinity => if rises { :plus_infinity } else { :minus_infinity }
  }
}

// All the numbers between two cuts. There's always at least one.
pub type Stretch { pub readonly from: Cut, pub readonly to: Cut }
  claim @from.precedes(@to)

Stretch is Equal

// Whether x is in this stretch, for use in claims.
pub spec fn Stretch.holds(self, x: Rational) -> Bool {
  @from.is_left_of(x) and not @to.is_left_of(x)
}

// Whether this stretch holds only one number, for use in claims.
pub spec fn Stretch.is_point(self) -> Bool { @from is :just_below(x) and @to == :just_above(x) }

// Returns the stretch between two cuts, or none if no number is above `from` and below `to`.
pub fn Stretch.between(take from: Cut, take to: Cut) -> Stretch? {
  claim (result is not none) == from.precedes(to)
  claim if result is some(made) { made.from == from and made.to == to }

  if from.is_before(to) { Stretch { from, to } } else { none }
}

// The whole number line.
pub fn Stretch.everywhere() -> Stretch {
  claim every y: Rational { result.holds(y) }

  Stretch { from: :minus_infinity, to: :plus_infinity }
}

// The numbers below x.
pub fn Stretch.less_than(take x: Fraction) -> Stretch {
  claim every y: Rational { result.holds(y) == y.is_less(x.value()) }

  Stretch { from: :minus_infinity, to: :just_below(x) }
}

// The numbers up to x, and x itself.
pub fn Stretch.at_most(take x: Fraction) -> Stretch {
  claim every y: Rational { result.holds(y) == (not x.value().is_less(y)) }

  Stretch { from: :minus_infinity, to: :just_above(x) }
}

// x, and the numbers above it.
pub fn Stretch.at_least(take x: Fraction) -> Stretch {
  claim every y: Rational { result.holds(y) == (not y.is_less(x.value())) }

  Stretch { from: :just_below(x), to: :plus_infinity }
}

// The numbers above x.
pub fn Stretch.more_than(take x: Fraction) -> Stretch {
  claim every y: Rational { result.holds(y) == x.value().is_less(y) }

  Stretch { from: :just_above(x), to: :plus_infinity }
}

// The stretch that holds only x.
pub fn Stretch.point(x: Fraction) -> Stretch {
  claim every y: Rational { result.holds(y) == (y == x.value()) }

  Stretch { from: :just_below(x), to: :just_above(x) }
}

pub fn Stretch.has(self, x: Fraction) -> Bool {
  claim result == @holds(x.value())

  @from.is_below(x) and not @to.is_below(x)
}

// Returns the one number in this stretch, or none if it holds more than one.
pub fn Stretch.only_number(self) -> read Fraction? {
  claim (result is not none) == @is_point()
  claim if result is some(x) { @from == :just_below(x) }

  if @from is :just_below(low) and @to is :just_above(high) and low == high { low } else { none }
}

// Returns the numbers that are in both stretches, or none if there are none.
pub fn Stretch.intersection(self, other: Stretch) -> Stretch? {
  claim (result is not none) == (@from.precedes(other.to) and other.from.precedes(@to))
  claim every x: Rational {
    (result is some(both) and both.holds(x)) == (@holds(x) and other.holds(x))
  }

  claim if result is some(both) {
    both.from == (if @from.precedes(other.from) { other.from } else { @from })
      and both.to == if other.to.precedes(@to) { other.to } else { @to }
  }

  from = if @from.is_before(other.from) { other.from } else { @from }
  to = if other.to.is_before(@to) { other.to } else { @to }
  Stretch.between(from, to)
}

// The values that a line gives on this stretch.
pub fn Stretch.image(self, line: Line) -> Stretch {
  claim if line.is_flat() {
    every y: Rational { result.holds(y) == (y == line.intercept.value()) }
  } else {
    every x: Rational { result.holds(line.value_at(x)) == @holds(x) }
  }

  claim if not line.is_flat() {
    every x: Rational {
      result.from.is_left_of(line.value_at(x))
        == if line.rises() { @from.is_left_of(x) } else { not @to.is_left_of(x) }
    }
  }

  if line.slope.sign() == 0 { return Stretch.point(line.intercept) }
  (from, to) = (@from.image(line), @to.image(line))
  prove from.is_left_of(line.value_at(@member())) == line.rises()
  if line.slope.sign() > 0 { Stretch { from, to } } else { Stretch { from: to, to: from } }
}

// It prints as an interval, such as "[0, 2.5)" or "(7, inf)". A square bracket includes its end.
pub Stretch is Shown {
  fn text(self) -> Text {
    claim every x: Rational { notation.interval_holds(result, x) == some(@holds(x)) }
    claim is_trimmed(result) and has_no_separator(result)

    opening = if @from is :just_below(_) { "[" } else { "(" }
    closing = if @to is :just_above(_) { "]" } else { ")" }
    (low, high) = (end_text(@from), end_text(@to))
    text = "{opening}{low}, {high}{closing}"
    prove every x: Rational { notation.interval_holds(text, x) == some(@holds(x)) } by {
      reading_back.interval_reads_back(text, opening[0], low, high, closing[0], x)
    }

    text
  }
}

fn end_text(cut: Cut) -> Text {
  claim is_trimmed(result) and has_no_separator(result) and not result.bytes.has(',')
  claim every x: Rational {
    notation.side_of(result, x) is some(side)
      and cut.is_left_of(x) == (side > 0 or (side == 0 and cut is :just_below(_)))
      and (side != 0 or cut is :just_below(_) | :just_above(_))
  }

  proof if cut is :just_below(at) | :just_above(at) { reading_back.number_reads_back(at.value()) }
  match cut {
    :minus_infinity => "-inf"
    :just_below(x) | :just_above(x) => "{x}"
    :plus_infinity => "inf"
  }
}

// Reads an interval such as "[0, 2.5)" or "(-inf, 7]". Returns none for anything else, and for an
// interval that holds no numbers.
pub fn Stretch.parse(text: Str) -> Stretch? {
  claim every x: Rational {
    match result {
      some(stretch) => notation.interval_holds(text, x) == some(stretch.holds(x))
      none => notation.interval_holds(text, x) != some(true)
    }
  }

  (start, some(end)) = text.trim().cut(',') else return none
  from = if start.strip_prefix("[") is some(number) {
    try parse_cut(number, is_below: true)
  } else {
    try parse_cut(try start.strip_prefix("("), is_below: false)
  }

  to = if end.strip_suffix("]") is some(number) {
    try parse_cut(number, is_below: false)
  } else {
    try parse_cut(try end.strip_suffix(")"), is_below: true)
  }

  Stretch.between(from, to)
}

fn parse_cut(text: Str, is_below: Bool) -> Cut? {
  claim every x: Rational {
    match notation.side_of(text.trim(), x) {
      some(side) =>
        result is some(cut) and cut.is_left_of(x) == (side > 0 or (side == 0 and is_below))
      none => result is none
    }
  }

  match text.trim() {
    "-inf" => :minus_infinity
    "inf" | "+inf" => :plus_infinity
    number if is_below => :just_below(try Fraction.parse(number))
    number => :just_above(try Fraction.parse(number))
  }
}

// Whether x is in one of the stretches.
pub spec fn covers(stretches: [Stretch], x: Rational) -> Bool {
  any stretch in stretches { stretch.holds(x) }
}

// The stretches go from left to right, with at least one number between each and the next.
pub spec fn are_separate(stretches: [Stretch]) -> Bool {
  every i in 1..stretches.size { stretches[i - 1].to.precedes(stretches[i].from) }
}

// A number that's in this stretch, for use in claims.
pub spec fn Stretch.member(self) -> Rational {
  claim @holds(result)

  number_between(@from, @to)
}

// A number between two cuts, which proofs use to show that two functions differ somewhere.
pub spec fn number_between(from: Cut, to: Cut) -> Rational {
  opaque

  claim if from.precedes(to) { from.is_left_of(result) and not to.is_left_of(result) }

  match (from, to) {
    (:just_below(low) | :just_above(low), :just_below(high) | :just_above(high)) =>
      laws.mediant(low.value(), high.value())
    (:just_below(low) | :just_above(low), _) => laws.one_above(low.value())
    (_, :just_below(high) | :just_above(high)) => laws.one_below(high.value())
    else => whole(0)
  }
}

// A second number between two cuts that hold more than one.
pub spec fn another_number_between(from: Cut, to: Cut) -> Rational {
  opaque

  require from.precedes(to), not (from is :just_below(x) and to == :just_above(x))
  claim from.is_left_of(result) and not to.is_left_of(result) and result != number_between(from, to)

  proof { unfold number_between(from, to) }

  match to {
    :just_below(high) | :just_above(high) => laws.mediant(number_between(from, to), high.value())
    else => laws.one_above(number_between(from, to))
  }
}

pub proof fn Stretch.starts_inside(self, outer: Stretch) {
  require every x: Rational {
    if @holds(x) { outer.holds(x) }
  }

  claim not @from.precedes(outer.from)

  x = number_between(@from, if @to.precedes(outer.from) { @to } else { outer.from })
  prove if @holds(x) { outer.holds(x) }
}

proof fn Stretch.ends_inside(self, outer: Stretch) {
  require every x: Rational {
    if @holds(x) { outer.holds(x) }
  }

  claim not outer.to.precedes(@to)

  x = number_between(if outer.to.precedes(@from) { @from } else { outer.to }, @to)
  prove if @holds(x) { outer.holds(x) }
}

// Two stretches that hold the same numbers are `==`.
pub proof fn Stretch.equals_by_members(self, other: Stretch) {
  require every x: Rational { @holds(x) == other.holds(x) }
  claim self == other

  @starts_inside(other)
  other.starts_inside(self)
  @ends_inside(other)
  other.ends_inside(self)
}

proof fn cuts_are_ordered(a: Cut, b: Cut) {
  about a.precedes(b)
  claim a.precedes(b) == (a != b and not b.precedes(a))
}

proof fn cut_order_is_transitive(a: Cut, b: Cut, c: Cut) {
  about a.precedes(b), b.precedes(c)
  claim if a.precedes(b) and b.precedes(c) { a.precedes(c) }
}

proof fn cuts_sort_numbers(a: Cut, b: Cut, x: Rational) {
  about a.is_left_of(x), b.is_left_of(x)
  claim if a.is_left_of(x) and not b.is_left_of(x) { a.precedes(b) }
}
