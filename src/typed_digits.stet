// The proof that a decimal prints with the digits that were typed. Nothing here is ever compiled.

import big { power }
import ./decimals
import ./lowest_terms
import ./notation { are_digits, digits_value }
import ./rational { Rational, of }
import ./reading_back { number_text }

// A decimal as people write it. This only moves characters, so it shares no arithmetic with
// printing.
pub spec fn without_needless_zeros(typed: [u8]) -> [u8] {
  unsigned = if typed.first() is some('-' | '+') { typed[1..] } else { typed }
  (units, after_point) = unsigned.cut('.')
  text = joined(units, after_point else [])
  if typed.first() == some('-') and text != "0" { "-" + text } else { text }
}

spec fn joined(units: [u8], places: [u8]) -> [u8] {
  opaque

  (start, end) = (units.trim_start_chars("0"), places.trim_end_chars("0"))
  (if start.size == 0 { "0" } else { start }) + if end.size == 0 { "" } else { "." + end }
}

pub proof fn prints_as_typed(typed: [u8], n: Rational) {
  require notation.number(typed) == some(n), not typed.has('/')
  claim number_text(n) == without_needless_zeros(typed)

  unsigned = if typed.first() is some('-' | '+') { typed[1..] } else { typed }
  size = if typed.first() == some('-') { n.negated() } else { n }
  prove notation.unsigned_number(unsigned) == some(size)
  prove not unsigned.has('/')
  (units, after_point) = unsigned.cut('.')
  places = after_point else []
  unsigned_prints_as_typed(units, places, size)
  reading_back.sign_and_size(n)
  prove (number_text(size) == "0") == (size.top == 0)
}

proof fn unsigned_prints_as_typed(units: [u8], places: [u8], n: Rational) {
  require are_digits(units), are_digits(places)
  require n == of(digits_value(units), 1).plus(of(digits_value(places), power(10, places.size)))
  claim n.top >= 0 and number_text(n) == joined(units, places)

  (whole, count, scale) = (digits_value(units), digits_value(places), power(10, places.size))
  decimals.below_one(places)
  rational.of_plus(whole, 1, count, scale)
  rest = splitting(whole, count, scale, n)
  decimals.ending_within(n.bottom, places.size)
  end = places.trim_end_chars("0")
  decimals.dropping_zeros(places, end.size, rest, n.bottom)
  decimals.places_are_unique(end, rest, n.bottom)
  decimals.division_step(end, rest, n.bottom)
  leading_zeros(units)
}

// What's left of the numerator once the units are taken out.
spec fn splitting(whole: Int, count: Int, scale: Int, n: Rational) -> Int {
  opaque

  require whole >= 0, 0 <= count < scale, n == of(whole * scale + count, scale)
  claim n.top >= 0 and n.top / n.bottom == whole and n.top % n.bottom == result
  claim count * n.bottom == result * scale and scale % n.bottom == 0

  common = lowest_terms.canceled(whole * scale + count, scale)
  rest = n.top - whole * n.bottom
  prove rest * common == count and n.bottom * common == scale
  prove 0 <= rest < n.bottom
  rest
}

proof fn leading_zeros(units: [u8]) {
  require are_digits(units)

  spec start = units.trim_start_chars("0")
  claim decimal(digits_value(units)) == if start.size == 0 { "0" } else { start }

  zeros = units[..units.size - start.size]
  decimals.only_zeros(zeros)
  notation.without_point(zeros, start)
  one_decimal(start)
}
