// What the text of a function means, in the numbers of mathematics. The parsers claim to agree with
// this, so it calls none of their code. Nothing here is ever compiled.

import big
import ./rational { Rational, of }

// The number that text such as "5", "-2/3" or "0.075" stands for, or none if it isn't one.
pub spec fn number(text: [u8]) -> Rational? {
  match text.first() {
    some('-') => (try unsigned_number(text[1..])).negated()
    some('+') => unsigned_number(text[1..])
    else => unsigned_number(text)
  }
}

pub spec fn unsigned_number(text: [u8]) -> Rational? {
  opaque

  if text.cut('/') is (top, some(bottom)) {
    if top.size == 0 or not are_digits(top) or not are_digits(bottom) { return none }
    return if digits_value(bottom) > 0 { of(digits_value(top), digits_value(bottom)) } else { none }
  }

  // One side of the point may be empty, as in ".5". Every place counts, however many there are.
  (units, after_point) = text.cut('.')
  places = after_point else []
  if units.size + places.size == 0 or not are_digits(units) or not are_digits(places) {
    return none
  }

  of(digits_value(units), 1).plus(of(digits_value(places), big.power(10, places.size)))
}

pub spec fn are_digits(text: [u8]) -> Bool {
  every c in text { '0' <= c <= '9' }
}

pub spec fn digits_value(digits: [u8]) -> Int { value_of_digits(digits, 10) }

// Leaving out the point multiplies a decimal by 10 for each of its places.
pub proof fn without_point(units: [u8], places: [u8]) {
  decreases places.size
  claim digits_value(units + places)
    == digits_value(units) * big.power(10, places.size) + digits_value(places)

  if places.size > 0 { without_point(units, places[..places.size - 1]) }
}
