// What the text of a function means, in the numbers of mathematics. The parsers claim to agree with
// this, so it calls none of their code. Nothing here is ever compiled.

import big
import ./rational { Rational, of, whole }

// The number that text such as "5", "-2/3" or "0.075" stands for, or none if it isn't one.
pub spec fn number(text: [u8]) -> Rational? {
  opaque

  match text.first() {
    some('-') => (try unsigned_number(text[1..])).negated()
    some('+') => unsigned_number(text[1..])
    else => unsigned_number(text)
  }
}

pub spec fn unsigned_number(text: [u8]) -> Rational? {
  opaque

  if text.cut('/') is (top, some(bottom)) {
    if top.size == 0 or not are_digits(top) or not are_digits(bottom) { return none }
    return if digits_value(bottom) > 0 { of(digits_value(top), digits_value(bottom)) } else { none }
  }

  // One side of the point may be empty, as in ".5". Every place counts, however many there are.
  (units, after_point) = text.cut('.')
  places = after_point else []
  if units.size + places.size == 0 or not are_digits(units) or not are_digits(places) {
    return none
  }

  of(digits_value(units), 1).plus(of(digits_value(places), big.power(10, places.size)))
}

pub spec fn are_digits(text: [u8]) -> Bool {
  every c in text { '0' <= c <= '9' }
}

pub spec fn digits_value(digits: [u8]) -> Int { value_of_digits(digits, 10) }

// Leaving out the point multiplies a decimal by 10 for each of its places.
pub proof fn without_point(units: [u8], places: [u8]) {
  decreases places.size
  claim digits_value(units + places)
    == digits_value(units) * big.power(10, places.size) + digits_value(places)

  if places.size > 0 { without_point(units, places[..places.size - 1]) }
}

// What a formula such as "2/3 x - 1" gives for x, or none if it isn't a formula.
pub spec fn formula_at(text: [u8], x: Rational) -> Rational? { sum_at(text.trim(), x) }

// Each sign starts a new term, unless it comes first.
pub spec fn sum_at(terms: [u8], x: Rational) -> Rational? {
  opaque

  decreases terms.size

  start = last_term_start(terms)
  if start == 0 { return term_at(terms, x) }
  (try sum_at(terms[..start], x)).plus(try term_at(terms[start..], x))
}

// Where the last sign is, or 0 if there's none.
pub spec fn last_term_start(terms: [u8]) -> Int {
  claim result == 0 or (0 < result < terms.size and terms[result] is '+' | '-')
  claim every i in result + 1..terms.size { terms[i] is not '+' | '-' }

  if terms.size <= 1 { return 0 }
  last = terms.size - 1
  if terms[last] is '+' | '-' { last } else { last_term_start(terms[..last]) }
}

// What one term gives for x. A space may follow its sign.
pub spec fn term_at(term: [u8], x: Rational) -> Rational? {
  opaque

  match term.first() {
    some('-') => (try unsigned_term_at(term[1..].trim(), x)).negated()
    some('+') => unsigned_term_at(term[1..].trim(), x)
    else => unsigned_term_at(term.trim(), x)
  }
}

// A term is like "5", "x", "5 x" or "5 * x".
pub spec fn unsigned_term_at(term: [u8], x: Rational) -> Rational? {
  opaque

  if term.last() != some('x') { return number(term) }
  if term.size == 1 { return x }
  factor = term[..term.size - 1].trim()
  (try number(
    if factor.last() == some('*') { factor[..factor.size - 1].trim() } else { factor }
  )).times(x)
}

// The sum of the terms that end by this position, which is 0 if there are none.
pub spec fn sum_before(terms: [u8], end: Int, x: Rational) -> Rational? {
  if 0 < end <= terms.size { sum_at(terms[..end], x) } else { whole(0) }
}

// A sum is its earlier terms plus its last, even if that's its only one.
pub proof fn last_term(terms: [u8]) {
  spec start = last_term_start(terms)
  claim every x: Rational {
    sum_at(terms, x)
      == if (sum_before(terms, start, x), term_at(terms[start..], x)) is (some(a), some(b)) {
        some(a.plus(b))
      } else {
        none
      }
  }
}

// If the terms before a sign can't be read, nor can the formula.
pub proof fn bad_start_spoils_all(terms: [u8], at: Int) {
  require 0 < at < terms.size, terms[at] is '+' | '-'
  decreases terms.size
  claim every x: Rational {
    if sum_at(terms[..at], x) is none { sum_at(terms, x) is none }
  }

  start = last_term_start(terms)
  if at < start { bad_start_spoils_all(terms[..start], at) }
}

// Whether an interval such as "[0, 2.5)" holds x, or none if the text isn't an interval.
pub spec fn interval_holds(text: [u8], x: Rational) -> Bool? {
  opaque

  (start, some(end)) = text.trim().cut(',') else return none
  (some(opening), some(closing)) = (start.first(), end.last()) else return none
  if opening is not '[' | '(' or closing is not ']' | ')' { return none }
  from_low = try side_of(start[1..].trim(), x)
  from_high = try side_of(end[..end.size - 1].trim(), x)

  // A square bracket owns its end.
  (from_low > 0 or (from_low == 0 and opening == '['))
    and (from_high < 0 or (from_high == 0 and closing == ']'))
}

// -1, 0 or 1, as x is below, at or above this end of an interval.
pub spec fn side_of(end: [u8], x: Rational) -> Int? {
  opaque

  if end == "-inf" { return 1 }
  if end == "inf" or end == "+inf" { return -1 }
  at = try number(end)
  if x.is_less(at) { -1 } else if x == at { 0 } else { 1 }
}

// Whether the text is an interval that holds some number, a colon and a formula.
pub spec fn is_piece(text: [u8]) -> Bool {
  opaque

  (interval, some(formula)) = text.cut(':') else return false
  (any x: Rational { interval_holds(interval, x) == some(true) })
    and every x: Rational { formula_at(formula, x) is not none }
}

// What a piece such as "[0, 5): 2 x + 1" gives for x, or none if it doesn't hold x.
pub spec fn piece_at(text: [u8], x: Rational) -> Rational? {
  opaque

  (interval, some(formula)) = text.cut(':') else return none
  if try interval_holds(interval, x) { formula_at(formula, x) } else { none }
}

// The text of each piece of a function.
pub spec fn entries(text: [u8]) -> [[u8]] {
  text.parts('\n').flat_map(line => line.parts(';')).filter(entry => not is_blank(entry))
}

// Each entry is a piece, and no input is in two of them.
pub spec fn is_function(text: [u8]) -> Bool {
  pieces = entries(text)
  (every piece in pieces { is_piece(piece) }) and every j in 0..pieces.size {
    every i in 0..j {
      every x: Rational {
        piece_at(pieces[i], x) is none or piece_at(pieces[j], x) is none
      }
    }
  }
}

pub spec fn is_blank(text: [u8]) -> Bool {
  every c in utf8_chars(text) { is_blank_char(c) }
}
