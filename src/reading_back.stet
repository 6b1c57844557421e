// The proof that printed text means what it was printed from. Nothing here is ever compiled.

import big
import ./decimals
import ./laws
import ./notation {
  entries, is_blank, is_piece, piece_at, formula_at, interval_holds, last_term_start, number,
  side_of, sum_at, term_at, unsigned_term_at,
}
import ./rational { Rational, whole }

// How a number is printed.
pub spec fn number_text(n: Rational) -> [u8] {
  opaque

  claim result.size > 0 and '0' <= result[result.size - 1] <= '9'
  claim every c in result { c is '0'..='9' | '.' | '/' | '-' }
  claim every i in 0..result.size { (result[i] == '-') == (i == 0 and n.top < 0) }

  if n.bottom == 1 {
    signed_decimal(n.top)
  } else if decimals.ends(n.bottom) {
    proof has_remainder(n)
    decimals.text(n.top, n.bottom)
  } else {
    signed_decimal(n.top) + "/" + decimal(n.bottom)
  }
}

proof fn has_remainder(n: Rational) { claim n.bottom == 1 or max(n.top, -n.top) % n.bottom > 0 }

pub proof fn number_reads_back(n: Rational) {
  claim number(number_text(n)) == some(n)

  if n.bottom > 1 and decimals.ends(n.bottom) {
    size = size_of(n)
    decimal_reads_back(size)
    text = decimals.text(size.top, size.bottom)
    prove number_text(n) == if n.top < 0 { "-" + text } else { text }
    prove ("-" + text)[1..] == text
  } else {
    decimal_back(max(n.top, -n.top))
    decimal_back(n.bottom)
  }
}

proof fn decimal_reads_back(n: Rational) {
  require n.top >= 0, decimals.ends(n.bottom)
  claim notation.unsigned_number(decimals.text(n.top, n.bottom)) == some(n)

  (units, places) = (n.top / n.bottom, decimals.places_text(n.top % n.bottom, n.bottom))
  (count, scale) = (notation.digits_value(places), big.power(10, places.size))
  text = decimals.text(n.top, n.bottom)
  prove not text.has('/')
  prove text.cut('.') == (decimal(units), some(places))
  decimal_back(units)
  rational.of_plus(units, 1, count, scale)
  rational.of_equal(units * scale + count, scale, n.top, n.bottom)
  rational.of_parts(n)
}

// The text has none of the characters that end a stretch or a piece.
pub spec fn has_no_separator(text: [u8]) -> Bool {
  every c in text { c is not ':' | ';' | '\n' }
}

// The text starts and ends with a visible ASCII character.
pub spec fn is_trimmed(text: [u8]) -> Bool {
  text.size > 0 and '!' <= text[0] <= '~' and '!' <= text[text.size - 1] <= '~'
}

proof fn trimming(text: [u8]) {
  require is_trimmed(text)
  claim text.trim() == text
  claim (" " + text).trim() == text
  claim (text + " ").trim() == text
}

pub proof fn interval_reads_back(
  text: [u8],
  opening: u8,
  low: [u8],
  high: [u8],
  closing: u8,
  x: Rational,
) {
  require opening is '[' | '(',
    closing is ']' | ')',
    is_trimmed(low),
    is_trimmed(high),
    not low.has(',')
  require text == [opening] + low + ", " + high + [closing]
  claim if (side_of(low, x), side_of(high, x)) is (some(from_low), some(from_high)) {
    interval_holds(text, x) == some(
      (from_low > 0 or (from_low == 0 and opening == '['))
        and (from_high < 0 or (from_high == 0 and closing == ']'))
    )
  }

  trimming(text)
  trimming(low)
  trimming(high)
  (start, end) = ([opening] + low, " " + high + [closing])
  prove text.cut(',') == (start, some(end))
}

// The text is one term, which gives this value for x whether or not a space follows it.
spec fn is_term(text: [u8], x: Rational, value: Rational) -> Bool {
  is_trimmed(text)
    and (every i in 1..text.size { text[i] is not '+' | '-' })
    and term_at(text, x) == some(value)
    and term_at(text + " ", x) == some(value)
}

// A term that has no sign can be given any.
proof fn signs_read_back(body: [u8], x: Rational, value: Rational) {
  require is_trimmed(body), every c in body { c is not '+' | '-' }
  require unsigned_term_at(body, x) == some(value)
  claim is_term(body, x, value) and is_term("-" + body, x, value.negated())
  claim term_at("+ " + body, x) == some(value) and term_at("- " + body, x) == some(value.negated())

  trimming(body)
  prove ("-" + body)[1..] == body and ("-" + body + " ")[1..] == body + " "
}

pub spec fn size_of(n: Rational) -> Rational {
  if n.top < 0 { n.negated() } else { n }
}

pub proof fn sign_and_size(n: Rational) {
  claim number_text(n)
    == if n.top < 0 { "-" + number_text(size_of(n)) } else { number_text(size_of(n)) }
}

proof fn constant_reads_back(n: Rational, x: Rational) {
  claim is_term(number_text(n), x, n)

  sign_and_size(n)
  number_reads_back(size_of(n))
  signs_read_back(number_text(size_of(n)), x, size_of(n))
}

// How a multiple of x is printed.
pub spec fn multiple_text(slope: Rational) -> [u8] {
  if slope == whole(1) {
    "x"
  } else if slope == whole(-1) {
    "-x"
  } else {
    number_text(slope) + " x"
  }
}

proof fn multiple_reads_back(slope: Rational, x: Rational) {
  claim is_term(multiple_text(slope), x, slope.times(x))

  size = size_of(slope)
  laws.identities(x)
  signs_read_back("x", x, x)
  sign_and_size(slope)
  number_reads_back(size)
  trimming(number_text(size))
  body = number_text(size) + " x"
  signs_read_back(body, x, size.times(x))
  laws.times_associates(whole(-1), size, x)
  laws.identities(size)
  laws.identities(size.times(x))
}

proof fn one_term_reads_back(term: [u8], x: Rational, value: Rational) {
  require is_term(term, x, value)
  claim formula_at(term, x) == some(value)
}

proof fn two_terms_read_back(
  text: [u8],
  first: [u8],
  x: Rational,
  value: Rational,
  constant: Rational,
) {
  require is_term(first, x, value)
  require text
    == first + (if constant.top < 0 { " - " } else { " + " }) + number_text(size_of(constant))
  claim formula_at(text, x) == some(value.plus(constant))

  size = size_of(constant)
  number_reads_back(size)
  signs_read_back(number_text(size), x, size)
  trimming(text)
  start = first.size + 1
  prove text[start] is '+' | '-'
  prove text[..start] == first + " "
  prove text[start..] == (if constant.top < 0 { "- " } else { "+ " }) + number_text(size)
  prove sum_at(first + " ", x) == some(value)
}

// How a line is printed.
pub spec fn formula_text(slope: Rational, intercept: Rational) -> [u8] {
  opaque

  claim is_trimmed(result) and has_no_separator(result)

  if slope.top == 0 { return number_text(intercept) }
  if intercept.top == 0 { return multiple_text(slope) }
  multiple_text(slope)
    + (if intercept.top < 0 { " - " } else { " + " })
    + number_text(size_of(intercept))
}

pub proof fn formula_reads_back(slope: Rational, intercept: Rational, x: Rational) {
  claim formula_at(formula_text(slope, intercept), x) == some(slope.times(x).plus(intercept))

  multiple_reads_back(slope, x)
  if slope.top == 0 {
    laws.identities(x)
    laws.identities(intercept)

    // The prover can do without this, but then it needs a longer search.
    constant_reads_back(intercept, x)
    one_term_reads_back(number_text(intercept), x, intercept)
  } else if intercept.top == 0 {
    laws.identities(slope.times(x))
    one_term_reads_back(multiple_text(slope), x, slope.times(x))
  } else {
    two_terms_read_back(
      formula_text(slope, intercept),
      multiple_text(slope),
      x,
      slope.times(x),
      intercept,
    )
  }
}

// A piece's text is cut at its colon, and a space before it changes nothing.
pub proof fn piece_reads_back(text: [u8], interval: [u8], formula: [u8]) {
  require is_trimmed(interval), has_no_separator(interval), is_trimmed(formula)
  require text == interval + ": " + formula or text == " " + interval + ": " + formula
  claim text.cut(':') is (before, some(after)) and every x: Rational {
    interval_holds(before, x) == interval_holds(interval, x)
      and formula_at(after, x) == formula_at(formula, x)
  }

  trimming(interval)
  trimming(formula)
  before = if text == interval + ": " + formula { interval } else { " " + interval }
  prove text.cut(':') == (before, some(" " + formula))
}

// The text can stand between two semicolons.
pub spec fn is_entry(text: [u8]) -> Bool {
  is_trimmed(text) and not text.has(';') and not text.has('\n')
}

// Joined texts are read as they were, but for the space after each semicolon.
pub proof fn entries_read_back(texts: [Text], joined: [u8]) {
  require every text in texts { is_entry(text) }
  require joined == texts.join("; ")
  claim are_read_as(texts, entries(joined))

  joining_splits_back(texts, joined)
  parts_one(joined, '\n')
  parts = joined.parts(';')
  prove joined.parts('\n').flat_map(line => line.parts(';')) == parts
  if texts.size > 0 {
    prove every i in 0..texts.size { not is_blank(parts[i]) } by { entry_is_not_blank(texts[i]) }
    prove entries(joined) == parts
  }
}

pub spec fn are_read_as(texts: [Text], parts: [[u8]]) -> Bool {
  parts.size == texts.size and every i in 0..texts.size {
    parts[i] == if i == 0 { texts[i].bytes } else { " " + texts[i].bytes }
  }
}

proof fn joining_splits_back(texts: [Text], joined: [u8]) {
  require every text in texts { is_entry(text) }
  require joined == texts.join("; ")
  decreases texts.size
  claim not joined.has('\n')
  claim texts.size == 0 or are_read_as(texts, joined.parts(';'))

  if texts.size > 1 {
    (earlier, last) = (texts[..texts.size - 1], " " + texts[texts.size - 1].bytes)
    joining_splits_back(earlier, earlier.join("; "))
    parts_join(earlier.join("; "), ';', last)
  }
}

proof fn entry_is_not_blank(text: [u8]) {
  require is_trimmed(text)
  claim not is_blank(text) and not is_blank(" " + text)
}
