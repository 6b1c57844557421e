// The proof that printed text means what it was printed from. Nothing here is ever compiled.

import ./laws
import ./notation { interval_holds, number, side_of }
import ./rational { Rational, whole }

// How a number is printed.
pub spec fn number_text(n: Rational) -> [u8] {
  opaque

  claim result.size > 0 and '0' <= result[result.size - 1] <= '9'
  claim every c in result { c is '0'..='9' | '/' | '-' }
  claim every i in 0..result.size { (result[i] == '-') == (i == 0 and n.top < 0) }

  if n.bottom == 1 {
    signed_decimal(n.top)
  } else {
    signed_decimal(n.top) + "/" + decimal(n.bottom)
  }
}

pub proof fn number_reads_back(n: Rational) {
  claim number(number_text(n)) == some(n)

  decimal_back(max(n.top, -n.top))
  decimal_back(n.bottom)
}

// The text has none of the characters that end a stretch or a piece.
pub spec fn has_no_separator(text: [u8]) -> Bool {
  every c in text { c is not ':' | ';' | '\n' }
}

// The text starts and ends with a visible ASCII character.
pub spec fn is_trimmed(text: [u8]) -> Bool {
  text.size > 0 and '!' <= text[0] <= '~' and '!' <= text[text.size - 1] <= '~'
}

pub proof fn trimming(text: [u8]) {
  require is_trimmed(text)
  claim text.trim() == text
  claim (" " + text).trim() == text
  claim (text + " ").trim() == text
}

pub proof fn interval_reads_back(
  text: [u8],
  opening: u8,
  low: [u8],
  high: [u8],
  closing: u8,
  x: Rational,
) {
  require opening is '[' | '(',
    closing is ']' | ')',
    is_trimmed(low),
    is_trimmed(high),
    not low.has(',')
  require text == [opening] + low + ", " + high + [closing]
  claim if (side_of(low, x), side_of(high, x)) is (some(from_low), some(from_high)) {
    interval_holds(text, x) == some(
      (from_low > 0 or (from_low == 0 and opening == '['))
        and (from_high < 0 or (from_high == 0 and closing == ']'))
    )
  }

  trimming(text)
  trimming(low)
  trimming(high)
  (start, end) = ([opening] + low, " " + high + [closing])
  prove text.cut(',') == (start, some(end))
  prove start[1..] == low and end[..end.size - 1] == " " + high
}
