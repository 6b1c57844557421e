// Which fractions have decimals that end, and what their places are. Nothing here is ever compiled.

import big { power }
import ./notation { are_digits, digits_value }

// Whether the denominator divides a power of 10. `ending_within` shows that this power will do.
pub spec fn ends(bottom: Int) -> Bool {
  opaque

  bottom > 0 and power(10, bottom) % bottom == 0
}

// A decimal that ends does so within as many places as its denominator has bits.
pub proof fn ending_within(bottom: Int, count: Int) {
  require bottom > 0, count >= 0
  claim if power(10, count) % bottom == 0 { ends(bottom) }
  claim if ends(bottom) and bottom <= power(2, count) { power(10, count) % bottom == 0 }

  below_its_power_of_two(bottom)
  if power(10, count) % bottom == 0 {
    _ = cofactor(bottom, power(10, count) / bottom, count, bottom)
  } else if ends(bottom) and bottom <= power(2, count) {
    _ = cofactor(bottom, power(10, bottom) / bottom, bottom, count)
  }
}

proof fn below_its_power_of_two(n: Int) {
  require n >= 0
  decreases n
  claim n < power(2, n)

  if n > 0 { below_its_power_of_two(n - 1) }
}

// Given what takes the denominator to one power of 10, finds what takes it to 10^count.
spec fn cofactor(bottom: Int, other: Int, known: Int, count: Int) -> Int {
  opaque

  require 0 < bottom <= power(2, count), count >= 0, known >= 0, bottom * other == power(10, known)
  decreases bottom + known
  claim bottom * result == power(10, count)

  if bottom == 1 { return power(10, count) }
  if bottom % 2 == 0 { return 5 * cofactor(bottom / 2, 2 * other, known, count - 1) }
  if bottom % 5 == 0 { return 2 * cofactor(bottom / 5, 5 * other, known, count - 1) }
  proof ten_divides_other(bottom, other)
  cofactor(bottom, other / 10, known - 1, count)
}

proof fn ten_divides_other(a: Int, b: Int) {
  require a > 0, b > 0, a % 2 != 0, a % 5 != 0, (a * b) % 10 == 0
  claim b % 10 == 0

  prove a * b == 10 * (a / 10 * b + a % 10 * (b / 10)) + a % 10 * (b % 10)
  prove b % 10 == 0 by { cases a % 10 }
}

// A point and these digits are exactly top / bottom.
pub spec fn spell(digits: [u8], top: Int, bottom: Int) -> Bool {
  are_digits(digits) and digits_value(digits) * bottom == top * power(10, digits.size)
}

// They are, and have no zero at their end.
pub spec fn are_places(digits: [u8], top: Int, bottom: Int) -> Bool {
  spell(digits, top, bottom) and digits.last() != some('0')
}

// How top / bottom is printed, if it ends and isn't whole.
pub spec fn text(top: Int, bottom: Int) -> [u8] {
  require bottom > 0, ends(bottom)

  size = max(top, -top)
  unsigned = decimal(size / bottom) + "." + places_text(size % bottom, bottom)
  if top < 0 { "-" + unsigned } else { unsigned }
}

// The digits after the point, for a number below 1.
pub spec fn places_text(top: Int, bottom: Int) -> [u8] {
  opaque

  require 0 <= top < bottom, ends(bottom)
  claim are_places(result, top, bottom)

  proof scaling(top, bottom, bottom)

  decimal(top * (power(10, bottom) / bottom)).pad_start(bottom, '0').trim_end_chars("0")
}

// The places can be found by multiplying by any power of 10 that makes the number whole.
pub proof fn scaling(top: Int, bottom: Int, count: Int) {
  require 0 <= top < bottom, count > 0, power(10, count) % bottom == 0
  claim top * (power(10, count) / bottom) >= 0
  claim are_places(
    decimal(top * (power(10, count) / bottom)).pad_start(count, '0').trim_end_chars("0"),
    top,
    bottom,
  )

  scaled = top * (power(10, count) / bottom)
  prove scaled * bottom == top * power(10, count)
  digits = decimal(scaled)
  few_digits(scaled, count)
  decimal_back(scaled)
  zeros = repeated_byte('0', count - digits.size)
  only_zeros(zeros)
  notation.without_point(zeros, digits)
  dropping_zeros(zeros + digits, (zeros + digits).trim_end_chars("0").size, top, bottom)
}

proof fn few_digits(n: Int, count: Int) {
  require 0 <= n < power(10, count), count > 0
  decreases count
  claim decimal(n).size <= count and decimal(n).char_count() == decimal(n).size

  if n >= 10 { few_digits(n / 10, count - 1) }
}

pub proof fn only_zeros(digits: [u8]) {
  require every c in digits { c == '0' }
  decreases digits.size
  claim digits_value(digits) == 0

  if digits.size > 0 { only_zeros(digits[..digits.size - 1]) }
}

pub proof fn dropping_zeros(digits: [u8], kept: Int, top: Int, bottom: Int) {
  require spell(digits, top, bottom), 0 <= kept <= digits.size
  require every i in kept..digits.size { digits[i] == '0' }
  decreases digits.size
  claim spell(digits[..kept], top, bottom)

  if kept < digits.size { dropping_zeros(digits[..digits.size - 1], kept, top, bottom) }
}

// A number has only one such list of digits, so any way of finding them gives the same.
pub proof fn places_are_unique(digits: [u8], top: Int, bottom: Int) {
  require 0 <= top < bottom, ends(bottom), are_places(digits, top, bottom)
  claim digits == places_text(top, bottom)

  other = places_text(top, bottom)
  if digits.size <= other.size {
    no_longer_places(digits, other, top, bottom)
  } else {
    no_longer_places(other, digits, top, bottom)
  }
}

proof fn no_longer_places(short: [u8], long: [u8], top: Int, bottom: Int) {
  require bottom > 0, spell(short, top, bottom), are_places(long, top, bottom)
  require short.size <= long.size
  claim short == long

  extra = long.size - short.size
  big.exponents_add(10, short.size, extra)

  // Any extra places would be zeros, so there are none.
  prove digits_value(long) == digits_value(short) * power(10, extra)

  same_digits(short, long)
}

proof fn same_digits(a: [u8], b: [u8]) {
  require are_digits(a), are_digits(b), a.size == b.size, digits_value(a) == digits_value(b)
  decreases a.size
  claim a == b

  if a.size > 0 { same_digits(a[..a.size - 1], b[..b.size - 1]) }
}

// Long division finds the first place, and leaves the number whose places are the others.
pub proof fn division_step(digits: [u8], top: Int, bottom: Int) {
  require 0 <= top < bottom, are_places(digits, top, bottom)
  claim (digits.size == 0) == (top == 0)
  claim if top > 0 {
    Int(digits[0]) == 48 + top * 10 / bottom and are_places(digits[1..], top * 10 % bottom, bottom)
  }

  if digits.size > 0 {
    (first, others) = (Int(digits[0]) - 48, digits[1..])
    (value, scale) = (digits_value(others), power(10, others.size))
    notation.without_point(digits[..1], others)
    prove digits[..1] + others == digits and digits_value(digits[..1]) == first
    below_one(others)
    rest = top * 10 - first * bottom
    prove value * bottom == rest * scale
  }
}

pub proof fn below_one(digits: [u8]) {
  require are_digits(digits)
  decreases digits.size
  claim digits_value(digits) < power(10, digits.size)

  if digits.size > 0 { below_one(digits[..digits.size - 1]) }
}
