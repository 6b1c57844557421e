// How decimals are read and printed.

import big { Integer }
import piecewise { Fraction, Piecewise }

fn reprinted(text: Str) -> Text? { "{try Fraction.parse(text)}" }

test reprinted {
  "151/2"       => "75.5"
  "-1/4"        => "-0.25"
  "7/100"       => "0.07"
  "2.50"        => "2.5"
  ".5"          => "0.5"
  "4/2"         => "2"
  "-0.0"        => "0"
  "1000000"     => "1000000"
  "6413592/125" => "51308.736"
  "+0100.0010"  => "100.001"
  "3/6"         => "0.5"
  // These never end.
  "1/3"         => "1/3"
  "-14/12"      => "-7/6"
  "1/3000000"   => "1/3000000"
}

test "a price list prints as it's written" {
  text = "[0, 10): 12.99 x; [10, inf): 8.49 x + 4.95"
  price = Piecewise.parse(text)
  expect "{price}" == text
  expect price.at(Fraction(5, 2)) is some(cost) and "{cost}" == "32.475"
}

test "fractions that were typed print as decimals" {
  expect "{Piecewise.parse("(0, 5/2]: 5; (5/2, inf): -1/2 x - 3/4")}"
    == "(0, 2.5]: 5; (2.5, inf): -0.5 x - 0.75"
}

test "numbers that were worked out print as decimals" {
  commission = Piecewise.parse("[0, 100): 0.05 x; [100, inf): 0.05 x + 25")
  expect "{commission.compose(Piecewise.parse("[0, inf): 7 x + 30"))}"
    == "[0, 10): 0.35 x + 1.5; [10, inf): 0.35 x + 26.5"

  found = Piecewise.parse("[0, inf): 12 x").compare(Piecewise.parse("[0, inf): 8 x + 30"))
  expect "{found.lower} {found.equal} {found.higher}" == "[[0, 7.5)] [[7.5, 7.5]] [(7.5, inf)]"
}

test "each number of a function is a decimal or a fraction by itself" {
  expect "{Piecewise.parse("[20/3, 15/2): 1/3 x + 1/2")}" == "[20/3, 7.5): 1/3 x + 0.5"
}

expect "{Piecewise.parse("[2, 2]: 12.99 x")}" == "[2, 2]: 25.98"

type Digit = u8 where it <= 9
type LastDigit = u8 where 1 <= it <= 9

// The last place is 1 to show that it's read, and the zeros put it beyond any Int or float.
test "each decimal place is worth a tenth of the one before" (units: u32, first: [Digit]) {
  var text = "{units}.", worth = Fraction(1), expected = Fraction(units)
  for digit in first + List<Digit>.filled(25, 0) + [1] {
    text.add("{digit}")
    worth = worth.mul(Fraction(1, 10))
    expected = expected.add(worth.mul(Fraction(digit)))
    expect Fraction.parse(text) == expected and Fraction.parse("-{text}") == expected.neg()
  }
}

test "a decimal keeps the digits that were typed" (units: u64, first: [Digit], last: LastDigit) {
  (sign, zeros) = (each("", "-"), "0".repeat(each(0, 1, 17, 40)))
  digits = first.map(digit => "{digit}").join("")
  for plain in ["{units}.{zeros}{digits}{last}", "{last}{digits}{zeros}.{digits}{last}"] {
    expect reprinted("{sign}{plain}") == "{sign}{plain}"
    expect reprinted("{sign}00{plain}00") == "{sign}{plain}"
  }
}

test "a decimal keeps thousands of digits on each side of its point" {
  text = "-" + "1234567890".repeat(600) + "." + "0987654321".repeat(600)
  expect reprinted(text) == text
}

// Long division as at school, which gives up after more places than any number below needs.
fn by_long_division(number: Fraction) -> Text {
  (top, bottom) = (number.numerator(), number.denominator())
  var step = top.abs().div_rem_floor(bottom) else never
  var text = if top.negative { "-{step.quotient}" } else { "{step.quotient}" }
  for place in 0..100 {
    if step.remainder.is_zero() { return text }
    step = step.remainder.mul_int(10).div_rem_floor(bottom) else never
    text.add(if place == 0 { ".{step.quotient}" } else { "{step.quotient}" })
  }

  "{top}/{bottom}"
}

test "any fraction prints as long division gives it" (top: Int, bottom: Int) {
  number = Fraction(top).div(Fraction(bottom)) else return
  expect "{number}" == by_long_division(number)
}

// These lie on both sides of 18 places and of 64 bits, where printing changes its method.
test "a fraction over mostly twos and fives prints as long division gives it" {
  (twos, other) = (each(0..=66), each(1, 3))
  word = Integer.from_int(1).shl(64)
  for fives in [0, 1, 7, 8, 17, 18, 19, 27, 28] {
    bottom = Integer.from_int(5).pow(fives).shl(twos).mul_int(other)
    for top in [Integer.from_int(-1), bottom.sub_int(1), word.sub_int(3), word.add_int(1).neg()] {
      number = Fraction.of(top, bottom) else never
      expect "{number}" == by_long_division(number)
    }
  }
}
