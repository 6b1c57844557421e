// How numbers, lines, stretches and functions are read.

import piecewise { Fraction, Line, ParseError, Piecewise, Stretch }

test "a number is whole, a fraction or an exact decimal" {
  expect Fraction.parse("-6/4") == Fraction(-3, 2) and Fraction.parse("+007") == Fraction(7)
  expect Fraction.parse("0.15") == Fraction(3, 20) and Fraction.parse("-.5") == Fraction(-1, 2)
  expect "{Fraction(6, -4)} {Fraction(8, 2)}" == "-1.5 4"
}

expect "{Piecewise.parse("[0, 1000.001): 0.075 x + 0.0001")}" == "[0, 1000.001): 0.075 x + 0.0001"

test "text that isn't a whole number, a fraction or a decimal isn't read as a number" {
  text = each("", "-", ".", "1/0", "1/", "1/-2", "1.5/2", "1.2.3", "--1", "+-1", "1e3", "1 2", "½")
  expect Fraction.parse(text) is none
}

test "a number can have any number of digits" {
  text = "1/" + "7".repeat(6000)
  expect Fraction.parse(text) is some(number) and "{number}" == text
}

fn reprinted_line(text: Str) -> Text? { "{try Line.parse(text)}" }

test reprinted_line {
  "4 + 0.15 * x" => "0.15 x + 4"
  " -x-1/2 "     => "-x - 0.5"
  "+ 1x"         => "x"
  "x - x + 3"    => "3"
  ""             => none
  "x +"          => none
  "2 3 x"        => none
  "1 + - 2"      => none
  "* x"          => none
  "x x"          => none
  "2 y"          => none
}

type Spelling = number | spaced | joined | starred | bare_x
type Term { is_negative: Bool, thousandths: u32, spelling: Spelling }

test "a formula is the sum of its terms, however they're spelled" (first: Term, rest: [Term]) {
  var text = "", slope = 0, intercept = 0
  for term in [first] + rest {
    number = "{term.thousandths / 1000}.{Int(term.thousandths % 1000).zero_pad(3)}"
    text.add(if term.is_negative { " -" } else { "+ " })
    text.add(match term.spelling {
      :number => number
      :spaced => "{number} x"
      :joined => "{number}x"
      :starred => "{number}\t* x "
      :bare_x => "x"
    })

    size = if term.spelling is :bare_x { 1000 } else { Int(term.thousandths) }
    amount = if term.is_negative { -size } else { size }
    if term.spelling is :number { intercept += amount } else { slope += amount }
  }

  expect Line.parse(text)
    == Line { slope: Fraction(slope, 1000), intercept: Fraction(intercept, 1000) }
}

fn reprinted_stretch(text: Str) -> Text? { "{try Stretch.parse(text)}" }

test reprinted_stretch {
  " [ 0,2.5 ) "  => "[0, 2.5)"
  "(-1, 1]"      => "(-1, 1]"
  "[3, 3]"       => "[3, 3]"
  "[-inf, +inf]" => "(-inf, inf)"
  "[3, 3)"       => none
  "[2, 1]"       => none
  "(inf, inf)"   => none
  "[0 1]"        => none
  "[0, 1"        => none
  "0, 1]"        => none
  "[0, 1,000]"   => none
}

test "pieces are separated by semicolons or line breaks" {
  function = Piecewise.parse("(100, inf): 0.3 x;\r\n\n  [0, 100]: 0.5 x + 4\r\n")
  expect "{function}" == "[0, 100]: 0.5 x + 4; (100, inf): 0.3 x"
}

test "a CR by itself is a space, and doesn't separate pieces" {
  expect "{Piecewise.parse("[0,\r1]:\r2\rx")}" == "[0, 1]: 2 x"
  expect Piecewise.parse("[0, 1]: x\r[2, 3]: x") fails ParseError.bad_line("x\r[2, 3]: x")
}

test "blank text is the function that has no values" {
  expect Piecewise.parse(each("", " ", ";", "\r\n ;\t;\n")) == Piecewise([])
}
