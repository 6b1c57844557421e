import json { Json }
import piecewise { Fraction, Line, Overlap, ParseError, Piecewise, Stretch }
import ./sketches { Sketch }

test "a number is whole, a fraction or an exact decimal" {
  expect Fraction.parse("-6/4") == Fraction(-3, 2) and Fraction.parse("+007") == Fraction(7)
  expect Fraction.parse("0.15") == Fraction(3, 20) and Fraction.parse("-.5") == Fraction(-1, 2)
  expect "{Fraction(6, -4)} {Fraction(8, 2)}" == "-1.5 4"
}

expect "{Piecewise.parse("[0, 1000.001): 0.075 x + 0.0001")}" == "[0, 1000.001): 0.075 x + 0.0001"

type Digit = u8 where it <= 9

// The last place is 1 to show that it's read, and the zeros put it beyond any Int or float.
test "each decimal place is worth a tenth of the one before" (units: u32, first: [Digit]) {
  var text = "{units}.", worth = Fraction(1), expected = Fraction(units)
  for digit in first + List<Digit>.filled(25, 0) + [1] {
    text.add("{digit}")
    worth = worth.mul(Fraction(1, 10))
    expected = expected.add(worth.mul(Fraction(digit)))
    expect Fraction.parse(text) == expected and Fraction.parse("-{text}") == expected.neg()
  }
}

test "anything else isn't a number" {
  text = each("", "-", ".", "1/0", "1/", "1/-2", "1.5/2", "1.2.3", "--1", "+-1", "1e3", "1 2", "½")
  expect Fraction.parse(text) is none
}

test "a number can have any number of digits" {
  text = "1/" + "7".repeat(6000)
  expect Fraction.parse(text) is some(number) and "{number}" == text
}

fn reprinted_line(text: Str) -> Text? { "{try Line.parse(text)}" }

test reprinted_line {
  "4 + 0.15 * x" => "0.15 x + 4"
  " -x-1/2 "     => "-x - 0.5"
  "+ 1x"         => "x"
  "x - x + 3"    => "3"
  ""             => none
  "x +"          => none
  "2 3 x"        => none
  "1 + - 2"      => none
  "* x"          => none
  "x x"          => none
  "2 y"          => none
}

type Spelling = number | spaced | joined | starred | bare_x
type Term { is_negative: Bool, thousandths: u32, spelling: Spelling }

test "a formula is the sum of its terms, however they're spelled" (first: Term, rest: [Term]) {
  var text = "", slope = 0, intercept = 0
  for term in [first] + rest {
    number = "{term.thousandths / 1000}.{Int(term.thousandths % 1000).zero_pad(3)}"
    text.add(if term.is_negative { " -" } else { "+ " })
    text.add(match term.spelling {
      :number => number
      :spaced => "{number} x"
      :joined => "{number}x"
      :starred => "{number}\t* x "
      :bare_x => "x"
    })

    size = if term.spelling is :bare_x { 1000 } else { Int(term.thousandths) }
    amount = if term.is_negative { -size } else { size }
    if term.spelling is :number { intercept += amount } else { slope += amount }
  }

  expect Line.parse(text)
    == Line { slope: Fraction(slope, 1000), intercept: Fraction(intercept, 1000) }
}

fn reprinted_stretch(text: Str) -> Text? { "{try Stretch.parse(text)}" }

test reprinted_stretch {
  " [ 0,2.5 ) "  => "[0, 2.5)"
  "(-1, 1]"      => "(-1, 1]"
  "[3, 3]"       => "[3, 3]"
  "[-inf, +inf]" => "(-inf, inf)"
  "[3, 3)"       => none
  "[2, 1]"       => none
  "(inf, inf)"   => none
  "[0 1]"        => none
  "[0, 1"        => none
  "0, 1]"        => none
  "[0, 1,000]"   => none
}

test "pieces are separated by semicolons or line breaks" {
  function = Piecewise.parse("(100, inf): 0.3 x;\r\n\n  [0, 100]: 0.5 x + 4\r\n")
  expect "{function}" == "[0, 100]: 0.5 x + 4; (100, inf): 0.3 x"
}

test "a CR by itself is a space, and doesn't separate pieces" {
  expect "{Piecewise.parse("[0,\r1]:\r2\rx")}" == "[0, 1]: 2 x"
  expect Piecewise.parse("[0, 1]: x\r[2, 3]: x") fails ParseError.bad_line("x\r[2, 3]: x")
}

test "blank text is the function that has no values" {
  expect Piecewise.parse(each("", " ", ";", "\r\n ;\t;\n")) == Piecewise([])
}

test "one bad piece is refused, however many good ones come before it" {
  good = List.filled_by(each(0, 1, 300), i => "[{i}, {i + 1}): {i}\n").join("")
  expect refusal("{good}[-1, 0): y") == `"y" isn't a line such as "2 x + 1"`
}

test "pieces that overlap are refused even if they agree, and blanks aren't counted" {
  expect refusal(";[0, 2]: x\n\n[1, 3]: x") == "pieces 0 and 1, counting from 0, both hold [1, 2]"
}

test "a refusal names what couldn't be read" {
  expect refusal("[0, 1]: x; 2 x") == `"2 x" isn't a piece such as "[0, 5): 2 x + 1"`
  expect refusal("[1, 0]: x")
    == `"[1, 0]" isn't a stretch that holds some numbers, such as "[0, 5)"`
  expect refusal("[0, 1]: x^2") == `"x^2" isn't a line such as "2 x + 1"`
  expect refusal("[0, 1]: x; [1, 2]: 5") == "pieces 0 and 1, counting from 0, both hold [1, 1]"
}

test "a line with x before its number, a spaced fraction or two signs in a row is refused" {
  line = each("x/2", "x * 2", "1 / 2", "2 x + -3")
  expect refusal("[0, 1]: {line}") == "\"{line}\" isn't a line such as \"2 x + 1\""
}

test "a refusal quotes the first mistake, even after pieces that overlap" {
  mistakes = [
    (" 2 x ", ParseError.no_colon("2 x")),
    (" [1, 0] : y", ParseError.bad_stretch("[1, 0]")),
    ("[2, 3]: z ", ParseError.bad_line("z")),
  ]
  (first, expected) = mistakes[each(0..3)]
  (second, _) = mistakes[each(0..3)]
  expect refusal("[0, 1]: x; [0, 1]: x;{first};{second}") == "{expected}"
}

test "a refusal names a character that looks right, or can't be seen" {
  expect refusal("\u{feff}[0,5]: x")
    == "\"\u{feff}[0,5]\" isn't a stretch that holds some numbers, such as \"[0, 5)\" (it holds U+FEFF)"
  expect refusal("[0, 5]: 2\u{a0}x")
    == "\"2\u{a0}x\" isn't a line such as \"2 x + 1\" (it holds U+00A0)"
  expect refusal("[0, 5]: −x") == `"−x" isn't a line such as "2 x + 1" (it holds U+2212)`
  expect refusal("[0, 5]: y") == `"y" isn't a line such as "2 x + 1"`
}

// The character goes anywhere in one of the three parts that can be quoted, and others follow it.
test "a refusal ends with the first character beyond ASCII that it quotes" (
  odd: Char,
  later: Char,
  at: u8,
) {
  if Int(odd) < 128 or later is ':' | ';' or later.is_space() { return }
  (part, before, after, wanted) = [
    ("2 x + 1", "", "", `a piece such as "[0, 5): 2 x + 1"`),
    ("[0, 5]", "", ": é", `a stretch that holds some numbers, such as "[0, 5)"`),
    ("2 x + 1", "[0, 5]: ", "", `a line such as "2 x + 1"`),
  ][each(0..3)]
  cut = at % (part.size + 1)
  quoted = "{part[..cut]}{odd}{part[cut..]}{later}"
  (message, some(code)) = refusal("{before}{quoted}{after}; ü").cut_text(" (it holds U+")
    else panic("no character is named")
  expect message == "\"{quoted}\" isn't {wanted}"
  expect code.strip_suffix(")") is some(digits)
    and digits.parse_digits(16) == u64(Int(odd))
    and digits == digits.upper_ascii()
    and digits == digits.trim_start_chars("0").pad_start(4, '0')
}

test "only what's quoted counts" {
  expect refusal("[1, 0]: é; ü")
    == `"[1, 0]" isn't a stretch that holds some numbers, such as "[0, 5)"`
  expect refusal("[0, 5]: 💶 é") == `"💶 é" isn't a line such as "2 x + 1" (it holds U+1F4B6)`
}

fn refusal(text: Str) -> Text {
  _ = Piecewise.parse(text) catch problem { return "{problem}" }
  "accepted"
}

data Tariff is Json { price: Piecewise, discount: Fraction }

test "what's printed reads back, in JSON too" (sketch: Sketch) {
  tariff = Tariff { price: sketch.function(), discount: Fraction(1, 3) }
  expect Piecewise.parse("{tariff.price}") == tariff.price
  expect json.decode<Tariff>(json.encode(tariff)) == tariff
}

// A round trip can't see a change that would leave saved files unreadable.
test "JSON holds a function and a fraction as their text" {
  tariff =
    json.decode<Tariff>(`{"price": "[0, 2.5): 0.075 x; [2.5, inf): 4", "discount": "-0.125"}`)
  expect json.encode(tariff) == `{"price":"[0, 2.5): 0.075 x; [2.5, inf): 4","discount":"-0.125"}`
}

test "JSON holds numbers of any length" {
  long = Fraction.parse("0." + "3".repeat(6000)) else never
  tariff = Tariff { price: Piecewise.straight(Line.proportional(long)), discount: long }
  expect json.decode<Tariff>(json.encode(tariff)) == tariff
}

expect json.decode<Tariff>(`{"price": "[0, 1]: x; [0, 1]: 2", "discount": "0"}`) fails _
expect json.decode<Tariff>(`{"price": "", "discount": 0.1}`) fails _
