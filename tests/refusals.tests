// What's said about text that can't be read. tests/inverting.tests has the refusals of an inverse.

import piecewise { ParseError, Piecewise }

fn refusal(text: Str) -> Text {
  _ = Piecewise.parse(text) catch problem { return "{problem}" }
  "accepted"
}

test "one bad piece is refused, however many good ones come before it" {
  good = List.filled_by(each(0, 1, 300), i => "[{i}, {i + 1}): {i}\n").join("")
  expect refusal("{good}[-1, 0): y") == `"y" isn't a line such as "2 x + 1"`
}

test "pieces that overlap are refused even if they agree, and blanks aren't counted" {
  expect refusal(";[0, 2]: x\n\n[1, 3]: x") == "pieces 0 and 1, counting from 0, both hold [1, 2]"
}

test "a refusal names what couldn't be read" {
  expect refusal("[0, 1]: x; 2 x") == `"2 x" isn't a piece such as "[0, 5): 2 x + 1"`
  expect refusal("[1, 0]: x")
    == `"[1, 0]" isn't a stretch that holds some numbers, such as "[0, 5)"`
  expect refusal("[0, 1]: x^2") == `"x^2" isn't a line such as "2 x + 1"`
  expect refusal("[0, 1]: x; [1, 2]: 5") == "pieces 0 and 1, counting from 0, both hold [1, 1]"
}

test "a line with x before its number, a spaced fraction or two signs in a row is refused" {
  line = each("x/2", "x * 2", "1 / 2", "2 x + -3")
  expect refusal("[0, 1]: {line}") == "\"{line}\" isn't a line such as \"2 x + 1\""
}

test "a refusal has decimals, but quotes text as it was typed" {
  expect refusal("[0, 5/2]: x; [1/2, 3]: x")
    == "pieces 0 and 1, counting from 0, both hold [0.5, 2.5]"
  expect refusal("[0, 1]: 1/2 y + 2.50") == `"1/2 y + 2.50" isn't a line such as "2 x + 1"`
}

test "a refusal quotes the first mistake, even after pieces that overlap" {
  mistakes = [
    (" 2 x ", ParseError.no_colon("2 x")),
    (" [1, 0] : y", ParseError.bad_stretch("[1, 0]")),
    ("[2, 3]: z ", ParseError.bad_line("z")),
  ]
  (first, expected) = mistakes[each(0..3)]
  (second, _) = mistakes[each(0..3)]
  expect refusal("[0, 1]: x; [0, 1]: x;{first};{second}") == "{expected}"
}

test "a refusal names a character that looks right, or can't be seen" {
  expect refusal("\u{feff}[0,5]: x")
    == "\"\u{feff}[0,5]\" isn't a stretch that holds some numbers, such as \"[0, 5)\" (it holds U+FEFF)"
  expect refusal("[0, 5]: 2\u{a0}x")
    == "\"2\u{a0}x\" isn't a line such as \"2 x + 1\" (it holds U+00A0)"
  expect refusal("[0, 5]: −x") == `"−x" isn't a line such as "2 x + 1" (it holds U+2212)`
  expect refusal("[0, 5]: y") == `"y" isn't a line such as "2 x + 1"`
}

// The character goes anywhere in one of the three parts that can be quoted, and others follow it.
test "a refusal ends with the first character beyond ASCII that it quotes" (
  odd: Char,
  later: Char,
  at: u8,
) {
  if Int(odd) < 128 or later is ':' | ';' or later.is_space() { return }
  (part, before, after, wanted) = [
    ("2 x + 1", "", "", `a piece such as "[0, 5): 2 x + 1"`),
    ("[0, 5]", "", ": é", `a stretch that holds some numbers, such as "[0, 5)"`),
    ("2 x + 1", "[0, 5]: ", "", `a line such as "2 x + 1"`),
  ][each(0..3)]
  cut = at % (part.size + 1)
  quoted = "{part[..cut]}{odd}{part[cut..]}{later}"
  (message, some(code)) = refusal("{before}{quoted}{after}; ü").cut_text(" (it holds U+")
    else panic("no character is named")
  expect message == "\"{quoted}\" isn't {wanted}"
  expect code.strip_suffix(")") is some(digits)
    and digits.parse_digits(16) == u64(Int(odd))
    and digits == digits.upper_ascii()
    and digits == digits.trim_start_chars("0").pad_start(4, '0')
}

test "a refusal names a character beyond ASCII only if it's in the quote" {
  expect refusal("[1, 0]: é; ü")
    == `"[1, 0]" isn't a stretch that holds some numbers, such as "[0, 5)"`
  expect refusal("[0, 5]: 💶 é") == `"💶 é" isn't a line such as "2 x + 1" (it holds U+1F4B6)`
}
