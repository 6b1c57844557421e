// One piece of a function: how it's printed and read, and how text that can't be read is refused.

must not panic

import ./line { Line }
import ./notation
import ./rational { Rational }
import ./reading_back
import ./stretch { Stretch }

// A line, and the inputs that it gives values for.
pub data Piece { stretch: Stretch, line: Line }

// It prints as "[0, 5): 2 x + 1".
pub Piece is Shown {
  fn text(self) -> Text {
    claim @is_printed_as(result)
      and @is_printed_as(" " + result.bytes)
      and reading_back.is_entry(result)

    (interval, formula) = (@stretch.text(), @line.text())
    text = "{interval}: {formula}"
    prove every x: Rational { notation.formula_at(formula, x) == some(@line.value_at(x)) } by {
      reading_back.formula_reads_back(@line.slope.value(), @line.intercept.value(), x)
    }

    prove notation.interval_holds(interval, @stretch.member()) == some(true)
    proof reading_back.piece_reads_back(text, interval, formula)
    proof reading_back.piece_reads_back(" " + text.bytes, interval, formula)
    text
  }
}

pub spec fn Piece.is_printed_as(self, text: [u8]) -> Bool {
  notation.is_piece(text) and @is_written_as(text)
}

// The part of a piece's text that couldn't be read.
pub type ParseError = no_colon(Text) | bad_stretch(Text) | bad_line(Text)

pub ParseError is Shown {
  fn text(self) -> Text {
    match self {
      :no_colon(text) => refusal(text, `a piece such as "[0, 5): 2 x + 1"`)
      :bad_stretch(text) => refusal(text, `a stretch that holds some numbers, such as "[0, 5)"`)
      :bad_line(text) => refusal(text, `a line such as "2 x + 1"`)
    }
  }
}

// A character beyond ASCII may be invisible or look like another, so the first one is named.
fn refusal(quoted: Str, wanted: Str) -> Text {
  message = "\"{quoted}\" isn't {wanted}"
  for char in quoted.chars {
    if Int(char) > 127 {
      return "{message} (it holds U+{Int(char).hex(4).upper_ascii()})"
    }
  }

  message
}

// Splits a function's text into the texts of its pieces, and leaves out the blank ones.
pub fn split_entries(text: Str) -> List<Str> {
  claim result == notation.entries(text)

  parts = text.split('\n').list().flat_map(line => line.split(';').list())
  prove parts == text.bytes.parts('\n').flat_map(line => line.parts(';'))
  var entries = List<Str>()
  for index, part in parts {
    invariant entries == parts[..index].filter(entry => not notation.is_blank(entry))

    if not part.is_blank() { entries.push(part) }
  }

  entries
}

// Reads a stretch, a colon and a line.
pub fn Piece.parse(text: Str) -> Piece fails ParseError {
  claim succeeds == notation.is_piece(text)
  claim if succeeds { result.is_written_as(text) }

  (inputs, some(formula)) = text.cut(':') else fail :no_colon(text.trim())
  stretch = Stretch.parse(inputs) else fail :bad_stretch(inputs.trim())
  line = Line.parse(formula) else fail :bad_line(formula.trim())
  prove notation.interval_holds(inputs, stretch.member()) == some(true)
  Piece { stretch, line }
}

// The text holds the same inputs as this piece, and gives the same values for them.
pub spec fn Piece.is_written_as(self, text: [u8]) -> Bool {
  every x: Rational {
    notation.piece_at(text, x) == if @stretch.holds(x) { some(@line.value_at(x)) } else { none }
  }
}
