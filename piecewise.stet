// Functions made of straight pieces and jumps, as exact values.

pub module

must not panic
must terminate

import ./src/adding
import ./src/answering
import ./src/arranging { are_apart }
import ./src/choosing
import ./src/composing
import ./src/filling
import ./src/fraction
import ./src/inverting { is_first_repeat, is_repeated }
import ./src/laws
import ./src/line
import ./src/notation
import ./src/piece { split_entries }
import ./src/pieces { are_standard, clipped, standardized, value_from_piece, value_in }
import ./src/questions { drops_from, outcome_of, reaches_by }
import ./src/rational
import ./src/reading_back
import ./src/stretch { are_separate, covers }
import ./src/tiering
import ./src/uniqueness

pub type Fraction = fraction.Fraction
pub type Line = line.Line
pub type Cut = stretch.Cut
pub type Stretch = stretch.Stretch
pub type Piece = piece.Piece
pub type Tier = tiering.Tier
pub type EmptyTier = tiering.EmptyTier
pub type Overlap = arranging.Overlap
pub type ParseError = piece.ParseError

// The numbers that claims are written in. Code can't make one.
pub type Rational = rational.Rational

// What a question gives for one number, for use in claims.
pub type Outcome = questions.Outcome

// A function from fractions to fractions. It has no value for an input that's in none of its
// pieces. They go from left to right, and there are as few as there can be. An input that could go
// with either of its neighbors, as a corner can, goes with the left one.
pub type Piecewise { pub readonly pieces: List<Piece> }
  claim are_standard(@pieces)

Piecewise is Equal

// What the function gives for x, for use in claims.
pub spec fn Piecewise.value_at(self, x: Rational) -> Rational? { value_in(@pieces, x) }

// Functions that agree everywhere have identical pieces, so `==` compares what they give.
pub proof fn Piecewise.equals_by_values(self, other: Piecewise) {
  require every x: Rational { @value_at(x) == other.value_at(x) }
  claim self == other

  uniqueness.standard_form_is_unique(@pieces, other.pieces)
}

// Whether the function gives what the piece does, for each of the piece's inputs.
pub spec fn Piecewise.follows(self, piece: Piece) -> Bool {
  every x: Rational {
    if piece.stretch.holds(x) { @value_at(x) == some(piece.line.value_at(x)) }
  }
}

// The function that follows one line for every input.
pub fn Piecewise.straight(take line: Line) -> Piecewise {
  claim every x: Rational { result.value_at(x) == some(line.value_at(x)) }

  Piecewise { pieces: [Piece { stretch: Stretch.everywhere(), line }] }
}

// Returns the value for x, or none if the function has none there.
pub fn Piecewise.at(self, x: Fraction) -> Fraction? {
  claim (result is none) == (@value_at(x.value()) is none)
  claim if result is some(y) { @value_at(x.value()) == some(y.value()) }

  index = @pieces.partition_point(piece => piece.stretch.to.is_below(x))
  prove index == 0 or @pieces[index - 1].stretch.to.is_left_of(x.value())
  prove index == @pieces.size or not @pieces[index].stretch.to.is_left_of(x.value())
  piece = try @pieces.get(index)
  proof value_from_piece(@pieces, index, x.value())
  if piece.stretch.from.is_below(x) { piece.line.at(x) } else { none }
}

// Makes a function from its pieces, which may be in any order and may leave gaps. It fails if two
// hold the same input, even if they agree on it, since that leaves open which side owns a jump.
pub fn Piecewise.new(pieces: [Piece]) -> Piecewise fails Overlap {
  claim if fails overlap { overlap.is_in(pieces) } else { are_apart(pieces) }
  claim if succeeds {
    every piece in pieces { result.follows(piece) }
  }

  claim if succeeds {
    every x: Rational {
      (result.value_at(x) is none) == (value_in(pieces, x) is none)
    }
  }

  Piecewise { pieces: standardized(arranging.left_to_right(pieces)) }
}

// Makes a function from tiers that go from left to right. Each lasts until the next one starts, and
// the last never ends. The function has no value before the first.
pub fn Piecewise.of_tiers(tiers: [Tier]) -> Piecewise fails EmptyTier {
  claim fails == any i in 0..tiers.size { not tiers[i].from.precedes(tier_end(tiers, i)) }
  claim if fails EmptyTier { index } {
    index < tiers.size
      and not tiers[index].from.precedes(tier_end(tiers, index))
      and every i in 0..index { tiers[i].from.precedes(tier_end(tiers, i)) }
  }

  claim if succeeds {
    every x: Rational {
      (result.value_at(x) is not none) == (tiers.size > 0 and tiers[0].from.is_left_of(x))
    }
  }

  claim if succeeds {
    every i in 0..tiers.size { follows_tier(result.pieces, tiers, i) }
  }

  Piecewise { pieces: tiering.pieces_of(tiers) }
}

// The same function on this stretch, with no value outside it.
pub fn Piecewise.within(self, stretch: Stretch) -> Piecewise {
  claim every x: Rational {
    result.value_at(x) == if stretch.holds(x) { @value_at(x) } else { none }
  }

  Piecewise { pieces: standardized(clipped(@pieces, stretch)) }
}

// This function wherever it has a value, and the other in its gaps and beyond its ends.
pub fn Piecewise.filled_from(self, other: Piecewise) -> Piecewise {
  claim every x: Rational { result.value_at(x) == (@value_at(x) else other.value_at(x)) }

  Piecewise { pieces: filling.filled(@pieces, other.pieces) }
}

// The sum, which has a value wherever both functions do.
pub fn Piecewise.add(self, other: Piecewise) -> Piecewise {
  claim every x: Rational {
    result.value_at(x) == sum_of(@value_at(x), other.value_at(x))
  }

  Piecewise { pieces: adding.sum(@pieces, other.pieces) }
}

// The function that applies `inner`, and then this one. It has a value wherever both steps do.
pub fn Piecewise.compose(self, inner: Piecewise) -> Piecewise {
  claim every x: Rational {
    result.value_at(x) == if inner.value_at(x) is some(y) { @value_at(y) } else { none }
  }

  Piecewise { pieces: composing.composed(@pieces, inner.pieces) }
}

// The function whose every value is this one's times the factor.
pub fn Piecewise.scale(self, factor: Fraction) -> Piecewise {
  claim every x: Rational {
    result.value_at(x) == if @value_at(x) is some(y) { some(factor.value().times(y)) } else { none }
  }

  Piecewise.straight(Line.proportional(factor)).compose(self)
}

// The difference, which has a value wherever both functions do.
pub fn Piecewise.sub(self, other: Piecewise) -> Piecewise {
  claim every x: Rational {
    result.value_at(x) == difference_of(@value_at(x), other.value_at(x))
  }

  Piecewise { pieces: adding.difference(@pieces, other.pieces) }
}

// The lower of the two values, wherever both functions have one.
pub fn Piecewise.min(self, other: Piecewise) -> Piecewise {
  claim every x: Rational {
    result.value_at(x) == lower_of(@value_at(x), other.value_at(x))
  }

  Piecewise { pieces: choosing.extreme(@pieces, other.pieces, is_max: false) }
}

// The higher of the two values, wherever both functions have one.
pub fn Piecewise.max(self, other: Piecewise) -> Piecewise {
  claim every x: Rational {
    result.value_at(x) == higher_of(@value_at(x), other.value_at(x))
  }

  Piecewise { pieces: choosing.extreme(@pieces, other.pieces, is_max: true) }
}

// The inputs whose values are in this stretch, as in "what can I get for at most 20?".
pub fn Piecewise.inputs_giving(self, outputs: Stretch) -> List<Stretch> {
  claim are_separate(result)
  claim every x: Rational {
    covers(result, x) == (@value_at(x) is some(y) and outputs.holds(y))
  }

  // This has one value for all of those inputs, so its standard form joins any stretches that
  // touch.
  zero = Line.flat(Fraction(0))
  spec line = zero
  marked = Piecewise.straight(zero).within(outputs).compose(self)
  proof uniqueness.one_line_never_touches_itself(marked.pieces, line)
  stretches = marked.pieces.map(piece => piece.stretch)
  prove every x: Rational { covers(stretches, x) == (marked.value_at(x) is not none) }
  stretches
}

// Where one function is lower than another, equal to it, and higher. Each list goes from left to
// right, and each stretch is as long as it can be.
pub data Comparison { lower: List<Stretch>, equal: List<Stretch>, higher: List<Stretch> }

// Compares this function with the other, wherever both have a value.
pub fn Piecewise.compare(self, other: Piecewise) -> Comparison {
  claim are_separate(result.lower) and are_separate(result.equal) and are_separate(result.higher)
  claim every x: Rational { result.places(x, @value_at(x), other.value_at(x)) }

  (difference, zero) = (@sub(other), Fraction(0))
  (negative, nothing, positive) =
    (Stretch.less_than(zero), Stretch.point(zero), Stretch.more_than(zero))
  comparison = Comparison {
    lower: difference.inputs_giving(negative),
    equal: difference.inputs_giving(nothing),
    higher: difference.inputs_giving(positive),
  }

  prove every x: Rational { comparison.places(x, @value_at(x), other.value_at(x)) } by {
    if @value_at(x) is some(a) and other.value_at(x) is some(b) {
      laws.difference(a, b)
      prove negative.holds(a.minus(b)) == a.is_less(b)
      prove nothing.holds(a.minus(b)) == (a == b)
      prove positive.holds(a.minus(b)) == b.is_less(a)
    }
  }

  comparison
}

// Whether x is in the one list that fits its two values, or in no list if a value is missing.
pub spec fn Comparison.places(self, x: Rational, own: Rational?, other: Rational?) -> Bool {
  found = (covers(@lower, x), covers(@equal, x), covers(@higher, x))
  if (own, other) is (some(a), some(b)) {
    found == (a.is_less(b), a == b, b.is_less(a))
  } else {
    found == (false, false, false)
  }
}

// Why a function has no inverse. Each of the `outputs` comes from more than one input, and `inputs`
// has all the inputs that give them. If a function has several such places, this is one of them.
pub data NotInvertible { outputs: Stretch, inputs: List<Stretch> }

pub NotInvertible is Shown {
  fn text(self) -> Text {
    inputs = @inputs.map(stretch => "{stretch}").join(" and ")
    if @outputs.only_number() is some(output) {
      "the inputs in {inputs} share the output {output}"
    } else {
      "the inputs in {inputs} share the outputs in {@outputs}"
    }
  }
}

// The function that takes each output back to its input. It has no value for a number that this
// one never gives, such as one that a jump skips. It fails only if two inputs share an output.
pub fn Piecewise.inverse(self) -> Piecewise fails NotInvertible {
  claim if succeeds {
    every x: Rational {
      every y: Rational { (result.value_at(y) == some(x)) == (@value_at(x) == some(y)) }
    }
  }

  claim if fails NotInvertible { outputs, inputs } {
    (every y: Rational {
      if outputs.holds(y) { is_repeated(@pieces, y) }
    })
      and every x: Rational {
        covers(inputs, x) == (@value_at(x) is some(y) and outputs.holds(y))
      }
  }

  claim if fails NotInvertible { outputs, inputs } {
    is_first_repeat(@pieces, outputs) and are_separate(inputs)
  }

  pieces = inverting.inverted(@pieces) catch repeated {
    fail NotInvertible { outputs: repeated.outputs, inputs: @inputs_giving(repeated.outputs) }
  }

  Piecewise { pieces: standardized(pieces) }
}

// What a question gives, for every number that can be asked about. A number is in at most one
// part, and is in none if no input qualifies.
pub data Answers {
  // The best candidate, where there is one.
  reached: Piecewise,
  // The limit that candidates come as near to as you like, where none attains it.
  approached: Piecewise,
  // Where candidates get better without limit. These go from left to right, and no two touch.
  unbounded: List<Stretch>,
}

// The outcome for one number, for use in claims. It would be none if that were in two parts.
pub spec fn Answers.outcome(self, asked: Rational) -> Outcome? {
  outcome_of(@reached.value_at(asked), @approached.value_at(asked), covers(@unbounded, asked))
}

// For each target, the least input whose value is that or more: "how much must I sell to earn y?"
pub fn Piecewise.least_to_reach(self) -> Answers {
  claim are_separate(result.unbounded)
  claim every y: Rational {
    every x: Rational {
      result.outcome(y)?.has_at_most(x) == some(reaches_by(@pieces, x, y))
    }
  }

  answers_from(answering.least_to_reach(@pieces))
}

// For each budget, the greatest input whose value is that or less: "how much can I buy with y?"
pub fn Piecewise.most_within(self) -> Answers {
  claim are_separate(result.unbounded)
  claim every y: Rational {
    every x: Rational {
      result.outcome(y)?.has_at_least(x) == some(drops_from(@pieces, x, y))
    }
  }

  answers_from(answering.most_within(@pieces))
}

// For each x, the lowest value at any input that's x or more, such as the cheapest way to get at
// least x kilos.
pub fn Piecewise.lowest_from_here_on(self) -> Answers {
  claim are_separate(result.unbounded)
  claim every x: Rational {
    every y: Rational {
      result.outcome(x)?.has_at_most(y) == some(drops_from(@pieces, x, y))
    }
  }

  answers_from(answering.lowest_from_here_on(@pieces))
}

// For each x, the highest value at any input that's x or less. Wherever that's above the function
// itself, a lower input gives more.
pub fn Piecewise.highest_so_far(self) -> Answers {
  claim are_separate(result.unbounded)
  claim every x: Rational {
    every y: Rational {
      result.outcome(x)?.has_at_least(y) == some(reaches_by(@pieces, x, y))
    }
  }

  answers_from(answering.highest_so_far(@pieces))
}

// Reads pieces such as "[0, 100]: 0.5 x + 4; (100, inf): 0.3 x", with a semicolon or a line break
// between them. A square bracket owns its end of a stretch, and a round one doesn't.
pub fn Piecewise.parse(text: Str) -> Piecewise fails ParseError | Overlap {
  spec written = notation.entries(text)

  claim succeeds == notation.is_function(text)
  claim if succeeds { result.is_written_as(text) }
  claim (fails ParseError(_)) == any entry in written { not notation.is_piece(entry) }
  claim if fails Overlap { first, second, shared } {
    first < second < written.size and every x: Rational {
      shared.holds(x)
        == (notation.piece_at(written[first], x) is not none
          and notation.piece_at(written[second], x) is not none)
    }
  }

  entries = split_entries(text)
  pieces = entries.map(entry => Piece.parse(entry))
  prove pieces.size == written.size
  prove every i in 0..entries.size {
    pieces[i].is_written_as(written[i]) and notation.is_piece(written[i])
  }

  Piecewise(pieces) catch overlap {
    spec shared = overlap.shared.member()
    prove notation.piece_at(written[overlap.first], shared) is not none
    prove notation.piece_at(written[overlap.second], shared) is not none
    fail overlap
  }
}

// The function gives the values that the pieces in this text do, and no others.
pub spec fn Piecewise.is_written_as(self, text: [u8]) -> Bool {
  every x: Rational {
    every y: Rational {
      (@value_at(x) == some(y))
        == any entry in notation.entries(text) { notation.piece_at(entry, x) == some(y) }
    }
  }
}

// It prints on one line, as `parse` reads it.
pub Piecewise is Shown {
  fn text(self) -> Text {
    claim notation.is_function(result) and @is_written_as(result)

    texts = @pieces.map(piece => piece.text())
    text = texts.join("; ")
    proof reading_back.entries_read_back(texts, text)
    prove every i in 0..@pieces.size { @pieces[i].is_printed_as(notation.entries(text)[i]) }
    text
  }
}

// So JSON and other formats hold a function as its text.
pub Piecewise is FromText {
  fn read(text: Str) -> Piecewise? {
    claim (result is not none) == notation.is_function(text)
    claim if result is some(function) { function.is_written_as(text) }

    Piecewise.parse(text) catch _ { return none }
  }
}

// The claims above combine two values with these. Each gives none unless there are two.

pub spec fn sum_of(a: Rational?, b: Rational?) -> Rational? { (try a).plus(try b) }

pub spec fn difference_of(a: Rational?, b: Rational?) -> Rational? { (try a).minus(try b) }

pub spec fn lower_of(a: Rational?, b: Rational?) -> Rational? {
  if (try a).is_less(try b) { a } else { b }
}

pub spec fn higher_of(a: Rational?, b: Rational?) -> Rational? {
  if (try a).is_less(try b) { b } else { a }
}

// Where a tier ends, for use in claims. That's where the next one starts, if there is one.
pub spec fn tier_end(tiers: [Tier], index: Int) -> Cut { tiering.tier_end(tiers, index) }

// The pieces give what a tier's line does, from its start to the next tier's.
pub spec fn follows_tier(pieces: [Piece], tiers: [Tier], index: Int) -> Bool {
  require 0 <= index < tiers.size

  tiering.follows_tier(pieces, tiers, index)
}

// `parts.unbounded` holds its stretches as pieces, whose lines mean nothing. The inputs that give
// any value at all are just those stretches, and `inputs_giving` is proved to leave no two
// touching.
fn answers_from(take parts: answering.Parts) -> Answers {
  proved require parts.are_standard()
  claim are_separate(result.unbounded)
  claim every asked: Rational { result.outcome(asked) == parts.outcome(asked) }

  Answers {
    reached: Piecewise { pieces: take parts.reached },
    approached: Piecewise { pieces: take parts.approached },
    unbounded: Piecewise { pieces: take parts.unbounded }.inputs_giving(Stretch.everywhere()),
  }
}
