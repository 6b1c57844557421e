// A plain model of the questions. It answers one number at a time, by trying each input where
// something changes, and one input between each of those and the next.

import piecewise { Answers, Fraction, Line, Piece, Piecewise }
import ./sketches { probes }

pub type Question = least_to_reach | most_within | lowest_from_here_on | highest_so_far

type Outcome = reached(Fraction) | approached(Fraction) | unbounded | nothing

fn Question.put_to(self, function: Piecewise) -> Answers {
  match self {
    :least_to_reach => function.least_to_reach()
    :most_within => function.most_within()
    :lowest_from_here_on => function.lowest_from_here_on()
    :highest_so_far => function.highest_so_far()
  }
}

// The line that takes inputs like x to their candidates, or none if x doesn't qualify.
fn Question.candidates(self, pieces: [Piece], asked: Fraction, x: Fraction) -> Line? {
  line = (try pieces.first_where(piece => piece.stretch.has(x))).line
  (y, input) = (line.at(x), Line.proportional(Fraction(1)))
  match self {
    :least_to_reach => if y.compare(asked) >= 0 { input } else { none }
    :most_within => if y.compare(asked) <= 0 { input } else { none }
    :lowest_from_here_on => if x.compare(asked) >= 0 { line } else { none }
    :highest_so_far => if x.compare(asked) <= 0 { line } else { none }
  }
}

// This is 1 if the greatest candidate is wanted, and -1 if the least is.
table Question.direction(self) -> Int {
  :least_to_reach or :lowest_from_here_on => -1
  :most_within or :highest_so_far         => 1
}

// The inputs where a piece ends, or where an input may start or stop qualifying, in order.
fn landmarks(pieces: [Piece], asked: Fraction) -> List<Fraction> {
  var found = Set.of([asked])
  for piece in pieces {
    for cut in [piece.stretch.from, piece.stretch.to] {
      if cut.number() is some(x) { found.add(x) }
    }

    if asked.sub(piece.line.intercept).div(piece.line.slope) is some(x) and piece.stretch.has(x) {
      found.add(x)
    }
  }

  var sorted = found.keys()
  sorted.sort_with((a, b) => a.compare(b) < 0)
  sorted
}

fn Question.search(self, pieces: [Piece], asked: Fraction) -> Outcome {
  marks = landmarks(pieces, asked)
  var had = List<Fraction>(), limits = List<Fraction>()
  for x in marks {
    if @candidates(pieces, asked, x) is some(line) { had.push(line.at(x)) }
  }

  for i in 0..=marks.size {
    x = if i == 0 {
      marks[0].sub(Fraction(1))
    } else if i == marks.size {
      marks[i - 1].add(Fraction(1))
    } else {
      marks[i - 1].add(marks[i]).mul(Fraction(1, 2))
    }

    line = @candidates(pieces, asked, x) else continue
    had.push(line.at(x))
    if line.slope.sign() == 0 { continue }
    better_end = marks.get(if line.slope.sign() == @direction() { i } else { i - 1 })
    limits.push(line.at(better_end else return :unbounded))
  }

  var best = had.first() else return :nothing
  for found in had + limits {
    if found.compare(best) == @direction() { best = found }
  }

  if had.has(best) { :reached(best) } else { :approached(best) }
}

fn outcome_in(answers: Answers, asked: Fraction) -> Outcome {
  var found = answers.unbounded.filter(each => each.has(asked)).map(_ => Outcome.unbounded)
  if answers.reached.at(asked) is some(best) { found.push(:reached(best)) }
  if answers.approached.at(asked) is some(limit) { found.push(:approached(limit)) }
  expect found.size <= 1
  found.pop() else :nothing
}

// Asks about each end of the pieces, of their values and of the answers. A search is slow, so
// `one_in` can thin out those numbers for a function of many pieces.
pub fn Question.expect_as_searched(self, pieces: [Piece], one_in: Size = 1) {
  answers = @put_to(Piecewise(pieces))
  stretches = (answers.reached.pieces + answers.approached.pieces).map(piece => piece.stretch)
    + answers.unbounded
    + pieces.flat_map(piece => [piece.stretch, piece.stretch.image(piece.line)])
  for index, asked in probes(stretches) {
    if index % one_in == 0 { expect outcome_in(answers, asked) == @search(pieces, asked) }
  }

  for function in [answers.reached, answers.approached] {
    expect Piecewise.parse("{function}").pieces == function.pieces
  }

  for i in 1..answers.unbounded.size {
    expect answers.unbounded[i - 1].to.is_before(answers.unbounded[i].from)
  }
}
