// What must never happen to a caller, in terms of the calls that a caller makes. This file is only
// here for its proofs, and the package's users can't import it.

must not panic

import ./piecewise { Answers, Fraction, Outcome, Piecewise, Rational }
import ./src/inverting { is_repeated }
import ./src/laws
import ./src/questions { drops_from, reaches_by }
import ./src/reading_back
import ./src/typed_digits { without_needless_zeros }

// A composition never differs from applying its two functions in turn.
pub fn composing_is_applying_in_turn(outer: Piecewise, inner: Piecewise, x: Fraction) -> Bool {
  claim result

  at_once = outer.compose(inner).at(x)
  between = inner.at(x) else return at_once is none
  at_once == outer.at(between)
}

// The best price is never above either price, and is never one that nobody offers.
pub fn minimum_is_a_real_offer(f: Piecewise, g: Piecewise, x: Fraction) -> Bool {
  claim result

  best = f.min(g).at(x) else return f.at(x) is none or g.at(x) is none
  (some(a), some(b)) = (f.at(x), g.at(x)) else return false
  best.compare(a) <= 0 and best.compare(b) <= 0 and (best == a or best == b)
}

// Once its gaps are filled from both offers, the best price loses no order that either supplier
// takes. It's still one that somebody offers, and nobody offers less.
pub fn filled_minimum_loses_no_order(f: Piecewise, g: Piecewise, x: Fraction) -> Bool {
  claim result

  (first, second) = (f.at(x), g.at(x))
  best = f.min(g).filled_from(f).filled_from(g).at(x) else return first is none and second is none
  if first is some(a) and a.compare(best) < 0 { return false }
  if second is some(b) and b.compare(best) < 0 { return false }
  first == best or second == best
}

// Nobody is told that a function is lower at an input where it isn't.
pub fn lower_means_lower(f: Piecewise, g: Piecewise, index: Size, x: Fraction) -> Bool {
  claim result

  lower = f.compare(g).lower
  if index >= lower.size or not lower[index].has(x) { return true }
  f.at(x) is some(a) and g.at(x) is some(b) and a.compare(b) < 0
}

// An inverse never names an input that gives some other output.
pub fn inverse_never_guesses(f: Piecewise, y: Fraction) -> Bool {
  claim result

  back = f.inverse() catch _ { return true }
  x = back.at(y) else return true
  f.at(x) == y
}

// A function that's saved as text is never refused, or changed, when it's read again.
pub fn printing_loses_nothing(f: Piecewise) -> Bool {
  claim result

  back = Piecewise.parse("{f}") catch _ { return false }
  proof back.equals_by_values(f)
  back == f
}

// Nor is a number.
pub fn printing_loses_no_digit(number: Fraction) -> Bool {
  claim result

  proof reading_back.number_reads_back(number.value())
  Fraction.parse("{number}") == number
}

// A price that's typed as a decimal never comes back as a fraction, or with other digits. Equal
// numbers print alike, so this covers every number that could have been typed as one.
pub fn typed_digits_are_kept(typed: Str) -> Text? {
  claim (result is none) == (Fraction.parse(typed) is none)
  claim if result is some(printed) and not typed.bytes.has('/') {
    printed == without_needless_zeros(typed)
  }

  price = try Fraction.parse(typed)
  proof if not typed.bytes.has('/') { typed_digits.prints_as_typed(typed, price.value()) }
  "{price}"
}

// A function that only rises is never refused an inverse.
pub fn is_invertible(f: Piecewise) -> Bool {
  claim if only_rises(f) { result }

  _ = f.inverse() catch refusal {
    prove is_repeated(f.pieces, refusal.outputs.member())
    return false
  }

  true
}

pub spec fn only_rises(f: Piecewise) -> Bool {
  every a: Rational {
    every b: Rational {
      if a.is_less(b) and f.value_at(a) is some(low) and f.value_at(b) is some(high) {
        low.is_less(high)
      }
    }
  }
}

// Nor do its targets and budgets ever disagree with that inverse.
pub fn questions_follow_the_inverse(f: Piecewise, y: Fraction) -> Bool {
  claim if only_rises(f) { result }

  back = f.inverse() catch _ { return true }
  x = back.at(y) else return true
  (least, most) = (ask(f, :least_to_reach), ask(f, :most_within))
  proof if only_rises(f) {
    only_input_is_best(
      f,
      :least_to_reach,
      x.value(),
      y.value(),
      least.outcome(y.value()) else :nothing,
    )
    only_input_is_best(f, :most_within, x.value(), y.value(), most.outcome(y.value()) else :nothing)
  }

  least.reached.at(y) == x and most.reached.at(y) == x
}

// Nobody is told to buy what isn't for sale, or what they can't afford.
pub fn budget_is_never_exceeded(price: Piecewise, budget: Fraction) -> Bool {
  claim result

  answers = ask(price, :most_within)
  amount = answers.reached.at(budget) else return true
  prove answers.outcome(budget.value()) is some(:reached(best)) and best == amount.value()
  price.at(amount) is some(cost) and cost.compare(budget) <= 0
}

pub type Question = least_to_reach | most_within | lowest_from_here_on | highest_so_far

// No number is in two parts of the answers, or in the wrong one. This says so by which inputs
// qualify, and shares no definition of that with the four functions' own claims.
pub fn ask(f: Piecewise, question: Question) -> Answers {
  claim every asked: Rational {
    result.outcome(asked) is some(outcome) and is_true(outcome, f, question, asked)
  }

  answers = match question {
    :least_to_reach => f.least_to_reach()
    :most_within => f.most_within()
    :lowest_from_here_on => f.lowest_from_here_on()
    :highest_so_far => f.highest_so_far()
  }

  prove every asked: Rational {
    answers.outcome(asked) is some(outcome) and is_true(outcome, f, question, asked)
  } by {
    outcome = answers.outcome(asked) else :nothing
    prove every bound: Rational {
      answers.outcome(asked) is not none
        and question.admits(outcome, bound) == can_match(f, question, asked, bound)
    } by {
      matching_is_reaching(f, question, asked, bound)
    }

    bounds_settle_the_outcome(outcome, f, question, asked)
  }

  answers
}

pub spec fn is_true(outcome: Outcome, f: Piecewise, question: Question, asked: Rational) -> Bool {
  opaque

  match outcome {
    :reached(best) => (any x: Rational { candidate(f, question, asked, x) == some(best) })
      and every x: Rational {
        if candidate(f, question, asked, x) is some(other) { not question.prefers(other, best) }
      }
    :approached(limit) => not can_match(f, question, asked, limit) and every bound: Rational {
      if question.prefers(limit, bound) { can_match(f, question, asked, bound) }
    }
    :unbounded => every bound: Rational { can_match(f, question, asked, bound) }
    :nothing => every x: Rational { candidate(f, question, asked, x) is none }
  }
}

// The answer that the input x offers, or none if it doesn't qualify.
pub spec fn candidate(f: Piecewise, question: Question, asked: Rational, x: Rational) -> Rational? {
  y = try f.value_at(x)
  match question {
    :least_to_reach => if y.is_less(asked) { none } else { x }
    :most_within => if asked.is_less(y) { none } else { x }
    :lowest_from_here_on => if x.is_less(asked) { none } else { y }
    :highest_so_far => if asked.is_less(x) { none } else { y }
  }
}

pub spec fn Question.prefers(self, a: Rational, b: Rational) -> Bool {
  if self is :least_to_reach | :lowest_from_here_on { a.is_less(b) } else { b.is_less(a) }
}

// Some candidate is at least as good as the bound.
pub spec fn can_match(f: Piecewise, question: Question, asked: Rational, bound: Rational) -> Bool {
  any x: Rational {
    candidate(f, question, asked, x) is some(offer) and not question.prefers(bound, offer)
  }
}

spec fn Question.admits(self, outcome: Outcome, bound: Rational) -> Bool {
  if self is :least_to_reach | :lowest_from_here_on {
    outcome.has_at_most(bound)
  } else {
    outcome.has_at_least(bound)
  }
}

proof fn matching_is_reaching(f: Piecewise, question: Question, asked: Rational, bound: Rational) {
  claim can_match(f, question, asked, bound) == match question {
    :least_to_reach => reaches_by(f.pieces, bound, asked)
    :most_within => drops_from(f.pieces, bound, asked)
    :lowest_from_here_on => drops_from(f.pieces, asked, bound)
    :highest_so_far => reaches_by(f.pieces, asked, bound)
  }
}

proof fn bounds_settle_the_outcome(
  outcome: Outcome,
  f: Piecewise,
  question: Question,
  asked: Rational,
) {
  require every bound: Rational {
    question.admits(outcome, bound) == can_match(f, question, asked, bound)
  }

  claim is_true(outcome, f, question, asked)

  prove every x: Rational {
    if candidate(f, question, asked, x) is some(offer) {
      can_match(f, question, asked, offer) and question.admits(outcome, offer)
    }
  }
}

proof fn only_input_is_best(
  f: Piecewise,
  question: Question,
  x: Rational,
  y: Rational,
  outcome: Outcome,
) {
  require only_rises(f), f.value_at(x) == some(y), question is :least_to_reach | :most_within
  require is_true(outcome, f, question, y)
  claim outcome == :reached(x)

  // No candidate is better than x. So they aren't unbounded, and come near to no better limit.
  beyond = if question is :least_to_reach { laws.one_below(x) } else { laws.one_above(x) }
  prove not can_match(f, question, y, beyond)
  if outcome is :approached(limit) {
    between = if limit.is_less(x) { laws.mediant(limit, x) } else { laws.mediant(x, limit) }
    prove if question.prefers(limit, x) {
      question.prefers(limit, between) and not can_match(f, question, y, between)
    }
  }
}
