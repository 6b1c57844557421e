import piecewise { Answers, Piecewise }
import ./searching { Question }
import ./sketches { Sketch }

// A commission with a quota, a bonus and a cap.
const commission = "[0, 100): 0; [100, 500]: 0.1 x + 15; (500, inf): 65"
const postage = "(0, 1]: 5; (1, 2): 8; [2, 30]: 4 x + 2"

// Gaps, a lone input and a falling piece.
const scattered = "[0, 1): x; [2, 2]: 1; (3, 4]: 5 - x"

// What's reached, what's approached and where it's unbounded.
fn shown(answers: Answers) -> Text {
  unbounded = answers.unbounded.map(stretch => "{stretch}").join(" ")
  "{answers.reached} | {answers.approached} | {unbounded}"
}

fn least_to_reach(text: Str) -> Text { shown(Piecewise.parse(text).least_to_reach()) }

test least_to_reach {
  commission                => "(-inf, 0]: 0; (0, 25]: 100; (25, 65]: 10 x - 150 |  | "
  postage                   => "(8, 10]: 2; (10, 122]: 1/4 x - 1/2 | (-inf, 5]: 0; (5, 8]: 1 | "
  scattered                 => "(-inf, 0]: 0; (0, 1): x; [1, 1]: 2 | (1, 2): 3 | "
  // Only the targets that the first piece meets are unbounded.
  "(-inf, 0]: 5; (0, 9): x" => "(5, 9): x |  | (-inf, 5]"
  "(-inf, inf): -x"         => " |  | (-inf, inf)"
  ""                        => " |  | "
}

fn highest_so_far(text: Str) -> Text { shown(Piecewise.parse(text).highest_so_far()) }

test highest_so_far {
  // Income with a grant that stops at 1000.
  "[0, 1000): x + 300; [1000, inf): x" => "[0, 1000): x + 300; [1300, inf): x | [1000, 1300): 1300 | "
  scattered                            => "[0, 1): x; [2, 3]: 1 | [1, 2): 1; (3, inf): 2 | "
  // A value that was had isn't lost when a later piece only comes near it.
  "[0, 1]: x; (1, 2]: 2 - x"           => "[0, 1]: x; (1, inf): 1 |  | "
  "(-inf, inf): -x"                    => " |  | (-inf, inf)"
  ""                                   => " |  | "
}

test "each number gets the outcome that a search finds" (sketch: Sketch) {
  for question in Question.all { question.expect_as_searched(sketch.pieces()) }
}
