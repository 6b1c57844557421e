import piecewise { Answers, Piecewise }
import ./searching { Question }
import ./sketches { Sketch }

// A commission with a quota, a bonus and a cap.
const commission = "[0, 100): 0; [100, 500]: 0.1 x + 15; (500, inf): 65"
const discount = "[0, 10): 12 x; [10, inf): 8 x"
const two_discounts = "[0, 5): 12 x; [5, 10): 10 x; [10, inf): 8 x"
const postage = "(0, 1]: 5; (1, 2): 8; [2, 30]: 4 x + 2"

// Arrival time by departure time, where a fast train overtakes a slow one.
const trains = "[0, 10]: 40; (10, 20]: 70; (20, 30]: 55"

// Gaps, a lone input and a falling piece.
const scattered = "[0, 1): x; [2, 2]: 1; (3, 4]: 5 - x"

// What's reached, what's approached and where it's unbounded.
fn shown(answers: Answers) -> Text {
  unbounded = answers.unbounded.map(stretch => "{stretch}").join(" ")
  "{answers.reached} | {answers.approached} | {unbounded}"
}

fn least_to_reach(text: Str) -> Text { shown(Piecewise.parse(text).least_to_reach()) }

test least_to_reach {
  commission                => "(-inf, 0]: 0; (0, 25]: 100; (25, 65]: 10 x - 150 |  | "
  postage                   => "(8, 10]: 2; (10, 122]: 0.25 x - 0.5 | (-inf, 5]: 0; (5, 8]: 1 | "
  scattered                 => "(-inf, 0]: 0; (0, 1): x; [1, 1]: 2 | (1, 2): 3 | "
  // Only the targets that the first piece meets are unbounded.
  "(-inf, 0]: 5; (0, 9): x" => "(5, 9): x |  | (-inf, 5]"
  "(-inf, inf): -x"         => " |  | (-inf, inf)"
  ""                        => " |  | "
}

fn most_within(text: Str) -> Text { shown(Piecewise.parse(text).most_within()) }

test most_within {
  commission        => "[25, 65): 10 x - 150 | [0, 25): 100 | [65, inf)"
  discount          => "[0, 80): 1/12 x; [80, inf): 0.125 x |  | "
  two_discounts     => "[0, 50): 1/12 x; [50, 80): 0.1 x; [80, inf): 0.125 x |  | "
  postage           => "[5, 8): 1; [10, 122]: 0.25 x - 0.5; (122, inf): 30 | [8, 10): 2 | "
  trains            => "[40, 55): 10; [55, inf): 30 |  | "
  scattered         => "[0, 1): x; [1, inf): 4 |  | "
  "(-inf, inf): -x" => " |  | (-inf, inf)"
  ""                => " |  | "
}

fn lowest_from_here_on(text: Str) -> Text { shown(Piecewise.parse(text).lowest_from_here_on()) }

test lowest_from_here_on {
  discount                        => "(-inf, 0]: 0; (0, 20/3]: 12 x; (20/3, 10]: 80; (10, inf): 8 x |  | "
  two_discounts                   => "(-inf, 0]: 0; (0, 25/6]: 12 x; (25/6, 5]: 50; (5, 8]: 10 x; (8, 10]: 80; (10, inf): 8 x |  | "
  // No order is the cheapest if the discount starts above 10.
  "[0, 10]: 12 x; (10, inf): 8 x" => "(-inf, 0]: 0; (0, 20/3]: 12 x; (10, inf): 8 x | (20/3, 10]: 80 | "
  trains                          => "(-inf, 10]: 40; (10, 30]: 55 |  | "
  scattered                       => "(-inf, 0]: 0; (0, 1]: x; (1, 4]: 1 |  | "
  "(-inf, inf): -x"               => " |  | (-inf, inf)"
  ""                              => " |  | "
}

fn highest_so_far(text: Str) -> Text { shown(Piecewise.parse(text).highest_so_far()) }

test highest_so_far {
  // Income with a grant that stops at 1000.
  "[0, 1000): x + 300; [1000, inf): x" => "[0, 1000): x + 300; [1300, inf): x | [1000, 1300): 1300 | "
  scattered                            => "[0, 1): x; [2, 3]: 1 | [1, 2): 1; (3, inf): 2 | "
  // A value that was had isn't lost when a later piece only comes near it.
  "[0, 1]: x; (1, 2]: 2 - x"           => "[0, 1]: x; (1, inf): 1 |  | "
  "(-inf, inf): -x"                    => " |  | (-inf, inf)"
  ""                                   => " |  | "
}

test "the most within the lowest price says how much to order, though there's no inverse" {
  price = Piecewise.parse(discount)
  order = price.most_within().reached.compose(price.lowest_from_here_on().reached)
  expect "{order}" == "(-inf, 0]: 0; (0, 20/3): x; [20/3, 10]: 10; (10, inf): x"
  expect price.inverse() fails refusal and "{refusal.outputs}" == "[80, 120)"
}

test "each question gives each number the outcome that a search finds" (sketch: Sketch) {
  for question in Question.all { question.expect_as_searched(sketch.pieces()) }
}
