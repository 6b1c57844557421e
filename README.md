# piecewise

This is a Stet package for functions that are made of straight pieces and jumps, such as tiered
prices, commission plans and travel times. You can add them, take the lower of two, feed one into
another, invert them, and find exactly where one beats another. Every number is a fraction of any
size, so nothing is rounded.

## A first example

Add the package to your project with `stet add PATH/TO/THIS/FOLDER local/piecewise`. Then write each
function as text, with a stretch of inputs and a line for each piece. The comment below each print
shows what it prints.

```stet
import local/piecewise { Fraction, Piecewise }

fn main() {
  // The price of x kilos. A square bracket owns its end, so 10 kilos get the discount.
  roaster = Piecewise.parse("[0, 10): 12 x; [10, inf): 8 x")
  wholesaler = Piecewise.parse("[0, inf): 7 x + 30")

  // Where is the roaster cheaper?
  for stretch in roaster.compare(wholesaler).lower { Console.print("{stretch}") }
  // [0, 6)
  // [10, 30)

  // What's the best price for each order, and for 6.5 kilos?
  best = roaster.min(wholesaler)
  Console.print("{best}")
  // [0, 6]: 12 x; (6, 10): 7 x + 30; [10, 30]: 8 x; (30, inf): 7 x + 30

  if best.at(Fraction(13, 2)) is some(price) { Console.print("{price}") }
  // 75.5

  // What does the wholesaler's agent earn for selling x kilos?
  commission = Piecewise.parse("[0, 100): 0.05 x; [100, inf): 0.05 x + 25")
  Console.print("{commission.compose(wholesaler)}")
  // [0, 10): 0.35 x + 1.5; [10, inf): 0.35 x + 26.5

  // How many kilos does x buy?
  Console.print("{wholesaler.inverse()}")
  // [30, inf): 1/7 x - 30/7

  // The roaster charges the same for two different orders, so its price has no inverse.
  _ = roaster.inverse() catch refusal { Console.print("{refusal}") }
  // the inputs in [20/3, 15) share the outputs in [80, 120)
}
```

demo/main.stet is another program that you can start from.

## Filling gaps

**`add`, `sub`, `min`, `max` and `compare` drop every input that only one of the two functions
covers,** without telling you. So a supplier with a least order takes away the best price for small
orders, and a bonus that starts at 100 takes away the pay below 100.

To keep those inputs, use `f.filled_from(g)`. It has f's value wherever f has one, and otherwise g's.
It has no value where neither has, and is never refused.

For the best of two offers, take their minimum and fill it from both. If there are more, do the same
with the best so far and the next offer, one offer at a time. Don't leave the filling until the end,
since a gap then takes the first offer that covers it, which may not be the lowest.

```stet
import local/piecewise { Piecewise }

fn best_price(offers: [Piecewise]) -> Piecewise {
  var best = Piecewise.parse("")  // This has no values yet.
  for offer in offers { best = best.min(offer).filled_from(best).filled_from(offer) }
  best
}

fn main() {
  shop = Piecewise.parse("[0, inf): 12 x")
  market = Piecewise.parse("[5, inf): 10 x")
  bulk = Piecewise.parse("[10, inf): 8 x")

  // A plain minimum has no price for less than 10 kilos.
  Console.print("{shop.min(market).min(bulk)}")
  // [10, inf): 8 x

  Console.print("{best_price([shop, market, bulk])}")
  // [0, 5): 12 x; [5, 10): 10 x; [10, inf): 8 x

  // For a bonus, fill it with 0 before you add it.
  pay = Piecewise.parse("[0, inf): 12 x")
  bonus = Piecewise.parse("[100, inf): 25").filled_from(Piecewise.parse("[0, inf): 0"))
  Console.print("{pay.add(bonus)}")
  // [0, 100): 12 x; [100, inf): 12 x + 25
}
```

## Describing a function

There are four ways to make a function. It may have gaps, where it has no value.

| Call | What it takes |
|-|-|
| `Piecewise.parse(text)` | Pieces as above, with `;` or a line break between them. A number is like `5`, `-2/3` or `0.15`. |
| `Piecewise.of_tiers(tiers)` | A `Tier { from, line }` for each breakpoint, from left to right. The last tier never ends. |
| `Piecewise(pieces)` | A `Piece { stretch, line }` for each piece, in any order. Pieces that overlap are refused. |
| `Piecewise.straight(line)` | One `Line { slope, intercept }`, for every input. |

In code, a breakpoint is a `Cut`, which says which side owns it. `:just_below(x)` gives x to the
right, and `:just_above(x)` to the left. `Stretch.between(from, to)` is what lies between two cuts.

```stet
import local/piecewise { Fraction, Line, Piecewise, Tier }

fn main() {
  // Postage is 5 up to and including 2.5 kilos. Above that it jumps to 8, and grows by 2 a kilo.
  limit = Fraction(5, 2)
  postage = Piecewise.of_tiers([
    Tier { from: :just_above(Fraction(0)), line: Line.flat(Fraction(5)) },
    Tier { from: :just_above(limit), line: Line.through(limit, Fraction(8), Fraction(2)) },
  ])

  Console.print("{postage}")
  // (0, 2.5]: 5; (2.5, inf): 2 x + 3
}
```

## Using one

| Call | What it gives |
|-|-|
| `f.at(x)` | The value, or none if x is in no piece. |
| `f.pieces` | The pieces, from left to right. |
| `f == g` | Whether the two agree everywhere. |
| `f.add(g)`, `f.sub(g)`, `f.min(g)`, `f.max(g)` | A function that has a value only where both do. See [Filling gaps](#filling-gaps). |
| `f.filled_from(g)` | f wherever it has a value, and g everywhere else. |
| `f.scale(factor)`, `f.within(stretch)` | f times a number, and f on just that stretch. |
| `f.compose(g)` | The function that takes x to f(g(x)). |
| `f.inverse()` | The function that undoes f. If two inputs share an output, it fails with a stretch of such `outputs`, and the stretches of `inputs` that give them. |
| `f.compare(g)` | The stretches where f is `lower`, `equal` and `higher`. |
| `f.inputs_giving(stretch)` | The stretches where f's value is in that stretch. |
| `f.least_to_reach()`, `f.most_within()`, `f.lowest_from_here_on()`, `f.highest_so_far()` | The best input or value, for every number at once. See [Targets, budgets and best prices](#targets-budgets-and-best-prices). |

The inverse of a function that jumps has no value for the outputs that were skipped.

Functions and fractions print as text that `parse` reads back, and JSON holds them as that text. A
number prints as a decimal with no needless zeros, such as `12`, `0.07` or `-2.5`, however it was
typed or worked out. Every place is printed, even if there are thousands. If its decimal would never
end, it prints as a fraction, such as `20/3`. A fraction's `to_float()` is the one call that rounds.
It gives the nearest F64, or none if that would be infinite.

NOTES.md has the finer rules, such as which spellings are refused and which piece owns a corner.

## Targets, budgets and best prices

A quota, a cap or a bulk discount repeats an output, so most real plans have no inverse. These four
questions can be put to any function, and are never refused.

| Call | For each | It finds |
|-|-|-|
| `f.least_to_reach()` | target y | The least input whose value is y or more. |
| `f.most_within()` | budget y | The greatest input whose value is y or less. |
| `f.lowest_from_here_on()` | x | The lowest value at any input that's x or more. |
| `f.highest_so_far()` | x | The highest value at any input that's x or less. |

Only inputs where f has a value count, but you can ask about any number, even in a gap or beyond f's
ends. There isn't always a best one, so each call gives `Answers`, with three parts. A number is in
just one of them, or in none if no input qualifies.

- `reached` is a function that gives the best answer, where it can really be had.
- `approached` is a function that gives a limit, where you can come as near to it as you like but
  can't have it. If a discount starts above 10 kilos and not at 10, then 10.01 kilos cost less than
  10.1, and 10.001 less again, so no order is the cheapest.
- `unbounded` has the stretches where the candidates get better without limit, as when a budget
  covers a capped price. They go from left to right, and no two touch.

```stet
import local/piecewise { Fraction, Piecewise }

fn main() {
  // A budget. Postage for x kilos is 5 up to 1 kilo, 8 below 2, and then grows until 30.
  postage = Piecewise.parse("(0, 1]: 5; (1, 2): 8; [2, 30]: 4 x + 2")
  heaviest = postage.most_within()

  // A printed function always calls its input x, though here that's the budget.
  Console.print("{heaviest.reached}")
  // [5, 8): 1; [10, 122]: 0.25 x - 0.5; (122, inf): 30

  if heaviest.reached.at(Fraction(20)) is some(kilos) { Console.print("{kilos}") }
  // 4.5

  // 9 pays for any weight below 2 kilos, but not for 2. Less than 5 pays for nothing.
  Console.print("{heaviest.approached}")
  // [8, 10): 2

  // A bulk discount. If you need between 20/3 and 10 kilos, it's cheaper to pay 80 for 10.
  price = Piecewise.parse("[0, 10): 12 x; [10, inf): 8 x")
  cheapest = price.lowest_from_here_on().reached
  Console.print("{cheapest}")
  // (-inf, 0]: 0; (0, 20/3]: 12 x; (20/3, 10]: 80; (10, inf): 8 x

  // The most that this price buys is how much to order.
  Console.print("{price.most_within().reached.compose(cheapest)}")
  // (-inf, 0]: 0; (0, 20/3): x; [20/3, 10]: 10; (10, inf): x

  // If 10 kilos don't get the discount, 80 is only approached.
  above_ten = Piecewise.parse("[0, 10]: 12 x; (10, inf): 8 x")
  Console.print("{above_ten.lowest_from_here_on().approached}")
  // (20/3, 10]: 80
}
```

## What's proved

These hold for every function and every rational input. They rely on what Stet's `big` package and
its standard library claim of themselves.

- No call runs forever or panics, given enough memory and stack. The one exception is
  `Fraction(n, 0)`, which is a caller's mistake and panics.
- Fractions add, subtract, multiply, divide and compare exactly.
- A function read from text gives the values that were written, to the last decimal place, and no
  others. Text is refused only if a piece is malformed or empty, or two overlap. src/notation.stet
  says what text means.
- A function made from pieces or tiers gives the values described, and no others. Pieces are refused
  only if two overlap. Tiers are refused only if one holds no input, as when they're out of order,
  and the first such tier is named.
- A function or a fraction that's printed reads back the same.
- A number by itself prints as a decimal, if its decimal ends. One that was typed as a decimal keeps
  its digits, and only zeros are tidied: `2.50` prints as `2.5`, and `.5` as `0.5`.
- Functions that agree everywhere have identical pieces.
- `add`, `sub`, `scale`, `min`, `max` and `within` give the right value wherever there should be
  one, and no value anywhere else.
- A filled function gives the first function's value wherever that has one, and the second's
  everywhere else. So a minimum of two offers that's filled from both prices every order that either
  takes, at the lowest price on offer.
- A composition gives exactly the value of applying its two functions in turn, even at jumps.
- An inverse gives x for y exactly when the function gives y for x. It's refused exactly when two
  inputs share an output.
- A refused inverse names outputs that really repeat, and exactly the inputs that give them. Other
  outputs may repeat too. It picks among them by the rule in NOTES.md.
- The stretches from `compare` and `inputs_giving` hold exactly the inputs that they should. They're
  in order, and no two in a list touch.
- Each of the four questions gives every number its one true outcome. A reached answer can be had,
  and no input that qualifies does better. An approached one can't be had or beaten, but candidates
  come as near to it as you like. The unbounded stretches are in order, and no two touch.
- A function that only rises, and never stays level, always has an inverse. Wherever that inverse
  has a value, `least_to_reach` and `most_within` both reach that value.

## What's only tested

- That `to_float` gives the nearest float is tested against exact arithmetic, with ties and with
  numbers beyond both ends of the floats.
- JSON uses the proved printing and parsing, but the trip through JSON itself is only tested.
- That a stretch or a whole function spells its numbers as they're spelled by themselves is only
  tested, though their values are proved.
- The wording of refusals is only tested, and so is which part of the text a `ParseError` quotes.
- Speed is only tested. A script loosely times functions of 100,000 pieces, a formula of 6,000 terms,
  and most of the jobs with many digits below. Tests check that a function whose numbers have many
  digits combines with an ordinary one in linear work, away from crossings and lone inputs. Nothing
  times the balance below crossing every tier, or checks how much memory a call holds at once.

The tests also compare the operations with plain models, on generated functions. Some of those are
small, and some have dozens of pieces and numbers beyond 64 bits.

## Speed

The time that a call takes depends on how many pieces there are, and on how many digits their numbers
have. The package limits neither, so bound the size of any text that comes from outside. Reading it
can take the square of its length.

### Many pieces

`at` is a binary search. The other calls take about n log n steps for n pieces in and out, and
composing functions that go up and down can multiply their numbers of pieces. A piece whose numbers
have few digits takes about 500 bytes.

These times, in seconds, are for functions of 100,000 random pieces that cross often. On a busy
machine they can be half as much again. Filling gaps takes about as much time as a sum.

| Decimal places | 2 | 4 | 17 |
|-|-|-|-|
| `add` | 0.2 | 0.3 | 0.9 |
| `min`, `max` or `compare` | 0.7 | 1.1 | 3.3 |
| `compose` with a function that rises | 0.2 | 0.3 | 1.2 |
| `inverse` | 0.2 | 0.2 | 0.4 |
| The slowest of the four questions | 0.6 | 0.9 | 2.0 |
| `parse` | 0.2 | 0.3 | 0.6 |
| Printing | 0.1 | 0.1 | 0.3 |

### Many digits

Totals and compounded balances grow long numbers, which are those with many digits. Combining one of
those functions with one whose numbers are short takes a few passes over the digits for each piece.
But each new number that's worked out from two long ones takes the square of their digits. That's so
for a value from `at`, a place where two functions cross, and a breakpoint that's fed back through a
line with long numbers.

| Job | Digits | Seconds |
|-|-|-|
| Adding up 1,500 supply curves of two pieces each, in turn | 2,300 | 1.2 |
| 730 days of a rate with two tiers, day by day | 2,900 | 2.2 |
| The same, [by doubling](#compounding-over-many-days) | 2,900 | 0.4 |
| `add`, `min`, `max` or `compare` of a ten-year balance and 1,000 tiers that it doesn't cross | 14,600 | 0.1 |
| `min` or `max`, if it crosses every tier | 14,600 | 19 |
| `compare`, if it crosses every tier | 14,600 | 37 |
| Feeding that balance into the 1,000 tiers | 14,600 | 6 |

### Compounding over many days

Feeding the total so far into one more day visits all of its pieces every day. Feeding a span of days
into itself doubles it, so 730 days take 15 compositions and not 729. Both ways give the same
function.

```stet
import local/piecewise { Fraction, Line, Piecewise }

fn by_doubling(day: Piecewise, days: Size) -> Piecewise {
  var total = Piecewise.straight(Line.proportional(Fraction(1))), span = copy day, left = days
  while left > 0 {
    if left % 2 == 1 { total = span.compose(total) }
    left /= 2
    if left > 0 { span = span.compose(span) }
  }

  total
}

fn main() {
  day = Piecewise.parse("[0, 10000]: 1.0001 x; (10000, inf): 1.0002 x - 1")
  two_years = by_doubling(day, 730)
  if two_years.at(Fraction(9500))?.to_float() is some(balance) {
    Console.print("{two_years.pieces.size} pieces, and 9500 grows to {balance.to_fixed(4)}")
  }
  // 731 pieces, and 9500 grows to 10221.7984
}
```
