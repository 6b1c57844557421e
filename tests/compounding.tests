// Functions that are fed into themselves day after day, which gives them long numbers.

import piecewise { Fraction, Piecewise, Stretch }
import ./long_numbers { day_by_day }

// Interest and the fee cancel out for a balance of 20000/3, so no bounds can settle what happens
// there.
fn balance() -> Piecewise {
  day_by_day(Piecewise.parse("(-inf, inf): 1.0003 x - 2"), 100)
}

test "a compounded balance breaks even at exactly one input" {
  found = balance().compare(Piecewise.parse("(-inf, inf): x"))
  expect "{found.lower} {found.equal} {found.higher}"
    == "[(-inf, 20000/3)] [[20000/3, 20000/3]] [(20000/3, inf)]"
}

// What a step at the break-even balance makes of the balances that start in this stretch.
fn stepped_balance(inputs: Str) -> Text {
  step = Piecewise.parse("(-inf, 20000/3): 0; [20000/3, inf): 1")
  "{step.compose(balance().within(Stretch.parse(inputs) else panic("bad stretch")))}"
}

test stepped_balance {
  "[0, 20000/3]" => "[0, 20000/3): 0; [20000/3, 20000/3]: 1"
  "[0, 20000/3)" => "[0, 20000/3): 0"
}
