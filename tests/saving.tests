// Functions and fractions that are saved as JSON.

import json { Json }
import piecewise { Fraction, Line, Piecewise }
import ./sketches { Sketch }

data Tariff is Json { price: Piecewise, discount: Fraction }

test "what's printed reads back, in JSON too" (sketch: Sketch) {
  tariff = Tariff { price: sketch.function(), discount: Fraction(1, 3) }
  expect Piecewise.parse("{tariff.price}") == tariff.price
  expect json.decode<Tariff>(json.encode(tariff)) == tariff
}

// A round trip can't see a change that would leave saved files unreadable.
test "JSON holds a function and a fraction as their text" {
  tariff =
    json.decode<Tariff>(`{"price": "[0, 2.5): 0.075 x; [2.5, inf): 4", "discount": "-0.125"}`)
  expect json.encode(tariff) == `{"price":"[0, 2.5): 0.075 x; [2.5, inf): 4","discount":"-0.125"}`
}

test "JSON that was saved with fractions loads, and is saved with decimals" {
  saved = json.decode<Tariff>(`{"price":"[0, 5/2]: 1/10 x - 3/4","discount":"-1/8"}`)
  expect json.encode(saved) == `{"price":"[0, 2.5]: 0.1 x - 0.75","discount":"-0.125"}`
  expect json.decode<Tariff>(json.encode(saved)) == saved
}

test "JSON holds numbers of any length" {
  long = Fraction.parse("0." + "3".repeat(6000)) else never
  tariff = Tariff { price: Piecewise.straight(Line.proportional(long)), discount: long }
  expect json.decode<Tariff>(json.encode(tariff)) == tariff
}

expect json.decode<Tariff>(`{"price": "[0, 1]: x; [0, 1]: 2", "discount": "0"}`) fails _
expect json.decode<Tariff>(`{"price": "", "discount": 0.1}`) fails _
