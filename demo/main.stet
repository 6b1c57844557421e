// A program that uses the package. It compares two price lists, and works out a seller's pay.

import piecewise { Fraction, Piecewise, Stretch }

fn show(title: Str, function: Piecewise) {
  Console.print(title)
  for piece in function.pieces { Console.print("  {piece}") }
}

fn listed(stretches: [Stretch]) -> Text { stretches.map(stretch => "{stretch}").join(" and ") }

fn main() {
  // The price of x kilos of coffee. From 10 kilos on, the roaster takes a third off the whole
  // order.
  roaster = Piecewise.parse("[0, 10): 12 x; [10, inf): 8 x")
  wholesaler = Piecewise.parse("[0, 40]: 7 x + 30; (40, inf): 9 x - 50")

  comparison = roaster.compare(wholesaler)
  Console.print("The roaster is cheaper in {listed(comparison.lower)}")
  Console.print("The wholesaler is cheaper in {listed(comparison.higher)}")
  show("The best price", roaster.min(wholesaler))

  // The wholesaler's agent earns 5% of an order, and a bonus of 25 if it comes to 400 or more.
  commission = Piecewise.parse("[0, 400): 0.05 x; [400, inf): 0.05 x + 25")
  pay = commission.compose(wholesaler)
  show("The agent's pay for x kilos", pay)

  kilos_for_pay = pay.inverse()
  for wanted in [Fraction(10), Fraction(30), Fraction(50)] {
    match kilos_for_pay.at(wanted) {
      some(kilos) => Console.print("To earn {wanted}, sell {kilos} kilos")
      none => Console.print("No order pays exactly {wanted}")
    }
  }

  _ = roaster.inverse() catch refusal {
    Console.print("The roaster's price doesn't tell the weight: {refusal}")
  }
}
