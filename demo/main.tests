import system { FakeLog, FakeStdout }

test "the demo prints exact answers" {
  var stdout = FakeStdout.new()
  code = with Console = edit stdout, Log = FakeLog.new() { main() }
  expect code == 0
  expect stdout.out.utf8_lossy() == """
    The roaster is cheaper in [0, 6) and [10, 30) and (50, inf)
    The wholesaler is cheaper in (6, 10) and (30, 50)
    The best price
      [0, 6]: 12 x
      (6, 10): 7 x + 30
      [10, 30]: 8 x
      (30, 40]: 7 x + 30
      (40, 50]: 9 x - 50
      (50, inf): 8 x
    The agent's pay for x kilos
      [0, 40]: 0.35 x + 1.5
      (40, 50): 0.45 x - 2.5
      [50, inf): 0.45 x + 22.5
    To earn 10, sell 170/7 kilos
    No order pays exactly 30
    To earn 50, sell 550/9 kilos
    The roaster's price doesn't tell the weight: the inputs in [20/3, 15) share the outputs in [80, 120)

    """
}
