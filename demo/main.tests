import system { FakeLog, FakeStdout }

test "the bakery answers its customers" {
  var stdout = FakeStdout.new()
  code = with Console = edit stdout, Log = FakeLog.new() { main() }
  expect code == 0
  expect stdout.out.utf8_lossy().lines() == [
    "Boxes of [6, 9, 12, 20]: 22 gaps, ending at 43",
    "Sizes that could be dropped: [12]",
    "An order of 43: can't be filled, but 42 or 44 can",
    "An order of 44: 1 x 20 + 2 x 9 + 1 x 6",
    "An order of 1000001: 49999 x 20 + 1 x 9 + 2 x 6",
    "Without the box of 20: the gaps never end, since every size is a multiple of 3",
    "With twice as much in each box: totals of [12, 18, 40]",
    "Buying from a rival as well: 12 gaps, ending at 23",
    "Orders that either could fill alone: totals of [15, 20]",
    "Can we fill all that the rival can? false",
  ]
}
