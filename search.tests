import ./shelf_model { Few, SmallOrder, SmallShelf }

fn found(lines: [Line], order: Int, most: Int) -> Found {
  find(lines, Units.of(lines), order, most)
}

test "a larger total wins if it's cheaper" {
  lines = [Line { size: 9, price: 550 }, Line { size: 20, price: 1000 }]
  expect found(lines, 18, 19) == :best([2, 0])
  expect found(lines, 18, 20) == :best([0, 1])
  expect found(lines, 19, 19)
    == :nearest(Nearest { below: 18, below_cost: 1100, above: 20, above_cost: 1000 })
}

test "a search finds what the model does" (sample: SmallShelf, under: SmallOrder, allowance: Few) {
  lines = sample.lines()
  order = under + 1
  if lines.any(line => line.is_usable()) {
    expect found(lines, order, order + allowance) == shelf_model.answer(lines, order, allowance)
  }
}
