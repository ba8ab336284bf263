fn sized(sizes: [Int]) -> Shelf { Shelf.of(sizes.map(size => Line { size })) }

test "a shelf gives back its lines in order, with repeats and unusable ones" {
  lines = [
    Line { size: 9, price: 5 },
    Line { size: 0 },
    Line { size: 9, stock: 0 },
    Line { size: 18 },
  ]
  expect Shelf.of(lines).lines == lines
  expect Line { size: 9 } == Line { size: 9, price: 0, stock: none }
}

test "the first line at fault is refused for its size, then its price, then its stock" {
  good = Line { size: 1 }
  later = Line { size: -3 }
  expect Shelf.of([good, Line { size: -2, price: -5, stock: -1 }, later]) fails :negative_size(-2)
  expect Shelf.of([Line { size: 1, price: -5, stock: -1 }, later]) fails :negative_price(-5)
  expect Shelf.of([good, Line { size: 0, stock: -1 }, later]) fails :negative_stock(-1)
}

test "a shelf's set has its usable sizes, and ignores quantities" {
  shelf = Shelf.of([
    Line { size: 6, stock: 1 },
    Line { size: 9, stock: 0 },
    Line { size: 0 },
    Line { size: 20 },
  ])
  expect shelf.totals() == Totals.of([6, 20])
  expect sized([]).totals(max_remainders: 0) == Totals.of([])
}

test "a shelf's set packs as any other set does" {
  set = sized([250, 500, 1000, 2000, 5000]).totals()
  expect set == Totals.of([250])
  expect set.packing(12_250) == [totals.Packs { size: 250, count: 49 }]
}

test "a shelf's set has the limit and refusals of any set" {
  expect sized([6, 9, 20]).totals(max_remainders: 5) fails :too_many_remainders(5)
  expect sized([10_000_001, 10_000_002]).totals() fails :too_many_remainders(10_000_000)
  expect sized([3, Int.max_value()]).totals() fails :too_large
}

test "a shelf's refusal says which number is at fault" {
  expect "{ShelfProblem.negative_size(-3)}" == "a pack can't have a size of -3"
  expect "{ShelfProblem.negative_price(-5)}" == "a pack can't have a price of -5"
  expect "{ShelfProblem.negative_stock(-1)}" == "a line can't have a stock of -1"
}
