type Few = Int where 0 <= it <= 4

test "a first line fills its multiples, as far as its stock goes" {
  var scores = blank_scores(7)
  counts = add_line(edit scores, Supply { size: 2, price: 5, stock: 2 })
  expect scores.map(score => score.is_filled()) == [true, false, true, false, true, false, false]
  expect counts[4] == 2 and scores[4] == Score { cost: 10, packs: 2 }
}

test "each total takes the count that trying them all finds" (
  given: List<(Few, Few)>,
  size: Few,
  price: Few,
  stock: Few,
) {
  supply = Supply { size: size + 1, price, stock: stock + 1 }
  before = given.map(((cost, packs)) => Score { cost, packs })
  var scores = copy before
  counts = add_line(edit scores, supply)
  for total, score in scores {
    options = List.filled_by(min(supply.stock, total / supply.size) + 1, count => {
      rest = before[total - count * supply.size]
      (rest.cost + count * price, rest.packs + count, -count)
    })

    expect options.min() == (score.cost, score.packs, -counts[total])
  }
}
