import ./shelf_model { Few, SmallShelf }

fn expect_same_as_search(lines: [Line], allowance: Int, last_order: Int) {
  units = Units.of(lines)
  for order in 1..=last_order {
    most = order + allowance
    expect find(lines, units, order, most) == search.find(lines, units, order, most)
  }
}

test "setting packs aside doesn't change what a search finds" (sample: SmallShelf, allowance: Few) {
  lines =
    sample.lines().map(line => if line.is_usable() { Line { ..line, stock: none } } else { line })
  if lines.any(line => line.is_usable()) { expect_same_as_search(lines, allowance, 150) }
}

test "nor does it for any three small sizes that are equally good value, or nearly so" {
  for a in 1..=8 {
    for b in 1..=8 {
      for c in 1..=8 {
        for extra in -1..=1 {
          expect_same_as_search(
            [a, b, c].map(size => Line { size, price: 3 * size + extra }),
            1,
            90,
          )
        }
      }
    }
  }
}
