import ./shelf_model { Few, SmallShelf }

// Tries each order that's up to this far beyond what the limited lines hold.
fn expect_same_as_search(lines: [Line], allowance: Int, furthest: Int) {
  units = Units.of(lines)
  held = lines.sum(line => (line.stock else 0) * line.size)
  for order in held + 1..=held + furthest {
    most = order + allowance
    expect find(lines, units, held, order, most) == search.find(lines, units, order, most)
  }
}

test "setting packs aside doesn't change what a search finds" (sample: SmallShelf, allowance: Few) {
  mixed = sample.lines()
  unlimited = mixed.map(line => if line.is_usable() { Line { ..line, stock: none } } else { line })
  for lines in [mixed, unlimited] {
    if lines.any(line => line.is_unlimited()) { expect_same_as_search(lines, allowance, 150) }
  }
}

test "setting packs aside changes nothing for three small sizes of equal or nearly equal value" {
  for a in 1..=8 {
    for b in 1..=8 {
      for c in 1..=8 {
        for extra in -1..=1 {
          expect_same_as_search(
            [a, b, c].map(size => Line { size, price: 3 * size + extra }),
            1,
            90,
          )
        }
      }
    }
  }
}

test "setting packs aside changes nothing beside a limited line of worse, equal or better value" {
  for a in 1..=5 {
    for b in a..=5 {
      for c in 1..=6 {
        for extra in -1..=1 {
          limited = Line { size: c, price: 3 * c + extra, stock: 4 }
          lines = [a, b].map(size => Line { size, price: 3 * size }) + [limited]
          expect_same_as_search(lines, 1, 50)
        }
      }
    }
  }
}
