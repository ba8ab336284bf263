// Packs or quotes orders of several shapes whose work is just the default limit, as an importer
// would.
import totals { Line, Nearest, Shelf, default_limit }

fn check(name: Str, shelf: Shelf, order: Int, cost: Int) {
  allowance = Int.max_value()
  :packed(shipment) = shelf.pack(order, allowance) else panic("{name}: nothing qualified")
  if shipment.total != order or shipment.cost != cost { panic("{name}: the packing is wrong") }
  check_at_limit(name, shelf, order, allowance)
}

// The sizes are even and the order is odd, so the nearest totals are just beside it.
fn check_quotes(name: Str, shelf: Shelf, order: Int, below_cost: Int, above_cost: Int) {
  nearest = Nearest { below: order - 1, below_cost, above: order + 1, above_cost }
  if shelf.pack(order) != :nothing_qualifies(nearest) { panic("{name}: the quotes are wrong") }
  check_at_limit(name, shelf, order, allowance: 0)
}

fn check_at_limit(name: Str, shelf: Shelf, order: Int, allowance: Int) {
  _ = shelf.pack(order, allowance, default_limit - 1) catch :too_much_work(_) { return }
  panic("{name}: the order isn't at the limit")
}

fn main() {
  pairs = Shelf.of([Line { size: 2, price: 3, stock: Int.max_value() }])
  check_quotes("pairs", pairs, order: 19_999_997, below_cost: 29_999_994, above_cost: 29_999_997)

  evens = Shelf.of(List.filled_by(10, at => Line { size: 2 * (991 + at), price: 1 }))
  packs = 1_000_000_000_000_000
  check_quotes("vast", evens, order: 2000 * packs + 1, below_cost: packs, above_cost: packs + 1)

  one = Shelf.of([Line { size: 1, price: 3, stock: Int.max_value() }])
  check("one line", one, order: 9_999_999, cost: 29_999_997)

  far_apart = Shelf.of([Line { size: 1, price: 1 }, Line { size: 2_000_000, price: 1_500_000 }])
  check("two sizes far apart", far_apart, order: 3_000_000, cost: 2_500_000)

  singles = Shelf.of(List.filled_by(1000, at => Line { size: at + 1, price: 1, stock: 1 }))
  check("a thousand sizes", singles, order: 9000, cost: 10)

  unlimited = Shelf.of(List.filled_by(10, at => Line { size: 991 + at, price: 1 }))
  check("a vast order", unlimited, order: 1_000_000_000_000_000_001, cost: 1_000_000_000_000_001)

  mixed = Shelf.of([Line { size: 1, price: 3 }, Line { size: 2, price: 1, stock: 2_499_998 }])
  check("mixed stock", mixed, order: 1_000_000_000, cost: 2_987_500_010)

  repeats = Shelf.of(List.filled_by(default_limit, at => Line { size: 1, price: 9 - at % 7 }))
  check("ten million lines", repeats, order: 1_000_000_000, cost: 3_000_000_000)
}
