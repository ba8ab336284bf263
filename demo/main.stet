// A program that uses the package. A bakery sells rolls by the box, and answers its customers.
import totals { Totals }

fn answer(bakery: Totals, order: Int) -> Text {
  if bakery.packing(order) is some(packing) {
    return packing.map(packs => "{packs.count} x {packs.size}").join(" + ")
  }

  offers = [bakery.at_most(order), bakery.at_least(order)].filter_map(offer => offer)
  "can't be filled, but {offers.map(offer => "{offer}").join(" or ")} can"
}

fn main() {
  sizes = [6, 9, 12, 20]
  bakery = Totals.of(sizes)
  Console.print("Boxes of {sizes}: {bakery.gaps()}")
  Console.print("Sizes that could be dropped: {totals.redundant_sizes(sizes)}")
  for order in [43, 44, 1_000_001] {
    Console.print("An order of {order}: {answer(bakery, order)}")
  }

  Console.print("Without the box of 20: {Totals.of([6, 9, 12]).gaps()}")
  Console.print("With twice as much in each box: {bakery.scaled(2)}")

  rival = Totals.of([10, 15])
  Console.print("Buying from a rival as well: {bakery.plus(rival).gaps()}")
  Console.print("Orders that either could fill alone: {bakery.intersection(rival)}")
  Console.print("Can we fill all that the rival can? {bakery.has_all(rival)}")
}
