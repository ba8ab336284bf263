import json
import ./shelf_model { Few, SmallOrder, SmallShelf }

// ## Helpers

const largest = Int.max_value()

fn sized(sizes: [Int]) -> Shelf { Shelf.of(sizes.map(size => Line { size })) }

fn boxes(stocks: [Int?] = [none, none, none]) -> Shelf {
  Shelf.of([
    Line { size: 6, price: 400, stock: stocks[0] },
    Line { size: 9, price: 550, stock: stocks[1] },
    Line { size: 20, price: 1000, stock: stocks[2] },
  ])
}

fn five_large_packs(price: Int = 1000) -> Shelf {
  Shelf.of([
    Line { size: 250, price: 300 },
    Line { size: 500, price: 550 },
    Line { size: 1000, price, stock: 5 },
  ])
}

fn hundred_large_packs(small_stock: Int? = none) -> Shelf {
  Shelf.of([
    Line { size: 23, stock: small_stock },
    Line { size: 31, stock: small_stock },
    Line { size: 53, stock: 100 },
  ])
}

// Words an answer as "2 x 20 + 2 x 9 for 3100", or as "nearest 4 too dear and 6 for 7".
fn Answer.summary(self) -> Text {
  match self {
    :packed(shipment) => {
      packs = shipment.picks.map(pick => "{pick.count} x {pick.size}").join(" + ")
      "{packs} for {shipment.cost}"
    }
    :nothing_qualifies(nearest) => {
      below = quoted(nearest.below, nearest.below_cost, nearest.is_below_too_dear())
      if nearest.above is some(above) {
        "nearest {below} and {quoted(above, nearest.above_cost, nearest.is_above_too_dear())}"
      } else {
        expect nearest.above_cost is none and not nearest.is_above_too_dear()
        "nearest {below}"
      }
    }
  }
}

fn quoted(total: Int, cost: Int?, is_too_dear: Bool) -> Text {
  expect is_too_dear == (cost is none)
  if cost is some(figure) { "{total} for {figure}" } else { "{total} too dear" }
}

fn Answer.shipment(self) -> Shipment {
  :packed(shipment) = self else panic("nothing qualifies")
  shipment
}

// What's paid for exactly this total, or none if it's too dear to pack.
fn paid_for(shelf: Shelf, total: Int) -> Int? {
  answer = shelf.pack(total) catch :cost_too_large { return none }
  answer.shipment().cost
}

// Checks a whole answer against the model's, and returns the shelf that's left.
fn packed_as_model(shelf: Shelf, order: Int, allowance: Int) -> Shelf {
  match shelf_model.answer(shelf.lines, order, allowance) {
    :nearest(nearest) => {
      expect shelf.pack(order, allowance) == :nothing_qualifies(nearest)
      shelf
    }
    :best(counts) => {
      var lines = copy shelf.lines, picks = List<Pick>(), total = 0, cost: i128 = 0
      for place in shelf_model.listing(shelf.lines).filter(place => counts[place] > 0) {
        edit line = lines[place]
        count = counts[place]
        picks.push(Pick { place, size: line.size, count })
        total += count * line.size
        cost += i128(count) * line.price
        line.stock = line.stock.map(stock => stock - count)
      }

      if cost > largest {
        expect shelf.pack(order, allowance) fails :cost_too_large
        return shelf
      }

      left = Shelf.of(lines)
      expect shelf.pack(order, allowance)
        == :packed(Shipment { picks, total, cost: Int(cost), left })
      left
    }
  }
}

// Expects a limit of just this work to change nothing, and one less to be refused.
fn expect_work(shelf: Shelf, order: Int, work: Int) {
  expect shelf.pack(order, max_work: work) == shelf.pack(order, max_work: totals.no_limit)
  expect shelf.pack(order, max_work: work - 1) fails :too_much_work(limit) and limit == work - 1
}

// ## Making a shelf, and its set

test "a shelf gives back its lines in order, with repeats and unusable ones" {
  lines = [
    Line { size: 9, price: 5 },
    Line { size: 0 },
    Line { size: 9, stock: 0 },
    Line { size: 18 },
  ]
  expect Shelf.of(lines).lines == lines
  expect Line { size: 9 } == Line { size: 9, price: 0, stock: none }
}

test "the first line at fault is refused for its size, then its price, then its stock" {
  good = Line { size: 1 }
  later = Line { size: -3 }
  expect Shelf.of([good, Line { size: -2, price: -5, stock: -1 }, later]) fails :negative_size(-2)
  expect Shelf.of([Line { size: 1, price: -5, stock: -1 }, later]) fails :negative_price(-5)
  expect Shelf.of([good, Line { size: 0, stock: -1 }, later]) fails :negative_stock(-1)
}

test "a shelf's set has its usable sizes, and ignores quantities" {
  shelf = Shelf.of([
    Line { size: 6, stock: 1 },
    Line { size: 9, stock: 0 },
    Line { size: 0 },
    Line { size: 20 },
  ])
  expect shelf.totals() == Totals.of([6, 20])
  expect sized([]).totals(max_remainders: 0) == Totals.of([])
}

test "a shelf's set packs as any other set does" {
  set = sized([250, 500, 1000, 2000, 5000]).totals()
  expect set == Totals.of([250])
  expect set.packing(12_250) == [totals.Packs { size: 250, count: 49 }]
}

test "a shelf's set has the limit and refusals of any set" {
  expect sized([6, 9, 20]).totals(max_remainders: 5) fails :too_many_remainders(5)
  expect sized([10_000_001, 10_000_002]).totals() fails :too_many_remainders(10_000_000)
  expect sized([3, Int.max_value()]).totals() fails :too_large
}

// ## The best packing

test "a lower cost beats a smaller total" {
  shelf = Shelf.of([250, 500, 1000, 2000, 5000].map(size => Line { size, price: 1 }))
  expect shelf.pack(12_001, largest).summary() == "3 x 5000 for 3"
  expect boxes().pack(18, each(0, 1)).summary() == "2 x 9 for 1100"
  expect boxes().pack(18, 2).summary() == "1 x 20 for 1000"
  expect boxes().pack(43).summary() == "nearest 42 for 2600 and 44 for 2500"
}

test "free packs ship the least that they can, in the fewest packs" {
  shelf = sized([250, 500, 1000, 2000, 5000])
  expect shelf.pack(251, largest).summary() == "1 x 500 for 0"
  expect shelf.pack(12_001, each(249, largest)).summary() == "2 x 5000 + 1 x 2000 + 1 x 250 for 0"
  expect shelf.pack(12_001, 248).summary() == "nearest 12000 for 0 and 12250 for 0"
}

test "ties go to the fewest packs, and then to the largest" {
  expect sized([1, 3, 4]).pack(6).summary() == "2 x 3 for 0"
  expect sized([3, 4, 5]).pack(8).summary() == "1 x 5 + 1 x 3 for 0"
}

test "among lines of one size, the earlier is used and listed first" {
  cheap = Line { size: 10, price: 5, stock: 2 }
  shelf = Shelf.of([Line { size: 10, price: 7 }, cheap, cheap, Line { size: 0 }])
  three = shelf.pack(30).shipment()
  expect three.picks.map(pick => (pick.place, pick.count)) == [(1, 2), (2, 1)] and three.cost == 15
  five = shelf.pack(50).shipment()
  expect five.picks.map(pick => (pick.place, pick.count)) == [(0, 1), (1, 2), (2, 2)]
  expect five.cost == 27
}

test "an order of 0 gets no packs" {
  expect boxes().pack(0, each(0, largest))
    == :packed(Shipment { picks: [], total: 0, cost: 0, left: boxes() })
}

// ## Stock

test "the stock limits what can be filled" {
  shelf = boxes([5, 2, 2])
  expect shelf.pack(60).summary() == "nearest 59 for 3550 and 61 for 3350"
  expect shelf.totals().has(60)
  expect shelf.pack(60, 1).summary() == "2 x 20 + 1 x 9 + 2 x 6 for 3350"
}

test "a shelf with no usable lines only fills 0" {
  shelf = Shelf.of([Line { size: 0 }, Line { size: 1, stock: 0 }][..each(0, 1, 2)])
  expect shelf.pack(1, each(0, largest)).summary() == "nearest 0 for 0"
  expect shelf.pack(0).shipment().left == shelf
}

test "a day's orders are packed in turn" {
  first = boxes([5, 2, 2]).pack(58)
  expect first.summary() == "2 x 20 + 2 x 9 for 3100"
  left = first.shipment().left
  expect left == boxes([5, 0, 0]) and left.totals() == Totals.of([6])
  expect left.pack(18).summary() == "3 x 6 for 1200"
  expect left.pack(20).summary() == "nearest 18 for 1200 and 24 for 1600"
  expect left.pack(1_000_000_000_000_000_000).summary() == "nearest 30 for 2000"
}

test "an order can be just below, at or just above what the limited lines hold" {
  shelf = boxes([none, 2, 2])
  expect shelf.pack(57).summary() == "1 x 9 + 8 x 6 for 3750"
  expect shelf.pack(58).summary() == "2 x 20 + 2 x 9 for 3100"
  expect shelf.pack(59).summary() == "1 x 20 + 1 x 9 + 5 x 6 for 3550"
}

test "an unlimited line takes over as the limited ones run out" {
  shelf = Shelf.of([
    Line { size: 6, price: 400 },
    Line { size: 12, price: 720, stock: 40 },
    Line { size: 24, price: 1300, stock: 10 },
    Line { size: 144, price: 7000, stock: 3 },
  ])
  expect shelf.pack(1000).summary() == "nearest 996 for 53440 and 1002 for 53840"

  first = shelf.pack(1000, 2)
  expect first.summary() == "3 x 144 + 10 x 24 + 27 x 12 + 1 x 6 for 53840"
  second = first.shipment().left.pack(500, 10)
  expect second.summary() == "13 x 12 + 58 x 6 for 32560" and second.shipment().total == 504
}

test "orders in turn get the model's answers" (
  sample: SmallShelf,
  orders: List<(SmallOrder, Few?)>,
) {
  var shelf = Shelf.of(sample.lines())
  for (order, allowance) in orders.first_items(8) {
    shelf = packed_as_model(shelf, order, allowance else largest)
  }
}

// ## Vast orders, sizes and prices

test "vast orders are packed from unlimited lines" {
  shelf = sized([23, 31, 53])
  expect shelf.pack(500_000).summary() == "9429 x 53 + 7 x 31 + 2 x 23 for 0"
  expect shelf.pack(1_000_000_000_000_000_000).summary()
    == "18867924528301883 x 53 + 5 x 31 + 2 x 23 for 0"
}

test "a line with limited stock doesn't get a vast order refused" {
  expect five_large_packs().pack(1_000_000_000).summary()
    == "5 x 1000 + 1999990 x 500 for 1099999500"
  expect five_large_packs(price: 1200).pack(1_000_000_000).summary()
    == "2000000 x 500 for 1100000000"
  expect five_large_packs().pack(1_000_000_001).summary()
    == "nearest 1000000000 for 1099999500 and 1000000250 for 1099999800"

  expect hundred_large_packs().pack(3_333_281).summary() == "100 x 53 + 107352 x 31 + 3 x 23 for 0"
  expect hundred_large_packs().pack(1_000_000_000_000_000_000).summary()
    == "99 x 53 + 32258064516128863 x 31 for 0"
}

test "a vast order takes from the earlier of two tied lines, whichever is limited" {
  (limited, unlimited) = (Line { size: 10, price: 5, stock: 3 }, Line { size: 10, price: 5 })
  packs = 100_000_000_000_000_000

  both = Shelf.of([limited, unlimited]).pack(10 * packs).shipment()
  expect both.picks.map(pick => (pick.place, pick.count)) == [(0, 3), (1, packs - 3)]
  expect both.cost == 5 * packs

  one = Shelf.of([unlimited, limited]).pack(10 * packs).shipment()
  expect one.picks == [Pick { place: 0, size: 10, count: packs }]
  expect one.cost == 5 * packs and one.left.lines == [unlimited, limited]
}

test "vast sizes and prices get the model's answers" (sample: SmallShelf, under: SmallOrder) {
  unit = largest / 16
  lines = sample.lines()
    .map(line => Line { ..line, size: line.size * unit, price: line.price * (largest / 5) })
  _ = packed_as_model(Shelf.of(lines), largest - under * (unit / 2), each(0, unit, largest))
}

test "an order and its cost can reach the largest Int" {
  expect sized([2]).pack(largest, largest).summary() == "nearest {largest - 1} for 0"
  expect sized([6, 10]).pack(largest - 2).summary()
    == "nearest {largest - 3} for 0 and {largest - 1} for 0"
  expect Shelf.of([Line { size: 1, price: 1 }]).pack(largest).shipment().cost == largest
  expect Shelf.of([Line { size: 1, price: each(2, largest) }]).pack(largest) fails :cost_too_large
}

test "only the best packing's cost has to fit" {
  dear = Line { size: 1, price: 1 << 62 }
  expect Shelf.of([dear, Line { size: 2, price: 1 }]).pack(4).summary() == "2 x 2 for 2"
  expect Shelf.of([dear]).pack(2) fails :cost_too_large

  dearest = Shelf.of([Line { size: 2, price: largest }])
  expect dearest.pack(2, largest).shipment().cost == largest
  expect dearest.pack(5).summary() == "nearest 4 too dear and 6 too dear"
}

test "totals beyond the largest Int never count" {
  size = 1 << 62
  shelf = Shelf.of([Line { size, stock: each(2, largest) }])
  expect shelf.pack(size + 1, largest).summary() == "nearest {size} for 0"
  expect sized([largest]).pack(1, largest).summary() == "1 x {largest} for 0"
  expect sized([largest]).pack(1).summary() == "nearest 0 for 0 and {largest} for 0"
}

// ## Quotes for the nearest totals

test "each nearest total is quoted at the cost of its best packing" {
  expect boxes().pack(43).summary() == "nearest 42 for 2600 and 44 for 2500"
  expect boxes().pack(5).summary() == "nearest 0 for 0 and 6 for 400"
  expect boxes().pack(43, 1).summary() == "1 x 20 + 2 x 9 + 1 x 6 for 2500"
}

test "each quote may use the whole stock, and no more" {
  shelf = boxes([5, 2, 2])
  expect shelf.pack(60).summary() == "nearest 59 for 3550 and 61 for 3350"
  expect shelf.pack(100).summary() == "nearest 88 for 5100"
  expect shelf.pack(58).shipment().left.pack(20).summary() == "nearest 18 for 1200 and 24 for 1600"

  one_size = Shelf.of([Line { size: 10, price: 7 }, Line { size: 10, price: 5, stock: 2 }])
  expect one_size.pack(25).summary() == "nearest 20 for 10 and 30 for 17"
}

test "a larger total that's cheaper doesn't lower a quote" {
  shelf = Shelf.of([Line { size: 6, price: 400 }, Line { size: 20, price: 300 }])
  expect shelf.pack(7, 2).summary() == "nearest 6 for 400 and 12 for 800"
}

test "free packs, or none, are quoted at 0" {
  expect sized([6, 9]).pack(10).summary() == "nearest 9 for 0 and 12 for 0"
  expect sized([]).pack(1).summary() == "nearest 0 for 0"
}

test "a vast order is quoted in full" {
  shelf = Shelf.of([
    Line { size: 250, price: 300 },
    Line { size: 500, price: 550 },
    Line { size: 1000, price: 1000 },
  ])
  vast = 1_000_000_000_000_000
  expect shelf.pack(vast + 251).summary()
    == "nearest {vast + 250} for {vast + 300} and {vast + 500} for {vast + 550}"
}

test "a quote is written as a cost is" {
  shelf = Shelf.of([Line { size: 6, price: 4000 }])
  :nothing_qualifies(nearest) = shelf.pack(7) else panic("7 can't be filled")
  expect json.encode(shelf.pack(6).shipment().cost) == "4000"
  expect json.encode(nearest.below_cost) == "4000" and json.encode(nearest.above_cost) == "8000"
  expect nearest.below == 6 and nearest.above == 12 and nearest.below_cost?.with_commas() == "4,000"
}

test "at any price, a quote is what's paid for that total, and is written the same way" (
  sample: SmallShelf,
  under: SmallOrder,
  far: Few,
) {
  for scale in [1, largest / 200, largest / 20, largest / 5] {
    can_be_too_dear = scale > 1
    shelf = Shelf.of(sample.lines().map(line => Line { ..line, price: line.price * scale }))
    answer = shelf.pack(under + 100 * far) catch :cost_too_large {
      expect can_be_too_dear
      continue
    }

    :nothing_qualifies(nearest) = answer else continue
    below_paid = paid_for(shelf, nearest.below)
    above_paid = if nearest.above is some(above) { paid_for(shelf, above) } else { none }
    for (quote, paid) in [(nearest.below_cost, below_paid), (nearest.above_cost, above_paid)] {
      expect quote == paid and json.encode(quote) == json.encode(paid)
    }

    expect can_be_too_dear or not (nearest.is_below_too_dear() or nearest.is_above_too_dear())
  }
}

// ## Quotes at the end of an Int

test "a total whose cost doesn't fit in an Int is too dear, and the other quote stands" {
  shelf = Shelf.of([Line { size: 2, price: largest, stock: each(none, 9) }])
  expect shelf.pack(3).summary() == "nearest 2 for {largest} and 4 too dear"
  expect shelf.pack(5).summary() == "nearest 4 too dear and 6 too dear"
  expect shelf.pack(4) fails :cost_too_large

  cheaper_above = Shelf.of(shelf.lines + [Line { size: 6, price: 7 }])
  expect cheaper_above.pack(5).summary() == "nearest 4 too dear and 6 for 7"
}

test "with mixed stock, either nearest total can be too dear, or both" {
  shelf = Shelf.of([Line { size: 2, price: largest }, Line { size: 4, price: 1, stock: 3 }])
  vast = 1_000_000_000_000_000_000
  expect shelf.pack(11).summary() == "nearest 10 too dear and 12 for 3"
  expect shelf.pack(13).summary() == "nearest 12 for 3 and 14 too dear"
  expect shelf.pack(vast + 1).summary() == "nearest {vast} too dear and {vast + 2} too dear"
  expect shelf.pack(largest).summary() == "nearest {largest - 1} too dear"
}

test "the whole stock can be too dear, with no total above" {
  expect Shelf.of([Line { size: 2, price: largest, stock: 2 }]).pack(5).summary()
    == "nearest 4 too dear"
  expect Shelf.of([Line { size: 2, price: largest, stock: 1 }]).pack(5).summary()
    == "nearest 2 for {largest}"

  dearest = Shelf.of([Line { size: 1, price: largest, stock: largest - 1 }])
  expect dearest.pack(largest).summary() == "nearest {largest - 1} too dear"
}

test "a vast order's quote can reach the largest Int" {
  packs = largest / 7
  expect Shelf.of([Line { size: 2, price: 7 }]).pack(2 * packs + 1).summary()
    == "nearest {2 * packs} for {largest} and {2 * packs + 2} too dear"
}

test "a total beyond the largest Int isn't quoted" {
  expect Shelf.of([Line { size: 2, price: largest }]).pack(largest).summary()
    == "nearest {largest - 1} too dear"
  expect Shelf.of([Line { size: 2, price: 1 }]).pack(largest).summary()
    == "nearest {largest - 1} for {largest / 2}"

  size = 1 << 62
  expect Shelf.of([Line { size, price: 5, stock: 2 }]).pack(size + 1).summary()
    == "nearest {size} for 5"
}

// ## The limit on an order, `max_work`

test "work counts usable lines alone, in their units, with the order rounded up" {
  unusable = [Line { size: 0, stock: 3 }, Line { size: 1001, stock: 0 }]
  limited = Line { size: 30, stock: 1 }
  expect_work(Shelf.of([Line { size: 20, stock: 9 }, limited] + unusable), 101, 2 * 14)
  expect_work(Shelf.of([Line { size: 20 }, limited] + unusable), 101, 2 * 12)
  expect_work(Shelf.of([Line { size: 20 }, Line { size: 30 }] + unusable), 101, 2 * 9)
}

test "with unlimited lines, the span stops at the square of the largest size" {
  expect_work(sized([23, 31, 53]), 1_000_000_000_000_000_000, 8427)
  expect_work(sized([23, 31, 53]), 100, 3 * 153)
  expect_work(sized([2]), largest, 1)
}

test "with mixed stock, the span stops at that square plus what the limited lines hold" {
  expect_work(five_large_packs(), 1_000_000_000, 108)
  expect_work(hundred_large_packs(), 1_000_000_000_000_000_000, 24_327)
  expect_work(hundred_large_packs(), 6000, 3 * 6053)

  vast_stock = Line { size: largest, stock: largest }
  expect Shelf.of([Line { size: 1 }, vast_stock, vast_stock, vast_stock])
    .pack(5) fails :too_much_work(_)
  expect_work(Shelf.of([Line { size: 1 }, Line { size: 2, stock: largest }]), 5, 2 * 7)
}

test "a line that a vast order empties no longer counts toward the work" {
  expect five_large_packs().pack(1_000_000_001, 248) is :nothing_qualifies(_)
  first = five_large_packs().pack(1_000_000_001, 249)
  expect first.summary() == "5 x 1000 + 1999990 x 500 + 1 x 250 for 1099999800"

  left = first.shipment().left
  expect left.pack(1_000_000_000).summary() == "2000000 x 500 for 1100000000"
  expect_work(left, 1_000_000_000, 8)
}

test "any mix of stock needs just the model's work" (sample: SmallShelf, near: u8, far: Int) {
  lines = sample.lines()
  held = lines.sum(line => (line.stock else 0) * line.size)
  never_runs_out = lines.any(line => line.size > 0 and line.stock is none)
  for order in [Int(near), far, largest] {
    if order > 0 and (never_runs_out or order <= held) {
      shelf = Shelf.of(lines.map(line => Line { ..line, price: 0 }))
      expect_work(shelf, order, shelf_model.work(lines, order))
    }
  }
}

test "the default limit allows ten million units of work" {
  shelf = hundred_large_packs(small_stock: 200_000)
  expect shelf.pack(500_000).summary() == "98 x 53 + 15960 x 31 + 2 x 23 for 0"
  expect shelf.pack(3_333_280).summary() == "100 x 53 + 107349 x 31 + 7 x 23 for 0"
  expect shelf.pack(3_333_281) fails :too_much_work(10_000_000)
}

test "work that doesn't fit in an Int is over every limit" {
  expect hundred_large_packs(largest).pack(largest, max_work: largest) fails :too_much_work(largest)
  mixed = Shelf.of([Line { size: 2 }, Line { size: 3, stock: each(largest / 4, largest) }])
  expect mixed.pack(largest, max_work: largest) fails :too_much_work(largest)
  expect sized([1, largest]).pack(largest, max_work: largest) fails :too_much_work(largest)
}

test "no limit refuses an order of 0, or of more than the shelf holds" {
  max_work = each(0, -1)
  expect boxes().pack(0, 0, max_work).shipment().picks.is_empty()
  expect boxes([5, 2, 2]).pack(89, 0, max_work).summary() == "nearest 88 for 5100"
  expect boxes([5, 2, 2]).pack(88, 0, max_work) fails :too_much_work(_)
}

test "the whole stock is quoted whatever the limit, without its unusable lines" {
  shelf = Shelf.of([
    Line { size: 0, price: 7, stock: each(3, largest) },
    Line { size: 0, price: 7 },
    Line { size: 5, price: 7, stock: 0 },
    Line { size: 2, price: 3, stock: 1_000_000_000_000 },
  ])
  expect shelf.pack(largest, max_work: 0).summary() == "nearest 2000000000000 for 3000000000000"
}

test "a quote needs no more work than its order" {
  shelf = boxes([5, 2, 2])
  expect shelf.pack(60, max_work: 240).summary() == "nearest 59 for 3550 and 61 for 3350"
  expect shelf.pack(61, max_work: 240) fails :too_much_work(240)
}

// ## Which refusal comes first, and what each says

test "a negative order is refused, or else a negative allowance" {
  expect boxes().pack(-1, -2) fails :negative_order(-1)
  expect boxes([1, 1, 1]).pack(each(0, 6, 100), -2) fails :negative_allowance(-2)
}

test "the limit comes after a negative number, and before the cost" {
  expect boxes().pack(-1, max_work: -5) fails :negative_order(-1)
  expect boxes().pack(6, -2, max_work: 0) fails :negative_allowance(-2)
  expect Shelf.of([Line { size: 1, price: largest }]).pack(2, max_work: 0) fails :too_much_work(0)
}

test "a shelf's refusal says which number is at fault" {
  expect "{ShelfProblem.negative_size(-3)}" == "a pack can't have a size of -3"
  expect "{ShelfProblem.negative_price(-5)}" == "a pack can't have a price of -5"
  expect "{ShelfProblem.negative_stock(-1)}" == "a line can't have a stock of -1"
}

test "an order's refusal says why" {
  expect "{ShelfProblem.negative_order(-1)}" == "an order can't be for -1"
  expect "{ShelfProblem.negative_allowance(-2)}" == "an order can't have an allowance of -2"
  expect "{ShelfProblem.too_much_work(9)}" == "the order needs more work than max_work (9)"
  expect "{ShelfProblem.cost_too_large}" == "the best packing's cost doesn't fit in an Int"
}
