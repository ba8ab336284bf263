// A shelf of packs with prices and stock, and the calls that pack an order from it.

import ./bulk { is_unlimited }
import ./line { Line }
import ./search { Nearest }
import ./totals { Problem, Totals, default_limit }
import ./units { Units }

// Why a shelf couldn't be made, or an order was refused.
pub type ShelfProblem =
  | negative_size(Int)
  | negative_price(Int)
  | negative_stock(Int)
  | negative_order(Int)
  | negative_allowance(Int)
  // The order needs more work than this limit allows.
  | too_much_work(Int)
  // The best packing's cost doesn't fit in an Int.
  | cost_too_large

pub ShelfProblem is Shown {
  fn text(self) -> Text {
    match self {
      :negative_size(size) => "a pack can't have a size of {size}"
      :negative_price(price) => "a pack can't have a price of {price}"
      :negative_stock(stock) => "a line can't have a stock of {stock}"
      :negative_order(order) => "an order can't be for {order}"
      :negative_allowance(allowance) => "an order can't have an allowance of {allowance}"
      :too_much_work(limit) => "the order needs more work than max_work ({limit})"
      :cost_too_large => "the best packing's cost doesn't fit in an Int"
    }
  }
}

pub type Shelf { pub readonly lines: List<Line> }

pub Shelf is Equal

// Returns a shelf with these lines, in this order. Sizes can repeat, and redundant ones are kept.
pub fn Shelf.of(lines: [Line]) -> Shelf fails ShelfProblem {
  for line in lines {
    if line.size < 0 { fail :negative_size(line.size) }
    if line.price < 0 { fail :negative_price(line.price) }
    if line.stock is some(stock) and stock < 0 { fail :negative_stock(stock) }
  }

  Shelf { lines }
}

// Returns the totals that the usable lines' sizes can fill, however few of each are in stock.
pub fn Shelf.totals(self, max_remainders: Int = default_limit) -> Totals fails Problem {
  Totals.of(@lines.filter(line => line.is_usable()).map(line => line.size), max_remainders)
}

pub type Answer =
  | packed(Shipment)
  // No packing is in stock, covers the order and is within the allowance.
  | nothing_qualifies(Nearest)

pub data Shipment {
  // The lines that are used, largest size first, and the earlier first among equal sizes.
  picks: List<Pick>,
  total: Int,
  cost: Int,
  // The shelf without those packs. Every line keeps its place, even if it's emptied.
  left: Shelf,
}

// Some packs from one line. Its place is its index in the shelf's lines.
pub data Pick { place: Int, size: Int, count: Int }

// Finds the best packing that's in stock, and whose total is from the order to the order plus the
// allowance. That's the cheapest, then the one with the smallest total, then with the fewest packs,
// and then with the most from each line in turn, in the order that picks are listed.
pub fn Shelf.pack(self, order: Int, allowance: Int = 0, max_work: Int = default_limit) -> Answer
    fails ShelfProblem {
  if order < 0 { fail :negative_order(order) }
  if allowance < 0 { fail :negative_allowance(allowance) }
  if order == 0 { return :packed(@ship(List.filled(@lines.size, 0))) }
  if whole_stock_below(@lines, order) is some(below) {
    return :nothing_qualifies(Nearest { below, above: none })
  }

  units = Units.of(@lines)
  if work(@lines, units, order) > max_work { fail :too_much_work(max_work) }

  // Totals beyond the largest Int never count.
  most = order.saturating_add(allowance)
  found = if is_unlimited(@lines) {
    bulk.find(@lines, units, order, most)
  } else {
    search.find(@lines, units, order, most)
  }

  match found {
    :best(counts) => :packed(@ship(counts))
    :nearest(nearest) => :nothing_qualifies(nearest)
  }
}

// Returns how much the whole shelf holds, if that's less than a positive order.
fn whole_stock_below(lines: [Line], order: Int) -> Int? {
  var held = 0
  for line in lines {
    if not line.is_usable() { continue }
    with_line = held + i128(try line.stock) * line.size
    if with_line >= order { return none }
    held = Int(with_line)
  }

  held
}

// The span of totals that an order's search covers, times the lines that it tries on each.
fn work(lines: [Line], units: Units, order: Int) -> i128 {
  largest = i128(units.largest)
  whole_span = largest + order.ceil_div(units.factor)
  span = if is_unlimited(lines) { min(whole_span, largest * largest) } else { whole_span }

  // The span is below 2^64, so this can't overflow.
  span * lines.count(line => line.is_usable())
}

// Takes a count of packs from each line.
fn Shelf.ship(self, counts: [Int]) -> Shipment fails ShelfProblem {
  var picks = List<Pick>(), total = 0, cost: i128 = 0
  for place, line in @lines {
    count = counts[place]
    if count > 0 { picks.push(Pick { place, size: line.size, count }) }
    total += count * line.size
    cost += i128(count) * line.price
  }

  if cost > Int.max_value() { fail :cost_too_large }
  picks.sort_by_int(pick => -pick.size)
  left = Shelf { lines: List.filled_by(@lines.size, place => @lines[place].less(counts[place])) }
  Shipment { picks, total, cost: Int(cost), left }
}
