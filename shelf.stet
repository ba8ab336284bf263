// A shelf of packs with prices and stock, and the calls that pack an order from it.

part proofs/shelf

import ./bulk
import ./line { Line }
import ./nearest { Nearest, Quote }
import ./plan { Plan }
import ./search { Found }
import ./totals { Problem, Totals, default_limit }
import ./units { Units }
import ./proofs/terms/fillable { can_fill }
import ./proofs/terms/order_needs {
  holds_less_than, is_too_much_work, limited_stock, limited_stock_cost, never_runs_out,
  usable_sizes, work_of,
}
import ./proofs/terms/packings {
  Rival, adding_packs, are_neighbors, are_valid, comes_before, cost_of, is_best, is_in_stock,
  is_lowest_cost, is_valid, makes, no_packs_are_best, packing_fills, total_of, with_more,
}
import ./proofs/terms/set_needs { fits, is_over_limit, shared_factor }

// Why a shelf couldn't be made, or an order was refused.
pub type ShelfProblem =
  | negative_size(Int)
  | negative_price(Int)
  | negative_stock(Int)
  | negative_order(Int)
  | negative_allowance(Int)
  // The order needs more work than this limit allows.
  | too_much_work(Int)
  // The best packing's cost doesn't fit in an Int.
  | cost_too_large

pub ShelfProblem is Shown {
  fn text(self) -> Text {
    match self {
      :negative_size(size) => "a pack can't have a size of {size}"
      :negative_price(price) => "a pack can't have a price of {price}"
      :negative_stock(stock) => "a line can't have a stock of {stock}"
      :negative_order(order) => "an order can't be for {order}"
      :negative_allowance(allowance) => "an order can't have an allowance of {allowance}"
      :too_much_work(limit) => "the order needs more work than max_work ({limit})"
      :cost_too_large => "the best packing's cost doesn't fit in an Int"
    }
  }
}

pub type Shelf { pub readonly lines: List<Line> }
  claim are_valid(@lines)

pub Shelf is Equal

// Returns a shelf with these lines, in this order. Sizes can repeat, and redundant ones are kept.
pub fn Shelf.of(lines: [Line]) -> Shelf fails ShelfProblem {
  claim terminates

  // It's only refused for the first line at fault, and names the first number at fault there.
  claim if lines.first_where(line => not is_valid(line)) is some(line) {
    if line.size < 0 {
      fails :negative_size(size) and size == line.size
    } else if line.price < 0 {
      fails :negative_price(price) and price == line.price
    } else {
      fails :negative_stock(stock) and stock < 0 and line.stock == stock
    }
  } else {
    succeeds and result.lines == lines
  }

  for line in lines {
    if line.size < 0 { fail :negative_size(line.size) }
    if line.price < 0 { fail :negative_price(line.price) }
    if line.stock is some(stock) and stock < 0 { fail :negative_stock(stock) }
  }

  Shelf { lines }
}

// Returns the totals that the usable lines' sizes can fill, however few of each are in stock.
pub fn Shelf.totals(self, max_remainders: Int = default_limit) -> Totals fails Problem {
  spec sizes = usable_sizes(@lines)

  claim terminates
  claim if succeeds {
    every total: Int { result.has(total) == can_fill(sizes, total) }
  }

  claim if is_over_limit(sizes, max_remainders) {
    fails :too_many_remainders(limit) and limit == max_remainders
  } else if fits(sizes) {
    succeeds
  } else {
    fails :too_large
  }

  claim if succeeds { result.remainder_count() <= max(max_remainders, 1) }

  Totals.of(@lines.filter(line => line.is_usable()).map(line => line.size), max_remainders)
}

pub type Answer =
  | packed(Shipment)
  // No packing is in stock, covers the order and is within the allowance.
  | nothing_qualifies(Nearest)

pub data Shipment {
  // The lines that are used, largest size first, and the earlier first among equal sizes.
  picks: List<Pick>,
  total: Int,
  cost: Int,
  // The shelf without those packs. Every line keeps its place, even if it's emptied.
  left: Shelf,
}

// Some packs from one line. Its place is its index in the shelf's lines.
pub data Pick { place: Int, size: Int, count: Int }

// How many packs some picks take from the line at this place.
spec fn picked(picks: [Pick], place: Int) -> Int {
  picks.sum(pick => if pick.place == place { pick.count } else { 0 })
}

// A shipment's count for each line of the shelf that it came from.
pub spec fn Shipment.counts(self, lines: [Line]) -> [Int] {
  range_list(0, lines.size).map(place => picked(@picks, place))
}

// Each pick names a real line and takes some packs from it, and they're listed in order.
spec fn are_listed(picks: [Pick], lines: [Line]) -> Bool {
  (every pick in picks {
    0 <= pick.place < lines.size and pick.size == lines[pick.place].size and pick.count > 0
  })
    and every j in 0..picks.size {
      every i in 0..j { comes_before(lines, picks[i].place, picks[j].place) }
    }
}

// It has the total and cost that it states, and what's packed and what's left add up to these
// lines.
spec fn Shipment.adds_up(self, lines: [Line]) -> Bool {
  @total == total_of(lines, @counts(lines))
    and @cost == cost_of(lines, @counts(lines))
    and @left.lines.size == lines.size
    and every place, line in lines { is_left(line, picked(@picks, place), @left.lines[place]) }
}

spec fn is_left(line: Line, count: Int, left: Line) -> Bool {
  left.size == line.size and left.price == line.price and match line.stock {
    some(stock) => left.stock is some(rest) and count + rest == stock
    none => left.stock is none
  }
}

// Finds the best packing that's in stock, and whose total is from the order to the order plus the
// allowance. That's the cheapest, then the one with the smallest total, then with the fewest packs,
// and then with the most from each line in turn, in the order that picks are listed.
pub fn Shelf.pack(self, order: Int, allowance: Int = 0, max_work: Int = default_limit) -> Answer
    fails ShelfProblem {
  // Totals beyond the largest Int never count.
  spec highest = min(order + allowance, Int.max_value())

  claim terminates
  claim if succeeds and result is :packed(shipment) {
    are_listed(shipment.picks, @lines) and shipment.adds_up(@lines)
  }

  // A packing qualifies, and none that qualifies is better.
  claim if succeeds and result is :packed(shipment) {
    is_best(@lines, shipment.counts(@lines), order, highest)
  }

  // It only says that nothing qualifies when that's so, and gives the true nearest totals.
  claim if succeeds and result is :nothing_qualifies(nearest) {
    nearest.is_right(@lines, order, highest)
  }

  // Each is quoted at the lowest cost of exactly that total, unless that doesn't fit in an Int.
  claim if succeeds and result is :nothing_qualifies(nearest) { nearest.has_true_costs(@lines) }

  // These are the only reasons for a refusal, in this order.
  claim if order < 0 {
    fails :negative_order(named) and named == order
  } else if allowance < 0 {
    fails :negative_allowance(named) and named == allowance
  } else if is_too_much_work(@lines, order, max_work) {
    fails :too_much_work(limit) and limit == max_work
  } else {
    succeeds
      or (fails :cost_too_large and any best: Rival {
        is_best(@lines, best.counts, order, highest)
          and cost_of(@lines, best.counts) > Int.max_value()
      })
  }

  // The limit refuses before a plan is made.
  claim if fails :too_much_work(_) { Plan.of never called }

  if order < 0 { fail :negative_order(order) }
  if allowance < 0 { fail :negative_allowance(allowance) }
  if order == 0 {
    counts = List.filled(@lines.size, 0)
    proof no_packs_are_best(@lines, counts, highest)
    return :packed(@ship(counts))
  }

  most = order.saturating_add(allowance)
  found: Found = match order_kind(@lines, order) {
    :within_limited_stock => {
      units = Units.of(@lines)
      span = search.span(units, order)
      prove work_for(@lines, span) == work_of(@lines, order)
      if work_for(@lines, span) > max_work { fail :too_much_work(max_work) }
      search.find(@lines, units, order, most)
    }
    :needs_unlimited(held) => {
      units = Units.of(@lines)
      span = bulk.span(units, held, order)
      prove work_for(@lines, span) == work_of(@lines, order)
      if work_for(@lines, span) > max_work { fail :too_much_work(max_work) }
      proof bulk_search_fits(@lines, units, held, order)
      bulk.find(@lines, units, held, order, most)
    }
    :beyond_stock(whole_stock) => {
      proof whole_stock_is_nearest(@lines, order)
      proof whole_stock_has_one_cost(@lines, order)
      :nearest(Nearest.of(below: whole_stock, above: none))
    }
  }

  match found {
    :best(counts) => {
      prove is_best(@lines, Rival { counts }.counts, order, highest)
      :packed(@ship(counts))
    }
    :nearest(nearest) => :nothing_qualifies(nearest)
  }
}

// How a positive order compares with the stock. That decides both its work and how it's answered.
type OrderKind =
  // The limited lines hold at least the order, so no packs are sure to come from an unlimited one.
  | within_limited_stock
  // The limited lines hold only this much, which may be 0. Unlimited ones have to fill the rest.
  | needs_unlimited(Int)
  // No line is unlimited, and the whole stock falls short. This is its total and its cost.
  | beyond_stock(Quote)

fn order_kind(lines: [Line], order: Int) -> OrderKind {
  proved require are_valid(lines), order > 0
  claim if result is :within_limited_stock {
    limited_stock(lines) >= order and any line in lines { line.is_usable() }
  }

  claim if result is :needs_unlimited(held) {
    0 <= held < order and held == limited_stock(lines) and never_runs_out(lines)
  }

  claim if result is :beyond_stock(Quote { total, cost }) {
    holds_less_than(lines, order) and 0 <= total == limited_stock(lines) and match cost {
      some(figure) => figure == limited_stock_cost(lines)
      none => limited_stock_cost(lines) > Int.max_value()
    }
  }

  claim never allocates

  var held = 0, cost: i128 = 0
  for at, line in lines {
    invariant 0 <= held < order and held == limited_stock(lines[..at])
    invariant 0 <= cost <= held * Int.max_value() and cost == limited_stock_cost(lines[..at])

    if not line.is_usable() { continue }
    stock = i128(line.stock else continue)
    with_line = held + stock * line.size
    if with_line >= order { return :within_limited_stock }
    held = Int(with_line)
    cost += stock * line.price
  }

  if lines.any(line => line.is_unlimited()) { return :needs_unlimited(held) }
  :beyond_stock(Quote { total: held, cost: Int.of(cost) })
}

// An order's work is the span of totals that its search covers, times the lines tried on each.
fn work_for(lines: [Line], span: i128) -> i128 {
  proved require 0 <= span <= 2 * Int.max_value()
  claim result == usable_sizes(lines).size * span
  claim never allocates

  span * lines.count(line => line.is_usable())
}

// Takes a count of packs from each line.
fn Shelf.ship(self, counts: [Int]) -> Shipment fails ShelfProblem {
  proved require is_in_stock(@lines, counts), total_of(@lines, counts) <= Int.max_value()
  claim if cost_of(@lines, counts) > Int.max_value() { fails :cost_too_large } else { succeeds }
  claim if succeeds { result.counts(@lines) == counts }
  claim if succeeds { are_listed(result.picks, @lines) and result.adds_up(@lines) }

  var picks = List<Pick>(), total = 0, cost: i128 = 0
  for place, line in @lines {
    invariant total == range_list(0, place).sum(at => counts[at] * @lines[at].size)
    invariant cost == range_list(0, place).sum(at => counts[at] * @lines[at].price)
    invariant 0 <= cost <= total * Int.max_value()
    invariant every pick in picks {
      0 <= pick.place < place and pick.size == @lines[pick.place].size and pick.count > 0
    }

    invariant every j in 0..picks.size {
      every i in 0..j { picks[i].place < picks[j].place }
    }

    invariant every at, count in counts {
      picked(picks, at) == if at < place { count } else { 0 }
    }

    count = counts[place]
    prove range_list(place + 1, @lines.size).sum(at => counts[at] * @lines[at].size) >= 0
    prove total + count * line.size <= total_of(@lines, counts)
    prove count <= count * line.size and 0 <= count * line.price <= count * Int.max_value()
    if count > 0 { picks.push(Pick { place, size: line.size, count }) }
    total += count * line.size
    cost += i128(count) * line.price
  }

  if cost > Int.max_value() { fail :cost_too_large }
  spec unsorted = picks
  picks.sort_by_int(pick => -pick.size)
  prove every at, count in counts { picked(picks, at) == count } by {
    permutation_sum(picks, unsorted, pick => if pick.place == at { pick.count } else { 0 })
  }

  left = Shelf { lines: List.filled_by(@lines.size, place => @lines[place].less(counts[place])) }
  prove every place, line in @lines { is_left(line, counts[place], left.lines[place]) }
  Shipment { picks, total, cost: Int(cost), left }
}
