// Keeps vast orders cheap when some line is unlimited. Nearly all of such an order is sure to come
// from the unlimited line that's the best value, so only the rest needs a search.
//
// Say that its size is n units. Among any n packs from other unlimited lines, some add up to a
// multiple of n, and trading those for its packs gives a better packing. So the best has fewer than
// n of those, and at most all that the limited lines hold.

part proofs/bulk

import ./line { Line }
import ./nearest { Nearest, Quote }
import ./search { Found }
import ./units { Units }
import ./proofs/terms/order_needs { limited_stock, never_runs_out }
import ./proofs/terms/packings {
  Rival, adding_keeps_rank, adding_packs, are_neighbors, are_valid, better_is_transitive, cost_of,
  count_is_within_total, is_best, is_better, is_in_stock, is_lowest_cost, is_true_quote, makes,
  qualifies, stock_fills, sums_are_not_negative, total_of, with_more,
}
import ./proofs/trades { can_trade, is_best_value, most_untraded, traded_up }

// The most of an order that's left for the search, in units.
pub spec fn most_searched(units: Units, held: Int) -> Int {
  units.largest * units.largest + held / units.factor
}

// The span that counts toward an order's work. However vast the order, it stops at the most that's
// left for the search.
pub fn span(units: Units, held: Int, order: Int) -> i128 {
  claim result == min(search.span(units, order), most_searched(units, held))
  claim never allocates

  min(search.span(units, order), i128(units.largest) * units.largest + held / units.factor)
}

// Finds the best packing whose total is from a positive order to `most`. `held` is what the limited
// lines hold.
pub fn find(lines: [Line], units: Units, held: Int, order: Int, most: Int) -> Found {
  proved require are_valid(lines), never_runs_out(lines), units.are_for(lines)
  proved require 0 <= held < order <= most, held == limited_stock(lines), held % units.factor == 0
  proved require min(order.ceil_div(units.factor), most_searched(units, held)) + units.largest
    <= Int.max_value()
  claim result.is_right(lines, order, most)

  place = best_value(lines)
  size = lines[place].size
  sure_count = max((order - held).ceil_div(size) - units.largest, 0)
  set_aside = sure_count * size
  proof setting_aside(lines, units, place, held, order, sure_count)
  match search.find(lines, units, order - set_aside, most - set_aside) {
    :best(rest) => {
      proof best_carries_over(lines, units, place, sure_count, order, most, rest)

      // A count is never more than its total, so adding the packs back can't overflow.
      proof count_is_within_total(lines, with_more(rest, place, sure_count), place)
      var counts = rest
      counts[place] += sure_count
      :best(counts)
    }
    :nearest(rest) => {
      proof nearest_carries_over(lines, units, place, sure_count, order, most, rest)
      :nearest(nearest_with_packs(rest, lines[place], sure_count))
    }
  }
}

// Adds the packs that were set aside to each of the nearest totals.
fn nearest_with_packs(rest: Nearest, line: Line, count: Int) -> Nearest {
  proved require 0 <= rest.below + count * line.size <= Int.max_value()

  below = quote_with_packs(rest.below, rest.below_cost, line, count)
  Nearest.of(below, rest.above.map(total => quote_with_packs(total, rest.above_cost, line, count)))
}

// A total that was too dear stays so.
fn quote_with_packs(total: Int, cost: Int?, line: Line, count: Int) -> Quote {
  Quote {
    total: i128(count) * line.size + total,
    cost: if cost is some(figure) { Int.of(i128(count) * line.price + figure) } else { none },
  }
}

// Returns the place of the first unlimited line that no other such line is better value than.
fn best_value(lines: [Line]) -> Int {
  proved require are_valid(lines), never_runs_out(lines)
  claim is_best_value(lines, result)

  var best = 0
  for place, line in lines {
    invariant 0 <= best < lines.size and best <= place
    invariant every seen in 0..place {
      if lines[seen].is_unlimited() {
        lines[best].is_unlimited()
          and if seen < best {
            is_better_value(lines[best], lines[seen])
          } else {
            not is_better_value(lines[seen], lines[best])
          }
      }
    }

    if line.is_unlimited()
        and (not lines[best].is_unlimited() or is_better_value(line, lines[best])) {
      best = place
    }
  }

  best
}

// Whether one line costs less for its size than another, or else takes fewer packs.
fn is_better_value(a: Line, b: Line) -> Bool {
  (for_a, for_b) = (i128(a.price) * b.size, i128(b.price) * a.size)
  for_a < for_b or (for_a == for_b and a.size > b.size)
}
