// Keeps vast orders cheap when some line is unlimited. Nearly all of such an order is sure to come
// from the unlimited line that's the best value, so only the rest needs a search.
//
// Say that its size is n units. Among any n packs from other unlimited lines, some add up to a
// multiple of n, and trading those for its packs gives a better packing. So the best has fewer than
// n of those, and at most all that the limited lines hold.

part proofs/bulk

import ./line { Line }
import ./packings {
  Rival, adding_keeps_rank, adding_packs, are_neighbors, are_valid, better_is_transitive, cost_of,
  count_is_within_total, is_best, is_better, is_in_stock, is_lowest_cost, is_true_quote, makes,
  qualifies, stock_fills, total_of, with_more,
}
import ./search { Found, Nearest }
import ./trades { can_trade, is_best_value, most_untraded, traded_up }
import ./units { Units }
import ./work { limited_stock, never_runs_out }

// The most of an order that's left for the search, in units.
pub spec fn most_searched(units: Units, held: Int) -> Int {
  units.largest * units.largest + held / units.factor
}

// Finds the best packing whose total is from a positive order to `most`. `held` is what the limited
// lines hold.
pub fn find(lines: [Line], units: Units, held: Int, order: Int, most: Int) -> Found {
  proved require are_valid(lines), never_runs_out(lines), units.are_for(lines)
  proved require 0 <= held < order <= most, held == limited_stock(lines), held % units.factor == 0
  proved require min(order.ceil_div(units.factor), most_searched(units, held)) + units.largest
    <= Int.max_value()
  claim result.is_right(lines, order, most)

  place = best_value(lines)
  size = lines[place].size
  sure_count = max((order - held).ceil_div(size) - units.largest, 0)
  set_aside = sure_count * size
  prove 0 <= set_aside < order
  prove is_sure(lines, units, place, sure_count, order) by {
    prove size <= units.factor * units.largest
  }

  prove (order - set_aside).ceil_div(units.factor) <= order.ceil_div(units.factor)
  prove order - held - set_aside
    <= size * units.largest
    <= units.largest * units.largest * units.factor
  prove order - set_aside <= most_searched(units, held) * units.factor
  prove (order - set_aside).ceil_div(units.factor) <= most_searched(units, held)
  match search.find(lines, units, order - set_aside, most - set_aside) {
    :best(rest) => {
      proof best_carries_over(lines, units, place, sure_count, order, most, rest)
      proof count_is_within_total(lines, with_more(rest, place, sure_count), place)
      var counts = rest
      counts[place] += sure_count
      :best(counts)
    }
    :nearest(rest) => {
      price = lines[place].price
      above = rest.above?.checked_add(set_aside)
      nearest = Nearest {
        below: rest.below + set_aside,
        below_cost: with_packs(rest.below_cost, sure_count, price),
        above,
        above_cost: if above is none {
          none
        } else {
          with_packs(rest.above_cost, sure_count, price)
        },
      }

      proof neighbors_carry_over(lines, units, place, sure_count, order, rest, nearest)
      proof quote_carries_over(lines, units, place, sure_count, order, rest.below, rest.below_cost)
      proof if rest.above is some(total) {
        quote_carries_over(lines, units, place, sure_count, order, total, rest.above_cost)
      }

      :nearest(nearest)
    }
  }
}

// Adds some packs to a quote. It's none if that's too dear, as it is if the quote already was.
fn with_packs(quote: Int?, count: Int, price: Int) -> Int? {
  Int.of(i128(count) * price + try quote)
}

// Returns the place of the first unlimited line that no other such line is better value than.
fn best_value(lines: [Line]) -> Int {
  proved require are_valid(lines), never_runs_out(lines)
  claim is_best_value(lines, result)

  var best = 0
  for place, line in lines {
    invariant 0 <= best < lines.size and best <= place
    invariant every seen in 0..place {
      if lines[seen].is_unlimited() {
        lines[best].is_unlimited()
          and if seen < best {
            is_better_value(lines[best], lines[seen])
          } else {
            not is_better_value(lines[seen], lines[best])
          }
      }
    }

    if line.is_unlimited()
        and (not lines[best].is_unlimited() or is_better_value(line, lines[best])) {
      best = place
    }
  }

  best
}

// Whether one line costs less for its size than another, or else takes fewer packs.
fn is_better_value(a: Line, b: Line) -> Bool {
  (for_a, for_b) = (i128(a.price) * b.size, i128(b.price) * a.size)
  for_a < for_b or (for_a == for_b and a.size > b.size)
}
