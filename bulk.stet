// Keeps vast orders cheap when every usable line is unlimited. Nearly all of such an order is sure
// to come from the line that's the best value, so only the rest needs a search.
//
// Say that its size is n units. Among any n packs from other lines, some add up to a multiple of n,
// and trading those for its packs gives a better packing. So the best has fewer than n other packs.

part proofs/bulk

import ./line { Line }
import ./packings {
  Rival, adding_keeps_rank, adding_packs, are_neighbors, are_valid, better_is_transitive, cost_of,
  count_is_within_total, has_no_limits, is_best, is_better, is_in_stock, is_lowest_cost, makes,
  qualifies, stock_fills, total_of, with_more,
}
import ./search { Found, Nearest }
import ./trades { can_trade, is_best_value, most_untraded, traded_up }
import ./units { Units }

pub fn is_unlimited(lines: [Line]) -> Bool {
  claim result == has_no_limits(lines)

  lines.all(line => line.stock is none or not line.is_usable())
}

// Finds the best packing whose total is from a positive order to `most`.
pub fn find(lines: [Line], units: Units, order: Int, most: Int) -> Found {
  proved require are_valid(lines), has_no_limits(lines), any line in lines { line.is_usable() }
  proved require units.are_for(lines), 0 < order <= most
  proved require min(order.ceil_div(units.factor) + units.largest, units.largest * units.largest)
    <= Int.max_value()
  claim result.is_right(lines, order, most)

  place = best_value(lines)
  size = lines[place].size
  sure_count = max(order.ceil_div(size) - units.largest, 0)
  set_aside = sure_count * size
  prove 0 <= set_aside < order
  prove is_sure(lines, units, place, sure_count, order) by {
    prove size <= units.factor * units.largest
  }

  prove (order - set_aside).ceil_div(units.factor) <= order.ceil_div(units.factor)
  prove order - set_aside <= size * units.largest <= units.largest * units.largest * units.factor
  prove (order - set_aside).ceil_div(units.factor) <= units.largest * units.largest

  // If the square of the largest size fits in an Int, there's room for one more of that size.
  prove units.largest <= 3_037_000_499 or units.largest * units.largest > Int.max_value()
  match search.find(lines, units, order - set_aside, most - set_aside) {
    :best(rest) => {
      proof best_carries_over(lines, units, place, sure_count, order, most, rest)
      proof count_is_within_total(lines, with_more(rest, place, sure_count), place)
      var counts = rest
      counts[place] += sure_count
      :best(counts)
    }
    :nearest(rest) => {
      sure_cost = i128(sure_count) * lines[place].price
      above = rest.above?.checked_add(set_aside)
      nearest = Nearest {
        below: rest.below + set_aside,
        below_cost: rest.below_cost + sure_cost,
        above,
        above_cost: if above is none {
          none
        } else {
          rest.above_cost.map(cost => cost + sure_cost)
        },
      }

      proof neighbors_carry_over(lines, units, place, sure_count, order, rest, nearest)
      proof cost_carries_over(lines, units, place, sure_count, order, rest.below, rest.below_cost)
      proof if rest.above is some(total) and rest.above_cost is some(cost) {
        cost_carries_over(lines, units, place, sure_count, order, total, cost)
      }

      :nearest(nearest)
    }
  }
}

// Returns the place of the first usable line that no other is better value than.
fn best_value(lines: [Line]) -> Int {
  proved require are_valid(lines), any line in lines { line.is_usable() }
  claim is_best_value(lines, result)

  var best = 0
  for place, line in lines {
    invariant 0 <= best < lines.size and best <= place
    invariant every seen in 0..place {
      if lines[seen].is_usable() {
        lines[best].is_usable()
          and if seen < best {
            is_better_value(lines[best], lines[seen])
          } else {
            not is_better_value(lines[seen], lines[best])
          }
      }
    }

    if line.is_usable() and (not lines[best].is_usable() or is_better_value(line, lines[best])) {
      best = place
    }
  }

  best
}

// Whether one line costs less for its size than another, or else takes fewer packs.
fn is_better_value(a: Line, b: Line) -> Bool {
  (for_a, for_b) = (i128(a.price) * b.size, i128(b.price) * a.size)
  for_a < for_b or (for_a == for_b and a.size > b.size)
}
