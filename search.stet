// Searches a shelf's totals for the best packing of an order.

part proofs/search

import ./line { Line }
import ./packings {
  Rival, are_neighbors, are_valid, cost_of, is_best, is_better, is_in_stock, is_lowest_cost,
  is_true_quote, makes, qualifies, sums_are_not_negative, total_is_in_units, total_of, trimmed,
}
import ./plan { Plan, is_best_of_total }
import ./scores { Score }
import ./units { Units }

// The nearest totals on each side of an order that the stock can fill. There may be no Int above.
// Each cost is that of the best packing of exactly that total. A total whose cost doesn't fit in an
// Int is still the nearest, but it's too dear to pack, and its cost is none.
pub data Nearest { below: Int, below_cost: Int?, above: Int?, above_cost: Int? }

pub fn Nearest.is_below_too_dear(self) -> Bool { @below_cost is none }

// It's false if there's no total above.
pub fn Nearest.is_above_too_dear(self) -> Bool { @above is not none and @above_cost is none }

// The best packing has a count for each line of the shelf.
pub type Found = best(List<Int>) | nearest(Nearest)

// They're the true nearest totals, and every total that would qualify is between them.
pub spec fn Nearest.is_right(self, lines: [Line], order: Int, most: Int) -> Bool {
  @below < order and (@above else (most + 1)) > most and are_neighbors(lines, @below, @above)
}

// Each total has its lowest cost if that fits, and there's only a cost above if there's a total
// above.
pub spec fn Nearest.has_true_costs(self, lines: [Line]) -> Bool {
  is_true_quote(lines, @below, @below_cost) and match @above {
    some(above) => is_true_quote(lines, above, @above_cost)
    none => @above_cost is none
  }
}

pub spec fn Found.is_right(self, lines: [Line], order: Int, most: Int) -> Bool {
  match self {
    :best(counts) => is_best(lines, counts, order, most)
    :nearest(nearest) => nearest.is_right(lines, order, most) and nearest.has_true_costs(lines)
  }
}

// Finds the best packing whose total is from a positive order to `most`.
pub fn find(lines: [Line], units: Units, order: Int, most: Int) -> Found {
  proved require are_valid(lines), units.are_for(lines), 0 < order <= most
  proved require order.ceil_div(units.factor) + units.largest <= Int.max_value()
  claim result.is_right(lines, order, most)

  first = order.ceil_div(units.factor)

  // A packing that's a whole pack over the order would be better without that pack.
  end = first + units.largest
  plan = Plan.of(lines, units.factor, end)
  if cheapest(plan.scores, first, min(most / units.factor, end - 1)) is some(total) {
    proof cheapest_is_best(plan, lines, units, order, most, total)
    return :best(plan.counts(total))
  }

  below = plan.scores[..first].find_last_where(score => score.is_filled())
    else panic("0 is always filled")
  next = first_filled(plan.scores, first)
  proof gap_is_real(plan, lines, units, order, below, next else end)
  proof score_is_true_quote(plan, lines, units.factor, below)

  // The same goes for the total above.
  proof if next is some(total) { score_is_true_quote(plan, lines, units.factor, total) }
  above = next?.checked_mul(units.factor)
  :nearest(Nearest {
    below: below * units.factor,
    below_cost: Int.of(plan.scores[below].cost),
    above,
    above_cost: if above is some(total) {
      Int.of(plan.scores[total / units.factor].cost)
    } else {
      none
    },
  })
}

spec fn is_cheapest(scores: [Score], first: Int, last: Int, best: Int) -> Bool {
  0 <= first <= best <= last < scores.size
    and scores[best].is_filled()
    and (every total in first..best { scores[total].cost > scores[best].cost })
    and every total in best..last + 1 { scores[total].cost >= scores[best].cost }
}

// Returns the first of the cheapest filled totals in a range that includes both ends.
fn cheapest(scores: [Score], first: Int, last: Int) -> Int? {
  proved require 0 <= first, last < scores.size
  claim if result is some(best) {
    is_cheapest(scores, first, last, best)
  } else {
    every total in first..last + 1 { not scores[total].is_filled() }
  }

  var best = first
  for total in first..last + 1 {
    if scores[total].cost < scores[best].cost { best = total }
  }

  if best <= last and scores[best].is_filled() { best } else { none }
}

fn first_filled(scores: [Score], first: Int) -> Int? {
  proved require 0 <= first
  claim if result is some(total) { first <= total < scores.size and scores[total].is_filled() }
  claim every total in first..(result else scores.size) { not scores[total].is_filled() }

  for total in first..scores.size {
    if scores[total].is_filled() { return total }
  }

  none
}
