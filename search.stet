// Searches a shelf's totals for the best packing of an order.

part proofs/search

import ./line { Line }
import ./nearest { Nearest, Quote }
import ./plan { Plan, is_best_of_total }
import ./scores { Score }
import ./units { Units }
import ./proofs/terms/packings {
  Rival, are_neighbors, are_valid, cost_of, is_best, is_better, is_in_stock, is_lowest_cost,
  is_true_quote, makes, qualifies, sums_are_not_negative, total_is_in_units, total_of, trimmed,
}

// The best packing has a count for each line of the shelf.
pub type Found = best(List<Int>) | nearest(Nearest)

pub spec fn Found.is_right(self, lines: [Line], order: Int, most: Int) -> Bool {
  match self {
    :best(counts) => is_best(lines, counts, order, most)
    :nearest(nearest) => nearest.is_right(lines, order, most) and nearest.has_true_costs(lines)
  }
}

// How many totals `find` covers, in units. That may be more than an Int can count.
pub fn span(units: Units, order: Int) -> i128 {
  claim never allocates

  i128(order.ceil_div(units.factor)) + units.largest
}

// Finds the best packing whose total is from a positive order to `most`.
pub fn find(lines: [Line], units: Units, order: Int, most: Int) -> Found {
  proved require are_valid(lines), units.are_for(lines), 0 < order <= most
  proved require order.ceil_div(units.factor) + units.largest <= Int.max_value()
  claim result.is_right(lines, order, most)

  first = order.ceil_div(units.factor)

  // A packing that's a whole pack over the order would be better without that pack.
  end = first + units.largest
  plan = Plan.of(lines, units.factor, end)
  if cheapest(plan.scores, first, min(most / units.factor, end - 1)) is some(total) {
    proof cheapest_is_best(plan, lines, units, order, most, total)
    return :best(plan.counts(total))
  }

  below = plan.scores[..first].find_last_where(score => score.is_filled())
    else panic("0 is always filled")
  next = first_filled(plan.scores, first)
  proof gap_is_real(plan, lines, units, order, below, next else end)
  proof score_is_true_quote(plan, lines, units.factor, below)

  // The same goes for the total above.
  proof if next is some(total) { score_is_true_quote(plan, lines, units.factor, total) }
  :nearest(Nearest.of(quote(plan, units, below), next.map(total => quote(plan, units, total))))
}

// Quotes one of a plan's totals, which is in units.
fn quote(plan: Plan, units: Units, total: Int) -> Quote {
  proved require 0 <= total < plan.scores.size

  Quote { total: i128(total) * units.factor, cost: Int.of(plan.scores[total].cost) }
}

spec fn is_cheapest(scores: [Score], first: Int, last: Int, best: Int) -> Bool {
  0 <= first <= best <= last < scores.size
    and scores[best].is_filled()
    and (every total in first..best { scores[total].cost > scores[best].cost })
    and every total in best..last + 1 { scores[total].cost >= scores[best].cost }
}

// Returns the first of the cheapest filled totals in a range that includes both ends.
fn cheapest(scores: [Score], first: Int, last: Int) -> Int? {
  proved require 0 <= first, last < scores.size
  claim if result is some(best) {
    is_cheapest(scores, first, last, best)
  } else {
    every total in first..last + 1 { not scores[total].is_filled() }
  }

  var best = first
  for total in first..last + 1 {
    if scores[total].cost < scores[best].cost { best = total }
  }

  if best <= last and scores[best].is_filled() { best } else { none }
}

fn first_filled(scores: [Score], first: Int) -> Int? {
  proved require 0 <= first
  claim if result is some(total) { first <= total < scores.size and scores[total].is_filled() }
  claim every total in first..(result else scores.size) { not scores[total].is_filled() }

  for total in first..scores.size {
    if scores[total].is_filled() { return total }
  }

  none
}
