// Searches a shelf's totals for the best packing of an order.

import ./line { Line }
import ./plan { Plan }
import ./scores { Score }
import ./units { Units }

// The nearest totals on each side of an order that the stock can fill. There may be no Int above.
pub data Nearest { below: Int, above: Int? }

// The best packing has a count for each line of the shelf.
pub type Found = best(List<Int>) | nearest(Nearest)

// Finds the best packing whose total is from a positive order to `most`.
pub fn find(lines: [Line], units: Units, order: Int, most: Int) -> Found {
  first = order.ceil_div(units.factor)

  // A packing that's a whole pack over the order would be better without that pack.
  end = first + units.largest
  plan = Plan.of(lines, units.factor, end)
  if cheapest(plan.scores, first, min(most / units.factor, end - 1)) is some(total) {
    return :best(plan.counts(total))
  }

  below = plan.scores[..first].find_last_where(score => score.is_filled())
    else panic("0 is always filled")
  above = first_filled(plan.scores, first)?.checked_mul(units.factor)
  :nearest(Nearest { below: below * units.factor, above })
}

// Returns the first of the cheapest filled totals in a range that includes both ends.
fn cheapest(scores: [Score], first: Int, last: Int) -> Int? {
  var best = first
  for total in first..last + 1 {
    if scores[total].cost < scores[best].cost { best = total }
  }

  if best <= last and scores[best].is_filled() { best } else { none }
}

fn first_filled(scores: [Score], first: Int) -> Int? {
  for total in first..scores.size {
    if scores[total].is_filled() { return total }
  }

  none
}
