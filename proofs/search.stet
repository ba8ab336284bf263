// Why a plan that stops one pack beyond the order is enough to answer it.
part of search

spec fn covers_order(plan: Plan, lines: [Line], units: Units, order: Int) -> Bool {
  are_valid(lines)
    and units.are_for(lines)
    and order > 0
    and plan.is_for(lines, units.factor)
    and plan.scores.size == order.ceil_div(units.factor) + units.largest
}

// Returns a total in the plan, on the same side of the order as a packing, that does as well as it.
spec fn stand_in(plan: Plan, lines: [Line], units: Units, order: Int, counts: [Int]) -> Int {
  opaque

  require covers_order(plan, lines, units, order), is_in_stock(lines, counts)
  claim 0 <= result < plan.scores.size and plan.scores[result].is_filled()
  claim min(order, total_of(lines, counts)) <= result * units.factor <= total_of(lines, counts)
  claim plan.scores[result].cost <= cost_of(lines, counts)
  claim plan.packing(result).size == lines.size
    and not is_better(lines, counts, plan.packing(result))

  near = if total_of(lines, counts) < order {
    counts
  } else {
    trimmed(lines, counts, order, units.largest * units.factor)
  }

  proof total_is_in_units(lines, near, units.factor)
  proof sums_are_not_negative(lines, near)
  total = total_of(lines, near) / units.factor
  prove total * units.factor < plan.scores.size * units.factor
  prove is_best_of_total(lines, total * units.factor, plan.scores[total], plan.packing(total))
  prove makes(lines, Rival { counts: near }.counts, total * units.factor)
  prove plan.scores[total].is_filled() and not is_better(lines, near, plan.packing(total))
  total
}

proof fn cheapest_is_best(
  plan: Plan,
  lines: [Line],
  units: Units,
  order: Int,
  most: Int,
  total: Int,
) {
  require covers_order(plan, lines, units, order), order <= most
  require is_cheapest(
    plan.scores,
    order.ceil_div(units.factor),
    min(most / units.factor, plan.scores.size - 1),
    total,
  )
  claim is_best(lines, plan.packing(total), order, most)

  prove is_best_of_total(lines, total * units.factor, plan.scores[total], plan.packing(total))
  prove every rival: Rival {
    if qualifies(lines, rival.counts, order, most) {
      not is_better(lines, rival.counts, plan.packing(total))
    }
  } by {
    other = stand_in(plan, lines, units, order, rival.counts)
    prove order.ceil_div(units.factor) <= other <= most / units.factor
  }
}

// If the plan fills no total between two that are on each side of the order, nor does the stock.
proof fn gap_is_real(plan: Plan, lines: [Line], units: Units, order: Int, below: Int, end: Int) {
  require covers_order(plan, lines, units, order)
  require 0 <= below < order.ceil_div(units.factor) <= end <= plan.scores.size
  require every total in below + 1..end { not plan.scores[total].is_filled() }
  claim every rival: Rival {
    if is_in_stock(lines, rival.counts) and total_of(lines, rival.counts) > below * units.factor {
      end < plan.scores.size and total_of(lines, rival.counts) >= end * units.factor
    }
  } by {
    other = stand_in(plan, lines, units, order, rival.counts)
    prove below * units.factor < order
    prove other > below
    prove other >= end
  }
}

proof fn score_is_true_quote(plan: Plan, lines: [Line], factor: Int, total: Int) {
  require are_valid(lines), plan.is_for(lines, factor)
  require 0 <= total < plan.scores.size, plan.scores[total].is_filled()
  claim is_true_quote(lines, total * factor, Int.of(plan.scores[total].cost))

  prove is_lowest_cost(lines, total * factor, plan.scores[total].cost)

  sums_are_not_negative(lines, plan.packing(total))
}
