// Why the answer for the rest of an order gives the answer for all of it.
part of bulk

// Any packing from one pack below the order upward can be traded up to this count of the best
// value.
spec fn is_sure(lines: [Line], units: Units, best: Int, count: Int, order: Int) -> Bool {
  can_trade(lines, units, best)
    and count >= 0
    and count * lines[best].size < order
    and (count == 0 or order > count * lines[best].size + most_untraded(lines, units, best))
}

// This count is sure, and leaves no more of the order than `most_searched`.
proof fn setting_aside(lines: [Line], units: Units, best: Int, held: Int, order: Int, count: Int) {
  require can_trade(lines, units, best), held == limited_stock(lines), held % units.factor == 0
  require 0 <= held < order <= Int.max_value()

  size = lines[best].size
  rest = order - count * size

  require count == max((order - held).ceil_div(size) - units.largest, 0)

  claim 0 < rest <= order and is_sure(lines, units, best, count, order)
  claim rest.ceil_div(units.factor) <= min(order.ceil_div(units.factor), most_searched(units, held))

  // Beyond what's held, at most `largest` packs are left, and none has more units than that.
  prove rest - held <= size * units.largest <= units.largest * units.largest * units.factor
  prove rest <= most_searched(units, held) * units.factor
}

// Trades a packing up, and returns what's left when the sure packs are set aside.
spec fn rest_of(
  lines: [Line],
  units: Units,
  best: Int,
  count: Int,
  order: Int,
  counts: [Int],
) -> Rival {
  opaque

  require is_sure(lines, units, best, count, order), is_in_stock(lines, counts)
  require total_of(lines, counts) >= order - lines[best].size
  claim makes(lines, result.counts, total_of(lines, counts) - count * lines[best].size)
  claim result.counts == with_more(traded_up(lines, units, best, counts, count), best, -count)

  better = traded_up(lines, units, best, counts, count)
  proof adding_packs(lines, better, best, -count)
  Rival { counts: with_more(better, best, -count) }
}

proof fn best_carries_over(
  lines: [Line],
  units: Units,
  best: Int,
  count: Int,
  order: Int,
  most: Int,
  rest: [Int],
) {
  require is_sure(lines, units, best, count, order)

  set_aside = count * lines[best].size

  require is_best(lines, rest, order - set_aside, most - set_aside)

  claim is_best(lines, with_more(rest, best, count), order, most)

  whole = with_more(rest, best, count)
  adding_packs(lines, rest, best, count)
  prove every rival: Rival {
    if qualifies(lines, rival.counts, order, most) { not is_better(lines, rival.counts, whole) }
  } by {
    better = traded_up(lines, units, best, rival.counts, count)
    smaller = rest_of(lines, units, best, count, order, rival.counts)
    prove qualifies(lines, smaller.counts, order - set_aside, most - set_aside)
    adding_keeps_rank(lines, better, rest, best, count)
    if better != rival.counts and is_better(lines, rival.counts, whole) {
      better_is_transitive(lines, better, rival.counts, whole)
    }
  }
}

proof fn more_packs_fill(lines: [Line], place: Int, count: Int, total: Int) {
  require 0 <= place < lines.size, lines[place].is_unlimited(), are_valid(lines)
  require count >= 0, stock_fills(lines, total)
  claim stock_fills(lines, total + count * lines[place].size)

  prove every rival: Rival {
    if makes(lines, rival.counts, total) { stock_fills(lines, total + count * lines[place].size) }
  } by {
    adding_packs(lines, rival.counts, place, count)
  }
}

proof fn neighbors_carry_over(
  lines: [Line],
  units: Units,
  best: Int,
  count: Int,
  order: Int,
  rest: Nearest,
  whole: Nearest,
) {
  require is_sure(lines, units, best, count, order), order <= Int.max_value()

  set_aside = count * lines[best].size

  require rest.is_right(lines, order - set_aside, order - set_aside)
  require whole.below == rest.below + set_aside
  require if rest.above is some(above) and above + set_aside <= Int.max_value() {
    whole.above is some(moved) and moved == above + set_aside
  } else {
    whole.above is none
  }

  claim are_neighbors(lines, whole.below, whole.above)
  claim whole.below + lines[best].size >= order

  more_packs_fill(lines, best, count, rest.below)
  more_packs_fill(lines, best, count, rest.above else rest.below)
  more_packs_fill(lines, best, 1, rest.below)
  prove set_aside >= 0
  prove whole.below + lines[best].size >= order
  last = if whole.above is some(above) { above - 1 } else { Int.max_value() }
  prove every rival: Rival { not qualifies(lines, rival.counts, whole.below + 1, last) } by {
    if qualifies(lines, rival.counts, whole.below + 1, last) {
      smaller = rest_of(lines, units, best, count, order, rival.counts)
      prove qualifies(lines, smaller.counts, rest.below + 1, last - set_aside)
    }
  }
}

// Any packing of the whole total trades up to one with the sure packs, and costs no more for it.
proof fn quote_carries_over(
  lines: [Line],
  units: Units,
  best: Int,
  count: Int,
  order: Int,
  total: Int,
  quote: Int?,
) {
  require is_sure(lines, units, best, count, order), is_true_quote(lines, total, quote)

  whole_total = total + count * lines[best].size
  sure_cost = count * lines[best].price

  require whole_total >= order - lines[best].size

  claim if quote is some(cost) {
    cost >= 0 and is_lowest_cost(lines, whole_total, cost + sure_cost)
  } else {
    is_true_quote(lines, whole_total, none)
  }

  prove every rival: Rival {
    if makes(lines, rival.counts, total) {
      cost_of(lines, rival.counts) >= 0 and any whole: Rival {
        makes(lines, whole.counts, whole_total)
          and cost_of(lines, whole.counts) == cost_of(lines, rival.counts) + sure_cost
      }
    }
  } by {
    adding_packs(lines, rival.counts, best, count)
  }

  lowest = quote else (Int.max_value() + 1)
  prove every rival: Rival {
    if makes(lines, rival.counts, whole_total) {
      cost_of(lines, rival.counts) >= lowest + sure_cost
    }
  } by {
    better = traded_up(lines, units, best, rival.counts, count)
    adding_packs(lines, better, best, -count)
  }
}

proof fn nearest_carries_over(
  lines: [Line],
  units: Units,
  best: Int,
  count: Int,
  order: Int,
  most: Int,
  rest: Nearest,
) {
  require is_sure(lines, units, best, count, order), order <= most <= Int.max_value()

  set_aside = count * lines[best].size

  require rest.is_right(lines, order - set_aside, most - set_aside), rest.has_true_costs(lines)

  claim rest.below >= 0
  claim nearest_with_packs(rest, lines[best], count).is_right(lines, order, most)
  claim nearest_with_packs(rest, lines[best], count).has_true_costs(lines)

  prove every rival: Rival {
    if makes(lines, rival.counts, rest.below) { rest.below >= 0 }
  } by {
    sums_are_not_negative(lines, rival.counts)
  }

  whole = nearest_with_packs(rest, lines[best], count)
  neighbors_carry_over(lines, units, best, count, order, rest, whole)
  quote_carries_over(lines, units, best, count, order, rest.below, rest.below_cost)
  if rest.above is some(total) {
    quote_carries_over(lines, units, best, count, order, total, rest.above_cost)
  }
}
