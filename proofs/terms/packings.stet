// What it means for a packing from a shelf to be in stock, to qualify and to be the best. A packing
// is a count for each of the shelf's lines. Nothing here is compiled.

part packings_facts

import ../../line { Line }

pub spec fn is_valid(line: Line) -> Bool {
  line.size >= 0 and line.price >= 0 and (line.stock else 0) >= 0
}

pub spec fn are_valid(lines: [Line]) -> Bool {
  every line in lines { is_valid(line) }
}

// Any packing at all. `every counts: List<Int>` would stop at counts that fit in an Int.
pub spec data Rival { counts: List<Int> }

pub spec fn is_in_stock(lines: [Line], counts: [Int]) -> Bool {
  counts.size == lines.size and every place, count in counts {
    0 <= count <= (lines[place].stock else count) and (count == 0 or lines[place].size > 0)
  }
}

pub spec fn total_of(lines: [Line], counts: [Int]) -> Int {
  require counts.size == lines.size

  range_list(0, lines.size).sum(place => counts[place] * lines[place].size)
}

pub spec fn cost_of(lines: [Line], counts: [Int]) -> Int {
  require counts.size == lines.size

  range_list(0, lines.size).sum(place => counts[place] * lines[place].price)
}

pub spec fn makes(lines: [Line], counts: [Int], total: Int) -> Bool {
  is_in_stock(lines, counts) and total_of(lines, counts) == total
}

// Lines are listed, and win ties, by their size and then by their place.
pub spec fn comes_before(lines: [Line], a: Int, b: Int) -> Bool {
  require 0 <= a < lines.size, 0 <= b < lines.size

  lines[a].size > lines[b].size or (lines[a].size == lines[b].size and a < b)
}

// At the first line where two packings differ, the first has more packs.
pub spec fn wins_tie(lines: [Line], a: [Int], b: [Int]) -> Bool {
  require a.size == lines.size, b.size == lines.size

  any place in 0..lines.size {
    a[place] > b[place] and every earlier in 0..lines.size {
      if comes_before(lines, earlier, place) { a[earlier] == b[earlier] }
    }
  }
}

pub spec fn is_better(lines: [Line], a: [Int], b: [Int]) -> Bool {
  require a.size == lines.size, b.size == lines.size

  if cost_of(lines, a) != cost_of(lines, b) { return cost_of(lines, a) < cost_of(lines, b) }
  if total_of(lines, a) != total_of(lines, b) { return total_of(lines, a) < total_of(lines, b) }
  if a.sum() != b.sum() { return a.sum() < b.sum() }
  wins_tie(lines, a, b)
}

pub spec fn qualifies(lines: [Line], counts: [Int], order: Int, most: Int) -> Bool {
  is_in_stock(lines, counts) and order <= total_of(lines, counts) <= most
}

pub spec fn is_best(lines: [Line], counts: [Int], order: Int, most: Int) -> Bool {
  qualifies(lines, counts, order, most) and every rival: Rival {
    if qualifies(lines, rival.counts, order, most) { not is_better(lines, rival.counts, counts) }
  }
}

pub spec fn stock_fills(lines: [Line], total: Int) -> Bool {
  any rival: Rival { makes(lines, rival.counts, total) }
}

// The stock fills both of these totals, and none between them. With none above, it fills no larger
// Int at all.
pub spec fn are_neighbors(lines: [Line], below: Int, above: Int?) -> Bool {
  stock_fills(lines, below) and stock_fills(lines, above else below) and every rival: Rival {
    not qualifies(
      lines,
      rival.counts,
      below + 1,
      if above is some(next) { next - 1 } else { Int.max_value() },
    )
  }
}

// Something in stock fills exactly this total at this cost, and nothing fills it for less.
pub spec fn is_lowest_cost(lines: [Line], total: Int, cost: Int) -> Bool {
  (any rival: Rival {
    makes(lines, rival.counts, total) and cost_of(lines, rival.counts) == cost
  })
    and every rival: Rival {
      if makes(lines, rival.counts, total) { cost_of(lines, rival.counts) >= cost }
    }
}

// The quote is this total's lowest cost. With no figure, nothing fills it for a cost that fits.
pub spec fn is_true_quote(lines: [Line], total: Int, quote: Int?) -> Bool {
  match quote {
    some(cost) => is_lowest_cost(lines, total, cost)
    none => every rival: Rival {
      if makes(lines, rival.counts, total) { cost_of(lines, rival.counts) > Int.max_value() }
    }
  }
}
