// What an order is offered when nothing qualifies.

import ./line { Line }
import ./proofs/terms/packings { are_neighbors, is_true_quote }

// The nearest totals on each side of an order that the stock can fill. There may be no Int above.
// Each cost is that of the best packing of exactly that total. A total whose cost doesn't fit in an
// Int is still the nearest, but it's too dear to pack, and its cost is none.
pub data Nearest { below: Int, below_cost: Int?, above: Int?, above_cost: Int? }

pub fn Nearest.is_below_too_dear(self) -> Bool { @below_cost is none }

// It's false if there's no total above.
pub fn Nearest.is_above_too_dear(self) -> Bool { @above is not none and @above_cost is none }

// A total that the stock fills, and its lowest cost, which is none if that doesn't fit in an Int.
pub data Quote { total: i128, cost: Int? }

// A total beyond the largest Int never counts, and with no total above there's no cost above.
internal fn Nearest.of(below: Quote, above: Quote?) -> Nearest {
  proved require 0 <= below.total <= Int.max_value()

  total_above = if above is some(quote) { Int.of(quote.total) } else { none }
  Nearest {
    below: Int(below.total),
    below_cost: below.cost,
    above: total_above,
    above_cost: if total_above is none { none } else { above?.cost },
  }
}

// They're the true nearest totals, and every total that would qualify is between them.
pub spec fn Nearest.is_right(self, lines: [Line], order: Int, most: Int) -> Bool {
  @below < order and (@above else (most + 1)) > most and are_neighbors(lines, @below, @above)
}

// Each total has its lowest cost if that fits, and there's only a cost above if there's a total
// above.
pub spec fn Nearest.has_true_costs(self, lines: [Line]) -> Bool {
  is_true_quote(lines, @below, @below_cost) and match @above {
    some(above) => is_true_quote(lines, above, @above_cost)
    none => @above_cost is none
  }
}
