// What an order needs if it's to be packed: enough stock, and work that's within the limit. Both
// are in terms of the shelf's lines, and not of how it's packed. Nothing here is compiled.

import ../../line { Line }
import ./set_needs { shared_factor }

pub spec fn usable_sizes(lines: [Line]) -> [Int] {
  lines.filter(line => line.is_usable()).map(line => line.size)
}

pub spec fn never_runs_out(lines: [Line]) -> Bool {
  any line in lines { line.is_usable() and line.stock is none }
}

pub spec fn holds_less_than(lines: [Line], order: Int) -> Bool {
  not never_runs_out(lines) and limited_stock(lines) < order
}

// How much the lines with a limited stock hold.
pub spec fn limited_stock(lines: [Line]) -> Int {
  lines.sum(line => (line.stock else 0) * line.size)
}

// What all of that costs. Packs that hold nothing are never used.
pub spec fn limited_stock_cost(lines: [Line]) -> Int {
  lines.sum(line => if line.size == 0 { 0 } else { (line.stock else 0) * line.price })
}

pub spec fn work_of(lines: [Line], order: Int) -> Int {
  sizes = usable_sizes(lines)
  factor = shared_factor(sizes)
  if factor == 0 { return 0 }
  largest = (sizes.max() else 0) / factor
  span = (order + factor - 1) / factor + largest
  cap = largest * largest + limited_stock(lines) / factor
  sizes.size * if never_runs_out(lines) { min(span, cap) } else { span }
}

pub spec fn is_too_much_work(lines: [Line], order: Int, limit: Int) -> Bool {
  order > 0 and not holds_less_than(lines, order) and work_of(lines, order) > limit
}
