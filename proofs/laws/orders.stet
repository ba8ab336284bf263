// Laws about orders from a shelf, and their quotes.
part of proved

// Nobody is sent too little or too much, and no pack is sold that isn't there, or stays on the
// shelf once it's sold.
pub proof fn nothing_is_oversold(shelf: Shelf, order: Int, allowance: Int, limit: Int) {
  claim if shelf.pack(order, allowance, limit) returns :packed(shipment) {
    order <= shipment.total <= order + allowance and every pick in shipment.picks {
      if shelf.lines[pick.place].stock is some(stock) {
        shipment.left.lines[pick.place].stock is some(rest)
          and rest >= 0
          and pick.count + rest == stock
      }
    }
  }
}

// The answer offers this total at this cost, on one side of the order or the other.
spec fn is_quoted(answer: Answer, total: Int, cost: Int) -> Bool {
  answer is :nothing_qualifies(nearest)
    and ((nearest.below == total and nearest.below_cost == cost)
      or (nearest.above == total and nearest.above_cost == cost))
}

// The answer says that this total is too dear to pack.
spec fn is_called_too_dear(answer: Answer, total: Int) -> Bool {
  answer is :nothing_qualifies(nearest)
    and ((nearest.below == total and nearest.is_below_too_dear())
      or (nearest.above == total and nearest.is_above_too_dear()))
}

// Packing a quoted total, with no allowance, costs just what was quoted. It can only be refused for
// its own limit.
pub proof fn quote_is_what_is_paid(
  shelf: Shelf,
  order: Int,
  allowance: Int,
  limit: Int,
  total: Int,
  cost: Int,
  later_limit: Int,
) {
  require shelf.pack(order, allowance, limit) returns answer and is_quoted(answer, total, cost)

  claim if shelf.pack(total, 0, later_limit) returns later {
    later is :packed(shipment) and shipment.total == total and shipment.cost == cost
  }

  claim if shelf.pack(total, 0, later_limit) fails problem { problem is :too_much_work(_) }
}

// A total that's called too dear really can't be packed: it's refused for its cost, unless its own
// limit refuses it first.
pub proof fn too_dear_is_refused(
  shelf: Shelf,
  order: Int,
  allowance: Int,
  limit: Int,
  total: Int,
  later_limit: Int,
) {
  require shelf.pack(order, allowance, limit) returns answer and is_called_too_dear(answer, total)

  claim shelf.pack(total, 0, later_limit) fails :cost_too_large | :too_much_work(_)
}

// Each nearest total has a figure or is called too dear, and never both. A missing total has
// neither.
pub proof fn too_dear_is_told_apart(shelf: Shelf, order: Int, allowance: Int, limit: Int) {
  claim if shelf.pack(order, allowance, limit) returns :nothing_qualifies(nearest) {
    nearest.is_below_too_dear() == (nearest.below_cost is none)
      and if nearest.above is none {
        nearest.above_cost is none and not nearest.is_above_too_dear()
      } else {
        nearest.is_above_too_dear() == (nearest.above_cost is none)
      }
  }
}

// If some packs from a single line would do, the order is never turned away, and never costs more
// than they do. This uses none of the terms in packings.stet, so it would catch a slip in those.
pub proof fn one_line_is_never_cheaper(
  shelf: Shelf,
  order: Int,
  allowance: Int,
  limit: Int,
  place: Int,
  count: Int,
) {
  require 0 <= place < shelf.lines.size

  line = shelf.lines[place]

  require line.size > 0, 0 <= count <= (line.stock else count)
  require order <= count * line.size <= min(order + allowance, Int.max_value())

  claim if shelf.pack(order, allowance, limit) returns answer {
    answer is :packed(shipment) and shipment.cost <= count * line.price
  }

  claim if shelf.pack(order, allowance, limit) fails :cost_too_large {
    count * line.price > Int.max_value()
  }

  rival = from_one_line(shelf.lines, place, count)
  prove qualifies(shelf.lines, rival.counts, order, min(order + allowance, Int.max_value()))
}

// A quote never pays the customer, and is never undercut by packs from a single line. Nor is a
// total called too dear if those packs aren't. This uses none of the terms in packings.stet, so it
// would catch a slip in those.
pub proof fn one_line_never_undercuts_a_quote(
  shelf: Shelf,
  order: Int,
  allowance: Int,
  limit: Int,
  cost: Int,
  place: Int,
  count: Int,
) {
  require 0 <= place < shelf.lines.size

  line = shelf.lines[place]

  require line.size > 0, 0 <= count <= (line.stock else count)

  claim if shelf.pack(order, allowance, limit) returns answer {
    if is_quoted(answer, count * line.size, cost) { 0 <= cost <= count * line.price }
  }

  claim if shelf.pack(order, allowance, limit) returns answer {
    if is_called_too_dear(answer, count * line.size) { count * line.price > Int.max_value() }
  }

  rival = from_one_line(shelf.lines, place, count)
  prove makes(shelf.lines, rival.counts, count * line.size)
  prove every other: Rival {
    if makes(shelf.lines, other.counts, count * line.size) {
      cost_of(shelf.lines, other.counts) >= 0
    }
  }
}
