// Laws about several calls. This file is only here for its proofs, and users can't import it.

import ./totals { Answer, Shelf, Totals, default_limit, no_limit }
import ./proofs/terms/essential { lists_every_essential }
import ./proofs/terms/fillable { size_is_fillable }
import ./proofs/terms/packings {
  Rival, adding_packs, cost_of, makes, no_packs_make_zero, qualifies, with_more,
}
import ./proofs/terms/set_needs { fits_if_product_does, is_over_limit }

// However two sets were made, they report the same essential sizes if they have the same totals.
pub proof fn same_totals_same_essential_sizes(a: Totals, b: Totals) {
  require every total: Int { a.has(total) == b.has(total) }
  claim a.essential_sizes == b.essential_sizes

  lists_every_essential(a.essential_sizes, b.essential_sizes)
  lists_every_essential(b.essential_sizes, b.essential_sizes)
}

// If the sizes that were given share a factor, the gaps are reported as endless. The factor that's
// named divides each size, and is a multiple of any other that does.
pub proof fn shared_factor_is_named(sizes: [Int], shared: Int, limit: Int) {
  require shared > 1, every size in sizes { size % shared == 0 }, any size in sizes { size > 0 }
  claim if Totals.of(sizes, limit) returns set {
    set.gaps() is :endless(factor)
      and factor % shared == 0
      and every size in sizes { size % factor == 0 }
  }

  prove every size in sizes {
    if size >= 0 { fillable.can_fill(sizes, size) }
  } by {
    size_is_fillable(sizes, size)
  }
}

// Ordinary sizes are never refused: it's enough that one of them is within the limit, and that its
// product with the largest fits in an Int. This uses none of the terms in set_needs.stet, so it
// would catch a slip that made those too strict.
pub proof fn ordinary_sizes_are_accepted(sizes: [Int], small: Int, largest: Int, limit: Int) {
  require every size in sizes { 0 <= size <= largest }
  require sizes.has(small), 0 < small <= limit, small * largest <= Int.max_value()
  claim Totals.of(sizes, limit) succeeds

  fits_if_product_does(sizes, largest)
}

// A call that gives no limit answers as one that gives ten million does. The prover calls these
// claims empty, since they go by the signatures alone, but they fail if a default is changed.
pub proof fn default_is_ten_million(sizes: [Int], a: Totals, b: Totals) {
  claim default_limit == 10_000_000

  claim if Totals.of(sizes, default_limit) returns set { Totals.of(sizes) == set }
  claim if Totals.of(sizes, default_limit) fails problem {
    Totals.of(sizes) fails same and same == problem
  }

  claim if totals.redundant_sizes(sizes, default_limit) returns spare {
    totals.redundant_sizes(sizes) == spare
  }

  claim if totals.redundant_sizes(sizes, default_limit) fails problem {
    totals.redundant_sizes(sizes) fails same and same == problem
  }

  claim if a.plus(b, default_limit) returns sum { a.plus(b) == sum }
  claim if a.plus(b, default_limit) fails problem { a.plus(b) fails same and same == problem }

  claim if a.intersection(b, default_limit) returns common { a.intersection(b) == common }
  claim if a.intersection(b, default_limit) fails problem {
    a.intersection(b) fails same and same == problem
  }
}

// `no_limit` is no limit at all.
pub proof fn no_limit_refuses_nothing(sizes: [Int], a: Totals, b: Totals, limit: Int) {
  claim not (Totals.of(sizes, no_limit) fails :too_many_remainders(_))
  claim not (totals.redundant_sizes(sizes, no_limit) fails :too_many_remainders(_))
  claim not (a.plus(b, no_limit) fails :too_many_remainders(_))
  claim if a.intersection(b, limit) succeeds { a.intersection(b, no_limit) succeeds }
}

// A caller who gives no limit never has a set of more than ten million remainders built. The number
// is written out, so that this doesn't follow a slip in the code.
pub proof fn no_vast_set_is_built_unasked(sizes: [Int], a: Totals, b: Totals, scale: Int) {
  claim if Totals.of(sizes) returns set { set.remainder_count() <= 10_000_000 }
  claim if totals.redundant_sizes(sizes) succeeds { not is_over_limit(sizes, 10_000_000) }
  claim if a.intersection(b) returns common { common.remainder_count() <= 10_000_000 }

  // Adding the set with no packs returns the other as it is, however large that was allowed to be.
  claim if a.plus(b) returns sum {
    sum.remainder_count() <= 10_000_000
      or (b.essential_sizes.is_empty() and sum == a)
      or (a.essential_sizes.is_empty() and sum == b)
  }

  claim if a.scaled(scale) returns scaled { scaled.remainder_count() <= a.remainder_count() }
}

// Nor is such a caller ever given a list of more than ten million gaps.
pub proof fn no_vast_list_is_built_unasked(set: Totals, low: Int, high: Int) {
  claim if set.gaps_between(low, high) returns gaps { gaps.size <= 10_000_000 }
}

// Listing gaps with no limit given answers as it does with ten million.
pub proof fn gaps_default(set: Totals, low: Int, high: Int) {
  claim if set.gaps_between(low, high, 10_000_000) returns gaps {
    set.gaps_between(low, high) == gaps
  }

  claim if set.gaps_between(low, high, 10_000_000) fails problem {
    set.gaps_between(low, high) fails same and same == problem
  }
}

// A range with no gaps is never refused, and nor is any range under `no_limit`.
pub proof fn no_gaps_are_never_too_many(set: Totals, low: Int, high: Int, limit: Int) {
  claim if every total in max(low, 1)..high + 1 { set.has(total) } {
    set.gaps_between(low, high, limit) succeeds
  }

  claim set.gaps_between(low, high, no_limit) succeeds
}

// If some packs from a single line would do, the order is never turned away, and never costs more
// than they do. This uses none of the terms in packings.stet, so it would catch a slip in those.
pub proof fn one_line_is_never_cheaper(
  shelf: Shelf,
  order: Int,
  allowance: Int,
  limit: Int,
  place: Int,
  count: Int,
) {
  require 0 <= place < shelf.lines.size

  line = shelf.lines[place]

  require line.size > 0, 0 <= count <= (line.stock else count)
  require order <= count * line.size <= min(order + allowance, Int.max_value())

  claim if shelf.pack(order, allowance, limit) returns answer {
    answer is :packed(shipment) and shipment.cost <= count * line.price
  }

  claim if shelf.pack(order, allowance, limit) fails :cost_too_large {
    count * line.price > Int.max_value()
  }

  empty = shelf.lines.map(_ => 0)
  no_packs_make_zero(shelf.lines, empty)
  adding_packs(shelf.lines, empty, place, count)
  rival = packings.Rival { counts: with_more(empty, place, count) }
  prove qualifies(shelf.lines, rival.counts, order, min(order + allowance, Int.max_value()))
}

// Nobody is sent too little or too much, and no pack is sold that isn't there, or stays on the
// shelf once it's sold.
pub proof fn nothing_is_oversold(shelf: Shelf, order: Int, allowance: Int, limit: Int) {
  claim if shelf.pack(order, allowance, limit) returns :packed(shipment) {
    order <= shipment.total <= order + allowance and every pick in shipment.picks {
      if shelf.lines[pick.place].stock is some(stock) {
        shipment.left.lines[pick.place].stock is some(rest)
          and rest >= 0
          and pick.count + rest == stock
      }
    }
  }
}

// The answer offers this total at this cost, on one side of the order or the other.
spec fn is_quoted(answer: Answer, total: Int, cost: Int) -> Bool {
  answer is :nothing_qualifies(nearest)
    and ((nearest.below == total and nearest.below_cost == cost)
      or (nearest.above == total and nearest.above_cost == cost))
}

// The answer says that this total is too dear to pack.
spec fn is_called_too_dear(answer: Answer, total: Int) -> Bool {
  answer is :nothing_qualifies(nearest)
    and ((nearest.below == total and nearest.is_below_too_dear())
      or (nearest.above == total and nearest.is_above_too_dear()))
}

// Packing a quoted total, with no allowance, costs just what was quoted. It can only be refused for
// its own limit.
pub proof fn quote_is_what_is_paid(
  shelf: Shelf,
  order: Int,
  allowance: Int,
  limit: Int,
  total: Int,
  cost: Int,
  later_limit: Int,
) {
  require shelf.pack(order, allowance, limit) returns answer and is_quoted(answer, total, cost)

  claim if shelf.pack(total, 0, later_limit) returns later {
    later is :packed(shipment) and shipment.total == total and shipment.cost == cost
  }

  claim if shelf.pack(total, 0, later_limit) fails problem { problem is :too_much_work(_) }
}

// A total that's called too dear really can't be packed: it's refused for its cost, unless its own
// limit refuses it first.
pub proof fn too_dear_is_refused(
  shelf: Shelf,
  order: Int,
  allowance: Int,
  limit: Int,
  total: Int,
  later_limit: Int,
) {
  require shelf.pack(order, allowance, limit) returns answer and is_called_too_dear(answer, total)

  claim shelf.pack(total, 0, later_limit) fails :cost_too_large | :too_much_work(_)
}

// Each nearest total has a figure or is called too dear, and never both. A missing total has
// neither.
pub proof fn too_dear_is_told_apart(shelf: Shelf, order: Int, allowance: Int, limit: Int) {
  claim if shelf.pack(order, allowance, limit) returns :nothing_qualifies(nearest) {
    nearest.is_below_too_dear() == (nearest.below_cost is none)
      and if nearest.above is none {
        nearest.above_cost is none and not nearest.is_above_too_dear()
      } else {
        nearest.is_above_too_dear() == (nearest.above_cost is none)
      }
  }
}

// A quote never pays the customer, and is never undercut by packs from a single line. Nor is a
// total called too dear if those packs aren't. This uses none of the terms in packings.stet, so it
// would catch a slip in those.
pub proof fn one_line_never_undercuts_a_quote(
  shelf: Shelf,
  order: Int,
  allowance: Int,
  limit: Int,
  cost: Int,
  place: Int,
  count: Int,
) {
  require 0 <= place < shelf.lines.size

  line = shelf.lines[place]

  require line.size > 0, 0 <= count <= (line.stock else count)

  claim if shelf.pack(order, allowance, limit) returns answer {
    if is_quoted(answer, count * line.size, cost) { 0 <= cost <= count * line.price }
  }

  claim if shelf.pack(order, allowance, limit) returns answer {
    if is_called_too_dear(answer, count * line.size) { count * line.price > Int.max_value() }
  }

  empty = shelf.lines.map(_ => 0)
  no_packs_make_zero(shelf.lines, empty)
  adding_packs(shelf.lines, empty, place, count)
  rival = Rival { counts: with_more(empty, place, count) }
  prove makes(shelf.lines, rival.counts, count * line.size)
  prove every other: Rival {
    if makes(shelf.lines, other.counts, count * line.size) {
      cost_of(shelf.lines, other.counts) >= 0
    }
  }
}

// An order that gives no allowance or limit answers as one that gives 0 and ten million does.
pub proof fn order_defaults(shelf: Shelf, order: Int) {
  claim if shelf.pack(order, 0, 10_000_000) returns answer { shelf.pack(order) == answer }
  claim if shelf.pack(order, 0, 10_000_000) fails problem {
    shelf.pack(order) fails same and same == problem
  }
}
