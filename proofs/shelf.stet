// The lemmas that shelf.stet's claims need.
part of shelf

proof fn whole_stock_is_nearest(lines: [Line], order: Int) {
  require are_valid(lines), holds_less_than(lines, order)
  claim are_neighbors(lines, limited_stock(lines), none)

  everything = lines.map(line => if line.size == 0 { 0 } else { line.stock else 0 })
  packing_fills(lines, Rival { counts: everything }, limited_stock(lines))

  // No packing holds more, since none takes more from any line.
  prove every rival: Rival {
    if is_in_stock(lines, rival.counts) { total_of(lines, rival.counts) <= limited_stock(lines) }
  }
}

// Only one packing holds the whole stock, since any other is short of some line.
proof fn whole_stock_has_one_cost(lines: [Line], order: Int) {
  require are_valid(lines), holds_less_than(lines, order)
  claim is_lowest_cost(lines, limited_stock(lines), limited_stock_cost(lines))

  everything = lines.map(line => if line.size == 0 { 0 } else { line.stock else 0 })
  places = range_list(0, lines.size)
  prove makes(lines, Rival { counts: everything }.counts, limited_stock(lines))
  prove every rival: Rival {
    if makes(lines, rival.counts, limited_stock(lines)) {
      cost_of(lines, rival.counts) >= limited_stock_cost(lines)
    }
  } by {
    prove every place in 0..lines.size { rival.counts[place] == everything[place] } by {
      if rival.counts[place] < everything[place] {
        more = with_more(rival.counts, place, 1)
        adding_packs(lines, rival.counts, place, 1)
        sum_le(places, at => more[at] * lines[at].size, at => everything[at] * lines[at].size)
      }
    }
  }
}

proof fn limited_stock_is_in_units(lines: [Line], units: Units) {
  require are_valid(lines), units.are_for(lines)
  claim limited_stock(lines) % units.factor == 0
}

proof fn mixed_stock_takes_two_lines(lines: [Line]) {
  require are_valid(lines)
  decreases lines.size
  claim lines.count(line => line.is_usable())
    >= (if never_runs_out(lines) { 1 } else { 0 }) + (if limited_stock(lines) > 0 { 1 } else { 0 })

  if lines.size > 0 { mixed_stock_takes_two_lines(lines[..lines.size - 1]) }
}

// The largest number whose square fits in an Int.
const largest_root: Int = Int.max_value().isqrt()

// If an order's work fits in an Int, so does the end of the search that `bulk.find` makes, though
// that can be one largest size beyond its span.
proof fn bulk_search_fits(lines: [Line], units: Units, held: Int, order: Int) {
  require are_valid(lines), units.are_for(lines), never_runs_out(lines)
  require 0 <= held < order <= Int.max_value(), held == limited_stock(lines)
  require usable_sizes(lines).size * bulk.span(units, held, order) <= Int.max_value()
  claim held % units.factor == 0
  claim min(order.ceil_div(units.factor), bulk.most_searched(units, held)) + units.largest
    <= Int.max_value()

  limited_stock_is_in_units(lines, units)

  // With any limited stock, the work is at least twice the span.
  mixed_stock_takes_two_lines(lines)

  // With none, the span stops at a square. Even the largest that fits has room for its root again.
  prove units.largest <= largest_root or units.largest * units.largest > Int.max_value()
}
