// The lemmas that shelf.stet's claims need.
part of shelf

proof fn whole_stock_is_nearest(lines: [Line], order: Int) {
  require are_valid(lines), holds_less_than(lines, order)
  claim are_neighbors(lines, limited_stock(lines), none)

  everything = lines.map(line => if line.size == 0 { 0 } else { line.stock else 0 })
  packing_fills(lines, Rival { counts: everything }, limited_stock(lines))

  // No packing holds more, since none takes more from any line.
  prove every rival: Rival {
    if is_in_stock(lines, rival.counts) { total_of(lines, rival.counts) <= limited_stock(lines) }
  }
}

// Only one packing holds the whole stock, since any other is short of some line.
proof fn whole_stock_has_one_cost(lines: [Line], order: Int) {
  require are_valid(lines), holds_less_than(lines, order)
  claim is_lowest_cost(lines, limited_stock(lines), limited_stock_cost(lines))

  everything = lines.map(line => if line.size == 0 { 0 } else { line.stock else 0 })
  places = range_list(0, lines.size)
  prove makes(lines, Rival { counts: everything }.counts, limited_stock(lines))
  prove every rival: Rival {
    if makes(lines, rival.counts, limited_stock(lines)) {
      cost_of(lines, rival.counts) >= limited_stock_cost(lines)
    }
  } by {
    prove every place in 0..lines.size { rival.counts[place] == everything[place] } by {
      if rival.counts[place] < everything[place] {
        more = with_more(rival.counts, place, 1)
        adding_packs(lines, rival.counts, place, 1)
        sum_le(places, at => more[at] * lines[at].size, at => everything[at] * lines[at].size)
      }
    }
  }
}

proof fn limited_stock_is_in_units(lines: [Line], units: Units) {
  require are_valid(lines), units.are_for(lines)
  claim limited_stock(lines) % units.factor == 0
}

proof fn mixed_stock_takes_two_lines(lines: [Line]) {
  require are_valid(lines)
  decreases lines.size
  claim lines.count(line => line.is_usable())
    >= (if never_runs_out(lines) { 1 } else { 0 }) + (if limited_stock(lines) > 0 { 1 } else { 0 })

  if lines.size > 0 { mixed_stock_takes_two_lines(lines[..lines.size - 1]) }
}
