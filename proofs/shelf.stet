// The lemmas that shelf.stet's claims need.
part of shelf

proof fn whole_stock_is_nearest(lines: [Line], order: Int) {
  require are_valid(lines), holds_less_than(lines, order)
  claim are_neighbors(lines, limited_stock(lines), none)

  everything = lines.map(line => if line.size == 0 { 0 } else { line.stock else 0 })
  places = range_list(0, lines.size)
  packing_fills(lines, Rival { counts: everything }, limited_stock(lines))
  prove every rival: Rival {
    if is_in_stock(lines, rival.counts) { total_of(lines, rival.counts) <= limited_stock(lines) }
  } by {
    sum_le(places, at => rival.counts[at] * lines[at].size, at => everything[at] * lines[at].size)
  }
}
