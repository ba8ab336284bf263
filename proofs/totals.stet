// The lemmas that the proofs in totals.stet use.
part of totals

// `==` goes by the totals alone.
pub proof fn equal_when_totals_are(a: Totals, b: Totals) {
  claim (a == b) == every total: Int { a.has(total) == b.has(total) }

  if every total: Int { a.has(total) == b.has(total) } {
    table.has_one_form(a.table, b.table)
    lists_every_essential(a.essential_sizes, b.essential_sizes)
    lists_every_essential(b.essential_sizes, b.essential_sizes)
    same_members_sorted(a.essential_sizes, b.essential_sizes, (x, y) => x < y)
  }
}

// A table has all that its own totals can fill.
proof fn has_what_they_fill(table: Table, own_sizes: [Int], sizes: [Int]) {
  require table.is_for(own_sizes)
  require every size in sizes { 0 <= size <= Int.max_value() and table.has(size) }
  claim every total: Int {
    if can_fill(sizes, total) { table.has(total) }
  }

  prove every total: Int {
    if can_fill(sizes, total) { table.has(total) }
  } by {
    covers(own_sizes, sizes, total)
  }
}

proof fn same_positive_sizes(a: [Int], b: [Int]) {
  require every size in a { size <= 0 or b.has(size) }
  require every size in b { size <= 0 or a.has(size) }
  claim fill_alike(a, b)

  prove every size in a {
    if size > 0 { can_fill(b, size) }
  } by {
    size_is_fillable(b, size)
  }

  prove every total: Int { can_fill(a, total) == can_fill(b, total) } by {
    if can_fill(a, total) { covers(b, a, total) }
  }
}

proof fn splitting_finds_essential(table: Table, sizes: [Int], smaller_sizes: [Int], size: Int) {
  require table.is_for(sizes), 0 < size <= Int.max_value(), sizes.has(size)
  require every part in smaller_sizes { is_essential(sizes, part) and part < size }
  require every part in sizes {
    if part < size and is_essential(sizes, part) { smaller_sizes.has(part) }
  }

  claim is_essential(sizes, size)
    != any part in smaller_sizes { part <= size / 2 and table.has(size - part) }

  size_is_fillable(sizes, size)
  pack = essential_pack(sizes, size)
  if pack == size {
    prove every part in smaller_sizes {
      not splits(sizes, size, part) and not table.has(size - part)
    }
  } else {
    prove splits(sizes, size, pack) and smaller_sizes.has(pack) and table.has(size - pack)
  }
}

proof fn scaled_table_is_for(scaled: Table, table: Table, large: [Int], small: [Int], scale: Int) {
  require table.is_for(small), is_scaled(large, small, scale)
  require every total: Int {
    scaled.has(total) == (total % scale == 0 and table.has(total / scale))
  }

  claim scaled.is_for(large)

  prove every total: Int { scaled.has(total) == can_fill(large, total) } by {
    if can_fill(large, total) { shares_factor(large, scale, total) }
    scaling(large, small, scale, total / scale)
  }
}

// A size that can't be taken from a total can't be taken after other packs have been, either.
proof fn nothing_more_comes_out(sizes: [Int], total: Int, size: Int, count: Int) {
  require size > 0, sizes.has(size), count >= 0
  claim every other in sizes {
    if can_fill(sizes, total - count * size - other) { can_fill(sizes, total - other) }
  }

  size_is_fillable(sizes, size)
  multiples_are_fillable(sizes, size, count)
  prove every other in sizes {
    if can_fill(sizes, total - count * size - other) { can_fill(sizes, total - other) }
  } by {
    sums_are_fillable(sizes, total - count * size - other, count * size)
  }
}

// The totals that can be filled at the end of a range don't change its count of gaps.
proof fn no_more_gaps(sizes: [Int], first: Int, last: Int, high: Int) {
  require last <= high, every total in max(first, last + 1)..high + 1 { can_fill(sizes, total) }
  decreases high - last
  claim gap_count(sizes, first, high) == gap_count(sizes, first, last)

  if high > last { no_more_gaps(sizes, first, last, high - 1) }
}

// A list that has each gap in a range once, and nothing else, is as long as their count.
proof fn gaps_are_counted(sizes: [Int], gaps: [Int], first: Int, last: Int) {
  require is_ascending(gaps),
    every gap in gaps { first <= gap <= last and not can_fill(sizes, gap) }
  require every total in first..last + 1 { can_fill(sizes, total) or gaps.has(total) }
  decreases max(last + 1 - first, 0)
  claim gaps.size == gap_count(sizes, first, last)

  if first <= last {
    earlier = if can_fill(sizes, last) { gaps } else { gaps[..gaps.size - 1] }
    gaps_are_counted(sizes, earlier, first, last - 1)
  }
}
