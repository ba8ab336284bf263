// What holds of any table, however it was made. The proofs for each file in table/ are under the
// same name in proofs/table/.
part of table

// Each total has the remainder that it's stored under.
spec fn is_well_formed(least: [Entry]) -> Bool {
  least.size > 0
    and least[0] == 0
    and every remainder, entry in least { entry == unreached or entry % least.size == remainder }
}

// No positive total is smaller than the size that the remainders are of.
spec fn is_smallest_first(least: [Entry]) -> Bool {
  every remainder in 1..least.size { least[remainder] > least.size }
}

spec fn is_reached(least: [Entry], total: Int) -> Bool {
  least.size > 0 and total >= 0 and least[total % least.size] <= total
}

// Each of a table's sizes is a whole number of its units, and is no less than its smallest.
pub proof fn sizes_are_in_units(table: Table, sizes: [Int]) {
  require table.is_made_of(sizes)
  claim every size in sizes {
    table.factor > 0 and size % table.factor == 0 and size >= table.smallest_size()
  }

  prove every size in sizes {
    table.factor > 0 and size % table.factor == 0 and size >= table.smallest_size()
  } by {
    size_is_fillable(sizes, size)
  }
}

proof fn remainder_in_units(total: Int, remainder: Int, count: Int, factor: Int) {
  require total >= 0, 0 <= remainder < count, factor > 0
  require total % (count * factor) == remainder * factor
  claim total / factor * factor == total and total / factor % count == remainder

  units = total / (count * factor) * count + remainder
  prove total == units * factor
}

proof fn has_in_units(table: Table, units: Int) {
  require units >= 0, units * table.factor <= Int.max_value()
  claim table.has(units * table.factor) == (table.factor == 0 or is_reached(table.least, units))
}

proof fn filled_by_entries(table: Table, sizes: [Int], total: Int) {
  require sizes.size == table.least.size + 1
  require every remainder, entry in table.least { sizes[remainder] == entry * table.factor }
  require sizes[table.least.size] == table.least.size * table.factor
  require 0 <= total <= Int.max_value(), table.has(total)
  claim can_fill(sizes, total)

  if total > 0 {
    count = table.least.size
    units = total / table.factor
    packs = units / count - table.least[units % count] / count
    size_is_fillable(sizes, sizes[units % count])
    multiples_are_fillable(sizes, sizes[count], packs)
    sums_are_fillable(sizes, sizes[units % count], packs * sizes[count])
  }
}

// Returns a total, in units, that's one unit above another.
spec fn just_above_another(table: Table) -> Int {
  claim result > 0 and result * table.factor <= Int.max_value()
  claim table.has(result * table.factor) and table.has((result - 1) * table.factor)

  above = if table.least.size == 1 { 1 } else { table.least[1] }
  proof has_in_units(table, above)
  proof has_in_units(table, above - 1)
  above
}

// Whatever divides every size divides the factor, since two of the totals are just that far apart.
pub proof fn factor_is_greatest(table: Table, sizes: [Int]) {
  require table.is_made_of(sizes)
  claim (table.factor == 0) == sizes.is_empty()
  claim every shared: Int {
    if shared > 0 and every size in sizes { size % shared == 0 } { table.factor % shared == 0 }
  }

  above = just_above_another(table)
  prove every shared: Int {
    if shared > 0 and every size in sizes { size % shared == 0 } { table.factor % shared == 0 }
  } by {
    shares_factor(sizes, shared, above * table.factor)
    shares_factor(sizes, shared, (above - 1) * table.factor)
  }
}

// Any larger total has room for a smallest pack.
pub proof fn essential_sizes_are_stored(table: Table, sizes: [Int]) {
  require table.is_made_of(sizes), every size in sizes { is_essential(sizes, size) }
  claim every size in sizes { size <= table.largest_stored() }

  prove every size in sizes { size <= table.largest_stored() } by {
    if size > table.largest_stored() {
      units = size / table.factor
      prove size == units * table.factor and units > table.least.size
      has_in_units(table, units - table.least.size)
    }
  }
}

// A table with more totals has a finer factor. With the same factor, its numbers are no larger.
proof fn more_totals_are_lower(more: Table, fewer: Table) {
  require every total: Int {
    if fewer.has(total) { more.has(total) }
  }

  claim fewer.factor == 0 or 0 < more.factor <= fewer.factor
  claim if more.factor == fewer.factor { more.least.size <= fewer.least.size }
  claim if more.factor == fewer.factor and more.least.size == fewer.least.size {
    every remainder, entry in fewer.least { more.least[remainder] <= entry }
  }

  above = just_above_another(fewer)
  prove more.has(above * fewer.factor) and more.has((above - 1) * fewer.factor)
  if more.factor == fewer.factor {
    has_in_units(fewer, fewer.least.size)
    has_in_units(more, fewer.least.size)
    prove every entry in fewer.least { is_reached(more.least, entry) } by {
      has_in_units(fewer, entry)
      has_in_units(more, entry)
    }
  }
}

pub proof fn has_one_form(a: Table, b: Table) {
  require every total: Int { a.has(total) == b.has(total) }
  claim a == b

  more_totals_are_lower(a, b)
  more_totals_are_lower(b, a)
}

// A table's unit and smallest size are the ones that set_needs.stet defines.
pub proof fn table_needs(table: Table, sizes: [Int]) {
  require table.is_made_of(sizes)
  claim table.factor == shared_factor(sizes) and table.smallest_size() == smallest_pack(sizes)

  factor_is_greatest(table, sizes)
  sizes_are_in_units(table, sizes)
  if table.factor > 0 {
    prove 0 < smallest_pack(sizes) <= some_pack(sizes, table.smallest_size())
    shared_factor_divides(sizes)
    shared_factor_is_greatest(sizes, table.factor)
    prove table.factor % shared_factor(sizes) == 0
  }
}

// Past the last missing one, every multiple of the factor can be filled, however large it is.
proof fn fills_past_last_missing(table: Table, sizes: [Int], total: Int) {
  require table.is_for(sizes), table.factor > 0
  require total >= 0, total > table.highest - table.smallest_size(), total % table.factor == 0
  decreases total
  claim can_fill(sizes, total)

  units = total / table.factor
  if total <= Int.max_value() {
    scaling_keeps_order(
      table.least[units % table.least.size],
      units + table.least.size,
      table.factor,
    )
  } else {
    smallest = table.smallest_size()
    fills_past_last_missing(table, sizes, total - smallest)
    sums_are_fillable(sizes, total - smallest, smallest)
  }
}

// Of the totals that are the first of their remainders, the table's highest is the highest.
proof fn highest_is_last_first(table: Table, sizes: [Int], total: Int) {
  require table.is_made_of(sizes)
  claim if is_first_of_remainder(sizes, total) { total <= table.highest }
  claim table.factor == 0 or is_first_of_remainder(sizes, table.highest)

  table_needs(table, sizes)
  sizes_are_in_units(table, sizes)
  if table.factor > 0 {
    prove table.has(table.highest) and not table.has(table.last_missing())
    if can_fill(sizes, total) and total > table.highest {
      shares_factor(sizes, table.factor, total)
      rest = total - table.smallest_size()
      fills_past_last_missing(table, sizes, rest)
    }
  }
}

pub proof fn scaled_fits(table: Table, large: [Int], small: [Int], scale: Int) {
  require table.is_made_of(small)
  require is_scaled(large, small, scale)
  claim fits(large) == (table.largest_stored() * scale <= Int.max_value())

  table_needs(table, small)
  scaled_smallest(large, small, scale)
  scaling_keeps_order(table.highest, table.smallest_size(), scale)
  if fits(large) and table.factor > 0 { highest_is_last_first(table, small, table.highest) }

  prove every order: Unbounded {
    if is_first_of_remainder(large, order.total) { order.total <= table.highest * scale }
  } by {
    shares_factor(large, scale, order.total)
    scaled_first(large, small, scale, order.total / scale)
    highest_is_last_first(table, small, order.total / scale)
  }
}

spec fn all_fit(least: [Entry], factor: Int) -> Bool {
  every entry in least { entry * factor <= Int.max_value() }
}
