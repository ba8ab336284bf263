// The terms and lemmas that the proofs in table.stet use.
part of table

// Each total has the remainder that it's stored under.
spec fn is_well_formed(least: [Entry]) -> Bool {
  least.size > 0
    and least[0] == 0
    and every remainder, entry in least { entry == unreached or entry % least.size == remainder }
}

// No positive total is smaller than the size that the remainders are of.
spec fn is_smallest_first(least: [Entry]) -> Bool {
  every remainder in 1..least.size { least[remainder] > least.size }
}

spec fn is_reached(least: [Entry], total: Int) -> Bool {
  least.size > 0 and total >= 0 and least[total % least.size] <= total
}

spec fn is_exact(least: [Entry], sizes: [Int]) -> Bool {
  every total: Int { is_reached(least, total) == can_fill(sizes, total) }
}

spec fn is_sound(least: [Entry], sizes: [Int]) -> Bool {
  every entry in least { entry == unreached or can_fill(sizes, entry) }
}

// One more pack of this size, added to this remainder's total, improves on nothing.
spec fn is_settled_at(least: [Entry], size: Int, remainder: Int) -> Bool {
  0 <= remainder < least.size
    and size > 0
    and least[(remainder + size) % least.size] <= least[remainder] + size
}

proof fn remainder_of_sum(a: Int, b: Int, modulus: Int) {
  require a >= 0, b >= 0, modulus > 0
  claim (a % modulus + b) % modulus == (a + b) % modulus
}

proof fn one_size_is_exact(table: Table, size: Int) {
  require table.factor == size, size > 0, table.least.size == 1
  claim table.is_for([size])

  prove every total: Int { table.has(total) == can_fill([size], total) } by {
    if can_fill([size], total) { shares_factor([size], size, total) }
    if total >= 0 { multiples_are_fillable([size], size, total / size) }
  }
}

// A total that's reached is its remainder's total, plus some of the smallest packs.
proof fn reached_is_fillable(least: [Entry], sizes: [Int], total: Int) {
  require is_well_formed(least), is_sound(least, sizes), can_fill(sizes, least.size)
  require total < unreached, is_reached(least, total)
  claim can_fill(sizes, total)

  entry = least[total % least.size]
  count = total / least.size - entry / least.size
  multiples_are_fillable(sizes, least.size, count)
  sums_are_fillable(sizes, entry, count * least.size)
}

proof fn fillable_is_reached(least: [Entry], sizes: [Int], size: Int, total: Int) {
  require every smaller: Int {
    if can_fill(sizes, smaller) { is_reached(least, smaller) }
  }

  require every remainder in 0..least.size { is_settled_at(least, size, remainder) }
  require total < unreached, can_fill(sizes + [size], total)
  decreases total
  claim is_reached(least, total)

  if not can_fill(sizes, total) {
    fillable_is_reached(least, sizes, size, total - size)
    remainder_of_sum(total - size, size, least.size)
  }
}

// Totals have only been lowered, and to ones that the sizes can fill.
spec fn is_lowered(least: [Entry], before: [Entry], sizes: [Int]) -> Bool {
  least.size == before.size
    and is_well_formed(least)
    and is_sound(least, sizes)
    and every remainder, entry in least { entry <= before[remainder] }
}

proof fn exact_at_last(least: [Entry], before: [Entry], sizes: [Int], size: Int) {
  require is_well_formed(before), is_exact(before, sizes), is_lowered(least, before, sizes + [size])
  require least.size < unreached
  require every remainder in 0..least.size { is_settled_at(least, size, remainder) }
  claim is_exact(least, sizes + [size])

  prove is_reached(before, least.size)

  one_more_size(sizes, size, least.size)
  prove every total: Int {
    if can_fill(sizes, total) { is_reached(before, total) and is_reached(least, total) }
  }

  prove every total: Int { is_reached(least, total) == can_fill(sizes + [size], total) } by {
    if is_reached(least, total) { reached_is_fillable(least, sizes + [size], total) }
    if can_fill(sizes + [size], total) { fillable_is_reached(least, sizes, size, total) }
  }
}

proof fn exact_in_units(table: Table, sizes: [Int], units: [Int], total: Int) {
  require is_scaled(sizes, units, table.factor), is_exact(table.least, units)
  require Int.min_value() <= total <= Int.max_value()
  claim table.has(total) == can_fill(sizes, total)

  if can_fill(sizes, total) { shares_factor(sizes, table.factor, total) }
  scaling(sizes, units, table.factor, total / table.factor)
}

// Each of a table's sizes is a whole number of its units, and is no less than its smallest.
pub proof fn sizes_are_in_units(table: Table, sizes: [Int]) {
  require table.is_for(sizes), every size in sizes { 0 < size <= Int.max_value() }
  claim every size in sizes {
    table.factor > 0 and size % table.factor == 0 and size >= table.smallest_size()
  }

  prove every size in sizes {
    table.factor > 0 and size % table.factor == 0 and size >= table.smallest_size()
  } by {
    size_is_fillable(sizes, size)
  }
}

// The entries are right for any number of units, even one whose total is too large for an Int.
proof fn entries_are_exact(table: Table, sizes: [Int], units: [Int], total: Int) {
  require table.is_for(sizes), is_scaled(sizes, units, table.factor), 0 <= total < unreached
  claim is_reached(table.least, total) == can_fill(units, total)

  if is_reached(table.least, total) {
    prove every entry in table.least { can_fill(units, entry) } by {
      scaling(sizes, units, table.factor, entry)
    }

    reached_is_fillable(table.least, units, total)
  } else {
    has_in_units(table, total)
  }
}

spec fn is_finer(finer: [Entry], least: [Entry], scale: Int) -> Bool {
  scale > 0 and finer.size == least.size * scale and every remainder, entry in finer {
    entry == if remainder % scale == 0 { least[remainder / scale] * scale } else { Int(unreached) }
  }
}

proof fn remainder_of_product(total: Int, count: Int, scale: Int) {
  require total >= 0, count > 0, scale > 0
  claim total % (count * scale) % scale == total % scale
  claim total % (count * scale) / scale == total / scale % count
}

proof fn finer_is_exact(
  table: Table,
  sizes: [Int],
  finer: [Entry],
  units: [Int],
  factor: Int,
  scale: Int,
) {
  require table.is_for(sizes), every size in sizes { 0 < size <= Int.max_value() }
  require is_finer(finer, table.least, scale), factor > 0, table.factor == scale * factor
  require units == sizes.map(size => size / factor)
  claim is_well_formed(finer) and is_exact(finer, units)
  claim is_scaled(sizes, units, factor) and every size in units { size >= finer.size }

  sizes_are_in_units(table, sizes)
  coarse = sizes.map(size => size / table.factor)
  prove is_scaled(sizes, coarse, table.factor)
  prove is_scaled(units, coarse, scale)
  prove every remainder, entry in finer {
    entry == unreached or entry % finer.size == remainder
  } by {
    remainder_of_product(entry, table.least.size, scale)
  }

  prove every total: Int { is_reached(finer, total) == can_fill(units, total) } by {
    if total >= 0 {
      remainder_of_product(total, table.least.size, scale)

      // The finer table has just the coarse one's totals, and the same goes for what the sizes
      // fill.
      prove is_reached(finer, total)
        == (total % scale == 0 and is_reached(table.least, total / scale))
      entries_are_exact(table, sizes, coarse, total / scale)
      scaling(units, coarse, scale, total / scale)
      if can_fill(units, total) { shares_factor(units, scale, total) }
    }
  }
}

proof fn remainder_in_units(total: Int, remainder: Int, count: Int, factor: Int) {
  require total >= 0, 0 <= remainder < count, factor > 0
  require total % (count * factor) == remainder * factor
  claim total / factor * factor == total and total / factor % count == remainder

  units = total / (count * factor) * count + remainder
  prove total == units * factor
}

proof fn has_in_units(table: Table, units: Int) {
  require units >= 0, units * table.factor <= Int.max_value()
  claim table.has(units * table.factor) == (table.factor == 0 or is_reached(table.least, units))
}

proof fn filled_by_entries(table: Table, sizes: [Int], total: Int) {
  require sizes.size == table.least.size + 1
  require every remainder, entry in table.least { sizes[remainder] == entry * table.factor }
  require sizes[table.least.size] == table.least.size * table.factor
  require 0 <= total <= Int.max_value(), table.has(total)
  claim can_fill(sizes, total)

  if total > 0 {
    count = table.least.size
    units = total / table.factor
    packs = units / count - table.least[units % count] / count
    size_is_fillable(sizes, sizes[units % count])
    multiples_are_fillable(sizes, sizes[count], packs)
    sums_are_fillable(sizes, sizes[units % count], packs * sizes[count])
  }
}

// Returns a total, in units, that's one unit above another.
spec fn just_above_another(table: Table) -> Int {
  claim result > 0 and result * table.factor <= Int.max_value()
  claim table.has(result * table.factor) and table.has((result - 1) * table.factor)

  above = if table.least.size == 1 { 1 } else { table.least[1] }
  proof has_in_units(table, above)
  proof has_in_units(table, above - 1)
  above
}

// Whatever divides every size divides the factor, since two of the totals are just that far apart.
pub proof fn factor_is_greatest(table: Table, sizes: [Int]) {
  require table.is_for(sizes), every size in sizes { 0 < size <= Int.max_value() }
  claim (table.factor == 0) == sizes.is_empty()
  claim every shared: Int {
    if shared > 0 and every size in sizes { size % shared == 0 } { table.factor % shared == 0 }
  }

  above = just_above_another(table)
  prove every shared: Int {
    if shared > 0 and every size in sizes { size % shared == 0 } { table.factor % shared == 0 }
  } by {
    shares_factor(sizes, shared, above * table.factor)
    shares_factor(sizes, shared, (above - 1) * table.factor)
  }
}

// Any larger total has room for a smallest pack.
pub proof fn essential_sizes_are_stored(table: Table, sizes: [Int]) {
  require table.is_for(sizes),
    every size in sizes { size <= Int.max_value() and is_essential(sizes, size) }
  claim every size in sizes { size <= table.largest_stored() }

  prove every size in sizes { size <= table.largest_stored() } by {
    if size > table.largest_stored() {
      units = size / table.factor
      prove size == units * table.factor and units > table.least.size
      has_in_units(table, units - table.least.size)
    }
  }
}

proof fn smallest_comes_first(least: [Entry], sizes: [Int]) {
  require is_well_formed(least), is_exact(least, sizes), least.size < unreached
  require every size in sizes { size >= least.size }
  claim is_smallest_first(least)

  prove every remainder in 1..least.size { least[remainder] > least.size } by {
    if least[remainder] != unreached { prove some_pack(sizes, least[remainder]) >= least.size }
  }
}

// A table with more totals has a finer factor. With the same factor, its numbers are no larger.
proof fn more_totals_are_lower(more: Table, fewer: Table) {
  require every total: Int {
    if fewer.has(total) { more.has(total) }
  }

  claim fewer.factor == 0 or 0 < more.factor <= fewer.factor
  claim if more.factor == fewer.factor { more.least.size <= fewer.least.size }
  claim if more.factor == fewer.factor and more.least.size == fewer.least.size {
    every remainder, entry in fewer.least { more.least[remainder] <= entry }
  }

  above = just_above_another(fewer)
  prove more.has(above * fewer.factor) and more.has((above - 1) * fewer.factor)
  if more.factor == fewer.factor {
    has_in_units(fewer, fewer.least.size)
    has_in_units(more, fewer.least.size)
    prove every entry in fewer.least { is_reached(more.least, entry) } by {
      has_in_units(fewer, entry)
      has_in_units(more, entry)
    }
  }
}

pub proof fn has_one_form(a: Table, b: Table) {
  require every total: Int { a.has(total) == b.has(total) }
  claim a == b

  more_totals_are_lower(a, b)
  more_totals_are_lower(b, a)
}

// A table's unit and smallest size are the ones that needs.stet defines.
pub proof fn table_needs(table: Table, sizes: [Int]) {
  require table.is_for(sizes), every size in sizes { 0 < size <= Int.max_value() }
  claim table.factor == shared_factor(sizes) and table.smallest_size() == smallest_pack(sizes)

  factor_is_greatest(table, sizes)
  sizes_are_in_units(table, sizes)
  if table.factor > 0 {
    prove 0 < smallest_pack(sizes) <= some_pack(sizes, table.smallest_size())
    shared_factor_divides(sizes)
    shared_factor_is_greatest(sizes, table.factor)
    prove table.factor % shared_factor(sizes) == 0
  }
}

proof fn pooled_needs(table: Table, own: [Int], sizes: [Int], factor: Int) {
  require table.factor > 0, table.is_for(own), every size in own { 0 < size <= Int.max_value() }
  require every size in sizes { size >= table.smallest_size() }
  require factor > 0, every size in [table.factor] + sizes { size % factor == 0 }
  require every divisor: Int {
    if divisor > 0 and every size in [table.factor] + sizes { size % divisor == 0 } {
      factor % divisor == 0
    }
  }

  claim shared_factor(own + sizes) == factor
  claim smallest_pack(own + sizes) == table.smallest_size()
  claim table.smallest_size() / factor == table.least.size * (table.factor / factor)

  table_needs(table, own)
  sizes_are_in_units(table, own)
  shared_factor_is_greatest(own + sizes, factor)
  shared_factor_divides(own + sizes)
  shared_factor_is_greatest(own, shared_factor(own + sizes))
  prove factor % shared_factor(own + sizes) == 0
}

// Past the last missing one, every multiple of the factor can be filled, however large it is.
proof fn fills_past_last_missing(table: Table, sizes: [Int], total: Int) {
  require table.is_for(sizes), table.factor > 0
  require total >= 0, total > table.highest - table.smallest_size(), total % table.factor == 0
  decreases total
  claim can_fill(sizes, total)

  units = total / table.factor
  if total <= Int.max_value() {
    scaling_keeps_order(
      table.least[units % table.least.size],
      units + table.least.size,
      table.factor,
    )
  } else {
    smallest = table.smallest_size()
    fills_past_last_missing(table, sizes, total - smallest)
    sums_are_fillable(sizes, total - smallest, smallest)
  }
}

// Of the totals that are the first of their remainders, the table's highest is the highest.
proof fn highest_is_last_first(table: Table, sizes: [Int], total: Int) {
  require table.is_for(sizes), every size in sizes { 0 < size <= Int.max_value() }
  claim if is_first_of_remainder(sizes, total) { total <= table.highest }
  claim table.factor == 0 or is_first_of_remainder(sizes, table.highest)

  table_needs(table, sizes)
  sizes_are_in_units(table, sizes)
  if table.factor > 0 {
    prove table.has(table.highest) and not table.has(table.last_missing())
    if can_fill(sizes, total) and total > table.highest {
      shares_factor(sizes, table.factor, total)
      rest = total - table.smallest_size()
      fills_past_last_missing(table, sizes, rest)
    }
  }
}

pub proof fn scaled_fits(table: Table, large: [Int], small: [Int], scale: Int) {
  require table.is_for(small), every size in small { 0 < size <= Int.max_value() }
  require is_scaled(large, small, scale)
  claim fits(large) == (table.largest_stored() * scale <= Int.max_value())

  table_needs(table, small)
  scaled_smallest(large, small, scale)
  scaling_keeps_order(table.highest, table.smallest_size(), scale)
  if fits(large) and table.factor > 0 { highest_is_last_first(table, small, table.highest) }

  prove every order: Unbounded {
    if is_first_of_remainder(large, order.total) { order.total <= table.highest * scale }
  } by {
    shares_factor(large, scale, order.total)
    scaled_first(large, small, scale, order.total / scale)
    highest_is_last_first(table, small, order.total / scale)
  }
}

proof fn stored_sets_fit(table: Table, sizes: [Int]) {
  require table.is_for(sizes), every size in sizes { 0 < size <= Int.max_value() }
  claim fits(sizes)

  scaled_fits(table, sizes, sizes, 1)
}

spec fn all_fit(least: [Entry], factor: Int) -> Bool {
  every entry in least { entry * factor <= Int.max_value() }
}

proof fn entries_fit(least: [Entry], sizes: [Int], units: [Int]) {
  require needs.are_sizes(sizes), fits(sizes), is_scaled(sizes, units, shared_factor(sizes))
  require is_exact(least, units), smallest_pack(sizes) == least.size * shared_factor(sizes)
  claim all_fit(least, shared_factor(sizes))

  factor = shared_factor(sizes)
  prove every remainder, entry in least { entry * factor <= Int.max_value() } by {
    total = first_with_remainder(sizes, remainder)
    remainder_in_units(total, remainder, least.size, factor)
    scaling(sizes, units, factor, total / factor)
    prove is_reached(least, total / factor)
  }
}
