// Why a table that's built from sizes has just their totals, and is only refused when it should be.
part of table

spec fn is_exact(least: [Entry], sizes: [Int]) -> Bool {
  every total: Int { is_reached(least, total) == can_fill(sizes, total) }
}

spec fn is_sound(least: [Entry], sizes: [Int]) -> Bool {
  every entry in least { entry == unreached or can_fill(sizes, entry) }
}

// One more pack of this size, added to this remainder's total, improves on nothing.
spec fn is_settled_at(least: [Entry], size: Int, remainder: Int) -> Bool {
  0 <= remainder < least.size
    and size > 0
    and least[(remainder + size) % least.size] <= least[remainder] + size
}

proof fn remainder_of_sum(a: Int, b: Int, modulus: Int) {
  require a >= 0, b >= 0, modulus > 0
  claim (a % modulus + b) % modulus == (a + b) % modulus
}

proof fn one_size_is_exact(table: Table, size: Int) {
  require table.factor == size, size > 0, table.least.size == 1
  claim table.is_for([size])

  prove every total: Int { table.has(total) == can_fill([size], total) } by {
    if can_fill([size], total) { shares_factor([size], size, total) }
    if total >= 0 { multiples_are_fillable([size], size, total / size) }
  }
}

// A total that's reached is its remainder's total, plus some of the smallest packs.
proof fn reached_is_fillable(least: [Entry], sizes: [Int], total: Int) {
  require is_well_formed(least), is_sound(least, sizes), can_fill(sizes, least.size)
  require total < unreached, is_reached(least, total)
  claim can_fill(sizes, total)

  entry = least[total % least.size]
  count = total / least.size - entry / least.size
  multiples_are_fillable(sizes, least.size, count)
  sums_are_fillable(sizes, entry, count * least.size)
}

proof fn fillable_is_reached(least: [Entry], sizes: [Int], size: Int, total: Int) {
  require every smaller: Int {
    if can_fill(sizes, smaller) { is_reached(least, smaller) }
  }

  require every remainder in 0..least.size { is_settled_at(least, size, remainder) }
  require total < unreached, can_fill(sizes + [size], total)
  decreases total
  claim is_reached(least, total)

  if not can_fill(sizes, total) {
    fillable_is_reached(least, sizes, size, total - size)
    remainder_of_sum(total - size, size, least.size)
  }
}

// Totals have only been lowered, and to ones that the sizes can fill.
spec fn is_lowered(least: [Entry], before: [Entry], sizes: [Int]) -> Bool {
  least.size == before.size
    and is_well_formed(least)
    and is_sound(least, sizes)
    and every remainder, entry in least { entry <= before[remainder] }
}

proof fn exact_at_last(least: [Entry], before: [Entry], sizes: [Int], size: Int) {
  require is_well_formed(before), is_exact(before, sizes), is_lowered(least, before, sizes + [size])
  require least.size < unreached
  require every remainder in 0..least.size { is_settled_at(least, size, remainder) }
  claim is_exact(least, sizes + [size])

  prove is_reached(before, least.size)

  one_more_size(sizes, size, least.size)
  prove every total: Int {
    if can_fill(sizes, total) { is_reached(before, total) and is_reached(least, total) }
  }

  prove every total: Int { is_reached(least, total) == can_fill(sizes + [size], total) } by {
    if is_reached(least, total) { reached_is_fillable(least, sizes + [size], total) }
    if can_fill(sizes + [size], total) { fillable_is_reached(least, sizes, size, total) }
  }
}

proof fn exact_in_units(table: Table, sizes: [Int], units: [Int], total: Int) {
  require is_scaled(sizes, units, table.factor), is_exact(table.least, units)
  require Int.min_value() <= total <= Int.max_value()
  claim table.has(total) == can_fill(sizes, total)

  if can_fill(sizes, total) { shares_factor(sizes, table.factor, total) }
  scaling(sizes, units, table.factor, total / table.factor)
}

// The entries are right for any number of units, even one whose total is too large for an Int.
proof fn entries_are_exact(table: Table, sizes: [Int], units: [Int], total: Int) {
  require table.is_for(sizes), is_scaled(sizes, units, table.factor), 0 <= total < unreached
  claim is_reached(table.least, total) == can_fill(units, total)

  if is_reached(table.least, total) {
    prove every entry in table.least { can_fill(units, entry) } by {
      scaling(sizes, units, table.factor, entry)
    }

    reached_is_fillable(table.least, units, total)
  } else {
    has_in_units(table, total)
  }
}

spec fn is_finer(finer: [Entry], least: [Entry], scale: Int) -> Bool {
  scale > 0 and finer.size == least.size * scale and every remainder, entry in finer {
    entry == if remainder % scale == 0 { least[remainder / scale] * scale } else { Int(unreached) }
  }
}

proof fn remainder_of_product(total: Int, count: Int, scale: Int) {
  require total >= 0, count > 0, scale > 0
  claim total % (count * scale) % scale == total % scale
  claim total % (count * scale) / scale == total / scale % count
}

proof fn finer_is_exact(
  table: Table,
  sizes: [Int],
  finer: [Entry],
  units: [Int],
  factor: Int,
  scale: Int,
) {
  require table.is_made_of(sizes)
  require is_finer(finer, table.least, scale), factor > 0, table.factor == scale * factor
  require units == sizes.map(size => size / factor)
  claim is_well_formed(finer) and is_exact(finer, units)
  claim is_scaled(sizes, units, factor) and every size in units { size >= finer.size }

  sizes_are_in_units(table, sizes)
  coarse = sizes.map(size => size / table.factor)
  prove is_scaled(sizes, coarse, table.factor)
  prove is_scaled(units, coarse, scale)
  prove every remainder, entry in finer {
    entry == unreached or entry % finer.size == remainder
  } by {
    remainder_of_product(entry, table.least.size, scale)
  }

  prove every total: Int { is_reached(finer, total) == can_fill(units, total) } by {
    if total >= 0 {
      remainder_of_product(total, table.least.size, scale)

      // The finer table has just the coarse one's totals, and the same goes for what the sizes
      // fill.
      prove is_reached(finer, total)
        == (total % scale == 0 and is_reached(table.least, total / scale))
      entries_are_exact(table, sizes, coarse, total / scale)
      scaling(units, coarse, scale, total / scale)
      if can_fill(units, total) { shares_factor(units, scale, total) }
    }
  }
}

proof fn smallest_comes_first(least: [Entry], sizes: [Int]) {
  require is_well_formed(least), is_exact(least, sizes), least.size < unreached
  require every size in sizes { size >= least.size }
  claim is_smallest_first(least)

  prove every remainder in 1..least.size { least[remainder] > least.size } by {
    if least[remainder] != unreached { prove some_pack(sizes, least[remainder]) >= least.size }
  }
}

proof fn pooled_needs(table: Table, own: [Int], sizes: [Int], factor: Int) {
  require table.factor > 0, table.is_made_of(own)
  require every size in sizes { size >= table.smallest_size() }
  require factor > 0, every size in [table.factor] + sizes { size % factor == 0 }
  require every divisor: Int {
    if divisor > 0 and every size in [table.factor] + sizes { size % divisor == 0 } {
      factor % divisor == 0
    }
  }

  claim shared_factor(own + sizes) == factor
  claim smallest_pack(own + sizes) == table.smallest_size()
  claim table.smallest_size() / factor == table.least.size * (table.factor / factor)

  table_needs(table, own)
  sizes_are_in_units(table, own)
  shared_factor_is_greatest(own + sizes, factor)
  shared_factor_divides(own + sizes)
  shared_factor_is_greatest(own, shared_factor(own + sizes))
  prove factor % shared_factor(own + sizes) == 0
}

proof fn stored_sets_fit(table: Table, sizes: [Int]) {
  require table.is_made_of(sizes)
  claim fits(sizes)

  scaled_fits(table, sizes, sizes, 1)
}

proof fn entries_fit(least: [Entry], sizes: [Int], units: [Int]) {
  require set_needs.are_sizes(sizes), fits(sizes), is_scaled(sizes, units, shared_factor(sizes))
  require is_exact(least, units), smallest_pack(sizes) == least.size * shared_factor(sizes)
  claim all_fit(least, shared_factor(sizes))

  factor = shared_factor(sizes)
  prove every remainder, entry in least { entry * factor <= Int.max_value() } by {
    total = first_with_remainder(sizes, remainder)
    remainder_in_units(total, remainder, least.size, factor)
    scaling(sizes, units, factor, total / factor)
    prove is_reached(least, total / factor)
  }
}
