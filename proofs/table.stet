// The terms and lemmas that the proofs in table.stet use.
part of table

// Each total has the remainder that it's stored under.
spec fn is_well_formed(least: [Entry]) -> Bool {
  least.size > 0
    and least[0] == 0
    and every remainder, entry in least { entry == unreached or entry % least.size == remainder }
}

spec fn is_reached(least: [Entry], total: Int) -> Bool {
  least.size > 0 and total >= 0 and least[total % least.size] <= total
}

spec fn is_exact(least: [Entry], sizes: [Int]) -> Bool {
  every total: Int { is_reached(least, total) == can_fill(sizes, total) }
}

spec fn is_sound(least: [Entry], sizes: [Int]) -> Bool {
  every entry in least { entry == unreached or can_fill(sizes, entry) }
}

// One more pack of this size, added to this remainder's total, improves on nothing.
spec fn is_settled_at(least: [Entry], size: Int, remainder: Int) -> Bool {
  0 <= remainder < least.size
    and size > 0
    and least[(remainder + size) % least.size] <= least[remainder] + size
}

proof fn remainder_of_sum(a: Int, b: Int, modulus: Int) {
  require a >= 0, b >= 0, modulus > 0
  claim (a % modulus + b) % modulus == (a + b) % modulus
}

proof fn one_size_is_exact(least: [Entry], size: Int, total: Int) {
  require least.size == size, size > 0, total < unreached
  require least[0] == 0, every remainder in 1..size { least[remainder] == unreached }
  claim is_reached(least, total) == can_fill([size], total)

  if can_fill([size], total) { shares_factor([size], size, total) }
  size_is_fillable([size], size)
  if total >= 0 { multiples_are_fillable([size], size, total / size) }
}

// A total that's reached is its remainder's total, plus some of the smallest packs.
proof fn reached_is_fillable(least: [Entry], sizes: [Int], total: Int) {
  require is_well_formed(least), is_sound(least, sizes), can_fill(sizes, least.size)
  require total < unreached, is_reached(least, total)
  claim can_fill(sizes, total)

  entry = least[total % least.size]
  count = total / least.size - entry / least.size
  prove total == entry + count * least.size and count >= 0
  multiples_are_fillable(sizes, least.size, count)
  sums_are_fillable(sizes, entry, count * least.size)
}

proof fn fillable_is_reached(least: [Entry], sizes: [Int], size: Int, total: Int) {
  require every smaller: Int {
    if can_fill(sizes, smaller) { is_reached(least, smaller) }
  }

  require every remainder in 0..least.size { is_settled_at(least, size, remainder) }
  require total < unreached, can_fill(sizes + [size], total)
  decreases total
  claim is_reached(least, total)

  prove (sizes + [size])[..sizes.size] == sizes

  if not can_fill(sizes, total) {
    fillable_is_reached(least, sizes, size, total - size)
    remainder_of_sum(total - size, size, least.size)
    prove is_settled_at(least, size, (total - size) % least.size)
  }
}

// Totals have only been lowered, and to ones that the sizes can fill.
spec fn is_lowered(least: [Entry], before: [Entry], sizes: [Int]) -> Bool {
  least.size == before.size
    and is_well_formed(least)
    and is_sound(least, sizes)
    and every remainder, entry in least { entry <= before[remainder] }
}

proof fn sound_at_first(least: [Entry], sizes: [Int], size: Int) {
  require size > 0, is_well_formed(least), is_exact(least, sizes)
  claim is_sound(least, sizes + [size]) and can_fill(sizes + [size], size)

  size_is_fillable(sizes + [size], size)
  prove every entry in least { entry == unreached or can_fill(sizes + [size], entry) } by {
    prove entry == unreached or is_reached(least, entry)
    one_more_size(sizes, size, entry)
  }
}

proof fn exact_at_last(least: [Entry], before: [Entry], sizes: [Int], size: Int) {
  require is_well_formed(before), is_exact(before, sizes), is_lowered(least, before, sizes + [size])
  require least.size < unreached
  require every remainder in 0..least.size { is_settled_at(least, size, remainder) }
  claim is_exact(least, sizes + [size])

  prove is_reached(before, least.size)

  one_more_size(sizes, size, least.size)
  prove every total: Int {
    if can_fill(sizes, total) { is_reached(before, total) and is_reached(least, total) }
  }

  prove every total: Int { is_reached(least, total) == can_fill(sizes + [size], total) } by {
    if is_reached(least, total) { reached_is_fillable(least, sizes + [size], total) }
    if can_fill(sizes + [size], total) { fillable_is_reached(least, sizes, size, total) }
  }
}

proof fn exact_in_units(table: Table, sizes: [Int], units: [Int], total: Int) {
  require is_scaled(sizes, units, table.factor), is_exact(table.least, units)
  require Int.min_value() <= total <= Int.max_value()
  claim table.has(total) == can_fill(sizes, total)

  if can_fill(sizes, total) { shares_factor(sizes, table.factor, total) }
  scaling(sizes, units, table.factor, total / table.factor)
}

proof fn remainder_in_units(total: Int, remainder: Int, count: Int, factor: Int) {
  require total >= 0, 0 <= remainder < count, factor > 0
  require total % (count * factor) == remainder * factor
  claim total / factor * factor == total and total / factor % count == remainder

  units = total / (count * factor) * count + remainder
  prove total == units * factor
  prove total / factor == units
}
