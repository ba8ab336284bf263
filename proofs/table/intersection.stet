// Why an intersection has just the totals that are in both tables, and is only refused when it
// should be.
part of table

// The sum of two totals is a total.
spec fn Table.is_closed(self) -> Bool {
  every a: Int {
    every b: Int {
      if @has(a) and @has(b) and a + b <= Int.max_value() { @has(a + b) }
    }
  }
}

proof fn is_closed(table: Table, sizes: [Int]) {
  require table.is_for(sizes)
  claim table.is_closed()

  prove every a: Int {
    every b: Int {
      if table.has(a) and table.has(b) and a + b <= Int.max_value() { table.has(a + b) }
    }
  } by {
    sums_are_fillable(sizes, a, b)
  }
}

proof fn has_more_packs(table: Table, total: Int, size: Int, count: Int) {
  require total >= 0,
    0 < size <= Int.max_value(),
    count >= 0,
    total + count * size <= Int.max_value()
  require table.is_closed(), table.has(total), table.has(size)
  decreases count
  claim table.has(total + count * size)

  if count > 0 { has_more_packs(table, total + size, size, count - 1) }
}

spec fn is_least_in_both(a: Table, b: Table, total: Int, size: Int) -> Bool {
  0 <= total <= Int.max_value()
    and 0 < size <= Int.max_value()
    and in_both(a, b, total)
    and not in_both(a, b, total - size)
}

proof fn intersection_is_exact(a: Table, b: Table, common: Table, total: Int) {
  require Int.min_value() <= total <= Int.max_value(), a.is_closed(), b.is_closed()
  require common.factor > 0, in_both(a, b, common.least.size * common.factor)
  require every entry in common.least {
    is_least_in_both(a, b, entry * common.factor, common.least.size * common.factor)
  }

  require if in_both(a, b, total) { total % common.factor == 0 }
  claim common.has(total) == in_both(a, b, total)

  if total > 0 and total % common.factor == 0 {
    count = common.least.size
    size = count * common.factor
    units = total / common.factor
    entry = common.least[units % count]
    packs = units / count - entry / count
    prove units == entry + packs * count
    if packs >= 0 {
      has_more_packs(a, entry * common.factor, size, packs)
      has_more_packs(b, entry * common.factor, size, packs)
    } else if in_both(a, b, total) {
      has_more_packs(a, total, size, -packs - 1)
      has_more_packs(b, total, size, -packs - 1)
    }
  }
}

proof fn intersection_needs(a: Table, b: Table, of_a: [Int], of_b: [Int]) {
  require a.is_made_of(of_a), b.is_made_of(of_b)
  claim a.is_closed() and b.is_closed()
  claim both_have_packs(of_a, of_b) == (a.factor > 0 and b.factor > 0)
  claim if a.factor > 0 and b.factor > 0 and both_have_packs(of_a, of_b) {
    factor_of_both(of_a, of_b) == a.factor / a.factor.gcd(b.factor) * b.factor
      and 0 < factor_of_both(of_a, of_b) <= smallest_in_both(of_a, of_b)
  }

  is_closed(a, of_a)
  is_closed(b, of_b)  // The same goes for both.
  table_needs(a, of_a)
  table_needs(b, of_b)  // Likewise.
  if both_have_packs(of_a, of_b) {
    gcd_is_std_gcd(a.factor, b.factor)
    factor_of_both_divides(of_a, of_b, smallest_in_both(of_a, of_b))
  }
}

// Trying each multiple of the factor in turn can't skip the smallest total that's in both.
proof fn search_for_smallest(a: Table, b: Table, of_a: [Int], of_b: [Int], count: Int) {
  require a.is_made_of(of_a), b.is_made_of(of_b), both_have_packs(of_a, of_b)

  factor = factor_of_both(of_a, of_b)
  smallest = smallest_in_both(of_a, of_b)

  require 0 < count * factor <= min(smallest, Int.max_value())

  claim if in_both(a, b, count * factor) {
    count * factor == smallest
  } else {
    (count + 1) * factor <= smallest
  }

  factor_of_both_divides(of_a, of_b, smallest)
  prove in_both(a, b, count * factor) == both_fill(of_a, of_b, count * factor)
}

// Both tables have this size, and some Int that leaves this remainder of it.
spec fn has_remainder(a: Table, b: Table, remainder: Int, size: Int) -> Bool {
  0 < size <= Int.max_value()
    and in_both(a, b, size)
    and any total: Int { in_both(a, b, total) and total % size == remainder }
}

proof fn remainder_has_int(
  a: Table,
  b: Table,
  of_a: [Int],
  of_b: [Int],
  remainder: Int,
  count: Int,
) {
  require a.is_made_of(of_a), b.is_made_of(of_b), both_have_packs(of_a, of_b)

  factor = factor_of_both(of_a, of_b)

  require intersection_fits(of_a, of_b)
  require 0 <= remainder < count, count * factor == smallest_in_both(of_a, of_b)

  claim has_remainder(a, b, remainder * factor, count * factor)

  // Both sets fill a total with this remainder, if it's far enough out.
  far = remainder + count * Int.max_value()
  table_needs(a, of_a)
  each_factor_divides(of_a, of_b, far)
  fills_past_last_missing(a, of_a, far * factor)
  fills_past_last_missing(b, of_b, far * factor)  // The same goes for both.
  division_is_unique(far * factor, count * factor, Int.max_value(), remainder * factor)
  total = int_in_both(of_a, of_b, far * factor)
  prove in_both(a, b, total) and total % (count * factor) == remainder * factor
}

// If any Int with this remainder is in both, so is the last one, and each past their highest.
proof fn start_is_in_both(a: Table, b: Table, remainder: Int, size: Int, packs: Int) {
  start = remainder + packs * size

  require 0 <= remainder < size, packs >= 0, start <= Int.max_value()
  require start >= max(a.highest, b.highest) or start + size > Int.max_value()

  claim if a.is_closed() and b.is_closed() and has_remainder(a, b, remainder, size) {
    in_both(a, b, start)
  }

  if a.is_closed() and b.is_closed() and has_remainder(a, b, remainder, size) {
    prove every total: Int {
      if in_both(a, b, total) and total % size == remainder { in_both(a, b, start) }
    } by {
      // Each table has it, for the same reason.
      has_start(a, total, size, start)
      has_start(b, total, size, start)
    }
  }
}

proof fn has_start(table: Table, total: Int, size: Int, start: Int) {
  require 0 <= total <= Int.max_value(), 0 < size <= Int.max_value(), 0 <= start <= Int.max_value()
  require table.is_closed(), table.has(total), table.has(size), total % size == start % size
  require start >= table.highest or start + size > Int.max_value()
  claim table.has(start)

  packs = start / size - total / size
  if packs >= 0 { has_more_packs(table, total, size, packs) }
}

proof fn stored_intersection_fits(a: Table, b: Table, common: Table, of_a: [Int], of_b: [Int]) {
  require a.is_made_of(of_a), b.is_made_of(of_b), both_have_packs(of_a, of_b)
  require common.factor == factor_of_both(of_a, of_b)
  require common.smallest_size() == smallest_in_both(of_a, of_b)
  require every entry in common.least { in_both(a, b, entry * common.factor) }
  claim intersection_fits(of_a, of_b)

  (count, smallest) = (common.least.size, common.smallest_size())
  prove every order: Unbounded {
    if both_fill(of_a, of_b, order.total) and order.total > Int.max_value() {
      both_fill(of_a, of_b, order.total - smallest)
    }
  } by {
    factor_of_both_divides(of_a, of_b, order.total)
    units = order.total / common.factor
    entry = common.least[units % count]
    packs = units / count - entry / count - 1
    prove units == entry + (packs + 1) * count
    multiples_are_fillable(of_a, smallest, packs)
    sums_are_fillable(of_a, entry * common.factor, packs * smallest)
    multiples_are_fillable(of_b, smallest, packs)
    sums_are_fillable(of_b, entry * common.factor, packs * smallest)
  }
}
