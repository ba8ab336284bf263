// Makes the table of the totals that two others both have.
part of table

pub fn Table.intersection(
  self,
  other: Table,
  max_remainders: Int,
  own: ProofOnly<List<Int>>,
  others: ProofOnly<List<Int>>,
) -> Table fails Problem {
  proved require @is_made_of(own), other.is_made_of(others)
  claim if succeeds {
    every total: Int { result.has(total) == (@has(total) and other.has(total)) }
  }

  claim if not both_have_packs(own, others) {
    succeeds
  } else if intersection_is_over_limit(own, others, max_remainders) {
    (fails :too_many_remainders(limit) and limit == max_remainders)
      or (fails :too_large and smallest_in_both(own, others) > Int.max_value())
  } else if intersection_fits(own, others) {
    succeeds
  } else {
    fails :too_large
  }

  claim if succeeds { result.remainder_count() <= max(max_remainders, 1) }
  claim if fails :too_many_remainders(_) { in_both.calls.size <= max(max_remainders, 0) }

  proof intersection_needs(self, other, own, others)
  if @factor == 0 or other.factor == 0 { return Table.only_zero() }
  factor = (@factor / @factor.gcd(other.factor)).checked_mul(other.factor) else fail :too_large

  var count = 1
  while count <= max_remainders and not in_both(self, other, count * factor) {
    invariant count >= 1 and count * factor <= Int.max_value()
    invariant every fewer in 1..count { not in_both(self, other, fewer * factor) }
    invariant count * factor <= smallest_in_both(own, others)

    proof search_for_smallest(self, other, own, others, count)
    if count == Int.max_value() / factor { fail :too_large }
    count += 1
  }

  if count > max_remainders { fail :too_many_remainders(max_remainders) }
  proof search_for_smallest(self, other, own, others, count)

  var least = blank_entries(count)
  for remainder in 1..count {
    invariant least.size == count and least[0] == 0
    invariant every done in 0..remainder { least[done] % count == done }
    invariant every done in 0..remainder {
      is_least_in_both(self, other, least[done] * factor, count * factor)
    }

    proof if intersection_fits(own, others) {
      remainder_has_int(self, other, own, others, remainder, count)
    }

    total = least_in_both(self, other, remainder * factor, count * factor)
    proof remainder_in_units(total, remainder, count, factor)
    least[remainder] = u64(total / factor)
  }

  common = Table.from_least(factor, least)
  prove every total: Int { common.has(total) == in_both(self, other, total) } by {
    if in_both(self, other, total) {
      lcm_divides(@factor, other.factor, @factor.gcd(other.factor), total)
    }

    intersection_is_exact(self, other, common, total)
  }

  proof stored_intersection_fits(self, other, common, own, others)
  common
}

// This has a name so that a claim can say when an intersection's table is allocated.
inline fn blank_entries(count: Int) -> List<Entry> { List<Entry>.filled(count, 0) }

fn in_both(a: Table, b: Table, total: Int) -> Bool { a.has(total) and b.has(total) }

// Returns the smallest total that both tables have, among those that leave this remainder of a size
// that they both have.
fn least_in_both(a: Table, b: Table, remainder: Int, size: Int) -> Int fails Problem {
  proved require 0 <= remainder < size
  claim if succeeds { result >= 0 and result % size == remainder }
  claim if succeeds { is_least_in_both(a, b, result, size) }
  claim succeeds or fails :too_large
  claim if a.is_closed() and b.is_closed() and has_remainder(a, b, remainder, size) { succeeds }

  // Neither table misses a multiple of its factor above its highest total, so start there, or as
  // near to there as an Int goes.
  packs = min(max(a.highest, b.highest).ceil_div(size), (Int.max_value() - remainder) / size)
  start = remainder + packs * size
  proof start_is_in_both(a, b, remainder, size, packs)
  if not in_both(a, b, start) { fail :too_large }
  start - most_packs(start, size, rest => in_both(a, b, rest)) * size
}
