// What a set needs if it's to be made, in terms of its sizes and not of how it's stored. The claims
// about refusals use these terms. Nothing here is compiled.

part set_needs_facts

import ./essential { fill_alike, is_ascending }
import ./fillable {
  can_fill, covers, is_scaled, lcm_divides, multiples_are_fillable, scaling, shares_factor,
  size_is_fillable, some_pack, sums_are_fillable,
}

// The smallest size that isn't 0, or 0 if there's none.
pub spec fn smallest_pack(sizes: [Int]) -> Int {
  claim result == 0 or (result > 0 and sizes.has(result))
  claim every size in sizes { size <= 0 or 0 < result <= size }

  size = sizes.last() else return 0
  earlier = smallest_pack(sizes[..sizes.size - 1])
  if size > 0 and (earlier == 0 or size < earlier) { size } else { earlier }
}

// The greatest number that divides every size, or 0 if there are no packs.
pub spec fn shared_factor(sizes: [Int]) -> Int {
  claim result >= 0 and (result == 0) == (smallest_pack(sizes) == 0)

  size = sizes.last() else return 0
  gcd(shared_factor(sizes[..sizes.size - 1]), max(size, 0))
}

pub spec fn gcd(a: Int, b: Int) -> Int {
  require a >= 0, b >= 0
  decreases b
  claim result >= 0 and (result == 0) == (a == 0 and b == 0)

  if b == 0 { a } else { gcd(b, a % b) }
}

// Whether these sizes need more remainders than the limit. With no packs, they never do.
pub spec fn is_over_limit(sizes: [Int], limit: Int) -> Bool {
  smallest_pack(sizes) > 0 and smallest_pack(sizes) / shared_factor(sizes) > limit
}

// No smaller fillable total leaves the same remainder of the smallest pack.
pub spec fn is_first_of_remainder(sizes: [Int], total: Int) -> Bool {
  can_fill(sizes, total) and not can_fill(sizes, total - smallest_pack(sizes))
}

// A total of any size. `every total: Int` would stop at the largest Int.
pub spec data Unbounded { total: Int }

// The smallest pack fits in an Int, and so does the smallest total for each of its remainders.
pub spec fn fits(sizes: [Int]) -> Bool {
  smallest_pack(sizes) <= Int.max_value() and every order: Unbounded {
    if is_first_of_remainder(sizes, order.total) { order.total <= Int.max_value() }
  }
}

// The rest are the same terms for the intersection of two sets.
pub spec fn both_fill(a: [Int], b: [Int], total: Int) -> Bool {
  can_fill(a, total) and can_fill(b, total)
}

pub spec fn both_have_packs(a: [Int], b: [Int]) -> Bool {
  smallest_pack(a) > 0 and smallest_pack(b) > 0
}

pub spec fn smallest_in_both(a: [Int], b: [Int]) -> Int {
  opaque

  require both_have_packs(a, b)
  claim result > 0 and both_fill(a, b, result)
  claim every total in 1..result { not both_fill(a, b, total) }

  product = smallest_pack(a) * smallest_pack(b)
  proof both_fill_product(a, b)
  first = range_list(1, product).first_where(total => both_fill(a, b, total)) else product
  prove every total in 1..first { not both_fill(a, b, range_list(1, product)[total - 1]) }
  first
}

// The least common multiple of their factors.
pub spec fn factor_of_both(a: [Int], b: [Int]) -> Int {
  require both_have_packs(a, b)

  shared_factor(a) / gcd(shared_factor(a), shared_factor(b)) * shared_factor(b)
}

pub spec fn intersection_is_over_limit(a: [Int], b: [Int], limit: Int) -> Bool {
  both_have_packs(a, b) and smallest_in_both(a, b) > limit * factor_of_both(a, b)
}

pub spec fn intersection_fits(a: [Int], b: [Int]) -> Bool {
  require both_have_packs(a, b)

  smallest = smallest_in_both(a, b)
  smallest <= Int.max_value() and every order: Unbounded {
    if both_fill(a, b, order.total) and not both_fill(a, b, order.total - smallest) {
      order.total <= Int.max_value()
    }
  }
}
