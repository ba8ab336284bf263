// What a set needs if it's to be made, in terms of its sizes and not of how it's stored. The claims
// about refusals use these terms. Nothing here is compiled.

part proofs/needs

import ./essential { fill_alike }
import ./fillable {
  can_fill, covers, is_scaled, multiples_are_fillable, scaling, shares_factor, size_is_fillable,
  some_pack, sums_are_fillable,
}

// The smallest size that isn't 0, or 0 if there's none.
pub spec fn smallest_pack(sizes: [Int]) -> Int {
  claim result == 0 or (result > 0 and sizes.has(result))
  claim every size in sizes { size <= 0 or 0 < result <= size }

  size = sizes.last() else return 0
  earlier = smallest_pack(sizes[..sizes.size - 1])
  if size > 0 and (earlier == 0 or size < earlier) { size } else { earlier }
}

// The greatest number that divides every size, or 0 if there are no packs.
pub spec fn shared_factor(sizes: [Int]) -> Int {
  claim result >= 0 and (result == 0) == (smallest_pack(sizes) == 0)

  size = sizes.last() else return 0
  gcd(shared_factor(sizes[..sizes.size - 1]), max(size, 0))
}

pub spec fn gcd(a: Int, b: Int) -> Int {
  require a >= 0, b >= 0
  decreases b
  claim result >= 0 and (result == 0) == (a == 0 and b == 0)

  if b == 0 { a } else { gcd(b, a % b) }
}

// Whether these sizes need more remainders than the limit. With no packs, they never do.
pub spec fn is_over_limit(sizes: [Int], limit: Int) -> Bool {
  smallest_pack(sizes) > 0 and smallest_pack(sizes) / shared_factor(sizes) > limit
}

// No smaller fillable total leaves the same remainder of the smallest pack.
pub spec fn is_first_of_remainder(sizes: [Int], total: Int) -> Bool {
  can_fill(sizes, total) and not can_fill(sizes, total - smallest_pack(sizes))
}

// A total of any size. `every total: Int` would stop at the largest Int.
pub spec data Unbounded { total: Int }

// The smallest pack fits in an Int, and so does the smallest total for each of its remainders.
pub spec fn fits(sizes: [Int]) -> Bool {
  smallest_pack(sizes) <= Int.max_value() and every order: Unbounded {
    if is_first_of_remainder(sizes, order.total) { order.total <= Int.max_value() }
  }
}
