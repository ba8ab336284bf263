// What it means for a size to be essential, and the facts about it that the proofs use. Nothing
// here is compiled.

import ./fillable { can_fill, covers, size_is_fillable, some_pack, sums_are_fillable }

// A size is essential if it's a fillable total that isn't the sum of two smaller ones. That depends
// only on the totals, and not on which sizes were given.
pub spec fn is_essential(sizes: [Int], size: Int) -> Bool {
  size > 0 and can_fill(sizes, size) and every part in 1..size { not splits(sizes, size, part) }
}

pub spec fn splits(sizes: [Int], total: Int, part: Int) -> Bool {
  can_fill(sizes, part) and can_fill(sizes, total - part)
}

// Lists those of the given sizes that aren't essential, or that repeat an earlier one.
pub spec fn redundant_among(sizes: [Int], given: [Int]) -> List<Int> {
  size = given.last() else return []
  earlier = given[..given.size - 1]
  is_needed = is_essential(sizes, size) and not earlier.has(size)
  redundant_among(sizes, earlier) + if is_needed { [] } else { [size] }
}

pub spec fn is_ascending(sizes: [Int]) -> Bool {
  every j in 0..sizes.size {
    every i in 0..j { sizes[i] < sizes[j] }
  }
}

pub spec fn fill_alike(a: [Int], b: [Int]) -> Bool {
  every total: Int { can_fill(a, total) == can_fill(b, total) }
}

pub proof fn essential_is_given(sizes: [Int], size: Int) {
  require is_essential(sizes, size)
  claim sizes.has(size)

  pack = some_pack(sizes, size)
  size_is_fillable(sizes, pack)
  prove splits(sizes, size, pack)  // So this pack can only be the whole of it.
}

// Returns an essential size that can be taken from a total. It's at most half of it, unless it's
// the whole.
pub spec fn essential_pack(sizes: [Int], total: Int) -> Int {
  require total > 0, can_fill(sizes, total)
  decreases total
  claim is_essential(sizes, result) and sizes.has(result) and can_fill(sizes, total - result)
  claim result == total or result <= total / 2

  if range_list(1, total).first_where(part => splits(sizes, total, part)) is some(part) {
    smaller = min(part, total - part)
    pack = essential_pack(sizes, smaller)
    proof sums_are_fillable(sizes, smaller - pack, total - smaller)
    return pack
  }

  prove every part in 1..total { not splits(sizes, total, range_list(1, total)[part - 1]) }
  proof essential_is_given(sizes, total)
  total
}

pub proof fn essential_sizes_fill(essential: [Int], sizes: [Int], total: Int) {
  require every size in sizes {
    if is_essential(sizes, size) { essential.has(size) }
  }

  require can_fill(sizes, total)
  decreases total
  claim can_fill(essential, total)

  if total > 0 {
    pack = essential_pack(sizes, total)
    essential_sizes_fill(essential, sizes, total - pack)
    size_is_fillable(essential, pack)
    sums_are_fillable(essential, total - pack, pack)
  }
}

// A list of essential sizes has all that are essential for the same totals.
pub proof fn lists_every_essential(essential: [Int], sizes: [Int]) {
  require fill_alike(essential, sizes), every size in essential { is_essential(essential, size) }
  claim every size: Int { essential.has(size) == is_essential(sizes, size) }

  prove every size: Int { essential.has(size) == is_essential(sizes, size) } by {
    if is_essential(sizes, size) { essential_is_given(essential, size) }
  }
}

// Keeping just the essential sizes changes neither the totals nor which sizes are essential.
pub proof fn keeping_essential(essential: [Int], sizes: [Int]) {
  require every size in sizes {
    if is_essential(sizes, size) { essential.has(size) }
  }

  require every size in essential { size <= Int.max_value() and is_essential(sizes, size) }
  claim fill_alike(sizes, essential)
  claim every size in essential { is_essential(essential, size) }

  prove every total: Int { can_fill(sizes, total) == can_fill(essential, total) } by {
    if can_fill(sizes, total) { essential_sizes_fill(essential, sizes, total) }
    if can_fill(essential, total) { covers(sizes, essential, total) }
  }
}

pub proof fn scaled_is_essential(large: [Int], small: [Int], scale: Int, size: Int) {
  require fillable.is_scaled(large, small, scale), is_essential(small, size)
  claim is_essential(large, size * scale)

  prove every part in 1..size * scale { not splits(large, size * scale, part) } by {
    if can_fill(large, part) {
      fillable.shares_factor(large, scale, part)
      fillable.scaling(large, small, scale, part / scale)
    }
  }
}
