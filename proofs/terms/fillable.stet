// What it means for sizes to fill a total, and the facts about it that the proofs use. Nothing here
// is compiled.

// A total can be filled with none of the last size, or with one of them and a fillable rest.
pub spec fn can_fill(sizes: [Int], total: Int) -> Bool {
  decreases sizes.size + max(total, 0)
  claim if result { total >= 0 }
  claim if total == 0 { result }

  size = sizes.last() else return total == 0
  can_fill(sizes[..sizes.size - 1], total) or (0 < size <= total and can_fill(sizes, total - size))
}

// Counts the totals from `first` to `last` that can't be filled.
pub spec fn gap_count(sizes: [Int], first: Int, last: Int) -> Int {
  range_list(first, last + 1).count(total => not can_fill(sizes, total))
}

pub proof fn sums_are_fillable(sizes: [Int], a: Int, b: Int) {
  require can_fill(sizes, a), can_fill(sizes, b)
  decreases sizes.size + a + b
  claim can_fill(sizes, a + b)

  if sizes.last() is some(size) {
    if 0 < size <= a and can_fill(sizes, a - size) {
      sums_are_fillable(sizes, a - size, b)
    } else if 0 < size <= b and can_fill(sizes, b - size) {
      sums_are_fillable(sizes, a, b - size)
    } else {
      sums_are_fillable(sizes[..sizes.size - 1], a, b)
    }
  }
}

pub proof fn size_is_fillable(sizes: [Int], size: Int) {
  require size >= 0, sizes.has(size)
  decreases sizes.size
  claim can_fill(sizes, size)

  if sizes[sizes.size - 1] != size { size_is_fillable(sizes[..sizes.size - 1], size) }
}

// Returns the size of one of the packs that fill a total.
pub spec fn some_pack(sizes: [Int], total: Int) -> Int {
  require total > 0, can_fill(sizes, total)
  decreases sizes.size
  claim sizes.has(result) and 0 < result <= total and can_fill(sizes, total - result)

  size = sizes[sizes.size - 1]
  if 0 < size <= total and can_fill(sizes, total - size) {
    size
  } else {
    some_pack(sizes[..sizes.size - 1], total)
  }
}

pub proof fn multiples_are_fillable(sizes: [Int], size: Int, count: Int) {
  require can_fill(sizes, size), count >= 0
  decreases count
  claim can_fill(sizes, count * size)

  if count > 0 {
    multiples_are_fillable(sizes, size, count - 1)
    sums_are_fillable(sizes, (count - 1) * size, size)
  }
}

// If some sizes can stand in for each of the others, they fill all that the others do.
pub proof fn covers(sizes: [Int], others: [Int], total: Int) {
  require every size in others { size <= 0 or can_fill(sizes, size) }
  require can_fill(others, total)
  decreases total
  claim can_fill(sizes, total)

  if total > 0 {
    size = some_pack(others, total)
    covers(sizes, others, total - size)
    sums_are_fillable(sizes, total - size, size)
  }
}

// One list of sizes fills part of the total, and the other fills the rest.
pub spec fn is_sum(a: [Int], b: [Int], total: Int) -> Bool {
  any part in 0..total + 1 { can_fill(a, part) and can_fill(b, total - part) }
}

pub proof fn pooling(a: [Int], b: [Int], total: Int) {
  claim can_fill(a + b, total) == is_sum(a, b, total)

  if can_fill(a + b, total) { prove can_fill(a, first_part(a, b, total)) }
  prove every size in a {
    if size > 0 { can_fill(a + b, size) }
  } by {
    size_is_fillable(a + b, size)
  }

  prove every size in b {
    if size > 0 { can_fill(a + b, size) }
  }

  prove every part in 0..total + 1 {
    if can_fill(a, part) and can_fill(b, total - part) { can_fill(a + b, total) }
  } by {
    covers(a + b, a, part)
    sums_are_fillable(a + b, part, total - part)
  }
}

// Returns how much of a total is in packs from the first list, for one way to fill it.
pub spec fn first_part(a: [Int], b: [Int], total: Int) -> Int {
  require can_fill(a + b, total)
  decreases total
  claim can_fill(a, result) and can_fill(b, total - result)

  if total == 0 { return 0 }
  size = some_pack(a + b, total)
  part = first_part(a, b, total - size)
  if a.has(size) {
    proof size_is_fillable(a, size)
    proof sums_are_fillable(a, part, size)
    part + size
  } else {
    proof size_is_fillable(b, size)
    proof sums_are_fillable(b, total - size - part, size)
    part
  }
}

pub proof fn shares_factor(sizes: [Int], factor: Int, total: Int) {
  require factor > 0, every size in sizes { size % factor == 0 }
  require can_fill(sizes, total)
  decreases total
  claim total % factor == 0

  if total > 0 {
    shares_factor(sizes, factor, total - some_pack(sizes, total))
  }
}

// Euclid's algorithm, which carries along the fact that `whole` divides each number times `total`.
spec fn euclid(a: Int, b: Int, total: Int, whole: Int) -> Int {
  require a > 0, b >= 0, total >= 0, whole > 0, a * total % whole == 0, b * total % whole == 0
  decreases b
  claim result > 0 and a % result == 0 and b % result == 0 and result * total % whole == 0

  if b == 0 { return a }
  prove a % b * total == (a * total / whole - a / b * (b * total / whole)) * whole
  divisor = euclid(b, a % b, total, whole)
  prove a == (a / b * (b / divisor) + a % b / divisor) * divisor
  divisor
}

// A common multiple of two numbers is a multiple of their least one.
pub proof fn lcm_divides(a: Int, b: Int, gcd: Int, total: Int) {
  require 0 < a <= Int.max_value(), b > 0, gcd > 0, a % gcd == 0
  require every divisor: Int {
    if divisor > 0 and a % divisor == 0 and b % divisor == 0 { gcd % divisor == 0 }
  }

  require total >= 0, total % a == 0, total % b == 0
  claim total % (a / gcd * b) == 0

  // a * b divides both a * total and b * total, and so it divides gcd * total.
  prove a * total == total / b * (a * b) and b * total == total / a * (a * b)

  divisor = euclid(a, b, total, a * b)
  prove gcd % divisor == 0
  times = gcd / divisor * (divisor * total / (a * b))
  prove gcd * total == times * (a * b)  // Dividing both sides by gcd gives the claim.
  prove total == times * (a / gcd * b)
}

pub spec fn is_scaled(large: [Int], small: [Int], scale: Int) -> Bool {
  scale > 0
    and large.size == small.size
    and every i in 0..small.size { large[i] == small[i] * scale }
}

pub proof fn scaling(large: [Int], small: [Int], scale: Int, total: Int) {
  require is_scaled(large, small, scale)
  decreases small.size + max(total, 0)
  claim can_fill(large, total * scale) == can_fill(small, total)

  if small.last() is some(size) {
    scaling(large[..large.size - 1], small[..small.size - 1], scale, total)
    if 0 < size <= total { scaling(large, small, scale, total - size) }
  }
}

// One more size loses no totals, and adds none if the others could already fill it.
pub proof fn one_more_size(sizes: [Int], size: Int, total: Int) {
  claim if can_fill(sizes, total) { can_fill(sizes + [size], total) }
  claim if can_fill(sizes, size) and can_fill(sizes + [size], total) { can_fill(sizes, total) }
}
