// The facts about the terms in set_needs.stet that the proofs use.
part of set_needs

pub spec fn are_sizes(sizes: [Int]) -> Bool {
  every size in sizes { 0 <= size <= Int.max_value() }
}

pub proof fn gcd_divides(a: Int, b: Int) {
  require a >= 0, b >= 0, a + b > 0
  decreases b
  claim a % gcd(a, b) == 0 and b % gcd(a, b) == 0

  if b > 0 { gcd_divides(b, a % b) }
}

pub proof fn gcd_is_greatest(a: Int, b: Int, divisor: Int) {
  require a >= 0, b >= 0, divisor > 0, a % divisor == 0, b % divisor == 0
  decreases b
  claim gcd(a, b) % divisor == 0

  if b > 0 { gcd_is_greatest(b, a % b, divisor) }
}

pub proof fn shared_factor_divides(sizes: [Int]) {
  require every size in sizes { size >= 0 }, smallest_pack(sizes) > 0
  decreases sizes.size
  claim every size in sizes { size % shared_factor(sizes) == 0 }

  earlier = sizes[..sizes.size - 1]
  gcd_divides(shared_factor(earlier), sizes[sizes.size - 1])
  if smallest_pack(earlier) > 0 {
    shared_factor_divides(earlier)
    prove every size in earlier { size % shared_factor(sizes) == 0 }
  }
}

pub proof fn shared_factor_is_greatest(sizes: [Int], divisor: Int) {
  require divisor > 0, every size in sizes { size % divisor == 0 }
  decreases sizes.size
  claim shared_factor(sizes) % divisor == 0

  if sizes.last() is some(size) {
    earlier = sizes[..sizes.size - 1]
    shared_factor_is_greatest(earlier, divisor)
    gcd_is_greatest(shared_factor(earlier), max(size, 0), divisor)
  }
}

// Sizes that fill more totals have a smallest pack and a factor that are no larger.
proof fn more_totals_are_finer(more: [Int], fewer: [Int]) {
  require are_sizes(more), are_sizes(fewer), smallest_pack(fewer) > 0
  require every total: Int {
    if can_fill(fewer, total) { can_fill(more, total) }
  }

  claim 0 < smallest_pack(more) <= smallest_pack(fewer)
  claim shared_factor(more) <= shared_factor(fewer)

  prove 0 < smallest_pack(more) <= some_pack(more, smallest_pack(fewer))

  shared_factor_divides(more)
  prove every size in fewer { size % shared_factor(more) == 0 } by {
    size_is_fillable(fewer, size)
    shares_factor(more, shared_factor(more), size)
  }

  shared_factor_is_greatest(fewer, shared_factor(more))
}

// Sizes that fill the same Ints fill the same larger totals too.
proof fn alike_at_any_size(a: [Int], b: [Int], total: Int) {
  require are_sizes(a), are_sizes(b), fill_alike(a, b)
  claim can_fill(a, total) == can_fill(b, total)

  prove every size in a { can_fill(b, size) } by { size_is_fillable(a, size) }
  prove every size in b { can_fill(a, size) }  // The same goes for both.

  if can_fill(a, total) { covers(b, a, total) }
  if can_fill(b, total) { covers(a, b, total) }  // And the other way round.
}

// What a set needs depends only on its totals.
pub proof fn same_totals_same_needs(a: [Int], b: [Int]) {
  require are_sizes(a), are_sizes(b), fill_alike(a, b)
  claim smallest_pack(a) == smallest_pack(b) and shared_factor(a) == shared_factor(b)
  claim fits(a) == fits(b)

  if smallest_pack(b) > 0 { more_totals_are_finer(a, b) }
  if smallest_pack(a) > 0 { more_totals_are_finer(b, a) }
  prove every order: Unbounded {
    is_first_of_remainder(a, order.total) == is_first_of_remainder(b, order.total)
  } by {
    alike_at_any_size(a, b, order.total)
  }
}

pub proof fn first_fits(sizes: [Int], total: Int) {
  require fits(sizes), is_first_of_remainder(sizes, total)
  claim total <= Int.max_value()
}

pub proof fn scaled_smallest(large: [Int], small: [Int], scale: Int) {
  require is_scaled(large, small, scale)
  decreases small.size
  claim smallest_pack(large) == smallest_pack(small) * scale

  if small.size > 0 {
    scaled_smallest(large[..large.size - 1], small[..small.size - 1], scale)
  }
}

pub proof fn scaled_first(large: [Int], small: [Int], scale: Int, total: Int) {
  require is_scaled(large, small, scale)
  claim is_first_of_remainder(large, total * scale) == is_first_of_remainder(small, total)

  scaled_smallest(large, small, scale)
  scaling(large, small, scale, total)
}

// This total can be filled, and so can the one that's `step` above it.
spec fn steps_up(sizes: [Int], total: Int, step: Int) -> Bool {
  step >= 0 and can_fill(sizes, total) and can_fill(sizes, total + step)
}

// Euclid's algorithm, on the steps between fillable totals. This is Bézout's identity.
spec fn gcd_step(sizes: [Int], from_a: Int, a: Int, from_b: Int, b: Int) -> Int {
  require steps_up(sizes, from_a, a), steps_up(sizes, from_b, b)
  decreases b
  claim steps_up(sizes, result, gcd(a, b))

  if b == 0 { return from_a }
  times = a / b
  proof multiples_are_fillable(sizes, from_b + b, times)
  proof sums_are_fillable(sizes, from_a, times * (from_b + b))
  proof multiples_are_fillable(sizes, from_b, times)
  proof sums_are_fillable(sizes, from_a + a, times * from_b)
  gcd_step(sizes, from_b, b, from_a + times * (from_b + b), a % b)
}

spec fn factor_step(sizes: [Int], some_sizes: [Int]) -> Int {
  require every size in some_sizes { size >= 0 and sizes.has(size) }
  decreases some_sizes.size
  claim steps_up(sizes, result, shared_factor(some_sizes))

  size = some_sizes.last() else return 0
  earlier = some_sizes[..some_sizes.size - 1]
  proof size_is_fillable(sizes, size)
  gcd_step(sizes, factor_step(sizes, earlier), shared_factor(earlier), 0, size)
}

// Takes as many smallest packs from a total as it can.
spec fn first_below(sizes: [Int], total: Int) -> Int {
  require smallest_pack(sizes) > 0, can_fill(sizes, total)
  decreases total
  claim is_first_of_remainder(sizes, result)
  claim result % smallest_pack(sizes) == total % smallest_pack(sizes)

  rest = total - smallest_pack(sizes)
  if can_fill(sizes, rest) { first_below(sizes, rest) } else { total }
}

// Every remainder that's a whole number of units has a total, where a unit is the shared factor.
pub spec fn first_with_remainder(sizes: [Int], units: Int) -> Int {
  opaque

  require are_sizes(sizes), units >= 0, units * shared_factor(sizes) < smallest_pack(sizes)
  claim is_first_of_remainder(sizes, result)
  claim result % smallest_pack(sizes) == units * shared_factor(sizes)

  smallest = smallest_pack(sizes)
  factor = shared_factor(sizes)
  from = factor_step(sizes, sizes)
  proof multiples_are_fillable(sizes, from, smallest - 1)
  proof sums_are_fillable(sizes, (smallest - 1) * from, from + factor)
  one_unit_over = smallest * from + factor
  proof multiples_are_fillable(sizes, one_unit_over, units)
  proof division_is_unique(units * one_unit_over, smallest, units * from, units * factor)
  first_below(sizes, units * one_unit_over)
}

proof fn both_fill_product(a: [Int], b: [Int]) {
  require both_have_packs(a, b)
  claim both_fill(a, b, smallest_pack(a) * smallest_pack(b))

  size_is_fillable(a, smallest_pack(a))

  // The product is a whole number of either set's smallest packs.
  multiples_are_fillable(a, smallest_pack(a), smallest_pack(b))
  multiples_are_fillable(b, smallest_pack(b), smallest_pack(a))
}

pub proof fn gcd_is_std_gcd(a: Int, b: Int) {
  require 0 < a <= Int.max_value(), 0 < b <= Int.max_value()
  claim gcd(a, b) == a.gcd(b)
}

pub proof fn factor_of_both_divides(a: [Int], b: [Int], total: Int) {
  require are_sizes(a), are_sizes(b), both_have_packs(a, b), both_fill(a, b, total)
  claim factor_of_both(a, b) > 0 and total % factor_of_both(a, b) == 0

  (of_a, of_b) = (shared_factor(a), shared_factor(b))
  shared_factor_divides(a)
  shared_factor_divides(b)
  shares_factor(a, of_a, total)
  shares_factor(b, of_b, total)
  gcd_is_std_gcd(of_a, of_b)
  lcm_divides(of_a, of_b, of_a.gcd(of_b), total)
}

pub proof fn each_factor_divides(a: [Int], b: [Int], units: Int) {
  require both_have_packs(a, b), units >= 0
  claim units * factor_of_both(a, b) % shared_factor(a) == 0
  claim units * factor_of_both(a, b) % shared_factor(b) == 0

  (of_a, of_b) = (shared_factor(a), shared_factor(b))
  gcd_divides(of_a, of_b)
}

// Returns an Int that both fill, with the same remainder as this total.
pub spec fn int_in_both(a: [Int], b: [Int], total: Int) -> Int {
  require both_have_packs(a, b), intersection_fits(a, b), both_fill(a, b, total)
  decreases total
  claim both_fill(a, b, result) and result <= Int.max_value()
  claim result % smallest_in_both(a, b) == total % smallest_in_both(a, b)

  if total <= Int.max_value() { return total }
  prove both_fill(a, b, Unbounded { total }.total - smallest_in_both(a, b))
  int_in_both(a, b, total - smallest_in_both(a, b))
}

// Lists the totals on the way to this one, a pack at a time. Each is the first of its remainder
// too.
spec fn firsts_up_to(sizes: [Int], total: Int, largest: Int) -> List<Int> {
  require is_first_of_remainder(sizes, total), every size in sizes { size <= largest }
  decreases total
  claim every first in result { is_first_of_remainder(sizes, first) and first <= total }
  claim is_ascending(result) and total <= (result.size - 1) * largest

  if total == 0 { return [0] }
  pack = some_pack(sizes, total)
  proof size_is_fillable(sizes, pack)
  below = total - pack - smallest_pack(sizes)
  proof if can_fill(sizes, below) { sums_are_fillable(sizes, below, pack) }
  firsts_up_to(sizes, total - pack, largest) + [total]
}

proof fn one_first_each(sizes: [Int], low: Int, high: Int) {
  require smallest_pack(sizes) > 0, low < high
  require can_fill(sizes, low), is_first_of_remainder(sizes, high)
  claim low % smallest_pack(sizes) != high % smallest_pack(sizes)

  smallest = smallest_pack(sizes)
  if low % smallest == high % smallest {
    packs = high / smallest - low / smallest - 1
    size_is_fillable(sizes, smallest)
    multiples_are_fillable(sizes, smallest, packs)
    sums_are_fillable(sizes, low, packs * smallest)
  }
}

// A remainder's first total has fewer packs in it than there are remainders.
proof fn first_has_few_packs(sizes: [Int], total: Int, largest: Int) {
  require smallest_pack(sizes) > 0, every size in sizes { size <= largest }
  require is_first_of_remainder(sizes, total)
  claim total < smallest_pack(sizes) * largest

  smallest = smallest_pack(sizes)
  firsts = firsts_up_to(sizes, total, largest)
  remainders = firsts.map(first => first % smallest)
  prove every j in 0..firsts.size {
    every i in 0..j { remainders[i] != remainders[j] }
  } by {
    one_first_each(sizes, firsts[i], firsts[j])
  }

  pigeonhole_in_range(remainders, remainder => remainder, 0, smallest)
}

pub proof fn fits_if_product_does(sizes: [Int], largest: Int) {
  require smallest_pack(sizes) > 0, every size in sizes { size <= largest }
  require smallest_pack(sizes) * largest <= Int.max_value()
  claim fits(sizes)

  prove every order: Unbounded {
    if is_first_of_remainder(sizes, order.total) { order.total <= Int.max_value() }
  } by {
    first_has_few_packs(sizes, order.total, largest)
  }
}
