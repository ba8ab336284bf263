// Stores an endless set of totals as the smallest total for each remainder of the smallest size.
// Adding smallest packs to that total gives all the others that have its remainder.

part table/build, table/gaps, table/intersection
part proofs/table, proofs/table/build, proofs/table/gaps, proofs/table/intersection

import ./vast_sizes { plainly_cannot_fit }
import ./proofs/terms/essential { is_ascending, is_essential, splits }
import ./proofs/terms/fillable {
  can_fill, gap_count, lcm_divides, some_pack, is_scaled, multiples_are_fillable, one_more_size,
  scaling, shares_factor, size_is_fillable, sums_are_fillable,
}
import ./proofs/terms/set_needs {
  Unbounded, both_fill, both_have_packs, each_factor_divides, factor_of_both,
  factor_of_both_divides, gcd_is_std_gcd, int_in_both, intersection_fits,
  intersection_is_over_limit, smallest_in_both, first_fits, first_with_remainder, fits,
  is_first_of_remainder, is_over_limit, scaled_first, scaled_smallest, shared_factor,
  shared_factor_divides, shared_factor_is_greatest, smallest_pack,
}

pub type Problem =
  | negative_size(Int)
  | negative_scale(Int)
  // An essential size, or the smallest total for some remainder, doesn't fit in an Int.
  | too_large
  // The set needs more remainders than this limit allows.
  | too_many_remainders(Int)

pub Problem is Shown {
  fn text(self) -> Text {
    match self {
      :negative_size(size) => "a pack can't have a size of {size}"
      :negative_scale(scale) => "a set can't be scaled by {scale}"
      :too_large => "the set needs totals that don't fit in an Int"
      :too_many_remainders(limit) => "the set needs more remainders than max_remainders ({limit})"
    }
  }
}

// Marks a remainder that no Int has reached yet. It's above every Int, and adding a size to it
// still fits in a u64.
const unreached: u64 = 1 << 63

type Entry = u64 where it <= unreached

// Everything in `least` is counted in units of `factor`, the greatest factor that the sizes share.
// So the smallest size is `least.size` units, and every remainder has a total. With no sizes, the
// factor is 0.
pub type Table {
  pub readonly factor: Int,
  least: List<Entry>,
  // The largest of the smallest totals, and not in units.
  pub readonly highest: Int,
} where factor >= 0 and least.size > 0
  claim is_well_formed(@least)
  claim @factor > 0 or @least.size == 1
  claim is_smallest_first(@least)
  claim every entry in @least { entry < unreached and entry * @factor <= @highest }
  claim any entry in @least { entry * @factor == @highest }
  claim @least.size * @factor <= Int.max_value()

// The table has just the totals that these sizes can fill.
pub spec fn Table.is_for(self, sizes: [Int]) -> Bool {
  every total: Int { @has(total) == can_fill(sizes, total) }
}

pub spec fn Table.remainder_count(self) -> Int { @least.size }

// It's the table for these sizes, and each is a positive Int.
pub spec fn Table.is_made_of(self, sizes: [Int]) -> Bool {
  @is_for(sizes) and every size in sizes { 0 < size <= Int.max_value() }
}

pub Table is Equal

fn Table.only_zero() -> Table { Table { factor: 0, least: [0], highest: 0 } }

fn Table.from_least(factor: Int, take least: List<Entry>) -> Table fails Problem {
  proved require is_well_formed(least), is_smallest_first(least)
  proved require factor > 0, least.size * factor <= Int.max_value()
  claim if succeeds { result.factor == factor and result.least == old least }
  claim if all_fit(old least, factor) { succeeds } else { fails :too_large }

  highest = least.max() else panic("a table has at least one remainder")
  if highest > Int.max_value() / factor { fail :too_large }
  Table { factor, least, highest: Int(highest) * factor }
}

pub fn Table.has(self, total: Int) -> Bool {
  if total <= 0 or @factor == 0 { return total == 0 }
  total % @factor == 0 and reaches(@least, total / @factor)
}

fn reaches(least: [Entry], total: Int) -> Bool {
  proved require least.size > 0, total >= 0

  least[total % least.size] <= total
}

// It's 0 if there are no sizes.
pub fn Table.smallest_size(self) -> Int { @least.size * @factor }

// No essential size is larger than this.
pub fn Table.largest_stored(self) -> Int { max(@highest, @smallest_size()) }

// Multiplies every total by a positive number, which changes only the unit.
pub fn Table.scaled(self, scale: Int) -> Table fails Problem {
  proved require scale > 0
  claim if @largest_stored() * scale <= Int.max_value() { succeeds } else { fails :too_large }
  claim if succeeds {
    every total: Int {
      result.has(total) == (total % scale == 0 and @has(total / scale))
    }
  }

  if @largest_stored() > Int.max_value() / scale { fail :too_large }
  Table { factor: @factor * scale, least: @least, highest: @highest * scale }
}

// Returns sizes that fill just this table's totals: the smallest size, and each remainder's total.
pub fn Table.sizes(self) -> List<Int> {
  claim every size in result { size >= 0 }
  claim every size in result { @has(size) }
  claim every total: Int {
    if @has(total) { can_fill(result, total) }
  }

  sizes = @least.map(entry => Int(entry) * @factor) + [@smallest_size()]
  prove every total: Int {
    if @has(total) { can_fill(sizes, total) }
  } by {
    filled_by_entries(self, sizes, total)
  }

  sizes
}

// Returns how many packs of this size can be taken from a fillable total, so that the rest is still
// fillable. If some number can be taken then so can any fewer, which allows a binary search.
pub fn most_packs(total: Int, size: Int, is_fillable: fn(Int) -> Bool) -> Int {
  proved require total >= 0, size > 0
  claim 0 <= result <= total / size
  claim result == 0 or is_fillable(total - result * size)
  claim result == total / size or not is_fillable(total - (result + 1) * size)

  var low = 0, high = total / size
  while low < high {
    invariant 0 <= low <= high <= total / size
    invariant low == 0 or is_fillable(total - low * size)
    invariant high == total / size or not is_fillable(total - (high + 1) * size)

    count = high - (high - low) / 2
    if is_fillable(total - count * size) { low = count } else { high = count - 1 }
  }

  low
}
