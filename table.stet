// Stores an endless set of totals as the smallest total for each remainder of the smallest size.
// Adding smallest packs to that total gives all the others that have its remainder.

part table/gaps, table/intersection
part proofs/table, proofs/table/gaps, proofs/table/intersection

import ./essential { is_ascending, is_essential, splits }
import ./fillable {
  can_fill, gap_count, lcm_divides, some_pack, is_scaled, multiples_are_fillable, one_more_size,
  scaling, shares_factor, size_is_fillable, sums_are_fillable,
}
import ./needs {
  Unbounded, both_fill, both_have_packs, each_factor_divides, factor_of_both,
  factor_of_both_divides, gcd_is_std_gcd, int_in_both, intersection_fits,
  intersection_is_over_limit, smallest_in_both, first_fits, first_with_remainder, fits,
  is_first_of_remainder, is_over_limit, scaled_first, scaled_smallest, shared_factor,
  shared_factor_divides, shared_factor_is_greatest, smallest_pack,
}
import ./vast_sizes { plainly_cannot_fit }

pub type Problem =
  | negative_size(Int)
  | negative_scale(Int)
  // An essential size, or the smallest total for some remainder, doesn't fit in an Int.
  | too_large
  // The set needs more remainders than this limit allows.
  | too_many_remainders(Int)

pub Problem is Shown {
  fn text(self) -> Text {
    match self {
      :negative_size(size) => "a pack can't have a size of {size}"
      :negative_scale(scale) => "a set can't be scaled by {scale}"
      :too_large => "the set needs totals that don't fit in an Int"
      :too_many_remainders(limit) => "the set needs more remainders than max_remainders ({limit})"
    }
  }
}

// Marks a remainder that no Int has reached yet. It's above every Int, and adding a size to it
// still fits in a u64.
const unreached: u64 = 1 << 63

type Entry = u64 where it <= unreached

// Everything in `least` is counted in units of `factor`, the greatest factor that the sizes share.
// So the smallest size is `least.size` units, and every remainder has a total. With no sizes, the
// factor is 0.
pub type Table {
  pub readonly factor: Int,
  least: List<Entry>,
  // The largest of the smallest totals, and not in units.
  pub readonly highest: Int,
} where factor >= 0 and least.size > 0
  claim is_well_formed(@least)
  claim @factor > 0 or @least.size == 1
  claim is_smallest_first(@least)
  claim every entry in @least { entry < unreached and entry * @factor <= @highest }
  claim any entry in @least { entry * @factor == @highest }
  claim @least.size * @factor <= Int.max_value()

// The table has just the totals that these sizes can fill.
pub spec fn Table.is_for(self, sizes: [Int]) -> Bool {
  every total: Int { @has(total) == can_fill(sizes, total) }
}

pub spec fn Table.remainder_count(self) -> Int { @least.size }

// It's the table for these sizes, and each is a positive Int.
pub spec fn Table.is_made_of(self, sizes: [Int]) -> Bool {
  @is_for(sizes) and every size in sizes { 0 < size <= Int.max_value() }
}

pub Table is Equal

pub fn Table.of(sizes: [Int], max_remainders: Int) -> Table fails Problem {
  proved require every size in sizes { 0 < sizes[0] <= size }
  claim if succeeds { result.is_for(sizes) }
  claim if is_over_limit(sizes, max_remainders) {
    fails :too_many_remainders(limit) and limit == max_remainders
  } else if fits(sizes) {
    succeeds
  } else {
    fails :too_large
  }

  if sizes.is_empty() { return Table.only_zero() }
  first = Table { factor: sizes[0], least: [0], highest: 0 }
  proof one_size_is_exact(first, sizes[0])
  first.with_sizes(sizes[1..], max_remainders, proof_only([sizes[0]]))
}

// Returns the table for this one's sizes and some more, none of which is below its smallest.
pub fn Table.with_sizes(
  self,
  sizes: [Int],
  max_remainders: Int,
  own_sizes: ProofOnly<List<Int>>,
) -> Table fails Problem {
  proved require @factor > 0,
    @is_for(own_sizes),
    every size in own_sizes { 0 < size <= Int.max_value() }
  proved require every size in sizes { size >= @smallest_size() }
  claim if succeeds { result.is_for(own_sizes + sizes) }
  claim if succeeds { result.remainder_count() <= max_remainders }
  claim if is_over_limit(own_sizes + sizes, max_remainders) {
    fails :too_many_remainders(limit) and limit == max_remainders
  } else if fits(own_sizes + sizes) {
    succeeds
  } else {
    fails :too_large
  }

  claim if fails :too_many_remainders(_) { in_finer_units never called }

  factor = common_factor([@factor] + sizes)
  scale = @factor / factor
  proof pooled_needs(self, own_sizes, sizes, factor)
  if @least.size * scale > max_remainders { fail :too_many_remainders(max_remainders) }
  if plainly_cannot_fit(sizes, @factor, factor, proof_only(own_sizes)) { fail :too_large }

  spec own_units = own_sizes.map(size => size / factor)
  units = sizes.map(size => size / factor)
  var least = in_finer_units(@least, scale)
  proof finer_is_exact(self, own_sizes, least, own_units, factor, scale)
  add_sizes(edit least, units, proof_only(own_units))
  proof smallest_comes_first(least, own_units + units)
  proof if fits(own_sizes + sizes) { entries_fit(least, own_sizes + sizes, own_units + units) }

  table = Table.from_least(factor, least)
  prove every total: Int { table.has(total) == can_fill(own_sizes + sizes, total) } by {
    exact_in_units(table, own_sizes + sizes, own_units + units, total)
  }

  proof stored_sets_fit(table, own_sizes + sizes)
  table
}

fn Table.only_zero() -> Table { Table { factor: 0, least: [0], highest: 0 } }

fn Table.from_least(factor: Int, take least: List<Entry>) -> Table fails Problem {
  proved require is_well_formed(least), is_smallest_first(least)
  proved require factor > 0, least.size * factor <= Int.max_value()
  claim if succeeds { result.factor == factor and result.least == old least }
  claim if all_fit(old least, factor) { succeeds } else { fails :too_large }

  highest = least.max() else panic("a table has at least one remainder")
  if highest > Int.max_value() / factor { fail :too_large }
  Table { factor, least, highest: Int(highest) * factor }
}

pub fn Table.has(self, total: Int) -> Bool {
  if total <= 0 or @factor == 0 { return total == 0 }
  total % @factor == 0 and reaches(@least, total / @factor)
}

fn reaches(least: [Entry], total: Int) -> Bool {
  proved require least.size > 0, total >= 0

  least[total % least.size] <= total
}

fn common_factor(sizes: [Int]) -> Int {
  proved require sizes.size > 0, every size in sizes { size > 0 }
  claim result > 0 and every size in sizes { size % result == 0 }
  claim every divisor: Int {
    if divisor > 0 and every size in sizes { size % divisor == 0 } { result % divisor == 0 }
  }

  var factor = 0
  for size in sizes { factor = factor.gcd(size) }
  factor
}

// Counts the same totals in a unit that's `scale` times smaller. No total has the remainders that
// this adds.
fn in_finer_units(least: [Entry], scale: Int) -> List<Entry> {
  proved require scale > 0, least.size * scale <= Int.max_value()
  proved require every entry in least { entry * scale < unreached }
  claim is_finer(result, least, scale)

  List.filled_by(least.size * scale, remainder => {
    if remainder % scale == 0 { least[remainder / scale] * u64(scale) } else { unreached }
  })
}

// Adds each size that the earlier ones can't already fill.
fn add_sizes(edit least: [Entry], sizes: [Int], earlier: ProofOnly<List<Int>>) {
  proved require is_well_formed(least), is_exact(least, earlier), every size in sizes { size > 0 }
  claim is_well_formed(least) and is_exact(least, earlier + sizes)

  for at, size in sizes {
    invariant is_well_formed(least) and is_exact(least, earlier + sizes[..at])

    spec added = earlier + sizes[..at]
    if reaches(least, size) {
      prove every total: Int { can_fill(added + [size], total) == can_fill(added, total) } by {
        one_more_size(added, size, total)
      }

      continue
    }

    add_size(edit least, size, proof_only(added))
  }
}

// Lowers each total that packs of a new size can improve on.
//
// Adding a pack leads from one remainder to another, and so round a cycle. A walk round it gets
// every total right once it has passed the cycle's lowest, so it stops within two laps. This is a
// form of Böcker and Lipták's round-robin algorithm.
fn add_size(edit least: [Entry], size: Int, earlier: ProofOnly<List<Int>>) {
  proved require size > 0, is_well_formed(least), is_exact(least, earlier)
  claim is_well_formed(least) and is_exact(least, earlier + [size])

  spec sizes = earlier + [size]

  step = size % least.size
  var is_settled = List.filled(least.size, false)
  for start in 0..least.size {
    // Every total stays fillable, so once they're all settled they're exact.
    invariant is_lowered(least, old least, sizes)

    // Only the remainders that no walk has started from can still be unsettled.
    invariant every r in 0..least.size {
      if is_settled[r] { is_settled_at(least, size, r) } else { r >= start }
    }

    var at = start
    while not is_settled[at] {
      // A remainder is only unsettled again when its total is lowered.
      decreases (least.sum(), is_settled.count(it => not it))
      invariant every r in 0..least.size {
        if is_settled[r] { is_settled_at(least, size, r) } else { r > start or r == at }
      }

      is_settled[at] = true
      next = if at + step < least.size { at + step } else { at + step - least.size }
      total = least[at] + u64(size)
      prove next == (at + size) % least.size
      if total < least[next] {
        least[next] = total
        is_settled[next] = false
      }

      at = next
    }
  }

  proof exact_at_last(least, old least, earlier, size)
}

// It's 0 if there are no sizes.
pub fn Table.smallest_size(self) -> Int { @least.size * @factor }

// No essential size is larger than this.
pub fn Table.largest_stored(self) -> Int { max(@highest, @smallest_size()) }

// Multiplies every total by a positive number, which changes only the unit.
pub fn Table.scaled(self, scale: Int) -> Table fails Problem {
  proved require scale > 0
  claim if @largest_stored() * scale <= Int.max_value() { succeeds } else { fails :too_large }
  claim if succeeds {
    every total: Int {
      result.has(total) == (total % scale == 0 and @has(total / scale))
    }
  }

  if @largest_stored() > Int.max_value() / scale { fail :too_large }
  Table { factor: @factor * scale, least: @least, highest: @highest * scale }
}

// Returns sizes that fill just this table's totals: the smallest size, and each remainder's total.
pub fn Table.sizes(self) -> List<Int> {
  claim every size in result { size >= 0 }
  claim every size in result { @has(size) }
  claim every total: Int {
    if @has(total) { can_fill(result, total) }
  }

  sizes = @least.map(entry => Int(entry) * @factor) + [@smallest_size()]
  prove every total: Int {
    if @has(total) { can_fill(sizes, total) }
  } by {
    filled_by_entries(self, sizes, total)
  }

  sizes
}

// Returns how many packs of this size can be taken from a fillable total, so that the rest is still
// fillable. If some number can be taken then so can any fewer, which allows a binary search.
pub fn most_packs(total: Int, size: Int, is_fillable: fn(Int) -> Bool) -> Int {
  proved require total >= 0, size > 0
  claim 0 <= result <= total / size
  claim result == 0 or is_fillable(total - result * size)
  claim result == total / size or not is_fillable(total - (result + 1) * size)

  var low = 0, high = total / size
  while low < high {
    invariant 0 <= low <= high <= total / size
    invariant low == 0 or is_fillable(total - low * size)
    invariant high == total / size or not is_fillable(total - (high + 1) * size)

    count = high - (high - low) / 2
    if is_fillable(total - count * size) { low = count } else { high = count - 1 }
  }

  low
}
