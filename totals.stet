// The totals that packs of given sizes can add up to, as a value.
//
// Boxes of 6, 9 and 20 can fill an order of 44 exactly, but never one of 43. A Totals is the whole
// endless set of such orders.

pub module

// No size or total that a caller passes should overflow, index out of range or otherwise panic.
must not panic

part proofs/totals

import ./line
import ./nearest
import ./shelf
import ./table {
  Table, all_gaps_are_counted, essential_sizes_are_stored, factor_is_greatest, most_packs,
  scaled_fits, sizes_are_in_units,
}
import ./proofs/terms/essential {
  essential_pack, fill_alike, is_ascending, is_essential, keeping_essential, lists_every_essential,
  redundant_among, scaled_is_essential, splits,
}
import ./proofs/terms/fillable {
  can_fill, covers, gap_count, is_scaled, is_sum, pooling, multiples_are_fillable, some_pack,
  scaling, shares_factor, size_is_fillable, sums_are_fillable,
}
import ./proofs/terms/set_needs {
  both_have_packs, fits, intersection_fits, intersection_is_over_limit, is_over_limit,
  same_totals_same_needs, smallest_in_both,
}

// The default for each limit: a set's `max_remainders`, a list's `max_gaps` and an order's
// `max_work`. It allows a table or a list of 80 MB, and an order that takes seconds at most.
pub const default_limit: Int = 10_000_000

// Pass this as `max_remainders`, `max_gaps` or `max_work` to allow as much as an Int can count. A
// call may then take very long, and one that runs out of memory stops the program.
pub const no_limit: Int = Int.max_value()

// Why a set couldn't be made.
pub type Problem = table.Problem

// A shelf has prices and stock, and finds the best packing for an order.
pub type Shelf = shelf.Shelf
pub type Line = line.Line
pub type Answer = shelf.Answer
pub type Shipment = shelf.Shipment
pub type Pick = shelf.Pick
pub type Nearest = nearest.Nearest
pub type ShelfProblem = shelf.ShelfProblem

pub type Totals {
  table: Table,
  // The sizes that no smaller packs add up to, in ascending order. They fill every total, and none
  // of them can be spared.
  pub readonly essential_sizes: List<Int>,
}
  claim @table.is_for(@essential_sizes)
  claim every size in @essential_sizes { is_essential(@essential_sizes, size) }
  claim is_ascending(@essential_sizes)

// How many remainders this set really stores.
pub spec fn Totals.remainder_count(self) -> Int { @table.remainder_count() }

// A set has only one stored form, so sets are equal exactly when they have the same totals.
pub Totals is Equal

pub Totals is Shown {
  fn text(self) -> Text { "totals of {@essential_sizes}" }
}

// Returns the totals that any number of packs of these sizes can make. The sizes can be in any
// order, and can repeat.
pub fn Totals.of(sizes: [Int], max_remainders: Int = default_limit) -> Totals fails Problem {
  claim terminates

  // A total is called fillable exactly when some packs add up to it.
  claim if succeeds {
    every total: Int { result.has(total) == can_fill(sizes, total) }
  }

  // It invents no sizes.
  claim if succeeds {
    every size in result.essential_sizes { sizes.has(size) }
  }

  claim if succeeds {
    every size: Int {
      result.essential_sizes.has(size) == is_essential(sizes, size)
    }
  }

  // These are the only reasons for a refusal, in this order.
  claim if sizes.any(size => size < 0) {
    fails :negative_size(size) and size < 0 and sizes.has(size)
  } else if is_over_limit(sizes, max_remainders) {
    fails :too_many_remainders(limit) and limit == max_remainders
  } else if fits(sizes) {
    succeeds
  } else {
    fails :too_large
  }

  claim if succeeds { result.remainder_count() <= max(max_remainders, 1) }

  // The limit refuses before a table is made.
  claim if fails :too_many_remainders(_) { table.in_finer_units never called }

  if sizes.first_where(size => size < 0) is some(size) { fail :negative_size(size) }
  usable = distinct_positive(sizes)
  proof same_totals_same_needs(usable, sizes)
  set = Totals.from_table(Table.of(usable, max_remainders), usable)
  proof lists_every_essential(set.essential_sizes, sizes)
  set
}

// Returns the positive sizes, each once and in ascending order.
fn distinct_positive(sizes: [Int]) -> List<Int> {
  claim is_ascending(result) and fill_alike(result, sizes)
  claim every size in result { size > 0 and sizes.has(size) }

  var usable = sizes.filter(size => size > 0)
  usable.sort()
  usable.dedup()
  proof same_positive_sizes(usable, sizes)
  usable
}

// Picks out the essential sizes from some that fill just the table's totals.
fn Totals.from_table(take table: Table, sizes: [Int]) -> Totals {
  proved require table.is_for(sizes), is_ascending(sizes), every size in sizes { size > 0 }
  claim result.table == old table
  claim every size in result.essential_sizes { sizes.has(size) }

  var essential_sizes = List<Int>()
  for at, size in sizes {
    invariant every kept in essential_sizes { is_essential(sizes, kept) and sizes[..at].has(kept) }

    // No smaller essential size has been missed, which is what `can_split` relies on.
    invariant every seen in sizes[..at] {
      if is_essential(sizes, seen) { essential_sizes.has(seen) }
    }

    proof splitting_finds_essential(table, sizes, essential_sizes, size)
    if not can_split(table, essential_sizes, size) { essential_sizes.push(size) }
  }

  proof keeping_essential(essential_sizes, sizes)
  Totals { table, essential_sizes }
}

// Whether smaller packs add up to this size, given all the essential sizes below it.
fn can_split(table: Table, smaller_sizes: [Int], size: Int) -> Bool {
  proved require is_ascending(smaller_sizes), size > 0, every part in smaller_sizes { part > 0 }
  claim result == any part in smaller_sizes { part <= size / 2 and table.has(size - part) }

  for part in smaller_sizes {
    // Of two or more packs, the smallest is at most half of the total.
    if part > size / 2 { return false }
    if table.has(size - part) { return true }
  }

  false
}

// Whether some packs add up to exactly this total. No packs at all make 0.
pub fn Totals.has(self, total: Int) -> Bool {
  claim terminates
  claim result == can_fill(@essential_sizes, total)

  @table.has(total)
}

// Returns the sizes that can all be dropped without losing a total, in the order that they were
// given. If a size is repeated, each copy after the first is among them.
pub fn redundant_sizes(sizes: [Int], max_remainders: Int = default_limit) -> List<Int>
    fails Problem {
  claim terminates

  // Dropping them leaves one copy of each essential size, and nothing else.
  claim if succeeds {
    every size: Int {
      sizes.count_of(size) - result.count_of(size) == if is_essential(sizes, size) { 1 } else { 0 }
    }
  }

  // They come in the order that they were given.
  claim if succeeds { result == redundant_among(sizes, sizes) }

  // It's refused just as `Totals.of` is.
  claim if sizes.any(size => size < 0) {
    fails :negative_size(size) and size < 0 and sizes.has(size)
  } else if is_over_limit(sizes, max_remainders) {
    fails :too_many_remainders(limit) and limit == max_remainders
  } else if fits(sizes) {
    succeeds
  } else {
    fails :too_large
  }

  claim if fails :too_many_remainders(_) { table.in_finer_units never called }

  var needed = Set.of(Totals.of(sizes, max_remainders).essential_sizes), redundant = List<Int>()
  for at, size in sizes {
    invariant redundant == redundant_among(sizes, sizes[..at])
    invariant every other: Int {
      needed.has(other) == (is_essential(sizes, other) and not sizes[..at].has(other))
    }

    invariant every other: Int {
      sizes[..at].count_of(other) - redundant.count_of(other)
        == if is_essential(sizes, other) and not needed.has(other) { 1 } else { 0 }
    }

    if needed.has(size) { _ = needed.swap_remove(size) } else { redundant.push(size) }
  }

  redundant
}

// Returns the largest fillable total that's no more than this one, or none if it's negative.
pub fn Totals.at_most(self, total: Int) -> Int? {
  claim terminates
  claim (result is none) == (total < 0)
  claim if result is some(found) { found <= total and @has(found) }
  claim every nearer: Int {
    if nearer <= total and @has(nearer) { result is some(found) and nearer <= found }
  }

  if total < 0 { return none }
  factor = @table.factor
  if factor == 0 { return 0 }

  var nearest = total - total % factor
  while not @has(nearest) {
    invariant 0 <= nearest <= total and nearest % factor == 0

    nearest -= factor
  }

  nearest
}

// Returns the smallest fillable total that's no less than this one, or none if no such Int exists.
pub fn Totals.at_least(self, total: Int) -> Int? {
  claim terminates
  claim if result is some(found) { found >= total and @has(found) }
  claim every nearer: Int {
    if nearer >= total and @has(nearer) { result is some(found) and nearer >= found }
  }

  if total <= 0 { return 0 }
  factor = @table.factor
  if factor == 0 { return none }

  var nearest = total - total % factor
  while nearest < total or not @has(nearest) {
    invariant nearest >= 0 and nearest % factor == 0
    decreases Int.max_value() - nearest

    nearest = try nearest.checked_add(factor)
  }

  nearest
}

// Some packs of one size.
pub data Packs { size: Int, count: Int }

// How much of a packing's total is in packs that are smaller than this size.
spec fn held_below(packing: [Packs], size: Int) -> Int {
  packing.sum(packs => if packs.size < size { packs.size * packs.count } else { 0 })
}

// Returns packs that add up to exactly this total, or none if it can't be filled. They have as many
// of the largest essential size as is possible, then of the next largest, and so on.
pub fn Totals.packing(self, total: Int) -> List<Packs>? {
  claim terminates
  claim (result is not none) == @has(total)
  claim if result is some(found) { found.sum(packs => packs.size * packs.count) == total }

  // It never asks for a size that doesn't exist, or for packs to be handed back.
  claim if result is some(found) {
    every packs in found { packs.count > 0 and @essential_sizes.has(packs.size) }
  }

  // Each size is listed once, and the largest comes first.
  claim if result is some(found) {
    every j in 0..found.size {
      every i in 0..j { found[i].size > found[j].size }
    }
  }

  // The smaller packs can't be traded for a packing that has one more of a larger size.
  claim if result is some(found) {
    every size in @essential_sizes {
      not can_fill(@essential_sizes, held_below(found, size) - size)
    }
  }

  if not @has(total) { return none }

  var packing = List<Packs>(), left = total
  for at, size in reverse @essential_sizes {
    invariant @has(left) and packing.sum(packs => packs.size * packs.count) + left == total
    invariant every done in @essential_sizes[at..] { not can_fill(@essential_sizes, left - done) }
    invariant every packs in packing {
      every waiting in @essential_sizes[..at] { waiting < packs.size }
    }

    invariant every waiting in @essential_sizes[..at] { held_below(packing, waiting) == 0 }
    invariant every done in @essential_sizes[at..] {
      not can_fill(@essential_sizes, held_below(packing, done) + left - done)
    }

    if @has(left - size) {
      count = most_packs(left, size, rest => @has(rest))
      packing.push(Packs { size, count })
      proof nothing_more_comes_out(@essential_sizes, left, size, count)
      left -= count * size
    }
  }

  // Anything that was left would have a pack in it, and every size has been taken out.
  prove left == 0 by {
    if left > 0 {
      prove can_fill(@essential_sizes, left - some_pack(@essential_sizes, left))
    }
  }

  packing
}

// The positive totals that can't be filled are a set's gaps.
pub type Gaps =
  // There's a pack of 1, so everything can be filled.
  | no_gaps
  // Everything above the largest gap can be filled.
  | finite(FiniteGaps)
  // The gaps never end, because every size is a multiple of this factor. It's the greatest such.
  | endless(Int)
  // There are no packs, so every positive total is a gap.
  | no_packs

pub data FiniteGaps { largest: Int, count: Int }

pub Gaps is Shown {
  fn text(self) -> Text {
    match self {
      :no_gaps => "there are no gaps"
      :finite(gaps) =>
        "{gaps.count.with_noun("gap", "gaps")}, ending at {gaps.largest.with_commas()}"
      :endless(factor) =>
        "the gaps never end, since every size is a multiple of {factor.with_commas()}"
      :no_packs => "the gaps never end, since there are no packs"
    }
  }
}

// Says whether the gaps end, and if so where.
pub fn Totals.gaps(self) -> Gaps {
  claim terminates
  claim (result is :no_packs) == @essential_sizes.is_empty()
  claim if result is :no_gaps {
    every total: Int { @has(total) == (total >= 0) }
  }

  claim if result is :finite(gaps) {
    gaps.largest > 0 and not @has(gaps.largest) and every total: Int {
      if total > gaps.largest { @has(total) }
    }
  }

  claim if result is :finite(gaps) { gaps.count == gap_count(@essential_sizes, 1, gaps.largest) }

  claim if result is :endless(factor) {
    factor > 1 and every total: Int {
      if @has(total) { total % factor == 0 }
    }
  }

  // No shared factor goes unreported.
  claim every shared: Int {
    if shared > 1
        and not @essential_sizes.is_empty()
        and every size in @essential_sizes { size % shared == 0 } {
      result is :endless(factor) and factor % shared == 0
    }
  }

  proof factor_is_greatest(@table, @essential_sizes)
  if @table.factor == 0 { return :no_packs }
  if @table.factor > 1 { return :endless(@table.factor) }
  largest = @table.last_missing()
  if largest < 0 {
    :no_gaps
  } else {
    proof all_gaps_are_counted(@table, @essential_sizes)
    :finite(FiniteGaps { largest, count: @table.count_all_gaps() })
  }
}

// Why gaps weren't listed.
pub type GapsProblem =
  // The range has more gaps than this limit allows.
  | too_many_gaps(Int)

pub GapsProblem is Shown {
  fn text(self) -> Text {
    :too_many_gaps(limit) = self
    "the range has more gaps than max_gaps ({limit})"
  }
}

// Lists the gaps from `low` to `high`, including both, in ascending order. It's refused if there
// are some, and more than `max_gaps`.
pub fn Totals.gaps_between(self, low: Int, high: Int, max_gaps: Int = default_limit) -> List<Int>
    fails GapsProblem {
  claim terminates
  claim if succeeds {
    is_ascending(result) and every total: Int {
      result.has(total) == (max(low, 1) <= total <= high and not @has(total))
    }
  }

  spec count = gap_count(@essential_sizes, max(low, 1), high)
  claim if count > 0 and count > max_gaps {
    fails :too_many_gaps(limit) and limit == max_gaps
  } else {
    succeeds and result.size == count
  }

  // Its work goes by the gaps listed and the remainders, or by the range if that's narrower.
  spec remainders = min(@remainder_count(), max(high - max(low, 1) + 1, 0))
  claim Table.count_fillable_from.calls.size <= remainders
  claim if succeeds { Table.has.calls.size <= remainders + 3 * result.size }

  // The limit refuses before a list is made.
  claim if fails { Table.list_gaps never called }

  // Where the gaps end, the rest of the range needs no work.
  first = max(low, 1)
  last = if @table.factor == 1 { min(high, @table.last_missing()) } else { high }
  proof no_more_gaps(@essential_sizes, first, last, high)
  if first > last { return [] }

  // A range that's no wider than the limit needs no count.
  allowed = max(max_gaps, 0)
  if last - first >= allowed
      and @table.count_gaps_between(first, last, proof_only(@essential_sizes)) > allowed {
    fail :too_many_gaps(max_gaps)
  }

  gaps = @table.list_gaps(first, last)
  proof gaps_are_counted(@essential_sizes, gaps, first, last)
  gaps
}

// Whether this set has every total that the other one has.
pub fn Totals.has_all(self, other: Totals) -> Bool {
  claim terminates
  claim result == every total: Int {
    if other.has(total) { @has(total) }
  }

  prove if every size in other.essential_sizes { @has(size) } {
    every total: Int {
      if other.has(total) { @has(total) }
    }
  } by {
    has_what_they_fill(@table, @essential_sizes, other.essential_sizes)
  }

  other.essential_sizes.all(size => @has(size))
}

// Returns every sum of a total from this set and one from the other, which is what their packs can
// fill together.
pub fn Totals.plus(self, other: Totals, max_remainders: Int = default_limit) -> Totals
    fails Problem {
  claim terminates
  claim if succeeds {
    every total: Int {
      result.has(total) == is_sum(@essential_sizes, other.essential_sizes, total)
    }
  }

  spec pooled = @essential_sizes + other.essential_sizes
  claim if not both_have_packs(@essential_sizes, other.essential_sizes) {
    succeeds
  } else if is_over_limit(pooled, max_remainders) {
    fails :too_many_remainders(limit) and limit == max_remainders
  } else if fits(pooled) {
    succeeds
  } else {
    fails :too_large
  }

  claim if succeeds and both_have_packs(@essential_sizes, other.essential_sizes) {
    result.remainder_count() <= max_remainders
  }

  // The limit refuses before a table is made.
  claim if fails :too_many_remainders(_) { table.in_finer_units never called }

  proof factor_is_greatest(@table, @essential_sizes)
  proof factor_is_greatest(other.table, other.essential_sizes)
  prove every total: Int {
    can_fill(@essential_sizes + other.essential_sizes, total)
      == is_sum(@essential_sizes, other.essential_sizes, total)
  } by {
    pooling(@essential_sizes, other.essential_sizes, total)
  }

  if @table.factor == 0 { return other }
  if other.table.factor == 0 { return self }

  // The sum's remainders are those of the smallest size, so the set that has it is built on.
  if @table.smallest_size() <= other.table.smallest_size() {
    @with_packs_of(other, max_remainders)
  } else {
    proof same_positive_sizes(pooled, other.essential_sizes + @essential_sizes)
    proof same_totals_same_needs(pooled, other.essential_sizes + @essential_sizes)
    other.with_packs_of(self, max_remainders)
  }
}

fn Totals.with_packs_of(self, other: Totals, max_remainders: Int) -> Totals fails Problem {
  proved require 0 < @table.smallest_size() <= other.table.smallest_size()
  claim if succeeds {
    result.table.is_for(@essential_sizes + other.essential_sizes)
  }

  claim if is_over_limit(@essential_sizes + other.essential_sizes, max_remainders) {
    fails :too_many_remainders(limit) and limit == max_remainders
  } else if fits(@essential_sizes + other.essential_sizes) {
    succeeds
  } else {
    fails :too_large
  }

  claim if succeeds { result.remainder_count() <= max_remainders }
  claim if fails :too_many_remainders(_) { table.in_finer_units never called }

  // So none of the other's sizes is below this one's smallest.
  proof sizes_are_in_units(other.table, other.essential_sizes)
  table = @table.with_sizes(other.essential_sizes, max_remainders, proof_only(@essential_sizes))
  Totals.from_table(table, distinct_positive(@essential_sizes + other.essential_sizes))
}

// Returns this set with every total multiplied by a number, as if each pack held that many times
// as much.
pub fn Totals.scaled(self, scale: Int) -> Totals fails Problem {
  claim terminates
  claim if succeeds and scale == 0 {
    every total: Int { result.has(total) == (total == 0) }
  }

  claim if succeeds and scale != 0 {
    every total: Int {
      result.has(total) == (total % scale == 0 and @has(total / scale))
    }
  }

  spec scaled_sizes = @essential_sizes.map(size => size * scale)
  claim if scale < 0 {
    fails :negative_scale(named) and named == scale
  } else if scale == 0 or fits(scaled_sizes) {
    succeeds
  } else {
    fails :too_large
  }

  if scale < 0 { fail :negative_scale(scale) }
  if scale == 0 { return Totals.of([]) }
  proof essential_sizes_are_stored(@table, @essential_sizes)
  proof scaled_fits(@table, scaled_sizes, @essential_sizes, scale)
  table = @table.scaled(scale)
  essential_sizes = @essential_sizes.map(size => size * scale)
  proof scaled_table_is_for(table, @table, essential_sizes, @essential_sizes, scale)
  prove every at, size in essential_sizes { is_essential(essential_sizes, size) } by {
    scaled_is_essential(essential_sizes, @essential_sizes, scale, @essential_sizes[at])
  }

  Totals { table, essential_sizes }
}

// Returns the totals that both sets have. Its smallest size can be as large as the product of
// theirs, and it can have far more essential sizes than either.
pub fn Totals.intersection(self, other: Totals, max_remainders: Int = default_limit) -> Totals
    fails Problem {
  claim terminates
  claim if succeeds {
    every total: Int { result.has(total) == (@has(total) and other.has(total)) }
  }

  // If it's over the limit and even its smallest size is too large, it may give either reason.
  claim if not both_have_packs(@essential_sizes, other.essential_sizes) {
    succeeds
  } else if intersection_is_over_limit(@essential_sizes, other.essential_sizes, max_remainders) {
    (fails :too_many_remainders(limit) and limit == max_remainders)
      or (fails :too_large
        and smallest_in_both(@essential_sizes, other.essential_sizes) > Int.max_value())
  } else if intersection_fits(@essential_sizes, other.essential_sizes) {
    succeeds
  } else {
    fails :too_large
  }

  claim if succeeds { result.remainder_count() <= max(max_remainders, 1) }

  // The limit refuses after trying at most that many totals, and before a table is made.
  claim if fails :too_many_remainders(_) { table.in_both.calls.size <= max(max_remainders, 0) }
  claim if fails :too_many_remainders(_) { table.blank_entries never called }

  table = @table.intersection(
    other.table,
    max_remainders,
    proof_only(@essential_sizes),
    proof_only(other.essential_sizes),
  )
  sizes = distinct_positive(table.sizes())
  proof has_what_they_fill(@table, @essential_sizes, sizes)
  proof has_what_they_fill(other.table, other.essential_sizes, sizes)
  Totals.from_table(table, sizes)
}
