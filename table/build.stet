// Builds a table from sizes, by adding one at a time.
part of table

pub fn Table.of(sizes: [Int], max_remainders: Int) -> Table fails Problem {
  proved require every size in sizes { 0 < sizes[0] <= size }
  claim if succeeds { result.is_for(sizes) }
  claim if is_over_limit(sizes, max_remainders) {
    fails :too_many_remainders(limit) and limit == max_remainders
  } else if fits(sizes) {
    succeeds
  } else {
    fails :too_large
  }

  if sizes.is_empty() { return Table.only_zero() }
  first = Table { factor: sizes[0], least: [0], highest: 0 }
  proof one_size_is_exact(first, sizes[0])
  first.with_sizes(sizes[1..], max_remainders, proof_only([sizes[0]]))
}

// Returns the table for this one's sizes and some more, none of which is below its smallest.
pub fn Table.with_sizes(
  self,
  sizes: [Int],
  max_remainders: Int,
  own_sizes: ProofOnly<List<Int>>,
) -> Table fails Problem {
  proved require @factor > 0, @is_made_of(own_sizes)
  proved require every size in sizes { size >= @smallest_size() }
  claim if succeeds { result.is_for(own_sizes + sizes) }
  claim if succeeds { result.remainder_count() <= max_remainders }
  claim if is_over_limit(own_sizes + sizes, max_remainders) {
    fails :too_many_remainders(limit) and limit == max_remainders
  } else if fits(own_sizes + sizes) {
    succeeds
  } else {
    fails :too_large
  }

  claim if fails :too_many_remainders(_) { in_finer_units never called }

  factor = common_factor([@factor] + sizes)
  scale = @factor / factor
  proof pooled_needs(self, own_sizes, sizes, factor)
  if @least.size * scale > max_remainders { fail :too_many_remainders(max_remainders) }
  if plainly_cannot_fit(sizes, @factor, factor, proof_only(own_sizes)) { fail :too_large }

  spec own_units = own_sizes.map(size => size / factor)
  units = sizes.map(size => size / factor)
  var least = in_finer_units(@least, scale)
  proof finer_is_exact(self, own_sizes, least, own_units, factor, scale)
  add_sizes(edit least, units, proof_only(own_units))
  proof smallest_comes_first(least, own_units + units)
  proof if fits(own_sizes + sizes) { entries_fit(least, own_sizes + sizes, own_units + units) }

  table = Table.from_least(factor, least)
  prove every total: Int { table.has(total) == can_fill(own_sizes + sizes, total) } by {
    exact_in_units(table, own_sizes + sizes, own_units + units, total)
  }

  proof stored_sets_fit(table, own_sizes + sizes)
  table
}

fn common_factor(sizes: [Int]) -> Int {
  proved require sizes.size > 0, every size in sizes { size > 0 }
  claim result > 0 and every size in sizes { size % result == 0 }
  claim every divisor: Int {
    if divisor > 0 and every size in sizes { size % divisor == 0 } { result % divisor == 0 }
  }

  var factor = 0
  for size in sizes { factor = factor.gcd(size) }
  factor
}

// Counts the same totals in a unit that's `scale` times smaller. No total has the remainders that
// this adds.
fn in_finer_units(least: [Entry], scale: Int) -> List<Entry> {
  proved require scale > 0, least.size * scale <= Int.max_value()
  proved require every entry in least { entry * scale < unreached }
  claim is_finer(result, least, scale)

  List.filled_by(least.size * scale, remainder => {
    if remainder % scale == 0 { least[remainder / scale] * u64(scale) } else { unreached }
  })
}

// Adds each size that the earlier ones can't already fill.
fn add_sizes(edit least: [Entry], sizes: [Int], earlier: ProofOnly<List<Int>>) {
  proved require is_well_formed(least), is_exact(least, earlier), every size in sizes { size > 0 }
  claim is_well_formed(least) and is_exact(least, earlier + sizes)

  for at, size in sizes {
    invariant is_well_formed(least) and is_exact(least, earlier + sizes[..at])

    spec added = earlier + sizes[..at]
    if reaches(least, size) {
      prove every total: Int { can_fill(added + [size], total) == can_fill(added, total) } by {
        one_more_size(added, size, total)
      }

      continue
    }

    add_size(edit least, size, proof_only(added))
  }
}

// Lowers each total that packs of a new size can improve on.
//
// Adding a pack leads from one remainder to another, and so round a cycle. A walk round it gets
// every total right once it has passed the cycle's lowest, so it stops within two laps. This is a
// form of Böcker and Lipták's round-robin algorithm.
fn add_size(edit least: [Entry], size: Int, earlier: ProofOnly<List<Int>>) {
  proved require size > 0, is_well_formed(least), is_exact(least, earlier)
  claim is_well_formed(least) and is_exact(least, earlier + [size])

  spec sizes = earlier + [size]

  step = size % least.size
  var is_settled = List.filled(least.size, false)
  for start in 0..least.size {
    // Every total stays fillable, so once they're all settled they're exact.
    invariant is_lowered(least, old least, sizes)

    // Only the remainders that no walk has started from can still be unsettled.
    invariant every r in 0..least.size {
      if is_settled[r] { is_settled_at(least, size, r) } else { r >= start }
    }

    var at = start
    while not is_settled[at] {
      // A remainder is only unsettled again when its total is lowered.
      decreases (least.sum(), is_settled.count(it => not it))
      invariant every r in 0..least.size {
        if is_settled[r] { is_settled_at(least, size, r) } else { r > start or r == at }
      }

      is_settled[at] = true
      next = if at + step < least.size { at + step } else { at + step - least.size }
      total = least[at] + u64(size)
      prove next == (at + size) % least.size
      if total < least[next] {
        least[next] = total
        is_settled[next] = false
      }

      at = next
    }
  }

  proof exact_at_last(least, old least, earlier, size)
}
