// Why sizes can be refused without making their table: their packs have too few mixes, or can't get
// far enough round the remainders.
part of vast_sizes

// The number of ways to choose a count of each size, if the packs of each size fit in an Int.
spec fn mix_count(sizes: [Int]) -> Int {
  require every size in sizes { size > 0 }
  claim result >= 1

  size = sizes.last() else return 1
  mix_count(sizes[..sizes.size - 1]) * (Int.max_value() / size + 1)
}

// The mixes are numbered, with a digit for each size's count. This is what one of them adds up to.
spec fn mix_total(sizes: [Int], mix: Int) -> Int {
  require every size in sizes { size > 0 }

  size = sizes.last() else return 0
  counts = Int.max_value() / size + 1
  mix_total(sizes[..sizes.size - 1], mix / counts) + mix % counts * size
}

// How many packs of the last size there are, in one way to fill a total.
spec fn last_count(sizes: [Int], total: Int) -> Int {
  require sizes.size > 0, can_fill(sizes, total)
  decreases total
  claim result >= 0 and can_fill(sizes[..sizes.size - 1], total - result * sizes[sizes.size - 1])

  if can_fill(sizes[..sizes.size - 1], total) { return 0 }
  last_count(sizes, total - sizes[sizes.size - 1]) + 1
}

spec fn mix_for(sizes: [Int], total: Int) -> Int {
  require every size in sizes { size > 0 }, can_fill(sizes, total), total <= Int.max_value()
  decreases sizes.size
  claim 0 <= result < mix_count(sizes) and mix_total(sizes, result) == total

  size = sizes.last() else return 0
  earlier = sizes[..sizes.size - 1]
  counts = Int.max_value() / size + 1
  count = last_count(sizes, total)
  rest = mix_for(earlier, total - count * size)
  proof quotient_bound(Int.max_value(), size, count)
  proof index_splits(rest, count, counts)
  proof scaling_keeps_order(rest, mix_count(earlier), counts)
  rest * counts + count
}

// Returns how much of the first total with this remainder, in units, is in the added sizes. The
// other sizes are all multiples of `coarse`, so they leave its remainder of that alone.
spec fn added_part(own: [Int], added: [Int], coarse: Int, remainder: Int) -> Int {
  opaque

  require is_pooled(own, added, coarse), 0 <= remainder < coarse / shared_factor(own + added)
  claim can_fill(added, result) and result <= Int.max_value()
  claim result % coarse == remainder * shared_factor(own + added)

  pooled = own + added
  smallest = smallest_pack(pooled)
  proof quotient_bound(coarse, shared_factor(pooled), remainder + 1)
  prove remainder * shared_factor(pooled) < coarse <= smallest
  total = first_with_remainder(pooled, remainder)
  proof first_fits(pooled, total)
  in_own = first_part(own, added, total)
  proof shares_factor(own, coarse, in_own)
  times = total / smallest * (smallest / coarse) - in_own / coarse
  proof division_is_unique(total - in_own, coarse, times, remainder * shared_factor(pooled))
  total - in_own
}

spec fn mix_for_remainder(own: [Int], added: [Int], coarse: Int, remainder: Int) -> Int {
  opaque

  require is_pooled(own, added, coarse), 0 <= remainder < coarse / shared_factor(own + added)
  claim 0 <= result < mix_count(added)
  claim mix_total(added, result) % coarse == remainder * shared_factor(own + added)

  mix_for(added, added_part(own, added, coarse, remainder))
}

pub spec fn is_pooled(own: [Int], added: [Int], coarse: Int) -> Bool {
  are_sizes(own + added)
    and fits(own + added)
    and coarse > 0
    and smallest_pack(own + added) > 0
    and smallest_pack(own + added) % coarse == 0
    and (every size in own { size % coarse == 0 })
    and every size in added { size > 0 }
}

// Each remainder takes a different mix, so a set that fits has at least as many mixes.
proof fn enough_mixes(own: [Int], added: [Int], coarse: Int) {
  require is_pooled(own, added, coarse)
  claim coarse / shared_factor(own + added) <= mix_count(added)

  count = coarse / shared_factor(own + added)
  mixes = range_list(0, count).map(remainder => {
    if 0 <= remainder < count { mix_for_remainder(own, added, coarse, remainder) } else { 0 }
  })

  // A mix gives its remainder back, so no two are the same.
  prove every remainder, mix in mixes {
    mix_total(added, mix) % coarse == remainder * shared_factor(own + added)
  }

  pigeonhole_in_range(mixes, mix => mix, 0, mix_count(added))
}

// The sizes fill some Int that's one stride short of a multiple of the modulus.
spec fn undoes_stride(sizes: [Int], modulus: Int, stride: Int) -> Bool {
  require modulus > 0

  any total: Int {
    can_fill(sizes, total) and total % modulus == modulus - stride % modulus
  }
}

proof fn each_stride_is_undone(own: [Int], added: [Int], coarse: Int, stride: Int) {
  require is_pooled(own, added, coarse), stride > 0, stride % coarse != 0
  require stride % shared_factor(own + added) == 0, coarse % shared_factor(own + added) == 0
  claim undoes_stride(added, coarse, stride)

  factor = shared_factor(own + added)
  units = (stride / coarse + 1) * (coarse / factor) - stride / factor
  prove units * factor == coarse - stride % coarse
  prove 0 <= units < coarse / factor
  total = added_part(own, added, coarse, units)
  prove can_fill(added, total) and total % coarse == coarse - stride % coarse
}

// At this size's rate, a total as large as an Int goes less than this far round.
spec fn is_short(size: Int, modulus: Int, multiplier: Int, distance: Int) -> Bool {
  require modulus > 0

  multiplier * size % modulus * Int.max_value() < distance * size
}

// A total goes no further round than its packs do between them.
proof fn totals_are_short(sizes: [Int], modulus: Int, multiplier: Int, distance: Int, total: Int) {
  require modulus > 0, multiplier >= 0, total > 0, can_fill(sizes, total)
  require every size in sizes { is_short(size, modulus, multiplier, distance) }
  decreases total
  claim is_short(total, modulus, multiplier, distance)

  size = some_pack(sizes, total)
  if size < total {
    totals_are_short(sizes, modulus, multiplier, distance, total - size)
    prove multiplier * total % modulus
      <= multiplier * size % modulus + multiplier * (total - size) % modulus
  }
}

proof fn short_packs_fall_short(sizes: [Int], modulus: Int, stride: Int, multiplier: Int) {
  require modulus > 0, stride > 0, multiplier >= 0

  target = modulus - stride % modulus
  furthest = multiplier * target % modulus

  require every size in sizes { is_short(size, modulus, multiplier, furthest) }

  claim not undoes_stride(sizes, modulus, stride)

  prove every total: Int {
    if can_fill(sizes, total) { total % modulus != target }
  } by {
    if total % modulus == target {
      totals_are_short(sizes, modulus, multiplier, furthest, total)
      prove multiplier * total % modulus == furthest
    }
  }
}
