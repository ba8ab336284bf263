// Laws about sets.
part of proved

// However two sets were made, they report the same essential sizes if they have the same totals.
pub proof fn same_totals_same_essential_sizes(a: Totals, b: Totals) {
  require every total: Int { a.has(total) == b.has(total) }
  claim a.essential_sizes == b.essential_sizes

  lists_every_essential(a.essential_sizes, b.essential_sizes)
  lists_every_essential(b.essential_sizes, b.essential_sizes)
}

// If the sizes that were given share a factor, the gaps are reported as endless. The factor that's
// named divides each size, and is a multiple of any other that does.
pub proof fn shared_factor_is_named(sizes: [Int], shared: Int, limit: Int) {
  require shared > 1, every size in sizes { size % shared == 0 }, any size in sizes { size > 0 }
  claim if Totals.of(sizes, limit) returns set {
    set.gaps() is :endless(factor)
      and factor % shared == 0
      and every size in sizes { size % factor == 0 }
  }

  prove every size in sizes {
    if size >= 0 { fillable.can_fill(sizes, size) }
  } by {
    size_is_fillable(sizes, size)
  }
}

// Ordinary sizes are never refused: it's enough that one of them is within the limit, and that its
// product with the largest fits in an Int. This uses none of the terms in set_needs.stet, so it
// would catch a slip that made those too strict.
pub proof fn ordinary_sizes_are_accepted(sizes: [Int], small: Int, largest: Int, limit: Int) {
  require every size in sizes { 0 <= size <= largest }
  require sizes.has(small), 0 < small <= limit, small * largest <= Int.max_value()
  claim Totals.of(sizes, limit) succeeds

  fits_if_product_does(sizes, largest)
}
