// Laws about several calls. This file is only here for its proofs, and users can't import it.

import ./essential { lists_every_essential }
import ./fillable { size_is_fillable }
import ./totals { Totals }

// However two sets were made, they report the same essential sizes if they have the same totals.
pub proof fn same_totals_same_essential_sizes(a: Totals, b: Totals) {
  require every total: Int { a.has(total) == b.has(total) }
  claim a.essential_sizes == b.essential_sizes

  lists_every_essential(a.essential_sizes, b.essential_sizes)
  lists_every_essential(b.essential_sizes, b.essential_sizes)
}

// If the sizes that were given share a factor, the gaps are reported as endless. The factor that's
// named divides each size, and is a multiple of any other that does.
pub proof fn shared_factor_is_named(sizes: [Int], shared: Int) {
  require shared > 1, every size in sizes { size % shared == 0 }, any size in sizes { size > 0 }
  claim if Totals.of(sizes) returns set {
    set.gaps() is :endless(factor)
      and factor % shared == 0
      and every size in sizes { size % factor == 0 }
  }

  prove every size in sizes {
    if size >= 0 { fillable.can_fill(sizes, size) }
  } by {
    size_is_fillable(sizes, size)
  }
}
