// Laws about the defaults, and about what a limit allows.
part of proved

// A call that gives no limit answers as one that gives ten million does. The prover calls these
// claims empty, since they go by the signatures alone, but they fail if a default is changed.
pub proof fn set_defaults(sizes: [Int], a: Totals, b: Totals) {
  claim default_limit == 10_000_000

  claim if Totals.of(sizes, default_limit) returns set { Totals.of(sizes) == set }
  claim if Totals.of(sizes, default_limit) fails problem {
    Totals.of(sizes) fails same and same == problem
  }

  claim if totals.redundant_sizes(sizes, default_limit) returns spare {
    totals.redundant_sizes(sizes) == spare
  }

  claim if totals.redundant_sizes(sizes, default_limit) fails problem {
    totals.redundant_sizes(sizes) fails same and same == problem
  }

  claim if a.plus(b, default_limit) returns sum { a.plus(b) == sum }
  claim if a.plus(b, default_limit) fails problem { a.plus(b) fails same and same == problem }

  claim if a.intersection(b, default_limit) returns common { a.intersection(b) == common }
  claim if a.intersection(b, default_limit) fails problem {
    a.intersection(b) fails same and same == problem
  }
}

// Listing gaps with no limit given answers as it does with ten million.
pub proof fn gaps_default(set: Totals, low: Int, high: Int) {
  claim if set.gaps_between(low, high, 10_000_000) returns gaps {
    set.gaps_between(low, high) == gaps
  }

  claim if set.gaps_between(low, high, 10_000_000) fails problem {
    set.gaps_between(low, high) fails same and same == problem
  }
}

// An order that gives no allowance or limit answers as one that gives 0 and ten million does.
pub proof fn order_defaults(shelf: Shelf, order: Int) {
  claim if shelf.pack(order, 0, 10_000_000) returns answer { shelf.pack(order) == answer }
  claim if shelf.pack(order, 0, 10_000_000) fails problem {
    shelf.pack(order) fails same and same == problem
  }
}

// A caller who gives no limit never has a set of more than ten million remainders built. The number
// is written out, so that this doesn't follow a slip in the code.
pub proof fn no_vast_set_is_built_unasked(sizes: [Int], a: Totals, b: Totals, scale: Int) {
  claim if Totals.of(sizes) returns set { set.remainder_count() <= 10_000_000 }
  claim if totals.redundant_sizes(sizes) succeeds { not is_over_limit(sizes, 10_000_000) }
  claim if a.intersection(b) returns common { common.remainder_count() <= 10_000_000 }

  // Adding the set with no packs returns the other as it is, however large that was allowed to be.
  claim if a.plus(b) returns sum {
    sum.remainder_count() <= 10_000_000
      or (b.essential_sizes.is_empty() and sum == a)
      or (a.essential_sizes.is_empty() and sum == b)
  }

  claim if a.scaled(scale) returns scaled { scaled.remainder_count() <= a.remainder_count() }
}

// Nor is such a caller ever given a list of more than ten million gaps.
pub proof fn no_vast_list_is_built_unasked(set: Totals, low: Int, high: Int) {
  claim if set.gaps_between(low, high) returns gaps { gaps.size <= 10_000_000 }
}

// `no_limit` is no limit at all.
pub proof fn no_limit_refuses_nothing(sizes: [Int], a: Totals, b: Totals, limit: Int) {
  claim not (Totals.of(sizes, no_limit) fails :too_many_remainders(_))
  claim not (totals.redundant_sizes(sizes, no_limit) fails :too_many_remainders(_))
  claim not (a.plus(b, no_limit) fails :too_many_remainders(_))
  claim if a.intersection(b, limit) succeeds { a.intersection(b, no_limit) succeeds }
}

// A range with no gaps is never refused, and nor is any range under `no_limit`.
pub proof fn no_gaps_are_never_too_many(set: Totals, low: Int, high: Int, limit: Int) {
  claim if every total in max(low, 1)..high + 1 { set.has(total) } {
    set.gaps_between(low, high, limit) succeeds
  }

  claim set.gaps_between(low, high, no_limit) succeeds
}
