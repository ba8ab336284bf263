// The totals that packs of given sizes can add up to, as a value.
//
// Boxes of 6, 9 and 20 can fill an order of 44 exactly, but never one of 43. A Totals is the whole
// endless set of such orders.

pub module

import ./table { Table }

// The default for `max_remainders`. A set takes eight bytes for each remainder of its smallest
// size, so pass a limit if the sizes come from someone that you don't trust.
pub const no_limit: Int = Int.max_value()

// Why a set couldn't be made.
pub type Problem = table.Problem

pub type Totals { table: Table }

// Returns the totals that any number of packs of these sizes can make. The sizes can be in any
// order, and can repeat.
pub fn Totals.of(sizes: [Int], max_remainders: Int = no_limit) -> Totals fails Problem {
  if sizes.first_where(size => size < 0) is some(size) { fail :negative_size(size) }
  Totals { table: Table.of(sizes.filter(size => size > 0).sorted(), max_remainders) }
}

// Whether some packs add up to exactly this total. No packs at all make 0.
pub fn Totals.has(self, total: Int) -> Bool { @table.has(total) }
