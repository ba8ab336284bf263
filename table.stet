// Stores an endless set of totals as the smallest total for each remainder of the smallest size.
// Adding smallest packs to that total gives all the others that have its remainder.

pub type Problem =
  | negative_size(Int)
  | negative_scale(Int)
  // An essential size, or the smallest total for some remainder, doesn't fit in an Int.
  | too_large
  // The set needs more remainders than this limit allows.
  | too_many_remainders(Int)

pub Problem is Shown {
  fn text(self) -> Text {
    match self {
      :negative_size(size) => "a pack can't have a size of {size}"
      :negative_scale(scale) => "a set can't be scaled by {scale}"
      :too_large => "the set needs totals that don't fit in an Int"
      :too_many_remainders(limit) => "the set needs more remainders than max_remainders ({limit})"
    }
  }
}

// Marks a remainder that no Int has reached yet. It's above every Int, and adding a size to it
// still fits in a u64.
const unreached: u64 = 1 << 63

type Entry = u64 where it <= unreached

// Everything in `least` is counted in units of `factor`, the greatest factor that the sizes share.
// So the smallest size is `least.size` units, and every remainder has a total. With no sizes, the
// factor is 0.
pub type Table {
  pub readonly factor: Int,
  least: List<Entry>,
  // The largest of the smallest totals, and not in units.
  pub readonly highest: Int,
} where factor >= 0 and least.size > 0

pub Table is Equal

// The sizes have to be positive, and in ascending order.
pub fn Table.of(sizes: [Int], max_remainders: Int) -> Table fails Problem {
  if sizes.is_empty() { return Table.only_zero() }
  factor = common_factor(sizes)
  units = sizes.map(size => size / factor)
  if units[0] > max_remainders { fail :too_many_remainders(max_remainders) }

  Table.from_least(factor, least_totals(units))
}

fn Table.only_zero() -> Table { Table { factor: 0, least: [0], highest: 0 } }

fn Table.from_least(factor: Int, take least: List<Entry>) -> Table fails Problem {
  highest = least.max() else panic("a table has at least one remainder")
  if highest > Int.max_value() / factor { fail :too_large }
  Table { factor, least, highest: Int(highest) * factor }
}

pub fn Table.has(self, total: Int) -> Bool {
  if total <= 0 or @factor == 0 { return total == 0 }
  total % @factor == 0 and reaches(@least, total / @factor)
}

fn reaches(least: [Entry], total: Int) -> Bool { least[total % least.size] <= total }

fn common_factor(sizes: [Int]) -> Int {
  var factor = 0
  for size in sizes { factor = factor.gcd(size) }
  factor
}

// Returns the smallest total for each remainder of the first size.
fn least_totals(sizes: [Int]) -> List<Entry> {
  var least = List<Entry>.filled(sizes[0], unreached)
  least[0] = 0
  for size in sizes {
    if not reaches(least, size) { add_size(edit least, size) }
  }

  least
}

// Lowers each total that packs of a new size can improve on.
//
// Adding a pack leads from one remainder to another, and so round a cycle. A walk round it gets
// every total right once it has passed the cycle's lowest, so it stops within two laps. This is a
// form of Böcker and Lipták's round-robin algorithm.
fn add_size(edit least: [Entry], size: Int) {
  step = size % least.size
  var is_settled = List.filled(least.size, false)
  for start in 0..least.size {
    var at = start
    while not is_settled[at] {
      is_settled[at] = true
      next = if at + step < least.size { at + step } else { at + step - least.size }
      total = least[at] + u64(size)
      if total < least[next] {
        least[next] = total
        is_settled[next] = false
      }

      at = next
    }
  }
}

// Returns the largest multiple of the factor that's missing. It's negative if none is.
pub fn Table.last_missing(self) -> Int { @highest - @least.size * @factor }

// Counts the positive multiples of the factor that are missing.
pub fn Table.missing_count(self) -> Int { @least.sum(entry => Int(entry) / @least.size) }

// Multiplies every total by a positive number, which changes only the unit.
pub fn Table.scaled(self, scale: Int) -> Table fails Problem {
  if max(@highest, @least.size * @factor) > Int.max_value() / scale { fail :too_large }
  Table { factor: @factor * scale, least: @least, highest: @highest * scale }
}

// Returns sizes that fill just this table's totals: the smallest size, and each remainder's total.
pub fn Table.sizes(self) -> List<Int> {
  @least.map(entry => Int(entry) * @factor) + [@least.size * @factor]
}

pub fn Table.intersection(self, other: Table, max_remainders: Int) -> Table fails Problem {
  if @factor == 0 or other.factor == 0 { return Table.only_zero() }
  factor = (@factor / @factor.gcd(other.factor)).checked_mul(other.factor) else fail :too_large

  var count = 1
  while count <= max_remainders and not in_both(self, other, count * factor) {
    if count == Int.max_value() / factor { fail :too_large }
    count += 1
  }

  if count > max_remainders { fail :too_many_remainders(max_remainders) }

  var least = List<Entry>.filled(count, 0)
  for remainder in 1..count {
    least[remainder] = u64(least_in_both(self, other, remainder * factor, count * factor) / factor)
  }

  Table.from_least(factor, least)
}

fn in_both(a: Table, b: Table, total: Int) -> Bool { a.has(total) and b.has(total) }

// Returns the smallest total that both tables have, among those that leave this remainder of a size
// that they both have.
fn least_in_both(a: Table, b: Table, remainder: Int, size: Int) -> Int fails Problem {
  // Neither table misses a multiple of its factor above its highest total, so start there, or as
  // near to there as an Int goes.
  packs = min(max(a.highest, b.highest).ceil_div(size), (Int.max_value() - remainder) / size)
  start = remainder + packs * size
  if not in_both(a, b, start) { fail :too_large }
  start - most_packs(start, size, rest => in_both(a, b, rest)) * size
}

// Returns how many packs of this size can be taken from a fillable total, so that the rest is still
// fillable. If some number can be taken then so can any fewer, which allows a binary search.
pub fn most_packs(total: Int, size: Int, is_fillable: fn(Int) -> Bool) -> Int {
  var low = 0, high = total / size
  while low < high {
    count = high - (high - low) / 2
    if is_fillable(total - count * size) { low = count } else { high = count - 1 }
  }

  low
}
