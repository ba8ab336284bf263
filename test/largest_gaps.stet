// Lists as many gaps as the default allows, as an importer would.
import totals { Totals, default_limit }

fn check(name: Str, set: Totals, low: Int, high: Int, count: Int, first: Int, last: Int) {
  gaps = set.gaps_between(low, high)
  if gaps.size != count or gaps.first() != first or gaps.last() != last {
    panic("{name}: the gaps are wrong")
  }

  check_refused(name, set, low, high, count - 1)
}

fn check_refused(name: Str, set: Totals, low: Int, high: Int, limit: Int = default_limit) {
  _ = set.gaps_between(low, high, limit) catch :too_many_gaps(named) {
    if named != limit { panic("{name}: the wrong limit is named") }
    return
  }

  panic("{name}: the gaps weren't refused")
}

fn main() {
  check("endless", Totals.of([6, 9]), 1, 14_999_998, count: 10_000_000, first: 1, last: 14_999_998)

  large = Totals.of([10_000_000, 10_000_001])
  (end, largest) = (100_000_000_000_000, Int.max_value())
  check_refused("49,995,000", large, end - 100_000_000_000, largest)
  check_refused("all of a large set's", large, 1, largest)

  // Its last n laps of ten million have n x (n - 1) / 2 gaps.
  low = end - 4472 * 10_000_000
  check(
    "the last",
    large,
    low,
    largest,
    count: 9_997_156,
    first: low + 9_995_529,
    last: end - 10_000_001,
  )
}
