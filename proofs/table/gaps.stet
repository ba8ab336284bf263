// Why gaps can be counted a remainder at a time, and listed a lap at a time.
part of table

// Counts the totals from 0 to `last` that have this remainder, and are below its entry.
spec fn missing_at(least: [Entry], remainder: Int, last: Int) -> Int {
  entry = least.get(remainder) else return 0
  min(entry / least.size, last / least.size + if remainder <= last % least.size { 1 } else { 0 })
}

// Each gap is counted under just one remainder.
proof fn gaps_by_remainder(table: Table, sizes: [Int], last: Int) {
  require table.is_for(sizes), table.factor == 1, 0 <= last <= Int.max_value()
  decreases last
  claim gap_count(sizes, 1, last)
    == range_list(0, table.least.size).sum(r => missing_at(table.least, r, last))

  least = table.least
  remainders = range_list(0, least.size)
  if last > 0 {
    gaps_by_remainder(table, sizes, last - 1)
    at = last % least.size
    prove (last - 1) / least.size == last / least.size - if at == 0 { 1 } else { 0 }
    prove table.has(last) == (least[at] / least.size <= last / least.size)
    sum_differs_at(
      remainders,
      at,
      r => missing_at(least, r, last),
      r => missing_at(least, r, last - 1),
    )
  }
}

pub proof fn all_gaps_are_counted(table: Table, sizes: [Int]) {
  require table.is_for(sizes), table.factor == 1, table.last_missing() >= 0
  claim table.count_all_gaps() == gap_count(sizes, 1, table.last_missing())

  least = table.least
  last = table.last_missing()
  gaps_by_remainder(table, sizes, last)
  prove every r in 0..least.size { missing_at(least, r, last) == least[r] / least.size }
}

// Extends `count_fillable_from` to empty ranges, which may start beyond the largest Int.
spec fn reached_from(table: Table, low: Int, high: Int) -> Int {
  claim result >= 0

  if 0 < low <= high <= Int.max_value() { table.count_fillable_from(low, high) } else { 0 }
}

// Adds up those counts, for each start from `low` to just below `end`.
spec fn reached_in(table: Table, low: Int, end: Int, high: Int) -> Int {
  claim result >= 0
  claim if low > high { result == 0 }

  range_list(low, end).sum(start => reached_from(table, start, high))
}

// Each total in a range is a gap, or is counted under just one remainder.
proof fn totals_by_remainder(table: Table, sizes: [Int], first: Int, last: Int) {
  require table.is_for(sizes), 0 < first <= last + 1, last <= Int.max_value()
  decreases last + 1 - first

  factor = max(table.factor, 1)
  (least, low, high) = (table.least, first.ceil_div(factor), last / factor)

  claim last - first + 1 - gap_count(sizes, first, last)
    == if table.factor == 0 { 0 } else { reached_in(table, low, low + least.size, high) }

  if first <= last {
    totals_by_remainder(table, sizes, first + 1, last)
    prove gap_count(sizes, first, last)
      == gap_count(sizes, first + 1, last) + if table.has(first) { 0 } else { 1 }
    prove (first + 1).ceil_div(factor) == low + if first % factor == 0 { 1 } else { 0 }
    if table.factor > 0 and first % factor == 0 {
      one_lap_on(table, low, high)
      prove reached_in(table, low, low + least.size, high)
          + reached_from(table, low + least.size, high)
        == reached_in(table, low + 1, low + 1 + least.size, high) + reached_from(table, low, high)
    }
  }
}

// Starting one smallest pack later leaves out just the first total.
proof fn one_lap_on(table: Table, low: Int, high: Int) {
  require 0 < low <= high <= Int.max_value()
  claim reached_from(table, low, high) - reached_from(table, low + table.least.size, high)
    == if is_reached(table.least, low) { 1 } else { 0 }
}

spec fn lists_gaps(table: Table, gaps: [Int], first: Int, last: Int) -> Bool {
  is_ascending(gaps) and every total: Int {
    gaps.has(total) == (first <= total <= last and not table.has(total))
  }
}

// Beyond a list of gaps, there's none until a lap above the first that hasn't been followed.
proof fn no_gaps_are_skipped(table: Table, gaps: [Int], first: Int, done: Int, at: Int, last: Int) {
  lap = max(table.smallest_size(), 1)

  require first > 0, first + lap - 1 <= done, last <= Int.max_value()
  require lists_gaps(table, gaps, first, done), 0 <= at <= gaps.size
  require at == 0 or gaps[at - 1] + lap <= done
  require at == gaps.size or last < gaps[at] + lap
  decreases max(last - done, 0)

  claim every total in done + 1..last + 1 { table.has(total) }

  if done < last {
    no_gaps_are_skipped(table, gaps, first, done, at, last - 1)
    has_one_more_pack(table, last - lap)
  }
}

proof fn has_one_more_pack(table: Table, total: Int) {
  require 0 < total, total + table.smallest_size() <= Int.max_value(), table.has(total)
  claim table.factor > 0 and table.has(total + table.smallest_size())
}
