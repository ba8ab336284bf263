// Counts and lists the totals that a table doesn't have.
part of table

// Returns the largest multiple of the factor that's missing. It's negative if none is.
pub fn Table.last_missing(self) -> Int {
  claim not @has(result) or @factor == 0
  claim if @factor == 1 {
    every total: Int {
      if total > result { @has(total) }
    }
  }

  prove @factor == 0 or not @has(@highest - @smallest_size())

  @highest - @smallest_size()
}

// Counts all the gaps, if they end. With a shared factor, it only counts those that are its
// multiples.
pub fn Table.count_all_gaps(self) -> Int {
  claim result == range_list(0, @least.size).sum(remainder => @least[remainder] / @least.size)

  var count = 0
  for remainder, entry in @least {
    invariant 0 <= count <= remainder * (Int.max_value() / @least.size)

    count += Int(entry) / @least.size
  }

  count
}

// Counts the gaps in a range that includes both ends. It takes a step for each remainder that the
// range has, however wide that is.
pub fn Table.count_gaps_between(self, first: Int, last: Int, sizes: ProofOnly<List<Int>>) -> Int {
  proved require @is_for(sizes), 0 < first <= last
  claim result == gap_count(sizes, first, last)
  claim Table.count_fillable_from.calls.size <= min(@remainder_count(), last - first + 1)
  claim never allocates

  proof totals_by_remainder(self, sizes, first, last)
  var count = last - first + 1
  if @factor == 0 { return count }

  // Take away the totals that can be filled, one remainder at a time.
  (low, high) = (first.ceil_div(@factor), last / @factor)
  for step in 0..min(@least.size, high - low + 1) {
    invariant count
      == gap_count(sizes, first, last) + reached_in(self, low + step, low + @least.size, high)

    count -= @count_fillable_from(low + step, high)
  }

  count
}

// Counts the fillable totals from `low` to `high` units that have the same remainder as `low`.
fn Table.count_fillable_from(self, low: Int, high: Int) -> Int {
  proved require 0 < low <= high

  start = max(low, Int(@least[low % @least.size]))
  if start <= high { (high - start) / @least.size + 1 } else { 0 }
}

// Lists the gaps in a range that includes both ends.
//
// Adding a smallest pack to a total gives another. So after one lap of that size, a gap can only be
// a lap above an earlier gap, and the list itself says which totals are worth trying.
pub fn Table.list_gaps(self, first: Int, last: Int) -> List<Int> {
  proved require 0 < first <= last
  claim is_ascending(result)
  claim every total: Int {
    result.has(total) == (first <= total <= last and not @has(total))
  }

  claim Table.has.calls.size <= min(@remainder_count(), last - first + 1) + 3 * result.size

  lap = max(@smallest_size(), 1)
  lap_end = first + min(lap - 1, last - first)
  var gaps = @try_each(first, lap_end)

  // This says how far the list is complete.
  spec var done = lap_end
  var at = 0
  while at < gaps.size and gaps[at] <= last - lap {
    invariant 0 <= at <= gaps.size and lists_gaps(self, gaps, first, done) and done <= last
    invariant done == if at == 0 { lap_end } else { gaps[at - 1] + lap }
    decreases last - done

    next = gaps[at] + lap
    proof no_gaps_are_skipped(self, gaps, first, done, at, next - 1)
    if not @has(next) { gaps.push(next) }
    spec done = next
    at += 1
  }

  proof if done < last { no_gaps_are_skipped(self, gaps, first, done, at, last) }
  gaps
}

// Lists the gaps in at most one lap, by trying each total.
fn Table.try_each(self, first: Int, last: Int) -> List<Int> {
  proved require 0 < first <= last, last - first < max(@smallest_size(), 1)
  claim lists_gaps(self, result, first, last)
  claim Table.has.calls.size <= min(@remainder_count(), last - first + 1) + 2 * result.size

  var gaps = List<Int>()
  for total in first..=last {
    invariant lists_gaps(self, gaps, first, total - 1)

    // A lap is only longer than the remainders if there's a factor, and then half of it is gaps.
    invariant @factor == 1 or total - first <= 2 * gaps.size + if @has(total) { 0 } else { 1 }

    if not @has(total) { gaps.push(total) }
  }

  gaps
}
