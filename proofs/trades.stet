// Why a large packing can trade most of its packs for those of the unlimited line that's the best
// value, and only get better. Nothing here is compiled.

import ../line { Line }
import ../units { Units }
import ./terms/order_needs { limited_stock }
import ./terms/packings {
  Rival, adding_packs, are_valid, comes_before, cost_of, is_better, is_in_stock, makes, some_place,
  sums_are_not_negative, total_is_in_units, total_of, wins_tie, with_more,
}

// The line is unlimited, and every other that is costs more for its size, or costs the same and
// loses ties.
pub spec fn is_best_value(lines: [Line], best: Int) -> Bool {
  0 <= best < lines.size and lines[best].is_unlimited() and every place, line in lines {
    if line.is_unlimited() and place != best {
      markup(line, lines[best]) > 0
        or (markup(line, lines[best]) == 0 and comes_before(lines, best, place))
    }
  }
}

// How much more one line charges than another, for the product of their sizes.
pub spec fn markup(line: Line, other: Line) -> Int {
  line.price * other.size - other.price * line.size
}

pub spec fn can_trade(lines: [Line], units: Units, best: Int) -> Bool {
  are_valid(lines) and units.are_for(lines) and is_best_value(lines, best)
}

spec fn is_part(part: [Int], whole: [Int]) -> Bool {
  part.size == whole.size and every place, count in part { 0 <= count <= whole[place] }
}

spec fn without_part(lines: [Line], whole: [Int], part: [Int]) -> [Int] {
  opaque

  require whole.size == lines.size, part.size == lines.size
  claim result.size == lines.size
    and every place, count in result { count == whole[place] - part[place] }
  claim total_of(lines, result) == total_of(lines, whole) - total_of(lines, part)
  claim cost_of(lines, result) == cost_of(lines, whole) - cost_of(lines, part)
  claim result.sum() == whole.sum() - part.sum()

  range_list(0, lines.size).map(place => whole[place] - part[place])
}

// Lists the packings on the way to this one, a pack at a time.
spec fn parts_up_to(lines: [Line], counts: [Int]) -> List<Rival> {
  opaque

  require is_in_stock(lines, counts)
  decreases counts.sum()
  claim result.size == counts.sum() + 1
  claim every part in result {
    is_part(part.counts, counts) and total_of(lines, part.counts) <= total_of(lines, counts)
  }

  claim every j in 0..result.size {
    every i in 0..j {
      is_part(result[i].counts, result[j].counts)
        and total_of(lines, result[i].counts) < total_of(lines, result[j].counts)
    }
  }

  if every count in counts { count == 0 } { return [Rival { counts }] }
  place = some_place(counts)
  proof adding_packs(lines, counts, place, -1)
  parts_up_to(lines, with_more(counts, place, -1)) + [Rival { counts }]
}

// Returns the position of some number that's also earlier in the list.
spec fn some_repeat(numbers: [Int]) -> Int {
  require not numbers.all_distinct(number => number)
  decreases numbers.size
  claim 0 <= result < numbers.size and numbers[..result].has(numbers[result])

  last = numbers.size - 1
  if numbers[..last].has(numbers[last]) { last } else { some_repeat(numbers[..last]) }
}

// Among n packs, some add up to a multiple of n units, since two of the totals on the way to them
// leave the same remainder.
spec fn divisible_part(lines: [Line], units: Units, counts: [Int], n: Int) -> [Int] {
  opaque

  require are_valid(lines), units.are_for(lines), is_in_stock(lines, counts), 0 < n <= counts.sum()
  claim is_part(result, counts) and total_of(lines, result) > 0
  claim total_of(lines, result) % (n * units.factor) == 0

  parts = parts_up_to(lines, counts)
  remainders = parts.map(part => if part.counts.size == lines.size {
    total_of(lines, part.counts) / units.factor % n
  } else {
    0
  })

  prove every part in parts {
    total_of(lines, part.counts) >= 0 and total_of(lines, part.counts) % units.factor == 0
  } by {
    prove is_in_stock(lines, part.counts)
    sums_are_not_negative(lines, part.counts)
    total_is_in_units(lines, part.counts, units.factor)
  }

  proof if remainders.all_distinct(number => number) {
    pigeonhole_in_range(remainders, number => number, 0, n)
  }

  later = some_repeat(remainders)
  earlier = remainders[..later].find(remainders[later]) else 0
  (high, low) = (total_of(lines, parts[later].counts), total_of(lines, parts[earlier].counts))
  times = high / units.factor / n - low / units.factor / n
  prove high / units.factor - low / units.factor == times * n
  prove high - low == times * (n * units.factor)
  proof division_is_unique(high - low, n * units.factor, times, 0)
  without_part(lines, parts[later].counts, parts[earlier].counts)
}

proof fn packs_hold_at_most(lines: [Line], counts: [Int], size: Int) {
  require is_in_stock(lines, counts)
  require every place, count in counts { count == 0 or lines[place].size <= size }
  claim total_of(lines, counts) <= counts.sum() * size

  places = range_list(0, lines.size)
  sum_le(places, at => counts[at] * lines[at].size, at => size * counts[at])
}

// These packs all come from unlimited lines, other than the best value.
spec fn are_others(lines: [Line], best: Int, counts: [Int]) -> Bool {
  is_in_stock(lines, counts) and every place, count in counts {
    count == 0 or (place != best and lines[place].is_unlimited())
  }
}

// Returns those of a packing's packs. The rest are the best value, or within the limited stock.
spec fn others_in(lines: [Line], best: Int, counts: [Int]) -> [Int] {
  opaque

  require are_valid(lines), is_best_value(lines, best), is_in_stock(lines, counts)
  claim are_others(lines, best, result) and is_part(result, counts)
  claim total_of(lines, counts)
    <= total_of(lines, result) + counts[best] * lines[best].size + limited_stock(lines)

  places = range_list(0, lines.size)
  unlimited = places.map(at => if lines[at].is_unlimited() { counts[at] } else { 0 })
  limited = without_part(lines, counts, unlimited)
  proof sum_le(
    places,
    at => limited[at] * lines[at].size,
    at => (lines[at].stock else 0) * lines[at].size,
  )
  prove total_of(lines, limited) <= limited_stock(lines)
  proof adding_packs(lines, unlimited, best, -counts[best])
  with_more(unlimited, best, -counts[best])
}

// Other packs cost at least what the best value does, and only as little if they all lose ties.
proof fn other_packs_cost_more(lines: [Line], best: Int, counts: [Int]) {
  require is_best_value(lines, best), are_others(lines, best, counts)
  decreases counts.sum()

  extra = cost_of(lines, counts) * lines[best].size - total_of(lines, counts) * lines[best].price

  claim extra >= 0
  claim extra > 0 or every place, count in counts { count == 0 or comes_before(lines, best, place) }

  if any count in counts { count > 0 } {
    place = some_place(counts)
    adding_packs(lines, counts, place, -1)
    other_packs_cost_more(lines, best, with_more(counts, place, -1))
    prove markup(lines[place], lines[best]) >= 0
  }
}

// Trades some other packs for a count of the best value that holds the same.
spec fn traded(lines: [Line], best: Int, counts: [Int], part: [Int], count: Int) -> [Int] {
  opaque

  require are_valid(lines), is_best_value(lines, best), is_in_stock(lines, counts)
  require is_part(part, counts), are_others(lines, best, part)
  require count > 0, total_of(lines, part) == count * lines[best].size
  claim makes(lines, result, total_of(lines, counts)) and result[best] > counts[best]
  claim is_better(lines, result, counts)

  kept = without_part(lines, counts, part)
  proof adding_packs(lines, kept, best, count)
  proof other_packs_cost_more(lines, best, part)
  proof scaling_keeps_order(cost_of(lines, part), count * lines[best].price, lines[best].size)
  proof if cost_of(lines, part) == count * lines[best].price {
    packs_hold_at_most(lines, part, lines[best].size)
    prove count <= part.sum()
    prove wins_tie(lines, with_more(kept, best, count), counts)
  }

  with_more(kept, best, count)
}

// The most that a packing can hold beside the best value, if it has too few other packs to be sure
// of a trade.
pub spec fn most_untraded(lines: [Line], units: Units, best: Int) -> Int {
  require 0 <= best < lines.size

  (lines[best].size - units.factor) * units.largest + limited_stock(lines)
}

// Trades until a packing has at least this count of the best value.
pub spec fn traded_up(lines: [Line], units: Units, best: Int, counts: [Int], count: Int) -> [Int] {
  opaque

  require can_trade(lines, units, best), is_in_stock(lines, counts)
  require count == 0
    or total_of(lines, counts) > (count - 1) * lines[best].size + most_untraded(lines, units, best)
  decreases max(count - counts[best], 0)
  claim makes(lines, result, total_of(lines, counts)) and result[best] >= count
  claim result == counts or is_better(lines, result, counts)

  if counts[best] >= count { return counts }
  size = lines[best].size
  n = size / units.factor
  prove n * units.factor == size
  others = others_in(lines, best, counts)
  proof packs_hold_at_most(lines, others, units.largest * units.factor)
  prove total_of(lines, others) > (n - 1) * (units.largest * units.factor)
  proof scaling_keeps_order(others.sum(), n, units.largest * units.factor)
  part = divisible_part(lines, units, others, n)
  prove total_of(lines, part) % size == 0
  traded_up(
    lines,
    units,
    best,
    traded(lines, best, counts, part, total_of(lines, part) / size),
    count,
  )
}
