// The facts about the terms in packings.stet that the proofs use.
part of packings

// Adds packs from one line to a packing, or takes them away if the count is negative.
pub spec fn with_more(counts: [Int], place: Int, count: Int) -> [Int] {
  require 0 <= place < counts.size

  counts.with_item_at(place, counts[place] + count)
}

pub proof fn adding_packs(lines: [Line], counts: [Int], place: Int, count: Int) {
  require counts.size == lines.size, 0 <= place < lines.size

  more = with_more(counts, place, count)

  claim total_of(lines, more) == total_of(lines, counts) + count * lines[place].size
  claim cost_of(lines, more) == cost_of(lines, counts) + count * lines[place].price
  claim more.sum() == counts.sum() + count

  places = range_list(0, lines.size)
  sum_differs_at(places, place, at => more[at] * lines[at].size, at => counts[at] * lines[at].size)
}

pub proof fn adding_keeps_rank(lines: [Line], a: [Int], b: [Int], place: Int, count: Int) {
  require a.size == lines.size, b.size == lines.size, 0 <= place < lines.size
  claim is_better(lines, a, with_more(b, place, count))
    == is_better(lines, with_more(a, place, -count), b)

  adding_packs(lines, a, place, -count)
  adding_packs(lines, b, place, count)
}

pub proof fn sums_are_not_negative(lines: [Line], counts: [Int]) {
  require are_valid(lines), is_in_stock(lines, counts)
  claim total_of(lines, counts) >= 0 and cost_of(lines, counts) >= 0
}

pub proof fn no_packs_make_zero(lines: [Line], counts: [Int]) {
  require counts.size == lines.size, every count in counts { count == 0 }
  claim total_of(lines, counts) == 0 and cost_of(lines, counts) == 0 and counts.sum() == 0
}

// The packing that takes this count from one line, and nothing from the others.
pub spec fn from_one_line(lines: [Line], place: Int, count: Int) -> Rival {
  require are_valid(lines), 0 <= place < lines.size, lines[place].size > 0
  require 0 <= count <= (lines[place].stock else count)
  claim makes(lines, result.counts, count * lines[place].size)
  claim cost_of(lines, result.counts) == count * lines[place].price

  empty = lines.map(_ => 0)
  proof no_packs_make_zero(lines, empty)
  proof adding_packs(lines, empty, place, count)
  Rival { counts: with_more(empty, place, count) }
}

pub proof fn packing_fills(lines: [Line], rival: Rival, total: Int) {
  require makes(lines, rival.counts, total)
  claim stock_fills(lines, total)
}

pub proof fn total_is_in_units(lines: [Line], counts: [Int], factor: Int) {
  require is_in_stock(lines, counts), factor > 0
  require every line in lines {
    if line.is_usable() { line.size % factor == 0 }
  }

  claim total_of(lines, counts) % factor == 0

  sum_scaled(
    range_list(0, lines.size),
    factor,
    at => counts[at] * (lines[at].size / factor),
    at => counts[at] * lines[at].size,
  )
}

// Returns the place of some line that a packing uses.
pub spec fn some_place(counts: [Int]) -> Int {
  require any count in counts { count > 0 }
  claim 0 <= result < counts.size and counts[result] > 0

  counts.find_where(count => count > 0) else 0
}

// Takes packs away until a packing is less than the largest size over the order.
pub spec fn trimmed(lines: [Line], counts: [Int], order: Int, largest: Int) -> [Int] {
  opaque

  require are_valid(lines), is_in_stock(lines, counts), 0 < order <= total_of(lines, counts)
  require every line in lines {
    if line.is_usable() { line.size <= largest }
  }

  decreases total_of(lines, counts)
  claim qualifies(lines, result, order, min(total_of(lines, counts), order + largest - 1))
  claim cost_of(lines, result) <= cost_of(lines, counts)
  claim result == counts or total_of(lines, result) < total_of(lines, counts)

  if total_of(lines, counts) < order + largest { return counts }
  proof if every count in counts { count == 0 } { no_packs_make_zero(lines, counts) }
  place = some_place(counts)
  proof adding_packs(lines, counts, place, -1)
  trimmed(lines, with_more(counts, place, -1), order, largest)
}

pub proof fn better_is_transitive(lines: [Line], a: [Int], b: [Int], c: [Int]) {
  require a.size == lines.size, b.size == lines.size, c.size == lines.size
  require is_better(lines, a, b), is_better(lines, b, c)
  claim is_better(lines, a, c)
}

pub proof fn count_is_within_total(lines: [Line], counts: [Int], place: Int) {
  require are_valid(lines), is_in_stock(lines, counts), 0 <= place < lines.size
  claim counts[place] <= total_of(lines, counts)

  adding_packs(lines, counts, place, -counts[place])
}

pub proof fn no_packs_are_best(lines: [Line], counts: [Int], most: Int) {
  require are_valid(lines),
    counts.size == lines.size,
    every count in counts { count == 0 },
    most >= 0
  claim is_best(lines, counts, 0, most) and cost_of(lines, counts) == 0

  no_packs_make_zero(lines, counts)
  prove every rival: Rival {
    if is_in_stock(lines, rival.counts) { not is_better(lines, rival.counts, counts) }
  }
}
