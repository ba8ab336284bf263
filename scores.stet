// Keeps the score of the best packing for each total, and improves those scores by one more line.
// That takes the same time whatever the line's stock.

part proofs/scores

// What a packing costs, and how many packs it has. A dearer packing's cost may not fit in an Int.
pub data Score { cost: i128, packs: Int }

// The cost of a total that no packs fill. It's above every real cost, and leaves room to add one,
// so such a total needs no special case.
pub const unfilled: i128 = 1 << 126

pub fn Score.is_filled(self) -> Bool { @cost < unfilled }

fn Score.is_below(self, other: Score) -> Bool {
  @cost < other.cost or (@cost == other.cost and @packs < other.packs)
}

// A usable line, with its size in the same units as the totals.
pub data Supply { size: Int, price: Int, stock: Int } where size > 0 and price >= 0 and stock > 0

// No total has more packs than units, or costs more than they could, so the sums can't overflow.
pub spec fn is_in_range(score: Score, total: Int) -> Bool {
  0 <= score.packs <= total
    and 0 <= score.cost - (if score.is_filled() { 0 } else { unfilled }) <= total * Int.max_value()
}

pub spec fn are_in_range(scores: [Score]) -> Bool {
  every total, score in scores { is_in_range(score, total) }
}

pub spec fn can_take(supply: Supply, total: Int, count: Int) -> Bool {
  0 <= count <= supply.stock and 0 <= count * supply.size <= total
}

// A total's score if it takes some packs from a new line, and the best packing of the rest.
pub spec data Offer { cost: Int, packs: Int, count: Int }

pub spec fn offer(scores: [Score], supply: Supply, total: Int, count: Int) -> Offer {
  require total < scores.size, can_take(supply, total, count)

  rest = scores[total - count * supply.size]
  Offer { cost: rest.cost + count * supply.price, packs: rest.packs + count, count }
}

pub spec fn beats(a: Offer, b: Offer) -> Bool {
  if a.cost != b.cost {
    a.cost < b.cost
  } else if a.packs != b.packs {
    a.packs < b.packs
  } else {
    a.count > b.count
  }
}

pub spec fn is_best_count(scores: [Score], supply: Supply, total: Int, count: Int) -> Bool {
  total < scores.size and can_take(supply, total, count) and every other in 0..supply.stock + 1 {
    if can_take(supply, total, other) {
      not beats(offer(scores, supply, total, other), offer(scores, supply, total, count))
    }
  }
}

// This is a total's best count from a new line, and the score that it gives.
pub spec fn is_chosen(
  scores: [Score],
  supply: Supply,
  total: Int,
  count: Int,
  score: Score,
) -> Bool {
  is_best_count(scores, supply, total, count)
    and score.cost == offer(scores, supply, total, count).cost
    and score.packs == offer(scores, supply, total, count).packs
}

// Returns the scores of the first totals when there are no lines, so that only 0 is filled.
pub fn blank_scores(count: Int) -> List<Score> {
  proved require count >= 0

  List.filled_by(count, total => Score { cost: if total == 0 { 0 } else { unfilled }, packs: 0 })
}

// Lets each total have packs from one more line, and returns how many each takes. Where several
// counts score the same, it takes the most.
pub fn add_line(edit scores: [Score], supply: Supply) -> List<Int> {
  proved require are_in_range(scores)
  claim are_in_range(scores) and result.size == scores.size
  claim every total, score in scores { is_chosen(old scores, supply, total, result[total], score) }

  var counts = List.filled(scores.size, 0)
  for remainder in 0..min(supply.size, scores.size) {
    invariant every total, count in counts {
      if total % supply.size < remainder { is_best_count(scores, supply, total, count) }
    }

    Ladder { scores, supply, remainder }.choose_counts(edit counts)
  }

  // A total builds on a smaller one's old score, so the largest go first.
  for total in reverse 0..scores.size {
    count = counts[total]
    rest = scores[total - count * supply.size]
    scores[total] = Score {
      cost: rest.cost + i128(count) * supply.price,
      packs: rest.packs + count,
    }
  }

  counts
}

// The totals that leave one remainder of a line's size. Each pack climbs one rung.
type Ladder { scores: [Score], supply: Supply, remainder: Int }
  claim are_in_range(@scores) and 0 <= @remainder < min(@supply.size, @scores.size)

fn Ladder.rung_count(self) -> Int { (@scores.size - @remainder).ceil_div(@supply.size) }

fn Ladder.total(self, rung: Int) -> Int {
  proved require 0 <= rung < @rung_count()
  claim rung <= result < @scores.size
  claim result % @supply.size == @remainder and result / @supply.size == rung

  @remainder + rung * @supply.size
}

// A rung's score, less that of the packs that would climb to it from the bottom. Of two rungs, the
// one with the lower handicap is the better start for a climb, however high that goes.
fn Ladder.handicap(self, rung: Int) -> Score {
  proved require 0 <= rung < @rung_count()

  score = @scores[@total(rung)]
  Score { cost: score.cost - i128(rung) * @supply.price, packs: score.packs - rung }
}

// Finds the best start for a climb to each rung, among those that the stock can climb from. This is
// the usual sliding-window minimum.
fn Ladder.choose_counts(self, edit counts: [Int]) {
  proved require counts.size == @scores.size
  claim every total, count in counts {
    if total % @supply.size == @remainder {
      is_best_count(@scores, @supply, total, count)
    } else {
      count == (old counts)[total]
    }
  }

  spec handicaps = @handicaps()

  // The rungs within reach that no higher one has beaten, lowest first. So the first is the best.
  var starts = Deque<Int>()
  for rung in 0..@rung_count() {
    // The queue covers just the rungs that were within reach of the one before this.
    invariant is_queue(handicaps, starts.items(), max(rung - 1 - @supply.stock, 0))
    invariant queue_end(starts.items(), max(rung - 1 - @supply.stock, 0)) == rung
    invariant every total, count in counts {
      if total % @supply.size == @remainder and total / @supply.size < rung {
        is_best_count(@scores, @supply, total, count)
      } else {
        count == (old counts)[total]
      }
    }

    spec lowest = max(rung - 1 - @supply.stock, 0)
    while starts.last() is some(last) and @handicap(rung).is_below(@handicap(last)) {
      invariant is_queue(handicaps, starts.items(), lowest)
      invariant lowest <= queue_end(starts.items(), lowest) <= rung
      invariant every beaten in queue_end(starts.items(), lowest)..rung {
        handicaps[rung].is_below(handicaps[beaten])
      }

      decreases starts.items().size

      starts.pop_back()
    }

    starts.push_back(rung)
    prove is_queue(handicaps, starts.items(), lowest)
    if rung - starts[0] > @supply.stock { starts.pop_front() }
    proof first_is_lowest(handicaps, starts.items(), max(rung - @supply.stock, 0))
    proof lowest_is_best(self, rung, starts[0])
    counts[@total(rung)] = rung - starts[0]
  }
}
