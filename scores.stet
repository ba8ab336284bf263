// Keeps the score of the best packing for each total, and improves those scores by one more line.
// That takes the same time whatever the line's stock.

// What a packing costs, and how many packs it has. A dearer packing's cost may not fit in an Int.
pub data Score { cost: i128, packs: Int }

// The cost of a total that no packs fill. It's above every real cost, and leaves room to add one,
// so such a total needs no special case.
pub const unfilled: i128 = 1 << 126

pub fn Score.is_filled(self) -> Bool { @cost < unfilled }

fn Score.is_below(self, other: Score) -> Bool {
  @cost < other.cost or (@cost == other.cost and @packs < other.packs)
}

// A usable line, with its size in the same units as the totals.
pub data Supply { size: Int, price: Int, stock: Int } where size > 0 and price >= 0 and stock > 0

// Returns the scores of the first totals when there are no lines, so that only 0 is filled.
pub fn blank_scores(count: Int) -> List<Score> {
  List.filled_by(count, total => Score { cost: if total == 0 { 0 } else { unfilled }, packs: 0 })
}

// Lets each total have packs from one more line, and returns how many each takes. Where several
// counts score the same, it takes the most.
pub fn add_line(edit scores: [Score], supply: Supply) -> List<Int> {
  var counts = List.filled(scores.size, 0)
  for remainder in 0..min(supply.size, scores.size) {
    Ladder { scores, supply, remainder }.choose_counts(edit counts)
  }

  // A total builds on a smaller one's old score, so the largest go first.
  for total in reverse 0..scores.size {
    count = counts[total]
    rest = scores[total - count * supply.size]
    scores[total] = Score {
      cost: rest.cost + i128(count) * supply.price,
      packs: rest.packs + count,
    }
  }

  counts
}

// The totals that leave one remainder of a line's size. Each pack climbs one rung.
type Ladder { scores: [Score], supply: Supply, remainder: Int }

fn Ladder.rung_count(self) -> Int { (@scores.size - @remainder).ceil_div(@supply.size) }

fn Ladder.total(self, rung: Int) -> Int { @remainder + rung * @supply.size }

// A rung's score, less that of the packs that would climb to it from the bottom. Of two rungs, the
// one with the lower handicap is the better start for a climb, however high that goes.
fn Ladder.handicap(self, rung: Int) -> Score {
  score = @scores[@total(rung)]
  Score { cost: score.cost - i128(rung) * @supply.price, packs: score.packs - rung }
}

// Finds the best start for a climb to each rung, among those that the stock can climb from. This is
// the usual sliding-window minimum.
fn Ladder.choose_counts(self, edit counts: [Int]) {
  // The rungs within reach that no higher one has beaten, lowest first. So the first is the best.
  var starts = Deque<Int>()
  for rung in 0..@rung_count() {
    while starts.last() is some(last) and @handicap(rung).is_below(@handicap(last)) {
      starts.pop_back()
    }

    starts.push_back(rung)
    if rung - starts[0] > @supply.stock { starts.pop_front() }
    counts[@total(rung)] = rung - starts[0]
  }
}
