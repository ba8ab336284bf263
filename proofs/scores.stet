// Why the sliding window finds each total's best count.
part of scores

spec fn Ladder.handicaps(self) -> List<Score> {
  opaque

  claim result.size == @rung_count()
  claim every rung, handicap in result { handicap == @handicap(rung) }

  range_list(0, @rung_count())
    .map(rung => @handicap(if 0 <= rung < @rung_count() { rung } else { 0 }))
}

// The rung after the last that a queue covers.
spec fn queue_end(starts: [Int], lowest: Int) -> Int {
  if starts.is_empty() { lowest } else { starts[starts.size - 1] + 1 }
}

// Each start beats the rungs that were dropped just below it, but doesn't beat the start before it.
spec fn is_queue(handicaps: [Score], starts: [Int], lowest: Int) -> Bool {
  lowest >= 0
    and (every start in starts { lowest <= start < handicaps.size })
    and (every j in 0..starts.size {
      every i in 0..j {
        starts[i] < starts[j] and not handicaps[starts[j]].is_below(handicaps[starts[i]])
      }
    })
    and every at, start in starts {
      every dropped in (if at == 0 { lowest } else { starts[at - 1] + 1 })..start {
        handicaps[start].is_below(handicaps[dropped])
      }
    }
}

spec fn is_first_lowest(handicaps: [Score], low: Int, end: Int, start: Int) -> Bool {
  0 <= low <= start < end <= handicaps.size and every other in low..end {
    if other < start {
      handicaps[start].is_below(handicaps[other])
    } else {
      not handicaps[other].is_below(handicaps[start])
    }
  }
}

proof fn first_is_lowest(handicaps: [Score], starts: [Int], lowest: Int) {
  require is_queue(handicaps, starts, lowest), starts.size > 0
  decreases starts.size
  claim is_first_lowest(handicaps, lowest, queue_end(starts, lowest), starts[0])

  if starts.size > 1 {
    first_is_lowest(handicaps, starts[..starts.size - 1], lowest)
  }
}

proof fn lowest_is_best(ladder: Ladder, rung: Int, start: Int) {
  require 0 <= rung < ladder.rung_count()
  require is_first_lowest(ladder.handicaps(), max(rung - ladder.supply.stock, 0), rung + 1, start)
  claim is_best_count(ladder.scores, ladder.supply, ladder.total(rung), rung - start)

  (scores, supply, total) = (ladder.scores, ladder.supply, ladder.total(rung))
  prove every other in 0..supply.stock + 1 {
    if can_take(supply, total, other) {
      not beats(offer(scores, supply, total, other), offer(scores, supply, total, rung - start))
    }
  } by {
    prove total - other * supply.size == ladder.total(rung - other)
  }
}
