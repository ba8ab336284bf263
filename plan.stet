// Finds the best packing for each of a shelf's first totals, by adding one line at a time.

part proofs/plan

import ./line { Line }
import ./scores {
  Score, Supply, add_line, are_in_range, beats, blank_scores, is_chosen, offer, unfilled,
}
import ./proofs/terms/packings {
  Rival, adding_keeps_rank, adding_packs, are_valid, comes_before, cost_of, is_better, makes,
  no_packs_make_zero, sums_are_not_negative, wins_tie, with_more,
}

// How many packs each total takes from one line, if the rest come from the lines added before it.
type Stage { place: Int, size: Int, counts: List<Int> }

// Its totals and sizes are in units of a factor that the usable sizes share.
pub type Plan { pub readonly scores: List<Score>, stages: List<Stage>, line_count: Int }
  claim is_traceable(@stages, @line_count, @scores.size)

pub spec fn Plan.packing(self, total: Int) -> [Int] {
  require 0 <= total < @scores.size

  traced(@stages, @line_count, @scores.size, total)
}

// The score says whether the stock fills a total. If so, this is its best packing, at that cost.
pub spec fn is_best_of_total(lines: [Line], total: Int, score: Score, counts: [Int]) -> Bool {
  (not score.is_filled() or (makes(lines, counts, total) and score.cost == cost_of(lines, counts)))
    and every rival: Rival {
      if makes(lines, rival.counts, total) {
        score.is_filled() and not is_better(lines, rival.counts, counts)
      }
    }
}

pub spec fn Plan.is_for(self, lines: [Line], factor: Int) -> Bool {
  every total, score in @scores {
    is_best_of_total(lines, total * factor, score, @packing(total))
  }
}

// Plans every total below `end`.
pub fn Plan.of(lines: [Line], factor: Int, end: Int) -> Plan {
  proved require are_valid(lines), factor > 0, end > 0
  proved require every line in lines {
    if line.is_usable() { line.size % factor == 0 }
  }

  claim result.scores.size == end and result.is_for(lines, factor)

  var scores = blank_scores(end), stages = List<Stage>()
  proof blank_is_planned(lines, factor, scores)

  // A line wins any tie with those before it, so the one that should win every tie is added last.
  places = last_listed_first(lines)
  for at, place in places {
    // Each total has its best packing from the lines that have been added so far.
    invariant is_planned(lines, factor, places[..at], scores, stages)

    line = lines[place]
    supply = Supply { size: line.size / factor, price: line.price, stock: line.stock else end }
    spec before = scores
    stage = Stage { place, size: supply.size, counts: add_line(edit scores, supply) }
    proof stage_is_planned(lines, factor, places[..at], before, stages, stage, supply, scores)
    stages.push(stage)
  }

  plan = Plan { scores, stages, line_count: lines.size }
  proof whole_plan_is_for(plan, lines, factor, places)
  plan
}

// Returns the usable lines' places, smallest size first, and the later first among equal sizes.
fn last_listed_first(lines: [Line]) -> List<Int> {
  claim every place in result { 0 <= place < lines.size and lines[place].is_usable() }
  claim every place, line in lines {
    if line.is_usable() { result.has(place) }
  }

  claim every j in 0..result.size {
    every i in 0..j { comes_before(lines, result[j], result[i]) }
  }

  var places = List<Int>()
  for place, line in reverse lines {
    invariant every j in 0..places.size {
      every i in 0..j { places[j] < places[i] }
    }

    if line.is_usable() { places.push(place) }
  }

  places.sort_by_int(place => lines[place].size)
  places
}

// Returns how many packs a filled total takes from each line of the shelf.
pub fn Plan.counts(self, total: Int) -> List<Int> {
  proved require 0 <= total < @scores.size
  claim result == @packing(total)

  var counts = List.filled(@line_count, 0), rest = total
  for at, stage in reverse @stages {
    invariant 0 <= rest <= total and counts.size == @line_count
    invariant every count in counts { 0 <= count <= total - rest }
    invariant every place, count in counts {
      count + traced(@stages[..at], @line_count, @scores.size, rest)[place]
        == @packing(total)[place]
    }

    prove @stages[..at + 1][..at] == @stages[..at]
    counts[stage.place] += stage.counts[rest]
    rest -= stage.counts[rest] * stage.size
  }

  counts
}
