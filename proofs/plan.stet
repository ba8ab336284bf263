// Why a plan has the best packing of each total.
part of plan

// Each stage has a count for every total, which takes no more than that total.
spec fn is_traceable(stages: [Stage], line_count: Int, end: Int) -> Bool {
  line_count >= 0 and every stage in stages {
    0 <= stage.place < line_count
      and stage.size > 0
      and stage.counts.size == end
      and every total, count in stage.counts { 0 <= count <= count * stage.size <= total }
  }
}

// The packing that some stages choose for a total.
spec fn traced(stages: [Stage], line_count: Int, end: Int, total: Int) -> [Int] {
  require is_traceable(stages, line_count, end), 0 <= total < end
  decreases stages.size
  claim result.size == line_count

  stage = stages.last() else return range_list(0, line_count).map(_ => 0)
  count = stage.counts[total]
  rest = traced(stages[..stages.size - 1], line_count, end, total - count * stage.size)
  with_more(rest, stage.place, count)
}

// A packing makes this total from just the lines at these places.
spec fn is_candidate(lines: [Line], places: [Int], total: Int, counts: [Int]) -> Bool {
  makes(lines, counts, total) and every place, count in counts { count == 0 or places.has(place) }
}

spec fn is_scored(lines: [Line], counts: [Int], score: Score) -> Bool {
  counts.size == lines.size and score.cost == cost_of(lines, counts) and score.packs == counts.sum()
}

// These are the best candidate and its score, or else there's no candidate.
spec fn is_entry(lines: [Line], places: [Int], total: Int, score: Score, counts: [Int]) -> Bool {
  opaque

  (not score.is_filled()
      or (is_candidate(lines, places, total, counts) and is_scored(lines, counts, score)))
    and every rival: Rival {
      if is_candidate(lines, places, total, rival.counts) {
        score.is_filled() and not is_better(lines, rival.counts, counts)
      }
    }
}

proof fn entry_meets_rival(
  lines: [Line],
  places: [Int],
  total: Int,
  score: Score,
  counts: [Int],
  rival: Rival,
) {
  require is_entry(lines, places, total, score, counts)
  claim if score.is_filled() {
    is_candidate(lines, places, total, counts) and is_scored(lines, counts, score)
  }

  claim if is_candidate(lines, places, total, rival.counts) {
    score.is_filled() and not is_better(lines, rival.counts, counts)
  }
}

// The scores and stages have the best packings from the lines at these places.
spec fn is_planned(
  lines: [Line],
  factor: Int,
  places: [Int],
  scores: [Score],
  stages: [Stage],
) -> Bool {
  is_traceable(stages, lines.size, scores.size) and every total, score in scores {
    is_entry(lines, places, total * factor, score, traced(stages, lines.size, scores.size, total))
  }
}

proof fn blank_is_planned(lines: [Line], factor: Int, scores: [Score]) {
  require are_valid(lines), factor > 0
  require every total, score in scores {
    score.packs == 0 and score.cost == if total == 0 { 0 } else { unfilled }
  }

  claim is_planned(lines, factor, [], scores, [])

  prove every total, score in scores {
    is_entry(lines, [], total * factor, score, traced([], lines.size, scores.size, total))
  } by {
    empty = traced([], lines.size, scores.size, total)
    prove every rival: Rival {
      if is_candidate(lines, [], total * factor, rival.counts) {
        score.is_filled() and not is_better(lines, rival.counts, empty)
      }
    } by {
      no_packs_make_zero(lines, rival.counts)
    }
  }
}

// The supply is the line at this place, which wins ties with all those that have been added.
spec fn is_next(
  lines: [Line],
  factor: Int,
  places: [Int],
  place: Int,
  supply: Supply,
  end: Int,
) -> Bool {
  are_valid(lines)
    and factor > 0
    and end <= Int.max_value()
    and 0 <= place < lines.size
    and (every added in places {
      0 <= added < lines.size and comes_before(lines, place, added)
    })
    and supply.size * factor == lines[place].size
    and supply.price == lines[place].price
    and supply.stock == (lines[place].stock else end)
}

// Without its packs from the new line, a rival is a candidate for a smaller total. So it's no
// better than that total's offer, which doesn't beat the one that was chosen.
proof fn choice_is_entry(
  lines: [Line],
  factor: Int,
  places: [Int],
  scores: [Score],
  stages: [Stage],
  place: Int,
  supply: Supply,
  total: Int,
  count: Int,
  score: Score,
) {
  require is_planned(lines, factor, places, scores, stages), are_in_range(scores)
  require is_next(lines, factor, places, place, supply, scores.size)
  require is_chosen(scores, supply, total, count, score)

  rest = total - count * supply.size
  base = traced(stages, lines.size, scores.size, rest)
  chosen = with_more(base, place, count)

  claim is_entry(lines, places + [place], total * factor, score, chosen)

  prove if score.is_filled() {
    is_candidate(lines, places + [place], total * factor, chosen)
      and is_scored(lines, chosen, score)
  } by {
    entry_meets_rival(lines, places, rest * factor, scores[rest], base, Rival { counts: base })
    prove base[place] == 0
    adding_packs(lines, base, place, count)
  }

  prove every rival: Rival {
    if is_candidate(lines, places + [place], total * factor, rival.counts) {
      score.is_filled() and not is_better(lines, rival.counts, chosen)
    }
  } by {
    taken = rival.counts[place]
    fewer = with_more(rival.counts, place, -taken)
    smaller = total - taken * supply.size
    adding_packs(lines, rival.counts, place, -taken)
    prove is_candidate(lines, places, smaller * factor, fewer)
    sums_are_not_negative(lines, fewer)
    best = traced(stages, lines.size, scores.size, smaller)
    entry_meets_rival(lines, places, smaller * factor, scores[smaller], best, Rival {
      counts: fewer,
    })

    prove not beats(offer(scores, supply, total, taken), offer(scores, supply, total, count))
    prove score.is_filled()
    if taken == count {
      adding_keeps_rank(lines, rival.counts, base, place, count)
    } else if taken < count {
      prove not wins_tie(lines, rival.counts, chosen)
    }
  }
}

proof fn stage_is_planned(
  lines: [Line],
  factor: Int,
  places: [Int],
  scores: [Score],
  stages: [Stage],
  stage: Stage,
  supply: Supply,
  improved: [Score],
) {
  require is_planned(lines, factor, places, scores, stages), are_in_range(scores)
  require is_next(lines, factor, places, stage.place, supply, scores.size)
  require stage.size == supply.size, stage.counts.size == scores.size, improved.size == scores.size
  require every total, score in improved {
    is_chosen(scores, supply, total, stage.counts[total], score)
  }

  claim is_planned(lines, factor, places + [stage.place], improved, stages + [stage])

  prove every total, score in improved {
    is_entry(
      lines,
      places + [stage.place],
      total * factor,
      score,
      traced(stages + [stage], lines.size, scores.size, total),
    )
  } by {
    choice_is_entry(
      lines,
      factor,
      places,
      scores,
      stages,
      stage.place,
      supply,
      total,
      stage.counts[total],
      score,
    )
  }
}

// Once every usable line has been added, every packing that's in stock is a candidate.
proof fn whole_plan_is_for(plan: Plan, lines: [Line], factor: Int, places: [Int]) {
  require are_valid(lines), plan.line_count == lines.size
  require is_planned(lines, factor, places, plan.scores, plan.stages)
  require every place, line in lines {
    if line.is_usable() { places.has(place) }
  }

  claim plan.is_for(lines, factor)
}
