// Finds the best packing for each of a shelf's first totals, by adding one line at a time.

import ./line { Line }
import ./scores { Score, Supply, add_line, blank_scores }

// How many packs each total takes from one line, if the rest come from the lines added before it.
type Stage { place: Int, size: Int, counts: List<Int> }

// Its totals and sizes are in units of a factor that the usable sizes share.
pub type Plan { pub readonly scores: List<Score>, stages: List<Stage> }

// Plans every total below `end`.
pub fn Plan.of(lines: [Line], factor: Int, end: Int) -> Plan {
  var scores = blank_scores(end), stages = List<Stage>()

  // A line wins any tie with those before it, so the one that should win every tie is added last.
  for place in last_listed_first(lines) {
    line = lines[place]
    supply = Supply { size: line.size / factor, price: line.price, stock: line.stock else end }
    stages.push(Stage { place, size: supply.size, counts: add_line(edit scores, supply) })
  }

  Plan { scores, stages }
}

// Returns the usable lines' places, smallest size first, and the later first among equal sizes.
fn last_listed_first(lines: [Line]) -> List<Int> {
  var places = List<Int>()
  for place, line in reverse lines {
    if line.is_usable() { places.push(place) }
  }

  places.sort_by_int(place => lines[place].size)
  places
}

// Returns how many packs a filled total takes from each line of the shelf.
pub fn Plan.counts(self, line_count: Int, total: Int) -> List<Int> {
  var counts = List.filled(line_count, 0), rest = total
  for stage in reverse @stages {
    counts[stage.place] = stage.counts[rest]
    rest -= stage.counts[rest] * stage.size
  }

  counts
}
