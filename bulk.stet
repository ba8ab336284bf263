// Keeps vast orders cheap when every usable line is unlimited. Nearly all of such an order is sure
// to come from the line that's the best value, so only the rest needs a search.
//
// Say that its size is n units. Among any n packs from other lines, some add up to a multiple of n,
// and trading those for its packs gives a better packing. So the best has fewer than n other packs.

import ./line { Line }
import ./search { Found, Nearest }
import ./units { Units }

pub fn is_unlimited(lines: [Line]) -> Bool {
  lines.all(line => line.stock is none or not line.is_usable())
}

// Finds the best packing whose total is from a positive order to `most`.
pub fn find(lines: [Line], units: Units, order: Int, most: Int) -> Found {
  place = best_value(lines)
  size = lines[place].size
  sure_count = max(order.ceil_div(size) - units.largest, 0)
  set_aside = sure_count * size
  match search.find(lines, units, order - set_aside, most - set_aside) {
    :best(rest) => {
      var counts = rest
      counts[place] += sure_count
      :best(counts)
    }
    :nearest(rest) =>
      :nearest(Nearest { below: rest.below + set_aside, above: rest.above?.checked_add(set_aside) })
  }
}

// Returns the place of the first usable line that no other is better value than.
fn best_value(lines: [Line]) -> Int {
  var best = 0
  for place, line in lines {
    if line.is_usable() and (not lines[best].is_usable() or is_better_value(line, lines[best])) {
      best = place
    }
  }

  best
}

// Whether one line costs less for its size than another, or else takes fewer packs.
fn is_better_value(a: Line, b: Line) -> Bool {
  (for_a, for_b) = (i128(a.price) * b.size, i128(b.price) * a.size)
  for_a < for_b or (for_a == for_b and a.size > b.size)
}
