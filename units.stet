// The units that a shelf's totals are counted in.

import ./line { Line }

pub data Units {
  // The greatest factor that the usable sizes share.
  factor: Int,
  // The largest usable size, in units of that factor.
  largest: Int,
} where factor > 0 and largest > 0

pub spec fn Units.are_for(self, lines: [Line]) -> Bool {
  every line in lines {
    if line.is_usable() { line.size % @factor == 0 and line.size <= @largest * @factor }
  }
}

// Some line has to be usable.
pub fn Units.of(lines: [Line]) -> Units {
  var factor = 0, largest = 0
  for line in lines {
    if line.is_usable() {
      (factor, largest) = (factor.gcd(line.size), max(largest, line.size))
    }
  }

  Units { factor, largest: largest / factor }
}
