// The units that a shelf's totals are counted in.

part proofs/units

import ./line { Line }
import ./proofs/terms/order_needs { usable_sizes }
import ./proofs/terms/packings { are_valid }
import ./proofs/terms/set_needs { gcd_is_std_gcd, shared_factor, shared_factor_divides }

pub data Units {
  // The greatest factor that the usable sizes share.
  factor: Int,
  // The largest usable size, in units of that factor.
  largest: Int,
} where factor > 0 and largest > 0

pub spec fn Units.are_for(self, lines: [Line]) -> Bool {
  every line in lines {
    if line.is_usable() { line.size % @factor == 0 and line.size <= @largest * @factor }
  }
}

pub fn Units.of(lines: [Line]) -> Units {
  proved require are_valid(lines), any line in lines { line.is_usable() }
  claim result.are_for(lines) and result.factor == shared_factor(usable_sizes(lines))
  claim result.largest == (usable_sizes(lines).max() else 0) / result.factor
  claim never allocates

  var factor = 0, largest = 0
  for at, line in lines {
    invariant factor >= 0 and largest >= 0 and (factor == 0) == (largest == 0)
    invariant largest == 0 or any seen in lines[..at] { seen.is_usable() and seen.size == largest }

    proof one_more_line(lines, at, factor)
    if line.is_usable() {
      (factor, largest) = (factor.gcd(line.size), max(largest, line.size))
    }
  }

  proof usable_sizes_are_in_units(lines, factor, largest)
  Units { factor, largest: largest / factor }
}
