// Spots sets that don't fit in an Int without making their table, which might take all the memory
// there is. It can't spot them all.

part proofs/vast_sizes

import ./proofs/terms/fillable { can_fill, first_part, shares_factor, some_pack }
import ./proofs/terms/set_needs {
  are_sizes, first_fits, first_with_remainder, fits, shared_factor, smallest_pack,
}

// Whether a set is sure not to fit once some larger sizes are added. Its own sizes are multiples of
// `coarse`, so it's up to the larger ones to reach each remainder of that.
pub fn plainly_cannot_fit(
  larger_sizes: [Int],
  coarse: Int,
  factor: Int,
  own_sizes: ProofOnly<List<Int>>,
) -> Bool {
  proved require 0 < factor <= coarse, coarse % factor == 0
  proved require every size in larger_sizes { size > 0 and size % factor == 0 }
  proved require factor == shared_factor(own_sizes + larger_sizes)
  proved require if fits(own_sizes + larger_sizes) { is_pooled(own_sizes, larger_sizes, coarse) }
  claim if result { not fits(own_sizes + larger_sizes) }

  first = larger_sizes.first_where(size => size % coarse != 0) else return false
  proof if fits(own_sizes + larger_sizes) {
    enough_mixes(own_sizes, larger_sizes, coarse)
    each_stride_is_undone(own_sizes, larger_sizes, coarse, factor)
    each_stride_is_undone(own_sizes, larger_sizes, coarse, first)  // The same goes for both.
  }

  // Strides of the factor suit sizes that are close together. Strides of the first size suit those
  // that rise in equal steps, or that are sums of it and the smallest.
  has_too_few_mixes(larger_sizes, coarse / factor)
    or falls_short(larger_sizes, coarse, stride: factor)
    or falls_short(larger_sizes, coarse, stride: first)
}

// Each remainder's total is a different mix of the larger packs, so that many have to fit in an
// Int.
fn has_too_few_mixes(larger_sizes: [Int], remainders: Int) -> Bool {
  proved require every size in larger_sizes { size > 0 }
  claim if result { mix_count(larger_sizes) < remainders }

  var mixes: i128 = 1
  for size in larger_sizes {
    if mixes >= remainders { return false }
    mixes *= i128(Int.max_value() / size) + 1
  }

  mixes < remainders
}

// Going round the remainders in equal strides, the last to be reached is one stride short of the
// modulus. Each pack moves a total on by some strides. If even the pack that moves it most for its
// size can't get there within an Int, no mix of packs can.
fn falls_short(sizes: [Int], modulus: Int, stride: Int) -> Bool {
  proved require modulus > 0, stride > 0, every size in sizes { size > 0 }
  claim if result { not undoes_stride(sizes, modulus, stride) }

  // Multiplying a total by this gives a remainder that says how far round it is.
  multiplier = i128(inverse(stride, modulus))
  furthest = multiplier * (modulus - stride % modulus) % modulus
  is_short = sizes.all(size => multiplier * size % modulus * Int.max_value() < furthest * size)

  proof if is_short { short_packs_fall_short(sizes, modulus, stride, multiplier) }
  is_short
}

// Returns what to multiply a number by, so that its remainder is their greatest common factor. This
// is the extended form of Euclid's algorithm. A wrong answer could only let a refusal be missed.
fn inverse(number: Int, modulus: Int) -> Int {
  proved require number > 0, modulus > 0
  claim 0 <= result < modulus

  var high = modulus, low = number, for_high: i128 = 0, for_low: i128 = 1 % modulus
  while low > 0 {
    decreases low

    (for_high, for_low) = (for_low, (for_high + (modulus - for_low) * (high / low)) % modulus)
    (high, low) = (low, high % low)
  }

  Int(for_high)
}
