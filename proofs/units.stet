// The lemmas that units.stet's claims need.
part of units

proof fn one_more_line(lines: [Line], at: Int, factor: Int) {
  require 0 <= at < lines.size, lines[at].size >= 0
  require factor == shared_factor(usable_sizes(lines[..at])), factor <= Int.max_value()
  claim shared_factor(usable_sizes(lines[..at + 1]))
    == if lines[at].is_usable() { factor.gcd(lines[at].size) } else { factor }

  (fewer, more) = (usable_sizes(lines[..at]), usable_sizes(lines[..at + 1]))
  if lines[at].is_usable() {
    prove more == fewer + [lines[at].size]
    prove more[..more.size - 1] == fewer
    if factor > 0 { gcd_is_std_gcd(factor, lines[at].size) }
  } else {
    prove more == fewer
  }
}

proof fn usable_sizes_are_in_units(lines: [Line], factor: Int, largest: Int) {
  require are_valid(lines), factor > 0, factor == shared_factor(usable_sizes(lines))
  require any line in lines { line.is_usable() and line.size == largest }
  require every line in lines { not line.is_usable() or line.size <= largest }
  claim every line in lines { not line.is_usable() or line.size % factor == 0 }
  claim (usable_sizes(lines).max() else 0) == largest and largest / factor * factor == largest

  shared_factor_divides(usable_sizes(lines))
}
