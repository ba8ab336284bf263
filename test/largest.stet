// Makes a set of as many remainders as the default allows with each call, as an importer would.
import totals { FiniteGaps, Totals, default_limit }

fn main() {
  size = default_limit
  set = Totals.of([size, size + 1])

  // These are Sylvester's formulas.
  gaps = FiniteGaps { largest: size * size - size - 1, count: (size - 1) * size / 2 }
  if set.gaps() != :finite(gaps) { panic("`of` gave the wrong gaps") }

  redundant = totals.redundant_sizes([size, size + 1, 2 * size + 1])
  if redundant != [2 * size + 1] { panic("`redundant_sizes` gave the wrong sizes") }

  sum = Totals.of([size]).plus(Totals.of([size + 1]))
  if sum != set { panic("`plus` gave the wrong set") }

  common = set.intersection(Totals.of([1]))
  if common != set { panic("`intersection` gave the wrong set") }
}
