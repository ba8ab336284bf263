import ./model { Sample, horizon }

// ## Helpers

const largest = Int.max_value()

fn boxes() -> Totals { Totals.of([6, 9, 20]) }

fn members(set: Totals) -> List<Bool> { List.filled_by(horizon + 1, total => set.has(total)) }

// A table for a smallest size in this range would take at least 800 GB. With any of the sizes that
// these tests put beside it, some remainder needs billions of packs, so the set doesn't fit.
type Vast = Int where 100_000_000_000 <= it <= 1_000_000_000_000_000
type Step = Int where 1 <= it <= 1_000_000_000_000_000

// The first step, from this one up, that shares no factor with the size.
fn coprime_step(size: Vast, from: Step) -> Int {
  var step: Int = from
  while step.gcd(size) > 1 { step += 1 }
  step
}

// A size near a whole fraction of the largest Int, so that a few packs of it just fit, or just
// don't.
data HugeSize { fraction: model.SmallSize, below: model.SmallSize }

fn HugeSize.size(self) -> Int { largest / (@fraction % 6 + 1) - @below }

// Expects a limit of just these gaps to list them, and any lower one to be refused.
fn expect_gaps(set: Totals, low: Int, high: Int, gaps: [Int]) {
  expect set.gaps_between(low, high, max_gaps: gaps.size) == gaps
  expect set.gaps_between(low, high, no_limit) == gaps
  for limit in [gaps.size - 1, 0, -1, Int.min_value()] {
    if gaps.is_empty() {
      expect set.gaps_between(low, high, limit).is_empty()
    } else {
      expect set.gaps_between(low, high, limit) fails :too_many_gaps(named) and named == limit
    }
  }
}

// Expects a limit of just what's needed to change nothing, and any lower one to be refused.
fn expect_to_need<T: Equal>(needed: Int, make: fn(Int) -> T fails Problem) {
  expect make(needed) == make(no_limit)
  for limit in [needed - 1, 0, Int.min_value()] {
    expect make(limit) fails :too_many_remainders(named) and named == limit
  }
}

fn expect_too_large(sizes: [Int], factor: model.SmallFactor) {
  scaled = sizes.map(size => size * factor)
  expect Totals.of(scaled, no_limit) fails :too_large
  expect redundant_sizes(scaled, no_limit) fails :too_large
}

// ## Which totals can be filled

test "boxes of 6, 9 and 20 fill some orders and not others" {
  expect boxes().has(each(0, 6, 15, 42, 44, largest))
  expect not boxes().has(each(Int.min_value(), -6, 1, 7, 43))
}

test "a set has the totals that the model fills" (sample: Sample) {
  expect members(Totals.of(sample.sizes())) == model.fillable(sample.sizes())
}

test "every three small sizes agree with the model" {
  for a in 1..=12 {
    for b in a..=16 {
      for c in b..=20 {
        set = Totals.of([c, a, b])
        for total, is_fillable in model.fillable([a, b, c], 200) {
          expect set.has(total) == is_fillable
        }
      }
    }
  }
}

test "with no packs, or only empty ones, just 0 can be filled" {
  set = Totals.of(List.filled(each(0, 2), 0))
  expect set.has(0) and not set.has(1)
}

test "a negative size is refused" { expect Totals.of([6, -9]) fails :negative_size(-9) }

// ## Essential and redundant sizes

test "sizes that smaller packs add up to are redundant" {
  sizes = [20, 12, 6, 0, 9, 6, 29]
  expect Totals.of(sizes).essential_sizes == [6, 9, 20]
  expect redundant_sizes(sizes) == [12, 0, 6, 29]
  expect redundant_sizes([6, 9, 20]).is_empty()
  expect redundant_sizes([6, 9], max_remainders: 1) fails :too_many_remainders(1)
}

test "the essential sizes are the totals that can't be split" (sample: Sample) {
  expected = model.essential(model.fillable(sample.sizes()))
  expect Totals.of(sample.sizes()).essential_sizes == expected
}

test "each size that was given is either essential or redundant" (sample: Sample) {
  sizes = sample.sizes()
  expect (Totals.of(sizes).essential_sizes + redundant_sizes(sizes)).sorted() == sizes.sorted()
}

test "sizes that add no totals don't change the essential ones" (sample: Sample, extra: List<u8>) {
  set = Totals.of(sample.sizes())
  padded = extra.map(size => Int(size)).filter(size => set.has(size)) + sample.sizes().reversed()
  expect Totals.of(padded).essential_sizes == set.essential_sizes
}

// ## The nearest totals

test "an order that can't be filled has a nearest total on each side" {
  expect boxes().at_most(43) == 42 and boxes().at_least(43) == 44
  expect boxes().at_most(5) == 0 and boxes().at_least(1) == 6
  expect boxes().at_most(20) == 20 and boxes().at_least(20) == 20
}

test "the nearest totals are the model's" (sample: Sample, total: u8) {
  set = Totals.of(sample.sizes())
  is_fillable = model.fillable(sample.sizes())
  expect set.at_most(total) == is_fillable[..Int(total) + 1].find_last_where(it => it)
  expect set.at_least(total) == is_fillable[total..].find(true).map(distance => distance + total)
}

test "there's no nearest total below 0, or beyond the largest Int" {
  expect boxes().at_most(each(-1, Int.min_value())) is none
  expect boxes().at_least(each(-1, Int.min_value())) == 0
  expect boxes().at_least(largest) == largest

  evens = Totals.of([2])
  expect evens.at_most(largest) == largest - 1 and evens.at_least(largest) is none
  expect Totals.of([]).at_most(largest) == 0 and Totals.of([]).at_least(1) is none
}

// ## Packings

test "a packing takes the largest boxes that leave a fillable rest" {
  expect boxes().packing(44)
    == [Packs { size: 20, count: 1 }, Packs { size: 9, count: 2 }, Packs { size: 6, count: 1 }]
  expect boxes().packing(60) == [Packs { size: 20, count: 3 }]
  expect boxes().packing(0) == List<Packs>()
  expect boxes().packing(each(43, -6)) is none
}

test "every fillable total gets a packing that adds up to it" (sample: Sample, total: Int) {
  set = Totals.of(sample.sizes())
  for order in [total, total.floor_mod(200), largest] {
    packing = set.packing(order)
    expect (packing is not none) == set.has(order)
    if packing is some(packs) {
      expect packs.sum(part => part.size * part.count) == order
      expect packs.all(part => part.count > 0 and sample.sizes().has(part.size))
    }
  }
}

test "a packing leaves no room for one more of a larger size" (sample: Sample, total: u8) {
  set = Totals.of(sample.sizes())
  is_fillable = model.fillable(sample.sizes())
  packing = set.packing(total) else return
  for size in set.essential_sizes {
    in_smaller_packs = packing.filter(part => part.size < size).sum(part => part.size * part.count)
    expect in_smaller_packs < size or not is_fillable[in_smaller_packs - size]
  }
}

test "the largest Int can be packed in ones" {
  expect Totals.of([1]).packing(largest) == [Packs { size: 1, count: largest }]
}

// ## Gaps

test "the largest order that the boxes can't fill is 43" {
  expect boxes().gaps() == :finite(FiniteGaps { largest: 43, count: 22 })
  expect "{boxes().gaps()}" == "22 gaps, ending at 43"
  expect boxes().gaps_between(28, largest) == [28, 31, 34, 37, 43]
  expect boxes().gaps_between(Int.min_value(), 3) == [1, 2, 3]
  expect boxes().gaps_between(5, 4).is_empty()
}

test "sizes that share a factor have endless gaps, and it's named" {
  set = Totals.of([12, 18, 30])
  expect set.gaps() == :endless(6)
  expect "{set.gaps()}" == "the gaps never end, since every size is a multiple of 6"
  expect set.gaps_between(largest - 2, largest) == [largest - 2, largest]
}

test "a pack of 1 leaves no gaps, and no packs leave only gaps" {
  expect Totals.of([1, 5]).gaps() == :no_gaps
  expect Totals.of([1]).gaps_between(0, largest).is_empty()
  expect Totals.of([]).gaps() == :no_packs
  expect Totals.of([]).gaps_between(-1, 2) == [1, 2]
}

test "the gaps are the model's" (sample: Sample) {
  sizes = sample.sizes()
  gaps = model.gaps(model.fillable(sizes))
  expected: Gaps = if sizes.all(size => size == 0) {
    :no_packs
  } else if model.shared_factor(sizes) > 1 {
    :endless(model.shared_factor(sizes))
  } else if gaps.last() is some(last) {
    :finite(FiniteGaps { largest: last, count: gaps.size })
  } else {
    :no_gaps
  }

  expect Totals.of(sizes).gaps() == expected
  expect Totals.of(sizes).gaps_between(0, horizon) == gaps
}

test "two sizes with no shared factor follow Sylvester's formulas" {
  (a, b) = each((2, 3), (10_007, 10_009), (1009, 1_000_000_000_000_000))
  expected = FiniteGaps { largest: a * b - a - b, count: (a - 1) * (b - 1) / 2 }
  expect Totals.of([a, b]).gaps() == :finite(expected)
}

test "a smallest size of a million is handled" {
  // Roberts's formula gives the largest gap of sizes that rise in equal steps.
  (first, step, steps) = (1_000_003, 7919, 4)
  set = Totals.of(List.filled_by(steps + 1, i => first + i * step))
  gap = ((first - 2) / steps + 1) * first + (step - 1) * (first - 1) - 1
  expect set.gaps() is :finite(gaps) and gaps.largest == gap
  expect set.packing(gap) is none and set.packing(gap + 1) is not none
}

test "a large set's last gaps are listed without a long wait" {
  set = Totals.of([10_000_000, 10_000_001])
  gaps = set.gaps_between(100_000_000_000_000 - 1_000_000_000, largest)
  expect gaps.size == 4950
  expect gaps.first() == 99_999_009_999_901 and gaps.last() == 99_999_989_999_999

  more = set.gaps_between(100_000_000_000_000 - 10_000_000_000, largest)
  expect more.size == 499_500 and more.first() == 99_990_009_999_001
}

test "a narrow range doesn't wait for all of a large set's remainders" {
  set = Totals.of([1_000_000, 1_000_001])
  for packs in 1..10_000 {
    total = packs * 1_000_000
    expect set.gaps_between(total - 1, total + 1, max_gaps: 1) == [total - 1]
  }
}

// ## Comparing, adding, scaling and intersecting sets

test "sets are compared by their totals, and not by how they were made" {
  expect Totals.of([20, 9, 6, 12, 6]) == boxes()
  expect Totals.of([6, 9]) != boxes()
  expect boxes().has_all(Totals.of([12, 29])) and not Totals.of([12, 29]).has_all(boxes())
  expect "{Totals.of([20, 9, 6, 12])}" == "totals of [6, 9, 20]"
}

test "comparisons are the model's" (a: Sample, b: Sample) {
  in_a = model.fillable(a.sizes())
  in_b = model.fillable(b.sizes())
  expect (Totals.of(a.sizes()) == Totals.of(b.sizes())) == (in_a == in_b)
  expect Totals.of(a.sizes()).has_all(Totals.of(b.sizes())) == (model.both(in_a, in_b) == in_b)
  expect Totals.of(a.sizes()) == Totals.of(model.essential(in_a))
}

test "adding two sets pools their packs" {
  expect Totals.of([6, 9]).plus(Totals.of([12, 20])) == boxes()
  expect boxes().plus(Totals.of([])) == boxes()
}

test "a sum has the sums of the model's totals" (a: Sample, b: Sample) {
  expected = model.sums(model.fillable(a.sizes()), model.fillable(b.sizes()))
  expect members(Totals.of(a.sizes()).plus(Totals.of(b.sizes()))) == expected
}

test "a sum is the set of the pooled sizes, in either order" (a: Sample, b: Sample) {
  pooled = Totals.of(a.sizes() + b.sizes())
  expect Totals.of(a.sizes()).plus(Totals.of(b.sizes())) == pooled
  expect Totals.of(b.sizes()).plus(Totals.of(a.sizes())) == pooled
}

test "a size can be added to a set that has thousands" {
  // Every remainder has its own size, until 2007 makes 4007 and 4014 redundant.
  sizes = [2000] + List.filled_by(1999, i => 4001 + i)
  sum = Totals.of(sizes).plus(Totals.of([2007]))
  expect sum.essential_sizes
    == [2000, 2007] + sizes[1..].filter(size => size != 4007 and size != 4014)
}

test "a scaled set has the multiples of the model's totals" (
  sample: Sample,
  scale: model.SmallSize,
) {
  scaled = Totals.of(sample.sizes()).scaled(scale)
  expect members(scaled) == model.multiples(model.fillable(sample.sizes()), scale)
  expect scaled == Totals.of(sample.sizes().map(size => size * scale))
}

test "a set that's scaled by 0 has no packs" {
  set = boxes().scaled(0)
  expect set.essential_sizes.is_empty() and set.gaps() == :no_packs
  expect set.at_most(7) == 0 and set.at_least(7) is none
  expect set.gaps_between(1, 3) == [1, 2, 3]
}

test "a scale that's negative or too large is refused" {
  expect boxes().scaled(-1) fails :negative_scale(-1)

  // The largest number that the boxes store is 49, the smallest total with a remainder of 1.
  expect boxes().scaled(largest / 49).gaps() == :endless(largest / 49)
  expect boxes().scaled(largest / 49 + 1) fails :too_large
  expect Totals.of([2]).scaled(largest) fails :too_large
  expect Totals.of([]).scaled(largest) == Totals.of([])
}

test "an intersection has the orders that both suppliers can fill" {
  expect Totals.of([3, 5]).intersection(Totals.of([2, 7])).essential_sizes == [6, 8, 9, 10, 11, 13]
  expect Totals.of([4]).intersection(Totals.of([6])) == Totals.of([12])
  expect boxes().intersection(Totals.of([1])) == boxes()
  expect boxes().intersection(Totals.of([])) == Totals.of([])
}

test "an intersection has the totals that both models fill" (a: Sample, b: Sample) {
  common = Totals.of(a.sizes()).intersection(Totals.of(b.sizes()))
  expected = model.both(model.fillable(a.sizes()), model.fillable(b.sizes()))
  expect members(common) == expected
  expect common.essential_sizes.filter(size => size <= horizon) == model.essential(expected)
  expect common == Totals.of(common.essential_sizes)
}

test "an intersection can be added to, and then scaled" {
  sum = boxes().intersection(Totals.of([10, 15])).plus(Totals.of([12]))
  expect sum.essential_sizes == [12, 15, 20]
  expect sum.gaps() == :finite(FiniteGaps { largest: 73, count: 37 })

  set = sum.scaled(3)
  expect set.essential_sizes == [36, 45, 60] and set.gaps() == :endless(3)
  expect set.at_most(219) == 216 and set.at_least(219) == 222
  expect set.packing(222)
    == [Packs { size: 60, count: 1 }, Packs { size: 45, count: 2 }, Packs { size: 36, count: 2 }]
}

// ## The limit on a list of gaps, `max_gaps`

test "endless gaps are refused when no limit is given" {
  set = Totals.of([6, 9])
  expect set.gaps_between(1, each(14_999_999, largest)) fails :too_many_gaps(10_000_000)
  expect Totals.of([]).gaps_between(1, largest) fails :too_many_gaps(10_000_000)
}

test "the limit counts the gaps in a range, and not its width" {
  expect_gaps(Totals.of([6, 9]), 1, 12, [1, 2, 3, 4, 5, 7, 8, 10, 11])
  expect_gaps(Totals.of([6, 9]), largest - 4, largest, [largest - 3, largest - 2, largest])
  expect_gaps(Totals.of([]), -5, 3, [1, 2, 3])

  all = model.gaps(model.fillable([6, 9, 20]))
  expect all.size == 22
  expect_gaps(boxes(), Int.min_value(), largest, all)
}

test "the limit counts the gaps of a scaled set, or of an intersection" {
  set = Totals.of([3, 5])
  expect_gaps(set.scaled(2), 1, 16, [1, 2, 3, 4, 5, 7, 8, 9, 11, 13, 14, 15])
  expect_gaps(set.intersection(Totals.of([2, 7])), 1, largest, [1, 2, 3, 4, 5, 7])
}

test "no limit refuses a range with no gaps" {
  expect_gaps(boxes(), 44, largest, [])
  expect_gaps(boxes(), 38, 42, [])
  expect_gaps(Totals.of([6, 9]), 6, 6, [])
  expect_gaps(Totals.of([]), Int.min_value(), 0, [])
  expect_gaps(Totals.of([]), largest, Int.min_value(), [])
}

test "any range allows just the gaps that the model has" (sample: Sample, low: i8, width: u8) {
  high = Int(low) + width
  gaps = model.gaps(model.fillable(sample.sizes())).filter(gap => low <= gap <= high)
  expect_gaps(Totals.of(sample.sizes()), low, high, gaps)
}

test "a range that ends at the largest Int allows just the gaps that it has" (
  sample: Sample,
  huge: HugeSize,
  width: u8,
) {
  set = Totals.of(sample.sizes() + [huge.size()]) catch :too_large { Totals.of(sample.sizes()) }
  totals = List.filled_by(Int(width) + 1, at => largest - width + at)
  expect_gaps(set, largest - width, largest, totals.filter(total => not set.has(total)))
}

test "a vast count of gaps is refused at once, whatever the limit" {
  size = 1_000_000_000_000_000
  count = largest - largest / size
  expect Totals.of([size]).gaps_between(1, largest, count - 1) fails :too_many_gaps(_)
  expect Totals.of([2, largest]).gaps_between(1, largest, largest / 2 - 1) fails :too_many_gaps(_)
}

// ## The limit on a set, `max_remainders`

test "a set that needs too many remainders is refused" {
  expect Totals.of([6, 9, 20], max_remainders: 6).has(44)
  expect Totals.of([6, 9, 20], max_remainders: 5) fails :too_many_remainders(5)
}

test "a shared factor costs no remainders" {
  set = Totals.of([6_000_000_000_000, 9_000_000_000_000], max_remainders: 2)
  expect set.has(15_000_000_000_000) and not set.has(3_000_000_000_000)
}

test "a sum can need more remainders than either of its parts" {
  (a, b) = each((100, 101), (101, 100))
  expect Totals.of([a]).plus(Totals.of([b]), max_remainders: 100) == Totals.of([100, 101])
  expect Totals.of([a]).plus(Totals.of([b]), max_remainders: 99) fails :too_many_remainders(99)
}

test "an intersection that needs too many remainders is refused" {
  (a, b) = (Totals.of([3, 5]), Totals.of([2, 7]))
  expect a.intersection(b, max_remainders: 6).has(6)
  expect a.intersection(b, max_remainders: 5) fails :too_many_remainders(5)
}

test "every call allows just the remainders that the model needs" (a: Sample, b: Sample) {
  smallest_a = a.sizes().filter(size => size > 0).min() else return
  smallest_b = b.sizes().filter(size => size > 0).min() else return
  (factor_a, factor_b) = (model.shared_factor(a.sizes()), model.shared_factor(b.sizes()))
  expect_to_need(smallest_a / factor_a, limit => Totals.of(a.sizes(), limit))
  expect_to_need(smallest_a / factor_a, limit => redundant_sizes(a.sizes(), limit))

  (set_a, set_b) = (Totals.of(a.sizes()), Totals.of(b.sizes()))
  for_sum = min(smallest_a, smallest_b) / model.shared_factor(a.sizes() + b.sizes())
  expect_to_need(for_sum, limit => set_a.plus(set_b, limit))
  expect_to_need(for_sum, limit => set_b.plus(set_a, limit))

  for_both = model.first_in_both(a.sizes(), b.sizes()) / model.first_in_both([factor_a], [factor_b])
  expect_to_need(for_both, limit => set_a.intersection(set_b, limit))
  expect_to_need(for_both, limit => set_b.intersection(set_a, limit))
}

test "no limit refuses to make the set with no packs, add it or intersect with it" {
  limit = each(Int.min_value(), -1, 0, 1)
  no_packs = Totals.of([])
  expect Totals.of([], limit) == no_packs and Totals.of([0, 0], limit) == no_packs
  expect redundant_sizes([0, 0], limit) == [0, 0]
  for set in [boxes(), no_packs] {
    expect set.plus(no_packs, limit) == set and no_packs.plus(set, limit) == set
    expect set.intersection(no_packs, limit) == no_packs
    expect no_packs.intersection(set, limit) == no_packs
  }
}

test "the limit refuses a set before any memory is taken for it" {
  // These sizes have every remainder within 40 packs, so the set fits, but it would take 8 TB.
  smallest = 1 << 40
  larger = List.filled_by(40, bit => smallest + (1 << bit))
  expect Totals.of([smallest] + larger, max_remainders: 1000) fails :too_many_remainders(1000)
  expect redundant_sizes([smallest] + larger, max_remainders: 1000) fails :too_many_remainders(1000)

  // This sum fits too, and has as many remainders.
  a = Totals.of([smallest])
  b = Totals.of([1 << 18, (1 << 18) + 1]).scaled((1 << 22) + 1)
  expect a.plus(b, max_remainders: 1000) fails :too_many_remainders(1000)
  expect b.plus(a, max_remainders: 1000) fails :too_many_remainders(1000)
}

test "the limit stops the search for an intersection's smallest size" {
  // The first total that they share is 300,000 x 300,001, which is too far for a test to reach.
  a = Totals.of([300_000, 300_000_000_001])
  b = Totals.of([300_001, 300_001_000_001])
  expect a.intersection(b, max_remainders: 1000) fails :too_many_remainders(1000)
}

test "a set doesn't remember its limit" {
  set = Totals.of([10_000_001, 10_000_002], no_limit)
  expect set.scaled(2).essential_sizes == [20_000_002, 20_000_004]
  expect set.plus(Totals.of([])) == set
  expect set.plus(Totals.of([6])).essential_sizes == [6, 10_000_001]
  expect set.intersection(Totals.of([1])) fails :too_many_remainders(10_000_000)
}

test "sizes that are over the limit and too large name the limit" {
  sizes = [1_000_000_000_000, 1_000_000_000_001]
  expect Totals.of(sizes) fails :too_many_remainders(10_000_000)
  expect Totals.of(sizes, no_limit) fails :too_large
  expect Totals.of(sizes + [-1]) fails :negative_size(-1)
}

// ## The default for `max_remainders`, and raising it

test "the default allows exactly ten million remainders" {
  expect default_limit == 10_000_000
  expect Totals.of([10_000_000, 10_000_001]).gaps()
    == :finite(FiniteGaps { largest: 99_999_989_999_999, count: 49_999_995_000_000 })
  expect Totals.of([10_000_001, 10_000_002]) fails :too_many_remainders(10_000_000)
  expect redundant_sizes([10_000_001, 10_000_002]) fails :too_many_remainders(10_000_000)
}

test "the default limits the remainders, and not the sizes" {
  factor = 1_000_000_000_000
  expect Totals.of([6 * factor, 9 * factor, 20 * factor]).gaps() == :endless(factor)
}

test "vast sizes are refused when no limit is given" {
  sizes = each(
    [1_000_000_000_000, 1_999_999_999_989, 1_999_999_999_995, 1_999_999_999_997],
    [5_000_000_000, 5_000_000_001, 7_000_000_003, 9_000_000_007],
  )
  expect Totals.of(sizes) fails :too_many_remainders(10_000_000)
  expect redundant_sizes(sizes) fails :too_many_remainders(10_000_000)
}

test "any vast sizes are refused when no limit is given" (
  first: Vast,
  step: Step,
  others: List<Vast>,
  factor: model.SmallFactor,
) {
  // Two of them share only the factor, so the set needs a vast number of remainders.
  second = first + coprime_step(first, step)
  sizes = others.map(size => size * factor) + [first * factor, second * factor]
  expect Totals.of(sizes) fails :too_many_remainders(10_000_000)
  expect redundant_sizes(sizes) fails :too_many_remainders(10_000_000)

  // Each of these has few remainders, and their sum doesn't.
  (a, b) = (Totals.of([first]), Totals.of([2 * second, 3 * second]))
  expect a.plus(b) fails :too_many_remainders(10_000_000)
  expect b.plus(a) fails :too_many_remainders(10_000_000)
}

test "a sum over the default has to be asked for" {
  (a, b) = (Totals.of([10_000_001]), Totals.of([10_000_002]))
  expect a.plus(b) fails :too_many_remainders(10_000_000)
  expect b.plus(a) fails :too_many_remainders(10_000_000)
  expect a.plus(b, no_limit) == Totals.of([10_000_001, 10_000_002], no_limit)
}

test "an intersection over the default is refused" {
  // The first total that they share is 33,350,000.
  (a, b) = (Totals.of([10_000, 10_001]), Totals.of([10_002, 10_003]))
  expect a.intersection(b) fails :too_many_remainders(10_000_000)
}

test "a call can raise the limit" {
  set = Totals.of([10_000_001, 10_000_002], each(10_000_001, no_limit))
  expect set.gaps() is :finite(gaps) and gaps.largest == 100_000_009_999_999
}

// ## Sets that only just fit in an Int, or only just don't

test "sizes can reach the largest Int" {
  set = Totals.of([2, largest])
  expect set.has(largest) and not set.has(largest - 2)
  expect Totals.of([largest]).has(largest)
}

test "a set is refused only if a smallest total doesn't fit" {
  huge = (1 << 62) + 1
  expect Totals.of([3, huge]) fails :too_large
  expect Totals.of([6, (1 << 62) + 4]) fails :too_large

  // Two of the first huge size would overflow, but the next one has that remainder.
  expect Totals.of([3, huge, huge + 2]).has(huge + 2)
}

test "an intersection is refused only if its totals don't fit" {
  edge = Totals.of([2, largest])
  expect edge.intersection(edge) == edge
  expect edge.intersection(Totals.of([3, 4])) fails :too_large
  expect Totals.of([largest]).intersection(Totals.of([2])) fails :too_large
  expect Totals.of([largest]).intersection(Totals.of([3, 4])) == Totals.of([largest])
  expect Totals.of([largest - 2]).intersection(edge) fails :too_large
}

test "huge sizes are refused exactly when a total doesn't fit" (
  small: model.SmallSize,
  huge: List<HugeSize>,
) {
  smallest = small % 12 + 1
  sizes = [smallest] + huge.first_items(4).map(it => it.size())
  least = model.least_totals(smallest, sizes).filter_map(total => total)
  if least.any(total => total > largest) {
    expect Totals.of(sizes) fails :too_large
    return
  }

  set = Totals.of(sizes)
  expect least.all(total => set.has(Int(total)) and not set.has(Int(total) - smallest))

  // A result that's known to fit is never refused.
  expect set.intersection(set) == set and set.intersection(Totals.of([1])) == set
  expect set.plus(set) == set and set.scaled(1) == set
}

test "a huge sum is refused exactly when a total doesn't fit" (sample: Sample, huge: HugeSize) {
  small = Totals.of(sample.sizes())
  smallest = small.essential_sizes.first() else return
  sizes = sample.sizes() + [huge.size()]
  least = model.least_totals(smallest, sizes).filter_map(total => total)
  if least.any(total => total > largest) {
    expect small.plus(Totals.of([huge.size()])) fails :too_large
  } else {
    expect small.plus(Totals.of([huge.size()])) == Totals.of(sizes)
  }
}

// ## Vast sizes that don't fit, which are refused without a table even under `no_limit`

test "sizes that plainly can't fit are refused before any memory is taken" {
  size = each(4_000_000_000, 1_000_000_000_000_000)
  expect Totals.of([size, size + 1], no_limit) fails :too_large
}

test "a third size doesn't stop sizes that plainly can't fit from being refused" {
  size = 1_000_000_000_000
  sizes = [size, size + 1, each(size + 2, 2 * size, 2 * size + 2)]
  expect Totals.of(sizes, no_limit) fails :too_large
  expect redundant_sizes(sizes, no_limit) fails :too_large
}

test "a sum that plainly can't fit is refused before any memory is taken" {
  size = each(4_000_000_000, 1_000_000_000_000_000)
  expect Totals.of([size + 1]).plus(Totals.of([size]), no_limit) fails :too_large
}

test "two vast sizes are refused, whatever sums of them are listed too" (
  small: Vast,
  step: Step,
  counts: List<(model.SmallSize, model.SmallSize)>,
  factor: model.SmallFactor,
) {
  large = small + coprime_step(small, step)
  sums = counts.map(((of_small, of_large)) => of_small * small + of_large * large)
  expect_too_large(sums + [large, small], factor)
}

test "vast sizes in equal steps are refused" (
  first: Vast,
  step: Step,
  more: model.SmallSize,
  factor: model.SmallFactor,
) {
  expect_too_large(List.filled_by(more + 2, i => first + i * coprime_step(first, step)), factor)
}

test "vast sizes that are close together are refused" (
  first: Vast,
  near: model.SmallSize,
  others: List<model.SmallSize>,
  factor: model.SmallFactor,
) {
  second = first + near + 1
  expect_too_large([first, second] + others.map(above => first + above), factor)

  // Each of these fits, and their sum doesn't.
  (a, b) = (Totals.of([first]), Totals.of([2 * second, 3 * second]))
  expect a.plus(b, no_limit) fails :too_large
  expect b.plus(a, no_limit) fails :too_large
}

// ## Messages

test "each kind of gaps has its own words" {
  expect "{Totals.of([1]).gaps()}" == "there are no gaps"
  expect "{Totals.of([]).gaps()}" == "the gaps never end, since there are no packs"
  expect "{Totals.of([2, 3]).gaps()}" == "1 gap, ending at 1"
  expect "{Totals.of([100, 101]).gaps()}" == "4,950 gaps, ending at 9,899"
  expect "{Totals.of([2000, 3000]).gaps()}"
    == "the gaps never end, since every size is a multiple of 1,000"
}

test "problems say what was wrong" {
  expect "{Problem.negative_size(-9)}" == "a pack can't have a size of -9"
  expect "{Problem.negative_scale(-1)}" == "a set can't be scaled by -1"
  expect "{Problem.too_large}" == "the set needs totals that don't fit in an Int"
  expect "{Problem.too_many_remainders(5)}"
    == "the set needs more remainders than max_remainders (5)"
  expect "{GapsProblem.too_many_gaps(8)}" == "the range has more gaps than max_gaps (8)"
}
