// A slow, obvious version of the package, which marks fillable totals one by one.

// Generated sizes are small enough that every gap of a set without a factor is below this.
pub const horizon = 1000

pub type SmallSize = Int where 0 <= it <= 30

// A few sizes. The factor makes it common for them to share one.
pub data Sample { units: List<SmallSize>, factor: SmallFactor }
pub type SmallFactor = Int where 1 <= it <= 3

pub fn Sample.sizes(self) -> List<Int> { @units.first_items(6).map(unit => unit * @factor) }

// Says, for each total up to the limit, whether the sizes can fill it.
pub fn fillable(sizes: [Int], limit: Int = horizon) -> List<Bool> {
  var is_fillable: List<Bool> = [true]
  for total in 1..=limit {
    is_fillable.push(sizes.any(size => 0 < size <= total and is_fillable[total - size]))
  }

  is_fillable
}

// The positive totals that aren't the sum of two others.
pub fn essential(is_fillable: [Bool]) -> List<Int> {
  var sizes = List<Int>()
  for total in 1..is_fillable.size {
    if is_fillable[total] and not is_sum(is_fillable, total) { sizes.push(total) }
  }

  sizes
}

fn is_sum(is_fillable: [Bool], total: Int) -> Bool {
  for part in 1..total {
    if is_fillable[part] and is_fillable[total - part] { return true }
  }

  false
}

pub fn gaps(is_fillable: [Bool]) -> List<Int> {
  List.filled_by(is_fillable.size, total => Int(total)).filter(total => not is_fillable[total])
}

// The greatest number that divides every size, found by trying each.
pub fn shared_factor(sizes: [Int]) -> Int {
  var factor = horizon
  while not sizes.all(size => size % factor == 0) { factor -= 1 }
  factor
}

pub fn both(a: [Bool], b: [Bool]) -> List<Bool> {
  List.filled_by(a.size, total => a[total] and b[total])
}

// The smallest positive total that both lists of sizes fill. Each needs a positive size.
pub fn first_in_both(a: [Int], b: [Int]) -> Int {
  limit = (a.max() else 0) * (b.max() else 0)
  is_in_both = both(fillable(a, limit), fillable(b, limit))
  1 + (is_in_both[1..].find(true) else panic("both fill the product of their largest sizes"))
}

pub fn sums(a: [Bool], b: [Bool]) -> List<Bool> {
  List.filled_by(a.size, total => {
    for part in 0..=total {
      if a[part] and b[total - part] { return true }
    }

    false
  })
}

pub fn multiples(is_fillable: [Bool], scale: Int) -> List<Bool> {
  var scaled = List.filled(is_fillable.size, false)
  for total, is_member in is_fillable {
    if is_member and total * scale < scaled.size { scaled[total * scale] = true }
  }

  scaled
}

// The smallest total for each remainder of a size, in numbers that are too wide to overflow. It
// tries every pack on every remainder until nothing can improve.
pub fn least_totals(smallest: Int, sizes: [Int]) -> List<i128?> {
  var least = List<i128?>.filled(smallest, none)
  least[0] = 0
  for _ in 0..smallest {
    for remainder in 0..smallest {
      known = least[remainder] else continue
      for size in sizes {
        total = known + size
        at = Int(total % smallest)
        least[at] = min(least[at] else total, total)
      }
    }
  }

  least
}
