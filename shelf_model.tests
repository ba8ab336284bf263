// A slow, obvious way to pack an order, which lists every packing and ranks them.

import ./line { Line }
import ./model { SmallFactor }
import ./nearest { Nearest }
import ./search { Found }

pub type Few = Int where 0 <= it <= 5
pub type SmallOrder = Int where 0 <= it <= 30

// The numbers are small so that ties are common.
pub data SmallLine { units: Few, price: Few, stock: Few? }
pub data SmallShelf { small_lines: List<SmallLine>, factor: SmallFactor }

pub fn SmallShelf.lines(self) -> List<Line> {
  @small_lines.first_items(4)
    .map(line => Line { size: line.units * @factor, price: line.price, stock: line.stock })
}

data Packing { counts: List<Int> = [], total: i128 = 0, cost: i128 = 0 }

// Every packing that's in stock, up to a total.
fn packings(lines: [Line], horizon: i128) -> List<Packing> {
  var found: List<Packing> = [Packing {}]
  for line in lines {
    found = found.flat_map(packing => {
      room = if line.size == 0 { 0 } else { Int((horizon - packing.total) / line.size) }
      List.filled_by(min(line.stock else room, room) + 1, count => Packing {
        counts: packing.counts + [count],
        total: packing.total + i128(count) * line.size,
        cost: packing.cost + i128(count) * line.price,
      })
    })
  }

  found
}

// The lines' places, largest size first, and the earlier first among equal sizes.
pub fn listing(lines: [Line]) -> List<Int> {
  List.filled_by(lines.size, place => Int(place)).sorted_by(place => (-lines[place].size, place))
}

pub fn answer(lines: [Line], order: Int, allowance: Int) -> Found {
  // This looks twice as far beyond the order as the package does.
  largest = i128(lines.map(line => line.size).max() else 0)
  all = packings(lines, min(order + 2 * largest, Int.max_value()))
  places = listing(lines)
  qualifying = all.filter(packing => 0 <= packing.total - order <= allowance)
  best = qualifying.min_by(packing => {
    (packing.cost, packing.total, packing.counts.sum(), places.map(place => -packing.counts[place]))
  })

  if best is some(packing) { return :best(packing.counts) }
  totals = all.map(packing => Int(packing.total))
  below = totals.filter(total => total < order).max() else panic("no packs make 0")
  above = totals.filter(total => total > order).min()
  :nearest(Nearest {
    below,
    below_cost: lowest_cost(all, below),
    above,
    above_cost: if above is some(total) { lowest_cost(all, total) } else { none },
  })
}

// It's none if that doesn't fit in an Int.
fn lowest_cost(all: [Packing], total: Int) -> Int? {
  costs = all.filter(packing => packing.total == total).map(packing => packing.cost)
  Int.of(costs.min() else panic("the total is filled"))
}

// An order's work, for a shelf that has a usable line.
pub fn work(lines: [Line], order: Int) -> Int {
  usable = lines.filter(line => line.size > 0 and line.stock != 0)
  factor = model.shared_factor(usable.map(line => line.size))
  largest = usable.map(line => line.size / factor).max() else panic("no line is usable")
  var span = i128(order.ceil_div(factor)) + largest
  if usable.any(line => line.stock is none) {
    span =
      min(span, largest * largest + usable.sum(line => (line.stock else 0) * (line.size / factor)))
  }

  Int(span * usable.size)
}
