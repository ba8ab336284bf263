// A shelf of packs with prices and stock, and the calls that pack an order from it.

import ./line { Line }
import ./totals { Problem, Totals, default_limit }

// Why a shelf couldn't be made, or an order was refused.
pub type ShelfProblem = negative_size(Int) | negative_price(Int) | negative_stock(Int)

pub ShelfProblem is Shown {
  fn text(self) -> Text {
    match self {
      :negative_size(size) => "a pack can't have a size of {size}"
      :negative_price(price) => "a pack can't have a price of {price}"
      :negative_stock(stock) => "a line can't have a stock of {stock}"
    }
  }
}

pub type Shelf { pub readonly lines: List<Line> }

pub Shelf is Equal

// Returns a shelf with these lines, in this order. Sizes can repeat, and redundant ones are kept.
pub fn Shelf.of(lines: [Line]) -> Shelf fails ShelfProblem {
  for line in lines {
    if line.size < 0 { fail :negative_size(line.size) }
    if line.price < 0 { fail :negative_price(line.price) }
    if line.stock is some(stock) and stock < 0 { fail :negative_stock(stock) }
  }

  Shelf { lines }
}

// Returns the totals that the usable lines' sizes can fill, however few of each are in stock.
pub fn Shelf.totals(self, max_remainders: Int = default_limit) -> Totals fails Problem {
  Totals.of(@lines.filter(line => line.is_usable()).map(line => line.size), max_remainders)
}
