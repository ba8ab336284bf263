// One line of a shelf.

pub data Line {
  size: Int,
  // The price of each pack.
  price: Int = 0,
  // How many packs there are, or none if they're unlimited.
  stock: Int? = none,
}

pub fn Line.is_usable(self) -> Bool {
  claim result != (@size == 0 or @stock is some(0))

  @size != 0 and @stock != 0
}

// Whether it's usable, and can't run out.
internal fn Line.is_unlimited(self) -> Bool {
  claim result == (@size != 0 and @stock is none)

  @is_usable() and @stock is none
}

// Returns the line that's left when some of its packs are taken.
internal fn Line.less(self, count: Int) -> Line {
  proved require 0 <= count <= (@stock else count)
  claim result.size == @size and result.price == @price
  claim if @stock is some(stock) {
    result.stock is some(rest) and rest == stock - count
  } else {
    result.stock is none
  }

  Line { ..self, stock: @stock.map(stock => stock - count) }
}
