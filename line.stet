// One line of a shelf.

pub data Line {
  size: Int,
  // The price of each pack.
  price: Int = 0,
  // How many packs there are, or none if they're unlimited.
  stock: Int? = none,
}

pub fn Line.is_usable(self) -> Bool { @size != 0 and @stock != 0 }

// Returns the line that's left when some of its packs are taken.
internal fn Line.less(self, count: Int) -> Line {
  Line { ..self, stock: @stock.map(stock => stock - count) }
}
