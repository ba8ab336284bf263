// One line of a shelf.

pub data Line {
  size: Int,
  // The price of each pack.
  price: Int = 0,
  // How many packs there are, or none if they're unlimited.
  stock: Int? = none,
}

pub fn Line.is_usable(self) -> Bool { @size != 0 and @stock != 0 }
