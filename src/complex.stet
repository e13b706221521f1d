// Complex numbers with whole parts, which are what claims and proofs take a Vector to mean.

pub spec data Complex { x: Int, y: Int }

pub spec fn Complex.is_zero(self) -> Bool { @x == 0 and @y == 0 }

pub spec fn Complex.plus(self, other: Complex) -> Complex {
  Complex { x: @x + other.x, y: @y + other.y }
}

pub spec fn Complex.minus(self, other: Complex) -> Complex {
  Complex { x: @x - other.x, y: @y - other.y }
}

pub spec fn Complex.scaled(self, by: Int) -> Complex { Complex { x: @x * by, y: @y * by } }

pub spec fn Complex.times(self, other: Complex) -> Complex {
  Complex { x: @x * other.x - @y * other.y, y: @x * other.y + @y * other.x }
}

// The dot product, and the cross product.
pub spec fn Complex.turn_to(self, other: Complex) -> Complex {
  Complex { x: @x * other.x + @y * other.y, y: @x * other.y - @y * other.x }
}

pub spec fn Complex.flipped_if(self, flips: Bool) -> Complex {
  Complex { x: if flips { -@x } else { @x }, y: @y }
}

pub spec fn Complex.squared_length(self) -> Int {
  claim result >= 0 and (result == 0) == @is_zero()

  @x * @x + @y * @y
}

pub proof fn lengths_multiply(a: Complex, b: Complex) {
  claim a.times(b).squared_length() == a.squared_length() * b.squared_length()
  claim a.turn_to(b).squared_length() == a.squared_length() * b.squared_length()
}

pub proof fn product_is_not_zero(a: Complex, b: Complex) {
  require not a.is_zero(), not b.is_zero()
  claim not a.times(b).is_zero() and not a.turn_to(b).is_zero()

  lengths_multiply(a, b)
  prove a.squared_length() * b.squared_length() > 0
}
