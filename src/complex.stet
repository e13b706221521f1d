// Complex numbers with whole parts, which are what claims and proofs take a Vector to mean.

pub spec data Complex { x: Int, y: Int }

pub spec fn Complex.is_zero(self) -> Bool { @x == 0 and @y == 0 }

pub spec fn Complex.plus(self, other: Complex) -> Complex {
  Complex { x: @x + other.x, y: @y + other.y }
}

pub spec fn Complex.minus(self, other: Complex) -> Complex {
  Complex { x: @x - other.x, y: @y - other.y }
}

pub spec fn Complex.scaled(self, by: Int) -> Complex { Complex { x: @x * by, y: @y * by } }

pub spec fn Complex.times(self, other: Complex) -> Complex {
  Complex { x: @x * other.x - @y * other.y, y: @x * other.y + @y * other.x }
}

// The dot product, and the cross product.
pub spec fn Complex.turn_to(self, other: Complex) -> Complex {
  Complex { x: @x * other.x + @y * other.y, y: @x * other.y - @y * other.x }
}

pub spec fn Complex.flipped_if(self, flips: Bool) -> Complex {
  Complex { x: if flips { -@x } else { @x }, y: @y }
}

// The same turn, as it looks in a mirror.
pub spec fn Complex.conjugate_if(self, flips: Bool) -> Complex {
  Complex { x: @x, y: if flips { -@y } else { @y } }
}

pub spec fn Complex.squared_length(self) -> Int {
  claim result >= 0 and (result == 0) == @is_zero()

  @x * @x + @y * @y
}

pub proof fn factor_cancels(a: Complex, b: Complex, factor: Complex) {
  require not factor.is_zero()
  claim (a.times(factor) == b.times(factor)) == (a == b)
}

// If the first pair's quotient is factor / divisor, the second pair can be compared with either.
pub proof fn same_quotient(
  factor: Complex,
  divisor: Int,
  first: (Complex, Complex),
  second: (Complex, Complex),
) {
  require divisor > 0, not first.0.is_zero(), first.1.scaled(divisor) == factor.times(first.0)
  claim (second.1.scaled(divisor) == factor.times(second.0))
    == (second.1.times(first.0) == second.0.times(first.1))

  factor_cancels(second.1.scaled(divisor), factor.times(second.0), first.0)
  factor_cancels(second.1.times(first.0), second.0.times(first.1), Complex { x: divisor, y: 0 })
}

// Neither is zero, and they point the same way.
pub spec fn Complex.points_like(self, other: Complex) -> Bool {
  opaque
  @turn_to(other).y == 0 and @turn_to(other).x > 0
}

pub proof fn points_like_itself(a: Complex) { claim a.points_like(a) == not a.is_zero() }

pub proof fn pointing_is_mutual(a: Complex, b: Complex) {
  claim a.points_like(b) == b.points_like(a)
  claim if a.points_like(b) { not a.is_zero() and not b.is_zero() }
}

pub proof fn pointing_carries_over(a: Complex, b: Complex, c: Complex) {
  require a.points_like(b), b.points_like(c)
  claim a.points_like(c)

  (first, second) = (a.turn_to(b), b.turn_to(c))
  prove a.turn_to(c).scaled(b.squared_length()) == first.times(second)
}

// So either can stand in for the other.
pub proof fn point_like_the_same(a: Complex, b: Complex, other: Complex) {
  require a.points_like(b)
  claim a.points_like(other) == b.points_like(other)
    and other.points_like(a) == other.points_like(b)

  if b.points_like(other) { pointing_carries_over(a, b, other) }
}

pub proof fn sum_points_like_both(a: Complex, b: Complex) {
  require a.points_like(b)
  claim a.plus(b).points_like(a) and a.plus(b).points_like(b)
}

pub proof fn turn_keeps_direction(a: Complex, turn: Complex) {
  require not a.is_zero()
  claim a.points_like(turn.times(a)) == (turn.y == 0 and turn.x > 0)
}

pub proof fn scaling_keeps_direction(a: Complex, by: Int) {
  require not a.is_zero(), by > 0
  claim a.points_like(a.scaled(by))
}
