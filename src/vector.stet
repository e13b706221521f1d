// Points and displacements on the grid. x points right and y points up.
import ./complex { Complex }
import ./ratio { Ratio, is_reduced, one_over }
import ./whole { Whole }

pub data Vector { x: Whole, y: Whole }

Vector is Ordered

pub spec fn Vector.value(self) -> Complex { Complex { x: @x.value(), y: @y.value() } }

pub proof fn Vector.equals_by_value(self, other: Vector) {
  claim (self == other) == (@value() == other.value())

  @x.equals_by_value(other.x)
  @y.equals_by_value(other.y)
}

pub fn Vector.new(x: Int, y: Int) -> Vector { Vector { x: Whole(x), y: Whole(y) } }

pub fn Vector.plus(self, other: Vector) -> Vector {
  claim result.value() == @value().plus(other.value())

  Vector { x: @x.plus(other.x), y: @y.plus(other.y) }
}

pub fn total(vectors: [Vector]) -> Vector {
  var sum = Vector(0, 0)
  for vector in vectors { sum = sum.plus(vector) }
  sum
}

pub fn Vector.minus(self, other: Vector) -> Vector {
  claim result.value() == @value().minus(other.value())

  Vector { x: @x.minus(other.x), y: @y.minus(other.y) }
}

pub fn Vector.dot(self, other: Vector) -> Whole {
  claim result.value() == @value().turn_to(other.value()).x

  @x.times(other.x).plus(@y.times(other.y))
}

// This is positive if `other` points to the left of this vector, and zero if they're parallel.
pub fn Vector.cross(self, other: Vector) -> Whole {
  claim result.value() == @value().turn_to(other.value()).y

  @x.times(other.y).minus(@y.times(other.x))
}

pub fn Vector.squared_length(self) -> Whole {
  claim result.value() == @value().squared_length()

  @dot(self)
}

pub fn Vector.scaled(self, by: Whole) -> Vector {
  claim result.value() == @value().scaled(by.value())

  Vector { x: @x.times(by), y: @y.times(by) }
}

// Multiplies the two as complex numbers, which adds their angles and multiplies their lengths.
pub fn Vector.times(self, other: Vector) -> Vector {
  claim result.value() == @value().times(other.value())

  Vector {
    x: @x.times(other.x).minus(@y.times(other.y)),
    y: @x.times(other.y).plus(@y.times(other.x)),
  }
}

// The exact turn from this direction to the other: its cosine and sine, times both lengths.
pub fn Vector.turn_to(self, other: Vector) -> Vector {
  claim result.value() == @value().turn_to(other.value())

  Vector { x: @dot(other), y: @cross(other) }
}

// Swaps left and right.
pub fn Vector.flipped_if(self, flips: Bool) -> Vector {
  claim result.value() == @value().flipped_if(flips)

  if flips { Vector { x: @x.negated(), y: @y } } else { self }
}

// The greatest common divisor of x and y.
pub fn Vector.common_factor(self) -> Whole { @x.gcd(@y) }

pub fn Vector.without_factor(self, factor: Whole) -> Vector {
  proved require factor.value() > 0 and one_over(factor.value()).keeps_on_grid(@value())
  claim factor.value() > 0 and result.value().scaled(factor.value()) == @value()

  Vector { x: @x.without_factor(factor), y: @y.without_factor(factor) }
}

// The shortest vector of the grid that points the same way.
pub fn Vector.reduced(self) -> Vector {
  proved require not @value().is_zero()
  claim is_reduced(result.value()) and result.value().points_like(@value())

  common = @common_factor()
  shortest = @without_factor(common)
  prove every scale: Ratio {
    if scale.keeps_on_grid(shortest.value()) { scale.keeps_whole(1) }
  } by {
    scale.keeps_quotient(@x.value(), common.value(), shortest.x.value())
    scale.keeps_quotient(@y.value(), common.value(), shortest.y.value())
    scale.keeps_quotient(common.value(), common.value(), 1)
  }

  proof complex.scaling_keeps_direction(shortest.value(), common.value())
  shortest
}
