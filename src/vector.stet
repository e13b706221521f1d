// Points and displacements on the grid. x points right and y points up.
import ./whole { Whole }

pub data Vector { x: Whole, y: Whole }

Vector is Ordered

pub fn Vector.new(x: Int, y: Int) -> Vector { Vector { x: Whole(x), y: Whole(y) } }

pub fn Vector.minus(self, other: Vector) -> Vector {
  Vector { x: @x.minus(other.x), y: @y.minus(other.y) }
}

pub fn Vector.dot(self, other: Vector) -> Whole { @x.times(other.x).plus(@y.times(other.y)) }

// This is positive if `other` points to the left of this vector, and zero if they're parallel.
pub fn Vector.cross(self, other: Vector) -> Whole { @x.times(other.y).minus(@y.times(other.x)) }
