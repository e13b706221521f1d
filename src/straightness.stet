// Finds the corners that are so nearly straight that rounding a copy may add or remove them.
part proofs/straightness

import ./complex { Complex }
import ./cycle { item_after, item_before }
import ./shape { Ring, Shape, way }
import ./vector { Vector }
import ./whole { Whole }

// Whether the outline or a hole has a real corner that's less than 1.5 from the edge that would
// join the real corners on either side of it.
pub fn has_almost_straight_corner(shape: Shape) -> Bool {
  claim result
    == (bends_slightly(shape.outline) or any hole in shape.holes { bends_slightly(hole) })

  has_slight_bend(shape.outline) or shape.holes.any(has_slight_bend)
}

spec fn bends_slightly(ring: Ring) -> Bool {
  any at in 0..ring.corners.size {
    passes_close(
      way(item_before(ring.corners, at), item_after(ring.corners, at)),
      way(item_before(ring.corners, at), ring.corners[at]),
    )
  }
}

// Some point of the edge is less than 1.5 from the corner. Both are measured from the edge's start.
spec fn passes_close(edge: Complex, corner: Complex) -> Bool {
  opaque
  any spot: Spot { spot.is_close(edge, corner) }
}

// The point that's `done / whole` of the way along an edge.
spec data Spot { done: Int, whole: Int }

spec fn Spot.is_close(self, edge: Complex, corner: Complex) -> Bool {
  opaque
  0 <= @done <= @whole and 4 * @miss(edge, corner) < 9 * @whole * @whole
}

// The square of its distance from the corner, times that of `whole`.
spec fn Spot.miss(self, edge: Complex, corner: Complex) -> Int {
  corner.scaled(@whole).minus(edge.scaled(@done)).squared_length()
}

fn has_slight_bend(ring: Ring) -> Bool {
  claim result == bends_slightly(ring)

  any at in 0..ring.corners.size {
    is_almost_straight(
      item_before(ring.corners, at),
      ring.corners[at],
      item_after(ring.corners, at),
    )
  }
}

// At the tip of a slit, `from` and `to` may be the same point.
fn is_almost_straight(from: Vector, corner: Vector, to: Vector) -> Bool {
  claim result == passes_close(way(from, to), way(from, corner))

  (edge, offset) = (to.minus(from), corner.minus(from))
  proof nearest_spot_tells(edge.value(), offset.value())
  (along, span) = (edge.dot(offset), edge.squared_length())
  if along.sign() <= 0 { return is_close(offset.squared_length(), Whole(1)) }
  if not along.is_less(span) {
    return is_close(offset.minus(edge).squared_length(), Whole(1))
  }

  across = edge.cross(offset)
  is_close(across.times(across), span)
}

// Whether a distance is less than 1.5, given its square as a fraction.
fn is_close(square: Whole, divisor: Whole) -> Bool {
  square.times(Whole(4)).is_less(divisor.times(Whole(9)))
}
