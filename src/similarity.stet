// What it means for one shape to land on another. The claims are written in these terms, and none
// of this runs.
import ./complex { Complex }
import ./cycle { Route, walked }
import ./shape { Shape }
import ./vector { Vector }

// Flips left to right if `flips`, and then takes p to (factor * p + shift) / divisor. Any way of
// turning, flipping, scaling and moving one polygon of the grid onto another can be written so.
pub spec data Similarity { flips: Bool, factor: Complex, shift: Complex, divisor: Int }

pub spec fn Similarity.takes(self, from: Complex, to: Complex) -> Bool {
  opaque
  @divisor > 0
    and not @factor.is_zero()
    and @factor.times(from.flipped_if(@flips)).plus(@shift) == to.scaled(@divisor)
}

pub spec fn Similarity.takes_in_order(self, from: [Vector], to: [Vector]) -> Bool {
  from.size == to.size and every at in 0..from.size { @takes(from[at].value(), to[at].value()) }
}

// The corners land one for one, in order around the ring, from some start and in some direction.
pub spec fn Similarity.takes_ring(self, from: [Vector], to: [Vector]) -> Bool {
  opaque
  any route: Route { @takes_in_order(walked(from, route), to) }
}

pub spec fn Similarity.takes_each(self, from: [List<Vector>], to: [List<Vector>]) -> Bool {
  from.size == to.size and every at in 0..from.size { @takes_ring(from[at], to[at]) }
}

// The holes land one for one, in some order. So a hole that's drawn twice needs two to land on.
pub spec fn Similarity.takes_holes(self, from: [List<Vector>], to: [List<Vector>]) -> Bool {
  opaque
  any order: Order<List<Vector>> {
    is_permutation(order.items, to) and @takes_each(from, order.items)
  }
}

spec data Order<T> { items: List<T> }

pub spec fn Similarity.takes_shape(self, from: Shape, to: Shape) -> Bool {
  @takes_ring(from.outline.corners, to.outline.corners)
    and @takes_holes(from.hole_corners(), to.hole_corners())
}

pub proof fn Similarity.holes_land_in_this_order(
  self,
  from: [List<Vector>],
  order: [List<Vector>],
  to: [List<Vector>],
) {
  require @takes_each(from, order), is_permutation(order, to)
  claim @takes_holes(from, to)

  witness = Order<List<Vector>> { items: order }
  prove is_permutation(witness.items, to) and @takes_each(from, witness.items)
}
