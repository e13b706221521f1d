// What it means for one shape to land on another. The claims are written in these terms, and none
// of this runs.
part proofs/similarity

import ./complex { Complex }
import ./cycle { Route, is_walk_of, walked }
import ./shape { Shape, is_in_order, is_standard }
import ./vector { Vector }

// Flips left to right if `flips`, and then takes p to (factor * p + shift) / divisor. Any way of
// turning, flipping, scaling and moving one polygon of the grid onto another can be written so.
pub spec data Similarity { flips: Bool, factor: Complex, shift: Complex, divisor: Int }

pub spec fn Similarity.takes(self, from: Complex, to: Complex) -> Bool {
  opaque
  @divisor > 0
    and not @factor.is_zero()
    and @factor.times(from.flipped_if(@flips)).plus(@shift) == to.scaled(@divisor)
}

// They're the same motion, though their numbers may differ by a common factor.
pub spec fn Similarity.moves_like(self, other: Similarity) -> Bool {
  opaque
  @flips == other.flips
    and every from: Complex, to: Complex { @takes(from, to) == other.takes(from, to) }
}

pub spec fn Similarity.takes_in_order(self, from: [Vector], to: [Vector]) -> Bool {
  from.size == to.size and every at in 0..from.size { @takes(from[at].value(), to[at].value()) }
}

// The corners land one for one, in order around the ring, from some start and in some direction.
pub spec fn Similarity.takes_ring(self, from: [Vector], to: [Vector]) -> Bool {
  opaque
  any route: Route { @takes_in_order(walked(from, route), to) }
}

pub spec fn Similarity.takes_each(self, from: [List<Vector>], to: [List<Vector>]) -> Bool {
  from.size == to.size and every at in 0..from.size { @takes_ring(from[at], to[at]) }
}

// The holes land one for one, in some order. So a hole that's drawn twice needs two to land on.
pub spec fn Similarity.takes_holes(self, from: [List<Vector>], to: [List<Vector>]) -> Bool {
  opaque
  any order: Order<List<Vector>> { @pairs_holes(from, to, order) }
}

spec fn Similarity.pairs_holes(
  self,
  from: [List<Vector>],
  to: [List<Vector>],
  order: Order<List<Vector>>,
) -> Bool {
  opaque
  is_permutation(order.items, to) and @takes_each(from, order.items)
}

spec data Order<T> { items: List<T> }

pub spec fn Similarity.takes_shape(self, from: Shape, to: Shape) -> Bool {
  @takes_ring(from.outline.corners, to.outline.corners)
    and @takes_holes(from.hole_corners(), to.hole_corners())
}
