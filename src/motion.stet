// Exact motions of the plane. One that takes grid points to grid points only needs fractions, even
// when its angle or its scale is irrational.
import ./complex
import ./shape { Ring, Shape, in_standard_order }
import ./similarity { Similarity }
import ./vector { Vector }
import ./whole { Whole }

// Flips left to right if `flips`, then turns and scales about the origin, and then moves. As
// complex numbers, it takes p to (factor * p + shift) / divisor, which is in lowest terms.
pub type Motion {
  pub readonly flips: Bool,
  pub readonly factor: Vector,
  pub readonly shift: Vector,
  pub readonly divisor: Whole,
}
  // No motion shrinks the plane to a point.
  claim @divisor.value() > 0 and not @factor.value().is_zero()

pub spec fn Motion.value(self) -> Similarity {
  Similarity {
    flips: @flips,
    factor: @factor.value(),
    shift: @shift.value(),
    divisor: @divisor.value(),
  }
}

// A way to look at a shape: along one of its edges, and either directly or in a mirror.
pub data Frame { start: Vector, end: Vector, is_mirrored: Bool }

// The frame's edge, as it looks from the frame's own side of the mirror.
pub fn Frame.edge(self) -> Vector { @end.minus(@start).flipped_if(@is_mirrored) }

// Returns the one motion that takes the first frame to the second.
pub fn Motion.between(from: Frame, to: Frame) -> Motion {
  require from.start != from.end, to.start != to.end

  proof from.start.equals_by_value(from.end)
  proof to.start.equals_by_value(to.end)
  flips = from.is_mirrored != to.is_mirrored
  edge = from.end.minus(from.start).flipped_if(flips)
  factor = edge.turn_to(to.end.minus(to.start))
  proof complex.product_is_not_zero(edge.value(), to.end.value().minus(to.start.value()))
  divisor = edge.squared_length()
  shift = to.start.scaled(divisor).minus(factor.times(from.start.flipped_if(flips)))
  Motion { flips, factor, shift, divisor }.in_lowest_terms()
}

fn Motion.in_lowest_terms(self) -> Motion {
  common = @divisor.gcd(@factor.common_factor()).gcd(@shift.common_factor())
  Motion {
    flips: @flips,
    factor: @factor.without_factor(common),
    shift: @shift.without_factor(common),
    divisor: @divisor.without_factor(common),
  }
}

pub fn Motion.keeps_size(self) -> Bool { @factor.squared_length() == @divisor.times(@divisor) }

// Returns none if the point lands between grid points.
fn Motion.moved_point(self, point: Vector) -> Vector? {
  claim if result is some(landed) { @value().takes(point.value(), landed.value()) }

  image = @factor.times(point.flipped_if(@flips)).plus(@shift)
  Vector { x: try image.x.divided_exactly(@divisor), y: try image.y.divided_exactly(@divisor) }
}

// Returns the corners in standard order, or none if one lands between grid points.
fn Motion.moved_corners(self, ring: Ring) -> List<Vector>? {
  claim if result is some(landed) { @value().takes_ring(ring.corners, landed) }

  var corners = List<Vector>()
  for at, corner in ring.corners {
    invariant @value().takes_in_order(ring.corners[..at], corners)

    corners.push(try @moved_point(corner))
  }

  in_standard_order(corners)
}

// Moves every corner, and compares the result with the target. This doesn't rely on signatures, so
// it can check them.
pub fn Motion.lands(self, shape: Shape, target: Shape) -> Bool {
  claim if result { @value().takes_shape(shape, target) }

  if @moved_corners(shape.outline) != target.outline.corners { return false }
  var holes = List<List<Vector>>()
  for at, hole in shape.holes {
    invariant holes.size == at
    invariant every done in 0..at { @value().takes_ring(shape.holes[done].corners, holes[done]) }

    holes.push(@moved_corners(hole) else return false)
  }

  spec landed = holes
  if holes.sorted() != target.holes.map(hole => hole.corners) { return false }
  proof @value().holes_land_in_this_order(shape.hole_corners(), landed, target.hole_corners())
  true
}
