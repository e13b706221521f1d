// Exact motions of the plane. One that takes grid points to grid points only needs fractions, even
// when its angle or its scale is irrational.
import ./complex { Complex }
import ./cycle { Route, walked }
import ./ratio
import ./shape { Ring, Shape, in_standard_order, is_in_order, is_standard, sorted_holes }
import ./similarity { Similarity }
import ./vector { Vector }
import ./whole { Whole }

// Flips left to right if `flips`, then turns and scales about the origin, and then moves. As
// complex numbers, it takes p to (factor * p + shift) / divisor, which is in lowest terms.
pub type Motion {
  pub readonly flips: Bool,
  pub readonly factor: Vector,
  pub readonly shift: Vector,
  pub readonly divisor: Whole,
}
  // No motion shrinks the plane to a point.
  claim @divisor.value() > 0 and not @factor.value().is_zero()

pub spec fn Motion.value(self) -> Similarity {
  Similarity {
    flips: @flips,
    factor: @factor.value(),
    shift: @shift.value(),
    divisor: @divisor.value(),
  }
}

// A way to look at a shape: along one of its edges, and either directly or in a mirror.
pub data Frame { start: Vector, end: Vector, is_mirrored: Bool }

// The frame's edge, as it looks from the frame's own side of the mirror.
pub fn Frame.edge(self) -> Vector {
  claim result.value() == @way()

  @end.minus(@start).flipped_if(@is_mirrored)
}

pub spec fn Frame.way(self) -> Complex {
  @end.value().minus(@start.value()).flipped_if(@is_mirrored)
}

pub spec fn Frame.lands_on(self, other: Frame, motion: Similarity) -> Bool {
  motion.flips == (@is_mirrored != other.is_mirrored)
    and motion.takes(@start.value(), other.start.value())
    and motion.takes(@end.value(), other.end.value())
}

// Seen from their own sides of the mirror, two such frames differ only by a turn and a scale.
pub proof fn Frame.way_is_turned(self, other: Frame, motion: Similarity) {
  require @lands_on(other, motion)
  claim motion.divisor > 0 and not motion.factor.is_zero()
  claim other.way().scaled(motion.divisor)
    == motion.factor.conjugate_if(other.is_mirrored).times(@way())

  motion.moves_edge(@start.value(), @end.value(), other.start.value(), other.end.value())
}

// Returns the one motion that takes the first frame to the second.
pub fn Motion.between(from: Frame, to: Frame) -> Motion {
  require from.start != from.end, to.start != to.end
  claim from.lands_on(to, result.value())

  proof from.start.equals_by_value(from.end)
  proof to.start.equals_by_value(to.end)
  flips = from.is_mirrored != to.is_mirrored
  edge = from.end.minus(from.start).flipped_if(flips)
  factor = edge.turn_to(to.end.minus(to.start))
  divisor = edge.squared_length()
  shift = to.start.scaled(divisor).minus(factor.times(from.start.flipped_if(flips)))
  prove factor.value().times(edge.value())
    == to.end.value().minus(to.start.value()).scaled(divisor.value())
  motion = Motion { flips, factor, shift, divisor }
  proof motion.value()
    .edge_lands(from.start.value(), from.end.value(), to.start.value(), to.end.value())
  motion.in_lowest_terms()
}

fn Motion.in_lowest_terms(self) -> Motion {
  claim result.flips == @flips
  claim every from: Complex, to: Complex {
    if @value().takes(from, to) { result.value().takes(from, to) }
  }

  common = @divisor.gcd(@factor.common_factor()).gcd(@shift.common_factor())
  reduced = Motion {
    flips: @flips,
    factor: @factor.without_factor(common),
    shift: @shift.without_factor(common),
    divisor: @divisor.without_factor(common),
  }

  proof @value().common_factor_cancels(reduced.value(), common.value())
  reduced
}

pub fn Motion.keeps_size(self) -> Bool {
  claim result == (@factor.value().squared_length() == @divisor.value() * @divisor.value())

  @factor.squared_length().minus(@divisor.times(@divisor)).is_zero()
}

// Returns none if the point lands between grid points.
fn Motion.moved_point(self, point: Vector) -> Vector? {
  claim if result is some(landed) { @value().takes(point.value(), landed.value()) }
  claim every to: Vector {
    if @value().takes(point.value(), to.value()) { result is not none }
  }

  image = @factor.times(point.flipped_if(@flips)).plus(@shift)
  prove every to: Vector {
    if @value().takes(point.value(), to.value()) {
      image.x.value() % @divisor.value() == 0 and image.y.value() % @divisor.value() == 0
    }
  }

  Vector { x: try image.x.divided_exactly(@divisor), y: try image.y.divided_exactly(@divisor) }
}

// Returns the corners in standard order, or none if one lands between grid points.
fn Motion.moved_corners(self, ring: Ring) -> List<Vector>? {
  claim if result is some(landed) {
    @value().takes_ring(ring.corners, landed) and is_standard(landed)
  }

  claim every to: List<Vector> {
    if @value().takes_ring(ring.corners, to) { result is not none }
  } by {
    @value().every_corner_lands(ring.corners, to)
  }

  var corners = List<Vector>()
  for at, corner in ring.corners {
    invariant @value().takes_in_order(ring.corners[..at], corners)

    corners.push(try @moved_point(corner))
  }

  in_standard_order(corners)
}

// Returns the holes in sorted order, or none if a corner lands between grid points.
fn Motion.moved_holes(self, shape: Shape) -> List<List<Vector>>? {
  claim if result is some(landed) { @value().takes_holes(shape.hole_corners(), landed) }
  claim if result is some(landed) {
    is_in_order(landed) and every hole in landed { is_standard(hole) }
  }

  claim every to: Shape {
    if @value().takes_holes(shape.hole_corners(), to.hole_corners()) { result is not none }
  }

  var holes = List<List<Vector>>()
  for hole in shape.holes { holes.push(try @moved_corners(hole)) }

  spec unsorted = holes
  sorted = sorted_holes(holes)
  proof @value().holes_land_in_this_order(shape.hole_corners(), unsorted, sorted)
  sorted
}

// Moves every corner, and compares the result with the target. This doesn't rely on signatures, so
// it can check them.
pub fn Motion.lands(self, shape: Shape, target: Shape) -> Bool {
  claim result == @value().takes_shape(shape, target)

  outline = @moved_corners(shape.outline) else return false
  holes = @moved_holes(shape) else return false
  proof if @value().takes_shape(shape, target) {
    @value().ring_lands_once(shape.outline.corners, outline, target.outline.corners)
    @value().holes_land_once(shape.hole_corners(), holes, target.hole_corners())
  }

  outline == target.outline.corners and holes == target.holes.map(hole => hole.corners)
}
