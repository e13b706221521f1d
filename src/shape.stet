// Polygons with holes, in a standard form. The form forgets where each ring started, which way it
// ran, its needless corners and the order of the holes, so nothing later can depend on those.
import ./cycle
import ./vector { Vector }

// The outline of a shape, or of one of its holes.
pub type Ring { pub readonly corners: List<Vector> }

Ring is Ordered

// Returns none if the points are all on one line.
pub fn Ring.through(points: [Vector]) -> Ring? {
  corners = without_straight_corners(without_repeats(points))
  if not has_bend(corners) { return none }
  Ring { corners: in_standard_order(corners) }
}

fn without_repeats(points: [Vector]) -> List<Vector> {
  var kept = List<Vector>()
  for at, point in points {
    if point != cycle.item_after(points, at) { kept.push(point) }
  }

  kept
}

fn without_straight_corners(points: [Vector]) -> List<Vector> {
  var kept = List<Vector>()
  for at, point in points {
    if not goes_straight(cycle.item_before(points, at), point, cycle.item_after(points, at)) {
      kept.push(point)
    }
  }

  kept
}

// A line that doubles back doesn't go straight, so the tip of a slit counts as a corner.
fn goes_straight(from: Vector, corner: Vector, to: Vector) -> Bool {
  arriving = corner.minus(from)
  leaving = to.minus(corner)
  arriving.cross(leaving).is_zero() and arriving.dot(leaving).sign() > 0
}

fn has_bend(corners: [Vector]) -> Bool {
  if corners.size < 3 { return false }
  first_edge = corners[1].minus(corners[0])
  corners.any(corner => not first_edge.cross(corner.minus(corners[0])).is_zero())
}

// Returns the same list for a ring of corners, whatever its start and its direction.
pub fn in_standard_order(corners: [Vector]) -> List<Vector> {
  require corners.size > 0

  forward = cycle.least_rotation(corners)
  backward = cycle.least_rotation(forward.reversed())
  if backward < forward { backward } else { forward }
}

pub type Shape { pub readonly outline: Ring, pub readonly holes: List<Ring> }

pub fn Shape.new(take outline: Ring, take holes: List<Ring>) -> Shape {
  Shape { outline, holes: holes.sorted() }
}
