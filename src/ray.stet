// What it means for a point to be outside a ring. The claims are written in these terms, and none
// of this runs.
part proofs/ray

import ./complex { Complex }
import ./cycle { Route, read_from, walked }
import ./shape { Ring, Shape, way }
import ./similarity { Similarity }
import ./vector { Vector }

pub spec fn has_corner_outside(shape: Shape) -> Bool {
  any hole in shape.holes { reaches_outside(hole, shape.outline) }
}

spec fn reaches_outside(hole: Ring, outline: Ring) -> Bool {
  any corner in hole.corners { is_outside(outline.corners, corner) }
}

// The point isn't on the ring, and a ray from it crosses the ring an even number of times.
pub spec fn is_outside(ring: [Vector], point: Vector) -> Bool {
  not is_on(closed(ring), point) and crossing_count(closed(ring), point, rightward()) % 2 == 0
}

pub spec fn closed(ring: [Vector]) -> [Vector] { ring + ring.first_items(1) }

pub spec fn rightward() -> Complex { Complex { x: 1, y: 0 } }

pub spec fn is_on(path: [Vector], point: Vector) -> Bool {
  any at in 1..path.size { touches(way(point, path[at - 1]), way(point, path[at])) }
}

pub spec fn crossing_count(path: [Vector], start: Vector, direction: Complex) -> Int {
  claim result >= 0

  if path.size < 2 { return 0 }
  last = path.size - 1
  crossing_count(path[..last], start, direction)
    + Int(crosses(direction, way(start, path[last - 1]), way(start, path[last])))
}

// The edge from a to b has (0, 0) on it.
pub spec fn touches(a: Complex, b: Complex) -> Bool {
  opaque
  a.turn_to(b).y == 0 and a.turn_to(b).x <= 0
}

// An edge that doesn't touch (0, 0) passes from one side of a ray from there to the other, ahead of
// its start. An end that's on the ray counts as being on its right.
pub spec fn crosses(direction: Complex, a: Complex, b: Complex) -> Bool {
  is_left(direction, a) != is_left(direction, b) and is_left(direction, b) == is_left(a, b)
}

pub spec fn is_left(direction: Complex, point: Complex) -> Bool {
  opaque
  direction.turn_to(point).y > 0
}

// Some line through the point has all of the path on one side of it.
pub spec fn is_clear(path: [Vector], point: Vector) -> Bool {
  any line: Complex { is_all_left(path, point, line) }
}

pub spec fn is_all_left(path: [Vector], point: Vector, line: Complex) -> Bool {
  opaque
  every corner in path { is_left(line, way(point, corner)) }
}
