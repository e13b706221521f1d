// Polygons with holes, in a standard form. The form forgets where each ring started, which way it
// ran, its needless corners and the order of the holes, so nothing later can depend on those.
part proofs/shape

import ./complex { Complex }
import ./cycle { Route, has_no_repeats, is_walk_of, neighborhoods, read_from, walked }
import ./vector { Vector }

// The outline of a shape, or of one of its holes.
pub type Ring { pub readonly corners: List<Vector> }
  claim @corners.size >= 3 and has_no_repeats(@corners) and is_standard(@corners)

Ring is Ordered

// Returns none if the points are all on one line.
pub fn Ring.through(points: [Vector]) -> Ring? {
  // A ring has all of the real corners that were drawn, in their order, and no others.
  claim if result is some(ring) {
    is_walk_of(ring.corners, real_corners(distinct_points(points)))
  }

  claim (result is none) == are_in_line(real_corners(distinct_points(points)))

  corners = without_straight_corners(without_repeats(points))
  proof corners_are_apart(points)
  if not has_bend(corners) { return none }
  Ring { corners: in_standard_order(corners) }
}

// The corner that an outline starts at makes no difference to its Ring.
pub proof fn start_is_forgotten(points: [Vector], restarted: [Vector], start: Int) {
  require 0 <= start <= points.size, restarted == points[start..] + points[..start]
  claim Ring.through(restarted) == Ring.through(points)

  distinct_points_ignore_start(points, start)
  real_corners_ignore_start(distinct_points(points), distinct_before(points, start))
  cycle.readings_are_walks(real_corners(distinct_points(points)))
  only_corners_count(restarted, points)
}

// Nor does it matter whether that corner is repeated at the end.
pub proof fn closing_point_is_forgotten(points: [Vector], closed: [Vector]) {
  require points.size > 0, closed == points + [points[0]]
  claim Ring.through(closed) == Ring.through(points)

  closing_point_is_dropped(points)
}

// Nor which way the outline runs.
pub proof fn direction_is_forgotten(points: [Vector], backward: [Vector]) {
  require backward == points.reversed()
  claim Ring.through(backward) == Ring.through(points)

  corners_ignore_direction(points)
  only_corners_count(backward, points)
}

// Nor does a needless corner, wherever it's put: a repeated point, or one along an edge.
pub proof fn needless_corner_is_forgotten(
  points: [Vector],
  padded: [Vector],
  at: Int,
  extra: Vector,
) {
  require 0 <= at < points.size, padded == points[..at] + [extra] + points[at..]
  require extra == points[at] or lies_between(neighborhoods(points)[at].0, extra, points[at])
  claim Ring.through(padded) == Ring.through(points)

  // Start both just after the extra point, so that it comes last.
  restarted = read_from(points, at)
  prove read_from(padded, at + 1) == restarted + [extra]
  if extra == points[at] {
    closing_point_is_dropped(restarted)
  } else {
    point_on_last_edge_is_dropped(restarted, extra)
  }

  corners_ignore_start(points, at)
  corners_ignore_start(padded, at + 1)
  corners = real_corners(distinct_points(restarted))
  cycle.walks_back(corners, real_corners(distinct_points(padded)))
  cycle.walks_join(
    real_corners(distinct_points(padded)),
    corners,
    real_corners(distinct_points(points)),
  )
  only_corners_count(padded, points)
}

fn without_repeats(points: [Vector]) -> List<Vector> {
  claim result == distinct_points(points)

  var kept = List<Vector>()
  for at, point in points {
    invariant kept == unrepeated(neighborhoods(points)[..at])

    if point != cycle.item_after(points, at) { kept.push(point) }
  }

  kept
}

fn without_straight_corners(points: [Vector]) -> List<Vector> {
  claim result == real_corners(points)

  var kept = List<Vector>()
  for at, point in points {
    invariant kept == bends(neighborhoods(points)[..at])

    if not goes_straight(cycle.item_before(points, at), point, cycle.item_after(points, at)) {
      kept.push(point)
    }
  }

  kept
}

// A line that doubles back doesn't go straight, so the tip of a slit counts as a corner.
fn goes_straight(from: Vector, corner: Vector, to: Vector) -> Bool {
  claim result == lies_between(from, corner, to)

  arriving = corner.minus(from)
  leaving = to.minus(corner)
  arriving.cross(leaving).is_zero() and arriving.dot(leaving).sign() > 0
}

fn has_bend(corners: [Vector]) -> Bool {
  proved require has_no_repeats(corners)
  claim result == not are_in_line(corners)
  claim if result { corners.size >= 3 }

  proof first_edge_tells(corners)
  if corners.size < 3 { return false }
  corners.any(corner => makes_triangle(corners[0], corners[1], corner))
}

fn makes_triangle(a: Vector, b: Vector, c: Vector) -> Bool {
  claim result == not is_flat(a.value(), b.value(), c.value())

  not b.minus(a).cross(c.minus(a)).is_zero()
}

// No other start or direction makes the corners read less.
pub spec fn is_standard(corners: [Vector]) -> Bool {
  opaque
  every route: Route { corners <= walked(corners, route) }
}

// Returns the same list for a ring of corners, whatever its start and its direction.
pub fn in_standard_order(corners: [Vector]) -> List<Vector> {
  require corners.size > 0
  claim is_walk_of(result, corners)
  claim is_standard(result)
  claim if has_no_repeats(corners) { has_no_repeats(result) } by {
    cycle.walk_has_no_repeats(result, corners)
  }

  proof cycle.readings_are_walks(corners)
  forward = cycle.least_rotation(corners)
  backward = cycle.least_rotation(corners.reversed())
  proof lesser_walk_is_standard(forward, backward, corners)
  if backward < forward { backward } else { forward }
}

pub type Shape { pub readonly outline: Ring, pub readonly holes: List<Ring> }
  claim is_in_order(@holes)

pub spec fn is_in_order<T: Exact + Ordered>(items: [T]) -> Bool {
  every later in 0..items.size {
    every earlier in 0..later { not items[later] < items[earlier] }
  }
}

// Puts holes in the order that a Shape keeps them in.
pub fn sorted_holes(take holes: List<List<Vector>>) -> List<List<Vector>> {
  claim is_permutation(result, old holes) and is_in_order(result)

  proof holes_can_be_sorted(holes)
  holes.sort_with((a, b) => a < b)
  holes
}

pub spec fn Shape.hole_corners(self) -> [List<Vector>] { @holes.map(hole => hole.corners) }

pub fn Shape.new(take outline: Ring, take holes: List<Ring>) -> Shape {
  claim result.outline == old outline and is_permutation(result.holes, old holes)

  Shape { outline, holes: holes.sorted() }
}

// The order in which the holes are drawn makes no difference to a Shape.
pub proof fn hole_order_is_forgotten(outline: Ring, holes: List<Ring>, shuffled: List<Ring>) {
  require is_permutation(shuffled, holes)
  claim Shape(outline, shuffled) == Shape(outline, holes)

  sorted_order_is_unique(Shape(outline, shuffled).holes, Shape(outline, holes).holes)
}

// Whether two holes have the same real corners in order, from any start and in either direction.
pub fn Shape.has_repeated_hole(self) -> Bool {
  claim result == any later in 0..@holes.size {
    any earlier in 0..later { is_walk_of(@holes[later].corners, @holes[earlier].corners) }
  }

  // In the standard form, those two are equal, and so are next to each other.
  proof repeats_are_neighbors(@holes)
  any at in 1..@holes.size { @holes[at] == @holes[at - 1] }
}
