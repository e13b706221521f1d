// Each fact is proved for one edge, and then added up along a path.
part of ray

pub proof fn path_splits(path: [Vector], at: Int, start: Vector) {
  require 0 <= at < path.size
  claim is_on(path, start) == (is_on(path[..at + 1], start) or is_on(path[at..], start))
  claim crossing_count(path, start, rightward())
    == crossing_count(path[..at + 1], start, rightward())
      + crossing_count(path[at..], start, rightward())

  last = path.size - 1
  if at < last { path_splits(path[..last], at, start) }
}

// If a ray starts clear of a path, one straight edge between the path's ends can stand in for it.
pub proof fn only_ends_count(path: [Vector], start: Vector) {
  require path.size > 0, is_clear(path, start)

  spec first = way(start, path[0])
  spec last = way(start, path[path.size - 1])
  claim not is_on(path, start) and not touches(first, last)
  claim crossing_count(path, start, rightward()) % 2 == Int(crosses(rightward(), first, last))

  prove every line: Complex {
    if is_all_left(path, start, line) {
      not is_on(path, start)
        and not touches(first, last)
        and crossing_count(path, start, rightward()) % 2 == Int(crosses(rightward(), first, last))
    }
  } by {
    path_left_of_line(path, start, line)
    edge_left_of_line(first, last, line)
  }
}

// Whatever is left of a line can only pass the ray's level on that side of the ray's start.
spec fn crosses_beside(line: Complex, a: Complex, b: Complex) -> Bool {
  line.y < 0 and is_left(rightward(), a) != is_left(rightward(), b)
}

proof fn edge_left_of_line(a: Complex, b: Complex, line: Complex) {
  require is_left(line, a), is_left(line, b)
  claim not touches(a, b)
  claim crosses(rightward(), a, b) == crosses_beside(line, a, b)

  prove a.turn_to(b).y * line.y == line.turn_to(b).y * a.y - line.turn_to(a).y * b.y
}

proof fn path_left_of_line(path: [Vector], start: Vector, line: Complex) {
  require path.size > 0, is_all_left(path, start, line)

  spec last = path.size - 1
  claim not is_on(path, start)
  claim crossing_count(path, start, rightward()) % 2
    == Int(crosses_beside(line, way(start, path[0]), way(start, path[last])))

  if last > 0 {
    path_left_of_line(path[..last], start, line)
    edge_left_of_line(way(start, path[last - 1]), way(start, path[last]), line)
  }
}

// A ray in any direction gives the same answer as one to the right.
pub proof fn any_ray_will_do(ring: [Vector], start: Vector, direction: Complex) {
  require ring.size > 0, not is_on(closed(ring), start), not direction.is_zero()
  claim is_outside(ring, start) == (crossing_count(closed(ring), start, direction) % 2 == 0)

  (path, upward) = (closed(ring), Complex { x: 0, y: 1 })
  if direction.y > 0 {
    path_between_rays(path, start, rightward(), direction)
  } else if direction.y < 0 {
    path_between_rays(path, start, direction, rightward())
  } else {
    path_between_rays(path, start, rightward(), upward)
    if direction.x > 0 {
      path_between_rays(path, start, direction, upward)
    } else {
      path_between_rays(path, start, upward, direction)
    }
  }
}

spec fn is_between(right: Complex, left: Complex, point: Complex) -> Bool {
  is_left(right, point) and not is_left(left, point)
}

// An edge crosses just one of two rays when it enters or leaves the wedge between them.
proof fn edge_between_rays(a: Complex, b: Complex, right: Complex, left: Complex) {
  require not touches(a, b), is_left(right, left)
  claim (crosses(right, a, b) != crosses(left, a, b))
    == (is_between(right, left, a) != is_between(right, left, b))

  prove right.turn_to(left).y * a.turn_to(b).y
    == right.turn_to(a).y * left.turn_to(b).y - right.turn_to(b).y * left.turn_to(a).y

  // An edge that heads straight away from the start crosses neither ray.
  if a.points_like(b) {
    same_way_is_same_side(a, b, right)
    same_way_is_same_side(a, b, left)
  }
}

proof fn same_way_is_same_side(a: Complex, b: Complex, line: Complex) {
  require a.points_like(b)
  claim is_left(line, a) == is_left(line, b)

  prove line.turn_to(b).scaled(a.squared_length()) == line.turn_to(a).times(a.turn_to(b))
}

proof fn path_between_rays(path: [Vector], start: Vector, right: Complex, left: Complex) {
  require path.size > 0, not is_on(path, start), is_left(right, left)

  spec last = path.size - 1
  claim (crossing_count(path, start, right) % 2 != crossing_count(path, start, left) % 2)
    == (is_between(right, left, way(start, path[0]))
      != is_between(right, left, way(start, path[last])))

  if last > 0 {
    path_between_rays(path[..last], start, right, left)
    edge_between_rays(way(start, path[last - 1]), way(start, path[last]), right, left)
  }
}

// It makes no difference where a ring starts, or which way it runs.
proof fn route_is_forgotten(ring: [Vector], route: Route, point: Vector) {
  require ring.size > 0
  claim is_outside(walked(ring, route), point) == is_outside(ring, point)

  start_is_forgotten(if route.is_backward { ring.reversed() } else { ring }, route.start, point)
  start_is_forgotten(ring.reversed(), ring.size - 1, point)
  prove closed(read_from(ring.reversed(), ring.size - 1)) == closed(ring).reversed()
  path_reverses(closed(ring), point)
}

proof fn start_is_forgotten(ring: [Vector], at: Int, point: Vector) {
  claim is_outside(read_from(ring, at), point) == is_outside(ring, point)

  if 0 < at < ring.size {
    (path, restarted) = (closed(ring), closed(read_from(ring, at)))
    path_splits(path, at, point)
    path_splits(restarted, ring.size - at, point)
  }
}

proof fn path_reverses(path: [Vector], start: Vector) {
  claim is_on(path.reversed(), start) == is_on(path, start)
  claim is_on(path, start)
    or crossing_count(path.reversed(), start, rightward())
      == crossing_count(path, start, rightward())

  last = path.size - 1
  if last > 0 {
    path_reverses(path[..last], start)
    path_splits(path.reversed(), 1, start)
    prove path.reversed()[1..] == path[..last].reversed()
    edge_reverses(way(start, path[last - 1]), way(start, path[last]), rightward())
  }
}

proof fn edge_reverses(a: Complex, b: Complex, direction: Complex) {
  claim touches(b, a) == touches(a, b)
  claim touches(a, b) or crosses(direction, b, a) == crosses(direction, a, b)

  if a.points_like(b) { same_way_is_same_side(a, b, direction) }
}

// Nor does it matter how a ring and a point are turned, flipped, scaled or moved together.
proof fn motion_is_forgotten(
  motion: Similarity,
  ring: [Vector],
  new_ring: [Vector],
  point: Vector,
  new_point: Vector,
) {
  require ring.size > 0,
    motion.takes_ring(ring, new_ring),
    motion.takes(point.value(), new_point.value())
  claim is_outside(new_ring, new_point) == is_outside(ring, point)

  prove every route: Route {
    if motion.takes_in_order(walked(ring, route), new_ring) {
      is_outside(new_ring, new_point) == is_outside(ring, point)
    }
  } by {
    walk = walked(ring, route)
    route_is_forgotten(ring, route, point)
    path_moves(motion, closed(walk), closed(new_ring), point, new_point)
    if not is_on(closed(walk), point) { any_ray_will_do(walk, point, ray_before(motion)) }
  }
}

// The direction whose left side a motion takes to the top.
spec fn ray_before(motion: Similarity) -> Complex { motion.factor.conjugate_if(not motion.flips) }

// A flip leaves that ray pointing left, so an edge across its line crosses it or the rightward one.
spec fn swaps_ray(motion: Similarity, a: Complex, b: Complex) -> Bool {
  motion.flips and is_left(ray_before(motion), a) != is_left(ray_before(motion), b)
}

proof fn edge_moves(motion: Similarity, a: Complex, b: Complex, new_a: Complex, new_b: Complex) {
  require motion.divisor > 0, not motion.factor.is_zero()
  require new_a.scaled(motion.divisor) == motion.factor.times(a.flipped_if(motion.flips))
  require new_b.scaled(motion.divisor) == motion.factor.times(b.flipped_if(motion.flips))
  claim touches(new_a, new_b) == touches(a, b)
  claim touches(a, b)
    or (crosses(rightward(), new_a, new_b) != crosses(ray_before(motion), a, b))
      == swaps_ray(motion, a, b)

  (turn, new_turn) = (a.turn_to(b).conjugate_if(motion.flips), new_a.turn_to(new_b))
  prove new_turn.scaled(motion.divisor * motion.divisor)
    == turn.scaled(motion.factor.squared_length())
  edge_reverses(a, b, ray_before(motion))
}

proof fn path_moves(
  motion: Similarity,
  path: [Vector],
  new_path: [Vector],
  start: Vector,
  new_start: Vector,
) {
  require path.size > 0,
    motion.takes_in_order(path, new_path),
    motion.takes(start.value(), new_start.value())

  spec last = path.size - 1
  claim is_on(new_path, new_start) == is_on(path, start)
  claim is_on(path, start)
    or (crossing_count(new_path, new_start, rightward()) % 2
        != crossing_count(path, start, ray_before(motion)) % 2)
      == swaps_ray(motion, way(start, path[0]), way(start, path[last]))

  if last > 0 {
    path_moves(motion, path[..last], new_path[..last], start, new_start)
    (a, b, new_a, new_b) = (path[last - 1], path[last], new_path[last - 1], new_path[last])
    motion.moves_edge(start.value(), a.value(), new_start.value(), new_a.value())
    motion.moves_edge(start.value(), b.value(), new_start.value(), new_b.value())
    edge_moves(motion, way(start, a), way(start, b), way(new_start, new_a), way(new_start, new_b))
  }
}

pub proof fn corner_stays_outside(motion: Similarity, shape: Shape, moved: Shape) {
  require motion.takes_shape(shape, moved)
  claim if has_corner_outside(shape) { has_corner_outside(moved) }

  motion.every_hole_lands(shape.hole_corners(), moved.hole_corners())
  prove every hole: Ring, landed: Ring {
    if motion.takes_ring(hole.corners, landed.corners) and reaches_outside(hole, shape.outline) {
      reaches_outside(landed, moved.outline)
    }
  } by {
    motion.every_corner_lands(hole.corners, landed.corners)
    prove every point: Vector, new_point: Vector {
      if motion.takes(point.value(), new_point.value()) {
        is_outside(moved.outline.corners, new_point) == is_outside(shape.outline.corners, point)
      }
    } by {
      motion_is_forgotten(motion, shape.outline.corners, moved.outline.corners, point, new_point)
    }
  }
}
