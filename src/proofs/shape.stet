// Whether a point is dropped depends only on its two neighbors, which no change of start affects.
part of shape

spec fn way(from: Vector, to: Vector) -> Complex { to.value().minus(from.value()) }

spec fn lies_between(from: Vector, corner: Vector, to: Vector) -> Bool {
  way(from, corner).points_like(way(corner, to))
}

spec fn is_flat(a: Complex, b: Complex, c: Complex) -> Bool {
  opaque
  b.minus(a).turn_to(c.minus(a)).y == 0
}

spec fn are_in_line(points: [Vector]) -> Bool {
  opaque
  every a in points {
    every b in points {
      every c in points { is_flat(a.value(), b.value(), c.value()) }
    }
  }
}

spec fn unrepeated(around: [(Vector, Vector, Vector)]) -> [Vector] {
  around.filter(three => three.1 != three.2).map(three => three.1)
}

spec fn bends(around: [(Vector, Vector, Vector)]) -> [Vector] {
  around.filter(three => not lies_between(three.0, three.1, three.2)).map(three => three.1)
}

spec fn distinct_points(points: [Vector]) -> [Vector] { unrepeated(neighborhoods(points)) }

spec fn real_corners(points: [Vector]) -> [Vector] { bends(neighborhoods(points)) }

// Where a start ends up once points have been dropped.
spec fn distinct_before(points: [Vector], start: Int) -> Int {
  require 0 <= start <= points.size

  unrepeated(neighborhoods(points)[..start]).size
}

spec fn corners_before(points: [Vector], start: Int) -> Int {
  require 0 <= start <= points.size

  bends(neighborhoods(points)[..start]).size
}

proof fn distinct_points_ignore_start(points: [Vector], start: Int) {
  require 0 <= start <= points.size
  claim distinct_before(points, start) <= distinct_points(points).size
  claim distinct_points(read_from(points, start))
    == read_from(distinct_points(points), distinct_before(points, start))

  cycle.neighbors_ignore_start(points, start)
}

proof fn real_corners_ignore_start(points: [Vector], start: Int) {
  require 0 <= start <= points.size
  claim corners_before(points, start) <= real_corners(points).size
  claim real_corners(read_from(points, start))
    == read_from(real_corners(points), corners_before(points, start))

  cycle.neighbors_ignore_start(points, start)
  (head, tail) = (neighborhoods(points)[..start], neighborhoods(points)[start..])
  prove neighborhoods(points) == head + tail
}

proof fn order_ignores_start(corners: [Vector], restarted: [Vector], start: Int) {
  require corners.size > 0, 0 <= start <= corners.size, restarted == read_from(corners, start)
  claim in_standard_order(restarted) == in_standard_order(corners)

  cycle.least_rotation_ignores_start(corners, restarted, start)
  cycle.least_rotation_ignores_start(corners.reversed(), restarted.reversed(), corners.size - start)
}

proof fn closing_point_is_dropped(points: [Vector]) {
  require points.size > 0
  claim distinct_points(points + [points[0]]) == distinct_points(points)

  (open, closed) = (neighborhoods(points), neighborhoods(points + [points[0]]))
  prove open == [open[0]] + open[1..]
  prove closed == [closed[0]] + open[1..] + [closed[points.size]]
  prove unrepeated([closed[0]]) == unrepeated([open[0]])
  prove unrepeated([closed[points.size]]).is_empty()
}

// A run of repeats ends at the point that it began with.
proof fn repeats_are_dropped(points: [Vector], count: Int) {
  require 0 <= count <= points.size, points.size > 0

  spec kept = unrepeated(neighborhoods(points)[..count])
  spec next = points[if count < points.size { count } else { 0 }]
  claim every at in 1..kept.size { kept[at - 1] != kept[at] }
  claim if kept.is_empty() {
    next == points[0]
  } else {
    kept[0] == points[0] and kept[kept.size - 1] != next
  }

  if count > 0 {
    repeats_are_dropped(points, count - 1)
    earlier = unrepeated(neighborhoods(points)[..count - 1])
    prove kept == if points[count - 1] == next { earlier } else { earlier + [points[count - 1]] }
  }
}

// Between two bends, the line keeps its direction.
proof fn line_runs_straight(points: [Vector], count: Int) {
  require 0 <= count <= points.size, points.size > 0, has_no_repeats(points)

  spec kept = bends(neighborhoods(points)[..count])
  spec next = points[if count < points.size { count } else { 0 }]
  spec heading = way(points[if count > 0 { count - 1 } else { points.size - 1 }], next)
  spec first_heading = way(points[points.size - 1], points[0])
  claim every at in 1..kept.size { kept[at - 1] != kept[at] }
  claim if kept.is_empty() and count > 0 {
    heading.points_like(first_heading) and way(points[0], next).points_like(heading)
  }

  claim if not kept.is_empty() {
    way(kept[kept.size - 1], next).points_like(heading)
      and (kept[0] == points[0] or way(points[0], kept[0]).points_like(first_heading))
  }

  if count > 0 {
    line_runs_straight(points, count - 1)
    earlier = bends(neighborhoods(points)[..count - 1])
    (before, point) =
      (points[if count > 1 { count - 2 } else { points.size - 1 }], points[count - 1])
    prove kept == if lies_between(before, point, next) { earlier } else { earlier + [point] }
    if lies_between(before, point, next) {
      complex.pointing_is_mutual(way(before, point), heading)
      complex.point_like_the_same(way(before, point), heading, first_heading)
      if count > 1 {
        from = earlier.last() else points[0]
        complex.pointing_carries_over(way(from, point), way(before, point), heading)
        complex.sum_points_like_both(way(from, point), heading)
      }
    } else {
      cycle.differs_from_next(points, count - 1)
      point.equals_by_value(next)
      complex.points_like_itself(heading)
      if earlier.is_empty() and count > 1 {
        complex.pointing_carries_over(way(points[0], point), way(before, point), first_heading)
      }
    }
  }
}

// Dropping the points along the edges never brings two equal corners together.
proof fn corners_are_apart(drawn: [Vector]) {
  claim has_no_repeats(real_corners(distinct_points(drawn)))

  points = distinct_points(drawn)
  corners = real_corners(points)
  if corners.size > 0 {
    prove has_no_repeats(points) by { repeats_are_dropped(drawn, drawn.size) }
    line_runs_straight(points, points.size)
    (leaving, arriving) = (way(corners[corners.size - 1], points[0]), way(points[0], corners[0]))
    heading = way(points[points.size - 1], points[0])
    complex.pointing_is_mutual(leaving, heading)
    if corners[0] != points[0] {
      complex.point_like_the_same(arriving, heading, leaving)
      complex.sum_points_like_both(leaving, arriving)
      complex.pointing_is_mutual(leaving.plus(arriving), leaving)
    }

    prove corners[0] != corners[corners.size - 1]
  }
}

proof fn all_on_one_line(from: Complex, to: Complex, a: Complex, b: Complex, c: Complex) {
  require from != to, is_flat(from, to, a), is_flat(from, to, b), is_flat(from, to, c)
  claim is_flat(a, b, c)

  line = to.minus(from)
  (first, second) = (line.turn_to(b.minus(a)), line.turn_to(c.minus(a)))
  prove first.y == 0 and second.y == 0
  prove b.minus(a).turn_to(c.minus(a)).y * line.squared_length() == first.turn_to(second).y
}

// If every corner is in line with the first edge, any three are in line.
proof fn first_edge_tells(corners: [Vector]) {
  require has_no_repeats(corners)
  claim are_in_line(corners)
    == (corners.size < 3 or every corner in corners {
      is_flat(corners[0].value(), corners[1].value(), corner.value())
    })

  if corners.size < 3 {
    prove every a in corners {
      every b in corners {
        every c in corners { is_flat(a.value(), b.value(), c.value()) }
      }
    } by {
      prove a == b or b == c or a == c
    }
  } else if every corner in corners {
    is_flat(corners[0].value(), corners[1].value(), corner.value())
  } {
    cycle.differs_from_next(corners, 0)
    corners[0].equals_by_value(corners[1])
    prove every a in corners {
      every b in corners {
        every c in corners { is_flat(a.value(), b.value(), c.value()) }
      }
    } by {
      all_on_one_line(corners[0].value(), corners[1].value(), a.value(), b.value(), c.value())
    }
  }
}

proof fn walk_is_as_flat(walk: [Vector], corners: [Vector]) {
  require is_walk_of(walk, corners)
  claim are_in_line(walk) == are_in_line(corners)

  cycle.walks_back(walk, corners)
  prove if are_in_line(corners) { are_in_line(walk) } by { cycle.walk_has_no_others(walk, corners) }
  prove if are_in_line(walk) { are_in_line(corners) } by { cycle.walk_has_no_others(corners, walk) }
}
