// Whether a point is dropped depends only on its two neighbors, which no change of start affects.
part of shape

pub spec fn way(from: Vector, to: Vector) -> Complex { to.value().minus(from.value()) }

spec fn lies_between(from: Vector, corner: Vector, to: Vector) -> Bool {
  way(from, corner).points_like(way(corner, to))
}

spec fn is_flat(a: Complex, b: Complex, c: Complex) -> Bool {
  opaque
  b.minus(a).turn_to(c.minus(a)).y == 0
}

spec fn are_in_line(points: [Vector]) -> Bool {
  opaque
  every a in points {
    every b in points {
      every c in points { is_flat(a.value(), b.value(), c.value()) }
    }
  }
}

spec fn unrepeated(around: [(Vector, Vector, Vector)]) -> [Vector] {
  around.filter(three => three.1 != three.2).map(three => three.1)
}

spec fn bends(around: [(Vector, Vector, Vector)]) -> [Vector] {
  around.filter(three => not lies_between(three.0, three.1, three.2)).map(three => three.1)
}

spec fn distinct_points(points: [Vector]) -> [Vector] { unrepeated(neighborhoods(points)) }

spec fn real_corners(points: [Vector]) -> [Vector] { bends(neighborhoods(points)) }

// Where a start ends up once points have been dropped.
spec fn distinct_before(points: [Vector], start: Int) -> Int {
  require 0 <= start <= points.size

  unrepeated(neighborhoods(points)[..start]).size
}

spec fn corners_before(points: [Vector], start: Int) -> Int {
  require 0 <= start <= points.size

  bends(neighborhoods(points)[..start]).size
}

proof fn distinct_points_ignore_start(points: [Vector], start: Int) {
  require 0 <= start <= points.size
  claim distinct_before(points, start) <= distinct_points(points).size
  claim distinct_points(read_from(points, start))
    == read_from(distinct_points(points), distinct_before(points, start))

  cycle.neighbors_ignore_start(points, start)
}

proof fn real_corners_ignore_start(points: [Vector], start: Int) {
  require 0 <= start <= points.size
  claim corners_before(points, start) <= real_corners(points).size
  claim real_corners(read_from(points, start))
    == read_from(real_corners(points), corners_before(points, start))

  cycle.neighbors_ignore_start(points, start)
  (head, tail) = (neighborhoods(points)[..start], neighborhoods(points)[start..])
  prove neighborhoods(points) == head + tail
}

proof fn corners_ignore_start(points: [Vector], start: Int) {
  require 0 <= start <= points.size
  claim is_walk_of(
    real_corners(distinct_points(read_from(points, start))),
    real_corners(distinct_points(points)),
  )

  distinct_points_ignore_start(points, start)
  real_corners_ignore_start(distinct_points(points), distinct_before(points, start))
  cycle.readings_are_walks(real_corners(distinct_points(points)))
}

proof fn lesser_walk_is_standard(forward: [Vector], backward: [Vector], corners: [Vector]) {
  require is_walk_of(forward, corners), is_walk_of(backward, corners), corners.size > 0
  require every start in 0..corners.size { forward <= read_from(corners, start) }
  require every start in 0..corners.size { backward <= read_from(corners.reversed(), start) }

  spec least = if backward < forward { backward } else { forward }
  claim is_standard(least)

  prove least <= forward and least <= backward
  prove every route: Route { least <= walked(corners, route) } by {
    start = if 0 <= route.start < corners.size { route.start } else { 0 }
    prove walked(corners, route)
      == read_from(if route.is_backward { corners.reversed() } else { corners }, start)
    cycle.order_carries_over(
      least,
      if route.is_backward { backward } else { forward },
      walked(corners, route),
    )
  }

  prove every route: Route { least <= walked(least, route) } by {
    cycle.walks_join(walked(least, route), least, corners)
  }
}

pub proof fn standard_order_is_unique(a: [Vector], b: [Vector]) {
  require is_walk_of(a, b), is_standard(a), is_standard(b)
  claim a == b

  cycle.walks_back(a, b)
  prove a <= b and b <= a
}

pub proof fn sorted_order_is_unique<T: Exact + Ordered>(a: [T], b: [T]) {
  require is_permutation(a, b), is_in_order(a), is_in_order(b)
  claim a == b

  permutation_sorted(a, b, (first, second) => first < second)
}

proof fn only_corners_count(a: [Vector], b: [Vector]) {
  require is_walk_of(real_corners(distinct_points(a)), real_corners(distinct_points(b)))
  claim Ring.through(a) == Ring.through(b)

  (ours, theirs) = (real_corners(distinct_points(a)), real_corners(distinct_points(b)))
  walk_is_as_flat(ours, theirs)
  if Ring.through(a) is some(our_ring) and Ring.through(b) is some(their_ring) {
    cycle.walks_join(our_ring.corners, ours, theirs)
    cycle.walks_back(their_ring.corners, theirs)
    standard_order_is_unique(our_ring.corners, their_ring.corners)
  }
}

proof fn closing_point_is_dropped(points: [Vector]) {
  require points.size > 0
  claim distinct_points(points + [points[0]]) == distinct_points(points)

  (open, closed) = (neighborhoods(points), neighborhoods(points + [points[0]]))
  prove open == [open[0]] + open[1..]
  prove closed == [closed[0]] + open[1..] + [closed[points.size]]
  prove unrepeated([closed[0]]) == unrepeated([open[0]])
  prove unrepeated([closed[points.size]]).is_empty()
}

// A run of repeats ends at the point that it began with.
proof fn repeats_are_dropped(points: [Vector], count: Int) {
  require 0 <= count <= points.size, points.size > 0

  spec kept = unrepeated(neighborhoods(points)[..count])
  spec next = points[if count < points.size { count } else { 0 }]
  claim every at in 1..kept.size { kept[at - 1] != kept[at] }
  claim if kept.is_empty() {
    next == points[0]
  } else {
    kept[0] == points[0] and kept[kept.size - 1] != next
  }

  if count > 0 { repeats_are_dropped(points, count - 1) }
}

// Between two bends, the line keeps its direction.
proof fn line_runs_straight(points: [Vector], count: Int) {
  require 0 <= count <= points.size, points.size > 0, has_no_repeats(points)

  spec kept = bends(neighborhoods(points)[..count])
  spec next = points[if count < points.size { count } else { 0 }]
  spec heading = way(points[if count > 0 { count - 1 } else { points.size - 1 }], next)
  spec first_heading = way(points[points.size - 1], points[0])
  claim every at in 1..kept.size { kept[at - 1] != kept[at] }
  claim if kept.is_empty() and count > 0 {
    heading.points_like(first_heading) and way(points[0], next).points_like(heading)
  }

  claim if not kept.is_empty() {
    way(kept[kept.size - 1], next).points_like(heading)
      and (kept[0] == points[0] or way(points[0], kept[0]).points_like(first_heading))
  }

  if count > 0 {
    line_runs_straight(points, count - 1)
    earlier = bends(neighborhoods(points)[..count - 1])
    (before, point) =
      (points[if count > 1 { count - 2 } else { points.size - 1 }], points[count - 1])
    prove kept == if lies_between(before, point, next) { earlier } else { earlier + [point] }
    if lies_between(before, point, next) {
      complex.point_like_the_same(way(before, point), heading, first_heading)
      if count > 1 {
        from = earlier.last() else points[0]
        complex.sum_points_like_both(way(from, point), heading)
      }
    } else {
      point.equals_by_value(next)
      complex.points_like_itself(heading)
    }
  }
}

// Dropping the points along the edges never brings two equal corners together.
proof fn corners_are_apart(drawn: [Vector]) {
  claim has_no_repeats(real_corners(distinct_points(drawn)))

  points = distinct_points(drawn)
  corners = real_corners(points)
  if corners.size > 0 {
    prove has_no_repeats(points) by { repeats_are_dropped(drawn, drawn.size) }
    line_runs_straight(points, points.size)
    (leaving, arriving) = (way(corners[corners.size - 1], points[0]), way(points[0], corners[0]))
    heading = way(points[points.size - 1], points[0])
    complex.pointing_is_mutual(leaving, heading)
    if corners[0] != points[0] {
      complex.point_like_the_same(arriving, heading, leaving)
      complex.sum_points_like_both(leaving, arriving)
    }
  }
}

proof fn all_on_one_line(from: Complex, to: Complex, a: Complex, b: Complex, c: Complex) {
  require from != to, is_flat(from, to, a), is_flat(from, to, b), is_flat(from, to, c)
  claim is_flat(a, b, c)

  line = to.minus(from)
  (first, second) = (line.turn_to(b.minus(a)), line.turn_to(c.minus(a)))
  prove first.y == 0 and second.y == 0
  prove b.minus(a).turn_to(c.minus(a)).y * line.squared_length() == first.turn_to(second).y
}

// If every corner is in line with the first edge, any three are in line.
proof fn first_edge_tells(corners: [Vector]) {
  require has_no_repeats(corners)
  claim are_in_line(corners)
    == (corners.size < 3 or every corner in corners {
      is_flat(corners[0].value(), corners[1].value(), corner.value())
    })

  if corners.size >= 3 and every corner in corners {
    is_flat(corners[0].value(), corners[1].value(), corner.value())
  } {
    corners[0].equals_by_value(corners[1])
    prove every a in corners {
      every b in corners {
        every c in corners { is_flat(a.value(), b.value(), c.value()) }
      }
    } by {
      all_on_one_line(corners[0].value(), corners[1].value(), a.value(), b.value(), c.value())
    }
  }
}

proof fn walk_is_as_flat(walk: [Vector], corners: [Vector]) {
  require is_walk_of(walk, corners)
  claim are_in_line(walk) == are_in_line(corners)

  cycle.walks_back(walk, corners)
}

spec fn seen_backward(around: [(Vector, Vector, Vector)]) -> [(Vector, Vector, Vector)] {
  around.map(three => (three.2, three.1, three.0)).reversed()
}

// The first point of each run of repeats, where `unrepeated` has the last.
spec fn run_starts(around: [(Vector, Vector, Vector)]) -> [Vector] {
  around.filter(three => three.0 != three.1).map(three => three.1)
}

proof fn kept_backward(around: [(Vector, Vector, Vector)]) {
  claim bends(seen_backward(around)) == bends(around).reversed()
  claim unrepeated(seen_backward(around)) == run_starts(around).reversed()

  if around.size > 0 {
    (from, point, to) = around[0]
    kept_backward(around[1..])
    prove around == [(from, point, to)] + around[1..]
    prove seen_backward(around) == seen_backward(around[1..]) + [(to, point, from)]
    prove lies_between(to, point, from) == lies_between(from, point, to)
  }
}

// The starts of the runs and their ends are the same points, unless a run spans the cut.
proof fn runs_start_and_end(points: [Vector], count: Int) {
  require 1 <= count <= points.size

  spec around = neighborhoods(points)
  spec opening = if around[0].0 == points[0] { [points[0]] } else { points[..0] }
  spec closing = if around[count - 1].2 == points[count - 1] {
    [points[count - 1]]
  } else {
    points[..0]
  }

  claim opening + run_starts(around[..count]) == unrepeated(around[..count]) + closing

  if count > 1 { runs_start_and_end(points, count - 1) }
  prove around[..count] == around[..count - 1] + [around[count - 1]]
}

proof fn neighbors_backward(points: [Vector]) {
  claim neighborhoods(points.reversed()) == seen_backward(neighborhoods(points))
}

proof fn corners_ignore_direction(points: [Vector]) {
  claim is_walk_of(
    real_corners(distinct_points(points.reversed())),
    real_corners(distinct_points(points)),
  )

  (starts, ends) = (run_starts(neighborhoods(points)), distinct_points(points))
  cut = if ends.size > 0 and points[0] == points[points.size - 1] { 1 } else { 0 }
  prove starts == read_from(ends, cut) by {
    if points.size > 0 { runs_start_and_end(points, points.size) }
  }

  prove is_walk_of(real_corners(starts), real_corners(ends)) by {
    real_corners_ignore_start(ends, cut)
    cycle.readings_are_walks(real_corners(ends))
  }

  prove distinct_points(points.reversed()) == starts.reversed() by {
    neighbors_backward(points)
    kept_backward(neighborhoods(points))
  }

  prove real_corners(starts.reversed()) == real_corners(starts).reversed() by {
    kept_backward(neighborhoods(starts))
  }

  prove real_corners(starts).reversed()
    == walked(real_corners(starts), Route { start: 0, is_backward: true })
  cycle.walks_join(real_corners(starts).reversed(), real_corners(starts), real_corners(ends))
}

proof fn straight_last_point_is_dropped(points: [Vector], extra: Vector) {
  require points.size > 1, lies_between(points[points.size - 1], extra, points[0])
  claim real_corners(points + [extra]) == real_corners(points)

  last = points.size - 1
  (arriving, leaving, edge) =
    (way(points[last], extra), way(extra, points[0]), way(points[last], points[0]))
  (plain, padded) = (neighborhoods(points), neighborhoods(points + [extra]))
  complex.sum_points_like_both(arriving, leaving)
  prove plain == [plain[0]] + plain[1..last] + [plain[last]]
  prove padded == [padded[0]] + plain[1..last] + [padded[last]] + [padded[last + 1]]
  prove bends([padded[0]]) == bends([plain[0]]) by {
    complex.point_like_the_same(edge, leaving, way(points[0], points[1]))
  }

  prove bends([padded[last]]) == bends([plain[last]]) by {
    complex.point_like_the_same(edge, arriving, way(points[last - 1], points[last]))
  }

  prove bends([padded[last + 1]]).is_empty()
}

proof fn new_last_point_is_kept(points: [Vector], extra: Vector) {
  require points.size > 1, points[points.size - 1] != points[0]
  require extra != points[0], extra != points[points.size - 1]
  claim distinct_points(points + [extra]) == distinct_points(points) + [extra]
  claim distinct_points(points).last() == points[points.size - 1]

  last = points.size - 1
  (plain, padded) = (neighborhoods(points), neighborhoods(points + [extra]))
  prove plain == [plain[0]] + plain[1..last] + [plain[last]]
  prove padded == [padded[0]] + plain[1..last] + [padded[last]] + [padded[last + 1]]
  prove unrepeated([padded[0]]) == unrepeated([plain[0]])
  prove unrepeated([padded[last]]) == [points[last]] and unrepeated([plain[last]]) == [points[last]]
  prove unrepeated([padded[last + 1]]) == [extra]
}

proof fn point_on_last_edge_is_dropped(points: [Vector], extra: Vector) {
  require points.size > 0, lies_between(points[points.size - 1], extra, points[0])
  claim real_corners(distinct_points(points + [extra])) == real_corners(distinct_points(points))

  new_last_point_is_kept(points, extra)
  prove distinct_points(points)[0] == points[0] by { repeats_are_dropped(points, points.size) }
  straight_last_point_is_dropped(distinct_points(points), extra)
}

proof fn holes_can_be_sorted(holes: [List<Vector>]) {
  claim is_strict_weak_order(holes, (a, b) => a < b)
}

proof fn repeats_are_neighbors(holes: [Ring]) {
  require is_in_order(holes)
  claim every at in 1..holes.size {
    if holes[at] == holes[at - 1] { is_walk_of(holes[at].corners, holes[at - 1].corners) }
  }

  claim every later in 0..holes.size {
    every earlier in 0..later {
      if is_walk_of(holes[later].corners, holes[earlier].corners) {
        holes[later] == holes[later - 1]
      }
    }
  } by {
    standard_order_is_unique(holes[later].corners, holes[earlier].corners)
  }
}
