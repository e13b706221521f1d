// Whether a point is dropped depends only on its two neighbors, which no change of start affects.
part of shape

spec fn lies_between(from: Vector, corner: Vector, to: Vector) -> Bool {
  opaque
  (in_x, in_y) = (corner.x.value() - from.x.value(), corner.y.value() - from.y.value())
  (out_x, out_y) = (to.x.value() - corner.x.value(), to.y.value() - corner.y.value())
  in_x * out_y == in_y * out_x and in_x * out_x + in_y * out_y > 0
}

spec fn unrepeated(around: [(Vector, Vector, Vector)]) -> [Vector] {
  around.filter(three => three.1 != three.2).map(three => three.1)
}

spec fn bends(around: [(Vector, Vector, Vector)]) -> [Vector] {
  around.filter(three => not lies_between(three.0, three.1, three.2)).map(three => three.1)
}

spec fn distinct_points(points: [Vector]) -> [Vector] { unrepeated(neighborhoods(points)) }

spec fn real_corners(points: [Vector]) -> [Vector] { bends(neighborhoods(points)) }

// Where a start ends up once points have been dropped.
spec fn distinct_before(points: [Vector], start: Int) -> Int {
  require 0 <= start <= points.size

  unrepeated(neighborhoods(points)[..start]).size
}

spec fn corners_before(points: [Vector], start: Int) -> Int {
  require 0 <= start <= points.size

  bends(neighborhoods(points)[..start]).size
}

proof fn distinct_points_ignore_start(points: [Vector], start: Int) {
  require 0 <= start <= points.size
  claim distinct_before(points, start) <= distinct_points(points).size
  claim distinct_points(read_from(points, start))
    == read_from(distinct_points(points), distinct_before(points, start))

  cycle.neighbors_ignore_start(points, start)
}

proof fn real_corners_ignore_start(points: [Vector], start: Int) {
  require 0 <= start <= points.size
  claim corners_before(points, start) <= real_corners(points).size
  claim real_corners(read_from(points, start))
    == read_from(real_corners(points), corners_before(points, start))

  cycle.neighbors_ignore_start(points, start)
  (head, tail) = (neighborhoods(points)[..start], neighborhoods(points)[start..])
  prove neighborhoods(points) == head + tail
}

proof fn order_ignores_start(corners: [Vector], restarted: [Vector], start: Int) {
  require corners.size > 0, 0 <= start <= corners.size, restarted == read_from(corners, start)
  claim in_standard_order(restarted) == in_standard_order(corners)

  cycle.least_rotation_ignores_start(corners, restarted, start)
  cycle.least_rotation_ignores_start(corners.reversed(), restarted.reversed(), corners.size - start)
}

proof fn closing_point_is_dropped(points: [Vector]) {
  require points.size > 0
  claim distinct_points(points + [points[0]]) == distinct_points(points)

  (open, closed) = (neighborhoods(points), neighborhoods(points + [points[0]]))
  prove open == [open[0]] + open[1..]
  prove closed == [closed[0]] + open[1..] + [closed[points.size]]
  prove unrepeated([closed[0]]) == unrepeated([open[0]])
  prove unrepeated([closed[points.size]]).is_empty()
}
