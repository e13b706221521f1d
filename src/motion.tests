import ./helpers { edge_motion, polygon }

test "a motion is in lowest terms" {
  expect edge_motion("0 0, 10 0", "1 2, 7 10")
    == Motion { flips: false, factor: Vector(3, 4), shift: Vector(5, 10), divisor: Whole(5) }
}

test "a point that lands between grid points has no image" {
  tilt = edge_motion("0 0, 5 0", "0 0, 3 4")
  expect tilt.moved_point(Vector(0, 5)) == Vector(-4, 3)
  expect tilt.moved_point(Vector(1, 0)) is none
}

test "the motion between two frames takes one edge to the other" (
  coordinates: [Int; 8],
  mirrors: (Bool, Bool),
) {
  ends = List.filled_by(4, at => Vector(coordinates[2 * at], coordinates[2 * at + 1]))
  if ends[0] == ends[1] or ends[2] == ends[3] { return }  // An edge has two different ends.
  motion = Motion.between(
    Frame { start: ends[0], end: ends[1], is_mirrored: mirrors.0 },
    Frame { start: ends[2], end: ends[3], is_mirrored: mirrors.1 },
  )
  expect motion.moved_point(ends[0]) == ends[2] and motion.moved_point(ends[1]) == ends[3]
}

test "landing needs every corner, edge and hole to be in place" {
  plate = polygon("0 0, 9 0, 9 6, 0 6 / 1 1, 2 1, 1 2")
  flip = edge_motion("0 0, 9 0", "0 0, -9 0", flips: true)
  expect flip.lands(plate, polygon("0 0, -9 0, -9 6, 0 6 / -1 1, -2 1, -1 2"))

  wrong = each(
    "0 0, -9 0, -9 7, 0 6 / -1 1, -2 1, -1 2",
    "0 0, -9 6, -9 0, 0 6 / -1 1, -2 1, -1 2",
    "0 0, -9 0, -9 6, 0 6 / -8 1, -7 1, -8 2",
    "0 0, -9 0, -9 6, 0 6 / -1 1, -2 1, -1 2 / -8 1, -7 1, -8 2",
    "0 0, -9 0, -9 6, 0 6",
  )
  expect not flip.lands(plate, polygon(wrong))
}

test "holes land one for one" {
  (plate, a, b) = ("0 0, 9 0, 9 6, 0 6", "1 1, 2 1, 1 2", "5 1, 7 1, 5 2")
  stay = edge_motion("0 0, 1 0", "0 0, 1 0")
  expect stay.lands(polygon("{plate} / {a} / {a} / {b}"), polygon("{plate} / {a} / {b} / {a}"))
  expect not stay.lands(polygon("{plate} / {a} / {a} / {b}"), polygon("{plate} / {a} / {b} / {b}"))
}

test "a hole that falls between grid points doesn't land" {
  halve = edge_motion("0 0, 2 0", "0 0, 1 0")
  small = polygon("0 0, 9 0, 0 6 / 1 1, 2 1, 1 2")
  expect halve.lands(polygon("0 0, 18 0, 0 12 / 2 2, 4 2, 2 4"), small)
  expect not halve.lands(polygon("0 0, 18 0, 0 12 / 2 2, 5 2, 2 4"), small)
}
