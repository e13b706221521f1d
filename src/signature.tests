import ./helpers { polygon }

fn signature_of(text: Str) -> Signature { describe(polygon(text)).signature }

test "a right triangle reads as its squared lengths and turns" {
  expect signature_of("0 0, 8 0, 0 6").steps == [
    Step { squared_length: Whole(9), turn: Vector(-9, -12) },
    Step { squared_length: Whole(25), turn: Vector(-16, -12) },
    Step { squared_length: Whole(16), turn: Vector(0, -12) },
  ]
}

test "moving, turning, flipping and scaling leave a signature alone" {
  moved = each(
    "5 5, 14 5, 5 11 / 6 6, 8 6, 6 7",
    "0 0, -9 0, 0 6 / -1 1, -3 1, -1 2",
    "0 0, 9 9, -6 6 / 0 2, 2 4, -1 3",
    "0 0, 27 0, 0 18 / 3 3, 9 3, 3 6",
  )
  expect signature_of(moved) == signature_of("0 0, 9 0, 0 6 / 1 1, 3 1, 1 2")
}

test "equal edges with other turns are another shape" {
  expect signature_of("0 0, 5 0, 5 5, 0 5") != signature_of("0 0, 5 0, 8 4, 3 4")
}

test "a hole's place, direction and size all count" {
  other_hole = each("2 1, 4 1, 2 2", "1 1, 3 1, 3 2", "1 1, 5 1, 1 3")
  expect signature_of("0 0, 9 0, 0 6 / {other_hole}")
    != signature_of("0 0, 9 0, 0 6 / 1 1, 3 1, 1 2")
}

test "a hole isn't scaled apart from its outline" {
  expect signature_of("0 0, 18 0, 0 12 / 1 1, 3 1, 1 2")
    != signature_of("0 0, 9 0, 0 6 / 1 1, 3 1, 1 2")
}

test "there's a frame for each symmetry, and holes can break them" {
  square = "0 0, 6 0, 6 6, 0 6"
  expect describe(polygon(square)).frames.size == 8
  expect describe(polygon("{square} / 1 2, 5 2, 5 4, 1 4")).frames.size == 4
  expect describe(polygon("{square} / 1 1, 2 1, 1 2")).frames.size == 2
  expect describe(polygon("{square} / 1 1, 3 1, 1 2")).frames.size == 1
  expect describe(polygon("{square}, {square}, {square}")).frames.size == 8
}
