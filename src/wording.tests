import ./helpers { edge_motion }

fn worded(from: Str, to: Str, flips: Bool = false) -> Text {
  motion = edge_motion(from, to, flips)
  "{steps(motion)}: {formula(motion)}"
}

test "only the steps that do something are named" {
  expect worded("0 0, 1 0", "0 0, 1 0") == "already in place: (x, y) -> (x, y)"
  expect worded("0 0, 1 0", "1 -1, 2 -1") == "move by (1, -1): (x, y) -> (x + 1, y - 1)"
  expect worded("0 0, 1 0", "0 0, -1 0", flips: true) == "flip: (x, y) -> (-x, y)"
}

test "turns are counterclockwise, and follow the flip" {
  expect worded("0 0, 1 0", "0 0, 0 1") == "turn 90°: (x, y) -> (-y, x)"
  expect worded("0 0, 1 0", "0 0, -1 0") == "turn 180°: (x, y) -> (-x, -y)"
  expect worded("0 0, 1 0", "0 0, 0 1", flips: true) == "flip, turn -90°: (x, y) -> (y, x)"
}

test "an angle that has to be rounded says so, and its formula is exact" {
  expect worded("1 0, 6 0", "0 0, 3 4")
    == "turn about 53.13°, move by (-3/5, -4/5): (x, y) -> ((3x - 4y - 3)/5, (4x + 3y - 4)/5)"
}

test "a scale is a fraction, or the root of one" {
  expect worded("0 1, 4 1", "0 0, 6 0")
    == "scale by 3/2, move by (0, -3/2): (x, y) -> ((3x)/2, (3y - 3)/2)"
  expect worded("0 0, 1 1", "0 0, 1 0")
    == "turn -45°, scale by sqrt(1/2): (x, y) -> ((x + y)/2, (-x + y)/2)"
}

test "an angle can be told when its sides are too long for floats" {
  long = Whole.parse("1" + "0".repeat(400)) else panic("it's a number")
  expect angle(Vector(-3, 4).scaled(long)) == "about 126.87°"
}
