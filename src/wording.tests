import ./helpers { edge_motion, polygon }
import ./parts
import ./rules { Rules }

fn worded(from: Str, to: Str, flips: Bool = false) -> Text {
  motion = edge_motion(from, to, flips)
  "{steps(motion)}: {formula(motion)}"
}

test "only the steps that do something are named" {
  expect worded("0 0, 1 0", "0 0, 1 0") == "already in place: (x, y) -> (x, y)"
  expect worded("0 0, 1 0", "1 -1, 2 -1") == "move by (1, -1): (x, y) -> (x + 1, y - 1)"
  expect worded("0 0, 1 0", "0 0, -1 0", flips: true) == "flip: (x, y) -> (-x, y)"
}

test "turns are counterclockwise, and follow the flip" {
  expect worded("0 0, 1 0", "0 0, 0 1") == "turn 90°: (x, y) -> (-y, x)"
  expect worded("0 0, 1 0", "0 0, -1 0") == "turn 180°: (x, y) -> (-x, -y)"
  expect worded("0 0, 1 0", "0 0, 0 1", flips: true) == "flip, turn -90°: (x, y) -> (y, x)"
}

test "an angle that has to be rounded says so, and its formula is exact" {
  expect worded("1 0, 6 0", "0 0, 3 4")
    == "turn about 53.13°, move by (-3/5, -4/5): (x, y) -> ((3x - 4y - 3)/5, (4x + 3y - 4)/5)"
}

test "a scale is a fraction, or the root of one" {
  expect worded("0 1, 4 1", "0 0, 6 0")
    == "scale by 3/2, move by (0, -3/2): (x, y) -> ((3x)/2, (3y - 3)/2)"
  expect worded("0 0, 1 1", "0 0, 1 0")
    == "turn -45°, scale by sqrt(1/2): (x, y) -> ((x + y)/2, (-x + y)/2)"
}

test "an angle can be told when its sides are too long for floats" {
  long = Whole.parse("1" + "0".repeat(400)) else panic("it's a number")
  expect angle(Vector(-3, 4).scaled(long)) == "about 126.87°"
}

test "an angle that floats can't tell from a right angle isn't called one" {
  long = Whole.parse("1" + "0".repeat(400)) else panic("it's a number")
  expect angle(Vector { x: Whole(1), y: long }) == "about 90.00°"
}

// The summary, and then each symmetry. The strictest rules don't hide any.
fn symmetries_of(text: Str) -> List<Text> {
  rules = Rules { turns: :no, may_flip: false, may_scale: false }
  motions = parts.group([polygon(text)], rules)[0].symmetries
  var lines: List<Text> = [symmetry_summary(motions)]
  for motion in motions[1..] { lines.push(symmetry(motion)) }
  lines
}

test "a square has three turns and four mirror lines" {
  expect symmetries_of("1 0, 4 0, 4 3, 1 3") == [
    "quarter turns, 4 mirror lines",
    "turn 90° around (5/2, 3/2)",
    "turn -90° around (5/2, 3/2)",
    "turn 180° around (5/2, 3/2)",
    "mirror in the line x = 5/2",
    "mirror in the line x + y = 4",
    "mirror in the line x - y = 1",
    "mirror in the line y = 3/2",
  ]
}

test "a shape may have only turns, only a mirror line, or neither" {
  expect symmetries_of("0 0, 3 0, 4 1, 1 1") == ["half turn", "turn 180° around (2, 1/2)"]
  expect symmetries_of("1 0, 6 0, 4 4") == ["1 mirror line", "mirror in the line x - 2y = 1"]
  expect symmetries_of("0 0, 4 0, 0 3") == ["none"]
}

expect [0, 4, 62, 100, 12_345].map(gap => hundredths(Whole(gap)))
  == ["0.00", "0.04", "0.62", "1.00", "123.45"]
