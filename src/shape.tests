import ./helpers { points, polygon, ring }
import ./model
import ./whole { Whole }

test "repeated points and points along an edge are dropped" {
  expect ring("2 0, 3 0, 4 0, 4 0, 4 2, 2 1, 2 1, 0 0, 1 0, 2 0").corners == points("0 0, 4 0, 4 2")
}

test "the tip of a slit is kept" {
  expect ring("0 0, 2 0, 2 1, 2 2, 2 0, 4 0, 4 4").corners == points("0 0, 2 0, 2 2, 2 0, 4 0, 4 4")
}

test "points on one line make no ring" {
  expect Ring.through([]) is none
  expect Ring.through(points(each("1 1", "1 1, 1 1, 1 1", "0 0, 2 2", "0 0, 3 3, 1 1, 2 2")))
    is none
}

test "the order of the holes is forgotten" {
  expect polygon("0 0, 9 0, 0 9 / 1 1, 2 1, 1 2 / 3 3, 4 3, 3 4")
    == polygon("0 0, 9 0, 0 9 / 3 3, 4 3, 3 4 / 1 1, 2 1, 1 2")
}

test "a repeated hole is found among others, even past an Int" {
  size = Whole(each(1, Int.max_value() >> 1))
  plate: model.Polygon = [[(0, 0), (9, 0), (0, 9)], [(1, 1), (3, 1), (3, 3), (1, 2)]]
  others: model.Polygon = [[(1, 1), (3, 1), (3, 3)], [(1, 1), (3, 3), (3, 1), (1, 2)], plate[0]]
  again: model.Polygon = [[(3, 3), (3, 1), (2, 1), (1, 1), (1, 2)]]
  expect not model.enlarged(plate + others, size).has_repeated_hole()
  expect model.enlarged(plate + others + again, size).has_repeated_hole()
}

// On so small a grid, points often repeat and line up.
type Coordinate = Int where 0 <= it <= 3

test "a ring forgets its start and its direction" (pairs: List<(Coordinate, Coordinate)>) {
  drawn = pairs.map(((x, y)) => Vector(x, y))
  for start in 0..drawn.size {
    restarted = drawn[start..] + drawn[..start]
    expect Ring.through(restarted) == Ring.through(drawn)
    expect Ring.through(restarted.reversed()) == Ring.through(drawn)
  }
}

test "a ring forgets points added to its edges" (pairs: List<(Coordinate, Coordinate)>) {
  var padded = List<Vector>()
  for at, (x, y) in pairs {
    (next_x, next_y) = pairs[(at + 1) % pairs.size]
    padded.extend([Vector(2 * x, 2 * y), Vector(2 * x, 2 * y), Vector(x + next_x, y + next_y)])
  }

  expect Ring.through(padded) == Ring.through(pairs.map(((x, y)) => Vector(2 * x, 2 * y)))
}

test "no needless corner is left" (pairs: List<(Coordinate, Coordinate)>) {
  if Ring.through(pairs.map(((x, y)) => Vector(x, y))) is some(cleaned) {
    expect without_straight_corners(without_repeats(cleaned.corners)) == cleaned.corners
  }
}

test "a ring is refused just when every point that was drawn is on one line" {
  for size in 1..=5 {
    for code in 0..9.pow(size) {
      pairs = List.filled_by(size, at => (code / 9.pow(at) % 3, code / 9.pow(at) / 3 % 3))
      (x, y) = pairs[0]
      is_line = pairs.all(a => pairs.all(b => (a.0 - x) * (b.1 - y) == (a.1 - y) * (b.0 - x)))
      expect (Ring.through(pairs.map(pair => Vector(pair.0, pair.1))) is none) == is_line
    }
  }
}
