import ./helpers { points }

const plate = "0 0, 100 0, 100 40, 0 40"

fn best_gap(from: [Vector], to: [Vector], flips: Bool = false, max_gap: Int = 1000) -> Whole? {
  placement = try Placement.between(from, to, flips, best_turn(from, to, flips))
  placement.gap(from, to, Whole(0), Whole(max_gap))
}

test "a copy that was turned and rounded is a little off" {
  bracket = points("0 0, 150 0, 150 50, 50 50, 50 100, 0 100")
  turned = points("300 0, 430 75, 405 118, 318 68, 293 112, 250 87")
  flips = each(false, true)
  expect best_gap(turned.map(corner => corner.flipped_if(flips)), bracket, flips) == Whole(43)
}

test "an exact copy has no gap" {
  expect best_gap(points("1 1, 61 81, 29 105, -31 25"), points(plate)) == Whole(0)
}

test "a gap may reach the limit, but not pass it" {
  longer = points("0 0, 106 0, 106 40, 0 40")
  expect best_gap(longer, points(plate), max_gap: 300) == Whole(300)
  expect best_gap(longer, points(plate), max_gap: 299) is none
}

test "a corner may land on the far side of the center" {
  corners = points(plate)
  placement = Placement.between(corners, corners, false, Vector(-1, 1)) else panic("it's a turn")

  // The chord of 135° on a radius of sqrt(2900) is 99.5049.
  expect placement.gap(corners, corners, Whole(0), Whole(10_000)) == Whole(9951)
}

test "all turns tie if a square is paired with itself backward" {
  square = points("0 0, 2 0, 2 2, 0 2")
  expect best_turn(square.reversed(), square, false) == Vector(0, 0)
  expect best_gap(square.reversed(), square) is none
}

test "a gap is rounded up however little it's over" {
  // The corners are off by the square root of 10^60 + 1.
  long = Whole(10.pow(15)).times(Whole(10.pow(15)))
  signs = points("-1 -1, 1 -1, 1 1, -1 1")
  narrow = signs.map(sign => Vector { x: sign.x.times(long), y: sign.y })
  wide = narrow.map(corner => corner.scaled(Whole(2)))
  turn = best_turn(wide, narrow, false)
  placement = Placement.between(wide, narrow, false, turn) else panic("it's a turn")
  expect placement.gap(wide, narrow, Whole(0), long.times(long))
    == long.times(Whole(100)).plus(Whole(1))
}
