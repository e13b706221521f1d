import ./helpers { polygon }

fn sketched(text: Str) -> Sketch { Sketch(polygon(text), Whole(1)) }

const bracket = "0 0, 150 0, 150 50, 50 50, 50 100, 0 100"

test "a turned copy might fit within its gap but not exactly, and just one walk is likely" {
  turned = sketched("300 0, 430 75, 405 118, 318 68, 293 112, 250 87")
  expect turned.might_fit(sketched(bracket), 0.43)
  expect not turned.might_fit(sketched(bracket), 0.0)
  expect turned.likely_walks(sketched(bracket), 0.43).size == 1
}

test "a hole in another place rules a shape out" {
  (plate, other) = (sketched("{bracket} / 1 1, 9 1, 1 9"), sketched("{bracket} / 41 1, 49 1, 41 9"))
  expect not plate.might_fit(other, 2.0)
}

test "a gap that's just the limit isn't ruled out by rounding" {
  size = each(7, 10.pow(9) + 7, 10.pow(15) + 37, 10.pow(18) + 3)
  [small, large] = [size, size + 1].map(times => {
    sketched("0 0, {6 * times} 0, {6 * times} {8 * times}, 0 {8 * times}")
  }) else panic("there are two")

  expect small.might_fit(large, 5.0)
  expect small.likely_walks(large, 5.0).size == 8
}

test "a shape of any size fits in floats" {
  long = Whole.parse("9".repeat(each(1, 77, 78, 155, 309, 2000))) else panic("it's a number")
  corners = [Vector(0, 0), Vector(1, 0), Vector { x: long, y: long }]
  huge = Shape(shape.Ring.through(corners) else panic("it has a bend"), [])
  expect 0.1 < Sketch(huge, unit_for(huge)).reach < 1e78
}
