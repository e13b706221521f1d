import random
import ./helpers { polygon }
import ./model { Point, Polygon }
import ./whole { Whole }

fn strays(rings: Str) -> Bool { has_stray_hole(polygon(rings)) }

test "one corner of one hole is enough" {
  expect not strays("0 0, 12 0, 0 9")
  expect not strays("0 0, 12 0, 0 9 / 1 1, 3 1, 1 2")
  expect strays("0 0, 12 0, 0 9 / 1 1, 3 1, 1 2 / 4 1, 5 1, 9 3")
}

test "a corner on the outline isn't outside" {
  expect not strays("0 0, 12 0, 0 9 / 0 0, 8 3, 1 2")
  expect not strays("0 0, 12 0, 0 9 / 0 0, 12 0, 0 9")
  expect not strays("0 0, 4 0, 4 -4, 4 0, 12 0, 0 9 / 4 -2, 5 1, 3 1")
}

test "an edge may pass outside, even by way of a needless corner" {
  expect not strays("0 0, 15 0, 15 5, 5 5, 5 10, 0 10 / 1 1, 10 4, 7 6, 4 8")
}

test "what an outline goes around twice is outside it" {
  expect strays("0 0, 12 0, 0 9, 0 0, 12 0, 0 9 / 1 1, 3 1, 1 2")
  expect strays("0 10, 6 -8, -10 3, 10 3, -6 -8 / 0 0, 1 0, 0 1")
  expect not strays("0 0, 10 10, 10 0, 0 10 / 1 4, 2 5, 1 6")
}

fn side(a: Point, b: Point, point: Point) -> Int {
  ((b.0 - a.0) * (point.1 - a.1) - (b.1 - a.1) * (point.0 - a.0)).sign()
}

// The slow model. Its ray is so nearly upright that it meets no other point of a small grid.
fn is_outside_model(ring: [Point], point: Point) -> Bool {
  far = (point.0 + 1, point.1 + 100_000)
  var crossed = 0
  for at, a in ring {
    b = ring[(at + 1) % ring.size]
    if side(a, b, point) == 0 and min(a, b) <= point <= max(a, b) { return false }
    if side(a, b, point) != side(a, b, far) and side(point, far, a) != side(point, far, b) {
      crossed += 1
    }
  }

  crossed % 2 == 0
}

// An outline that often crosses and retraces itself. Its one hole has two corners on it, so that
// the third decides.
fn random_plate(edit rng: random.Rng) -> Polygon {
  loop {
    var outline: List<Point> = [(0, 0)]
    for at in 0..2 + rng.below(60) {
      outline.push((outline[at].0 + rng.below(7) - 3, outline[at].1 + rng.below(7) - 3))
    }

    var hole = List.filled_by(3, _ => outline[rng.below(outline.size)])
    hole[0] = (hole[0].0 + rng.below(5) - 2, hole[0].1 + rng.below(5) - 2)
    plate: Polygon = [outline, hole]
    if plate.all(ring => model.ring_of(ring) is not none) { return plate }
  }
}

test "a plate and its moved copies agree with the model, even past an Int" (seed: u64) {
  var rng = random.new(seed)
  for _ in 0..20 {
    plate = random_plate(edit rng)
    expected = plate[1].any(corner => is_outside_model(plate[0], corner))
    expect has_stray_hole(model.shape_of(plate)) == expected

    moved = model.random_copy(edit rng, plate)
    expect has_stray_hole(model.shape_of(moved)) == expected
    expect has_stray_hole(model.enlarged(moved, Whole(Int.max_value() >> rng.below(40))))
      == expected
  }
}

test "many rays at once agree with the model, even past an Int" (seed: u64) {
  var rng = random.new(seed)
  outline = random_plate(edit rng)[0]
  points = List.filled_by(400, at => (at % 20 - 10, at / 20 - 10))
  size = Whole(each(1, Int.max_value() >> 2))
  path = (outline + [outline[0]]).map(((x, y)) => Vector(x, y).scaled(size))
  found = cast_rays(path, points.map(((x, y)) => Vector(x, y).scaled(size)))
  expect found.map(crossings => crossings is :even)
    == points.map(point => is_outside_model(outline, point))
}
