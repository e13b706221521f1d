import random
import ./helpers { polygon }
import ./model
import ./random_drawings
import ./warning_model

fn has_one(rings: Str) -> Bool { has_almost_straight_corner(polygon(rings)) }

test "a needless corner isn't almost straight, and isn't a neighbor" {
  expect not has_one("0 0, 50 0, 100 0, 100 40, 0 40")
  expect not has_one("0 0, 99 0, 100 0, 100 1, 100 40, 0 40")
}

test "a corner is measured from the edge, and not from the line through it" {
  expect not has_one("0 0, 100 0, 60 1, 60 40, 0 40")
  expect not has_one("0 0, 100 0, 98 0, 98 40, 0 40")
  expect has_one("0 0, 100 0, 99 1, 99 40, 0 40")
}

test "the tip of a slit is measured from its mouth" {
  expect has_one("0 0, 50 0, 51 1, 50 0, 100 -40, 100 40, 0 40")
  expect not has_one("0 0, 50 0, 50 2, 50 0, 100 -40, 100 40, 0 40")
}

test "a corner that's a hair under 1.5 from the edge is told from one that's a hair over" {
  half = Whole.parse("1" + "0".repeat(each(2, 9, 18, 40, 400))) else panic("it's a number")
  (shift, turn) = (each(0, 1), each(Vector(1, 0), Vector(0, 1), Vector(-1, 0), Vector(0, -1)))
  flips = each(false, true)
  drawn = [
    Vector(0, 0),
    Vector { x: half.minus(Whole(shift)), y: Whole(2) },
    Vector { x: half.plus(half), y: Whole(1) },
    Vector { x: half, y: half.negated() },
  ]
  ring =
    Ring.through(drawn.map(point => point.flipped_if(flips).times(turn))) else panic("it bends")
  expect has_almost_straight_corner(Shape(ring, [])) == (shift == 0)
}

// The factors all have the same length, so they give exact copies of each other.
test "exact copies agree with the model, wherever they are and their rings start" (seed: u64) {
  var rng = random.new(seed)
  far = Vector(Int.max_value(), Int.min_value()).scaled(Whole(rng.below(3)))
  for plate in random_drawings.for_warnings(seed) {
    expect has_almost_straight_corner(model.shape_of(plate))
      == warning_model.has_almost_straight_corner(plate)

    enlarged = plate.map(ring => ring.map(point => model.similarity(2, 1, false).image(point)))
    expected = warning_model.has_almost_straight_corner(enlarged)
    for factor in [Vector(2, -1), Vector(1, 2), Vector(-1, 2), Vector(-2, -1)] {
      flips = rng.below(2) == 0
      rings = plate.map(ring => {
        moved = ring.map(((x, y)) => Vector(x, y).flipped_if(flips).times(factor).plus(far))
        Ring.through(cycle.rotated(moved, rng.below(ring.size))) else panic("it isn't flat")
      })

      expect has_almost_straight_corner(Shape(rings[0], rings[1..])) == expected
    }
  }
}
