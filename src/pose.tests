import random
import ./helpers { polygon }
import ./model
import ./placement { Placement }
import ./shape { Shape }

// The model's rings are often symmetric, so when they're enlarged and nudged, turns nearly tie.
test "a floor is never above the exact gap" (seed: u64, flips: Bool) {
  var rng = random.new(seed)
  size = 10.pow(1 + rng.below(17))
  drawn = model.random_drawing(seed)[0][0]
  ring = drawn.map(((x, y)) => (x * size + rng.below(3), y * size + rng.below(3)))
  shape = model.shape_of([ring])
  expect_floors_hold(shape, shape, flips)
}

fn expect_floors_hold(shape: Shape, target: Shape, flips: Bool) {
  (corners, rough) = (target.outline.corners, Sketch(target, Whole(1)))
  ours = Sketch(shape, Whole(1))
  max_gap = Whole(Int.max_value()).times(Whole(1000))
  for walk in cycle.every_walk(corners.size) {
    walked = walk.over(shape.outline.corners)
    turn = placement.best_turn(walked, corners, flips)
    exact = Placement.between(walked, corners, flips, turn) else continue
    gap = rough.length_of(
      exact.gap(walked, corners, Whole(0), max_gap) else panic("any gap will do")
    )
    expect Pose.best(ours, rough, flips, walk, gap) is some(pose)
      and pose.floor(ours.outline, rough.outline, walk, gap) is some(floor)
      and floor <= gap
  }
}

test "a sample of a long outline's corners never rules out a walk that's near enough" (
  seed: u64,
  flips: Bool,
) {
  var rng = random.new(seed)
  (count, radius) = (33 + rng.below(20), F64(10.pow(3 + rng.below(12))))
  ours = round_plate(edit rng, count, radius)
  theirs = round_plate(edit rng, count, radius)
  expect_floors_hold(ours, theirs, flips)
}

fn round_plate(edit rng: random.Rng, count: Int, radius: F64) -> Shape {
  ring = List.filled_by(count, at => {
    angle = (360.0 * F64(at) / F64(count)).to_radians()
    x = (radius * angle.cos()).round().to_int() else panic("it's small")
    y = (radius * angle.sin()).round().to_int() else panic("it's small")
    (x + rng.below(3), y)
  })

  model.shape_of([ring])
}

test "a hole is linked to those that are near it and have as many corners" {
  plate = "0 0, 90 0, 0 90"
  ours = Sketch(polygon("{plate} / 1 1, 5 1, 1 5"), Whole(1))
  theirs =
    Sketch(polygon("{plate} / 1 1, 5 1, 4 4, 1 5 / 2 1, 6 1, 2 5 / 9 1, 13 1, 9 5"), Whole(1))
  pose = Pose.fixed(ours, theirs, false, Vector(1, 0))
  expect pose.hole_links(ours, theirs, 1.0) is some([[link]]) and link.column == 1
  expect pose.hole_links(ours, theirs, 0.99) is none
}
