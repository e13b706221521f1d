import random
import ./helpers { polygon }
import ./model
import ./placement { Placement }

// The model's rings are often symmetric, so when they're enlarged and nudged, turns nearly tie.
test "a floor is never above the exact gap" (seed: u64, flips: Bool) {
  var rng = random.new(seed)
  size = 10.pow(1 + rng.below(17))
  drawn = model.random_drawing(seed)[0][0]
  ring = drawn.map(((x, y)) => (x * size + rng.below(3), y * size + rng.below(3)))
  shape = model.shape_of([ring])
  (corners, rough) = (shape.outline.corners, Sketch(shape, Whole(1)))
  most = Whole(Int.max_value()).times(Whole(1000))
  for walk in cycle.every_walk(corners.size) {
    walked = walk.over(corners)
    turn = placement.best_turn(walked, corners, flips)
    exact = Placement.between(walked, corners, flips, turn) else continue
    gap = rough.length_of(exact.gap(walked, corners, Whole(0), most) else panic("any gap will do"))
    expect Pose.best(rough, rough, flips, walk, gap) is some(pose)
      and pose.floor(rough.outline, rough.outline, walk, gap) is some(floor)
      and floor <= gap
  }
}

test "a hole is linked to those that are near it and have as many corners" {
  plate = "0 0, 90 0, 0 90"
  ours = Sketch(polygon("{plate} / 1 1, 5 1, 1 5"), Whole(1))
  theirs =
    Sketch(polygon("{plate} / 1 1, 5 1, 4 4, 1 5 / 2 1, 6 1, 2 5 / 9 1, 13 1, 9 5"), Whole(1))
  pose = Pose.fixed(ours, theirs, false, Vector(1, 0))
  expect pose.hole_links(ours, theirs, 1.0) is some([[link]]) and link.column == 1
  expect pose.hole_links(ours, theirs, 0.99) is none
}
