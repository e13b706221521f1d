import random

// The grid may be a single point, a line or a thin strip, so points often tie and repeat.
test "a locator finds what trying every point does" (seed: u64) {
  var rng = random.new(seed)
  (width, height) = (1 + rng.below(4).pow(4), 1 + rng.below(4).pow(4))
  points = List.filled_by(rng.below(200), _ => {
    Point { x: F64(rng.below(width)) / 3.0, y: F64(rng.below(height)) / 3.0 }
  })

  (locator, positions) = (Locator(points), List.filled_by(points.size, at => at))
  for at, point in points.first_items(20) {
    place = Point { x: point.x + F64(rng.below(3)) / 6.0, y: point.y }
    for squared_radius in [0.0, 0.5, place.squared_distance(points[at / 2]), F64.infinity()] {
      expect locator.around(place, squared_radius).map(found => Int(found)).sorted()
        == positions.filter(other => place.squared_distance(points[other]) <= squared_radius)
    }
  }

  spacings = positions.map(at => {
    others = points[..at] + points[at + 1..]
    distances = others.map(other => points[at].squared_distance(other).sqrt())
    distances.min_by(distance => distance) else F64.infinity()
  })

  expect locator.spacings().sorted_by(length => length) == spacings.sorted_by(length => length)
}
