// A slow model of README.md's rules for an almost straight corner and for a hole that's written
// twice. Its numbers are small.
import ./model { Point, Polygon }

// Walks to the nearest point of the edge, in steps that are fine enough to hit it.
fn is_close(corner: Point, from: Point, to: Point) -> Bool {
  (dx, dy) = (to.0 - from.0, to.1 - from.1)
  steps = max(dx * dx + dy * dy, 1)
  any step in 0..=steps {
    x = (corner.0 - from.0) * steps - dx * step
    y = (corner.1 - from.1) * steps - dy * step
    4 * (x * x + y * y) < 9 * steps * steps
  }
}

pub fn has_almost_straight_corner(polygon: Polygon) -> Bool {
  polygon.map(model.needed_corners).any(ring => any at in 0..ring.size {
    is_close(ring[(at + 1) % ring.size], ring[at], ring[(at + 2) % ring.size])
  })
}

pub fn has_repeated_hole(polygon: Polygon) -> Bool {
  holes = polygon[1..].map(model.needed_corners)
  any later in 0..holes.size {
    model.readings(holes[later]).any(reading => holes[..later].has(reading))
  }
}
