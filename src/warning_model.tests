// A slow model of the warnings, from the ticket's words. Its numbers are small.
import random
import ./model { Point, Polygon }
import ./near_model

// Walks to the nearest point of the edge, in steps that are fine enough to hit it.
fn is_close(corner: Point, from: Point, to: Point) -> Bool {
  (dx, dy) = (to.0 - from.0, to.1 - from.1)
  steps = max(dx * dx + dy * dy, 1)
  any step in 0..=steps {
    x = (corner.0 - from.0) * steps - dx * step
    y = (corner.1 - from.1) * steps - dy * step
    4 * (x * x + y * y) < 9 * steps * steps
  }
}

pub fn has_almost_straight_corner(polygon: Polygon) -> Bool {
  polygon.map(model.needed_corners).any(ring => any at in 0..ring.size {
    is_close(ring[(at + 1) % ring.size], ring[at], ring[(at + 2) % ring.size])
  })
}

pub fn has_repeated_hole(polygon: Polygon) -> Bool {
  holes = polygon[1..].map(model.needed_corners)
  any later in 0..holes.size {
    near_model.readings(holes[later]).any(reading => holes[..later].has(reading))
  }
}

// It often has a point that's at or near the middle of an edge, or the tip of a short slit.
fn random_ring(edit rng: random.Rng) -> List<Point> {
  var ring = near_model.scatter(edit rng, 3 + rng.below(2), (0, 0), 25)
  (first, last) = (ring[0], ring[ring.size - 1])
  middle = ((first.0 + last.0) / 2, (first.1 + last.1) / 2)
  match rng.below(6) {
    0 | 1 => ring += near_model.scatter(edit rng, 1, middle, 2)
    2 => ring += near_model.scatter(edit rng, 1, last, 2) + [last]
    else => {}
  }

  ring
}

// Its last hole is often an earlier ring again, from another start, and with a point repeated,
// moved or swapped with the next.
fn random_plate(edit rng: random.Rng) -> Polygon {
  var plate = List.filled_by(1 + rng.below(3), _ => random_ring(edit rng))
  if rng.below(2) == 0 { return plate }
  readings = near_model.readings(plate[rng.below(plate.size)])
  var again = readings[rng.below(readings.size)]
  match rng.below(4) {
    0 => again.push(again[0])
    1 => again[0] = (again[0].0 + 1, again[0].1)
    2 => again.swap(0, 1)
    else => {}
  }

  plate + [again]
}

// Has exact and rough copies of three plates.
pub fn random_drawing(seed: u64) -> List<Polygon> {
  var rng = random.new(seed), drawing = List<Polygon>()
  while drawing.size < 10 {
    polygon = if drawing.size < 3 {
      random_plate(edit rng)
    } else {
      original = drawing[rng.below(3)]
      near_model.rough_copy(edit rng, original)
    }

    if polygon.all(ring => model.ring_of(ring) is not none) { drawing.push(polygon) }
  }

  rng.shuffle(edit drawing)
  drawing
}
