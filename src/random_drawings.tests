// Generates drawings whose copies were rounded to the grid. For exact copies, see src/model.tests.
import random
import ./model { Point, Polygon }

// Has exact and rough copies of two plates, and copies of those copies.
pub fn rough(seed: u64) -> List<Polygon> {
  with_copies(seed, plate_count: 2, copies_copies: true, new_plate: plate_with_crowded_holes)
}

// Has exact and rough copies of three plates that are often warned of.
pub fn for_warnings(seed: u64) -> List<Polygon> {
  with_copies(seed, plate_count: 3, copies_copies: false, new_plate: plate_with_flaws)
}

// Has four-cornered plates that are all nearly square, with every kind of symmetry. Each is near
// only some of the others, so the most symmetric outline often can't be shown.
pub fn crowded(seed: u64) -> List<Polygon> {
  var rng = random.new(seed)
  List.filled_by(12, _ => {
    (width, height) = (30 + rng.below(6), 30 + rng.below(4))
    (left, right) = if rng.below(3) == 0 { (0, 0) } else { (rng.below(3) - 1, rng.below(3) - 1) }
    [[(0, 0), (width, 0), (width + right, height), (left, height)]]
  })
}

// Ten outlines in a random order: some new plates, and rough copies of them.
fn with_copies(
  seed: u64,
  plate_count: Int,
  copies_copies: Bool,
  new_plate: fn(edit random.Rng) -> Polygon,
) -> List<Polygon> {
  var rng = random.new(seed), drawing = List<Polygon>()
  while drawing.size < 10 {
    polygon = if drawing.size < plate_count {
      new_plate(edit rng)
    } else {
      original = drawing[rng.below(if copies_copies { drawing.size } else { plate_count })]
      rough_copy(edit rng, original)
    }

    if polygon.all(ring => model.ring_of(ring) is not none) { drawing.push(polygon) }
  }

  rng.shuffle(edit drawing)
  drawing
}

// Turns a polygon, nudges some corners, and rounds it to the grid.
fn rough_copy(edit rng: random.Rng, polygon: Polygon) -> Polygon {
  degrees = if rng.below(3) == 0 { rng.below(360) } else { 90 * rng.below(4) }
  (cosine, sine) = (F64(degrees).to_radians().cos(), F64(degrees).to_radians().sin())
  side = if rng.below(3) == 0 { -1 } else { 1 }
  odds = [2, 6, 1000][rng.below(3)]
  polygon.map(ring => ring.map(point => {
    nudge = if rng.below(odds) == 0 { rng.below(5) - 2 } else { 0 }
    (x, y) = (F64(side * point.0 + nudge), F64(point.1))
    (rounded(cosine * x - sine * y) + 7, rounded(sine * x + cosine * y))
  }))
}

fn rounded(number: F64) -> Int { number.round().to_int() else panic("it's small") }

fn scatter(edit rng: random.Rng, count: Int, around: Point, spread: Int) -> List<Point> {
  List.filled_by(count, _ => {
    (around.0 + rng.below(2 * spread + 1) - spread, around.1 + rng.below(2 * spread + 1) - spread)
  })
}

// Outlines are often symmetric, and holes are crowded, so that many pairings come close.
fn plate_with_crowded_holes(edit rng: random.Rng) -> Polygon {
  var outline = scatter(edit rng, 2 + rng.below(2), (0, 0), 20)
  match rng.below(3) {
    0 => outline.append(outline.reversed().map(((x, y)) => (-x, y)))
    1 => outline.append(outline.map(((x, y)) => (-x, -y)))
    else => outline.push((20, 20))
  }

  var plate: Polygon = [outline]
  for _ in 0..rng.below(4) {
    corners = 3 + rng.below(4) / 3
    plate.push(scatter(edit rng, corners, (2, 1), 3))
  }

  plate
}

// Its last hole is often an earlier ring again, from another start, and with a point repeated,
// moved or swapped with the next.
fn plate_with_flaws(edit rng: random.Rng) -> Polygon {
  var plate = List.filled_by(1 + rng.below(3), _ => ring_with_flaws(edit rng))
  if rng.below(2) == 0 { return plate }
  readings = model.readings(plate[rng.below(plate.size)])
  var again = readings[rng.below(readings.size)]
  match rng.below(4) {
    0 => again.push(again[0])
    1 => again[0] = (again[0].0 + 1, again[0].1)
    2 => again.swap(0, 1)
    else => {}
  }

  plate + [again]
}

// It often has a point that's at or near the middle of an edge, or the tip of a short slit.
fn ring_with_flaws(edit rng: random.Rng) -> List<Point> {
  var ring = scatter(edit rng, 3 + rng.below(2), (0, 0), 25)
  (first, last) = (ring[0], ring[ring.size - 1])
  middle = ((first.0 + last.0) / 2, (first.1 + last.1) / 2)
  match rng.below(6) {
    0 | 1 => ring += scatter(edit rng, 1, middle, 2)
    2 => ring += scatter(edit rng, 1, last, 2) + [last]
    else => {}
  }

  ring
}
