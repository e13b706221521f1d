// Compares the grouping with a slow model, which knows nothing of signatures. It tries every way of
// laying one outline on another, in plain Ints.
import random
import ./motion { Motion }
import ./parts
import ./rules { Rules, Turns }
import ./shape { Ring, Shape }
import ./vector { Vector }
import ./whole { Whole }

pub type Point = (Int, Int)

// The outline, and then the holes.
pub type Polygon = List<List<Point>>

// Takes (x, y) to ((xx * x + xy * y + dx) / divisor, (yx * x + yy * y + dy) / divisor).
pub data Matrix { xx: Int, xy: Int, dx: Int, yx: Int, yy: Int, dy: Int, divisor: Int }

// Turns and scales by (cosine, sine), after any flip.
pub fn similarity(cosine: Int, sine: Int, flips: Bool) -> Matrix {
  side = if flips { -1 } else { 1 }
  Matrix { xx: side * cosine, xy: -sine, dx: 0, yx: side * sine, yy: cosine, dy: 0, divisor: 1 }
}

// The image of a point, times the divisor.
pub fn Matrix.image(self, point: Point) -> Point {
  (@xx * point.0 + @xy * point.1 + @dx, @yx * point.0 + @yy * point.1 + @dy)
}

fn Matrix.takes(self, from: Point, to: Point) -> Bool {
  @image(from) == (to.0 * @divisor, to.1 * @divisor)
}

fn Matrix.takes_ring(self, from: [Point], to: [Point]) -> Bool {
  size = to.size
  from.size == size and any start in 0..size {
    (every at in 0..size { @takes(from[at], to[(start + at) % size]) })
      or (every at in 0..size { @takes(from[at], to[(start + size - at) % size]) })
  }
}

fn Matrix.takes_polygon(self, from: Polygon, to: Polygon) -> Bool {
  if not @takes_ring(from[0], to[0]) { return false }
  var unused = copy to[1..]
  for hole in from[1..] {
    unused.remove(unused.find_where(other => @takes_ring(hole, other)) else return false)
  }

  unused.is_empty()
}

pub fn Matrix.determinant(self) -> Int { @xx * @yy - @xy * @yx }

// Two matrices in lowest terms are equal if they move points alike.
pub fn Matrix.in_lowest_terms(self) -> Matrix {
  common = @divisor.gcd(@xx).gcd(@xy).gcd(@dx).gcd(@yx).gcd(@yy).gcd(@dy)
  Matrix {
    xx: @xx / common,
    xy: @xy / common,
    dx: @dx / common,
    yx: @yx / common,
    yy: @yy / common,
    dy: @dy / common,
    divisor: @divisor / common,
  }
}

fn Matrix.obeys(self, rules: Rules) -> Bool {
  turn_is_allowed = match rules.turns {
    :no => @xy == 0 and @yy > 0  // Up stays up.
    :half => @xy == 0
    :quarter => @xy * @yy == 0
    :any => true
  }

  turn_is_allowed
    and (rules.may_flip or @determinant() > 0)
    and (rules.may_scale or @determinant().abs() == @divisor * @divisor)
}

// Tries the first edge of `from` on each edge of `to`, both ways round and both sides up.
fn every_match(from: Polygon, to: Polygon) -> List<Matrix> {
  var matches = List<Matrix>()
  (a, b) = (from[0][0], from[0][1])
  size = to[0].size
  for at, c in to[0] {
    for d in [to[0][(at + 1) % size], to[0][(at + size - 1) % size]] {
      for flips in [false, true] {
        (ux, uy) = (if flips { a.0 - b.0 } else { b.0 - a.0 }, b.1 - a.1)
        (vx, vy) = (d.0 - c.0, d.1 - c.1)
        divisor = ux * ux + uy * uy
        linear = similarity(ux * vx + uy * vy, ux * vy - uy * vx, flips)
        (x, y) = linear.image(a)
        matrix = Matrix { ..linear, dx: c.0 * divisor - x, dy: c.1 * divisor - y, divisor }
        if matrix.takes_polygon(from, to) { matches.push_unique(matrix) }
      }
    }
  }

  matches
}

// No flip if that's possible, then the smallest turn, and then the counterclockwise one. The
// matches share a scale and a divisor, so that's the one that leaves "up" highest, and then
// furthest left.
fn simplest_match(from: Polygon, to: Polygon, rules: Rules) -> Matrix? {
  allowed = every_match(from, to).filter(matrix => matrix.obeys(rules))
  simplest = try allowed.min_by(matrix => (matrix.determinant() < 0, -matrix.yy, matrix.xy))
  simplest.in_lowest_terms()
}

// The ring from each of its corners, in both directions.
pub fn readings(ring: [Point]) -> List<List<Point>> {
  forward = List.filled_by(ring.size, start => ring[start..] + ring[..start])
  forward + forward.map(reading => reading.reversed())
}

// Removes one needless point at a time, until there's none.
pub fn needed_corners(ring: [Point]) -> List<Point> {
  for at, b in ring {
    (a, c) = (ring[(at + ring.size - 1) % ring.size], ring[(at + 1) % ring.size])
    is_in_line = (b.0 - a.0) * (c.1 - a.1) == (b.1 - a.1) * (c.0 - a.0)
    if is_in_line and min(a, c) <= b <= max(a, c) {
      return needed_corners(ring[..at] + ring[at + 1..])
    }
  }

  copy ring
}

// `polygon` is the representative without its needless corners. A copy is an index and a motion.
pub data ModelPiece {
  representative: Int,
  polygon: Polygon,
  copies: List<(Int, Matrix)>,
  symmetries: Set<Matrix>,
}

pub fn expected_pieces(drawn: [Polygon], rules: Rules) -> List<ModelPiece> {
  var pieces = List<ModelPiece>()
  for index, rings in drawn {
    add_to_its_piece(edit pieces, index, rings.map(ring => needed_corners(ring)), rules)
  }

  pieces
}

fn add_to_its_piece(edit pieces: List<ModelPiece>, index: Int, polygon: Polygon, rules: Rules) {
  for edit piece in pieces {
    if simplest_match(polygon, piece.polygon, rules) is some(matrix) {
      piece.copies.push((index, matrix))
      return
    }
  }

  symmetries = Set.of(every_match(polygon, polygon).map(matrix => matrix.in_lowest_terms()))
  pieces.push(ModelPiece { representative: index, polygon, copies: [], symmetries })
}

fn int(number: Whole) -> Int {
  "{number}".to_int() else panic("the test's numbers are small")
}

fn matrix_of(motion: Motion) -> Matrix {
  Matrix {
    ..similarity(int(motion.factor.x), int(motion.factor.y), motion.flips),
    dx: int(motion.shift.x),
    dy: int(motion.shift.y),
    divisor: int(motion.divisor),
  }
}

pub fn ring_of(points: [Point]) -> Ring? { Ring.through(points.map(((x, y)) => Vector(x, y))) }

pub fn shape_of(polygon: Polygon) -> Shape {
  rings = polygon.map(points => ring_of(points) else panic("no flat ring is generated"))
  Shape(rings[0], rings[1..])
}

pub fn wkt(polygon: Polygon) -> Text {
  rings = polygon.map(ring => ring.map(((x, y)) => "{x} {y}").join(", "))
  "POLYGON (({rings.join("), (")}))"
}

pub fn enlarged(polygon: Polygon, size: Whole) -> Shape {
  rings = polygon.map(points => {
    Ring.through(points.map(((x, y)) => Vector(x, y).scaled(size))) else panic("it isn't flat")
  })

  Shape(rings[0], rings[1..])
}

// Rings are tiny, and often symmetric, so that ties and near misses are common. They may cross or
// retrace themselves.
fn random_ring(edit rng: random.Rng) -> List<Point> {
  loop {
    var ring = List.filled_by(1 + rng.below(4), _ => (rng.below(5) - 2, rng.below(5) - 2))
    if rng.below(2) == 0 { ring.append(ring.reversed().map(((x, y)) => (-x, y))) }
    if rng.below(3) == 0 { ring.append(ring.map(((x, y)) => (-y, x))) }
    if rng.below(2) == 0 { ring.append(ring.map(((x, y)) => (-x, -y))) }
    if ring_of(ring) is not none { return ring }
  }
}

// Moves a polygon, and draws it again from other corners, in other directions and another order.
pub fn random_copy(edit rng: random.Rng, polygon: Polygon) -> Polygon {
  factors = [(5, 0), (5, 0), (-5, 0), (0, 5), (0, -5), (3, 4), (-4, 3), (4, 3), (1, 0), (1, 1)]
  (cosine, sine) = factors[rng.below(factors.size)]
  matrix = Matrix { ..similarity(cosine, sine, rng.below(2) == 0), dx: rng.below(9), dy: -3 }
  var moved = polygon.map(ring => {
    start = rng.below(ring.size)
    points = (ring[start..] + ring[..start]).map(point => matrix.image(point))
    if rng.below(2) == 0 { points.reversed() } else { points }
  })

  rng.shuffle(edit moved[1..])
  moved
}

pub fn random_drawing(seed: u64) -> List<Polygon> {
  var rng = random.new(seed), drawing = List<Polygon>()
  outlines = List.filled_by(2, _ => random_ring(edit rng))
  holes = List.filled_by(2, _ => random_ring(edit rng))
  for _ in 0..4 {
    var polygon: Polygon = [outlines[rng.below(2)]]
    for _ in 0..rng.below(3) {
      mirror = similarity(1, 0, rng.below(2) == 0)
      polygon.push(holes[rng.below(2)].map(point => mirror.image(point)))
    }

    for _ in 0..4 { drawing.push(random_copy(edit rng, polygon)) }
  }

  rng.shuffle(edit drawing)
  drawing
}

test "the pieces, motions and symmetries agree with the model" (seed: u64, rules: Rules) {
  drawn = random_drawing(seed)
  expected = expected_pieces(drawn, rules)
  pieces = parts.group(drawn.map(polygon => shape_of(polygon)), rules)
  expect pieces.size == expected.size
  for at, piece in pieces {
    expect piece.representative == expected[at].representative
    expect piece.copies.map(member => (Int(member.index), matrix_of(member.motion)))
      == expected[at].copies

    symmetries = piece.symmetries.map(motion => matrix_of(motion))
    expect symmetries[0] == similarity(1, 0, false)
    expect symmetries.size == expected[at].symmetries.size
    expect Set.of(symmetries) == expected[at].symmetries
  }
}

// Whole's order isn't numeric for large numbers, so a choice that relied on it would show up here.
test "enlarging some copies past an Int changes no group" (
  seed: u64,
  turns: Turns,
  may_flip: Bool,
) {
  rules = Rules { turns, may_flip, may_scale: true }
  drawn = random_drawing(seed)
  var shapes = List<Shape>()
  for at, polygon in drawn {
    shapes.push(enlarged(polygon, Whole(Int.max_value() >> (4 * at)).times(Whole(3))))
  }

  expect memberships(shapes, rules) == memberships(drawn.map(polygon => shape_of(polygon)), rules)
}

fn memberships(shapes: [Shape], rules: Rules) -> List<(Size, List<Size>)> {
  parts.group(shapes, rules).map(piece => {
    (piece.representative, piece.copies.map(member => member.index))
  })
}
