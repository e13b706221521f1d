// A shape in floats, for ruling fits out quickly. Floats never accept a fit or measure a gap.
//
// A *floor* is a length that a gap can't be less than. Each allows for the floats' rounding, since
// one that's too low only costs time, but one that's too high would lose a near copy.
import ./cycle { Walk }
import ./locator { Locator }
import ./shape { Shape }
import ./vector { Vector, total }
import ./whole { Whole }

pub data Point { x: F64, y: F64 }

pub fn Point.of(vector: Vector, divisor: Whole) -> Point {
  Point {
    x: vector.x.ratio(divisor) else panic("the divisor brings it into a float's range"),
    y: vector.y.ratio(divisor) else panic("the divisor brings it into a float's range"),
  }
}

pub fn Point.squared_length(self) -> F64 { @x * @x + @y * @y }

pub fn Point.squared_distance(self, other: Point) -> F64 {
  Point { x: @x - other.x, y: @y - other.y }.squared_length()
}

pub data Hole { corners: List<Point>, center: Point }

// Points are measured from the average of the outer corners, in a `unit` that keeps their squares
// in a float's range. Two sketches can only be compared if they have the same unit.
pub type Sketch {
  pub readonly unit: Whole,
  pub readonly outline: List<Point>,
  pub readonly holes: List<Hole>,
  pub readonly centers: Locator,  // finds holes by their centers
  pub readonly reach: F64,        // the distance to the farthest corner, holes included
  corners: List<Corner>,
  profile: List<F64>,
}

// Neither length differs from that of the corner's partner by more than the gap, at any turn.
type Corner { radius: F64, half_chord: F64 }

pub fn unit_for(shape: Shape) -> Whole {
  var longest = Whole(0)
  for ring in [shape.outline] + shape.holes {
    for corner in ring.corners {
      offset = corner.minus(shape.outline.corners[0])
      length = offset.x.abs().plus(offset.y.abs())
      if longest.is_less(length) { longest = length }
    }
  }

  longest.coarse_size()
}

// It has a point for each of the shape's corners.
pub spec fn Sketch.is_of(self, shape: Shape) -> Bool {
  @outline.size == shape.outline.corners.size
    and @holes.size == shape.holes.size
    and every at in 0..@holes.size { @holes[at].corners.size == shape.holes[at].corners.size }
}

// The unit has to be at least the shape's own.
pub fn Sketch.new(shape: Shape, unit: Whole) -> Sketch {
  claim result.is_of(shape)

  (sum, count) = (total(shape.outline.corners), Whole(shape.outline.corners.size))
  outline = centered(shape.outline.corners, sum, count, unit)
  holes = shape.holes.map(hole => {
    points = centered(hole.corners, sum, count, unit)
    Hole { center: average(points), corners: points }
  })

  corners = List.filled_by(outline.size, at => {
    chord = cycle.item_before(outline, at).squared_distance(cycle.item_after(outline, at)).sqrt()
    Corner { radius: outline[at].squared_length().sqrt(), half_chord: chord / 2.0 }
  })

  radii = corners.map(corner => corner.radius)
  hole_radii = holes.flat_map(hole => hole.corners.map(point => point.squared_length().sqrt()))
  reach = (radii + hole_radii).max_by(radius => radius) else panic("a ring has corners")

  hole_centers = holes.map(hole => hole.center)
  centers = Locator(hole_centers)
  (mean, nearest) = half_spacings(hole_centers, centers)

  // If two lists of lengths can be paired within some gap, so can they in sorted order.
  lengths = [mean, nearest, hole_radii, radii, corners.map(corner => corner.half_chord)]
  profile = lengths.flat_map(list => list.sorted_by(length => length))
  Sketch { unit, outline, holes, centers, reach, corners, profile }
}

fn centered(corners: [Vector], sum: Vector, count: Whole, unit: Whole) -> List<Point> {
  divisor = count.times(unit)
  corners.map(corner => Point.of(corner.scaled(count).minus(sum), divisor))
}

fn average(points: [Point]) -> Point {
  count = F64(points.size)
  Point { x: points.sum(point => point.x) / count, y: points.sum(point => point.y) / count }
}

// Mean distances need every pair. With more holes than this, they'd take longer than all the rest.
const most_holes_to_pair = 2000

// Half of each center's mean and least distance to the others. These tell apart plates whose holes
// are all on one circle.
fn half_spacings(centers: [Point], locator: Locator) -> (List<F64>, List<F64>) {
  if centers.size < 2 { return ([], []) }
  nearest = locator.spacings().map(distance => distance / 2.0)
  if centers.size > most_holes_to_pair { return ([], nearest) }
  mean = centers.map(center => {
    centers.sum(other => center.squared_distance(other).sqrt()) / F64(centers.size - 1) / 2.0
  })

  (mean, nearest)
}

// More than the relative error of any sum over the corners.
pub fn Sketch.precision(self) -> F64 { 4.0 * F64.epsilon() * (F64(@profile.size) + 8.0) }

// More than the error of any length that's worked out from the two sketches.
pub fn Sketch.slack(self, other: Sketch) -> F64 { @precision() * (@reach + other.reach) }

// Converts a gap from hundredths.
pub fn Sketch.length_of(self, gap: Whole) -> F64 {
  gap.ratio(@unit.times(Whole(100))) else F64.infinity()
}

// False if no fit to the target can be within the limit.
pub fn Sketch.might_fit(self, target: Sketch, limit: F64) -> Bool {
  if @profile.size != target.profile.size { return false }
  widest = limit + @slack(target)
  for at, length in @profile {
    if (length - target.profile[at]).abs() > widest { return false }
  }

  true
}

// The walks around the outline that might pair it with the target's within the limit.
pub fn Sketch.likely_walks(self, target: Sketch, limit: F64) -> List<Walk> {
  size = @corners.size
  if size != target.corners.size { return [] }
  widest = limit + @slack(target)

  // On a round outline all corners are alike, so comparing them walk by walk would rule out little.
  if @corners.all(ours => ours.is_like(target.corners[0], widest))
      and target.corners.all(theirs => theirs.is_like(@corners[0], widest)) {
    return cycle.every_walk(size)
  }

  cycle.every_walk(size).filter(walk => every step in 0..size {
    @corners[walk.position(step, size)].is_like(target.corners[step], widest)
  })
}

fn Corner.is_like(self, other: Corner, widest: F64) -> Bool {
  (@radius - other.radius).abs() <= widest and (@half_chord - other.half_chord).abs() <= widest
}
