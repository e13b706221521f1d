// A Placement in floats, which gives floors for its gaps. src/sketch.stet says what a floor is.
import ./assignment { Link }
import ./cycle { Walk }
import ./sketch { Point, Sketch }
import ./vector { Vector }
import ./whole { Whole }

// `side` is -1 for a flip, and `slack` is more than the error of any distance that the pose gives.
pub type Pose { side: F64, cosine: F64, sine: F64, slack: F64 }

fn side_of(flips: Bool) -> F64 {
  if flips { -1.0 } else { 1.0 }
}

// The turn has a length of 1.
pub fn Pose.fixed(sketch: Sketch, target: Sketch, flips: Bool, turn: Vector) -> Pose {
  way = Point.of(turn, Whole(1))
  Pose { side: side_of(flips), cosine: way.x, sine: way.y, slack: sketch.slack(target) }
}

// The pose with this walk's best turn, or none if its mean squared distance is already too great.
pub fn Pose.best(sketch: Sketch, target: Sketch, flips: Bool, walk: Walk, limit: F64) -> Pose? {
  require sketch.outline.size == target.outline.size

  // A round outline has hundreds of walks, and a few corners rule out those that run the wrong way.
  side = side_of(flips)
  if target.outline.size > 2 * sample_stride {
    _ = try near_sums(sketch, target, side, walk, sample_stride, limit)
  }

  Sums { dot, cross, length, doubt } = try near_sums(sketch, target, side, walk, 1, limit)

  // The nearer that all turns come to a tie, the less that floats can tell of the best one.
  if length <= doubt {
    return Pose { side, cosine: 1.0, sine: 0.0, slack: F64.infinity() }
  }

  slack = sketch.slack(target) + 2.0 * sketch.reach * (doubt / length)
  Pose { side, cosine: dot / length, sine: cross / length, slack }
}

const sample_stride = 16

// The best turn is (dot, cross). It has that `length`, and `doubt` is more than its error.
type Sums { dot: F64, cross: F64, length: F64, doubt: F64 }

// Sums over one corner in every `stride`. Returns none if no turn could bring even those within the
// limit.
inline fn near_sums(
  sketch: Sketch,
  target: Sketch,
  side: F64,
  walk: Walk,
  stride: Int,
  limit: F64,
) -> Sums? {
  require sketch.outline.size == target.outline.size, stride > 0

  var dot = 0.0, cross = 0.0, squares = 0.0
  for step in 0..target.outline.size by stride {
    (from, to) = (sketch.outline[walk.position(step, sketch.outline.size)], target.outline[step])
    dot += side * from.x * to.x + from.y * to.y
    cross += side * from.x * to.y - from.y * to.x
    squares += from.squared_length() + to.squared_length()
  }

  // The constant covers underflow, for an outline that's tiny beside its distance from a hole.
  doubt = sketch.precision() * squares + 1e-300
  length = dot.hypot(cross)
  count = target.outline.size.ceil_div(stride)
  if (squares - 2.0 * (length + doubt)) / F64(count) > limit * limit { return none }
  Sums { dot, cross, length, doubt }
}

fn Pose.moved(self, point: Point) -> Point {
  x = @side * point.x
  Point { x: @cosine * x - @sine * point.y, y: @sine * x + @cosine * point.y }
}

// A floor for the gap between two rings that the walk pairs, or none if it's above the limit.
pub fn Pose.floor(self, from: [Point], to: [Point], walk: Walk, limit: F64) -> F64? {
  require from.size == to.size

  allowed = (limit + @slack) * (limit + @slack)
  var widest = 0.0
  for step, partner in to {
    squared = @moved(from[walk.position(step, from.size)]).squared_distance(partner)
    if squared > allowed { return none }
    if squared > widest { widest = squared }
  }

  max(widest.sqrt() - @slack, 0.0)
}

// The walks that might pair two rings within the limit, with their floors, least first.
pub fn Pose.likely_walks(self, from: [Point], to: [Point], limit: F64) -> List<(F64, Walk)> {
  claim result.is_empty() or from.size == to.size

  if from.size != to.size { return [] }
  likely = cycle.every_walk(from.size)
    .filter_map(walk => { @floor(from, to, walk, limit).map(floor => (floor, walk)) })

  likely.sorted_by(((floor, _)) => floor)
}

// For each hole, the target's holes that it might be paired with, at the cost of their floors.
// Returns none if some hole has no partner within the limit.
pub fn Pose.hole_links(self, sketch: Sketch, target: Sketch, limit: F64) -> List<List<Link>>? {
  claim if result is some(links) {
    links.size == sketch.holes.size and every choices in links {
      every link in choices { link.column < target.holes.size }
    }
  }

  allowed = (limit + @slack) * (limit + @slack)
  var all = List<List<Link>>()
  for hole in sketch.holes {
    var links = List<Link>()
    for column in target.centers.around(@moved(hole.center), allowed) {
      other = target.holes.get(column) else panic("each center is a hole's")
      if @likely_walks(hole.corners, other.corners, limit) is [(cost, _), ..] {
        links.push(Link { column, cost })
      }
    }

    if links.is_empty() { return none }
    all.push(links)
  }

  all
}
