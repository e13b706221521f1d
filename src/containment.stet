// Finds the holes that reach outside their outline, by casting a ray to the right from each corner.
import ./shape { Shape }
import ./vector { Vector }

// Whether a hole has a real corner outside the outline. A corner on the outline isn't outside.
pub fn has_stray_hole(shape: Shape) -> Bool {
  if shape.holes.is_empty() { return false }
  path = shape.outline.corners + [shape.outline.corners[0]]
  shape.holes.any(hole => hole.corners.any(corner => path_crossings(path, corner) is :even))
}

// How often a ray crosses a path, unless it starts on the path.
type Crossings = even | odd | on_path

table joined(first: Crossings, second: Crossings) -> Crossings {
  :on_path | _        => :on_path
  _        | :on_path => :on_path
  :even    | :odd     => :odd
  :odd     | :even    => :odd
  _        | _        => :even
}

fn path_crossings(path: [Vector], point: Vector) -> Crossings {
  var crossings = Crossings.even
  for at in 1..path.size {
    crossings = joined(crossings, edge_crossings(path[at - 1].minus(point), path[at].minus(point)))
  }

  crossings
}

// The ends are measured from the ray's start. One that's level with the ray counts as below it, so
// a path that crosses at a corner is counted once.
fn edge_crossings(from: Vector, to: Vector) -> Crossings {
  side = from.cross(to).sign()
  if side == 0 and from.dot(to).sign() <= 0 { return :on_path }
  (starts_above, ends_above) = (from.y.sign() > 0, to.y.sign() > 0)
  if starts_above != ends_above and ends_above == (side > 0) { :odd } else { :even }
}
