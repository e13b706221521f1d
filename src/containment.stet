// Finds the holes that reach outside their outline, by casting a ray to the right from each corner.
import ./bounds { Bounds }
import ./ray { crosses, crossing_count, is_on, rightward, touches }
import ./shape { Shape, way }
import ./similarity { Similarity }
import ./vector { Vector }

// Whether a hole has a real corner outside the outline. A corner on the outline isn't outside.
pub fn has_stray_hole(shape: Shape) -> Bool {
  claim result == ray.has_corner_outside(shape)

  if shape.holes.is_empty() { return false }
  path = shape.outline.corners + [shape.outline.corners[0]]
  cast_rays(path, shape.holes.flat_map(hole => hole.corners)).has(:even)
}

// A copy gets the same answer, however it's turned, flipped or scaled, and wherever its rings
// start.
pub proof fn copies_agree(motion: Similarity, shape: Shape, moved: Shape) {
  require motion.takes_shape(shape, moved)
  claim has_stray_hole(moved) == has_stray_hole(shape)

  ray.corner_stays_outside(motion, shape, moved)

  // The motion can be undone.
  motion.shape_goes_back(shape, moved)

  // So the same holds on the way back.
  ray.corner_stays_outside(motion.undone(), moved, shape)
}

// How often a ray crosses a path, unless it starts on the path.
type Crossings = even | odd | on_path

spec fn true_crossings(path: [Vector], start: Vector) -> Crossings {
  if is_on(path, start) { return :on_path }
  if crossing_count(path, start, rightward()) % 2 == 0 { :even } else { :odd }
}

table joined(first: Crossings, second: Crossings) -> Crossings {
  :on_path | _        => :on_path
  _        | :on_path => :on_path
  :even    | :odd     => :odd
  :odd     | :even    => :odd
  _        | _        => :even
}

// With no more edges or rays than this, it's quickest to try every pair.
const few = 4

// Gives each ray's crossings. If a ray starts clear of a path, one straight edge between the path's
// ends can stand in for it. So only the other rays go on to the path's two halves.
fn cast_rays(path: [Vector], starts: [Vector]) -> List<Crossings> {
  claim result.size == starts.size
  claim every at, start in starts { result[at] == true_crossings(path, start) }

  if path.size - 1 <= few or starts.size <= few {
    return starts.map(start => cast_ray(path, start))
  }

  bounds = Bounds.around(path)
  near = starts.filter(start => bounds.has(start))
  middle = path.size / 2
  (first, second) = (cast_rays(path[..middle + 1], near), cast_rays(path[middle..], near))
  var found = List<Crossings>(), next_near = 0
  for at, start in starts {
    invariant found.size == at
      and every done in 0..at { found[done] == true_crossings(path, starts[done]) }
    invariant 0 <= next_near <= near.size
      and near[next_near..] == starts[at..].filter(other => bounds.holds(other))

    if bounds.has(start) {
      prove next_near < near.size and near[next_near] == start
      proof ray.path_splits(path, middle, start)
      found.push(joined(first[next_near], second[next_near]))
      next_near += 1
    } else {
      proof bounds.others_are_clear(path, start)
      proof ray.only_ends_count(path, start)
      found.push(edge_crossings(path[0], path[path.size - 1], start))
    }
  }

  found
}

fn cast_ray(path: [Vector], start: Vector) -> Crossings {
  claim result == true_crossings(path, start)

  var crossings = Crossings.even
  for at in 1..path.size {
    invariant crossings == true_crossings(path.first_items(at), start)

    crossings = joined(crossings, edge_crossings(path[at - 1], path[at], start))
  }

  crossings
}

// An end that's level with the ray counts as below it, so a crossing at a corner is counted once.
fn edge_crossings(from: Vector, to: Vector, start: Vector) -> Crossings {
  claim (result is :on_path) == touches(way(start, from), way(start, to))
  claim result is :on_path
    or (result is :odd) == crosses(rightward(), way(start, from), way(start, to))

  (from_is_above, to_is_above) = (start.y.is_less(from.y), start.y.is_less(to.y))
  if from_is_above and to_is_above { return :even }
  if from.y.is_less(start.y) and to.y.is_less(start.y) { return :even }

  (a, b) = (from.minus(start), to.minus(start))
  side = a.cross(b).sign()
  if side == 0 and a.dot(b).sign() <= 0 { return :on_path }
  if from_is_above != to_is_above and to_is_above == (side > 0) { :odd } else { :even }
}
