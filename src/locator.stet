// Finds the points that are near a place without trying them all, by a k-d tree.
import ./sketch { Point }

// The middle entry splits the others by x or by y, and each half is arranged in the same way.
pub type Locator { entries: List<Entry> }

// `at` is the point's position in the list that was given.
type Entry { point: Point, at: Size, splits_by_x: Bool = false }

// With no more entries than this, it's quickest to try each one.
const few = 16

pub fn Locator.new(points: [Point]) -> Locator {
  var entries = List.filled_by(points.size, at => Entry { point: points[at], at })
  arrange(edit entries)
  Locator { entries }
}

fn arrange(edit entries: [Entry]) {
  if entries.size <= few { return }
  by_x = spread(entries, true) > spread(entries, false)
  entries.sort_by(entry => coordinate(entry.point, by_x))
  middle = entries.size / 2
  entries[middle].splits_by_x = by_x
  arrange(edit entries[..middle])
  arrange(edit entries[middle + 1..])
}

fn coordinate(point: Point, is_x: Bool) -> F64 {
  if is_x { point.x } else { point.y }
}

fn spread(entries: [Entry], is_x: Bool) -> F64 {
  var low = F64.infinity(), high = -F64.infinity()
  for entry in entries {
    low = min(low, coordinate(entry.point, is_x))
    high = max(high, coordinate(entry.point, is_x))
  }

  high - low
}

// The entry that splits the others, the half on the side of `place`, and the far half. Nothing in
// that half has a squared distance from `place` of less than `squared_gap`.
type Split { middle: Entry, near: [Entry], far: [Entry], squared_gap: F64 }

fn split(entries: [Entry], place: Point) -> Split {
  proved require entries.size > few

  at = entries.size / 2
  (low, middle, high) = (entries[..at], entries[at], entries[at + 1..])
  offset = coordinate(place, middle.splits_by_x) - coordinate(middle.point, middle.splits_by_x)
  (near, far) = if offset < 0.0 { (low, high) } else { (high, low) }
  Split { middle, near, far, squared_gap: offset * offset }
}

// The positions of the points that are in a circle around `place`, or on it.
pub fn Locator.around(self, place: Point, squared_radius: F64) -> List<Size> {
  var found = List<Size>()
  gather(@entries, place, squared_radius, edit found)
  found
}

fn gather(entries: [Entry], place: Point, squared_radius: F64, edit found: List<Size>) {
  if entries.size <= few {
    for entry in entries {
      if place.squared_distance(entry.point) <= squared_radius { found.push(entry.at) }
    }

    return
  }

  Split { middle, near, far, squared_gap } = split(entries, place)
  gather(near, place, squared_radius, edit found)
  if squared_gap <= squared_radius {
    gather([middle], place, squared_radius, edit found)
    gather(far, place, squared_radius, edit found)
  }
}

// Each point's distance to the nearest other, in no particular order.
pub fn Locator.spacings(self) -> List<F64> {
  @entries.map(entry => least_square(@entries, entry, F64.infinity()).sqrt())
}

// The least squared distance from one entry to another, or `bound` if that's less.
fn least_square(entries: [Entry], from: Entry, bound: F64) -> F64 {
  if entries.size <= few {
    var least = bound
    for entry in entries {
      if entry.at != from.at { least = min(least, from.point.squared_distance(entry.point)) }
    }

    return least
  }

  Split { middle, near, far, squared_gap } = split(entries, from.point)
  so_far = least_square(near, from, bound)
  if squared_gap >= so_far { return so_far }
  least_square(far, from, least_square([middle], from, so_far))
}
