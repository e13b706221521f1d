// Finds a new head for a family. One that's in a clash is asked many times, so its sieve remembers
// which shapes can't head it, since another of it isn't near them.
import ./family { Family, TooFar }
import ./fit { Figure }
import ./nearness { Nearness }

// An outlier was too far from one shape, so it's likely to be too far from the next. `passed` has
// the number of outliers that a shape is known to be near.
pub type Sieve { outliers: List<Figure>, passed: Map<Size, Size>, ruled_out: Set<Size> }
  claim every _, count in @passed { count <= @outliers.size }

pub fn Sieve.new() -> Sieve { Sieve { outliers: [], passed: Map(), ruled_out: Set() } }

// The family under the first of these joiners that there's room for, and that has all of the others
// near it.
pub fn Sieve.reheaded(
  edit self,
  joined: Family,
  choices: [Int],
  nearness: Nearness,
  has_room: fn(Figure) -> Bool,
) -> Family? {
  proved require joined.is_right(nearness)
  proved require every at in choices { 0 <= at < joined.joiners.size }
  claim if result is some(found) { found.is_reheading_of(joined, nearness) }

  for at in choices {
    figure = @sift(joined.joiners[at].piece.representative, nearness) else continue
    if not has_room(figure) { continue }
    return joined.headed_by(at, figure, nearness) catch TooFar(e) {
      @outliers.push(nearness.figure(e.index))
      continue
    }
  }

  none
}

// The figure of the shape at `index`, unless an outlier isn't near it.
fn Sieve.sift(edit self, index: Size, nearness: Nearness) -> Figure? {
  proved require index < nearness.shapes.size
  claim if result is some(figure) { figure.shape == nearness.shapes[index] }

  if @ruled_out.has(index) { return none }
  figure = nearness.figure(index)
  untried = @outliers[(@passed.get(index) else 0)..]
  if not untried.all(outlier => nearness.is_near(outlier, figure)) {
    @ruled_out.add(index)
    return none
  }

  @passed[index] = @outliers.size
  figure
}
