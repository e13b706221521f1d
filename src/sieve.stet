// Remembers which shapes can't head a family, since another of it isn't near them. A family that's
// in a clash is asked for new heads many times.
import ./family { Family, TooFar }
import ./fit { Figure }
import ./nearness { Nearness }

// An outlier was too far from one shape, so it's likely to be too far from the next. `passed` has
// the number of outliers that a shape is known to be near.
pub type Sieve { outliers: List<Figure>, passed: Map<Size, Size>, ruled_out: Set<Size> }
  claim every _, count in @passed { count <= @outliers.size }

pub fn Sieve.new() -> Sieve { Sieve { outliers: [], passed: Map(), ruled_out: Set() } }

// The figure of the shape at `index`, unless an outlier isn't near it.
pub fn Sieve.sift(edit self, index: Size, nearness: Nearness) -> Figure? {
  proved require index < nearness.shapes.size
  claim if result is some(figure) { figure.shape == nearness.shapes[index] }

  if @ruled_out.has(index) { return none }
  figure = nearness.figure(index)
  untried = @outliers[(@passed.get(index) else 0)..]
  if not untried.all(outlier => nearness.is_near(outlier, figure)) {
    @ruled_out.add(index)
    return none
  }

  @passed[index] = @outliers.size
  figure
}

// The family with the joiner at `at` as its head, unless that shows up a new outlier.
pub fn Sieve.try_head(
  edit self,
  joined: Family,
  at: Int,
  take figure: Figure,
  nearness: Nearness,
) -> Family? {
  proved require joined.is_right(nearness) and 0 <= at < joined.joiners.size
  proved require figure.shape == nearness.shapes[joined.joiners[at].piece.representative]
  claim if result is some(found) { found.is_right(nearness) and found.has_same_shapes(joined) }

  joined.headed_by(at, figure, nearness) catch TooFar(e) {
    @outliers.push(nearness.figure(e.index))
    return none
  }
}
