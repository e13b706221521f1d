// Remembers which shapes can't head a family, since another of it isn't near them. A family that's
// in a clash is asked for new heads many times.
import ./family { Family, TooFar }
import ./fit { Figure }
import ./rules { Rules }
import ./shape { Shape }
import ./whole { Whole }

// An outlier was too far from one shape, so it's likely to be too far from the next. `passed` has
// the number of outliers that a shape is known to be near.
pub type Sieve { outliers: List<Figure>, passed: Map<Size, Size>, ruled_out: Set<Size> }
  claim every _, count in @passed { count <= @outliers.size }

pub fn Sieve.new() -> Sieve { Sieve { outliers: [], passed: Map(), ruled_out: Set() } }

// The figure of the shape at `index`, unless an outlier isn't near it.
pub fn Sieve.sift(edit self, index: Size, shapes: [Shape], rules: Rules, most: Whole) -> Figure? {
  proved require index < shapes.size
  claim if result is some(figure) { figure.shape == shapes[index] }

  if @ruled_out.has(index) { return none }
  figure = Figure(shapes[index])
  untried = @outliers[(@passed.get(index) else 0)..]
  if not untried.all(outlier => outlier.is_near(figure, rules, most)) {
    @ruled_out.add(index)
    return none
  }

  @passed[index] = @outliers.size
  figure
}

// The family with the joiner at `at` as its head, unless that shows up a new outlier.
pub fn Sieve.try_head(
  edit self,
  joined: Family,
  at: Int,
  take figure: Figure,
  shapes: [Shape],
  rules: Rules,
  most: Whole,
) -> Family? {
  proved require joined.is_right(shapes, rules, most.value()) and 0 <= at < joined.joiners.size
  proved require figure.shape == shapes[joined.joiners[at].piece.representative]
  claim if result is some(found) {
    found.is_right(shapes, rules, most.value()) and found.has_same_shapes(joined)
  }

  joined.headed_by(at, figure, shapes, rules, most) catch TooFar(e) {
    @outliers.push(Figure(shapes[e.index]))
    return none
  }
}
