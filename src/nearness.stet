// What "near" means in one run with `--within`.
import ./fit { Figure, Fit }
import ./rules { Rules }
import ./shape { Shape }
import ./whole { Whole }

// Pieces name the drawing's `shapes` by their indexes. `max_gap` is the N of `--within`, in
// hundredths like every gap.
pub data Nearness { shapes: [Shape], rules: Rules, max_gap: Whole }

// This fit is one that the rules allow, and its gap is true and no more than N.
pub spec fn Nearness.accepts(self, fit: Fit, shape: Shape, target: Shape) -> Bool {
  opaque
  fit.is_right(shape, target, @rules) and fit.gap.value() <= @max_gap.value()
}

pub fn Nearness.figure(self, index: Size) -> Figure {
  proved require index < @shapes.size
  claim result.shape == @shapes[index]

  Figure(@shapes[index])
}

// The allowed fit with the least gap, or none if the figure isn't near the target.
pub fn Nearness.best_fit(self, figure: Figure, target: Figure) -> Fit? {
  claim if result is some(found) { @accepts(found, figure.shape, target.shape) }

  figure.best_fit(target, @rules, @max_gap)
}

pub fn Nearness.is_near(self, figure: Figure, target: Figure) -> Bool {
  @best_fit(figure, target) is not none
}

// A fit without a flip is shown if any is near enough, even if the best one flips.
pub fn Nearness.fit_to_show(self, figure: Figure, target: Figure, best: Fit) -> Fit {
  proved require @accepts(best, figure.shape, target.shape)
  claim @accepts(result, figure.shape, target.shape)

  if not best.placement.flips { return best }
  figure.best_fit(target, Rules { ..@rules, may_flip: false }, @max_gap) else best
}
