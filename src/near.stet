// Joins each piece to an earlier one that it's near, for `--within`.
import ./fit { Figure, Fit, ring_sizes }
import ./parts { NearCopy, Piece }
import ./rules { Rules }
import ./shape { Shape }
import ./whole { Whole }

// A piece that's still listed: its position in the list, and its representative.
type Listed { position: Size, figure: Figure }

// Takes the exact pieces in order, and returns those that are left, with their near copies.
pub fn join(exact: [Piece], shapes: [Shape], rules: Rules, within: Whole) -> List<Piece> {
  most = within.times(Whole(100))
  var pieces = List<Piece>(), by_sizes = Map<List<Int>, List<Listed>>()
  for piece in exact {
    figure = Figure(shapes[piece.representative])
    edit rivals = by_sizes.get_or_insert(ring_sizes(figure.shape), [])
    if nearest(figure, rivals, rules, most) is some((at, best)) {
      edit joined = pieces[rivals[at].position].near_copies
      target = rivals[at].figure
      fit = fit_to_show(figure, target, best, rules, most)
      joined.push(NearCopy { index: piece.representative, fit })
      for member in piece.copies {
        joined.push(near_copy(member.index, shapes, target, rules, most))
      }
    } else {
      rivals.push(Listed { position: pieces.size, figure })
      pieces.push(piece)
    }
  }

  pieces
}

// The rival with the least gap, or the earliest of those that tie, and the best fit to it.
fn nearest(figure: Figure, rivals: [Listed], rules: Rules, most: Whole) -> (Size, Fit)? {
  var found: (Size, Fit)? = none, bound = copy most
  for at, rival in rivals {
    fit = figure.best_fit(rival.figure, rules, bound) else continue
    bound = fit.gap.minus(Whole(1))
    found = (at, fit)
  }

  found
}

// Measures an exact copy of a shape that's near the target.
fn near_copy(index: Size, shapes: [Shape], target: Figure, rules: Rules, most: Whole) -> NearCopy {
  figure = Figure(shapes[index])
  best = figure.best_fit(target, rules, most) else panic("an exact copy has the same least gap")
  NearCopy { index, fit: fit_to_show(figure, target, best, rules, most) }
}

// A fit without a flip is shown if any is near enough, even if the best one flips.
fn fit_to_show(figure: Figure, target: Figure, best: Fit, rules: Rules, most: Whole) -> Fit {
  if not best.placement.flips { return best }
  figure.best_fit(target, Rules { ..rules, may_flip: false }, most) else best
}
