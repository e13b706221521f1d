// Joins each piece to an earlier one that it's near, for `--within`.
import ./fit { Figure, Fit, ring_sizes }
import ./parts { NearCopy, Piece, can_be_matched, has_every_match }
import ./rules { Rules }
import ./shape { Shape }
import ./whole { Whole }

// A piece that's still listed: its position in the list, and its representative.
type Listed { position: Size, figure: Figure }

// Finds the exact pieces, and joins each one to an earlier piece if it's near that. What
// `parts.group` claims of its pieces is still true of those that are left.
pub fn group(shapes: [Shape], rules: Rules, within: Whole) -> List<Piece> {
  claim every piece in result { piece.is_right(shapes, rules) and is_complete(piece, shapes) }
  claim every index in 0..shapes.size { result.sum(piece => piece.times_listed(index)) == 1 }
  claim result.sum(piece => piece.quantity()) == shapes.size

  // An allowed motion brings each near copy within its gap, and that's no more than `within`.
  claim every piece in result { has_right_fits(piece, shapes, rules, 100 * within.value()) }

  // Shapes that match exactly are never parted.
  claim every a in 0..shapes.size {
    every b in 0..shapes.size {
      if can_be_matched(shapes[a], shapes[b], rules) {
        any piece in result { piece.has(a) and piece.has(b) }
      }
    }
  }

  join(parts.group(shapes, rules), shapes, rules, within.times(Whole(100)))
}

spec fn has_right_fits(piece: Piece, shapes: [Shape], rules: Rules, most: Int) -> Bool {
  piece.fits(shapes.size) and every member in piece.near_copies {
    is_near(member.fit, shapes[member.index], shapes[piece.representative], rules, most)
  }
}

spec fn is_near(fit: Fit, shape: Shape, target: Shape, rules: Rules, most: Int) -> Bool {
  opaque
  fit.is_right(shape, target, rules) and fit.gap.value() <= most
}

spec fn is_complete(piece: Piece, shapes: [Shape]) -> Bool {
  piece.representative < shapes.size
    and has_every_match(
      piece.symmetries,
      shapes[piece.representative],
      shapes[piece.representative],
    )
}

spec fn holds_all_of(piece: Piece, other: Piece) -> Bool {
  opaque
  every index: Int {
    if other.has(index) { piece.has(index) }
  }
}

fn join(exact: [Piece], shapes: [Shape], rules: Rules, most: Whole) -> List<Piece> {
  proved require every piece in exact {
    piece.is_right(shapes, rules) and is_complete(piece, shapes) and piece.near_copies.is_empty()
  }

  claim every piece in result { piece.is_right(shapes, rules) and is_complete(piece, shapes) }
  claim every index in 0..shapes.size {
    result.sum(piece => piece.times_listed(index)) == exact.sum(piece => piece.times_listed(index))
  }

  claim result.sum(piece => piece.quantity()) == exact.sum(piece => piece.quantity())
  claim every piece in result { has_right_fits(piece, shapes, rules, most.value()) }
  claim every whole in exact {
    any piece in result { holds_all_of(piece, whole) }
  }

  spec var homes = List<Size>()
  var pieces = List<Piece>(), by_sizes = Map<List<Int>, List<Listed>>()
  for done, next in exact {
    invariant every piece in pieces { piece.is_right(shapes, rules) and is_complete(piece, shapes) }
    invariant every index in 0..shapes.size {
      pieces.sum(piece => piece.times_listed(index))
        == exact[..done].sum(piece => piece.times_listed(index))
    }

    invariant pieces.sum(piece => piece.quantity()) == exact[..done].sum(piece => piece.quantity())
    invariant every piece in pieces { has_right_fits(piece, shapes, rules, most.value()) }
    invariant homes.size == done and every at in 0..done {
      homes[at] < pieces.size and holds_all_of(pieces[homes[at]], exact[at])
    }

    invariant every _, rivals in by_sizes {
      every rival in rivals {
        rival.position < pieces.size
          and rival.figure.shape == shapes[pieces[rival.position].representative]
      }
    }

    figure = Figure(shapes[next.representative])
    edit rivals = by_sizes.get_or_insert(ring_sizes(figure.shape), [])
    if nearest(figure, rivals, rules, most) is some((at, best)) {
      (position, target) = (rivals[at].position, rivals[at].figure)
      fit = fit_to_show(figure, target, best, rules, most)
      joining = as_near_copies(next, fit, shapes, target, rules, most)
      spec before = pieces[position]
      pieces[position].near_copies += joining
      prove every index: Int {
        pieces[position].times_listed(index)
          == before.times_listed(index) + next.times_listed(index)
      }

      prove holds_all_of(pieces[position], next)
      prove every other: Piece {
        if holds_all_of(before, other) { holds_all_of(pieces[position], other) }
      }

      spec homes = homes + [position]
    } else {
      spec homes = homes + [pieces.size]
      rivals.push(Listed { position: pieces.size, figure })
      pieces.push(next)
    }
  }

  pieces
}

// The rival with the least gap, or the earliest of those that tie, and the best fit to it.
fn nearest(figure: Figure, rivals: [Listed], rules: Rules, most: Whole) -> (Size, Fit)? {
  claim if result is some((at, best)) {
    at < rivals.size and is_near(best, figure.shape, rivals[at].figure.shape, rules, most.value())
  }

  var found: (Size, Fit)? = none, bound = copy most
  for at, rival in rivals {
    invariant bound.value() <= most.value()

    fit = figure.best_fit(rival.figure, rules, bound) else continue
    bound = fit.gap.minus(Whole(1))
    found = (at, fit)
  }

  found
}

// All of a piece's shapes, given the fit of its representative. Each other is measured by itself.
fn as_near_copies(
  piece: Piece,
  fit: Fit,
  shapes: [Shape],
  target: Figure,
  rules: Rules,
  most: Whole,
) -> List<NearCopy> {
  proved require piece.fits(shapes.size) and piece.near_copies.is_empty()
  proved require is_near(fit, shapes[piece.representative], target.shape, rules, most.value())
  claim result.size == piece.quantity()
  claim every member in result {
    member.index < shapes.size
      and is_near(member.fit, shapes[member.index], target.shape, rules, most.value())
  }

  claim every index: Int {
    result.count(member => member.index == index) == piece.times_listed(index)
  }

  var all: List<NearCopy> = [NearCopy { index: piece.representative, fit }]
  for at, next in piece.copies {
    invariant all.size == at + 1 and every member in all {
      member.index < shapes.size
        and is_near(member.fit, shapes[member.index], target.shape, rules, most.value())
    }

    all.push(near_copy(next.index, shapes, target, rules, most))
  }

  all
}

// Measures an exact copy of a shape that's near the target.
fn near_copy(index: Size, shapes: [Shape], target: Figure, rules: Rules, most: Whole) -> NearCopy {
  proved require index < shapes.size
  claim result.index == index
  claim is_near(result.fit, shapes[index], target.shape, rules, most.value())

  figure = Figure(shapes[index])
  best = figure.best_fit(target, rules, most) else panic("an exact copy has the same least gap")
  NearCopy { index, fit: fit_to_show(figure, target, best, rules, most) }
}

// A fit without a flip is shown if any is near enough, even if the best one flips.
fn fit_to_show(figure: Figure, target: Figure, best: Fit, rules: Rules, most: Whole) -> Fit {
  proved require is_near(best, figure.shape, target.shape, rules, most.value())
  claim is_near(result, figure.shape, target.shape, rules, most.value())

  if not best.placement.flips { return best }
  figure.best_fit(target, Rules { ..rules, may_flip: false }, most) else best
}
