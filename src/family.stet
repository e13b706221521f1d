// The exact pieces that `--within` lists as one.
import ./fit { Figure, Fit }
import ./parts { NearCopy, Piece, has_every_match }
import ./rules { Rules }
import ./shape { Shape }
import ./whole { Whole }

// `fit` is the one to show for the piece's representative.
pub data Joiner { piece: Piece, fit: Fit }

// The family is shown by its head's representative, and `figure` is that shape.
pub data Family { head: Piece, figure: Figure, joiners: List<Joiner> }

pub spec fn Family.times_listed(self, index: Int) -> Int {
  @head.times_listed(index) + @joiners.sum(joiner => joiner.piece.times_listed(index))
}

pub spec fn Family.quantity(self) -> Int {
  @head.quantity() + @joiners.sum(joiner => joiner.piece.quantity())
}

pub spec fn Family.is_right(self, shapes: [Shape], rules: Rules, most: Int) -> Bool {
  is_exact(@head, shapes, rules)
    and @figure.shape == shapes[@head.representative]
    and every joiner in @joiners { joiner.is_right(@figure.shape, shapes, rules, most) }
}

// It has just the other's shapes, each as often.
pub spec fn Family.has_same_shapes(self, other: Family) -> Bool {
  opaque
  @quantity() == other.quantity()
    and every index: Int { @times_listed(index) == other.times_listed(index) }
}

pub spec fn Joiner.is_right(self, target: Shape, shapes: [Shape], rules: Rules, most: Int) -> Bool {
  is_exact(@piece, shapes, rules)
    and is_good_fit(@fit, shapes[@piece.representative], target, rules, most)
}

pub spec fn is_exact(piece: Piece, shapes: [Shape], rules: Rules) -> Bool {
  piece.is_right(shapes, rules) and is_complete(piece, shapes) and piece.near_copies.is_empty()
}

pub spec fn has_right_fits(piece: Piece, shapes: [Shape], rules: Rules, most: Int) -> Bool {
  piece.is_well_formed(shapes.size) and every member in piece.near_copies {
    is_good_fit(member.fit, shapes[member.index], shapes[piece.representative], rules, most)
  }
}

pub spec fn is_good_fit(fit: Fit, shape: Shape, target: Shape, rules: Rules, most: Int) -> Bool {
  opaque
  fit.is_right(shape, target, rules) and fit.gap.value() <= most
}

pub spec fn is_complete(piece: Piece, shapes: [Shape]) -> Bool {
  piece.representative < shapes.size
    and has_every_match(
      piece.symmetries,
      shapes[piece.representative],
      shapes[piece.representative],
    )
}

// The shape at `index` isn't near the piece that would head its family.
pub data TooFar { index: Size }

// The same pieces, with the joiner at `at` as their head. `figure` is that one's representative.
pub fn Family.headed_by(
  self,
  at: Int,
  take figure: Figure,
  shapes: [Shape],
  rules: Rules,
  most: Whole,
) -> Family {
  proved require @is_right(shapes, rules, most.value()) and 0 <= at < @joiners.size
  proved require figure.shape == shapes[@joiners[at].piece.representative]
  claim if succeeds {
    result.is_right(shapes, rules, most.value())
      and result.has_same_shapes(self)
      and result.head == @joiners[at].piece
  }

  claim if fails TooFar(e) { e.index < shapes.size }

  var others = @joiners.map(joiner => joiner.piece)
  head = replace(edit others[at], @head)
  var joiners = List<Joiner>()
  for done, piece in others {
    invariant joiners.map(joiner => joiner.piece) == others[..done]
    invariant every joiner in joiners { joiner.is_right(figure.shape, shapes, rules, most.value()) }

    ours = Figure(shapes[piece.representative])
    best = ours.best_fit(figure, rules, most) else fail TooFar { index: piece.representative }
    joiners.push(Joiner { piece, fit: fit_to_show(ours, figure, best, rules, most) })
  }

  Family { head, figure, joiners }
}

// The head, with all of the joiners' shapes as its near copies.
pub fn Family.as_piece(self, shapes: [Shape], rules: Rules, most: Whole) -> Piece {
  proved require @is_right(shapes, rules, most.value())
  claim result.is_right(shapes, rules) and is_complete(result, shapes)
  claim has_right_fits(result, shapes, rules, most.value())
  claim every index: Int { result.times_listed(index) == @times_listed(index) }
  claim result.quantity() == @quantity() and result.symmetries == @head.symmetries

  var near_copies = List<NearCopy>()
  for joiner in @joiners {
    near_copies += as_near_copies(joiner.piece, joiner.fit, shapes, @figure, rules, most)
  }

  Piece { ..@head, near_copies }
}

// All of a piece's shapes, given the fit of its representative. Each other is measured by itself.
fn as_near_copies(
  piece: Piece,
  fit: Fit,
  shapes: [Shape],
  target: Figure,
  rules: Rules,
  most: Whole,
) -> List<NearCopy> {
  proved require piece.is_well_formed(shapes.size) and piece.near_copies.is_empty()
  proved require is_good_fit(fit, shapes[piece.representative], target.shape, rules, most.value())
  claim result.size == piece.quantity()
  claim every member in result {
    member.index < shapes.size
      and is_good_fit(member.fit, shapes[member.index], target.shape, rules, most.value())
  }

  claim every index: Int {
    result.count(member => member.index == index) == piece.times_listed(index)
  }

  var all: List<NearCopy> = [NearCopy { index: piece.representative, fit }]
  for next in piece.copies { all.push(near_copy(next.index, shapes, target, rules, most)) }

  all
}

// Measures an exact copy of a shape that's near the target.
fn near_copy(index: Size, shapes: [Shape], target: Figure, rules: Rules, most: Whole) -> NearCopy {
  proved require index < shapes.size
  claim result.index == index
  claim is_good_fit(result.fit, shapes[index], target.shape, rules, most.value())

  figure = Figure(shapes[index])
  best = figure.best_fit(target, rules, most) else panic("an exact copy has the same least gap")
  NearCopy { index, fit: fit_to_show(figure, target, best, rules, most) }
}

// A fit without a flip is shown if any is near enough, even if the best one flips.
pub fn fit_to_show(figure: Figure, target: Figure, best: Fit, rules: Rules, most: Whole) -> Fit {
  proved require is_good_fit(best, figure.shape, target.shape, rules, most.value())
  claim is_good_fit(result, figure.shape, target.shape, rules, most.value())

  if not best.placement.flips { return best }
  figure.best_fit(target, Rules { ..rules, may_flip: false }, most) else best
}
