// The exact pieces that `--within` lists as one.
import ./fit { Figure, Fit }
import ./nearness { Nearness }
import ./parts { NearCopy, Piece, has_every_match }
import ./shape { Shape }

// `fit` is the one to show for the piece's representative.
pub data Joiner { piece: Piece, fit: Fit }

// The family is shown by its head's representative, and `figure` is that shape.
pub data Family { head: Piece, figure: Figure, joiners: List<Joiner> }

// The places in the list, in order, of the families whose rings have the same sizes. A shape can
// only be near another of its own rivalry.
pub type Rivalry = List<Size>

pub spec fn are_in_range(rivalries: [Rivalry], family_count: Int) -> Bool {
  every places in rivalries {
    every place in places { place < family_count }
  }
}

pub spec fn Family.times_listed(self, index: Int) -> Int {
  @head.times_listed(index) + @joiners.sum(joiner => joiner.piece.times_listed(index))
}

pub spec fn Family.quantity(self) -> Int {
  @head.quantity() + @joiners.sum(joiner => joiner.piece.quantity())
}

pub spec fn Family.is_right(self, nearness: Nearness) -> Bool {
  is_exact(@head, nearness)
    and @figure.shape == nearness.shapes[@head.representative]
    and every joiner in @joiners { joiner.is_right(@figure.shape, nearness) }
}

// It has just the other's shapes, each as often.
pub spec fn Family.has_same_shapes(self, other: Family) -> Bool {
  opaque
  @quantity() == other.quantity()
    and every index: Int { @times_listed(index) == other.times_listed(index) }
}

// It's the other family still, whichever piece heads it now.
pub spec fn Family.is_reheading_of(self, other: Family, nearness: Nearness) -> Bool {
  @is_right(nearness) and @has_same_shapes(other)
}

pub spec fn Joiner.is_right(self, target: Shape, nearness: Nearness) -> Bool {
  is_exact(@piece, nearness)
    and nearness.accepts(@fit, nearness.shapes[@piece.representative], target)
}

pub spec fn is_exact(piece: Piece, nearness: Nearness) -> Bool {
  has_right_motions(piece, nearness) and piece.near_copies.is_empty()
}

// Its exact copies and its symmetries are right, and no symmetry is missing.
pub spec fn has_right_motions(piece: Piece, nearness: Nearness) -> Bool {
  piece.is_right(nearness.shapes, nearness.rules) and is_complete(piece, nearness.shapes)
}

pub spec fn has_right_fits(piece: Piece, nearness: Nearness) -> Bool {
  piece.is_well_formed(nearness.shapes.size) and every member in piece.near_copies {
    nearness.accepts(
      member.fit,
      nearness.shapes[member.index],
      nearness.shapes[piece.representative],
    )
  }
}

pub spec fn is_complete(piece: Piece, shapes: [Shape]) -> Bool {
  piece.representative < shapes.size
    and has_every_match(
      piece.symmetries,
      shapes[piece.representative],
      shapes[piece.representative],
    )
}

// The shape at `index` isn't near the piece that would head its family.
pub data TooFar { index: Size }

// The same pieces, with the joiner at `at` as their head. `figure` is that one's representative.
pub fn Family.headed_by(self, at: Int, take figure: Figure, nearness: Nearness) -> Family {
  proved require @is_right(nearness) and 0 <= at < @joiners.size
  proved require figure.shape == nearness.shapes[@joiners[at].piece.representative]
  claim if succeeds {
    result.is_reheading_of(self, nearness) and result.head == @joiners[at].piece
  }

  claim if fails TooFar(e) { e.index < nearness.shapes.size }

  var others = @joiners.map(joiner => joiner.piece)
  head = replace(edit others[at], @head)
  var joiners = List<Joiner>()
  for done, piece in others {
    invariant joiners.map(joiner => joiner.piece) == others[..done]
    invariant every joiner in joiners { joiner.is_right(figure.shape, nearness) }

    ours = nearness.figure(piece.representative)
    best = nearness.best_fit(ours, figure) else fail TooFar { index: piece.representative }
    joiners.push(Joiner { piece, fit: nearness.fit_to_show(ours, figure, best) })
  }

  Family { head, figure, joiners }
}

// The head, with all of the joiners' shapes as its near copies.
pub fn Family.as_piece(self, nearness: Nearness) -> Piece {
  proved require @is_right(nearness)
  claim has_right_motions(result, nearness) and has_right_fits(result, nearness)
  claim every index: Int { result.times_listed(index) == @times_listed(index) }
  claim result.quantity() == @quantity() and result.symmetries == @head.symmetries

  var near_copies = List<NearCopy>()
  for joiner in @joiners {
    near_copies += as_near_copies(joiner.piece, joiner.fit, @figure, nearness)
  }

  Piece { ..@head, near_copies }
}

// All of a piece's shapes, given the fit of its representative. Each other is measured by itself.
fn as_near_copies(piece: Piece, fit: Fit, target: Figure, nearness: Nearness) -> List<NearCopy> {
  proved require piece.is_well_formed(nearness.shapes.size) and piece.near_copies.is_empty()
  proved require nearness.accepts(fit, nearness.shapes[piece.representative], target.shape)
  claim result.size == piece.quantity()
  claim every member in result {
    member.index < nearness.shapes.size
      and nearness.accepts(member.fit, nearness.shapes[member.index], target.shape)
  }

  claim every index: Int {
    result.count(member => member.index == index) == piece.times_listed(index)
  }

  var all: List<NearCopy> = [NearCopy { index: piece.representative, fit }]
  for next in piece.copies { all.push(near_copy(next.index, target, nearness)) }

  all
}

// Measures an exact copy of a shape that's near the target.
fn near_copy(index: Size, target: Figure, nearness: Nearness) -> NearCopy {
  proved require index < nearness.shapes.size
  claim result.index == index
  claim nearness.accepts(result.fit, nearness.shapes[index], target.shape)

  figure = nearness.figure(index)
  best = nearness.best_fit(figure, target) else panic("an exact copy has the same least gap")
  NearCopy { index, fit: nearness.fit_to_show(figure, target, best) }
}
