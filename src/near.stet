// Joins each piece to an earlier one that it's near, for `--within`.
import ./family {
  Family, Joiner, Rivalry, are_in_range, has_right_fits, has_right_motions, is_complete, is_exact,
}
import ./fit { Figure, Fit, ring_sizes }
import ./nearness { Nearness }
import ./parts { Piece, can_be_matched }
import ./representative
import ./rules { Rules }
import ./shape { Shape }
import ./whole { Whole }

// Finds the exact pieces, and joins each one to an earlier piece if it's near that. Those that are
// left are shown by their most symmetric shapes, and what `parts.group` claims is still true of
// them.
pub fn group(shapes: [Shape], rules: Rules, within: Whole) -> List<Piece> {
  claim every piece in result { piece.is_right(shapes, rules) and is_complete(piece, shapes) }
  claim every index in 0..shapes.size { result.sum(piece => piece.times_listed(index)) == 1 }
  claim result.sum(piece => piece.quantity()) == shapes.size

  // An allowed motion brings each near copy within its gap, and that's no more than `within`.
  claim every piece in result {
    every member in piece.near_copies {
      member.fit.is_right(shapes[member.index], shapes[piece.representative], rules)
        and member.fit.gap.value() <= 100 * within.value()
    }
  }

  // Shapes that match exactly are never parted.
  claim every a in 0..shapes.size {
    every b in 0..shapes.size {
      if can_be_matched(shapes[a], shapes[b], rules) {
        any piece in result { piece.has(a) and piece.has(b) }
      }
    }
  }

  nearness = Nearness { shapes, rules, max_gap: within.times(Whole(100)) }
  exact = parts.group(shapes, rules)
  (firsts, rivalries) = join(exact, nearness)
  spec joined = firsts
  pieces = as_pieces(firsts, rivalries, nearness)
  proof counts_carry_over(pieces, joined, exact)
  pieces
}

// Choosing the representatives moves no shape to another piece, and no piece to another place.
fn as_pieces(take firsts: List<Family>, rivalries: [Rivalry], nearness: Nearness) -> List<Piece> {
  proved require are_in_range(rivalries, firsts.size)
  proved require every first in firsts { first.is_right(nearness) }
  claim every piece in result { has_right_motions(piece, nearness) }
  claim every piece in result { has_right_fits(piece, nearness) }
  claim are_pieces_of(result, old firsts)

  families = representative.choose(firsts, rivalries, nearness)
  families.map(joined => joined.as_piece(nearness))
}

// Each piece has just the shapes of the family that's in its place, each as often.
spec fn are_pieces_of(pieces: [Piece], families: [Family]) -> Bool {
  pieces.size == families.size and every at in 0..pieces.size {
    pieces[at].quantity() == families[at].quantity() and every index: Int {
      pieces[at].times_listed(index) == families[at].times_listed(index)
    }
  }
}

proof fn counts_carry_over(pieces: [Piece], families: [Family], exact: [Piece]) {
  require are_pieces_of(pieces, families)
  require every whole in exact {
    any joined in families { holds_all_of(joined, whole) }
  }

  claim every index: Int {
    pieces.sum(piece => piece.times_listed(index))
      == families.sum(joined => joined.times_listed(index))
  }

  claim every whole in exact {
    every a: Int, b: Int {
      if whole.has(a) and whole.has(b) {
        any piece in pieces { piece.has(a) and piece.has(b) }
      }
    }
  }
}

spec fn holds_all_of(joined: Family, piece: Piece) -> Bool {
  opaque
  every index: Int {
    if piece.has(index) { joined.times_listed(index) > 0 }
  }
}

// Each family is headed by its first piece.
fn join(exact: [Piece], nearness: Nearness) -> (List<Family>, List<Rivalry>) {
  proved require every piece in exact { is_exact(piece, nearness) }
  claim are_in_range(result.1, result.0.size)
  claim every joined in result.0 { joined.is_right(nearness) }
  claim every index in 0..nearness.shapes.size {
    result.0.sum(joined => joined.times_listed(index))
      == exact.sum(piece => piece.times_listed(index))
  }

  claim result.0.sum(joined => joined.quantity()) == exact.sum(piece => piece.quantity())
  claim every piece in exact {
    any joined in result.0 { holds_all_of(joined, piece) }
  }

  spec var homes = List<Size>()
  var families = List<Family>(), by_sizes = Map<List<Int>, Rivalry>()
  for done, next in exact {
    invariant every joined in families { joined.is_right(nearness) }
    invariant every index in 0..nearness.shapes.size {
      families.sum(joined => joined.times_listed(index))
        == exact[..done].sum(piece => piece.times_listed(index))
    }

    invariant families.sum(joined => joined.quantity())
      == exact[..done].sum(piece => piece.quantity())
    invariant homes.size == done and every at in 0..done {
      homes[at] < families.size and holds_all_of(families[homes[at]], exact[at])
    }

    invariant every _, rivals in by_sizes {
      every position in rivals { position < families.size }
    }

    figure = nearness.figure(next.representative)
    edit rivals = by_sizes.get_or_insert(ring_sizes(figure.shape), [])
    if nearest(figure, rivals, families, nearness) is some((position, best)) {
      fit = nearness.fit_to_show(figure, families[position].figure, best)
      spec before = families[position]
      families[position].joiners.push(Joiner { piece: next, fit })
      prove every index: Int {
        families[position].times_listed(index)
          == before.times_listed(index) + next.times_listed(index)
      }

      prove holds_all_of(families[position], next)
      prove every other: Piece {
        if holds_all_of(before, other) { holds_all_of(families[position], other) }
      }

      spec homes = homes + [position]
    } else {
      spec homes = homes + [families.size]
      rivals.push(families.size)
      families.push(Family { head: next, figure, joiners: [] })
    }
  }

  (families, by_sizes.values())
}

// The rival with the least gap, or the earliest of those that tie, and the best fit to it. A rival
// is a position in `families`.
fn nearest(figure: Figure, rivals: [Size], families: [Family], nearness: Nearness) -> (Size, Fit)? {
  proved require every at in rivals { at < families.size }
  claim if result is some((at, best)) {
    at < families.size and nearness.accepts(best, figure.shape, families[at].figure.shape)
  }

  var found: (Size, Fit)? = none, bound = copy nearness.max_gap
  for at in rivals {
    invariant bound.value() <= nearness.max_gap.value()

    fit = figure.best_fit(families[at].figure, nearness.rules, bound) else continue
    bound = fit.gap.minus(Whole(1))
    found = (at, fit)
  }

  found
}
