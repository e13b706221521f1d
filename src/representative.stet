// Chooses which of a family's pieces it's shown by. That's the most symmetric, unless another of
// them isn't near it, or it's near another family's head. Under first pieces, neither ever happens.
// README.md gives the steps that settle a clash.
import ./family { Family, Rivalry, are_in_range }
import ./fit { Figure }
import ./nearness { Nearness }
import ./ranking { better_joiners, rank, ranked_joiners }
import ./sieve { Sieve }

// `firsts` are headed by their first pieces. All change heads before any two are compared, since
// one that's only near a head that's being replaced is in nobody's way.
pub fn choose(firsts: [Family], rivalries: [Rivalry], nearness: Nearness) -> List<Family> {
  proved require are_in_range(rivalries, firsts.size)
  proved require every first in firsts { first.is_right(nearness) }
  claim keep_their_places(result, firsts, nearness)

  var shown = List<Family>(), sieves = List<Sieve>()
  for done, first in firsts {
    invariant keep_their_places(shown, firsts[..done], nearness) and sieves.size == done

    var sieve = Sieve()
    best = reheaded(first, better_joiners(first), edit sieve, nearness, _ => true)
    shown.push(best else first)
    sieves.push(sieve)
  }

  for rivals in rivalries {
    invariant keep_their_places(shown, firsts, nearness) and sieves.size == shown.size

    set_back = keep_apart(edit shown, firsts, rivals, nearness)

    // A family that was set back stands for itself.
    prove keep_their_places(shown, firsts, nearness)
    take_turns(edit shown, edit sieves, set_back, rivals, nearness)
  }

  shown
}

// Each place in the list has the same shapes.
pub spec fn keep_their_places(shown: [Family], firsts: [Family], nearness: Nearness) -> Bool {
  shown.size == firsts.size
    and every at in 0..shown.size { is_reheading(shown[at], firsts[at], nearness) }
}

pub spec fn is_reheading(shown: Family, first: Family, nearness: Nearness) -> Bool {
  shown.is_right(nearness) and shown.has_same_shapes(first)
}

// The family under the first of these joiners that's clear, and has all of the others near it.
fn reheaded(
  joined: Family,
  choices: [Int],
  edit sieve: Sieve,
  nearness: Nearness,
  is_clear: fn(Figure) -> Bool,
) -> Family? {
  proved require joined.is_right(nearness)
  proved require every at in choices { 0 <= at < joined.joiners.size }
  claim if result is some(found) { is_reheading(found, joined, nearness) }

  for at in choices {
    figure = sieve.sift(joined.joiners[at].piece.representative, nearness) else continue
    if not is_clear(figure) { continue }
    return sieve.try_head(joined, at, figure, nearness) else continue
  }

  none
}

// Where two rivals' heads are near, the later goes back to its first piece, and so does any whose
// head is near that. Returns those that were set back.
fn keep_apart(
  edit shown: List<Family>,
  firsts: [Family],
  rivals: [Size],
  nearness: Nearness,
) -> List<Size> {
  proved require shown.size == firsts.size and every at in rivals { at < firsts.size }
  claim shown.size == firsts.size
  claim every at in 0..shown.size {
    identical(shown[at], (old shown)[at]) or identical(shown[at], firsts[at])
  }

  var changed = rivals.filter(at => rank(shown[at].head) != rank(firsts[at].head))
  var set_back = List<Size>()
  for done, later in rivals {
    // Two first pieces are known to be apart.
    earlier = if changed.has(later) {
      rivals[..done]
    } else {
      changed[..changed.partition_point(at => at < later)]
    }

    if not earlier.any(at => nearness.is_near(shown[later].figure, shown[at].figure)) { continue }

    var waiting: List<Size> = [later]
    while waiting.pop() is some(next) {
      invariant (every at in changed { at < shown.size })
        and every at in waiting { at < shown.size }

      if changed.has(next) {
        changed.retain(at => at != next)
        shown[next] = firsts[next]
        set_back.push(next)
      }

      waiting += changed.filter(at => nearness.is_near(shown[at].figure, shown[next].figure))
    }
  }

  set_back
}

// Gives each family that was set back the best head that there's room for. That may set back a
// later one, or make room for an earlier one, so they take turns until none can do better. This
// ends, since a family only does worse when an earlier one does better.
fn take_turns(
  edit shown: List<Family>,
  edit sieves: List<Sieve>,
  set_back: [Size],
  rivals: [Size],
  nearness: Nearness,
) {
  proved require sieves.size == shown.size and every at in rivals { at < shown.size }
  proved require every joined in shown { joined.is_right(nearness) }
  claim keep_their_places(shown, old shown, nearness) and sieves.size == shown.size

  var waiting = Set.of(set_back), is_settled = false
  while not is_settled {
    invariant keep_their_places(shown, old shown, nearness)

    is_settled = true
    for at in rivals {
      if not waiting.has(at) { continue }
      moves = best_moves(at, shown, edit sieves, rivals, nearness) else continue
      is_settled = false
      for move in moves {
        waiting.add(move.at)
        shown[move.at] = move.family
      }
    }
  }
}

// The family at `at`, under a new head.
data Move { at: Size, family: Family }

spec fn are_right(moves: [Move], shown: [Family], nearness: Nearness) -> Bool {
  every move in moves {
    move.at < shown.size and is_reheading(move.family, shown[move.at], nearness)
  }
}

// Gives the family at `at` the best head that outranks its own and that there's room for.
fn best_moves(
  at: Size,
  shown: [Family],
  edit sieves: List<Sieve>,
  rivals: [Size],
  nearness: Nearness,
) -> List<Move>? {
  proved require at < shown.size == sieves.size and every other in rivals { other < shown.size }
  proved require every joined in shown { joined.is_right(nearness) }
  claim sieves.size == shown.size
  claim if result is some(moves) { are_right(moves, shown, nearness) }

  joined = shown[at]
  for choice in better_joiners(joined) {
    index = joined.joiners[choice].piece.representative
    figure = sieves[at].sift(index, nearness) else continue
    var moves = room_for(figure, at, shown, edit sieves, rivals, nearness) else continue
    family = sieves[at].try_head(joined, choice, figure, nearness) else continue
    moves.push(Move { at, family })
    return moves
  }

  none
}

// The moves that would let the family at `at` be shown by `figure`. Each later rival that's in the
// way takes its best head that's near no other. Returns none if one can't, or is earlier.
fn room_for(
  figure: Figure,
  at: Size,
  shown: [Family],
  edit sieves: List<Sieve>,
  rivals: [Size],
  nearness: Nearness,
) -> List<Move>? {
  proved require sieves.size == shown.size and every other in rivals { other < shown.size }
  proved require every joined in shown { joined.is_right(nearness) }
  claim sieves.size == shown.size
  claim if result is some(moves) { are_right(moves, shown, nearness) }

  var in_the_way = List<Size>(), staying = List<Size>()
  for other in rivals {
    if other == at { continue }
    if not nearness.is_near(figure, shown[other].figure) {
      staying.push(other)
    } else if other > at {
      in_the_way.push(other)
    } else {
      return none
    }
  }

  var moves = List<Move>()
  for later in in_the_way {
    (joined, choices) = (shown[later], ranked_joiners(shown[later]))
    family = try reheaded(joined, choices, edit sieves[later], nearness, theirs => {
      not nearness.is_near(theirs, figure)
        and not moves.any(move => nearness.is_near(theirs, move.family.figure))
        and not staying.any(other => nearness.is_near(theirs, shown[other].figure))
    })

    moves.push(Move { at: later, family })
  }

  moves
}
