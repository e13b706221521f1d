// Chooses which of a family's pieces it's shown by. That's the most symmetric, unless another of
// them isn't near it, or it's near another family's head. Under first pieces, neither ever happens.
import ./family { Family, TooFar }
import ./fit { Figure, ring_sizes }
import ./parts { Piece }
import ./rules { Rules }
import ./shape { Shape }
import ./whole { Whole }

// `firsts` are headed by their first pieces. All change heads before any two are compared, since
// one that's only near a head that's being replaced is in nobody's way.
pub fn choose(firsts: [Family], shapes: [Shape], rules: Rules, most: Whole) -> List<Family> {
  proved require every first in firsts { first.is_right(shapes, rules, most.value()) }
  claim stand_for(result, firsts, shapes, rules, most.value())

  var shown = firsts.map(first => improved(first, shapes, rules, most, _ => true) else first)
  var by_sizes = Map<List<Int>, List<Size>>()
  for at, first in firsts {
    by_sizes.get_or_insert(ring_sizes(first.figure.shape), []).push(at)
  }

  for _, rivals in by_sizes {
    invariant stand_for(shown, firsts, shapes, rules, most.value())

    set_back = keep_apart(edit shown, firsts, rivals, rules, most)

    // A family that was set back stands for itself.
    prove stand_for(shown, firsts, shapes, rules, most.value())
    improve_again(edit shown, set_back, rivals, shapes, rules, most)
  }

  shown
}

// Each place in the list has the same shapes, and its head has at least as many symmetries.
pub spec fn stand_for(
  shown: [Family],
  firsts: [Family],
  shapes: [Shape],
  rules: Rules,
  most: Int,
) -> Bool {
  shown.size == firsts.size
    and every at in 0..shown.size { stands_for(shown[at], firsts[at], shapes, rules, most) }
}

pub spec fn stands_for(
  shown: Family,
  first: Family,
  shapes: [Shape],
  rules: Rules,
  most: Int,
) -> Bool {
  shown.is_right(shapes, rules, most)
    and shown.lists_same(first)
    and shown.head.symmetries.size >= first.head.symmetries.size
}

fn is_near(figure: Figure, target: Figure, rules: Rules, most: Whole) -> Bool {
  figure.best_fit(target, rules, most) is not none
}

// The most symmetries come first, and then the earliest. Exact copies have as many as each other.
fn rank(piece: Piece) -> (Int, Int) { (-piece.symmetries.size, piece.representative) }

// The family under the best head that outranks its own, is clear, and has all of the others near
// it.
fn improved(
  joined: Family,
  shapes: [Shape],
  rules: Rules,
  most: Whole,
  is_clear: fn(Figure) -> Bool,
) -> Family? {
  proved require joined.is_right(shapes, rules, most.value())
  claim if result is some(found) { stands_for(found, joined, shapes, rules, most.value()) }

  ranks = joined.joiners.map(joiner => rank(joiner.piece))
  better = List.filled_by(ranks.size, at => at).filter(at => ranks[at] < rank(joined.head))

  // A shape that's too far from one piece is likely to be too far from the next, so it's tried
  // first.
  var outliers = List<Figure>()
  for at in better.sorted_by(at => ranks[at]) {
    figure = Figure(shapes[joined.joiners[at].piece.representative])
    if outliers.any(outlier => not is_near(outlier, figure, rules, most)) { continue }
    if not is_clear(figure) { continue }
    return joined.headed_by(at, figure, shapes, rules, most) catch TooFar(e) {
      outliers.push(Figure(shapes[e.index]))
      continue
    }
  }

  none
}

// Where two rivals' heads are near, the later goes back to its first piece, and so does any whose
// head is near that. Returns those that were set back, in order.
fn keep_apart(
  edit shown: List<Family>,
  firsts: [Family],
  rivals: [Size],
  rules: Rules,
  most: Whole,
) -> List<Size> {
  proved require shown.size == firsts.size and every at in rivals { at < firsts.size }
  claim shown.size == firsts.size and every at in result { at < firsts.size }
  claim every at in 0..shown.size {
    identical(shown[at], (old shown)[at]) or identical(shown[at], firsts[at])
  }

  var changed = rivals.filter(at => rank(shown[at].head) != rank(firsts[at].head))
  var set_back = List<Size>()
  for done, later in rivals {
    invariant shown.size == firsts.size and every at in changed { at < shown.size }

    // Two first pieces are known to be apart.
    earlier = if changed.has(later) {
      rivals[..done]
    } else {
      changed[..changed.partition_point(at => at < later)]
    }

    if not earlier.any(at => is_near(shown[later].figure, shown[at].figure, rules, most)) {
      continue
    }

    var waiting: List<Size> = [later]
    while waiting.pop() is some(next) {
      invariant shown.size == firsts.size
      invariant (every at in changed { at < shown.size })
        and every at in waiting { at < shown.size }

      if changed.has(next) {
        changed.retain(at => at != next)
        shown[next] = firsts[next]
        set_back.push(next)
      }

      waiting += changed.filter(at => is_near(shown[at].figure, shown[next].figure, rules, most))
    }
  }

  set_back.sorted()
}

// Gives each family that was set back the best head that's near no rival's. That may make room for
// one that came before it, so they take turns until none can do better.
fn improve_again(
  edit shown: List<Family>,
  set_back: [Size],
  rivals: [Size],
  shapes: [Shape],
  rules: Rules,
  most: Whole,
) {
  proved require every at in set_back + rivals { at < shown.size }
  proved require every joined in shown { joined.is_right(shapes, rules, most.value()) }
  claim stand_for(shown, old shown, shapes, rules, most.value())

  var is_settled = false
  while not is_settled {
    invariant stand_for(shown, old shown, shapes, rules, most.value())

    is_settled = true
    for at in set_back {
      better = improved(shown[at], shapes, rules, most, figure => {
        not rivals.any(other => other != at and is_near(figure, shown[other].figure, rules, most))
      })

      shown[at] = better else continue
      is_settled = false
    }
  }
}
