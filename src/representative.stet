// Chooses which of a family's pieces it's shown by. That's the most symmetric, unless another of
// them isn't near it, or it's near another family's head. Under first pieces, neither ever happens.
import ./family { Family, TooFar }
import ./fit { Figure, ring_sizes }
import ./parts { Piece }
import ./rules { Rules }
import ./shape { Shape }
import ./whole { Whole }

// `firsts` are headed by their first pieces. All change heads before any two are compared, since
// one that's only near a head that's being replaced is in nobody's way.
pub fn choose(firsts: [Family], shapes: [Shape], rules: Rules, most: Whole) -> List<Family> {
  var shown = firsts.map(first => improved(first, shapes, rules, most, _ => true) else first)
  for _, rivals in positions(firsts.size).group_by(at => ring_sizes(firsts[at].figure.shape)) {
    set_back = keep_apart(edit shown, firsts, rivals, rules, most)
    improve_again(edit shown, set_back, rivals, shapes, rules, most)
  }

  shown
}

fn positions(count: Size) -> List<Size> { List.filled_by(count, at => at) }

fn is_near(figure: Figure, target: Figure, rules: Rules, most: Whole) -> Bool {
  figure.best_fit(target, rules, most) is not none
}

// The most symmetries come first, and then the earliest. Exact copies have as many as each other.
fn rank(piece: Piece) -> (Int, Int) { (-piece.symmetries.size, piece.representative) }

// The family under the best head that outranks its own, is clear, and has all of the others near
// it.
fn improved(
  joined: Family,
  shapes: [Shape],
  rules: Rules,
  most: Whole,
  is_clear: fn(Figure) -> Bool,
) -> Family? {
  ranks = joined.joiners.map(joiner => rank(joiner.piece))
  better = positions(ranks.size).filter(at => ranks[at] < rank(joined.head))

  // A shape that's too far from one piece is likely to be too far from the next, so it's tried
  // first.
  var outliers = List<Figure>()
  for at in better.sorted_by(at => ranks[at]) {
    figure = Figure(shapes[joined.joiners[at].piece.representative])
    if outliers.any(outlier => not is_near(outlier, figure, rules, most)) { continue }
    if not is_clear(figure) { continue }
    return joined.headed_by(at, figure, shapes, rules, most) catch TooFar(e) {
      outliers.push(Figure(shapes[e.index]))
      continue
    }
  }

  none
}

// Where two rivals' heads are near, the later goes back to its first piece, and so does any whose
// head is near that. Returns those that were set back, in order.
fn keep_apart(
  edit shown: List<Family>,
  firsts: [Family],
  rivals: [Size],
  rules: Rules,
  most: Whole,
) -> List<Size> {
  var changed = rivals.filter(at => rank(shown[at].head) != rank(firsts[at].head))
  var set_back = List<Size>()
  for done, later in rivals {
    // Two first pieces are known to be apart.
    earlier = if changed.has(later) {
      rivals[..done]
    } else {
      changed[..changed.partition_point(at => at < later)]
    }

    if not earlier.any(at => is_near(shown[later].figure, shown[at].figure, rules, most)) {
      continue
    }

    var waiting: List<Size> = [later]
    while waiting.pop() is some(next) {
      if changed.has(next) {
        changed.retain(at => at != next)
        shown[next] = firsts[next]
        set_back.push(next)
      }

      waiting += changed.filter(at => is_near(shown[at].figure, shown[next].figure, rules, most))
    }
  }

  set_back.sorted()
}

// Gives each family that was set back the best head that's near no rival's. That may make room for
// one that came before it, so they take turns until none can do better.
fn improve_again(
  edit shown: List<Family>,
  set_back: [Size],
  rivals: [Size],
  shapes: [Shape],
  rules: Rules,
  most: Whole,
) {
  var is_settled = false
  while not is_settled {
    is_settled = true
    for at in set_back {
      better = improved(shown[at], shapes, rules, most, figure => {
        not rivals.any(other => other != at and is_near(figure, shown[other].figure, rules, most))
      })

      shown[at] = better else continue
      is_settled = false
    }
  }
}
