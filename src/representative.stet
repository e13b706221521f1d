// Chooses which of a family's pieces it's shown by.
import ./family { Family, TooFar }
import ./fit { Figure }
import ./parts { Piece }
import ./rules { Rules }
import ./shape { Shape }
import ./whole { Whole }

// `firsts` are headed by their first pieces. Heads each by its most symmetric piece that all of its
// others are near.
pub fn choose(firsts: [Family], shapes: [Shape], rules: Rules, most: Whole) -> List<Family> {
  firsts.map(first => improved(first, shapes, rules, most) else first)
}

// The most symmetries come first, and then the earliest. Exact copies have as many as each other.
fn rank(piece: Piece) -> (Int, Int) { (-piece.symmetries.size, piece.representative) }

// The family under the best head that outranks its own, if any will do.
fn improved(joined: Family, shapes: [Shape], rules: Rules, most: Whole) -> Family? {
  ranks = joined.joiners.map(joiner => rank(joiner.piece))
  better = List.filled_by(ranks.size, at => at).filter(at => ranks[at] < rank(joined.head))

  // A shape that's too far from one piece is likely to be too far from the next, so it's tried
  // first.
  var outliers = List<Figure>()
  for at in better.sorted_by(at => ranks[at]) {
    figure = Figure(shapes[joined.joiners[at].piece.representative])
    if outliers.any(outlier => outlier.best_fit(figure, rules, most) is none) { continue }
    return joined.headed_by(at, figure, shapes, rules, most) catch TooFar(e) {
      outliers.push(Figure(shapes[e.index]))
      continue
    }
  }

  none
}
