// Which of a family's pieces would make the best head.
import ./family { Family }
import ./parts { Piece }

// The most symmetries come first, and then the earliest. Exact copies have as many as each other.
pub fn rank(piece: Piece) -> (Int, Int) { (-piece.symmetries.size, piece.representative) }

// The positions of a family's joiners, best first.
pub fn ranked_joiners(joined: Family) -> List<Int> {
  claim every at in result { 0 <= at < joined.joiners.size }

  List.filled_by(joined.joiners.size, at => at).sorted_by(at => rank(joined.joiners[at].piece))
}

// Just those that outrank its head.
pub fn better_joiners(joined: Family) -> List<Int> {
  claim every at in result { 0 <= at < joined.joiners.size }

  ranked_joiners(joined).filter(at => rank(joined.joiners[at].piece) < rank(joined.head))
}
