// Chooses which of a family's pieces it's shown by. That's the most symmetric, unless another of
// them isn't near it, or it's near another family's head. Under first pieces, neither ever happens.
// The three steps are those in README.md, under "Which outline represents a piece".
import ./family { Family, Rivalry, are_in_range }
import ./fit { Figure }
import ./nearness { Nearness }
import ./ranking { better_joiners, ranked_joiners }
import ./rival { Rival, are_still }
import ./sieve { Sieve }

// The families come in headed by their first pieces, and each keeps its place.
pub fn choose(
  take families: List<Family>,
  rivalries: [Rivalry],
  nearness: Nearness,
) -> List<Family> {
  proved require are_in_range(rivalries, families.size)
  proved require every first in families { first.is_right(nearness) }
  claim keep_their_places(result, old families, nearness)

  for places in rivalries {
    invariant keep_their_places(families, old families, nearness)

    chosen = settle(places, families, nearness)
    for at, shown in take chosen { families[places[at]] = shown }
  }

  families
}

pub spec fn keep_their_places(shown: [Family], firsts: [Family], nearness: Nearness) -> Bool {
  shown.size == firsts.size
    and every at in 0..shown.size { shown[at].is_reheading_of(firsts[at], nearness) }
}

// The families of one rivalry, under the heads that they're shown by.
fn settle(places: Rivalry, firsts: [Family], nearness: Nearness) -> List<Family> {
  proved require every place in places { place < firsts.size and firsts[place].is_right(nearness) }
  claim result.size == places.size
  claim every at in 0..places.size { result[at].is_reheading_of(firsts[places[at]], nearness) }

  var rivals = places.map(place => start_with_best(firsts[place], nearness))
  go_back_where_near(edit rivals)
  take_turns(edit rivals)

  var chosen = List<Family>()
  for rival in take rivals { chosen.push(rival.shown) }
  chosen
}

// Step 1. Each family starts with its best head. None is compared with another yet, since one
// that's only near a head that's being replaced is in nobody's way.
fn start_with_best(first: Family, nearness: Nearness) -> Rival {
  proved require first.is_right(nearness)
  claim identical(result.first, first) and identical(result.nearness, nearness)

  var sieve = Sieve()
  best = sieve.reheaded(first, better_joiners(first), nearness, _ => true)
  Rival(first, best else first, sieve, nearness)
}

// Step 2. Where two heads are near, the later family goes back to its first piece, and so does any
// whose head is near that.
fn go_back_where_near(edit rivals: [Rival]) {
  claim are_still(rivals, old rivals)

  // Two first pieces are known to be apart, so only these can clash with one.
  var changed = List.filled_by(rivals.size, at => at).filter(at => rivals[at].has_new_head())
  for later in 0..rivals.size {
    clashes = if rivals[later].has_new_head() {
      rivals[..later].any(earlier => earlier.is_in_the_way(rivals[later].shown.figure))
    } else {
      changed[..changed.partition_point(at => at < later)].any(at => {
        rivals[at].is_in_the_way(rivals[later].shown.figure)
      })
    }

    if clashes { go_back(later, edit rivals, edit changed) }
  }
}

// Sends one rival back to its first piece, and then each of `changed` that's near one that went
// back.
fn go_back(start: Size, edit rivals: [Rival], edit changed: List<Int>) {
  proved require start < rivals.size and every at in changed { 0 <= at < rivals.size }
  claim are_still(rivals, old rivals)
  claim every at in changed { 0 <= at < rivals.size }

  var waiting: List<Int> = [start]
  while waiting.pop() is some(next) {
    invariant are_still(rivals, old rivals)
    invariant every at in changed { 0 <= at < rivals.size }
    invariant every at in waiting { 0 <= at < rivals.size }

    if rivals[next].has_new_head() {
      changed.retain(at => at != next)
      rivals[next].set_back(rivals[next].first)
    }

    waiting += changed.filter(at => rivals[next].is_in_the_way(rivals[at].shown.figure))
  }
}

// Step 3. The families take turns until none can do better, since one's turn may set back a later
// one, or make room for an earlier one. This ends, since a family only does worse when an earlier
// one does better.
fn take_turns(edit rivals: [Rival]) {
  claim are_still(rivals, old rivals)

  var is_settled = false
  while not is_settled {
    is_settled = true
    for at in 0..rivals.size {
      if not rivals[at].was_set_back { continue }
      if do_better(rivals[..at], edit rivals[at], edit rivals[at + 1..]) { is_settled = false }
    }
  }
}

// Gives `ours` the best head that outranks its own and that there's room for, and has the later
// rivals give way to it. Returns false if there's no such head.
fn do_better(earlier: [Rival], edit ours: Rival, edit later: [Rival]) -> Bool {
  claim ours.is_still(old ours)
  claim are_still(later, old later)

  var moves = List<Move>()
  better = ours.sieve.reheaded(ours.shown, better_joiners(ours.shown), ours.nearness, figure => {
    moves = room_for(figure, earlier, edit later) else return false
    true
  })

  ours.move_up(better else return false)
  for move in take moves { later[move.at].set_back(move.family) }
  true
}

// The later rival at `at` would give way, and be shown as `family`.
data Move { at: Size, family: Family }

spec fn are_moves_of(moves: [Move], later: [Rival]) -> Bool {
  every move in moves {
    move.at < later.size
      and move.family.is_reheading_of(later[move.at].first, later[move.at].nearness)
  }
}

// The moves that would make room for `figure`. Each later rival that's in the way takes its best
// head that's near no other. Returns none if one can't, or if an earlier rival is in the way.
fn room_for(figure: Figure, earlier: [Rival], edit later: [Rival]) -> List<Move>? {
  claim are_still(later, old later)
  claim if result is some(moves) { are_moves_of(moves, old later) }

  if earlier.any(rival => rival.is_in_the_way(figure)) { return none }
  var in_the_way = List<Size>(), staying = List<Size>()
  for at, rival in later {
    if rival.is_in_the_way(figure) { in_the_way.push(at) } else { staying.push(at) }
  }

  var moves = List<Move>()
  for at in in_the_way {
    invariant are_still(later, old later) and are_moves_of(moves, old later)

    nearness = later[at].nearness

    // The sieve is taken out while it works, so that the other rivals can be read.
    var sieve = replace(edit later[at].sieve, Sieve())
    instead = sieve.reheaded(later[at].shown, ranked_joiners(later[at].shown), nearness, theirs => {
      not nearness.is_near(theirs, figure)
        and not moves.any(move => nearness.is_near(theirs, move.family.figure))
        and not earlier.any(rival => rival.is_in_the_way(theirs))
        and not staying.any(other => later[other].is_in_the_way(theirs))
    })

    later[at].sieve = sieve
    moves.push(Move { at, family: try instead })
  }

  moves
}
