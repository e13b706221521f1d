// A slow model of `--within`, which follows README.md's rules for near copies and representatives.
// It tries every pairing, and rules none out.
import ./model { ModelPiece, Point, Polygon }
import ./rules { Rules, Turns }

// Measures a ring from the average of the outer corners, times their number to keep it whole.
fn centered(ring: [Point], outer: [Point], flips: Bool) -> List<Point> {
  (sum_x, sum_y) = (outer.sum(point => point.0), outer.sum(point => point.1))
  side = if flips { -1 } else { 1 }
  ring.map(((x, y)) => (side * (x * outer.size - sum_x), y * outer.size - sum_y))
}

fn angles(from: [Point], to: [Point], turns: Turns) -> List<F64> {
  var dot = 0, cross = 0
  for at, (x, y) in from {
    dot += x * to[at].0 + y * to[at].1
    cross += x * to[at].1 - y * to[at].0
  }

  degrees: List<F64> = match turns {
    :no => [0.0]
    :half => [0.0, 180.0]
    :quarter => [0.0, 90.0, 180.0, 270.0]
    :any => return if (dot, cross) == (0, 0) { [] } else { [F64(cross).atan2(F64(dot))] }
  }

  degrees.map(angle => angle.to_radians())
}

fn farthest(from: [Point], to: [Point], angle: F64) -> F64 {
  (cosine, sine) = (angle.cos(), angle.sin())
  var worst = 0.0
  for at, point in from {
    (x, y) = (F64(point.0), F64(point.1))
    distance = (cosine * x - sine * y - F64(to[at].0)).hypot(sine * x + cosine * y - F64(to[at].1))
    worst = max(worst, distance)
  }

  worst
}

// The greatest distance in the best pairing of the holes, which is infinite if there's none.
fn farthest_hole(from: [List<Point>], to: [List<Point>], angle: F64) -> F64 {
  if from.size != to.size { return F64.infinity() }
  hole = from.first() else return 0.0
  var least = F64.infinity()
  for at, partner in to {
    if partner.size != hole.size { continue }
    rest = farthest_hole(from[1..], to[..at] + to[at + 1..], angle)
    for reading in model.readings(hole) {
      least = min(least, max(rest, farthest(reading, partner, angle)))
    }
  }

  least
}

// The least gap in hundredths of the fits that do or don't flip, if it's no more than `within`.
// The polygons have no needless corners, and are small enough for floats to tell.
pub fn least_gap(from: Polygon, to: Polygon, flips: Bool, turns: Turns, within: Int) -> Int? {
  if from[0].size != to[0].size { return none }
  ours = from.map(ring => centered(ring, from[0], flips))
  theirs = to.map(ring => centered(ring, to[0], false))
  var least = F64.infinity()
  for reading in model.readings(ours[0]) {
    for angle in angles(reading, theirs[0], turns) {
      outer = farthest(reading, theirs[0], angle)
      if outer < least {
        least = min(least, max(outer, farthest_hole(ours[1..], theirs[1..], angle)))
      }
    }
  }

  gap = try (least * 100.0 / F64(to[0].size) - 1e-9).ceil().to_int()
  if gap <= 100 * within { gap } else { none }
}

// Each near copy is an index, whether it's flipped, and its gap.
pub data Joined { piece: ModelPiece, near_copies: List<(Int, Bool, Int)> }

// Every outline of each listed piece, in the drawing's order.
pub fn expected_groups(drawn: [Polygon], rules: Rules, within: Int) -> List<List<Int>> {
  var groups = List<List<Int>>()
  for piece in model.expected_pieces(drawn, rules) {
    var choices = List<(Int, Int)>()
    for at, earlier in groups {
      first = drawn[earlier[0]].map(model.needed_corners)
      for flips in [false, rules.may_flip] {
        gap = least_gap(piece.polygon, first, flips, rules.turns, within)
        choices.push((gap else continue, at))
      }
    }

    outlines = [piece.representative] + piece.copies.map(member => member.0)
    if choices.min() is some((_, at)) { groups[at] += outlines } else { groups.push(outlines) }
  }

  groups.map(outlines => outlines.sorted())
}

// Whether an outline is shown as flipped beside another, and its gap, if it's near that.
pub fn row_for(from: Polygon, to: Polygon, rules: Rules, within: Int) -> (Bool, Int)? {
  (ours, theirs) = (from.map(model.needed_corners), to.map(model.needed_corners))
  for flips in [false, rules.may_flip] {
    if least_gap(ours, theirs, flips, rules.turns, within) is some(gap) { return (flips, gap) }
  }

  none
}

pub fn is_near(from: Polygon, to: Polygon, rules: Rules, within: Int) -> Bool {
  row_for(from, to, rules, within) is not none
}

// Puts the outlines with the most symmetries first, and otherwise keeps their order.
pub fn by_symmetry(outlines: [Int], drawn: [Polygon], rules: Rules) -> List<Int> {
  outlines.sorted_by(index => -model.expected_pieces([drawn[index]], rules)[0].symmetries.size)
}

fn shown_by(chosen: Int, outlines: [Int], drawn: [Polygon], rules: Rules, within: Int) -> Joined {
  order = [chosen] + outlines.filter(index => index != chosen)
  alike = model.expected_pieces(order.map(index => drawn[index]), rules)[0]
  copies = alike.copies.map(((at, matrix)) => (order[at], matrix))
  near = order[1..].filter(index => not copies.any(member => member.0 == index))
  near_copies = near.map(index => {
    (flips, gap) = row_for(drawn[index], drawn[chosen], rules, within) else panic("it's near")
    (index, flips, gap)
  })

  Joined { piece: ModelPiece { ..alike, representative: chosen, copies }, near_copies }
}

// Settles clashes as README.md says. Each piece's choices are in order, and include its first
// outline.
fn kept_apart(choices: [List<Int>], drawn: [Polygon], rules: Rules, within: Int) -> List<Int> {
  firsts = choices.map(outlines => outlines.min() else panic("the first will do"))
  var chosen = choices.map(outlines => outlines[0])
  for later in 0..chosen.size {
    if chosen[..later].any(index => is_near(drawn[chosen[later]], drawn[index], rules, within)) {
      go_back(edit chosen, later, firsts, drawn, rules, within)
    }
  }

  loop {
    before = copy chosen
    for at, outlines in choices {
      chosen =
        outlines.filter_map(ours => once_shown(ours, at, chosen, choices, drawn, rules, within))[0]
    }

    if chosen == before { return chosen }
  }
}

// What's chosen once a piece is shown by `ours`, if those in its way are later and can give way.
fn once_shown(
  ours: Int,
  at: Int,
  chosen: [Int],
  choices: [List<Int>],
  drawn: [Polygon],
  rules: Rules,
  within: Int,
) -> List<Int>? {
  var kept: List<Int?> = chosen.map(theirs => {
    if is_near(drawn[ours], drawn[theirs], rules, within) { none } else { theirs }
  })

  kept[at] = ours
  while kept.find(none) is some(other) {
    if other < at { return none }
    others = kept.filter_map(index => index)
    kept[other] = try choices[other].first_where(instead => {
      not others.any(index => is_near(drawn[instead], drawn[index], rules, within))
    })
  }

  kept.filter_map(index => index)
}

fn go_back(
  edit chosen: List<Int>,
  at: Int,
  firsts: [Int],
  drawn: [Polygon],
  rules: Rules,
  within: Int,
) {
  chosen[at] = firsts[at]
  for other in 0..chosen.size {
    if other != at and is_near(drawn[chosen[other]], drawn[chosen[at]], rules, within) {
      go_back(edit chosen, other, firsts, drawn, rules, within)
    }
  }
}

pub fn expected_pieces(drawn: [Polygon], rules: Rules, within: Int) -> List<Joined> {
  groups = expected_groups(drawn, rules, within)
  choices = groups.map(outlines => by_symmetry(outlines, drawn, rules).filter(chosen => {
    outlines.all(index => is_near(drawn[index], drawn[chosen], rules, within))
  }))

  chosen = kept_apart(choices, drawn, rules, within)
  List.filled_by(groups.size, at => shown_by(chosen[at], groups[at], drawn, rules, within))
}
