// The user's choice of which motions count as a match.
part proofs/rules

import ./complex { Complex }
import ./motion { Frame, Motion }
import ./ratio { is_reduced }
import ./similarity { Similarity }
import ./vector { Vector }
import ./whole { Whole }

pub type Turns = no | half | quarter | any

pub data Rules { turns: Turns, may_flip: Bool, may_scale: Bool }

pub spec fn Rules.permits(self, motion: Similarity) -> Bool {
  (@may_flip or not motion.flips)
    and (@may_scale or motion.factor.squared_length() == motion.divisor * motion.divisor)
    and @turns.permits(motion.factor)
}

pub spec fn Turns.permits(self, turn: Complex) -> Bool {
  match self {
    :no => turn.y == 0 and turn.x > 0
    :half => turn.y == 0
    :quarter => turn.y == 0 or turn.x == 0
    :any => true
  }
}

pub fn Rules.allows(self, motion: Motion) -> Bool {
  claim result == @permits(motion.value())

  (@may_flip or not motion.flips)
    and (@may_scale or motion.keeps_size())
    and @turns.allows(motion.factor)
}

fn Turns.allows(self, direction: Vector) -> Bool {
  claim result == @permits(direction.value())

  match self {
    :no => direction.y.is_zero() and direction.x.sign() > 0
    :half => direction.y.is_zero()
    :quarter => direction.y.is_zero() or direction.x.is_zero()
    :any => true
  }
}

// The next three claims say what an allowed motion never does to a part, in terms of its points.

// Without flipping, three points that run counterclockwise still do when they land.
pub proof fn keeps_sides(rules: Rules, motion: Motion, from: [Vector; 3], to: [Vector; 3]) {
  require rules.allows(motion), not rules.may_flip
  require every at in 0..3 { motion.value().takes(from[at].value(), to[at].value()) }
  claim if signed_area(from) > 0 { signed_area(to) > 0 }

  area_keeps_its_sign(
    motion,
    (run(from[0], from[1]), rise(from[0], from[1])),
    (run(from[0], from[2]), rise(from[0], from[2])),
    (run(to[0], to[1]), rise(to[0], to[1])),
    (run(to[0], to[2]), rise(to[0], to[2])),
  )
}

// Without scaling, no distance changes.
pub proof fn keeps_distances(rules: Rules, motion: Motion, from: [Vector; 2], to: [Vector; 2]) {
  require rules.allows(motion), not rules.may_scale
  require every at in 0..2 { motion.value().takes(from[at].value(), to[at].value()) }
  claim squared_distance(to) == squared_distance(from)

  across = if motion.flips { -run(from[0], from[1]) } else { run(from[0], from[1]) }
  length_is_kept(motion, (across, rise(from[0], from[1])), (run(to[0], to[1]), rise(to[0], to[1])))
}

// An edge that points straight up, like the grain of a board, only lands the ways that were chosen.
pub proof fn keeps_grain(rules: Rules, motion: Motion, from: [Vector; 2], to: [Vector; 2]) {
  require rules.allows(motion), run(from[0], from[1]) == 0, rise(from[0], from[1]) > 0
  require every at in 0..2 { motion.value().takes(from[at].value(), to[at].value()) }
  claim match rules.turns {
    :no => run(to[0], to[1]) == 0 and rise(to[0], to[1]) > 0
    :half => run(to[0], to[1]) == 0
    :quarter => run(to[0], to[1]) == 0 or rise(to[0], to[1]) == 0
    :any => true
  }
}

spec fn run(from: Vector, to: Vector) -> Int { to.x.value() - from.x.value() }

spec fn rise(from: Vector, to: Vector) -> Int { to.y.value() - from.y.value() }

spec fn squared_distance(ends: [Vector; 2]) -> Int {
  run(ends[0], ends[1]) * run(ends[0], ends[1]) + rise(ends[0], ends[1]) * rise(ends[0], ends[1])
}

// Twice the triangle's area, which is positive if its corners run counterclockwise.
spec fn signed_area(corners: [Vector; 3]) -> Int {
  run(corners[0], corners[1]) * rise(corners[0], corners[2])
    - rise(corners[0], corners[1]) * run(corners[0], corners[2])
}

// What no allowed motion can change about a frame. Two frames have the same stance exactly when the
// motion between them is allowed, so matches can be looked up instead of tried in pairs.
pub type Stance { is_mirrored: Bool, squared_size: Whole, heading: Vector }

Stance is Ordered

pub fn Rules.stance(self, frame: Frame) -> Stance {
  require frame.start != frame.end
  claim @has_stance(frame, result)

  proof frame.start.equals_by_value(frame.end)
  edge = frame.edge()
  Stance {
    is_mirrored: frame.is_mirrored and not @may_flip,
    squared_size: if @may_scale { Whole(1) } else { edge.squared_length() },
    heading: @turns.heading(edge),
  }
}

pub proof fn Rules.stance_tells(
  self,
  motion: Similarity,
  from: Frame,
  to: Frame,
  ours: Stance,
  theirs: Stance,
) {
  require from.lands_on(to, motion), @has_stance(from, ours), @has_stance(to, theirs)
  claim (ours == theirs) == @permits(motion)

  turn = motion.factor.conjugate_if(to.is_mirrored)
  from.way_is_turned(to, motion)
  size_tells(turn, motion.divisor, from.way(), to.way())
  @turns.heading_tells(
    turn,
    motion.divisor,
    (from.way(), to.way()),
    (ours.heading.value(), theirs.heading.value()),
  )
  ours.squared_size.equals_by_value(theirs.squared_size)
  ours.heading.equals_by_value(theirs.heading)
}

// Doubling an edge's angle hides half turns, and doubling it again hides quarter turns.
fn Turns.heading(self, edge: Vector) -> Vector {
  proved require not edge.value().is_zero()
  claim @has_heading(edge.value(), result.value())

  proof @direction_is_not_zero(edge.value())
  direction = match self {
    :no => edge
    :half => doubled_angle(edge)
    :quarter => doubled_angle(doubled_angle(edge))
    :any => Vector(1, 0)
  }

  direction.reduced()
}

fn doubled_angle(direction: Vector) -> Vector {
  claim result.value() == squared(direction.value())

  direction.times(direction)
}
