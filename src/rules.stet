// The user's choice of which motions count as a match.
import ./motion { Frame, Motion }
import ./vector { Vector }
import ./whole { Whole }

pub type Turns = no | half | quarter | any

pub data Rules { turns: Turns, may_flip: Bool, may_scale: Bool }

pub fn Rules.allows(self, motion: Motion) -> Bool {
  (@may_flip or not motion.flips)
    and (@may_scale or motion.keeps_size())
    and @turns.allows(motion.factor)
}

fn Turns.allows(self, direction: Vector) -> Bool {
  match self {
    :no => direction.y.is_zero() and direction.x.sign() > 0
    :half => direction.y.is_zero()
    :quarter => direction.y.is_zero() or direction.x.is_zero()
    :any => true
  }
}

// What no allowed motion can change about a frame. Two frames have the same stance exactly when the
// motion between them is allowed, so matches can be looked up instead of tried in pairs.
pub type Stance { is_mirrored: Bool, squared_size: Whole, heading: Vector }

Stance is Ordered

pub fn Rules.stance(self, frame: Frame) -> Stance {
  edge = frame.edge()
  Stance {
    is_mirrored: frame.is_mirrored and not @may_flip,
    squared_size: if @may_scale { Whole(1) } else { edge.squared_length() },
    heading: @turns.heading(edge),
  }
}

// Doubling an edge's angle hides half turns, and doubling it again hides quarter turns.
fn Turns.heading(self, edge: Vector) -> Vector {
  direction = match self {
    :no => edge
    :half => doubled_angle(edge)
    :quarter => doubled_angle(doubled_angle(edge))
    :any => Vector(1, 0)
  }

  direction.without_factor(direction.common_factor())
}

fn doubled_angle(direction: Vector) -> Vector { direction.times(direction) }
