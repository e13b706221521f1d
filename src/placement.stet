// Lays one outline on another, and measures exactly how far apart their corners are. Every gap is a
// whole number of hundredths.
part proofs/placement

import ./complex { Complex }
import ./cycle { Route, walked }
import ./vector { Vector, total }
import ./whole {
  Whole, is_signed_root, signed_root_tells, signed_square_of, signed_squares_keep_order,
}

// Flips left to right if `flips`, puts the average of one ring's corners on the average of
// another's, and turns around that point by the angle of `turn`, whose length doesn't matter.
// Unlike a Motion, it may take a grid point to an irrational one.
pub type Placement {
  pub readonly flips: Bool,
  pub readonly turn: Vector,
  squared_turn: Whole,
  from_sum: Vector,
  to_sum: Vector,
  count: Whole,
}
  claim @count.value() > 0 and not @turn.value().is_zero()
  claim @squared_turn.value() == @turn.value().squared_length()

// Once it's placed, `from` is no more than `gap` from `to`. This is the law of cosines, with both
// sides squared, since the length of the turn may be irrational.
pub spec fn Placement.brings(self, from: Complex, to: Complex, gap: Int) -> Bool {
  opaque
  (ours, theirs) = @offsets(from, to)
  reach = gap * @count.value()
  excess = 10_000 * (ours.squared_length() + theirs.squared_length()) - reach * reach
  product = 20_000 * @turn.value().times(ours).turn_to(theirs).x
  gap >= 0
    and signed_square_of(excess) * @turn.value().squared_length() <= signed_square_of(product)
}

// Where two points are from their own centers, after any flip, and times the count.
spec fn Placement.offsets(self, from: Complex, to: Complex) -> (Complex, Complex) {
  (
    from.scaled(@count.value()).minus(@from_sum.value()).flipped_if(@flips),
    to.scaled(@count.value()).minus(@to_sum.value()),
  )
}

pub spec fn Placement.brings_all(self, from: [Vector], to: [Vector], gap: Int) -> Bool {
  opaque
  from.size == to.size
    and every at in 0..from.size { @brings(from[at].value(), to[at].value(), gap) }
}

// The corners are paired one for one, in order, from some start and in some direction.
pub spec fn Placement.brings_ring(self, from: [Vector], to: [Vector], gap: Int) -> Bool {
  opaque
  any route: Route { @brings_all(walked(from, route), to, gap) }
}

// Where the turn has a whole length, as (3, 4) does, `brings` can be held against plain geometry:
// turn the point, and measure how far it is from its partner.
pub proof fn Placement.brings_is_distance(self, from: Complex, to: Complex, gap: Int, length: Int) {
  require gap >= 0, length > 0, length * length == @turn.value().squared_length()

  spec ours = @offsets(from, to).0
  spec theirs = @offsets(from, to).1
  spec miss = @turn.value().times(ours).minus(theirs.scaled(length))
  spec reach = gap * @count.value()
  claim @brings(from, to, gap)
    == (10_000 * miss.squared_length() <= reach * length * reach * length)

  excess = 10_000 * (ours.squared_length() + theirs.squared_length()) - reach * reach
  product = 20_000 * @turn.value().times(ours).turn_to(theirs).x
  prove 10_000 * miss.squared_length() - reach * length * reach * length
    == (excess * length - product) * length
  root_is_taken_out(excess, product, length)
}

// Returns none if `turn` is zero, and so has no angle.
pub fn Placement.between(from: [Vector], to: [Vector], flips: Bool, turn: Vector) -> Placement? {
  require from.size > 0, from.size == to.size
  claim if result is some(placed) { placed.flips == flips and placed.turn == turn }

  if turn.x.is_zero() and turn.y.is_zero() { return none }
  Placement {
    flips,
    turn,
    squared_turn: turn.squared_length(),
    from_sum: total(from),
    to_sum: total(to),
    count: Whole(from.size),
  }
}

// The turn that makes the sum of squared distances least, or zero if all turns tie.
pub fn best_turn(from: [Vector], to: [Vector], flips: Bool) -> Vector {
  require from.size == to.size

  turns = List.filled_by(from.size, at => from[at].flipped_if(flips).turn_to(to[at]))
  total(turns).scaled(Whole(from.size)).minus(total(from).flipped_if(flips).turn_to(total(to)))
}

// The least gap from `min_gap` to `max_gap` that has each corner within it of its partner, if any
// does.
pub fn Placement.gap(self, from: [Vector], to: [Vector], min_gap: Whole, max_gap: Whole) -> Whole? {
  require from.size == to.size
  proved require min_gap.value() >= 0
  claim if result is some(found) {
    min_gap.value() <= found.value() <= max_gap.value() and @brings_all(from, to, found.value())
  }

  claim every other: Whole {
    if min_gap.value() <= other.value() <= max_gap.value()
        and @brings_all(from, to, other.value()) {
      result is some(found) and found.value() <= other.value()
    }
  }

  var gap = copy min_gap
  for at, corner in from {
    // The gap holds the corners so far.
    invariant every done in 0..at { @brings(from[done].value(), to[done].value(), gap.value()) }

    // No smaller one could hold them all.
    invariant every other: Whole {
      if other.value() >= min_gap.value() and @brings_all(from, to, other.value()) {
        gap.value() <= other.value()
      }
    }

    wider = @wider_gap(corner, to[at], gap) else continue
    prove every done in 0..at { @brings(from[done].value(), to[done].value(), wider.value()) } by {
      @wider_gap_will_do(from[done].value(), to[done].value(), gap.value(), wider.value())
    }

    if max_gap.is_less(wider) { return none }
    gap = wider
  }

  if max_gap.is_less(gap) { none } else { gap }
}

// The least gap that has one corner within it of its partner, or none if `gap` already does.
fn Placement.wider_gap(self, from: Vector, to: Vector, gap: Whole) -> Whole? {
  proved require gap.value() >= 0
  claim if result is none { @brings(from.value(), to.value(), gap.value()) }
  claim if result is some(wider) {
    wider.value() > gap.value()
      and @brings(from.value(), to.value(), wider.value())
      and every other: Whole {
        if @brings(from.value(), to.value(), other.value()) { wider.value() <= other.value() }
      }
  }

  distance = @distance(from, to)
  if distance.is_within(gap, @count, @squared_turn) { return none }
  wider = distance.rounded_up(@count, @squared_turn)
  wider
}

// A length in hundredths, times the placement's count. By the law of cosines, its square is
// `squares - product / |turn|`.
type Distance { squares: Whole, product: Whole }

spec fn Distance.is_at_most(self, gap: Int, count: Int, squared_turn: Int) -> Bool {
  opaque
  excess = @squares.value() - (gap * count) * (gap * count)
  gap >= 0 and signed_square_of(excess) * squared_turn <= signed_square_of(@product.value())
}

fn Placement.distance(self, from: Vector, to: Vector) -> Distance {
  claim every gap: Whole {
    @brings(from.value(), to.value(), gap.value())
      == result.is_at_most(gap.value(), @count.value(), @squared_turn.value())
  }

  ours = from.scaled(@count).minus(@from_sum).flipped_if(@flips)
  theirs = to.scaled(@count).minus(@to_sum)
  product = @turn.dot(ours.turn_to(theirs).scaled(Whole(20_000)))
  prove product.value() == 20_000 * @turn.value().times(ours.value()).turn_to(theirs.value()).x
  Distance {
    squares: ours.squared_length().plus(theirs.squared_length()).times(Whole(10_000)),
    product,
  }
}

fn Distance.is_within(self, gap: Whole, count: Whole, squared_turn: Whole) -> Bool {
  proved require gap.value() >= 0
  claim result == @is_at_most(gap.value(), count.value(), squared_turn.value())

  length = gap.times(count)
  excess = @squares.minus(length.times(length))
  not @product.signed_square().is_less(excess.signed_square().times(squared_turn))
}

// Rounding the square up first changes nothing, since it's only compared with whole numbers.
fn Distance.rounded_up(self, count: Whole, squared_turn: Whole) -> Whole {
  proved require count.value() > 0 and squared_turn.value() > 0
  claim every gap: Whole {
    @is_at_most(gap.value(), count.value(), squared_turn.value())
      == (gap.value() >= 0 and gap.value() >= result.value())
  }

  quotient = @product.signed_square().signed_root_over(squared_turn)
  root = quotient.minus(@squares).signed_root_over(count.times(count))
  prove every gap: Whole {
    @is_at_most(gap.value(), count.value(), squared_turn.value())
      == (gap.value() >= 0 and gap.value() >= -root.value())
  } by {
    @roots_tell(gap.value(), count.value(), squared_turn.value(), quotient.value(), root.value())
  }

  root.negated()
}
