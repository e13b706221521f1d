// Lays one outline on another, and measures exactly how far apart their corners are. Every gap is a
// whole number of hundredths.
import ./vector { Vector, total }
import ./whole { Whole }

// Flips left to right if `flips`, puts the average of one ring's corners on the average of
// another's, and turns around that point by the angle of `turn`, whose length doesn't matter.
// Unlike a Motion, it may take a grid point to an irrational one.
pub type Placement {
  pub readonly flips: Bool,
  pub readonly turn: Vector,
  from_sum: Vector,
  to_sum: Vector,
  count: Whole,
}
  claim @count.value() > 0 and not @turn.value().is_zero()

// Returns none if `turn` is zero, and so has no angle.
pub fn Placement.between(from: [Vector], to: [Vector], flips: Bool, turn: Vector) -> Placement? {
  require from.size > 0, from.size == to.size

  if turn.x.is_zero() and turn.y.is_zero() { return none }
  Placement { flips, turn, from_sum: total(from), to_sum: total(to), count: Whole(from.size) }
}

// The turn that makes the sum of squared distances least, or zero if all turns tie.
pub fn best_turn(from: [Vector], to: [Vector], flips: Bool) -> Vector {
  require from.size == to.size

  turns = List.filled_by(from.size, at => from[at].flipped_if(flips).turn_to(to[at]))
  total(turns).scaled(Whole(from.size)).minus(total(from).flipped_if(flips).turn_to(total(to)))
}

// The least gap from `least` to `most` that has each corner within it of its partner, if any does.
pub fn Placement.gap(self, from: [Vector], to: [Vector], least: Whole, most: Whole) -> Whole? {
  require from.size == to.size

  squared_turn = @turn.squared_length()
  var gap = copy least
  for at, corner in from {
    distance = @distance(corner, to[at])
    if not distance.is_within(gap.times(@count), squared_turn) {
      gap = distance.rounded_up(@count, squared_turn)
      if most.is_less(gap) { return none }
    }
  }

  if most.is_less(gap) { none } else { gap }
}

// A length in hundredths, times the placement's count. By the law of cosines, its square is
// `squares - product / |turn|`.
type Distance { squares: Whole, product: Whole }

fn Placement.distance(self, from: Vector, to: Vector) -> Distance {
  ours = from.scaled(@count).minus(@from_sum).flipped_if(@flips)
  theirs = to.scaled(@count).minus(@to_sum)
  Distance {
    squares: ours.squared_length().plus(theirs.squared_length()).times(Whole(10_000)),
    product: @turn.dot(ours.turn_to(theirs).scaled(Whole(20_000))),
  }
}

fn Distance.is_within(self, length: Whole, squared_turn: Whole) -> Bool {
  excess = @squares.minus(length.times(length))
  not @product.signed_square().is_less(excess.signed_square().times(squared_turn))
}

// Rounding the square up first changes nothing, since it's only compared with whole numbers.
fn Distance.rounded_up(self, count: Whole, squared_turn: Whole) -> Whole {
  proved require count.value() > 0 and squared_turn.value() > 0

  square = @squares.minus(@product.signed_square().signed_root_over(squared_turn))
  square.negated().signed_root_over(count.times(count)).negated()
}
