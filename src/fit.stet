// Finds the fit of one shape to another that has the least gap. Floats put the pairings in order
// and rule out those that can't do better, and the rest are measured exactly.
import ./assignment { Link }
import ./cycle { Walk }
import ./placement { Placement }
import ./pose { Pose }
import ./rules { Rules, Turns }
import ./shape { Shape }
import ./sketch { Sketch, unit_for }
import ./vector { Vector }
import ./whole { Whole }

// Every gap is in hundredths, and so is every limit on one.
pub data Fit { placement: Placement, gap: Whole }

// The placement is one that the rules allow, and it brings every corner, holes included, within the
// gap of its partner.
pub spec fn Fit.is_right(self, shape: Shape, target: Shape, rules: Rules) -> Bool {
  (rules.may_flip or not @placement.flips)
    and rules.turns.permits(@placement.turn.value())
    and @brings(shape, target)
}

spec fn Fit.brings(self, shape: Shape, target: Shape) -> Bool {
  opaque
  @placement.brings_ring(shape.outline.corners, target.outline.corners, @gap.value())
    and any owners: List<Int> { @pairs_holes(shape, target, owners) }
}

// `owners` has the partner of each of the target's holes.
spec fn Fit.pairs_holes(self, shape: Shape, target: Shape, owners: [Int]) -> Bool {
  opaque
  shape.holes.size == target.holes.size
    and assignment.is_one_for_one(owners, shape.holes.size)
    and every at in 0..owners.size {
      @placement.brings_ring(
        shape.holes[owners[at]].corners,
        target.holes[at].corners,
        @gap.value(),
      )
    }
}

// A shape that's ready to be fitted, or to have others fitted to it.
pub type Figure { pub readonly shape: Shape, sketch: Sketch }
  claim @sketch.is_of(@shape)

pub fn Figure.new(take shape: Shape) -> Figure {
  claim result.shape == old shape

  Figure { sketch: Sketch(shape, unit_for(shape)), shape }
}

// Shapes can only be paired if these are the same.
pub fn ring_sizes(shape: Shape) -> List<Int> {
  [shape.outline.corners.size] + shape.holes.map(hole => hole.corners.size).sorted()
}

// The allowed fit with the least gap, if that's no more than `max_gap`. It only flips if that does
// better.
pub fn Figure.best_fit(self, target: Figure, rules: Rules, max_gap: Whole) -> Fit? {
  claim if result is some(found) {
    found.is_right(@shape, target.shape, rules) and found.gap.value() <= max_gap.value()
  }

  if not @has_counts_of(target) { return none }
  if @sketch.unit.is_less(target.sketch.unit) {
    return @in_unit_of(target).best_fit(target, rules, max_gap)
  }

  if target.sketch.unit.is_less(@sketch.unit) {
    return @best_fit(target.in_unit_of(self), rules, max_gap)
  }

  var best: Fit? = none, bound = copy max_gap, limit = @sketch.length_of(max_gap)
  if not @sketch.might_fit(target.sketch, limit) { return none }
  walks = @sketch.likely_walks(target.sketch, limit)
  for flips in [false, true] {
    invariant bound.value() <= max_gap.value()

    if flips and not rules.may_flip { continue }
    for trial in trials(@sketch, target.sketch, walks, flips, rules.turns, limit) {
      invariant if best is some(found) {
        found.is_right(@shape, target.shape, rules) and found.gap.value() <= max_gap.value()
      }

      if trial.floor > limit { break }
      fit = @measure(target, trial, bound) else continue
      bound = fit.gap.minus(Whole(1))
      limit = @sketch.length_of(bound)
      best = fit
    }
  }

  best
}

fn Figure.has_counts_of(self, other: Figure) -> Bool {
  @shape.outline.corners.size == other.shape.outline.corners.size
    and @shape.holes.size == other.shape.holes.size
}

fn Figure.in_unit_of(self, other: Figure) -> Figure {
  Figure { shape: @shape, sketch: Sketch(@shape, other.sketch.unit) }
}

// A pairing of the outer corners. With no `turn`, it's turned in whichever way is best.
type Trial { flips: Bool, walk: Walk, turn: Vector?, pose: Pose, floor: F64 }

// The trials that might be within the limit, likeliest first.
fn trials(
  sketch: Sketch,
  target: Sketch,
  walks: [Walk],
  flips: Bool,
  turns: Turns,
  limit: F64,
) -> List<Trial> {
  proved require sketch.outline.size == target.outline.size
  claim every trial in result { trial.flips == flips and is_allowed(trial.turn, turns) }

  var likely = List<Trial>()
  for turn in turns_to_try(turns) {
    for walk in walks {
      pose = match turn {
        some(way) => Pose.fixed(sketch, target, flips, way)
        none => Pose.best(sketch, target, flips, walk, limit) else continue
      }

      floor = pose.floor(sketch.outline, target.outline, walk, limit) else continue
      likely.push(Trial { flips, walk, turn, pose, floor })
    }
  }

  likely.sorted_by(trial => trial.floor)
}

spec fn is_allowed(turn: Vector?, turns: Turns) -> Bool {
  if turn is some(way) { turns.permits(way.value()) } else { turns == :any }
}

fn turns_to_try(turns: Turns) -> List<Vector?> {
  claim every turn in result { is_allowed(turn, turns) }

  match turns {
    :no => [Vector(1, 0)]
    :half => [Vector(1, 0), Vector(-1, 0)]
    :quarter => [Vector(1, 0), Vector(0, 1), Vector(-1, 0), Vector(0, -1)]
    :any => [none]
  }
}

spec fn Fit.follows(self, trial: Trial, shape: Shape, target: Shape, max_gap: Whole) -> Bool {
  @placement.flips == trial.flips
    and (trial.turn is none or trial.turn == @placement.turn)
    and @brings(shape, target)
    and @gap.value() <= max_gap.value()
}

// The trial's exact fit, with the holes paired in the best way, if its gap is no more than
// `max_gap`.
fn Figure.measure(self, target: Figure, trial: Trial, max_gap: Whole) -> Fit? {
  proved require @has_counts_of(target)
  claim if result is some(found) { found.follows(trial, @shape, target.shape, max_gap) }

  var links = try trial.pose.hole_links(@sketch, target.sketch, @sketch.length_of(max_gap))
  var owners = try assignment.owners(links)
  (from, to) = (trial.walk.over(@shape.outline.corners), target.shape.outline.corners)
  turn = trial.turn else placement.best_turn(from, to, trial.flips)
  placed = try Placement.between(from, to, trial.flips, turn)
  outer_gap = try placed.gap(from, to, Whole(0), max_gap)

  // The links' costs are only floors. So each round either finds a smaller gap, or drops the links
  // that turn out to be too long for one.
  var best: Fit? = none, bound = copy max_gap
  loop {
    invariant outer_gap.value() <= bound.value() <= max_gap.value()
    invariant if best is some(found) { found.follows(trial, @shape, target.shape, max_gap) }

    if @holes_gap(target, owners, edit links, trial.pose, placed, outer_gap, bound) is some(gap) {
      fit = Fit { placement: placed, gap }
      proof placed.ring_allows_wider_gap(@shape.outline.corners, to, outer_gap.value(), gap.value())
      if not outer_gap.is_less(gap) { return fit }
      bound = gap.minus(Whole(1))
      limit = @sketch.length_of(bound)
      for edit choices in links { choices.retain(link => link.cost <= limit) }
      best = fit
    }

    owners = assignment.owners(links) else return best
  }
}

// The least gap from `min_gap` to `max_gap` for this pairing of the holes. If there's none, the
// pairs that are too far apart lose their links.
fn Figure.holes_gap(
  self,
  target: Figure,
  owners: [Int],
  edit links: List<List<Link>>,
  pose: Pose,
  placed: Placement,
  min_gap: Whole,
  max_gap: Whole,
) -> Whole? {
  proved require @has_counts_of(target) and 0 <= min_gap.value() <= max_gap.value()
  proved require links.size == @shape.holes.size and assignment.are_in_range(links)
  proved require assignment.is_one_for_one(owners, links.size)
  claim links.size == @shape.holes.size and assignment.are_in_range(links)
  claim if result is some(found) {
    min_gap.value() <= found.value() <= max_gap.value()
      and Fit { placement: placed, gap: found }.pairs_holes(@shape, target.shape, owners)
  }

  var gap = copy min_gap, is_paired = true
  for column, row in owners {
    invariant if is_paired {
      every at in 0..column {
        placed.brings_ring(
          @shape.holes[owners[at]].corners,
          target.shape.holes[at].corners,
          gap.value(),
        )
      }
    }

    if @hole_gap(target, (row, column), pose, placed, gap, max_gap) is some(wider) {
      prove every at in 0..column {
        if is_paired {
          placed.brings_ring(
            @shape.holes[owners[at]].corners,
            target.shape.holes[at].corners,
            wider.value(),
          )
        }
      } by {
        placed.ring_allows_wider_gap(
          @shape.holes[owners[at]].corners,
          target.shape.holes[at].corners,
          gap.value(),
          wider.value(),
        )
      }

      gap = wider
    } else {
      links[row].retain(link => link.column != column)
      is_paired = false
    }
  }

  if is_paired { gap } else { none }
}

// The least gap from `min_gap` to `max_gap` within which one of the holes pairs with one of the
// target's.
fn Figure.hole_gap(
  self,
  target: Figure,
  holes: (Int, Int),
  pose: Pose,
  placed: Placement,
  min_gap: Whole,
  max_gap: Whole,
) -> Whole? {
  proved require 0 <= holes.0 < @shape.holes.size and 0 <= holes.1 < target.shape.holes.size
  proved require min_gap.value() >= 0
  claim if result is some(found) {
    min_gap.value() <= found.value() <= max_gap.value()
      and placed.brings_ring(
        @shape.holes[holes.0].corners,
        target.shape.holes[holes.1].corners,
        found.value(),
      )
  }

  (from, to) = (@shape.holes[holes.0].corners, target.shape.holes[holes.1].corners)
  (ours, theirs) = (@sketch.holes[holes.0].corners, target.sketch.holes[holes.1].corners)
  var best: Whole? = none, bound = copy max_gap
  for (floor, walk) in pose.likely_walks(ours, theirs, @sketch.length_of(max_gap)) {
    invariant bound.value() <= max_gap.value()

    if best is not none and (bound.is_less(min_gap) or floor > @sketch.length_of(bound)) { break }
    gap = placed.gap(walk.over(from), to, min_gap, bound) else continue
    bound = gap.minus(Whole(1))
    best = gap
  }

  best
}
