// Describes a shape in a way that no move, turn, flip or scaling changes.
//
// The outline is read as a cycle of squared edge lengths and exact turns: in both directions, both
// directly and in a mirror, and from every corner. The least reading is kept. The holes are then
// measured from that reading's first edge, and break any tie.
part proofs/steps, proofs/layout, proofs/readings

import ./complex { Complex }
import ./cycle {
  LeastStarts, Route, has_no_repeats, is_least_start, next_position, read_from, walked,
}
import ./motion { Frame }
import ./proved { impossible }
import ./ratio { Ratio, one_over }
import ./shape { Ring, Shape, in_standard_order, is_in_order, is_standard, sorted_holes }
import ./similarity { Similarity }
import ./vector { Vector }
import ./whole { Whole }

// An edge, and the turn at its end.
type Step { squared_length: Whole, turn: Vector }

Step is Ordered

// The corners of each hole, where the frame's edge runs from (0, 0) to (edge_length, 0).
type HoleLayout { edge_length: Whole, holes: List<List<Vector>> }

HoleLayout is Ordered

// Two shapes have the same signature exactly when some motion lands one on the other.
pub type Signature { steps: List<Step>, layout: HoleLayout }

pub spec fn Signature.is_read_from(self, shape: Shape, frame: Frame) -> Bool {
  outline_reads(shape.outline.corners, frame, @steps) and @layout.shows(shape, frame)
}

// The shape reads as its signature from each of `frames`. So if two shapes have the same signature,
// the motions between their frames are all the motions that land one on the other.
pub data Description { signature: Signature, frames: List<Frame> }

// The least of some ways to read the outline, and the frames from which it reads that way.
type Reading { steps: List<Step>, frames: List<Frame> }

pub fn describe(shape: Shape) -> Description {
  claim result.is_of(shape)

  least = least_reading(shape.outline)
  layouts = least.frames.map(frame => hole_layout(shape, frame))
  layout = layouts.min() else impossible()

  var frames = List<Frame>()
  for at, frame in least.frames {
    if layouts[at] == layout { frames.push(frame) }
  }

  spec reading = least
  description = Description { signature: Signature { steps: least.steps, layout }, frames }
  proof description.holes_break_the_tie(shape, reading, layouts)
  description
}

// A motion that lands one shape on another leaves its signature alone, and takes each of its frames
// to one of the other's.
pub proof fn Description.follows_motion(
  self,
  other: Description,
  motion: Similarity,
  shape: Shape,
  target: Shape,
) {
  require @is_of(shape), other.is_of(target), motion.takes_shape(shape, target)
  claim @signature == other.signature
  claim every frame in @frames {
    any goal in other.frames { frame.lands_on(goal, motion) }
  } by {
    @signature.survives(motion, shape, frame, target)
  }

  // The motion can be undone, so neither signature is less than the other.
  motion.shape_goes_back(shape, target)
  @is_no_less(other, motion, shape, target)
  other.is_no_less(self, motion.undone(), target, shape)
}

// If two shapes read alike, the motion between the frames that they're read from lands one on the
// other.
pub proof fn Signature.makes_shapes_land(
  self,
  motion: Similarity,
  shape: Shape,
  frame: Frame,
  target: Shape,
  goal: Frame,
) {
  require @is_read_from(shape, frame), @is_read_from(target, goal), frame.lands_on(goal, motion)
  claim motion.takes_shape(shape, target)

  outlines_land(motion, shape.outline.corners, frame, target.outline.corners, goal, @steps)
  @layout.makes_holes_land(motion, shape, frame, target, goal)
}

fn least_reading(outline: Ring) -> Reading {
  claim result.is_least_of_all(outline.corners)

  backward = outline.corners.reversed()
  readings = [
    read_outline(outline.corners, is_mirrored: false),
    read_outline(outline.corners, is_mirrored: true),
    read_outline(backward, is_mirrored: false),
    read_outline(backward, is_mirrored: true),
  ]

  least = least_of(readings)
  proof least.covers_every_route(outline.corners, readings)
  least
}

// The least of the readings, with the frames of all that tie with it.
fn least_of(readings: [Reading]) -> Reading {
  require readings.size > 0
  claim result.is_least_among(readings)

  least = readings.min_by(reading => reading.steps[..]) else impossible()
  var frames = List<Frame>()
  for reading in readings {
    if reading.steps == least.steps { frames.extend(reading.frames) }
  }

  Reading { steps: least.steps, frames }
}

fn read_outline(corners: [Vector], is_mirrored: Bool) -> Reading {
  proved require corners.size >= 2 and has_no_repeats(corners)
  claim result.is_least_for(corners, is_mirrored)

  edges = List.filled_by(corners.size, at => frame_at(corners, at, is_mirrored).edge())
  prove edges.map(edge => edge.value()) == edges_of(corners, is_mirrored)
  proof corners[0].equals_by_value(corners[1])
  steps = steps_along(edges)
  starts = cycle.least_starts(steps)
  reading = Reading {
    steps: cycle.rotated(steps, starts.first),
    frames: frames_at(corners, starts, is_mirrored),
  }

  proof reading.has_every_least_start(corners, is_mirrored, steps, starts)
  reading
}

fn frame_at(corners: [Vector], at: Int, is_mirrored: Bool) -> Frame {
  require 0 <= at < corners.size
  claim result == frame_on(corners, at, is_mirrored)

  Frame { start: corners[at], end: cycle.item_after(corners, at), is_mirrored }
}

// An outline that's traced several times repeats its frames. The grid has room for at most four
// different ones, since only half and quarter turns can take a ring on it to itself.
fn frames_at(corners: [Vector], starts: LeastStarts, is_mirrored: Bool) -> List<Frame> {
  require starts.first >= 0, starts.period > 0
  claim are_frames_at(result, corners, starts, is_mirrored)

  var frames = List<Frame>()
  for at in 0..corners.size {
    is_least = at >= starts.first and (at - starts.first) % starts.period == 0
    if is_least { frames.push_unique(frame_at(corners, at, is_mirrored)) }
  }

  frames
}

// Scaling a shape multiplies all of these numbers alike, so their common factor is taken out.
fn steps_along(edges: [Vector]) -> List<Step> {
  proved require edges.size > 0 and not edges[0].value().is_zero()
  spec ways = edges.map(edge => edge.value())
  claim are_steps_of(result, ways)

  var steps = List<Step>(), common = Whole(0)
  for at, edge in edges {
    invariant steps.size == at and (at == 0 or common.value() > 0)
    invariant every done in 0..at {
      steps[done].is_exactly(ways[done], ways[next_position(done, ways.size)])
    }

    invariant every scale: Ratio {
      scale.keeps_whole(common.value()) == every step in steps { step.stays_whole(scale) }
    }

    turn = edge.turn_to(cycle.item_after(edges, at))
    squared_length = edge.squared_length()
    common = common.gcd(squared_length).gcd(turn.x).gcd(turn.y)
    steps.push(Step { squared_length, turn })
  }

  prove one_over(common.value()).keeps_whole(common.value())
  reduced = steps.map(step => step.without_factor(common))
  proof factor_is_taken_out(ways, steps, common.value(), reduced)
  reduced
}

fn Step.without_factor(self, factor: Whole) -> Step {
  proved require factor.value() > 0 and @stays_whole(one_over(factor.value()))
  claim @is_multiple_of(result, factor.value())

  Step {
    squared_length: @squared_length.without_factor(factor),
    turn: @turn.without_factor(factor),
  }
}

fn hole_layout(shape: Shape, frame: Frame) -> HoleLayout {
  require frame.start != frame.end
  claim result.shows(shape, frame)

  proof frame.start.equals_by_value(frame.end)
  edge_length = frame.edge().squared_length()
  measured = shape.holes.map(hole => measured_from(frame, hole))

  // As with the steps, taking out the common factor takes out the scale.
  common = common_factor(edge_length, measured)
  reduced = measured.map(corners => shrunk(corners, common))
  spec unsorted = reduced
  layout = HoleLayout {
    edge_length: edge_length.without_factor(common),
    holes: sorted_holes(reduced),
  }

  proof layout.is_a_view(shape, frame, measured, common.value(), unsorted)
  proof layout.has_no_factor_left(edge_length.value(), measured, common.value(), unsorted)
  layout
}

fn measured_from(frame: Frame, hole: Ring) -> List<Vector> {
  claim if not frame.way().is_zero() { measuring(frame).takes_in_order(hole.corners, result) }

  edge = frame.edge()
  proof measuring_is_a_turn(frame)
  hole.corners.map(corner => edge.turn_to(corner.minus(frame.start).flipped_if(frame.is_mirrored)))
}

fn common_factor(edge_length: Whole, holes: [List<Vector>]) -> Whole {
  proved require edge_length.value() > 0
  claim result.value() > 0 and stay_whole(edge_length.value(), holes, one_over(result.value()))
  claim has_every_factor(result.value(), edge_length.value(), holes)

  var common = copy edge_length
  for at, corners in holes {
    invariant every scale: Ratio {
      scale.keeps_whole(common.value()) == stay_whole(edge_length.value(), holes[..at], scale)
    }

    common = shared_with(corners, common)
  }

  common
}

// The greatest common divisor of the factor and the corners' coordinates.
fn shared_with(corners: [Vector], factor: Whole) -> Whole {
  proved require factor.value() > 0
  claim result.value() > 0
  claim every scale: Ratio {
    scale.keeps_whole(result.value())
      == (scale.keeps_whole(factor.value())
        and every corner in corners { scale.keeps_on_grid(corner.value()) })
  }

  var common = copy factor
  for corner in corners { common = common.gcd(corner.x).gcd(corner.y) }

  common
}

fn shrunk(corners: [Vector], factor: Whole) -> List<Vector> {
  proved require corners.size > 0 and factor.value() > 0
  proved require every corner in corners { one_over(factor.value()).keeps_on_grid(corner.value()) }
  claim shrinking(factor.value()).takes_ring(corners, result) and is_standard(result)

  reduced = corners.map(corner => corner.without_factor(factor))
  standard = in_standard_order(reduced)
  proof shrinking(factor.value()).lands_on_any_walk(corners, reduced, standard)
  standard
}
