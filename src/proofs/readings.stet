// A signature is the least of all of a shape's readings. A motion takes each of those to the same
// reading of the shape that it lands on, so the two have the same least one.
part of signature

spec fn frame_on(corners: [Vector], at: Int, is_mirrored: Bool) -> Frame {
  opaque

  require 0 <= at < corners.size

  Frame { start: corners[at], end: corners[next_position(at, corners.size)], is_mirrored }
}

spec fn are_frames_at(
  frames: [Frame],
  corners: [Vector],
  starts: LeastStarts,
  is_mirrored: Bool,
) -> Bool {
  (every frame in frames {
    any start in 0..corners.size {
      starts.has(start) and frame == frame_on(corners, start, is_mirrored)
    }
  })
    and every start in 0..corners.size {
      if starts.has(start) { frames.has(frame_on(corners, start, is_mirrored)) }
    }
}

spec fn reads_from_some_start(corners: [Vector], frame: Frame, steps: [Step]) -> Bool {
  opaque
  any start in 0..corners.size { walk_reads(read_from(corners, start), frame, steps) }
}

spec fn outline_reads(corners: [Vector], frame: Frame, steps: [Step]) -> Bool {
  opaque

  claim if result { frame.start.value() != frame.end.value() }

  any route: Route { walk_reads(walked(corners, route), frame, steps) }
}

// It's less than these steps, or else it's the same and lists their frame.
spec fn Reading.accounts_for(self, frame: Frame, steps: [Step]) -> Bool {
  opaque
  @steps < steps or (@steps == steps and @frames.has(frame))
}

spec fn Reading.is_least_for(self, corners: [Vector], is_mirrored: Bool) -> Bool {
  opaque
  @frames.size > 0
    and (every frame in @frames { reads_from_some_start(corners, frame, @steps) })
    and every frame: Frame, steps: List<Step> {
      if frame.is_mirrored == is_mirrored and reads_from_some_start(corners, frame, steps) {
        @accounts_for(frame, steps)
      }
    }
}

spec fn Reading.is_least_among(self, readings: [Reading]) -> Bool {
  (any tie in readings { tie.steps == @steps })
    and (every reading in readings { not reading.steps < @steps })
    and (every frame in @frames {
      any tie in readings { tie.steps == @steps and tie.frames.has(frame) }
    })
    and every reading in readings {
      if reading.steps == @steps {
        every frame in reading.frames { @frames.has(frame) }
      }
    }
}

spec fn Reading.is_least_of_all(self, corners: [Vector]) -> Bool {
  @frames.size > 0
    and (every frame in @frames { outline_reads(corners, frame, @steps) })
    and every frame: Frame, steps: List<Step> {
      if outline_reads(corners, frame, steps) { @accounts_for(frame, steps) }
    }
}

spec fn Signature.is_less_than(self, other: Signature) -> Bool {
  opaque
  @steps < other.steps or (@steps == other.steps and @layout < other.layout)
}

// It has the shape's least signature, and just the frames from which the shape reads that way.
pub spec fn Description.is_of(self, shape: Shape) -> Bool {
  opaque

  claim if result {
    @frames.size > 0 and every frame in @frames { @signature.is_read_from(shape, frame) }
  }

  @frames.size > 0
    and (every frame in @frames { @signature.is_read_from(shape, frame) })
    and every frame: Frame, other: Signature {
      if other.is_read_from(shape, frame) {
        @signature.is_less_than(other) or (@signature == other and @frames.has(frame))
      }
    }
}

// From each start there's just one reading.
proof fn start_reads(corners: [Vector], is_mirrored: Bool, steps: [Step], start: Int) {
  require corners.size >= 2, has_no_repeats(corners), 0 <= start < corners.size
  require are_steps_of(steps, edges_of(corners, is_mirrored))

  spec walk = read_from(corners, start)
  claim walk_reads(walk, frame_on(corners, start, is_mirrored), read_from(steps, start))
  claim every frame: Frame, other: List<Step> {
    if frame.is_mirrored == is_mirrored and walk_reads(walk, frame, other) {
      frame == frame_on(corners, start, is_mirrored) and other == read_from(steps, start)
    }
  } by {
    steps_are_unique(edges_of(walk, is_mirrored), other, read_from(steps, start))
  }

  steps_ignore_start(corners, is_mirrored, steps, start)
  walk[0].equals_by_value(walk[1])
}

proof fn Reading.has_every_least_start(
  self,
  corners: [Vector],
  is_mirrored: Bool,
  steps: [Step],
  starts: LeastStarts,
) {
  require corners.size >= 2,
    has_no_repeats(corners),
    are_steps_of(steps, edges_of(corners, is_mirrored))
  require 0 <= starts.first < steps.size, is_least_start(steps, starts.first)
  require every start in 0..steps.size { is_least_start(steps, start) == starts.has(start) }
  require @steps == read_from(steps, starts.first),
    are_frames_at(@frames, corners, starts, is_mirrored)
  claim @is_least_for(corners, is_mirrored)

  prove every start in 0..corners.size {
    if starts.has(start) {
      reads_from_some_start(corners, frame_on(corners, start, is_mirrored), @steps)
    }
  } by {
    start_reads(corners, is_mirrored, steps, start)
    cycle.other_start_reads_no_less(steps, starts.first, start)
  }

  prove every start in 0..corners.size {
    every frame: Frame, other: List<Step> {
      if frame.is_mirrored == is_mirrored and walk_reads(read_from(corners, start), frame, other) {
        @accounts_for(frame, other)
      }
    }
  } by {
    start_reads(corners, is_mirrored, steps, start)
  }
}

proof fn routes_are_starts(corners: [Vector], frame: Frame, steps: [Step]) {
  require corners.size > 0
  claim outline_reads(corners, frame, steps)
    == (reads_from_some_start(corners, frame, steps)
      or reads_from_some_start(corners.reversed(), frame, steps))

  prove every route: Route {
    if walk_reads(walked(corners, route), frame, steps) {
      reads_from_some_start(corners, frame, steps)
        or reads_from_some_start(corners.reversed(), frame, steps)
    }
  }

  prove every start in 0..corners.size {
    if walk_reads(read_from(corners, start), frame, steps)
        or walk_reads(read_from(corners.reversed(), start), frame, steps) {
      outline_reads(corners, frame, steps)
    }
  } by {
    cycle.readings_are_walks(corners)
  }
}

proof fn Reading.covers_every_route(self, corners: [Vector], readings: [Reading]) {
  require corners.size > 0, readings.size == 4, @is_least_among(readings)
  require readings[0].is_least_for(corners, false), readings[1].is_least_for(corners, true)
  require readings[2].is_least_for(corners.reversed(), false)
  require readings[3].is_least_for(corners.reversed(), true)
  claim @is_least_of_all(corners)

  prove every at in 0..4 { readings[at].frames.size > 0 }
  prove every at in 0..4 {
    every frame in readings[at].frames { outline_reads(corners, frame, readings[at].steps) }
  } by {
    routes_are_starts(corners, frame, readings[at].steps)
  }

  prove every frame: Frame, steps: List<Step> {
    if outline_reads(corners, frame, steps) { @accounts_for(frame, steps) }
  } by {
    at = (if reads_from_some_start(corners, frame, steps) { 0 } else { 2 })
      + (if frame.is_mirrored { 1 } else { 0 })
    prove readings[at].accounts_for(frame, steps)
    cycle.lists_are_ordered(readings[at].steps, @steps, steps)
  }
}

proof fn Description.holes_break_the_tie(
  self,
  shape: Shape,
  least: Reading,
  layouts: [HoleLayout],
) {
  require least.is_least_of_all(shape.outline.corners), @signature.steps == least.steps
  require layouts.size == least.frames.size, layouts.has(@signature.layout)
  require every at in 0..layouts.size {
    layouts[at].shows(shape, least.frames[at]) and not layouts[at] < @signature.layout
  }

  require every kept in @frames {
    any at in 0..layouts.size {
      least.frames[at] == kept and layouts[at] == @signature.layout
    }
  }

  require every at in 0..layouts.size {
    if layouts[at] == @signature.layout { @frames.has(least.frames[at]) }
  }

  claim @is_of(shape)

  prove every frame: Frame, other: Signature {
    if other.is_read_from(shape, frame) {
      @signature.is_less_than(other) or (@signature == other and @frames.has(frame))
    }
  } by {
    prove least.accounts_for(frame, other.steps)
    if least.frames.find(frame) is some(at) { layouts[at].is_unique(other.layout, shape, frame) }
  }
}

proof fn Signature.survives(self, motion: Similarity, shape: Shape, frame: Frame, target: Shape) {
  require @is_read_from(shape, frame), motion.takes_shape(shape, target)
  claim any goal: Frame { frame.lands_on(goal, motion) and @is_read_from(target, goal) }

  (from, to) = (shape.outline.corners, target.outline.corners)
  prove every route: Route, other: Route {
    if walk_reads(walked(from, route), frame, @steps)
        and motion.takes_in_order(walked(from, route), walked(to, other)) {
      any goal: Frame { frame.lands_on(goal, motion) and @is_read_from(target, goal) }
    }
  } by {
    walk = walked(to, other)
    landed = Frame { start: walk[0], end: walk[1], is_mirrored: frame.is_mirrored != motion.flips }
    steps_survive(motion, walked(from, route), walk, landed.is_mirrored, @steps)
    motion.moves_edge(
      frame.start.value(),
      frame.end.value(),
      landed.start.value(),
      landed.end.value(),
    )
    @layout.survives(motion, shape, frame, target, landed)
  }

  prove every route: Route {
    any other: Route {
      motion.takes_in_order(walked(from, route), walked(to, other))
    }
  } by {
    motion.walk_lands(from, to, route)
  }
}

proof fn Description.is_no_less(
  self,
  other: Description,
  motion: Similarity,
  shape: Shape,
  target: Shape,
) {
  require @is_of(shape), other.is_of(target), motion.takes_shape(shape, target)
  claim other.signature.is_less_than(@signature) or other.signature == @signature

  @signature.survives(motion, shape, @frames[0], target)
}

proof fn outlines_land(
  motion: Similarity,
  from: [Vector],
  frame: Frame,
  to: [Vector],
  goal: Frame,
  steps: [Step],
) {
  require outline_reads(from, frame, steps),
    outline_reads(to, goal, steps),
    frame.lands_on(goal, motion),
    has_no_repeats(from)
  claim motion.takes_ring(from, to)

  prove every route: Route, other: Route {
    if walk_reads(walked(from, route), frame, steps)
        and walk_reads(walked(to, other), goal, steps) {
      motion.takes_ring(from, to)
    }
  } by {
    (walk, new_walk) = (walked(from, route), walked(to, other))
    prove every at in 0..walk.size { motion.takes(walk[at].value(), new_walk[at].value()) } by {
      walks_keep_together(motion, walk, new_walk, goal.is_mirrored, steps, max(at, 1))
    }

    motion.walks_make_ring_land(from, route, to, other)
  }
}
