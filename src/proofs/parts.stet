// Why looking a shape up by its key finds every match.
part of parts

spec fn is_least_stance(least: Stance, frames: [Frame], rules: Rules) -> Bool {
  opaque
  every frame in frames {
    any stance: Stance { rules.has_stance(frame, stance) and not stance < least }
  }
}

spec fn PieceKey.sums_up(self, description: Description, shape: Shape, rules: Rules) -> Bool {
  description.is_of(shape)
    and @signature == description.signature
    and is_least_stance(@stance, description.frames, rules)
    and any frame in description.frames { rules.has_stance(frame, @stance) }
}

spec fn PieceKey.is_of(self, shape: Shape, rules: Rules) -> Bool {
  opaque
  any description: Description { @sums_up(description, shape, rules) }
}

spec fn PieceKey.is_read_from(self, shape: Shape, frame: Frame, rules: Rules) -> Bool {
  opaque
  @signature.is_read_from(shape, frame) and rules.has_stance(frame, @stance)
}

proof fn PieceKey.is_made_from(
  self,
  description: Description,
  shape: Shape,
  frame: Frame,
  rules: Rules,
) {
  require @sums_up(description, shape, rules),
    description.frames.has(frame),
    rules.has_stance(frame, @stance)
  claim @is_of(shape, rules) and @is_read_from(shape, frame, rules)
}

// An allowed motion takes the frame with the least stance to one with the same stance.
proof fn PieceKey.is_no_less(
  self,
  other: PieceKey,
  motion: Similarity,
  shape: Shape,
  target: Shape,
  rules: Rules,
) {
  require @is_of(shape, rules),
    other.is_of(target, rules),
    motion.takes_shape(shape, target),
    rules.permits(motion)
  claim @signature == other.signature
    and not @stance < other.stance
    and rules.permits(motion.undone())

  prove every ours: Description, theirs: Description {
    if @sums_up(ours, shape, rules) and other.sums_up(theirs, target, rules) {
      @signature == other.signature
        and not @stance < other.stance
        and rules.permits(motion.undone())
    }
  } by {
    ours.follows_motion(theirs, motion, shape, target)
    prove every frame: Frame, goal: Frame, stance: Stance {
      if rules.has_stance(frame, @stance)
          and rules.has_stance(goal, stance)
          and frame.lands_on(goal, motion) {
        stance == @stance and rules.permits(motion.undone())
      }
    } by {
      rules.stance_tells(motion, frame, goal, @stance, stance)
      rules.stance_tells(motion.undone(), goal, frame, stance, @stance)
    }
  }
}

proof fn matches_share_keys(shapes: [Shape], keys: [PieceKey], rules: Rules) {
  require keys.size == shapes.size, every at in 0..keys.size { keys[at].is_of(shapes[at], rules) }
  claim every a in 0..keys.size {
    every b in 0..keys.size {
      if can_be_matched(shapes[a], shapes[b], rules) { keys[a] == keys[b] }
    }
  } by {
    prove every motion: Similarity {
      if rules.permits(motion) and motion.takes_shape(shapes[a], shapes[b]) { keys[a] == keys[b] }
    } by {
      keys[a].is_no_less(keys[b], motion, shapes[a], shapes[b], rules)
      keys[b].is_no_less(keys[a], motion.undone(), shapes[b], shapes[a], rules)
    }
  }
}

// Every symmetry takes one of the shape's frames to the goal, and that settles which it is.
proof fn no_symmetry_is_missed(
  description: Description,
  shape: Shape,
  goal: Frame,
  motions: [Motion],
) {
  require description.is_of(shape), description.frames.has(goal)
  require every frame in description.frames {
    any motion in motions { frame.lands_on(goal, motion.value()) }
  }

  claim has_every_match(motions, shape, shape)

  prove every motion: Similarity {
    if motion.takes_shape(shape, shape) {
      any listed in motions { listed.value().moves_like(motion) }
    }
  } by {
    description.follows_motion(description, motion.undone(), shape, shape)
    prove motion.divisor > 0 by {
      motion.every_corner_lands(shape.outline.corners, shape.outline.corners)
      prove any landed in shape.outline.corners {
        motion.takes(shape.outline.corners[0].value(), landed.value())
      }
    }

    prove every frame in description.frames {
      every listed in motions {
        if goal.lands_on(frame, motion.undone()) and frame.lands_on(goal, listed.value()) {
          listed.value().moves_like(motion)
        }
      }
    } by {
      (edge, new_edge) =
        ((frame.start.value(), frame.end.value()), (goal.start.value(), goal.end.value()))
      motion.point_comes_back(edge.0, new_edge.0)
      listed.value().edge_settles_it(motion, edge, new_edge)
    }
  }
}

spec fn read_alike(shape: Shape, frame: Frame, target: Shape, goal: Frame) -> Bool {
  opaque

  claim if result { frame.start != frame.end and goal.start != goal.end }

  any shared: Signature {
    shared.is_read_from(shape, frame) and shared.is_read_from(target, goal)
  }
}

proof fn frames_read_alike(description: Description, shape: Shape, target: Shape, goal: Frame) {
  require description.is_of(shape), description.signature.is_read_from(target, goal)
  claim every frame in description.frames { read_alike(shape, frame, target, goal) }
}

proof fn alike_shapes_land(
  motion: Similarity,
  shape: Shape,
  frame: Frame,
  target: Shape,
  goal: Frame,
) {
  require read_alike(shape, frame, target, goal), frame.lands_on(goal, motion)
  claim motion.takes_shape(shape, target)

  prove every shared: Signature {
    if shared.is_read_from(shape, frame) and shared.is_read_from(target, goal) {
      motion.takes_shape(shape, target)
    }
  } by {
    shared.makes_shapes_land(motion, shape, frame, target, goal)
  }
}

proof fn some_motion_is_allowed(
  motions: [Motion],
  frame: Frame,
  goal: Frame,
  stance: Stance,
  rules: Rules,
) {
  require rules.has_stance(frame, stance), rules.has_stance(goal, stance)
  require any motion in motions { frame.lands_on(goal, motion.value()) }
  claim any motion in motions { rules.permits(motion.value()) }

  if motions.first_where(motion => frame.lands_on(goal, motion.value())) is some(motion) {
    rules.stance_tells(motion.value(), frame, goal, stance, stance)
  }
}
