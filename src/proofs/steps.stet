// Two walks have the same steps exactly when a similarity takes one to the other.
part of signature

spec fn edges_of(walk: [Vector], is_mirrored: Bool) -> [Complex] {
  opaque

  claim result.size == walk.size
  claim every at in 0..walk.size { result[at] == edge_at(walk, at, is_mirrored) }

  range_list(0, walk.size).map(at => edge_at(walk, at, is_mirrored))
}

spec fn edge_at(walk: [Vector], at: Int, is_mirrored: Bool) -> Complex {
  require 0 <= at < walk.size

  walk[next_position(at, walk.size)].value().minus(walk[at].value()).flipped_if(is_mirrored)
}

spec fn Step.is_exactly(self, edge: Complex, next: Complex) -> Bool {
  opaque
  @squared_length.value() == edge.squared_length() and @turn.value() == edge.turn_to(next)
}

spec fn Step.is_multiple_of(self, reduced: Step, common: Int) -> Bool {
  common > 0
    and one_over(common).takes(@squared_length.value(), reduced.squared_length.value())
    and one_over(common).takes_point(@turn.value(), reduced.turn.value())
}

spec fn Step.describes(self, edge: Complex, next: Complex, scale: Ratio) -> Bool {
  opaque
  scale.takes(edge.squared_length(), @squared_length.value())
    and scale.takes_point(edge.turn_to(next), @turn.value())
}

spec fn Step.stays_whole(self, scale: Ratio) -> Bool {
  scale.keeps_whole(@squared_length.value()) and scale.keeps_on_grid(@turn.value())
}

spec fn describe_edges(steps: [Step], edges: [Complex], scale: Ratio) -> Bool {
  steps.size == edges.size and every at in 0..edges.size {
    steps[at].describes(edges[at], edges[next_position(at, edges.size)], scale)
  }
}

spec fn share_no_factor(steps: [Step]) -> Bool {
  opaque
  every scale: Ratio {
    if every step in steps { step.stays_whole(scale) } { scale.keeps_whole(1) }
  }
}

spec fn are_steps_of(steps: [Step], edges: [Complex]) -> Bool {
  opaque

  claim if result { steps.size == edges.size }

  share_no_factor(steps) and any scale: Ratio { describe_edges(steps, edges, scale) }
}

// The walk begins with the frame's edge, and has these steps on the frame's side of the mirror.
spec fn walk_reads(walk: [Vector], frame: Frame, steps: [Step]) -> Bool {
  opaque
  walk.size >= 2
    and frame.start == walk[0]
    and frame.end == walk[1]
    and frame.start.value() != frame.end.value()
    and are_steps_of(steps, edges_of(walk, frame.is_mirrored))
}

proof fn factor_is_taken_out(edges: [Complex], exact: [Step], common: Int, reduced: [Step]) {
  require edges.size > 0, exact.size == edges.size, reduced.size == edges.size
  require every at in 0..edges.size {
    exact[at].is_exactly(edges[at], edges[next_position(at, edges.size)])
  }

  require every at in 0..edges.size { exact[at].is_multiple_of(reduced[at], common) }
  require every scale: Ratio {
    if every step in exact { step.stays_whole(scale) } { scale.keeps_whole(common) }
  }

  claim are_steps_of(reduced, edges)

  prove every scale: Ratio {
    if every step in reduced { step.stays_whole(scale) } { scale.keeps_whole(1) }
  } by {
    scale.keeps_quotient(common, common, 1)
  }
}

proof fn steps_ignore_start(walk: [Vector], is_mirrored: Bool, steps: [Step], start: Int) {
  require 0 <= start < walk.size, are_steps_of(steps, edges_of(walk, is_mirrored))
  claim are_steps_of(read_from(steps, start), edges_of(read_from(walk, start), is_mirrored))

  (route, size) = (Route { start, is_backward: false }, walk.size)
  (edges, new_edges) = (edges_of(walk, is_mirrored), edges_of(walked(walk, route), is_mirrored))
  new_steps = walked(steps, route)
  prove every at in 0..size { new_edges[at] == edges[route.position(at, size)] }

  prove every scale: Ratio {
    if describe_edges(steps, edges, scale) { describe_edges(new_steps, new_edges, scale) }
  } by {
    prove every at in 0..size {
      new_steps[at].describes(new_edges[at], new_edges[next_position(at, size)], scale)
    }
  }
}

proof fn Step.rescales(
  self,
  other: Step,
  edge: Complex,
  next: Complex,
  ours: Ratio,
  theirs: Ratio,
) {
  require @describes(edge, next, ours), other.describes(edge, next, theirs)

  spec scale = ours.inverse().times(theirs)
  claim @stays_whole(scale) and other.stays_whole(scale.inverse())
  claim if scale.keeps_whole(1) and scale.inverse().keeps_whole(1) { self == other }

  ours.differs_from(
    theirs,
    edge.squared_length(),
    @squared_length.value(),
    other.squared_length.value(),
  )
  ours.differs_from(theirs, edge.turn_to(next).x, @turn.x.value(), other.turn.x.value())
  ours.differs_from(theirs, edge.turn_to(next).y, @turn.y.value(), other.turn.y.value())
  @squared_length.equals_by_value(other.squared_length)
  @turn.equals_by_value(other.turn)
}

proof fn steps_are_unique(edges: [Complex], a: [Step], b: [Step]) {
  require are_steps_of(a, edges), are_steps_of(b, edges)
  claim a == b

  prove every ours: Ratio, theirs: Ratio {
    if describe_edges(a, edges, ours) and describe_edges(b, edges, theirs) { a == b }
  } by {
    scale = ours.inverse().times(theirs)
    is_one = scale.keeps_whole(1) and scale.inverse().keeps_whole(1)
    prove every at in 0..a.size {
      a[at].stays_whole(scale)
        and b[at].stays_whole(scale.inverse())
        and (not is_one or a[at] == b[at])
    } by {
      a[at].rescales(b[at], edges[at], edges[next_position(at, edges.size)], ours, theirs)
    }

    prove share_no_factor(a) and share_no_factor(b)
  }
}

// The second edge is the first, times turn / divisor.
spec fn is_turned(from: Complex, to: Complex, turn: Complex, divisor: Int) -> Bool {
  opaque
  divisor > 0 and not turn.is_zero() and to.scaled(divisor) == turn.times(from)
}

proof fn edge_follows_ends(
  motion: Similarity,
  from: [Vector],
  to: [Vector],
  is_mirrored: Bool,
  at: Int,
) {
  require 0 <= at < from.size, to.size == from.size, motion.takes(from[at].value(), to[at].value())

  spec next = next_position(at, from.size)
  claim motion.takes(from[next].value(), to[next].value()) == is_turned(
    edges_of(from, is_mirrored != motion.flips)[at],
    edges_of(to, is_mirrored)[at],
    motion.factor.conjugate_if(is_mirrored),
    motion.divisor,
  )

  end_follows_edge(
    motion,
    (from[at].value(), from[next].value()),
    (to[at].value(), to[next].value()),
    is_mirrored,
  )
}

proof fn end_follows_edge(
  motion: Similarity,
  from: (Complex, Complex),
  to: (Complex, Complex),
  is_mirrored: Bool,
) {
  require motion.takes(from.0, to.0)
  claim motion.takes(from.1, to.1) == is_turned(
    from.1.minus(from.0).flipped_if(is_mirrored != motion.flips),
    to.1.minus(to.0).flipped_if(is_mirrored),
    motion.factor.conjugate_if(is_mirrored),
    motion.divisor,
  )
}

proof fn Step.survives(
  self,
  from: (Complex, Complex),
  to: (Complex, Complex),
  turn: Complex,
  divisor: Int,
  scale: Ratio,
) {
  require is_turned(from.0, to.0, turn, divisor),
    is_turned(from.1, to.1, turn, divisor),
    @describes(from.0, from.1, scale)

  spec back = Ratio { top: divisor * divisor, bottom: turn.squared_length() }
  claim @describes(to.0, to.1, back.times(scale))

  turn_is_scaled((from.0, from.0), (to.0, to.0), turn, divisor)
  back.joins(scale, to.0.squared_length(), from.0.squared_length(), @squared_length.value())
}

proof fn turn_is_scaled(
  from: (Complex, Complex),
  to: (Complex, Complex),
  turn: Complex,
  divisor: Int,
) {
  require is_turned(from.0, to.0, turn, divisor), is_turned(from.1, to.1, turn, divisor)

  spec back = Ratio { top: divisor * divisor, bottom: turn.squared_length() }
  claim back.takes_point(to.0.turn_to(to.1), from.0.turn_to(from.1))

  // Turning two edges alike only scales the turn between them.
  prove from.0.turn_to(from.1).scaled(back.bottom) == turn.times(from.0).turn_to(turn.times(from.1))
}

proof fn steps_survive(
  motion: Similarity,
  from: [Vector],
  to: [Vector],
  is_mirrored: Bool,
  steps: [Step],
) {
  require motion.takes_in_order(from, to),
    are_steps_of(steps, edges_of(from, is_mirrored != motion.flips))
  claim are_steps_of(steps, edges_of(to, is_mirrored))

  (edges, new_edges) = (edges_of(from, is_mirrored != motion.flips), edges_of(to, is_mirrored))
  turn = motion.factor.conjugate_if(is_mirrored)
  back = Ratio { top: motion.divisor * motion.divisor, bottom: turn.squared_length() }
  prove every at in 0..from.size { is_turned(edges[at], new_edges[at], turn, motion.divisor) } by {
    edge_follows_ends(motion, from, to, is_mirrored, at)
  }

  prove every scale: Ratio {
    if describe_edges(steps, edges, scale) { describe_edges(steps, new_edges, back.times(scale)) }
  } by {
    prove every at in 0..to.size {
      steps[at].describes(new_edges[at], new_edges[next_position(at, to.size)], back.times(scale))
    } by {
      next = next_position(at, to.size)
      steps[at].survives(
        (edges[at], edges[next]),
        (new_edges[at], new_edges[next]),
        turn,
        motion.divisor,
        scale,
      )
    }
  }
}

// A step says what the next edge is, whatever the scale.
proof fn Step.leads_on(self, edge: Complex, next: Complex, scale: Ratio) {
  require @describes(edge, next, scale)
  claim next.scaled(@squared_length.value()) == @turn.value().times(edge)
  claim (@squared_length.value() > 0) == not edge.is_zero()

  scale.goes_back(edge.squared_length(), @squared_length.value())
  prove @turn.value().scaled(scale.bottom) == edge.turn_to(next).scaled(scale.top)
  prove @squared_length.value() * scale.bottom == edge.squared_length() * scale.top
  prove @turn.value().scaled(scale.bottom).times(edge)
    == next.scaled(edge.squared_length() * scale.top)
  complex.factor_cancels(next.scaled(@squared_length.value()), @turn.value().times(edge), Complex {
    x: scale.bottom,
    y: 0,
  })
}

proof fn Step.turns_next_alike(
  self,
  from: (Complex, Complex),
  to: (Complex, Complex),
  turn: Complex,
  divisor: Int,
) {
  require is_turned(from.0, to.0, turn, divisor), not from.0.is_zero(), @squared_length.value() > 0
  require from.1.scaled(@squared_length.value()) == @turn.value().times(from.0)
  require to.1.scaled(@squared_length.value()) == @turn.value().times(to.0)
  claim is_turned(from.1, to.1, turn, divisor)

  complex.same_quotient(@turn.value(), @squared_length.value(), from, to)
  complex.same_quotient(turn, divisor, (from.0, to.0), (from.1, to.1))
}

// Walks with the same steps keep together once their first edges have met.
proof fn walks_keep_together(
  motion: Similarity,
  from: [Vector],
  to: [Vector],
  is_mirrored: Bool,
  steps: [Step],
  at: Int,
) {
  spec edges = edges_of(from, is_mirrored != motion.flips)
  spec new_edges = edges_of(to, is_mirrored)

  require are_steps_of(steps, edges), are_steps_of(steps, new_edges), has_no_repeats(from)
  require 1 <= at < from.size, to.size == from.size
  require motion.takes(from[0].value(), to[0].value()), motion.takes(from[1].value(), to[1].value())
  decreases at

  claim motion.takes(from[at - 1].value(), to[at - 1].value())
    and motion.takes(from[at].value(), to[at].value())

  if at > 1 {
    walks_keep_together(motion, from, to, is_mirrored, steps, at - 1)
    edge_follows_ends(motion, from, to, is_mirrored, at - 2)
    edge_follows_ends(motion, from, to, is_mirrored, at - 1)
    prove not edges[at - 2].is_zero() by { from[at - 2].equals_by_value(from[at - 1]) }

    next_edge_is_turned(
      steps,
      edges,
      new_edges,
      motion.factor.conjugate_if(is_mirrored),
      motion.divisor,
      at - 1,
    )
  }
}

proof fn next_edge_is_turned(
  steps: [Step],
  from: [Complex],
  to: [Complex],
  turn: Complex,
  divisor: Int,
  at: Int,
) {
  require are_steps_of(steps, from), are_steps_of(steps, to), 1 <= at < steps.size
  require not from[at - 1].is_zero(), is_turned(from[at - 1], to[at - 1], turn, divisor)
  claim is_turned(from[at], to[at], turn, divisor)

  prove every ours: Ratio, theirs: Ratio {
    if describe_edges(steps, from, ours) and describe_edges(steps, to, theirs) {
      is_turned(from[at], to[at], turn, divisor)
    }
  } by {
    steps[at - 1].leads_on(from[at - 1], from[at], ours)
    steps[at - 1].leads_on(to[at - 1], to[at], theirs)
    steps[at - 1].turns_next_alike((from[at - 1], from[at]), (to[at - 1], to[at]), turn, divisor)
  }
}
