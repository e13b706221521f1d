// A layout is the image of the holes under a similarity, at the least scale that's on the grid. So
// a shape has just one for each frame, and moving both leaves it alone.
part of signature

spec fn origin() -> Complex { Complex { x: 0, y: 0 } }

spec fn HoleLayout.edge_end(self) -> Complex { Complex { x: @edge_length.value(), y: 0 } }

spec fn stay_whole(edge_length: Int, holes: [List<Vector>], scale: Ratio) -> Bool {
  scale.keeps_whole(edge_length) and every hole in holes {
    every corner in hole { scale.keeps_on_grid(corner.value()) }
  }
}

// Every common factor of the length and the coordinates is a factor of `common`.
spec fn has_every_factor(common: Int, edge_length: Int, holes: [List<Vector>]) -> Bool {
  opaque
  every scale: Ratio {
    if stay_whole(edge_length, holes, scale) { scale.keeps_whole(common) }
  }
}

spec fn HoleLayout.is_in_standard_form(self) -> Bool {
  opaque
  @edge_length.value() > 0
    and has_every_factor(1, @edge_length.value(), @holes)
    and is_in_order(@holes)
    and every hole in @holes { is_standard(hole) }
}

spec fn HoleLayout.is_seen_by(self, view: Similarity, shape: Shape, frame: Frame) -> Bool {
  view.flips == frame.is_mirrored
    and view.takes(frame.start.value(), origin())
    and view.takes(frame.end.value(), @edge_end())
    and view.takes_holes(shape.hole_corners(), @holes)
}

spec fn HoleLayout.shows(self, shape: Shape, frame: Frame) -> Bool {
  opaque
  @is_in_standard_form() and any view: Similarity { @is_seen_by(view, shape, frame) }
}

spec fn measuring(frame: Frame) -> Similarity {
  opaque

  claim result.flips == frame.is_mirrored

  shift = frame.way().turn_to(frame.start.value().flipped_if(frame.is_mirrored)).scaled(-1)
  Similarity { flips: frame.is_mirrored, factor: frame.way().conjugate_if(true), shift, divisor: 1 }
}

proof fn measuring_is_a_turn(frame: Frame) {
  claim every corner: Complex, measured: Complex {
    if not frame.way().is_zero()
        and measured
          == frame.way().turn_to(corner.minus(frame.start.value()).flipped_if(frame.is_mirrored)) {
      measuring(frame).takes(corner, measured)
    }
  }
}

spec fn shrinking(divisor: Int) -> Similarity {
  Similarity { flips: false, factor: Complex { x: 1, y: 0 }, shift: origin(), divisor }
}

proof fn HoleLayout.is_a_view(
  self,
  shape: Shape,
  frame: Frame,
  measured: [List<Vector>],
  common: Int,
  reduced: [List<Vector>],
) {
  require not frame.way().is_zero(), measured.size == shape.holes.size, common > 0
  require every at in 0..measured.size {
    measuring(frame).takes_in_order(shape.holes[at].corners, measured[at])
  }

  require shrinking(common).takes_each(measured, reduced), is_permutation(reduced, @holes)
  require @edge_length.value() * common == frame.way().squared_length()
  claim @is_seen_by(measuring(frame).then(shrinking(common)), shape, frame)

  (first, second, holes) = (measuring(frame), shrinking(common), shape.hole_corners())
  prove every at in 0..holes.size { first.then(second).takes_ring(holes[at], reduced[at]) } by {
    cycle.is_its_own_walk(measured[at])
    first.rings_join(second, holes[at], measured[at], reduced[at])
  }

  first.then(second).holes_land_in_this_order(holes, reduced, @holes)
  edge_is_laid_flat(frame, common, @edge_end())
}

proof fn edge_is_laid_flat(frame: Frame, common: Int, end: Complex) {
  require not frame.way().is_zero(),
    common > 0,
    end.x * common == frame.way().squared_length(),
    end.y == 0

  spec view = measuring(frame).then(shrinking(common))
  claim view.takes(frame.start.value(), origin()) and view.takes(frame.end.value(), end)
}

proof fn HoleLayout.has_no_factor_left(
  self,
  edge_length: Int,
  measured: [List<Vector>],
  common: Int,
  reduced: [List<Vector>],
) {
  require edge_length > 0, common > 0, @edge_length.value() * common == edge_length
  require has_every_factor(common, edge_length, measured)
  require shrinking(common).takes_each(measured, reduced),
    every hole in reduced { is_standard(hole) }
  require is_permutation(reduced, @holes), is_in_order(@holes)
  claim @is_in_standard_form()

  shrinking(common).holes_land_in_this_order(measured, reduced, @holes)
  prove every scale: Ratio {
    if stay_whole(@edge_length.value(), @holes, scale) { scale.keeps_whole(1) }
  } by {
    finer = one_over(common).times(scale)
    prove stay_whole(edge_length, measured, finer) by {
      prove every from: Complex, to: Complex {
        if shrinking(common).takes(from, to) and scale.keeps_on_grid(to) {
          finer.keeps_on_grid(from)
        }
      }

      corners_stay_whole(shrinking(common), measured, @holes, finer)
    }

    scale.keeps_quotient(common, common, 1)
  }
}

proof fn corners_stay_whole(
  motion: Similarity,
  from: [List<Vector>],
  to: [List<Vector>],
  scale: Ratio,
) {
  require motion.takes_holes(from, to)
  require every hole in to {
    every landed in hole {
      every corner: Complex {
        if motion.takes(corner, landed.value()) { scale.keeps_on_grid(corner) }
      }
    }
  }

  claim every hole in from {
    every corner in hole { scale.keeps_on_grid(corner.value()) }
  } by {
    prove every landed in to {
      if motion.takes_ring(hole, landed) { scale.keeps_on_grid(corner.value()) }
    } by {
      motion.every_corner_lands(hole, landed)
    }
  }
}

// Going back by one view and on by another only stretches the layout.
proof fn HoleLayout.divides(
  self,
  other: HoleLayout,
  ours: Similarity,
  theirs: Similarity,
  shape: Shape,
  frame: Frame,
) {
  require @is_seen_by(ours, shape, frame), other.is_seen_by(theirs, shape, frame)
  require @edge_length.value() > 0,
    other.edge_length.value() > 0,
    has_every_factor(1, @edge_length.value(), @holes)
  claim @edge_length.value() <= other.edge_length.value()

  stretch = ours.undone().then(theirs)
  scale = Ratio { top: other.edge_length.value(), bottom: @edge_length.value() }
  ours.holes_fork(theirs, shape.hole_corners(), @holes, other.holes)
  stretching_stays_on_grid(stretch, scale)
  corners_stay_whole(stretch, @holes, other.holes, scale)
}

proof fn stretching_stays_on_grid(stretch: Similarity, scale: Ratio) {
  spec end = Complex { x: scale.bottom, y: 0 }
  spec new_end = Complex { x: scale.top, y: 0 }

  require scale.top > 0, scale.bottom > 0, not stretch.flips
  require stretch.takes(origin(), origin()), stretch.takes(end, new_end)

  claim every from: Complex, to: Complex {
    if stretch.takes(from, to) { scale.keeps_on_grid(from) }
  } by {
    stretch.keeps_triangle((origin(), end), (origin(), new_end), from, to)
  }
}

proof fn HoleLayout.is_unique(self, other: HoleLayout, shape: Shape, frame: Frame) {
  require @shows(shape, frame), other.shows(shape, frame)
  claim self == other

  prove every ours: Similarity, theirs: Similarity {
    if @is_seen_by(ours, shape, frame) and other.is_seen_by(theirs, shape, frame) { self == other }
  } by {
    @divides(other, ours, theirs, shape, frame)
    other.divides(self, theirs, ours, shape, frame)
    @edge_length.equals_by_value(other.edge_length)
    ours.edge_settles_it(theirs, (frame.start.value(), frame.end.value()), (origin(), @edge_end()))
    ours.holes_land_alike(theirs, shape.hole_corners(), @holes)
    theirs.holes_land_once(shape.hole_corners(), @holes, other.holes)
  }
}

proof fn HoleLayout.survives(
  self,
  motion: Similarity,
  shape: Shape,
  frame: Frame,
  target: Shape,
  goal: Frame,
) {
  require @shows(shape, frame),
    frame.lands_on(goal, motion),
    motion.takes_holes(shape.hole_corners(), target.hole_corners())
  claim @shows(target, goal)

  prove every view: Similarity {
    if @is_seen_by(view, shape, frame) { @is_seen_by(motion.undone().then(view), target, goal) }
  } by {
    motion.holes_fork(view, shape.hole_corners(), target.hole_corners(), @holes)
  }
}

proof fn HoleLayout.makes_holes_land(
  self,
  motion: Similarity,
  shape: Shape,
  frame: Frame,
  target: Shape,
  goal: Frame,
) {
  require @shows(shape, frame),
    @shows(target, goal),
    frame.lands_on(goal, motion),
    frame.start.value() != frame.end.value()
  claim motion.takes_holes(shape.hole_corners(), target.hole_corners())

  (edge, new_edge) =
    ((frame.start.value(), frame.end.value()), (goal.start.value(), goal.end.value()))
  prove every ours: Similarity, theirs: Similarity {
    if @is_seen_by(ours, shape, frame) and @is_seen_by(theirs, target, goal) {
      motion.takes_holes(shape.hole_corners(), target.hole_corners())
    }
  } by {
    theirs.point_goes_back(new_edge.0, origin())
    theirs.holes_go_back(target.hole_corners(), @holes)
    ours.points_join(theirs.undone(), edge.0, origin(), new_edge.0)
    ours.holes_join(theirs.undone(), shape.hole_corners(), @holes, target.hole_corners())
    ours.then(theirs.undone()).edge_settles_it(motion, edge, new_edge)
    ours.then(theirs.undone()).holes_land_alike(motion, shape.hole_corners(), target.hole_corners())
  }
}
