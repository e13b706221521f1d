// Similarities can be joined and undone, and two points settle one. Each fact is proved for points,
// and then carried over to rings and to holes.
part of similarity

pub spec fn Similarity.then(self, next: Similarity) -> Similarity {
  opaque

  claim result.flips == (@flips != next.flips)

  Similarity {
    flips: @flips != next.flips,
    factor: next.factor.times(@factor.conjugate_if(next.flips)),
    shift: next.factor.times(@shift.flipped_if(next.flips)).plus(next.shift.scaled(@divisor)),
    divisor: @divisor * next.divisor,
  }
}

pub spec fn Similarity.undone(self) -> Similarity {
  opaque

  claim result.flips == @flips

  back = @factor.conjugate_if(not @flips)
  Similarity {
    flips: @flips,
    factor: back.scaled(@divisor),
    shift: back.times(@shift.flipped_if(@flips)).scaled(-1),
    divisor: @factor.squared_length(),
  }
}

spec fn Similarity.numerator(self, point: Complex) -> Complex {
  @factor.times(point.flipped_if(@flips)).plus(@shift)
}

pub proof fn Similarity.points_join(self, next: Similarity, a: Complex, b: Complex, c: Complex) {
  require @takes(a, b), next.takes(b, c)
  claim @then(next).takes(a, c)

  prove @then(next).divisor > 0 and not @then(next).factor.is_zero()
  prove @then(next).numerator(a)
    == next.factor.times(@numerator(a).flipped_if(next.flips)).plus(next.shift.scaled(@divisor))
  prove @numerator(a) == b.scaled(@divisor) and next.numerator(b) == c.scaled(next.divisor)
}

pub proof fn Similarity.point_goes_back(self, from: Complex, to: Complex) {
  require @takes(from, to)
  claim @undone().takes(to, from)

  back = @factor.conjugate_if(not @flips)
  prove @undone().divisor > 0 and not @undone().factor.is_zero()
  prove @undone().numerator(to) == back.times(to.scaled(@divisor).minus(@shift).flipped_if(@flips))
}

pub proof fn Similarity.point_comes_back(self, from: Complex, to: Complex) {
  require @undone().takes(to, from), @divisor > 0
  claim @takes(from, to)

  back = @factor.conjugate_if(not @flips)
  (found, wanted) = (to.scaled(@divisor).minus(@shift), @factor.times(from.flipped_if(@flips)))
  prove @undone().numerator(to) == back.times(found.flipped_if(@flips))
  prove back.times(wanted.flipped_if(@flips)) == from.scaled(@factor.squared_length())
  complex.factor_cancels(found.flipped_if(@flips), wanted.flipped_if(@flips), back)
}

// What a similarity does to the way from one point to another.
pub proof fn Similarity.moves_edge(self, a: Complex, b: Complex, new_a: Complex, new_b: Complex) {
  require @takes(a, new_a), @takes(b, new_b)
  claim @divisor > 0 and not @factor.is_zero()
  claim new_b.minus(new_a).scaled(@divisor) == @factor.times(b.minus(a).flipped_if(@flips))
  claim (a == b) == (new_a == new_b)
}

// Once an edge has landed, a point lands where it makes the same triangle with that edge.
pub proof fn Similarity.keeps_triangle(
  self,
  edge: (Complex, Complex),
  new_edge: (Complex, Complex),
  from: Complex,
  to: Complex,
) {
  require @takes(edge.0, new_edge.0), @takes(edge.1, new_edge.1), edge.0 != edge.1
  claim @takes(from, to)
    == (to.minus(new_edge.0).times(edge.1.minus(edge.0).flipped_if(@flips))
      == from.minus(edge.0).flipped_if(@flips).times(new_edge.1.minus(new_edge.0)))

  (side, new_side) = (from.minus(edge.0).flipped_if(@flips), to.minus(new_edge.0))
  complex.same_quotient(
    @factor,
    @divisor,
    (edge.1.minus(edge.0).flipped_if(@flips), new_edge.1.minus(new_edge.0)),
    (side, new_side),
  )
}

pub proof fn Similarity.edge_settles_it(
  self,
  other: Similarity,
  edge: (Complex, Complex),
  new_edge: (Complex, Complex),
) {
  require @takes(edge.0, new_edge.0), @takes(edge.1, new_edge.1), edge.0 != edge.1
  require other.takes(edge.0, new_edge.0), other.takes(edge.1, new_edge.1), other.flips == @flips
  claim @moves_like(other)

  prove every from: Complex, to: Complex { @takes(from, to) == other.takes(from, to) } by {
    @keeps_triangle(edge, new_edge, from, to)
    other.keeps_triangle(edge, new_edge, from, to)
  }
}

proof fn Similarity.walks_alike(self, from: [Vector], to: [Vector], route: Route) {
  require @takes_in_order(from, to)
  claim @takes_in_order(walked(from, route), walked(to, route))
}

// However a ring is walked, the one that it lands on can be walked in step with it.
pub proof fn Similarity.walk_lands(self, from: [Vector], to: [Vector], route: Route) {
  require @takes_ring(from, to)
  claim any other: Route { @takes_in_order(walked(from, route), walked(to, other)) }

  prove every landing: Route {
    if @takes_in_order(walked(from, landing), to) {
      any other: Route { @takes_in_order(walked(from, route), walked(to, other)) }
    }
  } by {
    back = landing.undone(from.size)
    cycle.route_is_undone(from, landing)
    cycle.routes_join(walked(from, landing), back, route)
    @walks_alike(walked(from, landing), to, back.then(route, from.size))
  }
}

pub proof fn Similarity.walks_make_ring_land(
  self,
  from: [Vector],
  route: Route,
  to: [Vector],
  other: Route,
) {
  require @takes_in_order(walked(from, route), walked(to, other))
  claim @takes_ring(from, to)

  back = other.undone(to.size)
  cycle.route_is_undone(to, other)
  cycle.routes_join(from, route, back)
}

pub proof fn Similarity.rings_join(self, next: Similarity, a: [Vector], b: [Vector], c: [Vector]) {
  require @takes_ring(a, b), next.takes_ring(b, c)
  claim @then(next).takes_ring(a, c)

  prove every first: Route, second: Route {
    if @takes_in_order(walked(a, first), b) and next.takes_in_order(walked(b, second), c) {
      @then(next).takes_ring(a, c)
    }
  } by {
    cycle.routes_join(a, first, second)
    walk = walked(a, first.then(second, a.size))
    prove every at in 0..c.size { @then(next).takes(walk[at].value(), c[at].value()) } by {
      @points_join(next, walk[at].value(), walked(b, second)[at].value(), c[at].value())
    }
  }
}

pub proof fn Similarity.ring_goes_back(self, from: [Vector], to: [Vector]) {
  require @takes_ring(from, to)
  claim @undone().takes_ring(to, from)

  prove every route: Route {
    if @takes_in_order(walked(from, route), to) { @undone().takes_ring(to, from) }
  } by {
    (walk, stay) = (walked(from, route), Route { start: 0, is_backward: false })
    prove every at in 0..to.size {
      @undone().takes(walked(to, stay)[at].value(), walk[at].value())
    } by {
      @point_goes_back(walk[at].value(), to[at].value())
    }

    @undone().walks_make_ring_land(to, stay, from, route)
  }
}

pub proof fn Similarity.ring_lands_once(self, from: [Vector], to: [Vector], other: [Vector]) {
  require @takes_ring(from, to), @takes_ring(from, other), is_standard(to), is_standard(other)
  claim to == other

  prove every route: Route {
    if @takes_in_order(walked(from, route), to) { is_walk_of(to, other) }
  } by {
    walk = walked(from, route)
    @walk_lands(from, other, route)
    prove every second: Route {
      if @takes_in_order(walk, walked(other, second)) { to == walked(other, second) }
    } by {
      prove every at in 0..to.size { to[at] == walked(other, second)[at] } by {
        @moves_edge(
          walk[at].value(),
          walk[at].value(),
          to[at].value(),
          walked(other, second)[at].value(),
        )
        to[at].equals_by_value(walked(other, second)[at])
      }
    }
  }

  shape.standard_order_is_unique(to, other)
}

pub proof fn Similarity.holes_land_in_this_order(
  self,
  from: [List<Vector>],
  order: [List<Vector>],
  to: [List<Vector>],
) {
  require @takes_each(from, order), is_permutation(order, to)
  claim @takes_holes(from, to)
}

// Shuffles the items' partners as the items were shuffled.
spec fn shuffled_alike<T: Exact>(items: [T], shuffled: [T], partners: [T]) -> [T] {
  opaque

  require is_permutation(shuffled, items), partners.size == items.size
  decreases items.size
  claim result.size == shuffled.size and is_permutation(result, partners)
  claim every at in 0..result.size {
    any was in 0..items.size {
      identical(items[was], shuffled[at]) and identical(partners[was], result[at])
    }
  }

  if shuffled.is_empty() { return [] }
  was = items.find_where(item => identical(item, shuffled[0])) else 0
  [partners[was]] + shuffled_alike(items.without(was), shuffled[1..], partners.without(was))
}

pub proof fn Similarity.holes_join(
  self,
  next: Similarity,
  a: [List<Vector>],
  b: [List<Vector>],
  c: [List<Vector>],
) {
  require @takes_holes(a, b), next.takes_holes(b, c)
  claim @then(next).takes_holes(a, c)

  prove every first: Order<List<Vector>>, second: Order<List<Vector>> {
    if @pairs_holes(a, b, first) and next.pairs_holes(b, c, second) {
      @then(next).takes_holes(a, c)
    }
  } by {
    order = shuffled_alike(b, first.items, second.items)
    prove every at in 0..a.size { @then(next).takes_ring(a[at], order[at]) } by {
      @rings_join(next, a[at], first.items[at], order[at])
    }

    @then(next).holes_land_in_this_order(a, order, c)
  }
}

pub proof fn Similarity.holes_go_back(self, from: [List<Vector>], to: [List<Vector>]) {
  require @takes_holes(from, to)
  claim @undone().takes_holes(to, from)

  prove every landed: Order<List<Vector>> {
    if @pairs_holes(from, to, landed) { @undone().takes_holes(to, from) }
  } by {
    order = shuffled_alike(landed.items, to, from)
    prove every at in 0..to.size { @undone().takes_ring(to[at], order[at]) } by {
      @ring_goes_back(order[at], to[at])
    }

    @undone().holes_land_in_this_order(to, order, from)
  }
}

pub proof fn Similarity.holes_land_once(
  self,
  from: [List<Vector>],
  to: [List<Vector>],
  other: [List<Vector>],
) {
  require @takes_holes(from, to), is_in_order(to), every hole in to { is_standard(hole) }
  require @takes_holes(from, other), is_in_order(other), every hole in other { is_standard(hole) }
  claim to == other

  prove every first: Order<List<Vector>>, second: Order<List<Vector>> {
    if @pairs_holes(from, to, first) and @pairs_holes(from, other, second) {
      is_permutation(to, other)
    }
  } by {
    prove every at in 0..from.size { first.items[at] == second.items[at] } by {
      @ring_lands_once(from[at], first.items[at], second.items[at])
    }
  }

  shape.sorted_order_is_unique(to, other)
}

pub proof fn Similarity.holes_land_alike(
  self,
  other: Similarity,
  from: [List<Vector>],
  to: [List<Vector>],
) {
  require @moves_like(other), @takes_holes(from, to)
  claim other.takes_holes(from, to)

  prove every order: Order<List<Vector>> {
    if @pairs_holes(from, to, order) { other.pairs_holes(from, to, order) }
  } by {
    prove every at in 0..from.size { other.takes_ring(from[at], order.items[at]) }
  }
}

pub proof fn Similarity.every_corner_lands(self, from: [Vector], to: [Vector]) {
  require @takes_ring(from, to)
  claim every corner in from {
    any landed in to { @takes(corner.value(), landed.value()) }
  }

  stay = Route { start: 0, is_backward: false }
  @walk_lands(from, to, stay)
}

pub proof fn Similarity.every_hole_lands(self, from: [List<Vector>], to: [List<Vector>]) {
  require @takes_holes(from, to)
  claim every hole in from {
    any landed in to { @takes_ring(hole, landed) }
  }
}

pub proof fn Similarity.common_factor_cancels(self, reduced: Similarity, common: Int) {
  require common > 0, @flips == reduced.flips, @divisor == reduced.divisor * common
  require @factor == reduced.factor.scaled(common), @shift == reduced.shift.scaled(common)
  claim every from: Complex, to: Complex {
    if @takes(from, to) { reduced.takes(from, to) }
  } by {
    complex.factor_cancels(reduced.numerator(from), to.scaled(reduced.divisor), Complex {
      x: common,
      y: 0,
    })
  }
}

pub proof fn Similarity.edge_lands(self, a: Complex, b: Complex, new_a: Complex, new_b: Complex) {
  require @divisor > 0, not @factor.is_zero(), @numerator(a) == new_a.scaled(@divisor)
  require @factor.times(b.minus(a).flipped_if(@flips)) == new_b.minus(new_a).scaled(@divisor)
  claim @takes(a, new_a) and @takes(b, new_b)
}

pub proof fn Similarity.lands_on_any_walk(self, from: [Vector], to: [Vector], walk: [Vector]) {
  require @takes_in_order(from, to), is_walk_of(walk, to)
  claim @takes_ring(from, walk)
}

// If two similarities start from the same thing, going back by one and on by the other links their
// results.
pub proof fn Similarity.points_fork(
  self,
  other: Similarity,
  from: Complex,
  ours: Complex,
  theirs: Complex,
) {
  require @takes(from, ours), other.takes(from, theirs)
  claim @undone().then(other).takes(ours, theirs)

  @undone().points_join(other, ours, from, theirs)
}

pub proof fn Similarity.holes_fork(
  self,
  other: Similarity,
  from: [List<Vector>],
  ours: [List<Vector>],
  theirs: [List<Vector>],
) {
  require @takes_holes(from, ours), other.takes_holes(from, theirs)
  claim @undone().then(other).takes_holes(ours, theirs)

  @holes_go_back(from, ours)
  @undone().holes_join(other, ours, from, theirs)
}

pub proof fn Similarity.shape_goes_back(self, from: Shape, to: Shape) {
  require @takes_shape(from, to)
  claim @undone().takes_shape(to, from)

  @ring_goes_back(from.outline.corners, to.outline.corners)
  @holes_go_back(from.hole_corners(), to.hole_corners())
}
