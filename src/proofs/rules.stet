// The algebra behind the claims about what an allowed motion keeps.
part of rules

// The motion's turn and scale take one displacement to another.
spec fn multiplies(motion: Motion, from: (Int, Int), to: (Int, Int)) -> Bool {
  (cosine, sine, divisor) =
    (motion.factor.x.value(), motion.factor.y.value(), motion.divisor.value())
  divisor > 0
    and to.0 * divisor == cosine * from.0 - sine * from.1
    and to.1 * divisor == sine * from.0 + cosine * from.1
}

proof fn length_is_kept(motion: Motion, from: (Int, Int), to: (Int, Int)) {
  require multiplies(motion, from, to), motion.keeps_size()
  claim to.0 * to.0 + to.1 * to.1 == from.0 * from.0 + from.1 * from.1
}

proof fn area_keeps_its_sign(
  motion: Motion,
  a: (Int, Int),
  b: (Int, Int),
  c: (Int, Int),
  d: (Int, Int),
) {
  require multiplies(motion, a, c), multiplies(motion, b, d)
  claim if a.0 * b.1 - a.1 * b.0 > 0 { c.0 * d.1 - c.1 * d.0 > 0 }

  (cosine, sine, divisor) =
    (motion.factor.x.value(), motion.factor.y.value(), motion.divisor.value())
  prove (c.0 * divisor) * (d.1 * divisor) - (c.1 * divisor) * (d.0 * divisor)
    == (cosine * cosine + sine * sine) * (a.0 * b.1 - a.1 * b.0)
}

spec fn Turns.direction(self, edge: Complex) -> Complex {
  opaque
  match self {
    :no => edge
    :half => squared(edge)
    :quarter => squared(squared(edge))
    :any => Complex { x: 1, y: 0 }
  }
}

spec fn Turns.has_heading(self, edge: Complex, heading: Complex) -> Bool {
  is_reduced(heading) and heading.points_like(@direction(edge))
}

pub spec fn Rules.has_stance(self, frame: Frame, stance: Stance) -> Bool {
  opaque
  not frame.way().is_zero()
    and stance.is_mirrored == (frame.is_mirrored and not @may_flip)
    and stance.squared_size.value() == (if @may_scale { 1 } else { frame.way().squared_length() })
    and @turns.has_heading(frame.way(), stance.heading.value())
}

proof fn Turns.direction_is_not_zero(self, edge: Complex) {
  require not edge.is_zero()
  claim not @direction(edge).is_zero()
}

proof fn size_tells(turn: Complex, divisor: Int, from: Complex, to: Complex) {
  require divisor > 0, not from.is_zero(), to.scaled(divisor) == turn.times(from)
  claim (from.squared_length() == to.squared_length())
    == (turn.squared_length() == divisor * divisor)

  prove to.squared_length() * (divisor * divisor) == turn.squared_length() * from.squared_length()
}

proof fn Turns.directions_multiply(self, a: Complex, b: Complex) {
  claim @direction(a.times(b)) == @direction(a).times(@direction(b))

  squares_multiply(a, b)
  squares_multiply(squared(a), squared(b))
}

proof fn squares_multiply(a: Complex, b: Complex) {
  claim squared(a.times(b)) == squared(a).times(squared(b))
}

spec fn squared(a: Complex) -> Complex {
  opaque
  a.times(a)
}

// Doubling angles hides just the turns that are allowed.
proof fn Turns.hides(self, turn: Complex) {
  require not turn.is_zero()
  claim (@direction(turn).y == 0 and @direction(turn).x > 0) == @permits(turn)
}

proof fn Turns.heading_tells(
  self,
  turn: Complex,
  divisor: Int,
  edges: (Complex, Complex),
  headings: (Complex, Complex),
) {
  require divisor > 0, not turn.is_zero(), edges.1.scaled(divisor) == turn.times(edges.0)
  require @has_heading(edges.0, headings.0), @has_heading(edges.1, headings.1)
  claim (headings.0 == headings.1) == @permits(turn)

  (from, to, scale) = (@direction(edges.0), @direction(edges.1), Complex { x: divisor, y: 0 })
  prove from.points_like(to) == @permits(turn) by {
    @directions_multiply(turn, edges.0)
    @directions_multiply(scale, edges.1)
    @hides(turn)
    complex.turn_keeps_direction(from, @direction(turn))
    complex.turn_keeps_direction(to, @direction(scale))
    complex.point_like_the_same(to, @direction(scale).times(to), from)
  }

  complex.point_like_the_same(headings.0, from, headings.1)
  complex.point_like_the_same(headings.1, to, from)
  if headings.0.points_like(headings.1) {
    ratio.direction_has_one_reduced_form(headings.0, headings.1)
  }
}
