// The algebra behind the claims about what an allowed motion keeps.
part of rules

// The motion's turn and scale take one displacement to another.
spec fn multiplies(motion: Motion, from: (Int, Int), to: (Int, Int)) -> Bool {
  (cosine, sine, divisor) =
    (motion.factor.x.value(), motion.factor.y.value(), motion.divisor.value())
  divisor > 0
    and to.0 * divisor == cosine * from.0 - sine * from.1
    and to.1 * divisor == sine * from.0 + cosine * from.1
}

proof fn length_is_kept(motion: Motion, from: (Int, Int), to: (Int, Int)) {
  require multiplies(motion, from, to), motion.keeps_size()
  claim to.0 * to.0 + to.1 * to.1 == from.0 * from.0 + from.1 * from.1

  (cosine, sine, divisor) =
    (motion.factor.x.value(), motion.factor.y.value(), motion.divisor.value())
  prove (to.0 * divisor) * (to.0 * divisor) + (to.1 * divisor) * (to.1 * divisor)
    == (cosine * cosine + sine * sine) * (from.0 * from.0 + from.1 * from.1)
  prove (divisor * divisor) * (to.0 * to.0 + to.1 * to.1)
    == (divisor * divisor) * (from.0 * from.0 + from.1 * from.1)
}

proof fn area_keeps_its_sign(
  motion: Motion,
  a: (Int, Int),
  b: (Int, Int),
  c: (Int, Int),
  d: (Int, Int),
) {
  require multiplies(motion, a, c), multiplies(motion, b, d)
  claim if a.0 * b.1 - a.1 * b.0 > 0 { c.0 * d.1 - c.1 * d.0 > 0 }

  (cosine, sine, divisor) =
    (motion.factor.x.value(), motion.factor.y.value(), motion.divisor.value())
  prove (c.0 * divisor) * (d.1 * divisor) - (c.1 * divisor) * (d.0 * divisor)
    == (cosine * cosine + sine * sine) * (a.0 * b.1 - a.1 * b.0)
  prove cosine * cosine + sine * sine > 0 and divisor * divisor > 0
}
