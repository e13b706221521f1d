// Positive fractions, for claims about common factors and scale. None of this runs.
//
// Some numbers have g as their greatest common divisor exactly when the fractions that leave them
// all whole are those that leave g whole. Put that way, it doesn't depend on their order.
import ./complex { Complex }

pub spec data Ratio { top: Int, bottom: Int }

pub spec fn Ratio.takes(self, from: Int, to: Int) -> Bool {
  opaque
  @top > 0 and @bottom > 0 and from * @top == to * @bottom
}

pub spec fn Ratio.keeps_whole(self, number: Int) -> Bool {
  opaque
  @top <= 0 or @bottom <= 0 or (number * @top) % @bottom == 0
}

pub spec fn Ratio.takes_point(self, from: Complex, to: Complex) -> Bool {
  @takes(from.x, to.x) and @takes(from.y, to.y)
}

pub spec fn Ratio.keeps_on_grid(self, point: Complex) -> Bool {
  @keeps_whole(point.x) and @keeps_whole(point.y)
}

pub spec fn Ratio.inverse(self) -> Ratio { Ratio { top: @bottom, bottom: @top } }

pub spec fn Ratio.times(self, other: Ratio) -> Ratio {
  opaque
  Ratio { top: @top * other.top, bottom: @bottom * other.bottom }
}

pub spec fn one_over(number: Int) -> Ratio { Ratio { top: 1, bottom: number } }

// Its x and y have no common factor.
pub spec fn is_reduced(point: Complex) -> Bool {
  every scale: Ratio {
    if scale.keeps_on_grid(point) { scale.keeps_whole(1) }
  }
}

pub spec fn greatest_divisor(a: Int, b: Int) -> Int {
  require a >= 0, b >= 0
  decreases b
  claim result >= 0 and (result == 0) == (a == 0 and b == 0)

  if b == 0 { a } else { greatest_divisor(b, a % b) }
}

proof fn Ratio.keeps_sum(self, a: Int, b: Int, times: Int) {
  require @keeps_whole(a), @keeps_whole(b)
  claim @keeps_whole(a + times * b)
}

pub proof fn Ratio.ignores_sign(self, number: Int) {
  claim @keeps_whole(0) and @keeps_whole(-number) == @keeps_whole(number)
}

pub proof fn Ratio.keeps_greatest_divisor(self, a: Int, b: Int) {
  require a >= 0, b >= 0
  decreases b
  claim @keeps_whole(greatest_divisor(a, b)) == (@keeps_whole(a) and @keeps_whole(b))

  @ignores_sign(0)
  if b > 0 {
    @keeps_greatest_divisor(b, a % b)
    if @keeps_whole(a) and @keeps_whole(b) { @keeps_sum(a, b, -(a / b)) }
    if @keeps_whole(a % b) and @keeps_whole(b) { @keeps_sum(a % b, b, a / b) }
  }
}

pub proof fn ints_have_greatest_divisor(a: Int, b: Int) {
  require 0 <= a <= Int.max_value(), 0 <= b <= Int.max_value()
  claim a.gcd(b) == greatest_divisor(a, b)

  if a > 0 or b > 0 { one_over(a.gcd(b)).keeps_greatest_divisor(a, b) }
}

pub spec fn combination(a: Int, b: Int, weights: (Int, Int)) -> Int {
  sum = a * weights.0 + b * weights.1
  max(sum, -sum)
}

// Two numbers can be had back from these two combinations of them.
pub spec fn can_be_undone(upper: (Int, Int), lower: (Int, Int)) -> Bool {
  determinant = upper.0 * lower.1 - upper.1 * lower.0
  determinant == 1 or determinant == -1
}

proof fn Ratio.keeps_combination(self, a: Int, b: Int, weights: (Int, Int)) {
  require @keeps_whole(a), @keeps_whole(b)
  claim @keeps_whole(a * weights.0 + b * weights.1)
}

pub proof fn combining_keeps_divisors(a: Int, b: Int, upper: (Int, Int), lower: (Int, Int)) {
  require a >= 0, b >= 0, can_be_undone(upper, lower)

  spec before = greatest_divisor(a, b)
  spec after = greatest_divisor(combination(a, b, upper), combination(a, b, lower))
  claim after == before

  (c, d) = (a * upper.0 + b * upper.1, a * lower.0 + b * lower.1)
  prove every scale: Ratio { scale.keeps_whole(after) == scale.keeps_whole(before) } by {
    scale.keeps_greatest_divisor(a, b)
    scale.ignores_sign(a)
    scale.ignores_sign(b)
    scale.ignores_sign(c)
    scale.ignores_sign(d)
    if scale.keeps_whole(before) {
      scale.keeps_combination(a, b, upper)
      scale.keeps_combination(a, b, lower)
    }

    if scale.keeps_whole(after) {
      scale.keeps_combination(c, d, (lower.1, -upper.1))
      scale.keeps_combination(c, d, (-lower.0, upper.0))
    }
  }

  same_fractions_same_number(after, before)
}

proof fn same_fractions_same_number(a: Int, b: Int) {
  require a >= 0, b >= 0, every scale: Ratio { scale.keeps_whole(a) == scale.keeps_whole(b) }
  claim a == b

  if a != b {
    telling = Ratio { top: 1, bottom: if min(a, b) == 0 { max(a, b) + 1 } else { max(a, b) } }
    prove telling.keeps_whole(a) != telling.keeps_whole(b)
  }
}

pub proof fn Ratio.joins(self, next: Ratio, a: Int, b: Int, c: Int) {
  require @takes(a, b), next.takes(b, c)
  claim @times(next).takes(a, c)
}

pub proof fn Ratio.goes_back(self, from: Int, to: Int) {
  require @takes(from, to)
  claim @inverse().takes(to, from) and @keeps_whole(from) and @inverse().keeps_whole(to)
  claim (from > 0) == (to > 0)
}

// Only 1 is whole and has a whole inverse.
pub proof fn Ratio.is_one(self, from: Int, to: Int) {
  require @takes(from, to), @keeps_whole(1), @inverse().keeps_whole(1)
  claim from == to
}

pub proof fn Ratio.keeps_quotient(self, number: Int, common: Int, quotient: Int) {
  require one_over(common).takes(number, quotient)
  claim one_over(common).times(self).keeps_whole(number) == @keeps_whole(quotient)
}

pub proof fn direction_has_one_reduced_form(a: Complex, b: Complex) {
  require is_reduced(a), is_reduced(b), a.points_like(b)
  claim a == b

  scale = Ratio { top: a.turn_to(b).x, bottom: a.squared_length() }
  scale.is_one(a.x, b.x)
}

// Two scalings of one number differ by the quotient of their fractions.
pub proof fn Ratio.differs_from(self, other: Ratio, number: Int, ours: Int, theirs: Int) {
  require @takes(number, ours), other.takes(number, theirs)

  spec scale = @inverse().times(other)
  claim scale.keeps_whole(ours) and scale.inverse().keeps_whole(theirs)
  claim if scale.keeps_whole(1) and scale.inverse().keeps_whole(1) { ours == theirs }

  scale.goes_back(ours, theirs)
}
