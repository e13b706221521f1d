// Whole numbers of any size. Signatures multiply coordinates together, so no fixed width would do.
//
// Unlike big.Integer, a Whole allocates nothing while it fits in an Int, and it has a `<`, so that
// whatever is built from it can be sorted.
import big { Integer, Nat }
import ./euclid
import ./proved { impossible }
import ./ratio { Ratio, greatest_divisor, ints_have_greatest_divisor, one_over }

// A number that fits in an Int is `small`, and has no limbs. Any other keeps its sign in `small`
// and its magnitude in `limbs`. So each number has one form, and `==` compares values.
pub type Whole { small: Int, limbs: List<u64> }
  claim @limbs.is_empty() or (@limbs[@limbs.size - 1] != 0 and (@small == 1 or @small == -1))
  claim @limbs.is_empty() or not Int.min_value() <= @value() <= Int.max_value()

// This is a fixed order for choosing canonical forms. It's only numeric among small numbers.
Whole is Ordered

pub Whole is Shown {
  fn text(self) -> Text {
    if @limbs.is_empty() { "{@small}" } else { @widened().decimal() }
  }
}

pub spec fn Whole.value(self) -> Int {
  if @limbs.is_empty() or @limbs[@limbs.size - 1] == 0 { return @small }
  magnitude = Nat { limbs: @limbs }.value()
  if @small < 0 { -magnitude } else { magnitude }
}

pub proof fn Whole.equals_by_value(self, other: Whole) {
  claim (self == other) == (@value() == other.value())

  Nat { limbs: @limbs }.equals_by_value(Nat { limbs: other.limbs })
}

pub fn Whole.new(number: Int) -> Whole {
  claim result.value() == number

  Whole { small: number, limbs: [] }
}

// Reads an optional sign and then any number of digits.
pub fn Whole.parse(text: Str) -> Whole? {
  if text.to_int() is some(number) { return Whole(number) }
  narrowed(try Integer.parse_decimal(text, max_digits: text.size))
}

fn narrowed(number: Integer) -> Whole {
  claim result.value() == number.value()

  if number.to_int() is some(small) { return Whole(small) }
  Whole { small: if number.negative { -1 } else { 1 }, limbs: number.magnitude.limbs }
}

fn Whole.widened(self) -> Integer {
  claim result.value() == @value()

  if @limbs.is_empty() { return Integer.from_int(@small) }
  Integer { negative: @small < 0, magnitude: Nat { limbs: copy @limbs } }
}

pub fn Whole.sign(self) -> Int {
  claim result == if @value() < 0 { -1 } else if @value() == 0 { 0 } else { 1 }

  @small.sign()
}

pub fn Whole.is_zero(self) -> Bool {
  claim result == (@value() == 0)

  @sign() == 0
}

// Unlike `<`, this compares the numbers' values.
pub fn Whole.is_less(self, other: Whole) -> Bool {
  claim result == (@value() < other.value())

  if are_small(self, other) {
    @small < other.small
  } else {
    @widened().compare(other.widened()) < 0
  }
}

pub fn Whole.plus(self, other: Whole) -> Whole {
  claim result.value() == @value() + other.value()

  if are_small(self, other) and @small.checked_add(other.small) is some(sum) { return Whole(sum) }
  narrowed(@widened().add(other.widened()))
}

pub fn Whole.minus(self, other: Whole) -> Whole {
  claim result.value() == @value() - other.value()

  if are_small(self, other) and @small.checked_sub(other.small) is some(gap) { return Whole(gap) }
  narrowed(@widened().sub(other.widened()))
}

pub fn Whole.times(self, other: Whole) -> Whole {
  claim result.value() == @value() * other.value()

  if are_small(self, other) and @small.checked_mul(other.small) is some(product) {
    return Whole(product)
  }

  narrowed(@widened().mul(other.widened()))
}

pub fn Whole.negated(self) -> Whole {
  claim result.value() == -@value()

  Whole(0).minus(self)
}

pub fn Whole.abs(self) -> Whole {
  claim result.value() == max(@value(), -@value())

  if @sign() < 0 { @negated() } else { self }
}

// Returns none unless the divisor is positive and leaves no remainder.
pub fn Whole.divided_exactly(self, divisor: Whole) -> Whole? {
  claim if result is some(quotient) {
    divisor.value() > 0 and quotient.value() * divisor.value() == @value()
  }

  claim if divisor.value() > 0 and @value() % divisor.value() == 0 { result is not none }

  if divisor.sign() <= 0 { return none }
  if are_small(self, divisor) {
    return if @small % divisor.small == 0 { Whole(@small / divisor.small) } else { none }
  }

  division = try @widened().div_rem_truncated(divisor.widened())
  if division.remainder.is_zero() { narrowed(division.quotient) } else { none }
}

// Divides by a positive number that's known to be a factor, such as a greatest common divisor.
pub fn Whole.without_factor(self, factor: Whole) -> Whole {
  proved require factor.value() > 0 and one_over(factor.value()).keeps_whole(@value())
  claim factor.value() > 0 and result.value() * factor.value() == @value()

  @divided_exactly(factor) else impossible()
}

pub fn Whole.gcd(self, other: Whole) -> Whole {
  spec a = max(@value(), -@value())
  spec b = max(other.value(), -other.value())
  claim result.value() >= 0 and (result.value() == 0) == (@value() == 0 and other.value() == 0)
  claim every scale: Ratio {
    scale.keeps_whole(result.value())
      == (scale.keeps_whole(@value()) and scale.keeps_whole(other.value()))
  } by {
    scale.keeps_greatest_divisor(a, b)
  }

  claim one_over(result.value()).keeps_whole(@value())
      and one_over(result.value()).keeps_whole(other.value()) by {
    prove one_over(result.value()).keeps_whole(result.value())
  }

  if are_small(self, other) and min(@small, other.small) > Int.min_value() {
    proof ints_have_greatest_divisor(a, b)
    return Whole(@small.abs().gcd(other.small.abs()))
  }

  narrowed(euclid.gcd(@widened().magnitude, other.widened().magnitude).to_integer())
}

// Returns none unless the number is a perfect square.
pub fn Whole.exact_root(self) -> Whole? {
  root = narrowed(@widened().magnitude.sqrt().to_integer())
  if root.times(root) == self { root } else { none }
}

// The square, with the number's sign. Unlike plain squaring, it keeps numbers in their order.
pub spec fn signed_square_of(number: Int) -> Int {
  if number < 0 { -number * number } else { number * number }
}

pub proof fn signed_squares_keep_order(a: Int, b: Int, scale: Int) {
  require scale > 0
  claim (a <= b) == (signed_square_of(a) * scale <= signed_square_of(b) * scale)
}

pub fn Whole.signed_square(self) -> Whole {
  claim result.value() == signed_square_of(@value())

  square = @times(self)
  if @sign() < 0 { square.negated() } else { square }
}

// It's the greatest number whose signed square is at most `top` divided by `divisor`.
pub spec fn is_signed_root(root: Int, top: Int, divisor: Int) -> Bool {
  opaque
  divisor > 0 and signed_square_of(root) * divisor <= top < signed_square_of(root + 1) * divisor
}

pub proof fn signed_root_tells(number: Int, root: Int, top: Int, divisor: Int) {
  require is_signed_root(root, top, divisor)
  claim (number <= root) == (signed_square_of(number) * divisor <= top)

  // Either the number is at most the root.
  signed_squares_keep_order(number, root, divisor)

  // Or it's at least the one after it.
  signed_squares_keep_order(root + 1, number, divisor)
}

pub fn Whole.signed_root_over(self, divisor: Whole) -> Whole {
  proved require divisor.value() > 0
  claim is_signed_root(result.value(), @value(), divisor.value())

  division = @widened().div_rem_floor(divisor.widened()) else impossible()
  narrowed(division.quotient).signed_root()
}

// The library's square root isn't proved, so its answer is checked.
fn Whole.signed_root(self) -> Whole {
  claim signed_square_of(result.value()) <= @value() < signed_square_of(result.value() + 1)

  size = narrowed(@widened().magnitude.sqrt().to_integer())
  var root = if @sign() < 0 { size.negated() } else { size }
  if @is_less(root.signed_square()) { root = root.minus(Whole(1)) }
  if @is_less(root.signed_square()) or not @is_less(root.plus(Whole(1)).signed_square()) {
    panic("a square root is rounded down")
  }

  root
}

// The greatest power of 2^256 that's no more than this number's size, or 1 if it's zero.
pub fn Whole.coarse_size(self) -> Whole {
  narrowed(Integer.from_int(1).shl(max(@limbs.size - 1, 0) / 4 * 256))
}

// The nearest float to this number divided by `divisor`, or none if there's no finite one.
pub fn Whole.ratio(self, divisor: Whole) -> F64? {
  if @fits_a_float() and divisor.fits_a_float() and not divisor.is_zero() {
    return F64(@small) / F64(divisor.small)
  }

  @widened().divide_to_float(divisor.widened())
}

// A float holds every whole number up to 2^53 exactly.
fn Whole.fits_a_float(self) -> Bool { @limbs.is_empty() and -(1 << 53) <= @small <= 1 << 53 }

fn are_small(a: Whole, b: Whole) -> Bool { a.limbs.is_empty() and b.limbs.is_empty() }
