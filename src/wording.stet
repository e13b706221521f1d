// Writes motions for people to read. Every number is exact, unless it follows the word "about".
import ./motion { Motion }
import ./ratio
import ./vector { Vector }
import ./whole { Whole }

// The steps of a motion, in the order in which they're done.
pub fn steps(motion: Motion) -> Text {
  var done = List<Text>()
  if motion.flips { done.push("flip") }
  if not motion.factor.y.is_zero() or motion.factor.x.sign() < 0 {
    done.push("turn {angle(motion.factor)}")
  }

  if not motion.keeps_size() { done.push("scale by {scale(motion)}") }
  if motion.shift != Vector(0, 0) { done.push("move by {point(motion.shift, motion.divisor)}") }
  if done.is_empty() { "already in place" } else { done.join(", ") }
}

// Such as "(x, y) -> (-y + 4, x)".
pub fn formula(motion: Motion) -> Text {
  (new_x, new_y) = numerators(motion)
  "(x, y) -> ({coordinate(new_x, motion.divisor)}, {coordinate(new_y, motion.divisor)})"
}

// Sums up all of a piece's symmetries, such as "half turn, 2 mirror lines".
pub fn symmetry_summary(symmetries: [Motion]) -> Text {
  var kinds = List<Text>()
  match symmetries.count(motion => not motion.flips) {
    1 => {}
    2 => kinds.push("half turn")
    4 => kinds.push("quarter turns")
    else => panic("only half and quarter turns can take a shape on the grid to itself")
  }

  mirrors = symmetries.count(motion => motion.flips)
  if mirrors > 0 { kinds.push(mirrors.with_noun("mirror line", "mirror lines")) }
  if kinds.is_empty() { "none" } else { kinds.join(", ") }
}

// Names a symmetry by what it leaves in place. It mustn't be the one that does nothing.
pub fn symmetry(motion: Motion) -> Text {
  if motion.flips { return "mirror in the line {mirror_line(motion)}" }
  "turn {angle(motion.factor)} around {center(motion)}"
}

// Writes 62 as "0.62". The number isn't negative.
pub fn hundredths(number: Whole) -> Text {
  digits = "{number}".pad_start(3, '0')
  "{digits.first_bytes(digits.size - 2)}.{digits.last_bytes(2)}"
}

// Solves (factor * p + shift) / divisor = p.
fn center(turn: Motion) -> Text {
  gap = Vector { x: turn.divisor, y: Whole(0) }.minus(turn.factor)
  divisor = gap.squared_length()
  if divisor.is_zero() { panic("only the first symmetry does nothing") }
  point(gap.turn_to(turn.shift), divisor)
}

// The line's points keep their x. If the line is level, so does every point, and y has to tell.
fn mirror_line(mirror: Motion) -> Text {
  (new_x, new_y) = numerators(mirror)
  keeps_x = Linear { ..new_x, x: new_x.x.minus(mirror.divisor) }
  keeps_y = Linear { ..new_y, y: new_y.y.minus(mirror.divisor) }
  line = if keeps_x.x.is_zero() { keeps_y } else { keeps_x }

  // A mirror reverses the direction across its line, so the first coefficient is negative.
  common = line.x.gcd(line.y)
  if common.is_zero() { panic("a mirror moves some point") }
  left = Linear { x: line.x.negated(), y: line.y.negated(), constant: Whole(0) }
  "{left.without_factor(common).written()} = {fraction(line.constant, common)}"
}

// The coefficients of an expression such as 3x - 4y + 1.
type Linear { x: Whole, y: Whole, constant: Whole }

// A point's new x and its new y, before they're divided by the motion's divisor.
fn numerators(motion: Motion) -> (Linear, Linear) {
  x_axis = motion.factor.times(Vector(1, 0).flipped_if(motion.flips))
  y_axis = motion.factor.times(Vector(0, 1))
  (
    Linear { x: x_axis.x, y: y_axis.x, constant: motion.shift.x },
    Linear { x: x_axis.y, y: y_axis.y, constant: motion.shift.y },
  )
}

fn Linear.without_factor(self, factor: Whole) -> Linear {
  proved require factor.value() > 0
  proved require every term in [@x, @y, @constant] {
    ratio.one_over(factor.value()).keeps_whole(term.value())
  }

  Linear {
    x: @x.without_factor(factor),
    y: @y.without_factor(factor),
    constant: @constant.without_factor(factor),
  }
}

fn Linear.written(self) -> Text {
  var text = ""
  for (coefficient, variable) in [(@x, "x"), (@y, "y"), (@constant, "")] {
    if coefficient.is_zero() { continue }
    if coefficient.sign() < 0 {
      text.add(if text.is_empty() { "-" } else { " - " })
    } else if not text.is_empty() {
      text.add(" + ")
    }

    if coefficient.abs() != Whole(1) or variable.is_empty() { text.add("{coefficient.abs()}") }
    text.add(variable)
  }

  text
}

fn coordinate(numerator: Linear, divisor: Whole) -> Text {
  proved require divisor.value() > 0

  common = numerator.x.gcd(numerator.y).gcd(numerator.constant).gcd(divisor)
  top = numerator.without_factor(common).written()
  if divisor == common { top } else { "({top})/{divisor.without_factor(common)}" }
}

// On the grid, only multiples of 45° are a rational number of degrees.
fn angle(direction: Vector) -> Text {
  (width, height) = (direction.x.abs(), direction.y.abs())
  longer = if width.minus(height).sign() > 0 { width } else { height }
  x = direction.x.ratio(longer) else panic("a direction isn't zero")
  y = direction.y.ratio(longer) else panic("a direction isn't zero")
  degrees = y.atan2(x).to_degrees()
  is_exact = width.is_zero() or height.is_zero() or width == height
  if is_exact { "{degrees.to_fixed(0)}°" } else { "about {degrees.to_fixed(2)}°" }
}

fn scale(motion: Motion) -> Text {
  squared = motion.factor.squared_length()
  if squared.exact_root() is some(length) { return fraction(length, motion.divisor) }
  "sqrt({fraction(squared, motion.divisor.times(motion.divisor))})"
}

fn point(scaled: Vector, divisor: Whole) -> Text {
  proved require divisor.value() > 0

  "({fraction(scaled.x, divisor)}, {fraction(scaled.y, divisor)})"
}

fn fraction(numerator: Whole, divisor: Whole) -> Text {
  proved require divisor.value() > 0

  common = numerator.gcd(divisor)
  top = numerator.without_factor(common)
  if divisor == common { "{top}" } else { "{top}/{divisor.without_factor(common)}" }
}
