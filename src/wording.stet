// Writes motions for people to read. Every number is exact, unless it follows the word "about".
import ./motion { Motion }
import ./vector { Vector }
import ./whole { Whole }

// The steps of a motion, in the order in which they're done.
pub fn steps(motion: Motion) -> Text {
  var done = List<Text>()
  if motion.flips { done.push("flip") }
  if not motion.factor.y.is_zero() or motion.factor.x.sign() < 0 {
    done.push("turn {angle(motion.factor)}")
  }

  if not motion.keeps_size() { done.push("scale by {scale(motion)}") }
  if motion.shift != Vector(0, 0) { done.push("move by {point(motion.shift, motion.divisor)}") }
  if done.is_empty() { "already in place" } else { done.join(", ") }
}

// Such as "(x, y) -> (-y + 4, x)".
pub fn formula(motion: Motion) -> Text {
  x_axis = motion.factor.times(Vector(1, 0).flipped_if(motion.flips))
  y_axis = motion.factor.times(Vector(0, 1))
  new_x = coordinate(Linear { x: x_axis.x, y: y_axis.x, constant: motion.shift.x }, motion.divisor)
  new_y = coordinate(Linear { x: x_axis.y, y: y_axis.y, constant: motion.shift.y }, motion.divisor)
  "(x, y) -> ({new_x}, {new_y})"
}

// The coefficients of an expression such as 3x - 4y + 1.
type Linear { x: Whole, y: Whole, constant: Whole }

fn Linear.common_factor(self) -> Whole { @x.gcd(@y).gcd(@constant) }

fn Linear.without_factor(self, factor: Whole) -> Linear {
  Linear {
    x: @x.without_factor(factor),
    y: @y.without_factor(factor),
    constant: @constant.without_factor(factor),
  }
}

fn Linear.written(self) -> Text {
  var text = ""
  for (coefficient, variable) in [(@x, "x"), (@y, "y"), (@constant, "")] {
    if coefficient.is_zero() { continue }
    if coefficient.sign() < 0 {
      text.add(if text.is_empty() { "-" } else { " - " })
    } else if not text.is_empty() {
      text.add(" + ")
    }

    if coefficient.abs() != Whole(1) or variable.is_empty() { text.add("{coefficient.abs()}") }
    text.add(variable)
  }

  text
}

fn coordinate(numerator: Linear, divisor: Whole) -> Text {
  common = numerator.common_factor().gcd(divisor)
  top = numerator.without_factor(common).written()
  if divisor == common { top } else { "({top})/{divisor.without_factor(common)}" }
}

// On the grid, only multiples of 45° are a rational number of degrees.
fn angle(direction: Vector) -> Text {
  (width, height) = (direction.x.abs(), direction.y.abs())
  longer = if width.minus(height).sign() > 0 { width } else { height }
  x = direction.x.ratio(longer) else panic("a direction isn't zero")
  y = direction.y.ratio(longer) else panic("a direction isn't zero")
  degrees = y.atan2(x).to_degrees()
  is_exact = width.is_zero() or height.is_zero() or width == height
  if is_exact { "{degrees.to_fixed(0)}°" } else { "about {degrees.to_fixed(2)}°" }
}

fn scale(motion: Motion) -> Text {
  squared = motion.factor.squared_length()
  if squared.exact_root() is some(length) { return fraction(length, motion.divisor) }
  "sqrt({fraction(squared, motion.divisor.times(motion.divisor))})"
}

fn point(numerators: Vector, divisor: Whole) -> Text {
  "({fraction(numerators.x, divisor)}, {fraction(numerators.y, divisor)})"
}

fn fraction(numerator: Whole, divisor: Whole) -> Text {
  common = numerator.gcd(divisor)
  top = numerator.without_factor(common)
  if divisor == common { "{top}" } else { "{top}/{divisor.without_factor(common)}" }
}
