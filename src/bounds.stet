// A simple region around a path, for telling quickly that a point is clear of it.
import ./vector { Vector }
import ./whole { Whole }

// An upright box, cut down to a band that runs along `slant`. Any slant would be correct, but
// without a good one, long slanting teeth would all be in each other's boxes.
pub type Bounds { xs: Span, ys: Span, slant: Vector, band: Span }

pub fn Bounds.around(path: [Vector]) -> Bounds {
  require path.size > 0

  slant = longest_edge(path)
  Bounds {
    xs: Span.around(path.map(point => point.x)),
    ys: Span.around(path.map(point => point.y)),
    slant,
    band: Span.around(path.map(point => slant.cross(point))),
  }
}

pub fn Bounds.has(self, point: Vector) -> Bool {
  @xs.has(point.x) and @ys.has(point.y) and @band.has(@slant.cross(point))
}

fn longest_edge(path: [Vector]) -> Vector {
  var longest = Vector(0, 0)
  for at in 1..path.size {
    edge = path[at].minus(path[at - 1])
    if longest.squared_length().is_less(edge.squared_length()) { longest = edge }
  }

  longest
}

data Span { low: Whole, high: Whole }

fn Span.around(numbers: [Whole]) -> Span {
  require numbers.size > 0

  var low = numbers[0], high = numbers[0]
  for number in numbers {
    if number.is_less(low) { low = number }
    if high.is_less(number) { high = number }
  }

  Span { low, high }
}

fn Span.has(self, number: Whole) -> Bool { not (number.is_less(@low) or @high.is_less(number)) }
