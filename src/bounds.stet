// A simple region around a path, for telling quickly that a point is clear of it.
import ./complex { Complex }
import ./ray { is_all_left, is_clear }
import ./vector { Vector }
import ./whole { Whole }

// An upright box, cut down to a band that runs along `slant`. Any slant would be correct, but
// without a good one, long slanting teeth would all be in each other's boxes.
pub type Bounds { xs: Span, ys: Span, slant: Vector, band: Span }

pub fn Bounds.around(path: [Vector]) -> Bounds {
  require path.size > 0
  claim every point in path { result.holds(point) }

  slant = longest_edge(path)
  Bounds {
    xs: Span.around(path.map(point => point.x)),
    ys: Span.around(path.map(point => point.y)),
    slant,
    band: Span.around(path.map(point => slant.cross(point))),
  }
}

pub spec fn Bounds.holds(self, point: Vector) -> Bool {
  @xs.holds(point.x.value())
    and @ys.holds(point.y.value())
    and @band.holds(@slant.value().turn_to(point.value()).y)
}

pub proof fn Bounds.others_are_clear(self, path: [Vector], point: Vector) {
  require every corner in path { @holds(corner) }, not @holds(point)
  claim is_clear(path, point)

  prove if point.x.value() < @xs.low.value() { is_all_left(path, point, Complex { x: 0, y: -1 }) }
  prove if point.x.value() > @xs.high.value() { is_all_left(path, point, Complex { x: 0, y: 1 }) }
  prove if point.y.value() < @ys.low.value() { is_all_left(path, point, Complex { x: 1, y: 0 }) }
  prove if point.y.value() > @ys.high.value() { is_all_left(path, point, Complex { x: -1, y: 0 }) }

  offset = @slant.value().turn_to(point.value()).y
  prove if offset < @band.low.value() { is_all_left(path, point, @slant.value()) }
  prove if offset > @band.high.value() { is_all_left(path, point, @slant.value().scaled(-1)) }
}

pub fn Bounds.has(self, point: Vector) -> Bool {
  claim result == @holds(point)

  @xs.has(point.x) and @ys.has(point.y) and @band.has(@slant.cross(point))
}

fn longest_edge(path: [Vector]) -> Vector {
  var longest = Vector(0, 0)
  for at in 1..path.size {
    edge = path[at].minus(path[at - 1])
    if longest.squared_length().is_less(edge.squared_length()) { longest = edge }
  }

  longest
}

data Span { low: Whole, high: Whole }

spec fn Span.holds(self, number: Int) -> Bool { @low.value() <= number <= @high.value() }

fn Span.around(numbers: [Whole]) -> Span {
  require numbers.size > 0
  claim every number in numbers { result.holds(number.value()) }

  var low = numbers[0], high = numbers[0]
  for number in numbers {
    if number.is_less(low) { low = number }
    if high.is_less(number) { high = number }
  }

  Span { low, high }
}

fn Span.has(self, number: Whole) -> Bool { not (number.is_less(@low) or @high.is_less(number)) }
