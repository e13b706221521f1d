// Short ways to write shapes and rules in tests.
import ./motion { Frame, Motion }
import ./rules { Rules }
import ./shape { Ring, Shape }
import ./vector { Vector }

// The rules when no option is given.
pub const turning = Rules { turns: :any, may_flip: false, may_scale: false }

// Reads points such as "0 0, 4 0, 0 3".
pub fn points(text: Str) -> List<Vector> {
  text.split(',').map(pair => {
    [x, y] = pair.words().list() else panic("a point has two coordinates")
    Vector(x.to_int() else panic("x is a number"), y.to_int() else panic("y is a number"))
  })
}

pub fn ring(text: Str) -> Ring { Ring.through(points(text)) else panic("the ring has a bend") }

// Reads an outline and then its holes, with a slash before each hole.
pub fn polygon(text: Str) -> Shape {
  rings = text.split('/').map(part => ring(part))
  Shape(rings[0], rings[1..])
}

// Returns the motion that takes one edge to another, each written as its two ends.
pub fn edge_motion(from: Str, to: Str, flips: Bool = false) -> Motion {
  (source, target) = (points(from), points(to))
  Motion.between(
    Frame { start: source[0], end: source[1], is_mirrored: flips },
    Frame { start: target[0], end: target[1], is_mirrored: false },
  )
}
