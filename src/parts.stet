// Groups shapes into pieces.
import ./motion { Frame, Motion }
import ./rules { Rules, Stance }
import ./shape { Shape }
import ./signature { Signature }
import ./vector { Vector }

// `index` is a position in the list of shapes, and `motion` lands that shape on the representative.
pub data Member { index: Size, motion: Motion }

// The representative is the piece's first shape, and `copies` are the others. `symmetries` are all
// the motions that land it on itself, whatever the rules allow, starting with the one that does
// nothing.
pub data Piece { representative: Size, copies: List<Member>, symmetries: List<Motion> }

pub fn Piece.quantity(self) -> Int { @copies.size + 1 }

spec fn Piece.times_listed(self, index: Int) -> Int {
  @copies.count(member => member.index == index) + if @representative == index { 1 } else { 0 }
}

// Every copy lands on the representative by an allowed motion, and every symmetry is a real one.
spec fn Piece.is_right(self, shapes: [Shape], rules: Rules) -> Bool {
  @representative < shapes.size
    and (every member in @copies {
      member.index < shapes.size
        and member.motion.value().takes_shape(shapes[member.index], shapes[@representative])
        and rules.permits(member.motion.value())
    })
    and (every motion in @symmetries {
      motion.value().takes_shape(shapes[@representative], shapes[@representative])
    })
}

// Two shapes have the same key exactly when an allowed motion lands one on the other.
type PieceKey { signature: Signature, stance: Stance }

// A piece's position in the list, and one frame of its representative.
type Found { position: Size, frame: Frame }

// Returns the pieces in the order in which they first appear.
pub fn group(shapes: [Shape], rules: Rules) -> List<Piece> {
  claim every piece in result { piece.is_right(shapes, rules) }
  claim every index in 0..shapes.size { result.sum(piece => piece.times_listed(index)) == 1 }
  claim result.sum(piece => piece.quantity()) == shapes.size

  var pieces = List<Piece>(), seen = Map<PieceKey, Found>()
  for index, shape in shapes {
    invariant every piece in pieces { piece.is_right(shapes, rules) }
    invariant every other in 0..shapes.size {
      pieces.sum(piece => piece.times_listed(other)) == if other < index { 1 } else { 0 }
    }

    invariant pieces.sum(piece => piece.quantity()) == index

    description = signature.describe(shape)
    frames = description.frames
    stance = frames.map(frame => rules.stance(frame)).min() else panic("a shape has a frame")
    key = PieceKey { signature: description.signature, stance }

    if seen.get(key) is some(found) {
      target = shapes[pieces[found.position].representative]
      motion = simplest_allowed(motions_onto(found.frame, frames, shape, target), rules)
      pieces[found.position].copies.push(Member { index, motion })
    } else {
      seen[key] = Found { position: pieces.size, frame: frames[0] }
      symmetries = motions_onto(frames[0], frames, shape, shape)
      pieces.push(Piece { representative: index, copies: [], symmetries })
    }
  }

  pieces
}

// Returns the motions from a shape's frames to one of the target's, simplest first. Each one is
// checked corner by corner, so a fault in the signatures can't lead to a wrong report.
fn motions_onto(goal: Frame, frames: [Frame], shape: Shape, target: Shape) -> List<Motion> {
  claim every motion in result { motion.value().takes_shape(shape, target) }

  var motions = List<Motion>()
  for frame in frames {
    motion = Motion.between(frame, goal)
    if not motion.lands(shape, target) { panic("shapes with the same signature match") }
    motions.push_unique(motion)
  }

  motions.sorted_by(motion => awkwardness(motion))
}

fn simplest_allowed(motions: [Motion], rules: Rules) -> Motion {
  claim motions.has(result) and rules.permits(result.value())

  motions.first_where(motion => rules.allows(motion))
    else panic("frames with the same stance have an allowed motion")
}

// Ranks the motions between two shapes: no flip comes first, then the smaller turn, and then the
// counterclockwise one. Those motions differ by whole quarter turns, so a rough size is enough.
fn awkwardness(motion: Motion) -> (Bool, Int, Bool) {
  (motion.flips, turn_size(motion.factor), motion.factor.y.sign() < 0)
}

// 0 for a turn of up to 45° either way, 1 for up to 90°, 2 for up to 135° and 3 for more.
fn turn_size(direction: Vector) -> Int {
  steepness = direction.y.abs().minus(direction.x.abs()).sign()
  if direction.x.sign() >= 0 {
    return if steepness <= 0 { 0 } else { 1 }
  }

  if steepness >= 0 { 2 } else { 3 }
}
