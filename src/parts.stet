// Groups shapes into pieces.
part proofs/parts

import ./fit { Fit }
import ./motion { Frame, Motion }
import ./proved { impossible }
import ./rules { Rules, Stance }
import ./shape { Shape }
import ./signature { Description, Signature }
import ./similarity { Similarity }
import ./vector { Vector }

// `index` is a position in the list of shapes, and `motion` lands that shape on the representative.
pub data Member { index: Size, motion: Motion }

// A shape that `fit` only brings near the representative.
pub data NearCopy { index: Size, fit: Fit }

// `copies` are the shapes that match the representative exactly, and it comes before them all.
// `symmetries` are all the motions that land it on itself, whatever the rules allow, starting with
// the one that does nothing.
pub data Piece {
  representative: Size,
  copies: List<Member>,
  symmetries: List<Motion>,
  near_copies: List<NearCopy> = [],
}

pub fn Piece.quantity(self) -> Int { @copies.size + @near_copies.size + 1 }

pub spec fn Piece.times_listed(self, index: Int) -> Int {
  @copies.count(member => member.index == index)
    + @near_copies.count(member => member.index == index)
    + if @representative == index { 1 } else { 0 }
}

// It names only shapes of the drawing, and has at least one symmetry.
pub spec fn Piece.is_well_formed(self, shape_count: Int) -> Bool {
  @representative < shape_count
    and @symmetries.size > 0
    and (every member in @copies { member.index < shape_count })
    and (every member in @near_copies { member.index < shape_count })
}

// Every copy lands on the representative by an allowed motion, and every symmetry is a real one.
pub spec fn Piece.is_right(self, shapes: [Shape], rules: Rules) -> Bool {
  @is_well_formed(shapes.size)
    and (every member in @copies {
      member.motion.value().takes_shape(shapes[member.index], shapes[@representative])
        and rules.permits(member.motion.value())
    })
    and (every motion in @symmetries {
      motion.value().takes_shape(shapes[@representative], shapes[@representative])
    })
}

pub spec fn Piece.has(self, index: Int) -> Bool { @times_listed(index) > 0 }

pub spec fn can_be_matched(shape: Shape, target: Shape, rules: Rules) -> Bool {
  opaque
  any motion: Similarity { rules.permits(motion) and motion.takes_shape(shape, target) }
}

pub spec fn has_every_match(motions: [Motion], shape: Shape, target: Shape) -> Bool {
  opaque
  every motion: Similarity {
    if motion.takes_shape(shape, target) {
      any listed in motions { listed.value().moves_like(motion) }
    }
  }
}

// Two shapes have the same key exactly when an allowed motion lands one on the other.
type PieceKey { signature: Signature, stance: Stance }

// A piece's position in the list, and a frame of its representative that has the key's stance.
type Found { position: Size, frame: Frame }

// Returns the pieces in the order in which they first appear.
pub fn group(shapes: [Shape], rules: Rules) -> List<Piece> {
  claim every piece in result {
    piece.is_right(shapes, rules) and piece.near_copies.is_empty()
  }

  claim every index in 0..shapes.size { result.sum(piece => piece.times_listed(index)) == 1 }
  claim result.sum(piece => piece.quantity()) == shapes.size

  // No match is missed, and no symmetry.
  claim every a in 0..shapes.size {
    every b in 0..shapes.size {
      if can_be_matched(shapes[a], shapes[b], rules) {
        any piece in result { piece.has(a) and piece.has(b) }
      }
    }
  }

  claim every piece in result {
    has_every_match(piece.symmetries, shapes[piece.representative], shapes[piece.representative])
  }

  spec var keys = List<PieceKey>()
  var pieces = List<Piece>(), seen = Map<PieceKey, Found>()
  for index, shape in shapes {
    invariant every piece in pieces {
      piece.is_right(shapes, rules) and piece.near_copies.is_empty()
    }

    invariant every other in 0..shapes.size {
      pieces.sum(piece => piece.times_listed(other)) == if other < index { 1 } else { 0 }
    }

    invariant pieces.sum(piece => piece.quantity()) == index

    invariant every piece in pieces {
      has_every_match(piece.symmetries, shapes[piece.representative], shapes[piece.representative])
    }

    invariant every known, found in seen {
      found.position < pieces.size
        and known.is_read_from(shapes[pieces[found.position].representative], found.frame, rules)
        and known.is_of(shapes[pieces[found.position].representative], rules)
    }

    invariant keys.size == index
      and every done in 0..index { keys[done].is_of(shapes[done], rules) }
    invariant every done in 0..index {
      seen.get(keys[done]) is some(found) and pieces[found.position].has(done)
    }

    description = signature.describe(shape)
    spec described = description
    frames = description.frames
    (frame, stance) = least_stance(frames, rules)
    key = PieceKey { signature: description.signature, stance }
    proof key.is_made_from(described, shape, frame, rules)
    spec keys = keys + [key]

    if seen.get(key) is some(found) {
      target = shapes[pieces[found.position].representative]
      proof frames_read_alike(described, shape, target, found.frame)
      motions = motions_onto(found.frame, frames, shape, target)
      proof some_motion_is_allowed(motions, frame, found.frame, key.stance, rules)
      motion = simplest_allowed(motions, rules)
      pieces[found.position].copies.push(Member { index, motion })
    } else {
      proof frames_read_alike(described, shape, shape, frame)
      symmetries = motions_onto(frame, frames, shape, shape)
      proof no_symmetry_is_missed(described, shape, frame, symmetries)
      seen[key] = Found { position: pieces.size, frame }
      pieces.push(Piece { representative: index, copies: [], symmetries })
    }
  }

  proof matches_share_keys(shapes, keys, rules)
  pieces
}

// Returns the least of the frames' stances, and a frame that has it.
fn least_stance(frames: [Frame], rules: Rules) -> (Frame, Stance) {
  proved require frames.size > 0 and every frame in frames { frame.start != frame.end }
  claim frames.has(result.0) and rules.has_stance(result.0, result.1)
  claim is_least_stance(result.1, frames, rules)

  stances = frames.map(frame => rules.stance(frame))
  least = stances.find_min_by(stance => stance) else impossible()
  prove every at in 0..frames.size {
    rules.has_stance(frames[at], stances[at]) and not stances[at] < stances[least]
  }

  (frames[least], stances[least])
}

// Returns the motions from a shape's frames to one of the target's, simplest first. Each one is
// proved to land, and is still checked corner by corner, which doesn't rely on the signatures.
fn motions_onto(goal: Frame, frames: [Frame], shape: Shape, target: Shape) -> List<Motion> {
  proved require every frame in frames { read_alike(shape, frame, target, goal) }
  claim every motion in result { motion.value().takes_shape(shape, target) }
  claim every frame in frames {
    any motion in result { frame.lands_on(goal, motion.value()) }
  }

  var motions = List<Motion>()
  for frame in frames {
    motion = Motion.between(frame, goal)
    proof alike_shapes_land(motion.value(), shape, frame, target, goal)
    if not motion.lands(shape, target) { impossible() }
    motions.push_unique(motion)
  }

  motions.sorted_by(motion => awkwardness(motion))
}

fn simplest_allowed(motions: [Motion], rules: Rules) -> Motion {
  proved require any motion in motions { rules.permits(motion.value()) }
  claim motions.has(result) and rules.permits(result.value())

  motions.first_where(motion => rules.allows(motion)) else impossible()
}

// Ranks the motions between two shapes: no flip comes first, then the smaller turn, and then the
// counterclockwise one. Those motions differ by whole quarter turns, so a rough size is enough.
fn awkwardness(motion: Motion) -> (Bool, Int, Bool) {
  (motion.flips, turn_size(motion.factor), motion.factor.y.sign() < 0)
}

// 0 for a turn of up to 45° either way, 1 for up to 90°, 2 for up to 135° and 3 for more.
fn turn_size(direction: Vector) -> Int {
  steepness = direction.y.abs().minus(direction.x.abs()).sign()
  if direction.x.sign() >= 0 {
    return if steepness <= 0 { 0 } else { 1 }
  }

  if steepness >= 0 { 2 } else { 3 }
}
