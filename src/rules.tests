import ./helpers { edge_motion }

test "each choice of turns allows just its own angles" {
  for (end, allowed_by) in [("5 0", 4), ("-5 0", 3), ("0 5", 2), ("0 -5", 2), ("3 4", 1)] {
    motion = edge_motion("0 0, 5 0", "0 0, {end}")
    allowing = Turns.all.filter(turns => {
      Rules { turns, may_flip: false, may_scale: false }.allows(motion)
    })

    expect allowing == Turns.all.last_items(allowed_by)
  }
}

test "flipping and scaling are each allowed only by their own choice" (rules: Rules) {
  expect rules.allows(edge_motion("0 0, 1 0", "0 0, -1 0", flips: true)) == rules.may_flip
  expect rules.allows(edge_motion("0 0, 2 0", "0 0, 3 0")) == rules.may_scale
}

test "two frames have the same stance exactly when the motion between them is allowed" {
  rules = Rules {
    turns: each(Turns.all),
    may_flip: each(false, true),
    may_scale: each(false, true),
  }

  var frames = List<Frame>()
  for x in -4..=4 {
    for y in [-3, -1, 0, 1, 2, 4] {
      for is_mirrored in [false, true] {
        frame = Frame { start: Vector(7, 1), end: Vector(7 + x, 1 + y), is_mirrored }
        if frame.start != frame.end { frames.push(frame) }
      }
    }
  }

  for from in frames {
    for to in frames {
      expect (rules.stance(from) == rules.stance(to)) == rules.allows(Motion.between(from, to))
    }
  }
}
