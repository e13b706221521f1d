// Which outline a piece is shown by, with `--within`.
import server/scenarios { CommandResult, run_command }
import ./helpers { polygon, turning }
import ./main { with_tool }
import ./model
import ./near { expect_as_in_model, listing, plates }
import ./near_model
import ./random_drawings
import ./rules { Rules, Turns }
import ./shape { Shape }
import ./whole { Whole }

// A plate whose top right corner is pushed out, so that it has no symmetry.
fn skewed(length: Int) -> Shape { polygon("0 0, {length} 0, {length + 1} 40, 0 40") }

fn representatives(shapes: [Shape], within: Int) -> List<Int> {
  listing(shapes, turning, within).map(piece => piece.0)
}

// The most symmetric outline is shown

test "a piece is shown by its most symmetric outline" with scenarios {
  input = """
    a: POLYGON ((300 0, 404 60, 379 103, 276 43))
    b: POLYGON ((0 0, 120 0, 120 50, 0 50))
    c: POLYGON ((200 0, 200 120, 150 120, 150 0))
    """
  stdout = """
    3 outlines, 1 piece (any turn, no flipping, no scaling, within 2)

    Piece  Quantity  Near  Representative  Corners  Holes  Symmetry
        1         3     1  b (line 2)            4      0  half turn, 2 mirror lines

    Piece 1: b (line 2)
      symmetry    turn 180° around (60, 25)      (x, y) -> (-x + 120, -y + 50)
      symmetry    mirror in the line x = 60      (x, y) -> (-x + 120, y)
      symmetry    mirror in the line y = 25      (x, y) -> (x, -y + 50)
      a (line 1)  near copy                      off by up to 0.72
      c (line 3)  turn 90°, move by (120, -150)  (x, y) -> (-y + 120, x - 150)

    """
  with_tool(() => {
    expect run_command("--within 2", input: input) == CommandResult { stdout }
  })
}

test "without --within, an outline that's nearly symmetric is a piece of its own" with scenarios {
  input = """
    a: POLYGON ((300 0, 404 60, 379 103, 276 43))
    b: POLYGON ((0 0, 120 0, 120 50, 0 50))
    c: POLYGON ((200 0, 200 120, 150 120, 150 0))
    """
  stdout = """
    3 outlines, 2 different pieces (any turn, no flipping, no scaling)

    Piece  Quantity  Representative  Corners  Holes  Symmetry
        1         1  a (line 1)            4      0  none
        2         2  b (line 2)            4      0  half turn, 2 mirror lines

    Piece 2: b (line 2)
      symmetry    turn 180° around (60, 25)      (x, y) -> (-x + 120, -y + 50)
      symmetry    mirror in the line x = 60      (x, y) -> (-x + 120, y)
      symmetry    mirror in the line y = 25      (x, y) -> (x, -y + 50)
      c (line 3)  turn 90°, move by (120, -150)  (x, y) -> (-y + 120, x - 150)

    """
  with_tool(() => {
    expect run_command("", input: input) == CommandResult { stdout }
  })
}

test "the earliest of the most symmetric outlines is shown" with scenarios {
  input = """
    a: POLYGON ((0 0, 100 0, 101 40, 0 40))
    b: POLYGON ((0 50, 100 50, 101 90, 1 90))
    c: POLYGON ((0 100, 101 100, 101 140, 0 140))
    d: POLYGON ((0 150, 100 150, 100 190, 0 190))
    """
  stdout = """
    4 outlines, 1 piece (any turn, no flipping, no scaling, within 3)

    Piece  Quantity  Near  Representative  Corners  Holes  Symmetry
        1         4     3  c (line 3)            4      0  half turn, 2 mirror lines

    Piece 1: c (line 3)
      symmetry    turn 180° around (101/2, 120)  (x, y) -> (-x + 101, -y + 240)
      symmetry    mirror in the line x = 101/2   (x, y) -> (-x + 101, y)
      symmetry    mirror in the line y = 120     (x, y) -> (x, -y + 240)
      a (line 1)  near copy                      off by up to 0.73
      b (line 2)  near copy                      off by up to 0.95
      d (line 4)  near copy                      off by up to 0.50

    """
  with_tool(() => {
    expect run_command("--within 3", input: input) == CommandResult { stdout }
  })
}

test "a mirror line counts as much as a half turn" with scenarios {
  input = """
    a: POLYGON ((0 0, 100 0, 101 40, 0 40))
    b: POLYGON ((0 50, 101 50, 100 90, 1 90))
    c: POLYGON ((0 100, 100 100, 101 140, 1 140))
    """
  stdout = """
    3 outlines, 1 piece (any turn, no flipping, no scaling, within 3)

    Piece  Quantity  Near  Representative  Corners  Holes  Symmetry
        1         3     2  b (line 2)            4      0  1 mirror line

    Piece 1: b (line 2)
      symmetry    mirror in the line x = 101/2  (x, y) -> (-x + 101, y)
      a (line 1)  near copy                     off by up to 0.73
      c (line 3)  near copy                     off by up to 0.95

    """
  with_tool(() => {
    expect run_command("--within 3", input: input) == CommandResult { stdout }
  })
}

test "holes count toward symmetry, and so do turns that aren't allowed" with scenarios {
  input = """
    a: POLYGON ((0 0, 60 0, 60 60, 0 60), (21 20, 41 20, 41 40, 21 40))
    b: POLYGON ((100 0, 161 0, 161 60, 100 60), (120 20, 141 20, 141 40, 120 40))
    c: POLYGON ((200 0, 260 0, 260 60, 200 60), (220 20, 240 20, 240 40, 220 40))
    """
  stdout = """
    3 outlines, 1 piece (no turning, no flipping, no scaling, within 2)

    Piece  Quantity  Near  Representative  Corners  Holes  Symmetry
        1         3     2  c (line 3)            4      1  quarter turns, 4 mirror lines

    Piece 1: c (line 3)
      symmetry    turn 90° around (230, 30)       (x, y) -> (-y + 260, x - 200)
      symmetry    turn -90° around (230, 30)      (x, y) -> (y + 200, -x + 260)
      symmetry    turn 180° around (230, 30)      (x, y) -> (-x + 460, -y + 60)
      symmetry    mirror in the line x = 230      (x, y) -> (-x + 460, y)
      symmetry    mirror in the line x + y = 260  (x, y) -> (-y + 260, -x + 260)
      symmetry    mirror in the line x - y = 200  (x, y) -> (y + 200, x - 200)
      symmetry    mirror in the line y = 30       (x, y) -> (x, -y + 60)
      a (line 1)  near copy                       off by up to 1.00
      b (line 2)  near copy                       off by up to 0.50

    """
  with_tool(() => {
    expect run_command("--turns no --within 2", input: input) == CommandResult { stdout }
  })
}

test "pieces stay in the order of their first outlines" with scenarios {
  input = """
    a: POLYGON ((300 0, 404 60, 379 103, 276 43))
    b: POLYGON ((300 200, 430 275, 405 318, 318 268, 293 312, 250 287))
    c: POLYGON ((0 200, 150 200, 150 250, 50 250, 50 300, 0 300))
    d: POLYGON ((0 0, 120 0, 120 50, 0 50))
    """
  stdout = """
    4 outlines, 2 different pieces (any turn, no flipping, no scaling, within 2)

    Piece  Quantity  Near  Representative  Corners  Holes  Symmetry
        1         2     1  d (line 4)            4      0  half turn, 2 mirror lines
        2         2     1  b (line 2)            6      0  none

    Piece 1: d (line 4)
      symmetry    turn 180° around (60, 25)  (x, y) -> (-x + 120, -y + 50)
      symmetry    mirror in the line x = 60  (x, y) -> (-x + 120, y)
      symmetry    mirror in the line y = 25  (x, y) -> (x, -y + 50)
      a (line 1)  near copy                  off by up to 0.72

    Piece 2: b (line 2)
      c (line 3)  near copy  off by up to 0.43

    """
  with_tool(() => {
    expect run_command("--within 2", input: input) == CommandResult { stdout }
  })
}

test "every row is measured from the new representative" with scenarios {
  input = """
    a: POLYGON ((400 0, 306 -34, 264 -7, 358 28))
    b: POLYGON ((0 0, 100 0, 130 40, 30 40))
    c: POLYGON ((400 200, 306 166, 264 193, 358 228))
    d: POLYGON ((0 100, -100 100, -130 140, -30 140))
    e: POLYGON ((-400 300, -306 266, -264 293, -358 328))
    """
  stdout = """
    5 outlines, 1 piece (any turn, flipping, no scaling, within 2)

    Piece  Quantity  Near  Representative  Corners  Holes  Symmetry
        1         5     3  b (line 2)            4      0  half turn

    Piece 1: b (line 2)
      symmetry    turn 180° around (65, 20)  (x, y) -> (-x + 130, -y + 40)
      a (line 1)  flipped near copy          off by up to 0.44
      c (line 3)  flipped near copy          off by up to 0.44
      d (line 4)  flip, move by (0, -100)    (x, y) -> (-x, y - 100)
      e (line 5)  near copy                  off by up to 0.44

    """
  with_tool(() => {
    expect run_command("--flip --within 2", input: input) == CommandResult { stdout }
  })
}

// No gap is ever more than N

test "an outline is passed over for the next best if another isn't near it" {
  expect representatives([skewed(100)] + plates([103, 100]), 2) == [1]
  expect representatives([skewed(100)] + plates([103, 100, 98]), 2) == [2]
}

test "a piece keeps its first outline if the others aren't all near a better one" {
  expect representatives([skewed(100)] + plates([103, 98]), 2) == [0]
}

test "an outline is chosen if the farthest from it is just N away" {
  expect listing([skewed(100)] + plates([102, 98]), turning, 2)[0].1.last()
    == (2, false, Whole(200))
}

test "a plate says none if its symmetric copy is too far from another" with scenarios {
  input = """
    a: POLYGON ((0 0, 100 0, 101 40, 0 40))
    b: POLYGON ((0 0, 98 0, 98 40, 0 40))
    c: POLYGON ((0 0, 102 0, 103 40, 0 40))
    """
  stdout = """
    3 outlines, 1 piece (any turn, no flipping, no scaling, within 2)

    Piece  Quantity  Near  Representative  Corners  Holes  Symmetry
        1         3     2  a (line 1)            4      0  none

    Piece 1: a (line 1)
      b (line 2)  near copy  off by up to 1.72
      c (line 3)  near copy  off by up to 1.00

    """
  with_tool(() => {
    expect run_command("--within 2", input: input) == CommandResult { stdout }
  })
}

// No two representatives are near each other

test "an outline is passed over if it's near another piece's representative" {
  expect representatives([skewed(100)] + plates([105, 102]), 2) == [0, 1]
  expect representatives([skewed(100)] + plates([105, 102, 100]), 2) == [3, 1]
  expect representatives(plates([100]) + [skewed(106)] + plates([104]), 2) == [0, 1]
}

test "where two new representatives would be near, the earlier piece has its way" {
  expect representatives([skewed(100), skewed(108)] + plates([102, 106]), 2) == [2, 1]
  expect representatives([skewed(100), skewed(108)] + plates([102, 106, 108]), 2) == [2, 4]
}

test "the later piece gives way if it can" with scenarios {
  input = """
    a1: POLYGON ((0 0, 100 0, 101 40, 0 40))
    a2: POLYGON ((0 0, 103 0, 103 40, 0 40))
    b1: POLYGON ((0 0, 105 0, 106 40, 0 40))
    b2: POLYGON ((0 0, 106 0, 106 40, 0 40))
    b3: POLYGON ((0 0, 108 0, 108 40, 0 40))
    """
  stdout = """
    5 outlines, 2 different pieces (any turn, no flipping, no scaling, within 2)

    Piece  Quantity  Near  Representative  Corners  Holes  Symmetry
        1         2     1  a2 (line 2)           4      0  half turn, 2 mirror lines
        2         3     2  b3 (line 5)           4      0  half turn, 2 mirror lines

    Piece 1: a2 (line 2)
      symmetry     turn 180° around (103/2, 20)  (x, y) -> (-x + 103, -y + 40)
      symmetry     mirror in the line x = 103/2  (x, y) -> (-x + 103, y)
      symmetry     mirror in the line y = 20     (x, y) -> (x, -y + 40)
      a1 (line 1)  near copy                     off by up to 1.72

    Piece 2: b3 (line 5)
      symmetry     turn 180° around (54, 20)  (x, y) -> (-x + 108, -y + 40)
      symmetry     mirror in the line x = 54  (x, y) -> (-x + 108, y)
      symmetry     mirror in the line y = 20  (x, y) -> (x, -y + 40)
      b1 (line 3)  near copy                  off by up to 1.73
      b2 (line 4)  near copy                  off by up to 1.00

    """
  with_tool(() => {
    expect run_command("--within 2", input: input) == CommandResult { stdout }
  })
}

test "the later piece gives way even if it loses symmetries" with scenarios {
  input = """
    a1: POLYGON ((0 0, 100 0, 101 40, 0 40))
    a2: POLYGON ((0 0, 103 0, 103 40, 0 40))
    b1: POLYGON ((0 0, 105 0, 106 40, 0 40))
    b2: POLYGON ((0 0, 106 0, 106 40, 0 40))
    b3: POLYGON ((0 0, 108 0, 109 40, 1 40))
    """
  stdout = """
    5 outlines, 2 different pieces (any turn, no flipping, no scaling, within 2)

    Piece  Quantity  Near  Representative  Corners  Holes  Symmetry
        1         2     1  a2 (line 2)           4      0  half turn, 2 mirror lines
        2         3     2  b3 (line 5)           4      0  half turn

    Piece 1: a2 (line 2)
      symmetry     turn 180° around (103/2, 20)  (x, y) -> (-x + 103, -y + 40)
      symmetry     mirror in the line x = 103/2  (x, y) -> (-x + 103, y)
      symmetry     mirror in the line y = 20     (x, y) -> (x, -y + 40)
      a1 (line 1)  near copy                     off by up to 1.72

    Piece 2: b3 (line 5)
      symmetry     turn 180° around (109/2, 20)  (x, y) -> (-x + 109, -y + 40)
      b1 (line 3)  near copy                     off by up to 1.73
      b2 (line 4)  near copy                     off by up to 1.45

    """
  with_tool(() => {
    expect run_command("--within 2", input: input) == CommandResult { stdout }
  })
}

test "the later piece may give way to an outline that's worse than its first" {
  expect representatives([skewed(100)] + plates([103, 106]) + [skewed(108)], 2) == [1, 3]
}

test "the earlier piece gives way if the later can't" with scenarios {
  input = """
    a1: POLYGON ((0 0, 100 0, 101 40, 0 40))
    a2: POLYGON ((0 0, 103 0, 103 40, 0 40))
    b1: POLYGON ((0 0, 105 0, 106 40, 0 40))
    b2: POLYGON ((0 0, 106 0, 106 40, 0 40))
    """
  stdout = """
    4 outlines, 2 different pieces (any turn, no flipping, no scaling, within 2)

    Piece  Quantity  Near  Representative  Corners  Holes  Symmetry
        1         2     1  a1 (line 1)           4      0  none
        2         2     1  b2 (line 4)           4      0  half turn, 2 mirror lines

    Piece 1: a1 (line 1)
      a2 (line 2)  near copy  off by up to 1.72

    Piece 2: b2 (line 4)
      symmetry     turn 180° around (53, 20)  (x, y) -> (-x + 106, -y + 40)
      symmetry     mirror in the line x = 53  (x, y) -> (-x + 106, y)
      symmetry     mirror in the line y = 20  (x, y) -> (x, -y + 40)
      b1 (line 3)  near copy                  off by up to 0.73

    """
  with_tool(() => {
    expect run_command("--within 2", input: input) == CommandResult { stdout }
  })
}

const unturned = Rules { ..turning, turns: :no }

// Each plate is a width, a height, and how far its top right corner is pushed out.
fn shown_among(sizes: [(Int, Int, Int)]) -> List<Int> {
  shapes = sizes.map(((x, y, skew)) => polygon("0 0, {x} 0, {x + skew} {y}, 0 {y}"))
  listing(shapes, unturned, 2).map(piece => piece.0)
}

test "being near an outline that's no longer shown is no clash" {
  first = (101, 44, 1)
  second = (102, 40, 1)
  for_first = (104, 43, 0)
  for_second = (100, 41, 0)
  expect shown_among([first, second, for_first]) == [0, 1]
  expect shown_among([first, second, for_second]) == [0, 1]
  expect shown_among([first, second, for_second, for_first]) == [3, 2]
}

test "a piece that goes back to its first outline can send another back too" {
  expect shown_among([(105, 40, 1), (109, 43, 1), (103, 43, 0), (104, 40, 0), (107, 43, 0)])
    == [0, 1, 2]
}

test "a piece can do better once a later one has made room" {
  expect shown_among([(107, 40, 1), (105, 41, 0), (102, 41, 1), (105, 40, 0), (101, 41, 0)])
    == [3, 4]
}

test "two of three pieces in a clash go back to their first outlines" with scenarios {
  input = """
    POLYGON ((0 0, 105 0, 106 40, 0 40))
    POLYGON ((0 0, 109 0, 110 43, 0 43))
    POLYGON ((0 0, 103 0, 103 43, 0 43))
    POLYGON ((0 0, 104 0, 104 40, 0 40))
    POLYGON ((0 0, 107 0, 107 43, 0 43))
    """
  stdout = """
    5 outlines, 3 different pieces (no turning, no flipping, no scaling, within 2)

    Piece  Quantity  Near  Representative  Corners  Holes  Symmetry
        1         2     1  line 1                4      0  none
        2         2     1  line 2                4      0  none
        3         1     0  line 3                4      0  half turn, 2 mirror lines

    Piece 1: line 1
      line 4  near copy  off by up to 1.25

    Piece 2: line 2
      line 5  near copy  off by up to 1.75

    Piece 3: line 3
      symmetry  turn 180° around (103/2, 43/2)  (x, y) -> (-x + 103, -y + 43)
      symmetry  mirror in the line x = 103/2    (x, y) -> (-x + 103, y)
      symmetry  mirror in the line y = 43/2     (x, y) -> (x, -y + 43)

    """
  with_tool(() => {
    expect run_command("--turns no --within 2", input: input) == CommandResult { stdout }
  })
}

test "each of three pieces in a clash ends with a later outline" with scenarios {
  input = """
    POLYGON ((0 0, 106 0, 107 45, 0 45))
    POLYGON ((0 0, 106 0, 107 41, 0 41))
    POLYGON ((0 0, 106 0, 106 44, 0 44))
    POLYGON ((0 0, 106 0, 106 40, 0 40))
    POLYGON ((0 0, 107 0, 107 39, 0 39))
    POLYGON ((0 0, 103 0, 103 44, 0 44))
    POLYGON ((0 0, 101 0, 102 43, 0 43))
    """
  stdout = """
    7 outlines, 3 different pieces (no turning, no flipping, no scaling, within 2)

    Piece  Quantity  Near  Representative  Corners  Holes  Symmetry
        1         3     2  line 3                4      0  half turn, 2 mirror lines
        2         2     1  line 5                4      0  half turn, 2 mirror lines
        3         2     1  line 7                4      0  none

    Piece 1: line 3
      symmetry  turn 180° around (53, 22)  (x, y) -> (-x + 106, -y + 44)
      symmetry  mirror in the line x = 53  (x, y) -> (-x + 106, y)
      symmetry  mirror in the line y = 22  (x, y) -> (x, -y + 44)
      line 1    near copy                  off by up to 0.91
      line 2    near copy                  off by up to 1.68

    Piece 2: line 5
      symmetry  turn 180° around (107/2, 39/2)  (x, y) -> (-x + 107, -y + 39)
      symmetry  mirror in the line x = 107/2    (x, y) -> (-x + 107, y)
      symmetry  mirror in the line y = 39/2     (x, y) -> (x, -y + 39)
      line 4    near copy                       off by up to 0.71

    Piece 3: line 7
      line 6  near copy  off by up to 1.35

    """
  with_tool(() => {
    expect run_command("--turns no --within 2", input: input) == CommandResult { stdout }
  })
}

// All of those rules, on generated drawings

test "the representatives of a crowded drawing agree with the model" (
  seed: u64,
  turns: Turns,
  may_flip: Bool,
) {
  rules = Rules { turns, may_flip, may_scale: false }
  expect_as_in_model(random_drawings.crowded(seed), rules, 1 + Int(seed % 2))
}

// This knows nothing of how a clash is settled.
test "no representative is near another, and only a rule keeps a better one from being shown" (
  seed: u64,
  turns: Turns,
  may_flip: Bool,
) {
  (rules, within) = (Rules { turns, may_flip, may_scale: false }, 1 + Int(seed % 2))
  drawn = random_drawings.crowded(seed)
  groups = near_model.expected_groups(drawn, rules, within)
  ranked = groups.map(outlines => near_model.by_symmetry(outlines, drawn, rules))
  shown = listing(drawn.map(model.shape_of), rules, within).map(piece => piece.0)
  expect keeps_rules(shown, groups, drawn, rules, within)

  asked = ranked.map(outlines => outlines[0])
  if keeps_rules(asked, groups, drawn, rules, within) { expect shown == asked }
  for at, outlines in ranked {
    place = outlines.find(shown[at]) else panic("a piece is shown by one of its own")
    for better in outlines[..place] {
      expect not keeps_rules(shown[..at] + [better] + shown[at + 1..], groups, drawn, rules, within)
    }
  }
}

// Nor does this. It tries every other way of showing each two pieces.
test "no piece could have a better outline if a later one gave way" (
  seed: u64,
  turns: Turns,
  may_flip: Bool,
) {
  (rules, within) = (Rules { turns, may_flip, may_scale: false }, 1 + Int(seed % 2))
  drawn = random_drawings.crowded(seed)
  groups = near_model.expected_groups(drawn, rules, within)
  shown = listing(drawn.map(model.shape_of), rules, within).map(piece => piece.0)
  for earlier, outlines in groups {
    for better in near_model.by_symmetry(outlines, drawn, rules) {
      if better == shown[earlier] { break }
      for later in earlier + 1..groups.size {
        for instead in groups[later] {
          var changed = copy shown
          changed[earlier] = better
          changed[later] = instead
          expect not keeps_rules(changed, groups, drawn, rules, within)
        }
      }
    }
  }
}

fn keeps_rules(
  shown: [Int],
  groups: [List<Int>],
  drawn: [model.Polygon],
  rules: Rules,
  within: Int,
) -> Bool {
  shown.size == groups.size and every at in 0..shown.size {
    groups[at].all(index => near_model.is_near(drawn[index], drawn[shown[at]], rules, within))
      and not shown[..at].any(
        index => near_model.is_near(drawn[shown[at]], drawn[index], rules, within)
      )
  }
}
