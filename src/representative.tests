// Which outline a piece is shown by, with `--within`.
import server/scenarios { CommandResult, run_command }
import ./helpers { polygon, turning }
import ./main { with_tool }
import ./near { listing, plates }

// A plate whose top right corner is pushed out, so that it has no symmetry.
pub fn skewed(length: Int) -> Shape { polygon("0 0, {length} 0, {length + 1} 40, 0 40") }

pub fn representatives(shapes: [Shape], within: Int) -> List<Int> {
  listing(shapes, turning, within).map(piece => piece.0)
}

// The most symmetric outline is shown

test "a piece is shown by its most symmetric outline" with scenarios {
  input = """
    a: POLYGON ((300 0, 404 60, 379 103, 276 43))
    b: POLYGON ((0 0, 120 0, 120 50, 0 50))
    c: POLYGON ((200 0, 200 120, 150 120, 150 0))
    """
  stdout = """
    3 outlines, 1 piece (any turn, no flipping, no scaling, within 2)

    Piece  Quantity  Near  Representative  Corners  Holes  Symmetry
        1         3     1  b (line 2)            4      0  half turn, 2 mirror lines

    Piece 1: b (line 2)
      symmetry    turn 180° around (60, 25)      (x, y) -> (-x + 120, -y + 50)
      symmetry    mirror in the line x = 60      (x, y) -> (-x + 120, y)
      symmetry    mirror in the line y = 25      (x, y) -> (x, -y + 50)
      a (line 1)  near copy                      off by up to 0.72
      c (line 3)  turn 90°, move by (120, -150)  (x, y) -> (-y + 120, x - 150)

    """
  with_tool(() => {
    expect run_command("--within 2", input: input) == CommandResult { stdout }
  })
}

test "without --within, an outline that's nearly symmetric is a piece of its own" with scenarios {
  input = """
    a: POLYGON ((300 0, 404 60, 379 103, 276 43))
    b: POLYGON ((0 0, 120 0, 120 50, 0 50))
    c: POLYGON ((200 0, 200 120, 150 120, 150 0))
    """
  stdout = """
    3 outlines, 2 different pieces (any turn, no flipping, no scaling)

    Piece  Quantity  Representative  Corners  Holes  Symmetry
        1         1  a (line 1)            4      0  none
        2         2  b (line 2)            4      0  half turn, 2 mirror lines

    Piece 2: b (line 2)
      symmetry    turn 180° around (60, 25)      (x, y) -> (-x + 120, -y + 50)
      symmetry    mirror in the line x = 60      (x, y) -> (-x + 120, y)
      symmetry    mirror in the line y = 25      (x, y) -> (x, -y + 50)
      c (line 3)  turn 90°, move by (120, -150)  (x, y) -> (-y + 120, x - 150)

    """
  with_tool(() => {
    expect run_command("", input: input) == CommandResult { stdout }
  })
}

test "the earliest of the most symmetric outlines is shown" with scenarios {
  input = """
    a: POLYGON ((0 0, 100 0, 101 40, 0 40))
    b: POLYGON ((0 50, 100 50, 101 90, 1 90))
    c: POLYGON ((0 100, 101 100, 101 140, 0 140))
    d: POLYGON ((0 150, 100 150, 100 190, 0 190))
    """
  stdout = """
    4 outlines, 1 piece (any turn, no flipping, no scaling, within 3)

    Piece  Quantity  Near  Representative  Corners  Holes  Symmetry
        1         4     3  c (line 3)            4      0  half turn, 2 mirror lines

    Piece 1: c (line 3)
      symmetry    turn 180° around (101/2, 120)  (x, y) -> (-x + 101, -y + 240)
      symmetry    mirror in the line x = 101/2   (x, y) -> (-x + 101, y)
      symmetry    mirror in the line y = 120     (x, y) -> (x, -y + 240)
      a (line 1)  near copy                      off by up to 0.73
      b (line 2)  near copy                      off by up to 0.95
      d (line 4)  near copy                      off by up to 0.50

    """
  with_tool(() => {
    expect run_command("--within 3", input: input) == CommandResult { stdout }
  })
}

test "a mirror line counts as much as a half turn" with scenarios {
  input = """
    a: POLYGON ((0 0, 100 0, 101 40, 0 40))
    b: POLYGON ((0 50, 101 50, 100 90, 1 90))
    c: POLYGON ((0 100, 100 100, 101 140, 1 140))
    """
  stdout = """
    3 outlines, 1 piece (any turn, no flipping, no scaling, within 3)

    Piece  Quantity  Near  Representative  Corners  Holes  Symmetry
        1         3     2  b (line 2)            4      0  1 mirror line

    Piece 1: b (line 2)
      symmetry    mirror in the line x = 101/2  (x, y) -> (-x + 101, y)
      a (line 1)  near copy                     off by up to 0.73
      c (line 3)  near copy                     off by up to 0.95

    """
  with_tool(() => {
    expect run_command("--within 3", input: input) == CommandResult { stdout }
  })
}

test "holes count toward symmetry, and so do turns that aren't allowed" with scenarios {
  input = """
    a: POLYGON ((0 0, 60 0, 60 60, 0 60), (21 20, 41 20, 41 40, 21 40))
    b: POLYGON ((100 0, 161 0, 161 60, 100 60), (120 20, 141 20, 141 40, 120 40))
    c: POLYGON ((200 0, 260 0, 260 60, 200 60), (220 20, 240 20, 240 40, 220 40))
    """
  stdout = """
    3 outlines, 1 piece (no turning, no flipping, no scaling, within 2)

    Piece  Quantity  Near  Representative  Corners  Holes  Symmetry
        1         3     2  c (line 3)            4      1  quarter turns, 4 mirror lines

    Piece 1: c (line 3)
      symmetry    turn 90° around (230, 30)       (x, y) -> (-y + 260, x - 200)
      symmetry    turn -90° around (230, 30)      (x, y) -> (y + 200, -x + 260)
      symmetry    turn 180° around (230, 30)      (x, y) -> (-x + 460, -y + 60)
      symmetry    mirror in the line x = 230      (x, y) -> (-x + 460, y)
      symmetry    mirror in the line x + y = 260  (x, y) -> (-y + 260, -x + 260)
      symmetry    mirror in the line x - y = 200  (x, y) -> (y + 200, x - 200)
      symmetry    mirror in the line y = 30       (x, y) -> (x, -y + 60)
      a (line 1)  near copy                       off by up to 1.00
      b (line 2)  near copy                       off by up to 0.50

    """
  with_tool(() => {
    expect run_command("--turns no --within 2", input: input) == CommandResult { stdout }
  })
}

test "pieces stay in the order of their first outlines" with scenarios {
  input = """
    a: POLYGON ((300 0, 404 60, 379 103, 276 43))
    b: POLYGON ((300 200, 430 275, 405 318, 318 268, 293 312, 250 287))
    c: POLYGON ((0 200, 150 200, 150 250, 50 250, 50 300, 0 300))
    d: POLYGON ((0 0, 120 0, 120 50, 0 50))
    """
  stdout = """
    4 outlines, 2 different pieces (any turn, no flipping, no scaling, within 2)

    Piece  Quantity  Near  Representative  Corners  Holes  Symmetry
        1         2     1  d (line 4)            4      0  half turn, 2 mirror lines
        2         2     1  b (line 2)            6      0  none

    Piece 1: d (line 4)
      symmetry    turn 180° around (60, 25)  (x, y) -> (-x + 120, -y + 50)
      symmetry    mirror in the line x = 60  (x, y) -> (-x + 120, y)
      symmetry    mirror in the line y = 25  (x, y) -> (x, -y + 50)
      a (line 1)  near copy                  off by up to 0.72

    Piece 2: b (line 2)
      c (line 3)  near copy  off by up to 0.43

    """
  with_tool(() => {
    expect run_command("--within 2", input: input) == CommandResult { stdout }
  })
}

test "every row is measured from the new representative" with scenarios {
  input = """
    a: POLYGON ((400 0, 306 -34, 264 -7, 358 28))
    b: POLYGON ((0 0, 100 0, 130 40, 30 40))
    c: POLYGON ((400 200, 306 166, 264 193, 358 228))
    d: POLYGON ((0 100, -100 100, -130 140, -30 140))
    e: POLYGON ((-400 300, -306 266, -264 293, -358 328))
    """
  stdout = """
    5 outlines, 1 piece (any turn, flipping, no scaling, within 2)

    Piece  Quantity  Near  Representative  Corners  Holes  Symmetry
        1         5     3  b (line 2)            4      0  half turn

    Piece 1: b (line 2)
      symmetry    turn 180° around (65, 20)  (x, y) -> (-x + 130, -y + 40)
      a (line 1)  flipped near copy          off by up to 0.44
      c (line 3)  flipped near copy          off by up to 0.44
      d (line 4)  flip, move by (0, -100)    (x, y) -> (-x, y - 100)
      e (line 5)  near copy                  off by up to 0.44

    """
  with_tool(() => {
    expect run_command("--flip --within 2", input: input) == CommandResult { stdout }
  })
}

// No gap is ever more than N

test "an outline is passed over for the next best if another isn't near it" {
  expect representatives([skewed(100)] + plates([103, 100]), 2) == [1]
  expect representatives([skewed(100)] + plates([103, 100, 98]), 2) == [2]
}

test "a piece keeps its first outline if the others aren't all near a better one" {
  expect representatives([skewed(100)] + plates([103, 98]), 2) == [0]
}

test "an outline is chosen if the farthest from it is just N away" {
  expect listing([skewed(100)] + plates([102, 98]), turning, 2)[0].1.last()
    == (2, false, Whole(200))
}

test "a plate says none if its symmetric copy is too far from another" with scenarios {
  input = """
    a: POLYGON ((0 0, 100 0, 101 40, 0 40))
    b: POLYGON ((0 0, 98 0, 98 40, 0 40))
    c: POLYGON ((0 0, 102 0, 103 40, 0 40))
    """
  stdout = """
    3 outlines, 1 piece (any turn, no flipping, no scaling, within 2)

    Piece  Quantity  Near  Representative  Corners  Holes  Symmetry
        1         3     2  a (line 1)            4      0  none

    Piece 1: a (line 1)
      b (line 2)  near copy  off by up to 1.72
      c (line 3)  near copy  off by up to 1.00

    """
  with_tool(() => {
    expect run_command("--within 2", input: input) == CommandResult { stdout }
  })
}
