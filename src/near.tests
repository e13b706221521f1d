// Near copies, with `--within`. For the outline that a piece is shown by, see representative.tests.
import server/scenarios { CommandResult, run_command }
import ./helpers { polygon, turning }
import ./main { with_tool }
import ./model
import ./near_model
import ./random_drawings
import ./rules { Turns }
import ./warnings { straight_warning, stray_warning }

const flipping = Rules { ..turning, may_flip: true }

// Each representative, with the index, the flip and the gap of each of its near copies.
pub type Listing = List<(Int, List<(Int, Bool, Whole)>)>

pub fn listing(shapes: [Shape], rules: Rules, within: Int) -> Listing {
  group(shapes, rules, Whole(within)).map(piece => {
    near = piece.near_copies.map(member => {
      (Int(member.index), member.fit.placement.flips, member.fit.gap)
    })

    (Int(piece.representative), near.sorted())
  })
}

pub fn plates(lengths: [Int]) -> List<Shape> {
  lengths.map(length => polygon("0 0, {length} 0, {length} 40, 0 40"))
}

// What counts as near

test "a copy that was turned and rounded is a near copy" with scenarios {
  input = """
    a: POLYGON ((0 0, 150 0, 150 50, 50 50, 50 100, 0 100))
    b: POLYGON ((300 0, 430 75, 405 118, 318 68, 293 112, 250 87))
    c: POLYGON ((0 200, 150 200, 150 250, 50 250, 50 300, 0 300))
    d: POLYGON ((0 300, -75 430, -118 405, -68 318, -112 293, -87 250))
    e: POLYGON ((600 300, 549 159, 502 176, 536 270, 489 287, 506 334))
    """
  stdout = """
    5 outlines, 2 different pieces (any turn, no flipping, no scaling, within 2)

    Piece  Quantity  Near  Representative  Corners  Holes  Symmetry
        1         4     2  a (line 1)            6      0  none
        2         1     0  e (line 5)            6      0  none

    Piece 1: a (line 1)
      b (line 2)  near copy          off by up to 0.43
      c (line 3)  move by (0, -200)  (x, y) -> (x, y - 200)
      d (line 4)  near copy          off by up to 0.43

    """
  with_tool(() => {
    expect run_command("--within 2", input: input) == CommandResult { stdout }
  })
}

test "a near copy is only turned as the options allow, and has as many corners" with scenarios {
  input = """
    a: POLYGON ((0 0, 150 0, 150 50, 50 50, 50 100, 0 100))
    b: POLYGON ((300 0, 430 75, 405 118, 318 68, 293 112, 250 87))
    c: POLYGON ((300 0, 300 151, 250 151, 250 50, 200 50, 200 0))
    d: POLYGON ((0 200, 75 199, 150 200, 150 250, 50 250, 50 300, 0 300))
    """
  stdout = """
    4 outlines, 3 different pieces (quarter turns, no flipping, no scaling, within 2)

    Piece  Quantity  Near  Representative  Corners  Holes  Symmetry
        1         2     1  a (line 1)            6      0  none
        2         1     0  b (line 2)            6      0  none
        3         1     0  d (line 4)            7      0  none

    Piece 1: a (line 1)
      c (line 3)  near copy  off by up to 0.67

    """
  with_tool(() => {
    expect run_command("--turns quarter --within 2", input: input)
      == CommandResult { stdout, stderr: straight_warning(4) }
  })
}

test "a near copy's holes are paired too, and it's still warned of" with scenarios {
  input = """
    a: POLYGON ((0 0, 200 0, 0 100), (0 20, 10 20, 0 30), (60 20, 70 20, 60 30))
    b: POLYGON ((0 0, 200 0, 0 100), (61 31, 71 21, 61 21), (-1 20, 9 20, -1 30))
    c: POLYGON ((0 0, 200 0, 0 100), (0 20, 10 20, 0 30), (63 20, 73 20, 63 30))
    d: POLYGON ((0 0, 200 0, 0 100), (0 20, 10 20, 0 30))
    """
  stdout = """
    4 outlines, 3 different pieces (any turn, no flipping, no scaling, within 2)

    Piece  Quantity  Near  Representative  Corners  Holes  Symmetry
        1         2     1  a (line 1)            3      2  none
        2         1     0  c (line 3)            3      2  none
        3         1     0  d (line 4)            3      1  none

    Piece 1: a (line 1)
      b (line 2)  near copy  off by up to 1.42

    """
  with_tool(() => {
    expect run_command("--within 2", input: input)
      == CommandResult { stdout, stderr: stray_warning(2) }
  })
}

test "a gap is exact for coordinates of any size" with scenarios {
  input = """
    a: POLYGON ((0 0, 300000000000000000000 0, 300000000000000000000 100000000000000000000, 0 100000000000000000000))
    b: POLYGON ((0 0, 300000000000000000002 0, 300000000000000000002 100000000000000000000, 0 100000000000000000000))
    c: POLYGON ((0 0, 299999999999999999997 0, 299999999999999999997 100000000000000000000, 0 100000000000000000000))
    """
  stdout = """
    3 outlines, 2 different pieces (any turn, no flipping, no scaling, within 1)

    Piece  Quantity  Near  Representative  Corners  Holes  Symmetry
        1         2     1  a (line 1)            4      0  half turn, 2 mirror lines
        2         1     0  c (line 3)            4      0  half turn, 2 mirror lines

    Piece 1: a (line 1)
      symmetry    turn 180° around (150000000000000000000, 50000000000000000000)  (x, y) -> (-x + 300000000000000000000, -y + 100000000000000000000)
      symmetry    mirror in the line x = 150000000000000000000                    (x, y) -> (-x + 300000000000000000000, y)
      symmetry    mirror in the line y = 50000000000000000000                     (x, y) -> (x, -y + 100000000000000000000)
      b (line 2)  near copy                                                       off by up to 1.00

    Piece 2: c (line 3)
      symmetry  turn 180° around (299999999999999999997/2, 50000000000000000000)  (x, y) -> (-x + 299999999999999999997, -y + 100000000000000000000)
      symmetry  mirror in the line x = 299999999999999999997/2                    (x, y) -> (-x + 299999999999999999997, y)
      symmetry  mirror in the line y = 50000000000000000000                       (x, y) -> (x, -y + 100000000000000000000)

    """
  with_tool(() => {
    expect run_command("--within 1", input: input) == CommandResult { stdout }
  })
}

test "a mirror image needs a flip unless turning alone brings it near" {
  shapes = [
    polygon("0 0, 100 0, 52 80"),
    polygon("0 0, 100 0, 48 80"),
    polygon("0 0, 100 0, 47 80"),
  ]
  expect listing(shapes[..2], turning, 1) == [(0, []), (1, [])]
  expect listing(shapes[..2], turning, 2) == [(0, [(1, false, Whole(144))])]
  expect listing([shapes[0], shapes[2]], flipping, 1) == [(0, [(1, true, Whole(36))])]
  expect listing([shapes[0], shapes[2]], flipping, 3) == [(0, [(1, false, Whole(180))])]
}

test "a near copy is flipped only if it has to be" with scenarios {
  input = """
    a: POLYGON ((0 0, 150 0, 150 50, 50 50, 50 100, 0 100))
    b: POLYGON ((300 0, 430 75, 405 118, 318 68, 293 112, 250 87))
    c: POLYGON ((-300 0, -430 75, -405 118, -318 68, -293 112, -250 87))
    d: POLYGON ((600 300, 549 159, 502 176, 536 270, 489 287, 506 334))
    e: POLYGON ((-500 0, -650 0, -650 50, -550 50, -550 100, -500 100))
    """
  stdout = """
    5 outlines, 1 piece (any turn, flipping, no scaling, within 2)

    Piece  Quantity  Near  Representative  Corners  Holes  Symmetry
        1         5     3  a (line 1)            6      0  none

    Piece 1: a (line 1)
      b (line 2)  near copy                off by up to 0.43
      c (line 3)  flipped near copy        off by up to 0.43
      d (line 4)  flipped near copy        off by up to 0.04
      e (line 5)  flip, move by (-500, 0)  (x, y) -> (-x - 500, y)

    """
  with_tool(() => {
    expect run_command("--flip --within 2", input: input) == CommandResult { stdout }
  })
}

// Which piece a near copy joins

test "a near copy is listed with the nearest representative" with scenarios {
  input = """
    a: POLYGON ((0 0, 100 0, 100 40, 0 40))
    b: POLYGON ((0 50, 106 50, 106 90, 0 90))
    c: POLYGON ((0 100, 108 100, 108 140, 0 140))
    d: POLYGON ((0 150, 105 150, 105 190, 0 190))
    e: POLYGON ((0 200, 104 200, 104 240, 0 240))
    f: POLYGON ((0 250, 106 250, 106 290, 0 290))
    """
  stdout = """
    6 outlines, 2 different pieces (any turn, no flipping, no scaling, within 3)

    Piece  Quantity  Near  Representative  Corners  Holes  Symmetry
        1         4     3  a (line 1)            4      0  half turn, 2 mirror lines
        2         2     1  c (line 3)            4      0  half turn, 2 mirror lines

    Piece 1: a (line 1)
      symmetry    turn 180° around (50, 20)  (x, y) -> (-x + 100, -y + 40)
      symmetry    mirror in the line x = 50  (x, y) -> (-x + 100, y)
      symmetry    mirror in the line y = 20  (x, y) -> (x, -y + 40)
      b (line 2)  near copy                  off by up to 3.00
      e (line 5)  near copy                  off by up to 2.00
      f (line 6)  near copy                  off by up to 3.00

    Piece 2: c (line 3)
      symmetry    turn 180° around (54, 120)  (x, y) -> (-x + 108, -y + 240)
      symmetry    mirror in the line x = 54   (x, y) -> (-x + 108, y)
      symmetry    mirror in the line y = 120  (x, y) -> (x, -y + 240)
      d (line 4)  near copy                   off by up to 1.50

    """
  with_tool(() => {
    expect run_command("--within 3", input: input) == CommandResult { stdout }
  })
}

test "being near a near copy counts for nothing" {
  expect listing(plates([100, 102, 104]), turning, 1) == [(0, [(1, false, Whole(100))]), (2, [])]
}

test "a piece joins the nearest representative, and the earliest on a tie" {
  expect listing(plates([100, 108, 105, 104]), turning, 3)
    == [(0, [(3, false, Whole(200))]), (1, [(2, false, Whole(150))])]
}

test "a near copy stays where it is when a nearer representative comes later" {
  expect listing(plates([100, 106, 107]), turning, 3) == [(0, [(1, false, Whole(300))]), (2, [])]
}

// Both, on generated drawings

test "the pieces and their near copies agree with the model" (
  seed: u64,
  turns: Turns,
  may_flip: Bool,
) {
  within = [1, 2, 4, 100][Int(seed % 4)]
  rules = Rules { turns, may_flip, may_scale: false }
  expect_as_in_model(random_drawings.rough(seed), rules, within)
}

pub fn expect_as_in_model(drawn: [model.Polygon], rules: Rules, within: Int) {
  expected = near_model.expected_pieces(drawn, rules, within).map(joined => {
    near = joined.near_copies.map(((index, flips, gap)) => (index, flips, Whole(gap)))
    (joined.piece.representative, near)
  })

  expect listing(drawn.map(model.shape_of), rules, within) == expected
}
