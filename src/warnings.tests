// What the real main warns of. The geometry behind each warning is tested beside its own code.
import server/scenarios { CommandResult, run_command }
import ./main { list_for, triangle, with_tool }
import ./model
import ./near_model
import ./random_drawings
import ./rules { Rules }
import ./warning_model
import ./whole { Whole }

pub fn stray_warning(line: Int) -> Text {
  "match-shapes: warning: line {line}: a hole reaches outside its outline\n"
}

fn twice_warning(line: Int) -> Text {
  "match-shapes: warning: line {line}: a hole is written twice\n"
}

pub fn straight_warning(line: Int) -> Text {
  "match-shapes: warning: line {line}: a corner is almost straight, "
    + "so rounded copies may be listed as other pieces\n"
}

// A hole that reaches outside

const plate = "POLYGON ((0 0, 12 0, 0 9), (1 1, 3 1, 1 2))\n"
const hole_first = "POLYGON ((1 1, 3 1, 1 2), (0 0, 12 0, 0 9))\n"

test "a hole outside its outline is warned of, and the list is kept" with scenarios {
  stdout = """
    2 outlines, 2 different pieces (any turn, no flipping, no scaling)

    Piece  Quantity  Representative  Corners  Holes  Symmetry
        1         1  a (line 1)            3      1  none
        2         1  b (line 2)            3      1  none

    """
  with_tool(() => {
    expect run_command("", input: "a: {plate}b: {hole_first}")
      == CommandResult { stdout, stderr: stray_warning(2) }
  })
}

test "a copy is warned of too" with scenarios {
  input = """
    a: POLYGON ((0 0, 15 0, 15 5, 5 5, 5 10, 0 10), (2 2, 6 6, 2 4))
    b: POLYGON ((20 0, 35 0, 35 5, 25 5, 25 10, 20 10), (22 2, 26 6, 22 4))
    """
  stdout = """
    2 outlines, 1 piece (any turn, no flipping, no scaling)

    Piece  Quantity  Representative  Corners  Holes  Symmetry
        1         2  a (line 1)            6      1  none

    Piece 1: a (line 1)
      b (line 2)  move by (-20, 0)  (x, y) -> (x - 20, y)

    """
  with_tool(() => {
    expect run_command("", input: input)
      == CommandResult { stdout, stderr: stray_warning(1) + stray_warning(2) }
  })
}

test "each outline is warned of once, in the drawing's order" with scenarios {
  two_strays = "POLYGON ((0 0, 4 0, 0 3), (5 5, 6 5, 5 6), (7 7, 8 7, 7 8))\n"
  touching = "POLYGON ((0 0, 12 0, 0 9), (0 0, 8 3, 1 2))\n"
  with_tool(() => {
    expect run_command("", input: "#title\n{hole_first}{two_strays}{touching}{hole_first}").stderr
      == stray_warning(2) + stray_warning(3) + stray_warning(5)
  })
}

// A hole that's written twice

test "a hole that's written twice is warned of, but not one inside another" with scenarios {
  input = """
    a: POLYGON ((0 0, 12 0, 0 9), (1 1, 5 1, 1 4))
    b: POLYGON ((0 0, 12 0, 0 9), (1 1, 5 1, 1 4), (5 1, 3 1, 1 1, 1 4, 5 1))
    c: POLYGON ((0 0, 12 0, 0 9), (1 1, 7 1, 1 5), (2 2, 4 2, 2 3))
    """
  stdout = """
    3 outlines, 3 different pieces (any turn, no flipping, no scaling)

    Piece  Quantity  Representative  Corners  Holes  Symmetry
        1         1  a (line 1)            3      1  none
        2         1  b (line 2)            3      2  none
        3         1  c (line 3)            3      2  none

    """
  with_tool(() => {
    expect run_command("", input: input) == CommandResult { stdout, stderr: twice_warning(2) }
  })
}

// An almost straight corner

test "a plate that's split by a point along its edge is warned of" with scenarios {
  input = """
    a: POLYGON ((0 0, 500 0, 1000 0, 1000 400, 0 400))
    b: POLYGON ((0 0, 453 211, 906 423, 737 785, -169 363))
    """
  stdout = """
    2 outlines, 2 different pieces (any turn, no flipping, no scaling, within 3)

    Piece  Quantity  Near  Representative  Corners  Holes  Symmetry
        1         1     0  a (line 1)            4      0  half turn, 2 mirror lines
        2         1     0  b (line 2)            5      0  none

    Piece 1: a (line 1)
      symmetry  turn 180° around (500, 200)  (x, y) -> (-x + 1000, -y + 400)
      symmetry  mirror in the line x = 500   (x, y) -> (-x + 1000, y)
      symmetry  mirror in the line y = 200   (x, y) -> (x, -y + 400)

    """
  with_tool(() => {
    expect run_command("--within 3", input: input)
      == CommandResult { stdout, stderr: straight_warning(2) }
  })
}

test "a hole's almost straight corner is warned of once, at the representative" with scenarios {
  input = """
    a: POLYGON ((0 0, 200 0, 201 200, 0 200), (50 50, 100 49, 150 50, 150 120, 50 120))
    b: POLYGON ((0 0, 200 0, 200 200, 0 200), (50 50, 100 49, 150 50, 150 120, 50 120))
    c: POLYGON ((300 0, 500 0, 500 200, 300 200), (350 50, 400 49, 450 50, 450 120, 350 120))
    """
  stdout = """
    3 outlines, 1 piece (any turn, no flipping, no scaling, within 2)

    Piece  Quantity  Near  Representative  Corners  Holes  Symmetry
        1         3     1  b (line 2)            4      1  1 mirror line

    Piece 1: b (line 2)
      symmetry    mirror in the line x = 100  (x, y) -> (-x + 200, y)
      a (line 1)  near copy                   off by up to 0.64
      c (line 3)  move by (-300, 0)           (x, y) -> (x - 300, y)

    """
  with_tool(() => {
    expect run_command("--within 2", input: input)
      == CommandResult { stdout, stderr: straight_warning(2) }
  })
}

test "a corner is almost straight at 1.4 from the edge, but not at 1.6" with scenarios {
  input = """
    a: POLYGON ((0 0, 40 32, 80 60, 80 0))
    b: POLYGON ((0 0, 123 94, 160 120, 160 0))
    """
  stdout = """
    2 outlines, 2 different pieces (any turn, no flipping, no scaling, within 1)

    Piece  Quantity  Near  Representative  Corners  Holes  Symmetry
        1         1     0  a (line 1)            4      0  none
        2         1     0  b (line 2)            4      0  none

    """
  with_tool(() => {
    expect run_command("--within 1", input: input)
      == CommandResult { stdout, stderr: straight_warning(2) }
  })
}

// All three together

test "one line's warnings are in the order outside, twice, almost straight" with scenarios {
  input =
    "POLYGON ((0 0, 50 1, 100 0, 0 90), (-5 5, 9 5, 5 9), (9 5, -5 5, 5 9), (5 9, 9 5, -5 5))\n"
  with_tool(() => {
    expect run_command("--within 1", input: input.repeat(2)).stderr
      == stray_warning(1)
        + twice_warning(1)
        + straight_warning(1)
        + stray_warning(2)
        + twice_warning(2)
  })
}

test "a run that stops at a mistake gives no warnings" with scenarios {
  with_tool(() => {
    stopped = run_command("", input: "b: {hole_first}## a: {triangle}")
    expect stopped.exit_code == 1 and stopped.stdout == ""
    expect stopped.stderr.lines() is [message] and message.contains("line 2, column 1")
  })
}

// Without `--within`, `representatives` is left empty.
fn expected_warnings(drawn: [model.Polygon], representatives: [Int]) -> Text {
  var text = ""
  for index, polygon in drawn {
    if containment.has_stray_hole(model.shape_of(polygon)) { text.add(stray_warning(index + 1)) }
    if warning_model.has_repeated_hole(polygon) { text.add(twice_warning(index + 1)) }
    if representatives.has(index) and warning_model.has_almost_straight_corner(polygon) {
      text.add(straight_warning(index + 1))
    }
  }

  text
}

test "a warning never changes the parts list" (seed: u64) with scenarios {
  drawn = model.random_drawing(seed)
  input = drawn.map(model.wkt).join("\n")
  stdout = list_for(drawn, Rules { turns: :any, may_flip: true, may_scale: true })
  stderr = expected_warnings(drawn, [])
  with_tool(() => {
    expect run_command("--flip --scale", input: input) == CommandResult { stdout, stderr }
  })
}

test "each warning is given just when its rule says, in order, and changes nothing else" (
  seed: u64,
  may_flip: Bool,
) with scenarios {
  (within, rules) = (each(0, 1, 3), Rules { turns: :any, may_flip, may_scale: false })
  drawn = random_drawings.for_warnings(seed)
  shown =
    near_model.expected_pieces(drawn, rules, within).map(joined => joined.piece.representative)
  stderr = expected_warnings(drawn, if within > 0 { shown } else { [] })
  input = drawn.map(model.wkt).join("\n")
  units: Whole? = if within > 0 { Whole(within) } else { none }
  stdout = list_for(drawn, rules, units)
  options = (if may_flip { "--flip " } else { "" })
    + if within > 0 { "--within {within}" } else { "" }
  with_tool(() => {
    expect run_command(options, input: input) == CommandResult { stdout, stderr }
  })
}
