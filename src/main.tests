// Runs the real main on a simulated machine. So do the tests of each other subject: drawing.tests
// for reading, near.tests for near copies, representative.tests and warnings.tests.
import server/scenarios { CommandResult, run_command, start_command }
import ./model

pub const triangle = "POLYGON ((0 0, 4 0, 0 3))\n"

pub fn with_tool(scene: fn()) {
  scenarios.run(main, autostart: false, files: [("in", triangle)], scene)
}

// The list that main prints for a drawing.
pub fn list_for(drawn: [model.Polygon], rules: Rules, within: Whole? = none) -> Text {
  outlines = drawing.parse(drawn.map(model.wkt).join("\n"))
  report.parts_list(outlines, find_pieces(outlines, rules, within), rules, within)
}

// Input, output and exit codes

test "reads a file or standard input" with scenarios {
  with_tool(() => {
    from_file = run_command("in")
    expect from_file.exit_code == 0 and from_file.stdout.starts_with("1 outline")
    expect run_command("", input: triangle) == from_file
    expect run_command("-", input: triangle) == from_file
  })
}

test "a missing file or a wrong option exits with 2" with scenarios {
  with_tool(() => {
    expect run_command("x")
      == CommandResult { exit_code: 2, stderr: "match-shapes: \"x\": no such file or folder\n" }
    expect run_command("missing.txt") == CommandResult {
      exit_code: 2,
      stderr: "match-shapes: \"missing.txt\": no such file or folder\n",
    }

    expect run_command("--spin in").exit_code == 2
  })
}

test "a reader that goes away ends the tool with 141" with scenarios {
  with_tool(() => {
    process = start_command("in")
    process.close_output()
    expect process.wait_for_exit(1m) == 141
  })
}

// The list

const shelf: [u8] = embed "../examples/shelf.txt"

fn shelf_list(options: Str) -> Text { run_command(options, input: shelf.utf8_lossy()).stdout }

test "prints the parts list, with a motion for every copy" with scenarios {
  with_tool(() => {
    expect shelf_list("--flip --scale") == """
      7 outlines, 2 different pieces (any turn, flipping, scaling)

      Piece  Quantity  Representative    Corners  Holes  Symmetry
          1         4  bracket (line 2)        6      0  none
          2         3  plate (line 6)          4      1  half turn, 2 mirror lines

      Piece 1: bracket (line 2)
        upright (line 3)   turn -90°, move by (0, 30)             (x, y) -> (y, -x + 30)
        tilted (line 4)    turn about -53.13°, move by (-24, 32)  (x, y) -> ((3x + 4y - 120)/5, (-4x + 3y + 160)/5)
        mirrored (line 5)  flip, move by (70, 0)                  (x, y) -> (-x + 70, y)

      Piece 2: plate (line 6)
        symmetry        turn 180° around (4, 23)         (x, y) -> (-x + 8, -y + 46)
        symmetry        mirror in the line x = 4         (x, y) -> (-x + 8, y)
        symmetry        mirror in the line y = 23        (x, y) -> (x, -y + 46)
        spare (line 7)  turn 90°, move by (28, 10)       (x, y) -> (-y + 28, x + 10)
        large (line 8)  scale by 1/2, move by (-10, 10)  (x, y) -> ((x - 20)/2, (y + 20)/2)

      """
  })
}

test "an empty drawing has no pieces" with scenarios {
  with_tool(() => {
    expect run_command("", input: "") == CommandResult {
      stdout: "0 outlines, 0 different pieces (any turn, no flipping, no scaling)\n",
    }

    expect run_command("--within 2", input: "# nothing to cut\n\n") == CommandResult {
      stdout: "0 outlines, 0 different pieces (any turn, no flipping, no scaling, within 2)\n",
    }
  })
}

test "a name can't send commands to the terminal" with scenarios {
  with_tool(() => {
    listed = run_command("", input: "a\u{1b}[2J: {triangle}".repeat(2)).stdout
    expect listed.contains("[2J (line 2)") and not listed.contains("\u{1b}")
  })
}

// The options

test "each option changes what matches" with scenarios {
  (options, heading) = each(
    ("", "4 different pieces (any turn, no flipping, no scaling)"),
    ("--flip", "3 different pieces (any turn, flipping, no scaling)"),
    ("--scale", "3 different pieces (any turn, no flipping, scaling)"),
    ("--turns quarter", "5 different pieces (quarter turns, no flipping, no scaling)"),
    ("--turns half", "7 different pieces (half turns, no flipping, no scaling)"),
    ("--turns no --flip", "6 different pieces (no turning, flipping, no scaling)"),
  )
  with_tool(() => {
    expect shelf_list(options).lines()[0] == "7 outlines, {heading}"
  })
}

test "a copy may be scaled by any amount, but its holes have to be too" with scenarios {
  parts = """
    POLYGON ((0 0, 12 0, 0 8), (2 2, 4 2, 2 4))
    POLYGON ((30 0, 54 0, 30 16), (34 4, 38 4, 34 8))
    POLYGON ((0 20, 12 32, -8 28), (0 24, 2 26, -2 26))
    POLYGON ((0 0, -36 0, 0 24), (-6 6, -12 6, -6 12))
    POLYGON ((0 0, 24 0, 0 16), (2 2, 4 2, 2 4))
    """
  stdout = """
    5 outlines, 2 different pieces (any turn, flipping, scaling)

    Piece  Quantity  Representative  Corners  Holes  Symmetry
        1         4  line 1                3      1  none
        2         1  line 5                3      1  none

    Piece 1: line 1
      line 2  scale by 1/2, move by (-15, 0)                     (x, y) -> ((x - 30)/2, (y)/2)
      line 3  turn -45°, scale by sqrt(1/2), move by (-10, -10)  (x, y) -> ((x + y - 20)/2, (-x + y - 20)/2)
      line 4  flip, scale by 1/3                                 (x, y) -> ((-x)/3, (y)/3)

    """
  with_tool(() => {
    scenarios.write_file("parts.txt", parts)
    expect run_command("--flip --scale parts.txt") == CommandResult { stdout }
  })
}

test "half turns don't match a copy that's turned by a quarter" with scenarios {
  input = """
    POLYGON ((0 0, 15 0, 15 5, 5 5, 5 10, 0 10))
    POLYGON ((40 10, 25 10, 25 5, 35 5, 35 0, 40 0))
    POLYGON ((60 0, 60 15, 55 15, 55 5, 50 5, 50 0))
    POLYGON ((70 15, 70 0, 75 0, 75 10, 80 10, 80 15))
    """
  stdout = """
    4 outlines, 2 different pieces (half turns, no flipping, no scaling)

    Piece  Quantity  Representative  Corners  Holes  Symmetry
        1         2  line 1                6      0  none
        2         2  line 3                6      0  none

    Piece 1: line 1
      line 2  turn 180°, move by (40, 10)  (x, y) -> (-x + 40, -y + 10)

    Piece 2: line 3
      line 4  turn 180°, move by (130, 15)  (x, y) -> (-x + 130, -y + 15)

    """
  with_tool(() => {
    expect run_command("--turns half", input: input) == CommandResult { stdout }
  })
}

test "a top-to-bottom mirror image needs a half turn as well as a flip" with scenarios {
  input = triangle + "POLYGON ((0 0, 4 0, 0 -3))\nPOLYGON ((0 0, -4 0, 0 3))\n"
  stdout = """
    3 outlines, 2 different pieces (no turning, flipping, no scaling)

    Piece  Quantity  Representative  Corners  Holes  Symmetry
        1         2  line 1                3      0  none
        2         1  line 2                3      0  none

    Piece 1: line 1
      line 3  flip  (x, y) -> (-x, y)

    """
  with_tool(() => {
    expect run_command("--flip --turns no", input: input) == CommandResult { stdout }
    expect run_command("--flip --turns half", input: input).stdout
      .starts_with("3 outlines, 1 piece")
  })
}

test "--within takes a whole number, 1 or more, and can't go with --scale" with scenarios {
  rest = each(" 0", " -1", " -0", " 1.5", " 1e3", " two", "=", "", " --flip", " 2 --scale")
  with_tool(() => {
    refused = run_command("--within{rest}", input: triangle)
    expect refused.exit_code == 2 and refused.stdout == ""
    expect refused.stderr.lines()[0].contains("--within")
  })
}

test "the N of --within may be of any size" with scenarios {
  huge = "9".repeat(each(1, 19, 400, 6000))
  input = triangle + "POLYGON ((0 0, 5 0, 0 3))\n"
  with_tool(() => {
    expect run_command("--within +0{huge}", input: input).stdout.lines()[0]
      == "2 outlines, 1 piece (any turn, no flipping, no scaling, within {huge})"
  })
}
