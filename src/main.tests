// Runs the real main on a simulated machine. So do the tests of each other subject: drawing.tests
// for reading, near.tests for near copies, representative.tests and warnings.tests.
import server/scenarios { CommandResult, run_command, start_command }

pub const triangle = "POLYGON ((0 0, 4 0, 0 3))\n"

pub fn with_tool(scene: fn()) {
  scenarios.run(main, autostart: false, files: [("in", triangle)], scene)
}

// Input, output and exit codes

test "reads a file or standard input" with scenarios {
  with_tool(() => {
    from_file = run_command("in")
    expect from_file.exit_code == 0 and from_file.stdout.starts_with("1 outline")
    expect run_command("", input: triangle) == from_file
    expect run_command("-", input: triangle) == from_file
  })
}

test "a missing file or a wrong option exits with 2" with scenarios {
  with_tool(() => {
    expect run_command("x")
      == CommandResult { exit_code: 2, stderr: "match-shapes: \"x\": no such file or folder\n" }
    expect run_command("--spin in").exit_code == 2
  })
}

test "a reader that goes away ends the tool with 141" with scenarios {
  with_tool(() => {
    process = start_command("in")
    process.close_output()
    expect process.wait_for_exit(1m) == 141
  })
}

// The list

const shelf: [u8] = embed "../examples/shelf.txt"

fn shelf_list(options: Str) -> Text { run_command(options, input: shelf.utf8_lossy()).stdout }

test "prints the parts list, with a motion for every copy" with scenarios {
  with_tool(() => {
    expect shelf_list("--flip --scale") == """
      7 outlines, 2 different pieces (any turn, flipping, scaling)

      Piece  Quantity  Representative    Corners  Holes  Symmetry
          1         4  bracket (line 2)        6      0  none
          2         3  plate (line 6)          4      1  half turn, 2 mirror lines

      Piece 1: bracket (line 2)
        upright (line 3)   turn -90°, move by (0, 30)             (x, y) -> (y, -x + 30)
        tilted (line 4)    turn about -53.13°, move by (-24, 32)  (x, y) -> ((3x + 4y - 120)/5, (-4x + 3y + 160)/5)
        mirrored (line 5)  flip, move by (70, 0)                  (x, y) -> (-x + 70, y)

      Piece 2: plate (line 6)
        symmetry        turn 180° around (4, 23)         (x, y) -> (-x + 8, -y + 46)
        symmetry        mirror in the line x = 4         (x, y) -> (-x + 8, y)
        symmetry        mirror in the line y = 23        (x, y) -> (x, -y + 46)
        spare (line 7)  turn 90°, move by (28, 10)       (x, y) -> (-y + 28, x + 10)
        large (line 8)  scale by 1/2, move by (-10, 10)  (x, y) -> ((x - 20)/2, (y + 20)/2)

      """
  })
}

test "an empty drawing has no pieces" with scenarios {
  with_tool(() => {
    expect run_command("", input: "") == CommandResult {
      stdout: "0 outlines, 0 different pieces (any turn, no flipping, no scaling)\n",
    }
  })
}

test "a name can't send commands to the terminal" with scenarios {
  with_tool(() => {
    listed = run_command("", input: "a\u{1b}[2J: {triangle}".repeat(2)).stdout
    expect listed.contains("[2J (line 2)") and not listed.contains("\u{1b}")
  })
}

// The options

test "each option changes what matches" with scenarios {
  (options, heading) = each(
    ("", "4 different pieces (any turn, no flipping, no scaling)"),
    ("--flip", "3 different pieces (any turn, flipping, no scaling)"),
    ("--scale", "3 different pieces (any turn, no flipping, scaling)"),
    ("--turns quarter", "5 different pieces (quarter turns, no flipping, no scaling)"),
    ("--turns half", "7 different pieces (half turns, no flipping, no scaling)"),
    ("--turns no --flip", "6 different pieces (no turning, flipping, no scaling)"),
  )
  with_tool(() => {
    expect shelf_list(options).lines()[0] == "7 outlines, {heading}"
  })
}

test "a top-to-bottom mirror image needs a half turn as well as a flip" with scenarios {
  input = triangle + "POLYGON ((0 0, 4 0, 0 -3))\nPOLYGON ((0 0, -4 0, 0 3))\n"
  stdout = """
    3 outlines, 2 different pieces (no turning, flipping, no scaling)

    Piece  Quantity  Representative  Corners  Holes  Symmetry
        1         2  line 1                3      0  none
        2         1  line 2                3      0  none

    Piece 1: line 1
      line 3  flip  (x, y) -> (-x, y)

    """
  with_tool(() => {
    expect run_command("--flip --turns no", input: input) == CommandResult { stdout }
    expect run_command("--flip --turns half", input: input).stdout
      .starts_with("3 outlines, 1 piece")
  })
}

test "--within takes a whole number, 1 or more, and can't go with --scale" with scenarios {
  rest = each(" 0", " -1", " -0", " 1.5", " 1e3", " two", "=", "", " --flip", " 2 --scale")
  with_tool(() => {
    refused = run_command("--within{rest}", input: triangle)
    expect refused.exit_code == 2 and refused.stdout == ""
    expect refused.stderr.lines()[0].contains("--within")
  })
}

test "the N of --within may be of any size" with scenarios {
  huge = "9".repeat(each(1, 19, 400, 6000))
  input = triangle + "POLYGON ((0 0, 5 0, 0 3))\n"
  with_tool(() => {
    expect run_command("--within +0{huge}", input: input).stdout.lines()[0]
      == "2 outlines, 1 piece (any turn, no flipping, no scaling, within {huge})"
  })
}
