// These tests run the real main on a simulated machine.
import server/scenarios { CommandResult, run_command, start_command }

const triangle = "POLYGON ((0 0, 4 0, 0 3))\n"

fn with_tool(scene: fn()) {
  scenarios.run(main, autostart: false, files: [("in", triangle)], scene)
}

test "reads a file or standard input" with scenarios {
  with_tool(() => {
    from_file = run_command("in")
    expect from_file.exit_code == 0 and from_file.stdout.starts_with("1 outline")
    expect run_command("", input: triangle) == from_file
    expect run_command("-", input: triangle) == from_file
  })
}

test "a mistake in the drawing exits with 1, and prints no list" with scenarios {
  with_tool(() => {
    expect run_command("", input: triangle + "POLYGON ((0 0, 0.5 0, 0 1))") == CommandResult {
      exit_code: 1,
      stderr: "match-shapes: line 2, column 16: expected a whole number\n",
    }
  })
}

test "a missing file or a wrong option exits with 2" with scenarios {
  with_tool(() => {
    expect run_command("x")
      == CommandResult { exit_code: 2, stderr: "match-shapes: \"x\": no such file or folder\n" }
    expect run_command("--spin in").exit_code == 2
  })
}

test "a reader that goes away ends the tool with 141" with scenarios {
  with_tool(() => {
    process = start_command("in")
    process.close_output()
    expect process.wait_for_exit(1m) == 141
  })
}
