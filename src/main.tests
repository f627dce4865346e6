// These tests run the real main on a simulated machine.
import server/scenarios { CommandResult, run_command, start_command }

const sound_garage = "Level 1\n PP\nI>>O\n"

fn with_tool(scene: fn()) {
  scenarios.run(main, autostart: false, files: [("garage.txt", sound_garage)], scene)
}

test "reads a file, or standard input" with scenarios {
  with_tool(() => {
    expected = CommandResult { stdout: "1 level, 2 spaces.\n" }
    expect run_command("garage.txt") == expected
    expect run_command("", input: sound_garage) == expected
    expect run_command("-", input: sound_garage) == expected
  })
}

test "an unmatched ramp is listed at each of its ends, and exits with 1" with scenarios {
  with_tool(() => {
    expect run_command("", input: "Level 1\nO<I>a\nLevel 2\nI>a") == CommandResult {
      exit_code: 1,
      stdout: """
        2 levels, 0 spaces.

        Unmatched ramps
          Level 1, line 2, column 5: ramp a has arrows pointing into both ends
          Level 2, line 4, column 3: ramp a has arrows pointing into both ends

        """,
    }
  })
}

test "each junction is listed with a sign for each way in" with scenarios {
  with_tool(() => {
    expect run_command("", input: "Level G\n..P\nI>+>+O\n..I.I").stdout == """
      1 level, 1 space.

      Exit signs
        Level G, line 3, column 3
          from the south: turn right
          from the west: straight on
          from the space to the north: turn left
        Level G, line 3, column 5
          from the south: turn right
          from the west: straight on

      """
  })
}

test "input that can't be read gives no report, and exits with 2" with scenarios {
  with_tool(() => {
    expect run_command("x")
      == CommandResult { exit_code: 2, stderr: "garage: \"x\": no such file or folder\n" }
    expect run_command("", input: "Level 1\nI>?")
      == CommandResult { exit_code: 2, stderr: "garage: line 2, column 3: unknown symbol '?'\n" }
    expect run_command("--colour").exit_code == 2
  })
}

test "a reader that goes away ends the tool with 141" with scenarios {
  with_tool(() => {
    process = start_command("garage.txt")
    process.close_output()
    expect process.wait_for_exit(1m) == 141
  })
}
