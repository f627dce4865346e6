// These tests run the real main on a simulated machine.
import server/scenarios { CommandResult, run_command, start_command }

const sound_garage = "Level 1\n PP\nI>>O\n"

fn with_tool(scene: fn()) {
  scenarios.run(main, autostart: false, files: [("garage.txt", sound_garage)], scene)
}

test "reads a file, or standard input" with scenarios {
  with_tool(() => {
    expected = CommandResult { stdout: "1 level, 2 spaces.\n" }
    expect run_command("garage.txt") == expected
    expect run_command("", input: sound_garage) == expected
    expect run_command("-", input: sound_garage) == expected
  })
}

test "input that can't be read gives no report, and exits with 2" with scenarios {
  with_tool(() => {
    expect run_command("x")
      == CommandResult { exit_code: 2, stderr: "garage: \"x\": no such file or folder\n" }
    expect run_command("", input: "Level 1\nI>?")
      == CommandResult { exit_code: 2, stderr: "garage: line 2, column 3: unknown symbol '?'\n" }
    expect run_command("--colour").exit_code == 2
  })
}

test "a reader that goes away ends the tool with 141" with scenarios {
  with_tool(() => {
    process = start_command("garage.txt")
    process.close_output()
    expect process.wait_for_exit(1m) == 141
  })
}
