// These tests run the real main on a simulated machine.
import server/scenarios { CommandResult, run_command, start_command }

const sound_garage = "Level 1\n PP\nI>>O\n"

fn with_tool(scene: fn()) {
  scenarios.run(main, autostart: false, files: [("garage.txt", sound_garage)], scene)
}

test "reads a file, or standard input" with scenarios {
  with_tool(() => {
    expected = CommandResult { stdout: "1 level, 2 spaces, 2 usable.\n" }
    expect run_command("garage.txt") == expected
    expect run_command("", input: sound_garage) == expected
    expect run_command("-", input: sound_garage) == expected
  })
}

test "an unmatched ramp is listed at each of its ends, and exits with 1" with scenarios {
  with_tool(() => {
    expect run_command("", input: "Level 1\nO<I>a\nLevel 2\nI>a") == CommandResult {
      exit_code: 1,
      stdout: """
        2 levels, 0 spaces, 0 usable.

        Unmatched ramps
          Level 1, line 2, column 5: ramp a has arrows pointing into both ends
          Level 2, line 4, column 3: ramp a has arrows pointing into both ends

        Traps
          Level 1, line 2, column 3: no way out after going east from here
          Level 1, line 2, column 4: dead end at ramp a, which is closed or unmatched
          Level 2, line 4, column 1: this entrance leads to no exit
          Level 2, line 4, column 2: dead end at ramp a, which is closed or unmatched

        """,
    }
  })
}

test "each junction is listed with a sign for each way in" with scenarios {
  with_tool(() => {
    expect run_command("", input: "Level G\n..P\nI>+>+O\n..I.I").stdout == """
      1 level, 1 space, 1 usable.

      Exit signs
        Level G, line 3, column 3
          from the south: turn right
          from the west: straight on
          from the space to the north: turn left
        Level G, line 3, column 5
          from the south: turn right
          from the west: straight on

      """
  })
}

test "spaces that can't be used are listed in runs, with the reason" with scenarios {
  with_tool(() => {
    result = run_command("", input: "Level 1\n.PP.PPPPP.P\nI>>>>X>X>O\n........P\n.......I>O")
    expect result.exit_code == 1
    expect result.stdout.contains("""
      Spaces that can't be used
        Level 1, line 2, columns 2-3: can be reached, but not left
        Level 1, line 2, column 5: can be reached, but not left
        Level 1, line 2, column 6: blocked by a barrier
        Level 1, line 2, column 7: can't be reached or left
        Level 1, line 2, column 8: blocked by a barrier
        Level 1, line 2, column 9: can be left, but not reached
        Level 1, line 2, column 11: not open to any lane
        Level 1, line 4, column 9: unclear which lane is meant, so draw N, E, S or W for the open side

      """)
  })
}

test "a dead end says what's in the way" with scenarios {
  (lane, wording) = each(
    ("I>X", "dead end at a barrier"),
    ("I><", "dead end at an oncoming arrow"),
    ("I>I", "dead end at an entrance"),
    ("I>#", "dead end"),
    ("I+#", "dead end for drivers from the west"),
  )
  with_tool(() => {
    result = run_command("", input: "Level 1\n{lane}\n\nI>O")
    expect result.exit_code == 1
    expect result.stdout.contains("  Level 1, line 2, column 2: {wording}\n")
  })
}

test "a gap in the drawing is a problem, even if nobody is trapped" with scenarios {
  with_tool(() => {
    expect run_command("", input: "Level 1\n>O") == CommandResult {
      exit_code: 1,
      stdout: """
        1 level, 0 spaces, 0 usable.

        Gaps in the drawing
          There's no entrance (I).
          Level 1, line 2, column 1: nothing leads into this lane. Is a + missing?

        """,
    }

    expect run_command("", input: "Level 1\nI").stdout.contains("  There's no exit (O).\n")
  })
}

test "--spaces says which side of each space is open" with scenarios {
  with_tool(() => {
    expect run_command("--spaces", input: "Level 1\nPPPP\nI>>vP\n.P.O").stdout.ends_with("""
      All spaces
        Level 1, line 2, column 1: not open to any lane
        Level 1, line 2, columns 2-4: open to the south; usable
        Level 1, line 3, column 5: open to the west; usable
        Level 1, line 4, column 2: open to the north; usable

      """)
  })
}

const hospital: [u8] = embed "../examples/hospital.txt"
const hospital_report: [u8] = embed "../examples/hospital.report"

test "the example in README.md" with scenarios {
  with_tool(() => {
    expect run_command("", input: hospital.utf8_lossy())
      == CommandResult { exit_code: 1, stdout: hospital_report.utf8_lossy() }
  })
}

test "input that can't be read gives no report, and exits with 2" with scenarios {
  with_tool(() => {
    expect run_command("x")
      == CommandResult { exit_code: 2, stderr: "garage: \"x\": no such file or folder\n" }
    expect run_command("", input: "Level 1\nI>?")
      == CommandResult { exit_code: 2, stderr: "garage: line 2, column 3: unknown symbol '?'\n" }
    expect run_command("--colour").exit_code == 2
  })
}

test "a reader that goes away ends the tool with 141" with scenarios {
  with_tool(() => {
    process = start_command("garage.txt")
    process.close_output()
    expect process.wait_for_exit(1m) == 141
  })
}
