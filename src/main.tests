// These tests run the real main on a simulated machine.
import server/scenarios { CommandResult, run_command, start_command }

const sound_garage = "Level 1\n PP\nI>>O\n"

fn with_tool(scene: fn()) {
  scenarios.run(main, autostart: false, files: [("garage.txt", sound_garage)], scene)
}

test "reads a file, or standard input" with scenarios {
  with_tool(() => {
    expected = CommandResult { stdout: "1 level, 2 spaces, 2 usable.\n" }
    expect run_command("garage.txt") == expected
    expect run_command("", input: sound_garage) == expected
    expect run_command("-", input: sound_garage) == expected
  })
}

test "an unmatched ramp is listed at each of its ends, and exits with 1" with scenarios {
  with_tool(() => {
    expect run_command("", input: "Level 1\nO<I>a\nLevel 2\nI>a") == CommandResult {
      exit_code: 1,
      stdout: """
        2 levels, 0 spaces, 0 usable.

        Unmatched ramps
          Level 1, line 2, column 5: ramp a has arrows pointing into both ends
          Level 2, line 4, column 3: ramp a has arrows pointing into both ends

        Traps
          Level 1, line 2, column 3: no way out after going east from here
          Level 1, line 2, column 4: dead end at ramp a, which is closed or unmatched
          Level 2, line 4, column 1: this entrance leads to no exit
          Level 2, line 4, column 2: dead end at ramp a, which is closed or unmatched

        """,
    }
  })
}

test "each junction is listed with a sign for each way in" with scenarios {
  with_tool(() => {
    expect run_command("", input: "Level G\n..P\nI>+>+O\n..I.I").stdout == """
      1 level, 1 space, 1 usable.

      Exit signs
        Level G, line 3, column 3
          from the south: turn right
          from the west: straight on
          from the space to the north: turn left
        Level G, line 3, column 5
          from the south: turn right
          from the west: straight on

      """
  })
}

test "spaces that can't be used are listed in runs, with the reason" with scenarios {
  with_tool(() => {
    result = run_command("", input: "Level 1\n.PP.PPPPP.P\nI>>>>X>X>O\n........P\n.......I>O")
    expect result.exit_code == 1
    expect result.stdout.contains("""
      Spaces that can't be used
        Level 1, line 2, columns 2-3: can be reached, but not left
        Level 1, line 2, column 5: can be reached, but not left
        Level 1, line 2, column 6: blocked by a barrier
        Level 1, line 2, column 7: can't be reached or left
        Level 1, line 2, column 8: blocked by a barrier
        Level 1, line 2, column 9: can be left, but not reached
        Level 1, line 2, column 11: not open to any lane
        Level 1, line 4, column 9: unclear which lane is meant, so draw N, E, S or W for the open side

      """)
  })
}

test "a dead end says what's in the way" with scenarios {
  (lane, wording) = each(
    ("I>X", "dead end at a barrier"),
    ("I><", "dead end at an oncoming arrow"),
    ("I>I", "dead end at an entrance"),
    ("I>#", "dead end"),
    ("I+#", "dead end for drivers from the west"),
  )
  with_tool(() => {
    result = run_command("", input: "Level 1\n{lane}\n\nI>O")
    expect result.exit_code == 1
    expect result.stdout.contains("  Level 1, line 2, column 2: {wording}\n")
  })
}

test "a gap in the drawing is a problem, even if nobody is trapped" with scenarios {
  with_tool(() => {
    expect run_command("", input: "Level 1\n>O") == CommandResult {
      exit_code: 1,
      stdout: """
        1 level, 0 spaces, 0 usable.

        Gaps in the drawing
          There's no entrance (I).
          Level 1, line 2, column 1: nothing leads into this lane. Is a + missing?

        """,
    }

    expect run_command("", input: "Level 1\nI").stdout.contains("  There's no exit (O).\n")
  })
}

test "a misplaced + is a gap, though it touches either end of a ramp" with scenarios {
  input = "Level 1\n.PP\nI>>>a\n....+\n....v\n....O\nLevel 2\na>>O\n+\nv\nO\n"
  with_tool(() => {
    expect run_command("", input: input) == CommandResult {
      exit_code: 1,
      stdout: """
        2 levels, 2 spaces, 2 usable.

        Gaps in the drawing
          Level 1, line 4, column 5: nothing leads into this junction. Is the + out of its lane?
          Level 2, line 9, column 1: nothing leads into this junction. Is the + out of its lane?

        """,
    }
  })
}

test "an exit that nothing leads into is a gap" with scenarios {
  with_tool(() => {
    expect run_command("", input: "Level 1\n.PP\nI>>>>>>>>O\n...O\n") == CommandResult {
      exit_code: 1,
      stdout: """
        1 level, 2 spaces, 2 usable.

        Gaps in the drawing
          Level 1, line 4, column 4: nothing leads into this exit. Is a + missing?

        """,
    }
  })
}

test "such exits are in reading order with the lanes, and a loose lane's exit isn't one"
    with scenarios {
  input = "Level 1\n.PP\nI>>>>>>>>O\n...O..v\n......O..O\n"
  with_tool(() => {
    expect run_command("", input: input) == CommandResult {
      exit_code: 1,
      stdout: """
        1 level, 2 spaces, 2 usable.

        Gaps in the drawing
          Level 1, line 4, column 4: nothing leads into this exit. Is a + missing?
          Level 1, line 4, column 7: nothing leads into this lane. Is a + missing?
          Level 1, line 5, column 10: nothing leads into this exit. Is a + missing?

        """,
    }
  })
}

const problem_titles: List<Text> = [
  "Gaps in the drawing",
  "Unmatched ramps",
  "Traps",
  "Spaces that can't be used",
]

fn problems_in(report: Str) -> List<Text> {
  problem_titles.filter(title => report.contains("\n{title}\n"))
}

test "each kind of problem gives 1 by itself, with or without --spaces" with scenarios {
  (row, title) = each(
    (">O", "Gaps in the drawing"),
    ("a", "Unmatched ramps"),
    ("I>X", "Traps"),
    ("P", "Spaces that can't be used"),
    ("X>P", "Spaces that can't be used"),
  )
  options = each("", "--spaces")
  with_tool(() => {
    result = run_command(options, input: "{sound_garage}\n{row}")
    expect problems_in(result.stdout) == [title] and result.exit_code == 1
  })
}

test "a closed ramp, or a sign with no way out where nobody can drive, gives 0" with scenarios {
  with_tool(() => {
    closed_ramp = run_command("", input: "{sound_garage}\nXa\nLevel 2\naX")
    expect closed_ramp == CommandResult { stdout: "2 levels, 2 spaces, 2 usable.\n" }
    closed_lane = run_command("--spaces", input: "{sound_garage}\nX>+")
    expect closed_lane.stdout.contains(": no way out\n") and closed_lane.exit_code == 0
  })
}

test "after any one slip, the code is 1 exactly if the report lists a problem" with scenarios {
  sound = "Level 1\n.PP..\nI>+>a\n..O..\nLevel 2\na>>O.\n.P...\n"
  var seen_alone = Set<Text>()
  with_tool(() => {
    expect run_command("", input: sound).exit_code == 0
    for at, drawn in sound.bytes {
      if not ".PI>+aO".bytes.has(drawn) { continue }
      for slip in "^>v<+IOPXab.".chars {
        result = run_command("", input: "{sound[..at]}{slip}{sound[at + 1..]}")
        problems = problems_in(result.stdout)
        expect result.exit_code == if problems.is_empty() { 0 } else { 1 }
        if problems is [title] { seen_alone.add(title) }
      }
    }
  })

  expect seen_alone == Set.of(problem_titles)
}

test "--spaces says which side of each space is open" with scenarios {
  with_tool(() => {
    expect run_command("--spaces", input: "Level 1\nPPPP\nI>>vP\n.P.O").stdout.ends_with("""
      All spaces
        Level 1, line 2, column 1: not open to any lane
        Level 1, line 2, columns 2-4: open to the south; usable
        Level 1, line 3, column 5: open to the west; usable
        Level 1, line 4, column 2: open to the north; usable

      """)
  })
}

test "a level's name can't send codes to the terminal" with scenarios {
  with_tool(() => {
    report = run_command("", input: "Level \u{1b}[2J\u{8}1\nP").stdout
    expect report.contains("1, line 2, column 1: not open to any lane\n")
    expect not report.contains("\u{1b}") and not report.contains("\u{8}")
    expect run_command("", input: "Level \u{1b}[2J\r1\nP") == CommandResult {
      exit_code: 2,
      stderr: "garage: line 1: use an ordinary line break in place of U+000D\n",
    }
  })
}

const hospital: [u8] = embed "../examples/hospital.txt"
const hospital_report: [u8] = embed "../examples/hospital.report"

test "the example in README.md" with scenarios {
  with_tool(() => {
    expect run_command("", input: hospital.utf8_lossy())
      == CommandResult { exit_code: 1, stdout: hospital_report.utf8_lossy() }
  })
}

const market: [u8] = embed "../examples/market.txt"
const market_closed: [u8] = embed "../examples/market-closed.txt"
const market_order: [u8] = embed "../examples/market-closed.order"

test "the work order in README.md" with scenarios {
  scenarios.run(main, autostart: false, files: [("usual.txt", market.utf8_lossy())], () => {
    expect run_command("--usual usual.txt", input: market_closed.utf8_lossy())
      == CommandResult { stdout: market_order.utf8_lossy() }
  })
}

test "input that can't be read gives no report, and exits with 2" with scenarios {
  with_tool(() => {
    expect run_command("x")
      == CommandResult { exit_code: 2, stderr: "garage: \"x\": no such file or folder\n" }
    expect run_command("", input: "Level 1\nI>?")
      == CommandResult { exit_code: 2, stderr: "garage: line 2, column 3: unknown symbol '?'\n" }
    expect run_command("--colour").exit_code == 2
  })
}

test "a reader that goes away ends the tool with 141" with scenarios {
  with_tool(() => {
    process = start_command("garage.txt")
    process.close_output()
    expect process.wait_for_exit(1m) == 141
  })
}

test "no sign points to a closed ramp, though another lane bends away beside its end"
    with scenarios {
  with_tool(() => {
    result = run_command("", input: """
      Level 1
      .P
      I>+>>>>>>>O
      ..v
      ..a
      Level 2
      ..aX>O
      I>v
      ..O
      """)
    expect result.stdout.ends_with("  Level 1, line 3, column 3\n    from the west: straight on\n")
    expect problems_in(result.stdout) == ["Unmatched ramps", "Traps"] and result.exit_code == 1
  })
}

test "a second barrier, on the lane that bends away, doesn't reopen a ramp" with scenarios {
  before_bend = each(">", "X")
  input = """
    Level 1
    .PP
    I>>+>a
    ...v
    ...v
    ...v
    ...O
    Level 2
    ....aX>O
    I>+{before_bend}v
    ..O.O
    """
  with_tool(() => {
    expect run_command("", input: input) == CommandResult {
      exit_code: 1,
      stdout: """
        2 levels, 2 spaces, 2 usable.

        Unmatched ramps
          Level 1, line 3, column 6: ramp a may be closed: one end has both a barrier and another lane's arrow beside it
          Level 2, line 9, column 5: ramp a may be closed: one end has both a barrier and another lane's arrow beside it

        Traps
          Level 1, line 3, column 4: no way out after going east from here
          Level 1, line 3, column 5: dead end at ramp a, which is closed or unmatched

        Exit signs
          Level 1, line 3, column 4
            from the west: turn right
          Level 2, line 10, column 3
            from the west: turn right

        """,
    }
  })
}

test "a ramp may be closed if a barrier is to the left of its only arrow" with scenarios {
  input = """
    Level G
    .I
    O+
    .X
    b>O
    X
    v
    O
    Level 1
    .PPP
    I>>>b
    """
  with_tool(() => {
    expect run_command("", input: input) == CommandResult {
      exit_code: 1,
      stdout: """
        2 levels, 3 spaces, 0 usable.

        Unmatched ramps
          Level G, line 5, column 1: ramp b may be closed: one end has both a barrier and another lane's arrow beside it
          Level 1, line 11, column 5: ramp b may be closed: one end has both a barrier and another lane's arrow beside it

        Traps
          Level 1, line 11, column 1: this entrance leads to no exit
          Level 1, line 11, column 4: dead end at ramp b, which is closed or unmatched

        Spaces that can't be used
          Level 1, line 10, columns 2-4: can be reached, but not left

        Exit signs
          Level G, line 3, column 2
            from the north: turn right

        """,
    }
  })
}

test "closing one of two ramps that lie side by side leaves the other open" with scenarios {
  with_tool(() => {
    expect run_command("", input: "Level G\n.PP\nI>>>a\nO<<<b\nLevel 1\na>>>>O\nbX.PP\n")
      == CommandResult { stdout: "2 levels, 4 spaces, 4 usable.\n" }
  })
}

test "a barrier behind the end where a ramp lands leaves it open" with scenarios {
  with_tool(() => {
    expect run_command("", input: "Level G\nI>>a\nLevel 1\n..PP\nXa>>O\n..PP\n")
      == CommandResult { stdout: "2 levels, 4 spaces, 4 usable.\n" }
  })
}

test "barriers hide that both ends of a ramp lead in" with scenarios {
  input = """
    Level 1
    I>+Xa
    ..O
    Level 2
    I>+Xa
    ..O
    """
  with_tool(() => {
    expect run_command("", input: input) == CommandResult {
      stdout: """
        2 levels, 0 spaces, 0 usable.

        Exit signs
          Level 1, line 2, column 3
            from the west: turn right
          Level 2, line 5, column 3
            from the west: turn right

        """,
    }
  })
}

test "# closes a space, and junctions with no lane through them are two-way" with scenarios {
  input = """
    Level 1
    .P#P#P
    I>+>>>O
    O<+<<<I
    """
  with_tool(() => {
    expect run_command("--spaces", input: input) == CommandResult {
      stdout: """
        1 level, 3 spaces, 3 usable.

        Exit signs
          Level 1, line 3, column 3
            from the south: turn right
            from the west: turn right
          Level 1, line 4, column 3
            from the north: turn right
            from the east: straight on

        All spaces
          Level 1, line 2, column 2: open to the south; usable
          Level 1, line 2, column 4: open to the south; usable
          Level 1, line 2, column 6: open to the south; usable

        """,
    }
  })
}

const ring = """
  Level G
  ...PPPPP
  I>+>>>>>v
  ..vPPPPPv
  ..vPPPPPv
  ..+>>>>>v
  ..v.....v
  O<<<<<<<<
  """

// Runs --usual with the main drawing in a file, and again with it on standard input.
fn with_closure(usual: Str, drawn: Str, check: fn(CommandResult)) {
  scenarios.run(
    main,
    autostart: false,
    files: [("usual.txt", usual), ("closed.txt", drawn)],
    () => {
      check(run_command("--usual usual.txt closed.txt"))
      check(run_command("--usual usual.txt", input: drawn))
    },
  )
}

test "a closed aisle gets a no entry sign, and loses its spaces" with scenarios {
  drawn = "Level G\n...PPPPP\nI>+>>X>>v\n..vPPPPPv\n..vPPPPPv\n..+>>>>>v\n..v.....v\nO<<<<<<<<\n"
  with_closure(ring, drawn, result => {
    expect result == CommandResult {
      stdout: """
        Usable spaces: 5 of 15.

        No entry signs
          Level G, line 3, column 3: no entry going east

        Spaces lost
          Level G, line 2, columns 4-6: cars can't leave
          Level G, line 2, columns 7-8: cars can still leave
          Level G, line 4, columns 4-6: cars can't leave
          Level G, line 4, columns 7-8: cars can still leave

        """,
    }
  })
}

test "a work order gives the main drawing's lines, and only the signs that change" with scenarios {
  drawn = """
    // Drain repairs

    Level G
       PPPPP
    I>+>>>>>v
      vPPPPPv
      vPPPPPv
      +>>>>>v
      X     v
    O<<<<<<<<
    """
  with_closure(ring, drawn, result => {
    expect result == CommandResult {
      stdout: """
        Usable spaces: 15 of 15.

        Signs to change
          Level G, line 5, column 3
            from the west: straight on (usually turn right)
          Level G, line 8, column 3
            from the north: turn left (usually straight on)

        """,
    }
  })
}

const ring_with_stray_barrier =
  "Level G\n...PPPP#\nI>+>>>>>v\n..vPXXXPv\n..vPPPPPv\n..+>>>>>v\n..v.X...v\nO<<<<<<<<\n"

test "X or # closes a space" with scenarios {
  with_closure(ring, ring_with_stray_barrier.replace(".X.", "..."), result => {
    expect result == CommandResult {
      stdout: """
        Usable spaces: 11 of 15.

        Spaces lost
          Level G, line 2, column 8: closed
          Level G, line 4, columns 5-7: closed

        """,
    }
  })
}

fn closes_nothing(label: Str) -> CommandResult {
  CommandResult {
    exit_code: 2,
    stderr: "garage: {label}: this X closes nothing. Draw it over the square that's closed\n",
  }
}

test "an X that misses its square gives 2, and no work order" with scenarios {
  usual = "Level 1\n.PP\nI>>+>O\n...v\n...v\n...O\n"
  drawn = "Level 1\n.PP\nI>>+>OX\n...v\n...v\n...O\n"
  with_closure(usual, drawn, result => {
    expect result == closes_nothing("Level 1, line 3, column 7")
  })
}

test "a stray X is refused even if others close something" with scenarios {
  with_closure(ring, ring_with_stray_barrier, result => {
    expect result == closes_nothing("Level G, line 7, column 5")
  })
}

const ring_with_pillars = ring.replace("PPPPP", "PP#PP")

test "a patch on walls is refused at its first X, though it meets another at a corner"
    with scenarios {
  drawn = """
    // Painting
    Level G
    ...PP#PP
    I>+>>>>>v
    ..vPP#PPv
    ..vPP#PPv
    ..+>X>>>v
    ..v..XX.v
    O<<<<<<<<
    """
  with_closure(ring_with_pillars, drawn, result => {
    expect result == closes_nothing("Level G, line 8, column 6")
  })
}

test "a patch that closes something may cover walls too" with scenarios {
  drawn = "Level G\nXXXXP#P#\nI>+>>>>>v\n..vPXXXPv\n..vPP#PPv\n..+>>>>>v\n..v.....v\nO<<<<<<<<\n"
  with_closure(ring_with_pillars, drawn, result => {
    expect result == CommandResult {
      stdout: """
        Usable spaces: 8 of 12.

        Spaces lost
          Level G, line 2, column 4: closed
          Level G, line 2, column 8: closed
          Level G, line 4, column 5: closed
          Level G, line 4, column 7: closed

        """,
    }
  })
}

test "X closes a ramp by its end, and no ramp that it's only beside" with scenarios {
  usual = "Level G\n.PP\nI>>+>a\n...v\n...+>b\n...O\nLevel 1\n.PP\na>>>O\nLevel 2\n.PPP\nb>>>O\n"
  drawn = "Level G\n.PP\nI>>+>a\n...v\n...+>b\n...O\nLevel 1\n.PP\nX>>>O\nLevel 2\nXXPP\nb>>>O\n"
  with_closure(usual, drawn, result => {
    expect result == CommandResult {
      stdout: """
        Usable spaces: 4 of 7.

        No entry signs
          Level G, line 3, column 4: no entry going east

        Spaces lost
          Level 1, line 8, columns 2-3: cars can still leave
          Level 2, line 11, column 2: closed

        """,
    }
  })
}

test "an entrance to shut gives 1" with scenarios {
  usual = "Level G\n.PP\nI>>++>O\n....v\n....O\nLevel 1\n.PP\nI>+>>O\n"
  drawn = "Level G\n.PP\nI>>++XO\n....v\n....O\nLevel 1\n.PP\nI>+>>X\n"
  with_closure(usual, drawn, result => {
    expect result == CommandResult {
      exit_code: 1,
      stdout: """
        Usable spaces: 2 of 4.

        Entrances to shut
          Level 1, line 8, column 1

        Signs to change
          Level G, line 3, column 5
            from the west: turn right (usually straight on)
          Level 1, line 8, column 3
            from the west: no way out (usually straight on)
            from the space to the north: no way out (usually turn left)

        Spaces lost
          Level 1, line 7, columns 2-3: cars can't leave

        """,
    }
  })
}

test "a space is lost if the only way to it has a no entry sign" with scenarios {
  usual = "Level G\n.IS\n.++>O\n.O\n"
  drawn = "Level G\n.IS\n.++XO\n.O\n"
  with_closure(usual, drawn, result => {
    expect result == CommandResult {
      stdout: """
        Usable spaces: 0 of 1.

        No entry signs
          Level G, line 3, column 2: no entry going east

        Signs to change
          Level G, line 3, column 3
            from the west: no way out (usually straight on)
            from the space to the north: turn right (usually turn left)

        Spaces lost
          Level G, line 2, column 3: cars can still leave

        """,
    }
  })
}

test "drivers whose cars can still leave get a no entry sign too" with scenarios {
  usual = "Level 1\n..PP\nI>>>+>O\n....v\n....v\n....O\n"
  drawn = "Level 1\n..PP\nX>>>+>O\n....v\n....X\n....O\n"
  with_closure(usual, drawn, result => {
    expect result == CommandResult {
      stdout: """
        Usable spaces: 0 of 2.

        No entry signs
          Level 1, line 3, column 5: no entry going south

        Spaces lost
          Level 1, line 2, columns 3-4: cars can still leave

        """,
    }
  })
}

test "any other difference gives 2, and the first one's place" with scenarios {
  drawn = """
    // Drain repairs
    Level G
    ...PPPPP
    I>+>#>>>v
    ..vPPPPPv
    ..vPPPPPv
    ..+#>>>>v
    ..v.....v
    O<<<<<<<<
    """
  with_closure(ring, drawn, result => {
    expect result == CommandResult {
      exit_code: 2,
      stderr: "garage: Level G, line 4, column 5: this differs from the usual drawing. "
        + "Close a square with X, or a space with #, and leave the rest as it is\n",
    }
  })
}

test "a usual drawing that has problems gets its ordinary report, though barriers hide them"
    with scenarios {
  usual = "Level 1\nI>+>a\n..O\nLevel 2\nI>+>a\n..O\n"
  drawn = "Level 1\nI>+Xa\n..O\nLevel 2\nI>+Xa\n..O\n"
  with_closure(usual, drawn, result => {
    expect result == CommandResult {
      exit_code: 1,
      stdout: """
        2 levels, 0 spaces, 0 usable.

        Unmatched ramps
          Level 1, line 2, column 5: ramp a has arrows pointing into both ends
          Level 2, line 5, column 5: ramp a has arrows pointing into both ends

        Traps
          Level 1, line 2, column 3: no way out after going east from here
          Level 1, line 2, column 4: dead end at ramp a, which is closed or unmatched
          Level 2, line 5, column 3: no way out after going east from here
          Level 2, line 5, column 4: dead end at ramp a, which is closed or unmatched

        Exit signs
          Level 1, line 2, column 3
            from the west: turn right
          Level 2, line 5, column 3
            from the west: turn right

        """,
      stderr: "garage: the usual drawing has problems, so mend it first\n",
    }
  })
}

test "a space in a missing row is named by its own level, as the main drawing spells it"
    with scenarios {
  usual = "Level g\nI>>O\n.PP\nLevel 1\n.PP\nI>>O"
  with_closure(usual, "Level G\nI>>O\nLevel 1\n.P\nI>>O", result => {
    expect result == CommandResult {
      stdout: """
        Usable spaces: 1 of 4.

        Spaces lost
          Level G, line 3, columns 2-3: closed
          Level 1, line 4, column 3: closed

        """,
    }
  })
}

test "with nothing closed, a work order is just its count" with scenarios {
  usual = "Level 1\n.{"P".repeat(1200)}\nI{">".repeat(1200)}O"
  with_closure(usual, usual, result => {
    expect result == CommandResult { stdout: "Usable spaces: 1,200 of 1,200.\n" }
  })
}

test "the drawings are compared before the usual one is judged" with scenarios {
  (drawn, error) = each(
    ("Level 2\nI>", "the levels differ"),
    ("Level 1\nI>O", "line 2, column 3"),
    ("Level 1\nI>X", "closes nothing"),
  )
  with_closure("Level 1\nI>", drawn, result => {
    expect result.exit_code == 2 and result.stdout.is_empty() and result.stderr.contains(error)
  })
}

test "with --usual, a drawing that can't be read is named" with scenarios {
  (arguments, error) = each(
    ("--usual x garage.txt", `"x": no such file or folder`),
    ("--usual garage.txt x", `"x": no such file or folder`),
    ("--usual bad.txt garage.txt", `"bad.txt": line 2, column 1: unknown symbol '?'`),
    ("--usual garage.txt bad.txt", `"bad.txt": line 2, column 1: unknown symbol '?'`),
    ("--usual bad.txt x", `"bad.txt": line 2, column 1: unknown symbol '?'`),
    ("--usual garage.txt -", "standard input: line 2, column 1: unknown symbol '?'"),
  )
  with_tool(() => {
    scenarios.write_file("bad.txt", "Level 1\n?")
    expect run_command(arguments, input: "Level 1\n?")
      == CommandResult { exit_code: 2, stderr: "garage: {error}\n" }
  })
}

test "--spaces is refused with --usual, and --help shows both" with scenarios {
  with_tool(() => {
    result = run_command("--spaces --usual garage.txt garage.txt")
    expect result.exit_code == 2 and result.stdout.is_empty()
    expect result.stderr == "garage: --spaces can't be used with --usual (see --help)\n"
    expect run_command("--help").stdout.contains("--usual USUAL")
  })
}

// Runs --keep-signs with the main drawing in a file, and again with it on standard input.
fn expect_with_signs_kept(usual: Str, drawn: Str, expected: CommandResult) {
  scenarios.run(
    main,
    autostart: false,
    files: [("usual.txt", usual), ("closed.txt", drawn)],
    () => {
      expect run_command("--usual usual.txt --keep-signs closed.txt") == expected
      expect run_command("--keep-signs --usual usual.txt", input: drawn) == expected
    },
  )
}

test "--keep-signs leaves out a junction whose sign only leads a longer way" with scenarios {
  drawn = """
    Level G
    ...PPPPP
    I>+>>>>>v
    ..vPPPPPv
    ..vPPPPPv
    ..+>>>>>v
    ..X.....v
    O<<<<<<<<
    """
  expect_with_signs_kept(ring, drawn, CommandResult {
    stdout: """
      Usable spaces: 15 of 15.

      Signs to change
        Level G, line 6, column 3
          from the north: turn left (usually straight on)

      """,
  })
}

test "--keep-signs still lists a sign that points down a lane with no way out" with scenarios {
  drawn = """
    Level G
    ...PPPPP
    I>+>>>>>v
    ..vPPPPPv
    ..XPPPPPv
    ..+>>>>>v
    ..v.....v
    O<<<<<<<<
    """
  expect_with_signs_kept(ring, drawn, CommandResult {
    stdout: """
      Usable spaces: 10 of 15.

      No entry signs
        Level G, line 3, column 3: no entry going south

      Signs to change
        Level G, line 3, column 3
          from the west: straight on (usually turn right)

      Spaces lost
        Level G, line 5, columns 4-8: cars can still leave

      """,
  })
}

test "--keep-signs leaves alone several signs in a row, and one for a space" with scenarios {
  drawn = """
    Level G
    ..P.PPP
    I>+>>>>>v
    ..v.....v
    I>+>>>>>v
    ..v.....v
    ..+>>>>>v
    ..X.....v
    O<<<<<<<<
    """
  expect_with_signs_kept(drawn.replace("X", "v"), drawn, CommandResult {
    stdout: """
      Usable spaces: 4 of 4.

      Signs to change
        Level G, line 7, column 3
          from the north: turn left (usually straight on)

      """,
  })
}

test "--keep-signs leaves a sign alone whose way is by another level" with scenarios {
  drawn = """
    Level G
    .PP.PPPP
    I>>+>>>>>>>>O
    ...v
    ...a
    Level 1
    .PP
    a>>+XO
    ...v.PPPPPPPP
    ...>>>>>>>>>>>>>>O
    """
  expect_with_signs_kept(drawn.replace("X", ">"), drawn, CommandResult {
    stdout: """
      Usable spaces: 16 of 16.

      Signs to change
        Level 1, line 8, column 4
          from the west: turn right (usually straight on)

      """,
  })
}

test "--keep-signs leaves a sign alone whose way is to another exit" with scenarios {
  drawn = """
    Level G
    .PP.S
    I>>>+>+XO
    ....v.v
    ....v.v
    ....v.v
    ....v.v
    ....O.v
    ......v
    ......O
    """
  expect_with_signs_kept(drawn.replace("X", ">"), drawn, CommandResult {
    stdout: """
      Usable spaces: 3 of 3.

      Signs to change
        Level G, line 3, column 7
          from the west: turn right (usually straight on)

      """,
  })
}

test "--keep-signs still lists \"no way out\", and an entrance to shut still gives 1"
    with scenarios {
  drawn = """
    Level G
    ...PPPPP
    I>+>>>>>v
    ..v.....v
    ..+>>>>>v
    ..X.....v
    O<<<<<<<<
    Level 1
    .PP
    I>+>>X
    """
  expect_with_signs_kept(drawn.replace(">X", ">O").replace("X", "v"), drawn, CommandResult {
    exit_code: 1,
    stdout: """
      Usable spaces: 5 of 7.

      Entrances to shut
        Level 1, line 10, column 1

      Signs to change
        Level G, line 5, column 3
          from the north: turn left (usually straight on)
        Level 1, line 10, column 3
          from the west: no way out (usually straight on)
          from the space to the north: no way out (usually turn left)

      Spaces lost
        Level 1, line 9, columns 2-3: cars can't leave

      """,
  })
}

test "--keep-signs still lists a sign that drivers would be brought back to, as in README.md"
    with scenarios {
  drawn = "Level G\n.PP\nI>>+>+XO\n..^v.v\n..^v.v\n..^v.v\n..^v.v\n..^O.v\n..^<<<\n"
  expect_with_signs_kept(drawn.replace("X", ">"), drawn, CommandResult {
    stdout: """
      Usable spaces: 2 of 2.

      Signs to change
        Level G, line 3, column 4
          from the west: turn right (usually straight on)
        Level G, line 3, column 6
          from the west: turn right (usually straight on)

      """,
  })
}

test "--keep-signs makes no difference if the drawings are refused, or the usual one has problems"
    with scenarios {
  (usual, drawn, exit_code) = each(("I>O", "I<O", 2), ("I>O", "?", 2), ("I>", "IX", 1))
  scenarios.run(main, autostart: false, files: [("usual.txt", "Level 1\n{usual}")], () => {
    result = run_command("--usual usual.txt --keep-signs", input: "Level 1\n{drawn}")
    expect result == run_command("--usual usual.txt", input: "Level 1\n{drawn}")
    expect result.exit_code == exit_code
  })
}

test "--keep-signs is refused without --usual, and --help shows it" with scenarios {
  arguments = each("garage.txt", "--spaces garage.txt", "missing.txt")
  with_tool(() => {
    expect run_command("--keep-signs {arguments}") == CommandResult {
      exit_code: 2,
      stderr: "garage: --keep-signs can only be used with --usual (see --help)\n",
    }

    expect run_command("--help").stdout.contains("--keep-signs")
  })
}
