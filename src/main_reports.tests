// Examples of what the command says of one drawing, in the order of the report's sections.
import server/scenarios { CommandResult, run_command }
import ./main { sound_garage, with_tool }

// Gaps in the drawing

test "a gap in the drawing is a problem, even if nobody is trapped" with scenarios {
  with_tool(() => {
    expect run_command("", input: "Level 1\n>O") == CommandResult {
      exit_code: 1,
      stdout: """
        1 level, 0 spaces, 0 usable.

        Gaps in the drawing
          There's no entrance (I).
          Level 1, line 2, column 1: nothing leads into this lane. Is a + missing?

        """,
    }

    expect run_command("", input: "Level 1\nI").stdout.contains("  There's no exit (O).\n")
  })
}

test "a misplaced + is a gap, though it touches either end of a ramp" with scenarios {
  input = "Level 1\n.PP\nI>>>a\n....+\n....v\n....O\nLevel 2\na>>O\n+\nv\nO\n"
  with_tool(() => {
    expect run_command("", input: input) == CommandResult {
      exit_code: 1,
      stdout: """
        2 levels, 2 spaces, 2 usable.

        Gaps in the drawing
          Level 1, line 4, column 5: nothing leads into this junction. Is the + out of its lane?
          Level 2, line 9, column 1: nothing leads into this junction. Is the + out of its lane?

        """,
    }
  })
}

test "an exit that nothing leads into is a gap" with scenarios {
  with_tool(() => {
    expect run_command("", input: "Level 1\n.PP\nI>>>>>>>>O\n...O\n") == CommandResult {
      exit_code: 1,
      stdout: """
        1 level, 2 spaces, 2 usable.

        Gaps in the drawing
          Level 1, line 4, column 4: nothing leads into this exit. Is a + missing?

        """,
    }
  })
}

test "such exits are in reading order with the lanes, and a loose lane's exit isn't one"
    with scenarios {
  input = "Level 1\n.PP\nI>>>>>>>>O\n...O..v\n......O..O\n"
  with_tool(() => {
    expect run_command("", input: input) == CommandResult {
      exit_code: 1,
      stdout: """
        1 level, 2 spaces, 2 usable.

        Gaps in the drawing
          Level 1, line 4, column 4: nothing leads into this exit. Is a + missing?
          Level 1, line 4, column 7: nothing leads into this lane. Is a + missing?
          Level 1, line 5, column 10: nothing leads into this exit. Is a + missing?

        """,
    }
  })
}

test "a missing entrance comes first, and then loops, exits and junctions in reading order"
    with scenarios {
  input = """
    Level 1
    v<..O
    >^
    +>O
    """
  with_tool(() => {
    expect run_command("", input: input) == CommandResult {
      exit_code: 1,
      stdout: """
        1 level, 0 spaces, 0 usable.

        Gaps in the drawing
          There's no entrance (I).
          Level 1, line 2, column 1: nothing leads into this lane. Is a + missing?
          Level 1, line 2, column 5: nothing leads into this exit. Is a + missing?
          Level 1, line 4, column 1: nothing leads into this junction. Is the + out of its lane?

        """,
    }
  })
}

test "a loop through ramps that nobody can drive onto isn't a gap" with scenarios {
  input = """
    Level 1
    I>O

    a>+>b
    ..O
    Level 2
    b>a
    """
  with_tool(() => {
    expect run_command("", input: input) == CommandResult {
      stdout: """
        2 levels, 0 spaces, 0 usable.

        Exit signs
          Level 1, line 4, column 3
            from the west: turn right

        """,
    }
  })
}

// Ramps

test "an unmatched ramp is listed at each of its ends, and exits with 1" with scenarios {
  with_tool(() => {
    expect run_command("", input: "Level 1\nO<I>a\nLevel 2\nI>a") == CommandResult {
      exit_code: 1,
      stdout: """
        2 levels, 0 spaces, 0 usable.

        Unmatched ramps
          Level 1, line 2, column 5: ramp a has arrows pointing into both ends
          Level 2, line 4, column 3: ramp a has arrows pointing into both ends

        Traps
          Level 1, line 2, column 3: no way out after going east from here
          Level 1, line 2, column 4: dead end at ramp a, which is closed or unmatched
          Level 2, line 4, column 1: this entrance leads to no exit
          Level 2, line 4, column 2: dead end at ramp a, which is closed or unmatched

        """,
    }
  })
}

test "unmatched ramps are listed one after another, each with its reason" with scenarios {
  input = """
    Level 1
    I>O
    a..b..b..c
    d>O........
    Level 2
    c..c
    d>O
    """
  with_tool(() => {
    expect run_command("", input: input) == CommandResult {
      exit_code: 1,
      stdout: """
        2 levels, 0 spaces, 0 usable.

        Unmatched ramps
          Level 1, line 3, column 1: ramp a has no other end
          Level 1, line 3, column 4: ramp b has both ends on one level
          Level 1, line 3, column 7: ramp b has both ends on one level
          Level 1, line 3, column 10: ramp c has more than two ends
          Level 2, line 6, column 1: ramp c has more than two ends
          Level 2, line 6, column 4: ramp c has more than two ends
          Level 1, line 4, column 1: ramp d has arrows pointing away from both ends
          Level 2, line 7, column 1: ramp d has arrows pointing away from both ends

        """,
    }
  })
}

test "barriers hide that both ends of a ramp lead in" with scenarios {
  input = """
    Level 1
    I>+Xa
    ..O
    Level 2
    I>+Xa
    ..O
    """
  with_tool(() => {
    expect run_command("", input: input) == CommandResult {
      stdout: """
        2 levels, 0 spaces, 0 usable.

        Exit signs
          Level 1, line 2, column 3
            from the west: turn right
          Level 2, line 5, column 3
            from the west: turn right

        """,
    }
  })
}

test "no sign points to a closed ramp, though another lane bends away beside its end"
    with scenarios {
  with_tool(() => {
    result = run_command("", input: """
      Level 1
      .P
      I>+>>>>>>>O
      ..v
      ..a
      Level 2
      ..aX>O
      I>v
      ..O
      """)
    expect result.stdout.ends_with("  Level 1, line 3, column 3\n    from the west: straight on\n")
    expect problems_in(result.stdout) == ["Unmatched ramps", "Traps"] and result.exit_code == 1
  })
}

test "a second barrier, on the lane that bends away, doesn't reopen a ramp" with scenarios {
  before_bend = each(">", "X")
  input = """
    Level 1
    .PP
    I>>+>a
    ...v
    ...v
    ...v
    ...O
    Level 2
    ....aX>O
    I>+{before_bend}v
    ..O.O
    """
  with_tool(() => {
    expect run_command("", input: input) == CommandResult {
      exit_code: 1,
      stdout: """
        2 levels, 2 spaces, 2 usable.

        Unmatched ramps
          Level 1, line 3, column 6: ramp a may be closed: one end has both a barrier and another lane's arrow beside it
          Level 2, line 9, column 5: ramp a may be closed: one end has both a barrier and another lane's arrow beside it

        Traps
          Level 1, line 3, column 4: no way out after going east from here
          Level 1, line 3, column 5: dead end at ramp a, which is closed or unmatched

        Exit signs
          Level 1, line 3, column 4
            from the west: turn right
          Level 2, line 10, column 3
            from the west: turn right

        """,
    }
  })
}

test "a ramp may be closed if a barrier is to the left of its only arrow" with scenarios {
  input = """
    Level G
    .I
    O+
    .X
    b>O
    X
    v
    O
    Level 1
    .PPP
    I>>>b
    """
  with_tool(() => {
    expect run_command("", input: input) == CommandResult {
      exit_code: 1,
      stdout: """
        2 levels, 3 spaces, 0 usable.

        Unmatched ramps
          Level G, line 5, column 1: ramp b may be closed: one end has both a barrier and another lane's arrow beside it
          Level 1, line 11, column 5: ramp b may be closed: one end has both a barrier and another lane's arrow beside it

        Traps
          Level 1, line 11, column 1: this entrance leads to no exit
          Level 1, line 11, column 4: dead end at ramp b, which is closed or unmatched

        Spaces that can't be used
          Level 1, line 10, columns 2-4: can be reached, but not left

        Exit signs
          Level G, line 3, column 2
            from the north: turn right

        """,
    }
  })
}

test "closing one of two ramps that lie side by side leaves the other open" with scenarios {
  with_tool(() => {
    expect run_command("", input: "Level G\n.PP\nI>>>a\nO<<<b\nLevel 1\na>>>>O\nbX.PP\n")
      == CommandResult { stdout: "2 levels, 4 spaces, 4 usable.\n" }
  })
}

test "a barrier behind the end where a ramp lands leaves it open" with scenarios {
  with_tool(() => {
    expect run_command("", input: "Level G\nI>>a\nLevel 1\n..PP\nXa>>O\n..PP\n")
      == CommandResult { stdout: "2 levels, 4 spaces, 4 usable.\n" }
  })
}

// Traps

test "a dead end says what's in the way" with scenarios {
  (lane, wording) = each(
    ("I>X", "dead end at a barrier"),
    ("I><", "dead end at an oncoming arrow"),
    ("I>I", "dead end at an entrance"),
    ("I>#", "dead end"),
    ("I+#", "dead end for drivers from the west"),
  )
  with_tool(() => {
    result = run_command("", input: "Level 1\n{lane}\n\nI>O")
    expect result.exit_code == 1
    expect result.stdout.contains("  Level 1, line 2, column 2: {wording}\n")
  })
}

// Spaces

test "spaces that can't be used are listed in runs, with the reason" with scenarios {
  with_tool(() => {
    result = run_command("", input: "Level 1\n.PP.PPPPP.P\nI>>>>X>X>O\n........P\n.......I>O")
    expect result.exit_code == 1
    expect result.stdout.contains("""
      Spaces that can't be used
        Level 1, line 2, columns 2-3: can be reached, but not left
        Level 1, line 2, column 5: can be reached, but not left
        Level 1, line 2, column 6: blocked by a barrier
        Level 1, line 2, column 7: can't be reached or left
        Level 1, line 2, column 8: blocked by a barrier
        Level 1, line 2, column 9: can be left, but not reached
        Level 1, line 2, column 11: not open to any lane
        Level 1, line 4, column 9: unclear which lane is meant, so draw N, E, S or W for the open side

      """)
  })
}

test "--spaces says which side of each space is open" with scenarios {
  with_tool(() => {
    expect run_command("--spaces", input: "Level 1\nPPPP\nI>>vP\n.P.O").stdout.ends_with("""
      All spaces
        Level 1, line 2, column 1: not open to any lane
        Level 1, line 2, columns 2-4: open to the south; usable
        Level 1, line 3, column 5: open to the west; usable
        Level 1, line 4, column 2: open to the north; usable

      """)
  })
}

test "--spaces adds its list after the problems, and joins a P and an S in one run" with scenarios {
  input = """
    Level 1
    .PP.P
    I>>O
    .PS
    I>>O
    I><
    """
  with_tool(() => {
    expect run_command("--spaces", input: input) == CommandResult {
      exit_code: 1,
      stdout: """
        1 level, 5 spaces, 4 usable.

        Gaps in the drawing
          Level 1, line 6, column 3: nothing leads into this lane. Is a + missing?

        Traps
          Level 1, line 6, column 1: this entrance leads to no exit
          Level 1, line 6, column 2: dead end at an oncoming arrow

        Spaces that can't be used
          Level 1, line 2, column 5: not open to any lane

        All spaces
          Level 1, line 2, columns 2-3: open to the south; usable
          Level 1, line 2, column 5: not open to any lane
          Level 1, line 4, columns 2-3: open to the south; usable

        """,
    }
  })
}

// Exit signs

test "each junction is listed with a sign for each way in" with scenarios {
  with_tool(() => {
    expect run_command("", input: "Level G\n..P\nI>+>+O\n..I.I").stdout == """
      1 level, 1 space, 1 usable.

      Exit signs
        Level G, line 3, column 3
          from the south: turn right
          from the west: straight on
          from the space to the north: turn left
        Level G, line 3, column 5
          from the south: turn right
          from the west: straight on

      """
  })
}

test "# closes a space, and junctions with no lane through them are two-way" with scenarios {
  input = """
    Level 1
    .P#P#P
    I>+>>>O
    O<+<<<I
    """
  with_tool(() => {
    expect run_command("--spaces", input: input) == CommandResult {
      stdout: """
        1 level, 3 spaces, 3 usable.

        Exit signs
          Level 1, line 3, column 3
            from the south: turn right
            from the west: turn right
          Level 1, line 4, column 3
            from the north: turn right
            from the east: straight on

        All spaces
          Level 1, line 2, column 2: open to the south; usable
          Level 1, line 2, column 4: open to the south; usable
          Level 1, line 2, column 6: open to the south; usable

        """,
    }
  })
}

// The whole report, and its exit code

test "a level's name can't send codes to the terminal" with scenarios {
  with_tool(() => {
    report = run_command("", input: "Level \u{1b}[2J\u{8}1\nP").stdout
    expect report.contains("1, line 2, column 1: not open to any lane\n")
    expect not report.contains("\u{1b}") and not report.contains("\u{8}")
    expect run_command("", input: "Level \u{1b}[2J\r1\nP") == CommandResult {
      exit_code: 2,
      stderr: "garage: line 1: use an ordinary line break in place of U+000D\n",
    }
  })
}

const problem_titles: List<Text> = [
  "Gaps in the drawing",
  "Unmatched ramps",
  "Traps",
  "Spaces that can't be used",
]

fn problems_in(report: Str) -> List<Text> {
  problem_titles.filter(title => report.contains("\n{title}\n"))
}

test "each kind of problem gives 1 by itself, with or without --spaces" with scenarios {
  (row, title) = each(
    (">O", "Gaps in the drawing"),
    ("a", "Unmatched ramps"),
    ("I>X", "Traps"),
    ("P", "Spaces that can't be used"),
    ("X>P", "Spaces that can't be used"),
  )
  options = each("", "--spaces")
  with_tool(() => {
    result = run_command(options, input: "{sound_garage}\n{row}")
    expect problems_in(result.stdout) == [title] and result.exit_code == 1
  })
}

test "a closed ramp, or a sign with no way out where nobody can drive, gives 0" with scenarios {
  with_tool(() => {
    closed_ramp = run_command("", input: "{sound_garage}\nXa\nLevel 2\naX")
    expect closed_ramp == CommandResult { stdout: "2 levels, 2 spaces, 2 usable.\n" }
    closed_lane = run_command("--spaces", input: "{sound_garage}\nX>+")
    expect closed_lane.stdout.contains(": no way out\n") and closed_lane.exit_code == 0
  })
}

test "after any one slip, the code is 1 exactly if the report lists a problem" with scenarios {
  sound = "Level 1\n.PP..\nI>+>a\n..O..\nLevel 2\na>>O.\n.P...\n"
  var seen_alone = Set<Text>()
  with_tool(() => {
    expect run_command("", input: sound).exit_code == 0
    for at, drawn in sound.bytes {
      if not ".PI>+aO".bytes.has(drawn) { continue }
      for slip in "^>v<+IOPXab.".chars {
        result = run_command("", input: "{sound[..at]}{slip}{sound[at + 1..]}")
        problems = problems_in(result.stdout)
        expect result.exit_code == if problems.is_empty() { 0 } else { 1 }
        if problems is [title] { seen_alone.add(title) }
      }
    }
  })

  expect seen_alone == Set.of(problem_titles)
}
