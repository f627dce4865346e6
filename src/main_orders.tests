// Examples of what the command says with --usual.
import server/scenarios { CommandResult }
import ./main { run_closure }

pub const ring = """
  Level G
  ...PPPPP
  I>+>>>>>v
  ..vPPPPPv
  ..vPPPPPv
  ..+>>>>>v
  ..v.....v
  O<<<<<<<<
  """

const ring_with_pillars = ring.replace("PPPPP", "PP#PP")

// Each mark is a line, a column, and the symbols to draw from there eastwards.
pub fn marked(usual: Str, marks: [(Int, Int, Str)]) -> Text {
  var lines = usual.lines().map(line => "{line}")
  for (line, column, symbols) in marks {
    row = lines[line - 1]
    rest = row.slice(column - 1 + symbols.size, row.size) else ""
    lines[line - 1] = "{row[..column - 1]}{symbols}{rest}"
  }

  lines.join("\n")
}

// What a drawing closes

test "with nothing closed, a work order is just its count" with scenarios {
  usual = "Level 1\n.{"P".repeat(1200)}\nI{">".repeat(1200)}O"
  expect run_closure(usual, usual) == CommandResult { stdout: "Usable spaces: 1,200 of 1,200.\n" }
}

test "X or # closes a space" with scenarios {
  drawn = marked(ring, [(2, 8, "#"), (4, 5, "XXX")])
  expect run_closure(ring, drawn) == CommandResult {
    stdout: """
      Usable spaces: 11 of 15.

      Spaces lost
        Level G, line 2, column 8: closed
        Level G, line 4, columns 5-7: closed

      """,
  }
}

test "X closes a ramp by its end, and no ramp that it's only beside" with scenarios {
  usual = """
    Level G
    .PP
    I>>+>a
    ...v
    ...+>b
    ...O
    Level 1
    .PP
    a>>>O
    Level 2
    .PPP
    b>>>O
    """
  drawn = marked(usual, [(9, 1, "X"), (11, 1, "XX")])
  expect run_closure(usual, drawn) == CommandResult {
    stdout: """
      Usable spaces: 4 of 7.

      No entry signs
        Level G, line 3, column 4: no entry going east

      Spaces lost
        Level 1, line 8, columns 2-3: cars can still leave
        Level 2, line 11, column 2: closed

      """,
  }
}

test "a patch that closes something may cover walls too" with scenarios {
  drawn = marked(ring_with_pillars, [(2, 1, "XXXX"), (2, 8, "#"), (4, 5, "XXX")])
  expect run_closure(ring_with_pillars, drawn) == CommandResult {
    stdout: """
      Usable spaces: 8 of 12.

      Spaces lost
        Level G, line 2, column 4: closed
        Level G, line 2, column 8: closed
        Level G, line 4, column 5: closed
        Level G, line 4, column 7: closed

      """,
  }
}

// The order's sections

test "an entrance to shut gives 1" with scenarios {
  usual = """
    Level G
    .PP
    I>>++>O
    ....v
    ....O
    Level 1
    .PP
    I>+>>O
    """
  drawn = marked(usual, [(3, 6, "X"), (8, 6, "X")])
  expect run_closure(usual, drawn) == CommandResult {
    exit_code: 1,
    stdout: """
      Usable spaces: 2 of 4.

      Entrances to shut
        Level 1, line 8, column 1

      Signs to change
        Level G, line 3, column 5
          from the west: turn right (usually straight on)
        Level 1, line 8, column 3
          from the west: no way out (usually straight on)
          from the space to the north: no way out (usually turn left)

      Spaces lost
        Level 1, line 7, columns 2-3: cars can't leave

      """,
  }
}

test "a closed aisle gets a no entry sign, and loses its spaces" with scenarios {
  drawn = marked(ring, [(3, 6, "X")])
  expect run_closure(ring, drawn) == CommandResult {
    stdout: """
      Usable spaces: 5 of 15.

      No entry signs
        Level G, line 3, column 3: no entry going east

      Spaces lost
        Level G, line 2, columns 4-6: cars can't leave
        Level G, line 2, columns 7-8: cars can still leave
        Level G, line 4, columns 4-6: cars can't leave
        Level G, line 4, columns 7-8: cars can still leave

      """,
  }
}

test "drivers whose cars can still leave get a no entry sign too" with scenarios {
  usual = """
    Level 1
    ..PP
    I>>>+>O
    ....v
    ....v
    ....O
    """
  drawn = marked(usual, [(3, 1, "X"), (5, 5, "X")])
  expect run_closure(usual, drawn) == CommandResult {
    stdout: """
      Usable spaces: 0 of 2.

      No entry signs
        Level 1, line 3, column 5: no entry going south

      Spaces lost
        Level 1, line 2, columns 3-4: cars can still leave

      """,
  }
}

test "a work order gives the main drawing's lines, and only the signs that change" with scenarios {
  drawn = "// Drain repairs\n\n" + marked(ring, [(7, 3, "X")]).replace(".", " ")
  expect run_closure(ring, drawn) == CommandResult {
    stdout: """
      Usable spaces: 15 of 15.

      Signs to change
        Level G, line 5, column 3
          from the west: straight on (usually turn right)
        Level G, line 8, column 3
          from the north: turn left (usually straight on)

      """,
  }
}

test "a space is lost if the only way to it has a no entry sign" with scenarios {
  usual = """
    Level G
    .IS
    .++>O
    .O
    """
  drawn = marked(usual, [(3, 4, "X")])
  expect run_closure(usual, drawn) == CommandResult {
    stdout: """
      Usable spaces: 0 of 1.

      No entry signs
        Level G, line 3, column 2: no entry going east

      Signs to change
        Level G, line 3, column 3
          from the west: no way out (usually straight on)
          from the space to the north: turn right (usually turn left)

      Spaces lost
        Level G, line 2, column 3: cars can still leave

      """,
  }
}

test "a space in a missing row is named by its own level, as the main drawing spells it"
    with scenarios {
  ending = each("", "\n")
  usual = """
    Level g
    I>>O
    .PP
    Level 1
    .PP
    I>>O{ending}
    """
  drawn = """
    Level G
    I>>O
    Level 1
    .P
    I>>O{ending}
    """
  expect run_closure(usual, drawn) == CommandResult {
    stdout: """
      Usable spaces: 1 of 4.

      Spaces lost
        Level G, line 3, columns 2-3: closed
        Level 1, line 4, column 3: closed

      """,
  }
}

// Drawings that get no order

test "any other difference gives 2, and the first one's place" with scenarios {
  drawn = "// Drain repairs\n" + marked(ring, [(3, 5, "#"), (6, 4, "#")])
  expect run_closure(ring, drawn) == CommandResult {
    exit_code: 2,
    stderr: "garage: Level G, line 4, column 5: this differs from the usual drawing. "
      + "Close a square with X, or a space with #, and leave the rest as it is\n",
  }
}

fn closes_nothing(label: Str) -> CommandResult {
  CommandResult {
    exit_code: 2,
    stderr: "garage: {label}: this X closes nothing. Draw it over the square that's closed\n",
  }
}

test "an X that misses its square gives 2, and no work order" with scenarios {
  usual = """
    Level 1
    .PP
    I>>+>O
    ...v
    ...v
    ...O
    """
  drawn = marked(usual, [(3, 7, "X")])
  expect run_closure(usual, drawn) == closes_nothing("Level 1, line 3, column 7")
}

test "a stray X is refused even if others close something" with scenarios {
  drawn = marked(ring, [(2, 8, "#"), (4, 5, "XXX"), (7, 5, "X")])
  expect run_closure(ring, drawn) == closes_nothing("Level G, line 7, column 5")
}

test "a patch on walls is refused at its first X, though it meets another at a corner"
    with scenarios {
  drawn = "// Painting\n" + marked(ring_with_pillars, [(6, 5, "X"), (7, 6, "XX")])
  expect run_closure(ring_with_pillars, drawn) == closes_nothing("Level G, line 8, column 6")
}

test "a usual drawing that has problems gets its ordinary report, though barriers hide them"
    with scenarios {
  usual = """
    Level 1
    I>+>a
    ..O
    Level 2
    I>+>a
    ..O
    """
  drawn = marked(usual, [(2, 4, "X"), (5, 4, "X")])
  expect run_closure(usual, drawn) == CommandResult {
    exit_code: 1,
    stdout: """
      2 levels, 0 spaces, 0 usable.

      Unmatched ramps
        Level 1, line 2, column 5: ramp a has arrows pointing into both ends
        Level 2, line 5, column 5: ramp a has arrows pointing into both ends

      Traps
        Level 1, line 2, column 3: no way out after going east from here
        Level 1, line 2, column 4: dead end at ramp a, which is closed or unmatched
        Level 2, line 5, column 3: no way out after going east from here
        Level 2, line 5, column 4: dead end at ramp a, which is closed or unmatched

      Exit signs
        Level 1, line 2, column 3
          from the west: turn right
        Level 2, line 5, column 3
          from the west: turn right

      """,
    stderr: "garage: the usual drawing has problems, so mend it first\n",
  }
}

test "the drawings are compared before the usual one is judged" with scenarios {
  (drawn, error) = each(
    ("Level 2\nI>", "the levels differ"),
    ("Level 1\nI>O", "line 2, column 3"),
    ("Level 1\nI>X", "closes nothing"),
  )
  result = run_closure("Level 1\nI>", drawn)
  expect result.exit_code == 2 and result.stdout.is_empty() and result.stderr.contains(error)
}
