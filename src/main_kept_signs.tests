// Examples of what the command says with --usual and --keep-signs.
import server/scenarios { CommandResult, run_command }
import ./main { run_closure, with_tool }
import ./main_orders { marked, ring }

// Signs that are left alone

test "--keep-signs leaves out a junction whose sign only leads a longer way" with scenarios {
  drawn = marked(ring, [(7, 3, "X")])
  expect run_closure(ring, drawn, "--keep-signs") == CommandResult {
    stdout: """
      Usable spaces: 15 of 15.

      Signs to change
        Level G, line 6, column 3
          from the north: turn left (usually straight on)

      """,
  }
}

test "--keep-signs leaves alone several signs in a row, and one for a space" with scenarios {
  usual = """
    Level G
    ..P.PPP
    I>+>>>>>v
    ..v.....v
    I>+>>>>>v
    ..v.....v
    ..+>>>>>v
    ..v.....v
    O<<<<<<<<
    """
  drawn = marked(usual, [(8, 3, "X")])
  expect run_closure(usual, drawn, "--keep-signs") == CommandResult {
    stdout: """
      Usable spaces: 4 of 4.

      Signs to change
        Level G, line 7, column 3
          from the north: turn left (usually straight on)

      """,
  }
}

test "--keep-signs leaves a sign alone whose way is by another level" with scenarios {
  usual = """
    Level G
    .PP.PPPP
    I>>+>>>>>>>>O
    ...v
    ...a
    Level 1
    .PP
    a>>+>O
    ...v.PPPPPPPP
    ...>>>>>>>>>>>>>>O
    """
  drawn = marked(usual, [(8, 5, "X")])
  expect run_closure(usual, drawn, "--keep-signs") == CommandResult {
    stdout: """
      Usable spaces: 16 of 16.

      Signs to change
        Level 1, line 8, column 4
          from the west: turn right (usually straight on)

      """,
  }
}

test "--keep-signs leaves a sign alone whose way is to another exit" with scenarios {
  usual = """
    Level G
    .PP.S
    I>>>+>+>O
    ....v.v
    ....v.v
    ....v.v
    ....v.v
    ....O.v
    ......v
    ......O
    """
  drawn = marked(usual, [(3, 8, "X")])
  expect run_closure(usual, drawn, "--keep-signs") == CommandResult {
    stdout: """
      Usable spaces: 3 of 3.

      Signs to change
        Level G, line 3, column 7
          from the west: turn right (usually straight on)

      """,
  }
}

// Signs that are still listed

test "--keep-signs still lists a sign that points down a lane with no way out" with scenarios {
  drawn = marked(ring, [(5, 3, "X")])
  expect run_closure(ring, drawn, "--keep-signs") == CommandResult {
    stdout: """
      Usable spaces: 10 of 15.

      No entry signs
        Level G, line 3, column 3: no entry going south

      Signs to change
        Level G, line 3, column 3
          from the west: straight on (usually turn right)

      Spaces lost
        Level G, line 5, columns 4-8: cars can still leave

      """,
  }
}

test "--keep-signs still lists \"no way out\", and an entrance to shut still gives 1"
    with scenarios {
  usual = """
    Level G
    ...PPPPP
    I>+>>>>>v
    ..v.....v
    ..+>>>>>v
    ..v.....v
    O<<<<<<<<
    Level 1
    .PP
    I>+>>O
    """
  drawn = marked(usual, [(6, 3, "X"), (10, 6, "X")])
  expect run_closure(usual, drawn, "--keep-signs") == CommandResult {
    exit_code: 1,
    stdout: """
      Usable spaces: 5 of 7.

      Entrances to shut
        Level 1, line 10, column 1

      Signs to change
        Level G, line 5, column 3
          from the north: turn left (usually straight on)
        Level 1, line 10, column 3
          from the west: no way out (usually straight on)
          from the space to the north: no way out (usually turn left)

      Spaces lost
        Level 1, line 9, columns 2-3: cars can't leave

      """,
  }
}

test "--keep-signs still lists a sign that drivers would be brought back to, as in README.md"
    with scenarios {
  usual = """
    Level G
    .PP
    I>>+>+>O
    ..^v.v
    ..^v.v
    ..^v.v
    ..^v.v
    ..^O.v
    ..^<<<
    """
  drawn = marked(usual, [(3, 7, "X")])
  expect run_closure(usual, drawn, "--keep-signs") == CommandResult {
    stdout: """
      Usable spaces: 2 of 2.

      Signs to change
        Level G, line 3, column 4
          from the west: turn right (usually straight on)
        Level G, line 3, column 6
          from the west: turn right (usually straight on)

      """,
  }
}

// Drawings that get no order

test "--keep-signs makes no difference if the drawings are refused, or the usual one has problems"
    with scenarios {
  (usual, drawn, exit_code) = each(("I>O", "I<O", 2), ("I>O", "?", 2), ("I>", "IX", 1))
  with_tool(() => {
    scenarios.write_file("usual.txt", "Level 1\n{usual}")
    result = run_command("--usual usual.txt --keep-signs", input: "Level 1\n{drawn}")
    expect result == run_command("--usual usual.txt", input: "Level 1\n{drawn}")
    expect result.exit_code == exit_code
  })
}
