// Runs the real main on a simulated machine, to test its command line, its input and its output.
// What it says of a drawing is tested in main_reports, main_orders and main_kept_signs.
import server/scenarios { CommandResult, run_command, start_command }

pub const sound_garage = "Level 1\n PP\nI>>O\n"

pub fn with_tool(scene: fn()) {
  scenarios.run(main, autostart: false, files: [("garage.txt", sound_garage)], scene)
}

// Runs --usual with the main drawing in a file, and again with it on standard input and the options
// in the other order. The two have to give the same result.
pub fn run_closure(usual: Str, drawn: Str, option: Str = "") -> CommandResult {
  var result = CommandResult {}
  with_tool(() => {
    scenarios.write_file("usual.txt", usual)
    scenarios.write_file("closed.txt", drawn)
    result = run_command("--usual usual.txt {option} closed.txt")
    expect run_command("{option} --usual usual.txt", input: drawn) == result
  })

  result
}

test "reads a file, or standard input" with scenarios {
  with_tool(() => {
    expected = CommandResult { stdout: "1 level, 2 spaces, 2 usable.\n" }
    expect run_command("garage.txt") == expected
    expect run_command("", input: sound_garage) == expected
    expect run_command("-", input: sound_garage) == expected
  })
}

test "a drawing may have a byte order mark, and CR LF" with scenarios {
  input = "\u{feff}Level 1\r\n..O...O\r\nI>+.I>+O\r\n..O...O\r\n"
  with_tool(() => {
    expect run_command("", input: input) == CommandResult {
      stdout: """
        1 level, 0 spaces, 0 usable.

        Exit signs
          Level 1, line 3, column 3
            from the west: turn left
          Level 1, line 3, column 7
            from the west: straight on

        """,
    }
  })
}

test "input that can't be read gives no report, and exits with 2" with scenarios {
  with_tool(() => {
    expect run_command("x")
      == CommandResult { exit_code: 2, stderr: "garage: \"x\": no such file or folder\n" }
    expect run_command("", input: "Level 1\nI>?")
      == CommandResult { exit_code: 2, stderr: "garage: line 2, column 3: unknown symbol '?'\n" }
    expect run_command("--colour").exit_code == 2
  })
}

test "a tab is refused at its place, and standard input is named only with --usual" with scenarios {
  (arguments, name) = each(("", ""), ("--usual usual.txt", "standard input: "))
  with_tool(() => {
    scenarios.write_file("usual.txt", "Level 1\nI>>O\n")
    expect run_command(arguments, input: "Level 1\nI>\tO\n") == CommandResult {
      exit_code: 2,
      stderr: "garage: {name}line 2, column 3: use blanks in place of a tab\n",
    }
  })
}

test "with --usual, a drawing that can't be read is named" with scenarios {
  (arguments, error) = each(
    ("--usual x garage.txt", `"x": no such file or folder`),
    ("--usual garage.txt x", `"x": no such file or folder`),
    ("--usual bad.txt garage.txt", `"bad.txt": line 2, column 1: unknown symbol '?'`),
    ("--usual garage.txt bad.txt", `"bad.txt": line 2, column 1: unknown symbol '?'`),
    ("--usual bad.txt x", `"bad.txt": line 2, column 1: unknown symbol '?'`),
    ("--usual garage.txt -", "standard input: line 2, column 1: unknown symbol '?'"),
  )
  with_tool(() => {
    scenarios.write_file("bad.txt", "Level 1\n?")
    expect run_command(arguments, input: "Level 1\n?")
      == CommandResult { exit_code: 2, stderr: "garage: {error}\n" }
  })
}

test "--spaces is refused with --usual, and --help shows both" with scenarios {
  with_tool(() => {
    result = run_command("--spaces --usual garage.txt garage.txt")
    expect result.exit_code == 2 and result.stdout.is_empty()
    expect result.stderr == "garage: --spaces can't be used with --usual (see --help)\n"
    expect run_command("--help").stdout.contains("--usual USUAL")
  })
}

test "--keep-signs is refused without --usual, and --help shows it" with scenarios {
  arguments = each("garage.txt", "--spaces garage.txt", "missing.txt")
  with_tool(() => {
    expect run_command("--keep-signs {arguments}") == CommandResult {
      exit_code: 2,
      stderr: "garage: --keep-signs can only be used with --usual (see --help)\n",
    }

    expect run_command("--help").stdout.contains("--keep-signs")
  })
}

test "a reader that goes away ends the tool with 141" with scenarios {
  with_tool(() => {
    process = start_command("garage.txt")
    process.close_output()
    expect process.wait_for_exit(1m) == 141
  })
}

const hospital: [u8] = embed "../examples/hospital.txt"
const hospital_report: [u8] = embed "../examples/hospital.report"

test "the example in README.md" with scenarios {
  with_tool(() => {
    expect run_command("", input: hospital.utf8_lossy())
      == CommandResult { exit_code: 1, stdout: hospital_report.utf8_lossy() }
  })
}

const market: [u8] = embed "../examples/market.txt"
const market_report: [u8] = embed "../examples/market.report"
const market_closed: [u8] = embed "../examples/market-closed.txt"
const market_order: [u8] = embed "../examples/market-closed.order"
const market_drain: [u8] = embed "../examples/market-drain.txt"
const market_drain_order: [u8] = embed "../examples/market-drain.order"

test "the everyday drawing in README.md" with scenarios {
  with_tool(() => {
    expect run_command("", input: market.utf8_lossy())
      == CommandResult { stdout: market_report.utf8_lossy() }
  })
}

test "the work order in README.md" with scenarios {
  expect run_closure(market.utf8_lossy(), market_closed.utf8_lossy())
    == CommandResult { stdout: market_order.utf8_lossy() }
}

test "the work order with --keep-signs in README.md" with scenarios {
  expect run_closure(market.utf8_lossy(), market_drain.utf8_lossy(), "--keep-signs")
    == CommandResult { stdout: market_drain_order.utf8_lossy() }
}
