import ./drawing

// Lists the closed squares as "line:column" in the usual drawing, or says where they're refused.
fn compared(usual: Str, drawn: Str) -> Text {
  drawn_plan = drawing.parse(drawn)
  closed = closed_squares(drawing.parse(usual), drawn_plan) catch Mismatch(mismatch) {
    opening = copy mismatch.message(drawn_plan).split_in(ascii_set(".:")).first() else ""
    return if mismatch is :closes_nothing(_) { "stray X at {opening}" } else { opening }
  }

  closed.keys().map(place => "{place.line}:{place.column}").join(" ")
}

test "of all pairs of symbols, only X over anything but a wall, and a wall over a space, close it" {
  symbols = "^>v<+IOXPNESWab#. "
  for usual in symbols.chars {
    for drawn in symbols.chars {
      is_wall = drawn is '#' | '.' | ' '
      expected = match usual {
        '#' | '.' | ' ' if is_wall => ""
        '#' | '.' | ' ' if drawn == 'X' => "stray X at Level 1, line 2, column 2"
        _ if drawn == usual => ""
        _ if drawn == 'X' => "2:2"
        'P' | 'N' | 'E' | 'S' | 'W' if is_wall => "2:2"
        else => "Level 1, line 2, column 2"
      }

      expect compared("Level 1\n.{usual}", "Level 1\n.{drawn}") == expected
    }
  }
}

test "levels need the same names in the same order, in any case" {
  usual = "Level Été\nP\nLevel B"
  expect compared(usual, "LEVEL éTÉ\nP\nlevel b") == ""
  drawn = each("Level Été", "Level B\nLevel Été", "Level Ete\nLevel B", "{usual}\nLevel C")
  expect compared(usual, drawn) == "the levels differ"
}

test "rows are counted from their level's heading, and a comment is a row" {
  usual = "Level 1\nI>a\nLevel 2\na>O"
  expect compared(usual, "// Repairs\nLevel 1\nIXa\n.X\n.XX\nLevel 2\na>X") == "2:2 4:3"
  expect compared(usual, "// Repairs\nLevel 1\nIXa\n\n..X\nLevel 2\na>X")
    == "stray X at Level 1, line 5, column 3"
  expect compared(usual, "Level 1\n// Repairs\nI>a\nLevel 2\na>O") == "Level 1, line 2, column 1"
}

test "a missing row isn't looked for in the next level" {
  expect compared("Level 1\n\nP\nLevel 2\nP", "Level 1\nLevel 2\nP") == "3:1"
  expect compared("Level 1\n\n>\nLevel 2\n>", "Level 1\nLevel 2\n>") == "Level 1, line 3, column 1"
  expect compared("Level 1\nLevel 2\n>", "Level 1\n\n>\nLevel 2\n>") == "Level 1, line 3, column 1"
}

test "the first difference is given, whether it adds a square or takes one away" {
  expect compared("Level a\n.>>", "\nLevel A\n>>") == "Level A, line 3, column 1"
  expect compared("Level a\n>>", "\nLevel A\n.>>") == "Level A, line 3, column 1"
  expect compared("Level 1\n..>\n>", "Level 1\n..<\n<") == "Level 1, line 2, column 3"
  expect compared("Level 1\n\n\n>\nLevel 2\n>", "Level 1\nLevel 2\n<")
    == "Level 1, line 4, column 1"
}

test "a patch that closes something may wind over walls in every direction" {
  expect compared("Level 1\n\n\n..P", "Level 1\nXXXXX\nX...X\nX.X.X\nX.XXX\nX") == "4:3"
}

test "a patch isn't joined by a corner, a usual barrier, a space that's rubbed out or a heading" {
  expect compared("Level 1\n>", "Level 1\nX\n.X") == "stray X at Level 1, line 3, column 2"
  expect compared("Level 1\n>X", "Level 1\nXXX") == "stray X at Level 1, line 2, column 3"
  expect compared("Level 1\nP", "Level 1\n#X") == "stray X at Level 1, line 2, column 2"
  expect compared("Level 1\n>\nLevel 2", "Level 1\nX\nLevel 2\nX")
    == "stray X at Level 2, line 4, column 1"
}

test "a barrier that the usual drawing has needn't close anything" {
  expect compared("Level 1\n.X", "\nLevel 1\n.X") == ""
}

test "any other refusal comes before a stray X, even if it's further down the page" {
  expect compared("Level 1\n\n>", "Level 1\nX\n<") == "Level 1, line 3, column 1"
  expect compared("Level 1", "Level 1\nX\nLevel 2") == "the levels differ"
}
