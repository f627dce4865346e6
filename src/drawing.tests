fn squares_of(row: Str) -> List<Square> { parse("Level 1\n{row}").squares.values() }

test "each symbol" {
  expect squares_of("^>v<") == [:arrow(:north), :arrow(:east), :arrow(:south), :arrow(:west)]
  expect squares_of("+IOX") == [:junction, :entrance, :exit, :barrier]
  expect squares_of("PNESW")
    == [:space(none), :space(:north), :space(:east), :space(:south), :space(:west)]
  expect squares_of("az09é") == [:ramp('a'), :ramp('z'), :ramp('0'), :ramp('9'), :ramp('é')]
  expect squares_of("#. #").is_empty()
}

test "every digit and small letter but v is a ramp" {
  names = "0123456789abcdefghijklmnopqrstuwxyzéλж"
  expect squares_of(names) == names.char_list().map(name => Square.ramp(name))
}

test "other capitals and punctuation are refused" {
  for symbol in `!"$%&'()*,-/:;=?@ABCDFGHJKLMQRTUVYZ[\]_{|}~`.chars {
    expect mistake_in("Level 1\n>{symbol}") == "line 2, column 2: unknown symbol '{symbol}'"
  }
}

test "a place is a line of the file, and a column in characters" {
  drawing = parse("// Repairs\n\nLevel Ground floor // north wing\n é+\n\n  LEVEL\tB2\n#I // in")
  expect drawing.levels
    == [Level { name: "Ground floor", heading_line: 3 }, Level { name: "B2", heading_line: 6 }]
  expect drawing.places_of(:junction) == [Place { line: 4, column: 3 }]
  expect drawing.places_of(:entrance) == [Place { line: 7, column: 2 }]
  expect drawing.level_of(Place { line: 4, column: 3 }).name == "Ground floor"
  expect drawing.level_of(Place { line: 7, column: 2 }).name == "B2"
  expect drawing.at(Place { line: 7, column: 1 }) == :wall
}

test "a file saved on Windows reads the same" {
  expect parse("\u{feff}Level 1\r\nI>O\r\n") == parse("Level 1\nI>O")
}

test "a page break may come before a heading" {
  expect parse("Level 1\n\u{c}Level 2") == parse("Level 1\nLevel 2")
}

fn mistake_in(input: [u8]) -> Text {
  _ = parse(input) catch mistake { return mistake.message() }
  "no mistake"
}

test "each mistake says where it is" {
  expect mistake_in(each("", "// Nothing yet\n\n"))
    == "nothing is drawn. Begin each level with a heading, such as \"Level 1\""
  expect mistake_in("\nI>O") == "line 2: expected a heading, such as \"Level 1\""
  expect mistake_in(each("Level", "Level  ", "level2"))
    == "line 1: a heading is \"Level\", a blank and the level's name"
  expect mistake_in(each("Level A\nlevel a", "Level Été\nlevel éTÉ"))
    == "line 2: an earlier level has the same name"
  expect mistake_in("Level 1\n>\t>") == "line 2, column 2: use blanks in place of a tab"
  expect mistake_in("Level 1\n>>V") == "line 2, column 3: unknown symbol 'V'"
  expect mistake_in("Level 1\n>\u{a0}>") == "line 2, column 2: unknown symbol U+00A0"
  expect mistake_in("Level 1\nａ") == "line 2, column 1: unknown symbol U+FF41"
  expect mistake_in(concat(["Level 1\n", [u8(0xff)]])) == "line 2: this isn't UTF-8 text"
}

test "a level that's pasted in with CR line endings isn't read as one long name" {
  expect mistake_in("Level 1\nI>O\nLevel 2\rI>X\r.P\r")
    == "line 3: use an ordinary line break in place of U+000D"
}

test "whatever line break comes before a row, the row is read or the drawing is refused" {
  line = each("Level 2", "Level 2 // roof", "// roof", "I>O", "I>O // roof", "")
  line_break = each("\n", "\r\n", "\r", "\u{b}", "\u{c}", "\u{85}", "\u{2028}", "\u{2029}")
  drawing = parse("Level 1\n{line}{line_break}P") catch _ {
    expect not line_break.ends_with("\n")
    return
  }

  expect drawing.places_of(:space(none)).size == 1
}
