// Reads the text that staff draw.
import unicode
import ./grid { Direction, Place }

pub type Square =
  | arrow(Direction)
  | junction
  | entrance
  | exit
  | barrier
  | ramp(name: Char)
  | space(open_side: Direction?)  // The side is there only if the drawing gives it.
  | wall                          // Anywhere else that cars can't go.

pub data Level { name: Text, heading_line: Size }

// `squares` is in reading order, and leaves out the walls.
pub type Drawing { pub readonly levels: List<Level>, pub readonly squares: Map<Place, Square> }
  // The headings are in order, and every square is below the first and on no heading's line.
  claim every i in 0..@levels.size {
    every j in i + 1..@levels.size { @levels[i].heading_line < @levels[j].heading_line }
  }
  claim every place, _ in @squares {
    @levels.size > 0
      and @levels[0].heading_line < place.line
      and every level in @levels { level.heading_line != place.line }
  }

// No heading lies between the two.
pub spec fn on_same_level(plan: Drawing, first: Place, second: Place) -> Bool {
  every level in plan.levels {
    (level.heading_line < first.line) == (level.heading_line < second.line)
  }
}

pub fn Drawing.at(self, place: Place) -> Square { @squares.get(place) else :wall }

pub fn Drawing.beside(self, place: Place, side: Direction) -> Square {
  if place.beside(side) is some(next) { @at(next) } else { :wall }
}

pub fn Drawing.level_of(self, place: Place) -> read Level {
  // This is the nearest heading above the place.
  claim @levels.has(result) and result.heading_line < place.line
  claim every level in @levels {
    if level.heading_line < place.line {
      level == result or level.heading_line < result.heading_line
    }
  }

  @levels[@levels.partition_point(level => level.heading_line < place.line) - 1]
}

pub fn Drawing.places_of(self, kind: Square) -> List<Place> {
  @squares.keys().filter(place => @at(place) == kind)
}

// The reasons that a drawing can't be read at all.
pub type Mistake =
  | no_levels
  | not_utf8(line: Int)
  | odd_line_break(line: Int, Char)
  | bad_heading(line: Int)
  | repeated_level(line: Int)
  | outside_level(line: Int)
  | tab(Place)
  | unknown_symbol(Place, Char)

pub fn Mistake.message(self) -> Text {
  match self {
    :no_levels => "nothing is drawn. Begin each level with a heading, such as \"Level 1\""
    :not_utf8(line) => "line {line}: this isn't UTF-8 text"
    :odd_line_break(line, symbol) =>
      "line {line}: use an ordinary line break in place of {quoted(symbol)}"
    :bad_heading(line) => "line {line}: a heading is \"Level\", a blank and the level's name"
    :repeated_level(line) => "line {line}: an earlier level has the same name"
    :outside_level(line) => "line {line}: expected a heading, such as \"Level 1\""
    :tab(place) => "line {place.line}, column {place.column}: use blanks in place of a tab"
    :unknown_symbol(place, symbol) =>
      "line {place.line}, column {place.column}: unknown symbol {quoted(symbol)}"
  }
}

// Anything but plain ASCII is given by its code, since it may be invisible, or look like a symbol
// that's allowed.
fn quoted(symbol: Char) -> Text {
  if symbol is '!'..='~' { "'{symbol}'" } else { "U+{Int(symbol).hex(4).upper_ascii()}" }
}

fn square_for(symbol: Char) -> Square? {
  match symbol {
    '^' => :arrow(:north)
    '>' => :arrow(:east)
    'v' => :arrow(:south)
    '<' => :arrow(:west)
    '+' => :junction
    'I' => :entrance
    'O' => :exit
    'X' => :barrier
    'P' => :space(none)
    'N' => :space(:north)
    'E' => :space(:east)
    'S' => :space(:south)
    'W' => :space(:west)
    '#' | '.' | ' ' => :wall
    else => if is_ramp_name(symbol) { :ramp(symbol) } else { none }
  }
}

// A wide letter would push the rest of its line out of step with what staff see.
fn is_ramp_name(symbol: Char) -> Bool {
  symbol is '0'..='9' or (unicode.is_lower(symbol) and unicode.char_width(symbol) == 1)
}

// An editor may show rows after one of these, which would be lost in a level's name or a comment.
fn is_odd_line_break(symbol: Char) -> Bool {
  symbol is '\r' | '\u{b}' | '\u{c}' | '\u{85}' | '\u{2028}' | '\u{2029}'
}

// Returns none if the line isn't a heading.
fn level_name(text: Str, line: Int) -> Str? {
  heading = text.trim()
  if not heading.first_bytes(5).equals_no_case_ascii("level") { return none }
  rest = heading[5..]
  name = rest.trim()
  if name.size == rest.size { fail Mistake.bad_heading(line) }
  name
}

fn Drawing.add_row(edit self, text: Str, line: Size) {
  proved require @levels.size > 0 and every level in @levels { level.heading_line < line }

  claim @levels == old @levels
  claim every place, _ in @squares { (old @squares).has(place) or place.line == line }

  for index, symbol in text.char_list() {
    place = Place { line, column: index + 1 }
    if symbol == '\t' { fail Mistake.tab(place) }
    square = square_for(symbol) else fail Mistake.unknown_symbol(place, symbol)
    if square is not :wall { @squares[place] = square }
  }
}

pub fn parse(input: [u8]) -> Drawing {
  var drawing = Drawing { levels: [], squares: Map() }, names = Set<Text>()
  without_byte_order_mark = input.strip_prefix("\u{feff}") else input
  for index, bytes in without_byte_order_mark.split('\n').list() {
    invariant every place, _ in drawing.squares { place.line <= index }

    line = index + 1
    whole_line = bytes.utf8() else fail Mistake.not_utf8(line)
    if whole_line.trim().char_list().first_where(is_odd_line_break) is some(symbol) {
      fail Mistake.odd_line_break(line, symbol)
    }

    text = whole_line.cut_text("//").0.trim_end()
    if text.is_empty() { continue }

    if level_name(text, line) is some(name) {
      if not names.add(unicode.name_key(name)) { fail Mistake.repeated_level(line) }
      drawing.levels.push(Level { name, heading_line: line })
    } else {
      if drawing.levels.is_empty() { fail Mistake.outside_level(line) }
      drawing.add_row(text, line)
    }
  }

  if drawing.levels.is_empty() { fail Mistake.no_levels }
  drawing
}
