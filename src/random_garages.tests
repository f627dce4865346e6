// Draws random garages and closures, as the model's pages.
import random
import ./model { Page, Place, after, arrow_for, back, steps, to_left }
import ./printed { remarks, report_on }

const side_length = 7

// Draws a wandering lane, with a junction wherever it meets another.
fn draw_lane(edit level: Map<Place, u8>, edit rng: random.Rng, first: u8, last: u8) {
  var place: Place = (rng.below(side_length), rng.below(side_length)), step = steps[rng.below(4)]
  (start, first_step) = (place, step)
  for _ in 0..4 + rng.below(14) {
    place = after(place, step)
    if rng.below(3) == 0 {
      step = to_left(if rng.below(2) == 0 { step } else { back(step) })
    }

    for _ in 0..3 {
      ahead = after(place, step)
      if not (0 <= ahead.0 < side_length and 0 <= ahead.1 < side_length) { step = to_left(step) }
    }

    level[place] = if level.has(place) { '+' } else { arrow_for(step) }
  }

  // Each end gets an arrow of its own, since a ramp needs one.
  level[start] = arrow_for(first_step)
  level[after(start, back(first_step))] = first
  level[place] = arrow_for(step)
  level[after(place, step)] = last
}

pub fn random_page(seed: u64) -> Page {
  var rng = random.new(seed), lines = List<Text>()
  for number, lanes in ["++bOIOIOIa", "++IOIOIba+"] {
    var level = Map<Place, u8>()
    for ends in lanes.bytes.chunks(2) { draw_lane(edit level, edit rng, ends[0], ends[1]) }

    lines.push("Level {number}")
    for row in -1..=side_length {
      var line = ""
      for column in -1..=side_length {
        filler = "PPPPPP......NESW"[rng.below(16)]
        slip = "XXXX^>v<+a"[rng.below(10)]
        line.add(
          "{Char(if rng.below(50) == 0 { slip } else { level.get((row, column)) else filler })}"
        )
      }

      lines.push(line)
    }
  }

  Page { lines }
}

// The ramps of the random garages are mostly well drawn, so these have anything at all round them.
pub fn random_ramps(seed: u64) -> Page {
  var rng = random.new(seed), lines = List<Text>()
  for number in 0..3 {
    lines.push("Level {number}")
    for _ in 0..3 {
      var line = ""
      for _ in 0..4 {
        line.add("{Char("aab^>v<^>v<XXX+IOP......."[rng.below(25)])}")
      }

      lines.push(line)
    }
  }

  Page { lines }
}

// A closure needs a usual drawing that has no problems, so a random garage is mended first.

pub fn draw_over(edit page: Page, place: Place, symbol: u8) {
  line = page.lines[place.0 - 1]
  page.lines[place.0 - 1] = "{line[..place.1 - 1]}{Char(symbol)}{line[place.1..]}"
}

// Begins each loose lane with an entrance, ends each trap with an exit, and rubs out whatever else
// the report finds fault with. Returns none if that leaves no entrance or no exit.
fn mended(take page: Page) -> Page? {
  loop {
    report = report_on(page)
    if report.contains("There's no ") { return none }
    (gaps, traps) = (remarks(report, "Gaps in the drawing"), remarks(report, "Traps"))
    mends = [
      (remarks(report, "Unmatched ramps"), u8('.')),
      (gaps.filter(gap => gap.1.contains("this exit")), u8('.')),
      (gaps, u8('I')),
      (traps.filter(trap => trap.1.starts_with("dead end")), u8('O')),
      (traps, u8('O')),
      (remarks(report, "Spaces that can't be used"), u8('.')),
    ]
    (faults, symbol) = mends.first_where(mend => not mend.0.is_empty()) else return page
    for (place, _) in faults { draw_over(edit page, place, symbol) }
  }
}

// Returns the usual page with its closed squares, and the main drawing that shows them. Some of its
// barriers are on walls.
pub fn random_marks(seed: u64) -> (Page, Page)? {
  var usual = try mended(random_page(seed)), rng = random.new(seed +% 1)
  var drawn = copy usual
  rarity = 6 + rng.below(30)
  for place in usual.places_of("^>v<+IOPNESWab.") {
    if usual.lines[place.0 - 1].starts_with("Level") { continue }
    if rng.below(if usual.at(place) is 'a' | 'b' { 4 } else { rarity }) != 0 { continue }
    is_space = "PNESW".bytes.has(usual.at(place))
    draw_over(edit drawn, place, if is_space { "X#. "[rng.below(4)] } else { 'X' })
    if usual.at(place) != '.' { usual.closed.add(place) }
  }

  (usual, drawn)
}

// The same as `random_marks`, without the barriers that would be refused.
pub fn random_closure(seed: u64) -> (Page, Page)? {
  (usual, marked) = try random_marks(seed)
  var drawn = copy marked
  for stray in usual.stray_barriers(marked) { draw_over(edit drawn, stray, '.') }
  (usual, drawn)
}

// Blocks of one-way streets with several exits, some of them closed. Signs that are left alone
// often make a circle here, which they seldom do in the other random garages.
pub fn random_blocks(seed: u64) -> (Page, Page)? {
  var rng = random.new(seed), lines: List<Text> = ["Level 1"]
  for row in 0..11 {
    var line = ""
    for column in 0..11 {
      is_edge = row is 0 | 10 or column is 0 | 10
      choices = match (row % 2, column % 2) {
        (1, 1) => "+"
        (0, 0) => "P.."
        _ if is_edge => "IO...."
        (1, _) => "<<<>>>+"
        else => "^^^vvv+"
      }

      line.add("{Char(choices[rng.below(choices.size)])}")
    }

    lines.push(line)
  }

  var usual = try mended(Page { lines })
  var drawn = copy usual
  for place in usual.places_of("O") {
    if rng.below(3) == 0 { continue }
    draw_over(edit drawn, place, 'X')
    usual.closed.add(place)
  }

  (usual, drawn)
}
