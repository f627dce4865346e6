// Draws random garages, and checks the printed report by driving the model round them.
import random
import ./closure
import ./drawing
import ./model { Driver, Page, Spot, Step, after, arrow_for, back, compass, steps, to_left }
import ./ramps
import ./roads { Garage }
import ./survey

const side_length = 7

// Draws a wandering lane, with a junction wherever it meets another.
fn draw_lane(edit level: Map<Spot, u8>, edit rng: random.Rng, first: u8, last: u8) {
  var spot: Spot = (rng.below(side_length), rng.below(side_length)), step = steps[rng.below(4)]
  (start, first_step) = (spot, step)
  for _ in 0..4 + rng.below(14) {
    spot = after(spot, step)
    if rng.below(3) == 0 {
      step = to_left(if rng.below(2) == 0 { step } else { back(step) })
    }

    for _ in 0..3 {
      ahead = after(spot, step)
      if not (0 <= ahead.0 < side_length and 0 <= ahead.1 < side_length) { step = to_left(step) }
    }

    level[spot] = if level.has(spot) { '+' } else { arrow_for(step) }
  }

  // Each end gets an arrow of its own, since a ramp needs one.
  level[start] = arrow_for(first_step)
  level[after(start, back(first_step))] = first
  level[spot] = arrow_for(step)
  level[after(spot, step)] = last
}

fn random_page(seed: u64) -> Page {
  var rng = random.new(seed), lines = List<Text>()
  for number, lanes in ["++bOIOIOIa", "++IOIOIba+"] {
    var level = Map<Spot, u8>()
    for ends in lanes.bytes.chunks(2) { draw_lane(edit level, edit rng, ends[0], ends[1]) }

    lines.push("Level {number}")
    for row in -1..=side_length {
      var line = ""
      for column in -1..=side_length {
        filler = "PPPPPP......NESW"[rng.below(16)]
        slip = "XXXX^>v<+a"[rng.below(10)]
        line.add(
          "{Char(if rng.below(50) == 0 { slip } else { level.get((row, column)) else filler })}"
        )
      }

      lines.push(line)
    }
  }

  Page { lines }
}

fn report_on(page: Page) -> Text {
  garage = Garage(drawing.parse(page.lines.join("\n")))
  found = survey.of(garage)
  write(garage.plan, found) + list_spaces(garage.plan, found)
}

fn lines_under(report: Str, title: Str) -> List<Str> {
  rest = report.cut_text("\n{title}\n").1 else return []
  rest.cut_text("\n\n").0.lines().map(line => line.trim())
}

// Reads a label such as "Level 1, line 4, columns 2-5".
fn spots_in(label: Str) -> List<Spot> {
  words = label.split_in(ascii_set(" ,-")).list()
  numbers = words[2..].filter_map(word => word.to_int())
  var spots = List<Spot>()
  for column in numbers[1]..=numbers[numbers.size - 1] { spots.push((numbers[0], column)) }
  spots
}

// Returns what's said under a title about each place.
fn remarks(report: Str, title: Str) -> List<(Spot, Text)> {
  var found = List<(Spot, Text)>()
  for line in lines_under(report, title) {
    (where_it_is, some(remark)) = line.cut_text(": ") else panic("no remark in {line}")
    for spot in spots_in(where_it_is) { found.push((spot, remark)) }
  }

  found
}

fn side_named_in(text: Str) -> Step? { compass.first_where(point => text.contains(point.0))?.1 }

fn printed_signs(report: Str, title: Str = "Exit signs") -> Map<Driver, Text> {
  var signs = Map<Driver, Text>(), spot: Spot = (0, 0)
  for line in lines_under(report, title) {
    if line.cut_text(": ") is (from, some(words)) {
      signs[Driver { spot, facing: back(side_named_in(from) else panic("no side")) }] = words
    } else {
      spot = spots_in(line)[0]
    }
  }

  signs
}

// Returns the number of moves to an exit, or none if a sign says that there's no way out.
fn follow_signs(page: Page, signs: Map<Driver, Text>, start: Driver) -> Int? {
  var driver = start, seen = Set<Driver>()
  while page.at(driver.spot) != 'O' {
    expect seen.add(driver)
    step = match if page.at(driver.spot) == '+' { signs[driver][..] } else { "straight on" } {
      "straight on" => driver.facing
      "turn left" => to_left(driver.facing)
      "turn right" => back(to_left(driver.facing))
      else => return none
    }

    driver = page.go(driver, step) else panic("the signs led to a move that isn't permitted")
  }

  seen.size
}

fn entering(page: Page) -> List<Driver> {
  page.spots_of("I").map(spot => Driver { spot, facing: steps[0] })
}

fn is_reached(page: Page, space: Spot) -> Bool {
  page.open_side(space) is some(side)
    and page.explore(entering(page)).any((driver, _) => driver.spot == after(space, side))
}

fn check_spaces(page: Page, report: Str) {
  signs = printed_signs(report)
  listed = remarks(report, "All spaces")
  expect listed.map(entry => entry.0) == page.spots_of("PNESW")

  var unusable = List<(Spot, Text)>()
  for (space, remark) in listed {
    expect side_named_in(remark) == page.open_side(space)
    expect remark.starts_with("not open to any lane") == page.lane_sides(space).is_empty()
    expect remark.ends_with("blocked by a barrier")
      == (page.open_side(space) is some(side) and page.at(after(space, side)) == 'X')

    is_left = page.leave(space) is some(driver) and page.moves_to_exit(driver) is not none
    expect remark.ends_with("; usable") == (is_reached(page, space) and is_left)
    expect remark.ends_with("but not left") == (is_reached(page, space) and not is_left)
    expect remark.ends_with("but not reached") == (is_left and not is_reached(page, space))
    if not remark.ends_with("; usable") {
      unusable.push((space, remark.cut_text("; ").1 else remark))
    }

    if is_left and page.leave(space) is some(driver) {
      expect follow_signs(page, signs, driver) == page.moves_to_exit(driver)
    }
  }

  expect remarks(report, "Spaces that can't be used") == unusable

  usable = listed.size - unusable.size
  counts = report.cut('\n').0.words().filter_map(word => word.to_int())
  expect counts == [page.lines.count(line => line.starts_with("Level")), listed.size, usable]
}

fn check_signs(page: Page, report: Str) {
  var arrivals = page.spots_of("PNESW").filter_map(space => page.leave(space))
  for spot in page.spots_of("^>v<+I") {
    arrivals.append(steps.filter_map(step => page.go(Driver { spot, facing: step }, step)))
  }

  signs = printed_signs(report)
  expect Set.of(signs.keys()) == Set.of(arrivals.filter(driver => page.at(driver.spot) == '+'))
  for driver, words in signs {
    expect follow_signs(page, signs, driver) == page.moves_to_exit(driver)
    expect words == best_sign(page, driver)
  }

  var expected = List<Text>()
  for spot in page.spots_of("+") {
    drivers = steps.map(facing => Driver { spot, facing }).filter(driver => signs.has(driver))
    if not drivers.is_empty() { expected.push(label_on(page, spot)) }
    for driver in drivers { expected.push("{comes_from(page, driver)}: {signs[driver]}") }
  }

  expect lines_under(report, "Exit signs").join("\n") == expected.join("\n")
}

// Of equally short ways out, this takes straight on, then left, then right.
fn best_sign(page: Page, driver: Driver) -> Str {
  left = to_left(driver.facing)
  fewest = page.moves_to_exit(driver) else return "no way out"
  for (words, step) in [("straight on", driver.facing), ("turn left", left)] {
    if page.go(driver, step) is some(next) and page.moves_to_exit(next) == fewest - 1 {
      return words
    }
  }

  "turn right"
}

fn comes_from(page: Page, driver: Driver) -> Text {
  behind = back(driver.facing)
  side = compass.first_where(point => point.1 == behind)?.0 else panic("not a step")
  is_space = "PNESW".bytes.has(page.at(after(driver.spot, behind)))
  if is_space { "from the space to the {side}" } else { "from the {side}" }
}

fn dead_end_for(page: Page, driver: Driver) -> Text {
  if page.at(driver.spot) == '+' { return "dead end for drivers {comes_from(page, driver)}" }
  ahead = page.at(after(driver.spot, driver.facing))
  match ahead {
    'X' => "dead end at a barrier"
    'I' => "dead end at an entrance"
    'a' | 'b' => "dead end at ramp {Char(ahead)}, which is closed or unmatched"
    '^' | '>' | 'v' | '<' => "dead end at an oncoming arrow"
    else => "dead end"
  }
}

fn check_traps(page: Page, report: Str) {
  parked = page.spots_of("PNESW").filter(space => is_reached(page, space))
  var expected = Set<(Spot, Text)>()
  for driver, _ in page.explore(entering(page) + parked.filter_map(space => page.leave(space))) {
    if page.moves_to_exit(driver) is not none {
      for (name, step) in compass {
        if page.go(driver, step) is some(next) and page.moves_to_exit(next) is none {
          expected.add((driver.spot, "no way out after going {name} from here"))
        }
      }
    } else if page.at(driver.spot) == 'I' {
      expected.add((driver.spot, "this entrance leads to no exit"))
    } else if steps.all(step => page.go(driver, step) is none) {
      expected.add((driver.spot, dead_end_for(page, driver)))
    }
  }

  expect remarks(report, "Traps").sorted() == expected.keys().sorted()
}

fn check_ramps(page: Page, report: Str) {
  var expected = List<(Spot, Text)>()
  for end in page.spots_of("ab") {
    if page.ramp_fault(end) is some(fault) {
      expected.push((end, "ramp {Char(page.at(end))} {fault}"))
    }
  }

  expect remarks(report, "Unmatched ramps").sorted() == expected
}

fn check_gaps(page: Page, report: Str) {
  var expected = List<Text>()
  if page.spots_of("I").is_empty() { expected.push("There's no entrance (I).") }
  if page.spots_of("O").is_empty() { expected.push("There's no exit (O).") }
  for spot in (page.loose_spots() + page.loose_exits()).sorted() {
    what = match page.at(spot) {
      '+' => "junction. Is the + out of its lane?"
      'O' => "exit. Is a + missing?"
      else => "lane. Is a + missing?"
    }

    expected.push("{label_on(page, spot)}: nothing leads into this {what}")
  }

  expect lines_under(report, "Gaps in the drawing").join("\n") == expected.join("\n")
}

fn label_on(page: Page, spot: Spot) -> Text {
  heading =
    page.lines[..spot.0].last_where(line => line.starts_with("Level")) else panic("no level")
  "{heading}, line {spot.0}, column {spot.1}"
}

fn check_report(page: Page, report: Str) {
  check_gaps(page, report)
  check_ramps(page, report)
  check_spaces(page, report)
  check_signs(page, report)
  check_traps(page, report)
}

test "every section of the report agrees with a model driver" (seed: u64) {
  page = random_page(seed)
  check_report(page, report_on(page))
}

fn check_all_is_reached(page: Page) {
  var starts = entering(page)
  for end in page.spots_of("ab") {
    starts.append(steps.filter_map(facing => {
      page.go(Driver { spot: after(end, back(facing)), facing }, facing)
    }))
  }

  for line in lines_under(report_on(page), "Gaps in the drawing") {
    (where_it_is, some(_)) = line.cut_text(": ") else continue
    starts.append(steps.map(facing => Driver { spot: spots_in(where_it_is)[0], facing }))
  }

  reached = Set.of(page.explore(starts).keys().map(driver => driver.spot))
  expect page.spots_of("^>v<+O").filter(spot => not reached.has(spot)) == []
}

test "with no barriers, all of the road is reached from an entrance, a ramp or a listed gap" {
  for seed in 0..300 {
    for drawn in [random_page(u64(seed)), random_ramps(u64(seed))] {
      var page = Page { lines: drawn.lines.map(line => line.replace("X", "+")) }
      ends = page.spots_of("ab")
      unmatched = ends.filter(end => page.ramp_fault(end) is not none)
      for rubbed_out in [unmatched, ends] {
        for end in rubbed_out { draw_over(edit page, end, '.') }
        check_all_is_reached(page)
      }
    }
  }
}

test "a plaza of junctions, which has ties from every side, agrees with the model" {
  page = Page { lines: ["Level 1", ".O.O.", "O+++O", "I+++.", "O+++O", ".O.O."] }
  check_report(page, report_on(page))
}

test "a row or a column of junctions agrees with the model, whatever is at its ends" {
  for first in "^>v<IOXPa.".chars {
    for last in "^>v<IOXPb.".chars {
      row = Page { lines: ["Level 1", ".OIO.", "{first}+++{last}"] }
      column = Page { lines: ["Level 1", ".{first}", "O+", "I+", "O+", ".{last}"] }
      for page in [row, column] { check_report(page, report_on(page)) }
    }
  }
}

// The ramps of the random garages are mostly well drawn, so these have anything at all round them.
fn random_ramps(seed: u64) -> Page {
  var rng = random.new(seed), lines = List<Text>()
  for number in 0..3 {
    lines.push("Level {number}")
    for _ in 0..3 {
      var line = ""
      for _ in 0..4 {
        line.add("{Char("aab^>v<^>v<XXX+IOP......."[rng.below(25)])}")
      }

      lines.push(line)
    }
  }

  Page { lines }
}

test "ramps that are drawn any old way agree with the model, and have every fault" {
  var faults = Set<Text>(), open_ramps = 0
  for seed in 0..600 {
    page = random_ramps(u64(seed))
    check_report(page, report_on(page))
    for end in page.spots_of("ab") { faults.add(page.ramp_fault(end) else "matches") }
    open_ramps += Garage(drawing.parse(page.lines.join("\n"))).landings.size
  }

  expect faults.size == ramps.Fault.all.size + 1 and open_ramps > 5
}

test "the random garages have enough going on in them" {
  var usable = 0, ramp_trips = 0, turns = 0, wrong_turns = 0
  for seed in 0..200 {
    page = random_page(u64(seed))
    report = report_on(page)
    usable += report.count("; usable")
    turns += report.count(": turn ")
    wrong_turns += report.count("no way out after")
    ramp_trips += Garage(drawing.parse(page.lines.join("\n"))).landings.size
  }

  expect usable > 500 and ramp_trips > 30 and turns > 500 and wrong_turns > 100
}

test "damaged input is refused or reported on, and never crashes" (
  seed: u64,
  position: u16,
  byte: u8?,
) {
  var input = copy random_page(seed).lines.join("\n").bytes
  index = Int(position) % input.size
  if byte is some(replacement) { input[index] = replacement } else { input.truncate(index) }
  plan = drawing.parse(input) catch mistake {
    expect not mistake.message().is_empty()
    return
  }

  expect write(plan, survey.of(Garage(plan))).contains(" usable.\n")
}

// Work orders are checked on random garages too, once those have been mended.

fn draw_over(edit page: Page, spot: Spot, symbol: u8) {
  line = page.lines[spot.0 - 1]
  page.lines[spot.0 - 1] = "{line[..spot.1 - 1]}{Char(symbol)}{line[spot.1..]}"
}

// Begins each loose lane with an entrance, ends each trap with an exit, and rubs out whatever else
// the report finds fault with. Returns none if that leaves no entrance or no exit.
fn mended(take page: Page) -> Page? {
  loop {
    report = report_on(page)
    if report.contains("There's no ") { return none }
    (gaps, traps) = (remarks(report, "Gaps in the drawing"), remarks(report, "Traps"))
    mends = [
      (remarks(report, "Unmatched ramps"), u8('.')),
      (gaps.filter(gap => gap.1.contains("this exit")), u8('.')),
      (gaps, u8('I')),
      (traps.filter(trap => trap.1.starts_with("dead end")), u8('O')),
      (traps, u8('O')),
      (remarks(report, "Spaces that can't be used"), u8('.')),
    ]
    (faults, symbol) = mends.first_where(mend => not mend.0.is_empty()) else return page
    for (spot, _) in faults { draw_over(edit page, spot, symbol) }
  }
}

// Returns the usual page with its closed squares, and the main drawing that shows them. Some of its
// barriers are on walls.
fn random_marks(seed: u64) -> (Page, Page)? {
  var usual = try mended(random_page(seed)), rng = random.new(seed +% 1)
  var drawn = copy usual
  rarity = 6 + rng.below(30)
  for spot in usual.spots_of("^>v<+IOPNESWab.") {
    if usual.lines[spot.0 - 1].starts_with("Level") { continue }
    if rng.below(if usual.at(spot) is 'a' | 'b' { 4 } else { rarity }) != 0 { continue }
    is_space = "PNESW".bytes.has(usual.at(spot))
    draw_over(edit drawn, spot, if is_space { "X#. "[rng.below(4)] } else { 'X' })
    if usual.at(spot) != '.' { usual.closed.add(spot) }
  }

  (usual, drawn)
}

test "barriers drawn anywhere are refused at the first that's in a patch wholly on walls" (
  seed: u64,
) {
  (usual, marked) = random_marks(seed) else return
  plan = drawing.parse(usual.lines.join("\n"))
  var drawn = copy marked
  for stray in usual.stray_barriers(marked) {
    expect refusal(plan, drawn) is some(message)
      and message.starts_with("{label_on(drawn, stray)}: this X closes nothing.")
    draw_over(edit drawn, stray, '.')
  }

  expect refusal(plan, drawn) is none
}

fn refusal(usual: Drawing, drawn: Page) -> Text? {
  plan = drawing.parse(drawn.lines.join("\n"))
  _ = closure.closed_squares(usual, plan) catch mismatch { return mismatch.message(plan) }
  none
}

// The same as `random_marks`, without the barriers that would be refused.
fn random_closure(seed: u64) -> (Page, Page)? {
  (usual, marked) = try random_marks(seed)
  var drawn = copy marked
  for stray in usual.stray_barriers(marked) { draw_over(edit drawn, stray, '.') }
  (usual, drawn)
}

fn order_on(usual: Page, drawn: Page, keeps_signs: Bool = false) -> Text {
  garage = Garage(drawing.parse(usual.lines.join("\n")))
  plan = drawing.parse(drawn.lines.join("\n"))
  found = survey.of(garage)
  expect found.is_all_clear()
  during = garage.with_closed(closure.closed_squares(garage.plan, plan))
  var order = work_order.of(during, found)
  if keeps_signs { order = work_order.keep_signs(during, found, order) }
  write_order(garage.plan, plan, found.spaces.size, order)
}

// Returns all the drivers that these can become without passing a no entry sign.
fn obeying(page: Page, no_entries: [(Spot, Text)], starts: [Driver]) -> List<Driver> {
  var seen = Set.of(starts), waiting = copy starts
  while waiting.pop() is some(driver) {
    for (name, step) in compass {
      if no_entries.has((driver.spot, "no entry going {name}")) { continue }
      if page.go(driver, step) is some(next) and seen.add(next) { waiting.push(next) }
    }
  }

  seen.keys()
}

fn check_obeying(page: Page, order: Str) {
  (no_entries, lost) = (remarks(order, "No entry signs"), remarks(order, "Spaces lost"))
  entrances = entering(page).filter(driver => not page.closed.has(driver.spot))
  shut = entrances.filter(driver => page.moves_to_exit(driver) is none)
  expect lines_under(order, "Entrances to shut").join("\n")
    == shut.map(driver => label_on(page, driver.spot)).join("\n")

  came_in = obeying(page, no_entries, entrances.filter(driver => not shut.has(driver)))
  spaces = page.spots_of("PNESW")
  var expected_lost = List<(Spot, Text)>(), leaving = List<Driver>()
  for space in spaces {
    if page.closed.has(space) {
      expected_lost.push((space, "closed"))
    } else if page.leave(space) is some(driver) and page.moves_to_exit(driver) is not none {
      leaving.push(driver)
      if not came_in.any(other => other.spot == driver.spot) {
        expected_lost.push((space, "cars can still leave"))
      }
    } else {
      expected_lost.push((space, "cars can't leave"))
    }
  }

  expect lost == expected_lost
  expect order.starts_with("Usable spaces: {spaces.size - expected_lost.size} of {spaces.size}.\n")

  drivers = obeying(page, no_entries, came_in + leaving)
  expect drivers.all(driver => page.moves_to_exit(driver) is not none)
  var expected_no_entries = List<(Spot, Text)>()
  for spot in page.spots_of("+I") {
    for (name, step) in compass {
      moved =
        drivers.filter(driver => driver.spot == spot).filter_map(driver => page.go(driver, step))
      if moved.any(next => page.moves_to_exit(next) is none) {
        expected_no_entries.push((spot, "no entry going {name}"))
      }
    }
  }

  expect no_entries == expected_no_entries
}

fn check_sign_changes(page: Page, order: Str) {
  var signs = printed_signs(report_on(page)), expected = List<Text>()
  for driver, usually in copy signs {
    behind = after(driver.spot, back(driver.facing))
    sign = best_sign(page, driver)
    if sign == usually or page.closed.has(driver.spot) or page.closed.has(behind) { continue }
    expected.push_unique(label_on(page, driver.spot))
    expected.push("{comes_from(page, driver)}: {sign} (usually {usually})")
    signs[driver] = sign
  }

  expect lines_under(order, "Signs to change").join("\n") == expected.join("\n")
  for driver in page.spots_of("PNESW").filter_map(space => page.leave(space)) {
    if page.moves_to_exit(driver) is some(moves) {
      expect follow_signs(page, signs, driver) == moves
    }
  }
}

test "every section of a work order agrees with a model driver who obeys it" (seed: u64) {
  (usual, drawn) = random_closure(seed) else return
  order = order_on(usual, drawn)
  check_obeying(usual, order)
  check_sign_changes(usual, order)
}

test "the random closures have enough going on in them" {
  var orders = "", closed_ramps = 0, barriers_on_walls = 0
  for seed in 0..200 {
    (usual, drawn) = random_closure(u64(seed)) else continue
    orders += order_on(usual, drawn)
    closed_ramps += usual.spots_of("ab").count(end => usual.closed.has(end))
    barriers_on_walls += drawn.spots_of("X").count(spot => usual.at(spot) == '.')
  }

  for words in [
    "Usable", "to shut", "no entry", "(usually", ": closed", "can't leave", "still leave",
  ] {
    expect orders.count(words) > 100
  }

  expect closed_ramps > 20 and barriers_on_walls > 50
}

// Blocks of one-way streets with several exits, some of them closed. Signs that are left alone
// often make a circle here, which they seldom do in the other random garages.
fn random_blocks(seed: u64) -> (Page, Page)? {
  var rng = random.new(seed), lines: List<Text> = ["Level 1"]
  for row in 0..11 {
    var line = ""
    for column in 0..11 {
      is_edge = row is 0 | 10 or column is 0 | 10
      choices = match (row % 2, column % 2) {
        (1, 1) => "+"
        (0, 0) => "P.."
        _ if is_edge => "IO...."
        (1, _) => "<<<>>>+"
        else => "^^^vvv+"
      }

      line.add("{Char(choices[rng.below(choices.size)])}")
    }

    lines.push(line)
  }

  var usual = try mended(Page { lines })
  var drawn = copy usual
  for spot in usual.spots_of("O") {
    if rng.below(3) == 0 { continue }
    draw_over(edit drawn, spot, 'X')
    usual.closed.add(spot)
  }

  (usual, drawn)
}

fn go_by_sign(page: Page, driver: Driver, words: Str) -> Driver? {
  page.go(driver, match words {
    "straight on" => driver.facing
    "turn left" => to_left(driver.facing)
    "turn right" => back(to_left(driver.facing))
    else => return none
  })
}

fn goes_in_circles(page: Page, signs: Map<Driver, Text>, start: Driver) -> Bool {
  var driver = start, seen = Set<Driver>()
  while seen.add(driver) {
    words = if page.at(driver.spot) == '+' { signs[driver][..] } else { "straight on" }
    driver = go_by_sign(page, driver, words) else return false
  }

  true
}

fn without_sign_changes(order: Str) -> List<Str> {
  order.trim().split_text("\n\n").filter(section => not section.starts_with("Signs to change"))
}

// Returns how many signs were left alone, and how many more would have been but for circles.
fn check_kept_signs(page: Page, drawn: Page) -> (Int, Int) {
  (whole, order) = (order_on(page, drawn), order_on(page, drawn, keeps_signs: true))
  (changes, listed) =
    (printed_signs(whole, "Signs to change"), printed_signs(order, "Signs to change"))

  // Lines are only taken out.
  expect without_sign_changes(order) == without_sign_changes(whole)
  var expected = List<Text>()
  for driver, words in changes {
    if not listed.has(driver) { continue }
    expected.push_unique(label_on(page, driver.spot))
    expected.push("{comes_from(page, driver)}: {words}")
  }

  expect lines_under(order, "Signs to change").join("\n") == expected.join("\n")

  // `simple` is what the signs would be if all that point to a way out were left alone.
  usual = printed_signs(report_on(page))
  var posted = copy usual, simple = copy usual, avoidable = List<Driver>()
  for driver, _ in changes {
    if listed.has(driver) { posted[driver] = best_sign(page, driver) }
    if go_by_sign(page, driver, usual[driver]) is some(next)
        and page.moves_to_exit(next) is not none {
      if listed.has(driver) { avoidable.push(driver) }
    } else {
      expect listed.has(driver)
      simple[driver] = best_sign(page, driver)
    }
  }

  if not changes.any((driver, _) => goes_in_circles(page, simple, driver)) {
    expect posted == simple
  }

  for driver in avoidable {
    var one_more = copy posted
    one_more[driver] = usual[driver]
    expect goes_in_circles(page, one_more, driver)
  }

  from_spaces = page.spots_of("PNESW").filter_map(space => page.leave(space))
  for driver in from_spaces + changes.keys() {
    if page.moves_to_exit(driver) is not none {
      expect follow_signs(page, posted, driver) is not none
    }
  }

  (changes.size - listed.size, avoidable.size)
}

test "a sign is left alone if it points to a way out, unless drivers would go in circles" (
  seed: u64,
) {
  for (usual, drawn) in [random_closure(seed), random_blocks(seed)].filter_map(pages => pages) {
    _ = check_kept_signs(usual, drawn)
  }
}

test "the random blocks have enough signs to leave alone, and enough circles" {
  var kept = 0, with_circles = 0, with_several = 0
  for seed in 0..300 {
    (usual, drawn) = random_blocks(u64(seed)) else continue
    (left_alone, circles) = check_kept_signs(usual, drawn)
    kept += left_alone
    if circles > 0 { with_circles += 1 }
    if circles > 1 { with_several += 1 }
  }

  expect kept > 300 and with_circles > 20 and with_several > 5
}
