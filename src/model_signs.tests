// How the model words a sign and its label, and how its driver follows signs. Like the rest of the
// model, this shares no code with the program.
import ./model { Driver, Page, Place, Step, after, back, compass, to_left }

pub fn label_on(page: Page, place: Place) -> Text {
  heading =
    page.lines[..place.0].last_where(line => line.starts_with("Level")) else panic("no level")
  "{heading}, line {place.0}, column {place.1}"
}

pub fn comes_from(page: Page, driver: Driver) -> Text {
  behind = back(driver.facing)
  side = compass.first_where(point => point.1 == behind)?.0 else panic("not a step")
  is_space = "PNESW".bytes.has(page.at(after(driver.place, behind)))
  if is_space { "from the space to the {side}" } else { "from the {side}" }
}

// Of equally short ways out, this takes straight on, then left, then right.
pub fn best_sign(page: Page, driver: Driver) -> Str {
  left = to_left(driver.facing)
  fewest = page.moves_to_exit(driver) else return "no way out"
  for (words, step) in [("straight on", driver.facing), ("turn left", left)] {
    if page.go(driver, step) is some(next) and page.moves_to_exit(next) == fewest - 1 {
      return words
    }
  }

  "turn right"
}

// Returns none if the sign says that there's no way out.
fn step_for(driver: Driver, words: Str) -> Step? {
  match words {
    "straight on" => driver.facing
    "turn left" => to_left(driver.facing)
    "turn right" => back(to_left(driver.facing))
    else => none
  }
}

pub fn go_by_sign(page: Page, driver: Driver, words: Str) -> Driver? {
  page.go(driver, try step_for(driver, words))
}

// Away from a junction, a driver just follows the arrow.
fn directions_for(page: Page, signs: Map<Driver, Text>, driver: Driver) -> Str {
  if page.at(driver.place) == '+' { signs[driver] } else { "straight on" }
}

// Returns the number of moves to an exit, or none if a sign says that there's no way out.
pub fn follow_signs(page: Page, signs: Map<Driver, Text>, start: Driver) -> Int? {
  var driver = start, seen = Set<Driver>()
  while page.at(driver.place) != 'O' {
    expect seen.add(driver)
    step = try step_for(driver, directions_for(page, signs, driver))
    driver = page.go(driver, step) else panic("the signs led to a move that isn't permitted")
  }

  seen.size
}

pub fn goes_in_circles(page: Page, signs: Map<Driver, Text>, start: Driver) -> Bool {
  var driver = start, seen = Set<Driver>()
  while seen.add(driver) {
    driver = go_by_sign(page, driver, directions_for(page, signs, driver)) else return false
  }

  true
}

// Returns all the drivers that these can become without passing a no entry sign.
pub fn obeying(page: Page, no_entries: [(Place, Text)], starts: [Driver]) -> List<Driver> {
  var seen = Set.of(starts), waiting = copy starts
  while waiting.pop() is some(driver) {
    for (name, step) in compass {
      if no_entries.has((driver.place, "no entry going {name}")) { continue }
      if page.go(driver, step) is some(next) and seen.add(next) { waiting.push(next) }
    }
  }

  seen.keys()
}
