// A slow, plain driver that works on the characters of a drawing, and shares no code with the
// program. A step is (lines down, columns right), and lines and columns are counted from 1.

pub type Place = (Int, Int)
pub type Step = (Int, Int)
pub data Driver { place: Place, facing: Step }
pub data Page { lines: List<Text>, closed: Set<Place> = Set() }

pub const compass: List<(Text, Step)> = [
  ("north", (-1, 0)),
  ("east", (0, 1)),
  ("south", (1, 0)),
  ("west", (0, -1)),
]

pub const steps: List<Step> = compass.map(point => point.1)

pub fn after(place: Place, step: Step) -> Place { (place.0 + step.0, place.1 + step.1) }
pub fn back(step: Step) -> Step { (-step.0, -step.1) }
pub fn to_left(step: Step) -> Step { (-step.1, step.0) }

pub fn arrow_for(step: Step) -> u8 { "^>v<"[steps.find(step) else panic("not a step")] }
fn pointing(symbol: u8) -> Step? { steps[try "^>v<".find(symbol)] }

pub fn Page.at(self, place: Place) -> u8 {
  line = @lines.get(place.0 - 1) else return '.'
  if line.starts_with("Level") { '.' } else { line.get(place.1 - 1) else '.' }
}

pub fn Page.places_of(self, symbols: Str) -> List<Place> {
  var places = List<Place>()
  for index, line in @lines {
    for column in 1..=line.size {
      if symbols.bytes.has(@at((index + 1, column))) { places.push((index + 1, column)) }
    }
  }

  places
}

fn Page.level(self, place: Place) -> Int {
  @lines[..place.0].count(line => line.starts_with("Level"))
}

fn Page.arrows_in(self, end: Place) -> List<Step> {
  steps.filter(step => @at(after(end, back(step))) == arrow_for(step))
}

fn Page.arrows_out(self, end: Place) -> List<Step> {
  steps.filter(step => @at(after(end, step)) == arrow_for(step))
}

// Draws a ramp's end as i if it leads in, o if it leads out, x if it's barred, m if it may be, or
// else ?.
fn Page.end_mark(self, end: Place) -> Str {
  has_barrier = steps.any(step => @at(after(end, step)) == 'X')
  may_be_shared = @arrows_out(end).any(out => [to_left(out), back(to_left(out))].any(side => {
    [arrow_for(back(side)), 'X'].has(@at(after(after(end, out), side)))
  }))

  match (@arrows_in(end).size, @arrows_out(end).size) {
    (1..=4, 0) => "i"
    (0, 1) if has_barrier and may_be_shared => "m"
    (0, 1) => "o"
    (0, 0) if has_barrier => "x"
    else => "?"
  }
}

// Returns what's wrong with the ramp that has an end here, or none if it matches.
pub fn Page.ramp_fault(self, end: Place) -> Str? {
  others = @places_of("{Char(@at(end))}").filter(place => place != end)
  if others.is_empty() { return "has no other end" }
  [other] = others else return "has more than two ends"
  if @level(end) == @level(other) { return "has both ends on one level" }
  match "{@end_mark(end)}{@end_mark(other)}"[..] {
    "io" | "oi" | "ix" | "xi" | "ox" | "xo" | "xx" => none
    "ii" => "has arrows pointing into both ends"
    "oo" => "has arrows pointing away from both ends"
    "mi" | "im" | "mo" | "om" | "mx" | "xm" | "mm" =>
      "may be closed: one end has both a barrier and another lane's arrow beside it"
    else => "needs an arrow into one end, and just one away from the other"
  }
}

fn Page.take_ramp(self, start: Place) -> Driver? {
  others = @places_of("{Char(@at(start))}").filter(place => place != start)
  [end] = others else return none
  if @level(start) == @level(end) { return none }
  if @end_mark(start) != "i" or @end_mark(end) != "o" { return none }
  [step] = @arrows_out(end) else return none
  Driver { place: after(end, step), facing: step }
}

// Returns the first symbol in this direction that isn't a junction.
fn Page.past_junctions(self, place: Place, step: Step) -> u8 {
  if @at(place) == '+' { @past_junctions(after(place, step), step) } else { @at(place) }
}

fn Page.is_against_lane(self, junction: Place, step: Step) -> Bool {
  oncoming = arrow_for(back(step))
  [oncoming, 'I', 'X'].has(@past_junctions(junction, step))
    and [oncoming, 'O', 'X'].has(@past_junctions(junction, back(step)))
}

// The usual moves, less those that start on, end on or pass through a closed square.
pub fn Page.go(self, driver: Driver, step: Step) -> Driver? {
  next = try @go_as_usual(driver, step)
  ahead = @at(after(driver.place, step))
  passed = if ahead is 'a' | 'b' { @places_of("{Char(ahead)}") } else { [] }
  if @closed.has(driver.place) or @closed.has(next.place) { return none }
  if passed.any(place => @closed.has(place)) { none } else { next }
}

fn Page.go_as_usual(self, driver: Driver, step: Step) -> Driver? {
  here = @at(driver.place)
  place = after(driver.place, step)
  there = @at(place)
  if pointing(here) is some(arrow) {
    if step != arrow or there == arrow_for(back(step)) { return none }
    if there is 'a' | 'b' { return @take_ramp(place) }
    if pointing(there) is some(facing) { return Driver { place, facing } }
  } else if not (here == 'I' or (here == '+' and step != back(driver.facing))) {
    return none
  }

  if here == '+' and @is_against_lane(driver.place, step) { return none }
  is_open = there == '+' or there == arrow_for(step) or (there == 'O' and here != 'I')
  if is_open { Driver { place, facing: step } } else { none }
}

// Whether this is an entrance, comes after a barrier, is a ramp's arrow, or is a junction that
// touches an unmatched ramp.
fn Page.may_begin(self, place: Place) -> Bool {
  here = @at(place)
  here == 'I' or steps.any(step => match @at(after(place, back(step))) {
    'X' => here != arrow_for(back(step))
    'a' | 'b' if here == '+' => @ramp_fault(after(place, back(step))) is not none
    'a' | 'b' => here == arrow_for(step)
    else => false
  })
}

// A place is loose if all that leads to it is its own loop, where it's first and no lane may begin.
pub fn Page.loose_places(self) -> List<Place> {
  road = @places_of("^>v<+I")
  leads_to = Map.of(road, place => {
    drivers = @explore(steps.map(facing => Driver { place, facing }))
    (place, Set.of(drivers.keys().map(driver => driver.place)))
  })

  road.filter(place => road.filter(from => leads_to[from].has(place)).all(from => {
    leads_to[place].has(from) and place <= from and not @may_begin(from)
  }))
}

// The exits that no arrow points into, and that touch no junction, barrier or unmatched ramp.
pub fn Page.loose_exits(self) -> List<Place> {
  @places_of("O").filter(
    exit => @arrows_in(exit).is_empty() and steps.all(step => {
      match @at(after(exit, step)) {
        '+' | 'X' => false
        'a' | 'b' => @ramp_fault(after(exit, step)) is none
        else => true
      }
    })
  )
}

pub fn entering(page: Page) -> List<Driver> {
  page.places_of("I").map(place => Driver { place, facing: steps[0] })
}

// Returns all the drivers that these can become, with the fewest moves that it takes.
pub fn Page.explore(self, starts: [Driver]) -> Map<Driver, Int> {
  var moves = Map<Driver, Int>(), wave = copy starts, count = 0
  while not wave.is_empty() {
    var next = List<Driver>()
    for driver in wave {
      if moves.has(driver) { continue }
      moves[driver] = count
      next.append(steps.filter_map(step => @go(driver, step)))
    }

    wave = next
    count += 1
  }

  moves
}

pub fn Page.moves_to_exit(self, start: Driver) -> Int? {
  @explore([start]).filter((driver, _) => @at(driver.place) == 'O').values().min()
}

pub fn Page.lane_sides(self, place: Place) -> List<Step> {
  allowed = match @at(place) {
    'P' => steps
    'N' | 'E' | 'S' | 'W' => steps.filter(step => "NESW"[steps.find(step) else 0] == @at(place))
    else => []
  }

  allowed.filter(step => "^>v<+X".bytes.has(@at(after(place, step))))
}

pub fn Page.open_side(self, space: Place) -> Step? {
  var sides = @lane_sides(space)
  if sides.size > 1 {
    sides.retain(side => {
      @lane_sides(after(space, to_left(side))) == [side]
        or @lane_sides(after(space, back(to_left(side)))) == [side]
    })
  }

  if sides.size == 1 { sides[0] } else { none }
}

pub fn Page.leave(self, space: Place) -> Driver? {
  side = try @open_side(space)
  place = after(space, side)
  if @closed.has(space) or @closed.has(place) { return none }
  if @at(place) == 'X' or @at(place) == arrow_for(back(side)) { return none }
  Driver { place, facing: pointing(@at(place)) else side }
}

// Returns the Xs that `drawn` adds to this page whose whole patch lies on walls.
pub fn Page.stray_barriers(self, drawn: Page) -> List<Place> {
  added = drawn.places_of("X").filter(place => @at(place) != 'X')
  added.filter(place => {
    var patch: List<Place> = [place]
    for _ in added {
      patch = added.filter(other => {
        patch.has(other) or steps.any(step => patch.has(after(other, step)))
      })
    }

    patch.all(other => @at(other) is '#' | '.' | ' ')
  })
}
