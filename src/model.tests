// A slow, plain driver that works on the characters of a drawing, and shares no code with the
// program. A step is (lines down, columns right), and lines and columns are counted from 1.

pub type Spot = (Int, Int)
pub type Step = (Int, Int)
pub data Driver { spot: Spot, facing: Step }
pub data Page { lines: List<Text>, closed: Set<Spot> = Set() }

pub const compass: List<(Text, Step)> = [
  ("north", (-1, 0)),
  ("east", (0, 1)),
  ("south", (1, 0)),
  ("west", (0, -1)),
]

pub const steps: List<Step> = compass.map(point => point.1)

pub fn after(spot: Spot, step: Step) -> Spot { (spot.0 + step.0, spot.1 + step.1) }
pub fn back(step: Step) -> Step { (-step.0, -step.1) }
pub fn to_left(step: Step) -> Step { (-step.1, step.0) }

pub fn arrow_for(step: Step) -> u8 { "^>v<"[steps.find(step) else panic("not a step")] }
fn pointing(symbol: u8) -> Step? { steps[try "^>v<".find(symbol)] }

pub fn Page.at(self, spot: Spot) -> u8 {
  line = @lines.get(spot.0 - 1) else return '.'
  if line.starts_with("Level") { '.' } else { line.get(spot.1 - 1) else '.' }
}

pub fn Page.spots_of(self, symbols: Str) -> List<Spot> {
  var spots = List<Spot>()
  for index, line in @lines {
    for column in 1..=line.size {
      if symbols.bytes.has(@at((index + 1, column))) { spots.push((index + 1, column)) }
    }
  }

  spots
}

fn Page.level(self, spot: Spot) -> Int { @lines[..spot.0].count(line => line.starts_with("Level")) }

fn Page.arrows_in(self, end: Spot) -> List<Step> {
  steps.filter(step => @at(after(end, back(step))) == arrow_for(step))
}

fn Page.arrows_out(self, end: Spot) -> List<Step> {
  steps.filter(step => @at(after(end, step)) == arrow_for(step))
}

// Draws a ramp's end as i if it leads in, o if it leads out, x if it's barred, m if it may be, or
// else ?.
fn Page.end_mark(self, end: Spot) -> Str {
  has_barrier = steps.any(step => @at(after(end, step)) == 'X')
  may_be_shared = @arrows_out(end).any(out => [to_left(out), back(to_left(out))].any(side => {
    [arrow_for(back(side)), 'X'].has(@at(after(after(end, out), side)))
  }))

  match (@arrows_in(end).size, @arrows_out(end).size) {
    (1..=4, 0) => "i"
    (0, 1) if has_barrier and may_be_shared => "m"
    (0, 1) => "o"
    (0, 0) if has_barrier => "x"
    else => "?"
  }
}

// Returns what's wrong with the ramp that has an end here, or none if it matches.
pub fn Page.ramp_fault(self, end: Spot) -> Str? {
  others = @spots_of("{Char(@at(end))}").filter(spot => spot != end)
  if others.is_empty() { return "has no other end" }
  [other] = others else return "has more than two ends"
  if @level(end) == @level(other) { return "has both ends on one level" }
  match "{@end_mark(end)}{@end_mark(other)}"[..] {
    "io" | "oi" | "ix" | "xi" | "ox" | "xo" | "xx" => none
    "ii" => "has arrows pointing into both ends"
    "oo" => "has arrows pointing away from both ends"
    "mi" | "im" | "mo" | "om" | "mx" | "xm" | "mm" =>
      "may be closed: one end has both a barrier and another lane's arrow beside it"
    else => "needs an arrow into one end, and just one away from the other"
  }
}

fn Page.take_ramp(self, start: Spot) -> Driver? {
  others = @spots_of("{Char(@at(start))}").filter(spot => spot != start)
  [end] = others else return none
  if @level(start) == @level(end) { return none }
  if @end_mark(start) != "i" or @end_mark(end) != "o" { return none }
  [step] = @arrows_out(end) else return none
  Driver { spot: after(end, step), facing: step }
}

// Returns the first symbol in this direction that isn't a junction.
fn Page.past_junctions(self, spot: Spot, step: Step) -> u8 {
  if @at(spot) == '+' { @past_junctions(after(spot, step), step) } else { @at(spot) }
}

fn Page.is_against_lane(self, junction: Spot, step: Step) -> Bool {
  oncoming = arrow_for(back(step))
  [oncoming, 'I', 'X'].has(@past_junctions(junction, step))
    and [oncoming, 'O', 'X'].has(@past_junctions(junction, back(step)))
}

// The usual moves, less those that start on, end on or pass through a closed square.
pub fn Page.go(self, driver: Driver, step: Step) -> Driver? {
  next = try @go_as_usual(driver, step)
  ahead = @at(after(driver.spot, step))
  passed = if ahead is 'a' | 'b' { @spots_of("{Char(ahead)}") } else { [] }
  if @closed.has(driver.spot) or @closed.has(next.spot) { return none }
  if passed.any(spot => @closed.has(spot)) { none } else { next }
}

fn Page.go_as_usual(self, driver: Driver, step: Step) -> Driver? {
  here = @at(driver.spot)
  spot = after(driver.spot, step)
  there = @at(spot)
  if pointing(here) is some(arrow) {
    if step != arrow or there == arrow_for(back(step)) { return none }
    if there is 'a' | 'b' { return @take_ramp(spot) }
    if pointing(there) is some(facing) { return Driver { spot, facing } }
  } else if not (here == 'I' or (here == '+' and step != back(driver.facing))) {
    return none
  }

  if here == '+' and @is_against_lane(driver.spot, step) { return none }
  is_open = there == '+' or there == arrow_for(step) or (there == 'O' and here != 'I')
  if is_open { Driver { spot, facing: step } } else { none }
}

// Whether this is an entrance, comes after a barrier, is a ramp's arrow, or is a junction that
// touches an unmatched ramp.
fn Page.may_begin(self, spot: Spot) -> Bool {
  here = @at(spot)
  here == 'I' or steps.any(step => match @at(after(spot, back(step))) {
    'X' => here != arrow_for(back(step))
    'a' | 'b' if here == '+' => @ramp_fault(after(spot, back(step))) is not none
    'a' | 'b' => here == arrow_for(step)
    else => false
  })
}

// A spot is loose if all that leads to it is its own loop, where it's first and no lane may begin.
pub fn Page.loose_spots(self) -> List<Spot> {
  road = @spots_of("^>v<+I")
  leads_to = Map.of(road, spot => {
    drivers = @explore(steps.map(facing => Driver { spot, facing }))
    (spot, Set.of(drivers.keys().map(driver => driver.spot)))
  })

  road.filter(spot => road.filter(from => leads_to[from].has(spot)).all(from => {
    leads_to[spot].has(from) and spot <= from and not @may_begin(from)
  }))
}

// The exits that no arrow points into, and that touch no junction, barrier or unmatched ramp.
pub fn Page.loose_exits(self) -> List<Spot> {
  @spots_of("O").filter(
    exit => @arrows_in(exit).is_empty() and steps.all(step => {
      match @at(after(exit, step)) {
        '+' | 'X' => false
        'a' | 'b' => @ramp_fault(after(exit, step)) is none
        else => true
      }
    })
  )
}

pub fn entering(page: Page) -> List<Driver> {
  page.spots_of("I").map(spot => Driver { spot, facing: steps[0] })
}

// Returns all the drivers that these can become, with the fewest moves that it takes.
pub fn Page.explore(self, starts: [Driver]) -> Map<Driver, Int> {
  var moves = Map<Driver, Int>(), wave = copy starts, count = 0
  while not wave.is_empty() {
    var next = List<Driver>()
    for driver in wave {
      if moves.has(driver) { continue }
      moves[driver] = count
      next.append(steps.filter_map(step => @go(driver, step)))
    }

    wave = next
    count += 1
  }

  moves
}

pub fn Page.moves_to_exit(self, start: Driver) -> Int? {
  @explore([start]).filter((driver, _) => @at(driver.spot) == 'O').values().min()
}

pub fn Page.lane_sides(self, spot: Spot) -> List<Step> {
  allowed = match @at(spot) {
    'P' => steps
    'N' | 'E' | 'S' | 'W' => steps.filter(step => "NESW"[steps.find(step) else 0] == @at(spot))
    else => []
  }

  allowed.filter(step => "^>v<+X".bytes.has(@at(after(spot, step))))
}

pub fn Page.open_side(self, space: Spot) -> Step? {
  var sides = @lane_sides(space)
  if sides.size > 1 {
    sides.retain(side => {
      @lane_sides(after(space, to_left(side))) == [side]
        or @lane_sides(after(space, back(to_left(side)))) == [side]
    })
  }

  if sides.size == 1 { sides[0] } else { none }
}

pub fn Page.leave(self, space: Spot) -> Driver? {
  side = try @open_side(space)
  spot = after(space, side)
  if @closed.has(space) or @closed.has(spot) { return none }
  if @at(spot) == 'X' or @at(spot) == arrow_for(back(side)) { return none }
  Driver { spot, facing: pointing(@at(spot)) else side }
}

// Returns the Xs that `drawn` adds to this page whose whole patch lies on walls.
pub fn Page.stray_barriers(self, drawn: Page) -> List<Spot> {
  added = drawn.spots_of("X").filter(spot => @at(spot) != 'X')
  added.filter(spot => {
    var patch: List<Spot> = [spot]
    for _ in added {
      patch = added.filter(other => {
        patch.has(other) or steps.any(step => patch.has(after(other, step)))
      })
    }

    patch.all(other => @at(other) is '#' | '.' | ' ')
  })
}
