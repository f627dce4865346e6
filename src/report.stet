// Puts a survey, or a work order, into words.
part order_report

import ./drawing { Drawing, Level }
import ./gaps { Gap }
import ./grid { Car, Place, opposite }
import ./labels { Label, label, spot_label }
import ./parking { Space }
import ./ramps { Unmatched }
import ./signs { Sign, Signs }
import ./spots { spot_of }
import ./survey { Survey }
import ./traps { Trap }
import ./work_order { WorkOrder }

pub fn write(plan: Drawing, found: Survey) -> Text {
  claim result.starts_with(summary(plan, found) + problems(plan, found))

  summary(plan, found)
    + problems(plan, found)
    + section("Exit signs", sign_lines(plan, found.signs))
}

fn problems(plan: Drawing, found: Survey) -> Text {
  // The exit code comes from `is_all_clear`, so this holds it to the report.
  claim if every ramp in found.unmatched_ramps { ramp.ends.size > 0 } {
    result.is_empty() == found.is_all_clear()
  }

  section("Gaps in the drawing", found.gaps.map(gap => gap_line(plan, gap)))
    + section("Unmatched ramps", ramp_lines(plan, found.unmatched_ramps))
    + section("Traps", found.traps.map(trap => trap_line(plan, trap)))
    + section("Spaces that can't be used", unusable_space_lines(plan, found.spaces))
}

pub fn list_spaces(plan: Drawing, found: Survey) -> Text {
  section("All spaces", runs_of(plan, found.spaces, space => match space.opening {
    :toward(side) => "open to the {side.name}; {verdict(plan, space)}"
    :no_lane | :unclear => verdict(plan, space)
  }))
}

fn summary(plan: Drawing, found: Survey) -> Text {
  levels = plan.levels.size.with_noun("level", "levels")
  spaces = found.spaces.size.with_noun("space", "spaces")
  "{levels}, {spaces}, {found.spaces.count(space => space.is_usable()).with_commas()} usable.\n"
}

// A section with nothing in it is left out.
fn section(title: Str, lines: [Text]) -> Text {
  claim result.is_empty() == lines.is_empty()

  if lines.is_empty() { return "" }
  var text = "\n{title}\n"
  for line in lines { text.add("  {line}\n") }
  text
}

fn gap_line(plan: Drawing, gap: Gap) -> Text {
  match gap {
    :no_entrance => "There's no entrance (I)."
    :no_exit => "There's no exit (O)."
    :loose_junction(place) =>
      "{label(plan, place)}: nothing leads into this junction. Is the + out of its lane?"
    :loose_exit(place) => "{label(plan, place)}: nothing leads into this exit. Is a + missing?"
    :loose_lane(place) => "{label(plan, place)}: nothing leads into this lane. Is a + missing?"
  }
}

fn ramp_lines(plan: Drawing, unmatched: [Unmatched]) -> List<Text> {
  claim result.is_empty() == every ramp in unmatched { ramp.ends.is_empty() }

  unmatched.flat_map(ramp => ramp.ends.map(end => {
    "{label(plan, end)}: ramp {ramp.name} {ramp.fault.message}"
  }))
}

fn trap_line(plan: Drawing, trap: Trap) -> Text {
  match trap {
    :bad_entrance(place) => "{label(plan, place)}: this entrance leads to no exit"
    :wrong_turn(place, toward) =>
      "{label(plan, place)}: no way out after going {toward.name} from here"
    :dead_end(car) => "{label(plan, car.place)}: {dead_end(plan, car)}"
  }
}

fn dead_end(plan: Drawing, car: Car) -> Text {
  if plan.at(car.place) is :junction { return "dead end for drivers {approach(plan, car)}" }
  match plan.beside(car.place, car.heading) {
    :barrier => "dead end at a barrier"
    :arrow(_) => "dead end at an oncoming arrow"
    :ramp(name) => "dead end at ramp {name}, which is closed or unmatched"
    :entrance => "dead end at an entrance"
    :space(_) | :wall | :junction | :exit => "dead end"
  }
}

table access(is_reachable: Bool, is_leavable: Bool) -> Str {
  true  | true  => "usable"
  true  | false => "can be reached, but not left"
  false | true  => "can be left, but not reached"
  false | false => "can't be reached or left"
}

fn verdict(plan: Drawing, space: Space) -> Str {
  match space.opening {
    :no_lane => "not open to any lane"
    :unclear => "unclear which lane is meant, so draw N, E, S or W for the open side"
    :toward(side) if plan.beside(space.place, side) is :barrier => "blocked by a barrier"
    :toward(_) => access(space.is_reachable, space.is_leavable)
  }
}

// Spaces that are side by side on a line of the drawing, and have the same thing said of them.
type Run { first: Place, last_column: Int, remark: Text }

fn runs_of(plan: Drawing, spaces: [Space], remark_on: fn(Space) -> Text) -> List<Text> {
  claim result.is_empty() == spaces.is_empty()

  var runs = List<Run>()
  for index, space in spaces {
    invariant runs.is_empty() == (index == 0)

    add_to_runs(edit runs, space.place, remark_on(space))
  }

  runs.map(run => run_line(label(plan, run.first), run))
}

fn add_to_runs(edit runs: List<Run>, place: Place, take remark: Text) {
  if edit runs.last() is some(run)
      and run.first.line == place.line
      and run.last_column + 1 == place.column
      and run.remark == remark {
    run.last_column = place.column
  } else {
    runs.push(Run { first: place, last_column: place.column, remark })
  }
}

fn run_line(first: Label, run: Run) -> Text { "{first.through(run.last_column)}: {run.remark}" }

fn unusable_space_lines(plan: Drawing, spaces: [Space]) -> List<Text> {
  claim result.is_empty() == every space in spaces { space.is_usable() }

  runs_of(plan, spaces.filter(space => not space.is_usable()), space => verdict(plan, space))
}

fn sign_lines(plan: Drawing, signs: Signs) -> List<Text> {
  junction_lines(signs, place => "{label(plan, place)}", (car, sign) => sign_line(plan, car, sign))
}

// Gives each junction a heading, and below that a line for each way into it.
fn junction_lines<T>(
  ways_in: Map<Car, T>,
  heading_for: fn(Place) -> Text,
  line_for: fn(Car, T) -> Text,
) -> List<Text> {
  var lines = List<Text>(), junction: Place? = none
  for car, entry in ways_in {
    if junction != car.place { lines.push(heading_for(car.place)) }
    junction = car.place
    lines.push(line_for(car, entry))
  }

  lines
}

fn sign_line(plan: Drawing, car: Car, sign: Sign) -> Text {
  "  {approach(plan, car)}: {wording(sign)}"
}

fn approach(plan: Drawing, car: Car) -> Text {
  side = opposite(car.heading)
  is_from_space = plan.beside(car.place, side) is :space(_)
  if is_from_space { "from the space to the {side.name}" } else { "from the {side.name}" }
}

table wording(sign: Sign) -> Str {
  :go(:straight) => "straight on"
  :go(:left)     => "turn left"
  :go(:right)    => "turn right"
  :no_way_out    => "no way out"
}
