// Puts a survey into words.
import printf
import ./drawing { Drawing }
import ./grid { Car, Place, opposite }
import ./ramps { Unmatched }
import ./signs { Sign, Signs }
import ./survey { Survey }

pub fn write(plan: Drawing, found: Survey) -> Text {
  summary(plan)
    + section("Unmatched ramps", ramp_lines(plan, found.unmatched_ramps))
    + section("Exit signs", sign_lines(plan, found.signs))
}

fn summary(plan: Drawing) -> Text {
  space_count = plan.squares.count((_, square) => square is :space(_))
  "{plan.levels.size.with_noun("level", "levels")}, {space_count.with_noun("space", "spaces")}.\n"
}

// A section with nothing in it is left out.
fn section(title: Str, lines: [Text]) -> Text {
  if lines.is_empty() { return "" }
  var text = "\n{title}\n"
  for line in lines { text.add("  {line}\n") }
  text
}

fn line_label(plan: Drawing, place: Place) -> Text {
  "Level {printf.replace_control_chars(plan.level_of(place).name)}, line {place.line}"
}

fn label(plan: Drawing, place: Place) -> Text { "{line_label(plan, place)}, column {place.column}" }

fn ramp_lines(plan: Drawing, unmatched: [Unmatched]) -> List<Text> {
  unmatched.flat_map(ramp => ramp.ends.map(end => {
    "{label(plan, end)}: ramp {ramp.name} {ramp.fault.message}"
  }))
}

fn sign_lines(plan: Drawing, signs: Signs) -> List<Text> {
  var lines = List<Text>(), junction: Place? = none
  for car, sign in signs {
    if junction != car.place { lines.push(label(plan, car.place)) }
    junction = car.place
    lines.push("  {approach(plan, car)}: {wording(sign)}")
  }

  lines
}

fn approach(plan: Drawing, car: Car) -> Text {
  side = opposite(car.heading)
  is_from_space = plan.beside(car.place, side) is :space(_)
  if is_from_space { "from the space to the {side.name}" } else { "from the {side.name}" }
}

table wording(sign: Sign) -> Str {
  :go(:straight) => "straight on"
  :go(:left)     => "turn left"
  :go(:right)    => "turn right"
  :no_way_out    => "no way out"
}
