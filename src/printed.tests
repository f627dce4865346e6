// Gets the text that the program prints for one of the model's pages, and reads that text back.
import ./closure
import ./drawing { Drawing }
import ./model { Driver, Page, Place, Step, back, compass }
import ./report { list_spaces, write, write_order }
import ./roads { Garage }
import ./survey
import ./work_order

pub fn plan_of(page: Page) -> Drawing { drawing.parse(page.lines.join("\n")) }

pub fn report_on(page: Page) -> Text {
  garage = Garage(plan_of(page))
  found = survey.of(garage)
  write(garage.plan, found) + list_spaces(garage.plan, found)
}

pub fn order_on(usual: Page, drawn: Page, keeps_signs: Bool = false) -> Text {
  garage = Garage(plan_of(usual))
  plan = plan_of(drawn)
  found = survey.of(garage)
  expect found.is_all_clear()
  during = garage.with_closed(closure.closed_squares(garage.plan, plan))
  var order = work_order.of(during, found)
  if keeps_signs { order = work_order.keep_signs(during, found, order) }
  write_order(garage.plan, plan, found.spaces.size, order)
}

pub fn refusal(usual: Drawing, drawn: Page) -> Text? {
  plan = plan_of(drawn)
  _ = closure.closed_squares(usual, plan) catch mismatch { return mismatch.message(plan) }
  none
}

pub fn lines_under(output: Str, title: Str) -> List<Str> {
  rest = output.cut_text("\n{title}\n").1 else return []
  rest.cut_text("\n\n").0.lines().map(line => line.trim())
}

// Reads a label such as "Level 1, line 4, columns 2-5".
pub fn places_in(label: Str) -> List<Place> {
  words = label.split_in(ascii_set(" ,-")).list()
  numbers = words[2..].filter_map(word => word.to_int())
  var places = List<Place>()
  for column in numbers[1]..=numbers[numbers.size - 1] { places.push((numbers[0], column)) }
  places
}

pub type Remark = (Place, Text)

// Returns what's said under a title about each place.
pub fn remarks(output: Str, title: Str) -> List<Remark> {
  var found = List<Remark>()
  for line in lines_under(output, title) {
    (where_it_is, some(remark)) = line.cut_text(": ") else panic("no remark in {line}")
    for place in places_in(where_it_is) { found.push((place, remark)) }
  }

  found
}

pub fn side_named_in(text: Str) -> Step? { compass.first_where(point => text.contains(point.0))?.1 }

pub fn printed_signs(output: Str, title: Str = "Exit signs") -> Map<Driver, Text> {
  var signs = Map<Driver, Text>(), place: Place = (0, 0)
  for line in lines_under(output, title) {
    if line.cut_text(": ") is (from, some(words)) {
      signs[Driver { place, facing: back(side_named_in(from) else panic("no side")) }] = words
    } else {
      place = places_in(line)[0]
    }
  }

  signs
}
