// Checks the printed reports of random garages, by driving the model round them.
import ./drawing
import ./model { Driver, Page, after, back, compass, entering, steps }
import ./model_signs { best_sign, comes_from, follow_signs, label_on }
import ./printed {
  Remark, lines_under, places_in, plan_of, printed_signs, remarks, report_on, side_named_in,
}
import ./ramps
import ./random_garages { draw_over, random_page, random_ramps }
import ./roads { Garage }
import ./survey

fn is_reached(page: Page, space: model.Place) -> Bool {
  page.open_side(space) is some(side)
    and page.explore(entering(page)).any((driver, _) => driver.place == after(space, side))
}

fn check_spaces(page: Page, report: Str) {
  signs = printed_signs(report)
  listed = remarks(report, "All spaces")
  expect listed.map(entry => entry.0) == page.places_of("PNESW")

  var unusable = List<Remark>()
  for (space, remark) in listed {
    expect side_named_in(remark) == page.open_side(space)
    expect remark.starts_with("not open to any lane") == page.lane_sides(space).is_empty()
    expect remark.ends_with("blocked by a barrier")
      == (page.open_side(space) is some(side) and page.at(after(space, side)) == 'X')

    is_left = page.leave(space) is some(driver) and page.moves_to_exit(driver) is not none
    expect remark.ends_with("; usable") == (is_reached(page, space) and is_left)
    expect remark.ends_with("but not left") == (is_reached(page, space) and not is_left)
    expect remark.ends_with("but not reached") == (is_left and not is_reached(page, space))
    if not remark.ends_with("; usable") {
      unusable.push((space, remark.cut_text("; ").1 else remark))
    }

    if is_left and page.leave(space) is some(driver) {
      expect follow_signs(page, signs, driver) == page.moves_to_exit(driver)
    }
  }

  expect remarks(report, "Spaces that can't be used") == unusable

  usable = listed.size - unusable.size
  counts = report.cut('\n').0.words().filter_map(word => word.to_int())
  expect counts == [page.lines.count(line => line.starts_with("Level")), listed.size, usable]
}

fn check_signs(page: Page, report: Str) {
  var arrivals = page.places_of("PNESW").filter_map(space => page.leave(space))
  for place in page.places_of("^>v<+I") {
    arrivals.append(steps.filter_map(step => page.go(Driver { place, facing: step }, step)))
  }

  signs = printed_signs(report)
  expect Set.of(signs.keys()) == Set.of(arrivals.filter(driver => page.at(driver.place) == '+'))
  for driver, words in signs {
    expect follow_signs(page, signs, driver) == page.moves_to_exit(driver)
    expect words == best_sign(page, driver)
  }

  var expected = List<Text>()
  for place in page.places_of("+") {
    drivers = steps.map(facing => Driver { place, facing }).filter(driver => signs.has(driver))
    if not drivers.is_empty() { expected.push(label_on(page, place)) }
    for driver in drivers { expected.push("{comes_from(page, driver)}: {signs[driver]}") }
  }

  expect lines_under(report, "Exit signs").join("\n") == expected.join("\n")
}

fn dead_end_for(page: Page, driver: Driver) -> Text {
  if page.at(driver.place) == '+' { return "dead end for drivers {comes_from(page, driver)}" }
  ahead = page.at(after(driver.place, driver.facing))
  match ahead {
    'X' => "dead end at a barrier"
    'I' => "dead end at an entrance"
    'a' | 'b' => "dead end at ramp {Char(ahead)}, which is closed or unmatched"
    '^' | '>' | 'v' | '<' => "dead end at an oncoming arrow"
    else => "dead end"
  }
}

fn check_traps(page: Page, report: Str) {
  parked = page.places_of("PNESW").filter(space => is_reached(page, space))
  var expected = Set<Remark>()
  for driver, _ in page.explore(entering(page) + parked.filter_map(space => page.leave(space))) {
    if page.moves_to_exit(driver) is not none {
      for (name, step) in compass {
        if page.go(driver, step) is some(next) and page.moves_to_exit(next) is none {
          expected.add((driver.place, "no way out after going {name} from here"))
        }
      }
    } else if page.at(driver.place) == 'I' {
      expected.add((driver.place, "this entrance leads to no exit"))
    } else if steps.all(step => page.go(driver, step) is none) {
      expected.add((driver.place, dead_end_for(page, driver)))
    }
  }

  expect remarks(report, "Traps").sorted() == expected.keys().sorted()
}

fn check_ramps(page: Page, report: Str) {
  var expected = List<Remark>()
  for end in page.places_of("ab") {
    if page.ramp_fault(end) is some(fault) {
      expected.push((end, "ramp {Char(page.at(end))} {fault}"))
    }
  }

  expect remarks(report, "Unmatched ramps").sorted() == expected
}

fn check_gaps(page: Page, report: Str) {
  var expected = List<Text>()
  if page.places_of("I").is_empty() { expected.push("There's no entrance (I).") }
  if page.places_of("O").is_empty() { expected.push("There's no exit (O).") }
  for place in (page.loose_places() + page.loose_exits()).sorted() {
    what = match page.at(place) {
      '+' => "junction. Is the + out of its lane?"
      'O' => "exit. Is a + missing?"
      else => "lane. Is a + missing?"
    }

    expected.push("{label_on(page, place)}: nothing leads into this {what}")
  }

  expect lines_under(report, "Gaps in the drawing").join("\n") == expected.join("\n")
}

fn check_report(page: Page, report: Str) {
  check_gaps(page, report)
  check_ramps(page, report)
  check_spaces(page, report)
  check_signs(page, report)
  check_traps(page, report)
}

test "every section of the report agrees with a model driver" (seed: u64) {
  page = random_page(seed)
  check_report(page, report_on(page))
}

fn check_all_is_reached(page: Page) {
  var starts = entering(page)
  for end in page.places_of("ab") {
    starts.append(steps.filter_map(facing => {
      page.go(Driver { place: after(end, back(facing)), facing }, facing)
    }))
  }

  for line in lines_under(report_on(page), "Gaps in the drawing") {
    (where_it_is, some(_)) = line.cut_text(": ") else continue
    starts.append(steps.map(facing => Driver { place: places_in(where_it_is)[0], facing }))
  }

  reached = Set.of(page.explore(starts).keys().map(driver => driver.place))
  expect page.places_of("^>v<+O").filter(place => not reached.has(place)) == []
}

test "with no barriers, all of the road is reached from an entrance, a ramp or a listed gap" {
  for seed in 0..300 {
    for drawn in [random_page(u64(seed)), random_ramps(u64(seed))] {
      var page = Page { lines: drawn.lines.map(line => line.replace("X", "+")) }
      ends = page.places_of("ab")
      unmatched = ends.filter(end => page.ramp_fault(end) is not none)
      for rubbed_out in [unmatched, ends] {
        for end in rubbed_out { draw_over(edit page, end, '.') }
        check_all_is_reached(page)
      }
    }
  }
}

test "a plaza of junctions, which has ties from every side, agrees with the model" {
  page = Page { lines: ["Level 1", ".O.O.", "O+++O", "I+++.", "O+++O", ".O.O."] }
  check_report(page, report_on(page))
}

test "a row or a column of junctions agrees with the model, whatever is at its ends" {
  for first in "^>v<IOXPa.".chars {
    for last in "^>v<IOXPb.".chars {
      row = Page { lines: ["Level 1", ".OIO.", "{first}+++{last}"] }
      column = Page { lines: ["Level 1", ".{first}", "O+", "I+", "O+", ".{last}"] }
      for page in [row, column] { check_report(page, report_on(page)) }
    }
  }
}

test "ramps that are drawn any old way agree with the model, and have every fault" {
  var faults = Set<Text>(), open_ramps = 0
  for seed in 0..600 {
    page = random_ramps(u64(seed))
    check_report(page, report_on(page))
    for end in page.places_of("ab") { faults.add(page.ramp_fault(end) else "matches") }
    open_ramps += Garage(plan_of(page)).landings.size
  }

  expect faults.size == ramps.Fault.all.size + 1 and open_ramps > 5
}

test "the random garages have enough going on in them" {
  var usable = 0, ramp_trips = 0, turns = 0, wrong_turns = 0
  for seed in 0..200 {
    page = random_page(u64(seed))
    report = report_on(page)
    usable += report.count("; usable")
    turns += report.count(": turn ")
    wrong_turns += report.count("no way out after")
    ramp_trips += Garage(plan_of(page)).landings.size
  }

  expect usable > 500 and ramp_trips > 30 and turns > 500 and wrong_turns > 100
}

test "damaged input is refused or reported on, and never crashes" (
  seed: u64,
  position: u16,
  byte: u8?,
) {
  var input = copy random_page(seed).lines.join("\n").bytes
  index = Int(position) % input.size
  if byte is some(replacement) { input[index] = replacement } else { input.truncate(index) }
  plan = drawing.parse(input) catch mistake {
    expect not mistake.message().is_empty()
    return
  }

  expect write(plan, survey.of(Garage(plan))).contains(" usable.\n")
}
