// Checks the printed work orders of random closures against the model, and their refusals too.
import ./model { Driver, Page, after, back, compass, entering }
import ./model_signs { best_sign, comes_from, follow_signs, label_on, obeying }
import ./printed {
  Remark, lines_under, order_on, plan_of, printed_signs, refusal, remarks, report_on,
}
import ./random_garages { draw_over, random_closure, random_marks }

test "barriers drawn anywhere are refused at the first that's in a patch wholly on walls" (
  seed: u64,
) {
  (usual, marked) = random_marks(seed) else return
  plan = plan_of(usual)
  var drawn = copy marked
  for stray in usual.stray_barriers(marked) {
    expect refusal(plan, drawn) is some(message)
      and message.starts_with("{label_on(drawn, stray)}: this X closes nothing.")
    draw_over(edit drawn, stray, '.')
  }

  expect refusal(plan, drawn) is none
}

fn check_obeying(page: Page, order: Str) {
  (no_entries, lost) = (remarks(order, "No entry signs"), remarks(order, "Spaces lost"))
  entrances = entering(page).filter(driver => not page.closed.has(driver.place))
  shut = entrances.filter(driver => page.moves_to_exit(driver) is none)
  expect lines_under(order, "Entrances to shut").join("\n")
    == shut.map(driver => label_on(page, driver.place)).join("\n")

  came_in = obeying(page, no_entries, entrances.filter(driver => not shut.has(driver)))
  spaces = page.places_of("PNESW")
  var expected_lost = List<Remark>(), leaving = List<Driver>()
  for space in spaces {
    if page.closed.has(space) {
      expected_lost.push((space, "closed"))
    } else if page.leave(space) is some(driver) and page.moves_to_exit(driver) is not none {
      leaving.push(driver)
      if not came_in.any(other => other.place == driver.place) {
        expected_lost.push((space, "cars can still leave"))
      }
    } else {
      expected_lost.push((space, "cars can't leave"))
    }
  }

  expect lost == expected_lost
  expect order.starts_with("Usable spaces: {spaces.size - expected_lost.size} of {spaces.size}.\n")

  drivers = obeying(page, no_entries, came_in + leaving)
  expect drivers.all(driver => page.moves_to_exit(driver) is not none)
  var expected_no_entries = List<Remark>()
  for place in page.places_of("+I") {
    for (name, step) in compass {
      moved =
        drivers.filter(driver => driver.place == place).filter_map(driver => page.go(driver, step))
      if moved.any(next => page.moves_to_exit(next) is none) {
        expected_no_entries.push((place, "no entry going {name}"))
      }
    }
  }

  expect no_entries == expected_no_entries
}

fn check_sign_changes(page: Page, order: Str) {
  var signs = printed_signs(report_on(page)), expected = List<Text>()
  for driver, usually in copy signs {
    behind = after(driver.place, back(driver.facing))
    sign = best_sign(page, driver)
    if sign == usually or page.closed.has(driver.place) or page.closed.has(behind) { continue }
    expected.push_unique(label_on(page, driver.place))
    expected.push("{comes_from(page, driver)}: {sign} (usually {usually})")
    signs[driver] = sign
  }

  expect lines_under(order, "Signs to change").join("\n") == expected.join("\n")
  for driver in page.places_of("PNESW").filter_map(space => page.leave(space)) {
    if page.moves_to_exit(driver) is some(moves) {
      expect follow_signs(page, signs, driver) == moves
    }
  }
}

test "every section of a work order agrees with a model driver who obeys it" (seed: u64) {
  (usual, drawn) = random_closure(seed) else return
  order = order_on(usual, drawn)
  check_obeying(usual, order)
  check_sign_changes(usual, order)
}

test "the random closures have enough going on in them" {
  var orders = "", closed_ramps = 0, barriers_on_walls = 0
  for seed in 0..200 {
    (usual, drawn) = random_closure(u64(seed)) else continue
    orders += order_on(usual, drawn)
    closed_ramps += usual.places_of("ab").count(end => usual.closed.has(end))
    barriers_on_walls += drawn.places_of("X").count(place => usual.at(place) == '.')
  }

  for words in [
    "Usable", "to shut", "no entry", "(usually", ": closed", "can't leave", "still leave",
  ] {
    expect orders.count(words) > 100
  }

  expect closed_ramps > 20 and barriers_on_walls > 50
}
