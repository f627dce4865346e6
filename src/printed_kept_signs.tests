// Checks which signs --keep-signs leaves out of random closures' work orders, against the model.
import ./model { Driver, Page }
import ./model_signs { best_sign, comes_from, follow_signs, go_by_sign, goes_in_circles, label_on }
import ./printed { lines_under, order_on, printed_signs, report_on }
import ./random_garages { random_blocks, random_closure }

fn without_sign_changes(order: Str) -> List<Str> {
  order.trim().split_text("\n\n").filter(section => not section.starts_with("Signs to change"))
}

// Returns how many signs were left alone, and how many more would have been but for circles.
fn check_kept_signs(page: Page, drawn: Page) -> (Int, Int) {
  (whole, order) = (order_on(page, drawn), order_on(page, drawn, keeps_signs: true))
  (changes, listed) =
    (printed_signs(whole, "Signs to change"), printed_signs(order, "Signs to change"))

  // Lines are only taken out.
  expect without_sign_changes(order) == without_sign_changes(whole)
  var expected = List<Text>()
  for driver, words in changes {
    if not listed.has(driver) { continue }
    expected.push_unique(label_on(page, driver.place))
    expected.push("{comes_from(page, driver)}: {words}")
  }

  expect lines_under(order, "Signs to change").join("\n") == expected.join("\n")

  // `simple` is what the signs would be if all that point to a way out were left alone.
  usual = printed_signs(report_on(page))
  var posted = copy usual, simple = copy usual, avoidable = List<Driver>()
  for driver, _ in changes {
    if listed.has(driver) { posted[driver] = best_sign(page, driver) }
    if go_by_sign(page, driver, usual[driver]) is some(next)
        and page.moves_to_exit(next) is not none {
      if listed.has(driver) { avoidable.push(driver) }
    } else {
      expect listed.has(driver)
      simple[driver] = best_sign(page, driver)
    }
  }

  if not changes.any((driver, _) => goes_in_circles(page, simple, driver)) {
    expect posted == simple
  }

  for driver in avoidable {
    var one_more = copy posted
    one_more[driver] = usual[driver]
    expect goes_in_circles(page, one_more, driver)
  }

  from_spaces = page.places_of("PNESW").filter_map(space => page.leave(space))
  for driver in from_spaces + changes.keys() {
    if page.moves_to_exit(driver) is not none {
      expect follow_signs(page, posted, driver) is not none
    }
  }

  (changes.size - listed.size, avoidable.size)
}

test "a sign is left alone if it points to a way out, unless drivers would go in circles" (
  seed: u64,
) {
  for (usual, drawn) in [random_closure(seed), random_blocks(seed)].filter_map(pages => pages) {
    _ = check_kept_signs(usual, drawn)
  }
}

test "the random blocks have enough signs to leave alone, and enough circles" {
  var kept = 0, with_circles = 0, with_several = 0
  for seed in 0..300 {
    (usual, drawn) = random_blocks(u64(seed)) else continue
    (left_alone, circles) = check_kept_signs(usual, drawn)
    kept += left_alone
    if circles > 0 { with_circles += 1 }
    if circles > 1 { with_several += 1 }
  }

  expect kept > 300 and with_circles > 20 and with_several > 5
}
