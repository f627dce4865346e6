import ./helpers { garage_of }

// Returns whether each space can be reached, and whether it can be left.
fn access_of(rows: [Str]) -> List<(Bool, Bool)> {
  garage = garage_of(rows)
  assess(garage, routes.entering_cars(garage), routes.to_exits(garage))
    .map(space => (space.is_reachable, space.is_leavable))
}

test "a barrier traps the spaces before it, and cuts off those after it" {
  expect access_of([".PPP", "I>X>O"]) == [(true, false), (false, false), (false, true)]
  expect access_of([".PPP", "I>>>O"]) == [(true, true), (true, true), (true, true)]
}

test "a space at the end of a lane can't be left" {
  expect access_of(["I+>P", ".O"]) == [(true, false)]
}

test "a space on the outside of a bend is usable" {
  expect access_of(["..P", "I>vP", "..O"]) == [(true, true), (true, true)]
}

test "a space is no short cut between two lanes" {
  expect access_of(["I>>", ".NS", ".>>O"]) == [(true, false), (false, true)]
}

test "a space with no lane, or no clear one, isn't usable" {
  expect access_of(["I>>O", ".P", "I>>O", "", ".P"]) == [(false, false), (false, false)]
}
