import ./helpers { car_at, garage_of }
import ./survey

fn traps_of(rows: [Str]) -> List<Trap> { survey.of(garage_of(rows)).traps }

test "a turn toward a barrier is a trap, and is listed once for all who could take it" {
  expect traps_of(["..I", "I>+>>X", "..O"])
    == [:wrong_turn(Place { line: 3, column: 3 }, :east), :dead_end(car_at(3, 5, :east))]
}

test "a loop with no exit is a trap, though it has no dead end" {
  expect traps_of(["I>+>>v", "..O.^<"]) == [:wrong_turn(Place { line: 2, column: 3 }, :east)]
}

test "a section that's barred at its junction is no trap" {
  expect traps_of(["I>+X>>X", "..O"]).is_empty()
}

test "an entrance may lead to no exit, or have one bad way in" {
  expect traps_of(["I"]) == [:bad_entrance(Place { line: 2, column: 1 })]
  expect traps_of(["<I>O"])
    == [:dead_end(car_at(2, 1, :west)), :wrong_turn(Place { line: 2, column: 2 }, :west)]
}

test "a ramp that doesn't match is a dead end" {
  expect traps_of(["I+>a", ".O"]).has(:dead_end(car_at(2, 3, :east)))
}

test "a trap is listed even if only a driver who has parked could meet it" {
  expect traps_of(["..P", ".++O", ".I"])
    == [:dead_end(car_at(3, 2, :west)), :wrong_turn(Place { line: 3, column: 3 }, :west)]
}

test "turning the wrong way along a one-way lane isn't a move, so it's no trap" {
  expect traps_of([each("...P.", "..PP."), each("I>++>O", "I>++O", ".I++O")]).is_empty()
}
