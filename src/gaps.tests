import ./helpers { garage_of }

test "a garage needs an entrance and an exit" {
  expect find(garage_of(["P"])) == [:no_entrance, :no_exit]
  expect find(garage_of(["I>X"])) == [:no_exit]
}

test "a fork without a +, and a lane that only runs past one, start from nowhere" {
  expect find(garage_of(["I>>>O", "..v", "..O"])) == [:loose_lane(Place { line: 3, column: 3 })]
  expect find(garage_of(["I>+>O", "..>X"])) == [:loose_lane(Place { line: 3, column: 3 })]
}

test "a lane may begin at a junction, a bend, a barrier or a ramp" {
  expect find(garage_of(["I>+>v", "..X.>O", "..>O.a>O"])).is_empty()
}

test "a + that's drawn beside its lane, and not in it, starts from nowhere" {
  expect find(garage_of(["I>>>O", "..+", "..v"])) == [:loose_junction(Place { line: 3, column: 3 })]
}

test "a loop that forks off without a + starts from nowhere" {
  expect find(garage_of(["I>>>O", "..v<", "..>^"])) == [:loose_lane(Place { line: 3, column: 3 })]
}

test "a loose stretch is listed once, where it begins, even if it runs up the page" {
  expect find(garage_of(["I>>>O", "..^", "..++"]))
    == [:loose_junction(Place { line: 4, column: 3 })]
}

test "a junction or a loop that a barrier cuts off isn't a gap" {
  expect find(garage_of(["I>+>O", "..X", each("..+<", "..v<"), "..v^", "..>^"])).is_empty()
}

test "a barrier hides a lane that nothing leads into" {
  expect find(garage_of(["I>X>O", "..v", "..O"])).is_empty()
}

test "no + or exit is excused by either end of a ramp that matches, whether it's open or closed" {
  (way_in, way_out, symbol) = (each("I>a", "IXa"), each("a>O", "aXO"), each("+", "O"))
  places = [Place { line: 3, column: 3 }, Place { line: 6, column: 1 }]
  expect find(garage_of([way_in, "..{symbol}", "Level 2", way_out, symbol]))
    == places.map(place => if symbol == "+" {
      Gap.loose_junction(place)
    } else {
      :loose_exit(place)
    })
}

test "a + is excused by an end of a ramp that's unmatched" {
  expect find(garage_of(["I>a", "Level 2", "a+>O"])).is_empty()
}

test "an exit needs an arrow into it, or a junction, a barrier or an unmatched ramp beside it" {
  for symbol in "^>v<+IOXPa.".chars {
    is_listed = find(garage_of(["{symbol}O"])).has(:loose_exit(Place { line: 2, column: 2 }))
    expect is_listed == (symbol is not '>' | '+' | 'X' | 'a')
  }
}
