import ./helpers { car_at, closing, garage_of }

test "an arrow leads straight on, round a bend, into a junction or out of an exit" {
  start = car_at(2, 1, :east)
  expect garage_of([each(">>", ">+", ">O")]).next_cars(start) == [car_at(2, 2, :east)]
  expect garage_of([">v"]).next_cars(start) == [car_at(2, 2, :south)]
}

test "an arrow leads nowhere else" {
  garage = garage_of([each("><", ">X", ">#", ">", ">P", ">I", ">a"), "v"])
  expect garage.next_cars(car_at(2, 1, :east)).is_empty()
}

test "a junction leads onto the arrows that point away from it" {
  arriving = car_at(3, 2, :east)
  expect garage_of([".^", ">+>", ".^"]).next_cars(arriving)
    == [car_at(2, 2, :north), car_at(3, 3, :east)]
  expect garage_of(["<<<", ">+O", ">>>"]).next_cars(arriving) == [car_at(3, 3, :east)]
}

test "junctions with no lane through them can be crossed either way, but nobody turns round" {
  garage = garage_of(["+++"])
  expect garage.next_cars(car_at(2, 2, :east)) == [car_at(2, 3, :east)]
  expect garage.next_cars(car_at(2, 2, :west)) == [car_at(2, 1, :west)]
}

test "an entrance leads onto a junction or an arrow that points away, and an exit leads nowhere" {
  garage = garage_of([".>", "+I>", ".O>"])
  expect garage.next_cars(car_at(3, 2, each(Direction.all)))
    == [car_at(3, 3, :east), car_at(3, 1, :west)]
  expect garage.next_cars(car_at(4, 2, :east)).is_empty()
}

test "a ramp is taken in one move, from the arrow that points into it" {
  garage = garage_of([">a+", "Level 2", "<a+"])
  expect garage.next_cars(car_at(2, 1, :east)) == [car_at(4, 1, :west)]
  expect garage.next_cars(car_at(each(2, 4), 3, :west)).is_empty()
}

test "a car can pull out unless its lane is closed or points at it" {
  space = Place { line: 2, column: 1 }
  expect garage_of(["P", "<"]).pull_out(space, :south) == car_at(3, 1, :west)
  expect garage_of(["P", "+"]).pull_out(space, :south) == car_at(3, 1, :south)
  expect garage_of(["P", each("^", "X")]).pull_out(space, :south) is none
}

test "no move starts or ends on a closed square" {
  garage = garage_of([each(">>", ">+", ">O", "+>", "I>")])
  start = car_at(2, 1, :east)
  expect closing(garage, 2, each(1, 2)).next_cars(start).is_empty()
  expect closing(garage, 2, 3).next_cars(start) == [car_at(2, 2, :east)]
}

test "a ramp is closed by either end or either arrow, and not by a square beside them" {
  garage = garage_of([">a", "Level 2", "a>", ">O"])
  start = car_at(2, 1, :east)
  expect closing(garage, each(2, 4), each(1, 2)).next_cars(start).is_empty()
  expect closing(garage, 5, each(1, 2)).next_cars(start) == [car_at(4, 2, :east)]
}

test "a row of junctions stays one-way when one of them is closed" {
  garage = closing(garage_of([">+++>"]), 2, 4)
  expect garage.next_cars(car_at(2, 3, :north)).is_empty()
  expect garage.next_cars(car_at(2, 2, :north)) == [car_at(2, 3, :east)]
}

test "no car pulls out of a closed space, or onto a closed square" {
  garage = closing(garage_of(["P", each("<", "+")]), each(2, 3), 1)
  expect garage.pull_out(Place { line: 2, column: 1 }, :south) is none
}
