import ./helpers { car_at, garage_of }

test "counts the moves to the nearest exit" {
  ways_out = to_exits(garage_of(["I>+>>>O", "..v", "..O"]))
  expect ways_out[car_at(2, 2, :east)].steps == 3
  expect ways_out[car_at(2, 4, :east)].steps == 3
}

test "a loop with no exit can be reached but not left" {
  garage = garage_of(["I>+>>v", "..O.^<"])
  in_loop = car_at(3, 6, :west)
  expect from(garage, entering_cars(garage)).has(in_loop)
  expect not to_exits(garage).has(in_loop)
}

test "a lane behind a barrier can be left but not reached" {
  garage = garage_of(["I>X>O"])
  expect not from(garage, entering_cars(garage)).has(car_at(2, 4, :east))
  expect to_exits(garage).has(car_at(2, 4, :east))
}

test "a route may take a ramp" {
  garage = garage_of(["I>a", "Level 2", "a>O"])
  expect to_exits(garage)[car_at(2, 1, :east)].steps == 3
}
