import ./helpers { car_at, closing, garage_of }

fn signs_of(rows: [Str]) -> Signs {
  garage = garage_of(rows)
  plan(garage, routes.to_exits(garage))
}

test "left and right are the driver's, whichever way they come" {
  expect signs_of([".O.", ">+<", ".^."]) == Map.of_pairs([
    (car_at(3, 2, :north), Sign.go(:straight)),
    (car_at(3, 2, :east), Sign.go(:left)),
    (car_at(3, 2, :west), Sign.go(:right)),
  ])
  expect signs_of([".v.", ">+O", ".^."]) == Map.of_pairs([
    (car_at(3, 2, :north), Sign.go(:right)),
    (car_at(3, 2, :east), Sign.go(:straight)),
    (car_at(3, 2, :south), Sign.go(:left)),
  ])
}

test "the nearest exit wins, and a tie goes straight on, or else left" {
  arriving = car_at(3, 2, :east)
  expect signs_of([".", ">+>O", ".O"])[arriving] == :go(:right)
  expect signs_of([".O", ">+O", ".O"])[arriving] == :go(:straight)
  expect signs_of([".O", ">+", ".O"])[arriving] == :go(:left)
}

test "a sign steers round a barrier, or says that there's no way out" {
  expect signs_of([">+>XO", ".v", ".>>>O"])[car_at(2, 2, :east)] == :go(:right)
  expect signs_of([">+>XO"])[car_at(2, 2, :east)] == :no_way_out
}

test "an exit that's behind the driver is no way out" {
  signs = signs_of(["O++", ".^"])
  expect signs[car_at(2, 3, :east)] == :no_way_out
}

test "a space that opens onto a junction has a sign, and one that backs onto it has none" {
  expect signs_of(["P", "+O"]) == Map.of_pairs([(car_at(3, 1, :south), Sign.go(:left))])
  expect signs_of(["N", "+O"]).is_empty()
}

test "no sign sends a driver back along a one-way lane, where two of its junctions touch" {
  signs = signs_of(["..O", "I>++>>>O", "...^", "...I"])
  expect signs[car_at(3, 4, :north)] == :go(:right)
  expect not signs.has(car_at(3, 3, :west))
}

test "where two pairs of lanes cross, the signs keep to each lane's direction" {
  signs = signs_of(["..v^", "O<++<", ".>++>", "..v^"])
  expect signs[car_at(4, 3, :east)] == :go(:straight)
  expect signs[car_at(4, 4, :east)] == :go(:left)
  expect signs[car_at(3, 4, :north)] == :go(:left)
}

test "a lane stays one-way through its junctions when a barrier closes it" {
  signs = signs_of(["..O", each("I>++X>O", "IX++>>X", "IX++X>O", "I>++X+>O"), "...^", "...I"])
  expect signs[car_at(3, 4, :north)] == :no_way_out
}

test "there's no sign at a closed junction, or for coming from a closed square" {
  usual = garage_of([".P", ">+O"])
  (from_lane, from_space) = (car_at(3, 2, :east), car_at(3, 2, :south))
  (garage, expected) = each(
    (closing(usual, 2, 2), List.filled(1, from_lane)),
    (closing(usual, 3, 1), List.filled(1, from_space)),
    (closing(usual, 3, 2), List<Car>()),
  )
  expect plan(garage, routes.to_exits(garage)).keys() == expected
}
