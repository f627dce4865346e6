// Where drivers can get to, and how far each is from an exit.
part proofs/routes

import ./grid { Car, Direction }
import ./roads { Garage }
import ./search { Links, Visits, is_linked, is_within }

pub spec fn can_move(garage: Garage, from: Car, to: Car) -> Bool {
  any toward: Direction { garage.drive(from, toward) == to }
}

pub spec fn can_exit_within(garage: Garage, car: Car, moves: Int) -> Bool {
  if moves < 0 { return false }
  garage.plan.at(car.place) is :exit or any next: Car {
    can_move(garage, car, next) and can_exit_within(garage, next, moves - 1)
  }
}

pub spec fn can_arrive_within(garage: Garage, starts: [Car], car: Car, moves: Int) -> Bool {
  if moves < 0 { return false }
  starts.has(car) or any from: Car {
    can_move(garage, from, car) and can_arrive_within(garage, starts, from, moves - 1)
  }
}

pub spec fn can_exit(garage: Garage, car: Car) -> Bool {
  opaque
  any moves: Int { can_exit_within(garage, car, moves) }
}

pub spec fn can_arrive(garage: Garage, starts: [Car], car: Car) -> Bool {
  opaque
  any moves: Int { can_arrive_within(garage, starts, car, moves) }
}

pub spec fn can_get_to(garage: Garage, start: Car, car: Car) -> Bool {
  opaque
  can_arrive(garage, [start], car)
}

// `ways_out` has just the cars that can exit, each with the fewest moves that it needs.
pub spec fn measures_exits(garage: Garage, ways_out: Visits) -> Bool {
  every car: Car {
    every moves: Int {
      is_within(ways_out, car, moves) == can_exit_within(garage, car, moves)
    }
  }
}

pub fn to_exits(garage: Garage) -> Visits {
  claim measures_exits(garage, result)
  claim every car: Car { result.has(car) == can_exit(garage, car) }

  exits = garage.cars().filter(car => garage.plan.at(car.place) is :exit)
  links = backward_links(garage)
  ways_out = search.spread(links, exits)
  prove every car: Car {
    every moves: Int {
      is_within(ways_out, car, moves) == can_exit_within(garage, car, moves)
    }
  } by {
    search_finds_exits(garage, links, exits, ways_out, car, moves)
  }

  prove every car, visit in ways_out { can_exit_within(garage, car, visit.steps) }
  ways_out
}

pub fn from(garage: Garage, starts: [Car]) -> Visits {
  claim every car: Car { result.has(car) == can_arrive(garage, starts, car) }

  links = forward_links(garage)
  reached = search.spread(links, starts)
  prove every car: Car {
    every moves: Int {
      is_within(reached, car, moves) == can_arrive_within(garage, starts, car, moves)
    }
  } by {
    search_finds_arrivals(garage, links, starts, reached, car, moves)
  }

  prove every car, visit in reached { can_arrive_within(garage, starts, car, visit.steps) }
  reached
}

pub fn entering_cars(garage: Garage) -> List<Car> {
  claim every car: Car { result.has(car) == (garage.plan.at(car.place) is :entrance) }

  garage.cars().filter(car => garage.plan.at(car.place) is :entrance)
}

fn forward_links(garage: Garage) -> Links {
  claim every from: Car {
    every to: Car { is_linked(result, from, to) == can_move(garage, from, to) }
  }

  var links = Links()
  cars = garage.cars()
  for index, car in cars {
    invariant every from: Car {
      every to: Car {
        is_linked(links, from, to) == (cars[..index].has(from) and can_move(garage, from, to))
      }
    }

    links[car] = garage.next_cars(car)
  }

  links
}

fn backward_links(garage: Garage) -> Links {
  claim every from: Car {
    every to: Car { is_linked(result, to, from) == can_move(garage, from, to) }
  }

  search.reversed(forward_links(garage))
}
