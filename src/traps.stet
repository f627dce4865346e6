// The places where a driver would be trapped.
part proofs/traps

import ./grid { Car, Direction, Place }
import ./roads { Garage }
import ./routes { can_arrive, can_arrive_within, can_exit }
import ./search { Visits }

// Every trap, even an endless loop, begins at a bad entrance, at a wrong turn or in a space that
// can't be left. Dead ends are listed as well, because they show what needs mending.
pub type Trap =
  | bad_entrance(Place)
  | wrong_turn(Place, toward: Direction)  // Until this move, the driver could still get out.
  | dead_end(Car)

pub spec fn is_trap_for(garage: Garage, car: Car, trap: Trap) -> Bool {
  opaque
  match trap {
    :bad_entrance(place) =>
      place == car.place and garage.plan.at(place) is :entrance and not can_exit(garage, car)
    :wrong_turn(place, toward) => place == car.place
      and can_exit(garage, car)
      and garage.drive(car, toward) is some(next)
      and not can_exit(garage, next)
    :dead_end(stuck) => stuck == car
      and garage.plan.at(car.place) is :arrow(_) | :junction
      and every toward: Direction { garage.drive(car, toward) is none }
  }
}

// Lists each trap that a driver could meet after setting off from `starts`, in reading order.
pub fn find(garage: Garage, starts: [Car], ways_out: Visits) -> List<Trap> {
  proved require every car: Car { ways_out.has(car) == can_exit(garage, car) }

  claim every trap: Trap {
    result.has(trap) == any car: Car {
      garage.can_hold(car) and can_arrive(garage, starts, car) and is_trap_for(garage, car, trap)
    }
  }

  reached = routes.from(garage, starts)
  drivers = garage.cars().filter(car => reached.has(car))

  traps_for_all(garage, ways_out, drivers)
}

fn traps_for_all(garage: Garage, ways_out: Visits, drivers: [Car]) -> List<Trap> {
  proved require every car: Car { ways_out.has(car) == can_exit(garage, car) }

  claim every trap: Trap {
    result.has(trap) == any car in drivers { is_trap_for(garage, car, trap) }
  }

  var found = Set<Trap>()
  for index, driver in drivers {
    invariant every trap: Trap {
      found.has(trap) == any car in drivers[..index] { is_trap_for(garage, car, trap) }
    }

    found.extend(traps_for(garage, ways_out, driver))
  }

  found.keys()
}

fn traps_for(garage: Garage, ways_out: Visits, car: Car) -> List<Trap> {
  proved require every other: Car { ways_out.has(other) == can_exit(garage, other) }

  claim every trap: Trap { result.has(trap) == is_trap_for(garage, car, trap) }

  if ways_out.has(car) { return wrong_turns(garage, ways_out, car) }
  if garage.plan.at(car.place) is :entrance { return [:bad_entrance(car.place)] }
  is_stuck = Direction.all.all(toward => garage.drive(car, toward) is none)
  if is_stuck and garage.plan.at(car.place) is :arrow(_) | :junction {
    [:dead_end(car)]
  } else {
    []
  }
}

fn wrong_turns(garage: Garage, ways_out: Visits, car: Car) -> List<Trap> {
  claim every trap: Trap {
    result.has(trap)
      == (trap is :wrong_turn(place, toward)
        and place == car.place
        and garage.drive(car, toward) is some(next)
        and not ways_out.has(next))
  }

  Direction.all
    .filter(toward => garage.drive(car, toward) is some(next) and not ways_out.has(next))
    .map(toward => Trap.wrong_turn(car.place, toward))
}
