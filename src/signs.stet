// What the exit sign should say, for each way into each junction.
part proofs/signs

import ./grid { Car, Direction, Place, Turn, opposite, turned }
import ./parking { Space }
import ./roads { Garage }
import ./routes { can_exit, can_exit_within, can_move, measures_exits }
import ./search { Visits, is_within }
import ./spaces { opens_to }

pub type Sign = go(Turn) | no_way_out

// Each sign is kept under the car that reads it, which has just come into the junction.
pub type Signs = Map<Car, Sign>

// Where a driver is after one move, who follows the arrows and does as the signs say.
pub spec fn obey(garage: Garage, signs: Signs, car: Car) -> Car? {
  match garage.plan.at(car.place) {
    :arrow(pointing) => garage.drive(car, pointing)
    :junction if signs.get(car) is some(:go(turn)) => garage.drive(car, turned(car.heading, turn))
    else => none
  }
}

pub spec fn leads_out_within(garage: Garage, signs: Signs, car: Car, moves: Int) -> Bool {
  if moves < 0 { return false }
  garage.plan.at(car.place) is :exit
    or (obey(garage, signs, car) is some(next) and leads_out_within(garage, signs, next, moves - 1))
}

// Unlike an Int, this has no limit, so two routes can always be joined.
pub spec data Moves { count: Int }

// A driver who follows the arrows and the signs gets to an exit.
pub spec fn leads_out(garage: Garage, signs: Signs, car: Car) -> Bool {
  opaque
  any moves: Moves { leads_out_within(garage, signs, car, moves.count) }
}

// From here, the signs get a driver out as quickly as any route could.
pub spec fn shows_best_way(garage: Garage, signs: Signs, car: Car) -> Bool {
  every moves: Int {
    if can_exit_within(garage, car, moves) { leads_out_within(garage, signs, car, moves) }
  }
}

// Whether a car can come into a junction like this, from a lane or from a space.
pub spec fn can_come_in(garage: Garage, car: Car) -> Bool {
  opaque
  is_from_lane = any from: Car { can_move(garage, from, car) }
  is_from_space = any space: Place {
    any side: Direction {
      opens_to(garage.plan, space, side) and garage.pull_out(space, side) == car
    }
  }

  garage.plan.at(car.place) is :junction and (is_from_lane or is_from_space)
}

pub fn plan(garage: Garage, ways_out: Visits) -> Signs {
  proved require measures_exits(garage, ways_out)

  claim every car: Car { result.has(car) == can_come_in(garage, car) }
  claim every car, sign in result { (sign is :no_way_out) == not can_exit(garage, car) }
  claim every car: Car {
    if garage.plan.at(car.place) is :arrow(_) or result.has(car) {
      shows_best_way(garage, result, car)
    }
  }

  var signs = Signs()
  cars = garage.cars()
  for index, arriving in cars {
    invariant every car: Car {
      signs.has(car) == (cars[..index].has(car) and is_approach(garage, car))
    }

    // Each sign so far points one move closer to an exit, which is why following them ends.
    invariant every car, sign in signs { is_right(garage, ways_out, car, sign) }

    if is_approach(garage, arriving) { signs[arriving] = sign_for(garage, ways_out, arriving) }
  }

  prove every car: Car {
    every moves: Int {
      if (garage.plan.at(car.place) is :arrow(_) | :exit or signs.has(car))
          and can_exit_within(garage, car, moves) {
        leads_out_within(garage, signs, car, moves)
      }
    }
  } by {
    signs_lead_out(garage, ways_out, signs, car, moves)
  }

  signs
}

pub fn is_approach(garage: Garage, car: Car) -> Bool {
  claim result == can_come_in(garage, car)
  claim if result { garage.plan.at(car.place) is :junction }
  claim every from: Car {
    if can_move(garage, from, car) and garage.plan.at(car.place) is :junction { result }
  }

  if garage.plan.at(car.place) is not :junction { return false }
  behind = car.place.beside(opposite(car.heading)) else return false
  if garage.closed.has(car.place) or garage.closed.has(behind) { return false }
  prove garage.pull_out(behind, car.heading) == car
  match garage.plan.at(behind) {
    :arrow(_) | :junction | :entrance =>
      garage.drive(Car { ..car, place: behind }, car.heading) == car
    :space(_) => spaces.opening(garage.plan, behind) == :toward(car.heading)
    :exit | :barrier | :ramp(_) | :wall => false
  }
}

// Of equally short routes, this takes the first in the order of Turn's cases.
fn sign_for(garage: Garage, ways_out: Visits, car: Car) -> Sign {
  proved require measures_exits(garage, ways_out)
  proved require garage.plan.at(car.place) is :junction

  claim is_right(garage, ways_out, car, result)
  claim never panics

  here = ways_out.get(car) else return :no_way_out
  prove can_exit_within(garage, car, here.steps)
  best = Turn.all.first_where(turn => is_closer(garage, ways_out, car, turn, here.steps))
  :go(best else panic("a junction with a way out has a turn that leads closer to it"))
}

fn is_closer(garage: Garage, ways_out: Visits, car: Car, turn: Turn, steps: Size) -> Bool {
  garage.drive(car, turned(car.heading, turn)) is some(next)
    and ways_out.get(next) is some(there)
    and there.steps < steps
}

spec fn is_right(garage: Garage, ways_out: Visits, car: Car, sign: Sign) -> Bool {
  match sign {
    :go(turn) =>
      ways_out.get(car) is some(here) and is_closer(garage, ways_out, car, turn, here.steps)
    :no_way_out => not ways_out.has(car)
  }
}
