// Which spaces can be reached, and which can be left.
import ./grid { Car, Place }
import ./roads { Garage }
import ./routes { can_arrive, can_exit }
import ./search { Visits }
import ./spaces { Opening }

pub data Space { place: Place, opening: Opening, is_reachable: Bool, is_leavable: Bool }

pub fn Space.is_usable(self) -> Bool { @is_reachable and @is_leavable }

// Where a car is once it has pulled out, or none if it can't.
pub fn Space.departure(self, garage: Garage) -> Car? {
  :toward(side) = @opening else return none
  garage.pull_out(@place, side)
}

// A driver can pull in from the square that the space opens onto, whichever way they came to it.
pub spec fn can_reach(garage: Garage, starts: [Car], space: Space) -> Bool {
  space.opening is :toward(side) and any car: Car {
    space.place.beside(side) == car.place
      and garage.can_hold(car)
      and can_arrive(garage, starts, car)
  }
}

pub spec fn can_leave(garage: Garage, space: Space) -> Bool {
  space.departure(garage) is some(car) and can_exit(garage, car)
}

// Lists every space, in reading order.
pub fn assess(garage: Garage, starts: [Car], ways_out: Visits) -> List<Space> {
  proved require every car: Car { ways_out.has(car) == can_exit(garage, car) }

  claim every place: Place {
    (garage.plan.at(place) is :space(_)) == any space in result { space.place == place }
  }

  claim result.all_distinct(space => space.place)
  claim every space in result { space.opening == spaces.opening(garage.plan, space.place) }
  claim every space in result { space.is_reachable == can_reach(garage, starts, space) }
  claim every space in result { space.is_leavable == can_leave(garage, space) }

  reached = routes.from(garage, starts)
  places = garage.plan.squares.keys().filter(place => garage.plan.at(place) is :space(_))
  places.map(place => assess_one(garage, reached, ways_out, place))
}

fn assess_one(garage: Garage, reached: Visits, ways_out: Visits, place: Place) -> Space {
  opening = spaces.opening(garage.plan, place)
  :toward(side) = opening
    else return Space { place, opening, is_reachable: false, is_leavable: false }
  Space {
    place,
    opening,
    is_reachable: place.beside(side) is some(lane)
      and garage.cars_at(lane).any(car => reached.has(car)),
    is_leavable: garage.pull_out(place, side) is some(car) and ways_out.has(car),
  }
}
