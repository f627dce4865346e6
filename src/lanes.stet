// Which way a lane runs through junctions that touch, where there's no room to draw its arrows.
import ./drawing { Drawing }
import ./grid { Car, Direction, Place }

spec fn is_ahead(from: Place, to: Place, way: Direction) -> Bool {
  match way {
    :north => to.column == from.column and to.line < from.line
    :east => to.line == from.line and to.column > from.column
    :south => to.column == from.column and to.line > from.line
    :west => to.line == from.line and to.column < from.column
  }
}

spec fn has_only_junctions_between(plan: Drawing, from: Place, to: Place, way: Direction) -> Bool {
  every place: Place {
    if is_ahead(from, place, way) and is_ahead(place, to, way) { plan.at(place) is :junction }
  }
}

// The place is in a straight row of junctions, which a lane comes into at one end and leaves at the
// other. A barrier at an end may be standing on that lane.
pub spec fn runs_through(plan: Drawing, place: Place, way: Direction) -> Bool {
  opaque
  any from: Place { runs_from(plan, from, place, way) }
}

spec fn runs_from(plan: Drawing, from: Place, place: Place, way: Direction) -> Bool {
  opaque
  (plan.at(from) == :arrow(way) or plan.at(from) is :entrance | :barrier)
    and is_ahead(from, place, way)
    and any to: Place {
      (plan.at(to) == :arrow(way) or plan.at(to) is :exit | :barrier)
        and is_ahead(place, to, way)
        and has_only_junctions_between(plan, from, to, way)
    }
}

// Has a car on each junction for each lane that runs through it, facing the way that the lane goes.
pub fn through_traffic(plan: Drawing) -> Set<Car> {
  claim every car: Car {
    result.has(car) == runs_through(plan, car.place, car.heading)
  }

  Set.of(plan.squares.keys().flat_map(from => traffic_from(plan, from)))
}

fn traffic_from(plan: Drawing, from: Place) -> List<Car> {
  claim every car: Car {
    result.has(car) == runs_from(plan, from, car.place, car.heading)
  }

  Direction.all.flat_map(way => traffic_along(plan, from, way))
}

fn traffic_along(plan: Drawing, from: Place, way: Direction) -> List<Car> {
  claim every car: Car {
    result.has(car) == (car.heading == way and runs_from(plan, from, car.place, way))
  }

  if plan.at(from) != :arrow(way) and plan.at(from) is not :entrance | :barrier { return [] }

  var cars = List<Car>()
  var place = from.beside(way) else return []
  while plan.at(place) is :junction {
    invariant is_ahead(from, place, way) and has_only_junctions_between(plan, from, place, way)
    invariant every car: Car {
      cars.has(car)
        == (car.heading == way
          and is_ahead(from, car.place, way)
          and is_ahead(car.place, place, way))
    }

    cars.push(Car { place, heading: way })
    place = place.beside(way) else return []
  }

  if plan.at(place) == :arrow(way) or plan.at(place) is :exit | :barrier { cars } else { [] }
}
