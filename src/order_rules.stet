// What it means to obey a work order. Only claims use these.
part of work_order

spec fn needs_shutting(garage: Garage, car: Car) -> Bool {
  garage.plan.at(car.place) is :entrance
    and not garage.closed.has(car.place)
    and not can_exit(garage, car)
}

// The car has just come in, by an entrance that's neither closed nor shut.
spec fn comes_in(garage: Garage, order: WorkOrder, car: Car) -> Bool {
  garage.plan.at(car.place) is :entrance
    and not garage.closed.has(car.place)
    and not order.entrances_to_shut.has(car.place)
}

// The order says that the space is usable, or that its car can still leave.
spec fn may_leave(lost: Map<Place, Loss>, space: Space) -> Bool {
  lost.get(space.place) is none | some(:can_still_leave)
}

// The car has just come in, or has pulled out of a space that it may leave.
spec fn sets_off(garage: Garage, spaces: [Space], order: WorkOrder, car: Car) -> Bool {
  opaque
  comes_in(garage, order, car) or any space in spaces {
    may_leave(order.lost, space) and space.departure(garage) == car
  }
}

spec fn may_get_to_within(
  garage: Garage,
  no_entries: [NoEntry],
  start: Car,
  car: Car,
  moves: Int,
) -> Bool {
  if moves < 0 { return false }
  car == start or any from: Car {
    any toward: Direction {
      garage.drive(from, toward) == car
        and not no_entries.has(NoEntry { place: from.place, toward })
        and may_get_to_within(garage, no_entries, start, from, moves - 1)
    }
  }
}

// Permitted moves lead from `start` to `car`, and none of them passes a no entry sign.
spec fn may_get_to(garage: Garage, no_entries: [NoEntry], start: Car, car: Car) -> Bool {
  opaque
  any moves: Int { may_get_to_within(garage, no_entries, start, car, moves) }
}

// A driver who obeys the order could be here.
spec fn may_be_at(garage: Garage, spaces: [Space], order: WorkOrder, car: Car) -> Bool {
  opaque
  any start: Car {
    sets_off(garage, spaces, order, start) and may_get_to(garage, order.no_entries, start, car)
  }
}

// A driver who comes in and obeys the order can get to the square that the space opens onto.
spec fn may_reach(garage: Garage, order: WorkOrder, space: Space) -> Bool {
  opaque
  space.opening is :toward(side) and any car: Car {
    space.place.beside(side) == car.place and any start: Car {
      comes_in(garage, order, start) and may_get_to(garage, order.no_entries, start, car)
    }
  }
}

// The move takes this driver from having a way out to having none.
spec fn strands(garage: Garage, car: Car, sign: NoEntry) -> Bool {
  opaque
  car.place == sign.place
    and can_exit(garage, car)
    and garage.drive(car, sign.toward) is some(next)
    and not can_exit(garage, next)
}

spec fn loss_for(garage: Garage, space: Space, is_reached: Bool) -> Loss? {
  if garage.closed.has(space.place) { return :closed }
  if not can_leave(garage, space) { return :cant_leave }
  if is_reached { none } else { :can_still_leave }
}

// `posted` is the usual signs, changed just as listed.
spec fn are_changed(usual: Signs, changes: Map<Car, SignChange>, posted: Signs) -> Bool {
  every car: Car {
    posted.get(car) == if changes.get(car) is some(change) { change.sign } else { usual.get(car) }
  }
}

// Each change is at a way into a junction that's still open, and differs from the usual sign there.
spec fn are_real_changes(garage: Garage, usual: Signs, changes: Map<Car, SignChange>) -> Bool {
  every car, change in changes {
    can_come_in(garage, car) and usual.get(car) == change.usually and change.sign != change.usually
  }
}

// With the signs changed as listed, each open way into a junction has one that shows a shortest way
// out, or says that there's none.
spec fn changes_show_best_ways(
  garage: Garage,
  usual: Signs,
  changes: Map<Car, SignChange>,
) -> Bool {
  every posted: Signs {
    every car: Car {
      if are_changed(usual, changes, posted) and can_come_in(garage, car) {
        posted.get(car) is some(sign)
          and (sign is :no_way_out) == not can_exit(garage, car)
          and shows_best_way(garage, posted, car)
      }
    }
  }
}

// With the signs changed as listed, they lead out from every space that may be left.
spec fn gets_parked_cars_out(garage: Garage, usual: Survey, order: WorkOrder) -> Bool {
  every posted: Signs {
    every space in usual.spaces {
      if are_changed(usual.signs, order.sign_changes, posted) and may_leave(order.lost, space) {
        space.departure(garage) is some(car) and leads_out(garage, posted, car)
      }
    }
  }
}

// A car that may leave pulls out onto an arrow, or a way into a junction, that has a way out.
spec fn parked_cars_join_way_out(garage: Garage, spaces: [Space], lost: Map<Place, Loss>) -> Bool {
  every space in spaces {
    if may_leave(lost, space) {
      space.departure(garage) is some(car)
        and can_exit(garage, car)
        and (garage.plan.at(car.place) is :arrow(_) or can_come_in(garage, car))
    }
  }
}
