// The steps from the searches to a driver who obeys the order.
part of work_order

// The signs are the wrong turns that a driver could meet after setting off from `starts`.
spec fn bars_wrong_turns(garage: Garage, starts: [Car], no_entries: [NoEntry]) -> Bool {
  every sign: NoEntry {
    no_entries.has(sign) == any car: Car {
      can_arrive(garage, starts, car) and strands(garage, car, sign)
    }
  }
}

// A car that came in from `entering` can get to the space's lane and still have a way out.
spec fn is_served(garage: Garage, entering: [Car], space: Space) -> Bool {
  opaque
  space.opening is :toward(side) and any car: Car {
    space.place.beside(side) == car.place
      and can_arrive(garage, entering, car)
      and can_exit(garage, car)
  }
}

// A sign that's meant for one driver holds back no other from a way out.
proof fn signs_bar_no_way_out(
  garage: Garage,
  starts: [Car],
  no_entries: [NoEntry],
  from: Car,
  toward: Direction,
) {
  require bars_wrong_turns(garage, starts, no_entries)

  claim if no_entries.has(NoEntry { place: from.place, toward })
      and garage.drive(from, toward) is some(next) {
    not can_exit(garage, next)
  }
}

proof fn obeying_within(
  garage: Garage,
  ways_out: Visits,
  starts: [Car],
  no_entries: [NoEntry],
  start: Car,
  car: Car,
  moves: Int,
) {
  require measures_exits(garage, ways_out) and bars_wrong_turns(garage, starts, no_entries)
  require starts.has(start)
  require moves <= Int.max_value()
  decreases max(moves + 1, 0)

  claim (can_exit(garage, start) and may_get_to_within(garage, no_entries, start, car, moves))
    == (can_arrive_within(garage, [start], car, moves) and can_exit(garage, car))

  if moves >= 0 {
    prove every from: Car {
      (can_exit(garage, start) and may_get_to_within(garage, no_entries, start, from, moves - 1))
        == (can_arrive_within(garage, [start], from, moves - 1) and can_exit(garage, from))
    } by {
      obeying_within(garage, ways_out, starts, no_entries, start, from, moves - 1)
    }

    prove every from: Car {
      every toward: Direction {
        if garage.drive(from, toward) == car
            and can_arrive_within(garage, [start], from, moves - 1) {
          can_exit(garage, car)
            == (can_exit(garage, from)
              and not no_entries.has(NoEntry { place: from.place, toward }))
        }
      }
    } by {
      signs_bar_no_way_out(garage, starts, no_entries, from, toward)
      routes.way_out_leads_back(garage, ways_out, from, car)
      routes.arrivals_have_a_start(garage, starts)
      prove can_get_to(garage, start, from)

      // The driver has got this far, so a move that would strand them has a sign.
      prove if can_exit(garage, from) and not can_exit(garage, car) {
        strands(garage, from, NoEntry { place: from.place, toward })
      }
    }
  }
}

// A driver who has a way out and obeys the signs gets to just the cars that have one too.
proof fn obeying(garage: Garage, ways_out: Visits, starts: [Car], no_entries: [NoEntry]) {
  require measures_exits(garage, ways_out) and bars_wrong_turns(garage, starts, no_entries)

  claim every start in starts {
    every car: Car {
      (can_exit(garage, start) and may_get_to(garage, no_entries, start, car))
        == (can_get_to(garage, start, car) and can_exit(garage, car))
    }
  }

  prove every start in starts {
    every car: Car {
      every moves: Int {
        (can_exit(garage, start) and may_get_to_within(garage, no_entries, start, car, moves))
          == (can_arrive_within(garage, [start], car, moves) and can_exit(garage, car))
      }
    }
  } by {
    obeying_within(garage, ways_out, starts, no_entries, start, car, moves)
  }
}

// It makes no difference which way a car faces on an entrance, and a closed one leads nowhere.
proof fn entrance_is_alike(garage: Garage, car: Car, other: Car) {
  require garage.plan.at(car.place) is :entrance and other.place == car.place

  claim can_exit(garage, car) == can_exit(garage, other)
  claim if garage.closed.has(car.place) { not can_exit(garage, car) }

  prove every toward: Direction { garage.drive(car, toward) == garage.drive(other, toward) }
  prove every moves: Int {
    can_exit_within(garage, car, moves) == can_exit_within(garage, other, moves)
  }
}

spec fn lists_changes(usual: Signs, planned: Signs, changes: Map<Car, SignChange>) -> Bool {
  (every car, change in changes {
    planned.get(car) == change.sign
      and usual.get(car) == change.usually
      and change.sign != change.usually
  }) and every car, sign in planned { changes.has(car) or usual.get(car) == sign }
}

proof fn changes_fit_plan(
  garage: Garage,
  usual: Signs,
  planned: Signs,
  changes: Map<Car, SignChange>,
) {
  require lists_changes(usual, planned, changes)

  claim every posted: Signs {
    every car: Car {
      every moves: Int {
        if are_changed(usual, changes, posted) and leads_out_within(garage, planned, car, moves) {
          leads_out_within(garage, posted, car, moves)
        }
      }
    }
  } by {
    signs.same_signs_lead_out(garage, planned, posted, car, moves)
  }
}

proof fn searches_give_loss(
  garage: Garage,
  entering: [Car],
  reached: Visits,
  ways_out: Visits,
  space: Space,
) {
  require every car: Car { reached.has(car) == can_arrive(garage, entering, car) }
  require every car: Car { ways_out.has(car) == can_exit(garage, car) }

  claim loss_of(garage, space, reached, ways_out)
    == loss_for(garage, space, is_served(garage, entering, space))

  prove every car: Car {
    if can_exit(garage, car) { garage.can_hold(car) }
  }
}

proof fn traps_fit_order(garage: Garage, starts: [Car], found: [Trap], order: WorkOrder) {
  require every car: Car {
    if garage.plan.at(car.place) is :entrance { starts.has(car) }
  }

  require every trap: Trap {
    found.has(trap) == any car: Car {
      garage.can_hold(car) and can_arrive(garage, starts, car) and is_trap_for(garage, car, trap)
    }
  }

  require every place: Place {
    order.entrances_to_shut.has(place)
      == (found.has(:bad_entrance(place)) and not garage.closed.has(place))
  }

  require every sign: NoEntry {
    order.no_entries.has(sign) == found.has(:wrong_turn(sign.place, sign.toward))
  }

  claim bars_wrong_turns(garage, starts, order.no_entries)
  claim every car: Car {
    order.entrances_to_shut.has(car.place) == needs_shutting(garage, car)
  }

  prove every car: Car {
    every other: Car {
      if garage.plan.at(car.place) is :entrance and other.place == car.place {
        can_exit(garage, car) == can_exit(garage, other)
      }
    }
  } by {
    entrance_is_alike(garage, car, other)
  }
}

proof fn drivers_fit_order(
  garage: Garage,
  ways_out: Visits,
  spaces: [Space],
  entering: [Car],
  starts: [Car],
  order: WorkOrder,
) {
  require measures_exits(garage, ways_out) and bars_wrong_turns(garage, starts, order.no_entries)
  require every car: Car {
    order.entrances_to_shut.has(car.place) == needs_shutting(garage, car)
  }

  require every car: Car {
    entering.has(car) == (garage.plan.at(car.place) is :entrance)
  }

  require every space in spaces {
    if may_leave(order.lost, space) { can_leave(garage, space) }
  }

  require every car: Car {
    starts.has(car)
      == (entering.has(car) or any space in spaces {
        may_leave(order.lost, space) and space.departure(garage) == car
      })
  }

  claim every car: Car {
    may_be_at(garage, spaces, order, car)
      == (can_arrive(garage, starts, car) and can_exit(garage, car))
  }

  claim every space in spaces {
    may_reach(garage, order, space) == is_served(garage, entering, space)
  }

  claim every car: Car {
    every toward: Direction {
      if order.no_entries.has(NoEntry { place: car.place, toward })
          and garage.drive(car, toward) is some(next) {
        not can_exit(garage, next)
      }
    }
  } by {
    signs_bar_no_way_out(garage, starts, order.no_entries, car, toward)
  }

  prove every car: Car {
    comes_in(garage, order, car) == (entering.has(car) and can_exit(garage, car))
  }

  prove every car: Car {
    sets_off(garage, spaces, order, car) == (starts.has(car) and can_exit(garage, car))
  }

  obeying(garage, ways_out, starts, order.no_entries)
  routes.arrivals_have_a_start(garage, starts)
  routes.arrivals_have_a_start(garage, entering)
}
