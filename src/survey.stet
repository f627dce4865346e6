// Gathers all that there is to say about a drawing.
import ./gaps { Gap, has_way_in }
import ./grid { Car, Direction, Place }
import ./parking { Space, can_leave, can_reach }
import ./ramps { Unmatched, is_listed, is_unmatched }
import ./roads { Garage }
import ./routes { can_arrive, can_exit, can_get_to, can_move, entering_cars }
import ./signs { Signs, can_come_in, leads_out, shows_best_way }
import ./spaces { opening, opens_to }
import ./traps { Trap, is_trap_for }

pub data Survey {
  gaps: List<Gap>,
  unmatched_ramps: List<Unmatched>,
  traps: List<Trap>,
  spaces: List<Space>,
  signs: Signs,
}

// A driver sets off from an entrance, or from a space that they could have parked in.
spec fn is_start(garage: Garage, spaces: [Space], car: Car) -> Bool {
  opaque
  garage.plan.at(car.place) is :entrance or any space in spaces {
    can_reach(garage, entering_cars(garage), space) and space.departure(garage) == car
  }
}

spec fn can_be_met(garage: Garage, spaces: [Space], trap: Trap) -> Bool {
  opaque
  any start: Car {
    is_start(garage, spaces, start) and any car: Car {
      garage.can_hold(car) and can_get_to(garage, start, car) and is_trap_for(garage, car, trap)
    }
  }
}

pub fn of(garage: Garage) -> Survey {
  // Every space is judged once, and is usable exactly if a driver can both reach it and leave.
  claim every place: Place {
    (garage.plan.at(place) is :space(_)) == any space in result.spaces { space.place == place }
  }

  claim result.spaces.all_distinct(space => space.place)
  claim every space in result.spaces {
    space.is_usable()
      == (can_reach(garage, entering_cars(garage), space) and can_leave(garage, space))
  }

  // The reason that's given for an unusable space is true too.
  claim every space in result.spaces {
    space.is_reachable == can_reach(garage, entering_cars(garage), space)
      and space.is_leavable == can_leave(garage, space)
  }

  // It's judged by the side that the drawing and its row give it.
  claim every space in result.spaces { space.opening == opening(garage.plan, space.place) }
  claim every space in result.spaces {
    every side: Direction {
      (space.opening == :toward(side)) == opens_to(garage.plan, space.place, side)
    }
  }

  // Following the signs from a usable space reaches an exit. The signs never change, so a driver
  // who came back to the same position would go round forever, and this rules that out too.
  claim every space in result.spaces {
    if space.is_usable() {
      space.departure(garage) is some(car) and leads_out(garage, result.signs, car)
    }
  }

  // Every move into a junction has a sign, which shows the best way out if there's any.
  claim every from: Car {
    every car: Car {
      if can_move(garage, from, car) and garage.plan.at(car.place) is :junction {
        result.signs.has(car)
      }
    }
  }

  // So has every way out of a space onto one, and there are no other signs.
  claim every car: Car { result.signs.has(car) == can_come_in(garage, car) }

  claim every car, sign in result.signs {
    ((sign is :no_way_out) == not can_exit(garage, car))
      and shows_best_way(garage, result.signs, car)
  }

  // A ramp is listed exactly if it doesn't match, and then at one end at least.
  claim result.unmatched_ramps == garage.unmatched_ramps
  claim every name: Char {
    is_listed(result.unmatched_ramps, name) == is_unmatched(garage.plan, name)
  }

  claim every ramp in result.unmatched_ramps { ramp.ends.size > 0 }

  // A trap is listed exactly if it's real, and a driver could meet it.
  claim every trap: Trap {
    result.traps.has(trap) == can_be_met(garage, result.spaces, trap)
  }

  // No trap is left out, and if there are none, anyone who drives in can always get out again.
  claim every car: Car {
    every trap: Trap {
      if garage.can_hold(car)
          and can_arrive(garage, entering_cars(garage), car)
          and is_trap_for(garage, car, trap) {
        result.traps.has(trap)
      }
    }
  }

  claim if result.traps.is_empty() {
    every car: Car {
      if can_arrive(garage, entering_cars(garage), car) { can_exit(garage, car) }
    }
  }

  // A garage is never called all clear while it could let a driver down.
  claim if result.is_all_clear() {
    (any place: Place { garage.plan.at(place) is :entrance })
      and (every car: Car {
        if can_arrive(garage, entering_cars(garage), car) { can_exit(garage, car) }
      })
      and (every space in result.spaces {
        can_reach(garage, entering_cars(garage), space) and can_leave(garage, space)
      })
      and every name: Char { not is_unmatched(garage.plan, name) }
  }

  // With no barriers, it's only all clear if something leads into every junction and every exit.
  claim if result.is_all_clear() and every place: Place { garage.plan.at(place) is not :barrier } {
    every place: Place {
      if garage.plan.at(place) is :junction | :exit { has_way_in(garage, place) }
    }
  }

  ways_out = routes.to_exits(garage)
  entering = entering_cars(garage)
  spaces = parking.assess(garage, entering, ways_out)

  // A car that pulls out onto a junction may have a turn open to it that no other car has.
  leaving = spaces.filter(space => space.is_reachable).filter_map(space => space.departure(garage))
  starts = entering + leaving
  found = traps.find(garage, starts, ways_out)
  prove every car: Car { starts.has(car) == is_start(garage, spaces, car) }
  proof routes.arrivals_have_a_start(garage, starts)
  proof routes.more_starts_reach_more(garage, entering_cars(garage), starts)
  prove if found.is_empty() {
    every car: Car {
      if can_arrive(garage, entering_cars(garage), car) { can_exit(garage, car) }
    }
  } by {
    traps.nobody_is_stuck(garage, entering_cars(garage))
  }

  planned = signs.plan(garage, ways_out)
  proof signs.plan_leads_from_spaces(garage, planned, spaces)
  Survey {
    gaps: gaps.find(garage),
    unmatched_ramps: garage.unmatched_ramps,
    traps: found,
    spaces,
    signs: planned,
  }
}

pub fn Survey.is_all_clear(self) -> Bool {
  @gaps.is_empty()
    and @unmatched_ramps.is_empty()
    and @traps.is_empty()
    and @spaces.all(space => space.is_usable())
}
