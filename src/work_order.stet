// What staff have to do for a closure. Every place here is one in the usual drawing.
part order_rules, proofs/work_order

import ./grid { Car, Direction, Place }
import ./kept_signs { leads_as_far, leads_back, points_to_way_out }
import ./parking { Space, can_leave }
import ./roads { Garage }
import ./routes {
  can_arrive, can_arrive_within, can_exit, can_exit_within, can_get_to, can_move, entering_cars,
  measures_exits,
}
import ./search { Visits }
import ./signs { Sign, Signs, can_come_in, leads_out, leads_out_within, obey, shows_best_way }
import ./spaces { opens_to }
import ./survey { Survey }
import ./traps { Trap, is_trap_for }

pub data NoEntry { place: Place, toward: Direction }

pub data SignChange { sign: Sign, usually: Sign }

pub table Loss    | message: Str {
  closed          | "closed"
  cant_leave      | "cars can't leave"
  can_still_leave | "cars can still leave"
}

// Each section is in reading order.
pub data WorkOrder {
  entrances_to_shut: List<Place>,
  no_entries: List<NoEntry>,
  sign_changes: Map<Car, SignChange>,
  lost: Map<Place, Loss>,
}

// `garage` has the closed squares, and `usual` is the survey of it with none.
//
// A driver who obeys the order makes every move that leaves them a way out, and no other. So they
// can get to just the cars that can be reached and can exit, and need no search of their own.
pub fn of(garage: Garage, usual: Survey) -> WorkOrder {
  proved require usual.spaces.all_distinct(space => space.place)
  proved require every space in usual.spaces {
    if space.opening is :toward(side) { opens_to(garage.plan, space.place, side) }
  }

  // A driver who obeys the order is never trapped, even after leaving a space that's lost. One who
  // comes in can reach every space that isn't.
  claim every car: Car {
    if may_be_at(garage, usual.spaces, result, car) { can_exit(garage, car) }
  }

  claim every space in usual.spaces {
    result.lost.has(space.place) or (may_reach(garage, result, space) and can_leave(garage, space))
  }

  // No entry signs never stand between anybody and a way out.
  claim every sign in result.no_entries {
    every car: Car {
      if car.place == sign.place and garage.drive(car, sign.toward) is some(next) {
        not can_exit(garage, next)
      }
    }
  }

  // With the signs changed as listed, they lead out from every space that's usable or can be left.
  claim gets_parked_cars_out(garage, usual, result)

  // Each section lists just what README.md says.
  claim every car: Car {
    result.entrances_to_shut.has(car.place) == needs_shutting(garage, car)
  }

  claim every sign: NoEntry {
    result.no_entries.has(sign) == any car: Car {
      may_be_at(garage, usual.spaces, result, car) and strands(garage, car, sign)
    }
  }

  claim are_real_changes(garage, usual.signs, result.sign_changes)
  claim changes_show_best_ways(garage, usual.signs, result.sign_changes)

  claim every place, _ in result.lost {
    any space in usual.spaces { space.place == place }
  }

  claim every space in usual.spaces {
    result.lost.get(space.place) == loss_for(garage, space, may_reach(garage, result, space))
  }

  // `keep_signs` relies on this too.
  claim parked_cars_join_way_out(garage, usual.spaces, result.lost)

  ways_out = routes.to_exits(garage)
  entering = entering_cars(garage)
  reached = routes.from(garage, entering)
  lost = lost_spaces(garage, usual.spaces, reached, ways_out)
  prove every space in usual.spaces {
    lost.get(space.place) == loss_for(garage, space, is_served(garage, entering, space))
  } by {
    searches_give_loss(garage, entering, reached, ways_out, space)
  }

  // A car that pulls out onto a junction may have a turn open to it that no other car has.
  leaving = usual.spaces
    .filter(space => lost.get(space.place) is none | some(:can_still_leave))
    .filter_map(space => space.departure(garage))
  prove every car: Car {
    leaving.has(car)
      == any space in usual.spaces { may_leave(lost, space) and space.departure(garage) == car }
  }

  starts = entering + leaving
  found = traps.find(garage, starts, ways_out)
  planned = signs.plan(garage, ways_out)
  order = WorkOrder {
    entrances_to_shut: bad_entrances(found).filter(place => not garage.closed.has(place)),
    no_entries: wrong_turns(found),
    sign_changes: changes(usual.signs, planned),
    lost,
  }

  proof traps_fit_order(garage, starts, found, order)
  proof drivers_fit_order(garage, ways_out, usual.spaces, entering_cars(garage), starts, order)
  proof changes_fit_plan(garage, usual.signs, planned, order.sign_changes)
  proof signs.plan_leads_from_spaces(garage, planned, usual.spaces)
  order
}

// Takes the signs that can be left alone out of an order that `of` made.
pub fn keep_signs(garage: Garage, usual: Survey, take order: WorkOrder) -> WorkOrder {
  proved require are_real_changes(garage, usual.signs, order.sign_changes)
  proved require changes_show_best_ways(garage, usual.signs, order.sign_changes)
  proved require parked_cars_join_way_out(garage, usual.spaces, order.lost)

  // It only takes away signs to change, and only those whose usual one points to a way out.
  claim identical(result, WorkOrder { ..old order, sign_changes: result.sign_changes })
  claim every car, change in result.sign_changes { (old order).sign_changes.get(car) == change }
  claim every car, change in (old order).sign_changes {
    result.sign_changes.has(car) or points_to_way_out(garage, car, change.usually)
  }

  // It takes away all of those, except any that drivers would be brought back to.
  claim every posted: Signs {
    every car, change in result.sign_changes {
      if are_changed(usual.signs, result.sign_changes, posted)
          and points_to_way_out(garage, car, change.usually) {
        leads_back(garage, posted, car, change.usually)
      }
    }
  }

  // With the signs changed as listed, they lead out from every space that's usable or can be left,
  // and from every way into a junction that has a way out.
  claim gets_parked_cars_out(garage, usual, result)
  claim every posted: Signs {
    every car: Car {
      if are_changed(usual.signs, result.sign_changes, posted) and can_come_in(garage, car) {
        posted.get(car) is some(sign)
          and (sign is :no_way_out) == not can_exit(garage, car)
          and (sign is :no_way_out or leads_out(garage, posted, car))
      }
    }
  }

  best = with_changes(usual.signs, order.sign_changes)
  planned = kept_signs.plan(garage, usual.signs, best)
  order.sign_changes.retain((car, change) => planned.get(car) != change.usually)
  prove every posted: Signs {
    if are_changed(usual.signs, order.sign_changes, posted) {
      every car: Car {
        posted.get(car) == if planned.has(car) { planned.get(car) } else { best.get(car) }
      }
    }
  }

  prove every posted: Signs {
    if are_changed(usual.signs, order.sign_changes, posted) {
      leads_as_far(garage, planned, posted)
    }
  } by {
    kept_signs.other_signs_dont_matter(garage, planned, posted)
  }

  order
}

fn with_changes(usual: Signs, sign_changes: Map<Car, SignChange>) -> Signs {
  claim are_changed(usual, sign_changes, result)

  var posted = copy usual
  for car, change in sign_changes { posted[car] = change.sign }
  posted
}

fn bad_entrances(found: [Trap]) -> List<Place> {
  claim every place: Place { result.has(place) == found.has(:bad_entrance(place)) }

  found.filter_map(trap => if trap is :bad_entrance(place) { place } else { none })
}

// The traps at one place are in the order of the drivers who meet them, so these need sorting.
fn wrong_turns(found: [Trap]) -> List<NoEntry> {
  claim every sign: NoEntry {
    result.has(sign) == found.has(:wrong_turn(sign.place, sign.toward))
  }

  found
    .filter_map(trap => if trap is :wrong_turn(place, toward) {
      NoEntry { place, toward }
    } else {
      none
    })
    .sorted_by(turn => (turn.place.line, turn.place.column, Int(turn.toward)))
}

// A closure adds no way into a junction, so each of `signs` has a usual one.
fn changes(usual: Signs, signs: Signs) -> Map<Car, SignChange> {
  claim lists_changes(usual, signs, result)

  var changed = Map<Car, SignChange>()
  for car, sign in signs {
    invariant every other, change in changed {
      signs.get(other) == change.sign
        and usual.get(other) == change.usually
        and change.sign != change.usually
    }

    invariant every other, planned in signs {
      _rest.has(other) or changed.has(other) or usual.get(other) == planned
    }

    usually = usual[car]
    if sign != usually { changed[car] = SignChange { sign, usually } }
  }

  changed
}

fn lost_spaces(
  garage: Garage,
  spaces: [Space],
  reached: Visits,
  ways_out: Visits,
) -> Map<Place, Loss> {
  proved require spaces.all_distinct(space => space.place)

  claim every place, _ in result {
    any space in spaces { space.place == place }
  }

  claim every space in spaces {
    result.get(space.place) == loss_of(garage, space, reached, ways_out)
  }

  var lost = Map<Place, Loss>()
  for space in spaces {
    if loss_of(garage, space, reached, ways_out) is some(loss) { lost[space.place] = loss }
  }

  lost
}

fn loss_of(garage: Garage, space: Space, reached: Visits, ways_out: Visits) -> Loss? {
  if garage.closed.has(space.place) { return :closed }
  departure = space.departure(garage) else return :cant_leave
  if not ways_out.has(departure) { return :cant_leave }
  is_reached = garage.cars_at(departure.place).any(car => reached.has(car) and ways_out.has(car))
  if is_reached { none } else { :can_still_leave }
}
