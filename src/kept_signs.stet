// Which of the usual exit signs can be left alone during a closure.
part proofs/kept_signs

import ./grid { Car, Direction, turned }
import ./roads { Garage }
import ./routes { can_exit, can_exit_within, can_move, measures_exits }
import ./search { Visits, is_within }
import ./signs {
  Moves, Sign, Signs, can_come_in, is_approach, leads_out, leads_out_within, obey,
  same_signs_lead_out, shows_best_way,
}

pub spec fn leads_to_within(garage: Garage, signs: Signs, from: Car, to: Car, moves: Int) -> Bool {
  if moves < 0 { return false }
  from == to
    or (obey(garage, signs, from) is some(next)
      and leads_to_within(garage, signs, next, to, moves - 1))
}

pub spec fn leads_to(garage: Garage, signs: Signs, from: Car, to: Car) -> Bool {
  opaque
  any moves: Moves { leads_to_within(garage, signs, from, to, moves.count) }
}

pub spec fn points_to_way_out(garage: Garage, car: Car, sign: Sign) -> Bool {
  sign is :go(turn)
    and garage.drive(car, turned(car.heading, turn)) is some(next)
    and can_exit(garage, next)
}

// A driver who did as `sign` says, and then followed `signs`, would come back to it.
pub spec fn leads_back(garage: Garage, signs: Signs, car: Car, sign: Sign) -> Bool {
  sign is :go(turn)
    and garage.drive(car, turned(car.heading, turn)) is some(next)
    and leads_to(garage, signs, next, car)
}

// For some cars, a later one that following the signs turns them into.
type Shortcuts = Map<Car, Car>

// Each sign points to a way out, and is only changed if the usual one doesn't, or leads back.
pub spec fn are_chosen(garage: Garage, usual: Signs, best: Signs, chosen: Signs) -> Bool {
  every car, sign in chosen {
    points_to_way_out(garage, car, sign)
      and usual.get(car) is some(usually)
      and (sign == usually
        or (best.get(car) == sign
          and (not points_to_way_out(garage, car, usually)
            or leads_back(garage, chosen, car, usually))))
  }
}

// Returns the sign for each way into a junction that has a way out. It's the usual one if that
// points to a way out and the signs don't bring the driver back to it, and otherwise the best one.
//
// Signs are settled from the farthest from an exit to the nearest. So the best sign never closes a
// circle, since it points to nearer ones, which aren't settled yet.
pub fn plan(garage: Garage, usual: Signs, best: Signs) -> Signs {
  proved require every car: Car {
    if can_come_in(garage, car) { best.has(car) and shows_best_way(garage, best, car) }
  }

  // Nobody who has a way out goes round in circles, or is sent where there's none.
  claim every car: Car {
    if (garage.plan.at(car.place) is :arrow(_) or result.has(car)) and can_exit(garage, car) {
      leads_out(garage, result, car)
    }
  }

  claim every car: Car {
    result.has(car) == (can_come_in(garage, car) and can_exit(garage, car))
  }

  claim are_chosen(garage, usual, best, result)
  claim every car, usually in usual {
    if can_come_in(garage, car) and points_to_way_out(garage, car, usually) { result.has(car) }
  }

  ways_out = routes.to_exits(garage)
  cars = farthest_first(garage, best, ways_out)
  var settled = Signs(), shortcuts = Shortcuts()
  proof arrows_stop(garage, settled)
  for index, car in cars {
    invariant every other: Car { settled.has(other) == cars[..index].has(other) }
    invariant are_chosen(garage, usual, best, settled)
    invariant has_no_circle(garage, settled)

    spec earlier = settled
    prove not settled.has(car)

    // No settled sign is nearer an exit than this one, so the best way passes none of them.
    prove every other, _ in settled { ways_out[other].steps >= ways_out[car].steps }
    proof best_sign_escapes(garage, ways_out, best, settled, car)

    is_kept = pointed_to(garage, car, usual[car]) is some(next)
      and ways_out.has(next)
      and follow(garage, settled, edit shortcuts, next) != car
    settled[car] = if is_kept { usual[car] } else { best[car] }
    proof more_signs_lead_on(garage, earlier, settled)
    proof escape_makes_no_circle(garage, earlier, settled, car)
  }

  prove every car: Car {
    every toward: Direction {
      every next: Car {
        if garage.drive(car, toward) == next and can_exit(garage, next) { can_exit(garage, car) }
      }
    }
  } by {
    routes.way_out_leads_back(garage, ways_out, car, next)
  }

  proof stops_are_exits(garage, settled)
  settled
}

fn farthest_first(garage: Garage, best: Signs, ways_out: Visits) -> List<Car> {
  claim every car: Car {
    result.has(car) == (best.has(car) and can_come_in(garage, car) and ways_out.has(car))
  }

  claim every i in 0..result.size {
    every j in 0..i {
      result[j] != result[i] and ways_out[result[j]].steps >= ways_out[result[i]].steps
    }
  }

  best.keys()
    .filter(car => is_approach(garage, car) and ways_out.has(car))
    .sorted_by(car => -ways_out[car].steps)
}

fn pointed_to(garage: Garage, car: Car, sign: Sign) -> Car? {
  :go(turn) = sign else return none
  garage.drive(car, turned(car.heading, turn))
}

// Follows the arrows and the settled signs, as far as an exit or a sign that isn't settled. Without
// the shortcuts, a long way round would be driven again for every sign that points into it.
fn follow(garage: Garage, settled: Signs, edit shortcuts: Shortcuts, start: Car) -> Car {
  proved require are_sound(garage, settled, shortcuts)

  claim stops_at(garage, settled, start, result)
  claim are_sound(garage, settled, shortcuts)

  proof routes_join(garage, settled)
  var car = start, passed = List<Car>()
  while (shortcuts.get(car) else next_car(garage, settled, car)) is some(next) {
    invariant every earlier in passed { leads_to(garage, settled, earlier, car) }

    passed.push(car)
    car = next
  }

  for earlier in passed { shortcuts[earlier] = car }

  car
}

fn next_car(garage: Garage, settled: Signs, car: Car) -> Car? {
  claim result == obey(garage, settled, car)

  match garage.plan.at(car.place) {
    :arrow(pointing) => garage.drive(car, pointing)
    :junction => pointed_to(garage, car, try settled.get(car))
    else => none
  }
}
