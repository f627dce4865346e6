// The steps from each sign to a whole way out.
part of signs

proof fn signs_lead_out(garage: Garage, ways_out: Visits, signs: Signs, car: Car, moves: Int) {
  require measures_exits(garage, ways_out)
  require moves <= Int.max_value()
  require every other: Car { signs.has(other) == is_approach(garage, other) }
  require every other, sign in signs { is_right(garage, ways_out, other, sign) }
  decreases max(moves + 1, 0)

  claim if (garage.plan.at(car.place) is :arrow(_) | :exit or signs.has(car))
      and can_exit_within(garage, car, moves) {
    leads_out_within(garage, signs, car, moves)
  }

  if moves >= 0 and obey(garage, signs, car) is some(next) {
    prove can_move(garage, car, next)
    prove is_within(ways_out, car, moves) == can_exit_within(garage, car, moves)
    prove is_within(ways_out, next, moves - 1) == can_exit_within(garage, next, moves - 1)
    signs_lead_out(garage, ways_out, signs, next, moves - 1)
  }
}

// Signs at other places make no difference to a driver who follows those that were planned.
pub proof fn same_signs_lead_out(
  garage: Garage,
  planned: Signs,
  posted: Signs,
  car: Car,
  moves: Int,
) {
  require every other, sign in planned { posted.get(other) == sign }
  decreases max(moves + 1, 0)

  claim if leads_out_within(garage, planned, car, moves) {
    leads_out_within(garage, posted, car, moves)
  }

  if moves >= 0 and obey(garage, planned, car) is some(next) {
    same_signs_lead_out(garage, planned, posted, next, moves - 1)
  }
}

// A car pulls out onto an arrow, or onto a junction that has a sign for it.
pub proof fn plan_leads_from_spaces(garage: Garage, planned: Signs, spaces: [Space]) {
  require every space in spaces {
    if space.opening is :toward(side) { opens_to(garage.plan, space.place, side) }
  }

  require every car: Car { planned.has(car) == can_come_in(garage, car) }
  require every car: Car {
    if garage.plan.at(car.place) is :arrow(_) or planned.has(car) {
      shows_best_way(garage, planned, car)
    }
  }

  claim every space in spaces {
    if space.departure(garage) is some(car) and can_exit(garage, car) {
      leads_out(garage, planned, car)
    }
  }
}
