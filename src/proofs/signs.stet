// Lemmas that go by induction on the number of moves.
part of signs

proof fn signs_lead_out(garage: Garage, ways_out: Visits, signs: Signs, car: Car, moves: Int) {
  require measures_exits(garage, ways_out)
  require moves <= Int.max_value()
  require every other: Car { signs.has(other) == is_approach(garage, other) }
  require every other, sign in signs { is_right(garage, ways_out, other, sign) }
  decreases max(moves + 1, 0)

  claim if (garage.plan.at(car.place) is :arrow(_) | :exit or signs.has(car))
      and can_exit_within(garage, car, moves) {
    leads_out_within(garage, signs, car, moves)
  }

  if moves >= 0 and obey(garage, signs, car) is some(next) {
    prove can_move(garage, car, next)
    prove is_within(ways_out, car, moves) == can_exit_within(garage, car, moves)
    prove is_within(ways_out, next, moves - 1) == can_exit_within(garage, next, moves - 1)
    signs_lead_out(garage, ways_out, signs, next, moves - 1)
  }
}

// Signs at other places make no difference to a driver who follows those that were planned.
pub proof fn same_signs_lead_out(
  garage: Garage,
  planned: Signs,
  posted: Signs,
  car: Car,
  moves: Int,
) {
  require every other, sign in planned { posted.get(other) == sign }
  decreases max(moves + 1, 0)

  claim if leads_out_within(garage, planned, car, moves) {
    leads_out_within(garage, posted, car, moves)
  }

  if moves >= 0 and obey(garage, planned, car) is some(next) {
    same_signs_lead_out(garage, planned, posted, next, moves - 1)
  }
}
