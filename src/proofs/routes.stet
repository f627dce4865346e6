// Lemmas that go by induction on the number of moves.
part of routes

proof fn search_finds_exits(
  garage: Garage,
  links: Links,
  exits: [Car],
  visits: Visits,
  car: Car,
  moves: Int,
) {
  require every from: Car {
    every to: Car { is_linked(links, to, from) == can_move(garage, from, to) }
  }

  require every other: Car { exits.has(other) == (garage.plan.at(other.place) is :exit) }
  require search.is_complete(links, exits, visits)
  decreases max(moves + 1, 0)

  claim is_within(visits, car, moves) == can_exit_within(garage, car, moves)

  if moves >= 0 {
    prove every next: Car {
      is_within(visits, next, moves - 1) == can_exit_within(garage, next, moves - 1)
    } by {
      search_finds_exits(garage, links, exits, visits, next, moves - 1)
    }
  }
}

proof fn search_finds_arrivals(
  garage: Garage,
  links: Links,
  starts: [Car],
  visits: Visits,
  car: Car,
  moves: Int,
) {
  require every from: Car {
    every to: Car { is_linked(links, from, to) == can_move(garage, from, to) }
  }

  require search.is_complete(links, starts, visits)
  decreases max(moves + 1, 0)

  claim is_within(visits, car, moves) == can_arrive_within(garage, starts, car, moves)

  if moves >= 0 {
    prove every from: Car {
      is_within(visits, from, moves - 1) == can_arrive_within(garage, starts, from, moves - 1)
    } by {
      search_finds_arrivals(garage, links, starts, visits, from, moves - 1)
    }
  }
}

pub proof fn more_starts_reach_more(garage: Garage, some_starts: [Car], starts: [Car]) {
  require every start in some_starts { starts.has(start) }

  claim every car: Car {
    if can_arrive(garage, some_starts, car) { can_arrive(garage, starts, car) }
  }

  // Each arrival comes from some one start, and that start is in both lists.
  arrivals_have_a_start(garage, some_starts)

  // It follows that the car arrives from `starts` too.
  arrivals_have_a_start(garage, starts)
}

pub proof fn arrivals_have_a_start(garage: Garage, starts: [Car]) {
  claim every car: Car {
    can_arrive(garage, starts, car) == any start in starts { can_get_to(garage, start, car) }
  }

  prove every car: Car {
    every moves: Int {
      can_arrive_within(garage, starts, car, moves)
        == any start in starts { can_arrive_within(garage, [start], car, moves) }
    }
  } by {
    arrival_has_a_start(garage, starts, car, moves)
  }
}

proof fn arrival_has_a_start(garage: Garage, starts: [Car], car: Car, moves: Int) {
  decreases max(moves + 1, 0)

  claim can_arrive_within(garage, starts, car, moves)
    == any start in starts { can_arrive_within(garage, [start], car, moves) }

  if moves >= 0 {
    prove every from: Car {
      can_arrive_within(garage, starts, from, moves - 1)
        == any start in starts { can_arrive_within(garage, [start], from, moves - 1) }
    } by {
      arrival_has_a_start(garage, starts, from, moves - 1)
    }
  }
}

pub proof fn way_out_leads_back(garage: Garage, ways_out: Visits, from: Car, to: Car) {
  require measures_exits(garage, ways_out)

  claim if can_move(garage, from, to) and can_exit(garage, to) { can_exit(garage, from) }

  if can_move(garage, from, to) and ways_out.get(to) is some(visit) {
    prove can_exit_within(garage, from, visit.steps + 1)
  }
}
