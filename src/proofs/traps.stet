// Lemmas that go by induction on the number of moves.
part of traps

spec fn has_no_traps(garage: Garage, starts: [Car]) -> Bool {
  opaque
  every car: Car {
    every trap: Trap {
      not (garage.can_hold(car)
        and can_arrive(garage, starts, car)
        and is_trap_for(garage, car, trap))
    }
  }
}

pub proof fn nobody_is_stuck(garage: Garage, starts: [Car]) {
  require every start in starts { garage.plan.at(start.place) is :entrance }
  require has_no_traps(garage, starts)

  claim every car: Car {
    if can_arrive(garage, starts, car) { can_exit(garage, car) }
  }

  prove every car: Car {
    every moves: Int {
      if can_arrive_within(garage, starts, car, moves) { can_exit(garage, car) }
    }
  } by {
    nobody_is_stuck_after(garage, starts, car, moves)
  }
}

proof fn nobody_is_stuck_after(garage: Garage, starts: [Car], car: Car, moves: Int) {
  require every start in starts { garage.plan.at(start.place) is :entrance }
  require has_no_traps(garage, starts)
  require moves <= Int.max_value()
  decreases max(moves + 1, 0)

  claim if can_arrive_within(garage, starts, car, moves) { can_exit(garage, car) }

  if moves >= 0 {
    if starts.has(car) {
      meets_no_trap(garage, starts, car, 0, :bad_entrance(car.place))
    }

    prove every from: Car {
      every toward: Direction {
        if garage.drive(from, toward) == car
            and can_arrive_within(garage, starts, from, moves - 1) {
          can_exit(garage, car)
        }
      }
    } by {
      nobody_is_stuck_after(garage, starts, from, moves - 1)
      meets_no_trap(garage, starts, from, moves - 1, :wrong_turn(from.place, toward))
    }
  }
}

proof fn meets_no_trap(garage: Garage, starts: [Car], car: Car, moves: Int, trap: Trap) {
  require has_no_traps(garage, starts)
  require moves <= Int.max_value()

  claim if garage.can_hold(car) and can_arrive_within(garage, starts, car, moves) {
    not is_trap_for(garage, car, trap)
  }
}
