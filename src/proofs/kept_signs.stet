// The signs that are settled so far never make a circle. So following them stops somewhere, and
// once they're all settled, that can only be at an exit.
part of kept_signs

spec fn are_sound(garage: Garage, signs: Signs, shortcuts: Shortcuts) -> Bool {
  every from, to in shortcuts { leads_to(garage, signs, from, to) }
}

spec fn stops_at(garage: Garage, signs: Signs, car: Car, stop: Car) -> Bool {
  leads_to(garage, signs, car, stop) and obey(garage, signs, stop) is none
}

spec fn has_no_circle(garage: Garage, signs: Signs) -> Bool {
  opaque
  every car: Car {
    if can_exit(garage, car) {
      any stop: Car { stops_at(garage, signs, car, stop) }
    }
  }
}

// A driver who does as `sign` says, and then follows `signs`, stops somewhere else.
spec fn escapes(garage: Garage, signs: Signs, car: Car, sign: Sign) -> Bool {
  sign is :go(turn)
    and garage.drive(car, turned(car.heading, turn)) is some(next)
    and any stop: Car { stops_at(garage, signs, next, stop) and stop != car }
}

proof fn routes_join_within(
  garage: Garage,
  signs: Signs,
  from: Car,
  via: Car,
  to: Car,
  first: Int,
  second: Int,
) {
  require leads_to_within(garage, signs, via, to, second)
  decreases max(first + 1, 0)

  claim if leads_to_within(garage, signs, from, via, first) { leads_to(garage, signs, from, to) }

  if first >= 0 and obey(garage, signs, from) is some(next) {
    routes_join_within(garage, signs, next, via, to, first - 1, second)
  }
}

proof fn routes_join(garage: Garage, signs: Signs) {
  claim every car: Car { leads_to(garage, signs, car, car) }

  claim every car: Car {
    every next: Car {
      if obey(garage, signs, car) == next { leads_to(garage, signs, car, next) }
    }
  }

  claim every from: Car {
    every via: Car {
      every to: Car {
        if leads_to(garage, signs, from, via) and leads_to(garage, signs, via, to) {
          leads_to(garage, signs, from, to)
        }
      }
    }
  } by {
    prove every first: Moves {
      every second: Moves {
        if leads_to_within(garage, signs, from, via, first.count)
            and leads_to_within(garage, signs, via, to, second.count) {
          leads_to(garage, signs, from, to)
        }
      }
    } by {
      routes_join_within(garage, signs, from, via, to, first.count, second.count)
    }
  }
}

proof fn more_signs_lead_on_within(
  garage: Garage,
  signs: Signs,
  more: Signs,
  from: Car,
  to: Car,
  moves: Int,
) {
  require every car, sign in signs { more.get(car) == sign }
  decreases max(moves + 1, 0)

  claim if leads_to_within(garage, signs, from, to, moves) {
    leads_to_within(garage, more, from, to, moves)
  }

  if moves >= 0 and obey(garage, signs, from) is some(next) {
    more_signs_lead_on_within(garage, signs, more, next, to, moves - 1)
  }
}

proof fn more_signs_lead_on(garage: Garage, signs: Signs, more: Signs) {
  require every car, sign in signs { more.get(car) == sign }

  claim every from: Car {
    every to: Car {
      if leads_to(garage, signs, from, to) { leads_to(garage, more, from, to) }
    }
  } by {
    prove every moves: Moves {
      if leads_to_within(garage, signs, from, to, moves.count) {
        leads_to_within(garage, more, from, to, moves.count)
      }
    } by {
      more_signs_lead_on_within(garage, signs, more, from, to, moves.count)
    }
  }
}

proof fn spare_move(garage: Garage, car: Car, moves: Int) {
  decreases max(moves + 1, 0)

  claim if can_exit_within(garage, car, moves - 1) { can_exit_within(garage, car, moves) }

  if moves >= 0 {
    prove every next: Car {
      if can_exit_within(garage, next, moves - 2) { can_exit_within(garage, next, moves - 1) }
    } by {
      spare_move(garage, next, moves - 1)
    }
  }
}

// A driver who is nearer an exit than any sign only follows arrows, which lead nearer still.
proof fn stops_nearer(garage: Garage, signs: Signs, car: Car, moves: Int) {
  require can_exit_within(garage, car, moves)
  require every other, _ in signs { not can_exit_within(garage, other, moves) }
  decreases max(moves + 1, 0)

  claim any stop: Car {
    stops_at(garage, signs, car, stop) and can_exit_within(garage, stop, moves)
  }

  routes_join(garage, signs)
  prove every other: Car {
    if can_exit_within(garage, other, moves - 1) { can_exit_within(garage, other, moves) }
  } by {
    spare_move(garage, other, moves)
  }

  if obey(garage, signs, car) is some(next) { stops_nearer(garage, signs, next, moves - 1) }
}

proof fn arrows_stop(garage: Garage, signs: Signs) {
  require signs.is_empty()

  claim has_no_circle(garage, signs)

  prove every car: Car {
    every moves: Int {
      if can_exit_within(garage, car, moves) {
        any stop: Car { stops_at(garage, signs, car, stop) }
      }
    }
  } by {
    stops_nearer(garage, signs, car, moves)
  }
}

proof fn best_sign_escapes(
  garage: Garage,
  ways_out: Visits,
  best: Signs,
  settled: Signs,
  car: Car,
) {
  require measures_exits(garage, ways_out) and ways_out.has(car)
  require garage.plan.at(car.place) is :junction and shows_best_way(garage, best, car)
  require every other, _ in settled { not is_within(ways_out, other, ways_out[car].steps - 1) }

  claim best.get(car) is some(sign)
    and points_to_way_out(garage, car, sign)
    and escapes(garage, settled, car, sign)

  steps = ways_out[car].steps
  prove leads_out_within(garage, best, car, steps)
  if obey(garage, best, car) is some(next) {
    signs_show_real_way(garage, best, next, steps - 1)
    stops_nearer(garage, settled, next, steps - 1)
  }
}

proof fn signs_show_real_way(garage: Garage, signs: Signs, car: Car, moves: Int) {
  decreases max(moves + 1, 0)

  claim if leads_out_within(garage, signs, car, moves) { can_exit_within(garage, car, moves) }

  if moves >= 0 and obey(garage, signs, car) is some(next) {
    signs_show_real_way(garage, signs, next, moves - 1)
  }
}

proof fn escape_makes_no_circle(garage: Garage, signs: Signs, more: Signs, car: Car) {
  require has_no_circle(garage, signs) and not signs.has(car)
  require every other: Car { other == car or more.get(other) == signs.get(other) }
  require garage.plan.at(car.place) is :junction
  require more.get(car) is some(sign) and escapes(garage, signs, car, sign)

  claim has_no_circle(garage, more)

  more_signs_lead_on(garage, signs, more)
  routes_join(garage, more)
  prove every other: Car {
    other == car or obey(garage, more, other) == obey(garage, signs, other)
  }

  prove any stop: Car { stops_at(garage, more, car, stop) }
  prove every from: Car {
    every stop: Car {
      if stops_at(garage, signs, from, stop) {
        any last: Car { stops_at(garage, more, from, last) }
      }
    }
  }
}

spec fn covers_ways_out(garage: Garage, signs: Signs) -> Bool {
  (every car: Car {
    signs.has(car) == (can_come_in(garage, car) and can_exit(garage, car))
  }) and every car, sign in signs { points_to_way_out(garage, car, sign) }
}

proof fn stop_is_exit(garage: Garage, signs: Signs, car: Car, stop: Car, moves: Int) {
  require covers_ways_out(garage, signs) and obey(garage, signs, stop) is none
  require (garage.plan.at(car.place) is :arrow(_) | :exit or signs.has(car))
    and can_exit(garage, car)
  decreases max(moves + 1, 0)

  claim if leads_to_within(garage, signs, car, stop, moves) {
    leads_out_within(garage, signs, car, moves)
  }

  if moves >= 0 and obey(garage, signs, car) is some(next) {
    prove can_move(garage, car, next)
    prove can_exit(garage, next)
    stop_is_exit(garage, signs, next, stop, moves - 1)
  }
}

proof fn stops_are_exits(garage: Garage, signs: Signs) {
  require covers_ways_out(garage, signs) and has_no_circle(garage, signs)

  claim every car: Car {
    if (garage.plan.at(car.place) is :arrow(_) or signs.has(car)) and can_exit(garage, car) {
      leads_out(garage, signs, car)
    }
  } by {
    prove every stop: Car {
      every moves: Moves {
        if leads_to_within(garage, signs, car, stop, moves.count)
            and obey(garage, signs, stop) is none {
          leads_out_within(garage, signs, car, moves.count)
        }
      }
    } by {
      stop_is_exit(garage, signs, car, stop, moves.count)
    }
  }
}

pub spec fn leads_as_far(garage: Garage, signs: Signs, more: Signs) -> Bool {
  (every car: Car {
    if leads_out(garage, signs, car) { leads_out(garage, more, car) }
  })
    and every from: Car {
      every to: Car {
        if leads_to(garage, signs, from, to) { leads_to(garage, more, from, to) }
      }
    }
}

pub proof fn other_signs_dont_matter(garage: Garage, signs: Signs, more: Signs) {
  require every car, sign in signs { more.get(car) == sign }

  claim leads_as_far(garage, signs, more)

  more_signs_lead_on(garage, signs, more)
  prove every car: Car {
    every moves: Moves {
      if leads_out_within(garage, signs, car, moves.count) {
        leads_out_within(garage, more, car, moves.count)
      }
    }
  } by {
    same_signs_lead_out(garage, signs, more, car, moves.count)
  }
}
