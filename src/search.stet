// A breadth-first search, which knows nothing about garages.
import ./grid { Car }

// The cars that each car is linked to.
pub type Links = Map<Car, List<Car>>

pub spec fn is_linked(links: Links, from: Car, to: Car) -> Bool {
  links.get(from) is some(targets) and targets.has(to)
}

// `via` is the car that this one was found from, and is none for a start.
pub data Visit { steps: Size, via: Car? }

pub type Visits = Map<Car, Visit>

// Nothing is visited without a reason.
pub spec fn is_earned(links: Links, starts: [Car], visits: Visits, car: Car, visit: Visit) -> Bool {
  match visit.via {
    none => visit.steps == 0 and starts.has(car)
    some(from) => is_linked(links, from, car)
      and visits.get(from) is some(earlier)
      and earlier.steps + 1 == visit.steps
  }
}

pub spec fn is_within(visits: Visits, car: Car, steps: Int) -> Bool {
  visits.get(car) is some(visit) and visit.steps <= steps
}

// The visits are all that the starts lead to and nothing else, each in the fewest steps.
pub spec fn is_complete(links: Links, starts: [Car], visits: Visits) -> Bool {
  (every start in starts { is_within(visits, start, 0) })
    and (every car, visit in visits { is_earned(links, starts, visits, car, visit) })
    and (every from, visit in visits {
      every to: Car {
        if is_linked(links, from, to) { is_within(visits, to, visit.steps + 1) }
      }
    })
}

pub fn spread(links: Links, starts: [Car]) -> Visits {
  claim is_complete(links, starts, result)

  var visits = Visits()
  for index, start in starts {
    invariant every earlier in starts[..index] { visits.has(earlier) }
    invariant every car, visit in visits {
      visit.steps == 0 and visit.via is none and starts.has(car)
    }

    visits[start] = Visit { steps: 0, via: none }
  }

  // A Map keeps its order, so the visits from `done` on are the queue.
  var done = 0
  while done < visits.size {
    invariant 0 <= done <= visits.size
    invariant every start in starts { is_within(visits, start, 0) }
    invariant every car, visit in visits { is_earned(links, starts, visits, car, visit) }
    invariant every i in 0..visits.size {
      every j in i..visits.size { visits.value_at(i).steps <= visits.value_at(j).steps }
    }

    invariant every i in done..visits.size {
      visits.value_at(i).steps <= visits.value_at(done).steps + 1
    }

    invariant every i in 0..done {
      every to: Car {
        if is_linked(links, visits.key_at(i), to) {
          is_within(visits, to, visits.value_at(i).steps + 1)
        }
      }
    }

    from = visits.key_at(done)
    visit = Visit { steps: visits.value_at(done).steps + 1, via: from }
    if links.get(from) is some(targets) { visit_new(edit visits, targets, visit) }
    done += 1
  }

  visits
}

fn visit_new(edit visits: Visits, cars: [Car], visit: Visit) {
  claim visits.size >= (old visits).size
  claim every i in 0..(old visits).size {
    visits.key_at(i) == (old visits).key_at(i) and visits.value_at(i) == (old visits).value_at(i)
  }

  claim every i in (old visits).size..visits.size { visits.value_at(i) == visit }
  claim every car: Car {
    visits.get(car)
      == if cars.has(car) and not (old visits).has(car) { visit } else { (old visits).get(car) }
  }

  for car in cars {
    if not visits.has(car) { visits[car] = visit }
  }
}

pub fn reversed(links: Links) -> Links {
  claim every from: Car {
    every to: Car { is_linked(result, to, from) == is_linked(links, from, to) }
  }

  var backward = Links()
  for source, targets in links {
    invariant every from: Car {
      every to: Car {
        is_linked(backward, to, from) == (not _rest.has(from) and is_linked(links, from, to))
      }
    }

    link_each(edit backward, targets, source)
  }

  backward
}

fn link_each(edit links: Links, sources: [Car], target: Car) {
  claim every from: Car {
    every to: Car {
      is_linked(links, from, to)
        == (is_linked(old links, from, to) or (sources.has(from) and to == target))
    }
  }

  for index, source in sources {
    invariant every from: Car {
      every to: Car {
        is_linked(links, from, to)
          == (is_linked(old links, from, to) or (sources[..index].has(from) and to == target))
      }
    }

    links.get_or_insert(source, []).push(target)
  }
}
