// Things that seem to have been left out of the drawing.
import ./drawing { Drawing }
import ./grid { Car, Direction, Place, opposite }
import ./ramps { is_unmatched }
import ./roads { Garage }
import ./routes { can_move }

// A square is loose if nothing leads into it. That's most often because a fork was drawn without
// its +, and so would get no sign.
pub type Gap = no_entrance | no_exit | loose_lane(Place) | loose_junction(Place) | loose_exit(Place)

pub spec fn has_way_in(garage: Garage, place: Place) -> Bool {
  opaque
  any from: Car {
    any car: Car { can_move(garage, from, car) and car.place == place }
  }
}

// The place touches a barrier, or an end of a ramp that doesn't match.
spec fn is_excused(plan: Drawing, place: Place) -> Bool {
  any side: Direction {
    plan.beside(place, side) is :barrier
      or (plan.beside(place, side) is :ramp(name) and is_unmatched(plan, name))
  }
}

pub fn find(garage: Garage) -> List<Gap> {
  claim result.has(:no_entrance) == every place: Place { garage.plan.at(place) is not :entrance }
  claim result.has(:no_exit) == every place: Place { garage.plan.at(place) is not :exit }

  // A junction or an exit that nothing leads into is listed, unless it's excused.
  claim every place: Place {
    if garage.plan.at(place) is :junction | :exit and not has_way_in(garage, place) {
      is_loose = not is_excused(garage.plan, place)
      result.has(:loose_junction(place)) == (is_loose and garage.plan.at(place) is :junction)
        and result.has(:loose_exit(place)) == (is_loose and garage.plan.at(place) is :exit)
        and not result.has(:loose_lane(place))
    }
  }

  var gaps = List<Gap>()
  if garage.plan.places_of(:entrance).is_empty() { gaps.push(:no_entrance) }
  if garage.plan.places_of(:exit).is_empty() { gaps.push(:no_exit) }
  gaps + loose_squares(garage).map(place => gap_at(garage.plan, place))
}

fn gap_at(plan: Drawing, place: Place) -> Gap {
  match plan.at(place) {
    :junction => :loose_junction(place)
    :exit => :loose_exit(place)
    else => :loose_lane(place)
  }
}

// Returns the first square of each stretch of road that nothing leads into, in reading order. The
// stretch may be just an exit. A loop has no beginning, so it's given by its first square on the
// page.
fn loose_squares(garage: Garage) -> List<Place> {
  claim every place: Place {
    if garage.plan.at(place) is :junction | :exit and not has_way_in(garage, place) {
      result.has(place) == not is_excused(garage.plan, place)
    }
  }

  road = garage.plan.squares.keys()
    .filter(place => garage.plan.at(place) is :arrow(_) | :junction | :entrance | :exit)

  // Nothing is loose if an entrance or an excused square leads to it.
  var explained = Set<Place>()
  _ = explore(garage, road.filter(place => needs_no_way_in(garage, place)), edit explained)

  // Of the rest, a square may be loose if none that's earlier on the page leads to it.
  var seen = copy explained
  candidates = explore(garage, road, edit seen)

  // One that's found early may lie along a stretch that's found later, so go over them backwards.
  explore(garage, candidates.reversed(), edit explained).reversed()
}

// A barrier may be standing on the way in. What a bad ramp cuts off is reported with the ramp.
// A ramp that matches leads only to its own arrow, and never to a junction or an exit beside it.
fn needs_no_way_in(garage: Garage, place: Place) -> Bool {
  plan = garage.plan
  match plan.at(place) {
    :arrow(pointing) => plan.beside(place, opposite(pointing)) is :ramp(_)
      or Direction.all.any(side => side != pointing and plan.beside(place, side) is :barrier)
    :junction | :exit => Direction.all.any(side => match plan.beside(place, side) {
      :barrier => true
      :ramp(name) => garage.unmatched_ramps.any(ramp => ramp.name == name)
      else => false
    })
    :entrance => true
    :barrier | :ramp(_) | :space(_) | :wall => false
  }
}

// Adds all that each start leads to, in turn, and returns the starts that hadn't been seen by then.
fn explore(garage: Garage, starts: [Place], edit seen: Set<Place>) -> List<Place> {
  claim every place: Place {
    if not has_way_in(garage, place) {
      seen.has(place) == ((old seen).has(place) or starts.has(place))
        and result.has(place) == (starts.has(place) and not (old seen).has(place))
    }
  }

  var new_starts = List<Place>()
  for index, start in starts {
    invariant every place: Place {
      if not has_way_in(garage, place) {
        seen.has(place) == ((old seen).has(place) or starts[..index].has(place))
          and new_starts.has(place) == (starts[..index].has(place) and not (old seen).has(place))
      }
    }

    if not seen.add(start) { continue }
    new_starts.push(start)
    follow(garage, start, edit seen)
  }

  new_starts
}

fn follow(garage: Garage, start: Place, edit seen: Set<Place>) {
  claim every place: Place {
    has_way_in(garage, place) or seen.has(place) == (old seen).has(place)
  }

  var waiting = garage.cars_at(start)
  while waiting.pop() is some(car) {
    for next in garage.next_cars(car) {
      if seen.add(next.place) { waiting.append(garage.cars_at(next.place)) }
    }
  }
}
