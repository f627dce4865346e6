// What staff have to do for a closure. Every place here is one in the usual drawing.
import ./grid { Car, Direction, Place }
import ./parking { Space }
import ./roads { Garage }
import ./routes { entering_cars }
import ./search { Visits }
import ./signs { Sign, Signs }
import ./survey { Survey }
import ./traps { Trap }

pub data NoEntry { place: Place, toward: Direction }

pub data SignChange { sign: Sign, usually: Sign }

pub table Loss    | message: Str {
  closed          | "closed"
  cant_leave      | "cars can't leave"
  can_still_leave | "cars can still leave"
}

// Each section is in reading order.
pub data WorkOrder {
  entrances_to_shut: List<Place>,
  no_entries: List<NoEntry>,
  sign_changes: Map<Car, SignChange>,
  lost: Map<Place, Loss>,
}

// `garage` has the closed squares, and `usual` is the survey of it with none.
//
// A driver who obeys the order makes every move that leaves them a way out, and no other. So they
// can get to just the cars that can be reached and can exit, and need no search of their own.
pub fn of(garage: Garage, usual: Survey) -> WorkOrder {
  ways_out = routes.to_exits(garage)
  entering = entering_cars(garage)
  lost = lost_spaces(garage, usual.spaces, routes.from(garage, entering), ways_out)

  // A car that pulls out onto a junction may have a turn open to it that no other car has.
  leaving = usual.spaces
    .filter(space => not lost.has(space.place))
    .filter_map(space => space.departure(garage))
  found = traps.find(garage, entering + leaving, ways_out)

  WorkOrder {
    entrances_to_shut: bad_entrances(found).filter(place => not garage.closed.has(place)),
    no_entries: wrong_turns(found),
    sign_changes: changes(usual.signs, signs.plan(garage, ways_out)),
    lost,
  }
}

fn bad_entrances(found: [Trap]) -> List<Place> {
  found.filter_map(trap => if trap is :bad_entrance(place) { place } else { none })
}

// The traps at one place are in the order of the drivers who meet them, so these need sorting.
fn wrong_turns(found: [Trap]) -> List<NoEntry> {
  found
    .filter_map(trap => if trap is :wrong_turn(place, toward) {
      NoEntry { place, toward }
    } else {
      none
    })
    .sorted_by(turn => (turn.place.line, turn.place.column, Int(turn.toward)))
}

// A closure adds no way into a junction, so each of `signs` has a usual one.
fn changes(usual: Signs, signs: Signs) -> Map<Car, SignChange> {
  var changed = Map<Car, SignChange>()
  for car, sign in signs {
    usually = usual[car]
    if sign != usually { changed[car] = SignChange { sign, usually } }
  }

  changed
}

fn lost_spaces(
  garage: Garage,
  spaces: [Space],
  reached: Visits,
  ways_out: Visits,
) -> Map<Place, Loss> {
  var lost = Map<Place, Loss>()
  for space in spaces {
    if loss_of(garage, space, reached, ways_out) is some(loss) { lost[space.place] = loss }
  }

  lost
}

fn loss_of(garage: Garage, space: Space, reached: Visits, ways_out: Visits) -> Loss? {
  if garage.closed.has(space.place) { return :closed }
  departure = space.departure(garage) else return :cant_leave
  if not ways_out.has(departure) { return :cant_leave }
  is_reached = garage.cars_at(departure.place).any(car => reached.has(car) and ways_out.has(car))
  if is_reached { none } else { :can_still_leave }
}
