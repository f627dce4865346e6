// Which of the usual exit signs can be left alone during a closure.
import ./grid { Car, turned }
import ./roads { Garage }
import ./routes
import ./signs { Sign, Signs, is_approach }

// For some cars, a later one that following the signs turns them into.
type Shortcuts = Map<Car, Car>

// Returns the sign for each way into a junction that has a way out. It's the usual one if that
// points to a way out and the signs don't bring the driver back to it, and otherwise the best one.
//
// Signs are settled from the farthest from an exit to the nearest. So the best sign never closes a
// circle, since it points to nearer ones, which aren't settled yet.
pub fn plan(garage: Garage, usual: Signs, best: Signs) -> Signs {
  ways_out = routes.to_exits(garage)
  cars = best.keys()
    .filter(car => is_approach(garage, car) and ways_out.has(car))
    .sorted_by(car => -ways_out[car].steps)
  var settled = Signs(), shortcuts = Shortcuts()
  for car in cars {
    is_kept = pointed_to(garage, car, usual[car]) is some(next)
      and ways_out.has(next)
      and follow(garage, settled, edit shortcuts, next) != car
    settled[car] = if is_kept { usual[car] } else { best[car] }
  }

  settled
}

pub fn pointed_to(garage: Garage, car: Car, sign: Sign) -> Car? {
  :go(turn) = sign else return none
  garage.drive(car, turned(car.heading, turn))
}

// Follows the arrows and the settled signs, as far as an exit or a sign that isn't settled. Without
// the shortcuts, a long way round would be driven again for every sign that points into it.
fn follow(garage: Garage, settled: Signs, edit shortcuts: Shortcuts, start: Car) -> Car {
  var car = start, passed = List<Car>()
  while (shortcuts.get(car) else next_car(garage, settled, car)) is some(next) {
    passed.push(car)
    car = next
  }

  for earlier in passed { shortcuts[earlier] = car }
  car
}

fn next_car(garage: Garage, settled: Signs, car: Car) -> Car? {
  match garage.plan.at(car.place) {
    :arrow(pointing) => garage.drive(car, pointing)
    :junction => pointed_to(garage, car, try settled.get(car))
    else => none
  }
}
