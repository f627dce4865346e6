// The movements that the drawing permits.
import ./drawing { Drawing, on_same_level }
import ./grid { Car, Direction, Place, opposite }
import ./lanes { runs_through }
import ./ramps { Unmatched, is_described, is_listed, is_open, is_unmatched }

// A closure leaves `plan` as it was drawn, so it changes nothing that's worked out from that.
pub type Garage {
  pub readonly plan: Drawing,
  pub readonly closed: Set<Place>,
  pub readonly landings: Map<Place, Car>,
  pub readonly unmatched_ramps: List<Unmatched>,
  through_traffic: Set<Car>,
}
  claim every car: Car {
    @through_traffic.has(car) == runs_through(@plan, car.place, car.heading)
  }
  claim every name: Char {
    is_listed(@unmatched_ramps, name) == is_unmatched(@plan, name)
  }
  claim every ramp in @unmatched_ramps { is_described(@plan, ramp) }
  claim every start: Place {
    every landing: Car {
      (@landings.get(start) == landing) == is_open(@plan, start, landing)
    }
  }

pub fn Garage.new(take plan: Drawing) -> Garage {
  claim identical(result.plan, old plan) and result.closed.is_empty()

  paired = ramps.pair_up(plan)
  through_traffic = lanes.through_traffic(plan)
  Garage {
    plan,
    closed: Set(),
    landings: paired.landings,
    unmatched_ramps: paired.unmatched,
    through_traffic,
  }
}

// Returns the same garage with just these squares closed.
pub fn Garage.with_closed(self, take closed: Set<Place>) -> Garage {
  claim identical(result.plan, @plan) and identical(result.closed, old closed)

  Garage { ..self, closed }
}

// A car on an arrow always faces the way that it points. Anywhere else, it faces the way it came.
pub fn Garage.can_hold(self, car: Car) -> Bool {
  match @plan.at(car.place) {
    :arrow(pointing) => car.heading == pointing
    :junction | :entrance | :exit => true
    :barrier | :ramp(_) | :space(_) | :wall => false
  }
}

fn Garage.may_set_off(self, car: Car, toward: Direction) -> Bool {
  match @plan.at(car.place) {
    :arrow(pointing) => car.heading == pointing and toward == pointing
    :junction => toward != opposite(car.heading)
      and not @through_traffic.has(Car { place: car.place, heading: opposite(toward) })
    :entrance => true
    :exit | :barrier | :ramp(_) | :space(_) | :wall => false
  }
}

// The moves that README.md gives under "Drawing a garage", by the square that the car is on.
pub spec fn is_drawn_move(plan: Drawing, car: Car, toward: Direction, next: Car) -> Bool {
  opaque
  ahead = car.place.beside(toward) else return false
  there = plan.at(ahead)
  is_straight_on = next == Car { place: ahead, heading: toward }
  match plan.at(car.place) {
    :arrow(pointing) => car.heading == pointing and toward == pointing and match there {
      :arrow(onward) => onward != opposite(pointing)
        and next == Car { place: ahead, heading: onward }
      :junction | :exit => is_straight_on
      :ramp(_) => is_open(plan, ahead, next)
      :entrance | :barrier | :space(_) | :wall => false
    }
    :junction => toward != opposite(car.heading)
      and not runs_through(plan, car.place, opposite(toward))
      and (there == :arrow(toward) or there is :junction | :exit)
      and is_straight_on
    :entrance => (there == :arrow(toward) or there is :junction) and is_straight_on
    :exit | :barrier | :ramp(_) | :space(_) | :wall => false
  }
}

// The move starts on this square, ends on it, or passes through it as an end of its ramp.
pub spec fn uses_square(
  plan: Drawing,
  car: Car,
  toward: Direction,
  next: Car,
  place: Place,
) -> Bool {
  place == car.place
    or place == next.place
    or (plan.beside(car.place, toward) is :ramp(name) and plan.at(place) == :ramp(name))
}

pub spec fn is_permitted(garage: Garage, car: Car, toward: Direction, next: Car) -> Bool {
  opaque
  is_drawn_move(garage.plan, car, toward, next)
    and every place in garage.closed { not uses_square(garage.plan, car, toward, next, place) }
}

// Returns where a car is after one move, or none if the move isn't permitted. A move is one square,
// or the whole of a ramp. Pulling into a space isn't a move, so no route goes through one.
pub fn Garage.drive(self, car: Car, toward: Direction) -> Car? {
  // Every permitted move is made, and no other.
  claim every next: Car { (result == next) == is_permitted(self, car, toward, next) }

  // Nobody drives off an arrow the wrong way, or head first into one.
  claim if result is not none and @plan.at(car.place) is :arrow(pointing) { toward == pointing }
  claim if result is not none { @plan.beside(car.place, toward) != :arrow(opposite(toward)) }
  claim if result is some(next) and @plan.at(next.place) is :arrow(pointing) {
    next.heading == pointing
  }

  // Nor does anybody go back along a lane where it runs through junctions.
  claim if result is not none { not runs_through(@plan, car.place, opposite(toward)) }

  // Nobody turns round at a junction.
  claim if result is not none and @plan.at(car.place) is :junction {
    toward != opposite(car.heading)
  }

  // A junction or an entrance isn't joined to a lane that only runs past it.
  claim if result is not none
      and @plan.at(car.place) is :junction | :entrance
      and @plan.beside(car.place, toward) is :arrow(pointing) {
    pointing == toward
  }

  // Nobody ends up in a barrier, a wall or a space, or jumps over one.
  claim if result is some(next) { @plan.at(next.place) is :arrow(_) | :junction | :exit }
  claim if result is some(next) {
    car.place.beside(toward) is some(ahead)
      and (next.place == ahead or (@plan.at(ahead) is :ramp(_) and @landings.get(ahead) == next))
  }

  // Only a ramp leads to another level.
  claim if result is some(next) and @plan.beside(car.place, toward) is not :ramp(_) {
    on_same_level(@plan, car.place, next.place)
  }

  // Nobody is sent onto a ramp that doesn't match.
  claim if result is not none and @plan.beside(car.place, toward) is :ramp(name) {
    not is_unmatched(@plan, name)
  }

  claim if result is some(next) { @can_hold(car) and @can_hold(next) }

  // Nobody drives on a closed square.
  claim if result is some(next) { not @closed.has(car.place) and not @closed.has(next.place) }

  if not @may_set_off(car, toward) { return none }
  ahead = try car.place.beside(toward)
  if @closed.has(car.place) or @closed.has(ahead) { return none }
  here = @plan.at(car.place)
  match @plan.at(ahead) {
    // Only an arrow joins a lane from the side, as at a bend or a merge. A junction isn't joined to
    // a lane that just runs past it.
    :arrow(pointing)
      if pointing == toward or (here is :arrow(_) and pointing != opposite(toward)) => Car {
        place: ahead,
        heading: pointing,
      }
    :junction => Car { place: ahead, heading: toward }
    :exit if here is not :entrance => Car { place: ahead, heading: toward }
    :ramp(_) if here is :arrow(_) => @take_ramp(ahead)
    else => none
  }
}

// A closure only takes away, whatever is closed.
pub proof fn closure_adds_no_move(usual: Garage, closed: Garage, car: Car, toward: Direction) {
  require identical(closed.plan, usual.plan) and usual.closed.is_empty()

  claim if closed.drive(car, toward) is some(next) { usual.drive(car, toward) == next }
  claim if closed.pull_out(car.place, toward) is some(next) {
    usual.pull_out(car.place, toward) == next
  }
}

fn Garage.take_ramp(self, start: Place) -> Car? {
  landing = try @landings.get(start)
  far_end = try landing.place.beside(opposite(landing.heading))
  if @closed.has(far_end) or @closed.has(landing.place) { none } else { landing }
}

// Returns where a car is once it has pulled out of a space, nose first, through its open side.
pub fn Garage.pull_out(self, space: Place, open_side: Direction) -> Car? {
  claim if result is some(car) { space.beside(open_side) == car.place and @can_hold(car) }
  claim (result is not none) == match @plan.beside(space, open_side) {
    _ if @closed.has(space) => false
    _ if space.beside(open_side) is some(next) and @closed.has(next) => false
    :arrow(pointing) => pointing != opposite(open_side)
    :junction => true
    else => false
  }

  // The driver reads a junction's sign facing away from the space.
  claim if result is some(car) and @plan.at(car.place) is :junction { car.heading == open_side }

  lane = try space.beside(open_side)
  if @closed.has(space) or @closed.has(lane) { return none }
  match @plan.at(lane) {
    :arrow(pointing) if pointing != opposite(open_side) => Car { place: lane, heading: pointing }
    :junction => Car { place: lane, heading: open_side }
    else => none
  }
}

pub fn Garage.next_cars(self, car: Car) -> List<Car> {
  claim every next: Car {
    result.has(next) == any toward: Direction { @drive(car, toward) == next }
  }

  Direction.all.filter_map(toward => @drive(car, toward))
}

// Lists every way that a car can stand on the road, in reading order.
pub fn Garage.cars(self) -> List<Car> {
  claim every car: Car { result.has(car) == @can_hold(car) }

  @plan.squares.keys().flat_map(place => @cars_at(place))
}

pub fn Garage.cars_at(self, place: Place) -> List<Car> {
  claim every car: Car { result.has(car) == (car.place == place and @can_hold(car)) }

  Direction.all.map(heading => Car { place, heading }).filter(car => @can_hold(car))
}
