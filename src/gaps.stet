// Things that seem to have been left out of the drawing.
import ./grid { Car, Direction, Place, opposite }
import ./roads { Garage }

// A loose lane is most often a fork that was drawn without its +, and so would get no sign.
pub type Gap = no_entrance | no_exit | loose_lane(Place)

pub fn find(garage: Garage) -> List<Gap> {
  claim result.has(:no_entrance) == every place: Place { garage.plan.at(place) is not :entrance }
  claim result.has(:no_exit) == every place: Place { garage.plan.at(place) is not :exit }

  var gaps = List<Gap>()
  if garage.plan.places_of(:entrance).is_empty() { gaps.push(:no_entrance) }
  if garage.plan.places_of(:exit).is_empty() { gaps.push(:no_exit) }
  for place, square in garage.plan.squares {
    if square is :arrow(heading) and is_loose(garage, Car { place, heading }) {
      gaps.push(:loose_lane(place))
    }
  }

  gaps
}

// A lane may begin after a barrier. One that begins at a bad ramp is reported with the ramp.
fn is_loose(garage: Garage, car: Car) -> Bool {
  if garage.plan.beside(car.place, opposite(car.heading)) is :ramp(_) { return false }
  not Direction.all.any(side => side != car.heading and is_fed_from(garage, car, side))
}

fn is_fed_from(garage: Garage, car: Car, side: Direction) -> Bool {
  neighbour = car.place.beside(side) else return false
  garage.plan.at(neighbour) is :barrier
    or garage.cars_at(neighbour).any(from => garage.drive(from, opposite(side)) == car)
}
