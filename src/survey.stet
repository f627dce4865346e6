// Gathers all that there is to say about a drawing.
import ./grid { Place }
import ./parking { Space, can_leave, can_reach }
import ./ramps { Unmatched }
import ./roads { Garage }
import ./routes { entering_cars }
import ./signs { Signs, leads_out_within }

pub data Survey { unmatched_ramps: List<Unmatched>, spaces: List<Space>, signs: Signs }

pub fn of(garage: Garage) -> Survey {
  // Every space is judged, and is usable exactly if a driver can both reach it and leave.
  claim every place: Place {
    (garage.plan.at(place) is :space(_)) == any space in result.spaces { space.place == place }
  }

  claim every space in result.spaces {
    space.is_usable()
      == (can_reach(garage, entering_cars(garage), space) and can_leave(garage, space))
  }

  // Following the signs from a usable space reaches an exit. The signs never change, so a driver
  // who came back to the same position would go round forever, and this rules that out too.
  claim every space in result.spaces {
    if space.is_usable() {
      space.departure(garage) is some(car)
        and any moves: Int { leads_out_within(garage, result.signs, car, moves) }
    }
  }

  ways_out = routes.to_exits(garage)
  Survey {
    unmatched_ramps: garage.unmatched_ramps,
    spaces: parking.assess(garage, entering_cars(garage), ways_out),
    signs: signs.plan(garage, ways_out),
  }
}

pub fn Survey.is_all_clear(self) -> Bool {
  @unmatched_ramps.is_empty() and @spaces.all(space => space.is_usable())
}
