// Gathers all that there is to say about a drawing.
import ./ramps { Unmatched }
import ./roads { Garage }
import ./routes
import ./signs { Signs }

pub data Survey { unmatched_ramps: List<Unmatched>, signs: Signs }

pub fn of(garage: Garage) -> Survey {
  ways_out = routes.to_exits(garage)
  Survey { unmatched_ramps: garage.unmatched_ramps, signs: signs.plan(garage, ways_out) }
}

pub fn Survey.is_all_clear(self) -> Bool { @unmatched_ramps.is_empty() }
