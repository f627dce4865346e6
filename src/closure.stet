// Compares the main drawing with the usual one, to find which squares are closed.
part proofs/closure

import graph
import unicode
import ./drawing { Drawing, Square }
import ./grid { Place }
import ./labels { spot_label }
import ./spots { Spot, is_at, share_a_side, spot_of, square_at }

// The reasons that the main drawing isn't the usual one with parts closed.
pub type Mismatch = levels_differ | square_differs(Spot) | closes_nothing(Spot)

pub fn Mismatch.message(self, drawn: Drawing) -> Text {
  match self {
    :levels_differ =>
      "the levels differ. Both drawings need the same level names, in the same order"
    :square_differs(spot) => "{spot_label(drawn, spot)}: this differs from the usual drawing. "
      + "Close a square with X, or a space with #, and leave the rest as it is"
    :closes_nothing(spot) =>
      "{spot_label(drawn, spot)}: this X closes nothing. Draw it over the square that's closed"
  }
}

// The rules in README.md, for the claims.
pub spec fn have_same_levels(usual: Drawing, drawn: Drawing) -> Bool {
  usual.levels.size == drawn.levels.size and every i in 0..usual.levels.size {
    unicode.name_key(usual.levels[i].name) == unicode.name_key(drawn.levels[i].name)
  }
}

spec fn may_be_drawn_over(usual: Square, drawn: Square) -> Bool {
  drawn == usual or drawn is :barrier or (usual is :space(_) and drawn is :wall)
}

spec fn is_allowed_at(usual: Drawing, drawn: Drawing, spot: Spot) -> Bool {
  may_be_drawn_over(square_at(usual, spot), square_at(drawn, spot))
}

spec fn is_added_barrier(usual: Drawing, drawn: Drawing, spot: Spot) -> Bool {
  square_at(drawn, spot) is :barrier and square_at(usual, spot) is not :barrier
}

// Added barriers lead from this one, side by side, to one that isn't on a wall.
spec fn closes_within(usual: Drawing, drawn: Drawing, spot: Spot, steps: Int) -> Bool {
  if steps < 0 or not is_added_barrier(usual, drawn, spot) { return false }
  square_at(usual, spot) is not :wall or any next: Spot {
    share_a_side(spot, next) and closes_within(usual, drawn, next, steps - 1)
  }
}

// The spot is in a patch of added barriers that lies wholly on walls.
spec fn is_stray(usual: Drawing, drawn: Drawing, spot: Spot) -> Bool {
  opaque
  is_added_barrier(usual, drawn, spot)
    and not any steps: Int { closes_within(usual, drawn, spot, steps) }
}

type Change = same | closed | forbidden

fn change_from(usual: Square, drawn: Square) -> Change {
  if drawn == usual { return :same }
  match (usual, drawn) {
    (:wall, :barrier) => :same
    (_, :barrier) | (:space(_), :wall) => :closed
    else => :forbidden
  }
}

fn change_at(usual: Drawing, drawn: Drawing, spot: Spot) -> Change {
  change_from(square_at(usual, spot), square_at(drawn, spot))
}

fn level_keys(plan: Drawing) -> List<Text> {
  plan.levels.map(level => unicode.name_key(level.name))
}

fn forbidden_spots(usual: Drawing, drawn: Drawing, among: Drawing) -> List<Spot> {
  claim every spot in result { not is_allowed_at(usual, drawn, spot) }
  claim every spot: Spot {
    if square_at(among, spot) is not :wall and not is_allowed_at(usual, drawn, spot) {
      result.has(spot)
    }
  }

  among.squares.keys()
    .map(place => spot_of(among, place))
    .filter(spot => change_at(usual, drawn, spot) is :forbidden)
}

// Returns the added barriers whose whole patch lies on walls.
fn stray_barriers(usual: Drawing, drawn: Drawing) -> List<Spot> {
  claim every spot: Spot { result.has(spot) == is_stray(usual, drawn, spot) }

  added = added_barriers(usual, drawn)
  closing = added.keys().filter(spot => square_at(usual, spot) is not :wall)
  joined = graph.reachable(closing, spot => spot.neighbours().filter(next => added.has(next)))

  // The search has all of its starts, and every added barrier that touches one that it has.
  prove every spot: Spot {
    if added.has(spot) and square_at(usual, spot) is not :wall { joined.has(spot) }
  }

  prove every spot in joined.keys() {
    every next in spot.neighbours().filter(next => added.has(next)) { joined.has(next) }
  }

  prove every spot in joined.keys() {
    every next: Spot {
      if share_a_side(next, spot) and added.has(next) { joined.has(next) }
    }
  }

  proof search_finds_patches(usual, drawn, joined.keys())
  added.keys().filter(spot => not joined.has(spot))
}

fn added_barriers(usual: Drawing, drawn: Drawing) -> Set<Spot> {
  claim every spot: Spot { result.has(spot) == is_added_barrier(usual, drawn, spot) }

  barriers = drawn.places_of(:barrier).map(place => spot_of(drawn, place))
  Set.of(barriers.filter(spot => square_at(usual, spot) is not :barrier))
}

// Returns the closed squares by their places in the usual drawing.
pub fn closed_squares(usual: Drawing, drawn: Drawing) -> Set<Place> {
  // The drawings are refused if they differ in any other way, and at the first such spot.
  claim (fails Mismatch.levels_differ) == not have_same_levels(usual, drawn)
  claim if succeeds or fails Mismatch.closes_nothing(_) {
    every spot: Spot { is_allowed_at(usual, drawn, spot) }
  }

  claim if fails Mismatch.square_differs(first) {
    not is_allowed_at(usual, drawn, first) and every spot: Spot {
      if spot < first { is_allowed_at(usual, drawn, spot) }
    }
  }

  // Every patch of barriers that was added closes something, or the first stray X is picked out.
  claim if succeeds {
    every spot: Spot { not is_stray(usual, drawn, spot) }
  }

  claim if fails Mismatch.closes_nothing(first) {
    is_stray(usual, drawn, first) and every spot: Spot {
      if spot < first { not is_stray(usual, drawn, spot) }
    }
  }

  // Whatever the usual drawing has is closed exactly if the main one doesn't show it.
  claim if succeeds {
    every place: Place {
      result.has(place)
        == (usual.at(place) is not :wall and any spot: Spot {
          is_at(usual, place, spot) and square_at(drawn, spot) != usual.at(place)
        })
    }
  }

  if level_keys(usual) != level_keys(drawn) { fail Mismatch.levels_differ }

  // Walls aren't stored, so a difference may be among the squares of just one drawing.
  forbidden = forbidden_spots(usual, drawn, usual) + forbidden_spots(usual, drawn, drawn)
  if forbidden.min() is some(first) { fail Mismatch.square_differs(first) }
  if stray_barriers(usual, drawn).min() is some(first) { fail Mismatch.closes_nothing(first) }

  Set.of(
    usual.squares.keys().filter(place => change_at(usual, drawn, spot_of(usual, place)) is :closed)
  )
}
