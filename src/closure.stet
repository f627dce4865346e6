// Compares the main drawing with the usual one, to find which squares are closed.
import printf
import unicode
import ./drawing { Drawing, Square }
import ./grid { Place }
import ./spots { Spot, is_at, place_of, spot_of, square_at }

// The reasons that the main drawing isn't the usual one with parts closed.
pub type Mismatch = levels_differ | square_differs(Spot)

pub fn Mismatch.message(self, drawn: Drawing) -> Text {
  :square_differs(spot) =
    self else return "the levels differ. Both drawings need the same level names, in the same order"
  level = printf.replace_control_chars(drawn.levels[spot.level].name)
  place = place_of(drawn, spot)
  "Level {level}, line {place.line}, column {place.column}: this differs from the usual drawing. "
    + "Close a square with X, or a space with #, and leave the rest as it is"
}

type Change = same | closed | forbidden

fn change_from(usual: Square, drawn: Square) -> Change {
  if drawn == usual { return :same }
  match (usual, drawn) {
    (:wall, :barrier) => :same
    (_, :barrier) | (:space(_), :wall) => :closed
    else => :forbidden
  }
}

fn change_at(usual: Drawing, drawn: Drawing, spot: Spot) -> Change {
  change_from(square_at(usual, spot), square_at(drawn, spot))
}

fn level_keys(plan: Drawing) -> List<Text> {
  plan.levels.map(level => unicode.name_key(level.name))
}

fn forbidden_spots(usual: Drawing, drawn: Drawing, among: Drawing) -> List<Spot> {
  among.squares.keys()
    .map(place => spot_of(among, place))
    .filter(spot => change_at(usual, drawn, spot) is :forbidden)
}

// Returns the closed squares by their places in the usual drawing.
pub fn closed_squares(usual: Drawing, drawn: Drawing) -> Set<Place> {
  if level_keys(usual) != level_keys(drawn) { fail Mismatch.levels_differ }

  // Walls aren't stored, so a difference may be among the squares of just one drawing.
  forbidden = forbidden_spots(usual, drawn, usual) + forbidden_spots(usual, drawn, drawn)
  if forbidden.min() is some(first) { fail Mismatch.square_differs(first) }

  Set.of(
    usual.squares.keys().filter(place => change_at(usual, drawn, spot_of(usual, place)) is :closed)
  )
}
