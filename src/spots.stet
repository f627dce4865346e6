// Finds the same square in two drawings of a garage, whose line numbers may differ.
import ./drawing { Drawing, Square }
import ./grid { Place }

// `level` counts from 0, and row 1 is just below its heading. Spots sort in reading order.
pub data Spot { level: Size, row: Size, column: Size }

Spot is Ordered

// The place is this many rows below the level's heading, and above the next level's.
pub spec fn is_at(plan: Drawing, place: Place, spot: Spot) -> Bool {
  spot.level < plan.levels.size
    and spot.row >= 1
    and place.line == plan.levels[spot.level].heading_line + spot.row
    and place.column == spot.column
    and (spot.level + 1 == plan.levels.size
      or place.line < plan.levels[spot.level + 1].heading_line)
}

pub spec fn share_a_side(first: Spot, second: Spot) -> Bool {
  first.level == second.level
    and (first.row - second.row).abs() + (first.column - second.column).abs() == 1
}

pub fn Spot.neighbours(self) -> List<Spot> {
  claim every spot: Spot { result.has(spot) == share_a_side(self, spot) }

  [(-1, 0), (0, 1), (1, 0), (0, -1)].filter_map(((down, right)) => Spot {
    level: @level,
    row: try Size.of(@row + down),
    column: try Size.of(@column + right),
  })
}

pub fn spot_of(plan: Drawing, place: Place) -> Spot {
  claim if plan.squares.has(place) { is_at(plan, place, result) }

  level = plan.levels.partition_point(level => level.heading_line < place.line) - 1
  Spot { level, row: place.line - plan.levels[level].heading_line, column: place.column }
}

// Where the spot is, or would be if its level had enough rows.
pub fn place_of(plan: Drawing, spot: Spot) -> Place {
  Place { line: plan.levels[spot.level].heading_line + spot.row, column: spot.column }
}

// Below a level's last row there's nothing, whatever the next level has on that line.
pub fn square_at(plan: Drawing, spot: Spot) -> Square {
  claim every place: Place {
    if is_at(plan, place, spot) { result == plan.at(place) }
  }

  claim result is :wall or any place: Place { is_at(plan, place, spot) }

  level = plan.levels.get(spot.level) else return :wall
  line = Size.of(level.heading_line + spot.row) else return :wall
  if plan.levels.get(spot.level + 1) is some(next) and next.heading_line <= line { return :wall }
  plan.at(Place { line, column: spot.column })
}
