// Places in the drawing, and the directions between them. North is the top of the page.

pub type Direction = north | east | south | west

// How far one step goes down the page, and how far to the right. The claims below tie every other
// use of a direction to these two.
pub spec fn lines_down(direction: Direction) -> Int {
  match direction {
    :north => -1
    :south => 1
    :east | :west => 0
  }
}

pub spec fn columns_right(direction: Direction) -> Int {
  match direction {
    :west => -1
    :east => 1
    :north | :south => 0
  }
}

pub table opposite(direction: Direction) -> Direction {
  :north => :south
  :east  => :west
  :south => :north
  :west  => :east
}

claim every direction: Direction {
  lines_down(opposite(direction)) == -lines_down(direction)
    and columns_right(opposite(direction)) == -columns_right(direction)
}

pub type Turn = straight | left | right

pub table turned(heading: Direction, turn: Turn) -> Direction {
  _      | :straight => heading
  :north | :left     => :west
  :north | :right    => :east
  :east  | :left     => :north
  :east  | :right    => :south
  :south | :left     => :east
  :south | :right    => :west
  :west  | :left     => :south
  :west  | :right    => :north
}

// Seen from above, a left turn is a quarter turn anticlockwise. So a driver who was going to the
// right of the page then goes up it, and one who was going down it then goes to the right.
claim every heading: Direction {
  lines_down(turned(heading, :left)) == -columns_right(heading)
    and columns_right(turned(heading, :left)) == lines_down(heading)
}

claim every heading: Direction {
  turned(heading, :right) == opposite(turned(heading, :left))
    and turned(heading, :straight) == heading
}

// A character's position in the file, counted from 1 as an editor does. A heading lies between any
// two levels, so places on different levels never touch.
pub data Place { line: Size, column: Size }

// Returns none off the edge of the page.
pub fn Place.beside(self, side: Direction) -> Place? {
  claim every next: Place {
    (result == next)
      == (next.line == @line + lines_down(side) and next.column == @column + columns_right(side))
  }

  match side {
    :north => Place { ..self, line: try Size.of(@line - 1) }
    :east => Place { ..self, column: try Size.of(@column + 1) }
    :south => Place { ..self, line: try Size.of(@line + 1) }
    :west => Place { ..self, column: try Size.of(@column - 1) }
  }
}

// Where a car is, and which way it faces.
pub data Car { place: Place, heading: Direction }
