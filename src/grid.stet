// Places in the drawing, and the directions between them. North is the top of the page.

pub type Direction = north | east | south | west

pub table opposite(direction: Direction) -> Direction {
  :north => :south
  :east  => :west
  :south => :north
  :west  => :east
}

pub type Turn = straight | left | right

pub table turned(heading: Direction, turn: Turn) -> Direction {
  _      | :straight => heading
  :north | :left     => :west
  :north | :right    => :east
  :east  | :left     => :north
  :east  | :right    => :south
  :south | :left     => :east
  :south | :right    => :west
  :west  | :left     => :south
  :west  | :right    => :north
}

// A character's position in the file, counted from 1 as an editor does. A heading lies between any
// two levels, so places on different levels never touch.
pub data Place { line: Size, column: Size }

// Returns none off the edge of the page.
pub fn Place.beside(self, side: Direction) -> Place? {
  claim if result is some(next) {
    (next.line - @line).abs() + (next.column - @column).abs() == 1
  }

  match side {
    :north => Place { ..self, line: try Size.of(@line - 1) }
    :east => Place { ..self, column: try Size.of(@column + 1) }
    :south => Place { ..self, line: try Size.of(@line + 1) }
    :west => Place { ..self, column: try Size.of(@column - 1) }
  }
}

// Where a car is, and which way it faces.
pub data Car { place: Place, heading: Direction }
