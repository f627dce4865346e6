import ./drawing
import ./grid { Car, Direction, Place }
import ./roads { Garage }

// The first row is line 2.
pub fn garage_of(rows: [Str]) -> Garage { Garage(drawing.parse("Level 1\n{rows.join("\n")}")) }

pub fn car_at(line: Size, column: Size, heading: Direction) -> Car {
  Car { place: Place { line, column }, heading }
}

pub fn closing(garage: Garage, line: Size, column: Size) -> Garage {
  garage.with_closed(Set.of([Place { line, column }]))
}
