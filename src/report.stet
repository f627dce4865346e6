// Puts the findings into words.
import ./drawing { Drawing }

pub fn write(drawing: Drawing) -> Text {
  space_count = drawing.squares.count((_, square) => square is :space(_))
  "{drawing.levels.size.with_noun("level", "levels")}, {space_count.with_noun("space", "spaces")}.\n"
}
