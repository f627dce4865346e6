// Says where a square is, as in "Level 1, line 4, column 2".
import printf
import ./drawing { Drawing, Level }
import ./grid { Place }
import ./spots { Spot, place_of }

pub type Label { level: read Level, place: Place }

pub Label is Shown {
  fn text(self) -> Text { @through(@place.column) }
}

// Names all the squares from this one to a later column of its line.
pub fn Label.through(self, last_column: Int) -> Text {
  line = "Level {printf.replace_control_chars(@level.name)}, line {@place.line}"
  if last_column == @place.column { return "{line}, column {last_column}" }
  "{line}, columns {@place.column}-{last_column}"
}

pub fn label(plan: Drawing, place: Place) -> Label { Label { level: plan.level_of(place), place } }

// The level isn't found from the line, since that may be past the end of a shorter level.
pub fn spot_label(plan: Drawing, spot: Spot) -> Label {
  Label { level: plan.levels[spot.level], place: place_of(plan, spot) }
}
