// Which way a lane runs through junctions that touch, where there's no room to draw its arrows.
import ./drawing { Drawing }
import ./grid { Direction, Place }

spec fn is_ahead(from: Place, to: Place, way: Direction) -> Bool {
  match way {
    :north => to.column == from.column and to.line < from.line
    :east => to.line == from.line and to.column > from.column
    :south => to.column == from.column and to.line > from.line
    :west => to.line == from.line and to.column < from.column
  }
}

spec fn has_only_junctions_between(plan: Drawing, from: Place, to: Place, way: Direction) -> Bool {
  every place: Place {
    if is_ahead(from, place, way) and is_ahead(place, to, way) { plan.at(place) is :junction }
  }
}

// The place is in a straight row of junctions, which a lane comes into at one end and leaves at the
// other. A barrier at an end may be standing on that lane.
pub spec fn runs_through(plan: Drawing, place: Place, way: Direction) -> Bool {
  opaque
  any from: Place { runs_from(plan, from, place, way) }
}

spec fn runs_from(plan: Drawing, from: Place, place: Place, way: Direction) -> Bool {
  opaque
  (plan.at(from) == :arrow(way) or plan.at(from) is :entrance | :barrier)
    and is_ahead(from, place, way)
    and any to: Place {
      (plan.at(to) == :arrow(way) or plan.at(to) is :exit | :barrier)
        and is_ahead(place, to, way)
        and has_only_junctions_between(plan, from, to, way)
    }
}
