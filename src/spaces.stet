// Works out which lane each space opens onto.
import ./drawing { Drawing }
import ./grid { Direction, Place, opposite }

pub type Opening = toward(Direction) | no_lane | unclear

// The rule in README.md, for the claims. It shares nothing with the code below.
spec fn touches_lane(plan: Drawing, space: Place, side: Direction) -> Bool {
  plan.beside(space, side) is :arrow(_) | :junction | :barrier
}

spec fn is_plain_side(plan: Drawing, space: Place, side: Direction) -> Bool {
  match plan.at(space) {
    :space(some(given)) => side == given and touches_lane(plan, space, side)
    :space(none) => every other: Direction { touches_lane(plan, space, other) == (other == side) }
    else => false
  }
}

spec fn is_side_of_row(plan: Drawing, space: Place, side: Direction) -> Bool {
  touches_lane(plan, space, side) and any way: Direction {
    way != side
      and way != opposite(side)
      and space.beside(way) is some(neighbour)
      and is_plain_side(plan, neighbour, side)
  }
}

pub spec fn opens_to(plan: Drawing, space: Place, side: Direction) -> Bool {
  opaque
  is_plain_side(plan, space, side)
    or (plan.at(space) is :space(none)
      and every other: Direction { is_side_of_row(plan, space, other) == (other == side) })
}

// A barrier counts, since it's a piece of lane that has been closed. If it didn't, a space that
// faces one would turn round to any other lane that it touches.
fn has_lane(plan: Drawing, space: Place, side: Direction) -> Bool {
  plan.beside(space, side) is :arrow(_) | :junction | :barrier
}

// Whether there's a space here that opens to this side, going by itself and not by its row.
fn plainly_opens(plan: Drawing, place: Place, side: Direction) -> Bool {
  claim result == is_plain_side(plan, place, side)

  :space(open_side) = plan.at(place) else return false
  if not has_lane(plan, place, side) { return false }
  if open_side is some(given) { return given == side }
  Direction.all.all(other => other == side or not has_lane(plan, place, other))
}

fn row_opens(plan: Drawing, space: Place, side: Direction) -> Bool {
  claim result == is_side_of_row(plan, space, side)

  along: Direction = if side is :north | :south { :east } else { :north }
  has_lane(plan, space, side) and [along, opposite(along)].any(way => {
    space.beside(way) is some(neighbour) and plainly_opens(plan, neighbour, side)
  })
}

// A space opens onto the only lane that it touches, or to the side that the drawing gives. One that
// touches several lanes, as at the end of a row, opens the same way as the space next to it.
pub fn opening(plan: Drawing, space: Place) -> Opening {
  claim if plan.at(space) is :space(_) {
    every side: Direction { (result == :toward(side)) == opens_to(plan, space, side) }
  }

  claim if result is :toward(side) { plan.beside(space, side) is :arrow(_) | :junction | :barrier }

  claim if plan.at(space) is :space(some(given)) and result is :toward(side) { side == given }
  claim if plan.at(space) is :space(none) {
    (result is :no_lane) == every side: Direction { not touches_lane(plan, space, side) }
  }

  claim if plan.at(space) is :space(some(given)) {
    (result is :no_lane) == not touches_lane(plan, space, given)
  }

  claim every side: Direction {
    if is_plain_side(plan, space, side) { result == :toward(side) }
  }

  if Direction.all.first_where(side => plainly_opens(plan, space, side)) is some(side) {
    return :toward(side)
  }

  if plan.at(space) is :space(some(_)) { return :no_lane }
  if not Direction.all.any(side => has_lane(plan, space, side)) { return :no_lane }

  match Direction.all.filter(side => row_opens(plan, space, side)) {
    [side] => :toward(side)
    else => :unclear
  }
}

pub proof fn barriers_turn_no_space(before: Drawing, after: Drawing, space: Place) {
  require every place: Place {
    after.at(place) == before.at(place)
      or (before.at(place) is :arrow(_) | :junction and after.at(place) is :barrier)
  }

  claim opening(after, space) == opening(before, space)

  prove every place: Place {
    every side: Direction {
      has_lane(after, place, side) == has_lane(before, place, side)
    }
  }

  prove every place: Place {
    every side: Direction {
      plainly_opens(after, place, side) == plainly_opens(before, place, side)
    }
  }

  prove every side: Direction {
    row_opens(after, space, side) == row_opens(before, space, side)
  }
}
