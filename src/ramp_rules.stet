// What it means for a ramp to match, in terms of the drawing alone. Only claims use these.
part of ramps

pub spec fn comes_out_of(plan: Drawing, end: Place, car: Car) -> Bool {
  end.beside(car.heading) == car.place and plan.at(car.place) == :arrow(car.heading)
}

// These are the ramp's two ends, and it has no others.
pub spec fn is_pair(plan: Drawing, name: Char, first: Place, second: Place) -> Bool {
  opaque
  first != second and every place: Place {
    (plan.at(place) == :ramp(name)) == (place == first or place == second)
  }
}

spec fn has_arrow_in(plan: Drawing, end: Place) -> Bool {
  any side: Direction { plan.beside(end, side) == :arrow(opposite(side)) }
}

spec fn count_arrows_out(plan: Drawing, end: Place) -> Int {
  Direction.all.count(side => plan.beside(end, side) == :arrow(side))
}

spec fn is_way_in(plan: Drawing, end: Place) -> Bool {
  opaque
  has_arrow_in(plan, end) and count_arrows_out(plan, end) == 0
}

spec fn is_way_out(plan: Drawing, end: Place) -> Bool {
  opaque
  not has_arrow_in(plan, end) and count_arrows_out(plan, end) == 1 and not may_be_barred(plan, end)
}

// The end's only arrow may be a bend of another lane, with its own arrow under the barrier. That
// lane may be barred too, just before the bend.
spec fn may_be_barred(plan: Drawing, end: Place) -> Bool {
  not has_arrow_in(plan, end)
    and count_arrows_out(plan, end) == 1
    and (any side: Direction { plan.beside(end, side) is :barrier })
    and any side: Direction {
      end.beside(side) is some(bend) and plan.at(bend) == :arrow(side) and any flank: Direction {
        flank != side
          and flank != opposite(side)
          and (plan.beside(bend, flank) == :arrow(opposite(flank))
            or plan.beside(bend, flank) is :barrier)
      }
    }
}

// A barrier stands where the end's arrow could be, so the end may go either way.
spec fn is_barred(plan: Drawing, end: Place) -> Bool {
  opaque
  not has_arrow_in(plan, end)
    and count_arrows_out(plan, end) == 0
    and any side: Direction { plan.beside(end, side) is :barrier }
}

spec fn is_unclear(plan: Drawing, end: Place) -> Bool {
  not (is_way_in(plan, end)
    or is_way_out(plan, end)
    or is_barred(plan, end)
    or may_be_barred(plan, end))
}

// The ends agree that the ramp goes from `start` to `end`, though it may be closed.
spec fn ends_agree(plan: Drawing, start: Place, end: Place) -> Bool {
  not on_same_level(plan, start, end)
    and (is_way_in(plan, start) or is_barred(plan, start))
    and (is_way_out(plan, end) or is_barred(plan, end))
}

// The ramp is drawn, but not as two ends that agree.
pub spec fn is_unmatched(plan: Drawing, name: Char) -> Bool {
  opaque
  (any place: Place { plan.at(place) == :ramp(name) }) and not any start: Place {
    any end: Place {
      is_pair(plan, name, start, end) and ends_agree(plan, start, end)
    }
  }
}

spec fn leads_to(plan: Drawing, start: Place, end: Place, landing: Car) -> Bool {
  not on_same_level(plan, start, end)
    and is_way_in(plan, start)
    and is_way_out(plan, end)
    and comes_out_of(plan, end, landing)
}

// The ramp matches and isn't closed, and takes a car from `start` to `landing`.
pub spec fn is_open(plan: Drawing, start: Place, landing: Car) -> Bool {
  opaque
  plan.at(start) is :ramp(name) and any end: Place {
    is_pair(plan, name, start, end) and leads_to(plan, start, end, landing)
  }
}

spec fn is_true_fault(plan: Drawing, ends: [Place], fault: Fault) -> Bool {
  opaque
  match fault {
    :one_end => ends.size == 1
    :too_many_ends => ends.size > 2
    :same_level => ends.size == 2 and on_same_level(plan, ends[0], ends[1])
    :both_lead_in => ends.size == 2 and every end in ends { is_way_in(plan, end) }
    :both_lead_out => ends.size == 2 and every end in ends { is_way_out(plan, end) }
    :unclear_end => any end in ends { is_unclear(plan, end) }
    :maybe_closed => ends.size == 2
      and not on_same_level(plan, ends[0], ends[1])
      and (every end in ends { not is_unclear(plan, end) })
      and any end in ends { may_be_barred(plan, end) }
  }
}

// Each end of the ramp is there once, and nothing else is.
spec fn are_ends_of(plan: Drawing, name: Char, ends: [Place]) -> Bool {
  ends.all_distinct(end => end)
    and every place: Place { ends.has(place) == (plan.at(place) == :ramp(name)) }
}

pub spec fn is_described(plan: Drawing, ramp: Unmatched) -> Bool {
  opaque
  are_ends_of(plan, ramp.name, ramp.ends) and is_true_fault(plan, ramp.ends, ramp.fault)
}

pub spec fn is_listed(unmatched: [Unmatched], name: Char) -> Bool {
  any ramp in unmatched { ramp.name == name }
}

// The ramp is listed as having an unclear end, and for no other reason.
spec fn is_only_unclear(unmatched: [Unmatched], name: Char) -> Bool {
  is_listed(unmatched, name) and every ramp in unmatched {
    if ramp.name == name { ramp.fault is :unclear_end }
  }
}

// The drawings are the same, but for any number of barriers on anything other than a ramp's end.
spec fn adds_barriers(before: Drawing, after: Drawing) -> Bool {
  after.levels == before.levels and every place: Place {
    after.at(place) == before.at(place)
      or (after.at(place) is :barrier and before.at(place) is not :ramp(_))
  }
}
