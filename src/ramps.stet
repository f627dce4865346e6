// Pairs up the ends of ramps. A ramp is one-way: an arrow points into one end, and an arrow on
// another level points away from the other.
part ramp_rules, proofs/ramps

import ./drawing { Drawing, on_same_level }
import ./grid { Car, Direction, Place, opposite, turned }

pub table Fault | message: Str {
  one_end       | "has no other end"
  too_many_ends | "has more than two ends"
  same_level    | "has both ends on one level"
  both_lead_in  | "has arrows pointing into both ends"
  both_lead_out | "has arrows pointing away from both ends"
  unclear_end   | "needs an arrow into one end, and just one away from the other"
  maybe_closed  | "may be closed: one end has both a barrier and another lane's arrow beside it"
}

pub data Unmatched { name: Char, ends: List<Place>, fault: Fault }

// `landings` says where a car comes out, for each ramp end that it may drive into.
pub data Ramps { landings: Map<Place, Car>, unmatched: List<Unmatched> }

type End = leads_in | leads_out(landing: Car) | barred | maybe_barred | unclear
type Verdict = open(start: Place, landing: Car) | closed | unmatched(Fault)

fn way_out(plan: Drawing, end: Place, side: Direction) -> Car? {
  place = try end.beside(side)
  if plan.at(place) == :arrow(side) { Car { place, heading: side } } else { none }
}

// Whether another lane leads into this arrow from the side, or may do so under a barrier.
fn may_be_joined(plan: Drawing, arrow: Car) -> Bool {
  left = turned(arrow.heading, :left)
  [left, opposite(left)].any(side => {
    flank = plan.beside(arrow.place, side)
    flank == :arrow(opposite(side)) or flank is :barrier
  })
}

fn kind_of_end(plan: Drawing, end: Place) -> End {
  claim (result is :leads_in) == is_way_in(plan, end)
  claim (result is :leads_out(_)) == is_way_out(plan, end)
  claim (result is :barred) == is_barred(plan, end)
  claim (result is :maybe_barred) == may_be_barred(plan, end)
  claim if result is :leads_out(landing) {
    every car: Car { comes_out_of(plan, end, car) == (car == landing) }
  }

  has_way_in = Direction.all.any(side => plan.beside(end, side) == :arrow(opposite(side)))
  has_barrier = Direction.all.any(side => plan.beside(end, side) == :barrier)
  ways_out = Direction.all.filter_map(side => way_out(plan, end, side))
  match ways_out {
    [] if has_way_in => :leads_in
    [] if has_barrier => :barred
    [landing] if not has_way_in => if has_barrier and may_be_joined(plan, landing) {
      :maybe_barred
    } else {
      :leads_out(landing)
    }
    else => :unclear
  }
}

spec fn are_agreed(plan: Drawing, ends: [Place]) -> Bool {
  ends is [first, second] and (ends_agree(plan, first, second) or ends_agree(plan, second, first))
}

spec fn are_open(plan: Drawing, ends: [Place], start: Place, landing: Car) -> Bool {
  ends is [first, second]
    and ((start == first and leads_to(plan, first, second, landing))
      or (start == second and leads_to(plan, second, first, landing)))
}

fn judge(plan: Drawing, ends: [Place]) -> Verdict {
  claim (result is :unmatched(_)) == not are_agreed(plan, ends)
  claim every start: Place {
    every landing: Car {
      (result == :open(start, landing)) == are_open(plan, ends, start, landing)
    }
  }

  claim if result is :unmatched(fault) and ends.size > 0 { is_true_fault(plan, ends, fault) }

  if ends.size > 2 { return :unmatched(:too_many_ends) }
  [first, second] = ends else return :unmatched(:one_end)
  if plan.level_of(first) == plan.level_of(second) { return :unmatched(:same_level) }

  match (kind_of_end(plan, first), kind_of_end(plan, second)) {
    (:leads_in, :leads_out(landing)) => :open(first, landing)
    (:leads_out(landing), :leads_in) => :open(second, landing)
    (:leads_in, :leads_in) => :unmatched(:both_lead_in)
    (:leads_out(_), :leads_out(_)) => :unmatched(:both_lead_out)
    (:unclear, _) | (_, :unclear) => :unmatched(:unclear_end)
    (:maybe_barred, _) | (_, :maybe_barred) => :unmatched(:maybe_closed)
    (:barred, _) | (_, :barred) => :closed
  }
}

fn ends_by_name(plan: Drawing) -> Map<Char, List<Place>> {
  claim every name: Char {
    every place: Place {
      (result.get(name) is some(ends) and ends.has(place)) == (plan.at(place) == :ramp(name))
    }
  }

  claim every _, ends in result { ends.size > 0 and ends.all_distinct(end => end) }

  var ends = Map<Char, List<Place>>()
  for place, square in plan.squares {
    invariant every _, found in ends { found.size > 0 and found.all_distinct(end => end) }
    invariant every name: Char {
      every end: Place {
        (ends.get(name) is some(found) and found.has(end))
          == (not _rest.has(end) and plan.at(end) == :ramp(name))
      }
    }

    if square is :ramp(name) { ends.get_or_insert(name, []).push(place) }
  }

  ends
}

pub fn pair_up(plan: Drawing) -> Ramps {
  claim every name: Char {
    is_listed(result.unmatched, name) == is_unmatched(plan, name)
  }

  claim every ramp in result.unmatched { is_described(plan, ramp) }
  claim every start: Place {
    every landing: Car {
      (result.landings.get(start) == landing) == is_open(plan, start, landing)
    }
  }

  var ramps = Ramps { landings: Map(), unmatched: [] }
  named_ends = ends_by_name(plan)
  for name, ends in named_ends {
    invariant every ramp in ramps.unmatched { is_described(plan, ramp) }
    invariant every done: Char {
      is_listed(ramps.unmatched, done) == (not _rest.has(done) and is_unmatched(plan, done))
    }

    invariant every start: Place {
      every landing: Car {
        (ramps.landings.get(start) == landing)
          == (plan.at(start) is :ramp(done)
            and not _rest.has(done)
            and is_open(plan, start, landing))
      }
    }

    prove every place: Place { ends.has(place) == (plan.at(place) == :ramp(name)) }
    proof verdict_fits_drawing(plan, name, ends)

    match judge(plan, ends) {
      :open(start, landing) => ramps.landings[start] = landing
      :closed => {}
      :unmatched(fault) => ramps.unmatched.push(Unmatched { name, ends, fault })
    }
  }

  ramps
}

// More barriers never open a ramp that was closed or may have been, nor move where one lands. They
// can only settle an end whose arrows were unclear, by covering all but those that agree.
pub proof fn barriers_reopen_no_ramp(before: Drawing, after: Drawing, start: Place, landing: Car) {
  require adds_barriers(before, after)

  claim if pair_up(after).landings.get(start) == landing {
    pair_up(before).landings.get(start) == landing
      or (before.at(start) is :ramp(name) and is_only_unclear(pair_up(before).unmatched, name))
  }

  :ramp(drawn) = after.at(start) else return
  prove every end: Place {
    if is_pair(after, drawn, start, end) and leads_to(after, start, end, landing) {
      is_open(before, start, landing) or has_only_unclear_end(before, drawn)
    }
  } by {
    was_open_or_unclear(before, after, drawn, start, end, landing)
  }
}
