// Pairs up the ends of ramps. A ramp is one-way: an arrow points into one end, and an arrow on
// another level points away from the other.
import ./drawing { Drawing }
import ./grid { Car, Direction, Place, opposite }

pub table Fault | message: Str {
  one_end       | "has no other end"
  too_many_ends | "has more than two ends"
  same_level    | "has both ends on one level"
  both_lead_in  | "has arrows pointing into both ends"
  both_lead_out | "has arrows pointing away from both ends"
  unclear_end   | "needs an arrow into one end, and just one away from the other"
}

pub data Unmatched { name: Char, ends: List<Place>, fault: Fault }

// `landings` says where a car comes out, for each ramp end that it may drive into.
pub data Ramps { landings: Map<Place, Car>, unmatched: List<Unmatched> }

type End = leads_in | leads_out(landing: Car) | barred | unclear
type Verdict = open(start: Place, landing: Car) | closed | unmatched(Fault)

fn way_out(plan: Drawing, end: Place, side: Direction) -> Car? {
  place = try end.beside(side)
  if plan.at(place) == :arrow(side) { Car { place, heading: side } } else { none }
}

fn kind_of_end(plan: Drawing, end: Place) -> End {
  has_way_in = Direction.all.any(side => plan.beside(end, side) == :arrow(opposite(side)))
  has_barrier = Direction.all.any(side => plan.beside(end, side) == :barrier)
  ways_out = Direction.all.filter_map(side => way_out(plan, end, side))
  match ways_out {
    [] if has_way_in => :leads_in
    [] if has_barrier => :barred
    [landing] if not has_way_in => :leads_out(landing)
    else => :unclear
  }
}

fn judge(plan: Drawing, ends: [Place]) -> Verdict {
  if ends.size > 2 { return :unmatched(:too_many_ends) }
  [first, second] = ends else return :unmatched(:one_end)
  if plan.level_of(first) == plan.level_of(second) { return :unmatched(:same_level) }

  match (kind_of_end(plan, first), kind_of_end(plan, second)) {
    (:leads_in, :leads_out(landing)) => :open(first, landing)
    (:leads_out(landing), :leads_in) => :open(second, landing)
    (:leads_in, :leads_in) => :unmatched(:both_lead_in)
    (:leads_out(_), :leads_out(_)) => :unmatched(:both_lead_out)
    (:unclear, _) | (_, :unclear) => :unmatched(:unclear_end)
    (:barred, _) | (_, :barred) => :closed
  }
}

fn ends_by_name(plan: Drawing) -> Map<Char, List<Place>> {
  var ends = Map<Char, List<Place>>()
  for place, square in plan.squares {
    if square is :ramp(name) { ends.get_or_insert(name, []).push(place) }
  }

  ends
}

pub fn pair_up(plan: Drawing) -> Ramps {
  claim every _, landing in result.landings { plan.at(landing.place) == :arrow(landing.heading) }

  var ramps = Ramps { landings: Map(), unmatched: [] }
  for name, ends in ends_by_name(plan) {
    match judge(plan, ends) {
      :open(start, landing) => ramps.landings[start] = landing
      :closed => {}
      :unmatched(fault) => ramps.unmatched.push(Unmatched { name, ends, fault })
    }
  }

  ramps
}
