// The steps from a ramp's ends to the whole drawing.
part of ramps

proof fn verdict_fits_drawing(plan: Drawing, name: Char, ends: [Place]) {
  require ends.size > 0 and are_ends_of(plan, name, ends)

  claim is_unmatched(plan, name) == not are_agreed(plan, ends)
  claim every start: Place {
    every landing: Car {
      (plan.at(start) == :ramp(name) and is_open(plan, start, landing))
        == are_open(plan, ends, start, landing)
    }
  }

  prove every start: Place {
    every end: Place {
      is_pair(plan, name, start, end)
        == (ends is [first, second]
          and ((start == first and end == second) or (start == second and end == first)))
    }
  } by {
    prove if ends.size > 2 {
      ends.has(ends[0]) and ends.has(ends[1]) and ends.has(ends[2])
    }
  }
}

proof fn was_open_or_unclear(
  before: Drawing,
  after: Drawing,
  name: Char,
  start: Place,
  end: Place,
  landing: Car,
) {
  require adds_barriers(before, after)
  require is_pair(after, name, start, end) and leads_to(after, start, end, landing)

  claim is_open(before, start, landing) or has_only_unclear_end(before, name)

  barriers_reopen_no_end(before, after, start)
  barriers_reopen_no_end(before, after, end)
  prove is_pair(before, name, start, end)

  // It had the same two ends, and each led the same way or was unclear, so no other fault fits.
  prove every ramp: Unmatched {
    if ramp.name == name and is_described(before, ramp) { ramp.fault is :unclear_end }
  } by {
    prove ramp.ends.has(start)
    verdict_fits_drawing(before, name, ramp.ends)
    prove if ramp.ends.size > 2 {
      ramp.ends.has(ramp.ends[0]) and ramp.ends.has(ramp.ends[1]) and ramp.ends.has(ramp.ends[2])
    }

    prove ramp.ends == [start, end] or ramp.ends == [end, start]
  }
}

spec fn has_only_unclear_end(plan: Drawing, name: Char) -> Bool {
  is_unmatched(plan, name) and every ramp: Unmatched {
    if ramp.name == name and is_described(plan, ramp) { ramp.fault is :unclear_end }
  }
}

proof fn barriers_reopen_no_end(before: Drawing, after: Drawing, end: Place) {
  require adds_barriers(before, after)

  claim if is_way_in(after, end) { is_way_in(before, end) or is_unclear(before, end) }
  claim if is_way_out(after, end) { is_way_out(before, end) or is_unclear(before, end) }
}
