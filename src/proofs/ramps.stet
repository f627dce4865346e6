// The step from a list of a ramp's ends to the whole drawing.
part of ramps

proof fn verdict_fits_drawing(plan: Drawing, name: Char, ends: [Place]) {
  require ends.size > 0 and are_ends_of(plan, name, ends)

  claim is_unmatched(plan, name) == not are_agreed(plan, ends)
  claim every start: Place {
    every landing: Car {
      (plan.at(start) == :ramp(name) and is_open(plan, start, landing))
        == are_open(plan, ends, start, landing)
    }
  }

  prove every start: Place {
    every end: Place {
      is_pair(plan, name, start, end)
        == (ends is [first, second]
          and ((start == first and end == second) or (start == second and end == first)))
    }
  } by {
    prove if ends.size > 2 {
      ends.has(ends[0]) and ends.has(ends[1]) and ends.has(ends[2])
    }
  }
}
