// Why a search from the barriers that close something finds just their patches.
part of closure

// The search leaves out no added barrier that closes something, or touches one that it found.
spec fn is_complete(usual: Drawing, drawn: Drawing, found: [Spot]) -> Bool {
  every spot: Spot {
    if is_added_barrier(usual, drawn, spot)
        and (square_at(usual, spot) is not :wall
          or any next in found { share_a_side(spot, next) }) {
      found.has(spot)
    }
  }
}

// All that it finds are added barriers that close something, or touch one that it found earlier.
spec fn is_earned(usual: Drawing, drawn: Drawing, found: [Spot]) -> Bool {
  every i in 0..found.size {
    is_added_barrier(usual, drawn, found[i])
      and (square_at(usual, found[i]) is not :wall
        or any earlier in 0..i { share_a_side(found[i], found[earlier]) })
  }
}

proof fn search_finds_patches(usual: Drawing, drawn: Drawing, found: List<Spot>) {
  require is_complete(usual, drawn, found)
  require is_earned(usual, drawn, found)

  claim every spot: Spot {
    is_stray(usual, drawn, spot) == (is_added_barrier(usual, drawn, spot) and not found.has(spot))
  }

  prove every spot: Spot {
    every steps: Int {
      if closes_within(usual, drawn, spot, steps) { found.has(spot) }
    }
  } by {
    finds_all_within(usual, drawn, found, spot, steps)
  }

  prove every i in 0..found.size { closes_within(usual, drawn, found[i], i) } by {
    finds_no_stray(usual, drawn, found, i, i)
  }
}

proof fn finds_all_within(usual: Drawing, drawn: Drawing, found: [Spot], spot: Spot, steps: Int) {
  require is_complete(usual, drawn, found)
  decreases max(steps + 1, 0)

  claim if closes_within(usual, drawn, spot, steps) { found.has(spot) }

  if steps >= 0 {
    prove every next: Spot {
      if closes_within(usual, drawn, next, steps - 1) { found.has(next) }
    } by {
      finds_all_within(usual, drawn, found, next, steps - 1)
    }
  }
}

proof fn finds_no_stray(usual: Drawing, drawn: Drawing, found: [Spot], i: Int, steps: Int) {
  require is_earned(usual, drawn, found)
  require 0 <= i < found.size and i <= steps
  decreases i

  claim closes_within(usual, drawn, found[i], steps)

  prove every earlier in 0..i { closes_within(usual, drawn, found[earlier], steps - 1) } by {
    finds_no_stray(usual, drawn, found, earlier, steps - 1)
  }
}
