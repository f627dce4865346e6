import ./drawing

fn ramps_of(first_level: Str, second_level: Str) -> Ramps {
  pair_up(drawing.parse("Level 1\n{first_level}\nLevel 2\n{second_level}"))
}

// Also checks that no car may drive into the ramp.
fn faults_of(first_level: Str, second_level: Str) -> List<Fault> {
  ramps = ramps_of(first_level, second_level)
  expect ramps.landings.is_empty()
  ramps.unmatched.map(ramp => ramp.fault)
}

test "the arrows say which way each ramp goes" {
  ramps = ramps_of(">a <b", "a b<\nv")
  expect ramps.unmatched.is_empty()
  expect ramps.landings == Map.of_pairs([
    (Place { line: 2, column: 2 }, Car { place: Place { line: 5, column: 1 }, heading: :south }),
    (Place { line: 4, column: 3 }, Car { place: Place { line: 2, column: 4 }, heading: :west }),
  ])
}

test "a lane that runs past a ramp isn't part of it" {
  expect ramps_of(">a\n<<<", "a>\n<<<").landings.size == 1
}

test "two lanes may merge into a ramp" { expect ramps_of(">a<", "a>").landings.size == 1 }

test "each way that a ramp can fail to match" {
  expect faults_of(">a", "") == [:one_end]
  expect faults_of(">a", "b>") == [:one_end, :one_end]
  expect faults_of(">a", "a> a>") == [:too_many_ends]
  expect faults_of(">a a>", "") == [:same_level]
  expect faults_of(">a", ">a") == [:both_lead_in]
  expect faults_of("a>", "a>") == [:both_lead_out]
  expect faults_of(each(">a", "Xa"), each("a", "a+", "<a>", ">a>")) == [:unclear_end]
  expect faults_of(each("a", "+a", ">a>"), "a>") == [:unclear_end]
}

test "a barrier at either end closes a ramp, which still matches" {
  expect faults_of(">Xa", each("a>", "aX>")).is_empty()
  expect faults_of(">a", "aX>").is_empty()
}

test "a barrier on the extra arrow of an unclear end opens the ramp" {
  expect faults_of(">a", ">a>") == [:unclear_end]
  expect ramps_of(">a", "Xa>").landings.size == 1
}

test "a wall in place of a barrier leaves another lane's bend to be taken for the ramp's arrow" {
  expect ramps_of(">a", ".a#\n>v").landings.size == 1
}

test "a ramp is in doubt only if one end has both a barrier and a shared arrow" {
  expect faults_of(each(">a", "Xa"), ".aX\n>v") == [:maybe_closed]
  expect ramps_of(">a", each(".a\n>v", ".aX\n.v")).landings.size == 1
  expect ramps_of(">aX<", "a>").landings.size == 1
}

test "an arrow may be shared if a barrier is to its left or right, but not if one is ahead" {
  expect faults_of(each(">a", "Xa", "a>"), each(".aX\nXv", "Xa\n.vX", "a>>\nXXX"))
    == [:maybe_closed]
  expect ramps_of(">a", each(".a\nXvX", "Xa>X")).landings.size == 1
}

test "the reasons that come before a ramp's being in doubt" {
  in_doubt = each(".aX\n>v", ".aX\nXv")
  expect faults_of("", in_doubt) == [:one_end]
  expect faults_of(">a >a", in_doubt) == [:too_many_ends]
  expect faults_of("", ">a\n\n{in_doubt}") == [:same_level]
  expect faults_of(each("a", ">a>"), in_doubt) == [:unclear_end]
}

// A level with ramp a's end in the middle, and `own` on the first square of the ramp's lane.
// Another lane goes `inward` to a square on the end's `side`, and goes `onward` from there.
fn end_beside_lane(
  own: Char,
  own_side: Direction,
  side: Direction,
  inward: Direction,
  onward: Direction,
) -> Text {
  end = Place { line: 2, column: 2 }
  passing = step(end, side)
  var rows: List<List<Text>> = List.filled(5, List.filled(5, "."))
  for (place, symbol) in [
    (step(passing, opposite(inward)), arrow_for(inward)),
    (passing, arrow_for(onward)),
    (step(end, own_side), own),
    (end, 'a'),
  ] {
    rows[place.line][place.column] = "{symbol}"
  }

  rows.map(row => row.join("")).join("\n")
}

fn step(place: Place, way: Direction) -> Place { place.beside(way) else panic("off the page") }
fn arrow_for(way: Direction) -> Char { Char("^>v<"[Int(way)]) }

test "a barrier on a ramp's own arrow closes it, however another lane passes that end" {
  (own_side, side) = (each(Direction.all), each(Direction.all))
  (inward, onward) = (each(Direction.all), each(Direction.all))
  is_separate_lane = side != own_side and inward != side and onward != opposite(side)
  if not is_separate_lane or onward == opposite(inward) { return }

  closed = end_beside_lane('X', own_side, side, inward, onward)
  expect ramps_of(each(">a", "a>"), closed).landings.is_empty()

  // Without the barrier it's open, unless the other lane could be taken for a second way off it.
  open = end_beside_lane(arrow_for(own_side), own_side, side, inward, onward)
  expect ramps_of(">a", open).landings.is_empty() == (onward == side)
}
