import ./drawing

fn ramps_of(first_level: Str, second_level: Str) -> Ramps {
  pair_up(drawing.parse("Level 1\n{first_level}\nLevel 2\n{second_level}"))
}

// Also checks that no car may drive into the ramp.
fn faults_of(first_level: Str, second_level: Str) -> List<Fault> {
  ramps = ramps_of(first_level, second_level)
  expect ramps.landings.is_empty()
  ramps.unmatched.map(ramp => ramp.fault)
}

test "the arrows say which way each ramp goes" {
  ramps = ramps_of(">a <b", "a b<\nv")
  expect ramps.unmatched.is_empty()
  expect ramps.landings == Map.of_pairs([
    (Place { line: 2, column: 2 }, Car { place: Place { line: 5, column: 1 }, heading: :south }),
    (Place { line: 4, column: 3 }, Car { place: Place { line: 2, column: 4 }, heading: :west }),
  ])
}

test "a lane that runs past a ramp isn't part of it" {
  expect ramps_of(">a\n<<<", "a>\n<<<").landings.size == 1
}

test "two lanes may merge into a ramp" { expect ramps_of(">a<", "a>").landings.size == 1 }

test "each way that a ramp can fail to match" {
  expect faults_of(">a", "") == [:one_end]
  expect faults_of(">a", "b>") == [:one_end, :one_end]
  expect faults_of(">a", "a> a>") == [:too_many_ends]
  expect faults_of(">a a>", "") == [:same_level]
  expect faults_of(">a", ">a") == [:both_lead_in]
  expect faults_of("a>", "a>") == [:both_lead_out]
  expect faults_of(each(">a", "Xa"), each("a", "a+", "<a>", ">a>")) == [:unclear_end]
  expect faults_of(each("a", "+a", ">a>"), "a>") == [:unclear_end]
}

test "a barrier at either end closes a ramp, which still matches" {
  expect faults_of(">Xa", each("a>", "aX>")).is_empty()
  expect faults_of(">a", "aX>").is_empty()
}
