import ./drawing

// Draws each space as the side that it opens to, as ? if that's unclear, or as - if it has no lane.
fn openings_of(rows: [Str]) -> List<Text> {
  plan = drawing.parse("Level 1\n{rows.join("\n")}")
  var marked = List<Text>()
  for row_index, row in rows {
    var text = ""
    for index, symbol in row.char_list() {
      place = Place { line: row_index + 2, column: index + 1 }
      text.add(if plan.at(place) is :space(_) { mark(opening(plan, place)) } else { "{symbol}" })
    }

    marked.push(text)
  }

  marked
}

fn mark(found: Opening) -> Text {
  match found {
    :toward(side) => side.name[..1].upper_ascii()
    :no_lane => "-"
    :unclear => "?"
  }
}

test "a space opens onto the only lane that it touches" {
  expect openings_of([".P.", "P+P", ".P."]) == [".S.", "E+W", ".N."]
  expect openings_of(["PP", ">>", "PP", "PP"]) == ["SS", ">>", "NN", "--"]
}

test "entrances, exits and ramps aren't lanes" { expect openings_of(["IPO", ".a."])[0] == "I-O" }

test "a space at the end of a row opens the same way as the row" {
  expect openings_of([">>>>v", "^PPPv", "^PPPv", "^<<<<"]) == [">>>>v", "^NNNv", "^SSSv", "^<<<<"]
  expect openings_of([">>>v", "^PPv", "^PPv", "^PPv", "^<<<"])
    == [">>>v", "^WEv", "^WEv", "^WEv", "^<<<"]
}

test "nothing is guessed" {
  expect openings_of([">>>", "PPP", "<<<"])[1] == "???"

  // The corner could belong to either row.
  expect openings_of([">>>", "^PP", "^P."]) == [">>>", "^?N", "^W."]
}

test "the drawing can give the side" {
  expect openings_of([">>>>>", "NP.SE", "<<<<<"])[1] == "NN.S-"
}

test "a space that faces a barrier doesn't turn to another lane" {
  expect openings_of([">XXX", "^PPP", "^..."])[1] == "^NNN"
  expect openings_of(["X", "P", "<"])[1] == "?"
}

test "a barrier in the middle of a long row of spaces leaves its neighbours alone" {
  expect openings_of([">>>>>", "PPXPP", "PPPPP", "<<<<<"]) == [">>>>>", "NNXNN", "SSSSS", "<<<<<"]
}

test "a barrier on a space is taken for a lane, and a wall on a lane turns its spaces round" {
  expect openings_of(["P#P", ">>>"])[0] == "S#S"
  expect openings_of(["PXP", ">>>"])[0] == "?X?"
  expect openings_of([">XXX", "^PPP"])[1] == "^NNN"
  expect openings_of([">###", "^PPP"])[1] == "^W--"
}
