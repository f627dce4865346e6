// Puts a work order into words. It's worked out on the usual drawing, and names the main one's
// levels and lines.
part of report

pub fn write_order(usual: Drawing, drawn: Drawing, space_count: Size, order: WorkOrder) -> Text {
  usable = space_count - order.lost.size
  entrances = order.entrances_to_shut.map(place => drawn_label(usual, drawn, place))
  no_entries = order.no_entries.map(sign => {
    "{drawn_label(usual, drawn, sign.place)}: no entry going {sign.toward.name}"
  })

  "Usable spaces: {usable.with_commas()} of {space_count.with_commas()}.\n"
    + section("Entrances to shut", entrances)
    + section("No entry signs", no_entries)
    + section("Signs to change", sign_change_lines(usual, drawn, order))
    + section("Spaces lost", lost_space_lines(usual, drawn, order))
}

// The level isn't found from the new line, since that may be past the end of a shorter level.
fn drawn_label(usual: Drawing, drawn: Drawing, place: Place) -> Text {
  spot = spot_of(usual, place)
  square_label(drawn.levels[spot.level], place_of(drawn, spot))
}

fn sign_change_lines(usual: Drawing, drawn: Drawing, order: WorkOrder) -> List<Text> {
  var lines = List<Text>(), junction: Place? = none
  for car, change in order.sign_changes {
    if junction != car.place { lines.push(drawn_label(usual, drawn, car.place)) }
    junction = car.place
    lines.push(
      "  {approach(usual, car)}: {wording(change.sign)} (usually {wording(change.usually)})"
    )
  }

  lines
}

fn lost_space_lines(usual: Drawing, drawn: Drawing, order: WorkOrder) -> List<Text> {
  var runs = List<Run>()
  for place, loss in order.lost { add_to_runs(edit runs, place, loss.message) }
  runs.map(run => {
    spot = spot_of(usual, run.first)
    run_line(drawn.levels[spot.level], Run { ..run, first: place_of(drawn, spot) })
  })
}
