// Puts a work order into words. It's worked out on the usual drawing, and names the main one's
// levels and lines.
part of report

pub fn write_order(usual: Drawing, drawn: Drawing, space_count: Size, order: WorkOrder) -> Text {
  usable = space_count - order.lost.size
  entrances = order.entrances_to_shut.map(place => "{drawn_label(usual, drawn, place)}")
  no_entries = order.no_entries.map(sign => {
    "{drawn_label(usual, drawn, sign.place)}: no entry going {sign.toward.name}"
  })

  "Usable spaces: {usable.with_commas()} of {space_count.with_commas()}.\n"
    + section("Entrances to shut", entrances)
    + section("No entry signs", no_entries)
    + section("Signs to change", sign_change_lines(usual, drawn, order))
    + section("Spaces lost", lost_space_lines(usual, drawn, order))
}

// Carries a place in the usual drawing over to the main one.
fn drawn_label(usual: Drawing, drawn: Drawing, place: Place) -> Label {
  spot_label(drawn, spot_of(usual, place))
}

fn sign_change_lines(usual: Drawing, drawn: Drawing, order: WorkOrder) -> List<Text> {
  junction_lines(
    order.sign_changes,
    place => "{drawn_label(usual, drawn, place)}",
    (car, change) => "{sign_line(usual, car, change.sign)} (usually {wording(change.usually)})",
  )
}

fn lost_space_lines(usual: Drawing, drawn: Drawing, order: WorkOrder) -> List<Text> {
  var runs = List<Run>()
  for place, loss in order.lost { add_to_runs(edit runs, place, loss.message) }
  runs.map(run => run_line(drawn_label(usual, drawn, run.first), run))
}
