import ./closure
import ./helpers { car_at, garage_of }

// Returns the garage with the squares that `rows` closes, and the usual drawing's survey.
fn closure_of(usual_rows: [Str], rows: [Str]) -> (Garage, Survey) {
  usual = garage_of(usual_rows)
  found = survey.of(usual)
  expect found.is_all_clear()
  (usual.with_closed(closure.closed_squares(usual.plan, garage_of(rows).plan)), found)
}

fn order_for(usual_rows: [Str], rows: [Str]) -> WorkOrder {
  (garage, usual) = closure_of(usual_rows, rows)
  of(garage, usual)
}

fn no_entry(line: Size, column: Size, toward: Direction) -> NoEntry {
  NoEntry { place: Place { line, column }, toward }
}

test "an entrance is shut if it leads to no exit, unless it's closed already" {
  order = order_for(["I>O", "I>O", "I>O"], ["IXO", "XXO", "I>O"])
  expect order.entrances_to_shut == [Place { line: 2, column: 1 }]
  expect order.no_entries.is_empty()
}

test "an entrance that still has a way out gets a no entry sign on its other lane" {
  order = order_for(["O<I>O"], ["O<I>X"])
  expect order.entrances_to_shut.is_empty() and order.no_entries == [no_entry(2, 3, :east)]
}

test "a move onto a closed square needs no sign" {
  expect order_for(["O<I>O"], ["O<IXO"]).no_entries.is_empty()
}

test "the no entry signs at one place go north, east, south, west, whoever meets them first" {
  // On line 3, the driver going north is looked at first, and can turn west but not south.
  expect order_for(["..I", "O<+O", "O<+I"], ["..I", "X<+O", "X<+I"]).no_entries
    == [no_entry(3, 3, :south), no_entry(3, 3, :west), no_entry(4, 3, :west)]
}

test "a turn that only a parked car can take has a sign just while it can leave" {
  // All who drive in come to column 2 from the east, so they can't turn that way.
  usual = [".SI", "O++>O"]
  expect order_for(usual, [".SI", "O++XO"]).no_entries == [no_entry(3, 2, :east)]
  expect order_for(usual, [".SX", "O++XO"]).no_entries == [no_entry(3, 2, :east)]
  expect order_for(usual, [".#I", "O++XO"]).no_entries.is_empty()
}

test "a space is lost for the first reason that's true" {
  order = order_for([".PPPP", "I>>>>O"], [".#PPP", "I>>X>O"])
  expect order.lost.values() == [:closed, :cant_leave, :cant_leave, :can_still_leave]
}

test "a space doesn't turn to another lane when its own is closed" {
  order = order_for(["I>>O", ".N", "I>>O"], ["IX>O", ".N", "I>>O"])
  expect order.lost.values() == [:cant_leave]
}

test "only the signs that differ are listed, and none for coming from a closed space" {
  order = order_for(["..P", "I>+O", "..v", "..O"], ["..#", "I>+X", "..v", "..O"])
  expect order.sign_changes == Map.of_pairs([
    (car_at(3, 3, :east), SignChange { sign: :go(:right), usually: :go(:straight) }),
  ])
  expect order_for(["I>+O", "..v", "..O"], ["I>+O", "..X", "..O"]).sign_changes.is_empty()
}

// Returns the cars whose signs are listed in the whole order, and those that `keep_signs` leaves.
fn changes_for(usual_rows: [Str], rows: [Str]) -> (List<Car>, List<Car>) {
  (garage, usual) = closure_of(usual_rows, rows)
  order = of(garage, usual)
  (order.sign_changes.keys(), keep_signs(garage, usual, order).sign_changes.keys())
}

// Here X is drawn over the arrow before an exit.
fn changes_with_exits_barred(rows: [Str]) -> (List<Car>, List<Car>) {
  usual = rows.map(row => row.replace("X", ">"))
  changes_for(usual.map(row => row[..]), rows)
}

test "a sign is kept if its way is only longer, for drivers from a lane or a space" {
  rows = ["..P", "I>++XO", "..vv", "..vv", "..vv", "..Ov", "...O"]
  expect changes_with_exits_barred(rows)
    == ([car_at(3, 3, :east), car_at(3, 3, :south), car_at(3, 4, :east)], [car_at(3, 4, :east)])
}

test "a sign isn't kept if it points at a closed square, or down a lane with no way out" {
  lane = each("I>+XO", "I>+>XO")
  expect changes_with_exits_barred([lane, "..v", "..v", "..v", "..O"]).1 == [car_at(2, 3, :east)]
}

test "a sign that has to say that there's no way out isn't kept" {
  expect changes_with_exits_barred(["I>+>XO"]).1 == [car_at(2, 3, :east)]
}

test "a sign isn't kept if the signs would bring drivers back to it, with or without spaces" {
  rows = [each(".PP", ""), "I>>+>+XO", "..^v.v", "..^v.v", "..^v.v", "..^v.v", "..^O.v", "..^<<<"]
  expect changes_with_exits_barred(rows).1 == [car_at(3, 4, :east), car_at(3, 6, :east)]
}

test "a sign is kept if drivers come back to its junction by another way in" {
  rows = ["..v<<", "..v.^", "I>+>+XO", "..v", "..v", "..v", "..v", "..O"]
  (changed, still_changed) = changes_with_exits_barred(rows)
  expect changed == [car_at(4, 3, :east), car_at(4, 3, :south), car_at(4, 5, :east)]
  expect still_changed == [car_at(4, 3, :south), car_at(4, 5, :east)]
}

test "only the sign nearest an exit is changed on a circle, and none that leads into it" {
  rows = [
    "I+>>+>+>+XO",
    ".v.^v.v.v",
    ".v.^v.v.v",
    ".v.^v.v.v",
    ".v.^v.v.v",
    ".v.^v.v.v",
    ".v.^v.v.v",
    ".v.^v.v.v",
    ".v.^v.O.v",
    ".v.^O...v",
    ".v.^<<<<<",
    ".O",
  ]
  (changed, still_changed) = changes_with_exits_barred(rows)
  expect changed == [2, 5, 7, 9].map(column => car_at(2, column, :east))
  expect still_changed == [car_at(2, 7, :east), car_at(2, 9, :east)]
}
