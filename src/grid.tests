import ./fixtures { agency_with, ana, ben, cleo, heath, on, pip, rex, visit, walk }

const monday =
  agency_with([walk(ana, :monday, "9:00", heath, [rex, pip]), visit(cleo, :monday, "8:00")])

const pips_pickup = Entry.dog(Pickup { stop: StopId(1), dog: pip })

test "the cursor goes through every line and every empty cell, and stops at the ends" {
  var cursor = Cursor.on(monday, pips_pickup)
  cursor.move_down(monday)
  expect cursor.walker(monday) == ben and cursor.entry(monday) is none
  for _ in 0..5 { cursor.move_down(monday) }
  expect cursor.entry(monday) == :stop(StopId(2))
  for _ in 0..2 { cursor.move_up(monday) }
  expect cursor.entry(monday) == pips_pickup
  for _ in 0..5 { cursor.move_up(monday) }
  expect cursor.entry(monday) == :stop(StopId(1))
}

test "the week wraps around" {
  var cursor = Cursor.on(monday, pips_pickup)
  cursor.move_by_days(monday, -1)
  expect cursor == Cursor { day: :sunday }
}

test "there's nothing to point at without walkers" {
  empty = Agency { as_of: on(:monday, "7:00") }
  var cursor = Cursor.on(monday, pips_pickup)
  cursor.settle(empty)
  cursor.move_down(empty)
  expect cursor == Cursor { day: :monday } and cursor.entry(empty) is none
}
