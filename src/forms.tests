import ./fixtures { agency_with, ana, heath, okafor, okafor_key, on, rex, visit, walk }

const usual = agency_with([walk(ana, :monday, "9:00", heath, [rex]), visit(ana, :friday, "8:00")])

fn complaint(form: Form) -> Text {
  _ = form.change() catch refusal { return refusal.reason }
  "none"
}

fn timed(start: Str, travel: Str, stay: Str) -> Form {
  :stop(StopForm {
    id: StopId(9),
    walker: ana,
    day: :sunday,
    site: :park(heath),
    start,
    travel,
    stay,
  })
}

test "a form that's sent back untouched changes nothing" {
  form = each(
    walker_form(usual, ana),
    park_form(usual, heath),
    home_form(usual, okafor),
    dog_form(usual, rex),
    key_form(usual, okafor_key),
    edit_stop(usual, StopId(1)),
    edit_stop(usual, StopId(2)),
  )
  expect changes.applied(changes.checked(usual), form.change(), usual.as_of).agency == usual
}

test "a new record gets an id of its own" {
  expect walker_form(usual, none) is :walker(form) and form.id == WalkerId(4)
  expect new_visit(usual, ana, :monday) is :stop(stop) and stop.id == StopId(3)
}

test "a dog needs a home, and a walk a park" {
  empty = Agency { as_of: on(:monday, "7:00") }
  expect dog_form(empty, none) fails Refusal { reason: "Add a home first." }
  expect new_walk(empty, ana, :monday) fails Refusal { reason: "Add a park first." }
}

test "a walker needs a name and a limit" {
  expect complaint(:walker(WalkerForm { id: ana, name: each("", " \u{a0}") })) == "It needs a name."
  expect complaint(:walker(WalkerForm { id: ana, name: "A", max_dogs: each("", "0", "-2", "2.5") }))
    == "The limit has to be a whole number, 1 or more."
}

test "a stop has to fit in its day" {
  expect complaint(timed("22:00", "30", "60")) == "none"
  expect complaint(timed("22:01", "30", "60")) == "It has to end by midnight."
  expect complaint(timed("noon", "30", "60")) == "Write the start as 9:30 or 14:00."
  expect complaint(timed("9:00", "30", "0")) == "The stay has to last at least a minute."
  expect complaint(timed("9:00", each("-1", "9223372036854775807"), "60"))
    == "Minutes have to be a whole number, and less than a day."
}
