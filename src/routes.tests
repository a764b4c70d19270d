import ./agency { Stop }
import ./fixtures { agency_with, ana, ben, cleo, common, heath, on, visit, walk }
import ./week { LocalTime }

// Describes how a key that Ana has at `now` gets to Ben.
fn route_to_ben(stops: [Stop], deadline: Instant, now: LocalTime = on(:monday, "7:00")) -> Text {
  agency = Agency { ..agency_with(stops), as_of: now }
  calendar = Calendar(agency)
  routes = Network.new(agency, calendar).routes_from(:walker(ana), agency.now())
  route = shortest(routes, :walker(ben), deadline) else return "none"
  steps = route.handovers.map(step => {
    "{agency.holder_name(step.to)} {week.day_of(step.at).title} {week.clock_text(step.at)}"
  })

  steps.join(", ")
}

const friday = on(:friday, "12:00").instant()

test "a key has to be left at the office before it's fetched" {
  expect route_to_ben([visit(ana, :monday, "8:00"), visit(ben, :tuesday, "8:00")], friday)
    == "the office Mon 08:00, Ben Tue 08:00"
  expect route_to_ben([visit(ben, :monday, "8:00"), visit(ana, :monday, "8:15")], friday) == "none"
}

test "a third walker can carry a key from one park to another" {
  stops = [
    walk(ben, :monday, "13:20", common, []),
    walk(cleo, :monday, "13:00", common, []),
    walk(cleo, :monday, "9:00", heath, []),
    walk(ana, :monday, "9:00", heath, []),
  ]
  expect route_to_ben(stops, friday) == "Cleo Mon 09:30, Ben Mon 13:50"
}

test "the route with the fewest handovers wins, unless it's late" {
  stops = [
    visit(ana, :monday, "8:00"),
    visit(ben, :monday, "8:00"),
    walk(ana, :thursday, "9:00", heath, []),
    walk(ben, :thursday, "9:00", heath, []),
  ]
  expect route_to_ben(stops, friday) == "Ben Thu 09:30"
  expect route_to_ben(stops, on(:thursday, "9:30").instant())
    == "the office Mon 08:00, Ben Mon 08:00"
}

test "a meeting that's over is of no use until next week" {
  stops = [walk(ana, :monday, "9:00", heath, []), walk(ben, :monday, "9:00", heath, [])]
  expect route_to_ben(stops, friday, now: on(:monday, "10:29")) == "Ben Mon 10:29"
  expect route_to_ben(stops, friday, now: on(:monday, "10:30")) == "none"
  expect route_to_ben(stops, friday + minutes_per_week, now: on(:monday, "10:30"))
    == "Ben Mon 09:30"
}
