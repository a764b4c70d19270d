import ./agency { StopId }
import ./fixtures { agency_with, ana, ben, common, heath, milo, pip, rex, visit, walk }
import ./wording

// The visits that are suggested for the first dog on the first stop.
fn suggested(stops: [Stop]) -> List<Text> {
  agency = agency_with(stops)
  pickup = Pickup { stop: StopId(1), dog: stops[0].dogs[0] }
  :add_stops(visits, _) =
    suggest(Board(agency), pickup, agency.as_of) else panic("it only adds stops")
  visits.map(stop => wording.stop(agency, stop))
}

test "a key in the office only has to be fetched" {
  expect suggested([walk(ben, :tuesday, "9:10", heath, [milo])]) == ["Tue 5 Jan 08:45  Ben"]
  expect suggested([walk(ben, :tuesday, "7:00", heath, [milo])]) == ["Mon 4 Jan 18:45  Ben"]
}

test "another walker's key is dropped off first, when they're free" {
  stops = [walk(ben, :tuesday, "11:00", heath, [rex]), walk(ana, :tuesday, "9:00", common, [])]
  expect suggested(stops) == ["Tue 5 Jan 08:45  Ana", "Tue 5 Jan 10:45  Ben"]
}

test "a visit that's already planned is used" {
  stops = [walk(ben, :tuesday, "9:00", heath, [rex]), visit(ben, :monday, "16:00")]
  expect suggested(stops) == ["Mon 4 Jan 15:45  Ana"]
}

test "no visit helps if the key is in use, or the time has gone" {
  stops: List<Stop> = each(
    [walk(ben, :tuesday, "10:00", heath, [rex]), walk(ana, :tuesday, "9:00", heath, [pip])],
    [walk(ben, :monday, "7:10", heath, [milo])],
  )
  expect suggested(stops) fails Refusal { .. }
}

test "both walkers go to the office at once, if there's no time for one after the other" {
  stops = [walk(ben, :monday, "11:15", common, [rex]), walk(ana, :monday, "9:00", heath, [rex])]
  expect suggested(stops) == ["Mon 4 Jan 11:00  Ana", "Mon 4 Jan 11:00  Ben"]
  expect suggested(stops + [visit(ben, :monday, "11:00")]) == ["Mon 4 Jan 11:00  Ana"]
  expect suggested(stops + [visit(ana, :monday, "11:00")]) == ["Mon 4 Jan 11:00  Ben"]
}
