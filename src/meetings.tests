import ./fixtures { agency_with, ana, ben, common, heath, visit, walk }

fn described(stops: [Stop]) -> List<Text> {
  agency = agency_with(stops)
  calendar = Calendar(agency)
  calendar.days.keys()[..7].flat_map(date => find(calendar, date)).map(meeting => {
    who = "{agency.holder_name(meeting.one)} and {agency.holder_name(meeting.other)}"
    "{who} {week.clock_text(meeting.period.start)}-{week.clock_text(meeting.period.end)}"
  })
}

test "two walkers meet for as long as they're both in the park" {
  stops = [walk(ana, :monday, "9:00", heath, []), walk(ben, :monday, "9:59", heath, [])]
  expect described(stops) == ["Ana and Ben 10:29-10:30"]
}

test "they don't meet on the way, in different parks or on different days" {
  other = each(
    walk(ben, :monday, "10:00", heath, []),
    walk(ben, :monday, "9:00", common, []),
    walk(ben, :tuesday, "9:00", heath, []),
  )
  expect described([walk(ana, :monday, "9:00", heath, []), other]).is_empty()
}

test "walkers who visit the office together each deal with the office" {
  expect described([visit(ana, :monday, "8:00"), visit(ben, :monday, "8:00")])
    == ["Ana and the office 08:00-08:15", "Ben and the office 08:00-08:15"]
}
