import ./fixtures { agency_with, ana, ben, common, heath, milo, on, pip, rex, visit, walk }

test "a walk is at the park between collecting its dogs and bringing them home" {
  stop = walk(ana, :tuesday, "9:00", heath, [rex])
  expect stop.slot() == Slot { start: 33 * 60, end: 35 * 60 }
  expect stop.on_site(on(:tuesday, "0:00").date)
    == Period { start: on(:tuesday, "9:30").instant(), end: on(:tuesday, "10:30").instant() }
}

test "a day's plan has one walker's stops in order" {
  agency = agency_with([
    walk(ana, :monday, "9:00", heath, []),
    visit(ben, :monday, "8:00"),
    visit(ana, :monday, "8:00"),
    visit(ana, :tuesday, "8:00"),
  ])
  names = day_plan(agency.usual_day(:monday), ana).map(id => agency.stop_name(id))
  expect names == ["Ana's Mon 08:00 office visit", "Ana's Mon 09:00 walk"]
}

test "a feud goes both ways" {
  agency = agency_with([])
  expect agency.rivals_of(rex) == [milo] and agency.rivals_of(milo) == [rex]
  expect agency.rivals_of(pip).is_empty()
}

test "names are listed in order, whatever their case" {
  var agency = agency_with([])
  agency.parks[common].name = "common"
  expect agency.parks_by_name() == [common, heath]
}
