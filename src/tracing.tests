import ./agency { DoorKey }
import ./fixtures {
  agency_with, ana, ben, cleo, common, heath, okafor, okafor_key, pip, rex, visit, walk,
}

const spare = KeyId(3)

fn with_spare(take agency: Agency, holder: Holder) -> Agency {
  agency.keys[spare] = DoorKey { home: okafor, number: 2, holder }
  agency
}

fn path(agency: Agency, key: KeyId) -> Text {
  steps = trace_keys(agency, Calendar(agency))[key].handovers.map(step => {
    "{agency.holder_name(step.to)} {week.day_of(step.at).title} {week.clock_text(step.at)}"
  })

  steps.join(", ")
}

test "a key follows a dog to another walker, and comes back" {
  agency = agency_with([
    walk(ana, :monday, "9:00", heath, [rex]),
    walk(ana, :monday, "13:00", heath, []),
    walk(ben, :monday, "13:00", heath, []),
    walk(ben, :tuesday, "9:00", heath, [rex]),
    visit(ben, :tuesday, "16:00"),
    visit(ana, :wednesday, "8:00"),
    walk(ana, :wednesday, "9:00", heath, [rex]),
  ])
  each_week = "Ben Mon 13:30, the office Tue 16:00, Ana Wed 08:00"
  expect path(agency, okafor_key) == "{each_week}, {each_week}"
}

test "a walker doesn't give away a key that they need to take a dog home" {
  agency = agency_with([
    walk(ana, :monday, "9:00", heath, [rex]),
    walk(ben, :monday, "9:00", heath, []),
    walk(ben, :tuesday, "9:00", heath, [pip]),
  ])
  expect path(agency, okafor_key) == ""

  // With two copies, she can spare one.
  doubled = with_spare(agency, :walker(ana))
  expect path(doubled, okafor_key) == "" and path(doubled, spare) == "Ben Mon 09:30"
}

test "the nearest copy is passed over if only it can reach a later walk" {
  stops = [
    walk(ana, :monday, "9:00", heath, []),
    walk(ben, :monday, "9:00", heath, []),
    visit(ana, :monday, "16:00"),
    walk(ana, :tuesday, "9:00", heath, [rex]),
    walk(ben, :wednesday, "9:00", heath, [rex]),
  ]
  agency = with_spare(agency_with(stops), :office)
  expect path(agency, okafor_key) == "Ben Mon 09:30" and path(agency, spare) == "Ana Mon 16:00"
}

test "a walk that no key can reach doesn't hold up the ones after it" {
  agency = agency_with([
    walk(cleo, :monday, "9:00", common, [rex]),
    walk(ana, :monday, "9:00", heath, []),
    walk(ben, :monday, "9:00", heath, []),
    walk(ben, :tuesday, "9:00", heath, [rex]),
  ])
  expect path(agency, okafor_key) == "Ben Mon 09:30"
}
