import ./agency { HomeId, ParkId, WalkerId }
import ./fixtures {
  agency_with, ana, ben, cleo, common, heath, lind_key, milo, pip, rex, visit, walk,
}

fn verdict(stops: [Stop]) -> Text { verdict_on(agency_with(stops)) }

fn verdict_on(agency: Agency) -> Text {
  enforce(agency) catch violation { return violation.explain(agency) }
  "fine"
}

test "dogs that don't get along can share a park, but not a walk" {
  expect verdict([walk(ana, :monday, "9:00", heath, [milo, rex])])
    == "Rex and Milo don't get along, so they can't both be on Ana's Mon 09:00 walk."
  expect verdict([
    walk(ana, :monday, "9:00", heath, [milo]),
    walk(ben, :monday, "9:00", heath, [rex]),
  ]) == "fine"
}

test "a group may be as large as its walker's limit" {
  expect verdict([walk(ana, :monday, "9:00", heath, [rex, pip])]) == "fine"
  expect verdict([walk(cleo, :monday, "9:00", heath, [rex, pip])])
    == "Cleo's Mon 09:00 walk would be over its limit of 1 dog."
}

test "a walker's stops may touch, but not overlap" {
  morning = walk(ana, :monday, "9:00", heath, [])
  expect verdict([morning, visit(ana, :monday, each("8:45", "11:00"))]) == "fine"
  expect verdict([morning, visit(ana, :monday, "10:59")])
    == "Ana's Mon 09:00 walk would overlap Ana's Mon 10:59 office visit."
}

test "a dog can go out twice in a day, but not twice at once" {
  morning = walk(ana, :monday, "9:00", heath, [rex])
  expect verdict([morning, walk(ben, :monday, "11:00", common, [rex])]) == "fine"
  expect verdict([morning, walk(ben, :monday, "10:59", common, [rex])])
    == "Rex can't be on Ana's Mon 09:00 walk and Ben's Mon 10:59 walk at once."
  expect verdict([walk(ana, :monday, "9:00", heath, [rex, rex])])
    == "Rex is already on Ana's Mon 09:00 walk."
}

test "every id has to stand for a record, and the message says which entry's doesn't" {
  var agency = agency_with([walk(ana, :monday, "9:00", heath, [rex])])
  mistake = each(0..8)
  match mistake {
    0 => agency.dogs[pip].home = HomeId(9)
    1 => agency.feuds.push(Feud { dog: pip, rival: DogId(9) })
    2 => agency.keys[lind_key].home = HomeId(9)
    3 => agency.keys[lind_key].holder = :walker(WalkerId(9))
    4 => agency.stops[StopId(1)].walker = WalkerId(9)
    5 => agency.stops[StopId(1)].site = :park(ParkId(9))
    6 => agency.stops[StopId(1)].site = :office
    else => agency.stops[StopId(1)].dogs.push(DogId(9))
  }

  entry = match mistake {
    0 => "Dog 2 "
    1 => "The feud of dogs 2 and 9 "
    2 | 3 => "Key 2 "
    else => "Stop 1 "
  }

  expect verdict_on(agency).starts_with(entry)
}
