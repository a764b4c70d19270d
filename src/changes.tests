import ./fixtures {
  agency_with, ana, approved, ben, cleo, common, heath, lind, milo, okafor, okafor_key, on, pip,
  rex, say_of_all, stranded, walk,
}

const anas_walk = StopId(1)
const bens_walk = StopId(2)

fn after(steps: [Change]) -> Agency {
  var board = checked(agency_with([
    walk(ana, :monday, "9:00", heath, [rex, pip]),
    walk(ben, :monday, "9:00", heath, [milo]),
  ]))
  for change in steps { board = applied(board, change, on(:monday, "8:00")) }
  board.agency
}

test "a dog moves to another walk, or to another place in its own" {
  pickup = Pickup { stop: anas_walk, dog: pip }
  expect after([:move_dog(pickup, bens_walk, 0)]).stops.map((_, stop) => stop.dogs)
    == [[rex], [pip, milo]]
  expect after([:move_dog(pickup, anas_walk, 0)]).stops[anas_walk].dogs == [pip, rex]
}

test "a rule can't be broken from the other side" {
  expect after([:toggle_feud(Feud { dog: pip, rival: rex })]) fails Refusal {
    reason: "Pip and Rex don't get along, so they can't both be on Ana's Mon 09:00 walk.",
  }

  expect after([:set_walker(ana, Walker { name: "Ana", max_dogs: 1 })]) fails Refusal {
    reason: "Ana's Mon 09:00 walk would be over its limit of 1 dog.",
  }
}

test "either dog can end a feud" {
  expect after([:toggle_feud(Feud { dog: milo, rival: rex })]).feuds.is_empty()
}

test "a name can't be used twice, however it's capitalized" {
  expect after([:set_park(common, Park { name: "HEATH" })]) fails Refusal {
    reason: "The name HEATH is taken. Add something to tell the two apart.",
  }

  expect after([:set_park(heath, Park { name: "HEATH" })]).parks[heath].name == "HEATH"
}

test "neither a walker nor a park can have the office's name" {
  name = each("the office", "The Office")
  change: Change =
    each(:set_walker(cleo, Walker { name, max_dogs: 1 }), :set_park(common, Park { name }))
  expect after([change]) fails Refusal {
    reason: "The name {name} is taken. Add something to tell the two apart.",
  }
}

test "dogs may share a name, unless they share a home" {
  expect after([:set_dog(milo, Dog { name: "Rex", home: lind })]).dogs[milo].name == "Rex"
  expect after([:set_dog(pip, Dog { name: "Rex", home: okafor })]) fails Refusal { .. }
}

test "a new home comes with one key, and each copy gets its own number" {
  home = HomeId(3)
  agency = after([
    :set_home(home, Home { owner: "Wu", address: "" }),
    :set_home(home, Home { owner: "Wu", address: "8 Mill Lane" }),
    :set_key(KeyId(9), home, :walker(ben)),
    :set_key(KeyId(9), home, :walker(cleo)),
  ])
  copies = agency.keys_of(home)
    .map(id => "{agency.key_name(id)}: {agency.holder_name(agency.keys[id].holder)}")
  expect copies == ["Wu key 1: the office", "Wu key 2: Cleo"]
}

test "nothing is removed while a key or a walk depends on it" {
  expect after([:remove_walker(ana)]) fails Refusal { reason: "Ana still has Okafor key 1." }
  expect after([:remove_walker(ben)]) fails Refusal {
    reason: "Change or remove Ben's Mon 09:00 walk first.",
  }

  expect after([:remove_park(heath)]) fails Refusal {
    reason: "Change or remove Ana's Mon 09:00 walk first.",
  }

  expect after([:remove_home(lind)]) fails Refusal { reason: "Milo still lives there." }
  expect after([:remove_dog(rex), :remove_dog(pip), :remove_home(okafor)]) fails Refusal {
    reason: "Ana still has Okafor key 1.",
  }
}

test "a walker or a park that nothing depends on is removed" {
  agency = after([:remove_walker(cleo), :remove_park(common)])
  expect agency.walkers_by_name() == [ana, ben] and agency.parks_by_name() == [heath]
}

test "a dog takes its pickups and feuds with it, and a home its keys" {
  agency = after([:remove_dog(milo), :remove_home(lind)])
  expect agency.stops[bens_walk].dogs.is_empty() and agency.feuds.is_empty()
  expect agency.keys.keys() == [okafor_key]
}

test "once a handover is due, the manager has to say whether it happened" {
  board = checked(agency_with([
    walk(ana, :monday, "9:00", heath, []),
    walk(ben, :monday, "9:00", heath, []),
    walk(ben, :tuesday, "9:00", heath, [rex]),
  ]))
  now = on(:monday, "10:30")
  expect applied(board, each(Change.remove_walker(cleo), :check_in), now) fails Refusal {
    reason: "Some handovers are due. Check the keys in first.",
  }

  done = applied(board, :check_in, now, say_of_all(board.key_moves(), true))
  expect done.agency.keys[okafor_key].holder == :walker(ben) and stranded(done).is_empty()
  missed = applied(board, :check_in, now, say_of_all(board.key_moves(), false))
  expect missed.agency.keys[okafor_key].holder == :walker(ana) and approved(missed).is_empty()
}
