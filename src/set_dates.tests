import ./agency { Dog, Park, ParkId }
import ./board { Pickup }
import ./changes { Change }
import ./fixtures {
  after_all, ana, anas_monday, at_time, ben, bens_monday, cleo, cleos_monday, common, heath,
  january, milo, okafor, outing_on, pickup_on, pip, rex, rex_to_ben, stops_of, three_homes, walk,
}

const anas_walk = outing_on(11, anas_monday)

const walk_to_cleo =
  Change.by_date(:edit_stop(anas_walk, january(11), walk(cleo, :monday, "9:00", heath, [])))

const walk_to_tuesday =
  Change.by_date(:edit_stop(anas_walk, january(12), walk(ana, :tuesday, "9:00", heath, [])))

const walk_off = Change.by_date(:remove_stop(anas_walk))
const rex_off = Change.by_date(:remove_pickup(pickup_on(11, anas_monday, rex)))

const weekly_rex = Pickup { stop: anas_monday, dog: rex }
const add_milo = Change.add_pickup(Pickup { stop: anas_monday, dog: milo })
const start_later = Change.set_stop(anas_monday, walk(ana, :monday, "9:30", heath, [rex]))

// A date's walks with dogs after a weekly change, and the days in January that held it back.
fn outcome(dated: Change, weekly: Change, day: Int = 11) -> (List<Text>, List<Int>) {
  (before, after) = (after_all([dated]), after_all([dated, weekly]))
  walks = stops_of(after, day).filter(line => line.words().count() > 3)
  (walks, held_back(before.agency, after.agency).map(date => date.day))
}

const pips: Text = "Ben 09:00 Common Pip"

test "a weekly change reaches a changed date" {
  expect outcome(rex_to_ben, :add_pickup(Pickup { stop: bens_monday, dog: milo }))
    == (["Ben 09:00 Common Pip Rex Milo"], [])
  expect outcome(rex_to_ben, :set_stop(bens_monday, walk(ben, :monday, "9:30", heath, [pip])))
    == (["Ben 09:30 Heath Pip Rex"], [])
  expect outcome(walk_to_cleo, add_milo) == ([pips, "Cleo 09:00 Heath Rex Milo"], [])
  expect outcome(walk_to_tuesday, add_milo, 12) == (["Ana 09:00 Heath Rex Milo"], [])
  expect outcome(walk_to_tuesday, :remove_pickup(weekly_rex), 12) == ([], [])
}

test "a dog stays as it was left, and the date is named unless the usual week now agrees" {
  expect outcome(
    rex_to_ben,
    each(Change.move_dog(weekly_rex, cleos_monday, 0), :remove_pickup(weekly_rex)),
  ) == (["Ben 09:00 Common Pip Rex"], [11])
  expect outcome(rex_off, :move_dog(weekly_rex, cleos_monday, 0)) == ([pips], [11])
  expect outcome(rex_to_ben, :move_dog(weekly_rex, bens_monday, 1))
    == (["Ben 09:00 Common Pip Rex"], [])
  expect outcome(rex_off, :remove_pickup(weekly_rex)) == ([pips], [])
}

test "a stop keeps what was set for it, and one that was removed stays removed" {
  expect outcome(walk_to_cleo, start_later) == ([pips, "Cleo 09:00 Heath Rex"], [11])
  expect outcome(walk_to_tuesday, start_later, 12) == (["Ana 09:00 Heath Rex"], [11, 12])
  expect outcome(walk_off, each(start_later, add_milo)) == ([pips], [11])
}

test "a weekly walk that goes to another day stays on a date for the dog that was put on it" {
  to_tuesday = Change.set_stop(bens_monday, walk(ben, :tuesday, "9:00", common, [pip]))
  expect outcome(rex_to_ben, to_tuesday) == (["Ben 09:00 Common Rex"], [11])
  expect outcome(rex_to_ben, to_tuesday, 12).0 == [pips]

  back = Change.set_stop(bens_monday, three_homes().stops[bens_monday])
  expect stops_of(after_all([rex_to_ben, to_tuesday, back]), 11)
    == stops_of(after_all([rex_to_ben]), 11)
  edited = Change.by_date(
    :edit_stop(outing_on(11, bens_monday), january(11), walk(ben, :monday, "15:00", heath, []))
  )
  expect stops_of(after_all([rex_to_ben, to_tuesday, edited]), 11).has("Ben 15:00 Heath Rex")
}

test "a weekly stop isn't removed while it's been moved, edited or given a dog for a date to come" {
  (dated, id, message) = each(
    (rex_to_ben, bens_monday, "Mon 11 Jan has changes to Ben's Mon 09:00 walk."),
    (walk_to_cleo, anas_monday, "Mon 11 Jan has changes to Ana's Mon 09:00 walk."),
    (walk_to_tuesday, anas_monday, "Tue 12 Jan has changes to Ana's Mon 09:00 walk of Mon 11 Jan."),
  )
  expect after_all([dated, :remove_stop(id)]) fails Refusal {
    reason: "{message} Put that date back first.",
  }

  later = Agency { ..after_all([dated]).agency, as_of: at_time(each(12, 13), "11:00") }
  expect not after_all([:remove_stop(id)], later).agency.stops.has(id)
}

test "one that only lost a dog or was called off is removed, and its id is free of all that" {
  new_walk = Change.set_stop(anas_monday, walk(ana, :monday, "15:00", heath, [milo]))
  board = after_all([each(rex_off, walk_off), :remove_stop(anas_monday), new_walk])
  expect stops_of(board, 11).has("Ana 15:00 Heath Milo")
}

test "a dog that's removed leaves every date, and its id is free of what was set" {
  board = after_all([
    rex_to_ben,
    :remove_dog(rex),
    :set_dog(rex, Dog { name: "Otis", home: okafor }),
    :add_pickup(weekly_rex),
  ])
  expect stops_of(board, 11) == ["Ana 09:00 Heath Otis", pips, "Cleo 13:00 Common"]
}

test "a walker or a park isn't removed while a dated stop that isn't over has them" {
  marsh = ParkId(3)
  agency = after_all([
    :set_park(marsh, Park { name: "Marsh" }),
    :remove_stop(cleos_monday),
    :by_date(:edit_stop(anas_walk, january(11), walk(cleo, :monday, "6:00", marsh, []))),
  ]).agency
  change = each(Change.remove_walker(cleo), :remove_park(marsh))
  expect after_all([change], agency) fails Refusal {
    reason: "Mon 11 Jan: Change or remove Cleo's Mon 06:00 walk first.",
  }

  // Rex has had his walk, and doesn't get another at 9:00.
  expect stops_of(after_all([change], Agency { ..agency, as_of: at_time(11, "8:00") }), 11)
    == [pips]
}
