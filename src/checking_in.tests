// These check the keys in with c: on time, slowly, and after a long gap.
import random
import time { Date }
import ./agency { Agency, Dog, DogId, DoorKey, Home, HomeId, KeyId, Stop }
import ./app { Tab }
import ./fixtures {
  agency_with, ana, anas_afternoon, back_and_forth, ben, bens_afternoon, cleo, common, friday,
  friday_with, heath, lind_key, milo, okafor_key, on, rex, visit, walk,
}
import ./generated { any_agency, minutes_after }
import ./manager {
  Manager, dialog, down, escape, page_down, question, review_title, sample_agency, start, up,
}
import ./week { Day, LocalTime }

test "handovers that are due are checked in, and the keys move" {
  var manager = start(sample_agency())
  manager.now = on(:monday, "17:00")
  expect manager.press("").contains("Press c to check the keys in.")
  expect manager.press("c").contains("[x] Mon 4 Jan 16:00  Haddad key 1: the office → Ana")
  expect manager.press("\rlj").contains("pickups approved") and manager.selection() == "✓ Bear"
}

test "a missed handover takes the later ones with it, and the pickup's approval" {
  var manager = start(sample_agency())
  manager.now = on(:monday, "17:00")
  expect manager.press("c ").contains("[ ] Mon 4 Jan 16:00  Haddad key 1: the office → Ana")
  expect manager.press("\r").contains("Tue 5 Jan 09:00  Bear with Ana")
  manager.press("\rlj")
  expect manager.selection() == "✗ Bear"
}

test "a handover that falls due during a check-in is asked about afterward" {
  var manager = start(sample_agency())
  manager.now = on(:monday, "15:00")
  manager.press("c")
  manager.now = on(:monday, "17:00")
  expect manager.press("\rc").contains("[x] Mon 4 Jan 16:00  Haddad key 1: the office → Ana")
}

test "a check-in that's left open asks about a handover that it would call off unseen" {
  var manager = start(back_and_forth)
  manager.now = on(:tuesday, "9:20", weeks_later: 1)
  expect manager.press("c{down} ").contains("[ ] Thu 7 Jan 09:30  Okafor key 1: Ben → Ana")
  manager.now = on(:tuesday, "9:40", weeks_later: 1)
  expect manager.press("\r").contains("[ ] Tue 12 Jan 09:30  Okafor key 1: Ana → Ben")
  expect manager.press("\r").contains("Tue 19 Jan 09:30  Okafor key 1: Ana → Ben")
  expect manager.press("\r").contains("Saved.") and manager.key_holder() == "Ben"
}

test "a handover that came onto the sheets after the last change is asked about after a restart" {
  // Rex's key leaves Cleo on Sunday, and only then starts going round between Ben and Ana.
  var agency = agency_with([
    walk(ben, :monday, "13:00", heath, [rex]),
    visit(ben, :tuesday, "8:00"),
    visit(ana, :wednesday, "8:00"),
    walk(ana, :wednesday, "13:00", heath, [rex]),
    walk(ana, :thursday, "9:00", heath, []),
    walk(ben, :thursday, "9:00", heath, []),
    walk(ben, :sunday, "9:00", heath, []),
    walk(cleo, :sunday, "9:00", heath, []),
  ])
  agency.keys[okafor_key].holder = :walker(cleo)
  var manager = start(agency)
  for day in Day.all[..5] {
    manager.now = on(day, "7:00")
    if manager.press("").contains("Press c") { manager.press("c\r\r") }
  }

  screen = manager.press("{Tab.sheets.key}lll")
  expect screen.contains("Ana, Thu 14 Jan") and screen.contains("Give Okafor key 1 to Ben at 09:30")

  manager.reopen(on(:friday, "7:00", weeks_later: 1))
  expect manager.press("c").contains("Thu 14 Jan 09:30  Okafor key 1: Ana → Ben")
}

// Ana gives Ben both homes' keys at 9:30.
fn two_handovers() -> Agency {
  var agency = Agency { ..friday(), feuds: [] }
  agency.keys[lind_key].holder = :walker(ana)
  agency.stops[bens_afternoon].dogs.push(milo)
  agency
}

test "j and k move in a check-in" {
  var manager = start(two_handovers(), on(:friday, "11:00"))
  (okafors, linds) = ("Fri 8 Jan 09:30  Okafor key 1", "Fri 8 Jan 09:30  Lind key 1")
  screen = manager.press("cj ")
  expect screen.contains("[x] {okafors}") and screen.contains("[ ] {linds}")
  expect manager.press("k ").contains("[ ] {okafors}")
}

test "in any list of handovers, j and k do just what the arrows do" (seed: u32) {
  set_time_limit(120s)

  // There are more rows than fit. They're listed by a check-in, or by removing Ben's first walk.
  var agency = two_handovers(), rng = random.new(seed)
  for number in 3..18 {
    agency.homes[HomeId(number)] = Home { owner: "Owner{number}", address: "" }
    agency.dogs[DogId(number + 1)] = Dog { name: "Dog{number}", home: HomeId(number) }
    agency.keys[KeyId(number)] = DoorKey { home: HomeId(number), number: 1, holder: :walker(ana) }
    agency.stops[bens_afternoon].dogs.push(DogId(number + 1))
  }

  agency.walkers[ben].max_dogs = 20
  var by_letters = start(agency, on(:friday, "10:15"))
  var by_arrows = start(agency, on(:friday, "10:15"))
  opening = ["c", "{page_down}x"][rng.below(2)]
  expect by_letters.press(opening).contains(question)
    and by_arrows.press(opening).contains(question)
  for _ in 0..6 {
    (letter, arrow) = [("j", down), ("k", up)][rng.below(2)]
    times = 1 + rng.below(20)
    expect by_letters.press("{letter.repeat(times)} ") == by_arrows.press("{arrow.repeat(times)} ")
    expect by_letters.selection() == by_arrows.selection()
  }
}

fn says_it_stops_at(screen: Str, time: Str) -> Bool {
  dialog(screen)
    .join(" ")
    .contains("Handovers after {time} aren't listed. Check where each key is on the Keys tab.")
}

test "a check-in after more than two weeks says that it doesn't list everything" {
  (now, is_cut_short) =
    each((on(:friday, "7:00"), true), (on(:tuesday, "7:00"), false), (on(:tuesday, "7:01"), true))
  as_of = LocalTime { date: Date { year: 2026, month: 12, day: 22 }, minute: 7 * 60 }
  var manager = start(Agency { ..back_and_forth, as_of }, now)
  screen = manager.press("c")
  expect screen.count("Okafor key 1:") == 4
  expect screen.contains("[x] Tue 22 Dec 09:30") and screen.contains("[ ] Thu 31 Dec 09:30")
  expect says_it_stops_at(screen, "Tue 5 Jan 07:00") == is_cut_short
}

test "any check-in that outlasts its plan says where its list stops, however long that is" (
  seed: u32,
) {
  set_time_limit(120s)
  var rng = random.new(seed), agency = any_agency(edit rng)
  if rng.below(3) == 0 { agency.keys.clear() }

  fortnight = 14 * 24 * 60
  away = fortnight + [0, 1, -rng.below(fortnight), rng.below(fortnight)][rng.below(4)]
  now = minutes_after(agency.as_of, away)
  var manager = start(agency, now)
  manager.press("c")

  // It goes by when the check-in was opened.
  manager.now = minutes_after(now, 5)
  screen = manager.press("")
  expect says_it_stops_at(screen, week.instant_text(agency.now() + fortnight)) == (away > fortnight)
  expect screen.contains("aren't listed") == (away > fortnight) and screen.contains("go ahead")
}

test "a board that has kept up with the clock for weeks has no gap to warn of" {
  var manager = start(friday(rex_is_on: anas_afternoon), on(:friday, "7:00"))
  for weeks in 1..=3 {
    manager.now = on(:friday, "7:00", weeks_later: weeks)
    screen = manager.press("c")
    expect screen.contains("None are due") and not screen.contains("aren't listed")
    manager.press(escape)
  }
}

// Ana and Ben are at the Heath from 8:00 to 8:30, and from 9:00 to 9:05. The first handover was
// missed, and the check-in that plans the second is only saved when that's over.
fn after_slow_check_in(later_stops: [Stop]) -> Manager {
  meetings = [ana, ben].flat_map(walker => [("8:00", 30), ("9:00", 5)].map(((clock, stay)) => {
    Stop { ..walk(walker, :friday, clock, heath, []), travel: 0, stay }
  }))

  var manager = start(friday_with(meetings + later_stops), on(:friday, "8:59"))
  expect manager.press("c ").contains("[ ] Fri 8 Jan 08:00")
  manager.wait_until("9:06")
  expect manager.press("\r").contains(review_title) and manager.press("\r").contains("Saved.")
  manager
}

test "a handover that was over when it was first saved starts unticked, and can be ticked" {
  var manager = after_slow_check_in([walk(ben, :friday, "13:00", common, [rex])])
  if each(true, false) { manager.reopen(on(:friday, "9:10")) }
  screen = manager.press("c")
  expect screen.contains("[ ] Fri 8 Jan 09:00  Okafor key 1: Ana → Ben")
    and not screen.contains("[x]")

  (keys, holder, mark) = each(("\r\r", "Ana", "✗ Rex"), (" \r", "Ben", "✓ Rex"))
  manager.press(keys)
  expect manager.key_holder() == holder and manager.rex_on_board() == mark
}

test "a later handover doesn't start ticked, and so vouch for one that nobody was told of" {
  var manager = after_slow_check_in([
    visit(ben, :friday, "10:00"),
    visit(cleo, :friday, "10:30"),
    walk(cleo, :friday, "13:00", common, [rex]),
  ])
  manager.reopen(on(:friday, "11:00"))
  expect manager.press("c").count("[ ] Fri 8 Jan") == 3
  manager.press("\r\r")
  expect manager.key_holder() == "Ana"
}
