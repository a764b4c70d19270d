// These type into the sample agency's board, with no terminal.
import random
import time { Date }
import ./agency {
  Agency, Dog, DogId, DoorKey, Home, HomeId, KeyId, Park, ParkId, Stop, StopId, Walker, WalkerId,
}
import ./board { Board, Pickup }
import ./changes { Change }
import ./fixtures {
  agency_with, ana, approved, back_and_forth, ben, cleo, common, heath, lind_key, milo, okafor,
  okafor_key, on, pip, rex, visit, walk,
}
import ./generated { any_agency, dev, minutes_after }
import ./manager {
  Manager, clear_field, dialog, down, escape, page_down, question, review_title, right,
  sample_agency, start, up,
}
import ./sheet
import ./week { Day, LocalTime }

test "the board shows each walker's week, and which pickups wait on a handover" {
  var manager = start(sample_agency())
  screen = manager.press("")
  expect screen.contains("09:00 Heath   09:00 Common  08:00 Office  09:00 Heath   09:00 Heath   ·")
  expect screen.contains(" ✓ Rex         ⇄ Bear ")
  manager.press("lj")
  expect manager.selection() == "⇄ Bear"
}

test "a short screen scrolls to the cursor, and still says whose walks it shows" {
  var manager = start(sample_agency(), size: (80, 19))
  screen = manager.press("j".repeat(20))
  expect manager.selection() == "14:00 Office"
  expect screen.contains("─ Ben ─") and screen.contains("Mon•") and not screen.contains("Rex")
  expect screen.contains("↑") and not screen.contains("↓")
}

test "moving a dog shows how its key follows, and undo takes the move back" {
  var manager = start(sample_agency())
  before = copy manager.app.agency()

  // Luna goes from Ben on Tuesday to Ana, who meets him at the Heath while he still needs the key.
  screen = manager.press("l{page_down}j kk ")
  expect screen.contains("Not approved") and screen.contains("Tue 5 Jan 09:00  Luna with Ana")
  expect manager.app.agency() == before
  manager.press("\r")
  expect manager.selection() == "✗ Luna" and manager.press("k").contains("1 pickup has no key")

  expect manager.press("u").contains("Undone.") and manager.app.agency() == before
}

test "a move that's reviewed can be dropped" {
  var manager = start(sample_agency())
  before = copy manager.app.agency()
  screen = manager.press("lj {page_down}{page_down} ")
  expect screen.contains("Handovers called off")
  expect screen.contains("Mon 4 Jan 14:00  Haddad key 1: Cleo → the office")
  manager.press("{escape}{escape}")
  expect manager.app.carried is none and manager.app.agency() == before
}

test "a dog that can't join a walk stays in hand" {
  var manager = start(sample_agency())
  expect manager.press("j {page_down} ").contains("Rex and Milo don't get along")
  expect manager.press("h ").contains("A dog has to be put down on a walk.")
  expect manager.press("h").contains("» ✓ Rex")
}

test "dogs are put in order within a walk, and a walk moves with its dogs" {
  var manager = start(sample_agency())
  manager.press("j jj kkk h ")
  expect manager.app.cursor.day == :sunday and manager.selection() == "09:00 Heath"
  manager.press("jjj")
  expect manager.selection() == "✓ Rex"
}

test "the details explain a walk, and how a dog's key gets there" {
  var manager = start(sample_agency())
  screen = manager.press("")
  expect screen.contains("3 of 4 places taken. In the park 09:30–10:30.\nMeets Ben 09:45–10:30.")
  expect manager.press("j").contains("Rex with Ana · Okafor, 12 Elm Row · never with Milo")
  expect manager.press("l").contains("Cleo → the office (Mon 14:00) → Ana (Mon 16:00)")
}

test "n finds a pickup with no key, and the details say where the key will be" {
  var manager = start(sample_agency())
  screen = manager.press("l{page_down}j kk \rhhjjn")
  expect manager.selection() == "✗ Luna" and screen.contains("Novak key 1 will be with Ben.")
}

test "handovers that are due are checked in, and the keys move" {
  var manager = start(sample_agency())
  manager.now = on(:monday, "17:00")
  expect manager.press("").contains("Press c to check the keys in.")
  expect manager.press("c").contains("[x] Mon 4 Jan 16:00  Haddad key 1: the office → Ana")
  expect manager.press("\rlj").contains("pickups approved") and manager.selection() == "✓ Bear"
}

test "a missed handover takes the later ones with it, and the pickup's approval" {
  var manager = start(sample_agency())
  manager.now = on(:monday, "17:00")
  expect manager.press("c ").contains("[ ] Mon 4 Jan 16:00  Haddad key 1: the office → Ana")
  expect manager.press("\r").contains("Tue 5 Jan 09:00  Bear with Ana")
  manager.press("\rlj")
  expect manager.selection() == "✗ Bear"
}

test "a handover that falls due during a check-in is asked about afterward" {
  var manager = start(sample_agency())
  manager.now = on(:monday, "15:00")
  manager.press("c")
  manager.now = on(:monday, "17:00")
  expect manager.press("\rc").contains("[x] Mon 4 Jan 16:00  Haddad key 1: the office → Ana")
}

test "a check-in that's left open asks about a handover that it would call off unseen" {
  var manager = start(back_and_forth)
  manager.now = on(:tuesday, "9:20", weeks_later: 1)
  expect manager.press("c{down} ").contains("[ ] Thu 7 Jan 09:30  Okafor key 1: Ben → Ana")
  manager.now = on(:tuesday, "9:40", weeks_later: 1)
  expect manager.press("\r").contains("[ ] Tue 12 Jan 09:30  Okafor key 1: Ana → Ben")
  expect manager.press("\r").contains("Tue 19 Jan 09:30  Okafor key 1: Ana → Ben")
  expect manager.press("\r").contains("Saved.") and manager.key_holder() == "Ben"
}

test "a handover that came onto the sheets after the last change is asked about after a restart" {
  // Rex's key leaves Cleo on Sunday, and only then starts going round between Ben and Ana.
  var agency = agency_with([
    walk(ben, :monday, "13:00", heath, [rex]),
    visit(ben, :tuesday, "8:00"),
    visit(ana, :wednesday, "8:00"),
    walk(ana, :wednesday, "13:00", heath, [rex]),
    walk(ana, :thursday, "9:00", heath, []),
    walk(ben, :thursday, "9:00", heath, []),
    walk(ben, :sunday, "9:00", heath, []),
    walk(cleo, :sunday, "9:00", heath, []),
  ])
  agency.keys[okafor_key].holder = :walker(cleo)
  var manager = start(agency)
  for day in Day.all[..5] {
    manager.now = on(day, "7:00")
    if manager.press("").contains("Press c") { manager.press("c\r\r") }
  }

  screen = manager.press("{Tab.sheets.key}lll")
  expect screen.contains("Ana, Thu 14 Jan") and screen.contains("Give Okafor key 1 to Ben at 09:30")

  manager.reopen(on(:friday, "7:00", weeks_later: 1))
  expect manager.press("c").contains("Thu 14 Jan 09:30  Okafor key 1: Ana → Ben")
}

test "a walk is added, edited and removed" {
  var manager = start(sample_agency())
  before = copy manager.app.agency()
  manager.press("hw10:00\tm\r")
  expect manager.selection() == "10:00 Marsh"
  manager.press("e{clear_field}11:00\t{right}{right}\t\t\tb\r")
  expect manager.selection() == "11:00 Heath" and manager.app.cursor.row == 1
  manager.press("x")
  expect manager.app.agency() == before
}

test "a form that's refused stays open to be corrected" {
  var manager = start(sample_agency())
  expect manager.press("o9:3\r").contains("Write the start as")
  expect manager.press("0\r").contains("would overlap")
  manager.press("{clear_field}12:00\r")
  expect manager.selection() == "12:00 Office"
}

test "an edit that breaks a key's route is reviewed over its form" {
  var manager = start(sample_agency())
  expect manager.press("jjjje{clear_field}13:00\r").contains("Tue 5 Jan 09:00  Bear with Ana")
  expect manager.press(escape).contains("Starts at")
  expect manager.press("\r\r").contains("✗ Bear")
}

test "a dog is added to a walk, if it fits in and gets along" {
  var manager = start(sample_agency())
  expect manager.press("am\r").contains("Rex and Milo don't get along")
  manager.press("o\r\r")
  expect manager.selection() == "✗ Otis"
  expect manager.press("hhh{page_down}ap\r").contains("over its limit of 3 dogs")
}

test "an agency is built from nothing" {
  var manager = start(Agency { as_of: on(:monday, "7:00") })
  expect manager.press("{Tab.dogs.key}a").contains("Add a home first.")
  manager.press("{Tab.walkers.key}aDev\r{Tab.parks.key}aQuarry\r")
  manager.press("{Tab.homes.key}aQuinn\t1 High Street\r{Tab.dogs.key}aAlfie\r")
  expect manager.press("{Tab.board.key}w9:00\ra\r\r").contains("✗ Alfie")
  expect manager.press("o8:00\r").contains("Mon 4 Jan 08:00  Quinn key 1: the office → Dev")
  expect manager.press("\r").contains("⇄ Alfie")
}

test "dogs are marked as incompatible, unless they already share a walk" {
  var manager = start(sample_agency())
  expect manager.press("{Tab.dogs.key}ip\r").contains("Bear and Pip don't get along, so they can't")
  expect manager.press("l\r").contains("Otis, Luna")
  expect not manager.press("io\r").contains("Otis, Luna")
}

test "a key's trail is shown, and a spare copy makes it needless" {
  var manager = start(sample_agency())
  expect manager.press("{Tab.keys.key}").contains("Cleo → the office (Mon 14:00) → Ana (Mon 16:00)")
  expect manager.press("aa\th\r").contains("Handovers called off")
  manager.press("\r")
  expect manager.selection().words().list() == ["Haddad", "key", "2", "Ana", "0"]
  expect manager.press("k").contains("It stays where it is.")
}

test "the sheets open on the board's walker and day" {
  var manager = start(sample_agency())
  expect manager.press("l{page_down}{Tab.sheets.key}").contains("Give Reyes key 1 to Cleo at 13:30")
  expect manager.press(" ").contains("Get Reyes key 1 from Ben at 13:30")
  expect manager.press(" hh").contains("Ana, Sun 10 Jan")
}

test "sheets aren't printed from a plan that's out of date" {
  var manager = start(sample_agency())
  manager.now = on(:tuesday, "7:00")
  expect manager.press("{Tab.sheets.key}p").contains("out of date") and manager.app.printout is none
}

test "a plan from later than the clock isn't shown as today's, or printed" {
  var manager =
    start(Agency { ..back_and_forth, as_of: on(:wednesday, "7:00") }, on(:tuesday, "7:00"))
  expect manager.press("").contains("This is the plan as of Wed 6 Jan 07:00.")
  expect manager.press("{Tab.sheets.key}p").contains("out of date") and manager.app.printout is none
  expect manager.press("c\r\r").contains("Saved.") and manager.app.agency().as_of == manager.now
}

test "f finds the office visits that get a key to a moved dog" {
  var manager = start(sample_agency())
  screen = manager.press("l{page_down}j kk \rf")
  expect screen.contains("New office visits") and screen.contains("Mon 4 Jan 15:45  Ben")

  // Now the key has to get back to Ben.
  expect manager.press("\rnf\rk").contains("22 pickups approved")
}

test "every tab's keys fit on one line, and ? explains the board" {
  var manager = start(sample_agency())
  expect manager.press("{each(Tab.all).key}").lines()[22].contains("pickups approved")
  expect manager.press("?").contains("key on its way")
}

test "no keys, waits or screen sizes cause a panic or lose the cursor" (
  seed: u32,
  columns: u8,
  rows: u8,
) {
  set_time_limit(120s)
  var manager = start(sample_agency(), size: (Int(columns) % 100, Int(rows) % 30))
  var rng = random.new(seed)
  for _ in 0..80 {
    if rng.below(20) == 0 {
      at = manager.now.instant() + rng.below(900) - 60
      manager.now = LocalTime { date: week.date_of(at), minute: at % week.minutes_per_day }
    }

    events = manager.session.active_events().filter(event => event is not :key(:char('q'), _))
    manager.session.send_event(events[rng.below(events.size)])
    manager.press(if rng.below(5) == 0 { ["\r", "17:00\r", "1"][rng.below(3)] } else { "" })

    var settled = copy manager.app.cursor
    settled.settle(manager.app.agency())
    expect settled == manager.app.cursor
  }
}

// The rest of this file is about a handover whose time has passed while its meeting is still on.

const marsh = ParkId(3)
const anas_afternoon = StopId(3)
const bens_afternoon = StopId(4)

// Ana and Ben are at the Heath from 9:30 to 10:30, and each has another walk at 13:00.
fn friday(rex_is_on: StopId = bens_afternoon) -> Agency {
  var agency = friday_with([
    walk(ana, :friday, "9:00", heath, []),
    walk(ben, :friday, "9:00", heath, []),
    walk(ana, :friday, "13:00", marsh, []),
    walk(ben, :friday, "13:00", common, []),
  ])
  agency.stops[rex_is_on].dogs = [rex]
  agency
}

fn friday_with(stops: [Stop]) -> Agency {
  var agency = Agency { ..agency_with(stops), as_of: on(:friday, "7:00") }
  agency.parks[marsh] = Park { name: "Marsh" }
  agency
}

// The program sees each minute go by.
fn Manager.wait_until(edit self, clock: Str) {
  while @now.minute < on(:friday, clock).minute {
    @now.minute += 1
    @press("")
  }
}

fn Manager.point_at_rex(edit self) {
  stop = @app.agency().stops.keys().first_where(id => @app.agency().stops[id].dogs.has(rex))
    else panic("Rex is on a walk")
  @app.point_at(:dog(Pickup { stop, dog: rex }))
}

fn Manager.move_rex(edit self, to: StopId) -> ignorable Text {
  @point_at_rex()
  @press("{Tab.board.key} ")
  @app.point_at(:stop(to))
  @press(" ")
}

fn Manager.rex_on_board(edit self) -> Text {
  @point_at_rex()
  @press("{Tab.board.key}")
  @selection()
}

// Ana's sheet, and then Ben's.
fn Manager.sheets(edit self) -> (Text, Text) {
  (@app.cursor.row, @app.cursor.line) = (0, 0)
  (@press("{Tab.sheets.key}"), @press(" "))
}

test "the check-in lists a handover while its meeting is on, and a tick moves the key" {
  var manager = start(friday(), on(:friday, each("7:00", "10:15")))
  manager.wait_until("10:15")
  screen = manager.press("c")
  expect screen.contains("[ ] Fri 8 Jan 09:30  Okafor key 1: Ana → Ben at Heath")
  expect screen.count("Okafor key 1:") == 1
  expect manager.press(" \r").contains("Saved.")
  expect manager.key_holder() == "Ben" and manager.rex_on_board() == "✓ Rex"
}

test "a move is worked out from the new holder, if the handover happened" {
  var manager = start(friday(), on(:friday, "10:15"))
  expect manager.move_rex(anas_afternoon).contains(question)
  screen = manager.press(" \r")
  expect screen.contains("Fri 8 Jan 10:15  Okafor key 1: Ben → Ana at Heath")
  expect not screen.contains("called off")
  manager.press("\r")
  expect manager.key_holder() == "Ben" and manager.rex_on_board() == "⇄ Rex"
  (anas, bens) = manager.sheets()
  expect bens.contains("Give Okafor key 1 to Ana at 10:15")
  expect anas.contains("Get Okafor key 1 from Ben at 10:15")
}

test "a move goes ahead after one answer, if the handover didn't happen" {
  var manager = start(friday(), on(:friday, "10:15"))
  expect manager.move_rex(anas_afternoon).contains(question)
  screen = manager.press("\r")
  expect screen.contains("called off") and screen.contains("Fri 8 Jan 09:30  Okafor key 1")
  manager.wait_until(each("10:18", "10:31"))
  expect manager.press("\r").contains("Saved.")
  expect manager.key_holder() == "Ana" and manager.rex_on_board() == "✓ Rex"
  expect manager.press("").contains("0 handovers to come")
}

test "another change and a restart don't make it forget to ask" {
  var manager = start(friday(), on(:friday, "10:15"))
  expect manager.press("{Tab.parks.key}aQuarry\r").contains("Saved.")
  manager.reopen(on(:friday, each("10:15", "10:20")))
  screen = manager.move_rex(anas_afternoon)
  expect screen.contains(question) and screen.contains("[ ] Fri 8 Jan 09:30  Okafor key 1")
  expect manager.app.agency().stops[bens_afternoon].dogs == [rex]
}

test "nothing is asked until the handover's minute has passed" {
  var manager = start(friday(), on(:friday, each("9:29", "9:30")))
  screen = manager.move_rex(anas_afternoon)
  expect screen.contains(review_title) and not screen.contains(question)
  expect screen.contains("called off") and screen.contains("Fri 8 Jan 09:30  Okafor key 1")
  manager.press("\r")
  expect manager.key_holder() == "Ana" and manager.rex_on_board() == "✓ Rex"
}

test "an undo asks too, and doesn't put the key back" {
  var manager = start(friday(rex_is_on: anas_afternoon), on(:friday, "7:00"))
  manager.move_rex(bens_afternoon)
  manager.press("\r")
  manager.now = on(:friday, "10:15")
  expect manager.press("u").contains(question)
  expect manager.press(" \r\r").contains("Undone.")
  expect manager.app.agency().stops[anas_afternoon].dogs == [rex]
  expect manager.press("u").contains("There's nothing to undo.")
  expect manager.key_holder() == "Ben" and manager.rex_on_board() == "⇄ Rex"
}

test "a key that was fetched goes back to the office during the same visit" {
  var agency = friday_with([
    visit(ana, :friday, "8:00"),
    walk(ana, :friday, "9:00", heath, [rex]),
    visit(ben, :friday, "8:30"),
    walk(ben, :friday, "9:00", marsh, []),
  ])
  agency.keys[okafor_key].holder = :office
  var manager = start(agency, on(:friday, "8:10"))
  expect manager.move_rex(StopId(4)).contains("[ ] Fri 8 Jan 08:00  Okafor key 1: the office → Ana")
  manager.press(" \r\r")
  expect manager.rex_on_board() == "⇄ Rex"
  (anas, bens) = manager.sheets()
  expect anas.contains("Give Okafor key 1 to the office at 08:10")
  expect bens.contains("Get Okafor key 1 from the office at 08:30")
}

test "a handover keeps its time on the sheets, and a check-in that leaves it unticked keeps it open" {
  var manager = start(friday(), on(:friday, "10:15"))
  expect manager.press("c\r").contains("Saved.")
  manager.reopen(on(:friday, "10:20"))
  (anas, bens) = manager.sheets()
  expect anas.contains("Give Okafor key 1 to Ben at 09:30")
  expect bens.contains("Get Okafor key 1 from Ana at 09:30")
  manager.wait_until("10:30")
  expect manager.press("c").contains("[x] Fri 8 Jan 09:30  Okafor key 1: Ana → Ben at Heath")
}

test "a later handover that's ticked vouches for an earlier one whose visit is still on" {
  var manager = start(
    friday_with([
      Stop { ..visit(ana, :friday, "8:00"), stay: 60 },
      visit(ben, :friday, "8:30"),
      walk(ben, :friday, "9:00", marsh, [rex]),
    ]),
    on(:friday, "8:50"),
  )
  screen = manager.press("c")
  expect screen.contains("[ ] Fri 8 Jan 08:00") and screen.contains("[x] Fri 8 Jan 08:30")
  expect manager.press("\r").contains("Saved.") and manager.key_holder() == "Ben"
}

test "a review that's accepted after a walk has set out says that its dog is out" {
  var manager = start(
    friday_with([
      walk(ana, :friday, "9:00", heath, [rex]),
      walk(ben, :friday, "9:00", heath, []),
      walk(ben, :friday, "13:00", common, [pip]),
    ]),
    on(:friday, "8:59"),
  )
  screen = manager.press("jx")
  expect screen.contains("09:30  Okafor key 1: Ana → Ben") and not screen.contains("Out now")
  manager.wait_until("9:10")
  expect manager.press("\r").contains("Out now, and no key will be kept")
  expect manager.press("\r").contains("Saved.")
}

test "the question is asked over a form, and escape goes back to it" {
  var manager = start(friday(), on(:friday, "10:15"))
  screen = manager.press("e{clear_field}11:00\r")
  expect screen.contains(question)
  screen_after = manager.press(escape)
  expect screen_after.contains("Starts at") and not screen_after.contains(question)
  expect manager.press("\r \r").contains("Saved.") and manager.key_holder() == "Ben"
}

test "a key that arrives during a walk doesn't approve its pickup, and is still passed on" {
  // Ben sets out with no key, gets it from Ana at 9:30, and gives it to Cleo at 10:30.
  var manager = start(
    friday_with([
      Stop { ..walk(ana, :friday, "9:00", heath, []), stay: 20 },
      Stop { ..walk(ben, :friday, "9:00", heath, [rex]), stay: 90 },
      walk(cleo, :friday, "10:00", heath, []),
      walk(cleo, :friday, "13:00", common, [pip]),
    ]),
    on(:friday, "9:55"),
  )
  expect manager.press("c").contains("[x] Fri 8 Jan 09:30  Okafor key 1: Ana → Ben at Heath")
  expect manager.press("\r").contains("Saved.")

  manager.reopen(on(:friday, "10:00"))
  expect manager.key_holder() == "Ben" and manager.rex_on_board() == "✗ Rex"
  expect manager.press("").contains("Okafor key 1 reached Ben after")
  (_, bens) = manager.sheets()
  expect bens.contains("DO NOT COLLECT Rex") and bens.contains("Give Okafor key 1 to Cleo at 10:30")
}

// Ana gives Ben both homes' keys at 9:30.
fn two_handovers() -> Agency {
  var agency = Agency { ..friday(), feuds: [] }
  agency.keys[lind_key].holder = :walker(ana)
  agency.stops[bens_afternoon].dogs.push(milo)
  agency
}

test "j and k move in a check-in" {
  var manager = start(two_handovers(), on(:friday, "11:00"))
  (okafors, linds) = ("Fri 8 Jan 09:30  Okafor key 1", "Fri 8 Jan 09:30  Lind key 1")
  screen = manager.press("cj ")
  expect screen.contains("[x] {okafors}") and screen.contains("[ ] {linds}")
  expect manager.press("k ").contains("[ ] {okafors}")
}

test "in any list of handovers, j and k do just what the arrows do" (seed: u32) {
  set_time_limit(120s)

  // There are more rows than fit. They're listed by a check-in, or by removing Ben's first walk.
  var agency = two_handovers(), rng = random.new(seed)
  for number in 3..18 {
    agency.homes[HomeId(number)] = Home { owner: "Owner{number}", address: "" }
    agency.dogs[DogId(number + 1)] = Dog { name: "Dog{number}", home: HomeId(number) }
    agency.keys[KeyId(number)] = DoorKey { home: HomeId(number), number: 1, holder: :walker(ana) }
    agency.stops[bens_afternoon].dogs.push(DogId(number + 1))
  }

  agency.walkers[ben].max_dogs = 20
  var by_letters = start(agency, on(:friday, "10:15"))
  var by_arrows = start(agency, on(:friday, "10:15"))
  opening = ["c", "{page_down}x"][rng.below(2)]
  expect by_letters.press(opening).contains(question)
    and by_arrows.press(opening).contains(question)
  for _ in 0..6 {
    (letter, arrow) = [("j", down), ("k", up)][rng.below(2)]
    times = 1 + rng.below(20)
    expect by_letters.press("{letter.repeat(times)} ") == by_arrows.press("{arrow.repeat(times)} ")
    expect by_letters.selection() == by_arrows.selection()
  }
}

fn says_it_stops_at(screen: Str, time: Str) -> Bool {
  dialog(screen)
    .join(" ")
    .contains("Handovers after {time} aren't listed. Check where each key is on the Keys tab.")
}

test "a check-in after more than two weeks says that it doesn't list everything" {
  (now, is_cut_short) =
    each((on(:friday, "7:00"), true), (on(:tuesday, "7:00"), false), (on(:tuesday, "7:01"), true))
  as_of = LocalTime { date: Date { year: 2026, month: 12, day: 22 }, minute: 7 * 60 }
  var manager = start(Agency { ..back_and_forth, as_of }, now)
  screen = manager.press("c")
  expect screen.count("Okafor key 1:") == 4
  expect screen.contains("[x] Tue 22 Dec 09:30") and screen.contains("[ ] Thu 31 Dec 09:30")
  expect says_it_stops_at(screen, "Tue 5 Jan 07:00") == is_cut_short
}

test "any check-in that outlasts its plan says where its list stops, however long that is" (
  seed: u32,
) {
  set_time_limit(120s)
  var rng = random.new(seed), agency = any_agency(edit rng)
  if rng.below(3) == 0 { agency.keys.clear() }

  fortnight = 14 * 24 * 60
  away = fortnight + [0, 1, -rng.below(fortnight), rng.below(fortnight)][rng.below(4)]
  now = minutes_after(agency.as_of, away)
  var manager = start(agency, now)
  manager.press("c")

  // It goes by when the check-in was opened.
  manager.now = minutes_after(now, 5)
  screen = manager.press("")
  expect says_it_stops_at(screen, week.instant_text(agency.now() + fortnight)) == (away > fortnight)
  expect screen.contains("aren't listed") == (away > fortnight) and screen.contains("go ahead")
}

test "a board that has kept up with the clock for weeks has no gap to warn of" {
  var manager = start(friday(rex_is_on: anas_afternoon), on(:friday, "7:00"))
  for weeks in 1..=3 {
    manager.now = on(:friday, "7:00", weeks_later: weeks)
    screen = manager.press("c")
    expect screen.contains("None are due") and not screen.contains("aren't listed")
    manager.press(escape)
  }
}

test "f sends both walkers to the office at once, and both pickups are then approved" {
  var manager = start(
    friday_with([
      walk(ana, :friday, "9:00", heath, [rex]),
      walk(ben, :friday, "11:15", common, [rex]),
    ]),
    on(:friday, "7:00"),
  )
  screen = manager.press("nf")
  expect screen.contains("Fri 8 Jan 11:00  Ana") and screen.contains("Fri 8 Jan 11:00  Ben")
  expect manager.press("\r").contains("Saved.") and approved(manager.app.board()).size == 2
}

// Ana and Ben are at the Heath from 8:00 to 8:30, and from 9:00 to 9:05. The first handover was
// missed, and the check-in that plans the second is only saved when that's over.
fn after_slow_check_in(later_stops: [Stop]) -> Manager {
  meetings = [ana, ben].flat_map(walker => [("8:00", 30), ("9:00", 5)].map(((clock, stay)) => {
    Stop { ..walk(walker, :friday, clock, heath, []), travel: 0, stay }
  }))

  var manager = start(friday_with(meetings + later_stops), on(:friday, "8:59"))
  expect manager.press("c ").contains("[ ] Fri 8 Jan 08:00")
  manager.wait_until("9:06")
  expect manager.press("\r").contains(review_title) and manager.press("\r").contains("Saved.")
  manager
}

test "a handover that was over when it was first saved starts unticked, and can be ticked" {
  var manager = after_slow_check_in([walk(ben, :friday, "13:00", common, [rex])])
  if each(true, false) { manager.reopen(on(:friday, "9:10")) }
  screen = manager.press("c")
  expect screen.contains("[ ] Fri 8 Jan 09:00  Okafor key 1: Ana → Ben")
    and not screen.contains("[x]")

  (keys, holder, mark) = each(("\r\r", "Ana", "✗ Rex"), (" \r", "Ben", "✓ Rex"))
  manager.press(keys)
  expect manager.key_holder() == holder and manager.rex_on_board() == mark
}

test "a later handover doesn't start ticked, and so vouch for one that nobody was told of" {
  var manager = after_slow_check_in([
    visit(ben, :friday, "10:00"),
    visit(cleo, :friday, "10:30"),
    walk(cleo, :friday, "13:00", common, [rex]),
  ])
  manager.reopen(on(:friday, "11:00"))
  expect manager.press("c").count("[ ] Fri 8 Jan") == 3
  manager.press("\r\r")
  expect manager.key_holder() == "Ana"
}

// The rest of this file is about keeping to the sheets. Ana has both copies of Rex's key.

fn with_two_copies(stops: [Stop]) -> Manager {
  var agency = friday_with(stops)
  agency.keys[KeyId(3)] = DoorKey { home: okafor, number: 2, holder: :walker(ana) }
  start(agency, on(:friday, "7:00"))
}

fn one_copy_goes_to_ben() -> Manager {
  with_two_copies([
    walk(ana, :friday, "9:00", heath, [rex]),
    visit(ana, :friday, "13:00"),
    visit(ben, :friday, "13:00"),
    walk(ben, :monday, "9:00", heath, [rex]),
  ])
}

// Everyone's sheet for a day in January.
fn Manager.printout(self, day: Int) -> Text {
  sheet.printout(@app.board(), Date { year: 2027, month: 1, day })
}

fn Manager.sends_key_2_to_ben(self) -> Bool {
  @printout(8).contains("Get Okafor key 2 from the office at 13:00")
    and @printout(11).contains("Collect Rex (Okafor, 12 Elm Row) with Okafor key 2")
}

test "a check-in, or a change to something else, sends the same copy" {
  var manager = one_copy_goes_to_ben()
  expect manager.sends_key_2_to_ben()
  manager.reopen(on(:friday, "12:00"))
  keys: Text = each("c\r", "{Tab.parks.key}aQuarry\r", "{page_down}{page_down}o15:00\r")
  expect manager.press(keys).contains("Saved.") and manager.sends_key_2_to_ben()
  manager.reopen(on(:friday, "12:30"))
  expect manager.sends_key_2_to_ben() and not manager.app.needs_check_in()
}

test "a check-in with everything ticked uses the same meeting" {
  var manager = with_two_copies([
    visit(ana, :friday, "9:00"),
    visit(ben, :friday, "13:00"),
    walk(ben, :monday, "9:00", heath, [rex]),
    walk(ben, :monday, "13:00", heath, []),
    walk(cleo, :monday, "9:00", heath, []),
    walk(cleo, :monday, "13:00", heath, []),
    walk(cleo, :tuesday, "13:00", heath, [rex]),
  ])
  (monday, tuesday) = (manager.printout(11), manager.printout(12))
  expect monday.contains("Give Okafor key 1 to Cleo at 13:30")
  manager.reopen(on(:friday, "15:30"))
  expect not manager.press("c").contains("[ ]") and manager.press("\r").contains("Saved.")
  expect manager.printout(11) == monday and manager.printout(12) == tuesday
}

// It takes a key eight days to get from Ana to Cleo, whose third Monday walk comes within two weeks
// at 10:00. Ana gives key 1 to Ben on Tuesday, and Dev could give him one too.
fn with_far_walk(key_2_is_with: WalkerId) -> Manager {
  var agency = agency_with([
    walk(cleo, :monday, "8:00", common, [rex]),
    visit(ana, :thursday, "8:00"),
    visit(cleo, :tuesday, "8:00"),
    walk(ana, :tuesday, "9:00", heath, []),
    walk(ben, :tuesday, "9:00", heath, []),
    walk(ben, :tuesday, "13:00", heath, []),
    walk(dev, :tuesday, "13:00", heath, []),
    walk(ben, :wednesday, "9:00", heath, [rex]),
  ])
  agency.walkers[dev] = Walker { name: "Dev", max_dogs: 1 }
  agency.keys[KeyId(3)] = DoorKey { home: okafor, number: 2, holder: :walker(key_2_is_with) }
  var manager = start(agency, on(:monday, "11:00"))
  expect manager.press("").contains("Press c")
  expect manager.printout(5).contains("Give Okafor key 1 to Ben at 09:30")
  manager
}

test "a walk that comes within two weeks adds handovers, and leaves the others alone" {
  var manager = with_far_walk(key_2_is_with: ana)
  screen = manager.press("c\r")
  expect screen.contains("Thu 7 Jan 08:00  Okafor key 2: Ana → the office")
  expect screen.count("Okafor key") == 1 and not screen.contains("called off")
}

test "it alters one on the sheets if it would otherwise have no key" {
  var manager = with_far_walk(key_2_is_with: dev)
  (added, some(called_off)) = manager.press("c\r").cut_text("called off") else panic("none was")
  expect added.contains("Thu 7 Jan 08:00  Okafor key 1: Ana → the office")
  expect added.contains("Tue 5 Jan 13:30  Okafor key 2: Dev → Ben")
  expect called_off.contains("Tue 5 Jan 09:30  Okafor key 1: Ana → Ben")
}

test "a change to the home's own walks keeps to the sheets if that takes no more handovers" {
  var manager = one_copy_goes_to_ben()
  manager.reopen(on(:friday, "12:00"))
  manager.app.propose(:set_stop(StopId(5), walk(ana, :tuesday, "9:00", heath, [pip])), manager.now)
  expect not manager.press("").contains(review_title) and manager.sends_key_2_to_ben()
  expect manager.app.agency().stops.has(StopId(5))
}

test "a new chance to pass the key is taken if it saves a handover" {
  var manager = one_copy_goes_to_ben()
  manager.reopen(on(:friday, "12:00"))
  meeting = [ana, ben].map(walker => walk(walker, :saturday, "9:00", heath, []))
  for i, stop in meeting {
    manager.app.propose(:set_stop(StopId(5 + i), stop), manager.now)
    expect manager.press("").contains("Ana → Ben at Heath") == (i == 1)
  }
}

test "undo brings back the sheets that a change called off" {
  var manager = one_copy_goes_to_ben()
  manager.reopen(on(:friday, "12:00"))
  change = each(Change.remove_stop(StopId(3)), :remove_dog(rex), :remove_key(KeyId(3)))
  manager.app.propose(change, manager.now)
  expect manager.press("\r").contains("Saved.") and not manager.sends_key_2_to_ben()
  manager.wait_until("12:10")
  expect manager.press("u\r").contains("Undone.") and manager.sends_key_2_to_ben()
}
