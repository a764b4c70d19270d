// These hand in a walker's keys with b, on a board with three homes.
import json
import ./agency { Agency, DoorKey, Holder, KeyId, StopId }
import ./app { Tab }
import ./fixtures {
  ana, anas_monday, approved, at_time, away, ben, bens_monday, cleo, cleos_monday, lind_key, milo,
  okafor, okafor_key, pip, rex, three_homes, visit, common, heath, two_homes, walk,
}
import ./manager { Manager, dialog, escape, page_down, question, start }

const bens_visit = StopId(6)

// It's early on Friday 8 January. Ana has the keys for Rex and Pip, and Ben has Milo's. He visits
// the office at noon, and they meet at the Heath from 13:30.
fn ana_with_two_keys() -> Agency {
  var agency = three_homes()
  agency.stops.retain((id, _) => id != cleos_monday)
  agency.stops[anas_monday].dogs = [rex, pip]
  agency.stops[bens_monday].dogs = [milo]
  agency.stops[bens_visit] = visit(ben, :friday, "12:00")
  agency.keys[lind_key].holder = :walker(ana)
  agency
}

const on_ana = "{Tab.walkers.key}"
const on_cleo = "{Tab.walkers.key}jj"

// As in "Lind key 1 Ana 0", with the number of handovers to come.
fn Manager.keys_tab(edit self) -> List<Text> {
  rows = @press("{Tab.keys.key}").lines()[2..][..@app.agency().keys.size].map(row => "{row}")
  rows.map(row => row.words().list().join(" "))
}

const as_at_first: List<Text> = ["Lind key 1 Ana 0", "Novak key 1 Ben 0", "Okafor key 1 Ana 0"]

test "a walker's keys go to the office, and are traced back for her walks" {
  var manager = start(ana_with_two_keys())
  expect manager.press(on_ana).contains("b keys back")
  expect dialog(manager.press("b")) == [
    "Ana hands these keys in to the office",
    "Lind key 1",
    "Okafor key 1",
    "New handovers",
    "Fri 8 Jan 12:00  Okafor key 1: the office → Ben",
    "Fri 8 Jan 12:00  Lind key 1: the office → Ben",
    "Fri 8 Jan 13:30  Okafor key 1: Ben → Ana at Heath",
    "Fri 8 Jan 13:30  Lind key 1: Ben → Ana at Heath",
    "enter go ahead  escape go back",
  ]
  expect manager.press("\r").contains("Saved.")
  if each(false, true) { manager.reopen(manager.now) }

  expect manager.keys_tab()
    == ["Lind key 1 the office 2", "Novak key 1 Ben 0", "Okafor key 1 the office 2"]
  expect manager.sheet(ana, 8).contains("Start with: no keys\n")
  expect manager.sheet(ana, 8).ends_with("Finish with: Lind key 1, Okafor key 1")
  expect approved(manager.app.board()).keys().map(pickup => pickup.dog) == [rex, pip, milo]
}

test "going back changes nothing, and one undo gives her all the keys again" {
  var manager = start(ana_with_two_keys())
  manager.press("{on_ana}b{escape}")
  expect manager.keys_tab() == as_at_first and manager.file == json.encode(ana_with_two_keys())

  expect manager.press("{on_ana}b\r").contains("Saved.")
  expect manager.press("u").contains("Handovers called off")
  expect manager.press("\r").contains("Undone.")
  expect manager.keys_tab() == as_at_first and manager.file == json.encode(ana_with_two_keys())
}

test "the review warns of pickups that the keys can't get back for, and f finds a visit" {
  var agency = ana_with_two_keys()
  agency.stops.retain((id, _) => id != bens_visit)
  var manager = start(agency)
  expect dialog(manager.press("{on_ana}b"))[3..6] == [
    "Not approved, because no key can get there",
    "Mon 11 Jan 09:00  Rex with Ana",
    "Mon 11 Jan 09:00  Pip with Ana",
  ]
  manager.press("\r")
  expect manager.app.agency().stops == agency.stops

  manager.press("{Tab.board.key}lllj")
  expect manager.selection() == "✗ Rex"
  expect dialog(manager.press("f"))[..5] == [
    "New office visits",
    "Mon 11 Jan 08:45  Ana",
    "Now approved",
    "Mon 11 Jan 09:00  Rex with Ana",
    "Mon 11 Jan 09:00  Pip with Ana",
  ]
  expect manager.press("\r").contains("Saved.") and manager.app.board().stranded().is_empty()
}

test "a walker with no keys has nothing to review, save or undo" {
  var manager = start(ana_with_two_keys())
  screen = manager.press("{on_cleo}b")
  expect screen.contains("Cleo has no keys.") and dialog(screen).is_empty()
  expect manager.file == json.encode(ana_with_two_keys())
  expect manager.press("u").contains("There's nothing to undo.")
}

test "a spare key is reviewed too, and its walker can then be removed" {
  var agency = ana_with_two_keys()
  agency.keys[KeyId(4)] = DoorKey { home: okafor, number: 2, holder: :walker(cleo) }
  var manager = start(agency)
  expect manager.press("{on_cleo}x").contains("Cleo still has Okafor key 2.")
  expect dialog(manager.press("b"))
    == ["Cleo hands these keys in to the office", "Okafor key 2", "enter go ahead  escape go back"]
  manager.press("\r")
  expect manager.keys_tab() == as_at_first + ["Okafor key 2 the office 0"]
  expect manager.press("{on_cleo}x").contains("Saved.")
  expect not manager.app.agency().walkers.has(cleo)
}

test "the keys of a walker who's away are handed in, so that another can cover for her" {
  var manager = start(Agency { ..ana_with_two_keys(), as_of: at_time(11, "7:00") })
  expect manager.press("{on_ana}va2027-01-11\t2027-01-11\r\r").contains("Saved.")
  manager.press("{escape}{Tab.board.key}dj {page_down} \r")
  expect manager.selection() == "*✗ Rex"

  expect manager.press("{on_ana}b\r").contains("Saved.")
  expect dialog(manager.press("{Tab.board.key}f"))[..4] == [
    "New office visits, for these dates only",
    "Mon 11 Jan 08:45  Ben",
    "Now approved",
    "Mon 11 Jan 09:00  Rex with Ben",
  ]
  manager.press("\r")
  expect manager.selection() == "*⇄ Rex"
  expect manager.app.board().calendar.uncovered.map(pickup => pickup.dog) == [pip]
  expect manager.sheet(ana, 11) == "Ana, Mon 11 Jan, from 07:00\nStart with: no keys\n\nAway"
}

test "keys that are handed in during a walk no longer approve it" {
  var manager = start(Agency { ..ana_with_two_keys(), as_of: at_time(11, "9:45") })
  expect dialog(manager.press("{on_ana}b"))[3..6] == [
    "Not approved, because no key can get there",
    "Mon 11 Jan 09:00  Rex with Ana",
    "Mon 11 Jan 09:00  Pip with Ana",
  ]
  manager.press("\r")
  expect approved(manager.app.board()).keys().map(pickup => pickup.dog) == [milo]
}

test "a ring of keys that outgrows the screen is reviewed by scrolling" {
  var agency = ana_with_two_keys()
  for number in 2..=30 {
    agency.keys[KeyId(10 + number)] = DoorKey { home: okafor, number, holder: :walker(ana) }
  }

  var manager = start(agency)
  expect manager.press("{on_ana}b").contains("Ana hands these keys in")
  expect manager.press(page_down.repeat(2)).contains("Lind key 1: Ben → Ana at Heath")
  manager.press("\r")
  expect manager.app.agency().keys.count((_, key) => key.holder == :office) == 31
}

test "b does nothing when there are no walkers" {
  var manager = start(Agency { as_of: at_time(8, "7:00") })
  screen = manager.press("{Tab.walkers.key}")
  expect manager.press("b") == screen and not screen.contains("keys back")
}

// Ana has handed her keys in, and Ben has fetched them. They're together from 13:30 to 14:30.
fn with_keys_on_their_way_back(clock: Str) -> Manager {
  var manager = start(ana_with_two_keys())
  manager.press("{on_ana}b\r")
  manager.now = at_time(8, "12:30")
  manager.press("c\r")
  manager.now = at_time(8, clock)
  manager.press("")
  manager
}

fn Manager.holders(self) -> List<Holder> {
  [lind_key, KeyId(3), okafor_key].map(key => @app.agency().keys[key].holder)
}

test "a key that the walker has just been given is handed in too, and undo gives it back to her" {
  var manager = with_keys_on_their_way_back("13:45")
  expect manager.press("b").contains("[ ] Fri 8 Jan 13:30  Okafor key 1: Ben → Ana at Heath")
  expect dialog(manager.press(" \r"))[..3] == [
    "Ana hands these keys in to the office",
    "Okafor key 1",
    "Not approved, because no key can get there",
  ]
  manager.press("\r")
  expect manager.holders() == [:walker(ben), :walker(ben), :office]
  expect manager.app.agency().keys[okafor_key].received_at is none

  expect manager.press("u\r").contains("Undone.")
  expect manager.holders() == [:walker(ben), :walker(ben), :walker(ana)]
  expect manager.app.agency().keys[okafor_key].received_at == at_time(8, "13:30").instant()
}

test "she's only said to have no keys once those handovers are answered, and nothing is saved" {
  var manager = with_keys_on_their_way_back("13:45")
  saved = copy manager.file
  expect manager.press("b").contains(question)
  expect manager.press("\r").contains("Ana has no keys.") and manager.file == saved
  expect manager.press("b").contains(question)
}

test "a key that the walker has just passed on isn't handed in" {
  var manager = with_keys_on_their_way_back("13:45")
  expect manager.press("jb").contains(question)
  expect dialog(manager.press(" \r"))[..3]
    == ["Ben hands these keys in to the office", "Lind key 1", "Novak key 1"]
  manager.press("\r")
  expect manager.holders() == [:office, :office, :walker(ana)]
}

// As in "Ana 2 1", where the last is the number of keys in hand.
fn Manager.walkers_tab(edit self) -> List<Text> {
  rows = @press("").lines()[2..4].map(row => "{row}")
  rows.map(row => row.words().list().join(" "))
}

test "if she has passed on her last key, the tick is kept, and she isn't asked again" {
  var agency = two_homes([
    walk(ana, :friday, "9:00", heath, []),
    walk(ben, :friday, "9:00", heath, []),
    walk(ben, :friday, "13:00", common, [rex]),
  ])
  agency.keys[lind_key].holder = :office
  var manager = start(agency)
  manager.reopen(at_time(8, "10:00"))
  expect manager.press("{on_ana}b").contains("[ ] Fri 8 Jan 09:30  Okafor key 1: Ana → Ben")
  expect manager.press(" \r").contains("Ana has no keys.")
  expect manager.walkers_tab() == ["Ana 2 0", "Ben 2 1"]

  screen = manager.press("b")
  expect screen.contains("Ana has no keys.") and not screen.contains(question)
  expect manager.press("u").contains("There's nothing to undo.")
  manager.reopen(at_time(8, "10:05"))
  expect manager.app.agency().keys[okafor_key].holder == :walker(ben)
}

test "a key that she was to get, and that isn't ticked, is still asked about afterward" {
  var agency = two_homes([
    walk(ana, :friday, "9:00", heath, []),
    walk(ben, :friday, "9:00", heath, []),
    walk(ben, :friday, "13:00", common, [rex]),
    walk(ana, :friday, "13:00", common, [pip]),
  ])
  agency.keys[lind_key].holder = :walker(ben)
  var manager = start(agency)
  manager.reopen(at_time(8, "10:00"))
  linds: Text = "[ ] Fri 8 Jan 09:30  Lind key 1: Ben → Ana at Heath"
  expect dialog(manager.press("{on_ana}b")).filter(line => line.starts_with("["))
    == ["[ ] Fri 8 Jan 09:30  Okafor key 1: Ana → Ben at Heath", linds]
  expect manager.press(" \r").contains("Ana has no keys. Your answers are saved.")
  expect manager.walkers_tab() == ["Ana 2 0", "Ben 2 2"]

  expect dialog(manager.press("c")).filter(line => line.starts_with("[")) == [linds]
  expect manager.press("{escape}u").contains("There's nothing to undo.")
}

test "other walkers' handovers aren't asked about" {
  var manager = with_keys_on_their_way_back("13:45")
  expect manager.press("jjb").contains("Cleo has no keys.")
}

test "keys that may have reached the walker while the review was open are asked about" {
  var agency = copy with_keys_on_their_way_back("13:30").app.agency()
  agency.keys[okafor_key].holder = :walker(ana)
  var manager = start(agency)
  expect dialog(manager.press("{on_ana}b"))[1] == "Okafor key 1"

  manager.now = at_time(8, "13:31")
  expect manager.press("\r").contains("[ ] Fri 8 Jan 13:30  Lind key 1: Ben → Ana at Heath")
  expect dialog(manager.press(" \r"))[1..3] == ["Lind key 1", "Okafor key 1"]
  manager.press("\r")
  expect manager.holders() == [:office, :walker(ben), :office]
}

test "once a handover's meeting is over, the keys have to be checked in first" {
  var manager = with_keys_on_their_way_back("14:30")
  expect manager.press(each("b", "jb")).contains("Check the keys in first.")
}

test "undo leaves a key that has been fetched since, and gives the walker the rest" {
  var manager = start(ana_with_two_keys())
  manager.press("{on_ana}b\r")
  manager.now = at_time(8, "12:05")
  expect manager.press("u").contains("[ ] Fri 8 Jan 12:00  Okafor key 1: the office → Ben")
  expect manager.press(" \r\r").contains("Undone.")
  expect manager.holders() == [:walker(ana), :walker(ben), :walker(ben)]
}

test "a key that's handed in at the visit where it was fetched is a new handover to fetch again" {
  var manager = start(ana_with_two_keys())
  manager.press("{on_ana}b\r")
  manager.now = at_time(8, "12:05")
  expect manager.press("jb \r").contains("Fri 8 Jan 12:05  Okafor key 1: the office → Ben")
}

test "the help has the key, and says what it does" {
  var manager = start(ana_with_two_keys())
  expect manager.press("?").contains("b              keys back")
  expect dialog(manager.press(page_down.repeat(2)))
    .any(line => line.contains("On the Walkers tab, b"))
}
