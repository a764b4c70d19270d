// Which of the printed sheets a check-in or a change keeps to. keeping_sheets.tests plays out
// generated weeks.
import time { Date }
import ./agency { DoorKey, KeyId, Stop, StopId, Walker, WalkerId }
import ./app { Tab }
import ./changes { Change }
import ./fixtures {
  agency_with, ana, ben, cleo, common, friday_with, heath, okafor, on, pip, rex, visit, walk,
}
import ./generated { dev }
import ./manager { Manager, page_down, review_title, start }
import ./sheet

// Ana has both copies of Rex's key.
fn with_two_copies(stops: [Stop]) -> Manager {
  var agency = friday_with(stops)
  agency.keys[KeyId(3)] = DoorKey { home: okafor, number: 2, holder: :walker(ana) }
  start(agency, on(:friday, "7:00"))
}

fn one_copy_goes_to_ben() -> Manager {
  with_two_copies([
    walk(ana, :friday, "9:00", heath, [rex]),
    visit(ana, :friday, "13:00"),
    visit(ben, :friday, "13:00"),
    walk(ben, :monday, "9:00", heath, [rex]),
  ])
}

// Everyone's sheet for a day in January.
fn Manager.printout(self, day: Int) -> Text {
  sheet.printout(@app.board(), Date { year: 2027, month: 1, day })
}

fn Manager.sends_key_2_to_ben(self) -> Bool {
  @printout(8).contains("Get Okafor key 2 from the office at 13:00")
    and @printout(11).contains("Collect Rex (Okafor, 12 Elm Row) with Okafor key 2")
}

test "a check-in, or a change to something else, sends the same copy" {
  var manager = one_copy_goes_to_ben()
  expect manager.sends_key_2_to_ben()
  manager.reopen(on(:friday, "12:00"))
  keys: Text = each("c\r", "{Tab.parks.key}aQuarry\r", "{page_down}{page_down}o15:00\r")
  expect manager.press(keys).contains("Saved.") and manager.sends_key_2_to_ben()
  manager.reopen(on(:friday, "12:30"))
  expect manager.sends_key_2_to_ben() and not manager.app.needs_check_in()
}

test "a check-in with everything ticked uses the same meeting" {
  var manager = with_two_copies([
    visit(ana, :friday, "9:00"),
    visit(ben, :friday, "13:00"),
    walk(ben, :monday, "9:00", heath, [rex]),
    walk(ben, :monday, "13:00", heath, []),
    walk(cleo, :monday, "9:00", heath, []),
    walk(cleo, :monday, "13:00", heath, []),
    walk(cleo, :tuesday, "13:00", heath, [rex]),
  ])
  (monday, tuesday) = (manager.printout(11), manager.printout(12))
  expect monday.contains("Give Okafor key 1 to Cleo at 13:30")
  manager.reopen(on(:friday, "15:30"))
  expect not manager.press("c").contains("[ ]") and manager.press("\r").contains("Saved.")
  expect manager.printout(11) == monday and manager.printout(12) == tuesday
}

// It takes a key eight days to get from Ana to Cleo, whose third Monday walk comes within two weeks
// at 10:00. Ana gives key 1 to Ben on Tuesday, and Dev could give him one too.
fn with_far_walk(key_2_is_with: WalkerId) -> Manager {
  var agency = agency_with([
    walk(cleo, :monday, "8:00", common, [rex]),
    visit(ana, :thursday, "8:00"),
    visit(cleo, :tuesday, "8:00"),
    walk(ana, :tuesday, "9:00", heath, []),
    walk(ben, :tuesday, "9:00", heath, []),
    walk(ben, :tuesday, "13:00", heath, []),
    walk(dev, :tuesday, "13:00", heath, []),
    walk(ben, :wednesday, "9:00", heath, [rex]),
  ])
  agency.walkers[dev] = Walker { name: "Dev", max_dogs: 1 }
  agency.keys[KeyId(3)] = DoorKey { home: okafor, number: 2, holder: :walker(key_2_is_with) }
  var manager = start(agency, on(:monday, "11:00"))
  expect manager.press("").contains("Press c")
  expect manager.printout(5).contains("Give Okafor key 1 to Ben at 09:30")
  manager
}

test "a walk that comes within two weeks adds handovers, and leaves the others alone" {
  var manager = with_far_walk(key_2_is_with: ana)
  screen = manager.press("c\r")
  expect screen.contains("Thu 7 Jan 08:00  Okafor key 2: Ana → the office")
  expect screen.count("Okafor key") == 1 and not screen.contains("called off")
}

test "it alters one on the sheets if it would otherwise have no key" {
  var manager = with_far_walk(key_2_is_with: dev)
  (added, some(called_off)) = manager.press("c\r").cut_text("called off") else panic("none was")
  expect added.contains("Thu 7 Jan 08:00  Okafor key 1: Ana → the office")
  expect added.contains("Tue 5 Jan 13:30  Okafor key 2: Dev → Ben")
  expect called_off.contains("Tue 5 Jan 09:30  Okafor key 1: Ana → Ben")
}

test "a change to the home's own walks keeps to the sheets if that takes no more handovers" {
  var manager = one_copy_goes_to_ben()
  manager.reopen(on(:friday, "12:00"))
  manager.app.propose(:set_stop(StopId(5), walk(ana, :tuesday, "9:00", heath, [pip])), manager.now)
  expect not manager.press("").contains(review_title) and manager.sends_key_2_to_ben()
  expect manager.app.agency().stops.has(StopId(5))
}

test "a new chance to pass the key is taken if it saves a handover" {
  var manager = one_copy_goes_to_ben()
  manager.reopen(on(:friday, "12:00"))
  meeting = [ana, ben].map(walker => walk(walker, :saturday, "9:00", heath, []))
  for i, stop in meeting {
    manager.app.propose(:set_stop(StopId(5 + i), stop), manager.now)
    expect manager.press("").contains("Ana → Ben at Heath") == (i == 1)
  }
}

test "undo brings back the sheets that a change called off" {
  var manager = one_copy_goes_to_ben()
  manager.reopen(on(:friday, "12:00"))
  change = each(Change.remove_stop(StopId(3)), :remove_dog(rex), :remove_key(KeyId(3)))
  manager.app.propose(change, manager.now)
  expect manager.press("\r").contains("Saved.") and not manager.sends_key_2_to_ben()
  manager.wait_until("12:10")
  expect manager.press("u\r").contains("Undone.") and manager.sends_key_2_to_ben()
}
