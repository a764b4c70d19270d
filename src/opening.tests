// These open a board on a later day than it was saved.
import ./app { Tab }
import ./fixtures { ana, at_time, ben, heath, january, pip, rex, two_homes, walk }
import ./manager { start }

const print = "{Tab.sheets.key}p"

test "Friday's board opens on Saturday's sheets, even if a handover has to be checked in first" {
  var agency = two_homes([
    walk(ana, :friday, "9:00", heath, [rex]),
    walk(ana, :saturday, "9:00", heath, [pip]),
    walk(ana, :friday, "13:00", heath, []),
    walk(ben, :friday, "13:00", heath, []),
    walk(ben, :monday, "9:00", heath, [rex]),
  ])
  has_handover = each(false, true)
  if not has_handover {
    agency.stops.retain((_, stop) => not stop.dogs.is_empty() and stop.walker == ana)
  }

  var manager = start(agency)
  manager.reopen(at_time(9, "7:00"))
  if has_handover {
    expect manager.press("c").contains("[x] Fri 8 Jan 13:30  Okafor key 1: Ana → Ben")
    manager.press("\r")
    if manager.app.desk.stage is :reviewing(_) { manager.press("\r") }
  }

  screen = manager.press(print)
  expect screen.contains("Ana, Sat 9 Jan") and screen.contains("Collect Pip")
  expect manager.app.printout == january(9)
}
