// These open a board on another day than it was saved.
import random
import ./app { Tab }
import ./fixtures { ana, at_time, ben, heath, january, pip, rex, two_homes, walk }
import ./generated { any_dated_board, minutes_after }
import ./manager { start }
import ./week

const print = "{Tab.sheets.key}p"

test "Friday's board opens on Saturday's sheets, even if a handover has to be checked in first" {
  var agency = two_homes([
    walk(ana, :friday, "9:00", heath, [rex]),
    walk(ana, :saturday, "9:00", heath, [pip]),
    walk(ana, :friday, "13:00", heath, []),
    walk(ben, :friday, "13:00", heath, []),
    walk(ben, :monday, "9:00", heath, [rex]),
  ])
  has_handover = each(false, true)
  if not has_handover {
    agency.stops.retain((_, stop) => not stop.dogs.is_empty() and stop.walker == ana)
  }

  var manager = start(agency)
  manager.reopen(at_time(9, "7:00"))
  if has_handover {
    expect manager.press("c").contains("[x] Fri 8 Jan 13:30  Okafor key 1: Ana → Ben")
    manager.press("\r")
    if manager.app.desk.stage is :reviewing(_) { manager.press("\r") }
  }

  screen = manager.press(print)
  expect screen.contains("Ana, Sat 9 Jan") and screen.contains("Collect Pip")
  expect manager.app.printout == january(9)
}

test "whenever a board was saved, it opens on today's sheets" (seed: u32) {
  set_time_limit(120s)
  var rng = random.new(seed), manager = start(any_dated_board(seed).agency)
  manager.reopen(minutes_after(manager.now, rng.below(4 * week.minutes_per_week)))
  if manager.app.needs_check_in() { manager.press("c\r") }
  if manager.app.desk.stage is :reviewing(_) { manager.press("\r") }
  manager.press(print)
  expect manager.app.printout == manager.now.date
}
