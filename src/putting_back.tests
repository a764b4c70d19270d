// These put a date back to the usual week with r. Each board is saved early on Friday 8 January.
import ./by_date { after_moving_rex, okafor_to_ben }
import ./fixtures { ana, at_time, ben, heath, rex, two_homes, visit, walk }
import ./manager { Manager, clear_field, page_down, start }

test "r says so if nothing has been set for the date, and saves nothing" {
  var manager =
    start(two_homes([walk(ana, :monday, "9:00", heath, [rex]), visit(ben, :monday, "16:00")]))
  manager.file = "as it was"
  expect manager.press("dlllr").contains("Nothing has been set for Mon 11 Jan.")
  expect manager.file == "as it was"
}

test "r asks about a handover that may have happened, and undo doesn't take that back" {
  var manager = after_moving_rex()
  manager.now = at_time(8, "13:45")
  expect manager.press("dr").contains("[ ] {okafor_to_ben}")
  expect manager.press(" \r\r").contains("Saved.") and manager.key_holder() == "Ben"
  expect manager.sheet(ben, 8).contains("Give Okafor key 1 to Ana at 13:45")
  expect manager.collects(ana, 11) == ["Rex"]
  expect manager.press("u\r").contains("Undone.") and manager.key_holder() == "Ben"
  expect manager.collects(ben, 11) == ["Pip", "Rex"]
  expect manager.press("u").contains("There's nothing to undo.")
}

test "r on either end of a move between dates says that the other stays changed" {
  var manager = start()
  expect manager.press("dlll{each("", "j")} hhh ").contains("Saved.")
  (keys, other) = each(("r", "  Mon 11 Jan  "), ("lllr", "  Fri 8 Jan  "))
  screen = manager.press(keys)
  expect screen.contains("These dates stay changed") and screen.contains(other)
}

// Today, Ana's 09:00 walk with Rex is put off until 15:00, and Ben's 16:00 visit until 17:00.
fn with_today_put_off() -> Manager {
  var manager =
    start(two_homes([walk(ana, :friday, "9:00", heath, [rex]), visit(ben, :friday, "16:00")]))
  manager.press("de{clear_field}15:00\r{page_down}e{clear_field}17:00\r")
  expect manager.stops(8) == ["Ana 15:00 Heath Rex", "Ben 17:00 the office"]
  manager
}

const stays = "Ana's Fri 15:00 walk stays, as its usual time is over."

test "r leaves a walk whose usual time is over, says so, and puts the rest back" {
  var manager = with_today_put_off()
  manager.now = at_time(8, "12:00")
  screen = manager.press("r")
  expect manager.stops(8) == ["Ana 15:00 Heath Rex", "Ben 16:00 the office"]
  expect screen.contains(stays) and manager.sheet(ana, 8).contains("15:00  Pickups")
  expect manager.collects(ana, 8) == ["Rex"]
}

test "r puts both back while there's still time" {
  var manager = with_today_put_off()
  expect not manager.press("r").contains("stays")
  expect manager.stops(8) == ["Ana 09:00 Heath Rex", "Ben 16:00 the office"]
}

test "the rest isn't put back if it would overlap the walk that stays" {
  var manager =
    start(two_homes([walk(ana, :friday, "9:00", heath, [rex]), visit(ana, :friday, "16:00")]))
  manager.press("djje{clear_field}18:00\rkke{clear_field}15:00\r")
  manager.now = at_time(8, "12:00")
  expect manager.press("r").contains("Fri 8 Jan: Ana's Fri 15:00 walk would overlap")
  expect manager.stops(8) == ["Ana 15:00 Heath Rex", "Ana 18:00 the office"]
}

test "stops that were put off until a later date stay too, and each is named" {
  var manager = with_today_put_off()
  manager.press(" l hkk l ")
  manager.reopen(at_time(9, "7:00"))
  expect manager.press("dr").contains("These stay, as their usual times are over: Ben's Sat 17:00")
  expect manager.stops(9) == ["Ana 15:00 Heath Rex", "Ben 17:00 the office"]
}

test "r names a dog that it takes off a walk, if it can't go back to its own" {
  (keys, date) = each(
    ("dj j ", "Fri 8 Jan"),
    ("dj l ", "Sat 9 Jan"),
    ("de{clear_field}13:00\rj j ", "Fri 8 Jan"),
  )
  var manager = start(two_homes([
    walk(ana, :friday, "9:00", heath, [rex]),
    walk(ana, :friday, "15:00", heath, []),
    walk(ana, :saturday, "15:00", heath, []),
  ]))
  expect manager.press(keys).contains("Saved.")
  manager.now = at_time(8, "12:00")
  manager.press("r")
  expect manager.review()[..2] == ["Walks that are lost", "Rex loses a walk on {date}"]
}
