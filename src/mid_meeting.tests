// These type into the board once a handover's time has passed, while its meeting is still on.
import ./agency { Stop, StopId }
import ./app { Tab }
import ./fixtures {
  ana, anas_afternoon, ben, bens_afternoon, cleo, common, friday, friday_with, heath, marsh,
  okafor_key, on, pip, rex, visit, walk,
}
import ./manager { Manager, clear_field, escape, question, review_title, start }

fn Manager.move_rex(edit self, to: StopId) -> ignorable Text {
  @point_at_rex()
  @press("{Tab.board.key} ")
  @app.point_at(:stop(to))
  @press(" ")
}

// Ana's sheet, and then Ben's.
fn Manager.sheets(edit self) -> (Text, Text) {
  (@app.cursor.row, @app.cursor.line) = (0, 0)
  (@press("{Tab.sheets.key}"), @press(" "))
}

test "the check-in lists a handover while its meeting is on, and a tick moves the key" {
  var manager = start(friday(), on(:friday, each("7:00", "10:15")))
  manager.wait_until("10:15")
  screen = manager.press("c")
  expect screen.contains("[ ] Fri 8 Jan 09:30  Okafor key 1: Ana → Ben at Heath")
  expect screen.count("Okafor key 1:") == 1
  expect manager.press(" \r").contains("Saved.")
  expect manager.key_holder() == "Ben" and manager.rex_on_board() == "✓ Rex"
}

test "a move is worked out from the new holder, if the handover happened" {
  var manager = start(friday(), on(:friday, "10:15"))
  expect manager.move_rex(anas_afternoon).contains(question)
  screen = manager.press(" \r")
  expect screen.contains("Fri 8 Jan 10:15  Okafor key 1: Ben → Ana at Heath")
  expect not screen.contains("called off")
  manager.press("\r")
  expect manager.key_holder() == "Ben" and manager.rex_on_board() == "⇄ Rex"
  (anas, bens) = manager.sheets()
  expect bens.contains("Give Okafor key 1 to Ana at 10:15")
  expect anas.contains("Get Okafor key 1 from Ben at 10:15")
}

test "a move goes ahead after one answer, if the handover didn't happen" {
  var manager = start(friday(), on(:friday, "10:15"))
  expect manager.move_rex(anas_afternoon).contains(question)
  screen = manager.press("\r")
  expect screen.contains("called off") and screen.contains("Fri 8 Jan 09:30  Okafor key 1")
  manager.wait_until(each("10:18", "10:31"))
  expect manager.press("\r").contains("Saved.")
  expect manager.key_holder() == "Ana" and manager.rex_on_board() == "✓ Rex"
  expect manager.press("").contains("0 handovers to come")
}

test "another change and a restart don't make it forget to ask" {
  var manager = start(friday(), on(:friday, "10:15"))
  expect manager.press("{Tab.parks.key}aQuarry\r").contains("Saved.")
  manager.reopen(on(:friday, each("10:15", "10:20")))
  screen = manager.move_rex(anas_afternoon)
  expect screen.contains(question) and screen.contains("[ ] Fri 8 Jan 09:30  Okafor key 1")
  expect manager.app.agency().stops[bens_afternoon].dogs == [rex]
}

test "nothing is asked until the handover's minute has passed" {
  var manager = start(friday(), on(:friday, each("9:29", "9:30")))
  screen = manager.move_rex(anas_afternoon)
  expect screen.contains(review_title) and not screen.contains(question)
  expect screen.contains("called off") and screen.contains("Fri 8 Jan 09:30  Okafor key 1")
  manager.press("\r")
  expect manager.key_holder() == "Ana" and manager.rex_on_board() == "✓ Rex"
}

test "an undo asks too, and doesn't put the key back" {
  var manager = start(friday(rex_is_on: anas_afternoon), on(:friday, "7:00"))
  manager.move_rex(bens_afternoon)
  manager.press("\r")
  manager.now = on(:friday, "10:15")
  expect manager.press("u").contains(question)
  expect manager.press(" \r\r").contains("Undone.")
  expect manager.app.agency().stops[anas_afternoon].dogs == [rex]
  expect manager.press("u").contains("There's nothing to undo.")
  expect manager.key_holder() == "Ben" and manager.rex_on_board() == "⇄ Rex"
}

test "a key that was fetched goes back to the office during the same visit" {
  var agency = friday_with([
    visit(ana, :friday, "8:00"),
    walk(ana, :friday, "9:00", heath, [rex]),
    visit(ben, :friday, "8:30"),
    walk(ben, :friday, "9:00", marsh, []),
  ])
  agency.keys[okafor_key].holder = :office
  var manager = start(agency, on(:friday, "8:10"))
  expect manager.move_rex(StopId(4)).contains("[ ] Fri 8 Jan 08:00  Okafor key 1: the office → Ana")
  manager.press(" \r\r")
  expect manager.rex_on_board() == "⇄ Rex"
  (anas, bens) = manager.sheets()
  expect anas.contains("Give Okafor key 1 to the office at 08:10")
  expect bens.contains("Get Okafor key 1 from the office at 08:30")
}

test "a handover keeps its time on the sheets, and a check-in that leaves it unticked keeps it open" {
  var manager = start(friday(), on(:friday, "10:15"))
  expect manager.press("c\r").contains("Saved.")
  manager.reopen(on(:friday, "10:20"))
  (anas, bens) = manager.sheets()
  expect anas.contains("Give Okafor key 1 to Ben at 09:30")
  expect bens.contains("Get Okafor key 1 from Ana at 09:30")
  manager.wait_until("10:30")
  expect manager.press("c").contains("[x] Fri 8 Jan 09:30  Okafor key 1: Ana → Ben at Heath")
}

test "a later handover that's ticked vouches for an earlier one whose visit is still on" {
  var manager = start(
    friday_with([
      Stop { ..visit(ana, :friday, "8:00"), stay: 60 },
      visit(ben, :friday, "8:30"),
      walk(ben, :friday, "9:00", marsh, [rex]),
    ]),
    on(:friday, "8:50"),
  )
  screen = manager.press("c")
  expect screen.contains("[ ] Fri 8 Jan 08:00") and screen.contains("[x] Fri 8 Jan 08:30")
  expect manager.press("\r").contains("Saved.") and manager.key_holder() == "Ben"
}

test "the question is asked over a form, and escape goes back to it" {
  var manager = start(friday(), on(:friday, "10:15"))
  screen = manager.press("e{clear_field}11:00\r")
  expect screen.contains(question)
  screen_after = manager.press(escape)
  expect screen_after.contains("Starts at") and not screen_after.contains(question)
  expect manager.press("\r \r").contains("Saved.") and manager.key_holder() == "Ben"
}

test "a key that arrives during a walk doesn't approve its pickup, and is still passed on" {
  // Ben sets out with no key, gets it from Ana at 9:30, and gives it to Cleo at 10:30.
  var manager = start(
    friday_with([
      Stop { ..walk(ana, :friday, "9:00", heath, []), stay: 20 },
      Stop { ..walk(ben, :friday, "9:00", heath, [rex]), stay: 90 },
      walk(cleo, :friday, "10:00", heath, []),
      walk(cleo, :friday, "13:00", common, [pip]),
    ]),
    on(:friday, "9:55"),
  )
  expect manager.press("c").contains("[x] Fri 8 Jan 09:30  Okafor key 1: Ana → Ben at Heath")
  expect manager.press("\r").contains("Saved.")

  manager.reopen(on(:friday, "10:00"))
  expect manager.key_holder() == "Ben" and manager.rex_on_board() == "✗ Rex"
  expect manager.press("").contains("Okafor key 1 reached Ben after")
  (_, bens) = manager.sheets()
  expect bens.contains("DO NOT COLLECT Rex") and bens.contains("Give Okafor key 1 to Cleo at 10:30")
}
