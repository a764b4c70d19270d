// These type into a board with three homes, early on Friday 8 January.
import json
import ./agency { Agency }
import ./app { App }
import ./board { Board }
import ./changes { Change }
import ./fixtures {
  after_all, ana, anas_monday, at_time, away, cleo, heath, january, outing_on, pip, rex, rex_to_ben,
  three_homes, walk,
}
import ./manager { Manager, page_down }

fn start(agency: Agency = three_homes()) -> Manager {
  var manager = Manager {
    ..Manager(),
    app: App(Board(agency)),
    now: agency.as_of,
    file: json.encode(agency),
  }

  manager.press("")
  manager
}

fn start_after(steps: [Change]) -> Manager { start(after_all(steps).agency) }

test "d switches to seven dates from today, and the brackets to the next seven and back" {
  var manager = start()
  usual = manager.press("")
  expect usual.contains("Every week")
    and not usual.contains("By date")
    and manager.press("]") == usual

  first = manager.press("d")
  expect first.contains("By date, Fri 8 Jan to Thu 14 Jan") and not first.contains("Every week")
  expect first.lines()[1].words().list().join(" ")
    == "Fri 8 Jan• Sat 9 Sun 10 Mon 11 Jan Tue 12 Wed 13 Thu 14"
  second = manager.press("]")
  expect second.contains("By date, Fri 15 Jan to Thu 21 Jan") and not second.contains("•")
  expect manager.press("]") == second
    and manager.press("[") == first
    and manager.press("[") == first
  expect manager.press("d") == usual
}

test "each date's pickups are judged for it, and what differs is marked" {
  var manager = start_after([rex_to_ben])
  manager.press("dlll")
  expect manager.selection() == "*09:00 Heath" and manager.press("").contains("Usually with Rex.")
  screen = manager.press("{page_down}jj")
  expect manager.selection() == "*⇄ Rex" and screen.contains("Ana → Ben (Heath, Fri 8 Jan 13:30)")
  expect not manager.press("]kk").contains("*") and manager.selection() == "⇄ Rex"
}

test "in every week, a pickup that's off or elsewhere next time says why" {
  anas = outing_on(11, anas_monday)
  (change, why) = each(
    (rex_to_ben, "Rex is off this walk on Mon 11 Jan. Set by date: Mon 11 Jan 09:00"),
    (Change.add_absence(away(:dog(rex), 9, 12)), "Rex is away on Mon 11 Jan."),
    (Change.by_date(:remove_stop(anas)), "On Mon 11 Jan, Ana's Mon 09:00 walk is off."),
    (
      Change.by_date(:edit_stop(anas, january(12), walk(ana, :tuesday, "9:00", heath, []))),
      "On Mon 11 Jan, Ana's Mon 09:00 walk is moved to Tue 12 Jan.",
    ),
    (
      Change.by_date(:edit_stop(anas, january(11), walk(cleo, :monday, "9:00", heath, []))),
      "On Mon 11 Jan, Ana's Mon 09:00 walk is Cleo's, 09:00–11:00 at Heath.",
    ),
  )
  var manager = start_after([change])
  expect manager.press("lllj").contains(why) and manager.selection() == "– Rex"
  expect manager.press("d").contains("*")
}

test "one that only has another time is judged for that, and its next time goes by it" {
  later = walk(ana, :monday, "15:00", heath, [])
  agency = after_all([:by_date(:edit_stop(outing_on(11, anas_monday), january(11), later))]).agency
  var manager = start(Agency { ..agency, as_of: at_time(11, "12:00") })
  expect manager.press("j").contains("Mon 11 Jan 15:00  Rex with Ana")
    and manager.selection() == "✓ Rex"
  expect manager.press("d{page_down}j").contains("This walk is over.")
    and manager.selection() == "Pip"
}

test "the dates show who's away" {
  var manager =
    start_after([:add_absence(away(:walker(ana), 11, 12)), :add_absence(away(:dog(pip), 11, 11))])
  expect manager.press("lllj").contains("Ana is away, so Rex needs cover.")
    and manager.selection() == "! Rex"
  manager.press("d")
  expect manager.press("").count("*Away") == 2 and manager.selection() == "! Rex"
  expect manager.press("j").contains("Usually with Pip (away).")
}
