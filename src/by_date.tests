// These type into a board with three homes, early on Friday 8 January.
import random
import ./agency { Agency, DoorKey, KeyId }
import ./app { Tab }
import ./changes { Change }
import ./fixtures {
  after_all, ana, anas_monday, at_time, away, ben, bens_monday, cleo, heath, january, milo, okafor,
  okafor_key, outing_on, pip, rex, rex_to_ben, three_homes, two_homes, visit, walk,
}
import ./generated { any_dated_board, minutes_after, pick }
import ./manager { Manager, clear_field, escape, page_down, page_up, review_title, right, start }

fn start_after(steps: [Change]) -> Manager { start(after_all(steps).agency) }

test "d switches to seven dates from today, and the brackets to the next seven and back" {
  var manager = start()
  usual = manager.press("")
  expect usual.contains("Every week")
    and not usual.contains("By date")
    and manager.press("]") == usual

  first = manager.press("d")
  expect first.contains("By date, Fri 8 Jan to Thu 14 Jan") and not first.contains("Every week")
  expect first.lines()[1].words().list().join(" ")
    == "Fri 8 Jan• Sat 9 Sun 10 Mon 11 Jan Tue 12 Wed 13 Thu 14"
  second = manager.press("]")
  expect second.contains("By date, Fri 15 Jan to Thu 21 Jan") and not second.contains("•")
  expect manager.press("]") == second
    and manager.press("[") == first
    and manager.press("[") == first
  expect manager.press("d") == usual
}

test "each date's pickups are judged for it, and what differs is marked" {
  var manager = start_after([rex_to_ben])
  manager.press("dlll")
  expect manager.selection() == "*09:00 Heath" and manager.press("").contains("Usually with Rex.")
  screen = manager.press("{page_down}jj")
  expect manager.selection() == "*⇄ Rex" and screen.contains("Ana → Ben (Heath, Fri 8 Jan 13:30)")
  expect not manager.press("]kk").contains("*") and manager.selection() == "⇄ Rex"
}

test "in every week, a pickup that's off or elsewhere next time says why" {
  anas = outing_on(11, anas_monday)
  (change, why) = each(
    (rex_to_ben, "Rex is off this walk on Mon 11 Jan. Set by date: Mon 11 Jan 09:00"),
    (Change.add_absence(away(:dog(rex), 9, 12)), "Rex is away on Mon 11 Jan."),
    (Change.by_date(:remove_stop(anas)), "On Mon 11 Jan, Ana's Mon 09:00 walk is off."),
    (
      Change.by_date(:edit_stop(anas, january(12), walk(ana, :tuesday, "9:00", heath, []))),
      "On Mon 11 Jan, Ana's Mon 09:00 walk is moved to Tue 12 Jan.",
    ),
    (
      Change.by_date(:edit_stop(anas, january(11), walk(cleo, :monday, "9:00", heath, []))),
      "On Mon 11 Jan, Ana's Mon 09:00 walk is Cleo's, 09:00–11:00 at Heath.",
    ),
  )
  var manager = start_after([change])
  expect manager.press("lllj").contains(why) and manager.selection() == "– Rex"
  expect manager.press("d").contains("*")
}

test "one that only has another time is judged for that, and its next time goes by it" {
  later = walk(ana, :monday, "15:00", heath, [])
  agency = after_all([:by_date(:edit_stop(outing_on(11, anas_monday), january(11), later))]).agency
  var manager = start(Agency { ..agency, as_of: at_time(11, "12:00") })
  expect manager.press("j").contains("Mon 11 Jan 15:00  Rex with Ana")
    and manager.selection() == "✓ Rex"
  expect manager.press("d{page_down}j").contains("This walk is over.")
    and manager.selection() == "Pip"
}

test "the dates show who's away" {
  var manager =
    start_after([:add_absence(away(:walker(ana), 11, 12)), :add_absence(away(:dog(pip), 11, 11))])
  expect manager.press("lllj").contains("Ana is away, so Rex needs cover.")
    and manager.selection() == "! Rex"
  manager.press("d")
  expect manager.press("").count("*Away") == 2 and manager.selection() == "! Rex"
  expect manager.press("j").contains("Usually with Pip (away).")
}

test "the details say which stops were moved, removed or added for a date" {
  var manager =
    start(two_homes([walk(ana, :monday, "9:00", heath, [rex]), visit(ben, :monday, "16:00")]))
  expect manager.press("dlll l ")
    .contains("Moved from Mon 11 Jan. Usually Ana's Mon 09:00 walk at Heath.")
  screen = manager.press("h{page_down}x")
  expect screen.contains("*visit off")
    and screen.contains("On Mon 11 Jan, Ben's Mon 16:00 office visit is off.")
  expect manager.press("o10:00\r").contains("Added for this date.")
}

test "from the second seven dates, the sheets are for that day of the first" {
  var manager = start(two_homes([walk(ana, :monday, "9:00", heath, [rex])]))
  expect manager.press("d]lll{Tab.sheets.key}p").contains("Ana, Mon 11 Jan")
  expect manager.app.printout == january(11)
  expect manager.press("{Tab.board.key}").contains("Mon 18 Jan 09:00–11:00  Ana at Heath")
}

pub const okafor_to_ben = "Fri 8 Jan 13:30  Okafor key 1: Ana → Ben at Heath"

// From the start, these move Monday's Rex to Ben's walk by date.
const move_rex = "dlllj {page_down} "

// It's back in every week, with the cursor on Ben's Monday walk.
pub fn after_moving_rex(agency: Agency = three_homes()) -> Manager {
  var manager = start(agency)
  expect manager.press(move_rex).contains(okafor_to_ben) and manager.press("\r").contains("Saved.")
  expect manager.selection() == "*⇄ Rex"
  manager.press("kkd")
  manager
}

test "a dog is moved for one date, and its key goes there and back" {
  var manager = after_moving_rex()
  expect manager.collects(ben, 11) == ["Pip", "Rex"] and manager.collects(ana, 11).is_empty()
  expect manager.press("k").contains("Every week") and manager.selection() == "– Rex"
  expect manager.press("d]j").contains("Mon 18 Jan 09:00  Rex with Ana")
    and manager.selection() == "⇄ Rex"

  manager.reopen(at_time(9, "7:00"))
  expect manager.press("c").contains("[x] {okafor_to_ben}")
    and manager.press("\r").contains("Saved.")
  expect manager.sheet(ben, 15).contains("Give Okafor key 1 to Ana at 13:30")
  expect manager.sheet(ana, 15).contains("Get Okafor key 1 from Ben at 13:30")
}

test "a weekly change is checked against a changed date, reaches it, and leaves what was set" {
  var manager = after_moving_rex()
  expect manager.press("{Tab.dogs.key}jjip\r").contains("Mon 11 Jan: Rex and Pip don't get along")
  expect manager.press("{escape}{Tab.board.key}x").contains("Mon 11 Jan has changes to Ben's")
  expect manager.press("am\r").contains("Saved.")
  expect manager.collects(ben, 11) == ["Pip", "Rex", "Milo"]

  screen = manager.press("kkk {page_down}{page_down} ")
  expect screen.contains("holds this change back") and screen.contains("  Mon 11 Jan  ")
  manager.press("\r")
  expect manager.stops(11)
    == ["Ana 09:00 Heath", "Ben 09:00 Common Pip Rex Milo", "Cleo 13:00 Common"]
  expect manager.stops(18)
    == ["Ana 09:00 Heath", "Ben 09:00 Common Pip Milo", "Cleo 13:00 Common Rex"]
}

test "a weekly change that a changed date has no room for is refused" {
  var agency = three_homes()
  agency.walkers[ben].max_dogs = 2
  var manager = after_moving_rex(agency)
  expect manager.press("am\r").contains("Mon 11 Jan: Ben's Mon 09:00 walk would be over its limit")
}

test "a walk that's moved for a date keeps its walker and time, and it's all undone in turn" {
  var manager = start()
  screen = manager.press("dlll {page_down}{page_down} ")
  expect screen.contains("Not approved") and screen.contains("Mon 11 Jan 09:00  Rex with Cleo")
  expect manager.press("\r").contains("*walk off") and manager.selection() == "*09:00 Heath"
  manager.press("d{page_up}{page_up}am\r\r")
  expect manager.press("e{clear_field}9:30\r").contains("holds this change back")
  manager.press("\r")
  expect manager.stops(11)
    == ["Ben 09:00 Common Pip", "Cleo 09:00 Heath Rex Milo", "Cleo 13:00 Common"]
  expect manager.stops(18).has("Ana 09:30 Heath Rex Milo")

  for _ in 0..3 {
    if manager.press("u").contains(review_title) { manager.press("\r") }
  }

  expect manager.app.agency() == three_homes()
}

test "by date, a walk is added, given a dog, edited onto another date and removed" {
  var manager = start()
  manager.press("dlw10:00\r")
  expect manager.selection() == "*10:00 Common" and manager.stops(16).is_empty()
  expect manager.press("a").contains("Add a dog to Ana's Sat 10:00 walk on Sat 9 Jan")
  manager.press("r\r")
  expect manager.selection() == "*✓ Rex"
  manager.press("e\t\t\t\t\t{right.repeat(8)}\r")
  expect manager.stops(9).is_empty() and manager.stops(17) == ["Ana 10:00 Common Rex"]
  expect manager.press("o8:00\r").contains("Fri 15 Jan to")
    and manager.selection() == "*08:00 Office"
  manager.press("xjx")
  expect manager.stops(17) == ["Ana 10:00 Common"]
    and manager.app.agency().stops == three_homes().stops
  expect not manager.press("r").contains("*")
}

test "a dog is carried to the next seven dates, and goes in its place among dogs that are away" {
  var agency = three_homes()
  agency.stops[bens_monday].dogs = [milo, pip]
  var manager = start(after_all([:add_absence(away(:dog(milo), 18, 18))], agency).agency)
  expect manager.press("dlllj ").contains("»") and not manager.press("]").contains("»")
  manager.press("{page_down}j ")
  expect manager.press("").contains("Mon 18 Jan: Rex can't be on")
  manager.press("{escape}kkx[j ]{page_down}j \r")
  expect manager.stops(11).has("Ana 09:00 Heath")
    and manager.stops(18).has("Ben 09:00 Common Rex Pip")
}

test "a stop that's over is shown, but can't be picked up or changed" {
  var manager = start(Agency { ..three_homes(), as_of: at_time(11, "11:00") })
  expect manager.press("d{each("", "j")}{each(" ", "a", "e", "x")}").contains("That stop is over")
  expect manager.app.carried is none and manager.app.dialog is :closed
}

// Ana is away for a week. Ben has Rex on the Monday, and f gets the key back for the one after.
fn after_covering_for_ana() -> Manager {
  var manager = start_after([:add_absence(away(:walker(ana), 11, 15))])
  screen = manager.press(move_rex)
  expect screen.contains(okafor_to_ben) and screen.contains("Mon 18 Jan 09:00  Rex with Ana")
  manager.press("\r")
  expect manager.selection() == "*⇄ Rex"

  manager.press("]{page_up}j")
  expect manager.selection() == "✗ Rex"
  visits = manager.press("f")
  expect visits.contains("Mon 18 Jan 08:30  Ben") and visits.contains("Mon 18 Jan 08:45  Ana")
  manager.press("\r")
  manager
}

test "f mends one date with visits that aren't in the usual week" {
  var manager = after_covering_for_ana()
  expect manager.selection() == "⇄ Rex" and not manager.press("d").contains("Office")
}

test "dated changes lapse, but a late check-in still lists their handovers" {
  var manager = after_covering_for_ana()
  manager.reopen(at_time(19, "7:00"))
  screen = manager.press("c")
  expect screen.count("Okafor key 1:") == 3 and screen.contains("[x] {okafor_to_ben}")
  expect screen.contains("[ ] Mon 18 Jan 08:30  Okafor key 1: Ben → the office")
  expect screen.contains("[ ] Mon 18 Jan 08:45  Okafor key 1: the office → Ana")
  expect manager.press("jj \r").contains("Saved.") and manager.key_holder() == "Ana"
  expect not manager.press("d").contains("*") and not manager.press("]").contains("*")
  expect manager.press("[hj").contains("Mon 25 Jan 09:00  Rex with Ana")
    and manager.selection() == "✓ Rex"
}

test "a walker who's away today keeps the key, so only a spare helps" {
  var agency = Agency { ..three_homes(), as_of: at_time(11, "7:00") }
  has_spare = each(false, true)
  if has_spare {
    agency.keys[KeyId(4)] = DoorKey { home: okafor, number: 2, holder: :office }
  }

  var manager = start(after_all([:add_absence(away(:walker(ana), 11, 11))], agency).agency)
  manager.press("dj {page_down} \r")
  expect manager.selection() == "*✗ Rex"

  screen = manager.press("f")
  if has_spare {
    expect screen.contains("Mon 11 Jan 08:45  Ben") and not screen.contains("  Ana")
    manager.press("\r")
    expect manager.selection() == "*⇄ Rex"
  } else {
    expect screen.contains("No office visit was found")
  }

  expect manager.press("k {page_up} ").contains("Ana is away on Mon 11 Jan.")
}

test "an absence frees a dog's place, and can't be removed once that's taken" {
  var agency = three_homes()
  agency.walkers[ben].max_dogs = 1
  var manager = start(agency)
  manager.press("{Tab.dogs.key}j")
  expect manager.mark_away("2027-01-11", "2027-01-11").contains("When is Pip away?")
  manager.press("{escape}{Tab.board.key}{move_rex}\r")
  expect manager.collects(ben, 11) == ["Rex"]

  expect manager.press("{Tab.dogs.key}jvx")
    .contains("Mon 11 Jan: Ben's Mon 09:00 walk would be over")
  screen = manager.press("{escape}{Tab.board.key}]{page_up}j {page_down} ")
  expect screen.contains("Mon 18 Jan: Ben's Mon 09:00 walk would be over")
}

test "the status line counts the dogs that need cover on all 14 dates, and n goes round them" {
  var manager = start_after([:add_absence(away(:walker(ana), 11, 25))])
  expect manager.press("").contains("! 1 dog needs cover for 2 pickups.")
  screen = manager.press("n")
  expect screen.contains("Every week") and screen.contains("Mon 11 Jan 09:00  Rex with Ana")
  expect manager.selection() == "! Rex"
  expect manager.press(" n").contains("By date, Fri 15 Jan") and manager.selection() == "! Rex"
  expect manager.app.carried is none
  expect manager.press("n").contains("By date, Fri 8 Jan") and manager.selection() == "! Rex"
}

test "it counts a pickup that a date leaves with no key, in either week, and n switches to it" {
  day = each(11, 18)
  to_cleo = Change.by_date(
    :edit_stop(outing_on(day, anas_monday), january(day), walk(cleo, :monday, "9:00", heath, []))
  )
  var manager = start_after([to_cleo, :add_absence(away(:walker(ben), 18, 18))])
  expect manager.press("").contains("✗ 1 pickup has no key. ! 1 dog needs cover.")
  screen = manager.press("n")
  expect screen.contains("By date") and screen.contains("Mon {day} Jan 09:00  Rex with Cleo")
  expect manager.press("n").contains("Ben is away, so Pip needs cover.")
}

test "a weekly pickup with no key is counted once, and n only goes to its repeat by date" {
  var agency = three_homes()
  agency.keys[okafor_key].holder = :office
  if each(false, true) { agency.absences.push(away(:dog(pip), 11, 11)) }
  var manager = start(agency)
  screen = manager.press("nn")
  expect screen.contains("1 pickup has no key") and screen.contains("Every week")
  expect manager.press("dn").contains("Mon 18 Jan 09:00  Rex with Ana")
}

test "the help has the keys for dates, and scrolls to the rules" {
  var manager = start()
  screen = manager.press("?")
  expect screen.contains("By date") and screen.contains("absences") and screen.contains("quit (")
  expect manager.press(page_down).contains("typed as 2027-01-11")
  expect manager.press(escape).contains("─ Every week")
}

test "no keys or waits on a board with changed dates cause a panic, or a stuck board" (seed: u32) {
  set_time_limit(120s)
  var rng = random.new(seed), manager = start(any_dated_board(seed).agency)
  manager.press("d")
  keys = "hjjkllnnd[]   rxfu\r\r\r2111".chars.map(key => "{key}")
    + ["a\r", "e\r", "c\r", "w9:05\r", "4vx", "6vx", "6b", escape, escape, page_down]
  for _ in 0..40 {
    if rng.below(6) == 0 {
      manager.now =
        minutes_after(manager.now, pick(edit rng, [-30, 5, 15, 40, 24 * 60, 48 * 60 + 540]))
    }

    manager.press(pick(edit rng, keys))
    var settled = copy manager.app.cursor
    settled.settle(manager.app.agency())
    expect settled == manager.app.cursor
  }

  // However long it's left, the keys can be checked in.
  manager.press(escape.repeat(4))
  manager.reopen(minutes_after(manager.now, 30 + rng.below(20 * 24 * 60)))
  manager.press("c\r\r")
  expect not manager.app.needs_check_in()
}
