// These type into the sample agency's board, with no terminal.
import random
import ./agency { Agency }
import ./fixtures { back_and_forth, on }
import ./manager { clear_field, escape, no_key, page_down, right, sample_agency, start }
import ./sample
import ./week { Day }

test "the board shows each walker's week, and which pickups wait on a handover" {
  var manager = start(sample_agency())
  screen = manager.press("")
  expect screen.contains("09:00 Heath   09:00 Common  08:00 Office  09:00 Heath   09:00 Heath   ·")
  expect screen.contains(" ✓ Rex         ⇄ Bear ")
  manager.press("lj")
  expect manager.selection() == "⇄ Bear"
}

test "a short screen scrolls to the cursor, and still says whose walks it shows" {
  var manager = start(sample_agency(), size: (80, 19))
  screen = manager.press("j".repeat(20))
  expect manager.selection() == "14:00 Office"
  expect screen.contains("─ Ben ─") and screen.contains("Mon•") and not screen.contains("Rex")
  expect screen.contains("↑") and not screen.contains("↓")
}

test "moving a dog shows how its key follows, and undo takes the move back" {
  var manager = start(sample_agency())
  before = copy manager.app.agency()

  // Luna goes from Ben on Tuesday to Ana, who meets him at the Heath while he still needs the key.
  screen = manager.press("l{page_down}j kk ")
  expect screen.contains("Not approved") and screen.contains("Tue 5 Jan 09:00  Luna with Ana")
  expect manager.app.agency() == before
  manager.press("\r")
  expect manager.selection() == "✗ Luna" and manager.press("k").contains("1 pickup has no key")

  expect manager.press("u").contains("Undone.") and manager.app.agency() == before
}

test "a move that's reviewed can be dropped" {
  var manager = start(sample_agency())
  before = copy manager.app.agency()
  screen = manager.press("lj {page_down}{page_down} ")
  expect screen.contains("Handovers called off")
  expect screen.contains("Mon 4 Jan 14:00  Haddad key 1: Cleo → the office")
  manager.press("{escape}{escape}")
  expect manager.app.carried is none and manager.app.agency() == before
}

test "the review in README.md only differs from Wednesday's handover until Thursday's walk is over" {
  (day, clock, is_as_shown, has_no_key) = each(
    (Day.wednesday, "9:45", true, false),
    (Day.wednesday, "9:46", false, false),
    (Day.wednesday, "10:30", false, true),
    (Day.thursday, "14:59", false, true),
    (Day.thursday, "15:00", true, false),
    (Day.sunday, "23:59", true, false),
  )
  var manager = start(sample.board_at(on(day, clock)).agency)
  manager.press("{"l".repeat((Int(Day.thursday) - Int(day)).floor_mod(7))}j {page_down} ")
  lines = manager.review()
  expect (lines[0] == "New handovers" and lines.size == 3) == is_as_shown
  expect lines.has(no_key) == has_no_key
}

test "a dog that can't join a walk stays in hand" {
  var manager = start(sample_agency())
  expect manager.press("j {page_down} ").contains("Rex and Milo don't get along")
  expect manager.press("h ").contains("A dog has to be put down on a walk.")
  expect manager.press("h").contains("» ✓ Rex")
}

test "dogs are put in order within a walk, and a walk moves with its dogs" {
  var manager = start(sample_agency())
  manager.press("j jj kkk h ")
  expect manager.app.cursor.day == :sunday and manager.selection() == "09:00 Heath"
  manager.press("jjj")
  expect manager.selection() == "✓ Rex"
}

test "the details explain a walk, and how a dog's key gets there" {
  var manager = start(sample_agency())
  screen = manager.press("")
  expect screen.contains("3 of 4 places taken. In the park 09:30–10:30.\nMeets Ben 09:45–10:30.")
  expect manager.press("j").contains("Rex with Ana · Okafor, 12 Elm Row · never with Milo")
  expect manager.press("l").contains("Cleo → the office (Mon 14:00) → Ana (Mon 16:00)")
}

test "n finds a pickup with no key, and the details say where the key will be" {
  var manager = start(sample_agency())
  screen = manager.press("l{page_down}j kk \rhhjjn")
  expect manager.selection() == "✗ Luna" and screen.contains("Novak key 1 will be with Ben.")
}

test "a walk is added, edited and removed" {
  var manager = start(sample_agency())
  before = copy manager.app.agency()
  manager.press("hw10:00\tm\r")
  expect manager.selection() == "10:00 Marsh"
  manager.press("e{clear_field}11:00\t{right}{right}\t\t\tb\r")
  expect manager.selection() == "11:00 Heath" and manager.app.cursor.row == 1
  manager.press("x")
  expect manager.app.agency() == before
}

test "a form that's refused stays open to be corrected" {
  var manager = start(sample_agency())
  expect manager.press("o9:3\r").contains("Write the start as")
  expect manager.press("0\r").contains("would overlap")
  manager.press("{clear_field}12:00\r")
  expect manager.selection() == "12:00 Office"
}

test "an edit that breaks a key's route is reviewed over its form" {
  var manager = start(sample_agency())
  expect manager.press("jjjje{clear_field}13:00\r").contains("Tue 5 Jan 09:00  Bear with Ana")
  expect manager.press(escape).contains("Starts at")
  expect manager.press("\r\r").contains("✗ Bear")
}

test "a dog is added to a walk, if it fits in and gets along" {
  var manager = start(sample_agency())
  expect manager.press("am\r").contains("Rex and Milo don't get along")
  manager.press("o\r\r")
  expect manager.selection() == "✗ Otis"
  expect manager.press("hhh{page_down}ap\r").contains("over its limit of 3 dogs")
}

test "an agency is built from nothing" {
  var manager = start(Agency { as_of: on(:monday, "7:00") })
  expect manager.press("{Tab.dogs.key}a").contains("Add a home first.")
  manager.press("{Tab.walkers.key}aDev\r{Tab.parks.key}aQuarry\r")
  manager.press("{Tab.homes.key}aQuinn\t1 High Street\r{Tab.dogs.key}aAlfie\r")
  expect manager.press("{Tab.board.key}w9:00\ra\r\r").contains("✗ Alfie")
  expect manager.press("o8:00\r").contains("Mon 4 Jan 08:00  Quinn key 1: the office → Dev")
  expect manager.press("\r").contains("⇄ Alfie")
}

test "dogs are marked as incompatible, unless they already share a walk" {
  var manager = start(sample_agency())
  expect manager.press("{Tab.dogs.key}ip\r").contains("Bear and Pip don't get along, so they can't")
  expect manager.press("l\r").contains("Otis, Luna")
  expect not manager.press("io\r").contains("Otis, Luna")
}

test "a key's trail is shown, and a spare copy makes it needless" {
  var manager = start(sample_agency())
  expect manager.press("{Tab.keys.key}").contains("Cleo → the office (Mon 14:00) → Ana (Mon 16:00)")
  expect manager.press("aa\th\r").contains("Handovers called off")
  manager.press("\r")
  expect manager.selection().words().list() == ["Haddad", "key", "2", "Ana", "0"]
  expect manager.press("k").contains("It stays where it is.")
}

test "the sheets open on the board's walker and day" {
  var manager = start(sample_agency())
  expect manager.press("l{page_down}{Tab.sheets.key}").contains("Give Reyes key 1 to Cleo at 13:30")
  expect manager.press(" ").contains("Get Reyes key 1 from Ben at 13:30")
  expect manager.press(" hh").contains("Ana, Sun 10 Jan")
}

test "sheets aren't printed from a plan that's out of date" {
  var manager = start(sample_agency())
  manager.now = on(:tuesday, "7:00")
  expect manager.press("{Tab.sheets.key}p").contains("out of date") and manager.app.printout is none
}

test "a plan from later than the clock isn't shown as today's, or printed" {
  var manager =
    start(Agency { ..back_and_forth, as_of: on(:wednesday, "7:00") }, on(:tuesday, "7:00"))
  expect manager.press("").contains("This is the plan as of Wed 6 Jan 07:00.")
  expect manager.press("{Tab.sheets.key}p").contains("out of date") and manager.app.printout is none
  expect manager.press("c\r\r").contains("Saved.") and manager.app.agency().as_of == manager.now
}

test "f finds the office visits that get a key to a moved dog" {
  var manager = start(sample_agency())
  screen = manager.press("l{page_down}j kk \rf")
  expect screen.contains("New office visits") and screen.contains("Mon 4 Jan 15:45  Ben")

  // Now the key has to get back to Ben.
  expect manager.press("\rnf\rk").contains("22 pickups approved")
}

test "every tab's keys fit on one line, and ? explains the board" {
  var manager = start(sample_agency())
  expect manager.press("{each(Tab.all).key}").lines()[22].contains("pickups approved")
  expect manager.press("?").contains("key on its way")
}

test "no keys, waits or screen sizes cause a panic or lose the cursor" (
  seed: u32,
  columns: u8,
  rows: u8,
) {
  set_time_limit(120s)
  var manager = start(sample_agency(), size: (Int(columns) % 100, Int(rows) % 30))
  var rng = random.new(seed)
  for _ in 0..80 {
    if rng.below(20) == 0 {
      at = manager.now.instant() + rng.below(900) - 60
      manager.now = LocalTime { date: week.date_of(at), minute: at % week.minutes_per_day }
    }

    events = manager.session.active_events().filter(event => event is not :key(:char('q'), _))
    manager.session.send_event(events[rng.below(events.size)])
    manager.press(if rng.below(5) == 0 { ["\r", "17:00\r", "1"][rng.below(3)] } else { "" })

    var settled = copy manager.app.cursor
    settled.settle(manager.app.agency())
    expect settled == manager.app.cursor
  }
}
