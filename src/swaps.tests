// What a review says about walks that are lost or repeated. Each example's board is saved early on
// Friday 8 January, unless it says so.
import ./agency { DoorKey, KeyId, StopId }
import ./board { Pickup }
import ./drawn_changes { play }
import ./fixtures {
  ana, at_time, away, ben, common, heath, okafor, pip, rex, stops_of, two_homes, walk,
}
import ./manager { Manager, clear_field, escape, no_key, start }

fn loses_walk_on(date: Str) -> List<Text> { ["Walks that are lost", "Rex loses a walk on {date}"] }

const goes_out_again: List<Text> = ["Walks that are repeated", "Rex goes out again on Fri 8 Jan"]

// Ana has one walk, on Fridays, and the cursor is on it.
fn with_friday_walk(clock: Str, dogs: [DogId], now: Str) -> Manager {
  start(two_homes([walk(ana, :friday, clock, heath, dogs)]), at_time(8, now))
}

fn Manager.start_at(edit self, clock: Str) -> ignorable Text { @press("e{clear_field}{clock}\r") }

test "a weekly change of time says that it drops or repeats today's walk" {
  (from, to, warning) =
    each(("15:00", "09:00", loses_walk_on("Fri 8 Jan")), ("09:00", "15:00", goes_out_again))
  var manager = with_friday_walk(from, [rex], now: "12:00")
  saved = copy manager.file
  manager.start_at(to)
  expect manager.review() == warning
  manager.press(escape)
  expect manager.file == saved and stops_of(manager.app.board(), 8) == ["Ana {from} Heath Rex"]

  expect manager.press("\r\r").contains("Saved.")
  expect stops_of(manager.app.board(), each(8, 15)) == ["Ana {to} Heath Rex"]
}

test "each dog that loses the walk is named in order, and the undo says that they go out again" {
  var manager = with_friday_walk("15:00", [rex, pip], now: "12:00")
  manager.start_at("09:00")
  expect manager.review() == loses_walk_on("Fri 8 Jan") + ["Pip loses a walk on Fri 8 Jan"]
  manager.press("\ru")
  expect manager.review() == goes_out_again + ["Pip goes out again on Fri 8 Jan"]

  screen = manager.press("\r")
  expect screen.contains("Undone.") and screen.contains("✓ Rex") and screen.contains("✓ Pip")
  expect stops_of(manager.app.board(), 8) == ["Ana 15:00 Heath Rex Pip"]
}

test "it needs no review before either time, after both, or if the walk has no dogs" {
  (from, to) = each(("15:00", "9:00"), ("9:00", "15:00"))
  var manager = each(
    with_friday_walk(from, [rex], now: "7:00"),
    with_friday_walk(from, [rex], now: "17:00"),
    with_friday_walk(from, [], now: "12:00"),
  )
  expect manager.start_at(to).contains("Saved.")
}

test "a weekly move to a walk that was brought forward, and is over, names the dog and its date" {
  var agency =
    two_homes([walk(ana, :monday, "9:00", heath, [pip]), walk(ben, :monday, "9:00", common, [rex])])
  agency.keys[KeyId(3)] = DoorKey { home: okafor, number: 2, holder: :walker(ben) }
  var manager = start(agency)
  expect manager.press("dlll hhh ").contains("Saved.")
  manager.reopen(each(at_time(8, "12:00"), at_time(9, "7:00")))
  manager.app.propose(:move_dog(Pickup { stop: StopId(2), dog: rex }, StopId(1), 0), manager.now)
  expect manager.review().has("Rex loses a walk on Mon 11 Jan")
  expect not manager.press("").contains("Mon 18 Jan")
}

test "so does a weekly move of the dog, or of its walk to today" {
  var manager = start(Agency {
    ..two_homes([
      walk(ana, :friday, "9:00", heath, []),
      walk(ana, :friday, "15:00", heath, [rex]),
      walk(ana, :saturday, "7:00", heath, [rex]),
    ]),
    as_of: at_time(8, "12:00"),
  })

  (keys, date) = each(("jj kk ", "Fri 8 Jan"), ("lj hk ", "Sat 9 Jan"), ("l h ", "Sat 9 Jan"))
  manager.press(keys)
  expect manager.review() == loses_walk_on(date)
}

test "so does an undo, even on the next day" {
  var manager = start(two_homes([
    walk(ana, :friday, "9:00", heath, [rex]),
    walk(ana, :saturday, "15:00", heath, []),
  ]))
  (keys, now) = each(
    ("e{clear_field}15:00\r", at_time(8, "12:00")),
    ("de{clear_field}15:00\r", at_time(8, "12:00")),
    ("d l ", at_time(9, "7:00")),
    ("dj l ", at_time(9, "7:00")),
  )
  expect manager.press(keys).contains("Saved.")
  manager.now = now
  manager.press("u")
  expect manager.review() == loses_walk_on(week.date_text(now.date))
}

test "a review that's left open until the new time is over is shown again, with the lost walk" {
  var manager = with_friday_walk("15:00", [rex], now: "10:59")
  manager.app.propose(:set_stop(StopId(1), walk(ben, :friday, "9:00", heath, [rex])), manager.now)
  expect manager.review()[0] == no_key
  manager.now = at_time(8, "11:00")
  expect manager.press("\r").contains("Rex loses a walk on Fri 8 Jan")
  expect manager.press("\r").contains("Saved.")
}

test "a dog whose walker was away hasn't been out, so a later walk isn't a repeat" {
  var agency =
    two_homes([walk(ben, :friday, "9:00", heath, [rex]), walk(ana, :friday, "15:00", heath, [])])
  var manager =
    start(Agency { ..agency, as_of: at_time(8, "12:00"), absences: [away(:walker(ben), 8, 8)] })
  manager.app.propose(:move_dog(Pickup { stop: StopId(1), dog: rex }, StopId(2), 0), manager.now)
  expect manager.review().is_empty() and manager.app.agency().stops[StopId(2)].dogs == [rex]
}

// How many of a dog's walks on a date are over at `now`, and how many aren't.
fn walks_on(agency: Agency, dog: DogId, date: Date, now: LocalTime) -> (Int, Int) {
  walks = dates.stops_on(agency, date).values().filter(stop => stop.dogs.has(dog))
  over = walks.count(walk => walk.period(date).end <= now.instant())
  (over, walks.size - over)
}

test "no change trades a walk that's to come for one that's over, or back, without a review" (
  seed: u32,
) {
  set_time_limit(120s)
  play(seed, (board, made, is_reviewed) => {
    (before, after, now) = (board.agency, made.board.agency, made.board.agency.as_of)
    for dog, _ in after.dogs {
      days = calendar.shown_dates(after)
      was = days.map(date => walks_on(before, dog, date, now))
      has = days.map(date => walks_on(after, dog, date, now))
      named = made.impact.swaps.filter(swap => swap.dog == dog)
      if has[0].0 > was[0].0 and has.sum(walks => walks.1) < was.sum(walks => walks.1) {
        expect is_reviewed and named.any(swap => swap.outcome is :lost)
      }

      is_anyone_away =
        after.walkers.keys().any(id => not made.board.calendar.is_working(id, now.date))
      if has[0].0 < was[0].0 and has[0].1 > was[0].1 and not is_anyone_away {
        expect is_reviewed and named.any(swap => swap.outcome is :repeated)
      }

      // Each date that's named really has a walk less, or a walk more.
      for swap in named {
        day = days.find(swap.date) else panic("it's one of the 14 dates")
        expect (has[day].1 - was[day].1).sign() == if swap.outcome is :lost { -1 } else { 1 }
      }
    }
  })
}
