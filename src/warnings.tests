// What a review has to warn of. Each board is saved early on Friday 8 January, unless it says so.
import random { Rng }
import time { Date }
import ./agency {
  Absence, Absentee, Agency, DogId, DoorKey, Handover, KeyId, KeyMove, Stop, StopId,
}
import ./app { Tab }
import ./board { Answers, Board, Pickup }
import ./calendar
import ./changes { Change, Refusal }
import ./check_in { CheckIn }
import ./dates
import ./desk { Desk, Proposal }
import ./desk_steps { answer_with, save, with_ticks }
import ./fixtures {
  ana, at_time, away, ben, common, heath, okafor, okafor_key, pip, stops_of, rex, say_of_all,
  two_homes, visit, walk,
}
import ./generated {
  any_absence, any_agency, any_date_change, any_dated_board, minutes_after, pick,
}
import ./manager { Manager, clear_field, escape, page_down, start }
import ./week { Day, LocalTime, minutes_per_day, minutes_per_week }

// Ana and Ben are at the Heath from 13:30, with no dogs.
fn meeting(day: Day) -> List<Stop> {
  [ana, ben].map(walker => walk(walker, day, "13:00", heath, []))
}

test "an absence that calls off the only handover for a dog's first walk back names that walk" {
  var manager = start(two_homes([walk(ben, :monday, "9:00", common, [rex])] + meeting(:friday)))
  manager.press("{Tab.walkers.key}")
  expect manager.mark_away("2027-01-09", "2027-01-31").contains("Saved.")
  manager.press("{escape}{Tab.dogs.key}jj")
  manager.mark_away("2027-01-09", "2027-01-22")
  expect manager.review() == [
    "No key gets back for the usual walk afterward",
    "Mon 25 Jan  Rex on Ben's Mon 09:00 walk",
    "Handovers called off",
    "Fri 8 Jan 13:30  Okafor key 1: Ana → Ben at Heath",
  ]
}

test "so does a change that takes away the last meeting at which its key could be passed" {
  var agency = two_homes([walk(ben, :monday, "9:00", common, [rex])] + meeting(:wednesday))
  agency.absences = [away(:walker(ana), 14, 31), away(:dog(rex), 9, 22)]
  var manager = start(agency)
  manager.press("dhhx")
  expect manager.review().has("Mon 25 Jan  Rex on Ben's Mon 09:00 walk")

  // It's only said by the change that's to blame.
  expect manager.press("\rjx").contains("Saved.")
}

// Ben has Rex's key, and only gives it to Ana on Wednesday, which is too late for the first Monday.
fn late_for_first_walk(as_of: LocalTime) -> Manager {
  var agency = two_homes([walk(ana, :monday, "9:00", common, [rex])] + meeting(:wednesday))
  agency.keys[okafor_key].holder = :walker(ben)
  start(Agency { ..agency, as_of })
}

const no_key = "Not approved, because no key can get there"

test "a check-in names the pickup that a miss costs its key, though the one before had none" {
  var manager = late_for_first_walk(at_time(1, "7:00"))
  manager.reopen(at_time(8, "7:00"))
  expect manager.press("c ").contains("[ ] Wed 6 Jan 13:30")
  manager.press("\r")
  expect manager.review() == [
    no_key,
    "Mon 11 Jan 09:00  Rex with Ana",
    "New handovers",
    "Wed 13 Jan 13:30  Okafor key 1: Ben → Ana at Heath",
  ]
}

test "a change names next week's pickup, though this week's has no key either" {
  var manager = late_for_first_walk(at_time(8, "7:00"))
  keys: Text = each("{Tab.walkers.key}jb", "hhx")
  manager.press(keys)
  expect manager.review().has(no_key) and manager.review().has("Mon 18 Jan 09:00  Rex with Ana")
}

test "a weekly change names the pickup that its key can't get back for, above the handover" {
  var manager = start(Agency {
    ..two_homes([
      walk(ana, :monday, "9:00", heath, [rex]),
      walk(ana, :thursday, "9:00", heath, []),
      walk(ben, :thursday, "9:00", heath, []),
      walk(ben, :friday, "9:00", heath, []),
    ]),
    as_of: at_time(8, "12:00"),
  })

  manager.press("{page_down}ar\r")
  expect manager.review() == [
    "Approved next time, but no key gets back for the week after",
    "Rex on Ana's Mon 09:00 walk",
    "New handovers",
    "Thu 14 Jan 09:30  Okafor key 1: Ana → Ben at Heath",
  ]
}

test "removing a home's only key is warned of, and the details, f and the sheet all say so" {
  var manager = start(two_homes([walk(ana, :monday, "9:00", heath, [rex])]))
  manager.press("{Tab.keys.key}jx")
  expect manager.review() == [no_key, "Mon 11 Jan 09:00  Rex with Ana"]
  expect manager.press("\r{Tab.board.key}n").contains("✗ Not approved. This home has no key.")
  expect manager.press("f").contains("No office visit was found that would help.")
  expect manager.sheet(ana, 11).contains("DO NOT COLLECT Rex")
}

fn loses_walk_on(date: Str) -> List<Text> { ["Walks that are lost", "Rex loses a walk on {date}"] }

const goes_out_again: List<Text> = ["Walks that are repeated", "Rex goes out again on Fri 8 Jan"]

// Ana has one walk, on Fridays, and the cursor is on it.
fn with_friday_walk(clock: Str, dogs: [DogId], now: Str) -> Manager {
  start(two_homes([walk(ana, :friday, clock, heath, dogs)]), at_time(8, now))
}

fn Manager.start_at(edit self, clock: Str) -> ignorable Text { @press("e{clear_field}{clock}\r") }

test "a weekly change of time says that it drops or repeats today's walk" {
  (from, to, warning) =
    each(("15:00", "09:00", loses_walk_on("Fri 8 Jan")), ("09:00", "15:00", goes_out_again))
  var manager = with_friday_walk(from, [rex], now: "12:00")
  saved = copy manager.file
  manager.start_at(to)
  expect manager.review() == warning
  manager.press(escape)
  expect manager.file == saved and stops_of(manager.app.board(), 8) == ["Ana {from} Heath Rex"]

  expect manager.press("\r\r").contains("Saved.")
  expect stops_of(manager.app.board(), each(8, 15)) == ["Ana {to} Heath Rex"]
}

test "each dog that loses the walk is named in order, and the undo says that they go out again" {
  var manager = with_friday_walk("15:00", [rex, pip], now: "12:00")
  manager.start_at("09:00")
  expect manager.review() == loses_walk_on("Fri 8 Jan") + ["Pip loses a walk on Fri 8 Jan"]
  manager.press("\ru")
  expect manager.review() == goes_out_again + ["Pip goes out again on Fri 8 Jan"]

  screen = manager.press("\r")
  expect screen.contains("Undone.") and screen.contains("✓ Rex") and screen.contains("✓ Pip")
  expect stops_of(manager.app.board(), 8) == ["Ana 15:00 Heath Rex Pip"]
}

test "it needs no review before either time, after both, or if the walk has no dogs" {
  (from, to) = each(("15:00", "9:00"), ("9:00", "15:00"))
  var manager = each(
    with_friday_walk(from, [rex], now: "7:00"),
    with_friday_walk(from, [rex], now: "17:00"),
    with_friday_walk(from, [], now: "12:00"),
  )
  expect manager.start_at(to).contains("Saved.")
}

test "a weekly move to a walk that was brought forward, and is over, names the dog and its date" {
  var agency =
    two_homes([walk(ana, :monday, "9:00", heath, [pip]), walk(ben, :monday, "9:00", common, [rex])])
  agency.keys[KeyId(3)] = DoorKey { home: okafor, number: 2, holder: :walker(ben) }
  var manager = start(agency)
  expect manager.press("dlll hhh ").contains("Saved.")
  manager.reopen(each(at_time(8, "12:00"), at_time(9, "7:00")))
  manager.app.propose(:move_dog(Pickup { stop: StopId(2), dog: rex }, StopId(1), 0), manager.now)
  expect manager.review().has("Rex loses a walk on Mon 11 Jan")
  expect not manager.press("").contains("Mon 18 Jan")
}

test "so does a weekly move of the dog, or of its walk to today" {
  var manager = start(Agency {
    ..two_homes([
      walk(ana, :friday, "9:00", heath, []),
      walk(ana, :friday, "15:00", heath, [rex]),
      walk(ana, :saturday, "7:00", heath, [rex]),
    ]),
    as_of: at_time(8, "12:00"),
  })

  (keys, date) = each(("jj kk ", "Fri 8 Jan"), ("lj hk ", "Sat 9 Jan"), ("l h ", "Sat 9 Jan"))
  manager.press(keys)
  expect manager.review() == loses_walk_on(date)
}

test "so does an undo, even on the next day" {
  var manager = start(two_homes([
    walk(ana, :friday, "9:00", heath, [rex]),
    walk(ana, :saturday, "15:00", heath, []),
  ]))
  (keys, now) = each(
    ("e{clear_field}15:00\r", at_time(8, "12:00")),
    ("de{clear_field}15:00\r", at_time(8, "12:00")),
    ("d l ", at_time(9, "7:00")),
    ("dj l ", at_time(9, "7:00")),
  )
  expect manager.press(keys).contains("Saved.")
  manager.now = now
  manager.press("u")
  expect manager.review() == loses_walk_on(week.date_text(now.date))
}

test "a review that's left open until the new time is over is shown again, with the lost walk" {
  var manager = with_friday_walk("15:00", [rex], now: "10:59")
  manager.app.propose(:set_stop(StopId(1), walk(ben, :friday, "9:00", heath, [rex])), manager.now)
  expect manager.review()[0] == no_key
  manager.now = at_time(8, "11:00")
  expect manager.press("\r").contains("Rex loses a walk on Fri 8 Jan")
  expect manager.press("\r").contains("Saved.")
}

test "a dog whose walker was away hasn't been out, so a later walk isn't a repeat" {
  var agency =
    two_homes([walk(ben, :friday, "9:00", heath, [rex]), walk(ana, :friday, "15:00", heath, [])])
  var manager =
    start(Agency { ..agency, as_of: at_time(8, "12:00"), absences: [away(:walker(ben), 8, 8)] })
  manager.app.propose(:move_dog(Pickup { stop: StopId(1), dog: rex }, StopId(2), 0), manager.now)
  expect manager.review().is_empty() and manager.app.agency().stops[StopId(2)].dogs == [rex]
}

test "a key that's edited back to where it was just fetched from is a new handover" {
  var manager = start(two_homes([
    visit(ana, :friday, "8:00"),
    visit(ben, :friday, "8:00"),
    walk(ben, :friday, "9:00", heath, [rex]),
  ]))
  manager.reopen(at_time(8, "8:10"))
  saved = copy manager.file
  expect manager.press("{Tab.keys.key}jet\rj ").count("[x] Fri 8 Jan 08:00") == 2
  manager.press("\r")
  expect manager.review() == ["New handovers", "Fri 8 Jan 08:10  Okafor key 1: the office → Ben"]
  manager.press(escape)
  expect manager.file == saved

  expect manager.press("\rj \r\r").contains("Saved.")
  expect manager.app.agency().keys[okafor_key].holder == :office
  expect manager.sheet(ben, 8).contains("[ ] Collect Rex")
}

test "a change that isn't by date shows a new handover that's more than seven days off" {
  mondays = [walk(ana, :monday, "9:00", heath, [rex]), walk(ben, :monday, "9:00", common, [])]
  var agency = two_homes(mondays + meeting(:friday))
  agency.keys[KeyId(3)] = DoorKey { home: okafor, number: 2, holder: :walker(ben) }
  var manager = start(agency)
  expect manager.press("d]lllj {page_down} ").contains("Saved.")
  manager.press("{Tab.keys.key}jjx")
  expect manager.review() == ["New handovers", "Fri 15 Jan 13:30  Okafor key 1: Ana → Ben at Heath"]
}

test "a handover for a walk that came into view while a form was open calls for no review" {
  walks = [walk(ben, :friday, "6:00", common, [rex]), walk(ana, :tuesday, "9:00", common, [rex])]
  var manager = start(Agency {
    ..two_homes(walks + meeting(:monday) + meeting(:wednesday)),
    as_of: at_time(8, "7:59"),
  })

  planned = manager.app.board().trails[okafor_key].handovers.size
  manager.press("{Tab.parks.key}aQuarry")
  manager.now = at_time(8, "8:01")
  expect manager.press("\r").contains("Saved.")
  expect manager.app.board().trails[okafor_key].handovers.size == planned + 1
}

// The rest of this file draws boards and changes, and compares what's lost with what's named.

// Takes what was proposed as far as its review, or its save if it has none.
fn Desk.answered(edit self, now: LocalTime, edit rng: Rng) -> Frozen<Proposal> {
  while @stage is :asking(_) { answer_with(edit self, now, _ => rng.below(2) == 0) }
  :reviewing(made) | :saving(made) = @stage else panic("it wasn't refused")
  made
}

// The walkers have followed their sheets, and nobody has opened the board.
fn a_week_on(board: Board) -> Board {
  now = minutes_after(board.agency.as_of, minutes_per_week)
  changes.applied(board, :check_in, now, say_of_all(board.passed(now.instant()), true))
}

// A dog is away for about two weeks, or a walker for about three.
fn any_holiday(edit rng: Rng, board: Board) -> Absence {
  agency = board.agency
  walked = agency.stops.values().flat_map(stop => stop.dogs)
  (who, days) = if rng.below(2) == 0 or walked.is_empty() {
    (Absentee.walker(pick(edit rng, agency.walkers.keys())), 18)
  } else {
    (Absentee.dog(pick(edit rng, walked)), 12)
  }

  first = week.days_after(agency.as_of.date, rng.below(4))
  Absence { who, first, last: week.days_after(first, days) }
}

test "a dated change names each walk in the third week that it turns out to cost its key" (
  seed: u32,
) {
  set_time_limit(120s)
  var rng = random.new(seed), desk = Desk(Board(any_agency(edit rng)))
  now = desk.board.agency.as_of
  for _ in 0..8 {
    change: Change = if rng.below(4) == 0 {
      :by_date(any_date_change(edit rng, desk.board.agency))
    } else {
      :add_absence(any_holiday(edit rng, desk.board))
    }

    desk.propose(change, now) catch _ { continue }
    made = desk.answered(now, edit rng)
    (without, stranded) = (a_week_on(desk.board), a_week_on(made.board).stranded_in(1))
    for pickup in stranded.filter(pickup => without.approved.has(pickup)) {
      expect desk.stage is :reviewing(_) and made.impact.stranded_in_third_week.has(pickup)
    }

    expect made.impact.stranded_in_third_week.all(pickup => stranded.has(pickup))
    save(edit desk, now)
  }
}

// It's about what's on the board, but may well be refused. The stops stay within the rushes.
fn any_change(edit rng: Rng, agency: Agency) -> Change {
  ids = agency.stops.keys()
  with_dogs = ids.filter(id => not agency.stops[id].dogs.is_empty())
  id = pick(edit rng, if with_dogs.is_empty() or rng.below(3) == 0 { ids } else { with_dogs })
  (stop, other, key) = (agency.stops[id], pick(edit rng, ids), pick(edit rng, agency.keys.keys()))
  match rng.below(12) {
    0 => :remove_stop(other)
    1 => :set_stop(id, Stop { ..stop, day: pick(edit rng, Day.all) })
    2 | 3 => :set_stop(id, Stop { ..stop, start: min(agency.stops[other].start, 23 * 60 + 20) })
    4 | 5 if stop.dogs.first() is some(dog) => :move_dog(Pickup { stop: id, dog }, other, 0)
    6 => :set_key(key, agency.keys[key].home, pick(edit rng, agency.holders()))
    7 => :hand_in_keys(pick(edit rng, agency.walkers.keys()))
    8 => :add_absence(any_absence(edit rng, agency))
    else => :by_date(any_date_change(edit rng, agency))
  }
}

// Makes changes, undoes them and checks keys in as time passes, and shows each to `inspect` with
// the board before it and whether it's reviewed. Any handover may be missed.
fn play(seed: u32, inspect: fn(Board, Proposal, Bool)) {
  var rng = random.new(seed), desk = Desk(any_dated_board(seed)), now = desk.board.agency.as_of
  for _ in 0..12 {
    now = minutes_after(now, pick(edit rng, [0, 0, 0, 2, 5, 15, 3 * minutes_per_day]))
    if rng.below(2) == 0 { _ = desk.keep_time(now) }
    {
      if desk.board.has_overdue(now.instant()) {
        desk.check_in(with_ticks(CheckIn(desk.board, now), _ => rng.below(2) == 0), now)
      } else if rng.below(5) == 0 {
        desk.propose_undo(now)
      } else {
        desk.propose(any_change(edit rng, desk.board.agency), now)
      }

      made = desk.answered(now, edit rng)
      inspect(desk.board, made, desk.stage is :reviewing(_))
      save(edit desk, now)
    } catch Refusal(_) {}
  }
}

test "a pickup that loses its approval is named, even if its walk has moved" (seed: u32) {
  set_time_limit(120s)
  play(seed, (before, made, is_reviewed) => {
    (after, impact) = (made.board, made.impact)
    named = (impact.stranded_in_either_week + impact.uncovered).map(pickup => Pickup.of(pickup))
      + impact.stranded_in_second_week
    ahead = before.calendar.pickups.filter(pickup => {
      before.calendar.period(pickup.outing).end > after.agency.now()
    })

    // A weekly walk that moves takes its first pickup to the first new date, and so on.
    for pickup in after.stranded() + after.calendar.uncovered {
      weekly = Pickup.of(pickup)
      was = ahead.filter(other => Pickup.of(other) == weekly and before.is_usual(other))
      is_moved_from_approved = after.is_usual(pickup) and was.any(other => {
        weeks =
          (before.calendar.period(other.outing).end - 1 - after.agency.now()) / minutes_per_week
        before.approved.has(other) and weeks == after.calendar.weeks_ahead(pickup.outing)
      })

      if before.approved.has(pickup) or is_moved_from_approved {
        expect is_reviewed and named.has(weekly)
      }
    }
  })
}

// How many of a dog's walks on a date are over at `now`, and how many aren't.
fn walks_on(agency: Agency, dog: DogId, date: Date, now: LocalTime) -> (Int, Int) {
  walks = dates.stops_on(agency, date).values().filter(stop => stop.dogs.has(dog))
  over = walks.count(walk => walk.period(date).end <= now.instant())
  (over, walks.size - over)
}

test "no change trades a walk that's to come for one that's over, or back, without a review" (
  seed: u32,
) {
  set_time_limit(120s)
  play(seed, (board, made, is_reviewed) => {
    (before, after, now) = (board.agency, made.board.agency, made.board.agency.as_of)
    for dog, _ in after.dogs {
      days = calendar.shown_dates(after)
      was = days.map(date => walks_on(before, dog, date, now))
      has = days.map(date => walks_on(after, dog, date, now))
      named = made.impact.swaps.filter(swap => swap.dog == dog)
      if has[0].0 > was[0].0 and has.sum(walks => walks.1) < was.sum(walks => walks.1) {
        expect is_reviewed and named.any(swap => swap.outcome is :lost)
      }

      is_anyone_away =
        after.walkers.keys().any(id => not made.board.calendar.is_working(id, now.date))
      if has[0].0 < was[0].0 and has[0].1 > was[0].1 and not is_anyone_away {
        expect is_reviewed and named.any(swap => swap.outcome is :repeated)
      }

      // Each date that's named really has a walk less, or a walk more.
      for swap in named {
        day = days.find(swap.date) else panic("it's one of the 14 dates")
        expect (has[day].1 - was[day].1).sign() == if swap.outcome is :lost { -1 } else { 1 }
      }
    }
  })
}

// The handovers that are still to be made, each known by its meeting and not by its minute.
fn to_be_made(board: Board, answers: Answers = Map()) -> List<KeyMove> {
  moves = board.passed(board.calendar.horizon).filter(move => answers.get(move) != true)
  moves.map(move => by_meeting(move))
}

fn by_meeting(move: KeyMove, days_earlier: Int = 0) -> KeyMove {
  until = move.handover.until - days_earlier * minutes_per_day
  KeyMove { ..move, handover: Handover { ..move.handover, at: 0, until } }
}

test "each handover that a change takes is in its review, or repeats one that is" (seed: u32) {
  set_time_limit(120s)
  play(seed, (before, made, is_reviewed) => {
    if made.change is :check_in { return }

    // Those that the passing of time would have brought anyway aren't the change's doing.
    waited = changes.applied(before, :check_in, made.board.agency.as_of, made.answers)
    known = to_be_made(before, made.answers) + to_be_made(waited)
    listed = made.impact.added.map(move => by_meeting(move))
    for move in to_be_made(made.board).filter(move => not known.has(move)) {
      expect is_reviewed and (listed.has(move) or listed.has(by_meeting(move, days_earlier: 7)))
    }
  })
}
