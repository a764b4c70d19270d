// What a review says about keys and pickups. swaps.tests and third_week.tests have the rest of it.
import ./agency { DoorKey, Stop, StopId }
import ./app { Tab }
import ./desk { Desk }
import ./desk_steps { save }
import ./drawn_changes { play }
import ./fixtures {
  after_all, agency_with, ana, anas_friday, anas_monday, at_time, away, ben, bens_monday, cleo,
  cleos_monday, common, friday_with, heath, january, meeting, okafor, okafor_key, on, outing_on,
  pickup_on, pip, rex, rex_to_ben, two_homes, visit, walk,
}
import ./manager { Manager, escape, no_key, page_down, start }
import ./week { Day, LocalTime, minutes_per_day }
import ./wording

const with_ana = Pickup { stop: StopId(3), dog: rex }

// Ana and Ben only meet on Monday, and Ana walks Rex on the next two days.
fn usual_week() -> Board {
  Board(agency_with([
    walk(ana, :monday, "9:00", heath, []),
    walk(ben, :monday, "9:00", heath, []),
    walk(ana, :tuesday, "9:00", heath, [rex]),
    walk(ben, :tuesday, "13:00", heath, []),
    walk(ana, :wednesday, "9:00", heath, [rex]),
  ]))
}

const to_ben = Change.move_dog(with_ana, StopId(4), 0)

fn with_rex_moved() -> Board { changes.applied(usual_week(), to_ben, on(:monday, "7:00")) }

fn impact_of(board: Board, change: Change, now: LocalTime) -> Impact {
  Impact(board, changes.applied(board, change, now), change)
}

test "a move shows the handover that it takes, and the later pickup that loses the key" {
  moved = with_rex_moved()
  there = Impact(usual_week(), moved, to_ben)
  expect there.added.map(move => wording.key_move(moved.agency, move))
    == ["Mon 4 Jan 09:30  Okafor key 1: Ana → Ben at Heath"]
  expect there.stranded_in_either_week.map(pickup => wording.pickup(moved, pickup))
    == ["Wed 6 Jan 09:00  Rex with Ana"]

  back = Impact(moved, usual_week(), :move_dog(Pickup { stop: StopId(4), dog: rex }, StopId(3), 0))
  expect back.canceled == there.added and back.rescued == there.stranded_in_either_week
}

test "the passing of time isn't a change" {
  now = on(:monday, each("8:00", "10:00"))
  expect not impact_of(with_rex_moved(), :remove_walker(cleo), now).needs_review()
}

test "taking a dog off a walk that's under way needs a second look" {
  expect impact_of(usual_week(), :remove_pickup(with_ana), on(:tuesday, "10:00")).interrupted
    == [with_ana.next_time(usual_week().agency)]
  expect not impact_of(usual_week(), :remove_pickup(with_ana), on(:tuesday, "11:00")).needs_review()
}

test "a review that's accepted after a walk has set out says that its dog is out" {
  var manager = start(
    friday_with([
      walk(ana, :friday, "9:00", heath, [rex]),
      walk(ben, :friday, "9:00", heath, []),
      walk(ben, :friday, "13:00", common, [pip]),
    ]),
    on(:friday, "8:59"),
  )
  screen = manager.press("jx")
  expect screen.contains("09:30  Okafor key 1: Ana → Ben") and not screen.contains("Out now")
  manager.wait_until("9:10")
  expect manager.press("\r").contains("Out now, and no key will be kept")
  expect manager.press("\r").contains("Saved.")
}

test "a move at the end of the week warns that its key has no way back" {
  var agency = agency_with([
    walk(ana, :monday, "9:00", heath, [rex]),
    walk(ana, :thursday, "9:00", heath, []),
    walk(ben, :thursday, "9:00", heath, []),
    walk(ben, :friday, "9:00", heath, []),
  ])
  change = Change.add_pickup(Pickup { stop: StopId(4), dog: rex })
  one_way = impact_of(Board(agency), change, agency.as_of)
  expect one_way.stranded_in_either_week.is_empty()
    and one_way.stranded_in_second_week == [Pickup { stop: StopId(1), dog: rex }]

  agency.stops[StopId(5)] = walk(ana, :sunday, "9:00", heath, [])
  agency.stops[StopId(6)] = walk(ben, :sunday, "9:00", heath, [])
  expect impact_of(Board(agency), change, agency.as_of).stranded_in_second_week.is_empty()
}

test "a move that alters nothing on the sheets still shows its key's way back" {
  meetings = [(Day.tuesday, "9:00"), (Day.thursday, "9:00"), (Day.friday, "13:00")].flat_map(
    ((day, clock)) => [ana, ben].map(walker => walk(walker, day, clock, heath, []))
  )
  walks: List<Stop> = [
    walk(ben, :saturday, "9:00", heath, []),
    walk(ana, :friday, "9:00", heath, [rex]),
  ]
  agency = Agency { ..agency_with(walks + meetings), as_of: on(:wednesday, "7:00") }
  impact = impact_of(Board(agency), :add_pickup(Pickup { stop: StopId(1), dog: rex }), agency.as_of)
  expect impact.added.map(move => wording.key_move(agency, move)) == [
    "Fri 8 Jan 13:30  Okafor key 1: Ana → Ben at Heath",
    "Tue 12 Jan 09:30  Okafor key 1: Ben → Ana at Heath",
  ]
}

const rex_to_ben_later =
  Change.by_date(:move_dog(pickup_on(18, anas_monday, rex), outing_on(18, bens_monday), 1))

// What the review of the last change has.
fn review_of(earlier: [Change], change: Change) -> Impact {
  var desk = Desk(after_all(earlier))
  desk.propose(change, desk.board.agency.as_of)
  :reviewing(proposal) = desk.stage else panic("there's no review")
  proposal.impact
}

test "a change in the second week shows its handovers, and so does its undo" {
  var desk = Desk(after_all([]))
  now = desk.board.agency.as_of
  desk.propose(rex_to_ben_later, now)
  :reviewing(there) = copy desk.stage else panic("there's no review")
  expect there.impact.added.map(move => wording.key_move(there.board.agency, move))
    == ["Fri 15 Jan 13:30  Okafor key 1: Ana → Ben at Heath"]
  expect there.impact.stranded_in_third_week.is_empty()

  save(edit desk, now)
  desk.propose_undo(now)
  expect desk.stage is :reviewing(back) and back.impact.canceled == there.impact.added
}

test "a dated change warns of the usual walk that its key can't get back for" {
  expect review_of([:add_absence(away(:walker(ana), 15, 15))], rex_to_ben).stranded_in_either_week
    == [pickup_on(18, anas_monday, rex)]
  expect review_of(
    [:add_absence(away(:walker(ana), 22, 22))],
    rex_to_ben_later,
  ).stranded_in_third_week == [pickup_on(25, anas_monday, rex)]
}

test "a weekly change warns of a dated pickup that it leaves with no key, in either week" {
  impact = review_of([rex_to_ben_later], :remove_stop(anas_friday))
  expect impact.stranded_in_either_week == [pickup_on(18, bens_monday, rex)]
    and impact.stranded_in_second_week.is_empty()
}

test "a weekly change is reviewed if a date holds it back, even if no key is affected" {
  off = Change.by_date(:remove_stop(outing_on(18, cleos_monday)))
  expect review_of(
    [off],
    :set_stop(cleos_monday, walk(cleo, :monday, "14:00", heath, [])),
  ).held_back == [january(18)]
}

test "an absence shows the dogs that need cover, but those that come into view need no check-in" {
  holiday = Change.add_absence(away(:walker(ana), 18, 25))
  expect review_of([], holiday).uncovered == [pickup_on(18, anas_monday, rex)]

  var desk = Desk(after_all([holiday]))
  expect desk.keep_time(at_time(12, "7:00")) and desk.board.calendar.uncovered.size == 2
}

// Ben has Rex's key, and only gives it to Ana on Wednesday, which is too late for the first Monday.
fn late_for_first_walk(as_of: LocalTime) -> Manager {
  var agency = two_homes([walk(ana, :monday, "9:00", common, [rex])] + meeting(:wednesday))
  agency.keys[okafor_key].holder = :walker(ben)
  start(Agency { ..agency, as_of })
}

test "a check-in names the pickup that a miss costs its key, though the one before had none" {
  var manager = late_for_first_walk(at_time(1, "7:00"))
  manager.reopen(at_time(8, "7:00"))
  expect manager.press("c ").contains("[ ] Wed 6 Jan 13:30")
  manager.press("\r")
  expect manager.review() == [
    no_key,
    "Mon 11 Jan 09:00  Rex with Ana",
    "New handovers",
    "Wed 13 Jan 13:30  Okafor key 1: Ben → Ana at Heath",
  ]
}

test "a change names next week's pickup, though this week's has no key either" {
  var manager = late_for_first_walk(at_time(8, "7:00"))
  keys: Text = each("{Tab.walkers.key}jb", "hhx")
  manager.press(keys)
  expect manager.review().has(no_key) and manager.review().has("Mon 18 Jan 09:00  Rex with Ana")
}

test "a weekly change names the pickup that its key can't get back for, above the handover" {
  var manager = start(Agency {
    ..two_homes([
      walk(ana, :monday, "9:00", heath, [rex]),
      walk(ana, :thursday, "9:00", heath, []),
      walk(ben, :thursday, "9:00", heath, []),
      walk(ben, :friday, "9:00", heath, []),
    ]),
    as_of: at_time(8, "12:00"),
  })

  manager.press("{page_down}ar\r")
  expect manager.review() == [
    "Approved next time, but no key gets back for the week after",
    "Rex on Ana's Mon 09:00 walk",
    "New handovers",
    "Thu 14 Jan 09:30  Okafor key 1: Ana → Ben at Heath",
  ]
}

test "removing a home's only key is warned of, and the details, f and the sheet all say so" {
  var manager = start(two_homes([walk(ana, :monday, "9:00", heath, [rex])]))
  manager.press("{Tab.keys.key}jx")
  expect manager.review() == [no_key, "Mon 11 Jan 09:00  Rex with Ana"]
  expect manager.press("\r{Tab.board.key}n").contains("✗ Not approved. This home has no key.")
  expect manager.press("f").contains("No office visit was found that would help.")
  expect manager.sheet(ana, 11).contains("DO NOT COLLECT Rex")
}

test "a key that's edited back to where it was just fetched from is a new handover" {
  var manager = start(two_homes([
    visit(ana, :friday, "8:00"),
    visit(ben, :friday, "8:00"),
    walk(ben, :friday, "9:00", heath, [rex]),
  ]))
  manager.reopen(at_time(8, "8:10"))
  saved = copy manager.file
  expect manager.press("{Tab.keys.key}jet\rj ").count("[x] Fri 8 Jan 08:00") == 2
  manager.press("\r")
  expect manager.review() == ["New handovers", "Fri 8 Jan 08:10  Okafor key 1: the office → Ben"]
  manager.press(escape)
  expect manager.file == saved

  expect manager.press("\rj \r\r").contains("Saved.")
  expect manager.app.agency().keys[okafor_key].holder == :office
  expect manager.sheet(ben, 8).contains("[ ] Collect Rex")
}

test "a change that isn't by date shows a new handover that's more than seven days off" {
  mondays = [walk(ana, :monday, "9:00", heath, [rex]), walk(ben, :monday, "9:00", common, [])]
  var agency = two_homes(mondays + meeting(:friday))
  agency.keys[KeyId(3)] = DoorKey { home: okafor, number: 2, holder: :walker(ben) }
  var manager = start(agency)
  expect manager.press("d]lllj {page_down} ").contains("Saved.")
  manager.press("{Tab.keys.key}jjx")
  expect manager.review() == ["New handovers", "Fri 15 Jan 13:30  Okafor key 1: Ana → Ben at Heath"]
}

test "a handover for a walk that came into view while a form was open calls for no review" {
  walks = [walk(ben, :friday, "6:00", common, [rex]), walk(ana, :tuesday, "9:00", common, [rex])]
  var manager = start(Agency {
    ..two_homes(walks + meeting(:monday) + meeting(:wednesday)),
    as_of: at_time(8, "7:59"),
  })

  planned = manager.app.board().trails[okafor_key].handovers.size
  manager.press("{Tab.parks.key}aQuarry")
  manager.now = at_time(8, "8:01")
  expect manager.press("\r").contains("Saved.")
  expect manager.app.board().trails[okafor_key].handovers.size == planned + 1
}

test "a pickup that loses its approval is named, even if its walk has moved" (seed: u32) {
  set_time_limit(120s)
  play(seed, (before, made, is_reviewed) => {
    (after, impact) = (made.board, made.impact)
    named = (impact.stranded_in_either_week + impact.uncovered).map(pickup => Pickup.of(pickup))
      + impact.stranded_in_second_week
    ahead = before.calendar.pickups.filter(pickup => {
      before.calendar.period(pickup.outing).end > after.agency.now()
    })

    // A weekly walk that moves takes its first pickup to the first new date, and so on.
    for pickup in after.stranded() + after.calendar.uncovered {
      weekly = Pickup.of(pickup)
      was = ahead.filter(other => Pickup.of(other) == weekly and before.is_usual(other))
      is_moved_from_approved = after.is_usual(pickup) and was.any(other => {
        weeks =
          (before.calendar.period(other.outing).end - 1 - after.agency.now()) / minutes_per_week
        before.approved.has(other) and weeks == after.calendar.weeks_ahead(pickup.outing)
      })

      if before.approved.has(pickup) or is_moved_from_approved {
        expect is_reviewed and named.has(weekly)
      }
    }
  })
}

// The handovers that are still to be made, each known by its meeting and not by its minute.
fn to_be_made(board: Board, answers: Answers = Map()) -> List<KeyMove> {
  moves = board.passed(board.calendar.horizon).filter(move => answers.get(move) != true)
  moves.map(move => without_minute(move))
}

fn without_minute(move: KeyMove, days_earlier: Int = 0) -> KeyMove {
  until = move.handover.until - days_earlier * minutes_per_day
  KeyMove { ..move, handover: Handover { ..move.handover, at: 0, until } }
}

test "each handover that a change takes is in its review, or repeats one that is" (seed: u32) {
  set_time_limit(120s)
  play(seed, (before, made, is_reviewed) => {
    if made.change is :check_in { return }

    // Those that the passing of time would have brought anyway aren't the change's doing.
    waited = changes.applied(before, :check_in, made.board.agency.as_of, made.answers)
    known = to_be_made(before, made.answers) + to_be_made(waited)
    listed = made.impact.added.map(move => without_minute(move))
    for move in to_be_made(made.board).filter(move => not known.has(move)) {
      expect is_reviewed and (listed.has(move) or listed.has(without_minute(move, days_earlier: 7)))
    }
  })
}
