import ./agency { Agency, Stop, StopId }
import ./date_changes
import ./desk { Desk }
import ./desk_steps { save }
import ./fixtures {
  after_all, agency_with, ana, anas_friday, anas_monday, at_time, away, ben, bens_monday, cleo,
  cleos_monday, heath, january, on, outing_on, pickup_on, rex, rex_to_ben, three_homes, walk,
}
import ./week { Day, LocalTime }
import ./wording

const with_ana = Pickup { stop: StopId(3), dog: rex }

// Ana and Ben only meet on Monday, and Ana walks Rex on the next two days.
fn usual_week() -> Board {
  Board(agency_with([
    walk(ana, :monday, "9:00", heath, []),
    walk(ben, :monday, "9:00", heath, []),
    walk(ana, :tuesday, "9:00", heath, [rex]),
    walk(ben, :tuesday, "13:00", heath, []),
    walk(ana, :wednesday, "9:00", heath, [rex]),
  ]))
}

const to_ben = Change.move_dog(with_ana, StopId(4), 0)

fn with_rex_moved() -> Board { changes.applied(usual_week(), to_ben, on(:monday, "7:00")) }

fn impact_of(board: Board, change: Change, now: LocalTime) -> Impact {
  Impact(board, changes.applied(board, change, now), change)
}

test "a move shows the handover that it takes, and the later pickup that loses the key" {
  moved = with_rex_moved()
  there = Impact(usual_week(), moved, to_ben)
  expect there.added.map(move => wording.key_move(moved.agency, move))
    == ["Mon 4 Jan 09:30  Okafor key 1: Ana → Ben at Heath"]
  expect there.stranded_in_either_week.map(pickup => wording.pickup(moved, pickup))
    == ["Wed 6 Jan 09:00  Rex with Ana"]

  back = Impact(moved, usual_week(), :move_dog(Pickup { stop: StopId(4), dog: rex }, StopId(3), 0))
  expect back.canceled == there.added and back.rescued == there.stranded_in_either_week
}

test "the passing of time isn't a change" {
  now = on(:monday, each("8:00", "10:00"))
  expect not impact_of(with_rex_moved(), :remove_walker(cleo), now).needs_review()
}

test "taking a dog off a walk that's under way needs a second look" {
  expect impact_of(usual_week(), :remove_pickup(with_ana), on(:tuesday, "10:00")).interrupted
    == [with_ana.next_time(usual_week().agency)]
  expect not impact_of(usual_week(), :remove_pickup(with_ana), on(:tuesday, "11:00")).needs_review()
}

test "a move at the end of the week warns that its key has no way back" {
  var agency = agency_with([
    walk(ana, :monday, "9:00", heath, [rex]),
    walk(ana, :thursday, "9:00", heath, []),
    walk(ben, :thursday, "9:00", heath, []),
    walk(ben, :friday, "9:00", heath, []),
  ])
  change = Change.add_pickup(Pickup { stop: StopId(4), dog: rex })
  one_way = impact_of(Board(agency), change, agency.as_of)
  expect one_way.stranded_in_either_week.is_empty()
    and one_way.stranded_in_second_week == [Pickup { stop: StopId(1), dog: rex }]

  agency.stops[StopId(5)] = walk(ana, :sunday, "9:00", heath, [])
  agency.stops[StopId(6)] = walk(ben, :sunday, "9:00", heath, [])
  expect impact_of(Board(agency), change, agency.as_of).stranded_in_second_week.is_empty()
}

test "a move that alters nothing on the sheets still shows its key's way back" {
  meetings = [(Day.tuesday, "9:00"), (Day.thursday, "9:00"), (Day.friday, "13:00")].flat_map(
    ((day, clock)) => [ana, ben].map(walker => walk(walker, day, clock, heath, []))
  )
  walks: List<Stop> = [
    walk(ben, :saturday, "9:00", heath, []),
    walk(ana, :friday, "9:00", heath, [rex]),
  ]
  agency = Agency { ..agency_with(walks + meetings), as_of: on(:wednesday, "7:00") }
  impact = impact_of(Board(agency), :add_pickup(Pickup { stop: StopId(1), dog: rex }), agency.as_of)
  expect impact.added.map(move => wording.key_move(agency, move)) == [
    "Fri 8 Jan 13:30  Okafor key 1: Ana → Ben at Heath",
    "Tue 12 Jan 09:30  Okafor key 1: Ben → Ana at Heath",
  ]
}

// The rest of this file is about changes for some dates.

const rex_to_ben_later =
  Change.by_date(:move_dog(pickup_on(18, anas_monday, rex), outing_on(18, bens_monday), 1))

// What the review of the last change has.
fn review_of(earlier: [Change], change: Change) -> Impact {
  var desk = Desk(after_all(earlier))
  desk.propose(change, desk.board.agency.as_of)
  :reviewing(proposal) = desk.stage else panic("there's no review")
  proposal.impact
}

test "a change in the second week shows its handovers, and so does its undo" {
  var desk = Desk(after_all([]))
  now = desk.board.agency.as_of
  desk.propose(rex_to_ben_later, now)
  :reviewing(there) = copy desk.stage else panic("there's no review")
  expect there.impact.added.map(move => wording.key_move(there.board.agency, move))
    == ["Fri 15 Jan 13:30  Okafor key 1: Ana → Ben at Heath"]
  expect there.impact.stranded_in_third_week.is_empty()

  save(edit desk, now)
  desk.propose_undo(now)
  expect desk.stage is :reviewing(back) and back.impact.canceled == there.impact.added
}

test "a dated change warns of the usual walk that its key can't get back for" {
  expect review_of([:add_absence(away(:walker(ana), 15, 15))], rex_to_ben).stranded_in_either_week
    == [pickup_on(18, anas_monday, rex)]
  expect review_of(
    [:add_absence(away(:walker(ana), 22, 22))],
    rex_to_ben_later,
  ).stranded_in_third_week == [pickup_on(25, anas_monday, rex)]
}

test "a weekly change warns of a dated pickup that it leaves with no key, in either week" {
  impact = review_of([rex_to_ben_later], :remove_stop(anas_friday))
  expect impact.stranded_in_either_week == [pickup_on(18, bens_monday, rex)]
    and impact.stranded_in_second_week.is_empty()
}

test "a weekly change is reviewed if a date holds it back, even if no key is affected" {
  off = Change.by_date(:remove_stop(outing_on(18, cleos_monday)))
  expect review_of(
    [off],
    :set_stop(cleos_monday, walk(cleo, :monday, "14:00", heath, [])),
  ).held_back == [january(18)]
}

test "an absence shows the dogs that need cover, but those that come into view need no check-in" {
  holiday = Change.add_absence(away(:walker(ana), 18, 25))
  expect review_of([], holiday).uncovered == [pickup_on(18, anas_monday, rex)]

  var desk = Desk(after_all([holiday]))
  expect desk.keep_time(at_time(12, "7:00")) and desk.board.calendar.uncovered.size == 2
}

test "a review that's left open until its stop is over can't change it" {
  var desk = Desk(Board(Agency { ..three_homes(), as_of: at_time(11, "10:00") }))
  desk.propose(:by_date(:remove_stop(outing_on(11, anas_monday))), at_time(11, "10:00"))
  expect desk.accept(at_time(11, "11:00")) fails changes.Refusal { reason: date_changes.over }
}
