import ./agency { Agency, Stop, StopId }
import ./changes { Change }
import ./fixtures { agency_with, ana, ben, cleo, heath, on, rex, walk }
import ./week { Day, LocalTime }
import ./wording

const with_ana = Pickup { stop: StopId(3), dog: rex }

// Ana and Ben only meet on Monday, and Ana walks Rex on the next two days.
fn usual_week() -> Board {
  Board(agency_with([
    walk(ana, :monday, "9:00", heath, []),
    walk(ben, :monday, "9:00", heath, []),
    walk(ana, :tuesday, "9:00", heath, [rex]),
    walk(ben, :tuesday, "13:00", heath, []),
    walk(ana, :wednesday, "9:00", heath, [rex]),
  ]))
}

fn with_rex_moved() -> Board {
  changes.applied(usual_week(), :move_dog(with_ana, StopId(4), 0), on(:monday, "7:00"))
}

fn impact_of(board: Board, change: Change, now: LocalTime) -> Impact {
  Impact(board, changes.applied(board, change, now))
}

test "a move shows the handover that it takes, and the later pickup that loses the key" {
  moved = with_rex_moved()
  there = Impact(usual_week(), moved)
  expect there.added.map(move => wording.key_move(moved.agency, move))
    == ["Mon 4 Jan 09:30  Okafor key 1: Ana → Ben at Heath"]
  expect there.stranded.map(pickup => wording.pickup(moved, pickup))
    == ["Wed 6 Jan 09:00  Rex with Ana"]

  back = Impact(moved, usual_week())
  expect back.canceled == there.added and back.rescued == there.stranded
}

test "the passing of time isn't a change" {
  now = on(:monday, each("8:00", "10:00"))
  expect not impact_of(with_rex_moved(), :remove_walker(cleo), now).needs_review()
}

test "taking a dog off a walk that's under way needs a second look" {
  expect impact_of(usual_week(), :remove_pickup(with_ana), on(:tuesday, "10:00")).interrupted
    == [with_ana.next_time(usual_week().agency)]
  expect not impact_of(usual_week(), :remove_pickup(with_ana), on(:tuesday, "11:00")).needs_review()
}

test "a move at the end of the week warns that its key has no way back" {
  var agency = agency_with([
    walk(ana, :monday, "9:00", heath, [rex]),
    walk(ana, :thursday, "9:00", heath, []),
    walk(ben, :thursday, "9:00", heath, []),
    walk(ben, :friday, "9:00", heath, []),
  ])
  change = Change.add_pickup(Pickup { stop: StopId(4), dog: rex })
  one_way = impact_of(Board(agency), change, agency.as_of)
  expect one_way.stranded.is_empty()
    and one_way.stranded_later == [Pickup { stop: StopId(1), dog: rex }]

  agency.stops[StopId(5)] = walk(ana, :sunday, "9:00", heath, [])
  agency.stops[StopId(6)] = walk(ben, :sunday, "9:00", heath, [])
  expect impact_of(Board(agency), change, agency.as_of).stranded_later.is_empty()
}

test "a move that alters nothing on the sheets still shows its key's way back" {
  meetings = [(Day.tuesday, "9:00"), (Day.thursday, "9:00"), (Day.friday, "13:00")].flat_map(
    ((day, clock)) => [ana, ben].map(walker => walk(walker, day, clock, heath, []))
  )
  walks: List<Stop> = [
    walk(ben, :saturday, "9:00", heath, []),
    walk(ana, :friday, "9:00", heath, [rex]),
  ]
  agency = Agency { ..agency_with(walks + meetings), as_of: on(:wednesday, "7:00") }
  impact = impact_of(Board(agency), :add_pickup(Pickup { stop: StopId(1), dog: rex }), agency.as_of)
  expect impact.added.map(move => wording.key_move(agency, move)) == [
    "Fri 8 Jan 13:30  Okafor key 1: Ana → Ben at Heath",
    "Tue 12 Jan 09:30  Okafor key 1: Ben → Ana at Heath",
  ]
}
