import ./agency { StopId }
import ./board { Pickup }
import ./fixtures { agency_with, ana, ben, cleo, heath, okafor_key, on, rex, walk }
import ./sample

const early = on(:monday, "7:00")

// This takes a handover at the Heath on Monday, between 9:30 and 10:30.
const give_rex_to_ben = Change.add_pickup(Pickup { stop: StopId(3), dog: rex })

fn quiet_desk() -> Desk {
  Desk(Board(agency_with([
    walk(ana, :monday, "9:00", heath, []),
    walk(ben, :monday, "9:00", heath, []),
    walk(ben, :tuesday, "9:00", heath, []),
  ])))
}

fn Desk.agree_and_save(edit self, now: LocalTime) {
  if @stage is :reviewing(_) { @accept(now) }
  @finish_saving()
}

fn desk_with_handover() -> Desk {
  var desk = quiet_desk()
  desk.propose(give_rex_to_ben, early)
  desk.agree_and_save(early)
  desk
}

test "a change isn't on the board until it's saved" {
  var desk = quiet_desk()
  desk.propose(:remove_walker(cleo), early)
  expect desk.stage is :saving(_) and desk.board.agency.walkers.has(cleo)
  desk.finish_saving()
  expect not desk.board.agency.walkers.has(cleo)
}

test "a review that outlasts its handover is worked out again" {
  var desk = quiet_desk()
  desk.propose(give_rex_to_ben, early)
  desk.accept(on(:monday, "10:30"))
  expect desk.stage is :reviewing(again) and again.impact.stranded.size == 1
}

test "undo takes back a change, but not the time that has passed" {
  var desk = desk_with_handover()
  later = on(:monday, "8:00")
  desk.propose_undo(later)
  desk.agree_and_save(later)
  expect desk.board.agency == Agency { ..quiet_desk().board.agency, as_of: later }
  expect desk.propose_undo(later) fails Refusal { reason: "There's nothing to undo." }
}

test "undo can't take back a handover that has happened" {
  var desk = desk_with_handover()
  noon = on(:monday, "12:00")
  desk.propose(:check_in(desk.board.key_moves()), noon)
  desk.agree_and_save(noon)
  expect desk.propose_undo(noon) fails Refusal { reason: "There's nothing to undo." }
  expect desk.board.agency.keys[okafor_key].holder == :walker(ben)
}

test "the board keeps up with the clock until a handover is due" {
  var desk = desk_with_handover()
  expect desk.keep_time(on(:monday, "10:29"))
  expect not desk.keep_time(on(:monday, "10:30"))
  expect desk.board.agency.as_of == on(:monday, "10:29")
}

test "weeks that go to plan never need a review" {
  var desk = Desk(sample.board_at(early))
  for hours in 1..3 * 7 * 24 {
    at = early.instant() + hours * 60
    now = LocalTime { date: week.date_of(at), minute: at % week.minutes_per_day }
    if desk.keep_time(now) { continue }

    expect desk.board.has_overdue(at)
    desk.propose(:check_in(desk.board.key_moves().filter(move => move.handover.at < at)), now)
    expect desk.stage is :saving(_)
    desk.finish_saving()
  }
}
