import ./agency { Holder, Stop, StopId }
import ./date_changes
import ./desk_steps { answer_with, save }
import ./fixtures {
  agency_with, ana, anas_monday, approved, at_time, back_and_forth, ben, cleo, common, heath, lind,
  milo, okafor, okafor_key, on, outing_on, pip, rex, say_of_all, three_homes, visit, walk,
}
import ./sample

const early = on(:monday, "7:00")

// This takes a handover at the Heath on Monday, between 9:30 and 10:30.
const give_rex_to_ben = Change.add_pickup(Pickup { stop: StopId(3), dog: rex })

fn quiet_desk() -> Desk {
  Desk(Board(agency_with([
    walk(ana, :monday, "9:00", heath, []),
    walk(ben, :monday, "9:00", heath, []),
    walk(ben, :tuesday, "9:00", heath, []),
  ])))
}

fn desk_with_handover() -> Desk {
  var desk = quiet_desk()
  desk.propose(give_rex_to_ben, early)
  save(edit desk, early)
  desk
}

test "a change isn't on the board until it's saved" {
  var desk = quiet_desk()
  desk.propose(:remove_walker(cleo), early)
  expect desk.stage is :saving(_) and desk.board.agency.walkers.has(cleo)
  desk.finish_saving()
  expect not desk.board.agency.walkers.has(cleo)
}

test "a review that outlasts its handover is worked out again" {
  var desk = quiet_desk()
  desk.propose(give_rex_to_ben, early)
  desk.accept(on(:monday, "10:30"))
  expect desk.stage is :reviewing(again) and again.impact.stranded_in_either_week.size == 1
}

test "a review that's left open until its stop is over can't change it" {
  var desk = Desk(Board(Agency { ..three_homes(), as_of: at_time(11, "10:00") }))
  desk.propose(:by_date(:remove_stop(outing_on(11, anas_monday))), at_time(11, "10:00"))
  expect desk.accept(at_time(11, "11:00")) fails changes.Refusal { reason: date_changes.over }
}

test "undo takes back a change, but not the time that has passed" {
  var desk = desk_with_handover()
  later = on(:monday, "8:00")
  desk.propose_undo(later)
  save(edit desk, later)
  expect desk.board.agency == Agency { ..quiet_desk().board.agency, as_of: later }
  expect desk.propose_undo(later) fails Refusal { reason: "There's nothing to undo." }
}

test "undo can't take back a handover that has happened" {
  var desk = desk_with_handover()
  noon = on(:monday, "12:00")
  desk.propose(:check_in, noon, say_of_all(desk.board.key_moves(), true))
  save(edit desk, noon)
  expect desk.propose_undo(noon) fails Refusal { reason: "There's nothing to undo." }
  expect desk.board.agency.keys[okafor_key].holder == :walker(ben)
}

test "the board keeps up with the clock until a handover is due" {
  var desk = desk_with_handover()
  expect desk.keep_time(on(:monday, "10:29"))
  expect not desk.keep_time(on(:monday, "10:30"))
  expect desk.board.agency.as_of == on(:monday, "10:29")
}

test "weeks that go to plan never need a review" {
  var desk = Desk(sample.board_at(early))
  for hours in 1..3 * 7 * 24 {
    at = early.instant() + hours * 60
    now = LocalTime { date: week.date_of(at), minute: at % week.minutes_per_day }
    if desk.keep_time(now) { continue }

    expect desk.board.has_overdue(at)
    desk.propose(
      :check_in,
      now,
      say_of_all(desk.board.key_moves().filter(move => move.handover.at < at), true),
    )
    expect desk.stage is :saving(_)
    desk.finish_saving()
  }
}

const mid_meeting = on(:monday, "10:15")
const take_rex_back = Change.remove_pickup(Pickup { stop: StopId(3), dog: rex })

// The handovers that the manager is being asked about.
fn Desk.asked(self) -> List<Text> {
  :asking(question) = @stage else return []
  question.list.moves.map(due => wording.key_move(@board.agency, due.move))
}

const ana_to_ben: Text = "Mon 4 Jan 09:30  Okafor key 1: Ana → Ben at Heath"

fn Desk.holder(self) -> Holder { @board.agency.keys[okafor_key].holder }

test "a change asks first, however it would call off or alter the handover" {
  bens = walk(ben, :monday, "9:00", heath, [])
  change: Change = each(
    take_rex_back,
    :remove_dog(rex),
    :remove_key(okafor_key),
    :remove_stop(StopId(2)),
    :set_key(okafor_key, okafor, :walker(ben)),
    :set_key(KeyId(3), okafor, :walker(ben)),
    :add_pickup(Pickup { stop: StopId(1), dog: pip }),
    :set_stop(StopId(2), Stop { ..bens, stay: 50 }),
    // With these the two still part at 10:30, but they meet at 9:45 or 10:20.
    :set_stop(StopId(2), Stop { ..bens, start: bens.start + 15 }),
    :set_stop(StopId(2), Stop { ..bens, start: bens.start + 50 }),
  )
  var desk = desk_with_handover()
  desk.propose(change, mid_meeting)
  expect desk.asked() == [ana_to_ben]
  has_happened = each(false, true)
  answer_with(edit desk, mid_meeting, _ => has_happened)
  expect desk.stage is :reviewing(_) | :saving(_)
}

test "a change that leaves the handover alone asks nothing, and nor does its undo" {
  var desk = desk_with_handover()
  desk.propose(
    :set_stop(StopId(2), Stop { ..walk(ben, :monday, "9:00", heath, []), stay: 90 }),
    mid_meeting,
  )
  expect desk.stage is :saving(_)
  desk.finish_saving()
  desk.propose_undo(mid_meeting)
  expect desk.stage is :saving(_)
  desk.finish_saving()
  desk.propose(take_rex_back, mid_meeting)
  expect desk.asked() == [ana_to_ben]
}

test "a review that's accepted after the handover's time asks first" {
  var desk = desk_with_handover()
  desk.propose(take_rex_back, on(:monday, "9:29"))
  desk.accept(on(:monday, "9:31"))
  expect desk.asked() == [ana_to_ben]
}

test "an answer is dropped if the manager goes back" {
  var desk = desk_with_handover()
  desk.propose(:remove_stop(StopId(2)), mid_meeting)
  answer_with(edit desk, mid_meeting, _ => false)
  desk.discard()
  desk.propose(:remove_stop(StopId(2)), mid_meeting)
  expect desk.asked() == [ana_to_ben]
}

test "undo takes back a change that was asked about, but not the handover" {
  var desk = desk_with_handover()
  desk.propose(take_rex_back, mid_meeting)
  answer_with(edit desk, mid_meeting, _ => true)
  save(edit desk, mid_meeting)
  desk.propose_undo(mid_meeting)
  save(edit desk, mid_meeting)
  expect desk.board.agency.stops[StopId(3)].dogs == [rex] and desk.holder() == :walker(ben)
  expect desk.propose_undo(mid_meeting) fails Refusal { reason: "There's nothing to undo." }
}

test "a handover moves a key that's being edited, unless the edit puts it somewhere else" {
  (change, expected) = each(
    (Change.set_key(okafor_key, lind, :walker(ana)), Holder.walker(ben)),
    (Change.set_key(okafor_key, okafor, :office), Holder.office),
  )
  var desk = desk_with_handover()
  desk.propose(change, mid_meeting)
  answer_with(edit desk, mid_meeting, _ => true)
  save(edit desk, mid_meeting)
  expect desk.holder() == expected
}

test "an edit that puts a key somewhere new stands, even if the key has since passed through there" {
  var desk = Desk(Board(agency_with([
    visit(ana, :monday, "8:00"),
    visit(ben, :monday, "8:00"),
    walk(ben, :monday, "9:00", heath, [rex]),
  ])))
  now = on(:monday, "8:10")
  desk.propose(:set_key(okafor_key, okafor, :office), now)
  answer_with(edit desk, now, _ => true)
  save(edit desk, now)
  expect desk.holder() == :office

  // Undo takes back the edit, but not the two handovers.
  desk.propose_undo(now)
  save(edit desk, now)
  expect desk.holder() == :walker(ben)
}

test "undo takes back an edit to a key's place, unless the key has been handed on since" {
  (has_happened, expected) = each((false, Holder.walker(cleo)), (true, Holder.walker(ben)))
  var agency = copy desk_with_handover().board.agency
  agency.keys[okafor_key].holder = :walker(cleo)
  var desk = Desk(Board(agency))
  desk.propose(:set_key(okafor_key, okafor, :walker(ana)), early)
  save(edit desk, early)
  desk.propose_undo(mid_meeting)
  expect desk.asked() == [ana_to_ben]
  answer_with(edit desk, mid_meeting, _ => has_happened)
  save(edit desk, mid_meeting)
  expect desk.holder() == expected
}

test "a key that came too late for a walk stays too late, through an edit and its undo" {
  var desk = Desk(Board(agency_with([
    walk(ana, :monday, "9:00", heath, []),
    walk(ben, :monday, "9:00", heath, [rex]),
  ])))
  desk.propose(:set_key(okafor_key, okafor, :walker(ben)), mid_meeting)
  answer_with(edit desk, mid_meeting, _ => true)
  save(edit desk, mid_meeting)
  expect desk.holder() == :walker(ben) and approved(desk.board).is_empty()

  desk.propose(
    each(Change.set_key(okafor_key, okafor, :walker(cleo)), :remove_key(okafor_key)),
    mid_meeting,
  )
  save(edit desk, mid_meeting)
  desk.propose_undo(mid_meeting)
  save(edit desk, mid_meeting)
  expect desk.holder() == :walker(ben) and approved(desk.board).is_empty()
}

test "undo brings a removed key back to whoever really had it" {
  (has_happened, expected) = each((false, Holder.walker(ana)), (true, Holder.walker(ben)))
  var desk = desk_with_handover()
  desk.propose(:remove_key(okafor_key), mid_meeting)
  answer_with(edit desk, mid_meeting, _ => has_happened)
  save(edit desk, mid_meeting)
  desk.propose_undo(mid_meeting)
  save(edit desk, mid_meeting)
  expect desk.holder() == expected
}

test "a check-in asks about a handover that it calls off, if that fell due in the meantime" {
  var desk = Desk(Board(agency_with([
    visit(ana, :monday, "8:00"),
    visit(ben, :monday, "8:30"),
    walk(ben, :monday, "9:00", heath, [rex]),
  ])))
  opened = on(:monday, "8:20")
  desk.propose(:check_in, opened, say_of_all(desk.board.passed(opened.instant()), false))
  desk.accept(on(:monday, "8:50"))
  expect desk.stage is :asking(question)
    and question.list.moves.map(due => due.has_happened) == [false, false]
  answer_with(edit desk, on(:monday, "8:50"), _ => true)
  desk.finish_saving()
  expect desk.holder() == :walker(ben)
}

test "a check-in asks about a handover that fell due in the meantime, even if it needs no review" {
  var desk = Desk(Board(back_and_forth))
  (opened, confirmed) = (on(:tuesday, "9:20", weeks_later: 1), on(:tuesday, "9:40", weeks_later: 1))

  // Ben never gave the key back, so he won't be getting it at 9:30.
  var list = CheckIn(desk.board, opened)
  list.moves[1].has_happened = false
  desk.check_in(list, opened)
  expect desk.stage is :saving(_)
  desk.discard()
  desk.check_in(list, confirmed)
  expect desk.asked().last() == "Tue 12 Jan 09:30  Okafor key 1: Ana → Ben at Heath"
}

test "a check-in says nothing about a handover that it doesn't list" {
  var desk = Desk(Board(agency_with([
    visit(ana, :monday, "8:00"),
    visit(ben, :monday, "8:00"),
    walk(ben, :monday, "9:00", heath, [rex]),
  ])))
  expect desk.propose(:check_in, on(:monday, "8:15")) fails Refusal { .. }

  now = on(:monday, "8:10")
  desk.propose(:check_in, now, say_of_all(desk.board.key_moves()[..1], true))
  expect desk.stage is :saving(made) and made.answers.size == 1
  desk.finish_saving()
  desk.propose(:remove_dog(rex), now)
  expect desk.asked() == ["Mon 4 Jan 08:00  Okafor key 1: the office → Ben"]
}

test "an answer is about one key, and the others are still asked about later" {
  var desk = Desk(Board(agency_with([
    visit(ana, :monday, "8:00"),
    visit(ben, :monday, "8:00"),
    walk(ben, :monday, "9:00", heath, [rex]),
    walk(ben, :monday, "13:00", heath, [milo]),
  ])))
  now = on(:monday, "8:10")
  desk.propose(:remove_dog(rex), now)
  expect desk.asked() == [
    "Mon 4 Jan 08:00  Okafor key 1: Ana → the office",
    "Mon 4 Jan 08:00  Okafor key 1: the office → Ben",
  ]
  has_happened = each(false, true)
  answer_with(edit desk, now, _ => has_happened)
  save(edit desk, now)
  desk.propose(:remove_dog(milo), now)
  expect desk.asked() == ["Mon 4 Jan 08:00  Lind key 1: the office → Ben"]
}

test "visits are suggested again from the key's new holder" {
  var desk = Desk(Board(agency_with([
    walk(ana, :monday, "9:00", heath, []),
    walk(ben, :monday, "9:00", heath, []),
    walk(ben, :tuesday, "9:00", heath, [rex]),
    walk(cleo, :monday, "15:00", common, [pip]),
  ])))
  pickup = Pickup { stop: StopId(4), dog: pip }
  desk.propose(rescue.suggest(desk.board, pickup, mid_meeting), mid_meeting)
  expect desk.asked() == [ana_to_ben]

  // By now it's too late for Ben to hand the key back to Ana.
  parted = on(:monday, "10:30")
  has_happened = each(false, true)
  answer_with(edit desk, parted, _ => has_happened)
  save(edit desk, parted)
  expect approved(desk.board).has(pickup)
}
