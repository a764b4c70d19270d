import json
import random
import ./agency { Agency, Holder }
import ./changes
import ./desk { Desk }
import ./desk_steps { save }
import ./fixtures {
  ana, approved, back_and_forth, ben, next_period, okafor_key, on, say_of_all, stranded,
}
import ./generated { any_board, minutes_after }
import ./wording

fn CheckIn.holder(self, board: Board) -> Holder {
  changes.applied(board, :check_in, @as_of, @answers()).agency.keys[okafor_key].holder
}

test "a handover from more than a week after the last save is listed too, but starts unticked" {
  board = Board(back_and_forth)
  var list = CheckIn(board, on(:wednesday, "8:00", weeks_later: 1))
  expect list.moves.map(due => (wording.key_move(board.agency, due.move), due.has_happened)) == [
    ("Tue 5 Jan 09:30  Okafor key 1: Ana → Ben at Heath", true),
    ("Thu 7 Jan 09:30  Okafor key 1: Ben → Ana at Heath", true),
    ("Tue 12 Jan 09:30  Okafor key 1: Ana → Ben at Heath", false),
  ]
  expect list.holder(board) == :walker(ana)

  list.selected = 2
  list.toggle()
  expect list.holder(board) == :walker(ben)
}

test "a manager who has been away ticks what happened, and every key is then where it really is" (
  seed: u32,
) {
  set_time_limit(120s)
  board = any_board(seed)
  var rng = random.new(seed)
  now = minutes_after(board.agency.as_of, rng.below(16) * week.minutes_per_day + rng.below(30))

  // Each key follows its trail until a handover is missed.
  var pockets = Map<KeyId, Holder>(), happened = Set<KeyMove>()
  for key, trail in board.trails {
    pockets[key] = trail.origin
    for handover in trail.handovers {
      if handover.at >= now.instant() or rng.below(5) == 0 { break }
      pockets[key] = handover.to
      happened.add(KeyMove { key, handover })
    }
  }

  // The rows are put right in any order, and a row that's right is never made wrong.
  var list = CheckIn(board, now), rows = List.filled_by(list.moves.size, row => row)
  rng.shuffle(edit rows)
  for row in rows {
    list.selected = row
    if list.moves[row].has_happened != happened.has(list.moves[row].move) { list.toggle() }
  }

  expect list.moves.all(due => due.has_happened == happened.has(due.move))

  var desk = Desk(board)
  desk.check_in(list, now)
  save(edit desk, now)
  expect desk.board.agency.keys.all((id, key) => key.holder == pockets[id])
}

test "when the walkers do as their sheets say, a check-in changes no pickup's approval" (
  seed: u32,
) {
  set_time_limit(120s)
  var board = any_board(seed)
  for _ in 0..10 {
    now = minutes_after(board.agency.as_of, 3)
    later = changes.applied(board, :check_in, now, say_of_all(board.passed(now.instant()), true))
    for pickup in approved(board).keys() + stranded(board) {
      is_over = next_period(board.agency, pickup.stop).end <= now.instant()
      expect is_over or approved(later).has(pickup) == approved(board).has(pickup)
    }

    board = later
  }
}

test "a handover starts off as made just if it's over, and the key's steps were saved in time" (
  seed: u32,
) {
  set_time_limit(120s)
  var desk = Desk(any_board(seed)), rng = random.new(seed), now = desk.board.agency.as_of
  var file = json.encode(desk.board.agency), too_late = Set<KeyMove>()
  for _ in 0..6 {
    now = minutes_after(now, rng.below(6))
    if rng.below(2) == 0 { desk = Desk(Board(json.decode_saved<Agency>(file))) }
    _ = desk.keep_time(now)

    var list = CheckIn(desk.board, now), doubtful = Set<KeyId>()
    for due in list.moves {
      if too_late.has(due.move) { doubtful.add(due.move.key) }
      expect due.has_happened
        == (due.move.handover.until <= now.instant() and not doubtful.has(due.move.key))
    }

    expect not list.answers().any((move, has_happened) => has_happened and too_late.has(move))

    // Some were missed, and the manager takes a while over each dialog.
    for row in 0..list.moves.size {
      list.selected = row
      if list.moves[row].has_happened and rng.below(2) == 0 { list.toggle() }
    }

    now = minutes_after(now, rng.below(12))
    desk.check_in(list, now)
    while desk.stage is :asking(_) | :reviewing(_) {
      now = minutes_after(now, rng.below(6))
      if desk.stage is :asking(_) { desk.answer(now) } else { desk.accept(now) }
    }

    earlier = desk.board.key_moves()
    desk.finish_saving()
    file = json.encode(desk.board.agency)
    too_late.extend(desk.board.key_moves().filter(move => {
      move.handover.until <= now.instant() and not earlier.has(move)
    }))
  }
}
