import random
import ./agency { Holder }
import ./changes
import ./desk { Desk }
import ./fixtures { ana, back_and_forth, ben, okafor_key, on, say_of_all }
import ./generated { any_board, minutes_after }
import ./wording

fn CheckIn.holder(self, board: Board) -> Holder {
  changes.applied(board, :check_in, @as_of, @answers()).agency.keys[okafor_key].holder
}

test "a handover from more than a week after the last save is listed too, but starts unticked" {
  board = Board(back_and_forth)
  var list = CheckIn(board, on(:wednesday, "8:00", weeks_later: 1))
  expect list.moves.map(due => (wording.key_move(board.agency, due.move), due.has_happened)) == [
    ("Tue 5 Jan 09:30  Okafor key 1: Ana → Ben at Heath", true),
    ("Thu 7 Jan 09:30  Okafor key 1: Ben → Ana at Heath", true),
    ("Tue 12 Jan 09:30  Okafor key 1: Ana → Ben at Heath", false),
  ]
  expect list.holder(board) == :walker(ana)

  list.selected = 2
  list.toggle()
  expect list.holder(board) == :walker(ben)
}

test "a manager who has been away ticks what happened, and every key is then where it really is" (
  seed: u32,
) {
  set_time_limit(120s)
  board = any_board(seed)
  var rng = random.new(seed)
  now = minutes_after(board.agency.as_of, rng.below(16) * week.minutes_per_day + rng.below(30))

  // Each key follows its trail until a handover is missed.
  var pockets = Map<KeyId, Holder>(), happened = Set<KeyMove>()
  for key, trail in board.trails {
    pockets[key] = trail.origin
    for handover in trail.handovers {
      if handover.at >= now.instant() or rng.below(5) == 0 { break }
      pockets[key] = handover.to
      happened.add(KeyMove { key, handover })
    }
  }

  // The rows are put right in any order, and a row that's right is never made wrong.
  var list = CheckIn(board, now), rows = List.filled_by(list.moves.size, row => row)
  rng.shuffle(edit rows)
  for row in rows {
    list.selected = row
    if list.moves[row].has_happened != happened.has(list.moves[row].move) { list.toggle() }
  }

  expect list.moves.all(due => due.has_happened == happened.has(due.move))

  var desk = Desk(board)
  desk.check_in(list, now)
  if desk.stage is :reviewing(_) { desk.accept(now) }
  desk.finish_saving()
  expect desk.board.agency.keys.all((id, key) => key.holder == pockets[id])
}

test "when the walkers do as their sheets say, a check-in changes no pickup's approval" (
  seed: u32,
) {
  set_time_limit(120s)
  var board = any_board(seed)
  for _ in 0..10 {
    now = minutes_after(board.agency.as_of, 3)
    later = changes.applied(board, :check_in, now, say_of_all(board.passed(now.instant()), true))
    for pickup in board.approved.keys() + board.stranded() {
      is_over = board.agency.period(pickup.stop).end <= now.instant()
      expect is_over or later.approved.has(pickup) == board.approved.has(pickup)
    }

    board = later
  }
}
