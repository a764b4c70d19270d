import time { Date }
import ./agency { Holder }
import ./changes
import ./fixtures { agency_with, ana, ben, heath, okafor_key, rex, walk }
import ./wording

// The key goes to Ben every Tuesday, and back to Ana every Thursday.
fn back_and_forth() -> Board {
  Board(agency_with([
    walk(ana, :tuesday, "9:00", heath, []),
    walk(ben, :tuesday, "9:00", heath, []),
    walk(ben, :wednesday, "9:00", heath, [rex]),
    walk(ana, :thursday, "9:00", heath, []),
    walk(ben, :thursday, "9:00", heath, []),
    walk(ana, :friday, "9:00", heath, [rex]),
  ]))
}

const second_wednesday = LocalTime { date: Date { year: 2027, month: 1, day: 13 }, minute: 8 * 60 }

fn CheckIn.holder(self, board: Board) -> Holder {
  changes.applied(board, :check_in, @as_of, @answers()).agency.keys[okafor_key].holder
}

test "a handover from more than a week after the last save is listed too, but starts unticked" {
  board = back_and_forth()
  var list = CheckIn(board, second_wednesday)
  expect list.moves.map(due => (wording.key_move(board.agency, due.move), due.has_happened)) == [
    ("Tue 5 Jan 09:30  Okafor key 1: Ana → Ben at Heath", true),
    ("Thu 7 Jan 09:30  Okafor key 1: Ben → Ana at Heath", true),
    ("Tue 12 Jan 09:30  Okafor key 1: Ana → Ben at Heath", false),
  ]
  expect list.holder(board) == :walker(ana)

  list.selected = 2
  list.toggle()
  expect list.holder(board) == :walker(ben)
}
