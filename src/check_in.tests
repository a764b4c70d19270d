import ./agency { Holder }
import ./changes
import ./fixtures { ana, back_and_forth, ben, okafor_key, on }
import ./wording

fn CheckIn.holder(self, board: Board) -> Holder {
  changes.applied(board, :check_in, @as_of, @answers()).agency.keys[okafor_key].holder
}

test "a handover from more than a week after the last save is listed too, but starts unticked" {
  board = Board(back_and_forth)
  var list = CheckIn(board, on(:wednesday, "8:00", weeks_later: 1))
  expect list.moves.map(due => (wording.key_move(board.agency, due.move), due.has_happened)) == [
    ("Tue 5 Jan 09:30  Okafor key 1: Ana → Ben at Heath", true),
    ("Thu 7 Jan 09:30  Okafor key 1: Ben → Ana at Heath", true),
    ("Tue 12 Jan 09:30  Okafor key 1: Ana → Ben at Heath", false),
  ]
  expect list.holder(board) == :walker(ana)

  list.selected = 2
  list.toggle()
  expect list.holder(board) == :walker(ben)
}
