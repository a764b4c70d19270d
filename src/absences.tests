import ./agency { Absentee, Agency, DogId, WalkerId }
import ./app { Tab }
import ./board { Board }
import ./changes { Change, Refusal }
import ./fixtures {
  after_all, ana, anas_monday, at_time, away, ben, bens_monday, cleo, cleos_monday, january, pip,
  rex, three_homes,
}
import ./impact { Impact }
import ./manager { escape, start }
import ./sheet
import ./wording

fn approvals(board: Board) -> List<Text> {
  board.approved.keys().map(pickup => wording.pickup(board, pickup))
}

test "a dog that's away is off its walks on those dates, and needs no key" {
  var agency = three_homes()
  agency.stops[bens_monday].dogs.push(rex)
  agency.stops[bens_monday].start = 15 * 60
  board =
    after_all([:add_absence(away(:dog(rex), 1, 11)), :add_absence(away(:dog(rex), 11, 18))], agency)
  expect approvals(board) == ["Mon 11 Jan 15:00  Pip with Ben", "Mon 18 Jan 15:00  Pip with Ben"]
  expect board.stranded().is_empty() and not sheet.printout(board, january(11)).contains("Rex")
}

test "a walker who's away keeps their keys, and their dogs need cover" {
  board = after_all([:add_absence(away(:walker(ana), 11, 15))])
  expect board.calendar.uncovered.map(pickup => wording.pickup(board, pickup))
    == ["Mon 11 Jan 09:00  Rex with Ana"]
  expect approvals(board).filter(line => line.contains("Rex")) == ["Mon 18 Jan 09:00  Rex with Ana"]
  expect board.stranded().is_empty()
  expect sheet.lines(board, ana, january(11)).map(line => line.text[..])
    == ["Ana, Mon 11 Jan", "Start with: Okafor key 1", "", "Away"]
}

test "a walker who's away meets nobody, so a key waits for the week after" {
  var agency = three_homes()
  agency.stops[anas_monday].dogs = [pip]
  agency.stops[bens_monday].dogs = []
  board = after_all([:add_absence(away(:walker(each(ana, ben)), 8, 8))], agency)
  expect approvals(board) == ["Mon 18 Jan 09:00  Pip with Ana"]
  expect board.key_moves().is_empty()
}

test "an absence that starts during a walk says that its dog is out" {
  before = Board(Agency { ..three_homes(), as_of: at_time(11, "10:00") })
  change = Change.add_absence(away(each(Absentee.dog(rex), :walker(ana)), 11, 11))
  board = changes.applied(before, change, before.agency.as_of)
  expect Impact(before, board, change).interrupted.map(pickup => pickup.dog) == [rex]
}

test "an absence can't end before today" {
  expect after_all([:add_absence(away(:dog(pip), 1, 7))]) fails Refusal {
    reason: "It can't end before today.",
  }

  expect after_all([:add_absence(away(:dog(pip), 1, 8))]).agency.absences.size == 1
}

test "of two absences that are the same, one is removed at a time" {
  absence = away(:dog(pip), 11, 11)
  expect after_all([
    :add_absence(absence),
    :add_absence(absence),
    :remove_absence(absence),
  ]).agency.absences == [absence]
}

test "a dog or a walker takes their absences with them" {
  board = after_all([
    :add_absence(away(:dog(pip), 11, 11)),
    :add_absence(away(:walker(cleo), 11, 11)),
    :remove_dog(pip),
    :remove_stop(cleos_monday),
    :remove_walker(cleo),
  ])
  expect board.agency.absences.is_empty()
}

test "an absence has to be for someone who's on the board" {
  absences = [away(each(Absentee.dog(DogId(9)), :walker(WalkerId(9))), 11, 12)]
  expect changes.checked(Agency { ..three_homes(), absences }) fails Refusal {
    reason: "The absence from 2027-01-11 to 2027-01-12 names a dog or a walker that isn't on the board.",
  }
}

test "an absence needs real dates, in order, that aren't over" {
  (first, last, message) = each(
    ("2027-01-12", "2027-01-11", "It can't end before it starts."),
    ("2027-01-01", "2027-01-07", "It can't end before today."),
    ("2027-02-30", "2027-03-01", "Each has to be a real date"),
    ("2027-01-11", "", "Each has to be a real date"),
  )
  var manager = start()
  manager.press("{each(Tab.dogs, Tab.walkers).key}")
  expect manager.mark_away(first, last).contains(message)
  expect manager.press(escape).contains("There are no absences.")
}

test "absences may overlap and be far ahead, outlast a restart, and are listed until they end" {
  var manager = start()
  manager.press("{Tab.walkers.key}jj")
  manager.mark_away("2027-03-01", "2027-03-14")
  manager.press("a0001-01-01\t9999-12-31\ra2027-01-09\t2027-01-09\r")
  manager.reopen(at_time(10, "7:00"))
  screen = manager.press("{Tab.walkers.key}jjv")
  expect screen.contains("2027-03-01 to 2027-03-14") and not screen.contains("2027-01-09")
  expect not manager.press("jx").contains("2027-03-01")
    and manager.selection().contains("9999-12-31")
  expect manager.press("{escape}uv").contains("2027-03-01")
}

test "a walker's absence is reviewed, and their sheet says so" {
  var manager = start()
  manager.press("{Tab.walkers.key}")
  screen = manager.mark_away("2027-01-11", "2027-01-15")
  expect screen.contains("Needs cover") and screen.contains("Mon 11 Jan 09:00  Rex with Ana")
  sheet_shown = manager.press("\r{escape}{Tab.sheets.key}lll")
  expect sheet_shown.contains("Ana, Mon 11 Jan") and sheet_shown.contains("Away")
}
