// What a review says about the usual walks of the third week. Each example's board is saved early
// on Friday 8 January.
import random { Rng }
import ./agency { Absence, Absentee }
import ./app { Tab }
import ./changes { Change }
import ./desk { Desk }
import ./desk_steps { save }
import ./drawn_changes { answered }
import ./fixtures { ana, away, ben, common, meeting, rex, say_of_all, two_homes, walk }
import ./generated { any_agency, any_date_change, minutes_after, pick }
import ./manager { escape, start }
import ./week { minutes_per_week }

test "an absence that calls off the only handover for a dog's first walk back names that walk" {
  var manager = start(two_homes([walk(ben, :monday, "9:00", common, [rex])] + meeting(:friday)))
  manager.press("{Tab.walkers.key}")
  expect manager.mark_away("2027-01-09", "2027-01-31").contains("Saved.")
  manager.press("{escape}{Tab.dogs.key}jj")
  manager.mark_away("2027-01-09", "2027-01-22")
  expect manager.review() == [
    "No key gets back for the usual walk afterward",
    "Mon 25 Jan  Rex on Ben's Mon 09:00 walk",
    "Handovers called off",
    "Fri 8 Jan 13:30  Okafor key 1: Ana → Ben at Heath",
  ]
}

test "so does a change that takes away the last meeting at which its key could be passed" {
  var agency = two_homes([walk(ben, :monday, "9:00", common, [rex])] + meeting(:wednesday))
  agency.absences = [away(:walker(ana), 14, 31), away(:dog(rex), 9, 22)]
  var manager = start(agency)
  manager.press("dhhx")
  expect manager.review().has("Mon 25 Jan  Rex on Ben's Mon 09:00 walk")

  // It's only said by the change that's to blame.
  expect manager.press("\rjx").contains("Saved.")
}

// The walkers have followed their sheets, and nobody has opened the board.
fn a_week_on(board: Board) -> Board {
  now = minutes_after(board.agency.as_of, minutes_per_week)
  changes.applied(board, :check_in, now, say_of_all(board.passed(now.instant()), true))
}

// A dog is away for about two weeks, or a walker for about three.
fn any_holiday(edit rng: Rng, board: Board) -> Absence {
  agency = board.agency
  walked = agency.stops.values().flat_map(stop => stop.dogs)
  (who, days) = if rng.below(2) == 0 or walked.is_empty() {
    (Absentee.walker(pick(edit rng, agency.walkers.keys())), 18)
  } else {
    (Absentee.dog(pick(edit rng, walked)), 12)
  }

  first = week.days_after(agency.as_of.date, rng.below(4))
  Absence { who, first, last: week.days_after(first, days) }
}

test "a dated change names each walk in the third week that it turns out to cost its key" (
  seed: u32,
) {
  set_time_limit(120s)
  var rng = random.new(seed), desk = Desk(Board(any_agency(edit rng)))
  now = desk.board.agency.as_of
  for _ in 0..8 {
    change: Change = if rng.below(4) == 0 {
      :by_date(any_date_change(edit rng, desk.board.agency))
    } else {
      :add_absence(any_holiday(edit rng, desk.board))
    }

    desk.propose(change, now) catch _ { continue }
    made = answered(edit desk, now, edit rng)
    (without, stranded) = (a_week_on(desk.board), a_week_on(made.board).stranded_in(1))
    for pickup in stranded.filter(pickup => without.approved.has(pickup)) {
      expect desk.stage is :reviewing(_) and made.impact.stranded_in_third_week.has(pickup)
    }

    expect made.impact.stranded_in_third_week.all(pickup => stranded.has(pickup))
    save(edit desk, now)
  }
}
