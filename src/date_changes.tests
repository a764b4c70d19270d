import random
import ./agency { StopId, Walker }
import ./board { Board }
import ./changes { Change }
import ./desk { Desk }
import ./fixtures {
  after_all, ana, anas_friday, anas_monday, at_time, away, ben, bens_monday, cleo, cleos_monday,
  heath, january, milo, outing_on, pickup_on, pip, rex, rex_to_ben, stops_of, three_homes, visit,
  walk,
}
import ./generated { any_agency, any_date_change, minutes_after, pick }
import ./wording

const usual_monday: List<Text> = [
  "Ana 09:00 Heath Rex",
  "Ben 09:00 Common Pip",
  "Cleo 13:00 Common",
]

fn refusal(steps: [Change], agency: Agency = three_homes()) -> Text {
  _ = after_all(steps, agency) catch refused { return refused.reason }
  "none"
}

fn move_walk(from: Outing, day: Int, stop: Stop) -> Change {
  :by_date(:edit_stop(from, january(day), stop))
}

test "a dog that's moved for a date has its key sent there and back" {
  board = after_all([rex_to_ben])
  expect stops_of(board, 11) == ["Ana 09:00 Heath", "Ben 09:00 Common Pip Rex", "Cleo 13:00 Common"]
  expect stops_of(board, 18) == usual_monday and board.agency.stops == three_homes().stops
  expect board.stranded().is_empty()
  expect board.passed(board.calendar.horizon).map(move => wording.key_move(board.agency, move)) == [
    "Fri 8 Jan 13:30  Okafor key 1: Ana → Ben at Heath",
    "Fri 15 Jan 13:30  Okafor key 1: Ben → Ana at Heath",
  ]
}

test "a dog moves to another date, and each date is put back by itself" {
  move = Change.by_date(:move_dog(pickup_on(11, anas_monday, rex), outing_on(15, anas_friday), 0))
  board = after_all([move, :by_date(:reset(january(11)))])
  expect stops_of(board, 11) == usual_monday
  expect stops_of(board, 15) == ["Ana 13:00 Heath Rex", "Ben 13:00 Heath"]
  expect after_all([move, :by_date(:reset(january(15))), :by_date(:reset(january(11)))]).agency
    == three_homes()
}

test "a walk moves to another date with the dogs that it has, beside that date's own" {
  later = walk(cleo, :monday, "16:00", heath, [])
  away_dog = Change.add_absence(away(:dog(pip), 11, 11))
  steps = [rex_to_ben, away_dog, move_walk(outing_on(11, bens_monday), 18, later)]
  expect stops_of(after_all(steps), 11) == ["Ana 09:00 Heath", "Cleo 13:00 Common"]
  expect stops_of(after_all(steps), 18) == usual_monday + ["Cleo 16:00 Heath Pip Rex"]
  expect stops_of(after_all([rex_to_ben, move_walk(outing_on(11, anas_monday), 12, later)]), 12)
    == ["Cleo 16:00 Heath"]
}

test "a walk that's moved back is that date's own again" {
  usual = three_homes().stops[anas_monday]
  board = after_all([
    move_walk(outing_on(11, anas_monday), 12, usual),
    move_walk(outing_on(12, StopId(6)), 11, usual),
  ])
  expect board.calendar.days == Board(three_homes()).calendar.days
}

test "the rules are checked on each date, and a refusal names it" {
  var agency = three_homes()
  agency.walkers[ben].max_dogs = 1
  too_many = "Mon 11 Jan: Ben's Mon 09:00 walk would be over its limit of 1 dog."
  holiday = away(:dog(pip), 11, 11)
  expect refusal([rex_to_ben], agency) == too_many
  expect refusal([:add_absence(holiday), rex_to_ben, :remove_absence(holiday)], agency) == too_many
  expect refusal([rex_to_ben, :set_walker(ben, Walker { name: "Ben", max_dogs: 1 })]) == too_many
  expect refusal([:by_date(:add_pickup(pickup_on(18, bens_monday, rex)))])
    == "Mon 18 Jan: Rex can't be on Ana's Mon 09:00 walk and Ben's Mon 09:00 walk at once."
  expect refusal([:by_date(:add_stop(january(11), visit(ana, :friday, "10:00")))])
    == "Mon 11 Jan: Ana's Mon 09:00 walk would overlap Ana's Mon 10:00 office visit."
}

test "nothing is moved to or added for someone who's away, but what they have can be changed" {
  off = Change.add_absence(away(:walker(ana), 11, 12))
  anas = walk(ana, :monday, "15:00", heath, [])
  change: Change = each(
    :by_date(:add_stop(january(11), anas)),
    :by_date(:add_pickup(pickup_on(11, anas_monday, milo))),
    :by_date(:move_dog(pickup_on(11, bens_monday, pip), outing_on(11, anas_monday), 0)),
    move_walk(outing_on(11, cleos_monday), 11, anas),
    move_walk(outing_on(18, anas_monday), 11, anas),
  )
  expect refusal([off, change]) == "Ana is away on Mon 11 Jan."
  expect refusal([off, move_walk(outing_on(11, anas_monday), 11, anas), rex_to_ben]) == "none"
  expect refusal([
    :add_absence(away(:dog(milo), 11, 11)),
    :by_date(:add_pickup(pickup_on(11, anas_monday, milo))),
  ]) == "Milo is away on Mon 11 Jan."
}

test "a stop that's over can't be changed, or overlapped" {
  noon = Agency { ..three_homes(), as_of: at_time(11, "11:00") }
  change: Change = each(
    rex_to_ben,
    :by_date(:move_dog(pickup_on(11, anas_monday, rex), outing_on(11, cleos_monday), 0)),
    :by_date(:add_pickup(pickup_on(11, anas_monday, milo))),
    :by_date(:remove_pickup(pickup_on(11, anas_monday, rex))),
    :by_date(:remove_stop(outing_on(11, anas_monday))),
    move_walk(outing_on(11, anas_monday), 12, noon.stops[anas_monday]),
  )
  expect refusal([change], noon) == over
  expect refusal([:by_date(:add_stop(january(11), visit(cleo, :monday, "10:45")))], noon)
    == "That time on Mon 11 Jan is already over."
  expect refusal([:by_date(:add_stop(january(11), visit(ana, :monday, "10:50")))], noon)
    == "Mon 11 Jan: Ana's Mon 10:50 office visit would overlap Ana's Mon 09:00 walk."
}

test "putting today back leaves the stops that are over as they were" {
  agency = after_all([
    :by_date(:move_dog(pickup_on(11, anas_monday, rex), outing_on(11, cleos_monday), 0)),
    :by_date(:remove_stop(outing_on(11, bens_monday))),
  ]).agency
  board =
    after_all([:by_date(:reset(january(11)))], Agency { ..agency, as_of: at_time(11, "12:00") })
  expect stops_of(board, 11) == ["Ana 09:00 Heath", "Cleo 13:00 Common"]
}

test "today isn't put back if a walk would overlap a stop that's over" {
  agency = after_all([
    :by_date(:remove_stop(outing_on(11, anas_monday))),
    :by_date(:add_stop(january(11), visit(ana, :monday, "9:30"))),
  ]).agency
  expect refusal([:by_date(:reset(january(11)))], Agency { ..agency, as_of: at_time(11, "10:00") })
    == "Mon 11 Jan: Ana's Mon 09:00 walk would overlap Ana's Mon 09:30 office visit."
}

test "a stop that's over is no bar to a change, until the clock is set back" {
  agency = Agency { ..after_all([rex_to_ben]).agency, as_of: at_time(11, "11:00") }
  var desk = Desk(after_all([:set_walker(ben, Walker { name: "Ben", max_dogs: 1 })], agency))
  expect not desk.keep_time(at_time(11, "10:00"))
  expect desk.propose(:check_in, at_time(11, "10:00")) fails Refusal {
    reason: "Mon 11 Jan: Ben's Mon 09:00 walk would be over its limit of 1 dog.",
  }
}

test "a clock that runs ahead for a while loses nothing that was set" {
  board = after_all([
    :by_date(:remove_stop(outing_on(11, cleos_monday))),
    :add_absence(away(:dog(pip), 11, 11)),
  ])
  var desk = Desk(board)
  expect desk.keep_time(at_time(20, "7:00")) and desk.keep_time(board.agency.as_of)
  expect desk.board.agency == board.agency
}

// Today's stops that are over, with their dogs.
fn over_today(agency: Agency) -> Map<StopId, Stop> {
  var stops = dates.planned_on(agency, agency.as_of.date)
  stops.retain((_, stop) => stop.period(agency.as_of.date).end <= agency.now())
  stops
}

test "no dated change adds to the stops that are over, takes one away or alters one" (seed: u32) {
  set_time_limit(120s)
  var rng = random.new(seed), agency = any_agency(edit rng)
  agency.stops.retain((_, stop) => stop.day == week.weekday(agency.as_of.date))
  for _ in 0..40 {
    agency.as_of = minutes_after(agency.as_of, rng.below(3))
    (date, id) = (agency.as_of.date, pick(edit rng, agency.stops.keys()))
    later = Stop {
      ..agency.stops[id],
      start: min(agency.stops[id].start + rng.below(20), 24 * 60 - 1),
      stay: 1,
      travel: 0,
    }

    change: DateChange = match rng.below(6) {
      0 => :reset(date)
      1 | 2 => :edit_stop(Outing { date, stop: id }, date, later)
      else => any_date_change(edit rng, agency)
    }

    var changed = copy agency
    apply(edit changed, change) catch _ { continue }
    expect over_today(changed) == over_today(agency)
    agency = changed
  }
}
