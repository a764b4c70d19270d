import random
import ./agency { DogId, Site, StopId }
import ./fixtures {
  after_all, agency_with, ana, anas_friday, anas_monday, approved, away, ben, bens_monday, cleo,
  common, friday_with, heath, january, milo, okafor, okafor_key, on, pip, rex, stranded,
  three_homes, visit, walk,
}
import ./manager { start }
import ./wording

// The visits that are suggested for the first dog on the first stop.
fn suggested(stops: [Stop]) -> List<Text> {
  agency = agency_with(stops)
  pickup = Pickup { stop: StopId(1), dog: stops[0].dogs[0] }
  :add_stops(visits, _) =
    suggest(Board(agency), pickup, agency.as_of) else panic("it only adds stops")
  visits.map(stop => wording.stop(agency, stop))
}

test "a key in the office only has to be fetched" {
  expect suggested([walk(ben, :tuesday, "9:10", heath, [milo])]) == ["Tue 5 Jan 08:45  Ben"]
  expect suggested([walk(ben, :tuesday, "7:00", heath, [milo])]) == ["Mon 4 Jan 18:45  Ben"]
}

test "another walker's key is dropped off first, when they're free" {
  stops = [walk(ben, :tuesday, "11:00", heath, [rex]), walk(ana, :tuesday, "9:00", common, [])]
  expect suggested(stops) == ["Tue 5 Jan 08:45  Ana", "Tue 5 Jan 10:45  Ben"]
}

test "a visit that's already planned is used" {
  stops = [walk(ben, :tuesday, "9:00", heath, [rex]), visit(ben, :monday, "16:00")]
  expect suggested(stops) == ["Mon 4 Jan 15:45  Ana"]
}

test "no visit helps if the key is in use, or the time has gone" {
  stops: List<Stop> = each(
    [walk(ben, :tuesday, "10:00", heath, [rex]), walk(ana, :tuesday, "9:00", heath, [pip])],
    [walk(ben, :monday, "7:10", heath, [milo])],
  )
  expect suggested(stops) fails Refusal { .. }
}

test "both walkers go to the office at once, if there's no time for one after the other" {
  stops = [walk(ben, :monday, "11:15", common, [rex]), walk(ana, :monday, "9:00", heath, [rex])]
  expect suggested(stops) == ["Mon 4 Jan 11:00  Ana", "Mon 4 Jan 11:00  Ben"]
  expect suggested(stops + [visit(ben, :monday, "11:00")]) == ["Mon 4 Jan 11:00  Ana"]
  expect suggested(stops + [visit(ana, :monday, "11:00")]) == ["Mon 4 Jan 11:00  Ben"]
}

// Ana has the key, and everyone is busy for most of a short Monday morning.
fn any_morning(seed: u32) -> Board {
  var rng = random.new(seed), stops = List<Stop>()
  for (walker, dog) in [(ana, rex), (ben, pip), (cleo, milo)] {
    var start = 7 * 60 + [0, 15][rng.below(2)]
    while start < 9 * 60 {
      stay = [5, 10, 15, 15, 30, 45][rng.below(6)]
      site = [Site.office, :park(heath), :park(common), :park(common)][rng.below(4)]
      dogs: List<DogId> = if site != :office and rng.below(2) == 0 { [dog] } else { [] }
      stops.push(Stop { walker, day: :monday, start, travel: 0, stay, site, dogs })
      start += stay + [0, 0, 15, 15, 20][rng.below(5)]
    }
  }

  var agency = Agency { ..agency_with(stops), feuds: [] }
  agency.dogs[milo].home = okafor
  Board(agency)
}

// The last quarter hour in which it would help for the pickup's walker and someone who carries the
// key both to be at the office.
fn last_helpful_time(board: Board, pickup: Pickup) -> Int? {
  (walk, trail) = (board.agency.stops[pickup.stop], board.trails[okafor_key])
  for start in reverse 7 * 4..=walk.start / 15 {
    for giver in [ana, ben, cleo] {
      if giver != ana and not trail.handovers.any(step => step.to == :walker(giver)) { continue }
      parties: List<List<WalkerId>> = [[giver], [walk.walker], [giver, walk.walker]]
      for goers in parties {
        visits = goers.map(goer => Stop.office_visit(goer, :monday, start * 15))
        outcome = changes.applied(board, :add_stops(visits, pickup), board.agency.as_of) catch _ {
          continue
        }

        are_both_there = giver != walk.walker and [giver, walk.walker].all(walker => {
          outcome.agency.stops.any((_, stop) => {
            stop.walker == walker
              and stop.site is :office
              and stop.slot().overlaps(visits[0].slot())
          })
        })

        if are_both_there and approved(outcome).has(pickup) { return start * 15 }
      }
    }
  }

  none
}

test "whenever it would help to have both at the office in some quarter hour, a fix is found" (
  seed: u32,
) {
  set_time_limit(120s)
  board = any_morning(seed)
  for pickup in stranded(board) {
    latest = last_helpful_time(board, pickup) else continue
    change = suggest(board, pickup, board.agency.as_of)
    expect approved(changes.applied(board, change, board.agency.as_of)).has(pickup)
    if change is :add_stops([one, other], _) and one.start == other.start {
      expect one.start == latest
    }
  }
}

// Ben has Rex every Monday, and never meets Ana, who has the key.
fn with_rex_stranded() -> Agency {
  var agency = three_homes()
  agency.stops[anas_monday].dogs = []
  agency.stops[bens_monday].dogs = [rex]
  agency.stops.swap_remove(anas_friday)
  agency
}

fn visits_after(steps: [Change], date: Date?) -> List<Text> {
  board = after_all(steps, with_rex_stranded())
  change = suggest(board, Pickup { stop: bens_monday, dog: rex }, board.agency.as_of, date: date)
  match change {
    :add_stops(visits, _) => visits.map(stop => "weekly {wording.stop(board.agency, stop)}")
    :by_date(:add_visits(visits, _)) =>
      visits.map(visit => wording.stop_on(board.agency, visit.stop, visit.date))
    else => panic("it only adds visits")
  }
}

test "no visit is suggested for a walker who's away" {
  holiday = Change.add_absence(away(:walker(ana), 10, 25))
  expect visits_after([holiday], january(18)) == ["Sat 9 Jan 18:45  Ana", "Mon 18 Jan 08:45  Ben"]
  expect visits_after([holiday], none)
    == ["weekly Sat 9 Jan 18:45  Ana", "weekly Mon 11 Jan 08:45  Ben"]
}

test "a weekly visit keeps clear of what's set for any date, and a dated one of its own date" {
  early = Change.by_date(:add_stop(january(18), walk(ana, :monday, "7:00", heath, [])))
  expect visits_after([early], none)
    == ["weekly Sun 10 Jan 18:45  Ana", "weekly Mon 11 Jan 08:45  Ben"]
  expect visits_after([early], january(11)) == ["Mon 11 Jan 08:30  Ana", "Mon 11 Jan 08:45  Ben"]
}

test "a visit that was added for a date is used" {
  fetch = Change.by_date(:add_stop(january(14), visit(ben, :thursday, "12:00")))
  expect visits_after([fetch], january(18)) == ["Thu 14 Jan 11:45  Ana"]
}

test "f sends both walkers to the office at once, and both pickups are then approved" {
  var manager = start(
    friday_with([
      walk(ana, :friday, "9:00", heath, [rex]),
      walk(ben, :friday, "11:15", common, [rex]),
    ]),
    on(:friday, "7:00"),
  )
  screen = manager.press("nf")
  expect screen.contains("Fri 8 Jan 11:00  Ana") and screen.contains("Fri 8 Jan 11:00  Ben")
  expect manager.press("\r").contains("Saved.") and approved(manager.app.board()).size == 2
}
