// Suggests office visits that would get a key to a pickup that has none.
import ./agency { Agency, Stop, WalkerId, usual_visit_minutes }
import ./board { Answers, Board, Pickup }
import ./changes { Change, Refusal }
import ./week { Instant, LocalTime, minutes_per_day }

// Only suggestions keep to these hours. The manager can add a visit at any time.
const opens = 7 * 60
const closes = 19 * 60

// Of the plans that approve the pickup, returns the one that leaves the fewest others without a
// key, and then the one with the fewest visits.
pub fn suggest(board: Board, pickup: Pickup, now: LocalTime, answers: Answers = Map()) -> Change {
  var working = List<(Size, List<Stop>)>()
  for visits in plans(board, pickup, now.instant()) {
    outcome = changes.applied(board, :add_stops(visits, pickup), now, answers)
    if outcome.approved.has(pickup) { working.push((outcome.stranded().size, visits)) }
  }

  best = working.min_by(plan => (plan.0, plan.1.size)) else fail Refusal {
    reason: "No office visit was found that would help. Try another walk, or another copy of the key.",
  }

  :add_stops(best.1, pickup)
}

// Each visit is as late as it can be, so that earlier walks have finished with the key.
fn plans(board: Board, pickup: Pickup, now: Instant) -> List<List<Stop>> {
  agency = board.agency
  walk = agency.stops[pickup.stop]
  deadline = walk.slot().next(now).start

  // When the walker could fetch the key, and the new visit that that takes, if any.
  var fetches = List<(Instant, List<Stop>)>()
  for _, stop in agency.stops {
    at = stop.slot().next(now).start
    if stop.walker == walk.walker and stop.site is :office and at < deadline {
      fetches.push((at, []))
    }
  }

  var found = List<List<Stop>>()
  if latest_visit(agency, walk.walker, now, deadline) is some(visit) {
    fetches.push((visit.slot().next(now).start, [visit]))
    found.push([visit])
  }

  for giver in carriers(board, pickup).filter(walker => walker != walk.walker) {
    for (at, visits) in fetches {
      if latest_visit(agency, giver, now, at) is some(drop_off) { found.push([drop_off] + visits) }
    }
  }

  found
}

// The walkers who have a key to the dog's home at any time in the week.
fn carriers(board: Board, pickup: Pickup) -> List<WalkerId> {
  copies = board.agency.keys_of(board.agency.dogs[pickup.dog].home)
  holders = copies.flat_map(
    key => [board.trails[key].origin] + board.trails[key].handovers.map(step => step.to)
  )
  board.agency.walkers.keys().filter(walker => holders.has(:walker(walker)))
}

// The last visit that a walker is free for, from `now` on, that ends by the deadline.
fn latest_visit(agency: Agency, walker: WalkerId, now: Instant, deadline: Instant) -> Stop? {
  for step in reverse now.ceil_div(usual_visit_minutes)..deadline.floor_div(usual_visit_minutes) {
    at = step * usual_visit_minutes
    minute = at.floor_mod(minutes_per_day)
    if minute < opens or minute + usual_visit_minutes > closes { continue }

    visit = Stop.office_visit(walker, week.day_of(at), minute)
    is_busy =
      agency.stops.any((_, stop) => stop.walker == walker and stop.slot().overlaps(visit.slot()))
    if not is_busy { return visit }
  }

  none
}
