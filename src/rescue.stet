// Suggests office visits that would get a key to a pickup that has none.
import ./agency { Agency, Site, Stop, WalkerId, usual_visit_minutes }
import ./board { Answers, Board, Pickup }
import ./changes { Change, Refusal }
import ./week { Instant, LocalTime, minutes_per_day }

// Only suggestions keep to these hours. The manager can add a visit at any time.
const opens = 7 * 60
const closes = 19 * 60

// Both walkers are only sent to the office at once if one after the other wouldn't help.
pub fn suggest(board: Board, pickup: Pickup, now: LocalTime, answers: Answers = Map()) -> Change {
  if board.has_overdue(now.instant(), answers) { fail Refusal { reason: changes.check_in_first } }

  // Keeping to the sheets never costs a pickup its key, so they can be left out of this.
  settled = changes.drafted(board, :check_in, now, answers)
  if best_of(plans(board, pickup, now.instant()), settled, pickup) is some(visits) {
    return :add_stops(visits, pickup)
  }

  // The visit that drops the key off may go on after the walk has set out.
  last_start = settled.stops[pickup.stop].slot().next(now.instant()).start - 1
  for at in visit_times(now.instant(), last_start + usual_visit_minutes) {
    visits = best_of(plans_at_once(board, pickup, at), settled, pickup) else continue
    return :add_stops(visits, pickup)
  }

  fail Refusal {
    reason: "No office visit was found that would help. Try another walk, or another copy of the key.",
  }
}

// Of the plans that approve the pickup, returns the one that leaves the fewest others without a
// key, and then the one with the fewest visits.
fn best_of(candidates: [List<Stop>], agency: Agency, pickup: Pickup) -> List<Stop>? {
  // Most plans fail, and it's much quicker to find that out without the other homes' keys.
  var one_home = copy agency
  one_home.keys.retain((_, key) => key.home == agency.dogs[pickup.dog].home)

  var working = List<(Size, List<Stop>)>()
  for visits in candidates {
    if with_visits(one_home, visits).approved.has(pickup.next_time(agency)) {
      working.push((with_visits(agency, visits).stranded_in(0).size, visits))
    }
  }

  working.min_by(plan => (plan.0, plan.1.size))?.1
}

fn with_visits(agency: Agency, visits: [Stop]) -> Board {
  var draft = copy agency
  for visit in visits { draft.stops[changes.new_stop_id(draft)] = visit }
  changes.checked(draft)
}

// Each visit is as late as it can be, so that earlier walks have finished with the key.
fn plans(board: Board, pickup: Pickup, now: Instant) -> List<List<Stop>> {
  agency = board.agency
  walk = agency.stops[pickup.stop]
  deadline = walk.slot().next(now).start

  // When the walker could fetch the key, and the new visit that that takes, if any.
  var fetches = List<(Instant, List<Stop>)>()
  for _, stop in agency.stops {
    at = stop.slot().next(now).start
    if stop.walker == walk.walker and stop.site is :office and at < deadline {
      fetches.push((at, []))
    }
  }

  var found = List<List<Stop>>()
  if latest_visit(agency, walk.walker, now, deadline) is some(visit) {
    fetches.push((visit.slot().next(now).start, [visit]))
    found.push([visit])
  }

  for giver in carriers(board, pickup).filter(walker => walker != walk.walker) {
    for (at, visits) in fetches {
      if latest_visit(agency, giver, now, at) is some(drop_off) { found.push([drop_off] + visits) }
    }
  }

  found
}

// The new visits that would put a carrier and the pickup's walker in the office together at `at`.
fn plans_at_once(board: Board, pickup: Pickup, at: Instant) -> List<List<Stop>> {
  agency = board.agency
  taker = agency.stops[pickup.stop].walker
  carriers(board, pickup).filter(giver => giver != taker).filter_map(giver => {
    drop_off = try visits_to_attend(agency, giver, at)
    fetch = try visits_to_attend(agency, taker, at)
    if drop_off.is_empty() and fetch.is_empty() { none } else { some(drop_off + fetch) }
  })
}

// It takes no new visit if the walker is there already, and can't be done if they're in a park.
fn visits_to_attend(agency: Agency, walker: WalkerId, at: Instant) -> List<Stop>? {
  visit = visit_at(walker, at)
  sites = clashes(agency, visit)
  if sites.is_empty() { return [visit] }
  if sites.has(:office) { some([]) } else { none }
}

// The walkers who have a key to the dog's home at any time in the week.
fn carriers(board: Board, pickup: Pickup) -> List<WalkerId> {
  copies = board.agency.keys_of(board.agency.dogs[pickup.dog].home)
  holders = copies.flat_map(
    key => [board.trails[key].origin] + board.trails[key].handovers.map(step => step.to)
  )
  board.agency.walkers.keys().filter(walker => holders.has(:walker(walker)))
}

// The last visit that a walker is free for, from `now` on, that ends by the deadline.
fn latest_visit(agency: Agency, walker: WalkerId, now: Instant, deadline: Instant) -> Stop? {
  at = try visit_times(now, deadline)
    .first_where(at => clashes(agency, visit_at(walker, at)).is_empty())
  visit_at(walker, at)
}

// When a visit could start, from `now` on, and end by the deadline. The latest comes first.
fn visit_times(now: Instant, deadline: Instant) -> List<Instant> {
  var times = List<Instant>()
  for step in reverse now.ceil_div(usual_visit_minutes)..deadline.floor_div(usual_visit_minutes) {
    at = step * usual_visit_minutes
    minute = at.floor_mod(minutes_per_day)
    if minute >= opens and minute + usual_visit_minutes <= closes { times.push(at) }
  }

  times
}

fn visit_at(walker: WalkerId, at: Instant) -> Stop {
  Stop.office_visit(walker, week.day_of(at), at.floor_mod(minutes_per_day))
}

// Where the walker already has to be during a visit.
fn clashes(agency: Agency, visit: Stop) -> List<Site> {
  agency.stops.filter_map((_, stop) => {
    if stop.walker == visit.walker and stop.slot().overlaps(visit.slot()) {
      some(stop.site)
    } else {
      none
    }
  })
}
