// Suggests office visits that would get a key to a pickup that has none.
import time { Date }
import ./agency { Agency, Stop, WalkerId, usual_visit_minutes }
import ./board { Answers, Board, Pickup }
import ./calendar { Calendar, DatedPickup }
import ./changes { Change, Refusal }
import ./date_changes { Visit }
import ./week { Instant, LocalTime, minutes_per_day }

// Only suggestions keep to these hours. The manager can add a visit at any time.
const opens = 7 * 60
const closes = 19 * 60

data Search {
  agency: Agency,
  calendar: Calendar,
  pickup: DatedPickup,
  // The walkers who have a key to the dog's home at any time in the plan.
  carriers: List<WalkerId>,
  // Whether the visits are made every week, or just once.
  is_weekly: Bool,
}

// With a date, the visits are made just once. With none, they're weekly, and for the next time.
// Both walkers are only sent to the office at once if one after the other wouldn't help.
pub fn suggest(
  board: Board,
  pickup: Pickup,
  now: LocalTime,
  answers: Answers = Map(),
  date: Date? = none,
) -> Change {
  if board.has_overdue(now.instant(), answers) { fail Refusal { reason: changes.check_in_first } }

  // Keeping to the sheets never costs a pickup its key, so they can be left out of this.
  settled = changes.drafted(board, :check_in, now, answers)
  search = Search {
    calendar: Calendar(settled),
    pickup: pickup.judged_for(settled, date),
    agency: settled,
    carriers: carriers(board, pickup),
    is_weekly: date is none,
  }

  visits = search.run() else fail Refusal {
    reason: "No office visit was found that would help. Try another walk, or another copy of the key.",
  }

  if date is none { return :add_stops(visits.map(visit => visit.stop), pickup) }
  :by_date(:add_visits(visits, search.pickup))
}

fn Search.run(self) -> List<Visit>? {
  // Since the pickup was chosen, its walk may have ended.
  if not @calendar.pickups.has(@pickup) { return none }
  if @best_of(@plans()) is some(visits) { return visits }

  // The visit that drops the key off may go on after the walk has set out.
  last_start = @calendar.period(@pickup.outing).start - 1
  for at in visit_times(@calendar.now, last_start + usual_visit_minutes) {
    if @best_of(@plans_at_once(at)) is some(visits) { return visits }
  }

  none
}

// Of the plans that approve the pickup, returns the one that leaves the fewest others without a
// key, and then the one with the fewest visits.
fn Search.best_of(self, candidates: [List<Visit>]) -> List<Visit>? {
  // Most plans fail, and it's much quicker to find that out without the other homes' keys.
  var one_home = copy @agency
  one_home.keys.retain((_, key) => key.home == @agency.dogs[@pickup.dog].home)

  var working = List<(Size, List<Visit>)>()
  for visits in candidates {
    if not @with_visits(one_home, visits).approved.has(@pickup) { continue }
    outcome = @with_visits(@agency, visits)
    stranded = if @is_weekly { outcome.stranded_in(0) } else { outcome.stranded() }
    working.push((stranded.size, visits))
  }

  working.min_by(plan => (plan.0, plan.1.size))?.1
}

fn Search.with_visits(self, agency: Agency, visits: [Visit]) -> Board {
  var draft = copy agency
  if @is_weekly {
    for visit in visits { draft.stops[changes.new_stop_id(draft)] = visit.stop }
  } else {
    date_changes.apply(edit draft, :add_visits(copy visits, @pickup))
  }

  changes.checked(draft)
}

// Each visit is as late as it can be, so that earlier walks have finished with the key.
fn Search.plans(self) -> List<List<Visit>> {
  taker = @calendar.stop(@pickup.outing).walker
  deadline = @calendar.period(@pickup.outing).start

  // When the walker could fetch the key, and the new visit that that takes, if any.
  var fetches = List<(Instant, List<Visit>)>()
  for at in @planned_visits(taker).filter(at => at < deadline) { fetches.push((at, [])) }

  var found = List<List<Visit>>()
  if @latest_visit(taker, deadline) is some(visit) {
    fetches.push((visit.stop.period(visit.date).start, [visit]))
    found.push([visit])
  }

  for giver in @carriers.filter(walker => walker != taker) {
    for (at, visits) in fetches {
      if @latest_visit(giver, at) is some(drop_off) { found.push([drop_off] + visits) }
    }
  }

  found
}

// When each of a walker's office visits starts. The weekly ones come first, as they were entered.
fn Search.planned_visits(self, walker: WalkerId) -> List<Instant> {
  weekly = @agency.stops.keys()
  var found = List<(Size, Instant)>()
  for date, stops in @calendar.days {
    for id, stop in stops {
      if stop.walker == walker and stop.site is :office and @calendar.is_working(walker, date) {
        found.push((weekly.find(id) else weekly.size, stop.period(date).start))
      }
    }
  }

  found.sorted().map(visit => visit.1)
}

// The new visits that would put a carrier and the pickup's walker in the office together at `at`.
fn Search.plans_at_once(self, at: Instant) -> List<List<Visit>> {
  taker = @calendar.stop(@pickup.outing).walker
  @carriers.filter(giver => giver != taker).filter_map(giver => {
    drop_off = try @visits_to_attend(giver, at)
    fetch = try @visits_to_attend(taker, at)
    if drop_off.is_empty() and fetch.is_empty() { none } else { some(drop_off + fetch) }
  })
}

// It takes no new visit if the walker is there already, and can't be done if they're in a park.
fn Search.visits_to_attend(self, walker: WalkerId, at: Instant) -> List<Visit>? {
  visit = visit_at(walker, at)
  if @is_free_for(visit) { return [visit] }
  is_there = @calendar.is_working(walker, visit.date)
    and @calendar.days[visit.date].any((_, stop) => stop.site is :office and clashes(stop, visit))
  if is_there { some([]) } else { none }
}

fn carriers(board: Board, pickup: Pickup) -> List<WalkerId> {
  copies = board.agency.keys_of(board.agency.dogs[pickup.dog].home)
  holders = copies.flat_map(
    key => [board.trails[key].origin] + board.trails[key].handovers.map(step => step.to)
  )
  board.agency.walkers.keys().filter(walker => holders.has(:walker(walker)))
}

// The last visit that a walker is free for, from now on, that ends by the deadline.
fn Search.latest_visit(self, walker: WalkerId, deadline: Instant) -> Visit? {
  at = try visit_times(@calendar.now, deadline)
    .first_where(at => @is_free_for(visit_at(walker, at)))
  visit_at(walker, at)
}

// When a visit could start, from `now` on, and end by the deadline. The latest comes first.
fn visit_times(now: Instant, deadline: Instant) -> List<Instant> {
  var times = List<Instant>()
  for step in reverse now.ceil_div(usual_visit_minutes)..deadline.floor_div(usual_visit_minutes) {
    at = step * usual_visit_minutes
    minute = at.floor_mod(minutes_per_day)
    if minute >= opens and minute + usual_visit_minutes <= closes { times.push(at) }
  }

  times
}

fn visit_at(walker: WalkerId, at: Instant) -> Visit {
  stop = Stop.office_visit(walker, week.day_of(at), at.floor_mod(minutes_per_day))
  Visit { date: week.date_of(at), stop }
}

// A weekly visit has to fit into the usual week, and into every date that's been changed.
fn Search.is_free_for(self, visit: Visit) -> Bool {
  if not @calendar.is_working(visit.stop.walker, visit.date) { return false }
  if @is_weekly and @agency.stops.any((_, stop) => clashes(stop, visit)) { return false }
  not @calendar.days.any((date, stops) => {
    (date == visit.date or (@is_weekly and @agency.dated.has(date)))
      and stops.any((_, stop) => clashes(stop, visit))
  })
}

fn clashes(stop: Stop, visit: Visit) -> Bool {
  stop.walker == visit.stop.walker and stop.slot().overlaps(visit.stop.slot())
}
