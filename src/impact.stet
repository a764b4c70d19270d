// What a change means for keys and pickups, so that the manager can see it before agreeing to it.
import time { Date }
import ./agency { Agency, Handover, KeyId, KeyMove, WalkerId }
import ./board { Answers, Board, Pickup }
import ./calendar { Calendar, DatedPickup }
import ./changes { Change }
import ./set_dates
import ./swaps { Swap }
import ./third_week
import ./week { Instant, minutes_per_week }

// The pickups and handovers are on the new board, unless they're said to be on the old one.
pub data Impact {
  // The pickups that are left with no key, each by its date.
  stranded_in_either_week: List<DatedPickup>,
  // The weekly ones that have a key next time, but none the time after.
  stranded_in_second_week: List<Pickup> = [],
  // These come after the two weeks that the board traces.
  stranded_in_third_week: List<DatedPickup> = [],
  // The pickups that now need cover, and those that now have a key.
  uncovered: List<DatedPickup>,
  rescued: List<DatedPickup>,
  // The new handovers, and those on the old board that are called off.
  added: List<KeyMove> = [],
  canceled: List<KeyMove> = [],
  // Dogs that are out now, on a walk of the old board that the new one doesn't hold a key for.
  interrupted: List<DatedPickup>,
  // The dates that a weekly change doesn't fully reach.
  held_back: List<Date> = [],
  // The dates that stay changed for the same dogs or stops as one that's put back.
  left_as_set: List<Date> = [],
  // The walks that dogs lose or repeat, because another is over.
  swaps: List<Swap>,
  // The keys that a walker hands in.
  handed_in: List<KeyId>,
}

// What a pickup is known by from one board to the next. A usual one has no date, so that it's still
// the same a week on, or when its weekly stop has moved.
data Identity { pickup: Pickup, weeks_ahead: Int, date: Date? }

// A dog that's out at `now` with a key is still on a walk with that walker, or else it's listed.
pub spec fn lists_dogs_left_out(
  listed: [DatedPickup],
  before: Board,
  after: Calendar,
  now: Instant,
) -> Bool {
  every pickup, _ in before.approved {
    if before.calendar.find(pickup.outing) is some(walk)
        and walk.period(pickup.outing.date).covers(now) {
      listed.has(pickup) or is_still_out(after, pickup, walk.walker, now)
    }
  }
}

// The pickup was approved, and is still to be made, but now has no key.
pub spec fn loses_key(before: Board, after: Board, pickup: DatedPickup) -> Bool {
  before.approved.has(pickup)
    and after.calendar.pickups.has(pickup)
    and not after.approved.has(pickup)
}

pub spec fn Impact.names_lost_keys(self, before: Board, after: Board) -> Bool {
  every pickup: DatedPickup {
    if loses_key(before, after, pickup) {
      is_named(after, @stranded_in_either_week, @stranded_in_second_week, pickup)
    }
  }
}

// It's named by its date, or else as the second time of a weekly pickup.
spec fn is_named(board: Board, dated: [DatedPickup], later: [Pickup], pickup: DatedPickup) -> Bool {
  dated.has(pickup)
    or (board.week_before(pickup) is some(earlier)
      and (dated.has(earlier) or later.has(Pickup.of(pickup))))
}

spec fn is_still_out(
  calendar: Calendar,
  pickup: DatedPickup,
  walker: WalkerId,
  now: Instant,
) -> Bool {
  date = pickup.outing.date
  stops = calendar.days.get(date) else return false
  calendar.is_working(walker, date) and any _, kept in stops {
    kept.walker == walker and kept.dogs.has(pickup.dog) and kept.period(date).covers(now)
  }
}

// All that the review of a change has, if it leads from `before` to `after` with these answers.
pub fn Impact.new(before: Board, after: Board, change: Change, answers: Answers = Map()) -> Impact {
  claim lists_dogs_left_out(result.interrupted, before, after.calendar, after.agency.now())
  claim result.names_lost_keys(before, after)
  claim if change is :hand_in_keys(walker) {
    every key: KeyId {
      result.handed_in.has(key) == before.got_last(:walker(walker), key, answers)
    }
  }

  now = after.agency.now()

  // If time has passed, a pickup that had a key may have taken the place of one that had none.
  had_key = Set.of(before.approved.keys().map(pickup => identity(before, pickup, now)))
  was_stranded = Set.of(
    before.stranded().map(pickup => identity(before, pickup, before.agency.now()))
  ).difference(had_key)

  var impact = Impact {
    stranded_in_either_week: newly_stranded(before, after, was_stranded),
    uncovered: newly_uncovered(before, after, had_key),
    rescued: newly_approved(after, was_stranded),
    interrupted: dogs_left_out(before, after.calendar, now),
    swaps: swaps.find(before.agency, after.agency, change, after.agency.as_of),
    handed_in: if change is :hand_in_keys(walker) { before.keys_with(walker, answers) } else { [] },
  }

  if change.is_dated() {
    impact.complete_by_date(before, after, change, answers)
  } else {
    impact.complete_for_every_week(before, after, change, answers)
  }

  impact
}

// A change for some dates is told of both weeks in full, and warned about the third.
fn Impact.complete_by_date(
  edit self,
  before: Board,
  after: Board,
  change: Change,
  answers: Answers,
) {
  @stranded_in_third_week = third_week.newly_stranded(before, after)
  @added = newly_planned(after.passed(after.calendar.horizon), before, answers)
  @canceled = called_off(before.passed(before.calendar.horizon), after, answers)
  if change is :by_date(:reset(date)) { @left_as_set = set_dates.linked_to(before.agency, date) }
}

// Any other change is told of the first week. The second mostly repeats it, so of that it's only
// told the lost keys and new handovers that don't. A check-in isn't told those handovers.
fn Impact.complete_for_every_week(
  edit self,
  before: Board,
  after: Board,
  change: Change,
  answers: Answers,
) {
  @stranded_in_second_week = with_no_way_back(after, @stranded_in_either_week)
  @stranded_in_either_week = named_once(after, @stranded_in_either_week, @stranded_in_second_week)
  @rescued.retain(pickup => after.calendar.weeks_ahead(pickup.outing) == 0)
  @added = newly_planned(after.key_moves(), before, answers)
  if change is not :check_in {
    @added += added_in_second_week(before, after, @added, answers)
  }

  @canceled = called_off(before.key_moves(), after, answers)
  @held_back = set_dates.held_back(before.agency, after.agency)
}

pub fn Impact.needs_review(self) -> Bool {
  not (@stranded_in_either_week.is_empty()
    and @stranded_in_second_week.is_empty()
    and @stranded_in_third_week.is_empty()
    and @uncovered.is_empty()
    and @held_back.is_empty()
    and @left_as_set.is_empty()
    and @swaps.is_empty()
    and @handed_in.is_empty()
    and @added.is_empty()
    and @canceled.is_empty()
    and @interrupted.is_empty())
}

fn identity(board: Board, pickup: DatedPickup, now: Instant) -> Identity {
  end = board.calendar.period(pickup.outing).end
  Identity {
    pickup: Pickup.of(pickup),
    weeks_ahead: (end - 1 - now).floor_div(minutes_per_week),
    date: if board.is_usual(pickup) { none } else { pickup.outing.date },
  }
}

fn newly_stranded(before: Board, after: Board, was_stranded: Set<Identity>) -> List<DatedPickup> {
  claim every pickup: DatedPickup {
    if loses_key(before, after, pickup) { result.has(pickup) }
  }

  after.stranded().filter(pickup => {
    before.approved.has(pickup) or not was_stranded.has(identity(after, pickup, after.agency.now()))
  })
}

// One that has only just come within the 14 dates isn't the change's doing.
fn newly_uncovered(before: Board, after: Board, had_key: Set<Identity>) -> List<DatedPickup> {
  was_uncovered = Set.of(before.calendar.uncovered)
  after.calendar.uncovered.filter(pickup => {
    before.approved.has(pickup)
      or had_key.has(identity(after, pickup, after.agency.now()))
      or (calendar.is_shown(before.agency, pickup.outing.date) and not was_uncovered.has(pickup))
  })
}

fn newly_approved(after: Board, was_stranded: Set<Identity>) -> List<DatedPickup> {
  now = after.agency.now()
  approved = Map.of(after.approved.keys(), pickup => (identity(after, pickup, now), pickup))
  was_stranded.keys().filter_map(known => approved.get(known))
}

// Leaves out the second time of a weekly pickup, if the review has the first or names it as
// `later`.
fn named_once(board: Board, stranded: [DatedPickup], later: [Pickup]) -> List<DatedPickup> {
  claim every pickup in stranded { is_named(board, result, later, pickup) }

  firsts = Set.of(stranded.filter(pickup => board.week_before(pickup) is none))
  stranded.filter(pickup => {
    earlier = board.week_before(pickup) else return true
    not (firsts.has(earlier) or later.has(Pickup.of(pickup)))
  })
}

// The weekly pickups that are approved next time, and `stranded` the time after.
fn with_no_way_back(board: Board, stranded: [DatedPickup]) -> List<Pickup> {
  next_times = stranded.filter_map(pickup => board.week_before(pickup))
  found = Set.of(next_times.filter(next => board.approved.has(next)).map(next => Pickup.of(next)))
  board.agency.stops.keys()
    .flat_map(stop => board.agency.stops[stop].dogs.map(dog => Pickup { stop, dog }))
    .filter(pickup => found.has(pickup))
}

// The approved pickups whose dog is out at `now`, but isn't with that walker in `after`.
pub fn dogs_left_out(before: Board, after: Calendar, now: Instant) -> List<DatedPickup> {
  claim lists_dogs_left_out(result, before, after, now)

  var found = List<DatedPickup>()
  for pickup, _ in before.approved {
    stop = before.calendar.stop(pickup.outing)
    if stop.period(pickup.outing.date).covers(now) and not is_out(after, pickup, stop.walker, now) {
      found.push(pickup)
    }
  }

  found
}

fn is_out(calendar: Calendar, pickup: DatedPickup, walker: WalkerId, now: Instant) -> Bool {
  claim result == is_still_out(calendar, pickup, walker, now)

  date = pickup.outing.date
  stops = calendar.days.get(date) else return false
  calendar.is_working(walker, date) and stops.any((_, stop) => {
    stop.walker == walker and stop.dogs.has(pickup.dog) and stop.period(date).covers(now)
  })
}

// Those of `moves` that the old board lacks. One that has happened is new if it has to be made
// again.
fn newly_planned(moves: [KeyMove], before: Board, answers: Answers) -> List<KeyMove> {
  not_in(before, moves, ignoring: changes.confirmed(answers))
}

// Those of `moves` that the new board lacks, unless they've happened or it's too late for them.
fn called_off(moves: [KeyMove], after: Board, answers: Answers) -> List<KeyMove> {
  not_in(after, moves)
    .filter(move => move.handover.until > after.agency.now() and answers.get(move) != true)
}

// The second week's new handovers, apart from those that repeat one of the `first_week`'s.
fn added_in_second_week(
  before: Board,
  after: Board,
  first_week: [KeyMove],
  answers: Answers,
) -> List<KeyMove> {
  now = after.agency.as_of
  repeats = Set.of(first_week.map(move => by_meeting(move, weeks_later: 1)))
  moves = not_in(before, after.passed(after.calendar.horizon)).filter(move => {
    move.handover.at >= calendar.end_of_sheets(now.instant()) and not repeats.has(by_meeting(move))
  })

  if moves.is_empty() or now == before.agency.as_of { return moves }

  // Some may be for a walk that has come within two weeks since `before` last followed the clock,
  // and not the change's doing. If the clock was set back, there may be no board to tell that by.
  waited = changes.applied(before, :check_in, now, answers) catch _ { return moves }
  not_in(waited, moves)
}

// A handover isn't new just because it has come within seven days, so all of `board` is searched.
fn not_in(board: Board, moves: [KeyMove], ignoring: [KeyMove] = []) -> List<KeyMove> {
  moves.filter(move => {
    trail = board.trails.get(move.key) else return true
    not trail.handovers.any(handover => {
      known = KeyMove { ..move, handover }
      by_meeting(known) == by_meeting(move) and not ignoring.has(known)
    })
  })
}

// Another minute of the same meeting isn't worth a review, so a handover goes by when that ends.
fn by_meeting(move: KeyMove, weeks_later: Int = 0) -> KeyMove {
  until = move.handover.until + weeks_later * minutes_per_week
  KeyMove { ..move, handover: Handover { ..move.handover, at: until, until } }
}
