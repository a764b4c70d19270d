// What a change means for keys and pickups, so that the manager can see it before agreeing to it.
import time { Date }
import ./agency { Agency, Handover, KeyId, KeyMove, WalkerId }
import ./board { Board, Pickup }
import ./calendar { Calendar, DatedPickup }
import ./set_dates
import ./swaps { Swap }
import ./third_week
import ./week { Instant, minutes_per_week }

pub data Impact {
  // These are on the new board.
  stranded_in_either_week: List<DatedPickup>,
  stranded_in_second_week: List<Pickup>,
  // These come after the two weeks that it traces.
  stranded_in_third_week: List<DatedPickup>,
  uncovered: List<DatedPickup>,
  rescued: List<DatedPickup>,
  added: List<KeyMove>,
  // These are on the old one.
  canceled: List<KeyMove>,
  // Dogs that are out now, on a walk that the new board doesn't hold a key for.
  interrupted: List<DatedPickup>,
  // The dates that a weekly change doesn't fully reach.
  held_back: List<Date>,
  // The dates that stay changed for the same dogs or stops as one that's put back.
  left_as_set: List<Date> = [],
  // The walks that dogs lose or repeat, because another is over.
  swaps: List<Swap> = [],
  // The keys that a walker hands in.
  handed_in: List<KeyId>,
}

// What a pickup is known by from one board to the next. A usual one has no date, so that it's still
// the same a week on, or when its weekly stop has moved.
data Identity { pickup: Pickup, weeks_ahead: Int, date: Date? }

// A dog that's out at `now` with a key is still on a walk with that walker, or else it's listed.
pub spec fn lists_dogs_left_out(
  listed: [DatedPickup],
  before: Board,
  after: Calendar,
  now: Instant,
) -> Bool {
  every pickup, _ in before.approved {
    if before.calendar.find(pickup.outing) is some(walk)
        and walk.period(pickup.outing.date).covers(now) {
      listed.has(pickup) or is_still_out(after, pickup, walk.walker, now)
    }
  }
}

// The pickup was approved, and is still to be made, but now has no key.
pub spec fn loses_key(before: Board, after: Board, pickup: DatedPickup) -> Bool {
  before.approved.has(pickup)
    and after.calendar.pickups.has(pickup)
    and not after.approved.has(pickup)
}

pub spec fn Impact.names_lost_keys(self, before: Board, after: Board) -> Bool {
  every pickup: DatedPickup {
    if loses_key(before, after, pickup) {
      is_named(after, @stranded_in_either_week, @stranded_in_second_week, pickup)
    }
  }
}

// It's named by its date, or else as the second time of a weekly pickup.
spec fn is_named(board: Board, dated: [DatedPickup], later: [Pickup], pickup: DatedPickup) -> Bool {
  dated.has(pickup)
    or (board.week_before(pickup) is some(earlier)
      and (dated.has(earlier) or later.has(Pickup.of(pickup))))
}

spec fn is_still_out(
  calendar: Calendar,
  pickup: DatedPickup,
  walker: WalkerId,
  now: Instant,
) -> Bool {
  date = pickup.outing.date
  stops = calendar.days.get(date) else return false
  calendar.is_working(walker, date) and any _, kept in stops {
    kept.walker == walker and kept.dogs.has(pickup.dog) and kept.period(date).covers(now)
  }
}

// A handover that has `happened` leaves the board too, but it isn't called off, and it's a new one
// if it has to be made again. This lists a week of handovers, or two for a change that `is_dated`.
pub fn Impact.new(
  before: Board,
  after: Board,
  happened: [KeyMove] = [],
  is_dated: Bool = false,
  handed_in: [KeyId] = [],
) -> Impact {
  claim lists_dogs_left_out(result.interrupted, before, after.calendar, after.agency.now())
  claim result.names_lost_keys(before, after)

  now = after.agency.now()

  // If time has passed, a pickup that had a key may have taken the place of one that had none.
  had_key = Set.of(before.approved.keys().map(pickup => identity(before, pickup, now)))
  was_stranded = Set.of(
    before.stranded().map(pickup => identity(before, pickup, before.agency.now()))
  ).difference(had_key)
  stranded = newly_stranded(before, after, was_stranded)
  stranded_in_second_week = if is_dated { [] } else { with_no_way_back(after, stranded) }
  approved = Map.of(after.approved.keys(), pickup => (identity(after, pickup, now), pickup))
  was_uncovered = Set.of(before.calendar.uncovered)

  Impact {
    stranded_in_either_week: if is_dated {
      stranded
    } else {
      named_once(after, stranded, stranded_in_second_week)
    },
    stranded_in_second_week: stranded_in_second_week,
    stranded_in_third_week: if is_dated { third_week.newly_stranded(before, after) } else { [] },
    uncovered: after.calendar.uncovered.filter(pickup => {
      before.approved.has(pickup)
        or had_key.has(identity(after, pickup, now))
        or (calendar.is_shown(before.agency, pickup.outing.date) and not was_uncovered.has(pickup))
    }),
    rescued: was_stranded.keys().filter_map(known => {
      if is_dated or known.weeks_ahead == 0 { approved.get(known) } else { none }
    }),
    added: moves_only_in(after, before, is_dated, ignoring: happened),
    canceled: moves_only_in(before, after, is_dated)
      .filter(move => { move.handover.until > now and not happened.has(move) }),
    interrupted: dogs_left_out(before, after.calendar, now),
    held_back: set_dates.held_back(before.agency, after.agency),
    handed_in: copy handed_in,
  }
}

fn identity(board: Board, pickup: DatedPickup, now: Instant) -> Identity {
  end = board.calendar.period(pickup.outing).end
  Identity {
    pickup: Pickup.of(pickup),
    weeks_ahead: (end - 1 - now).floor_div(minutes_per_week),
    date: if board.is_usual(pickup) { none } else { pickup.outing.date },
  }
}

fn newly_stranded(before: Board, after: Board, was_stranded: Set<Identity>) -> List<DatedPickup> {
  claim every pickup: DatedPickup {
    if loses_key(before, after, pickup) { result.has(pickup) }
  }

  after.stranded().filter(pickup => {
    before.approved.has(pickup) or not was_stranded.has(identity(after, pickup, after.agency.now()))
  })
}

// Leaves out the second time of a weekly pickup, if the review has the first or names it as
// `later`.
fn named_once(board: Board, stranded: [DatedPickup], later: [Pickup]) -> List<DatedPickup> {
  claim every pickup in stranded { is_named(board, result, later, pickup) }

  firsts = Set.of(stranded.filter(pickup => board.week_before(pickup) is none))
  stranded.filter(pickup => {
    earlier = board.week_before(pickup) else return true
    not (firsts.has(earlier) or later.has(Pickup.of(pickup)))
  })
}

// The weekly pickups that are approved next time, and `stranded` the time after.
fn with_no_way_back(board: Board, stranded: [DatedPickup]) -> List<Pickup> {
  next_times = stranded.filter_map(pickup => board.week_before(pickup))
  found = Set.of(next_times.filter(next => board.approved.has(next)).map(next => Pickup.of(next)))
  board.agency.stops.keys()
    .flat_map(stop => board.agency.stops[stop].dogs.map(dog => Pickup { stop, dog }))
    .filter(pickup => found.has(pickup))
}

// The approved pickups whose dog is out at `now`, but isn't with that walker in `after`.
pub fn dogs_left_out(before: Board, after: Calendar, now: Instant) -> List<DatedPickup> {
  claim lists_dogs_left_out(result, before, after, now)

  var found = List<DatedPickup>()
  for pickup, _ in before.approved {
    stop = before.calendar.stop(pickup.outing)
    if stop.period(pickup.outing.date).covers(now) and not is_out(after, pickup, stop.walker, now) {
      found.push(pickup)
    }
  }

  found
}

pub fn Impact.needs_review(self) -> Bool {
  not (@stranded_in_either_week.is_empty()
    and @stranded_in_second_week.is_empty()
    and @stranded_in_third_week.is_empty()
    and @uncovered.is_empty()
    and @held_back.is_empty()
    and @left_as_set.is_empty()
    and @swaps.is_empty()
    and @handed_in.is_empty()
    and @added.is_empty()
    and @canceled.is_empty()
    and @interrupted.is_empty())
}

// The second week's new handovers, apart from those that repeat one of the first week's `added`.
pub fn added_later(before: Board, after: Board, added: [KeyMove]) -> List<KeyMove> {
  repeats = Set.of(added.map(move => by_meeting(move, weeks_later: 1)))
  moves_only_in(after, before, has_both_weeks: true).filter(move => {
    move.handover.at >= after.agency.now() + minutes_per_week and not repeats.has(by_meeting(move))
  })
}

fn moves_only_in(
  board: Board,
  other: Board,
  has_both_weeks: Bool,
  ignoring: [KeyMove] = [],
) -> List<KeyMove> {
  moves = if has_both_weeks { board.passed(board.calendar.horizon) } else { board.key_moves() }
  not_in(other, moves, ignoring)
}

// A handover isn't new just because it has come within seven days, so all of `board` is searched.
pub fn not_in(board: Board, moves: [KeyMove], ignoring: [KeyMove] = []) -> List<KeyMove> {
  moves.filter(move => {
    trail = board.trails.get(move.key) else return true
    not trail.handovers.any(handover => {
      known = KeyMove { ..move, handover }
      by_meeting(known) == by_meeting(move) and not ignoring.has(known)
    })
  })
}

// Another minute of the same meeting isn't worth a review, so a handover goes by when that ends.
fn by_meeting(move: KeyMove, weeks_later: Int = 0) -> KeyMove {
  until = move.handover.until + weeks_later * minutes_per_week
  KeyMove { ..move, handover: Handover { ..move.handover, at: until, until } }
}

fn is_out(calendar: Calendar, pickup: DatedPickup, walker: WalkerId, now: Instant) -> Bool {
  claim result == is_still_out(calendar, pickup, walker, now)

  date = pickup.outing.date
  stops = calendar.days.get(date) else return false
  calendar.is_working(walker, date) and stops.any((_, stop) => {
    stop.walker == walker and stop.dogs.has(pickup.dog) and stop.period(date).covers(now)
  })
}
