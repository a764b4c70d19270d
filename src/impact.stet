// What a change means for keys and pickups, so that the manager can see it before agreeing to it.
import ./agency { Handover, KeyMove, WalkerId }
import ./board { Board, Pickup }
import ./calendar { Calendar, DatedPickup }
import ./week { Instant }

pub data Impact {
  // These are on the new board.
  stranded: List<DatedPickup>,
  stranded_later: List<Pickup>,
  rescued: List<DatedPickup>,
  added: List<KeyMove>,
  // These are on the old one.
  canceled: List<KeyMove>,
  // Dogs that are out now, on a walk that the new board doesn't hold a key for.
  interrupted: List<DatedPickup>,
}

// A dog that's out at `now` with a key is still on a walk with that walker, or else it's listed.
pub spec fn lists_dogs_left_out(
  listed: [DatedPickup],
  before: Board,
  after: Calendar,
  now: Instant,
) -> Bool {
  every pickup, _ in before.approved {
    date = pickup.outing.date
    if before.calendar.find(pickup.outing) is some(walk) and walk.period(date).covers(now) {
      listed.has(pickup)
        or after.days.get(date) is some(stops) and any _, kept in stops {
          kept.walker == walk.walker
            and kept.dogs.has(pickup.dog)
            and kept.period(date).covers(now)
            and after.is_working(kept.walker, date)
        }
    }
  }
}

// A handover that has `happened` leaves the board too, but it isn't called off.
pub fn Impact.new(before: Board, after: Board, happened: [KeyMove] = []) -> Impact {
  claim lists_dogs_left_out(result.interrupted, before, after.calendar, after.agency.now())

  was_stranded = Set.of(before.stranded_in(0).map(pickup => Pickup.of(pickup)))
  was_stranded_later = Set.of(stranded_later(before))
  now = after.agency.now()
  Impact {
    stranded: after.stranded_in(0).filter(pickup => not was_stranded.has(Pickup.of(pickup))),
    stranded_later: stranded_later(after).filter(pickup => {
      after.approved.has(pickup.next_time(after.agency)) and not was_stranded_later.has(pickup)
    }),
    rescued: after.calendar.pickups.filter(pickup => {
      after.calendar.weeks_ahead(pickup.outing) == 0
        and was_stranded.has(Pickup.of(pickup))
        and after.approved.has(pickup)
    }),
    added: moves_only_in(after, before),
    canceled: moves_only_in(before, after)
      .filter(move => { move.handover.until > now and not happened.has(move) }),
    interrupted: dogs_left_out(before, after.calendar, now),
  }
}

// The approved pickups whose dog is out at `now`, but isn't with that walker in `after`.
pub fn dogs_left_out(before: Board, after: Calendar, now: Instant) -> List<DatedPickup> {
  claim lists_dogs_left_out(result, before, after, now)

  before.approved.keys().filter(pickup => {
    stop = before.calendar.stop(pickup.outing)
    stop.period(pickup.outing.date).covers(now) and not is_out(after, pickup, stop.walker, now)
  })
}

pub fn Impact.needs_review(self) -> Bool {
  not (@stranded.is_empty()
    and @stranded_later.is_empty()
    and @added.is_empty()
    and @canceled.is_empty()
    and @interrupted.is_empty())
}

// A handover isn't new just because it has come within seven days, so all of `other` is searched.
fn moves_only_in(board: Board, other: Board) -> List<KeyMove> {
  board.key_moves().filter(move => {
    trail = other.trails.get(move.key) else return true
    not trail.handovers.any(handover => is_same_handover(handover, move.handover))
  })
}

// Another minute of the same meeting isn't worth a review.
fn is_same_handover(one: Handover, other: Handover) -> Bool {
  one == Handover { ..other, at: one.at }
}

fn is_out(calendar: Calendar, pickup: DatedPickup, walker: WalkerId, now: Instant) -> Bool {
  date = pickup.outing.date
  stops = calendar.days.get(date) else return false
  calendar.is_working(walker, date) and stops.any((_, stop) => {
    stop.walker == walker and stop.dogs.has(pickup.dog) and stop.period(date).covers(now)
  })
}

// The weekly pickups that no key can reach the time after next, as when a key has no way back.
fn stranded_later(board: Board) -> List<Pickup> {
  stranded = Set.of(board.stranded_in(1).map(pickup => Pickup.of(pickup)))
  board.agency.stops.keys()
    .flat_map(stop => board.agency.stops[stop].dogs.map(dog => Pickup { stop, dog }))
    .filter(pickup => stranded.has(pickup))
}
