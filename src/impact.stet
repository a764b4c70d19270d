// What a change means for keys and pickups, so that the manager can see it before agreeing to it.
import ./agency { Agency, DogId, Handover, KeyMove, WalkerId }
import ./board { Board, Pickup }
import ./week { Instant }

pub data Impact {
  // These are on the new board.
  stranded: List<Pickup>,
  stranded_later: List<Pickup>,
  rescued: List<Pickup>,
  added: List<KeyMove>,
  // These are on the old one.
  canceled: List<KeyMove>,
  // Dogs that are out now, on a walk that the new board doesn't hold a key for.
  interrupted: List<Pickup>,
}

// A dog that's out at `now` with a key is still on a walk with that walker, or else it's listed.
pub spec fn lists_dogs_left_out(
  listed: [Pickup],
  before: Board,
  after: Agency,
  now: Instant,
) -> Bool {
  every pickup, _ in before.approved {
    if before.agency.stops.get(pickup.stop) is some(walk) and walk.slot().covers(now) {
      listed.has(pickup) or any _, kept in after.stops {
        kept.walker == walk.walker and kept.dogs.has(pickup.dog) and kept.slot().covers(now)
      }
    }
  }
}

// A handover that has `happened` leaves the board too, but it isn't called off.
pub fn Impact.new(before: Board, after: Board, happened: [KeyMove] = []) -> Impact {
  claim lists_dogs_left_out(result.interrupted, before, after.agency, after.agency.now())

  was_stranded = Set.of(before.stranded())
  was_stranded_later = Set.of(before.stranded_later())
  now = after.agency.now()
  Impact {
    stranded: after.stranded().filter(pickup => not was_stranded.has(pickup)),
    stranded_later: after.stranded_later().filter(pickup => {
      after.approved.has(pickup) and not was_stranded_later.has(pickup)
    }),
    rescued: was_stranded.keys().filter(pickup => after.approved.has(pickup)),
    added: moves_only_in(after, before),
    canceled: moves_only_in(before, after)
      .filter(move => { move.handover.until > now and not happened.has(move) }),
    interrupted: dogs_left_out(before, after.agency, now),
  }
}

// The approved pickups whose dog is out at `now`, but isn't with that walker in `after`.
pub fn dogs_left_out(before: Board, after: Agency, now: Instant) -> List<Pickup> {
  claim lists_dogs_left_out(result, before, after, now)

  before.approved.keys().filter(pickup => {
    stop = before.agency.stops[pickup.stop]
    stop.slot().covers(now) and not is_out(after, pickup.dog, stop.walker, now)
  })
}

pub fn Impact.needs_review(self) -> Bool {
  not (@stranded.is_empty()
    and @stranded_later.is_empty()
    and @added.is_empty()
    and @canceled.is_empty()
    and @interrupted.is_empty())
}

// A handover isn't new just because it has come within seven days, so all of `other` is searched.
fn moves_only_in(board: Board, other: Board) -> List<KeyMove> {
  board.key_moves().filter(move => {
    trail = other.trails.get(move.key) else return true
    not trail.handovers.any(handover => is_same_handover(handover, move.handover))
  })
}

// Another minute of the same meeting isn't worth a review.
fn is_same_handover(one: Handover, other: Handover) -> Bool {
  one == Handover { ..other, at: one.at }
}

fn is_out(agency: Agency, dog: DogId, walker: WalkerId, now: Instant) -> Bool {
  agency.stops.any(
    (_, stop) => stop.walker == walker and stop.dogs.has(dog) and stop.slot().covers(now)
  )
}
