// What a change means for keys and pickups, so that the manager can see it before agreeing to it.
import ./agency { Agency, DogId, WalkerId }
import ./board { Board, KeyMove, Pickup }
import ./trail { Handover }
import ./week { Instant }

pub data Impact {
  // These are on the new board.
  stranded: List<Pickup>,
  rescued: List<Pickup>,
  added: List<KeyMove>,
  // These are on the old one.
  canceled: List<KeyMove>,
  // Dogs that are out now, on a walk that the new board doesn't hold a key for.
  interrupted: List<Pickup>,
}

pub fn Impact.new(before: Board, after: Board) -> Impact {
  was_stranded = Set.of(before.stranded())
  now = after.agency.now()
  Impact {
    stranded: after.stranded().filter(pickup => not was_stranded.has(pickup)),
    rescued: was_stranded.keys().filter(pickup => after.approved.has(pickup)),
    added: moves_only_in(after, before),
    canceled: moves_only_in(before, after).filter(move => move.handover.until > now),
    interrupted: before.approved.keys().filter(pickup => {
      stop = before.agency.stops[pickup.stop]
      stop.slot().covers(now) and not is_out(after.agency, pickup.dog, stop.walker, now)
    }),
  }
}

pub fn Impact.needs_review(self) -> Bool {
  not (@stranded.is_empty()
    and @added.is_empty()
    and @canceled.is_empty()
    and @interrupted.is_empty())
}

fn moves_only_in(board: Board, other: Board) -> List<KeyMove> {
  shared = Set.of(other.key_moves().map(at_parting))
  board.key_moves().filter(move => not shared.has(at_parting(move)))
}

// While a meeting is under way, its handovers slide along with the clock. That isn't a change.
fn at_parting(move: KeyMove) -> KeyMove {
  KeyMove { ..move, handover: Handover { ..move.handover, at: move.handover.until } }
}

fn is_out(agency: Agency, dog: DogId, walker: WalkerId, now: Instant) -> Bool {
  agency.stops.any(
    (_, stop) => stop.walker == walker and stop.dogs.has(dog) and stop.slot().covers(now)
  )
}
