// The way from a change to a new board. A change is proposed, then reviewed if it affects any key,
// then saved, and only then shown. There are no ports here, so the caller says what time it is.
import ./agency { Agency }
import ./board { Board }
import ./changes { Change, Refusal }
import ./impact { Impact }
import ./week { Instant, LocalTime }

pub data Proposal { change: Change, board: Board, impact: Impact }

pub type Stage = idle | reviewing(Frozen<Proposal>) | saving(Frozen<Proposal>)

pub type Desk {
  pub readonly board: Frozen<Board>,
  pub readonly stage: Stage = :idle,
  // What undo goes back to, with the latest last.
  history: List<Frozen<Agency>> = [],
}

// Each handover whose time has passed is on the new board just as it was, with the same time.
spec fn keeps_passed(before: Board, after: Board, now: Instant) -> Bool {
  every key, trail in before.trails {
    every handover in trail.handovers {
      if handover.at < now {
        after.trails.get(key) is some(kept) and kept.handovers.has(handover)
      }
    }
  }
}

pub fn Desk.new(take board: Board) -> Desk { Desk { board: Frozen.of(board) } }

pub fn Desk.propose(edit self, take change: Change, now: LocalTime) {
  claim if succeeds and change is not :check_in(_) and @stage is :saving(made) {
    keeps_passed(@board, made.board, now.instant())
  }

  board = changes.applied(@board, change, now)
  proposal =
    Frozen.of(Proposal { change, impact: Impact(@board, board, change.confirmed()), board })
  @stage = if proposal.impact.needs_review() { :reviewing(proposal) } else { :saving(proposal) }
}

pub fn Desk.propose_undo(edit self, now: LocalTime) {
  earlier = @history.last() else fail Refusal { reason: "There's nothing to undo." }
  @propose(:restore(earlier), now)
}

// If the review was left open so long that it counts on a handover that's now past, the change is
// worked out again instead.
pub fn Desk.accept(edit self, now: LocalTime) {
  claim if @stage is :saving(made) and made.change is not :check_in(_) {
    keeps_passed(@board, made.board, now.instant())
  }

  :reviewing(proposal) = replace(edit @stage, :idle) else panic("there's nothing to accept")
  is_stale = @board.has_overdue(now.instant()) or proposal.board.has_overdue(now.instant())
  if is_stale and proposal.change is not :check_in(_) { return @propose(proposal.change, now) }
  @stage = :saving(proposal)
}

pub fn Desk.discard(edit self) { @stage = :idle }

pub fn Desk.finish_saving(edit self) {
  :saving(proposal) = replace(edit @stage, :idle) else panic("nothing was being saved")
  match proposal.change {
    :restore(_) => _ = @history.pop()
    // Undo mustn't put a key back in the hands of someone who has really passed it on.
    :check_in(moves) => if not moves.is_empty() { @history.clear() }
    else => @history.push(Frozen.of(@board.agency))
  }

  @board = Frozen.of(proposal.board)
}

// Traces the keys from `now`. Returns false instead if that needs the manager's attention, because
// a handover is due or the sheets would change.
pub fn Desk.keep_time(edit self, now: LocalTime) -> Bool {
  claim keeps_passed(old @board, @board, now.instant())

  if @board.agency.as_of == now { return true }
  if @board.has_overdue(now.instant()) { return false }

  later = changes.applied(@board, :check_in([]), now) catch refusal {
    panic("only the time has changed: {refusal.reason}")
  }

  if Impact(@board, later).needs_review() { return false }
  if not @board.passed_but_not_in(later, now.instant()).is_empty() { return false }
  @board = Frozen.of(later)
  true
}
