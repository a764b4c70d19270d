// The way from a change to a new board. A change is proposed, then asked about if it's at odds with
// a handover that may have happened, then reviewed if it affects any key or costs a dog a walk,
// then saved, and only then shown. There are no ports here, so the caller says what time it is.
import ./agency { Agency, KeyId, KeyMove, WalkerId }
import ./board { Answers, Board, Pickup }
import ./calendar { DatedPickup }
import ./changes { Change, Refusal, Undo }
import ./check_in { CheckIn }
import ./impact { Impact }
import ./promises
import ./rescue
import ./swaps
import ./week { Instant, LocalTime }
import ./wording

// The answers are saved with the change, or else dropped with it.
pub data Proposal { change: Change, answers: Answers, board: Board, impact: Impact }

// A change that waits for the manager to say which of these handovers happened.
pub data Question { change: Change, list: CheckIn }

pub type Stage = idle | asking(Question) | reviewing(Frozen<Proposal>) | saving(Frozen<Proposal>)

pub type Desk {
  pub readonly board: Frozen<Board>,
  pub readonly stage: Stage = :idle,
  // The board that a restart would begin with. `board` may have followed the clock since.
  saved: Frozen<Board>,
  // Keys have been traced without a gap from the last save up to this time.
  pub readonly traced_until: Instant,
  // What undo goes back to, with the latest last.
  history: List<Undo> = [],
}
  // Whatever is waiting to be reviewed or saved leaves each key with its real holder, and keeps the
  // handovers that had passed when it was worked out.
  claim if @stage is :reviewing(made) | :saving(made) {
    changes.keeps_real_holders(@board, made.board.agency, made.change, made.answers)
      and keeps_passed(@board, made.board, made.board.agency.now(), made.answers)
  }
  // Its review names each approved pickup that it takes the key from.
  claim if @stage is :reviewing(made) | :saving(made) {
    made.impact.names_lost_keys(@board, made.board)
  }
  // A hand-in lists just the keys that its walker really has.
  claim if @stage is :reviewing(made) | :saving(made) and made.change is :hand_in_keys(walker) {
    is_hand_in_of(made.impact.handed_in, @board, walker, made.answers)
  }
  // Each handover on the sheets would still be asked about after a restart.
  claim every key, trail in @board.trails {
    every handover in trail.handovers {
      if handover.at < @board.agency.now() + week.minutes_per_week {
        @saved.trails.get(key) is some(kept) and kept.handovers.has(handover)
      }
    }
  }
  // Only saving a change moves a key, or alters what undo or a restart goes back to.
  claim every method except [finish_saving] {
    identical(@history, old @history)
      and identical(@saved, old @saved)
      and has_same_holders((old self).board.agency, @board.agency)
  }

// If the walker has no keys, there has to be a tick to save.
spec fn is_hand_in_of(keys: [KeyId], board: Board, walker: WalkerId, answers: Answers) -> Bool {
  (not keys.is_empty() or has_tick(answers)) and every key: KeyId {
    keys.has(key) == board.got_last(:walker(walker), key, answers)
  }
}

spec fn has_same_holders(one: Agency, other: Agency) -> Bool {
  every id: KeyId { one.keys.get(id)?.holder == other.keys.get(id)?.holder }
}

// Each handover whose time has passed is on the new board just as it was, with the same time,
// unless the manager has said whether it happened.
spec fn keeps_passed(before: Board, after: Board, now: Instant, answers: Answers) -> Bool {
  every key, trail in before.trails {
    every handover in trail.handovers {
      if handover.at < now and not answers.has(KeyMove { key, handover }) {
        after.trails.get(key) is some(kept) and kept.handovers.has(handover)
      }
    }
  }
}

// What's waiting has these answers and no others. If it's about to be saved, they cover every
// handover that it would lose, up to `now`.
spec fn Desk.goes_by(self, answers: Answers, now: LocalTime) -> Bool {
  match @stage {
    :reviewing(made) => identical(made.answers, answers)
    :saving(made) =>
      identical(made.answers, answers) and keeps_passed(@board, made.board, now.instant(), answers)
    else => true
  }
}

// If an edit is about to be saved, each dog that it takes off a walk that's under way at `now` is
// one that the manager was `warned` about.
spec fn Desk.leaves_out_only(self, warned: [DatedPickup], now: LocalTime) -> Bool {
  :saving(made) = @stage else return true
  made.change is :check_in
    or impact.lists_dogs_left_out(warned, @board, made.board.calendar, now.instant())
}

// Whatever is about to be saved takes the key from no approved pickup. This is claimed of each way
// to a save that skips the review.
spec fn Desk.takes_no_key(self) -> Bool {
  :saving(made) = @stage else return true
  every pickup: DatedPickup { not impact.loses_key(@board, made.board, pickup) }
}

// Keys are only handed in after a review, so only `accept` can pass them on to be saved.
spec fn Desk.hands_in_nothing(self) -> Bool {
  :saving(made) = @stage else return true
  made.change is not :hand_in_keys(_) or made.impact.handed_in.is_empty()
}

// If a hand-in is about to be saved at `now`, no key may have reached or left its walker unasked.
spec fn Desk.knows_whose_keys(self, now: LocalTime) -> Bool {
  :saving(made) = @stage else return true
  :hand_in_keys(walker) = made.change else return true
  every key, trail in @board.trails {
    every handover in trail.handovers {
      if handover.at < now.instant()
          and (handover.from == :walker(walker) or handover.to == :walker(walker)) {
        made.answers.has(KeyMove { key, handover })
      }
    }
  }
}

// If a check-in is about to be saved at `now`, it marks the handovers that it plans too late.
spec fn Desk.marks_untold(self, now: LocalTime) -> Bool {
  :saving(made) = @stage else return true
  made.change is not :check_in or made.board.marks_untold(@board, now.instant())
}

pub fn Desk.new(take board: Board) -> Desk {
  saved = Frozen.of(board)
  Desk { board: saved, saved, traced_until: saved.calendar.horizon }
}

pub fn Desk.propose(edit self, take change: Change, now: LocalTime, answers: Answers = Map()) {
  claim if succeeds { @goes_by(answers, now) }
  claim if succeeds { @leaves_out_only([], now) and @takes_no_key() }

  // If a change can be made, no tick that was given for it is thrown away.
  claim if fails and has_tick(answers) { changes.applied(@board, change, now, answers) fails }

  claim if succeeds { @hands_in_nothing() and @knows_whose_keys(now) }

  board = changes.applied(@board, change, now, answers)
  at_stake = @at_stake(change, board, now, answers)
  if not at_stake.is_empty() {
    var list = CheckIn(@board, now, answers)
    list.moves.retain(
      due => answers.has(due.move) or at_stake.any(move => move.key == due.move.key)
    )
    @stage = :asking(Question { change, list })
    return
  }

  // Without a tick, an empty hand-in has nothing to save.
  if change is :hand_in_keys(walker)
      and change.is_empty_hand_in(@board, answers)
      and not has_tick(answers) {
    fail Refusal { reason: wording.no_keys(@board.agency, walker) }
  }

  impact = Impact(@board, board, change, answers)
  proposal = Frozen.of(Proposal { change, answers, board, impact })
  @stage = if proposal.impact.needs_review() { :reviewing(proposal) } else { :saving(proposal) }
}

// The handovers that have to be asked about before a change can put `next` in the board's place.
fn Desk.at_stake(
  self,
  change: Change,
  next: Board,
  now: LocalTime,
  answers: Answers,
) -> List<KeyMove> {
  @unanswered(next, now, answers) + @in_doubt(change, now, answers)
}

// The handovers whose time has passed, and that `next` would lose with no answer about them.
fn Desk.unanswered(self, next: Board, now: LocalTime, answers: Answers) -> List<KeyMove> {
  claim result.is_empty() == keeps_passed(@board, next, now.instant(), answers)

  @board.passed(now.instant()).filter(move => {
    is_kept = next.trails.get(move.key) is some(trail) and trail.handovers.has(move.handover)
    not is_kept and not answers.has(move)
  })
}

// A hand-in also waits for the handovers that may have changed which keys its walker has.
fn Desk.in_doubt(self, change: Change, now: LocalTime, answers: Answers) -> List<KeyMove> {
  :hand_in_keys(walker) = change else return []
  @board.passed(now.instant()).filter(move => {
    [move.handover.from, move.handover.to].has(:walker(walker)) and not answers.has(move)
  })
}

fn has_tick(answers: Answers) -> Bool { answers.any((_, has_happened) => has_happened) }

pub fn Desk.propose_undo(edit self, now: LocalTime) {
  claim if succeeds and @stage is :reviewing(made) | :saving(made) {
    made.change is :restore(undo) and @history.last() is some(last) and identical(undo, last)
  }

  claim if succeeds { @goes_by(Map(), now) }
  claim if succeeds { @leaves_out_only([], now) and @takes_no_key() }

  undo = @history.last() else fail Refusal { reason: "There's nothing to undo." }
  @propose(:restore(undo), now)
}

// The check-in is worked out as of when it was opened, but more handovers may have passed by `now`.
pub fn Desk.check_in(edit self, list: CheckIn, now: LocalTime) {
  claim if succeeds { @goes_by(list.answers(), now) }
  claim if succeeds { @marks_untold(now) and @takes_no_key() }

  @propose(:check_in, list.as_of, list.answers())

  // One that needs no review never comes to `accept`, so it's brought up to `now` here.
  if copy @stage is :saving(proposal) { @stage = @check_in_stage_at(proposal, now) }
}

pub fn Desk.fill_in(edit self, take list: CheckIn) {
  :asking(question) = edit @stage else panic("nothing was asked")
  question.list = list
}

// Works the change out again, with the answers that were filled in.
pub fn Desk.answer(edit self, now: LocalTime) {
  claim if old @stage is :asking(question) { @goes_by(question.list.answers(), now) }
  claim if succeeds and old @stage is :asking(question) and question.change is not :check_in {
    @leaves_out_only([], now)
  }

  claim if succeeds and old @stage is :asking(question) and question.change is :check_in {
    @marks_untold(now)
  }

  claim if succeeds { @hands_in_nothing() and @knows_whose_keys(now) }
  claim if succeeds { @takes_no_key() }

  :asking(Question { change, list }) = replace(edit @stage, :idle) else panic("nothing was asked")
  answers = list.answers()
  match change {
    :check_in => @check_in(list, now)
    // The visits were chosen for where the key was thought to be.
    :add_stops(_, pickup) => @propose(rescue.suggest(@board, pickup, now, answers), now, answers)
    :by_date(:add_visits(_, pickup)) => {
      visits = rescue.suggest(@board, Pickup.of(pickup), now, answers, pickup.outing.date)
      @propose(visits, now, answers)
    }
    else => @propose(change, now, answers)
  }
}

// Goes ahead with what was reviewed. If that review has gone stale, the change is worked out again.
pub fn Desk.accept(edit self, now: LocalTime) {
  claim if old @stage is :reviewing(reviewed) { @goes_by(reviewed.answers, now) }
  claim if succeeds { @marks_untold(now) }
  claim if succeeds { @knows_whose_keys(now) }
  claim if succeeds and old @stage is :reviewing(reviewed) and @stage is :saving(made) {
    reviewed.impact.names_lost_keys(@board, made.board)
  }

  claim if succeeds and old @stage is :reviewing(reviewed) {
    @leaves_out_only(reviewed.impact.interrupted, now)
  }

  :reviewing(proposal) = replace(edit @stage, :idle) else panic("there's nothing to accept")
  if proposal.change is :check_in {
    @stage = @check_in_stage_at(proposal, now)
  } else if @is_stale(proposal, now) {
    @propose(proposal.change, now, proposal.answers)
  } else {
    @stage = @saving_stage_at(proposal, now)
  }
}

// A check-in goes by when it was opened, so it never goes stale. But it has to ask about any
// handover that it would lose, and whose time has passed since.
fn Desk.check_in_stage_at(self, proposal: Proposal, now: LocalTime) -> Stage {
  if @unanswered(proposal.board, now, proposal.answers).is_empty() {
    return @saving_stage_at(proposal, now)
  }

  :asking(Question { change: :check_in, list: CheckIn(@board, now, proposal.answers) })
}

fn Desk.saving_stage_at(self, proposal: Proposal, now: LocalTime) -> Stage {
  board = proposal.board.saved_at(now.instant(), @board)
  :saving(Frozen.of(Proposal { ..proposal, board }))
}

// Whether a review was left open so long that it's no longer the whole truth at `now`.
fn Desk.is_stale(self, proposal: Proposal, now: LocalTime) -> Bool {
  @has_new_question(proposal, now)
    or @has_outlasted_a_meeting(proposal, now)
    or @is_too_late_for(proposal, now)
    or @has_unlisted_swap(proposal, now)
    or @has_unlisted_dog_out(proposal, now)
}

// The time has passed for a handover that the change has to ask about.
fn Desk.has_new_question(self, proposal: Proposal, now: LocalTime) -> Bool {
  not @at_stake(proposal.change, proposal.board, now, proposal.answers).is_empty()
}

// The chance for a handover is over, on the old board or on the new one.
fn Desk.has_outlasted_a_meeting(self, proposal: Proposal, now: LocalTime) -> Bool {
  @board.has_overdue(now.instant(), proposal.answers) or proposal.board.has_overdue(now.instant())
}

// A dated change would now be refused or come out another way, as when its stop is over.
fn Desk.is_too_late_for(self, proposal: Proposal, now: LocalTime) -> Bool {
  if not proposal.change.is_dated() { return false }
  draft = changes.drafted(@board, proposal.change, now, proposal.answers) catch _ { return true }
  draft.dated != proposal.board.agency.dated
}

// A walk has ended, so that the change costs a dog a walk or repeats one.
fn Desk.has_unlisted_swap(self, proposal: Proposal, now: LocalTime) -> Bool {
  swaps.find(@board.agency, proposal.board.agency, proposal.change, now)
    .any(swap => not proposal.impact.swaps.has(swap))
}

// A walk has set out with a dog that the change takes off it.
fn Desk.has_unlisted_dog_out(self, proposal: Proposal, now: LocalTime) -> Bool {
  impact.dogs_left_out(@board, proposal.board.calendar, now.instant())
    .any(pickup => not proposal.impact.interrupted.has(pickup))
}

pub fn Desk.discard(edit self) { @stage = :idle }

pub fn Desk.finish_saving(edit self) {
  claim if old @stage is :saving(made) { identical(@board.agency, made.board.agency) }
  claim identical(@saved, @board)

  // Undo can go back to just before this change. It can go further only if no key changed hands.
  claim if old @stage is :saving(made) {
    every undo in @history {
      undo.is_for(old @board, made.change, made.answers)
        or (not made.answers.any((_, has_happened) => has_happened)
          and any kept in old @history { identical(kept, undo) })
    }
  }

  :saving(proposal) = replace(edit @stage, :idle) else panic("nothing was being saved")
  (change, answers) = (proposal.change, proposal.answers)

  // Undo mustn't put a key back in the hands of someone who has really passed it on.
  if has_tick(answers) { @history.clear() }

  only_saves_answers = change is :check_in or change.is_empty_hand_in(@board, answers)
  if change is :restore(_) {
    _ = @history.pop()
  } else if not only_saves_answers {
    @history.push(Undo.new(@board, proposal.board, change, answers))
  }

  @board = Frozen.of(proposal.board)
  @saved = @board
  @traced_until = @board.calendar.horizon
}

// Traces the keys from `now`. Returns false instead if that needs the manager's attention, because
// a handover is due, or the sheets would change or outrun the saved board.
pub fn Desk.keep_time(edit self, now: LocalTime) -> Bool {
  require @stage is :idle
  claim keeps_passed(old @board, @board, now.instant(), Map())
  claim every pickup: DatedPickup { not impact.loses_key(old @board, @board, pickup) }

  if @board.agency.as_of == now { return true }
  if @board.has_overdue(now.instant()) { return false }

  // If the clock is set back, a stop that was over may break a rule. The check-in then says which.
  later = changes.applied(@board, :check_in, now) catch _ { return false }

  if Impact(@board, later, :check_in).needs_review() or @outruns_saved(later) { return false }
  if not @unanswered(later, now, Map()).is_empty() { return false }

  // These sheets may be printed, and a restart would keep to the saved board's.
  if not promises.are_kept(@saved, later) { return false }
  @board = Frozen.of(later)
  if now.instant() <= @traced_until { @traced_until = @board.calendar.horizon }
  true
}

// The saved board is only traced for two weeks from its own time, so it lacks the handovers for any
// walk after that.
fn Desk.outruns_saved(self, later: Board) -> Bool {
  later.trails.any((key, _) => later.handovers_of(key).any(handover => {
    not (@saved.trails.get(key) is some(kept) and kept.handovers.has(handover))
  }))
}
