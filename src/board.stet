// An agency that follows the rules, with its keys traced and its pickups decided. The screen, the
// sheets and the saved file all come from a Board, so the claims here hold for all of them.
import time { Date }
import ./agency {
  Absence, Agency, DogId, Handover, Holder, HomeId, KeyId, KeyMove, Need, Promise, Promises, StopId,
  WalkerId,
}
import ./calendar { Calendar, DatedPickup, end_of_sheets, is_walked }
import ./dates
import ./rules
import ./tracing
import ./trail { Trail, key_is_in_one_place }
import ./week { Instant, LocalTime }

// A dog that's to be collected for a walk in the usual week.
pub data Pickup { stop: StopId, dog: DogId }

// What the manager has said about some handovers: whether each one happened.
pub type Answers = Map<KeyMove, Bool>

pub type Board {
  pub readonly agency: Agency,
  pub readonly calendar: Calendar,
  pub readonly trails: Map<KeyId, Trail>,
  // The key for each pickup that's approved.
  pub readonly approved: Map<DatedPickup, KeyId>,
  // The agency before it was marked, or kept to any other sheets.
  source: ProofOnly<Agency>,
}
  // The calendar is this agency's own.
  claim identical(@calendar, Calendar(@source))
  claim identical(@agency, Agency { ..@source, untold: @agency.untold, promised: @agency.promised })
  claim identical(@calendar.absences, @agency.absences)
  claim rules.follows_rules(@agency) and rules.follows_rules_by_date(@agency, @calendar)
  claim every id, _ in @agency.keys { @trails.has(id) }
  claim every id, trail in @trails { tracing.is_trail_of(@agency, @calendar, id, trail) }
  claim every pickup, key in @approved { opens_door(@agency, @calendar, @trails, pickup, key) }

// The key is for the dog's home, and the walker has it at every minute of the walk. A trail starts
// from now, so the minutes that have passed go by when the key was received.
spec fn opens_door(
  agency: Agency,
  calendar: Calendar,
  trails: Map<KeyId, Trail>,
  pickup: DatedPickup,
  id: KeyId,
) -> Bool {
  stop = calendar.find(pickup.outing) else return false
  dog = agency.dogs.get(pickup.dog) else return false
  key = agency.keys.get(id) else return false
  trail = trails.get(id) else return false
  period = stop.period(pickup.outing.date)
  key.home == dog.home
    and is_walked(calendar.days, calendar.absences, pickup)
    and every at in period.start..=period.end { trail.holder_at(at) == :walker(stop.walker) }
    and every at in period.start..period.end { key.received_at != at }
}

// Two walkers who are out at the same time are never both counting on one copy of a key.
pub proof fn no_key_is_promised_twice(
  board: Board,
  one: DatedPickup,
  other: DatedPickup,
  at: Instant,
) {
  require board.approved.has(one) and board.approved.get(one) == board.approved.get(other)
  claim if is_out_at(board.calendar, one, at) and is_out_at(board.calendar, other, at) {
    board.calendar.find(one.outing)?.walker == board.calendar.find(other.outing)?.walker
  }
}

spec fn is_out_at(calendar: Calendar, pickup: DatedPickup, at: Instant) -> Bool {
  calendar.find(pickup.outing) is some(stop) and stop.period(pickup.outing.date).covers(at)
}

// No pickup is approved for a dog or a walker on any date of their absence.
pub proof fn nobody_is_sent_while_away(board: Board, pickup: DatedPickup, absence: Absence) {
  require board.approved.has(pickup) and board.agency.absences.has(absence)
  require absence.first.day_number() <= pickup.outing.date.day_number() <= absence.last.day_number()
  claim absence.who != :dog(pickup.dog)
  claim board.calendar.find(pickup.outing) is some(stop) and absence.who != :walker(stop.walker)
}

// A walker neither gives nor gets a key from the start of their first day away to the end of the
// last.
pub proof fn no_key_is_passed_while_away(
  board: Board,
  key: KeyId,
  handover: Handover,
  walker: WalkerId,
  absence: Absence,
) {
  require board.trails.get(key) is some(trail) and trail.handovers.has(handover)
  require board.agency.absences.has(absence) and absence.who == :walker(walker)
  require week.midnight(absence.first)
    <= handover.at
    < week.midnight(absence.last) + week.minutes_per_day
  claim handover.from != :walker(walker) and handover.to != :walker(walker)
}

pub fn Board.new(take agency: Agency) -> Board {
  claim succeeds
    == (rules.follows_rules(agency) and rules.follows_rules_by_date(agency, Calendar(agency)))
  claim if succeeds { identical(result.agency, agency) }

  rules.enforce(agency)
  calendar = Calendar(agency)
  rules.enforce_by_date(agency, calendar)
  trails = tracing.trace_keys(agency, calendar)
  approved = approve_pickups(agency, calendar, trails)
  Board { source: proof_only(agency), agency, calendar, trails, approved }
}

// The board that would come of these promises. Only their homes are traced again.
pub fn Board.keeping_to(self, take promised: Map<HomeId, Promises>) -> Board {
  require @agency.promised.is_empty()
  claim identical(result.agency, Agency { ..@agency, promised: old promised })

  agency = Agency { ..@agency, promised }
  var trails = copy @trails
  tracing.retrace_promised(agency, @calendar, edit trails)
  approved = approve_pickups(agency, @calendar, trails)
  Board { source: @source, agency, calendar: @calendar, trails, approved }
}

// Approval goes by where the trails put each key, and not by what the tracing meant to achieve.
fn approve_pickups(
  agency: Agency,
  calendar: Calendar,
  trails: Map<KeyId, Trail>,
) -> Map<DatedPickup, KeyId> {
  claim every pickup, key in result { opens_door(agency, calendar, trails, pickup, key) }

  var approved = Map<DatedPickup, KeyId>()
  for pickup in calendar.pickups {
    stop = calendar.stop(pickup.outing)
    need = Need { holder: :walker(stop.walker), period: stop.period(pickup.outing.date) }
    key = key_in_hand(agency, trails, agency.dogs[pickup.dog].home, need) else continue
    approved[pickup] = key
  }

  approved
}

// If the walker has several copies, it's the one that was promised, or else the first.
fn key_in_hand(agency: Agency, trails: Map<KeyId, Trail>, home: HomeId, need: Need) -> KeyId? {
  claim if result is some(id) {
    agency.keys.get(id) is some(key)
      and key.home == home
      and not key.came_during(need.period)
      and trails.get(id) is some(trail)
      and trail.stays_with(need.holder, need.period)
  }

  var found: KeyId? = none
  for id, key in agency.keys {
    if key.home != home or key.came_during(need.period) { continue }
    if not trails[id].stays_with(need.holder, need.period) { continue }
    is_promised = agency.promised.get(home) is some(promises)
      and promises.list.has(Promise { key: id, task: :serve(need) })
    if found is none or is_promised { found = id }
  }

  found
}

pub fn Board.key_for(self, home: HomeId, need: Need) -> KeyId? {
  key_in_hand(@agency, @trails, home, need)
}

// The handovers that a pickup's key goes through before the walk, or none if it isn't approved.
pub fn Board.route_to(self, pickup: DatedPickup) -> List<Handover>? {
  start = @calendar.period(pickup.outing).start
  @trails[try @approved.get(pickup)].handovers.filter(handover => handover.at < start)
}

// The pickups that no key can reach, soonest first.
pub fn Board.stranded(self) -> List<DatedPickup> {
  @calendar.pickups.filter(pickup => not @approved.has(pickup))
}

// Those of one week, where the next seven days are week 0.
pub fn Board.stranded_in(self, weeks_ahead: Int) -> List<DatedPickup> {
  @stranded().filter(pickup => @calendar.weeks_ahead(pickup.outing) == weeks_ahead)
}

// Whether it's still to be made, and just as the usual week has it.
pub fn Board.is_usual(self, pickup: DatedPickup) -> Bool {
  stop = @calendar.find(pickup.outing) else return false
  stop.dogs.has(pickup.dog)
    and dates.is_usual(@agency, pickup.outing.stop, stop, pickup.dog)
    and @calendar.is_working(stop.walker, pickup.outing.date)
}

// The pickup that this one repeats, if both are as usual.
pub fn Board.week_before(self, pickup: DatedPickup) -> DatedPickup? {
  earlier = pickup.days_later(-7)
  if @is_usual(pickup) and @is_usual(earlier) { earlier } else { none }
}

// The pickups that no key would reach in the last of these weeks, if the keys were traced so far.
pub fn stranded_in_last(agency: Agency, weeks: Int) -> List<DatedPickup> {
  calendar = Calendar(agency, weeks)
  approved = approve_pickups(agency, calendar, tracing.trace_keys(agency, calendar))
  calendar.pickups.filter(pickup => {
    calendar.weeks_ahead(pickup.outing) == weeks - 1 and not approved.has(pickup)
  })
}

// The agency at a later time, if every handover until then is made as planned.
pub fn Board.followed_until(self, later: LocalTime) -> Agency {
  var agency = Agency { ..@agency, as_of: later, unconfirmed: [], promised: Map() }
  for move in @passed(later.instant()) {
    edit key = agency.keys[move.key]
    (key.holder, key.received_at) = (move.handover.to, move.handover.at)
  }

  agency
}

// The next time that the usual week has this pickup.
pub fn Pickup.next_time(self, agency: Agency) -> DatedPickup {
  DatedPickup { outing: dates.next_outing(agency, @stop), dog: @dog }
}

pub fn Pickup.on(self, date: Date) -> DatedPickup {
  DatedPickup { outing: agency.Outing { date, stop: @stop }, dog: @dog }
}

// With no date, as in "Every week", a pickup is judged for the next time.
pub fn Pickup.judged_for(self, agency: Agency, date: Date?) -> DatedPickup {
  @on(date else return @next_time(agency))
}

pub fn Pickup.of(dated: DatedPickup) -> Pickup {
  Pickup { stop: dated.outing.stop, dog: dated.dog }
}

// A key's handovers in the next seven days. Those after that aren't on any sheet yet.
pub fn Board.handovers_of(self, key: KeyId) -> List<Handover> {
  end = end_of_sheets(@agency.now())
  @trails[key].handovers.filter(handover => handover.at < end)
}

// The same for every key, soonest first. Those of one key stay in order even within a minute.
pub fn Board.key_moves(self) -> List<KeyMove> {
  var moves = List<KeyMove>()
  for key, _ in @trails {
    for handover in @handovers_of(key) { moves.push(KeyMove { key, handover }) }
  }

  moves.sorted_by(move => move.handover.at)
}

// The handovers whose minute has passed, in the same order. Any of them may have happened.
pub fn Board.passed(self, now: Instant) -> List<KeyMove> {
  claim every key, trail in @trails {
    every handover in trail.handovers {
      if handover.at < now { result.has(KeyMove { key, handover }) }
    }
  }

  claim every move in result {
    move.handover.at < now
      and @trails.get(move.key) is some(trail)
      and trail.handovers.has(move.handover)
  }

  claim every i in 1..result.size { result[i - 1].handover.at <= result[i].handover.at }

  var moves = List<KeyMove>()
  for key, trail in @trails {
    for handover in trail.handovers {
      if handover.at < now { moves.push(KeyMove { key, handover }) }
    }
  }

  moves.sorted_by(move => move.handover.at)
}

// Whether the walkers could have had this handover on their sheets in time to make it.
pub fn Board.has_told_of(self, move: KeyMove) -> Bool {
  @trails.get(move.key) is some(trail)
    and trail.handovers.has(move.handover)
    and move.handover.at < end_of_sheets(@agency.now())
    and not @agency.untold.has(move)
}

// Each handover whose meeting is over is marked as untold, unless `before` had it unmarked.
pub spec fn Board.marks_untold(self, before: Board, now: Instant) -> Bool {
  every key, trail in @trails {
    every handover in trail.handovers {
      if handover.at < handover.until <= now and not @agency.untold.has(KeyMove { key, handover }) {
        before.trails.get(key) is some(known)
          and known.handovers.has(handover)
          and not before.agency.untold.has(KeyMove { key, handover })
      }
    }
  }
}

// The board to save in place of `before`, if that's only done at `now`.
pub fn Board.saved_at(self, now: Instant, before: Board) -> Board {
  claim result.marks_untold(before, now)
  claim identical(result.trails, @trails)
  claim identical(result.agency, Agency { ..@agency, untold: result.agency.untold })

  late = @passed(now).filter(move => move.handover.until <= now and not before.has_told_of(move))
  Board { ..self, agency: Agency { ..@agency, untold: @agency.untold + late } }
}

// Whether the chance for a handover has passed, so that a key may not be where the board says.
pub fn Board.has_overdue(self, now: Instant, answers: Answers = Map()) -> Bool {
  @trails.any((key, trail) => {
    trail.handovers.any(
      handover => handover.until <= now and not answers.has(KeyMove { key, handover })
    )
  })
}

pub spec fn is_confirmed(answers: Answers, key: KeyId, handover: Handover) -> Bool {
  answers.get(KeyMove { key, handover }) == true
}

pub spec fn Board.has_changed_hands(self, key: KeyId, answers: Answers) -> Bool {
  @trails.get(key) is some(trail)
    and any handover in trail.handovers { is_confirmed(answers, key, handover) }
}

// `holder` got the key in the last of its handovers that happened, or had it already if none did.
pub spec fn Board.got_last(self, holder: Holder, key: KeyId, answers: Answers) -> Bool {
  trail = @trails.get(key) else return false
  if not @has_changed_hands(key, answers) { return holder == trail.origin }

  any i, handover in trail.handovers {
    handover.to == holder
      and is_confirmed(answers, key, handover)
      and every later in i + 1..trail.handovers.size {
        not is_confirmed(answers, key, trail.handovers[later])
      }
  }
}

// If the walkers made a key's first `done` handovers, and the answers say so, then the one who got
// it last really has it in their pocket.
pub proof fn true_answers_find_the_key(
  board: Board,
  key: KeyId,
  done: Size,
  answers: Answers,
  holder: Holder,
) {
  require board.got_last(holder, key, answers) and done <= board.trails[key].handovers.size
  require every i, handover in board.trails[key].handovers {
    is_confirmed(answers, key, handover) == (i < done)
  }

  claim board.trails[key].in_pocket(holder, done) == 1

  key_is_in_one_place(board.trails[key], done, holder)
}

// The key's latest handover that happened, going by the answers.
pub fn Board.last_confirmed(self, key: KeyId, answers: Answers) -> read Handover? {
  claim (result is not none) == @has_changed_hands(key, answers)

  @trails[key].handovers.last_where(handover => answers.get(KeyMove { key, handover }) == true)
}

// Who has the key, going by the answers.
pub fn Board.real_holder(self, key: KeyId, answers: Answers) -> Holder {
  claim @got_last(result, key, answers)
  claim every holder: Holder {
    if @got_last(holder, key, answers) { holder == result }
  }

  @last_confirmed(key, answers)?.to else @agency.keys[key].holder
}

// The keys that a walker has, going by the answers, in the order of the Keys tab.
pub fn Board.keys_with(self, walker: WalkerId, answers: Answers) -> List<KeyId> {
  claim every key: KeyId { result.has(key) == @got_last(:walker(walker), key, answers) }

  @agency.keys_by_name().filter(key => @real_holder(key, answers) == :walker(walker))
}
