// Everything that the manager can do to an agency. A change is made to a copy, which only becomes
// the board if it follows the rules.
import time { Date }
import ./agency {
  Absence, Agency, Count, Dog, DogId, DoorKey, Feud, Holder, Home, HomeId, KeyId, KeyMove, Park,
  ParkId, Promises, Stop, StopId, Walker, WalkerId,
}
import ./board { Answers, Board, Pickup }
import ./date_changes { DateChange }
import ./promises
import ./set_dates
import ./week { LocalTime }

// Each `set_` case adds a record if its id is new. All other ids have to be on the board.
pub type Change =
  | set_walker(WalkerId, Walker)
  | set_park(ParkId, Park)
  | set_home(HomeId, Home)
  | set_dog(DogId, Dog)
  | set_key(KeyId, HomeId, Holder)
  // Puts every key that the walker really has in the office.
  | hand_in_keys(WalkerId)
  | set_stop(StopId, Stop)
  | add_stops(List<Stop>, to_approve: Pickup)
  | toggle_feud(Feud)
  | add_pickup(Pickup)
  | move_dog(Pickup, to: StopId, position: Size)
  | remove_walker(WalkerId)
  | remove_park(ParkId)
  | remove_home(HomeId)
  | remove_dog(DogId)
  | remove_key(KeyId)
  | remove_stop(StopId)
  | remove_pickup(Pickup)
  | by_date(DateChange)
  | add_absence(Absence)
  | remove_absence(Absence)
  // This changes nothing but what its answers say.
  | check_in
  | restore(Undo)

// The agency as it was before a change, the keys that the change edited or handed in, and the
// sheets that it altered.
pub data Undo {
  earlier: Frozen<Agency>,
  edited_keys: List<KeyId>,
  sheets: Map<HomeId, Promises>,
  is_dated: Bool,
}

pub data Refusal { reason: Text }

pub const check_in_first = "Some handovers are due. Check the keys in first."

// Whether it's only for some dates.
pub fn Change.is_dated(self) -> Bool {
  self is :by_date(_) | :add_absence(_) | :remove_absence(_)
    or (self is :restore(undo) and undo.is_dated)
}

// Whether it's a hand-in by a walker who has no keys, going by the answers. Like a check-in, that
// changes nothing but what its answers say.
pub fn Change.is_empty_hand_in(self, board: Board, answers: Answers) -> Bool {
  self is :hand_in_keys(walker) and board.keys_with(walker, answers).is_empty()
}

// Each key that's on both boards is with the last one who really got it. Only an edit of that key
// or a hand-in by that holder can put it anywhere else, or else the undo of one, if it hasn't
// changed hands since. A hand-in puts all of the walker's keys in the office.
pub spec fn keeps_real_holders(
  before: Board,
  after: Agency,
  change: Change,
  answers: Answers,
) -> Bool {
  every id, key in after.keys {
    not before.agency.keys.has(id) or is_rightly_held(before, id, key.holder, change, answers)
  }
}

spec fn is_rightly_held(
  before: Board,
  id: KeyId,
  holder: Holder,
  change: Change,
  answers: Answers,
) -> Bool {
  if change is :set_key(edited, _, chosen)
      and edited == id
      and before.agency.keys.get(id)?.holder != chosen {
    return holder == chosen
  }

  if change is :hand_in_keys(walker) and before.got_last(:walker(walker), id, answers) {
    return holder == :office
  }

  if change is :restore(undo)
      and undo.edited_keys.has(id)
      and undo.earlier.keys.get(id) is some(earlier)
      and not before.has_changed_hands(id, answers) {
    return holder == earlier.holder
  }

  before.got_last(holder, id, answers)
}

// A dated change or an absence leaves the usual week as it was. On each other date from today, it
// leaves all that was set, and who's away.
spec fn keeps_to_its_dates(before: Agency, after: Agency, change: Change) -> Bool {
  if change is not (:by_date(_) | :add_absence(_) | :remove_absence(_)) { return true }
  identical(after.stops, before.stops) and every date: Date {
    if date >= after.as_of.date and not change.concerns(date) { is_date_alike(before, after, date) }
  }
}

// A hand-in alters no walk, office visit or absence, and neither adds a key nor loses one.
spec fn only_moves_keys(before: Agency, after: Agency) -> Bool {
  identical(after.stops, before.stops)
    and identical(after.dated, before.dated)
    and identical(after.absences, before.absences)
    and every id: KeyId { after.keys.has(id) == before.keys.has(id) }
}

spec fn is_date_alike(before: Agency, after: Agency, date: Date) -> Bool {
  identical(after.dated.get(date), before.dated.get(date)) and every absence: Absence {
    if absence.first <= date <= absence.last {
      after.absences.has(absence) == before.absences.has(absence)
    }
  }
}

spec fn Change.concerns(self, date: Date) -> Bool {
  match self {
    :by_date(dated) => dated.concerns(date)
    :add_absence(absence) | :remove_absence(absence) => absence.first <= date <= absence.last
    else => true
  }
}

// Returns the board with the change made, and with its keys traced from `now`. A key starts from
// its new holder if the answers say that it was handed over.
pub fn applied(board: Board, change: Change, now: LocalTime, answers: Answers = Map()) -> Board {
  // Nothing is planned from a key's old place once it may have moved.
  claim every key, trail in board.trails {
    every handover in trail.handovers {
      if handover.until <= now.instant() and not answers.has(KeyMove { key, handover }) { fails }
    }
  }

  claim if succeeds { result.agency.as_of == now }
  claim if succeeds { keeps_real_holders(board, result.agency, change, answers) }

  // A check-in neither adds a key nor loses one.
  claim if succeeds and change is :check_in {
    every id: KeyId { result.agency.keys.has(id) == board.agency.keys.has(id) }
  }

  // A key that an undo brings back is with the holder that was kept for it.
  claim if succeeds and change is :restore(undo) {
    every id, key in undo.earlier.keys {
      board.agency.keys.has(id) or result.agency.keys.get(id) == key
    }
  }

  claim if succeeds { keeps_to_its_dates(board.agency, result.agency, change) }
  claim if succeeds and change is :hand_in_keys(_) { only_moves_keys(board.agency, result.agency) }

  // No key is missed.
  claim if succeeds and change is :hand_in_keys(walker) {
    every _, key in result.agency.keys { key.holder != :walker(walker) }
  }

  if board.has_overdue(now.instant(), answers) { fail Refusal { reason: check_in_first } }

  fresh = checked(drafted(board, change, now, answers))
  if change is :restore(undo) { return promises.restore(fresh, board, undo.sheets, answers) }
  promises.keep(fresh, board, drafted(board, :check_in, now, answers), answers)
}

// The agency with the change made, and with no sheets to keep to.
pub fn drafted(board: Board, change: Change, now: LocalTime, answers: Answers) -> Agency {
  claim if succeeds { keeps_to_its_dates(board.agency, result, change) }

  var draft = Agency { ..board.agency, as_of: now }

  // The passing of time forgets nothing, in case the clock is wrong. Nor does handing keys in.
  if change is not (:check_in | :hand_in_keys(_)) { forget_past_dates(edit draft) }
  apply(edit draft, change)
  settle_keys(edit draft, board, change, answers)
  draft.unconfirmed = board.passed(now.instant()).filter(move => {
    move.handover.until > now.instant() and answers.get(move) != true
  })

  draft.untold = board.agency.untold.filter(move => move.handover.until > now.instant())
  draft.promised.clear()
  draft
}

fn settle_keys(edit draft: Agency, before: Board, change: Change, answers: Answers) {
  claim keeps_real_holders(before, draft, change, answers)
  claim identical(draft, Agency { ..old draft, keys: draft.keys })
  claim every id: KeyId { draft.keys.has(id) == (old draft).keys.has(id) }
  claim every id: KeyId {
    before.agency.keys.has(id) or draft.keys.get(id) == (old draft).keys.get(id)
  }

  for id, _ in before.agency.keys {
    invariant every done, key in draft.keys {
      not before.agency.keys.has(done)
        or _rest.has(done)
        or is_rightly_held(before, done, key.holder, change, answers)
    }

    edit key = draft.keys.get(id) else continue
    real_holder = before.real_holder(id, answers)
    key.holder = placed_by_hand(before, change, id, answers) else real_holder
    if key.holder == real_holder {
      key.received_at =
        before.last_confirmed(id, answers)?.at else before.agency.keys[id].received_at
    } else if change is :hand_in_keys(_) {
      key.received_at = none
    }
  }
}

// Where the change itself puts a key. An edit stands whichever handovers happened, but a hand-in
// goes by them. Neither can be undone once the key has been handed on.
fn placed_by_hand(board: Board, change: Change, key: KeyId, answers: Answers) -> Holder? {
  match change {
    :set_key(id, _, holder) if id == key and holder != board.agency.keys[key].holder => holder
    :hand_in_keys(walker) if board.real_holder(key, answers) == :walker(walker) => Holder.office
    :restore(undo) if undo.edited_keys.has(key) and board.last_confirmed(key, answers) is none => {
      undo.earlier.keys.get(key)?.holder
    }
    else => none
  }
}

// It has each key with its real holder just before the change, and names just the keys that
// were edited or handed in.
pub spec fn Undo.is_for(self, before: Board, change: Change, answers: Answers) -> Bool {
  (every id: KeyId { @edited_keys.has(id) == change.places(id, before, answers) })
    and every id, _ in before.agency.keys {
      @earlier.keys.get(id) is some(key) and before.got_last(key.holder, id, answers)
    }
}

spec fn Change.places(self, key: KeyId, before: Board, answers: Answers) -> Bool {
  match self {
    :set_key(id, _, _) => id == key
    :hand_in_keys(walker) => before.got_last(:walker(walker), key, answers)
    else => false
  }
}

// Undoing a change doesn't take back the answers that were given with it.
pub fn Undo.new(board: Board, after: Board, change: Change, answers: Answers) -> Undo {
  claim result.is_for(board, change, answers)

  edited_keys: List<KeyId> = match change {
    :set_key(id, _, _) => [id]
    :hand_in_keys(walker) => board.keys_with(walker, answers)
    else => []
  }

  var earlier = copy board.agency
  settle_keys(edit earlier, board, :check_in, answers)
  Undo {
    earlier: Frozen.of(earlier),
    edited_keys,
    sheets: promises.altered(board, after, answers),
    is_dated: change.is_dated(),
  }
}

// The handovers that happened.
pub fn confirmed(answers: Answers) -> List<KeyMove> { answers.keys().filter(move => answers[move]) }

pub fn checked(draft: Agency) -> Board {
  Board(draft) catch violation { fail Refusal { reason: violation.explain(draft) } }
}

// The lowest number from 1 that isn't taken, for a new id or a key's tag.
pub fn first_free(is_taken: fn(Int) -> Bool) -> Count {
  var number = 1
  while is_taken(number) { number += 1 }
  number
}

// No stop has this id, in the usual week or on any date.
pub fn new_stop_id(agency: Agency) -> StopId {
  dated = Set.of(agency.dated.values().flat_map(plan => plan.stops.keys() + plan.removed))
  StopId(first_free(n => agency.stops.has(StopId(n)) or dated.has(StopId(n))))
}

fn apply(edit agency: Agency, change: Change) {
  claim keeps_to_its_dates(old agency, agency, change) and agency.as_of == (old agency).as_of

  match change {
    :set_walker(id, walker) => agency.walkers[id] = walker
    :set_park(id, park) => agency.parks[id] = park
    :set_home(id, home) => set_home(edit agency, id, home)
    :set_dog(id, dog) => agency.dogs[id] = dog
    :set_key(id, home, holder) => set_key(edit agency, id, home, holder)
    :set_stop(id, stop) => {
      set_dates.refresh(edit agency)
      agency.stops[id] = stop
    }
    :add_stops(stops, _) => for stop in stops { agency.stops[new_stop_id(agency)] = stop }
    :toggle_feud(feud) => toggle_feud(edit agency.feuds, feud)
    :add_pickup(pickup) => agency.stops[pickup.stop].dogs.push(pickup.dog)
    :move_dog(pickup, to, position) => {
      remove_pickup(edit agency, pickup)
      agency.stops[to].dogs.insert(position, pickup.dog)
    }
    :remove_walker(id) => remove_walker(edit agency, id)
    :remove_park(id) => remove_park(edit agency, id)
    :remove_home(id) => remove_home(edit agency, id)
    :remove_dog(id) => remove_dog(edit agency, id)
    :remove_key(id) => agency.keys.retain((other, _) => other != id)
    :remove_stop(id) => {
      set_dates.release_stop(edit agency, id)
      agency.stops.retain((other, _) => other != id)
    }
    :remove_pickup(pickup) => remove_pickup(edit agency, pickup)
    :by_date(dated) => date_changes.apply(edit agency, dated)
    :add_absence(absence) => add_absence(edit agency, absence)
    :remove_absence(absence) => if agency.absences.find(absence) is some(at) {
      _ = agency.absences.remove(at)
    }
    // These only move keys, which `settle_keys` does.
    :check_in | :hand_in_keys(_) => {}
    :restore(undo) => agency = Agency { ..undo.earlier, as_of: agency.as_of }
  }
}

fn forget_past_dates(edit agency: Agency) {
  claim identical(agency, Agency { ..old agency, dated: agency.dated, absences: agency.absences })
  claim every date: Date {
    if date >= agency.as_of.date { is_date_alike(old agency, agency, date) }
  }

  today = agency.as_of.date
  agency.dated.retain((date, _) => date >= today)
  agency.absences.retain(absence => absence.last >= today)
}

fn add_absence(edit agency: Agency, absence: Absence) {
  if absence.last < agency.as_of.date { fail Refusal { reason: "It can't end before today." } }
  agency.absences.push(absence)
}

// A new client leaves one key at the office.
fn set_home(edit agency: Agency, id: HomeId, home: Home) {
  if agency.homes.put(id, home) is none {
    key = KeyId(first_free(number => agency.keys.has(KeyId(number))))
    set_key(edit agency, key, id, :office)
  }
}

fn set_key(edit agency: Agency, id: KeyId, home: HomeId, holder: Holder) {
  number = if agency.keys.get(id) is some(known) and known.home == home {
    known.number
  } else {
    first_free(tag => agency.keys.any((_, key) => key.home == home and key.number == tag))
  }

  agency.keys[id] = DoorKey { home, number, holder }
}

fn toggle_feud(edit feuds: List<Feud>, feud: Feud) {
  both_ways = [feud, Feud { dog: feud.rival, rival: feud.dog }]
  if feuds.any(known => both_ways.has(known)) {
    feuds.retain(known => not both_ways.has(known))
  } else {
    feuds.push(feud)
  }
}

fn remove_pickup(edit agency: Agency, pickup: Pickup) {
  agency.stops[pickup.stop].dogs.retain(dog => dog != pickup.dog)
}

fn remove_walker(edit agency: Agency, id: WalkerId) {
  for key_id, key in agency.keys {
    if key.holder == :walker(id) { fail still_held(agency, key_id) }
  }

  for stop_id, stop in agency.stops {
    if stop.walker == id { fail still_booked(agency, stop_id) }
  }

  set_dates.release(edit agency, stop => stop.walker == id)
  agency.absences.retain(absence => absence.who != :walker(id))
  agency.walkers.swap_remove(id)
}

fn remove_park(edit agency: Agency, id: ParkId) {
  for stop_id, stop in agency.stops {
    if stop.site == :park(id) { fail still_booked(agency, stop_id) }
  }

  set_dates.release(edit agency, stop => stop.site == :park(id))
  agency.parks.swap_remove(id)
}

// The owner gets their keys back, so every copy has to be in the office.
fn remove_home(edit agency: Agency, id: HomeId) {
  if agency.dogs_of(id).first() is some(dog) {
    fail Refusal { reason: "{agency.dogs[dog].name} still lives there." }
  }

  for key in agency.keys_of(id) {
    if agency.keys[key].holder != :office { fail still_held(agency, key) }
  }

  agency.keys.retain((_, key) => key.home != id)
  agency.homes.swap_remove(id)
}

fn remove_dog(edit agency: Agency, id: DogId) {
  for stop in agency.stops.keys() { remove_pickup(edit agency, Pickup { stop, dog: id }) }
  agency.feuds.retain(feud => feud.dog != id and feud.rival != id)
  set_dates.release_dog(edit agency, id)
  agency.absences.retain(absence => absence.who != :dog(id))
  agency.dogs.swap_remove(id)
}

fn still_held(agency: Agency, key: KeyId) -> Refusal {
  Refusal {
    reason: "{agency.holder_name(agency.keys[key].holder)} still has {agency.key_name(key)}.",
  }
}

fn still_booked(agency: Agency, stop: StopId) -> Refusal {
  Refusal { reason: "Change or remove {agency.stop_name(stop)} first." }
}
