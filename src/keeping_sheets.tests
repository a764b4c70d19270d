// Plays out weeks in which every handover is made as printed. The manager restarts, checks in and
// changes things that have nothing to do with any key, and prints the sheets whenever that's
// allowed.
import json
import random { Rng }
import ./agency { Agency, HomeId, KeyId, KeyMove, Need, Outing, Park, ParkId, StopId }
import ./board { Board }
import ./calendar { Calendar }
import ./changes { Change }
import ./check_in { CheckIn }
import ./desk { Desk }
import ./desk_steps { save }
import ./fixtures { approved, lind, okafor }
import ./full_search { Promises, search }
import ./generated {
  any_absence, any_board, any_date_change, any_dated_board, homes, minutes_after, pick,
}
import ./week { Instant, LocalTime, Period, minutes_per_day, minutes_per_week }

// What a board's sheets say about a home, for the time before `until`.
fn sheets(board: Board, home: HomeId, until: Instant) -> Promises {
  agency = board.agency
  var copies = Map<(StopId, Int), KeyId>()
  for pickup, key in board.approved {
    if board.calendar.weeks_ahead(pickup.outing) > 0 { continue }
    start = board.calendar.period(pickup.outing).start
    if agency.keys[key].home == home and start < until { copies[(pickup.outing.stop, start)] = key }
  }

  moves = agency.keys_of(home).flat_map(key => {
    board.key_moves().filter(move => move.key == key and move.handover.at < until)
  })

  Promises { moves, copies }
}

// The part of some sheets that's still to be done when `later` is the board.
fn still_ahead(printed: Promises, later: Board, made: Set<KeyMove>) -> Promises {
  var copies = copy printed.copies
  copies.retain(((stop, start), _) => {
    later.calendar.find(Outing { date: week.date_of(start), stop }) is not none
  })

  Promises { moves: printed.moves.filter(move => not made.has(move)), copies }
}

// Handing a key straight back doesn't count as keeping to the sheets. So these promises only let go
// of a key once its meeting is over.
fn for_good(promised: Promises) -> Promises {
  var held = copy promised
  for edit move in held.moves { move.handover.at = move.handover.until }
  held
}

fn has_new_walk(before: Agency, after: Agency, home: HomeId) -> Bool {
  (known, later) = (Calendar(before), Calendar(after))
  later.needs_of(home).any(need => not known.needs_of(home).has(need))
}

// `printed` is the board that the walkers' sheets came from. Only a walk that has come within two
// weeks since the time of `known` is a reason for them to change.
fn expect_same_sheets(known: Agency, printed: Board, later: Board, made: Set<KeyMove>) {
  until = week.midnight(printed.agency.as_of.date) + minutes_per_week
  for home in homes {
    promised = still_ahead(sheets(printed, home, until), later, made)
    shown = sheets(later, home, until)
    expect shown == promised or has_new_walk(known, later.agency, home)
    if shown.copies == promised.copies and promised.moves.all(move => shown.moves.has(move)) {
      continue
    }

    expect search(later.agency, home, for_good(promised)).0 != search(later.agency, home).0
  }
}

// The sheets cost no walk its key, and the week after them has no handover to spare. If some had to
// be added to the sheets, the first aim was to add few, so that's left to the next board.
fn expect_no_waste(before: Board, board: Board) {
  agency = board.agency
  until = agency.now() + minutes_per_week
  for home in homes {
    served = search(agency, home).0
    for outing in served {
      period = Period { start: agency.now() + outing.start, end: agency.now() + outing.end }
      expect board.key_for(home, Need { holder: outing.holder, period }) is not none
    }

    shown = sheets(board, home, until)
    is_added = shown.moves.any(move => not before.trails[move.key].handovers.has(move.handover))

    // The search would hand a key straight back in a meeting that outlasts the sheets.
    is_cut = shown.moves.any(move => move.handover.until > until)
    if (is_added or is_cut) and agency.promised.has(home) { continue }

    fewest = search(agency, home, Promises { ..shown, quiet_until: until }).1
    expect agency.keys_of(home).sum(key => board.trails[key].handovers.size) == fewest
  }
}

// A few minutes, or else until about the same time on a day that has walks.
fn any_wait(edit rng: Rng, now: LocalTime) -> LocalTime {
  if rng.below(3) > 0 { return minutes_after(now, 1 + rng.below(15)) }
  rushes = [0, 2 * minutes_per_day + 9 * 60, minutes_per_week - 40]
  target = rushes[rng.below(3)] + rng.below(40)
  minutes_after(now, (target - now.instant()).floor_mod(minutes_per_week))
}

test "when every handover is made as printed, the sheets only change to get a new walk a key" (
  seed: u32,
) {
  set_time_limit(120s)
  play_out(any_board(seed), seed)
}

test "the same goes for changed dates and absences, as they come and lapse" (seed: u32) {
  set_time_limit(120s)
  play_out(any_dated_board(seed), seed)
}

fn play_out(board: Board, seed: u32) {
  var rng = random.new(seed), desk = Desk(board), made = Set<KeyMove>()
  var printed = copy desk.board, saved = copy desk.board.agency, now = saved.as_of
  for step in 0..8 {
    now = any_wait(edit rng, now)
    if rng.below(2) == 0 {
      desk = Desk(Board(json.decode_saved<Agency>(json.encode(saved))))
    }

    is_current = desk.keep_time(now)
    if is_current and rng.below(2) == 0 {
      // Without a save, they can't change at all.
      expect_same_sheets(desk.board.agency, printed, desk.board, made)
      printed = desk.board
      continue
    }

    // A handover whose meeting is still on may be left for next time.
    var list = CheckIn(desk.board, now), ticks_all = rng.below(2) == 0
    for edit due in list.moves {
      due.has_happened = ticks_all or due.move.handover.until <= now.instant()
    }

    made.extend(changes.confirmed(list.answers()))
    if is_current and rng.below(2) == 0 {
      desk.propose(:set_park(ParkId(10 + step), Park { name: "Park {step}" }), now, list.answers())
    } else {
      desk.check_in(list, now)
    }

    before = copy desk.board
    save(edit desk, now)
    expect_same_sheets(saved, printed, desk.board, made)
    expect_no_waste(before, desk.board)
    expect Board(desk.board.agency).trails.entry_list() == desk.board.trails.entry_list()
    (printed, saved) = (desk.board, desk.board.agency)
  }
}

test "whatever a change does to the sheets, its undo puts them back" (seed: u32) {
  set_time_limit(120s)
  var rng = random.new(seed), desk = Desk(any_board(seed))
  (before, now) = (copy desk.board, desk.board.agency.as_of)
  (stops, keys) = (before.agency.stops.keys(), before.agency.keys.keys())
  for _ in 0..2 {
    change: Change = match rng.below(3) {
      0 => :remove_key(keys[rng.below(keys.size)])
      else => :remove_stop(stops[rng.below(stops.size)])
    }

    desk.propose(change, now)
    save(edit desk, now, may_ask: true)
  }

  for _ in 0..2 {
    desk.propose_undo(now)
    save(edit desk, now, may_ask: true)
  }

  // A handover whose time has passed isn't put back in the past.
  if not before.passed(now.instant()).is_empty() { return }
  expect desk.board.key_moves() == before.key_moves() and approved(desk.board) == approved(before)
}

test "so does the undo of a dated change or an absence" (seed: u32) {
  set_time_limit(120s)
  var rng = random.new(seed), desk = Desk(any_dated_board(seed)), made = 0
  (before, now) = (copy desk.board, desk.board.agency.as_of)
  for _ in 0..4 {
    change: Change = if rng.below(3) == 0 {
      :add_absence(any_absence(edit rng, desk.board.agency))
    } else {
      :by_date(any_date_change(edit rng, desk.board.agency))
    }

    desk.propose(change, now) catch _ { continue }
    save(edit desk, now, may_ask: true)
    made += 1
  }

  for _ in 0..made {
    desk.propose_undo(now)
    save(edit desk, now, may_ask: true)
  }

  expect desk.board.calendar.days == before.calendar.days
  if not before.passed(now.instant()).is_empty() { return }
  expect desk.board.key_moves() == before.key_moves() and approved(desk.board) == approved(before)
}

test "a hand-in approves as much as editing each key would, and its undo puts all back" (
  seed: u32,
) {
  set_time_limit(120s)
  var rng = random.new(seed), desk = Desk(any_dated_board(seed))
  (before, now) = (copy desk.board, desk.board.agency.as_of)
  holders = before.agency.keys.values().map(key => key.holder).filter(holder => holder != :office)
  if holders.is_empty() { return }
  :walker(walker) = pick(edit rng, holders) else panic("the office was left out")

  var one_by_one = copy before
  for id, key in before.agency.keys {
    if key.holder != :walker(walker) { continue }
    one_by_one = Frozen.of(changes.applied(one_by_one, :set_key(id, key.home, :office), now))
  }

  desk.propose(:hand_in_keys(walker), now)
  save(edit desk, now, may_ask: true)
  after = copy desk.board
  expect after.agency.keys == one_by_one.agency.keys and after.stranded() == one_by_one.stranded()
  expect after.calendar.days == before.calendar.days
    and after.agency.absences == before.agency.absences

  desk.propose_undo(now)
  save(edit desk, now, may_ask: true)
  expect desk.board.agency.keys == before.agency.keys
  if not before.passed(now.instant()).is_empty() { return }
  expect desk.board.key_moves() == before.key_moves() and approved(desk.board) == approved(before)
}

test "a change to one home's dogs or keys leaves the other's sheets alone" (seed: u32) {
  set_time_limit(120s)
  var rng = random.new(seed)
  board = any_board(seed)
  agency = board.agency
  (dogs, keys, holders) = (agency.dogs_of(lind), agency.keys_of(lind), agency.holders())
  change: Change = [
    Change.remove_dog(dogs[rng.below(dogs.size)]),
    :remove_key(keys[rng.below(keys.size)]),
    :set_key(KeyId(rng.below(2) * 99 + Int(keys[0])), lind, holders[rng.below(holders.size)]),
  ][rng.below(3)]
  later = changes.applied(board, change, agency.as_of)
  until = agency.now() + minutes_per_week
  expect sheets(later, okafor, until) == sheets(board, okafor, until)
}
