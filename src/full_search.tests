// Compares the board with a slow model, which goes through two weeks a minute at a time, and keeps
// every way in which a home's keys could be shared out by then. It works out its own times.
import time { Date }
import ./agency { Agency, Holder, HomeId, KeyId, KeyMove, Site, Stop, StopId }
import ./board { Board, Pickup }
import ./dates
import ./fixtures { approved, stranded }
import ./generated { any_board, any_dated_board, homes }

const day = 24 * 60
const week = 7 * day

// Every time here is in minutes from the board's now, so a walk that's under way starts below 0.
pub data Outing { stop: StopId, holder: Holder, start: Int, end: Int, is_next: Bool }

// Where the walkers who have arrived somewhere are, in each minute.
type Whereabouts = Map<Int, Map<Holder, Site>>

// How many copies each holder has, in the order of `agency.holders()`.
type Shares = List<Int>

// The part of a home's plan that a search has to leave as it is. These times are the clock's own.
pub data Promises {
  moves: List<KeyMove> = [],
  // The copy for the walk on that stop that starts at that time.
  copies: Map<(StopId, Int), KeyId> = Map(),
  // No other handover may come before this.
  quiet_until: Int = 0,
}

// A copy is free to move from this minute on. If it only arrives then, it's too late for a walk
// that starts in that minute.
data Release { holder: Holder, minute: Int, is_arriving: Bool = false }

// Each stop that its walker is there for, with the dogs that aren't away and the minute that it
// starts, from today until three weeks from now. What's been set for a date is checked elsewhere.
fn real_stops(agency: Agency) -> List<(StopId, Stop, Int)> {
  monday = Date { year: 2027, month: 1, day: 4 }
  var found = List<(StopId, Stop, Int)>()
  for days in 0..21 {
    date = agency.as_of.date.plus_days(days) else panic("it's not the end of time")
    away = agency.absences.filter(one => one.first <= date <= one.last).map(one => one.who)
    is_set = agency.dated.has(date)
    for id, stop in if is_set { dates.planned_on(agency, date) } else { copy agency.stops } {
      is_that_day =
        is_set or Int(stop.day) == (date.day_number() - monday.day_number()).floor_mod(7)
      if not is_that_day or away.has(:walker(stop.walker)) { continue }
      dogs = stop.dogs.filter(dog => not away.has(:dog(dog)))
      found.push((id, Stop { ..stop, dogs }, days * day + stop.start - agency.as_of.minute))
    }
  }

  found
}

fn whereabouts(agency: Agency) -> Whereabouts {
  var found: Whereabouts = Map()
  for (_, stop, start) in real_stops(agency) {
    arrival = start + stop.travel
    for minute in arrival..arrival + stop.stay {
      found.get_or_insert(minute, Map()).put(:walker(stop.walker), stop.site)
    }
  }

  found
}

fn can_pass(present: Map<Holder, Site>, from: Holder, to: Holder) -> Bool {
  match (from, to) {
    (:office, other) | (other, :office) => present.get(other) == :office
    else => from != to and present.get(from) is some(:park(id)) and present.get(to) == :park(id)
  }
}

// The walks with one of the home's dogs that end in the next two weeks, earliest first.
fn outings(agency: Agency, home: HomeId) -> List<Outing> {
  var found = List<Outing>()
  for (id, stop, start) in real_stops(agency) {
    end = start + 2 * stop.travel + stop.stay
    if 0 < end <= 2 * week and stop.dogs.any(dog => agency.dogs[dog].home == home) {
      found.push(Outing {
        stop: id,
        holder: :walker(stop.walker),
        start,
        end,
        is_next: end <= week,
      })
    }
  }

  found.sorted_by(outing => outing.start)
}

// For an outing that's under way.
fn set_out_with_key(agency: Agency, home: HomeId, outing: Outing) -> Bool {
  agency.keys.any((_, key) => {
    is_late = key.received_at is some(at) and at - agency.now() >= outing.start
    key.home == home and key.holder == outing.holder and not is_late
  })
}

// Adds all that one minute's handovers can lead to. A holder keeps as many copies as `in_use` says.
fn pass_around(edit fewest: Map<Shares, Int>, pairs: [(Size, Size)], in_use: Shares) {
  var pending = fewest.keys()
  while pending.pop() is some(shares) {
    count = fewest[shares] + 1
    for (from, to) in pairs {
      if shares[from] <= in_use[from] { continue }
      var next = copy shares
      next[from] -= 1
      next[to] += 1
      if fewest.get(next) is some(known) and known <= count { continue }
      fewest[next] = count
      pending.push(next)
    }
  }
}

fn release(agency: Agency, id: KeyId, promises: Promises, wanted: [Outing]) -> Release {
  var last = Release { holder: agency.keys[id].holder, minute: 0 }
  for move in promises.moves.filter(move => move.key == id) {
    minute = max(move.handover.at - agency.now(), 0)
    last = Release { holder: move.handover.to, minute, is_arriving: true }
  }

  for outing in wanted {
    if promises.copies.get((outing.stop, agency.now() + outing.start)) == id
        and outing.end > last.minute {
      last = Release { holder: outing.holder, minute: outing.end }
    }
  }

  last
}

fn add_copies(edit fewest: Map<Shares, Int>, holders: [Holder], freed: [Release]) {
  if freed.is_empty() { return }
  fewest = Map.of(fewest.keys(), shares => {
    more =
      List.filled_by(shares.size, i => shares[i] + freed.count(one => one.holder == holders[i]))
    (more, fewest[shares])
  })
}

// Returns the outings that get a key, and the fewest handovers with which they all can.
pub fn search(
  agency: Agency,
  home: HomeId,
  promises: Promises = Promises {},
) -> (List<Outing>, Int) {
  (holders, present, wanted) = (agency.holders(), whereabouts(agency), outings(agency, home))
  releases = agency.keys_of(home).map(id => release(agency, id, promises, wanted))
  var fewest: Map<Shares, Int> = Map.of_pairs([(holders.map(_ => 0), promises.moves.size)])
  var served = List<Outing>(), searched = List<Outing>()
  moments =
    present.keys() + wanted.map(outing => max(outing.start, 0)) + releases.map(one => one.minute)
  for minute in Set.of(moments).keys().sorted().filter(minute => 0 <= minute < 2 * week) {
    freed = releases.filter(one => one.minute == minute)
    add_copies(edit fewest, holders, freed.filter(one => not one.is_arriving))
    for outing in wanted.filter(outing => max(outing.start, 0) == minute) {
      if promises.copies.has((outing.stop, agency.now() + outing.start)) {
        served.push(outing)
        continue
      }

      walker = holders.find(outing.holder) else panic("a walker is a holder")
      if outing.start < 0 and not set_out_with_key(agency, home, outing) { continue }
      if not fewest.any((shares, _) => shares[walker] > 0) { continue }
      fewest.retain((shares, _) => shares[walker] > 0)
      served.push(outing)
      searched.push(outing)
    }

    add_copies(edit fewest, holders, freed.filter(one => one.is_arriving))
    if agency.now() + minute < promises.quiet_until { continue }
    here = present.get(minute) else continue
    var pairs = List<(Size, Size)>()
    for from, giver in holders {
      for to, taker in holders {
        if can_pass(here, giver, taker) { pairs.push((from, to)) }
      }
    }

    in_use = holders.map(holder => searched.count(out => out.holder == holder and minute < out.end))
    pass_around(edit fewest, pairs, in_use)
  }

  (served, fewest.values().min() else panic("the keys are somewhere"))
}

fn stops_for(agency: Agency, home: HomeId, pickups: [Pickup]) -> Set<StopId> {
  Set.of(pickups.filter(pickup => agency.dogs[pickup.dog].home == home).map(pickup => pickup.stop))
}

test "at any minute, the board approves what a full search does, with as few handovers" (
  seed: u32,
) {
  set_time_limit(120s)
  expect_same_as_search(any_board(seed))
}

test "so it does with changed dates and absences" (seed: u32) {
  set_time_limit(120s)
  expect_same_as_search(any_dated_board(seed))
}

fn expect_same_as_search(board: Board) {
  agency = board.agency

  // Keeping to the sheets can take more handovers. keeping_sheets.tests says how many.
  afresh = Board(Agency { ..agency, promised: Map() })
  for home in homes {
    (served, fewest) = search(agency, home)
    expect stops_for(agency, home, approved(board).keys())
      == Set.of(served.filter(outing => outing.is_next).map(outing => outing.stop))

    unserved_later =
      outings(agency, home).filter(outing => not outing.is_next and not served.has(outing))
    expect stops_for(agency, home, stranded(board, weeks_ahead: 1))
      == Set.of(unserved_later.map(outing => outing.stop))
    expect board.approved.count((pickup, _) => agency.dogs[pickup.dog].home == home)
      == real_stops(agency).sum(((id, stop, start)) => {
        is_served = served.any(outing => outing.stop == id and outing.start == start)
        stop.dogs.count(dog => is_served and agency.dogs[dog].home == home)
      })

    counted = if agency.promised.has(home) { afresh } else { board }
    expect agency.keys_of(home).sum(key => counted.trails[key].handovers.size) == fewest
  }
}

test "a handover can be made from its time until one of the two walkers' stays is over" (
  seed: u32,
) {
  board = each(any_board(seed), any_dated_board(seed))
  (agency, present) = (board.agency, whereabouts(board.agency))
  for handover in board.trails.values().flat_map(trail => trail.handovers) {
    (at, until) = (handover.at - agency.now(), handover.until - agency.now())
    expect at < until
    for minute in at..until { expect can_pass(present[minute], handover.from, handover.to) }
    expect real_stops(agency).any(((_, stop, start)) => {
      [handover.from, handover.to].has(:walker(stop.walker))
        and until - start == stop.travel + stop.stay
    })
  }
}
