// Small, crowded agencies for tests to be run on. Stops start on any minute and are of any length,
// so they often overlap by a minute, touch, or just miss each other.
import random { Rng }
import time { Date }
import ./agency {
  Absence, Absentee, Agency, Dog, DogId, DoorKey, Holder, HomeId, KeyId, Outing, Site, Stop, Walker,
  WalkerId,
}
import ./board { Board }
import ./calendar { DatedPickup }
import ./changes
import ./date_changes { DateChange }
import ./dates
import ./fixtures {
  agency_with, ana, approved, ben, cleo, common, heath, lind, next_period, okafor, on, stranded,
}
import ./rules
import ./week { Day, LocalTime, minutes_per_day }

pub const dev = WalkerId(4)
const walkers = [ana, ben, cleo, dev]
pub const homes = [okafor, lind]

// All the stops are in these rushes. The last runs into the first, across the end of the week.
const rushes = [(Day.monday, 0), (Day.wednesday, 9 * 60), (Day.sunday, 23 * 60 + 20)]
const rush_minutes = 40

// Each walker has a dog of their own from each home, so that no dog is booked twice.
fn dog_of(walker: WalkerId, home: HomeId) -> DogId { DogId(10 * Int(walker) + Int(home)) }

fn any_stops(edit rng: Rng, walker: WalkerId, day: Day, opens: Int) -> List<Stop> {
  var stops = List<Stop>(), start = opens + rng.below(6)
  while start < opens + rush_minutes {
    left = opens + rush_minutes - start
    travel = min(rng.below(4), (left - 1) / 2)
    stay = min(1 + rng.below(15), left - 2 * travel)
    site = [Site.office, :park(heath), :park(heath), :park(common)][rng.below(4)]
    var dogs = List<DogId>()
    for home in homes {
      if site != :office and rng.below(4) == 0 { dogs.push(dog_of(walker, home)) }
    }

    stops.push(Stop { walker, day, start, travel, stay, site, dogs })
    start += 2 * travel + stay + [0, 0, 1, 5, 20][rng.below(5)]
  }

  stops
}

// It's some minute of a rush, in the week of Monday 4 January.
pub fn any_agency(edit rng: Rng) -> Agency {
  var stops = List<Stop>()
  for (day, opens) in rushes {
    for walker in walkers { stops += any_stops(edit rng, walker, day, opens) }
  }

  rng.shuffle(edit stops)
  (today, opened) = rushes[rng.below(rushes.size)]
  as_of = minutes_after(on(today, "0:00"), opened + rng.below(rush_minutes))
  var agency = Agency { ..agency_with(stops), as_of, dogs: Map(), feuds: [], keys: Map() }
  agency.walkers[cleo].max_dogs = 2
  agency.walkers[dev] = Walker { name: "Dev", max_dogs: 2 }
  for home in homes {
    for walker in walkers {
      id = dog_of(walker, home)
      agency.dogs[id] = Dog { name: "Dog{Int(id)}", home }
    }

    for number in 1..=1 + rng.below(3) {
      holder: Holder = agency.holders()[rng.below(walkers.size + 1)]
      agency.keys[KeyId(agency.keys.size)] = DoorKey { home, number, holder }
    }
  }

  agency
}

// The keys have just been checked in, and any handover whose meeting is still on was left open.
pub fn any_board(seed: u32) -> Board {
  var rng = random.new(seed)
  checked_in(edit rng, Board(any_agency(edit rng)))
}

// The same, with changes and absences on the days of the rushes.
pub fn any_dated_board(seed: u32) -> Board {
  var rng = random.new(seed), agency = any_agency(edit rng)
  for _ in 0..rng.below(4) { agency.absences.push(any_absence(edit rng, agency)) }
  for _ in 0..20 {
    var draft = copy agency
    date_changes.apply(edit draft, any_date_change(edit rng, agency)) catch _ { continue }
    rules.enforce_by_date(draft, calendar.Calendar(draft)) catch _ { continue }
    agency = draft
  }

  checked_in(edit rng, Board(agency))
}

pub fn pick<T: Copy>(edit rng: Rng, options: [T]) -> T { options[rng.below(options.size)] }

fn any_rush_date(edit rng: Rng, agency: Agency) -> Date {
  days = Set.of(agency.stops.values().map(stop => stop.day))
  pick(edit rng, calendar.shown_dates(agency).filter(date => days.has(week.weekday(date))))
}

pub fn any_absence(edit rng: Rng, agency: Agency) -> Absence {
  who = if rng.below(2) == 0 {
    Absentee.walker(pick(edit rng, walkers))
  } else {
    :dog(pick(edit rng, agency.dogs.keys()))
  }

  first = any_rush_date(edit rng, agency)
  Absence { who, first, last: week.days_after(first, pick(edit rng, [0, 0, 1, 2, 9])) }
}

// It's about stops and dogs that are on the board, but may well be refused.
pub fn any_date_change(edit rng: Rng, agency: Agency) -> DateChange {
  date = any_rush_date(edit rng, agency)
  other_date = if rng.below(3) == 0 { any_rush_date(edit rng, agency) } else { date }
  (stops, others) = (dates.planned_on(agency, date), dates.planned_on(agency, other_date))
  if stops.is_empty() or others.is_empty() or rng.below(12) == 0 { return :reset(date) }

  with_dogs = stops.keys().filter(id => not stops[id].dogs.is_empty())
  id = pick(
    edit rng,
    if with_dogs.is_empty() or rng.below(3) == 0 { stops.keys() } else { with_dogs },
  )
  (outing, target) = (Outing { date, stop: id }, pick(edit rng, others.keys()))
  present = copy dates.stops_on(agency, date)[id].dogs

  // It's often at the same time as another walker's, so that the two meet.
  placed = Stop { ..others[target], walker: pick(edit rng, walkers), dogs: [] }
  match rng.below(8) {
    0 => :add_stop(other_date, placed)
    1 => :remove_stop(outing)
    2 | 3 if (placed.site is :office) == (stops[id].site is :office) =>
      :edit_stop(outing, other_date, placed)
    4 if not present.is_empty() =>
      :remove_pickup(DatedPickup { outing, dog: pick(edit rng, present) })
    5 | 6 if not present.is_empty() => {
      dog = pick(edit rng, present)
      position = rng.below(others[target].dogs.count(other => other != dog) + 1)
      :move_dog(DatedPickup { outing, dog }, Outing { date: other_date, stop: target }, position)
    }
    else => :add_pickup(DatedPickup { outing, dog: pick(edit rng, agency.dogs.keys()) })
  }
}

fn checked_in(edit rng: Rng, board: Board) -> Board {
  now = minutes_after(board.agency.as_of, rng.below(8))
  answers =
    Map.of(board.passed(now.instant()), move => (move, move.handover.until <= now.instant()))
  changes.applied(board, :check_in, now, answers)
}

pub fn minutes_after(time: LocalTime, minutes: Int) -> LocalTime {
  at = time.instant() + minutes
  LocalTime { date: week.date_of(at), minute: at.floor_mod(minutes_per_day) }
}

test "the generated boards have the cases that they're for" {
  boards = List.filled_by(40, seed => any_board(u32(seed)))
  under_way = boards.flat_map(board => {
    (approved(board).keys() + stranded(board))
      .filter(pickup => next_period(board.agency, pickup.stop).start < board.agency.now())
      .map(pickup => approved(board).has(pickup))
  })

  expect under_way.has(true) and under_way.has(false)
  expect boards.any(board => not board.passed(board.agency.now()).is_empty())
  expect boards.any(board => board.trails.any((_, trail) => {
    trail.handovers.chunks_by(handover => handover.at).any(chain => chain.size > 1)
  }))
}

test "and so do the dated ones" {
  boards = List.filled_by(20, seed => any_dated_board(u32(seed)))
  set = boards.flat_map(board => board.agency.dated.keys().flat_map(date => {
    board.agency.dated[date].stops.values()
      .map(dated => dated.origin.map(origin => origin.date == date))
  }))

  expect set.has(none) and set.has(true) and set.has(false)
  expect boards.any(board => not board.calendar.uncovered.is_empty())
  expect boards.any(board => board.approved.keys()
    .any(pickup => { not board.is_usual(pickup) and board.route_to(pickup) != [] }))
}
