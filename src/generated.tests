// Small, crowded agencies for tests to be run on. Stops start on any minute and are of any length,
// so they often overlap by a minute, touch, or just miss each other.
import random { Rng }
import ./agency { Agency, Dog, DogId, DoorKey, Holder, HomeId, KeyId, Site, Stop, Walker, WalkerId }
import ./board { Board }
import ./changes
import ./fixtures {
  agency_with, ana, approved, ben, cleo, common, heath, lind, next_period, okafor, on, stranded,
}
import ./week { Day, LocalTime, minutes_per_day }

pub const dev = WalkerId(4)
const walkers = [ana, ben, cleo, dev]
pub const homes = [okafor, lind]

// All the stops are in these rushes. The last runs into the first, across the end of the week.
const rushes = [(Day.monday, 0), (Day.wednesday, 9 * 60), (Day.sunday, 23 * 60 + 20)]
const rush_minutes = 40

// Each walker has a dog of their own from each home, so that no dog is booked twice.
fn dog_of(walker: WalkerId, home: HomeId) -> DogId { DogId(10 * Int(walker) + Int(home)) }

fn any_stops(edit rng: Rng, walker: WalkerId, day: Day, opens: Int) -> List<Stop> {
  var stops = List<Stop>(), start = opens + rng.below(6)
  while start < opens + rush_minutes {
    left = opens + rush_minutes - start
    travel = min(rng.below(4), (left - 1) / 2)
    stay = min(1 + rng.below(15), left - 2 * travel)
    site = [Site.office, :park(heath), :park(heath), :park(common)][rng.below(4)]
    var dogs = List<DogId>()
    for home in homes {
      if site != :office and rng.below(4) == 0 { dogs.push(dog_of(walker, home)) }
    }

    stops.push(Stop { walker, day, start, travel, stay, site, dogs })
    start += 2 * travel + stay + [0, 0, 1, 5, 20][rng.below(5)]
  }

  stops
}

// It's some minute of a rush, in the week of Monday 4 January.
pub fn any_agency(edit rng: Rng) -> Agency {
  var stops = List<Stop>()
  for (day, opens) in rushes {
    for walker in walkers { stops += any_stops(edit rng, walker, day, opens) }
  }

  rng.shuffle(edit stops)
  (today, opened) = rushes[rng.below(rushes.size)]
  as_of = minutes_after(on(today, "0:00"), opened + rng.below(rush_minutes))
  var agency = Agency { ..agency_with(stops), as_of, dogs: Map(), feuds: [], keys: Map() }
  agency.walkers[cleo].max_dogs = 2
  agency.walkers[dev] = Walker { name: "Dev", max_dogs: 2 }
  for home in homes {
    for walker in walkers {
      id = dog_of(walker, home)
      agency.dogs[id] = Dog { name: "Dog{Int(id)}", home }
    }

    for number in 1..=1 + rng.below(3) {
      holder: Holder = agency.holders()[rng.below(walkers.size + 1)]
      agency.keys[KeyId(agency.keys.size)] = DoorKey { home, number, holder }
    }
  }

  agency
}

// The keys have just been checked in, and any handover whose meeting is still on was left open.
pub fn any_board(seed: u32) -> Board {
  var rng = random.new(seed)
  board = Board(any_agency(edit rng))
  now = minutes_after(board.agency.as_of, rng.below(8))
  answers =
    Map.of(board.passed(now.instant()), move => (move, move.handover.until <= now.instant()))
  changes.applied(board, :check_in, now, answers)
}

pub fn minutes_after(time: LocalTime, minutes: Int) -> LocalTime {
  at = time.instant() + minutes
  LocalTime { date: week.date_of(at), minute: at.floor_mod(minutes_per_day) }
}

test "the generated boards have the cases that they're for" {
  boards = List.filled_by(40, seed => any_board(u32(seed)))
  under_way = boards.flat_map(board => {
    (approved(board).keys() + stranded(board))
      .filter(pickup => next_period(board.agency, pickup.stop).start < board.agency.now())
      .map(pickup => approved(board).has(pickup))
  })

  expect under_way.has(true) and under_way.has(false)
  expect boards.any(board => not board.passed(board.agency.now()).is_empty())
  expect boards.any(board => board.trails.any((_, trail) => {
    trail.handovers.chunks_by(handover => handover.at).any(chain => chain.size > 1)
  }))
}
