// A small agency to try the program on. Its keys come full circle every week.
import time
import ./agency {
  Agency, Dog, DogId, DoorKey, Feud, Home, HomeId, KeyId, Park, ParkId, Stop, StopId, Walker,
  WalkerId,
}
import ./board { Board }
import ./changes
import ./week { Day, LocalTime, Minute }

const ana = WalkerId(1)
const ben = WalkerId(2)
const cleo = WalkerId(3)

const heath = ParkId(1)
const common = ParkId(2)
const marsh = ParkId(3)

const okafor = HomeId(1)
const lind = HomeId(2)
const wu = HomeId(3)
const haddad = HomeId(4)
const novak = HomeId(5)
const reyes = HomeId(6)

const rex = DogId(1)
const pip = DogId(2)
const milo = DogId(3)
const juno = DogId(4)
const bear = DogId(5)
const luna = DogId(6)
const otis = DogId(7)

// Where the keys are as a week begins.
const keys = [
  DoorKey { home: okafor, number: 1, holder: :walker(ana) },
  DoorKey { home: lind, number: 1, holder: :walker(ben) },
  DoorKey { home: wu, number: 1, holder: :walker(ana) },
  DoorKey { home: wu, number: 2, holder: :walker(cleo) },
  DoorKey { home: haddad, number: 1, holder: :walker(cleo) },
  DoorKey { home: novak, number: 1, holder: :walker(ben) },
  DoorKey { home: reyes, number: 1, holder: :walker(ben) },
]

const stops = [
  walk(ana, :monday, "9:00", heath, [rex, pip, juno]),
  visit(ana, :monday, "16:00"),
  walk(ana, :tuesday, "9:00", common, [bear, pip]),
  visit(ana, :wednesday, "8:00"),
  walk(ana, :wednesday, "9:00", heath, [juno]),
  walk(ana, :thursday, "9:00", heath, [rex, juno]),
  walk(ana, :friday, "9:00", heath, [juno]),
  walk(ben, :monday, "9:15", heath, [milo, luna]),
  walk(ben, :tuesday, "13:00", marsh, [luna]),
  walk(ben, :wednesday, "9:15", heath, [milo, luna]),
  walk(ben, :thursday, "13:00", marsh, [luna]),
  walk(ben, :friday, "9:15", heath, [milo, otis, luna]),
  walk(cleo, :monday, "11:30", common, [bear]),
  visit(cleo, :monday, "14:00"),
  walk(cleo, :tuesday, "13:00", marsh, [juno]),
  walk(cleo, :wednesday, "11:30", common, [otis]),
  visit(cleo, :thursday, "8:30"),
  walk(cleo, :thursday, "13:00", marsh, [bear]),
]

// The agency as it stands at `now`, if its walkers have followed their sheets since Monday.
pub fn board_at(now: LocalTime) -> Board {
  monday = changes.checked(agency_at(LocalTime { date: now.date.monday(), minute: 0 }))
  all_done = Map.of(monday.passed(now.instant()), move => (move, true))
  changes.applied(monday, :check_in, now, all_done)
}

fn agency_at(monday: LocalTime) -> Agency {
  Agency {
    as_of: monday,
    walkers: Map.of_pairs([
      (ana, Walker { name: "Ana", max_dogs: 4 }),
      (ben, Walker { name: "Ben", max_dogs: 3 }),
      (cleo, Walker { name: "Cleo", max_dogs: 4 }),
    ]),
    parks: Map.of_pairs([
      (heath, Park { name: "Heath" }),
      (common, Park { name: "Common" }),
      (marsh, Park { name: "Marsh" }),
    ]),
    homes: Map.of_pairs([
      (okafor, Home { owner: "Okafor", address: "12 Elm Row" }),
      (lind, Home { owner: "Lind", address: "3 Quay Street" }),
      (wu, Home { owner: "Wu", address: "8 Mill Lane" }),
      (haddad, Home { owner: "Haddad", address: "41 Chapel Road" }),
      (novak, Home { owner: "Novak", address: "5 Orchard Close" }),
      (reyes, Home { owner: "Reyes", address: "27 Station Hill" }),
    ]),
    dogs: Map.of_pairs([
      (rex, Dog { name: "Rex", home: okafor }),
      (pip, Dog { name: "Pip", home: okafor }),
      (milo, Dog { name: "Milo", home: lind }),
      (juno, Dog { name: "Juno", home: wu }),
      (bear, Dog { name: "Bear", home: haddad }),
      (luna, Dog { name: "Luna", home: novak }),
      (otis, Dog { name: "Otis", home: reyes }),
    ]),
    feuds: [Feud { dog: rex, rival: milo }, Feud { dog: bear, rival: otis }],
    keys: Map.of_pairs(List.filled_by(keys.size, i => (KeyId(i + 1), keys[i]))),
    stops: Map.of_pairs(List.filled_by(stops.size, i => (StopId(i + 1), stops[i]))),
  }
}

fn walk(walker: WalkerId, day: Day, clock: Str, park: ParkId, take dogs: List<DogId>) -> Stop {
  Stop { walker, day, start: minute(clock), travel: 30, stay: 60, site: :park(park), dogs }
}

fn visit(walker: WalkerId, day: Day, clock: Str) -> Stop {
  Stop.office_visit(walker, day, minute(clock))
}

fn minute(clock: Str) -> Minute { week.parse_minute(clock) else panic("not a time") }

test "every pickup is approved, at any hour of the week" {
  date = time.Date { year: 2027, month: 1, day: each(4..11) }
  board = board_at(LocalTime { date, minute: each(0..24) * 60 })
  expect board.stranded_in(0).is_empty() and not board.key_moves().is_empty()
}
