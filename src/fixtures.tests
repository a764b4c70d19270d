// A small agency for the other tests to add stops to.
import time { Date }
import ./agency {
  Absence, Absentee, Agency, Outing, Dog, DogId, DoorKey, Feud, Home, HomeId, KeyId, KeyMove, Park,
  ParkId, Stop, StopId, Walker, WalkerId,
}
import ./board { Answers, Board, Pickup }
import ./calendar { DatedPickup }
import ./changes { Change }
import ./dates
import ./week { Day, LocalTime, Minute, Period }

pub const ana = WalkerId(1)
pub const ben = WalkerId(2)
pub const cleo = WalkerId(3)

pub const heath = ParkId(1)
pub const common = ParkId(2)

pub const okafor = HomeId(1)
pub const lind = HomeId(2)
pub const okafor_key = KeyId(1)
pub const lind_key = KeyId(2)

pub const rex = DogId(1)
pub const pip = DogId(2)
pub const milo = DogId(3)

pub fn minute(clock: Str) -> Minute { week.parse_minute(clock) else panic("not a time") }

// A time in the week of Monday 4 January 2027, or one of the next three.
pub fn on(day: Day, clock: Str, weeks_later: Int = 0) -> LocalTime {
  date = Date { year: 2027, month: 1, day: 4 + 7 * weeks_later + Int(day) }
  LocalTime { date, minute: minute(clock) }
}

// Takes two hours, of which the middle one is at the park.
pub fn walk(walker: WalkerId, day: Day, clock: Str, park: ParkId, dogs: [DogId]) -> Stop {
  Stop {
    walker,
    day,
    start: minute(clock),
    travel: 30,
    stay: 60,
    site: :park(park),
    dogs: copy dogs,
  }
}

pub fn visit(walker: WalkerId, day: Day, clock: Str) -> Stop {
  Stop { walker, day, start: minute(clock), travel: 0, stay: 15, site: :office }
}

// Ana and Ben are at the Heath from 13:30, with no dogs.
pub fn meeting(day: Day) -> List<Stop> {
  [ana, ben].map(walker => walk(walker, day, "13:00", heath, []))
}

// Rex and Pip live at the Okafors', whose only key Ana has. Milo lives at the Linds', whose only
// key is in the office, and he doesn't get along with Rex. The stops' ids count from 1.
pub fn agency_with(stops: [Stop]) -> Agency {
  Agency {
    as_of: on(:monday, "7:00"),
    walkers: Map.of_pairs([
      (ana, Walker { name: "Ana", max_dogs: 2 }),
      (ben, Walker { name: "Ben", max_dogs: 2 }),
      (cleo, Walker { name: "Cleo", max_dogs: 1 }),
    ]),
    parks: Map.of_pairs([(heath, Park { name: "Heath" }), (common, Park { name: "Common" })]),
    homes: Map.of_pairs([
      (okafor, Home { owner: "Okafor", address: "12 Elm Row" }),
      (lind, Home { owner: "Lind", address: "3 Quay Street" }),
    ]),
    dogs: Map.of_pairs([
      (rex, Dog { name: "Rex", home: okafor }),
      (pip, Dog { name: "Pip", home: okafor }),
      (milo, Dog { name: "Milo", home: lind }),
    ]),
    feuds: [Feud { dog: rex, rival: milo }],
    keys: Map.of_pairs([
      (okafor_key, DoorKey { home: okafor, number: 1, holder: :walker(ana) }),
      (lind_key, DoorKey { home: lind, number: 1, holder: :office }),
    ]),
    stops: Map.of_pairs(List.filled_by(stops.size, i => (StopId(i + 1), stops[i]))),
  }
}

// Rex's key goes to Ben every Tuesday, and back to Ana every Thursday.
pub const back_and_forth = agency_with([
  walk(ana, :tuesday, "9:00", heath, []),
  walk(ben, :tuesday, "9:00", heath, []),
  walk(ben, :wednesday, "9:00", heath, [rex]),
  walk(ana, :thursday, "9:00", heath, []),
  walk(ben, :thursday, "9:00", heath, []),
  walk(ana, :friday, "9:00", heath, [rex]),
])

pub const novak = HomeId(3)
pub const anas_monday = StopId(1)
pub const bens_monday = StopId(2)
pub const cleos_monday = StopId(3)
pub const anas_friday = StopId(4)

pub fn january(day: Int) -> Date { Date { year: 2027, month: 1, day } }

// A time on a date in January 2027.
pub fn at_time(day: Int, clock: Str) -> LocalTime {
  LocalTime { date: january(day), minute: minute(clock) }
}

pub fn away(who: Absentee, first: Int, last: Int) -> Absence {
  Absence { who, first: january(first), last: january(last) }
}

// It's early on Friday 8 January. Each dog has a home of its own, with one key. Ana has Rex's, and
// Ben has the others. They only meet on Fridays.
pub fn three_homes() -> Agency {
  var agency = agency_with([
    walk(ana, :monday, "9:00", heath, [rex]),
    walk(ben, :monday, "9:00", common, [pip]),
    walk(cleo, :monday, "13:00", common, []),
    walk(ana, :friday, "13:00", heath, []),
    walk(ben, :friday, "13:00", heath, []),
  ])
  for _, edit walker in agency.walkers { walker.max_dogs = 3 }
  agency.homes[novak] = Home { owner: "Novak", address: "5 Orchard Close" }
  agency.dogs[pip].home = lind
  agency.dogs[milo].home = novak
  agency.keys[lind_key].holder = :walker(ben)
  agency.keys[KeyId(3)] = DoorKey { home: novak, number: 1, holder: :walker(ben) }
  Agency { ..agency, as_of: at_time(8, "7:00"), feuds: [] }
}

// The same morning, with only these stops. Rex lives with Okafor and Pip with Lind, and Ana has the
// one key to each.
pub fn two_homes(stops: [Stop]) -> Agency {
  var agency = Agency { ..agency_with(stops), as_of: at_time(8, "7:00"), feuds: [] }
  agency.dogs[pip].home = lind
  agency.keys[lind_key].holder = :walker(ana)
  agency
}

pub const marsh = ParkId(3)
pub const anas_afternoon = StopId(3)
pub const bens_afternoon = StopId(4)

// The homes of `agency_with`, early on Friday 8 January, with a third park.
pub fn friday_with(stops: [Stop]) -> Agency {
  var agency = Agency { ..agency_with(stops), as_of: on(:friday, "7:00") }
  agency.parks[marsh] = Park { name: "Marsh" }
  agency
}

// Ana and Ben are at the Heath from 9:30 to 10:30, and each has another walk at 13:00.
pub fn friday(rex_is_on: StopId = bens_afternoon) -> Agency {
  var agency = friday_with([
    walk(ana, :friday, "9:00", heath, []),
    walk(ben, :friday, "9:00", heath, []),
    walk(ana, :friday, "13:00", marsh, []),
    walk(ben, :friday, "13:00", common, []),
  ])
  agency.stops[rex_is_on].dogs = [rex]
  agency
}

pub fn outing_on(day: Int, stop: StopId) -> Outing { Outing { date: january(day), stop } }

pub fn pickup_on(day: Int, stop: StopId, dog: DogId) -> DatedPickup {
  DatedPickup { outing: outing_on(day, stop), dog }
}

pub const rex_to_ben =
  Change.by_date(:move_dog(pickup_on(11, anas_monday, rex), outing_on(11, bens_monday), 1))

// The board that these changes lead to, with no time passing.
pub fn after_all(steps: [Change], agency: Agency = three_homes()) -> Board {
  var board = changes.checked(agency)
  for change in steps { board = changes.applied(board, change, agency.as_of) }
  board
}

// A date's stops, as in "Ana 09:00 Heath Rex Pip", by walker and time.
pub fn stops_of(board: Board, day: Int) -> List<Text> {
  agency = board.agency
  dates.stops_on(agency, january(day))
    .values()
    .map(stop => {
      dogs = stop.dogs.map(dog => " {agency.dogs[dog].name}").join("")
      "{agency.walkers[stop.walker].name} {week.clock_text(stop.start)} {agency.site_name(stop.site)}{dogs}"
    })
    .sorted()
}

// The same answer about each of these handovers.
pub fn say_of_all(moves: [KeyMove], has_happened: Bool) -> Answers {
  Map.of(moves, move => (move, has_happened))
}

// When a weekly stop next happens, going by its slot alone.
pub fn next_period(agency: Agency, stop: StopId) -> Period {
  agency.stops[stop].slot().next(agency.now())
}

// The pickups of the next seven days that are approved, each with its key.
pub fn approved(board: Board) -> Map<Pickup, KeyId> {
  soon = board.approved.keys().filter(pickup => board.calendar.weeks_ahead(pickup.outing) == 0)
  Map.of(soon, pickup => (Pickup.of(pickup), board.approved[pickup]))
}

pub fn stranded(board: Board, weeks_ahead: Int = 0) -> List<Pickup> {
  board.stranded_in(weeks_ahead).map(pickup => Pickup.of(pickup))
}
