// Everything that the manager has entered. This is plain data, which may break the agency's rules
// while a change is being tried out. rules.stet judges it.
import json { Json }
import time { Date }
import unicode
import ./week { Day, Instant, LocalTime, Minute, Period, Slot, minutes_per_day }

pub type WalkerId = distinct Int
pub type ParkId = distinct Int
pub type HomeId = distinct Int
pub type DogId = distinct Int
pub type KeyId = distinct Int
pub type StopId = distinct Int

pub type Name = Text where not it.is_blank(), "can't be blank"
pub type Count = Int where it >= 1

pub data Walker { name: Name, max_dogs: Count }
pub data Park { name: Name }
pub data Home { owner: Name, address: Text }
pub data Dog { name: Name, home: HomeId }

// Two dogs that don't get along, in either order.
pub data Feud { dog: DogId, rival: DogId } where dog != rival

pub type Holder = office | walker(WalkerId)
pub type Site = office | park(ParkId)

// One copy of a home's key. `number` is what's written on its tag.
pub data DoorKey {
  home: HomeId,
  number: Count,
  holder: Holder,
  // When it was handed to `holder`. If it was put there by an edit, it counts as there all along.
  received_at: Instant? = none,
}

// The key can be passed from `at`, and the two part at `until`.
pub data Handover { from: Holder, to: Holder, site: Site, at: Instant, until: Instant }

pub data KeyMove { key: KeyId, handover: Handover }

// A walker has to have one of a home's keys for all of this period.
pub data Need { holder: Holder, period: Period }

// Something that the sheets say a copy of a key will do.
pub type Task = pass(Handover) | serve(Need)
pub data Promise { key: KeyId, task: Task }

// All that the sheets say about one home's keys before `until`, in order of time.
pub data Promises { list: List<Promise>, until: Instant }

// An entry in a walker's week: a group walk if it's at a park, and otherwise an office visit. The
// walker collects `dogs` in order for `travel` minutes, spends `stay` minutes at the site, and
// takes `travel` minutes more to bring them home.
pub data Stop {
  walker: WalkerId,
  day: Day,
  start: Minute,
  travel: Minute,
  stay: Minute,
  site: Site,
  dogs: List<DogId> = [],
} where stay > 0 and start + 2 * travel + stay <= minutes_per_day

// One date's occurrence of a stop.
pub data Outing { date: Date, stop: StopId }

// A stop that something has been set for on one date.
pub data DatedStop {
  // As the manager left it, with any dogs that are away.
  stop: Stop,
  // The weekly stop that it follows, and the date that it has that on. It's none if it was added.
  origin: Outing? = none,
  // Whether its walker, times and site were set. If not, they're the weekly stop's.
  is_edited: Bool = false,
  // The dogs that were put on it or taken off it. The others come and go with the weekly stop.
  set_dogs: List<DogId> = [],
}

// All that has been set for one date. A stop that was added or moved here has an id of its own.
pub data DatePlan {
  stops: Map<StopId, DatedStop> = Map(),
  // The weekly stops that were removed, or moved to another date.
  removed: List<StopId> = [],
  // These dogs are only on the stops above that list them, whatever the usual week says.
  set_dogs: List<DogId> = [],
}

pub type Absentee = dog(DogId) | walker(WalkerId)

// Both dates are included.
pub data Absence { who: Absentee, first: Date, last: Date }
  where first.day_number() <= last.day_number(), "can't end before it starts"

pub data Agency {
  // When each key was with its `holder`. Keys are traced from then on.
  as_of: LocalTime,
  walkers: Map<WalkerId, Walker> = Map(),
  parks: Map<ParkId, Park> = Map(),
  homes: Map<HomeId, Home> = Map(),
  dogs: Map<DogId, Dog> = Map(),
  feuds: List<Feud> = [],
  keys: Map<KeyId, DoorKey> = Map(),
  stops: Map<StopId, Stop> = Map(),
  dated: Map<Date, DatePlan> = Map(),
  absences: List<Absence> = [],
  // The handovers that may have happened, since their time on the sheets is before `as_of`. Each
  // keeps that time for as long as the plan has it.
  unconfirmed: List<KeyMove> = [],
  // The handovers that no walker was told of, since their meeting was over when they were saved.
  untold: List<KeyMove> = [],
  // For each home whose sheets would change if its keys were traced afresh, what to keep to.
  promised: Map<HomeId, Promises> = Map(),
}

pub Agency is Json { is_saved = true }

pub const office_name = "the office"
pub const usual_visit_minutes = 15

// Such a key is too late for the walk, since the pickups come first.
pub fn DoorKey.came_during(self, walk: Period) -> Bool {
  @received_at is some(at) and walk.start <= at < walk.end
}

pub fn Task.start(self) -> Instant {
  match self {
    :pass(handover) => handover.at
    :serve(need) => need.period.start
  }
}

pub fn Stop.office_visit(walker: WalkerId, day: Day, start: Minute) -> Stop {
  Stop { walker, day, start, travel: 0, stay: usual_visit_minutes, site: :office }
}

// From the first pickup until the last dog is home.
pub fn Stop.slot(self) -> Slot {
  start = Int(@day) * minutes_per_day + @start
  Slot { start, end: start + 2 * @travel + @stay }
}

// Whether the two have the same walker, day, times and site.
pub fn Stop.is_placed_like(self, other: Stop) -> Bool {
  Stop { ..self, dogs: [] } == Stop { ..other, dogs: [] }
}

// From the first pickup until the last dog is home, on one date.
pub fn Stop.period(self, date: Date) -> Period {
  start = week.midnight(date) + @start
  Period { start, end: start + 2 * @travel + @stay }
}

// The part that's spent at the park or the office.
pub fn Stop.on_site(self, date: Date) -> Period {
  start = week.midnight(date) + @start + @travel
  Period { start, end: start + @stay }
}

pub fn is_away(absences: [Absence], who: Absentee, date: Date) -> Bool {
  absences.any(absence => {
    absence.who == who
      and absence.first.day_number() <= date.day_number() <= absence.last.day_number()
  })
}

// A walker's stops among those of one day, in order.
pub fn day_plan(stops: Map<StopId, Stop>, walker: WalkerId) -> List<StopId> {
  stops.keys().filter(id => stops[id].walker == walker).sorted_by(id => stops[id].start)
}

pub fn Agency.now(self) -> Instant { @as_of.instant() }

// The usual week's stops on one day.
pub fn Agency.usual_day(self, day: Day) -> Map<StopId, Stop> {
  var found = Map<StopId, Stop>()
  for id, stop in @stops {
    if stop.day == day { found[id] = stop }
  }

  found
}

pub fn Agency.keys_of(self, home: HomeId) -> List<KeyId> {
  @keys.keys().filter(id => @keys[id].home == home)
}

pub fn Agency.dogs_of(self, home: HomeId) -> List<DogId> {
  @dogs.keys().filter(id => @dogs[id].home == home)
}

pub fn Agency.rivals_of(self, dog: DogId) -> List<DogId> {
  @feuds.filter_map(feud => {
    if feud.dog == dog {
      some(feud.rival)
    } else if feud.rival == dog {
      some(feud.dog)
    } else {
      none
    }
  })
}

// Those that aren't over, soonest first.
pub fn Agency.absences_of(self, who: Absentee) -> List<Absence> {
  @absences
    .filter(absence => absence.who == who and absence.last >= @as_of.date)
    .sorted_by(absence => (absence.first, absence.last))
}

pub fn Agency.walkers_by_name(self) -> List<WalkerId> { by_name(@walkers, walker => walker.name) }
pub fn Agency.parks_by_name(self) -> List<ParkId> { by_name(@parks, park => park.name) }
pub fn Agency.homes_by_name(self) -> List<HomeId> { by_name(@homes, home => home.owner) }
pub fn Agency.dogs_by_name(self) -> List<DogId> { by_name(@dogs, dog => dog.name) }

// The office, and then the walkers by name.
pub fn Agency.holders(self) -> List<Holder> {
  [Holder.office] + @walkers_by_name().map(id => Holder.walker(id))
}

pub fn Agency.keys_by_name(self) -> List<KeyId> {
  claim every id: KeyId { result.has(id) == @keys.has(id) }

  by_name(@keys, key => "{@homes[key.home].owner} {key.number}")
}

fn by_name<K: Key + Copy, V>(records: Map<K, V>, name: fn(V) -> Text) -> List<K> {
  claim every id: K { result.has(id) == records.has(id) }

  named = records.map((id, record) => (unicode.name_key(name(record)), id))
  named.sorted_by(entry => entry.0[..]).map(entry => entry.1)
}

pub fn Agency.holder_name(self, holder: Holder) -> Str {
  if holder is :walker(id) { @walkers[id].name } else { office_name }
}

pub fn Agency.site_name(self, site: Site) -> Str {
  if site is :park(id) { @parks[id].name } else { office_name }
}

pub fn Agency.absentee_name(self, who: Absentee) -> Str {
  match who {
    :dog(id) => @dogs[id].name
    :walker(id) => @walkers[id].name
  }
}

// As in "Okafor key 1".
pub fn Agency.key_name(self, id: KeyId) -> Text {
  "{@homes[@keys[id].home].owner} key {@keys[id].number}"
}

// As in "Ana's Mon 09:00 walk".
pub fn Agency.stop_name(self, id: StopId) -> Text { @name_of(@stops[id]) }

pub fn Agency.name_of(self, stop: Stop) -> Text {
  kind = if stop.site is :office { "office visit" } else { "walk" }
  "{@walkers[stop.walker].name}'s {stop.day.title} {week.clock_text(stop.start)} {kind}"
}
