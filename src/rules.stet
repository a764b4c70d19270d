// The rules that the usual week and every date have to follow. Each is stated once for the prover,
// and has a check that says what breaks it.
import time { Date }
import unicode { name_key }
import ./agency {
  Absence, Absentee, Agency, DatePlan, DogId, DoorKey, Feud, KeyId, Name, Stop, StopId, office_name,
}
import ./calendar { Calendar }
import ./dates
import ./week

pub type Violation =
  | broken_dog(DogId)
  | broken_feud(Feud)
  | broken_key(KeyId)
  | broken_stop(StopId)
  | broken_absence(Absence)
  | tag_taken(KeyId)
  | name_taken(Name)
  | feud(StopId, Feud)
  | too_many_dogs(StopId)
  | dog_listed_twice(StopId, DogId)
  | walker_double_booked(StopId, StopId)
  | dog_double_booked(StopId, StopId, DogId)
  // The ids are those of that date's stops.
  | on_date(Date, Violation)

// The usual week's stops, or one date's.
type Stops = Map<StopId, Stop>

// Every id stands for a record, and only walks have dogs. The rest of the program relies on this
// when it looks ids up.
pub spec fn is_linked(agency: Agency) -> Bool {
  agency.dogs.all((_, dog) => agency.homes.has(dog.home))
    and agency.feuds.all(feud => agency.dogs.has(feud.dog) and agency.dogs.has(feud.rival))
    and agency.keys.all((_, key) => is_key_linked(agency, key))
    and are_linked(agency, agency.stops)
    and agency.dated.all((_, plan) => is_plan_linked(agency, plan))
    and agency.absences.all(absence => is_on_board(agency, absence.who))
}

spec fn are_linked(agency: Agency, stops: Stops) -> Bool {
  stops.all((_, stop) => is_stop_linked(agency, stop))
}

spec fn is_plan_linked(agency: Agency, plan: DatePlan) -> Bool {
  plan.stops.all((_, dated) => is_stop_linked(agency, dated.stop))
}

// On a sheet, a copy of a key is only known by its home and the number on its tag.
pub spec fn tags_differ(agency: Agency) -> Bool {
  all_differ(agency.keys, key => (key.home, key.number))
}

// A sheet only has names to tell two walkers, parks, homes or housemates apart by.
pub spec fn names_differ(agency: Agency) -> Bool {
  all_differ(agency.walkers, walker => name_key(walker.name))
    and all_differ(agency.parks, park => name_key(park.name))
    and all_differ(agency.homes, home => name_key(home.owner))
    and all_differ(agency.dogs, dog => (dog.home, name_key(dog.name)))
}

// On a sheet, the office is both a holder of keys and a place.
pub spec fn office_stands_out(agency: Agency) -> Bool {
  (every _, walker in agency.walkers { name_key(walker.name) != name_key(office_name) })
    and every _, park in agency.parks { name_key(park.name) != name_key(office_name) }
}

spec fn all_differ<K: Key, V, L: Key>(records: Map<K, V>, label: fn(V) -> L) -> Bool {
  every id, record in records {
    every other_id, other in records { id == other_id or label(record) != label(other) }
  }
}

pub spec fn keeps_rivals_apart(agency: Agency, stops: Stops) -> Bool {
  every _, stop in stops {
    every feud in agency.feuds { not (stop.dogs.has(feud.dog) and stop.dogs.has(feud.rival)) }
  }
}

pub spec fn groups_fit(agency: Agency, stops: Stops) -> Bool {
  every _, stop in stops {
    agency.walkers.get(stop.walker) is some(walker) and stop.dogs.size <= walker.max_dogs
  }
}

pub spec fn lists_dogs_once(stops: Stops) -> Bool {
  every _, stop in stops {
    every dog in stop.dogs { stop.dogs.count(listed => listed == dog) == 1 }
  }
}

// Two stops that are ever under way together have neither a walker nor a dog in common.
pub spec fn books_nobody_twice(stops: Stops) -> Bool {
  every id, stop in stops {
    every other_id, other in stops {
      if id != other_id and stop.slot().overlaps(other.slot()) {
        stop.walker != other.walker and every dog in stop.dogs { not other.dogs.has(dog) }
      }
    }
  }
}

pub spec fn follows_rules(agency: Agency) -> Bool {
  is_linked(agency)
    and tags_differ(agency)
    and names_differ(agency)
    and office_stands_out(agency)
    and are_allowed(agency, agency.stops)
}

spec fn are_allowed(agency: Agency, stops: Stops) -> Bool {
  keeps_rivals_apart(agency, stops)
    and groups_fit(agency, stops)
    and lists_dogs_once(stops)
    and books_nobody_twice(stops)
}

pub spec fn follows_rules_by_date(agency: Agency, calendar: Calendar) -> Bool {
  every _, stops in calendar.days { are_linked(agency, stops) and are_allowed(agency, stops) }
}

// Fails with the first rule that the agency breaks.
pub fn enforce(agency: Agency) {
  claim succeeds == follows_rules(agency)

  check_links(agency)
  check_tags(agency)
  check_names(agency)
  check_office_name(agency)
  check_stops(agency, agency.stops)
}

// The same for the dates, soonest first.
pub fn enforce_by_date(agency: Agency, calendar: Calendar) {
  claim succeeds == follows_rules_by_date(agency, calendar)

  for date, stops in calendar.days {
    {
      check_stop_links(agency, stops)
      check_stops(agency, stops)
    } catch violation {
      fail Violation.on_date(date, violation)
    }
  }
}

fn check_stops(agency: Agency, stops: Stops) {
  claim succeeds == are_allowed(agency, stops)

  check_feuds(agency, stops)
  check_repeats(stops)
  check_group_sizes(agency, stops)
  check_bookings(stops)
}

fn check_stop_links(agency: Agency, stops: Stops) {
  claim succeeds == are_linked(agency, stops)

  for id, stop in stops {
    if not is_stop_linked(agency, stop) { fail Violation.broken_stop(id) }
  }
}

fn check_links(agency: Agency) {
  claim succeeds == is_linked(agency)

  for id, dog in agency.dogs {
    if not agency.homes.has(dog.home) { fail Violation.broken_dog(id) }
  }

  for feud in agency.feuds {
    if not (agency.dogs.has(feud.dog) and agency.dogs.has(feud.rival)) {
      fail Violation.broken_feud(feud)
    }
  }

  for id, key in agency.keys {
    if not is_key_linked(agency, key) { fail Violation.broken_key(id) }
  }

  check_stop_links(agency, agency.stops)
  for date, plan in agency.dated { check_plan_links(agency, date, plan) }

  for absence in agency.absences {
    if not is_on_board(agency, absence.who) { fail Violation.broken_absence(absence) }
  }
}

fn check_plan_links(agency: Agency, date: Date, plan: DatePlan) {
  claim succeeds == is_plan_linked(agency, plan)

  for id, dated in plan.stops {
    if not is_stop_linked(agency, dated.stop) { fail Violation.on_date(date, :broken_stop(id)) }
  }
}

fn is_on_board(agency: Agency, who: Absentee) -> Bool {
  match who {
    :dog(id) => agency.dogs.has(id)
    :walker(id) => agency.walkers.has(id)
  }
}

fn is_key_linked(agency: Agency, key: DoorKey) -> Bool {
  agency.homes.has(key.home) and match key.holder {
    :office => true
    :walker(id) => agency.walkers.has(id)
  }
}

fn is_stop_linked(agency: Agency, stop: Stop) -> Bool {
  agency.walkers.has(stop.walker) and match stop.site {
    :office => stop.dogs.is_empty()
    :park(id) => agency.parks.has(id) and stop.dogs.all(dog => agency.dogs.has(dog))
  }
}

fn check_tags(agency: Agency) {
  claim succeeds == tags_differ(agency)

  if first_repeat(agency.keys, key => (key.home, key.number)) is some(id) {
    fail Violation.tag_taken(id)
  }
}

fn check_names(agency: Agency) {
  claim succeeds == names_differ(agency)

  if first_repeat(agency.walkers, walker => name_key(walker.name)) is some(id) {
    fail Violation.name_taken(agency.walkers[id].name)
  }

  if first_repeat(agency.parks, park => name_key(park.name)) is some(id) {
    fail Violation.name_taken(agency.parks[id].name)
  }

  if first_repeat(agency.homes, home => name_key(home.owner)) is some(id) {
    fail Violation.name_taken(agency.homes[id].owner)
  }

  if first_repeat(agency.dogs, dog => (dog.home, name_key(dog.name))) is some(id) {
    fail Violation.name_taken(agency.dogs[id].name)
  }
}

fn check_office_name(agency: Agency) {
  claim succeeds == office_stands_out(agency)

  for _, walker in agency.walkers {
    if name_key(walker.name) == name_key(office_name) { fail Violation.name_taken(walker.name) }
  }

  for _, park in agency.parks {
    if name_key(park.name) == name_key(office_name) { fail Violation.name_taken(park.name) }
  }
}

// The first record that has the same label as an earlier one.
fn first_repeat<K: Key + Copy, V, L: Key + Copy>(records: Map<K, V>, label: fn(V) -> L) -> K? {
  claim (result is none) == all_differ(records, label)

  var seen = Map<L, K>()
  for id, record in records {
    invariant every done, earlier in records { _rest.has(done) or seen.get(label(earlier)) == done }
    invariant every taken, done in seen {
      not _rest.has(done) and records.get(done) is some(earlier) and label(earlier) == taken
    }

    if seen.put(label(record), id) is not none { return id }
  }

  none
}

fn check_feuds(agency: Agency, stops: Stops) {
  claim succeeds == keeps_rivals_apart(agency, stops)

  for id, stop in stops {
    for feud in agency.feuds {
      if stop.dogs.has(feud.dog) and stop.dogs.has(feud.rival) { fail Violation.feud(id, feud) }
    }
  }
}

fn check_repeats(stops: Stops) {
  claim succeeds == lists_dogs_once(stops)

  for id, stop in stops {
    for dog in stop.dogs {
      if stop.dogs.count(listed => listed == dog) > 1 { fail Violation.dog_listed_twice(id, dog) }
    }
  }
}

fn check_group_sizes(agency: Agency, stops: Stops) {
  claim succeeds == groups_fit(agency, stops)

  for id, stop in stops {
    if stop.dogs.size > agency.walkers[stop.walker].max_dogs { fail Violation.too_many_dogs(id) }
  }
}

fn check_bookings(stops: Stops) {
  claim succeeds == books_nobody_twice(stops)

  for id, stop in stops {
    for other_id, other in stops {
      if id == other_id or not stop.slot().overlaps(other.slot()) { continue }
      if stop.walker == other.walker { fail Violation.walker_double_booked(id, other_id) }
      if stop.dogs.first_where(dog => other.dogs.has(dog)) is some(shared) {
        fail Violation.dog_double_booked(id, other_id, shared)
      }
    }
  }
}

// `agency` is the one that broke the rule.
pub fn Violation.explain(self, agency: Agency) -> Text {
  match self {
    // Only a file that was edited by hand has these, so they go by the ids that are in it.
    :broken_dog(id) => "Dog {Int(id)} names a home that isn't on the board."
    :broken_feud(feud) =>
      "The feud of dogs {Int(feud.dog)} and {Int(feud.rival)} names one that isn't on the board."
    :broken_key(id) => "Key {Int(id)} names a home or a walker that isn't on the board."
    :broken_stop(id) => "Stop {Int(id)} names a walker, a park or a dog that isn't on the board, or is an office visit with dogs."
    :broken_absence(absence) => "The absence from {absence.first} to {absence.last} names a dog or a walker that isn't on the board."
    :tag_taken(key) =>
      "Two copies are tagged {agency.key_name(key)}. Give each a number of its own."
    :name_taken(name) => "The name {name} is taken. Add something to tell the two apart."
    :feud(stop, feud) => {
      pair = "{agency.dogs[feud.dog].name} and {agency.dogs[feud.rival].name}"
      "{pair} don't get along, so they can't both be on {agency.stop_name(stop)}."
    }
    :too_many_dogs(stop) => {
      limit = agency.walkers[agency.stops[stop].walker].max_dogs
      "{agency.stop_name(stop)} would be over its limit of {limit.with_noun("dog", "dogs")}."
    }
    :dog_listed_twice(stop, dog) =>
      "{agency.dogs[dog].name} is already on {agency.stop_name(stop)}."
    :walker_double_booked(stop, other) =>
      "{agency.stop_name(stop)} would overlap {agency.stop_name(other)}."
    :dog_double_booked(stop, other, dog) => {
      both = "{agency.stop_name(stop)} and {agency.stop_name(other)}"
      "{agency.dogs[dog].name} can't be on {both} at once."
    }
    :on_date(date, violation) => {
      that_day = Agency { ..agency, stops: dates.stops_on(agency, date) }
      "{week.date_text(date)}: {violation.explain(that_day)}"
    }
  }
}
