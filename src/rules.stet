// The rules that every week's arrangement has to follow. Each is stated once for the prover, and
// has a check that says what breaks it.
import ./agency { Agency, DogId, DoorKey, Feud, Stop, StopId }

pub type Violation =
  | broken_link
  | feud(StopId, Feud)
  | too_many_dogs(StopId)
  | dog_listed_twice(StopId, DogId)
  | walker_double_booked(StopId, StopId)
  | dog_double_booked(StopId, StopId, DogId)

pub spec fn keeps_rivals_apart(agency: Agency) -> Bool {
  every _, stop in agency.stops {
    every feud in agency.feuds { not (stop.dogs.has(feud.dog) and stop.dogs.has(feud.rival)) }
  }
}

pub spec fn groups_fit(agency: Agency) -> Bool {
  every _, stop in agency.stops {
    agency.walkers.get(stop.walker) is some(walker) and stop.dogs.size <= walker.max_dogs
  }
}

pub spec fn lists_dogs_once(agency: Agency) -> Bool {
  every _, stop in agency.stops {
    every dog in stop.dogs { stop.dogs.count(listed => listed == dog) == 1 }
  }
}

// Two stops that are ever under way together have neither a walker nor a dog in common.
pub spec fn books_nobody_twice(agency: Agency) -> Bool {
  every id, stop in agency.stops {
    every other_id, other in agency.stops {
      if id != other_id and stop.slot().overlaps(other.slot()) {
        stop.walker != other.walker and every dog in stop.dogs { not other.dogs.has(dog) }
      }
    }
  }
}

pub spec fn follows_rules(agency: Agency) -> Bool {
  is_linked(agency)
    and keeps_rivals_apart(agency)
    and groups_fit(agency)
    and lists_dogs_once(agency)
    and books_nobody_twice(agency)
}

// Fails with the first rule that the agency breaks.
pub fn enforce(agency: Agency) {
  claim succeeds == follows_rules(agency)

  if not is_linked(agency) { fail Violation.broken_link }
  check_feuds(agency)
  check_repeats(agency)
  check_group_sizes(agency)
  check_bookings(agency)
}

// Whether every id stands for a record, and only walks have dogs. The rest of the program relies on
// this when it looks ids up.
pub fn is_linked(agency: Agency) -> Bool {
  agency.dogs.all((_, dog) => agency.homes.has(dog.home))
    and agency.feuds.all(feud => agency.dogs.has(feud.dog) and agency.dogs.has(feud.rival))
    and agency.keys.all((_, key) => is_key_linked(agency, key))
    and agency.stops.all((_, stop) => is_stop_linked(agency, stop))
}

fn is_key_linked(agency: Agency, key: DoorKey) -> Bool {
  agency.homes.has(key.home) and match key.holder {
    :office => true
    :walker(id) => agency.walkers.has(id)
  }
}

fn is_stop_linked(agency: Agency, stop: Stop) -> Bool {
  agency.walkers.has(stop.walker) and match stop.site {
    :office => stop.dogs.is_empty()
    :park(id) => agency.parks.has(id) and stop.dogs.all(dog => agency.dogs.has(dog))
  }
}

fn check_feuds(agency: Agency) {
  claim succeeds == keeps_rivals_apart(agency)

  for id, stop in agency.stops {
    for feud in agency.feuds {
      if stop.dogs.has(feud.dog) and stop.dogs.has(feud.rival) { fail Violation.feud(id, feud) }
    }
  }
}

fn check_repeats(agency: Agency) {
  claim succeeds == lists_dogs_once(agency)

  for id, stop in agency.stops {
    for dog in stop.dogs {
      if stop.dogs.count(listed => listed == dog) > 1 { fail Violation.dog_listed_twice(id, dog) }
    }
  }
}

fn check_group_sizes(agency: Agency) {
  claim succeeds == groups_fit(agency)

  for id, stop in agency.stops {
    if stop.dogs.size > agency.walkers[stop.walker].max_dogs { fail Violation.too_many_dogs(id) }
  }
}

fn check_bookings(agency: Agency) {
  claim succeeds == books_nobody_twice(agency)

  for id, stop in agency.stops {
    for other_id, other in agency.stops {
      if id == other_id or not stop.slot().overlaps(other.slot()) { continue }
      if stop.walker == other.walker { fail Violation.walker_double_booked(id, other_id) }
      if stop.dogs.first_where(dog => other.dogs.has(dog)) is some(shared) {
        fail Violation.dog_double_booked(id, other_id, shared)
      }
    }
  }
}

// `agency` is the one that broke the rule.
pub fn Violation.explain(self, agency: Agency) -> Text {
  match self {
    :broken_link => "An entry names something that isn't on the board, or an office visit has dogs."
    :feud(stop, feud) => {
      pair = "{agency.dogs[feud.dog].name} and {agency.dogs[feud.rival].name}"
      "{pair} don't get along, so they can't both be on {agency.stop_name(stop)}."
    }
    :too_many_dogs(stop) => {
      limit = agency.walkers[agency.stops[stop].walker].max_dogs
      "{agency.stop_name(stop)} would be over its limit of {limit.with_noun("dog", "dogs")}."
    }
    :dog_listed_twice(stop, dog) =>
      "{agency.dogs[dog].name} is already on {agency.stop_name(stop)}."
    :walker_double_booked(stop, other) =>
      "{agency.stop_name(stop)} would overlap {agency.stop_name(other)}."
    :dog_double_booked(stop, other, dog) => {
      both = "{agency.stop_name(stop)} and {agency.stop_name(other)}"
      "{agency.dogs[dog].name} can't be on {both} at once."
    }
  }
}
