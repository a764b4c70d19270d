// How the dates that have been set stand up to a change to the usual week.
import time { Date }
import ./agency { Agency, DatePlan, DogId, Outing, Stop, StopId }
import ./changes { Refusal }
import ./date_changes
import ./dates { is_over }
import ./week { date_text }

// Records where each dated stop now is, so that it can stay if its weekly stop leaves that day.
pub fn refresh(edit agency: Agency) {
  for date in agency.dated.keys() {
    planned = dates.planned_on(agency, date)
    for id, edit dated in agency.dated[date].stops {
      if planned.get(id) is some(stop) { dated.stop = Stop { ..stop, dogs: dated.stop.dogs } }
    }
  }
}

// Lets go of a weekly stop that's about to be removed.
pub fn release_stop(edit agency: Agency, id: StopId) {
  for outing in still_to_come(agency) {
    dated = agency.dated[outing.date].stops[outing.stop]
    if dated.origin?.stop == id and (dated.is_edited or dates.has_dog_put_on(dated)) {
      moved = if dated.origin is some(from) and from.date != outing.date {
        " of {date_text(from.date)}"
      } else {
        ""
      }

      fail Refusal {
        reason: "{date_text(outing.date)} has changes to {agency.stop_name(id)}{moved}. Put that date back first.",
      }
    }
  }

  for _, edit plan in agency.dated {
    plan.stops.retain((_, dated) => dated.origin?.stop != id)
    plan.removed.retain(other => other != id)
  }
}

// The same for a walker or a park, which no weekly stop has any more.
pub fn release(edit agency: Agency, is_used: fn(Stop) -> Bool) {
  refresh(edit agency)
  for outing in still_to_come(agency) {
    stop = agency.dated[outing.date].stops[outing.stop].stop
    if is_used(stop) {
      fail Refusal {
        reason: "{date_text(outing.date)}: Change or remove {agency.name_of(stop)} first.",
      }
    }
  }

  for date, plan in copy agency.dated {
    for id, dated in plan.stops {
      if not is_used(dated.stop) { continue }

      // If the weekly stop was moved to a time that's over, it mustn't happen again.
      if dated.is_edited {
        date_changes.take_off(edit agency, Outing { date, stop: id })
      }

      agency.dated[date].stops.retain((other, _) => other != id)
    }
  }
}

pub fn release_dog(edit agency: Agency, id: DogId) {
  for _, edit plan in agency.dated {
    plan.set_dogs.retain(dog => dog != id)
    for _, edit dated in plan.stops {
      dated.set_dogs.retain(dog => dog != id)
      dated.stop.dogs.retain(dog => dog != id)
    }
  }
}

// The stops that something has been set for and that aren't over, by date.
fn still_to_come(agency: Agency) -> List<Outing> {
  agency.dated.keys().sorted().flat_map(date => {
    ahead = stops_ahead(agency, date)
    agency.dated[date].stops.keys().filter(id => ahead.has(id)).map(stop => Outing { date, stop })
  })
}

fn stops_ahead(agency: Agency, date: Date) -> Map<StopId, Stop> {
  var stops = dates.planned_on(agency, date)
  stops.retain((_, stop) => not is_over(agency, stop, date))
  stops
}

// The other dates that a dog or a stop may have been moved to or from, so that putting `date` back
// would leave it on both or on neither.
pub fn linked_to(agency: Agency, date: Date) -> List<Date> {
  plan = agency.dated.get(date) else return []
  agency.dated.keys().sorted().filter(other => {
    others = agency.dated[other]
    is_linked = plan.set_dogs.any(dog => {
      others.set_dogs.has(dog)
        and extra_walks(agency, dog, date) * extra_walks(agency, dog, other) < 0
    })
      or has_stop_from(others, date, plan)
      or has_stop_from(plan, other, others)
    other != date and other >= agency.as_of.date and is_linked
  })
}

// How many more walks than usual a dog has on a date. It's negative if there are fewer.
fn extra_walks(agency: Agency, dog: DogId, date: Date) -> Int {
  walks_of(dog, dates.planned_on(agency, date)).size
    - walks_of(dog, agency.usual_day(week.weekday(date))).size
}

fn has_stop_from(plan: DatePlan, date: Date, source: DatePlan) -> Bool {
  plan.stops.any((_, dated) => {
    dated.origin is some(origin) and origin.date == date and source.removed.has(origin.stop)
  })
}

// The dates on which what was set keeps out some of a change to the usual week.
pub fn held_back(before: Agency, after: Agency) -> List<Date> {
  if before.stops == after.stops { return [] }
  after.dated.keys().sorted().filter(date => {
    holds_stop_back(before, after, date)
      or keeps_stop_removed(before, after, date)
      or after.dated[date].set_dogs.any(dog => holds_dog_back(before, after, date, dog))
  })
}

fn holds_stop_back(before: Agency, after: Agency, date: Date) -> Bool {
  stops_ahead(after, date).any((id, stop) => {
    origin = after.dated[date].stops.get(id)?.origin else return false
    was = before.stops.get(origin.stop) else return false
    usual = after.stops.get(origin.stop) else return false
    come_or_gone =
      Set.of(was.dogs + usual.dogs).keys().filter(dog => was.dogs.has(dog) != usual.dogs.has(dog))
    (not was.is_placed_like(usual) and not stop.is_placed_like(usual))
      or come_or_gone.any(dog => stop.dogs.has(dog) != usual.dogs.has(dog))
      or (not has_same_order(was, usual) and not has_same_order(stop, usual))
  })
}

// Whether the dogs that are on both are collected in the same order.
fn has_same_order(one: Stop, other: Stop) -> Bool {
  one.dogs.filter(dog => other.dogs.has(dog)) == other.dogs.filter(dog => one.dogs.has(dog))
}

// A new dog isn't held back if the stop has only gone to another date.
fn keeps_stop_removed(before: Agency, after: Agency, date: Date) -> Bool {
  after.dated[date].removed.any(id => {
    was = before.stops.get(id) else return false
    usual = after.stops.get(id) else return false
    if usual.day != week.weekday(date) or is_over(after, usual, date) { return false }
    not was.is_placed_like(usual)
      or (usual.dogs.any(dog => not was.dogs.has(dog))
        and dates.moved_to(after, Outing { date, stop: id }) is none)
  })
}

// The dog misses a weekly walk that it has gained, or still goes out for one that it has lost.
fn holds_dog_back(before: Agency, after: Agency, date: Date, dog: DogId) -> Bool {
  day = week.weekday(date)
  was_usual = walks_of(dog, before.usual_day(day))
  usual = walks_of(dog, after.usual_day(day))
  was_on = walks_of(dog, dates.planned_on(before, date))
  is_on = walks_of(dog, stops_ahead(after, date))
  has_other_walk = is_on.any(id => not usual.has(id))
  usual.any(id => not (was_usual.has(id) or is_on.has(id) or is_over(after, after.stops[id], date)))
    or was_usual.any(
      id => not usual.has(id) and (is_on.has(id) or (has_other_walk and not was_on.has(id)))
    )
}

fn walks_of(dog: DogId, stops: Map<StopId, Stop>) -> List<StopId> {
  stops.keys().filter(id => stops[id].dogs.has(dog))
}
