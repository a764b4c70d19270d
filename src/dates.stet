// Each date as it really is: the usual week, with what's been set for that date, and without the
// dogs that are away.
import time { Date }
import ./agency { Absence, Agency, DatePlan, DatedStop, DogId, Outing, Stop, StopId, is_away }
import ./week { Day }

pub spec fn has_no_dog_away(absences: [Absence], stop: Stop, date: Date) -> Bool {
  every dog in stop.dogs { not is_away(absences, :dog(dog), date) }
}

// A date's stops, including those that are over. A dog that's away is on none of them, but a walker
// who's away still has theirs.
pub fn stops_on(agency: Agency, date: Date) -> Map<StopId, Stop> {
  claim every _, stop in result { has_no_dog_away(agency.absences, stop, date) }

  var stops = planned_on(agency, date)
  for _, edit stop in stops {
    stop.dogs.retain(dog => not is_away(agency.absences, :dog(dog), date))
  }

  stops
}

// The same, if nobody were away.
pub fn planned_on(agency: Agency, date: Date) -> Map<StopId, Stop> {
  day = week.weekday(date)
  var stops = agency.usual_day(day)
  plan = agency.dated.get(date) else return stops
  stops.retain((id, _) => not plan.removed.has(id))
  for _, edit stop in stops { stop.dogs.retain(dog => not plan.set_dogs.has(dog)) }
  for id, dated in plan.stops {
    if as_it_stands(agency.stops, plan, dated, day) is some(stop) { stops[id] = stop }
  }

  stops
}

// What was set, and the rest from the weekly stop. If that has moved to another day, this one only
// stays for what was set.
fn as_it_stands(weekly: Map<StopId, Stop>, plan: DatePlan, dated: DatedStop, day: Day) -> Stop? {
  left = Stop { ..dated.stop, day }
  origin = dated.origin else return left
  usual = weekly.get(origin.stop) else return left
  is_here = dated.is_edited or usual.day == day
  if not is_here and not has_dog_put_on(dated) { return none }

  set_dogs = plan.set_dogs + dated.set_dogs
  var dogs = usual.dogs.filter(dog => is_here and not set_dogs.has(dog))
  for position, dog in left.dogs {
    if set_dogs.has(dog) { dogs.insert(min(position, dogs.size), dog) }
  }

  if is_here and not dated.is_edited { Stop { ..usual, dogs } } else { Stop { ..left, dogs } }
}

pub fn has_dog_put_on(dated: DatedStop) -> Bool {
  dated.stop.dogs.any(dog => dated.set_dogs.has(dog))
}

// Where a weekly stop went, if it was moved from that date to another.
pub fn moved_to(agency: Agency, origin: Outing) -> Outing? {
  for date, plan in agency.dated {
    for id, dated in plan.stops {
      if date != origin.date and dated.origin == origin { return Outing { date, stop: id } }
    }
  }

  none
}

// Whether the usual week has that dog on that stop, with the same walker, day, times and park.
pub fn is_usual(agency: Agency, id: StopId, stop: Stop, dog: DogId) -> Bool {
  agency.stops.get(id) is some(usual) and usual.dogs.has(dog) and usual.is_placed_like(stop)
}

pub fn is_over(agency: Agency, stop: Stop, date: Date) -> Bool {
  stop.period(date).end <= agency.now()
}

// When a weekly stop next happens, or would if it weren't off. It may be under way.
pub fn next_outing(agency: Agency, id: StopId) -> Outing {
  usual = agency.stops[id]
  date = week.next_date(usual.day, agency.as_of.date)
  stop = if agency.dated.get(date)?.stops.get(id) is some(dated) and dated.is_edited {
    dated.stop
  } else {
    usual
  }

  Outing {
    date: if is_over(agency, stop, date) { week.days_after(date, 7) } else { date },
    stop: id,
  }
}
