// Everything that the manager can set for a date. None of it touches the usual week.
import time { Date }
import ./agency { Absentee, Agency, DatePlan, DatedStop, DogId, Outing, Stop, StopId, is_away }
import ./calendar { DatedPickup }
import ./changes { Refusal, new_stop_id }
import ./dates { is_over }
import ./week { date_text }

// A stop's day goes by its date, and an edit leaves its dogs as they are. A position counts the
// dogs that are away too.
pub type DateChange =
  | add_stop(Date, Stop)
  | add_visits(List<Visit>, to_approve: DatedPickup)
  | edit_stop(Outing, to: Date, Stop)
  | remove_stop(Outing)
  | add_pickup(DatedPickup)
  | move_dog(DatedPickup, to: Outing, position: Size)
  | remove_pickup(DatedPickup)
  | reset(Date)

pub data Visit { date: Date, stop: Stop }

pub const over = "That stop is over, so it can't be changed."

pub spec fn DateChange.concerns(self, date: Date) -> Bool {
  match self {
    :add_stop(only, _) | :reset(only) => date == only
    :add_visits(visits, _) => any visit in visits { visit.date == date }
    :edit_stop(from, to, _) => date == from.date or date == to
    :remove_stop(outing) => date == outing.date
    :add_pickup(pickup) | :remove_pickup(pickup) => date == pickup.outing.date
    :move_dog(pickup, to, _) => date == pickup.outing.date or date == to.date
  }
}

pub fn apply(edit agency: Agency, change: DateChange) {
  claim identical(agency, Agency { ..old agency, dated: agency.dated })
  claim every date: Date {
    change.concerns(date) or identical(agency.dated.get(date), (old agency).dated.get(date))
  }

  match change {
    :add_stop(date, stop) => add_stop(edit agency, date, stop)
    :add_visits(visits, _) => for visit in visits { add_stop(edit agency, visit.date, visit.stop) }
    :edit_stop(outing, to, stop) => edit_stop(edit agency, outing, to, stop)
    :remove_stop(outing) => {
      _ = changeable(agency, outing)
      take_off(edit agency, outing)
    }
    :add_pickup(pickup) => {
      walk = changeable(agency, pickup.outing)
      check_can_join(agency, pickup.dog, walk, pickup.outing.date)
      set_dogs_on(edit agency, pickup.outing, pickup.dog, walk.dogs + [pickup.dog])
    }
    :move_dog(pickup, to, position) => move_dog(edit agency, pickup, to, position)
    :remove_pickup(pickup) => remove_pickup(edit agency, pickup)
    :reset(date) => reset(edit agency, date)
  }
}

// The stop as it's planned, unless it's too late to change it.
fn changeable(agency: Agency, outing: Outing) -> Stop {
  stop = copy dates.planned_on(agency, outing.date).get(outing.stop)
    else fail Refusal { reason: over }
  if is_over(agency, stop, outing.date) { fail Refusal { reason: over } }
  stop
}

fn check_present(agency: Agency, who: Absentee, date: Date) {
  if is_away(agency.absences, who, date) {
    fail Refusal { reason: "{agency.absentee_name(who)} is away on {date_text(date)}." }
  }
}

fn check_can_join(agency: Agency, dog: DogId, walk: Stop, date: Date) {
  check_present(agency, :dog(dog), date)
  check_present(agency, :walker(walk.walker), date)
  check_time(agency, Stop { ..walk, dogs: [dog] }, date)
}

// The rules leave out the stops that are over, so a clash with one of those is caught here.
fn check_time(agency: Agency, stop: Stop, date: Date) {
  if is_over(agency, stop, date) {
    fail Refusal { reason: "That time on {date_text(date)} is already over." }
  }

  for _, other in dates.stops_on(agency, date) {
    is_shared = other.walker == stop.walker or other.dogs.any(dog => stop.dogs.has(dog))
    if is_shared
        and is_over(agency, other, date)
        and other.period(date).end > stop.period(date).start {
      fail Refusal {
        reason: "{date_text(date)}: {agency.name_of(stop)} would overlap {agency.name_of(other)}.",
      }
    }
  }
}

fn add_stop(edit agency: Agency, date: Date, stop: Stop) {
  added = Stop { ..stop, day: week.weekday(date) }
  check_present(agency, :walker(added.walker), date)
  check_time(agency, added, date)
  put(edit agency, Outing { date, stop: new_stop_id(agency) }, DatedStop { stop: added })
}

fn edit_stop(edit agency: Agency, outing: Outing, date: Date, wanted: Stop) {
  before = changeable(agency, outing)
  stop = Stop { ..wanted, day: week.weekday(date), dogs: before.dogs }
  is_same_date = date == outing.date
  if is_same_date and stop == before { return }
  if not is_same_date or stop.walker != before.walker {
    check_present(agency, :walker(stop.walker), date)
  }

  check_time(agency, stop, date)
  var dated = DatedStop { ..entry_for(agency, outing, stop), is_edited: true }

  // It takes along the dogs that it has, and no others.
  if dated.origin is some(origin) and agency.stops.get(origin.stop) is some(usual) {
    for dog in usual.dogs.filter(dog => not stop.dogs.has(dog)) { dated.set_dogs.push_unique(dog) }
  }

  if is_same_date { return put(edit agency, outing, dated) }
  dated = with_dates_dogs(agency, outing.date, dated)
  take_off(edit agency, outing)

  // If it's back where it came from, it's that date's own stop again.
  home = dated.origin else outing
  is_back =
    home.date == date and agency.dated.get(date) is some(plan) and plan.removed.has(home.stop)
  put(edit agency, if is_back { home } else { Outing { date, stop: new_stop_id(agency) } }, dated)
}

fn move_dog(edit agency: Agency, pickup: DatedPickup, to: Outing, position: Size) {
  walk = changeable(agency, to)
  var dogs = copy walk.dogs
  if to == pickup.outing {
    dogs.retain(dog => dog != pickup.dog)
  } else {
    check_can_join(agency, pickup.dog, walk, to.date)
    remove_pickup(edit agency, pickup)
  }

  dogs.insert(position, pickup.dog)
  if dogs != walk.dogs { set_dogs_on(edit agency, to, pickup.dog, dogs) }
}

fn remove_pickup(edit agency: Agency, pickup: DatedPickup) {
  dogs = changeable(agency, pickup.outing).dogs.filter(dog => dog != pickup.dog)
  set_dogs_on(edit agency, pickup.outing, pickup.dog, dogs)
}

// Gives a walk these dogs, of which only `dog` has come, gone or moved. From then on, that dog's
// walks on this date are as they're left.
fn set_dogs_on(edit agency: Agency, outing: Outing, dog: DogId, dogs: [DogId]) {
  planned = dates.planned_on(agency, outing.date)
  var plan = copy agency.dated.get(outing.date) else DatePlan {}
  for _, edit dated in plan.stops { dated.stop.dogs.retain(other => other != dog) }
  for id, stop in planned {
    if id == outing.stop or stop.dogs.has(dog) or plan.stops.has(id) {
      plan.stops[id] = entry_for(agency, Outing { ..outing, stop: id }, stop)
    }
  }

  plan.set_dogs.push_unique(dog)
  plan.stops[outing.stop].set_dogs.push_unique(dog)
  plan.stops[outing.stop].stop.dogs = copy dogs
  agency.dated[outing.date] = plan
}

// A date's stops that are still to come, but whose usual time is over, on this date or an earlier
// one.
pub fn postponed(agency: Agency, date: Date) -> Map<StopId, Stop> {
  var stops = dates.planned_on(agency, date)
  stops.retain((id, stop) => {
    origin = agency.dated.get(date)?.stops.get(id)?.origin else return false
    usual = agency.stops.get(origin.stop) else return false
    usual.day == week.weekday(origin.date)
      and is_over(agency, usual, origin.date)
      and not is_over(agency, stop, date)
  })

  stops
}

// The stops that are over stay as they were, and so do those that it's too late to put back.
fn reset(edit agency: Agency, date: Date) {
  plan = agency.dated.get(date)
    else fail Refusal { reason: "Nothing has been set for {date_text(date)}." }
  var kept = DatePlan {
    removed: plan.removed.filter(
      id => agency.stops.get(id) is some(stop) and is_over(agency, stop, date)
    ),
  }

  staying = postponed(agency, date)
  for id, stop in dates.planned_on(agency, date) {
    if not (is_over(agency, stop, date) or staying.has(id)) { continue }
    kept.stops[id] =
      with_dates_dogs(agency, date, entry_for(agency, Outing { date, stop: id }, stop))
  }

  if kept == DatePlan {} { agency.dated.swap_remove(date) } else { agency.dated[date] = kept }
  for _, stop in dates.stops_on(agency, date) {
    if not is_over(agency, stop, date) { check_time(agency, stop, date) }
  }
}

// What's been set for a stop, if anything, with `stop` as how it's left.
fn entry_for(agency: Agency, outing: Outing, stop: Stop) -> DatedStop {
  known = agency.dated.get(outing.date)?.stops.get(outing.stop)
    else return DatedStop { stop, origin: outing }
  DatedStop { ..known, stop }
}

// Makes a stop keep to the dogs that were set for its date, once it's no longer part of that plan.
fn with_dates_dogs(agency: Agency, date: Date, take dated: DatedStop) -> DatedStop {
  plan = agency.dated.get(date) else return dated
  for dog in plan.set_dogs { dated.set_dogs.push_unique(dog) }
  dated
}

fn put(edit agency: Agency, outing: Outing, take dated: DatedStop) {
  edit plan = agency.dated.get_or_insert(outing.date, DatePlan {})
  plan.removed.retain(id => id != outing.stop)
  plan.stops[outing.stop] = dated
}

pub fn take_off(edit agency: Agency, outing: Outing) {
  edit plan = agency.dated.get_or_insert(outing.date, DatePlan {})
  plan.stops.retain((id, _) => id != outing.stop)
  if agency.stops.has(outing.stop) { plan.removed.push_unique(outing.stop) }
}
