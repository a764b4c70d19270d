// The walks that a change costs a dog, or gives it a second time, because another walk is over.
import time { Date }
import ./agency { Agency, DogId, Outing, Stop, is_away }
import ./calendar { DatedPickup }
import ./changes { Change }
import ./dates { is_over }
import ./week { LocalTime }

pub type Outcome = lost | repeated
pub data Swap { outcome: Outcome, dog: DogId, date: Date }

// Both agencies are judged at `now`, so the passing of time swaps nothing, and nor does a check-in.
pub fn find(before: Agency, after: Agency, change: Change, now: LocalTime) -> List<Swap> {
  if change is :check_in { return [] }
  (unchanged, changed) = (Agency { ..before, as_of: now }, Agency { ..after, as_of: now })
  lost(unchanged, changed, newly_missing_out(unchanged, changed, change))
    + repeated(unchanged, changed)
}

// The dogs that the change puts down for a walk that they can no longer go on.
fn newly_missing_out(before: Agency, after: Agency, change: Change) -> List<DogId> {
  today = after.as_of.date

  // Only an undo can alter a date that has passed.
  past = before.dated.keys().filter(date => change is :restore(_) and date < today)
  var had = Set<DatedPickup>(), has = List<DatedPickup>()
  for date in past + [today] {
    had.extend(pickups_on(before, date, stop => is_over(before, stop, date)))
    has += pickups_on(after, date, stop => is_over(after, stop, date))
  }

  if not change.is_dated() {
    had.extend(gone_from_their_dates(before))
    has += gone_from_their_dates(after)
  }

  // `r` takes a dog off the walk that it was moved to, even if it can't go back to its own.
  if change is :by_date(:reset(date)) {
    has += left_off(after, today, usual => is_over(after, usual, today))
    has += left_off(after, date, _ => true)
  }

  Set.of(has.filter(pickup => not had.has(pickup)).map(pickup => pickup.dog)).keys()
}

// The usual pickups whose walk was called off, or moved to a time that's over. The two can't be
// told apart once that time's date is forgotten.
fn gone_from_their_dates(agency: Agency) -> List<DatedPickup> {
  var found = List<DatedPickup>()
  for date, plan in agency.dated {
    for id in plan.removed {
      outing = Outing { date, stop: id }
      usual = agency.stops.get(id) else continue
      is_to_come = dates.moved_to(agency, outing) is some(moved)
        and dates.planned_on(agency, moved.date).get(moved.stop) is some(stop)
        and not is_over(agency, stop, moved.date)
      if not is_to_come { found += usual.dogs.map(dog => DatedPickup { outing, dog }) }
    }
  }

  found
}

// The usual pickups of these walks that a date doesn't have.
fn left_off(agency: Agency, date: Date, is_wanted: fn(Stop) -> Bool) -> List<DatedPickup> {
  kept = Set.of(pickups_on(agency, date, _ => true))
  pickups_on(Agency { ..agency, dated: Map() }, date, is_wanted)
    .filter(pickup => not kept.has(pickup))
}

// The dates on which these dogs lose a walk, unless they gain one in the same seven dates.
fn lost(before: Agency, after: Agency, dogs: [DogId]) -> List<Swap> {
  if dogs.is_empty() { return [] }
  var found = List<Swap>()
  for page in calendar.shown_dates(after).chunks(7) {
    had = page.flat_map(date => to_come(before, date))
    has = page.flat_map(date => to_come(after, date))
    for dog in dogs.filter(dog => walks_of(dog, has) < walks_of(dog, had)) {
      for date in page {
        if walks_of(dog, has, date) < walks_of(dog, had, date) {
          found.push(Swap { outcome: :lost, dog, date })
        }
      }
    }
  }

  found
}

// The dogs that have been out today on a walk which is now to come instead.
fn repeated(before: Agency, after: Agency) -> List<Swap> {
  date = after.as_of.date
  (went, still_went) = (walked_today(before), walked_today(after))
  (had, has) = (to_come(before, date), to_come(after, date))
  Set.of(went.map(pickup => pickup.dog))
    .keys()
    .filter(dog => {
      walks_of(dog, still_went) < walks_of(dog, went) and walks_of(dog, has) > walks_of(dog, had)
    })
    .map(dog => Swap { outcome: :repeated, dog, date })
}

fn walked_today(agency: Agency) -> List<DatedPickup> {
  today = agency.as_of.date
  pickups_on(agency, today, stop => {
    is_over(agency, stop, today) and not is_away(agency.absences, :walker(stop.walker), today)
  })
}

fn to_come(agency: Agency, date: Date) -> List<DatedPickup> {
  pickups_on(agency, date, stop => not is_over(agency, stop, date))
}

fn pickups_on(agency: Agency, date: Date, is_wanted: fn(Stop) -> Bool) -> List<DatedPickup> {
  var found = List<DatedPickup>()
  for id, stop in dates.stops_on(agency, date) {
    if not is_wanted(stop) { continue }
    found += stop.dogs.map(dog => DatedPickup { outing: Outing { date, stop: id }, dog })
  }

  found
}

fn walks_of(dog: DogId, pickups: [DatedPickup], date: Date? = none) -> Int {
  pickups.count(pickup => pickup.dog == dog and (date is none or date == pickup.outing.date))
}
