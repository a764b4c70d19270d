// The walks that a change costs a dog, or gives it a second time, because another walk is over. A
// dog that's simply taken off a walk is meant to have one fewer. So it only counts as losing one if
// the change books it in vain, for a walk that it can't go on.
import time { Date }
import ./agency { Agency, DogId, Outing, Stop, is_away }
import ./calendar { DatedPickup }
import ./changes { Change }
import ./dates { is_over }
import ./week { LocalTime }

pub type Outcome = lost | repeated
pub data Swap { outcome: Outcome, dog: DogId, date: Date }

// A way of booking dogs on walks.
type Booking =
  // The walks that a date has.
  | on_date(Date)
  // The usual week's walks, on every date.
  | every_week
  // The usual walks that `r` sends the dogs of a date back to.
  | put_back(Date)

// Both agencies are judged at `now`, so the passing of time swaps nothing, and nor does a check-in.
pub fn find(before: Agency, after: Agency, change: Change, now: LocalTime) -> List<Swap> {
  if change is :check_in { return [] }
  (unchanged, changed) = (Agency { ..before, as_of: now }, Agency { ..after, as_of: now })
  dogs = newly_booked_in_vain(unchanged, changed, change)
  lost(unchanged, changed, dogs) + repeated(unchanged, changed)
}

fn newly_booked_in_vain(before: Agency, after: Agency, change: Change) -> List<DogId> {
  bookings = bookings_by(change, before)

  // No dog has been put back before `r` is pressed.
  existing = bookings.filter(booking => booking is not :put_back(_))
  already = Set.of(existing.flat_map(booking => in_vain(before, booking)))
  pickups =
    bookings.flat_map(booking => in_vain(after, booking)).filter(pickup => not already.has(pickup))
  Set.of(pickups.map(pickup => pickup.dog)).keys()
}

// The bookings that a change can make in vain. No date after today has a walk that's over, and only
// an undo can alter one before it.
fn bookings_by(change: Change, before: Agency) -> List<Booking> {
  today = before.as_of.date
  past = before.dated.keys().filter(date => change is :restore(_) and date < today)
  by_date = (past + [today]).map(date => Booking.on_date(date))
  match change {
    :by_date(:reset(date)) => by_date + [Booking.put_back(date)]
    _ if change.is_dated() => by_date
    else => by_date + [Booking.every_week]
  }
}

// The pickups of a booking that can't be made.
fn in_vain(agency: Agency, booking: Booking) -> List<DatedPickup> {
  today = agency.as_of.date
  match booking {
    :on_date(date) => pickups_on(agency, date, stop => is_over(agency, stop, date))
    :every_week => gone_from_their_dates(agency)
    // `r` takes a dog off the walk that it was moved to even if it can't go back to its own, which
    // may be one of today's.
    :put_back(date) => left_off(agency, today, usual => is_over(agency, usual, today))
      + left_off(agency, date, _ => true)
  }
}

// The usual pickups whose walk was called off, or moved to a time that's over. The two can't be
// told apart once that time's date is forgotten.
fn gone_from_their_dates(agency: Agency) -> List<DatedPickup> {
  var found = List<DatedPickup>()
  for date, plan in agency.dated {
    for id in plan.removed {
      outing = Outing { date, stop: id }
      usual = agency.stops.get(id) else continue
      is_to_come = dates.moved_to(agency, outing) is some(moved)
        and dates.planned_on(agency, moved.date).get(moved.stop) is some(stop)
        and not is_over(agency, stop, moved.date)
      if not is_to_come { found += usual.dogs.map(dog => DatedPickup { outing, dog }) }
    }
  }

  found
}

// The usual pickups of these walks that a date doesn't have.
fn left_off(agency: Agency, date: Date, is_wanted: fn(Stop) -> Bool) -> List<DatedPickup> {
  kept = Set.of(pickups_on(agency, date, _ => true))
  pickups_on(Agency { ..agency, dated: Map() }, date, is_wanted)
    .filter(pickup => not kept.has(pickup))
}

// The dates on which these dogs lose a walk, unless they gain one in the same seven dates.
fn lost(before: Agency, after: Agency, dogs: [DogId]) -> List<Swap> {
  if dogs.is_empty() { return [] }
  var found = List<Swap>()
  for page in calendar.shown_dates(after).chunks(7) {
    had = page.flat_map(date => to_come(before, date))
    has = page.flat_map(date => to_come(after, date))
    for dog in dogs.filter(dog => walk_count(dog, has) < walk_count(dog, had)) {
      for date in page {
        if walk_count(dog, has, date) < walk_count(dog, had, date) {
          found.push(Swap { outcome: :lost, dog, date })
        }
      }
    }
  }

  found
}

// The dogs that have been out today on a walk which is now to come instead.
fn repeated(before: Agency, after: Agency) -> List<Swap> {
  date = after.as_of.date
  (went, still_went) = (walked_today(before), walked_today(after))
  (had, has) = (to_come(before, date), to_come(after, date))
  Set.of(went.map(pickup => pickup.dog))
    .keys()
    .filter(dog => {
      walk_count(dog, still_went) < walk_count(dog, went)
        and walk_count(dog, has) > walk_count(dog, had)
    })
    .map(dog => Swap { outcome: :repeated, dog, date })
}

fn walked_today(agency: Agency) -> List<DatedPickup> {
  today = agency.as_of.date
  pickups_on(agency, today, stop => {
    is_over(agency, stop, today) and not is_away(agency.absences, :walker(stop.walker), today)
  })
}

fn to_come(agency: Agency, date: Date) -> List<DatedPickup> {
  pickups_on(agency, date, stop => not is_over(agency, stop, date))
}

fn pickups_on(agency: Agency, date: Date, is_wanted: fn(Stop) -> Bool) -> List<DatedPickup> {
  var found = List<DatedPickup>()
  for id, stop in dates.stops_on(agency, date) {
    if not is_wanted(stop) { continue }
    found += stop.dogs.map(dog => DatedPickup { outing: Outing { date, stop: id }, dog })
  }

  found
}

fn walk_count(dog: DogId, pickups: [DatedPickup], date: Date? = none) -> Int {
  pickups.count(pickup => pickup.dog == dog and (date is none or date == pickup.outing.date))
}
