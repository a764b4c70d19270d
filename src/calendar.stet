// The stops that aren't over yet, date by date, for as far ahead as keys are traced.
import time { Date }
import ./agency { Absence, Agency, DogId, HomeId, Need, Outing, Stop, StopId, WalkerId, is_away }
import ./dates
import ./week { Instant, Period, minutes_per_week }

// The second week is traced so that the first one's handovers send each key back for it.
pub const weeks_traced = 2

// How many dates, from today, the manager can see and change.
pub const dates_shown = 14

// How many days, from now, the walkers have sheets for.
pub const days_on_sheets = 7

// A dog that's to be collected for a walk on one date.
pub data DatedPickup { outing: Outing, dog: DogId }

pub type Calendar {
  pub readonly now: Instant,
  // No handover is planned for this time or later, and no walk that ends after it is judged.
  pub readonly horizon: Instant,
  // In order of date.
  pub readonly days: Map<Date, Map<StopId, Stop>>,
  pub readonly absences: List<Absence>,
  // The pickups that need a key, up to the horizon, soonest first.
  pub readonly pickups: List<DatedPickup> = [],
  // The same for those whose walker is away, on the dates that are shown.
  pub readonly uncovered: List<DatedPickup> = [],
  needs: Map<HomeId, List<Need>> = Map(),
}
  claim every date, stops in @days {
    every _, stop in stops { dates.has_no_dog_away(@absences, stop, date) }
  }
  claim every pickup in @pickups { is_walked(@days, @absences, pickup) }

// The dog is on that walk, and its walker isn't away.
pub spec fn is_walked(
  days: Map<Date, Map<StopId, Stop>>,
  absences: [Absence],
  pickup: DatedPickup,
) -> Bool {
  stops = days.get(pickup.outing.date) else return false
  stop = stops.get(pickup.outing.stop) else return false
  stop.dogs.has(pickup.dog) and not is_away(absences, :walker(stop.walker), pickup.outing.date)
}

pub fn DatedPickup.days_later(self, days: Int) -> DatedPickup {
  DatedPickup { ..self, outing: Outing { ..@outing, date: week.days_after(@outing.date, days) } }
}

pub fn Calendar.new(agency: Agency, weeks: Int = weeks_traced) -> Calendar {
  claim identical(result.absences, agency.absences)

  now = agency.now()
  horizon = now + weeks * minutes_per_week
  var days = Map<Date, Map<StopId, Stop>>()
  last = week.date_of(horizon)

  // A later date may have been changed before the clock was set back, and has to follow the rules.
  later = agency.dated.keys().filter(date => date > last).sorted()
  for date in agency.as_of.date.through(last) + later {
    var stops = dates.stops_on(agency, date)
    stops.retain((_, stop) => stop.period(date).end > now)
    days[date] = stops
  }

  var calendar = Calendar { now, horizon, days, absences: agency.absences }
  calendar.list_pickups(agency)
  calendar
}

fn Calendar.list_pickups(edit self, agency: Agency) {
  for date, stops in @days {
    for id in stops.keys().sorted_by(id => stops[id].start) {
      stop = stops[id]
      pickups = stop.dogs.map(dog => DatedPickup { outing: Outing { date, stop: id }, dog })
      if is_away(@absences, :walker(stop.walker), date) {
        if is_shown(agency, date) { @uncovered += pickups }
        continue
      }

      need = Need { holder: :walker(stop.walker), period: stop.period(date) }
      if need.period.end > @horizon { continue }
      @pickups += pickups

      // One key does for all of a home's dogs on a walk.
      for dog in stop.dogs {
        edit listed = @needs.get_or_insert(agency.dogs[dog].home, [])
        if listed.last() != need { listed.push(need) }
      }
    }
  }
}

// Sheets that are printed at `now` have no handover from this time on.
pub fn end_of_sheets(now: Instant) -> Instant { now + days_on_sheets * week.minutes_per_day }

pub fn shown_dates(agency: Agency) -> List<Date> {
  List.filled_by(dates_shown, days => week.days_after(agency.as_of.date, days))
}

pub fn is_shown(agency: Agency, date: Date) -> Bool {
  0 <= date.day_number() - agency.as_of.date.day_number() < dates_shown
}

pub fn Calendar.is_working(self, walker: WalkerId, date: Date) -> Bool {
  not is_away(@absences, :walker(walker), date)
}

// This is none if there's no such stop, or it's over.
pub fn Calendar.find(self, outing: Outing) -> read Stop? {
  (try @days.get(outing.date)).get(outing.stop)
}

pub fn Calendar.stop(self, outing: Outing) -> read Stop { @days[outing.date][outing.stop] }

pub fn Calendar.period(self, outing: Outing) -> Period { @stop(outing).period(outing.date) }

// 0 if it ends within seven days, 1 if it ends in the seven after that, and so on.
pub fn Calendar.weeks_ahead(self, outing: Outing) -> Int {
  (@period(outing).end - 1 - @now) / minutes_per_week
}

// The walks that need one of a home's keys, in order of time.
pub fn Calendar.needs_of(self, home: HomeId) -> [Need] { @needs.get(home) else return [] }
