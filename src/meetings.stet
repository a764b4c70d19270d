// The chances for a key to change hands.
import time { Date }
import ./agency { Agency, Holder, Outing, Site, Stop, is_away }
import ./calendar { Calendar }
import ./dates
import ./week { Instant, Period }

// Two holders are together for all of `period`, and a key can pass either way.
pub data Meeting { one: Holder, other: Holder, site: Site, period: Period }
  where period.start < period.end

// Whether the board puts a holder at a site at that time.
pub spec fn is_at(calendar: Calendar, holder: Holder, site: Site, at: Instant) -> Bool {
  match holder {
    :office => site is :office
    :walker(id) => any date, stops in calendar.days {
      calendar.is_working(id, date) and any _, stop in stops {
        stop.walker == id and stop.site == site and stop.on_site(date).covers(at)
      }
    }
  }
}

pub spec fn Meeting.is_real(self, calendar: Calendar) -> Bool {
  every at: Instant {
    if @period.covers(at) {
      is_at(calendar, @one, @site, at) and is_at(calendar, @other, @site, at)
    }
  }
}

// Returns every office visit on a date, and every time that two walkers share a park.
pub fn find(calendar: Calendar, date: Date) -> List<Meeting> {
  require calendar.days.has(date)
  claim every meeting in result { meeting.is_real(calendar) }

  stops = calendar.days[date]
  var found = List<Meeting>()
  for id, stop in stops {
    invariant every meeting in found { meeting.is_real(calendar) }

    if not calendar.is_working(stop.walker, date) { continue }
    if stop.site is :office {
      period = stop.on_site(date)
      found.push(Meeting { one: :walker(stop.walker), other: :office, site: :office, period })
      continue
    }

    for other_id, other in stops {
      if id >= other_id { continue }
      meeting = in_park(stop, other, date) else continue
      if calendar.is_working(other.walker, date) { found.push(meeting) }
    }
  }

  found
}

// Returns the time that two of a date's walks spend in one park together.
pub fn in_park(stop: Stop, other: Stop, date: Date) -> Meeting? {
  if stop.site is :office or stop.site != other.site { return none }
  (stay, other_stay) = (stop.on_site(date), other.on_site(date))
  (start, end) = (max(stay.start, other_stay.start), min(stay.end, other_stay.end))
  if start >= end { return none }

  period = Period { start, end }
  Meeting { one: :walker(stop.walker), other: :walker(other.walker), site: stop.site, period }
}

// The other walks that a walk meets in its park, with each meeting, even if that's over.
pub fn company(agency: Agency, outing: Outing) -> List<(Stop, Meeting)> {
  var stops = dates.stops_on(agency, outing.date)
  stops.retain((_, stop) => not is_away(agency.absences, :walker(stop.walker), outing.date))
  walk = stops.get(outing.stop) else return []
  stops.filter_map((id, other) => {
    if id == outing.stop { return none }
    (copy other, try in_park(walk, other, outing.date))
  })
}
