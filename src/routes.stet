// Finds how a key can get from one holder to another in time, with the fewest handovers.
import ./agency { Agency, Handover, Holder }
import ./calendar { Calendar }
import ./meetings { Meeting, is_at }
import ./trail { Trail }
import ./week { Instant, Period, minutes_per_week }

// The dates on which two holders meet at one place and time of the week, latest first.
type Series = List<Meeting>

// A calendar's meetings, listed under each holder who's there.
pub type Network {
  pub readonly agency: read Agency,
  pub readonly calendar: read Calendar,
  meetings: Map<Holder, List<Series>>,
}
  claim every _, attended in @meetings {
    every series in attended { are_real(series, @calendar) }
  }

spec fn are_real(listed: [Meeting], calendar: Calendar) -> Bool {
  every meeting in listed { meeting.is_real(calendar) }
}

pub fn Network.new(agency: Agency, calendar: Calendar) -> Network {
  claim identical(result.agency, agency) and identical(result.calendar, calendar)

  // Of two routes with as many handovers, the one that's earlier from Monday is taken. Starting
  // from the last date keeps that order the same when some of today's meetings are over.
  var grouped = Map<Meeting, Series>()
  for meeting in latest_first(calendar) {
    invariant every _, series in grouped { are_real(series, calendar) }

    grouped.get_or_insert(in_any_week(meeting), []).push(meeting)
  }

  all = grouped.values().sorted_by(series => in_any_week(series[0]).period.start)
  prove every series in all { are_real(series, calendar) }

  var by_holder = Map<Holder, List<Series>>()
  for holder in agency.holders() {
    by_holder[holder] = all.filter(series => series[0].one == holder or series[0].other == holder)
  }

  Network { agency, calendar, meetings: by_holder }
}

fn latest_first(calendar: Calendar) -> List<Meeting> {
  claim are_real(result, calendar)

  var found = List<Meeting>()
  for date in calendar.days.keys().reversed() { found += meetings.find(calendar, date) }
  found
}

// The meeting, with its times counted from the start of its Monday.
fn in_any_week(meeting: Meeting) -> Meeting {
  start = meeting.period.start.floor_mod(minutes_per_week)
  Meeting {
    ..meeting,
    period: Period { start, end: start + meeting.period.end - meeting.period.start },
  }
}

// Returns the routes that are worth taking for a key that `origin` can spare from `since`, with the
// fewest handovers first. A longer route to a holder is only listed if it arrives sooner. If the
// key has just come by `arrival`, it isn't handed straight back, which would only undo that.
pub fn Network.routes_from(
  self,
  origin: Holder,
  since: Instant,
  arrival: Handover? = none,
) -> List<Trail> {
  claim every route in result { route.is_possible(@calendar) }

  end = @calendar.horizon
  var routes: List<Trail> = [Trail.new(origin, since)], explored = 0
  var earliest = Map.of_pairs([(origin, since)])
  while explored < routes.size {
    route = routes[explored]
    explored += 1
    for series in @meetings[route.last_holder()] {
      handover = next_handover(series, route.last_holder(), route.last_moved()) else continue
      if handover.at >= (earliest.get(handover.to) else end) { continue }
      if arrival is some(last) and handover.to == last.from and handover.at < last.until {
        continue
      }

      earliest[handover.to] = handover.at
      var longer = copy route
      longer.add(handover)
      routes.push(longer)
    }
  }

  routes
}

// Whether one of the meetings brings the two together at the handover's place and time.
pub fn Network.allows(self, handover: Handover) -> Bool {
  claim if result {
    is_at(@calendar, handover.from, handover.site, handover.at)
      and is_at(@calendar, handover.to, handover.site, handover.at)
  }

  hands = (handover.from, handover.to)
  @meetings[handover.from].any(series => series.any(meeting => {
    ((meeting.one, meeting.other) == hands or (meeting.other, meeting.one) == hands)
      and meeting.site == handover.site
      and meeting.period.covers(handover.at)
  }))
}

// Returns the handover with the time at which its two now part, if they're still together for it.
pub fn Network.renew(self, handover: Handover) -> Handover? {
  claim if result is some(kept) {
    kept == Handover { ..handover, until: kept.until }
      and is_at(@calendar, kept.from, kept.site, kept.at)
      and is_at(@calendar, kept.to, kept.site, kept.at)
  }

  for series in @meetings[handover.from] {
    chance = next_handover(series, handover.from, handover.at) else continue
    if chance == Handover { ..handover, until: chance.until } { return chance }
  }

  none
}

// Returns the first chance that the series gives `holder` to pass on a key, from `ready` onward.
fn next_handover(series: [Meeting], holder: Holder, ready: Instant) -> Handover? {
  meeting = try series.last_where(one => one.period.end > ready)
  if holder != meeting.one and holder != meeting.other { return none }
  to = if holder == meeting.one { meeting.other } else { meeting.one }
  period = meeting.period
  Handover { from: holder, to, site: meeting.site, at: max(period.start, ready), until: period.end }
}

// Returns the first of `routes` that leaves the key with `holder` before the deadline. A key that's
// already there needs no time, so a walk that's under way can keep its key.
pub fn shortest(routes: [Trail], holder: Holder, deadline: Instant) -> read Trail? {
  routes.first_where(route => {
    route.last_holder() == holder and (route.handovers.is_empty() or route.last_moved() < deadline)
  })
}
