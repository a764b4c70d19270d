// Finds how a key can get from one holder to another in time, with the fewest handovers.
import ./agency { Agency, Handover, Holder }
import ./meetings { Meeting, is_at }
import ./trail { Trail }
import ./week { Instant, minutes_per_week }

// The second week is traced so that the first one's handovers send each key back for it.
pub const weeks_traced = 2

// No handover is planned for this time or later.
pub fn horizon(agency: Agency) -> Instant { agency.now() + weeks_traced * minutes_per_week }

// An agency's meetings, listed under each holder who's there.
pub type Network { pub readonly agency: read Agency, meetings: Map<Holder, List<Meeting>> }
  claim every _, attended in @meetings {
    every meeting in attended { meeting.is_real(@agency) }
  }

pub fn Network.new(agency: Agency) -> Network {
  claim identical(result.agency, agency)

  all = meetings.find(agency).sorted_by(meeting => meeting.slot.start)
  var by_holder = Map<Holder, List<Meeting>>()
  for holder in agency.holders() {
    by_holder[holder] = all.filter(meeting => meeting.one == holder or meeting.other == holder)
  }

  Network { agency, meetings: by_holder }
}

// Returns the routes that are worth taking for a key that `origin` can spare from `since`, with the
// fewest handovers first. A longer route to a holder is only listed if it arrives sooner. If the
// key has just come by `arrival`, it isn't handed straight back, which would only undo that.
pub fn Network.routes_from(
  self,
  origin: Holder,
  since: Instant,
  arrival: Handover? = none,
) -> List<Trail> {
  claim every route in result { route.is_possible(@agency) }

  end = horizon(@agency)
  var routes: List<Trail> = [Trail.new(origin, since)], explored = 0
  var earliest = Map.of_pairs([(origin, since)])
  while explored < routes.size {
    route = routes[explored]
    explored += 1
    for meeting in @meetings[route.last_holder()] {
      handover = next_handover(meeting, route.last_holder(), route.last_moved()) else continue
      if handover.at >= (earliest.get(handover.to) else end) { continue }
      if arrival is some(last) and handover.to == last.from and handover.at < last.until {
        continue
      }

      earliest[handover.to] = handover.at
      var longer = copy route
      longer.add(handover)
      routes.push(longer)
    }
  }

  routes
}

// Whether one of the meetings brings the two together at the handover's place and time.
pub fn Network.allows(self, handover: Handover) -> Bool {
  claim if result {
    is_at(@agency, handover.from, handover.site, handover.at)
      and is_at(@agency, handover.to, handover.site, handover.at)
  }

  hands = (handover.from, handover.to)
  @meetings[handover.from].any(meeting => {
    ((meeting.one, meeting.other) == hands or (meeting.other, meeting.one) == hands)
      and meeting.site == handover.site
      and meeting.slot.covers(handover.at)
  })
}

// Returns the handover with the time at which its two now part, if they're still together for it.
pub fn Network.renew(self, handover: Handover) -> Handover? {
  for meeting in @meetings[handover.from] {
    chance = next_handover(meeting, handover.from, handover.at) else continue
    if chance == Handover { ..handover, until: chance.until } { return chance }
  }

  none
}

// Returns the first chance that the meeting gives `holder` to pass on a key, from `ready` onward.
fn next_handover(meeting: Meeting, holder: Holder, ready: Instant) -> Handover? {
  if holder != meeting.one and holder != meeting.other { return none }
  to = if holder == meeting.one { meeting.other } else { meeting.one }
  period = meeting.slot.next(ready)
  Handover { from: holder, to, site: meeting.site, at: max(period.start, ready), until: period.end }
}

// Returns the first of `routes` that leaves the key with `holder` before the deadline. A key that's
// already there needs no time, so a walk that's under way can keep its key.
pub fn shortest(routes: [Trail], holder: Holder, deadline: Instant) -> read Trail? {
  routes.first_where(route => {
    route.last_holder() == holder and (route.handovers.is_empty() or route.last_moved() < deadline)
  })
}
