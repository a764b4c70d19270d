// The chances in a week for a key to change hands.
import ./agency { Agency, Holder, Site, Stop }
import ./week { Instant, Slot }

// Two holders are together for all of `slot`, and a key can pass either way.
pub data Meeting { one: Holder, other: Holder, site: Site, slot: Slot }

// Whether the board puts a holder at a site at that time.
pub spec fn is_at(agency: Agency, holder: Holder, site: Site, at: Instant) -> Bool {
  match holder {
    :office => site is :office
    :walker(id) => any _, stop in agency.stops {
      stop.walker == id and stop.site == site and stop.slot_on_site().covers(at)
    }
  }
}

pub spec fn Meeting.is_real(self, agency: Agency) -> Bool {
  every at: Instant {
    if @slot.covers(at) {
      is_at(agency, @one, @site, at) and is_at(agency, @other, @site, at)
    }
  }
}

// Returns every office visit, and every time that two walkers share a park.
pub fn find(agency: Agency) -> List<Meeting> {
  claim every meeting in result { meeting.is_real(agency) }

  var found = List<Meeting>()
  for id, stop in agency.stops {
    if stop.site is :office {
      slot = stop.slot_on_site()
      found.push(Meeting { one: :walker(stop.walker), other: :office, site: :office, slot })
      continue
    }

    for other_id, other in agency.stops {
      if id < other_id and in_park(stop, other) is some(meeting) { found.push(meeting) }
    }
  }

  found
}

// Returns the time that two walks spend in one park together.
pub fn in_park(stop: Stop, other: Stop) -> Meeting? {
  if stop.site is :office or stop.site != other.site { return none }
  (stay, other_stay) = (stop.slot_on_site(), other.slot_on_site())
  (start, end) = (max(stay.start, other_stay.start), min(stay.end, other_stay.end))
  if start >= end { return none }

  slot = Slot { start, end }
  Meeting { one: :walker(stop.walker), other: :walker(other.walker), site: stop.site, slot }
}
