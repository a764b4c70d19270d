// Decides which copy of a home's key serves each walk, and so how every copy travels.
import ./agency { Agency, Handover, Holder, HomeId, KeyId, KeyMove, Need, Promises }
import ./calendar { Calendar }
import ./matching { Matching }
import ./routes { Network }
import ./trail { Trail }
import ./week { Instant }

// As far as a copy's trail has been promised. After that it's free to go anywhere.
data Start { key: KeyId, trail: Trail, free_from: Instant }

// How a home's keys travel, and the walks that none of them gets to.
data Plan { trails: Map<KeyId, Trail>, unserved: List<Need> }

// The trail starts from the key's recorded place, and can really be followed. Nothing new is
// planned for a time that has passed.
pub spec fn is_trail_of(agency: Agency, calendar: Calendar, id: KeyId, trail: Trail) -> Bool {
  agency.keys.get(id) is some(key)
    and trail.origin == key.holder
    and trail.is_possible(calendar)
    and every handover in trail.handovers {
      handover.at >= agency.now() or agency.unconfirmed.has(KeyMove { key: id, handover })
    }
}

// Each of the home's keys has such a trail.
spec fn traces_home(
  agency: Agency,
  calendar: Calendar,
  home: HomeId,
  trails: Map<KeyId, Trail>,
) -> Bool {
  (every id, key in agency.keys {
    if key.home == home { trails.has(id) }
  }) and every id, trail in trails { is_trail_of(agency, calendar, id, trail) }
}

spec fn are_starts_of(agency: Agency, calendar: Calendar, home: HomeId, starts: [Start]) -> Bool {
  (every id, key in agency.keys {
    if key.home == home {
      any start in starts { start.key == id }
    }
  })
    and every start in starts {
      start.trail.since == agency.now() and is_trail_of(agency, calendar, start.key, start.trail)
    }
}

pub fn trace_keys(agency: Agency, calendar: Calendar) -> Map<KeyId, Trail> {
  claim every id, _ in agency.keys { result.has(id) }
  claim every id, trail in result { is_trail_of(agency, calendar, id, trail) }

  network = Network.new(agency, calendar)
  var trails = Map<KeyId, Trail>()
  for id, key in agency.keys {
    if trails.has(id) { continue }
    for traced, trail in trace_home(network, key.home) {
      trails[traced] = with_sheet_times(network, traced, trail)
    }
  }

  trails
}

// Traces the homes that have promises again. The trails stay in the order that `trace_keys` gave.
pub fn retrace_promised(agency: Agency, calendar: Calendar, edit trails: Map<KeyId, Trail>) {
  proved require every id, trail in trails { is_trail_of(agency, calendar, id, trail) }
  claim every id, _ in old trails { trails.has(id) }
  claim every id, trail in trails { is_trail_of(agency, calendar, id, trail) }

  network = Network.new(agency, calendar)
  for home, _ in agency.promised {
    for traced, trail in trace_home(network, home) {
      trails[traced] = with_sheet_times(network, traced, trail)
    }
  }
}

// Routes are searched from now, which would slide a handover along with the clock while its meeting
// is on. This gives each one that's unconfirmed its own time back.
fn with_sheet_times(network: Network, id: KeyId, trail: Trail) -> Trail {
  proved require is_trail_of(network.agency, network.calendar, id, trail)
  claim is_trail_of(network.agency, network.calendar, id, result)

  agency = network.agency
  unconfirmed = agency.unconfirmed.filter(move => move.key == id).map(move => move.handover)
  var dated = Trail.new(trail.origin, week.midnight(agency.as_of.date))
  for handover in trail.handovers {
    original = unconfirmed.first_where(earlier => {
      earlier.at >= dated.last_moved() and has_only_slid(network, earlier, handover)
    })

    dated.add(original else handover)
  }

  dated
}

// Whether `earlier` still stands. It doesn't if the two now meet later, or part at another time.
fn has_only_slid(network: Network, earlier: Handover, handover: Handover) -> Bool {
  now = network.agency.now()
  earlier.at < now and handover == Handover { ..earlier, at: now } and network.allows(earlier)
}

// Keeps to what was promised, unless that would leave a walk without a key. Then it keeps each
// promise that it can, earliest first.
pub fn trace_home(network: Network, home: HomeId) -> Map<KeyId, Trail> {
  claim traces_home(network.agency, network.calendar, home, result)

  promises = network.agency.promised.get(home) else return afresh(network, home).trails
  whole = keeping_to(network, home, promises) else return afresh(network, home).trails
  if whole.unserved.is_empty() { return whole.trails }
  free = afresh(network, home)
  if whole.unserved == free.unserved { return whole.trails }

  var kept = Promises { list: [], until: promises.until }, best = free.trails
  var released = Set<KeyId>()
  for promise in promises.list {
    if released.has(promise.key) { continue }
    kept.list.push(promise)
    if keeping_to(network, home, kept) is some(plan) and plan.unserved == free.unserved {
      best = plan.trails
    } else {
      _ = kept.list.pop()
      released.add(promise.key)
    }
  }

  best
}

fn afresh(network: Network, home: HomeId) -> Plan {
  claim traces_home(network.agency, network.calendar, home, result.trails)

  share_out(network, home, starts_of(network, home), network.agency.now())
}

// This is none if the promises can't be followed, as when one of their meetings has gone.
fn keeping_to(network: Network, home: HomeId, promises: Promises) -> Plan? {
  claim if result is some(plan) {
    traces_home(network.agency, network.calendar, home, plan.trails)
  }

  agency = network.agency
  calendar = network.calendar
  needs = calendar.needs_of(home)
  var starts = starts_of(network, home)
  for promise in promises.list {
    invariant are_starts_of(agency, calendar, home, starts)

    edit start = try starts.first_where(one => one.key == promise.key)
    match promise.task {
      :pass(handover) => {
        // One that's unconfirmed gets its own time back from `with_sheet_times`.
        due = Handover { ..handover, at: max(handover.at, agency.now()) }
        is_possible = due.from == start.trail.last_holder()
          and start.free_from <= due.at < min(due.until, calendar.horizon)
        if not is_possible { return none }
        start.trail.add(try network.renew(due))
        start.free_from = due.at
      }
      :serve(need) => {
        if not (needs.has(need) and start.holds_for(agency, need)) { return none }
        start.free_from = max(start.free_from, need.period.end)
      }
    }
  }

  share_out(network, home, starts, min(promises.until, calendar.horizon))
}

// Each copy is free to go from where it's recorded.
fn starts_of(network: Network, home: HomeId) -> List<Start> {
  claim are_starts_of(network.agency, network.calendar, home, result)

  agency = network.agency
  now = agency.now()
  agency.keys_of(home)
    .map(key => Start { key, trail: Trail.new(agency.keys[key].holder, now), free_from: now })
}

fn Start.holds_for(self, agency: Agency, need: Need) -> Bool {
  @trail.stays_with(need.holder, need.period) and not agency.keys[@key].came_during(need.period)
}

// Each walk gets its key either from where a copy starts, or from the end of an earlier walk. Each
// of those sources can supply one walk, so this is a matching. The copies are the first sources,
// and the walks that are served follow them. A walk goes without only if serving it would take the
// key from an earlier one. A handover before `quiet_until` is a last resort.
fn share_out(network: Network, home: HomeId, starts: [Start], quiet_until: Instant) -> Plan {
  proved require are_starts_of(network.agency, network.calendar, home, starts)
  claim traces_home(network.agency, network.calendar, home, result.trails)

  agency = network.agency
  calendar = network.calendar
  needs = calendar.needs_of(home).filter(need => {
    not starts.any(start => start.free_from >= need.period.end and start.holds_for(agency, need))
  })

  // No route comes to a holder twice, so this is more than any plan's number of handovers.
  surcharge = needs.size * agency.walkers.size + 1
  var sources = starts.map(start => {
    quiet_first(
      network,
      start.trail.last_holder(),
      start.free_from,
      quiet_until,
      start.trail.handovers.last(),
    )
  })

  var matching = Matching.new(), served = List<Need>(), unserved = List<Need>()
  for need in needs {
    invariant every source in sources {
      every route in source { route.is_possible(calendar) }
    }

    var costs = sources.map(source => route_to(source, need).map(route => {
      route.handovers.size + surcharge * route.handovers.count(step => step.at < quiet_until)
    }))

    for source, start in starts {
      is_late = start.trail.handovers.any(handover => handover.at >= need.period.start)
      if is_late or agency.keys[start.key].came_during(need.period) { costs[source] = none }
    }

    if matching.admit(costs) {
      served.push(need)
      sources.push(quiet_first(network, need.holder, need.period.end, quiet_until))
    } else {
      unserved.push(need)
    }
  }

  var trails = Map<KeyId, Trail>()
  for first, start in starts {
    var trail = start.trail, source = first
    while matching.taker_of(source) is some(walk) {
      invariant trail.since == agency.now() and is_trail_of(agency, calendar, start.key, trail)

      leg = route_to(sources[source], served[walk]) else panic("a matched source has a route")
      for handover in leg.handovers { trail.add(handover) }
      source = starts.size + walk
    }

    trails[start.key] = trail
  }

  Plan { trails, unserved }
}

// The routes that wait for `quiet_until`, and then the ones that don't.
fn quiet_first(
  network: Network,
  origin: Holder,
  since: Instant,
  quiet_until: Instant,
  arrival: Handover? = none,
) -> List<Trail> {
  soonest = network.routes_from(origin, since, arrival)
  if since >= quiet_until { return soonest }
  network.routes_from(origin, quiet_until, arrival) + soonest
}

fn route_to(source: [Trail], need: Need) -> read Trail? {
  routes.shortest(source, need.holder, need.period.start)
}
