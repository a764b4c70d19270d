// Decides which copy of a home's key serves each walk, and so how every copy travels.
import ./agency { Agency, Handover, Holder, HomeId, KeyId, KeyMove }
import ./matching { Matching }
import ./routes { Network }
import ./trail { Trail }
import ./week { Period }

// A walker has to have one of the home's keys for all of this period.
data Need { holder: Holder, period: Period }

// The trail starts from the key's recorded place, and can really be followed. Nothing new is
// planned for a time that has passed.
pub spec fn is_trail_of(agency: Agency, id: KeyId, trail: Trail) -> Bool {
  agency.keys.get(id) is some(key)
    and trail.origin == key.holder
    and trail.is_possible(agency)
    and every handover in trail.handovers {
      handover.at >= agency.now() or agency.unconfirmed.has(KeyMove { key: id, handover })
    }
}

pub fn trace_keys(agency: Agency) -> Map<KeyId, Trail> {
  claim every id, _ in agency.keys { result.has(id) }
  claim every id, trail in result { is_trail_of(agency, id, trail) }

  network = Network.new(agency)
  var trails = Map<KeyId, Trail>()
  for id, key in agency.keys {
    if trails.has(id) { continue }
    for traced, trail in trace_home(network, key.home) {
      trails[traced] = with_sheet_times(network, traced, trail)
    }
  }

  trails
}

// Routes are searched from now, which would slide a handover along with the clock while its meeting
// is on. This gives each one that's unconfirmed its own time back.
fn with_sheet_times(network: Network, id: KeyId, trail: Trail) -> Trail {
  proved require is_trail_of(network.agency, id, trail)
  claim is_trail_of(network.agency, id, result)

  agency = network.agency
  unconfirmed = agency.unconfirmed.filter(move => move.key == id).map(move => move.handover)
  var dated = Trail.new(trail.origin, week.midnight(agency.as_of.date))
  for handover in trail.handovers {
    original = unconfirmed.first_where(earlier => {
      earlier.at >= dated.last_moved() and has_only_slid(network, earlier, handover)
    })

    dated.add(original else handover)
  }

  dated
}

// Whether `earlier` still stands. It doesn't if the two now meet later, or part at another time.
fn has_only_slid(network: Network, earlier: Handover, handover: Handover) -> Bool {
  now = network.agency.now()
  earlier.at < now and handover == Handover { ..earlier, at: now } and network.allows(earlier)
}

// Each walk gets its key either from where a copy is now, or from the end of an earlier walk. Each
// of those sources can supply one walk, so this is a matching. The copies are the first sources,
// and the walks that are served follow them. A walk goes without only if serving it would take the
// key from an earlier one.
pub fn trace_home(network: Network, home: HomeId) -> Map<KeyId, Trail> {
  claim every id, key in network.agency.keys {
    if key.home == home { result.has(id) }
  }

  claim every id, trail in result { is_trail_of(network.agency, id, trail) }

  agency = network.agency
  copies = agency.keys_of(home)
  var sources = copies.map(id => network.routes_from(agency.keys[id].holder, agency.now()))
  var matching = Matching.new(), served = List<Need>()
  for need in needs_of(agency, home) {
    invariant every source in sources {
      every route in source { route.is_possible(agency) }
    }

    var costs = sources.map(source => handover_count(source, need))
    for source, id in copies {
      if agency.keys[id].came_during(need.period) { costs[source] = none }
    }

    if matching.admit(costs) {
      served.push(need)
      sources.push(network.routes_from(need.holder, need.period.end))
    }
  }

  var trails = Map<KeyId, Trail>()
  for first, id in copies {
    var trail = Trail.new(agency.keys[id].holder, agency.now()), source = first
    while matching.taker_of(source) is some(walk) {
      invariant is_trail_of(agency, id, trail)

      leg = route_to(sources[source], served[walk]) else panic("a matched source has a route")
      for handover in leg.handovers { trail.add(handover) }
      source = copies.size + walk
    }

    trails[id] = trail
  }

  trails
}

// In order of time.
fn needs_of(agency: Agency, home: HomeId) -> List<Need> {
  residents = agency.dogs_of(home)
  var needs = List<Need>()
  for id, stop in agency.stops {
    if not stop.dogs.any(dog => residents.has(dog)) { continue }
    for weeks in 0..routes.weeks_traced {
      needs.push(Need {
        holder: :walker(stop.walker),
        period: agency.period(id).weeks_later(weeks),
      })
    }
  }

  needs.sorted_by(need => need.period.start)
}

fn route_to(source: [Trail], need: Need) -> read Trail? {
  routes.shortest(source, need.holder, need.period.start)
}

fn handover_count(source: [Trail], need: Need) -> Int? {
  (try route_to(source, need)).handovers.size
}
