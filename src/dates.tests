// Compares the dates with a slow model, which writes out every date's stops in full, and makes each
// change to them as README.md and NOTES.md word it. No time passes, and none of the stops is over.
import random { Rng }
import ./agency { Absentee, Feud, Walker }
import ./board { Board, Pickup }
import ./calendar
import ./changes { Change }
import ./date_changes { DateChange }
import ./fixtures { on }
import ./generated { any_absence, any_agency, any_date_change, pick }
import ./set_dates

data Written {
  stop: Stop,
  // The weekly stop that it's an occurrence of.
  weekly: StopId? = none,
  is_edited: Bool = false,
  // The dogs that were put on it or taken off it.
  handled: Set<DogId> = Set(),
}

data Page { stops: List<Written> = [], handled: Set<DogId> = Set() }

type Diary = Map<Date, Page>

fn usual_page(agency: Agency, date: Date) -> Page {
  Page {
    stops: agency.stops.filter_map((id, stop) => {
      if stop.day == week.weekday(date) { some(Written { stop, weekly: id }) } else { none }
    }),
  }
}

// A walker can't start two stops at once.
fn place_in(diary: Diary, agency: Agency, outing: Outing) -> Size {
  stop = copy planned_on(agency, outing.date)[outing.stop]
  diary[outing.date].stops.find_where(written => written.stop.is_placed_like(stop))
    else panic("the model has the stop")
}

fn handle(edit page: Page, at: Size, dog: DogId, position: Size?) {
  page.handled.add(dog)
  page.stops[at].handled.add(dog)
  edit dogs = page.stops[at].stop.dogs
  if position is some(known) { dogs.insert(known, dog) } else { dogs.retain(other => other != dog) }
}

// Returns false if it asks something of a walker or a dog that's away.
fn change_dates(edit diary: Diary, agency: Agency, change: DateChange) -> Bool {
  var needed = List<(Absentee, Date)>()
  match change {
    :add_stop(date, stop) => {
      diary[date].stops.push(Written { stop })
      needed.push((:walker(stop.walker), date))
    }
    :add_visits(_, _) => panic("none is generated")
    :edit_stop(outing, date, stop) => {
      at = place_in(diary, agency, outing)
      var written = diary[outing.date].stops.remove(at)
      if date != outing.date { written.handled.add_all(diary[outing.date].handled) }
      if date != outing.date or stop.walker != written.stop.walker {
        needed.push((:walker(stop.walker), date))
      }

      written.is_edited =
        written.is_edited or date != outing.date or not stop.is_placed_like(written.stop)
      written.stop = Stop { ..stop, dogs: written.stop.dogs }
      diary[date].stops.push(written)
    }
    :remove_stop(outing) => {
      at = place_in(diary, agency, outing)
      _ = diary[outing.date].stops.remove(at)
    }
    :add_pickup(pickup) => {
      (date, at) = (pickup.outing.date, place_in(diary, agency, pickup.outing))
      stop = copy diary[date].stops[at].stop
      handle(edit diary[date], at, pickup.dog, stop.dogs.size)
      needed += [(Absentee.dog(pickup.dog), date), (Absentee.walker(stop.walker), date)]
    }
    :remove_pickup(pickup) => {
      at = place_in(diary, agency, pickup.outing)
      handle(edit diary[pickup.outing.date], at, pickup.dog, none)
    }
    :move_dog(pickup, to, position) => {
      (from, at) = (place_in(diary, agency, pickup.outing), place_in(diary, agency, to))
      stop = copy diary[to.date].stops[at].stop
      if to == pickup.outing and stop.dogs.get(position) == pickup.dog { return true }
      handle(edit diary[pickup.outing.date], from, pickup.dog, none)
      handle(edit diary[to.date], at, pickup.dog, position)
      if to != pickup.outing {
        needed += [(Absentee.dog(pickup.dog), to.date), (Absentee.walker(stop.walker), to.date)]
      }
    }
    :reset(date) => diary[date] = usual_page(agency, date)
  }

  not needed.any(((who, date)) => is_off(agency, who, date))
}

fn is_off(agency: Agency, who: Absentee, date: Date) -> Bool {
  agency.absences.any(absence => absence.who == who and absence.first <= date <= absence.last)
}

// Returns false if it removes a stop that has been moved, edited or given a dog.
fn change_weeks(edit diary: Diary, usual: Agency) -> Bool {
  for _, edit page in diary {
    for edit written in page.stops {
      id = written.weekly else continue
      stop = usual.stops.get(id) else {
        if written.is_edited or written.stop.dogs.any(dog => written.handled.has(dog)) {
          return false
        }

        continue
      }

      handled = page.handled.union(written.handled)
      dogs = written.stop.dogs.filter(dog => handled.has(dog))
        + stop.dogs.filter(dog => not handled.has(dog))
      written.stop = if written.is_edited {
        Stop { ..written.stop, dogs }
      } else {
        Stop { ..stop, dogs }
      }
    }

    page.stops.retain(written => written.weekly is not some(id) or usual.stops.has(id))
  }

  true
}

fn breaks_a_rule(agency: Agency, date: Date, page: Page) -> Bool {
  stops = page.stops.map(written => {
    Stop {
      ..written.stop,
      dogs: written.stop.dogs.filter(dog => not is_off(agency, :dog(dog), date)),
    }
  })

  for i, stop in stops {
    if stop.dogs.size > agency.walkers[stop.walker].max_dogs
        or Set.of(stop.dogs).size < stop.dogs.size
        or (stop.site is :office and not page.stops[i].stop.dogs.is_empty())
        or agency.feuds.any(feud => stop.dogs.has(feud.dog) and stop.dogs.has(feud.rival)) {
      return true
    }

    for other in stops[..i] {
      is_shared = other.walker == stop.walker or other.dogs.any(dog => stop.dogs.has(dog))
      if is_shared and other.slot().overlaps(stop.slot()) { return true }
    }
  }

  false
}

fn any_other_change(edit rng: Rng, agency: Agency) -> Change {
  walks = agency.stops.keys().filter(id => agency.stops[id].site is :park(_))
  busy = walks.filter(id => not agency.stops[id].dogs.is_empty())
  (id, other) = (pick(edit rng, if busy.is_empty() { walks } else { busy }), pick(edit rng, walks))
  (stop, walker) = (agency.stops[id], pick(edit rng, agency.walkers.keys()))
  (dog, rival) = (pick(edit rng, agency.dogs.keys()), pick(edit rng, agency.dogs.keys()))
  match rng.below(10) {
    0 => :set_stop(id, Stop { ..stop, stay: 1 + rng.below(stop.stay) })
    1 => :set_stop(id, Stop { ..stop, walker })
    2 => :remove_stop(id)
    3 | 4 if stop.dogs.first() is some(first) =>
      :move_dog(Pickup { stop: id, dog: first }, other, 0)
    5 if stop.dogs.last() is some(last) => :remove_pickup(Pickup { stop: id, dog: last })
    6 if dog != rival => :toggle_feud(Feud { dog, rival })
    7 => :set_walker(walker, Walker { ..agency.walkers[walker], max_dogs: 1 + rng.below(3) })
    8 if agency.absences.size > 1 => :remove_absence(agency.absences[0])
    8 => :add_absence(any_absence(edit rng, agency))
    else => :add_pickup(Pickup { stop: id, dog })
  }
}

fn in_order(stops: [Stop]) -> List<Stop> { stops.sorted_by(stop => (Int(stop.walker), stop.start)) }

fn any_order(stops: [Stop]) -> List<Stop> {
  in_order(stops).map(stop => Stop { ..stop, dogs: stop.dogs.sorted_by(dog => Int(dog)) })
}

test "each date is as the model has it, and a change is refused just if the model says so" (
  seed: u32,
) {
  set_time_limit(120s)
  var rng = random.new(seed)
  now = on(:tuesday, "7:00")
  var start = Agency { ..any_agency(edit rng), as_of: now, keys: Map() }

  // With only a few stops, on one day, the changes often pile up on the same ones.
  if rng.below(4) > 0 {
    start.stops.retain((_, stop) => stop.day == :wednesday and stop.site is :park(_))
    few = Set.of(start.stops.keys().first_items(4))
    start.stops.retain((id, _) => few.has(id))
  }

  var board = Board(start)
  var diary =
    Map.of(calendar.shown_dates(board.agency), date => (date, usual_page(board.agency, date)))
  for _ in 0..40 {
    agency = copy board.agency
    if agency.stops.all((_, stop) => stop.site is :office) { return }
    change = if rng.below(2) == 0 {
      Change.by_date(any_date_change(edit rng, agency))
    } else {
      any_other_change(edit rng, agency)
    }

    if change is :by_date(:reset(date)) and not agency.dated.has(date) { continue }

    // The usual week is judged by itself, as if no date had been changed.
    var wanted = copy diary, usual = Agency { ..agency, dated: Map() }
    is_fair = if change is :by_date(dated) {
      change_dates(edit wanted, agency, dated)
    } else {
      usual = changes.applied(Board(usual), change, now).agency catch _ { continue }
      change_weeks(edit wanted, usual)
    }

    broken = wanted.keys().filter(date => breaks_a_rule(usual, date, wanted[date]))
    board = changes.applied(board, change, now) catch refusal {
      expect not is_fair or broken.any(date => refusal.reason.contains(week.date_text(date)))
      continue
    }

    expect is_fair and broken.is_empty() and board.agency.stops == usual.stops
    held = set_dates.held_back(agency, board.agency)
    for date, edit page in wanted {
      real = planned_on(board.agency, date).values()
      written = page.stops.map(one => one.stop)
      expect any_order(real) == any_order(written)
      if change is :by_date(_) { expect in_order(real) == in_order(written) }

      // A date that was as usual either still is, or the review names it.
      was_usual = any_order(planned_on(agency, date).values())
        == any_order(agency.usual_day(week.weekday(date)).values())
      is_usual_now = any_order(real) == any_order(usual.usual_day(week.weekday(date)).values())
      if was_usual and change is not :by_date(_) { expect held.has(date) or is_usual_now }
      expect agency.dated.has(date) or not held.has(date)

      // No rule says where a weekly dog goes among those that were set.
      for edit one in page.stops {
        one.stop = real.first_where(stop => stop.is_placed_like(one.stop)) else panic("it's there")
      }
    }

    diary = wanted
  }
}
