import random
import ./agency { DoorKey, Holder, Site, Stop }
import ./fixtures {
  agency_with, ana, approved, ben, cleo, common, heath, lind_key, milo, okafor, okafor_key, on, pip,
  rex, stranded, visit, walk,
}
import ./week { Day }

test "a pickup is approved once its walker can fetch the key" {
  outing = walk(ben, :monday, "9:00", heath, [milo])
  pickup = Pickup { stop: StopId(1), dog: milo }
  expect stranded(Board(agency_with([outing, visit(ben, :monday, "11:00")]))) == [pickup]
  expect approved(Board(agency_with([outing, visit(ben, :monday, "8:45")]))).get(pickup) == lind_key
}

test "one key serves two dogs on one walk, but not on two walks at once" {
  expect stranded(Board(agency_with([walk(ana, :monday, "9:00", heath, [rex, pip])]))).is_empty()
  apart = [walk(ana, :monday, "9:00", heath, [rex]), walk(ben, :monday, "9:45", heath, [pip])]
  expect stranded(Board(agency_with(apart))) == [Pickup { stop: StopId(2), dog: pip }]
}

test "a home with no key has no pickups approved" {
  var agency = agency_with([walk(ana, :monday, "9:00", heath, [rex])])
  agency.keys.swap_remove(okafor_key)
  expect approved(Board(agency)).is_empty()
}

test "a walk that's under way keeps its key" {
  var agency = agency_with([
    walk(ana, :monday, "9:00", heath, [rex]),
    walk(ben, :monday, "9:00", heath, []),
    walk(ben, :tuesday, "9:00", heath, [rex]),
  ])
  agency.as_of = on(:monday, "9:45")
  expect stranded(Board(agency)) == [Pickup { stop: StopId(3), dog: rex }]
}

test "Friday's visit fetches the key for next Monday" {
  var agency =
    agency_with([walk(ben, :monday, "9:00", heath, [milo]), visit(ben, :friday, "16:00")])
  expect stranded(Board(agency)).size == 1
  agency.as_of = on(:monday, "11:00")
  expect stranded(Board(agency)).is_empty()
}

// The rest of this file compares the board with a slow model. Its week has two short days. It steps
// through two such weeks an hour at a time, and keeps every set of places where a key's copies
// could be.

const hours = 12
const hours_per_day = 6
const model_walkers = [ana, ben, cleo]
const office = 3

// A walker's position in `model_walkers`, or `office`.
type Place = Int where 0 <= it <= office

type Activity = rest | visit_office | go_to_heath | go_to_common | walk_dog
type Timetable = [[Activity; 3]; hours]
data Outing { hour: Int, walker: Int }

table site_of(activity: Activity) -> Site? {
  :rest                     => none
  :visit_office             => :office
  :go_to_heath or :walk_dog => :park(heath)
  :go_to_common             => :park(common)
}

fn are_together(activities: [Activity; 3], one: Int, other: Int) -> Bool {
  sites = [one, other].map(
    place => site_of(if place == office { :visit_office } else { activities[place] })
  )
  sites[0] is not none
    and sites[0] == sites[1]
    and (sites[0] != :office or one == office or other == office)
}

// The fewest handovers with which every one of these outings has a copy.
fn fewest(timetable: Timetable, starts: [Place], outings: [Outing]) -> Int? {
  var counts: Map<List<Place>, Int> = Map.of_pairs([(copy starts, 0)])
  for hour in 0..2 * hours {
    walking = outings.filter(outing => outing.hour == hour).map(outing => outing.walker)
    counts.retain((places, _) => has_copy_for_each(places, walking))

    // Each copy can go into the office and out again within the hour.
    for turn in 0..2 * starts.size {
      for places, count in copy counts {
        for taker in 0..=office {
          if not are_together(timetable[hour % hours], places[turn / 2], taker) { continue }
          var next = copy places
          next[turn / 2] = taker
          if not has_copy_for_each(next, walking) { continue }
          counts[next] = min(counts.get(next) else (count + 1), count + 1)
        }
      }
    }
  }

  counts.values().min()
}

fn has_copy_for_each(places: [Place], walkers: [Int]) -> Bool {
  walkers.all(walker => places.any(place => place == walker))
}

fn stop_id(outing: Outing) -> StopId { StopId(outing.hour * 3 + outing.walker) }

// Each walker has a dog of their own to walk, and all three dogs live in one home.
fn agency_for(timetable: Timetable, starts: [Place]) -> Agency {
  var agency = Agency { ..agency_with([]), feuds: [], keys: Map() }
  agency.dogs[milo].home = okafor
  for i, start in starts {
    holder: Holder = if start == office { :office } else { :walker(model_walkers[start]) }
    agency.keys[KeyId(i)] = DoorKey { home: okafor, number: i + 1, holder }
  }

  for hour, activities in timetable {
    for walker, activity in activities {
      site = site_of(activity) else continue
      agency.stops[stop_id(Outing { hour, walker })] = Stop {
        walker: model_walkers[walker],
        // The two days are Sunday and Monday, so that routes cross the end of the week.
        day: Day.all[(6 + hour / hours_per_day) % 7],
        start: (9 + hour % hours_per_day) * 60,
        travel: 10,
        stay: 40,
        site,
        dogs: if activity is :walk_dog { [[rex, pip, milo][walker]] } else { [] },
      }
    }
  }

  Agency { ..agency, as_of: on(:saturday, "12:00") }
}

test "the board approves what a full search does, with as few handovers" (seed: u32) {
  var rng = random.new(seed)
  var timetable: Timetable = [[Activity.rest; 3]; hours]
  for edit activities in timetable {
    for edit activity in activities {
      if rng.below(2) == 0 { activity = Activity.all[1 + rng.below(3)] }
    }
  }

  for _ in 0..6 { timetable[rng.below(hours)][rng.below(3)] = :walk_dog }
  starts: List<Place> = List.filled_by(1 + rng.below(3), _ => rng.below(4))

  var served = List<Outing>()
  for hour in 0..2 * hours {
    for walker, activity in timetable[hour % hours] {
      outing = Outing { hour, walker }
      if activity is :walk_dog and fewest(timetable, starts, served + [outing]) is not none {
        served.push(outing)
      }
    }
  }

  board = Board(agency_for(timetable, starts))
  this_week = served.filter(outing => outing.hour < hours)
  expect approved(board).keys().map(pickup => pickup.stop) == this_week.map(stop_id)
  pickups = approved(board).size + stranded(board).size
  expect pickups - stranded(board, weeks_ahead: 1).size == served.size - this_week.size
  expect board.trails.values().sum(trail => trail.handovers.size)
    == fewest(timetable, starts, served)
}
