// How a pickup or a stop stands on a date, and what differs there from the usual week.
import time { Date }
import ./agency { Agency, Outing, Stop, StopId, WalkerId, day_plan, is_away }
import ./board { Board, Pickup }
import ./calendar { DatedPickup }
import ./dates
import ./week { date_text }
import ./wording

pub table Standing | mark: Str {
  in_hand          | "✓"
  on_its_way       | "⇄"
  no_key           | "✗"
  needs_cover      | "!"
  off_next_time    | "–"
  over             | " "
}

pub fn of(board: Board, pickup: Pickup, date: Date?) -> Standing {
  dated = pickup.judged_for(board.agency, date)
  stop = board.calendar.find(dated.outing)
    else return if date is none { :off_next_time } else { :over }
  is_elsewhere = date is none and stop.walker != board.agency.stops[pickup.stop].walker
  if is_elsewhere or not stop.dogs.has(pickup.dog) { return :off_next_time }
  if not board.calendar.is_working(stop.walker, dated.outing.date) { return :needs_cover }
  route = board.route_to(dated) else return :no_key
  if route.is_empty() { :in_hand } else { :on_its_way }
}

// The pickups with no key that the status line counts. While the weeks are all alike, those of the
// first will do.
pub fn counted_without_key(board: Board) -> List<DatedPickup> {
  agency = board.agency
  shown = calendar.shown_dates(agency)
  has_dates = shown.any(date => {
    agency.dated.has(date) or agency.absences.any(absence => absence.first <= date <= absence.last)
  })

  if not has_dates { return board.stranded_in(0) }
  board.stranded().filter(pickup => {
    is_repeat = board.week_before(pickup) is some(earlier) and not board.approved.has(earlier)
    calendar.is_shown(agency, pickup.outing.date) and not is_repeat
  })
}

// The pickups that have no key or need cover, soonest first.
pub fn to_mend(board: Board, is_by_date: Bool) -> List<DatedPickup> {
  without_key = if is_by_date {
    board.stranded().filter(pickup => calendar.is_shown(board.agency, pickup.outing.date))
  } else {
    counted_without_key(board)
  }

  (without_key + board.calendar.uncovered).sorted_by(
    pickup => board.calendar.period(pickup.outing).start
  )
}

// Whether "Every week" shows how this very pickup stands.
pub fn is_shown_weekly(board: Board, pickup: DatedPickup) -> Bool {
  weekly = Pickup.of(pickup)
  board.agency.stops.get(weekly.stop) is some(usual)
    and usual.dogs.has(weekly.dog)
    and weekly.next_time(board.agency) == pickup
    and of(board, weekly, none) is not :off_next_time
}

// Why a weekly pickup is off or elsewhere on its date, and where that dog goes by date.
pub fn why_off(board: Board, pickup: DatedPickup) -> Text {
  agency = board.agency
  (name, date) = (agency.dogs[pickup.dog].name, pickup.outing.date)
  if is_away(agency.absences, :dog(pickup.dog), date) {
    return "{name} is away on {date_text(date)}."
  }

  is_taken_off = board.calendar.find(pickup.outing) is some(stop) and not stop.dogs.has(pickup.dog)
  reason = if is_taken_off {
    "{name} is off this walk on {date_text(date)}."
  } else {
    what_became_of(agency, pickup.outing)
  }

  others = (board.calendar.pickups + board.calendar.uncovered).filter(other => {
    other.dog == pickup.dog
      and not dates.is_usual(
        agency,
        other.outing.stop,
        board.calendar.stop(other.outing),
        other.dog,
      )
  })

  if others.is_empty() { return reason }
  "{reason} Set by date: {others.map(other => wording.pickup(board, other)).join(", ")}."
}

// What's become of a weekly stop on one of its dates. It's empty if it's as usual, dogs aside.
pub fn what_became_of(agency: Agency, outing: Outing) -> Text {
  usual = agency.stops[outing.stop]
  subject = "On {date_text(outing.date)}, {agency.name_of(usual)}"
  stop = copy dates.stops_on(agency, outing.date).get(outing.stop) else {
    moved = dates.moved_to(agency, outing) else return "{subject} is off."
    return "{subject} is moved to {date_text(moved.date)}."
  }

  if stop.is_placed_like(usual) { return "" }
  times = wording.period(stop.period(outing.date))
  "{subject} is {agency.walkers[stop.walker].name}'s, {times} at {agency.site_name(stop.site)}."
}

// The weekly stops that a walker doesn't have on this date, whose real stops are `stops`.
pub fn missing(
  agency: Agency,
  stops: Map<StopId, Stop>,
  walker: WalkerId,
  date: Date,
) -> List<StopId> {
  if not agency.dated.has(date) { return [] }
  day_plan(agency.usual_day(week.weekday(date)), walker)
    .filter(id => stops.get(id)?.walker != walker)
}

// How one of a date's stops differs from the usual week. It's empty if it doesn't.
pub fn differences(agency: Agency, outing: Outing, stop: Stop) -> Text {
  dated = agency.dated.get(outing.date)?.stops.get(outing.stop)
  origin = (if dated is some(known) { known.origin } else { some(outing) })
  usual = agency.stops.get(origin?.stop else return "Added for this date.")
    else return "Added for this date."

  var notes = List<Text>()
  if origin is some(from) and from.date != outing.date {
    notes.push("Moved from {date_text(from.date)}.")
  }

  if not stop.is_placed_like(usual) {
    notes.push("Usually {agency.name_of(usual)} at {agency.site_name(usual.site)}.")
  }

  if stop.dogs != usual.dogs {
    names = usual.dogs.map(dog => {
      note = if is_away(agency.absences, :dog(dog), outing.date) { " (away)" } else { "" }
      "{agency.dogs[dog].name}{note}"
    })

    notes.push("Usually with {if names.is_empty() { "no dogs" } else { names.join(", ") }}.")
  }

  notes.join(" ")
}
