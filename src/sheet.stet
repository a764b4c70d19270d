// A walker's sheet for one day: the dogs to collect, and the keys to hand over.
import printf
import time { Date }
import ./agency { Agency, KeyMove, Outing, WalkerId, day_plan }
import ./board { Board }
import ./calendar { DatedPickup, days_on_sheets }
import ./meetings
import ./week { Instant, clock_text }
import ./wording

pub type LineKind = title | heading | detail | handover | warning
pub data Line { kind: LineKind, text: Text }

const blank = Line { kind: :detail, text: "" }

// Lines up what's below a heading with the words after its time.
const indent = "       "

// The days that have sheets, from the board's today.
pub fn dates(agency: Agency) -> List<Date> {
  List.filled_by(days_on_sheets, days => week.date_of(agency.now() + days * week.minutes_per_day))
}

// Today's sheet leaves out the stops that are over.
pub fn lines(board: Board, walker: WalkerId, date: Date) -> List<Line> {
  agency = board.agency
  morning = week.midnight(date)
  night = morning + week.minutes_per_day
  stops = day_plan(board.calendar.days[date], walker)
  since = if agency.now() > morning { ", from {clock_text(agency.now())}" } else { "" }

  var sheet: List<Line> = [
    Line { kind: :title, text: "{agency.walkers[walker].name}, {week.date_text(date)}{since}" },
    Line { kind: :detail, text: "Start with: {keys_held(board, walker, morning)}" },
  ]
  if not board.calendar.is_working(walker, date) {
    return sheet + [blank, Line { kind: :heading, text: "Away" }]
  }

  for id in stops {
    sheet += [blank] + stop_lines(board, Outing { date, stop: id })
  }

  closing = if stops.is_empty() {
    "No walks or office visits."
  } else {
    "Finish with: {keys_held(board, walker, night)}"
  }

  sheet + [blank, Line { kind: :detail, text: closing }]
}

// Every walker's sheet, each on a page of its own.
pub fn printout(board: Board, date: Date) -> Text {
  pages = board.agency.walkers_by_name().map(walker => {
    lines(board, walker, date).map(line => "{printf.replace_control_chars(line.text)}\n").join("")
  })

  pages.join("\x0c")
}

fn keys_held(board: Board, walker: WalkerId, at: Instant) -> Text {
  held =
    board.agency.keys_by_name().filter(key => board.trails[key].holder_at(at) == :walker(walker))
  if held.is_empty() { "no keys" } else { held.map(key => board.agency.key_name(key)).join(", ") }
}

fn stop_lines(board: Board, outing: Outing) -> List<Line> {
  agency = board.agency
  (stop, period) = (board.calendar.stop(outing), board.calendar.period(outing))
  stay = stop.on_site(outing.date)
  moves = board.key_moves().filter(move => {
    period.start <= move.handover.at < period.end
      and [move.handover.from, move.handover.to].has(:walker(stop.walker))
  })

  on_site = [heading(stay.start, "At {agency.site_name(stop.site)} until {clock_text(stay.end)}")]
    + moves.map(move => handover_line(agency, stop.walker, move))
    + rival_warnings(board, outing)
  if stop.dogs.is_empty() { return on_site }

  [heading(period.start, "Pickups")]
    + stop.dogs.map(dog => pickup_line(board, DatedPickup { outing, dog }))
    + on_site
    + [heading(stay.end, "Take the dogs home by {clock_text(period.end)}")]
}

fn heading(at: Instant, text: Str) -> Line {
  Line { kind: :heading, text: "{clock_text(at)}  {text}" }
}

fn item(kind: LineKind, text: Str) -> Line { Line { kind, text: "{indent}{text}" } }

fn pickup_line(board: Board, pickup: DatedPickup) -> Line {
  dog = board.agency.dogs[pickup.dog]
  who = "{dog.name} ({wording.home(board.agency, dog.home)})"
  key = board.approved.get(pickup) else return item(:warning, "DO NOT COLLECT {who}: no key")
  item(:detail, "[ ] Collect {who} with {board.agency.key_name(key)}")
}

fn handover_line(agency: Agency, walker: WalkerId, move: KeyMove) -> Line {
  (key, step) = (agency.key_name(move.key), move.handover)
  action = if step.from == :walker(walker) {
    "Give {key} to {agency.holder_name(step.to)}"
  } else {
    "Get {key} from {agency.holder_name(step.from)}"
  }

  item(:handover, "[ ] {action} at {clock_text(step.at)}")
}

// Dogs that don't get along can still end up in one park, with different walkers.
fn rival_warnings(board: Board, outing: Outing) -> List<Line> {
  agency = board.agency
  stop = board.calendar.stop(outing)
  var warnings = List<Line>()
  for (other, _) in meetings.company(agency, outing) {
    for dog in stop.dogs {
      rivals = agency.rivals_of(dog).filter(rival => other.dogs.has(rival))
      if rivals.is_empty() { continue }
      pair = "{agency.dogs[dog].name} away from {wording.dogs(agency, rivals)}"
      warnings.push(item(:warning, "Keep {pair}, in {agency.walkers[other.walker].name}'s group"))
    }
  }

  warnings
}
