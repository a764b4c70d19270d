// How pickups and handovers are put into words.
import time { Date }
import ./agency { Agency, DogId, Handover, HomeId, KeyMove, Stop, WalkerId }
import ./board { Board }
import ./calendar { DatedPickup }
import ./swaps { Swap }
import ./week { Period, clock_text, day_of, instant_text }

// As in "Wed 6 Jan 09:00  Rex with Ana".
pub fn pickup(board: Board, which: DatedPickup) -> Text {
  pickup_on(board.agency, board.calendar.stop(which.outing), which)
}

pub fn pickup_on(agency: Agency, walk: Stop, which: DatedPickup) -> Text {
  start = instant_text(walk.period(which.outing.date).start)
  "{start}  {agency.dogs[which.dog].name} with {agency.walkers[walk.walker].name}"
}

// As in "Tue 5 Jan 08:45  Ben".
pub fn stop_on(agency: Agency, which: Stop, date: Date) -> Text {
  "{instant_text(which.period(date).start)}  {agency.walkers[which.walker].name}"
}

// The same for the next time that a weekly stop happens.
pub fn stop(agency: Agency, which: Stop) -> Text {
  stop_on(agency, which, week.date_of(which.slot().next(agency.now()).start))
}

// As in "Ana → Ben at Heath".
pub fn handover(agency: Agency, step: Handover) -> Text {
  hands = "{agency.holder_name(step.from)} → {agency.holder_name(step.to)}"
  if step.site is :office { hands } else { "{hands} at {agency.site_name(step.site)}" }
}

// As in "Mon 4 Jan 09:30  Okafor key 1: Ana → Ben at Heath".
pub fn key_move(agency: Agency, move: KeyMove) -> Text {
  "{instant_text(move.handover.at)}  {agency.key_name(move.key)}: {handover(agency, move.handover)}"
}

// As in "Ana → Ben (Heath, Mon 09:30) → the office (Tue 16:00)".
pub fn route(agency: Agency, steps: [Handover], with_dates: Bool = false) -> Text {
  var text: Text = agency.holder_name(steps.first()?.from else return "")
  for step in steps {
    park = if step.site is :office { "" } else { "{agency.site_name(step.site)}, " }
    day: Text = if with_dates {
      week.date_text(week.date_of(step.at))
    } else {
      day_of(step.at).title
    }

    text.add(" → {agency.holder_name(step.to)} ({park}{day} {clock_text(step.at)})")
  }

  text
}

// As in "Rex loses a walk on Fri 8 Jan".
pub fn swap(agency: Agency, which: Swap) -> Text {
  outcome = if which.outcome is :lost { "loses a walk" } else { "goes out again" }
  "{agency.dogs[which.dog].name} {outcome} on {week.date_text(which.date)}"
}

pub fn no_keys(agency: Agency, walker: WalkerId) -> Text {
  "{agency.walkers[walker].name} has no keys."
}

// As in "Okafor, 12 Elm Row".
pub fn home(agency: Agency, id: HomeId) -> Text {
  place = agency.homes[id]
  if place.address.is_empty() { place.owner } else { "{place.owner}, {place.address}" }
}

pub fn dogs(agency: Agency, ids: [DogId]) -> Text {
  ids.map(id => agency.dogs[id].name[..]).join(", ")
}

// As in "09:30–10:30".
pub fn period(times: Period) -> Text { "{clock_text(times.start)}–{clock_text(times.end)}" }
