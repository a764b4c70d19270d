// The lines below the board, which explain whatever the cursor is on.
import time { Date }
import extra/term_ui as ui
import /src/agency { Outing, Stop, is_away }
import /src/board { Board, Pickup }
import /src/calendar { DatedPickup }
import /src/dates
import /src/grid { Cursor }
import /src/meetings
import /src/standing
import /src/week { date_text }
import /src/wording
import ./styles

pub fn show(board: Board, cursor: Cursor) {
  agency = board.agency
  (stops, date) = (cursor.stops(agency), cursor.date(agency))
  ui.column(height: :fixed(4), () => match cursor.entry(agency) {
    some(:dog(pickup)) => pickup_details(board, pickup, stops[pickup.stop], date)
    some(:stop(id)) => if date is some(known) {
      outing = Outing { date: known, stop: id }
      stop_details(board, outing, stops[id])
      note(standing.differences(agency, outing, stops[id]))
    } else {
      outing = dates.next_outing(agency, id)
      stop_details(board, outing, stops[id])
      note(standing.what_became_of(agency, outing))
    }
    none => empty_details(board, cursor)
  })
}

fn note(text: Str) {
  if not text.is_empty() { ui.text(text, style: styles.accent) }
}

fn empty_details(board: Board, cursor: Cursor) {
  agency = board.agency
  ui.label("Nothing is planned on this day.", style: styles.muted)
  (some(date), some(walker)) = (cursor.date(agency), cursor.walker(agency)) else return
  if is_away(agency.absences, :walker(walker), date) {
    note("{agency.walkers[walker].name} is away on {date_text(date)}.")
  }

  for stop in standing.missing(agency, cursor.stops(agency), walker, date) {
    note(standing.what_became_of(agency, Outing { date, stop }))
  }
}

// `shown` is its walk as the grid has it.
fn pickup_details(board: Board, pickup: Pickup, shown: Stop, date: Date?) {
  agency = board.agency
  dated = pickup.judged_for(agency, date)
  state = standing.of(board, pickup, date)
  walk = if state is :off_next_time | :over { shown } else { board.calendar.stop(dated.outing) }
  home = agency.dogs[pickup.dog].home
  rivals = agency.rivals_of(pickup.dog)
  feuds = if rivals.is_empty() { "" } else { " · never with {wording.dogs(agency, rivals)}" }
  ui.label(
    "{wording.pickup_on(agency, walk, dated)} · {wording.home(agency, home)}{feuds}",
    style: styles.heading,
  )

  match state {
    :in_hand | :on_its_way => approval_details(board, dated, with_dates: date is not none)
    :no_key => refusal_details(board, dated)
    :needs_cover => {
      ui.label(
        "! Not approved. {agency.walkers[walk.walker].name} is away, so {agency.dogs[pickup.dog].name} needs cover.",
        style: styles.bad,
      )
      ui.text("Move the dog, or its whole walk, to another walker by date.")
    }
    :off_next_time => ui.text("– {standing.why_off(board, dated)}")
    :over => ui.label("This walk is over.", style: styles.muted)
  }
}

fn approval_details(board: Board, pickup: DatedPickup, with_dates: Bool) {
  route = board.route_to(pickup) else panic("it's approved")
  key = board.agency.key_name(board.approved[pickup])
  if route.is_empty() {
    return ui.label("✓ Approved. {key} is already in hand.", style: styles.good)
  }

  ui.label(
    "⇄ Approved. {key} gets there by {route.size.with_noun("handover", "handovers")}:",
    style: styles.handover,
  )
  ui.text(wording.route(board.agency, route, with_dates))
}

fn refusal_details(board: Board, pickup: DatedPickup) {
  agency = board.agency
  copies = agency.keys_of(agency.dogs[pickup.dog].home)
  if copies.is_empty() {
    return ui.label("✗ Not approved. This home has no key.", style: styles.bad)
  }

  period = board.calendar.period(pickup.outing)
  places = copies.map(key => {
    holder = agency.holder_name(board.trails[key].holder_at(period.start))
    if agency.keys[key].came_during(period) {
      "{agency.key_name(key)} reached {holder} after this walk began."
    } else {
      "{agency.key_name(key)} will be with {holder}."
    }
  })

  ui.label("✗ Not approved. No key that can be spared gets there in time.", style: styles.bad)
  ui.text("Press f to find office visits that would fix it. {places.join(" ")}")
}

// In "Every week", `stop` is the usual one, and it only has company if it's there next time.
fn stop_details(board: Board, outing: Outing, stop: Stop) {
  agency = board.agency
  walker = agency.walkers[stop.walker]
  times = "{date_text(outing.date)} {wording.period(stop.period(outing.date))}"
  ui.label("{times}  {walker.name} at {agency.site_name(stop.site)}", style: styles.heading)
  if stop.site is :office {
    ui.label("Keys can be left and fetched.")
  } else {
    in_park = wording.period(stop.on_site(outing.date))
    ui.label("{stop.dogs.size} of {walker.max_dogs} places taken. In the park {in_park}.")
  }

  if not board.calendar.is_working(stop.walker, outing.date) {
    return ui.label(
      "{walker.name} is away on {date_text(outing.date)}, and meets nobody.",
      style: styles.bad,
    )
  }

  real = board.calendar.find(outing) else return
  if not real.is_placed_like(stop) { return }
  company = meetings.company(agency, outing).map(((other, meeting)) => {
    "{agency.walkers[other.walker].name} {wording.period(meeting.period)}"
  })

  if not company.is_empty() { ui.text("Meets {company.join(", ")}.") }
}
