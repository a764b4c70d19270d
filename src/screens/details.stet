// The lines below the board, which explain whatever the cursor is on.
import extra/term_ui as ui
import /src/agency { Outing }
import /src/board { Board }
import /src/calendar { DatedPickup }
import /src/dates
import /src/grid { Entry }
import /src/meetings
import /src/week { clock_text, date_text }
import /src/wording
import ./styles

pub fn show(board: Board, entry: Entry?) {
  ui.separator()
  ui.column(height: :fixed(4), () => match entry {
    some(:dog(pickup)) => pickup_details(board, pickup.next_time(board.agency))
    some(:stop(id)) => stop_details(board, dates.next_outing(board.agency, id))
    none => ui.label("Nothing is planned on this day.", style: styles.muted)
  })
}

fn pickup_details(board: Board, pickup: DatedPickup) {
  agency = board.agency
  home = agency.dogs[pickup.dog].home
  rivals = agency.rivals_of(pickup.dog)
  feuds = if rivals.is_empty() { "" } else { " · never with {wording.dogs(agency, rivals)}" }
  ui.label(
    "{wording.pickup(board, pickup)} · {wording.home(agency, home)}{feuds}",
    style: styles.heading,
  )

  route = board.route_to(pickup) else return refusal_details(board, pickup)
  key = agency.key_name(board.approved[pickup])
  if route.is_empty() {
    return ui.label("✓ Approved. {key} is already in hand.", style: styles.good)
  }

  ui.label(
    "⇄ Approved. {key} gets there by {route.size.with_noun("handover", "handovers")}:",
    style: styles.handover,
  )
  ui.text(wording.route(agency, route))
}

fn refusal_details(board: Board, pickup: DatedPickup) {
  agency = board.agency
  copies = agency.keys_of(agency.dogs[pickup.dog].home)
  if copies.is_empty() {
    return ui.label("✗ Not approved. This home has no key.", style: styles.bad)
  }

  period = board.calendar.period(pickup.outing)
  places = copies.map(key => {
    holder = agency.holder_name(board.trails[key].holder_at(period.start))
    if agency.keys[key].came_during(period) {
      "{agency.key_name(key)} reached {holder} after this walk began."
    } else {
      "{agency.key_name(key)} will be with {holder}."
    }
  })

  ui.label("✗ Not approved. No key that can be spared gets there in time.", style: styles.bad)
  ui.text("Press f to find office visits that would fix it. {places.join(" ")}")
}

fn stop_details(board: Board, outing: Outing) {
  agency = board.agency
  (stop, period) = (board.calendar.stop(outing), board.calendar.period(outing))
  walker = agency.walkers[stop.walker]
  times = "{date_text(period.start)} {clock_text(period.start)}–{clock_text(period.end)}"
  ui.label("{times}  {walker.name} at {agency.site_name(stop.site)}", style: styles.heading)
  if stop.site is :office { return ui.label("Keys can be left and fetched.") }

  in_park = wording.period(stop.on_site(outing.date))
  ui.label("{stop.dogs.size} of {walker.max_dogs} places taken. In the park {in_park}.")
  company = meetings.company(board.calendar, outing).map(((other, meeting)) => {
    "{agency.walkers[other.walker].name} {wording.period(meeting.period)}"
  })

  if not company.is_empty() { ui.text("Meets {company.join(", ")}.") }
}
