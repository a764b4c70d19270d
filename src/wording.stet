// How pickups and handovers are put into words.
import ./agency { Agency }
import ./board { KeyMove, Pickup }
import ./trail { Handover }
import ./week { instant_text }

// As in "Wed 6 Jan 09:00  Rex with Ana".
pub fn pickup(agency: Agency, which: Pickup) -> Text {
  walker = agency.walkers[agency.stops[which.stop].walker]
  "{instant_text(agency.period(which.stop).start)}  {agency.dogs[which.dog].name} with {walker.name}"
}

// As in "Ana → Ben at Heath".
pub fn handover(agency: Agency, step: Handover) -> Text {
  hands = "{agency.holder_name(step.from)} → {agency.holder_name(step.to)}"
  if step.site is :office { hands } else { "{hands} at {agency.site_name(step.site)}" }
}

// As in "Mon 4 Jan 09:30  Okafor key 1: Ana → Ben at Heath".
pub fn key_move(agency: Agency, move: KeyMove) -> Text {
  "{instant_text(move.handover.at)}  {agency.key_name(move.key)}: {handover(agency, move.handover)}"
}
