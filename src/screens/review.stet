// The dialog that shows what a change means for the keys, before it's made.
import extra/term_ui as ui
import extra/tui { Style }
import /src/agency { Agency }
import /src/app { App }
import /src/desk { Proposal }
import /src/swaps { Outcome, Swap }
import /src/week { LocalTime }
import /src/wording
import ./styles

pub fn show(edit app: App, proposal: Proposal, now: LocalTime) {
  ui.dialog("review", "What this means for the keys", width: styles.dialog_width, gap: 1, () => {
    (before, after, impact) = (app.agency(), proposal.board.agency, proposal.impact)
    if proposal.change is :hand_in_keys(walker) {
      title = "{after.walkers[walker].name} hands these keys in to the office"
      section(title, styles.accent, impact.handed_in.map(key => after.key_name(key)))
    }

    if proposal.change is :add_stops(visits, _) {
      section("New office visits", styles.accent, visits.map(visit => wording.stop(after, visit)))
    }

    if proposal.change is :by_date(:add_visits(visits, _)) {
      lines = visits.map(visit => wording.stop_on(after, visit.stop, visit.date))
      section("New office visits, for these dates only", styles.accent, lines)
    }

    swap_section("Walks that are lost", :lost, impact.swaps, after)
    swap_section("Walks that are repeated", :repeated, impact.swaps, after)
    section(
      "What you set for these dates stands, and holds this change back",
      styles.accent,
      impact.held_back.map(date => week.date_text(date)),
    )
    section(
      "These dates stay changed for the same dogs or stops",
      styles.accent,
      impact.left_as_set.map(date => week.date_text(date)),
    )
    section(
      "Out now, and no key will be kept for taking them home",
      styles.bad,
      impact.interrupted.map(pickup => wording.pickup(app.board(), pickup)),
    )
    section(
      "Not approved, because no key can get there",
      styles.bad,
      impact.stranded_in_either_week.map(pickup => wording.pickup(proposal.board, pickup)),
    )
    section(
      "Approved next time, but no key gets back for the week after",
      styles.bad,
      impact.stranded_in_second_week.map(
        pickup => "{after.dogs[pickup.dog].name} on {after.stop_name(pickup.stop)}"
      ),
    )
    section(
      "No key gets back for the usual walk afterward",
      styles.bad,
      impact.stranded_in_third_week.map(pickup => {
        walk = after.stop_name(pickup.outing.stop)
        "{week.date_text(pickup.outing.date)}  {after.dogs[pickup.dog].name} on {walk}"
      }),
    )
    section(
      "Now approved",
      styles.good,
      impact.rescued.map(pickup => wording.pickup(proposal.board, pickup)),
    )
    section(
      "New handovers",
      styles.handover,
      impact.added.map(move => wording.key_move(after, move)),
    )
    section(
      "Handovers called off",
      styles.handover,
      impact.canceled.map(move => wording.key_move(before, move)),
    )

    // This can be long, so it comes last.
    section(
      "Needs cover, because the walker is away",
      styles.bad,
      impact.uncovered.map(pickup => wording.pickup(proposal.board, pickup)),
    )

    if ui.is_pressed(:enter, help: "go ahead") { app.accept(now) }
    if ui.is_pressed(:escape, help: "go back") { app.desk.discard() }
    ui.key_help()
  })
}

fn swap_section(title: Str, outcome: Outcome, swaps: [Swap], agency: Agency) {
  listed = swaps.filter(swap => swap.outcome == outcome)
  section(title, styles.bad, listed.map(swap => wording.swap(agency, swap)))
}

fn section(title: Str, style: Style, lines: [Text]) {
  if lines.is_empty() { return }
  ui.column(() => {
    ui.text(title, style: style)
    ui.column(padding: (2, 0), () => ui.text(lines.join("\n")))
  })
}
