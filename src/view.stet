// The whole screen, and the keys that work everywhere.
import extra/term_ui as ui
import ./app { App }
import ./screens/board_tab
import ./screens/review
import ./screens/styles
import ./week { LocalTime }

pub fn show(edit app: App, now: LocalTime) {
  ui.intercept_keys(_ => {
    app.notice = none
    false
  })

  board_tab.show(edit app, now)
  if app.carried is none and ui.is_pressed(:char('u'), help: "undo") { app.undo(now) }
  if ui.is_pressed(:char('q'), help: "quit") { ui.quit() }
  status_line(app)
  ui.key_help()

  if copy app.desk.stage is :reviewing(proposal) { review.show(edit app, proposal, now) }
}

fn status_line(app: App) {
  match app.notice {
    some(:problem(message)) => ui.text(message, style: styles.bad)
    some(:news(message)) => ui.text(message, style: styles.good)
    none => summary(app)
  }
}

fn summary(app: App) {
  stranded = app.board().stranded().size
  if stranded > 0 {
    return ui.label(
      "✗ {stranded.with_noun("pickup has", "pickups have")} no key. On the board, n goes to the next.",
      style: styles.bad,
    )
  }

  pickups = app.board().approved.size.with_noun("pickup", "pickups")
  handovers = app.board().key_moves().size.with_noun("handover", "handovers")
  ui.label("✓ {pickups} approved, with {handovers} to come", style: styles.good)
}
