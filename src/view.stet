// The whole screen, and the keys that work everywhere.
import extra/term_ui as ui
import extra/tui { Style }
import ./app { App, Tab }
import ./check_in { CheckIn }
import ./screens/absence_list
import ./screens/board_tab
import ./screens/check_in_dialog
import ./screens/dog_picker
import ./screens/form_dialog
import ./screens/help
import ./screens/review
import ./screens/rosters
import ./screens/sheets_tab
import ./screens/styles
import ./standing
import ./week { LocalTime }

pub fn show(edit app: App, now: LocalTime) {
  ui.intercept_keys(_ => {
    app.notice = none
    false
  })

  // The timer's only job is to make the view run again with a new time.
  _ = ui.every("clock", 10s)
  app.tick(now)

  tab_bar(edit app, now)
  current_tab(edit app, now)
  if app.carried is none and ui.is_pressed(:char('u'), help: "undo") { app.undo(now) }
  if ui.is_pressed(:char('c')) { app.dialog = :check_in(CheckIn(app.board(), now)) }
  if ui.is_pressed(:char('?'), help: "help") { app.dialog = :help }
  if ui.is_pressed(:char('q'), help: "quit") { ui.quit() }
  status_line(app)
  ui.key_help()

  match app.dialog {
    :closed => {}
    :help => help.show(edit app)
    :check_in(_) => check_in_dialog.show(edit app, now)
    :form(form) => form_dialog.show(edit app, form, now)
    :add_dog(stop) => dog_picker.show_for_walk(edit app, stop, now)
    :feud(dog) => dog_picker.show_for_feud(edit app, dog, now)
    :absences(who) => absence_list.show(edit app, who, now)
  }

  if copy app.desk.stage is :asking(asked) { check_in_dialog.ask(edit app, asked.list, now) }
  if copy app.desk.stage is :reviewing(proposal) { review.show(edit app, proposal, now) }
}

fn tab_bar(edit app: App, now: LocalTime) {
  ui.row(gap: 2, () => {
    for tab in Tab.all {
      style = if tab == app.tab { Style { ..styles.accent, underline: true } } else { styles.muted }
      ui.label("{tab.key} {tab.title}", style: style)
      if ui.is_pressed(:char(tab.key)) { (app.tab, app.roster_row, app.carried) = (tab, 0, none) }
    }

    ui.label(week.date_text(now.date), align: :right, width: :fill)
  })
}

fn current_tab(edit app: App, now: LocalTime) {
  board = copy app.desk.board
  match app.tab {
    :board => board_tab.show(edit app, now)
    :sheets => sheets_tab.show(edit app)
    :keys => rosters.keys(edit app, board, now)
    :dogs => rosters.dogs(edit app, board.agency, now)
    :homes => rosters.homes(edit app, board.agency, now)
    :walkers => rosters.walkers(edit app, board.agency, now)
    :parks => rosters.parks(edit app, board.agency, now)
  }
}

fn status_line(app: App) {
  match app.notice {
    some(:problem(message)) => ui.text(message, style: styles.bad)
    some(:news(message)) => ui.text(message, style: styles.good)
    none => summary(app)
  }
}

fn summary(app: App) {
  if app.needs_check_in() {
    since = week.instant_text(app.agency().now())
    return ui.label(
      "! This is the plan as of {since}. Press c to check the keys in.",
      style: styles.bad,
    )
  }

  stranded = standing.counted_without_key(app.board()).size
  no_key = "✗ {stranded.with_noun("pickup has", "pickups have")} no key. "
  uncovered = app.board().calendar.uncovered
  if not uncovered.is_empty() {
    dogs = Set.of(uncovered.map(pickup => pickup.dog)).size
    times = if uncovered.size > dogs { " for {uncovered.size} pickups" } else { "" }
    cover = "! {dogs.with_noun("dog needs", "dogs need")} cover{times}."
    line = if stranded > 0 {
      "{no_key}{cover} Press n."
    } else {
      "{cover} On the board, n goes to the next."
    }

    return ui.label(line, style: styles.bad)
  }

  if stranded > 0 {
    return ui.label("{no_key}On the board, n goes to the next.", style: styles.bad)
  }

  calendar = app.board().calendar
  pickups = calendar.pickups
    .count(pickup => calendar.weeks_ahead(pickup.outing) == 0)
    .with_noun("pickup", "pickups")
  handovers = app.board().key_moves().size.with_noun("handover", "handovers")
  ui.label("✓ {pickups} approved, with {handovers} to come", style: styles.good)
}
