// The weekly board and its keys.
import extra/term_ui as ui
import /src/app { App }
import /src/week { LocalTime }
import ./details
import ./week_grid

pub fn show(edit app: App, now: LocalTime) {
  if app.agency().walkers.is_empty() {
    ui.text("There's nobody on the board yet.")
    return ui.spacer()
  }

  ui.canvas((edit frame) => week_grid.draw(edit frame, app.board(), app.cursor, app.carried))
  details.show(app.board(), app.cursor.entry(app.agency()))
  cursor_keys(edit app)
  if app.carried is some(carried) {
    if ui.is_pressed(:char(' '), help: "put down here") { app.put_down(carried, now) }
    if ui.is_pressed(:escape, help: "put back") { app.carried = none }
  } else if app.cursor.entry(app.agency()) is some(entry) {
    if ui.is_pressed(:char(' '), help: "move") { app.carried = entry }
  }
}

fn cursor_keys(edit app: App) {
  agency = app.desk.board.agency
  if ui.is_pressed(:up) or ui.is_pressed(:char('k')) { app.cursor.move_up(agency) }
  if ui.is_pressed(:down) or ui.is_pressed(:char('j')) { app.cursor.move_down(agency) }
  if ui.is_pressed(:left) or ui.is_pressed(:char('h')) { app.cursor.move_by_days(agency, -1) }
  if ui.is_pressed(:right) or ui.is_pressed(:char('l')) { app.cursor.move_by_days(agency, 1) }
  if ui.is_pressed(:page_up) { app.cursor.move_by_walkers(agency, -1) }
  if ui.is_pressed(:page_down) { app.cursor.move_by_walkers(agency, 1) }
  if ui.is_pressed(:char('n')) { app.point_at_next_stranded() }
}
