// The board, for every week or by date, and its keys.
import extra/term_ui as ui
import /src/app { App }
import /src/date_changes
import /src/dates
import /src/forms
import /src/grid { Carried, Entry }
import /src/standing
import /src/week { LocalTime }
import ./details
import ./styles
import ./week_grid

const welcome = """
  There's nobody on the board yet.

  Press a number to go to that tab, and add your walkers, parks, homes and dogs. Then come back here to plan the walks.

  To look around first, quit and start again with --sample.
  """

pub fn show(edit app: App, now: LocalTime) {
  if app.agency().walkers.is_empty() {
    ui.column(padding: (2, 2), () => ui.text(welcome))
    return ui.spacer()
  }

  ui.canvas((edit frame) => week_grid.draw(edit frame, app.board(), app.cursor, app.carried))
  mode_line(app)
  details.show(app.board(), app.cursor)
  cursor_keys(edit app)
  if app.carried is some(carried) {
    if ui.is_pressed(:char(' '), help: "put down here") { app.put_down(carried, now) }
    if ui.is_pressed(:escape, help: "put back") { app.carried = none }
    return
  }

  if app.cursor.entry(app.agency()) is some(entry) { entry_keys(edit app, entry, now) }
  cell_keys(edit app, now)
}

// The line below the grid says which of the two it shows, and has the keys for that.
fn mode_line(app: App) {
  (title, keys) = if app.cursor.page is some(page) {
    first = week.days_after(app.agency().as_of.date, 7 * page)
    span = "{week.date_text(first)} to {week.date_text(week.days_after(first, 6))}"
    ("By date, {span}", "d switch  {if page == 0 { "] next" } else { "[ back" }}  r reset date")
  } else {
    ("Every week", "d switch")
  }

  ui.canvas(height: :fixed(1), (edit frame) => {
    frame.put(0, 0, "─".repeat(frame.columns), styles.muted)
    frame.put(1, 0, " {title} ", styles.accent)
    frame.put(title.size + 4, 0, " {keys} ", styles.muted)
  })
}

fn entry_keys(edit app: App, entry: Entry, now: LocalTime) {
  date = app.cursor.date(app.agency())
  stop = copy app.cursor.stops(app.agency())[entry.stop_id()]
  if date is some(known) and dates.is_over(app.agency(), stop, known) {
    if " aex".chars.any(key => ui.is_pressed(:char(key))) { app.complain(date_changes.over) }
    return
  }

  if ui.is_pressed(:char(' '), help: "move") { app.carried = Carried { entry, date } }
  if entry is :dog(pickup)
      and standing.of(app.board(), pickup, date) is :no_key
      and ui.is_pressed(:char('f')) {
    app.suggest_visits(pickup, now)
  }

  if stop.site is :park(_) and ui.is_pressed(:char('a'), help: "dog") {
    app.open(:add_dog(entry.stop_id()), now)
  }

  if ui.is_pressed(:char('e'), help: "edit") {
    app.open(:form(forms.edit_stop(app.agency(), entry.stop_id(), date)), now)
  }

  if ui.is_pressed(:char('x'), help: "remove") { app.remove(entry, now) }
}

fn cell_keys(edit app: App, now: LocalTime) {
  walker = app.cursor.walker(app.agency()) else panic("the board has a walker")
  date = app.cursor.date(app.agency())
  if ui.is_pressed(:char('w'), help: "walk") {
    form = forms.new_walk(app.agency(), walker, app.cursor.day, date) catch refusal {
      return app.complain(refusal.reason)
    }

    app.open(:form(form), now)
  }

  if ui.is_pressed(:char('o'), help: "office") {
    app.open(:form(forms.new_visit(app.agency(), walker, app.cursor.day, date)), now)
  }

  if date is some(known) and ui.is_pressed(:char('r')) { app.propose(:by_date(:reset(known)), now) }
}

fn cursor_keys(edit app: App) {
  agency = app.desk.board.agency
  if ui.is_pressed(:up) or ui.is_pressed(:char('k')) { app.cursor.move_up(agency) }
  if ui.is_pressed(:down) or ui.is_pressed(:char('j')) { app.cursor.move_down(agency) }
  if ui.is_pressed(:left) or ui.is_pressed(:char('h')) { app.cursor.move_by_days(agency, -1) }
  if ui.is_pressed(:right) or ui.is_pressed(:char('l')) { app.cursor.move_by_days(agency, 1) }
  if ui.is_pressed(:page_up) { app.cursor.move_by_walkers(agency, -1) }
  if ui.is_pressed(:page_down) { app.cursor.move_by_walkers(agency, 1) }
  if ui.is_pressed(:char('d')) {
    app.carried = none
    app.cursor.turn_to(agency, if app.cursor.page is none { 0 } else { none })
  }

  if app.cursor.page is not none {
    if ui.is_pressed(:char(']')) { app.cursor.turn_to(agency, 1) }
    if ui.is_pressed(:char('[')) { app.cursor.turn_to(agency, 0) }
  }

  if ui.is_pressed(:char('n')) { app.point_at_next_to_mend() }
}
