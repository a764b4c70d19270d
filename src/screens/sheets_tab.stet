// The tab that shows one walker's sheet. It shares the board's cursor, so it opens on the walker
// and the day that the manager was looking at.
import extra/term_ui as ui
import extra/tui { Style }
import /src/app { App }
import /src/sheet { LineKind }
import /src/week
import ./styles

table style_of(kind: LineKind) -> Style {
  :title    => styles.accent
  :heading  => styles.heading
  :detail   => styles.plain
  :handover => styles.handover
  :warning  => styles.bad
}

pub fn show(edit app: App) {
  board = copy app.desk.board
  agency = board.agency
  walker = app.cursor.walker(agency) else return ui.column(
    height: :fill,
    padding: (2, 2),
    () => ui.text("There are no walkers yet."),
  )

  days_ahead = (Int(app.cursor.day) - Int(week.day_of(agency.now()))).floor_mod(7)
  date = sheet.dates(agency)[days_ahead]
  ui.separator()
  ui.scroll("sheet {app.cursor.row} {date}", () => {
    for line in sheet.lines(board, walker, date) { ui.text(line.text, style: style_of(line.kind)) }
  })

  ui.separator()

  if ui.is_pressed(:left, help: "earlier") or ui.is_pressed(:char('h')) {
    app.cursor.move_by_days(agency, -1)
  }

  if ui.is_pressed(:right, help: "later") or ui.is_pressed(:char('l')) {
    app.cursor.move_by_days(agency, 1)
  }

  if ui.is_pressed(:char(' '), help: "next walker") {
    (app.cursor.row, app.cursor.line) = ((app.cursor.row + 1) % agency.walkers.size, 0)
  }

  if ui.is_pressed(:char('p'), help: "print") { app.request_printout(date) }
}
