// The dialogs that ask which handovers happened.
import extra/term_ui as ui
import /src/agency { Agency }
import /src/app { App }
import /src/check_in { CheckIn }
import /src/week { Instant, LocalTime }
import /src/wording
import ./controls
import ./styles

const title = "Which handovers happened?"

pub fn show(edit app: App, now: LocalTime) {
  board = copy app.desk.board
  ui.dialog("check in", title, width: styles.dialog_width, gap: 1, () => {
    :check_in(list) = edit app.dialog else return
    warn_if_cut_short(list, app.desk.traced_until)
    if list.moves.is_empty() {
      ui.text("None are due. Go ahead to trace the keys again from now.")
    } else {
      ticks(edit list, board.agency)
    }

    if ui.is_pressed(:enter, help: "go ahead") { app.check_in(copy list, now) }
    if ui.is_pressed(:escape, help: "not now") { app.dialog = :closed }
    controls.problem_line(app.notice)
    ui.key_help()
  })
}

// Asks about the handovers that a change is waiting for.
pub fn ask(edit app: App, take list: CheckIn, now: LocalTime) {
  ui.dialog("question", title, width: styles.dialog_width, gap: 1, () => {
    ui.text(
      "A key may have changed hands already. Tick each handover that has been made, and leave the rest unticked."
    )
    warn_if_cut_short(list, app.desk.traced_until)
    ticks(edit list, app.agency())
    app.desk.fill_in(list)
    if ui.is_pressed(:enter, help: "go ahead") { app.answer(now) }
    if ui.is_pressed(:escape, help: "go back") { app.desk.discard() }
    ui.key_help()
  })
}

fn warn_if_cut_short(list: CheckIn, traced_until: Instant) {
  if list.as_of.instant() <= traced_until { return }
  end = week.instant_text(traced_until)
  ui.text(
    "Handovers after {end} aren't listed.\nCheck where each key is on the Keys tab.",
    style: styles.bad,
  )
}

fn ticks(edit list: CheckIn, agency: Agency) {
  list.selected = ui.list("due", list.moves.size, list.selected, height: :at_most(14), i => {
    due = list.moves[i]
    ui.text("[{if due.has_happened { "x" } else { " " }}] {wording.key_move(agency, due.move)}")
  })

  controls.move_by_j_and_k(edit list.selected, list.moves.size)
  if ui.is_pressed(:char(' '), help: "tick or untick") { list.toggle() }
}
