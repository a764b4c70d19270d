// The dialog that asks which handovers happened.
import extra/term_ui as ui
import /src/app { App }
import /src/check_in { CheckIn }
import /src/wording
import ./styles

pub fn show(edit app: App) {
  board = copy app.desk.board
  ui.dialog("check in", "Which handovers happened?", width: styles.dialog_width, gap: 1, () => {
    :check_in(list) = edit app.dialog else return
    if list.moves.is_empty() {
      ui.text("None are due. Go ahead to trace the keys again from now.")
    } else {
      list.selected = ui.list("due", list.moves.size, list.selected, height: :at_most(14), i => {
        due = list.moves[i]
        ui.text(
          "[{if due.has_happened { "x" } else { " " }}] {wording.key_move(board.agency, due.move)}"
        )
      })

      if ui.is_pressed(:char(' '), help: "tick or untick") { list.toggle() }
    }

    if ui.is_pressed(:enter, help: "go ahead") {
      (change, as_of) = (list.change(), list.as_of)
      app.propose(change, as_of)
    }

    if ui.is_pressed(:escape, help: "not now") { app.dialog = :closed }
    if app.notice is some(:problem(message)) { ui.text(message, style: styles.bad) }
    ui.key_help()
  })
}
