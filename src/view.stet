// The whole screen, and the keys that work everywhere.
import extra/term_ui as ui
import ./app { App }
import ./screens/board_tab

pub fn show(edit app: App) {
  board_tab.show(edit app)
  if ui.is_pressed(:char('q'), help: "quit") { ui.quit() }
  ui.key_help()
}
