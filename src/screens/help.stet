// The dialog that lists the board's marks and keys.
import extra/term_ui as ui
import /src/app { App }
import ./styles

const help = """
  ✓ key in hand     ⇄ key on its way     ✗ no key, so not approved

  arrows, hjkl   move around (Page Up and Down jump between walkers)
  space          pick up a dog, walk or visit, and put it down again
  w, o           add a walk, or an office visit, on this day
  a              add a dog to this walk
  e, x           edit or remove what's under the cursor
  n              go to the next pickup that has no key
  f              find office visits that would get its key there

  1 to 7         switch tabs
  c              check in the handovers that were due
  u              undo
  q              quit (every change is already saved)
  """

pub fn show(edit app: App) {
  ui.dialog("help", "The board", width: styles.dialog_width, gap: 1, () => {
    ui.text(help)
    if ui.is_pressed(:escape, help: "close") or ui.is_pressed(:char('?')) { app.dialog = :closed }
    ui.key_help()
  })
}
