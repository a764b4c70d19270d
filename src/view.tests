// These type into the sample agency's board, with no terminal.
import extra/tui { Frame }
import ./fixtures { on }
import ./sample
import ./week { LocalTime }

data Manager { app: App, session: ui.Session, now: LocalTime }

// It's early on Monday.
fn Manager.new(size: (Int, Int) = (80, 24)) -> Manager {
  now = on(:monday, "7:00")
  Manager { app: App(sample.board_at(now)), session: ui.Session.new(size), now }
}

fn Manager.render(edit self) -> Frame {
  edit app = @app
  @session.render((edit provider) => with ui.View = edit provider { show(edit app) })
}

// Returns the screen that the keys lead to.
fn Manager.press(edit self, keys: Str) -> ignorable Text {
  @session.send_keys(keys, uses_alt: false)
  @render().text()
}

fn Manager.selection(edit self) -> Text { ui.highlighted_text(@render()).trim() }

test "the board shows each walker's week, and which pickups wait on a handover" {
  var manager = Manager()
  screen = manager.press("")
  expect screen.contains("09:00 Heath   09:00 Common  08:00 Office  09:00 Heath   09:00 Heath   ·")
  expect screen.contains(" ✓ Rex         ⇄ Bear ")
  manager.press("lj")
  expect manager.selection() == "⇄ Bear"
}

test "a short screen scrolls to the cursor, and still says whose walks it shows" {
  var manager = Manager((80, 12))
  screen = manager.press("j".repeat(20))
  expect manager.selection() == "14:00 Office"
  expect screen.contains("─ Ben ─") and screen.contains("Mon•") and not screen.contains("Rex")
}
