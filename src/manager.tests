// Types into the board, with no terminal.
import json
import extra/term_ui as ui
import extra/tui { Frame }
import ./app { App }
import ./fixtures { on }
import ./sample
import ./view
import ./week { LocalTime }

pub const escape = "\x1b"
pub const up = "\x1b[A"
pub const down = "\x1b[B"
pub const right = "\x1b[C"
pub const clear_field = "\x15"
pub const page_up = "\x1b[5~"
pub const page_down = "\x1b[6~"

pub data Manager { app: App, session: ui.Session, now: LocalTime, file: Text = "" }

// It's early on Monday.
pub fn Manager.new(size: (Int, Int) = (80, 24)) -> Manager {
  now = on(:monday, "7:00")
  Manager { app: App(sample.board_at(now)), session: ui.Session.new(size), now }
}

// Every save succeeds.
pub fn Manager.render(edit self) -> Frame {
  @session.render((edit provider) => with ui.View = edit provider {
    view.show(edit @app, @now)
    if @app.desk.stage is :saving(proposal) {
      @file = json.encode(proposal.board.agency)
      @app.finish_saving(proposal.change)
    }
  })
}

// Returns the screen that the keys lead to.
pub fn Manager.press(edit self, keys: Str) -> ignorable Text {
  @session.send_keys(keys, uses_alt: false)
  @render().text()
}

pub fn Manager.selection(edit self) -> Text { ui.highlighted_text(@render()).trim() }
