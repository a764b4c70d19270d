// Types into the board, with no terminal.
import json
import extra/term_ui as ui
import extra/tui { Frame }
import ./agency { Agency, WalkerId }
import ./app { App }
import ./board { Board }
import ./fixtures { january, on, three_homes }
import ./sample
import ./sheet
import ./view
import ./week { LocalTime }

pub const escape = "\x1b"
pub const up = "\x1b[A"
pub const down = "\x1b[B"
pub const right = "\x1b[C"
pub const clear_field = "\x15"
pub const page_up = "\x1b[5~"
pub const page_down = "\x1b[6~"

pub data Manager { app: App, session: ui.Session, now: LocalTime, file: Text = "" }

// It's early on Monday.
pub fn Manager.new(size: (Int, Int) = (80, 24)) -> Manager {
  now = on(:monday, "7:00")
  Manager { app: App(sample.board_at(now), now), session: ui.Session.new(size), now }
}

// The board has just been saved and opened.
pub fn start(agency: Agency = three_homes()) -> Manager {
  var manager = Manager {
    ..Manager(),
    app: App(Board(agency), agency.as_of),
    now: agency.as_of,
    file: json.encode(agency),
  }

  manager.press("")
  manager
}

// Every save succeeds.
pub fn Manager.render(edit self) -> Frame {
  @session.render((edit provider) => with ui.View = edit provider {
    view.show(edit @app, @now)
    if copy @app.desk.stage is :saving(proposal) {
      @file = json.encode(proposal.board.agency)
      @app.finish_saving(proposal)
    }
  })
}

// Returns the screen that the keys lead to.
pub fn Manager.press(edit self, keys: Str) -> ignorable Text {
  @session.send_keys(keys, uses_alt: false)
  @render().text()
}

pub fn Manager.selection(edit self) -> Text { ui.highlighted_text(@render()).trim() }

pub fn Manager.sheet(self, walker: WalkerId, day: Int) -> Text {
  sheet.lines(@app.board(), walker, january(day)).map(line => line.text[..]).join("\n")
}

pub fn Manager.reopen(edit self, now: LocalTime) {
  (@app, @now) = (App(Board(json.decode_saved<Agency>(@file)), now), now)
  @press("")
}

// The lines of the review that's open, without the blank ones or its keys.
pub fn Manager.review(edit self) -> List<Text> {
  screen = @press("")
  below_title = screen.cut_text("What this means for the keys").1 else return []
  below_title.cut_text("enter go ahead").0
    .lines()
    .filter_map(line => line.split_text("│").get(1).map(inside => "{inside.trim()}"))
    .filter(line => not line.is_empty())
}
