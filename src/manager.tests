// Types into the board, with no terminal.
import json
import extra/term_ui as ui
import extra/tui { Frame }
import ./agency { Agency, WalkerId }
import ./app { App, Tab }
import ./board { Board, Pickup }
import ./fixtures { january, minute, on, rex, stops_of, three_homes }
import ./sample
import ./sheet
import ./view
import ./week { LocalTime }

pub const escape = "\x1b"
pub const up = "\x1b[A"
pub const down = "\x1b[B"
pub const right = "\x1b[C"
pub const clear_field = "\x15"
pub const page_up = "\x1b[5~"
pub const page_down = "\x1b[6~"

pub const question = "Which handovers happened?"
pub const review_title = "What this means for the keys"
pub const no_key = "Not approved, because no key can get there"

pub data Manager { app: App, session: ui.Session, now: LocalTime, file: Text }

// Opens a saved board, at the time when it was saved unless it's given another.
pub fn start(
  agency: Agency = three_homes(),
  now: LocalTime? = none,
  size: (Int, Int) = (80, 24),
) -> Manager {
  (file, opened) = (json.encode(agency), now else agency.as_of)
  var manager = Manager {
    app: loaded(file, opened),
    session: ui.Session.new(size),
    now: opened,
    file,
  }

  manager.press("")
  manager
}

fn loaded(file: Str, now: LocalTime) -> App { App(Board(json.decode_saved<Agency>(file)), now) }

// The sample, early on Monday 4 January.
pub fn sample_agency() -> Agency { sample.board_at(on(:monday, "7:00")).agency }

// Every save succeeds.
pub fn Manager.render(edit self) -> Frame {
  @session.render((edit provider) => with ui.View = edit provider {
    view.show(edit @app, @now)
    if copy @app.desk.stage is :saving(proposal) {
      @file = json.encode(proposal.board.agency)
      @app.finish_saving(proposal)
    }
  })
}

// Returns the screen that the keys lead to.
pub fn Manager.press(edit self, keys: Str) -> ignorable Text {
  @session.send_keys(keys, uses_alt: false)
  @render().text()
}

pub fn Manager.selection(edit self) -> Text { ui.highlighted_text(@render()).trim() }

pub fn Manager.sheet(self, walker: WalkerId, day: Int) -> Text {
  sheet.lines(@app.board(), walker, january(day)).map(line => line.text[..]).join("\n")
}

pub fn Manager.stops(self, day: Int) -> List<Text> { stops_of(@app.board(), day) }

pub fn Manager.collects(self, walker: WalkerId, day: Int) -> List<Text> {
  @sheet(walker, day).lines().filter_map(line => {
    rest = try line.cut_text("] Collect ").1
    "{rest.cut(' ').0}"
  })
}

pub fn Manager.reopen(edit self, now: LocalTime) {
  (@app, @now) = (loaded(@file, now), now)
  @press("")
}

// The lines of the dialog that's open, without the blank ones.
pub fn dialog(screen: Str) -> List<Text> {
  screen.lines()
    .filter_map(line => line.split_text("│").get(1).map(inside => "{inside.trim()}"))
    .filter(line => not line.is_empty())
}

// Just the review's lines, without its keys or any form behind it. There are none if it isn't open.
pub fn Manager.review(edit self) -> List<Text> {
  screen = @press("")
  below_title = screen.cut_text(review_title).1 else return []
  dialog(below_title.cut_text("enter go ahead").0)
}

// Who has Rex's key, as the Keys tab says. It comes back to the tab that it was on.
pub fn Manager.key_holder(edit self) -> Text {
  tab = @app.tab
  screen = @press("{Tab.keys.key}")
  @press("{tab.key}")
  row = screen.lines().first_where(line => line.contains("Okafor key 1")) else panic("no such key")
  row.words().get(3) else panic("no holder")
}

// Adds an absence for the dog or the walker that's selected.
pub fn Manager.mark_away(edit self, first: Str, last: Str) -> ignorable Text {
  @press("va{first}\t{last}\r")
}

// The program sees each minute go by, until this time of the same day.
pub fn Manager.wait_until(edit self, clock: Str) {
  while @now.minute < minute(clock) {
    @now.minute += 1
    @press("")
  }
}

pub fn Manager.point_at_rex(edit self) {
  stop = @app.agency().stops.keys().first_where(id => @app.agency().stops[id].dogs.has(rex))
    else panic("Rex is on a walk")
  @app.point_at(:dog(Pickup { stop, dog: rex }))
}

pub fn Manager.rex_on_board(edit self) -> Text {
  @point_at_rex()
  @press("{Tab.board.key}")
  @selection()
}
