// dogwalks [FILE] [--sample]
//
// Shows the weekly board that's kept in FILE until the manager quits.
import cli
import io
import screen_io { ScreenIo }
import system
import terminal
import zone { Zone }
import extra/term_ui as ui
import ./agency { Agency }
import ./app { App }
import ./board { Board }
import ./changes
import ./sample
import ./storage
import ./view
import ./week { LocalTime }

// Plans a week of group dog walks, and how each house key passes between the walkers.
data Options {
  file: cli.File?,  // where the board is kept (dogwalks.json unless you name another)
  sample: Bool,     // if there's no such file yet, start with a sample agency
}

Options is cli.Cli { file as "FILE" }

// How long the program has to finish after a signal such as SIGTERM.
const time_to_stop = 5s

fn local_now(local_zone: Zone) -> LocalTime {
  wall = local_zone.to_local(Clock.now())
  LocalTime { date: wall.date, minute: wall.time.hour * 60 + wall.time.minute }
}

fn first_board(wants_sample: Bool, now: LocalTime) -> Board {
  (if wants_sample {
    sample.board_at(now)
  } else {
    changes.checked(Agency { as_of: now })
  }) catch refusal {
    panic("a first board breaks a rule: {refusal.reason}")
  }
}

fn run_on_screen(edit app: App) -> ui.Ending {
  (ending, received) = terminal.full_screen(time_to_stop, screen => with ScreenIo = screen.io() {
    options = ui.Options { uses_alt: false, uses_mouse: false }
    ui.run(edit app, options, (edit draft, edit provider) => with ui.View = edit provider {
      view.show(edit draft)
    })
  })

  // If a signal stopped the program, it exits by that signal once main has returned.
  if received is some(signal) { Signals.exit_with_signal(signal) }
  ending
}

fn main() -> u8 {
  options = cli.read<Options>("dogwalks") catch e { return cli.report(e) }
  local_zone = zone.local(system.time_zone()) catch e { return io.report(2, "dogwalks: {e}") }
  path: Path = options.file?.path() else "dogwalks.json"
  (_, saved) = storage.open(path) catch e {
    return io.report(1, "dogwalks: can't read the board: {system.unquoted_line(e.reason)}")
  }

  var app = App(saved else first_board(options.sample, local_now(local_zone)))
  ending = run_on_screen(edit app) catch e {
    return io.report(1, "dogwalks: can't use the terminal: {e}")
  }

  match ending {
    :quit => 0
    :interrupted => 130  // as a shell reports Ctrl-C
  }
}
