// dogwalks [FILE] [--sample]
//
// Shows the weekly board that's kept in FILE until the manager quits, and saves each change there.
import cli
import io
import screen_io { ScreenIo }
import system
import terminal
import zone { Zone }
import extra/term_ui as ui
import ./agency { Agency }
import ./app { App }
import ./board { Board }
import ./changes
import ./desk { Desk }
import ./sample
import ./sheet
import ./storage { BoardFile }
import ./view
import ./week { LocalTime }

// Plans a week of group dog walks, and how each house key passes between the walkers.
data Options {
  file: cli.File?,  // where the board is kept (dogwalks.json unless you name another)
  sample: Bool,     // if there's no such file yet, start with a sample agency
}

Options is cli.Cli { file as "FILE" }

// How long the program has to finish after a signal such as SIGTERM.
const time_to_stop = 5s

data State { app: App, file: BoardFile }

// A change is only shown as made by save_change, and the board's file has only one writer.
claim never uses Desk.finish_saving except [save_change]
claim never uses files except [files.read, BoardFile.save, write_printout]

fn local_now(local_zone: Zone) -> LocalTime {
  wall = local_zone.to_local(Clock.now())
  LocalTime { date: wall.date, minute: wall.time.hour * 60 + wall.time.minute }
}

fn first_board(wants_sample: Bool, now: LocalTime) -> Board {
  if wants_sample { sample.board_at(now) } else { changes.checked(Agency { as_of: now }) }
}

fn save_change(edit state: State, now: LocalTime) {
  // The board that's about to be shown is the one that has just been saved.
  claim before Desk.finish_saving(desk) {
    last BoardFile.save(_, saved) returned _
      and desk.stage is :saving(made)
      and identical(made.board.agency, saved.agency)
  }

  :saving(proposal) = copy state.app.desk.stage else return
  state.file.save(proposal.board) catch e {
    state.app.desk.discard()
    return if e.reason is :changed {
      reload(edit state, now)
    } else {
      state.app.complain("Not saved: {e}")
    }
  }

  state.app.finish_saving(proposal)
}

fn reload(edit state: State, now: LocalTime) {
  (file, saved) = storage.open(state.file.path) catch e {
    return state.app.complain("Not saved. The file has changed, and can't be read: {e.reason}")
  }

  state.file = file
  if saved is some(board) { state.app = App(board, now) }
  state.app.complain("Not saved, as the file was changed elsewhere. Look again, and then retry.")
}

fn write_printout(edit state: State, now: LocalTime) {
  date = state.app.printout.take() else return
  {
    if state.file.has_changed() { return reload(edit state, now) }
    io.make_folders("sheets")
    io.save("sheets/{date}.txt", sheet.printout(state.app.board(), date))
  } catch e {
    return state.app.complain("The sheets weren't written: {e}")
  }

  state.app.notice = :news("Every walker's sheet is in sheets/{date}.txt, ready to print.")
}

fn run_on_screen(edit state: State, local_zone: Zone) -> ui.Ending {
  (ending, received) = terminal.full_screen(time_to_stop, screen => with ScreenIo = screen.io() {
    options = ui.Options { uses_alt: false, uses_mouse: false }
    ui.run(edit state, options, (edit draft, edit provider) => with ui.View = edit provider {
      now = local_now(local_zone)
      view.show(edit draft.app, now)
      save_change(edit draft, now)
      write_printout(edit draft, now)
    })
  })

  // If a signal stopped the program, it exits by that signal once main has returned.
  if received is some(signal) { Signals.exit_with_signal(signal) }
  ending
}

fn main() -> u8 {
  options = cli.read<Options>("dogwalks") catch e { return cli.report(e) }
  local_zone = zone.local(system.time_zone()) catch e { return io.report(2, "dogwalks: {e}") }
  path: Path = options.file?.path() else "dogwalks.json"
  (file, saved) = storage.open(path) catch e {
    return io.report(1, "dogwalks: can't read the board: {system.unquoted_line(e.reason)}")
  }

  now = local_now(local_zone)
  board = (saved else first_board(options.sample, now)) catch refusal {
    panic("a first board follows the rules: {refusal.reason}")
  }

  var state = State { app: App(board, now), file }
  ending = run_on_screen(edit state, local_zone) catch e {
    return io.report(1, "dogwalks: can't use the terminal: {e}")
  }

  match ending {
    :quit => 0
    :interrupted => 130  // as a shell reports Ctrl-C
  }
}
