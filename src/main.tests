// These run the real main on a simulated machine, with a terminal and a disk.
import json
import tasks
import time
import extra/tui
import server/scenarios {
  HostProcess, becomes_true, read_file, run_command, start_command, write_file,
}
import ./fixtures { agency_with, ana, ben, heath, pip, rex, walk }
import ./manager { dialog, page_down }

fn screen(program: HostProcess) -> Text {
  var pane = tui.Pane.new(80, 24, 0)
  _ = pane.push(program.terminal_output().bytes)
  pane.frame(0).text()
}

// Types the keys, and waits for the screen to show the text.
fn press(program: HostProcess, keys: Str, expected: Str) {
  program.type_text(keys)
  expect becomes_true(5s, () => screen(program).contains(expected))
}

fn start_sample() -> HostProcess {
  program = start_command("--sample", has_terminal: true)
  press(program, "", "Rex")
  program
}

test "q quits, and Ctrl-C isn't a success" with scenarios {
  (keys, exit_code) = each(("q", 0), ("\x03", 130))
  scenarios.run(main, autostart: false, () => {
    program = start_sample()
    program.type_text(keys)
    expect program.wait_for_exit(5s) == exit_code
  })
}

test "a file that isn't a board is left alone" with scenarios {
  scenarios.run(main, autostart: false, () => {
    write_file("list.txt", "buy leads")
    result = run_command("list.txt --sample")
    expect result.exit_code == 1 and result.stderr.contains("can't read the board")
    expect read_file("list.txt") == "buy leads"
  })
}

test "it says so if there's no terminal" with scenarios {
  scenarios.run(main, autostart: false, () => {
    result = run_command("")
    expect result.exit_code == 1 and result.stderr.contains("can't use the terminal")
  })
}

// These keys move one of Ana's walks. The simulated clock starts on a Monday.
const wednesday_to_saturday = "llj lll "
const friday_to_sunday = "hhh ll "

fn weekend_stops() -> List<Bool> {
  saved = read_file("dogwalks.json") else ""
  [saved.contains("saturday"), saved.contains("sunday")]
}

test "a change that's shown as saved is there after a kill" with scenarios {
  scenarios.run(main, autostart: false, () => {
    first = start_sample()
    press(first, wednesday_to_saturday, "Saved.")
    moved =
      copy screen(first).lines().first_where(line => line.contains("Rex")) else panic("no Rex")
    first.signal(:kill)
    press(start_command("", has_terminal: true), "", moved)
  })
}

test "of two windows that save at once, one is told to retry, and no change is lost"
    with scenarios {
  scenarios.run(main, autostart: false, () => {
    windows = [start_sample(), start_sample()]
    moves = [wednesday_to_saturday, friday_to_sunday]
    for i, window in windows { window.type_text(moves[i]) }
    expect becomes_true(5s, () => windows.all(window => screen(window).contains("aved")))

    loser = windows.find_where(window => screen(window).contains("changed elsewhere"))
      else panic("both saved")
    expect weekend_stops() == [loser != 0, loser != 1]
    press(windows[loser], moves[loser], "Saved.")
    expect weekend_stops() == [true, true]
  })
}

test "a change that can't be saved isn't made, and can be tried again" with scenarios {
  scenarios.run(main, autostart: false, () => {
    program = start_sample()
    scenarios.main_host().edit_disk(disk => disk.free_bytes = 0)
    press(program, wednesday_to_saturday, "Not saved")
    expect screen(program).contains("»09:00") and weekend_stops() == [false, false]

    scenarios.main_host().edit_disk(disk => disk.free_bytes = 1 << 20)
    press(program, " ", "Saved.")
    expect weekend_stops() == [true, false]
  })
}

test "a day's sheets are written to a file, with a page for each walker" with scenarios {
  scenarios.run(main, autostart: false, () => {
    press(start_sample(), "2p", "ready to print")
    printout = read_file("sheets/{time.date(Clock.now())}.txt") else panic("there's no file")
    expect printout.split('\x0c').map(page => page.cut(',').0) == ["Ana", "Ben", "Cleo"]
  })
}

test "the example in README.md goes as it's shown" with scenarios {
  scenarios.run(main, autostart: false, () => {
    monday = start_sample()
    press(monday, "lllj {page_down} ", "Fri 5 Mar 09:45  Okafor key 1: Ben → Ana at Heath")
    expect dialog(screen(monday))[..2]
      == ["New handovers", "Wed 3 Mar 09:45  Okafor key 1: Ana → Ben at Heath"]
    press(monday, "\r", "Saved.")
    press(monday, "2h", "Get Okafor key 1 from Ana at 09:45")
    press(monday, "p", "sheets/2027-03-03.txt")
    monday.type_text("q")
    expect monday.wait_for_exit(5s) == 0 and read_file("sheets/2027-03-03.txt") is not none

    _ = tasks.sleep(50h)
    wednesday = start_command("", has_terminal: true)
    press(wednesday, "", "Press c")
    press(wednesday, "c", "[x] Wed 3 Mar 09:45  Okafor key 1: Ana → Ben at Heath")
    expect screen(wednesday).count("[x]") == 5 and not screen(wednesday).contains("[ ]")
    press(wednesday, "\r", "Saved.")
    press(wednesday, "3", "Okafor key 1")
    expect screen(wednesday)
      .lines()
      .any(line => line.words().list().join(" ").starts_with("Okafor key 1 Ben"))
  })
}

test "the sheets that are written from next week's date are for this week's" with scenarios {
  scenarios.run(main, autostart: false, () => {
    press(start_sample(), "d]lll2p", "sheets/2027-03-04.txt")
    expect read_file("sheets/2027-03-04.txt") is some(pages) and pages.starts_with("Ana, Thu 4 Mar")
  })
}

test "a window doesn't print sheets from a board that another has changed" with scenarios {
  scenarios.run(main, autostart: false, () => {
    (idle, busy) = (start_sample(), start_sample())
    press(busy, friday_to_sunday, "Saved.")
    press(idle, "2p", "changed elsewhere")
    expect read_file("sheets/{time.date(Clock.now())}.txt") is none
    press(idle, "2p", "ready to print")
  })
}

test "a board from another day prints today's sheets, whether it's opened or loaded again"
    with scenarios {
  scenarios.run(main, autostart: false, () => {
    today = time.date(Clock.now())
    as_of = LocalTime { date: week.days_after(today, each(-1, 3)), minute: 7 * 60 }
    agency = agency_with([walk(ana, :monday, "13:00", heath, [rex])])
    running = if each(false, true) { some(start_sample()) } else { none }
    write_file("dogwalks.json", json.encode(Agency { ..agency, as_of }))
    if running is some(window) { press(window, "2p", "changed elsewhere") }

    program = running else start_sample()
    press(program, "c\r", "Saved.")
    press(program, "2p", "sheets/{today}.txt")
  })
}

test "a handover whose time has passed is asked about after a save and a kill" with scenarios {
  scenarios.run(main, autostart: false, () => {
    agency = agency_with([
      walk(ana, :monday, "8:35", heath, []),
      walk(ben, :monday, "8:35", heath, []),
      walk(ben, :monday, "13:00", heath, [rex]),
    ])
    as_of = LocalTime { date: time.date(Clock.now()), minute: 7 * 60 }
    write_file("dogwalks.json", json.encode(Agency { ..agency, as_of }))
    first = start_sample()
    _ = tasks.sleep(6m)
    press(first, "7aQuarry\r", "Saved.")
    first.signal(:kill)

    second = start_sample()
    press(second, "jjjx", "[ ] Mon 1 Mar 09:05  Okafor key 1: Ana → Ben at Heath")
    press(second, " \r", "Saved.")
    press(second, "3", "Okafor key 1")
    expect screen(second)
      .lines()
      .any(line => line.words().list() == ["Okafor", "key", "1", "Ben", "0"])
  })
}

test "a misspelled field is named, with the stop that it's in" with scenarios {
  scenarios.run(main, autostart: false, () => {
    (right, wrong, message) = each(
      (`"feuds"`, `"fueds"`, `"fueds": isn't known`),
      (`"dogs":[2]`, `"dgos":[2]`, `Stop 2, at "stops[1][1].dgos": isn't known`),
    )
    agency = agency_with([
      walk(ana, :monday, "9:00", heath, [rex]),
      walk(ben, :friday, "9:00", heath, [pip]),
    ])
    edited = json.encode(agency).replace(right, wrong)
    write_file("dogwalks.json", edited)
    result = run_command("")
    expect result.exit_code == 1 and result.stderr.contains(message)
    expect read_file("dogwalks.json") == edited
  })
}
