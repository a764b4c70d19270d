// These run the real main on a simulated machine, with a terminal and a disk.
import extra/tui
import server/scenarios {
  HostProcess, becomes_true, read_file, run_command, start_command, write_file,
}

fn screen(program: HostProcess) -> Text {
  var pane = tui.Pane.new(80, 24, 0)
  _ = pane.push(program.terminal_output().bytes)
  pane.frame(0).text()
}

// Types the keys, and waits for the screen to show the text.
fn press(program: HostProcess, keys: Str, expected: Str) {
  program.type_text(keys)
  expect becomes_true(5s, () => screen(program).contains(expected))
}

fn start_sample() -> HostProcess {
  program = start_command("--sample", has_terminal: true)
  press(program, "", "Rex")
  program
}

test "q quits, and Ctrl-C isn't a success" with scenarios {
  (keys, exit_code) = each(("q", 0), ("\x03", 130))
  scenarios.run(main, autostart: false, () => {
    program = start_sample()
    program.type_text(keys)
    expect program.wait_for_exit(5s) == exit_code
  })
}

test "a file that isn't a board is left alone" with scenarios {
  scenarios.run(main, autostart: false, () => {
    write_file("list.txt", "buy leads")
    result = run_command("list.txt --sample")
    expect result.exit_code == 1 and result.stderr.contains("can't read the board")
    expect read_file("list.txt") == "buy leads"
  })
}

test "it says so if there's no terminal" with scenarios {
  scenarios.run(main, autostart: false, () => {
    result = run_command("")
    expect result.exit_code == 1 and result.stderr.contains("can't use the terminal")
  })
}
