// These tests run the real main on a simulated machine, to see what reaches its disk.
import extra/tui
import server/scenarios {
  HostProcess, becomes_true, power_loss, read_file, start_command, write_file,
}
import ./main as program

fn on_machine(scene: fn()) { scenarios.run(program.main, autostart: false, scene) }

fn screen(running: HostProcess) -> Text {
  var pane = tui.Pane.new(80, 24, 0)
  _ = pane.push(running.terminal_output().bytes)
  pane.frame(0).text()
}

// Types the keys, and waits for the screen to show the text.
fn press(running: HostProcess, keys: Str, expected: Str) {
  running.type_text(keys)
  expect becomes_true(5s, () => screen(running).contains(expected))
}

fn open_program() -> HostProcess {
  running = start_command("center", has_terminal: true)
  press(running, "", "quit")
  running
}

test "what the screen has accepted is still there after a power cut" with scenarios {
  on_machine(() => {
    press(open_program(), "2nMary Smith\r\r", "Mary Smith")
    power_loss()
    press(open_program(), "2", "Mary Smith")
  })
}

test "of two copies that start at once, only one gets the folder" with scenarios {
  on_machine(() => {
    copies = List.filled_by(2, _ => start_command("center", has_terminal: true))
    expect becomes_true(5s, () => copies.any(running => screen(running).contains("quit")))
    expect becomes_true(5s, () => copies.any(running => running.exit_code() == 1))
    expect copies.count(running => running.exit_code() is none) == 1
    expect copies.any(running => screen(running).contains("open in another window"))
  })
}

test "a register that's damaged, or from a later version, is left alone" with scenarios {
  saved = each(
    "",
    `{"artists":[{"name":`,
    `{"paintings":[{"artist":0,"details":{"catalog_number":"1"}}]}`,
    `{"artists":[],"exhibitions":[]}`,
  )
  on_machine(() => {
    write_file("center/register.json", saved)
    running = start_command("center", has_terminal: true)
    expect running.wait_for_exit(5s) == 1
    expect screen(running).contains("can't read the register")
    expect read_file("center/register.json") == saved
  })
}
