// A worker at the keyboard, for the tests of each screen. There's no terminal, and each test file
// provides a fake disk.
import zone { Zone }
import extra/term_ui as ui
import ./app { App }
import ./register { Register }
import ./store { Store }
import ./view

pub const up = "\x1b[A"
pub const down = "\x1b[B"
pub const right = "\x1b[C"
pub const escape = "\x1b"
pub const clear_field = "\x15"

pub type Worker {
  pub state: App,
  pub session: ui.Session,
  pub screen: Text = "",
  pub highlighted: Text = "",
}

pub fn Worker.new(take records: Register = Register.new()) -> Worker {
  folder = Store("center")
  _lock = folder.lock()
  var worker = Worker {
    state: App.new(folder, records, Zone.new_utc()),
    session: ui.Session.new((80, 24)),
  }

  worker.press("")
  worker
}

// Catalogs a painting by Mary Smith, and stays at its story, on the last passage.
pub fn Worker.with_story(passages: [Str]) -> Worker {
  var worker = Worker()
  worker.press("2nMary Smith\rLuritja\r\r27-001\rRockhole\r2027\r\r\r")
  for words in passages { worker.press("a{words}\r") }
  worker
}

// Escape has to be the last of the keys, since before a letter it means Alt.
pub fn Worker.press(edit self, keys: Str) {
  @session.send_keys(keys)
  edit state = @state
  frame = @session.render((edit provider) => with ui.View = edit provider { view.show(edit state) })
  @screen = frame.text()
  @highlighted = ui.highlighted_text(frame)
}

pub fn Worker.sees(self, text: Str) -> Bool { @screen.contains(text) }

pub fn Worker.saved() -> Register { Store("center").load() }
