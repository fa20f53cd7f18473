// A worker at the keyboard, for the tests of each screen. There's no terminal, and each test file
// provides a fake disk.
import io
import zone { Zone }
import extra/term_ui as ui
import ./app { App }
import ./keys { down, escape, home, page_down, right }
import ./register { Register }
import ./store { Store }
import ./story { Stamp }
import ./view

pub type Worker {
  pub state: App,
  pub session: ui.Session,
  pub screen: Text = "",
  pub highlighted: Text = "",
}

pub fn Worker.new(
  take records: Register = Register.new(),
  take folder: Store = Store("center"),
) -> Worker {
  _lock = folder.lock()
  var worker = Worker {
    state: App.new(folder, records, Zone.new_utc()),
    session: ui.Session.new((80, 24)),
  }

  worker.press("")
  worker
}

// Starts the program on whatever is in its folder.
pub fn Worker.start(path: Path = "center") -> Worker {
  var folder = Store(path)
  records = folder.load()
  Worker(records, folder)
}

// Puts this copy of the register back, and starts the program.
pub fn Worker.restored_from(backup: [u8]) -> Worker {
  io.save("center/register.json", backup)
  Worker.start()
}

// Catalogs a painting by Mary Smith, and stays at its story, on the last passage.
pub fn Worker.with_story(passages: [Str]) -> Worker {
  var worker = Worker()
  worker.press("2nMary Smith\rLuritja\r\r27-001\rRockhole\r2027\r\r\r")
  for words in passages { worker.press("a{words}\r") }
  worker
}

// A certificate and a wall label are out, and the worker is at the story.
pub fn Worker.after_issuing() -> Worker {
  var worker = Worker.with_story(["One."])
  worker.press("\rthe artist\ryyypwA. Buyer\r\r{right}wFront gallery\r{escape}")
  worker
}

// Escape has to be the last of the keys, since before a letter it means Alt.
pub fn Worker.press(edit self, keys: Str) {
  @session.send_keys(keys)
  edit state = @state
  frame = @session.render((edit provider) => with ui.View = edit provider { view.show(edit state) })
  @screen = frame.text()
  @highlighted = ui.highlighted_text(frame)
}

pub fn Worker.sees(self, text: Str) -> Bool { @screen.contains(text) }

pub fn Worker.is_on_hold(self) -> Bool { @sees("On hold: the register") }

// Pages down, and returns all that was shown on the way.
pub fn Worker.read_through(edit self, pages: Size = 20) -> Text {
  var seen = ""
  for _ in 0..pages {
    seen += @screen
    @press(page_down)
  }

  seen
}

// Returns each line of answers on the screen, as in "yes, no, not asked".
pub fn Worker.answers_shown(self) -> List<Text> {
  @screen.lines().filter_map(line => {
    answers = try line.cut_text("  Certificate: ").1
    Text(answers.replace("  Wall label:", ",").replace("  Public listing:", ",").trim())
  })
}

// From any screen, opens the painting whose catalog number is C-n.
pub fn Worker.open(edit self, n: Int) { @press("{home}1/C-{n}\r\r") }

// Opens C-n, and returns what its passages read.
pub fn Worker.answers_on(edit self, n: Int) -> List<Text> {
  @open(n)
  @answers_shown()
}

// Opens C-n and reuses the source's story.
pub fn Worker.reuse_on(edit self, n: Int, source: Int) {
  @open(n)
  @press("u/C-{source}\r\r")
}

// Opens the consent screen for this passage of C-n, with June deciding.
pub fn Worker.ask_about(edit self, n: Int, passage: Int) {
  @open(n)
  @press("{down.repeat(passage - 1)}\rJune\r")
}

pub fn Worker.saved() -> Register {
  var folder = Store("center")
  folder.load()
}

// What's recorded when the worker types "June" today.
pub fn Worker.stamp(self) -> Stamp { @state.stamp("June") }

// The worker has opened the catalog's painting C-n.
pub fn Worker.at_painting(take records: Register, n: Size) -> Worker {
  var worker = Worker(records)
  worker.press("{down.repeat(2 - n)}\r")
  worker
}
