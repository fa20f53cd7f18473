// A worker at the keyboard, for the tests of each screen. There's no terminal, and each test file
// provides a fake disk.
import time { Date }
import zone { Zone }
import extra/term_ui as ui
import ./app { App }
import ./keys { down, page_down }
import ./register { Artist, ArtistId, Details, PaintingId, Register }
import ./store { Store }
import ./story { Decision, Kind, Stamp }
import ./view

pub type Worker {
  pub state: App,
  pub session: ui.Session,
  pub screen: Text = "",
  pub highlighted: Text = "",
}

pub fn Worker.new(
  take records: Register = Register.new(),
  take folder: Store = Store("center"),
) -> Worker {
  _lock = folder.lock()
  var worker = Worker {
    state: App.new(folder, records, Zone.new_utc()),
    session: ui.Session.new((80, 24)),
  }

  worker.press("")
  worker
}

// Starts the program on whatever is in its folder.
pub fn Worker.start(path: Path = "center") -> Worker {
  var folder = Store(path)
  records = folder.load()
  Worker(records, folder)
}

// Catalogs a painting by Mary Smith, and stays at its story, on the last passage.
pub fn Worker.with_story(passages: [Str]) -> Worker {
  var worker = Worker()
  worker.press("2nMary Smith\rLuritja\r\r27-001\rRockhole\r2027\r\r\r")
  for words in passages { worker.press("a{words}\r") }
  worker
}

// Escape has to be the last of the keys, since before a letter it means Alt.
pub fn Worker.press(edit self, keys: Str) {
  @session.send_keys(keys)
  edit state = @state
  frame = @session.render((edit provider) => with ui.View = edit provider { view.show(edit state) })
  @screen = frame.text()
  @highlighted = ui.highlighted_text(frame)
}

pub fn Worker.sees(self, text: Str) -> Bool { @screen.contains(text) }

// Pages down, and returns all that was shown on the way.
pub fn Worker.read_through(edit self, pages: Size = 20) -> Text {
  var seen = ""
  for _ in 0..pages {
    seen += @screen
    @press(page_down)
  }

  seen
}

pub fn Worker.saved() -> Register {
  var folder = Store("center")
  folder.load()
}

// What's recorded when the worker types "June" today.
pub fn Worker.stamp(self) -> Stamp { @state.stamp("June") }

pub fn last_year() -> Stamp {
  Stamp { by: "the artist", on: Date.of(2026, 5, 1) else panic("that's a date") }
}

// There are three of everything, and no id matches another by luck, so a key that acts on the wrong
// one shows. Every passage is approved. The documents are C-1's listing, C-2's certificate and
// C-0's wall label.
pub fn catalog() -> Register {
  var records = Register.new()
  for name in ["Mary Smith", "Tom Jones", "Ada West"] { _ = records.add_artist(Artist { name }) }
  for n in 0..3 {
    id = records.add_painting(ArtistId((n + 1) % 3), Details { catalog_number: "C-{n}" })
    for part in 0..3 {
      at = records.add_passage(id, "Maisie told part {part} of story {n}.")
      for kind in Kind.all {
        records.decide(id, at, Decision { kind, is_yes: true, stamp: last_year() })
      }
    }
  }

  for n in 0..3 {
    painting = PaintingId((n + 1) % 3)
    _ = records.issue(painting, Kind.all[(n + 2) % 3], "Place {n}", last_year().on)
  }

  records
}

// The worker has opened the catalog's painting C-n.
pub fn Worker.at_painting(take records: Register, n: Size) -> Worker {
  var worker = Worker(records)
  worker.press("{down.repeat(2 - n)}\r")
  worker
}
