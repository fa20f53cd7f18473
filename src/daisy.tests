// Daisy, who paints the same story many times, for the tests of reusing and closing words.
import ./keys { back, down, home }
import ./register { Artist, ArtistId, Details, PaintingId, Register }
import ./story { Decision, Kind }
import ./worker { Worker, last_year }

pub const alice = ArtistId(0)
pub const id = ArtistId(1)

pub const country = "This is my father's country."
pub const cave = "The old men sang at the cave."
pub const rain = "Then the rain came."
pub const camp = "We camped. The old men sang, at the cave! We went home."
pub const longer = "We camped. The old men sang at the cave."
pub const shorter = "The old men sang"

// Adds C-n, where n is its place in the catalog. A passage comes with a letter for each kind of
// document: y, n, or - for not asked.
pub fn paint(edit records: Register, passages: [(Str, Str)], artist: ArtistId = id) {
  painting =
    records.add_painting(artist, Details { catalog_number: "C-{records.paintings.size + 1}" })
  for (words, answers) in passages {
    at = records.add_passage(painting, words)
    for kind in Kind.all {
      letter = answers[Int(kind)]
      if letter == '-' { continue }
      records.decide(painting, at, Decision { kind, is_yes: letter == 'y', stamp: last_year() })
    }
  }
}

pub fn issue(edit records: Register, n: Int, kind: Kind) {
  _ = records.issue(PaintingId(n - 1), kind, "", last_year().on)
}

// Daisy has C-1, whose certificate 1 is out, and Alice has no painting.
pub fn center() -> Register {
  var records = Register.new()
  for name in ["Alice", "Daisy"] { _ = records.add_artist(Artist { name }) }
  paint(edit records, [(country, "yyy"), (cave, "yyn"), (rain, "y--")])
  issue(edit records, 1, :certificate)
  records
}

// Daisy's C-1 has `country` and `cave`, and she has another painting for each of these stories.
// Every passage has three yeses, and nothing has been issued.
pub fn approved(stories: [List<Text>] = []) -> Register {
  var records = Register.new()
  for name in ["Alice", "Daisy"] { _ = records.add_artist(Artist { name }) }
  paint(edit records, [(country, "yyy"), (cave, "yyy")])
  for passages in stories {
    paint(edit records, passages.map(words => (words[..], "yyy")))
  }

  records
}

// The same as `approved()`, but typed into a new folder today, with June answering. The worker is
// back at Paintings.
pub fn typed_in() -> Worker {
  var worker = Worker.start()
  worker.press("2nAlice\r\rnDaisy\r\r\rC-1\r\r\r\r\ra{country}\r\rJune\ryyya{cave}\r\ryyy{back}")
  worker
}

// Returns each line of answers on the screen, as in "yes, no, not asked".
pub fn answers_shown(worker: Worker) -> List<Text> {
  worker.screen.lines().filter_map(line => {
    answers = try line.cut_text("  Certificate: ").1
    Text(answers.replace("  Wall label:", ",").replace("  Public listing:", ",").trim())
  })
}

// Opens C-n, and returns what its passages read.
pub fn answers_on(edit worker: Worker, n: Int) -> List<Text> {
  worker.press("{home}1/C-{n}\r\r")
  answers_shown(worker)
}

// From any screen, opens C-n and reuses the source's story.
pub fn reuse_on(edit worker: Worker, n: Int, source: Int) {
  worker.press("{home}1/C-{n}\r\ru/C-{source}\r\r")
}

// From any screen, opens the consent screen for this passage of C-n, with June deciding.
pub fn ask_about(edit worker: Worker, n: Int, passage: Int) {
  worker.press("{home}1/C-{n}\r\r{down.repeat(passage - 1)}\rJune\r")
}

// Returns the story in C-n's document, going by what has been saved.
pub fn story_in(n: Int, kind: Kind) -> List<Text> {
  Worker.saved().wording(PaintingId(n - 1), kind).story
}
