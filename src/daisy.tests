// Daisy, who paints the same story many times: her passages, and registers that have them.
import ./keys { back }
import ./register { Artist, ArtistId, Details, PaintingId, Register }
import ./samples { last_year }
import ./story { Decision, Kind }
import ./worker { Worker }

pub const alice = ArtistId(0)
pub const id = ArtistId(1)

pub const country = "This is my father's country."
pub const cave = "The old men sang at the cave."
pub const rain = "Then the rain came."
pub const camp = "We camped. The old men sang, at the cave! We went home."
pub const longer = "We camped. The old men sang at the cave."
pub const shorter = "The old men sang"

// Adds C-n, where n is its place in the catalog. A passage comes with a letter for each kind of
// document: y, n, or - for not asked.
pub fn paint(edit records: Register, passages: [(Str, Str)], artist: ArtistId = id) {
  painting =
    records.add_painting(artist, Details { catalog_number: "C-{records.paintings.size + 1}" })
  for (words, answers) in passages {
    at = records.add_passage(painting, words)
    for kind in Kind.all {
      letter = answers[Int(kind)]
      if letter == '-' { continue }
      records.decide(painting, at, Decision { kind, is_yes: letter == 'y', stamp: last_year() })
    }
  }
}

pub fn issue(edit records: Register, n: Int, kind: Kind) {
  _ = records.issue(PaintingId(n - 1), kind, "", last_year().on)
}

// Daisy has a painting for each of these stories, and Alice has none. Every passage has three
// yeses, and nothing has been issued.
pub fn with_stories(stories: [List<Text>]) -> Register {
  var records = Register.new()
  for name in ["Alice", "Daisy"] { _ = records.add_artist(Artist { name }) }
  for passages in stories {
    paint(edit records, passages.map(words => (words[..], "yyy")))
  }

  records
}

// Daisy has C-1, whose certificate 1 is out, and Alice has no painting.
pub fn center() -> Register {
  var records = with_stories([])
  paint(edit records, [(country, "yyy"), (cave, "yyn"), (rain, "y--")])
  issue(edit records, 1, :certificate)
  records
}

// Like `with_stories`, after a C-1 that has `country` and `cave`.
pub fn approved(stories: [List<Text>] = []) -> Register {
  first: List<Text> = [country, cave]
  with_stories([first] + stories)
}

// The same as `approved()`, but typed into a new folder today, with June answering. The worker is
// back at Paintings.
pub fn typed_in() -> Worker {
  var worker = Worker.start()
  worker.press("2nAlice\r\rnDaisy\r\r\rC-1\r\r\r\r\ra{country}\r\rJune\ryyya{cave}\r\ryyy{back}")
  worker
}

// Returns the story in C-n's document, going by what has been saved.
pub fn story_in(n: Int, kind: Kind) -> List<Text> {
  Worker.saved().wording(PaintingId(n - 1), kind).story
}
