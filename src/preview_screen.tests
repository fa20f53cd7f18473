import io
import system { FakeDisk }
import extra/tui
import ./disk { files_in }
import ./keys { clear_field, down, escape, right, save_keys, up }
import ./samples { catalog, last_year }
import ./story_screen { OpenStory }
import ./worker { Worker }

with Fs, Disk, FileInfo, FileControl = FakeDisk.new()

test "each preview has just the passages that were approved for it" {
  var worker = Worker.with_story(["Unasked.", "For buyers.", "For everyone."])
  worker.press("\rthe artist\ryyy{up}\rynnp")
  expect worker.sees("Mary Smith") and worker.sees("27-001") and not worker.sees("Medium")
  expect worker.sees("For buyers.") and worker.sees("For everyone.") and not worker.sees("Unasked.")

  for _ in 0..2 {
    worker.press(right)
    expect worker.sees("For everyone.")
      and not worker.sees("For buyers.")
      and not worker.sees("Unasked.")
    expect worker.sees("1 included, 1 refused, 1 not asked about")
  }
}

test "a long passage wraps and scrolls, and every word of it can be read" {
  numbered = List.filled_by(600, at => "w{at}.")
  var worker = Worker.with_story([numbered.join(" ")])
  worker.press("\rthe artist\ryyyp")
  seen = worker.read_through(pages: 5)
  expect numbered.all(word => seen.contains(word))
}

test "the document that's written is the one that was previewed, and it's on record" {
  var worker = Worker.with_story(["For buyers.", "For everyone."])
  worker.press("\rthe artist\ryyy{up}\rynnpwA. Buyer\r\r")
  expect worker.sees("Wrote documents/0001-certificate.html")
  expect io.read_text("center/documents/0001-certificate.html")
    .contains("<p>For buyers.</p>\n<p>For everyone.</p>")

  worker.press("{right}wFront gallery\r")
  label = io.read_text("center/documents/0002-wall-label.html")
  expect label.contains("For everyone.") and not label.contains("For buyers.")
  expect worker.state.survey.records.issues.map(issued => issued.destination)
    == ["A. Buyer", "Front gallery"]
}

test "a document that can't be recorded isn't written" {
  var worker = Worker.with_story([])
  Fs.free_bytes = 0
  worker.press("pw\r\r")
  expect worker.sees("Not saved") and files_in("documents").is_empty()
}

test "a document that can't be written yet is written once it can be" {
  var worker = Worker.with_story([])
  Fs.denied = ["center/documents"]
  worker.press("pw\r\r")
  expect worker.sees("Don't use the documents folder") and not worker.sees("Wrote")

  Fs.denied = []
  worker.session.advance(5s)
  worker.press("")
  expect files_in("documents") == ["0001-certificate.html"] and not worker.sees("Don't use")
}

test "a leftover file isn't mistaken for a new document" {
  var worker = Worker.with_story([])
  io.save("center/documents/0001-certificate.html", "From before the backup was restored")
  worker.press("pw\r\r")
  expect io.read_text("center/documents/0001-certificate.html").contains("Mary Smith")
}

test "a document leaves the folder while it's wrong, and nothing else there is touched" {
  var worker = Worker.with_story(["One."])
  io.save("center/documents/price list.txt", "")
  worker.press("\rthe artist\ryyypw\r\r{right}w\r{escape}")
  worker.press("\rn")
  expect files_in("documents") == ["0002-wall-label.html", "price list.txt"]

  worker.press("{up}y")
  expect io.read_text("center/documents/0001-certificate.html").contains("One.")
}

// The worker is at the preview of a certificate whose story has the artist's withdrawn name.
fn at_held_certificate() -> Worker {
  var worker = Worker.with_story(["They call this Mary's rockhole."])
  worker.press("\rthe artist\ryyy{escape}")
  worker.press("2wKumanjayi Smith\rJune\r1\rp")
  worker
}

test "a withdrawn name in the story is pointed out, and blocks writing until a review" {
  var worker = at_held_certificate()
  expect worker.sees("Held for review. Withdrawn names in it: Mary")
  expect worker.highlighted.lines() == ["Certificate", "Mary's"]

  worker.press("w\r\r")
  expect worker.state.survey.records.issues.is_empty()

  worker.press("rJune\rw\r\r")
  expect io.read_text("center/documents/0001-certificate.html").contains("rockhole")
  expect worker.sees("by June.")

  worker.press(right)
  expect worker.sees("Held for review.")
}

test "a held document is freed by leaving the passage out" {
  var worker = at_held_certificate()
  worker.press("e\rJune\rn{escape}")
  worker.press("pw\r\r")
  expect not io.read_text("center/documents/0001-certificate.html").contains("Mary")
}

test "marking names never changes the words" (text: Text, withdrawals: List<names.Withdrawal>) {
  expect marked(text, Watchlist(withdrawals)).map(run => run.text).join("") == text
}

test "r reviews the document that's shown, and w writes it" {
  (n, kind) = (each(0..3), each(Kind.all))
  var expected = catalog()
  _ = expected.withdraw_name("Maisie", last_year())
  var worker = Worker.at_painting(expected, n)
  worker.press("p{right.repeat(Int(kind))}")
  expect worker.highlighted.starts_with(kind.title) and worker.sees("of story {n}.")

  worker.press("r")
  expect worker.sees("Review: {kind.title}")

  worker.press("June\rwThe shop{save_keys(kind)}")
  expected.review(PaintingId(n), kind, worker.stamp())
  _ = expected.issue(PaintingId(n), kind, "The shop", worker.stamp().on)
  expect Worker.saved() == expected
}

test "e opens the story of the painting that's previewed" {
  var worker = Worker(catalog())
  worker.press("3a{down}\re")
  expect worker.state.screens.shown() == :story(OpenStory(PaintingId(2)))
}

// The words on the screen, whichever lines they've been wrapped onto.
fn flowing(screen: Str) -> Text { screen.words().list().join(" ") }

test "the preview has long details whole, and the passages in order" {
  title = List.filled_by(20, at => "title{at}").join(" ")
  var worker = Worker.with_story(["One.", "Two.", "Three."])
  worker.press("\rJune\ryyy{up}\ryyy{up}\ryyyd\r {title}\r\r\r\rp")
  expect flowing(worker.screen).contains(
    "Artist Mary Smith Language or community Luritja Title Rockhole {title} Year 2027 Catalog number 27-001 One. Two. Three."
  )
}

test "where a document went is recorded in full" {
  address = List.filled_by(40, at => "line{at}").join(" ")
  var worker = Worker.with_story([])
  worker.press("pw{address}\r\r")
  expect Worker.saved().issues[0].destination == address
}

test "a name that's written as two words is pointed out, and not just a false alarm beside it" {
  var worker = Worker.with_story(["At that time,\nMary Anne came."])
  worker.press("\rthe artist\ryyy{escape}")
  worker.press("4wMaryanne\rJune\rwTim\rJune\r1\rp")
  expect worker.highlighted.lines() == ["Certificate", "time,", "MaryAnne"]
}

// The text with a barrier in place of each word that isn't in this style.
fn only_in(style: tui.Style, runs: [Run]) -> Text {
  runs.map(run => if run.style == style or run.text.is_blank() { run.text } else { " z " }).join("")
}

test "the marked words have every name that holds a text, and the others have none" (
  choices: List<(u8, u8)>,
) {
  words = ["Mary", "Anneku", "Maryanne", "Jo", "Ḻa", "day", "a", "rock"]
  gaps = [" ", "\n", "-", " — "]
  var text = "Rock "
  for (word, gap) in choices.first_items(8) {
    text += words[word % words.size] + gaps[gap % gaps.size]
  }

  name = each("Maryanne", "Mary Jo", "Jola", "Ada", "Anne")
  watched = Watchlist([names.Withdrawal { name, full_name: name, stamp: last_year() }])
  runs = marked(text, watched).filter(run => run.text != "—")
  expect watched.found_in([only_in(look.marked, runs)]) == watched.found_in([text])
  expect watched.found_in([only_in(look.plain, runs)]).is_empty()
  expect only_in(look.plain, runs).starts_with("Rock ")
}

test "a certificate is held for a name that's spelled out, or has the other spelling of ŋ" {
  (name, words) = each(
    ("Mary", "We wrote M A R Y in the sand."),
    ("Ŋala", "Ngala showed us the soak."),
    ("Ngala", "Ŋala showed us the soak."),
  )

  var worker = Worker.with_story([words])
  worker.press("\rthe artist\ryyy{escape}")
  worker.press("2e{clear_field}Daisy\r\r4w{name}\rJune\r1\rpw\r\r")
  expect worker.sees("Held for review. Withdrawn names in it: {name}")
  expect Worker.saved().issues.is_empty()
}
