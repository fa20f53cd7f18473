import io
import system { FakeDisk }
import ./daisy { cave, country, longer, paint, shorter }
import ./keys { back, down, escape, page_down, pasted, right, up }
import ./register { Artist, Details }
import ./samples { catalog, last_year }
import ./worker { Worker }

with Fs, Disk, FileInfo, FileControl = FakeDisk.new()

test "a new passage has no consent" {
  worker = Worker.with_story(["One."])
  expect worker.sees("Certificate: not asked  Wall label: not asked  Public listing: not asked")
}

test "each kind of document gets its own answer" {
  var worker = Worker.with_story(["One."])
  worker.press("\rthe artist\ryny")
  expect worker.sees("Certificate: yes  Wall label: no  Public listing: yes")
}

test "nothing is recorded until it's known who is deciding" {
  var worker = Worker.with_story(["One."])
  worker.press("\r \r")
  expect worker.sees("A name is needed.")

  worker.press("yyy{escape}")
  worker.press(escape)
  expect worker.state.survey.records.paintings[0].story[0].decisions.is_empty()
}

test "the family changes one answer, and both are kept with who gave them" {
  var worker = Worker.with_story(["One."])
  worker.press("\rthe artist\ryyy\rwJune, her daughter\r{down}n")
  expect worker.sees("Wall label: no, from June, her daughter")
  expect worker.sees("Wall label: yes, from the artist")

  worker.press(escape)
  expect worker.sees("Certificate: yes  Wall label: no  Public listing: yes")
}

test "who is deciding is asked again each time that a painting is opened" {
  var worker = Worker.with_story(["One."])
  worker.press("\rthe artist\ryyy{escape}")
  worker.press("\r\r")
  expect worker.sees("Who is deciding?")
}

test "consent lasts only while the words are the same" {
  var worker = Worker.with_story(["One."])
  worker.press("\rthe artist\ryyye\r")
  expect worker.sees("Certificate: yes")

  worker.press("e And more.\r")
  expect worker.sees("Certificate: not asked  Wall label: not asked  Public listing: not asked")
}

fn is_at_first_question(worker: Worker) -> Bool {
  worker.state.screens.shown() is some(:consent(screen)) and screen.question_row == 0
}

test "an answer that can't be saved is asked for again" {
  var worker = Worker.with_story(["One."])
  worker.press("\rthe artist\r")
  Fs.free_bytes = 0
  worker.press("y")
  expect worker.sees("Not saved") and is_at_first_question(worker)
}

test "the end of a long passage can be read before answering" {
  var worker = Worker.with_story(["{"A line.\n".repeat(25)}The end."])
  worker.press("\rthe artist\r")
  expect not worker.sees("The end.")

  worker.press(page_down)
  expect worker.sees("The end.") and is_at_first_question(worker)
}

test "an answer is recorded for the painting, the passage and the question on the screen" {
  (n, at, kind) = (each(0..3), each(0..3), each(Kind.all))
  is_yes = each(true, false)
  var expected = catalog()
  var worker = Worker.at_painting(expected, n)
  worker.press("{down.repeat(at)}\rJune\r{down.repeat(Int(kind))}")
  expect worker.sees("part {at} of story {n}.") and worker.highlighted.contains(kind.place)

  worker.press(if is_yes { "y" } else { "n" })
  expected.decide(PaintingId(n), at, Decision { kind, is_yes, stamp: worker.stamp() })
  expect Worker.saved() == expected
}

test "the selected passage is still the one asked about once it's known who is deciding" {
  var expected = catalog()
  var worker = Worker.at_painting(expected, 1)
  worker.press("\rJune\r{escape}")
  worker.press("{down}\rwTom\rn")
  stamp = worker.state.stamp("Tom")
  expected.decide(PaintingId(1), 1, Decision { kind: :certificate, is_yes: false, stamp })
  expect Worker.saved() == expected
}

test "a no for words that were entered twice keeps both out of the document" {
  var worker = Worker.with_story(["One.", "One."])
  worker.press("{up}\rthe artist\ryyy{down}\rnyypw\r\r{right}w\r")
  expect not io.read_text("center/documents/0001-certificate.html").contains("One.")
  expect io.read_text("center/documents/0002-wall-label.html").count("One.") == 2
}

test "the worker is told where else the artist has used the same words" {
  var records = catalog()
  records.reassign(PaintingId(2), records.painting(PaintingId(0)).artist)
  for n in 0..3 {
    _ = records.add_passage(PaintingId(n), "Maisie told part 1 of  story 0.")
  }

  var worker = Worker.at_painting(records, 0)
  worker.press("\rJune\r")
  expect not worker.sees("ame words") and not worker.sees("also reaches")

  worker.press(escape)
  worker.press("{down}\rn")
  expect worker.sees("A no also reaches passage 4.")
    and worker.sees("with their own answers, in: C-2")
  expect not worker.sees("C-1") and Worker.saved().paintings[1..] == records.paintings[1..]
}

test "the worker is told of each of the artist's other paintings that a no would reach" {
  var records = daisy.approved([[cave], [cave.trim_suffix(".")]])
  paint(edit records, [(longer, "---")])
  paint(edit records, [(shorter, "yyy"), (country.replace("'", "’"), "yyy")])
  paint(edit records, [(cave, "yyy")], daisy.alice)
  var worker = Worker(records)
  worker.ask_about(1, 2)
  expect worker.sees("Same words in 3 other paintings") and worker.sees("in: C-2, C-3, C-4")
  expect worker.screen.count("C-") == 3

  worker.ask_about(1, 1)
  expect worker.sees("Same words in 1 other painting") and worker.sees("in: C-5")
  expect worker.screen.count("C-") == 1

  worker.ask_about(4, 1)
  expect worker.sees(longer) and not worker.sees("Same words") and not worker.sees("C-")
}

test "every word of a very long passage can be read before answering" {
  numbered = List.filled_by(600, at => "w{at}.")
  var worker = Worker.with_story([numbered.join(" ")])
  worker.press("\rthe artist\r")
  seen = worker.read_through(pages: 5)
  expect numbered.all(word => seen.contains(word))
}

test "when somebody else takes over, their answer is for the question that was being asked" {
  var worker = Worker.with_story(["One."])
  worker.press("\rthe artist\rnwJune\ry{escape}")
  expect worker.sees("Certificate: no  Wall label: yes  Public listing: not asked")
}

test "only an answer or an arrow changes the question, whichever form another key opens" {
  kind = each(Kind.all)
  var worker = Worker.with_story(["One."])
  worker.press("\rthe artist\r{down.repeat(Int(kind))}")
  others = worker.session.active_events()
    .filter(event => { event is not :key(:up | :down | :char('y') | :char('n'), _) })

  worker.session.send_event(others[each(0..others.size)])
  worker.press("")
  if worker.state.prompt is not none { worker.press(each("June\r", escape)) }
  expect worker.highlighted.contains(kind.place) or not worker.sees("May it appear")
}

test "a no for a pasted copy, which has a no-break space, reaches the words that were typed" {
  var worker = Worker.with_story(["Men only place."])
  worker.press("\rthe artist\ryyya{pasted("Men only\u{a0}place.")}\r\rnnnpw\r\r")
  expect not io.read_text("center/documents/0001-certificate.html").contains("place")
}

// The worker is asked about a passage that the artist has also used for this many other paintings.
fn at_repeated(words: Str, count: Size) -> Worker {
  var records = Register.new()
  artist = records.add_artist(Artist { name: "Mary Smith" })
  for n in 0..=count {
    id = records.add_painting(artist, Details { catalog_number: "27/{n.zero_pad(3)}" })
    _ = records.add_passage(id, words)
  }

  var worker = Worker(records)
  worker.press("\r\rJune\r")
  worker
}

test "the tenth painting with the same words is named too" {
  expect at_repeated("One.", 10).sees("27/009")
}

test "however long the passage or the list, the worker is warned and can read all of both" {
  (length, count) = (each(1, 300), each(1, 30, 200))
  numbered = List.filled_by(length, at => "w{at}.")
  var worker = at_repeated(numbered.join(" "), count)
  expect worker.sees("w0.") and worker.sees("Same words") and worker.sees("public listing?")

  seen = worker.read_through(pages: 5)
  expect numbered.all(word => seen.contains(word))
  for n in 0..count { expect seen.contains("27/{n.zero_pad(3)}") }
}

// Returns the numbers of the passages that a painting's document has. No two may be the same.
fn numbers_in(kind: Kind, id: PaintingId = PaintingId(0)) -> List<Int> {
  records = Worker.saved()
  records.wording(id, kind).story.filter_map(words => {
    records.painting(id).story.find_where(passage => passage.words == words).map(at => at + 1)
  })
}

test "a no reaches other punctuation and a longer passage, and a later yes stands" {
  passages: List<Text> = [
    "The women dig at the soak.",
    "the women dig, at the soak",
    "We camped there. The women dig at the soak. Then rain came.",
    "The women dig at the soakage.",
    "The women dig",
    "…",
  ]

  var worker = Worker(daisy.with_stories([passages, [passages[0]]]))
  worker.press("{down}\r\rDaisy\r")
  said = copy worker.screen
  worker.press("n")
  expect numbers_in(:certificate) == [4, 5, 6] and numbers_in(:wall_label) == [1, 2, 3, 4, 5, 6]
  expect said.contains("A no also reaches passages 2 and 3.")

  worker.press("{back}{down}{down}\ry")
  expect numbers_in(:certificate) == [3, 4, 5, 6]

  worker.press("{back}{down.repeat(3)}\r{down}")
  expect not worker.sees("also reaches")

  worker.press("n")
  expect numbers_in(:wall_label) == [1, 2, 3, 4, 5]
  expect Kind.all.all(kind => numbers_in(kind, PaintingId(1)) == [1])
}

test "a no reaches the same words without their underlining" {
  var worker = Worker(daisy.with_stories([["We walked to Uluṟu.", "We walked to Uluru!"]]))
  worker.press("\r{each("", down)}\rDaisy\r{down}{down}n")
  expect numbers_in(:listing).is_empty() and numbers_in(:certificate) == [1, 2]
}

test "however many passages a no would reach, all of their numbers can be read first" {
  count = each(1, 9, 40, 41, 300)
  passages =
    List.filled_by(2 * count + 1, at => Text(if at % 2 == 0 { "One. And." } else { "Two." }))
  var worker = Worker(daisy.with_stories([passages]))
  worker.press("\r\rDaisy\r")
  expect worker.sees("A no also reaches") and worker.sees("One.") and worker.sees("public listing?")

  seen = worker.read_through(pages: 3)
  numbers = seen.replace("┃", " ")
    .words()
    .list()
    .filter_map(word => word.trim_chars(ascii_set(",.")).to_int())
  for at in 1..passages.size { expect numbers.has(at + 1) == (at % 2 == 0) }
}

test "a closed passage reads closed, refuses a yes with who closed it and when, and takes a no" {
  var records = daisy.center()
  records.close(daisy.id, :words(daisy.cave), [:certificate, :listing], last_year())
  var worker = Worker(records)
  worker.press("\r")
  expect worker.answers_shown()[1] == "closed, yes, closed"

  worker.press("p")
  expect worker.sees("2 included, 0 refused, 1 closed, 0 not asked") and not worker.sees("cave")

  worker.press("e{down}\rJune\ry")
  expect worker.sees("the artist closed them on") and worker.sees("2026-05-01.")
  expect worker.screen.count("closed") == 4 and worker.state.survey.records == records
  expect worker.sees("A no doesn't reach another spelling, or words spread over two passages.")

  worker.press("ny{back}{back}3")
  expect Worker.saved().paintings[0].story[1].decisions.size == 5
  expect worker.sees("Urgent") and worker.sees("It has words that are closed.")
}
