import system { FakeDisk }
import ./daisy { alice, camp, cave, country, paint, rain, story_in }
import ./keys { back, down, end, home }
import ./samples { last_year }
import ./story { Kind }
import ./worker { Worker }

with Fs, Disk, FileInfo, FileControl = FakeDisk.new()

const unasked = "not asked, not asked, not asked"

fn words_on(n: Int) -> List<Text> {
  Worker.saved().paintings[n - 1].story.map(passage => passage.words)
}

test "only the artist's other stories are offered, and one that's reused has no consent" {
  var records = daisy.center()
  for _ in 2..=3 { paint(edit records, []) }
  paint(edit records, [(cave, "yyy")], alice)
  var worker = Worker(records)
  worker.press("/C-1\r\ru\r")
  expect worker.sees("None of this artist's other paintings")

  worker.press("{home}/C-2\r\ru")
  expect worker.sees("C-1") and not worker.sees("C-3") and not worker.sees("C-4")

  worker.press("\r{each(back, "n")}")
  expect words_on(2) == [country, cave, rain]
  expect worker.answers_on(2) == [unasked, unasked, unasked]
  expect Kind.all.all(kind => story_in(2, kind).is_empty())
}

test "a source is found by its number or its words, and it's the one that's reused" {
  var records = daisy.center()
  for words in [camp, rain] { paint(edit records, [(words, "yyy")]) }
  paint(edit records, [])
  var worker = Worker(records)
  worker.press("\ru{each("/c-2\r", "/camped\r", "/zz\r\r{back}{down}")}\r")
  expect words_on(4) == [camp]
}

test "just the passages that the story already had exactly are left out" {
  var records = daisy.center()
  paint(edit records, [(camp, "---"), (cave, "---"), (" {rain}\n", "---"), (camp, "---")])
  var worker = Worker(records)
  for again in [false, true] {
    worker.reuse_on(1, 2)
    expect words_on(1) == [country, cave, rain, camp, " {rain}\n", camp]
    expect worker.sees("Nothing was added") == again
  }
}

test "the same answers need a name, are recorded as new, and stay within their painting" {
  var records = daisy.center()
  paint(edit records, [])
  if each(true, false) { records.start_hold() }
  var worker = Worker(records)
  source = worker.answers_on(1)
  worker.reuse_on(2, 1)
  expect worker.answers_shown() == source and worker.sees(rain)

  worker.press("y \r")
  expect worker.sees("A name is needed.") and story_in(2, :certificate).is_empty()

  worker.press("June\r")
  expect worker.sees("0 yeses skipped") and worker.answers_on(2) == source
  stamps =
    Worker.saved().paintings[1].story.flat_map(passage => passage.decisions).map(each => each.stamp)
  expect stamps == List.filled(7, worker.stamp())

  worker.reuse_on(2, 1)
  expect worker.sees("Nothing was added") and words_on(2).size == 3

  worker.press("\rJune\rn{back}{down}{down}e Again.\r")
  expect story_in(2, :certificate) == [cave] and Worker.saved().paintings[0] == records.paintings[0]
  expect worker.state.survey.standings == [:current]
}

test "a no that stood in the story keeps a yes out, and a no that's repeated reaches what was there" {
  var records = daisy.center()
  paint(edit records, [(cave, "n--")])
  paint(edit records, [(cave, "yyy"), (camp, "yyy")])
  paint(edit records, [(camp, "yyy")])
  var worker = Worker(records)
  worker.reuse_on(2, 3)
  worker.press("yJune\r")
  expect worker.sees("1 yes skipped") and words_on(2) == [cave, camp]
  expect worker.answers_on(2) == ["no, not asked, not asked", "not asked, yes, yes"]

  worker.reuse_on(4, 1)
  expect worker.sees("A no also reaches passage 1.")

  worker.press("yJune\r")
  expect words_on(4) == [camp, country, cave, rain]
  expect worker.answers_on(4)[0] == "yes, yes, no"
}

test "before a no is repeated, the worker is told of the other paintings that it would reach" {
  var records = daisy.center()
  for words in [camp, country] { paint(edit records, [(words, "yyy")]) }
  paint(edit records, [(cave, "yyy")], alice)
  paint(edit records, [])
  var worker = Worker(records)
  worker.reuse_on(5, 1)
  expect worker.sees("Same words, with their own answers, in: C-1, C-2")
  expect not worker.sees("C-3") and not worker.sees("C-4")
}

test "a yes for closed words is skipped, so reopening doesn't bring them out" {
  var records = daisy.center()
  paint(edit records, [])
  records.close(daisy.id, :words(cave), [:wall_label], last_year())
  var worker = Worker(records)
  worker.reuse_on(2, 1)
  worker.press("yJune\r")
  expect worker.sees("1 yes skipped") and worker.answers_on(2)[1] == "yes, closed, no"

  worker.press("{home}2{down}sl\r")
  expect worker.sees("come back on: C-1") and not worker.sees("C-2")

  worker.press("rJune\r")
  expect worker.answers_on(1)[1] == "yes, yes, no"
  expect worker.answers_on(2)[1] == "yes, not asked, no"
}

test "a no that a closure hides is pointed out, and given" {
  var records = daisy.center()
  paint(edit records, [])
  records.close(daisy.id, :all_words, Kind.all, last_year())
  var worker = Worker(records)
  worker.reuse_on(2, 1)
  expect worker.sees("It also has a no for: Public listing.")

  worker.press("yJune\r")
  expect worker.sees("6 yeses skipped")
    and Worker.saved().paintings[1].story[1].is_refused(:listing)
}

test "however long the added passages are, all of them can be read first" {
  numbered = List.filled_by(1200, at => "w{at}.")
  var records = daisy.center()
  (one, two) = (numbered[..600].join(" "), numbered[600..].join(" "))
  paint(edit records, [(one, "yyy"), (two, "nnn")])
  var worker = Worker(records)
  worker.reuse_on(1, 2)
  seen = worker.read_through()
  expect numbered.all(word => seen.contains(word))
}

test "one closure reaches all thirty certificates of a story that was reused" {
  var records = daisy.center()
  for _ in 2..=30 { paint(edit records, []) }
  var worker = Worker(records)
  for _ in 2..=30 { worker.press("\ru{end}\ryJune\rpw\r\r{home}{down}") }
  worker.press("2{down}s")
  expect worker.screen.count(" 30") == 3 and worker.state.survey.value.to_replace().is_empty()

  worker.press("{down}x1")
  expect worker.sees("It reaches 30 paintings. 30 current documents would become Urgent.")

  worker.press("\rJune\r")
  expect worker.state.survey.standings.count(standing => standing is :shows_withdrawn) == 30
}

test "the search in Paintings outlasts looking for a story to reuse, and reusing it" {
  var worker = daisy.typed_in()
  worker.press("2{down}\rC-2\r\r\r\r\ra{country}\ra{daisy.longer}\r{back}")
  worker.press("/C-1\r\ru/camped\r{back.repeat(3)}")
  expect worker.sees(`Found 1 with "C-1"`) and not worker.sees("C-2")

  worker.press("\ru\rn\rJune\r")
  expect worker.sees("Passage 3") and worker.sees(daisy.longer)

  worker.press(back.repeat(2))
  expect worker.sees(`Found 1 with "C-1"`) and not worker.sees("C-2")
}
