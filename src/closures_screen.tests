import io
import system { FakeDisk }
import ./daisy { alice, camp, cave, country, issue, paint, rain, story_in }
import ./disk { files_in }
import ./keys { back, down, escape, home, right, up }
import ./samples { last_year }
import ./worker { Worker }

with Fs, Disk, FileInfo, FileControl = FakeDisk.new()

// From any screen, these lead to Daisy's words, and on to closing the one about the cave.
const her_words: Text = "{home}2/Daisy\rs"
const close_cave: Text = "{her_words}{down}x"

fn standings(worker: Worker) -> List<Text> {
  worker.state.survey.standings.map(standing => Text(standing.title))
}

fn with_five_documents() -> Register {
  var records = daisy.center()
  paint(edit records, [(camp, "yyy")])
  paint(edit records, [("The old men sang", "yyy")])
  paint(edit records, [(cave, "yyy")], alice)
  issue(edit records, 2, :certificate)
  issue(edit records, 2, :wall_label)
  for n in 3..=4 { issue(edit records, n, :certificate) }
  records
}

test "closing an entry says what it reaches, and then makes just those documents urgent" {
  records = with_five_documents()
  var worker = Worker(records)
  worker.press("{her_words}/e\r")
  expect worker.sees("Found 5")

  worker.press("/cave\r")
  expect worker.sees("Found 2") and worker.sees(cave) and worker.sees(camp)

  worker.press("{each("", "\r")}x12")
  expect worker.sees("3 current documents would") and worker.sees("doesn't reach another spelling")

  worker.press("2")
  expect worker.sees("It reaches: C-1, C-2")
  expect worker.sees("It reaches 2 paintings. 2 current documents would become Urgent.")

  worker.press("\rJune\r")
  expect standings(worker) == ["Urgent", "Urgent", "Current", "Current", "Current"]
  expect files_in("documents").map(name => name[3]) == ['3', '4', '5']
  expect story_in(1, :certificate) == [country, rain]
  expect worker.answers_on(1)[1] == "closed, yes, no"
  expect Worker.saved().paintings == records.paintings
}

test "Esc, a blank name or no kind closes nothing" {
  records = with_five_documents()
  var worker = Worker(records)
  (keys, shown) = each(
    ("1{escape}", "The words of Daisy"),
    ("1\r{escape}", "[x] Certificate"),
    ("1\r \r", "A name is needed."),
    ("\r", "Choose at least one kind"),
    ("11\r", "Choose at least one kind"),
  )
  worker.press(close_cave + keys)
  expect worker.sees(shown) and worker.state.survey.records == records
  expect files_in("documents").size == 5
}

test "a closure outlasts its passage, and covers what comes to the artist later" {
  var records = daisy.center()
  paint(edit records, [])
  paint(edit records, [(cave, "yyy")], alice)
  var worker = Worker(records)
  worker.press("{close_cave}123\rJune\r{home}1/C-1\r\r{down}\rDaisy\ry")
  expect worker.sees("June closed them on") and worker.sees("{worker.stamp().on}.")

  worker.press("{back}xy")
  worker = Worker.start()
  worker.press("{her_words}l")
  expect worker.sees(cave) and worker.sees("For: Certificate, Wall label, Public listing")

  worker.press("{home}1/C-2\r\ra{camp}\r{home}/C-3\r\rr{down}\ry{home}/C-1\r\re {cave}\r")
  for n in 1..=3 { expect worker.answers_on(n)[0] == "closed, closed, closed" }

  worker.press("{home}/C-2\r\rr{up}\ry")
  expect worker.answers_on(2) == ["not asked, not asked, not asked"]

  worker.press("\rAlice\ry")
  expect story_in(2, :certificate) == [camp]
}

test "closing all of an artist's words leaves the details, and other artists' words" {
  var worker = Worker(with_five_documents())
  worker.press("{close_cave}2\rJune\ra")
  expect not worker.sees("[x]")

  worker.press("123")
  expect worker.sees("It reaches: C-1, C-2, C-3") and worker.sees("3 current documents would")

  worker.press("\rJune\r{home}1/C-1\r\rpw\r\r")
  expect standings(worker) == ["Urgent", "Urgent", "Urgent", "Urgent", "Current", "Current"]

  page = io.read_text("center/documents/0006-certificate.html")
  expect page.contains("Daisy") and page.contains("C-1") and not page.contains(country)
}

test "words can be closed during the hold on a register that was copied to a new folder" {
  var worker = Worker(daisy.center())
  worker.press("2nAda\r\r")
  io.make_folders("new")
  io.copy_file("center/register.json", "new/register.json")
  worker = Worker.start("new")
  worker.press("{close_cave}1\r")
  expect worker.sees("On hold") and worker.sees("1 current document would")

  worker.press("June\rcJune\r")
  expect not worker.sees("On hold") and standings(worker) == ["Urgent"]
  expect io.list_names("new/documents").is_empty() and not Worker.start().sees("On hold")
}

test "reopening ends one closure, and the answers count again where no other covers them" {
  var records = daisy.center()
  records.close(alice, :all_words, [:listing], last_year())
  var worker = Worker(records)
  worker.press("{close_cave}1\rJune\ra123\rMay\r{home}1\rp")
  for _ in Kind.all {
    expect worker.sees("Daisy") and worker.sees("0 included") and not worker.sees(country)
    worker.press(right)
  }

  worker.press("e\rJune\r{down}n{her_words}l\rr \r")
  expect worker.sees("A name is needed.")

  worker.press("Tom\r")
  expect story_in(1, :certificate) == [country, rain]
  expect story_in(1, :wall_label) == [cave] and story_in(1, :listing) == [country]
  expect standings(worker) == ["Urgent"] and files_in("documents").is_empty()

  worker.press("{down}\rrAda\r")
  expect standings(worker) == ["Current"] and files_in("documents").size == 1

  worker = Worker.start()
  worker.press("{her_words}l")
  today = worker.stamp().on
  for name in ["June", "May"] { expect worker.sees("Closed {today} by {name}.") }
  for name in ["Tom", "Ada"] { expect worker.sees("Reopened {today} by {name}.") }
  expect not worker.sees("2026") and Worker.saved().closures[0] == records.closures[0]

  worker.press("{down}\rr")
  expect worker.sees(cave) and worker.sees("by Ada") and worker.state.prompt is none
}

test "reopening first names just the paintings on which words would come back" {
  var records = with_five_documents()
  paint(edit records, [(cave, "y-y"), ("{cave} Yes.", "yny")])
  records.close(daisy.id, :words(camp), [:wall_label], last_year())
  var worker = Worker(records)
  worker.press("{close_cave}2\rJune\rl\r")
  expect worker.sees("Words would come back on: C-1") and worker.sees("back on 1 painting.")
}

test "however long the words or the list of paintings, all can be read before deciding" {
  numbered = List.filled_by(600, at => "w{at}.")
  var records = daisy.center()
  words = numbered.join(" ")
  for _ in 0..100 { paint(edit records, [(words, "y--")]) }
  records.start_hold()
  var worker = Worker(records)
  worker.press("{her_words}/w0\rx1{each("", "\rJune\rl\r")}")
  expect worker.sees("100 paintings") and worker.sees("On hold") and worker.sees("quit")

  seen = worker.read_through()
  expect numbered.all(word => seen.contains(word))
  for n in 2..=101 { expect seen.contains("C-{n}") }
}

test "a closure or a reopening that can't be saved isn't made, and can be tried again" {
  var records = daisy.center()
  records.close(daisy.id, :all_words, [:listing], last_year())
  var worker = Worker(records)
  worker.press(her_words + each("x123\r", "l\rr"))
  room = replace(edit Fs.free_bytes, 0)
  worker.press("June\r")
  expect worker.sees("Not saved") and worker.state.survey.records == records

  Fs.free_bytes = room
  worker.press("\r")
  expect Worker.saved().closures != records.closures and worker.state.prompt is none
}

test "a refused yes names whoever made the latest closure that stands" {
  var worker = daisy.typed_in()
  worker.press("{close_cave}1\rJune\ra1\rMay\r")
  worker.ask_about(1, 2)
  worker.press("y")
  expect worker.sees("a yes can't be recorded. May closed them")

  worker.press("{her_words}l\rrJune\r")
  worker.ask_about(1, 2)
  worker.press("y")
  expect worker.sees("a yes can't be recorded. June closed them")
  expect Worker.saved().paintings[0].story[1].decisions.size == 3
}

test "a closure doesn't follow a painting to another artist" {
  var worker = daisy.typed_in()
  worker.press("\rpw\r\r{close_cave}1\rJune\r{home}1\rr{up}\ry\rJune\ry")
  expect standings(worker) == ["Urgent"]

  worker.press("{back}{down}\ry{home}3")
  expect standings(worker) == ["Out of date"] and worker.sees("Artist is now Alice.")
  expect files_in("documents").is_empty()
}
