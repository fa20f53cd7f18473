import io
import system { FakeDisk }
import ./daisy { alice, answers_on, camp, cave, country, home, issue, paint, rain, story_in }
import ./worker { Worker, back, down, up }

with Fs, Disk, FileInfo, FileControl = FakeDisk.new()

// From any screen, these lead to Daisy's words, and on to closing the one about the cave.
const her_words: Text = "{home}2/Daisy\rs"
const close_cave: Text = "{her_words}{down}x"

fn standings(worker: Worker) -> List<Text> {
  worker.state.survey.standings.map(standing => Text(standing.title))
}

fn with_five_documents() -> Register {
  var records = daisy.center()
  paint(edit records, [(camp, "yyy")])
  paint(edit records, [("The old men sang", "yyy")])
  paint(edit records, [(cave, "yyy")], alice)
  issue(edit records, 2, :certificate)
  issue(edit records, 2, :wall_label)
  for n in 3..=4 { issue(edit records, n, :certificate) }
  records
}

test "closing an entry says what it reaches, and then makes just those documents urgent" {
  records = with_five_documents()
  var worker = Worker(records)
  worker.press("{her_words}/e\r")
  expect worker.sees("Found 5")

  worker.press("/cave\r")
  expect worker.sees("Found 2") and worker.sees(cave) and worker.sees(camp)

  worker.press("{each("", "\r")}x12")
  expect worker.sees("3 current documents would") and worker.sees("doesn't reach another spelling")

  worker.press("2")
  expect worker.sees("It reaches: C-1, C-2")
  expect worker.sees("It reaches 2 paintings. 2 current documents would become Urgent.")

  worker.press("\rJune\r")
  expect standings(worker) == ["Urgent", "Urgent", "Current", "Current", "Current"]
  expect io.list_names("center/documents").map(name => name[3]) == ['3', '4', '5']
  expect story_in(1, :certificate) == [country, rain]
  expect answers_on(edit worker, 1)[1] == "closed, yes, no"
  expect Worker.saved().paintings == records.paintings
}

test "Esc, a blank name or no kind closes nothing" {
  records = with_five_documents()
  var worker = Worker(records)
  (keys, shown) = each(
    ("1\x1b", "The words of Daisy"),
    ("1\r\x1b", "[x] Certificate"),
    ("1\r \r", "A name is needed."),
    ("\r", "Choose at least one kind"),
    ("11\r", "Choose at least one kind"),
  )
  worker.press(close_cave + keys)
  expect worker.sees(shown) and worker.state.survey.records == records
  expect io.list_names("center/documents").size == 5
}

test "a closure outlasts its passage, and covers what comes to the artist later" {
  var records = daisy.center()
  paint(edit records, [])
  paint(edit records, [(cave, "yyy")], alice)
  var worker = Worker(records)
  worker.press("{close_cave}123\rJune\r{home}1/C-1\r\r{down}\rDaisy\ry")
  expect worker.sees("June closed them on") and worker.sees("{worker.stamp().on}.")

  worker.press("{back}xy")
  worker = Worker.start()
  worker.press("/C-2\r\ra{camp}\r{home}/C-3\r\rr{down}\ry{home}/C-1\r\re {cave}\r")
  for n in 1..=3 {
    expect answers_on(edit worker, n)[0] == "closed, closed, closed"
  }

  worker.press("{home}/C-2\r\rr{up}\ry")
  expect answers_on(edit worker, 2) == ["not asked, not asked, not asked"]

  worker.press("\rAlice\ry")
  expect story_in(2, :certificate) == [camp]
}

test "closing all of an artist's words leaves the details, and other artists' words" {
  var worker = Worker(with_five_documents())
  worker.press("{close_cave}2\rJune\ra")
  expect not worker.sees("[x]")

  worker.press("123")
  expect worker.sees("It reaches: C-1, C-2, C-3") and worker.sees("3 current documents would")

  worker.press("\rJune\r{home}1/C-1\r\rpw\r")
  expect standings(worker) == ["Urgent", "Urgent", "Urgent", "Urgent", "Current", "Current"]

  page = io.read_text("center/documents/0006-certificate.html")
  expect page.contains("Daisy") and page.contains("C-1") and not page.contains(country)
}

test "words can be closed during the hold on a register that was copied to a new folder" {
  var worker = Worker(daisy.center())
  worker.press("2nAda\r\r")
  io.make_folders("new")
  io.copy_file("center/register.json", "new/register.json")
  worker = Worker.start("new")
  worker.press("{close_cave}1\r")
  expect worker.sees("On hold") and worker.sees("1 current document would")

  worker.press("June\rcJune\r")
  expect not worker.sees("On hold") and standings(worker) == ["Urgent"]
  expect io.list_names("new/documents").is_empty() and not Worker.start().sees("On hold")
}
