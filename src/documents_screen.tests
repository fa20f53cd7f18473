import file_details
import io
import system { FakeDisk }
import ./keys { clear_field, down, escape, right, save_keys }
import ./register { PaintingId }
import ./samples { catalog }
import ./worker { Worker }

with Fs, Disk, FileInfo, FileControl = FakeDisk.new()

// A certificate and a wall label are out, and the worker is at the story.
fn after_issuing() -> Worker {
  var worker = Worker.with_story(["One."])
  worker.press("\rthe artist\ryyypwA. Buyer\r\r{right}wFront gallery\r{escape}")
  worker
}

test "a label whose passage is withdrawn is listed, replaced and taken back" {
  var worker = after_issuing()
  worker.press("\r{down}n{escape}")
  expect worker.sees("1 issued document needs replacing")

  worker.press(escape)
  worker.press("3")
  expect worker.sees("Urgent") and worker.sees("Front gallery") and not worker.sees("A. Buyer")
  expect worker.sees("It has 1 passage without consent now.")

  worker.press("\rw\r{escape}")
  expect not io.read_text("center/documents/0003-wall-label.html").contains("One.")
  expect worker.sees("To replace: 1")

  worker.press("t\r")
  expect worker.sees("A name is needed.")

  worker.press("June\r")
  expect worker.sees("To replace: 0") and not worker.sees("needs replacing")

  worker.press("a{down}")
  expect worker.sees("All issued: 3") and worker.sees("by June.")
}

test "a change of preferred name lists each document, and says why" {
  var worker = after_issuing()
  worker.press(escape)
  worker.press("2e{clear_field}Mary Napaljarri\r\r3")
  expect worker.sees("To replace: 2") and worker.sees("Artist is now Mary Napaljarri.")
}

// Returns a worker who has selected a row in one of the two lists, and the document in that row.
// Document 1 is current, 2 is out of date and 3 is urgent.
fn at_each_row() -> (Worker, IssueId) {
  var records = catalog()
  records.swap_passages(PaintingId(2), 0, 1)
  records.remove_passage(PaintingId(0), 0)
  (keys, at) = each(("", 2), (down, 1), ("a", 2), ("a{down}", 1), ("a{down}{down}", 0))
  var worker = Worker(records)
  worker.press("3{keys}")
  (worker, IssueId(at))
}

test "t takes back the selected document, and changes nothing else" {
  var (worker, id) = at_each_row()
  var expected = copy worker.state.survey.records
  expect worker.highlighted.contains("Place {Int(id)}") and worker.sees("to Place {Int(id)}, as")

  worker.press("t")
  expect worker.sees("Document {Int(id) + 1} has been taken back")

  worker.press("June\r")
  expected.take_back(id, worker.stamp())
  expect Worker.saved() == expected
}

test "Enter leads to a replacement for the selected document's painting and kind" {
  var (worker, id) = at_each_row()
  var expected = copy worker.state.survey.records
  replaced = copy expected.issued(id)
  worker.press("\r")
  expect worker.sees(replaced.wording.details.catalog_number)

  worker.press("w{clear_field}The shop{save_keys(replaced.wording.kind)}")
  _ = expected.issue(replaced.painting, replaced.wording.kind, "The shop", worker.stamp().on)
  expect Worker.saved() == expected
}

// The worker quits, puts this copy of the register back, starts again and ends the hold.
fn restored_from(backup: [u8]) -> Worker {
  io.save("center/register.json", backup)
  var worker = Worker.start()
  worker.press("cJune\r")
  worker
}

fn files_in(folder: Str) -> List<Text> { io.list_names("center/{folder}") }

test "a label that a restored register doesn't know of leaves the folder, and is listed" {
  var worker = Worker.with_story(["One."])
  worker.press("\rthe artist\ryyypw\r\r")
  backup = io.read("center/register.json")
  worker.press("{right}w\r")
  label = io.read("center/documents/0002-wall-label.html")

  worker = restored_from(backup)
  worker.press("\r\rJune\r{down}n")
  expect files_in("documents") == ["0001-certificate.html"]
  expect io.read("center/unrecorded/0002-wall-label.html") == label
  expect worker.sees("1 document isn't in the register")

  worker = Worker.start()
  worker.press("3")
  expect worker.sees("Don't send") and worker.sees("0002-wall-label.html")

  io.remove("center/unrecorded/0002-wall-label.html")
  worker.session.advance(5s)
  worker.press("")
  expect not worker.sees("register")
}

test "another document's file isn't taken for the recorded one, or lost, because of its name" {
  is_refused = each(true, false)
  var worker = Worker.with_story(["One.", "Two."])
  worker.press("\rthe artist\ryyy")
  unissued = io.read("center/register.json")
  worker.press("pw\r\r{escape}")
  if is_refused { worker.press("\rn") }
  with_two = io.read("center/register.json")

  worker = restored_from(unissued)
  worker.press("\r\rJune\ryyypw\r\r")
  _ = restored_from(with_two)
  expect files_in("documents").size == if is_refused { 0 } else { 1 }
  expect files_in("documents")
    .all(name => not io.read_text("center/documents/{name}").contains("One."))

  kept = files_in("unrecorded").map(name => io.read_text("center/unrecorded/{name}"))
  expect kept.count(text => text.contains("One.")) == 1
  expect kept.size == if is_refused { 1 } else { 2 }
}

test "a file whose words were shortened by hand is written again at the next start" {
  _ = after_issuing()
  written = io.read_text("center/documents/0002-wall-label.html")
  io.save("center/documents/0002-wall-label.html", written.replace("One.", "O..."))
  expect Worker.start().sees("1 document isn't in the register")
  expect io.read_text("center/documents/0002-wall-label.html") == written
}

test "an ordinary start leaves every file alone, even one with an older style" {
  _ = after_issuing()
  written = io.read_text("center/documents/0002-wall-label.html")
  io.save("center/documents/0002-wall-label.html", written.replace("Georgia", "Palatino"))
  for name in ["2027-prices.html", "1-listing.html", "0009-listing.html.txt", "copy-listing.html"] {
    io.save("center/documents/{name}", "")
  }

  before = copy Fs.files
  expect not Worker.start().sees("register") and Fs.files == before
}

test "a file that can't be set aside doesn't keep a wrong one in the folder, and it's tried again" {
  var worker = after_issuing()
  io.save("center/documents/0009-listing.html", "One.")
  Fs.denied = ["center/unrecorded"]
  worker.press("\rn")
  expect worker.sees("Don't use the documents folder")
  expect files_in("documents") == ["0002-wall-label.html", "0009-listing.html"]

  Fs.denied = []
  worker.session.advance(5s)
  worker.press("")
  expect files_in("documents") == ["0002-wall-label.html"] and worker.sees("1 document isn't")
}

test "words that have no consent are kept where only their owner can read them" {
  _ = after_issuing()
  io.save("center/documents/0009-listing.html", "Two.")
  _ = Worker.start()
  expect file_details.metadata("center/register.json", true).map(file => file.mode & 0o777) == 0o600
  expect file_details.metadata("center/unrecorded", true).map(file => file.mode & 0o777) == 0o700
}

test "after its replacement is written, t takes back the document that was replaced" {
  var worker = after_issuing()
  worker.press("\rnnn{escape}")
  worker.press("3a{down}\rw\r\r{escape}")
  worker.press("tJune\r")
  expect worker.state.survey.standings == [:taken_back, :shows_withdrawn, :current]
}

test "a document stays selected for as long as it's listed, whatever moves in the list" {
  var (worker, id) = at_each_row()
  other = PaintingId(each(0..3))
  stamp = worker.stamp()
  worker.press("\r")
  worker.state.change(records => match each(0..5) {
    0 => _ = records.issue(other, :listing, "", stamp.on)
    1 => records.remove_passage(other, 0)
    2 => records.swap_passages(other, 0, 1)
    3 => _ = records.withdraw_name("Maisie", stamp)
    else => records.take_back(IssueId(Int(other)), stamp)
  })

  worker.press(escape)
  if worker.sees("Place {Int(id)}") {
    expect worker.highlighted.contains("Place {Int(id)}") and worker.sees("to Place {Int(id)}, as")
  } else {
    expect worker.state.survey.standings[Int(id)] is :current | :taken_back
  }
}
