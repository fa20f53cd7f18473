import io
import system { FakeDisk }
import ./keys { clear_field, down, escape, save_keys }
import ./register { PaintingId }
import ./samples { catalog }
import ./worker { Worker }

with Fs, Disk, FileInfo, FileControl = FakeDisk.new()

test "a label whose passage is withdrawn is listed, replaced and taken back" {
  var worker = Worker.after_issuing()
  worker.press("\r{down}n{escape}")
  expect worker.sees("1 issued document needs replacing")

  worker.press(escape)
  worker.press("3")
  expect worker.sees("Urgent") and worker.sees("Front gallery") and not worker.sees("A. Buyer")
  expect worker.sees("It has 1 passage without consent now.")

  worker.press("\rw\r{escape}")
  expect not io.read_text("center/documents/0003-wall-label.html").contains("One.")
  expect worker.sees("To replace: 1")

  worker.press("t\r")
  expect worker.sees("A name is needed.")

  worker.press("June\r")
  expect worker.sees("To replace: 0") and not worker.sees("needs replacing")

  worker.press("a{down}")
  expect worker.sees("All issued: 3") and worker.sees("by June.")
}

test "a change of preferred name lists each document, and says why" {
  var worker = Worker.after_issuing()
  worker.press(escape)
  worker.press("2e{clear_field}Mary Napaljarri\r\r3")
  expect worker.sees("To replace: 2") and worker.sees("Artist is now Mary Napaljarri.")
}

// Returns a worker who has selected a row in one of the two lists, and the document in that row.
// Document 1 is current, 2 is out of date and 3 is urgent.
fn at_each_row() -> (Worker, IssueId) {
  var records = catalog()
  records.swap_passages(PaintingId(2), 0, 1)
  records.remove_passage(PaintingId(0), 0)
  (keys, at) = each(("", 2), (down, 1), ("a", 2), ("a{down}", 1), ("a{down}{down}", 0))
  var worker = Worker(records)
  worker.press("3{keys}")
  (worker, IssueId(at))
}

test "t takes back the selected document, and changes nothing else" {
  var (worker, id) = at_each_row()
  var expected = copy worker.state.survey.records
  expect worker.highlighted.contains("Place {Int(id)}") and worker.sees("to Place {Int(id)}, as")

  worker.press("t")
  expect worker.sees("Document {Int(id) + 1} has been taken back")

  worker.press("June\r")
  expected.take_back(id, worker.stamp())
  expect Worker.saved() == expected
}

test "Enter leads to a replacement for the selected document's painting and kind" {
  var (worker, id) = at_each_row()
  var expected = copy worker.state.survey.records
  replaced = copy expected.issued(id)
  worker.press("\r")
  expect worker.sees(replaced.wording.details.catalog_number)

  worker.press("w{clear_field}The shop{save_keys(replaced.wording.kind)}")
  _ = expected.issue(replaced.painting, replaced.wording.kind, "The shop", worker.stamp().on)
  expect Worker.saved() == expected
}

test "after its replacement is written, t takes back the document that was replaced" {
  var worker = Worker.after_issuing()
  worker.press("\rnnn{escape}")
  worker.press("3a{down}\rw\r\r{escape}")
  worker.press("tJune\r")
  expect worker.state.survey.standings == [:taken_back, :shows_withdrawn, :current]
}

test "a document stays selected for as long as it's listed, whatever moves in the list" {
  var (worker, id) = at_each_row()
  other = PaintingId(each(0..3))
  stamp = worker.stamp()
  worker.press("\r")
  worker.state.change(records => match each(0..5) {
    0 => _ = records.issue(other, :listing, "", stamp.on)
    1 => records.remove_passage(other, 0)
    2 => records.swap_passages(other, 0, 1)
    3 => _ = records.withdraw_name("Maisie", stamp)
    else => records.take_back(IssueId(Int(other)), stamp)
  })

  worker.press(escape)
  if worker.sees("Place {Int(id)}") {
    expect worker.highlighted.contains("Place {Int(id)}") and worker.sees("to Place {Int(id)}, as")
  } else {
    expect worker.state.survey.standings[Int(id)] is :current | :taken_back
  }
}
