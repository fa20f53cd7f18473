import io
import system { FakeDisk }
import ./worker { Worker, clear_field, down, escape, right }

with Fs, Disk, FileInfo, FileControl = FakeDisk.new()

// A certificate and a wall label are out, and the worker is at the story.
fn after_issuing() -> Worker {
  var worker = Worker.with_story(["One."])
  worker.press("\rthe artist\ryyypwA. Buyer\r{right}wFront gallery\r{escape}")
  worker
}

test "a label whose passage is withdrawn is listed, replaced and taken back" {
  var worker = after_issuing()
  worker.press("\r{down}n{escape}")
  expect worker.sees("1 issued document needs replacing")

  worker.press(escape)
  worker.press("3")
  expect worker.sees("Urgent") and worker.sees("Front gallery") and not worker.sees("A. Buyer")
  expect worker.sees("It has 1 passage without consent now.")

  worker.press("\rwFront gallery\r{escape}")
  expect not io.read_text("center/documents/0003-wall-label.html").contains("One.")
  expect worker.sees("To replace: 1")

  worker.press("t\r")
  expect worker.sees("A name is needed.")

  worker.press("June\r")
  expect worker.sees("To replace: 0") and not worker.sees("needs replacing")

  worker.press("a{down}")
  expect worker.sees("All issued: 3") and worker.sees("by June.")
}

test "a change of preferred name lists each document, and says why" {
  var worker = after_issuing()
  worker.press(escape)
  worker.press("2e{clear_field}Mary Napaljarri\r\r3")
  expect worker.sees("To replace: 2") and worker.sees("Artist is now Mary Napaljarri.")
}
