// The example in README.md, key for key. If one changes, change the other.
import io
import system { FakeDisk }
import ./daisy { cave, country, rain }
import ./disk { files_in }
import ./keys { back, down, up }
import ./worker { Worker }

with Fs, Disk, FileInfo, FileControl = FakeDisk.new()

test "the example goes from an empty folder to a certificate and its replacement" {
  var worker = Worker.start()
  worker.press("nnDaisy\r\r")
  worker.press("\rC-1\r\r\r\r\r")
  for words in [country, cave, rain] { worker.press("a{words}\r") }
  worker.press("\rDaisy\ryyy")
  worker.press("{up}\rnnn{up}\ryyy")
  worker.press("pw4 Gap Road\rHelen Okafor\r")
  first = io.read_text("center/documents/0001-certificate.html")
  expect first.contains("country") and first.contains(rain) and not first.contains("cave")

  worker.press("{back}{down}{down}\rn")
  expect worker.sees("1 issued document needs replacing") and files_in("documents").is_empty()

  worker.press("{back}{back}3")
  expect worker.sees("Urgent") and worker.sees("to 4 Gap Road")

  worker.press("\rw\r\r")
  second = io.read_text("center/documents/0002-certificate.html")
  expect second.contains("country") and second.count("<p>") == 1 and second.contains("Helen Okafor")

  worker.press("{back}tJune\r")
  expect worker.sees("To replace: 0")

  worker.press("q")
  expect worker.session.has_quit()
}
