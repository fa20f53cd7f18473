import system { FakeDisk }
import ./keys { escape }
import ./worker { Worker }

with Fs, Disk, FileInfo, FileControl = FakeDisk.new()

fn with_two_artists() -> Worker {
  var worker = Worker.with_story([])
  worker.press(escape)
  worker.press("2nTom Jones\rArrernte\r\r27-002\rPuḻi\r\r\r\r{escape}")
  worker
}

test "a painting is found by its number, its title or its artist" {
  var worker = with_two_artists()
  worker.press("/{each("-001", "ROCK", "mary")}\r")
  expect worker.sees("Found 1") and not worker.sees("27-002")

  worker.press("\r")
  expect worker.sees("27-001  Rockhole")
}

test "a search that finds nothing can be cleared" {
  var worker = with_two_artists()
  worker.press("{each("1", "2")}/zz\r\re")
  expect worker.sees("Found 0") and worker.state.prompt is none

  worker.press(escape)
  expect worker.sees("Mary Smith") and worker.sees("Tom Jones")
}

test "the artist who was found is the one who is acted on" {
  var worker = with_two_artists()
  worker.press("2/arr\r\r")
  expect worker.sees("New painting by Tom Jones")
}

test "an artist who is added after a search is selected" {
  var worker = with_two_artists()
  worker.press("2/Ada\rnAda\r\r\r")
  expect worker.sees("New painting by Ada")
}
