import system { FakeDisk }
import ./daisy { alice, camp, cave, paint }
import ./keys { back, down }
import ./samples { last_year }
import ./worker { Worker }

with Fs, Disk, FileInfo, FileControl = FakeDisk.new()

test "identical passages are one entry, which counts each of the artist's paintings once" {
  var records = daisy.center()
  paint(edit records, [(cave, "n--"), (camp, "---"), (cave, "---"), ("{cave} ", "---")])
  paint(edit records, [(cave, "yyy"), ("Mine.", "yyy")], alice)
  expect entries_of(records, daisy.id).values() == [1, 2, 1, 1, 1]
}

test "an entry is found by its words, and read with each painting's answers" {
  var records = daisy.center()
  paint(edit records, [(camp, "yyy"), (cave, "n--")])
  paint(edit records, [(cave, "yyy")], alice)
  records.close(daisy.id, :words(cave), [:wall_label], last_year())
  var worker = Worker(records)
  worker.press("2/dai\rs")
  expect worker.sees(daisy.rain)

  worker.press("/CAVE\r")
  expect worker.sees("Found 2") and worker.sees(cave) and worker.sees(camp)

  worker.press("\r")
  expect worker.answers_shown() == ["yes, closed, no", "no, closed, not asked"]
  expect worker.sees("C-1  Certificate: yes") and worker.sees("C-2  Certificate: no")

  worker.press("{back}/zz\r\r")
  expect worker.sees("Found 0")

  worker.press("{back}{back}\r")
  expect worker.sees("New painting by Daisy")
}

test "however long an entry is, and however many paintings have it, all of it can be read" {
  numbered = List.filled_by(600, at => "w{at}.")
  var records = daisy.center()
  words = numbered.join(" ")
  for _ in 0..60 { paint(edit records, [(words, "---")]) }
  var worker = Worker(records)
  worker.press("2{down}s{down.repeat(3)}\r")
  seen = worker.read_through()
  expect numbered.all(word => seen.contains(word))
  for n in 2..=61 { expect seen.contains("C-{n} ") }
}
