import system { FakeDisk }
import ./daisy { alice, answers_on, camp, cave, country, home, paint, rain, story_in }
import ./story { Kind }
import ./worker { Worker, back, down }

with Fs, Disk, FileInfo, FileControl = FakeDisk.new()

const unasked = "not asked, not asked, not asked"

// From any screen, opens C-n and reuses the source's story.
fn reuse_on(edit worker: Worker, n: Int, source: Int) {
  worker.press("{home}1/C-{n}\r\ru/C-{source}\r\r")
}

fn words_on(n: Int) -> List<Text> {
  Worker.saved().paintings[n - 1].story.map(passage => passage.words)
}

test "only the artist's other stories are offered, and one that's reused has no consent" {
  var records = daisy.center()
  for _ in 2..=3 { paint(edit records, []) }
  paint(edit records, [(cave, "yyy")], alice)
  var worker = Worker(records)
  worker.press("/C-1\r\ru\r")
  expect worker.sees("None of this artist's other paintings")

  worker.press("{home}/C-2\r\ru")
  expect worker.sees("C-1") and not worker.sees("C-3") and not worker.sees("C-4")

  worker.press("\r{back}")
  expect words_on(2) == [country, cave, rain]
  expect answers_on(edit worker, 2) == [unasked, unasked, unasked]
  expect Kind.all.all(kind => story_in(2, kind).is_empty())
}

test "a source is found by its number or its words, and it's the one that's reused" {
  var records = daisy.center()
  for words in [camp, rain] { paint(edit records, [(words, "yyy")]) }
  paint(edit records, [])
  var worker = Worker(records)
  worker.press("\ru{each("/c-2\r", "/camped\r", "/zz\r\r{back}{down}")}\r")
  expect words_on(4) == [camp]
}

test "just the passages that the story already had exactly are left out" {
  var records = daisy.center()
  paint(edit records, [(camp, "---"), (cave, "---"), (" {rain}\n", "---"), (camp, "---")])
  var worker = Worker(records)
  for again in [false, true] {
    reuse_on(edit worker, 1, 2)
    expect words_on(1) == [country, cave, rain, camp, " {rain}\n", camp]
    expect worker.sees("Nothing was added") == again
  }
}
