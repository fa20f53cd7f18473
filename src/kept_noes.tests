// A no outlasts its passage, from the keys that are pressed to the documents that follow.
import system { FakeDisk }
import ./daisy { approved, cave, country, longer, paint, shorter, story_in }
import ./keys { back, clear_field, down, home, up }
import ./story { Kind }
import ./worker { Worker }

with Fs, Disk, FileInfo, FileControl = FakeDisk.new()

// C-2 has these passages. June has refused `cave` on C-1, and the worker is at it in the story.
fn after_refusing(kind: Kind, on_source: List<Text>) -> Worker {
  var worker = Worker(approved([on_source]))
  worker.ask_about(1, 2)
  worker.press("{down.repeat(Int(kind))}n{home}1/C-1\r\r{down}")
  worker
}

fn give_same_answers(edit worker: Worker, n: Int = 1) {
  worker.reuse_on(n, 2)
  worker.press("yJune\r")
}

fn warnings(worker: Worker) -> List<Text> {
  worker.screen.lines().filter(line => line.contains(": refused")).map(line => Text(line.trim()))
}

fn warning(worker: Worker, kind: Kind) -> Text {
  "{kind.title}: refused on {worker.stamp().on} by June"
}

test "a no outlasts its passage, and is pointed out until there's a new answer" {
  var worker = after_refusing(:certificate, [country, cave])
  source = Worker.saved().paintings[1]
  worker.press("xy")
  worker = Worker.start()
  give_same_answers(edit worker)
  expect story_in(1, :certificate) == [country] and worker.sees("1 yes skipped")
  expect worker.answers_on(1)[1] == "not asked, yes, yes"

  worker.ask_about(1, 2)
  expect warnings(worker) == [warning(worker, :certificate)]

  worker.press("y")
  expect story_in(1, :certificate) == [country, cave] and warnings(worker).is_empty()
  expect Worker.saved().paintings[1] == source
}

test "the question before removing says that a no is kept" {
  var worker = after_refusing(:certificate, [])
  worker.press("x")
  expect worker.sees("Any no that stands on it is kept")
}

test "a no that was followed by a yes isn't kept, even if the passage was saved unchanged" {
  var worker = after_refusing(:certificate, [country, cave])
  worker.press("{each("", "e\r")}\rJune\ry{back}xy")
  give_same_answers(edit worker)
  expect worker.sees("0 yeses skipped") and worker.answers_on(1)[1] == "yes, yes, yes"
}

test "a no outlasts rewording, and reaches a longer passage but not a shorter one" {
  var worker = after_refusing(:certificate, [longer, shorter])
  worker.press("e{clear_field}They danced.\r")
  give_same_answers(edit worker)
  expect worker.sees("1 yes skipped")
  expect worker.answers_on(1)[2..] == ["not asked, yes, yes", "yes, yes, yes"]

  worker.ask_about(1, 3)
  expect warnings(worker) == [warning(worker, :certificate)]

  worker.ask_about(1, each(2, 4))
  expect warnings(worker).is_empty()
}

test "a no that stands is pointed out on a new passage that has its words" {
  kind = each(Kind.all)
  var worker = after_refusing(kind, [])
  worker.press("a{longer}\r\rJune\r")
  expect warnings(worker) == [warning(worker, kind)]

  worker.press("{down.repeat(Int(kind))}n")
  worker.ask_about(1, 3)
  expect warnings(worker).is_empty()
}

test "a kept no lasts through reassigning, and stays within its painting" {
  var worker = after_refusing(:wall_label, [country, cave])
  worker.press("xyr{up}\ryr{down}\ry")
  give_same_answers(edit worker)
  expect worker.sees("1 yes skipped") and worker.answers_on(1)[1] == "yes, not asked, yes"

  worker.press("{home}2{down}\rC-3\r\r\r\r\r")
  give_same_answers(edit worker, 3)
  expect worker.sees("0 yeses skipped") and story_in(3, :wall_label) == [country, cave]
}

test "a kept no changes no answer or document" {
  var records = approved()
  paint(edit records, [(cave, "nnn"), (longer, "yyy")])
  daisy.issue(edit records, 2, :certificate)
  var worker = Worker(records)
  worker.press("\r{each("xy", "e Again.\r")}")
  expect Worker.saved().paintings[1].story.last() == records.paintings[1].story[1]
  expect worker.state.survey.standings == [:current]
}

test "however long the name of who refused, it can be read, and so can the questions" {
  names = List.filled_by(each(1, 6, 7, 200), at => "n{at.zero_pad(3)}.")
  var records = approved()
  records.start_hold()
  var worker = Worker(records)
  worker.press("\r{down}\r{names.join(" ")}\rnnne Again.\r\r")
  expect Kind.all.all(kind => worker.sees("{kind.title}: refused") and worker.sees(kind.place))
  expect worker.sees(cave) and worker.sees("y yes")

  seen = worker.read_through().split_text("\n").filter(line => not line.contains("Deciding"))
  expect names.all(name => seen.any(line => line.contains(name)))
}

test "a no is still pointed out on a passage that's closed" {
  var worker = daisy.typed_in()
  worker.ask_about(1, 2)
  worker.press("n{back}a{longer}\r{home}2{down}s{down}x1\rJune\r")
  expect worker.answers_on(1)[2] == "closed, not asked, not asked"

  worker.ask_about(1, 3)
  expect warnings(worker) == [warning(worker, :certificate)]
}
